// Finds the edges of different rooms that face each other.
import ./geometry { Axis, Rect, Span }
import ./overlaps { Inseparable, in_order }
import ./sweep { Edge, Runs, Sweep }

// Along `span`, these edges face each other with no room between them. `low` belongs to the room on
// the west or the south.
pub data Pair { low: Edge, high: Edge, span: Span }

// This is negative if the rooms were drawn overlapping.
pub fn Pair.gap(self) -> Int { @high.at - @low.at }

// What lies between the two edges.
pub fn Pair.body(self) -> Span { Span.between(@low.at, @high.at) }

pub fn Pair.ground(self) -> Rect { @low.axis.rect(@body(), @span) }

// The row of squares just beyond each end of that ground, the west or south one first.
pub fn Pair.beyond_ends(self) -> [Rect; 2] {
  before = Span { low: @span.low - 1, high: @span.low }
  after = Span { low: @span.high, high: @span.high + 1 }
  [@low.axis.rect(@body(), before), @low.axis.rect(@body(), after)]
}

// Where a band enters a room, and where it leaves again.
data Passage { entry: Edge, exit: Edge }

// These are in the order of their entries, with the longer first in a tie.
fn passages_of(crossing: [Edge]) -> List<Passage> {
  claim every passage in result {
    crossing.has(passage.entry)
      and crossing.has(passage.exit)
      and not passage.entry.faces_high
      and passage.exit.faces_high
  }

  var passages = List<Passage>(), entries = Map<Int, Edge>()
  passages.reserve(crossing.size / 2)
  for edge in crossing {
    if edge.faces_high {
      entry = entries.swap_remove(edge.id.room) else panic("a sound shape is entered first")
      passages.push(Passage { entry, exit: edge })
    } else {
      entries[edge.id.room] = edge
    }
  }

  passages.sort_by(passage => (passage.entry.at, -passage.exit.at))
  passages
}

// Whether a passage lies within an earlier one.
type Nesting =
  | outer   // it doesn't
  | inner   // it does, and their rooms can't be parted
  | sliver  // it does, but only until their overlap is mended

fn nestings_of(passages: [Passage], inseparable: Inseparable) -> List<Nesting> {
  var nestings = List.filled(passages.size, Nesting.sliver), furthest_exit = Int.min_value()
  for number, passage in passages {
    if passage.exit.at > furthest_exit {
      nestings[number] = :outer
      furthest_exit = passage.exit.at
    } else if passage.is_stuck_in(passages[..number], inseparable) {
      nestings[number] = :inner
    }
  }

  nestings
}

// Whether it lies within one of these earlier passages, whose room it can't be parted from.
fn Passage.is_stuck_in(self, earlier: [Passage], inseparable: Inseparable) -> Bool {
  if inseparable.is_empty() { return false }  // This spares most floors the search.

  earlier.find_last_where(host => {
    @exit.at <= host.exit.at and inseparable.has(in_order(@exit.id.room, host.exit.id.room))
  }) is not none
}

// The positions of each two passages that follow each other, with a gap or an overlap of at most
// `reach`. The second begins and ends after the first does, and no third comes between in that way.
fn neighbours_among(passages: [Passage], reach: Int) -> List<(Int, Int)> {
  var neighbours = List<(Int, Int)>()
  for first, low in passages {
    var nearest_exit = Int.max_value()  // of those that follow `low`
    for later in first + 1..passages.size {
      high = passages[later]
      gap = high.entry.at - low.exit.at
      if gap > reach or high.entry.at >= nearest_exit { break }
      if high.exit.at <= low.exit.at or high.exit.at > nearest_exit { continue }
      nearest_exit = high.exit.at
      if gap >= -reach { neighbours.push((first, later)) }
    }
  }

  neighbours
}

// The exits and entries that face each other in one band. An inner room faces any neighbour, but a
// sliver faces only inner rooms. Those of two outer rooms come first, and so win ties of length.
fn facings_in(crossing: [Edge], reach: Int, inseparable: Inseparable) -> List<(Edge, Edge)> {
  claim every facing in result {
    (exit, entry) = facing
    crossing.has(exit) and crossing.has(entry) and exit.faces_high and not entry.faces_high
  }

  passages = passages_of(crossing)
  nestings = nestings_of(passages, inseparable)
  var outer = List<(Edge, Edge)>(), inner = List<(Edge, Edge)>()
  outer.reserve(passages.size)
  for (low, high) in neighbours_among(passages, reach) {
    facing = (passages[low].exit, passages[high].entry)
    match (nestings[low], nestings[high]) {
      (:outer, :outer) => outer.push(facing)
      (:inner, _) | (_, :inner) => inner.push(facing)
      (:sliver, _) | (_, :sliver) => {}
    }
  }

  outer + inner
}

// They belong to different rooms, look opposite ways, and are abreast for some of their length.
pub spec fn are_opposite(first: Edge, second: Edge) -> Bool {
  first.id.room != second.id.room
    and are_abreast(first, second)
    and first.faces_high != second.faces_high
}

spec fn are_abreast(first: Edge, second: Edge) -> Bool {
  first.axis == second.axis
    and first.span.low < second.span.high
    and second.span.low < first.span.high
}

spec fn face_each_other(low: Edge, high: Edge, edges: [Edge]) -> Bool {
  edges.has(low)
    and edges.has(high)
    and are_abreast(low, high)
    and low.faces_high
    and not high.faces_high
}

// Returns the pairs whose gap or overlap is at most `reach`. Where a room is inside another, it
// goes to meet other rooms only if the two are `inseparable`.
pub fn facing_pairs(edges: [Edge], reach: Int, inseparable: Inseparable) -> List<Pair> {
  claim every pair in result {
    edges.has(pair.low) and edges.has(pair.high) and are_opposite(pair.low, pair.high)
  }

  var runs = Runs<(Edge, Edge)>.new()
  for axis in Axis.all {
    invariant every run in runs.found { face_each_other(run.0.0, run.0.1, edges) }

    var sweep = Sweep(edges, axis)
    while sweep.next_band() is some(band) {
      for facing in facings_in(sweep.crossing, reach, inseparable) { runs.add(facing, band) }
    }
  }

  // Where two corners overlap, edges of both axes face each other. Only the shallower overlap is a
  // pair, since parting the rooms that way moves them least.
  runs.found
    .map((((low, high), span)) => Pair { low, high, span })
    .filter(pair => pair.low.id.room != pair.high.id.room and -pair.gap() <= pair.span.length())
}
