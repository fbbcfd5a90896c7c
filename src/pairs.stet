// Finds the edges of different rooms that face each other.
import ./geometry { Axis, Rect, Span }
import ./overlaps { Inseparable, in_order }
import ./sweep { Edge, Runs, Sweep }

// Along `span`, these edges face each other with no room between them. `low` belongs to the room on
// the west or the south.
pub data Pair { low: Edge, high: Edge, span: Span }

// This is negative if the rooms were drawn overlapping.
pub fn Pair.gap(self) -> Int { @high.at - @low.at }

// What lies between the two edges.
pub fn Pair.body(self) -> Span { Span.between(@low.at, @high.at) }

pub fn Pair.ground(self) -> Rect { @low.axis.rect(@body(), @span) }

// The row of squares just beyond each end of that ground, the west or south one first.
pub fn Pair.beyond_ends(self) -> [Rect; 2] {
  before = Span { low: @span.low - 1, high: @span.low }
  after = Span { low: @span.high, high: @span.high + 1 }
  [@low.axis.rect(@body(), before), @low.axis.rect(@body(), after)]
}

// Where a band enters a room, and where it leaves again.
data Passage { entry: Edge, exit: Edge }

fn passages_of(crossing: [Edge]) -> List<Passage> {
  claim every passage in result {
    crossing.has(passage.entry)
      and crossing.has(passage.exit)
      and not passage.entry.faces_high
      and passage.exit.faces_high
  }

  var passages = List<Passage>(), entries = Map<Int, Edge>()
  for edge in crossing {
    if edge.faces_high {
      entry = entries.swap_remove(edge.id.room) else panic("a sound shape is entered first")
      passages.push(Passage { entry, exit: edge })
    } else {
      entries[edge.id.room] = edge
    }
  }

  passages.sorted_by(passage => (passage.entry.at, -passage.exit.at))
}

fn Passage.is_before(self, other: Passage) -> Bool {
  @entry.at < other.entry.at and @exit.at < other.exit.at
}

// For each passage, whether it lies within an earlier one, whose room it can't be parted from.
fn find_inner(passages: [Passage], inseparable: Inseparable) -> List<Bool> {
  var is_inner = List.filled(passages.size, false)
  for first, outer in passages {
    for later in first + 1..passages.size {
      Passage { entry, exit } = passages[later]
      if entry.at >= outer.exit.at { break }
      if exit.at <= outer.exit.at and inseparable.has(in_order(exit.id.room, outer.exit.id.room)) {
        is_inner[later] = true
      }
    }
  }

  is_inner
}

// Each exit and entry that have no room between them, if either belongs to an inner passage.
fn inner_facings(passages: [Passage], reach: Int, inseparable: Inseparable) -> List<(Edge, Edge)> {
  claim every facing in result {
    (any passage in passages { facing.0 == passage.exit })
      and any passage in passages { facing.1 == passage.entry }
  }

  if inseparable.is_empty() { return [] }

  is_inner = find_inner(passages, inseparable)
  var facings = List<(Edge, Edge)>()
  for first, low in passages {
    var ahead = List<Passage>()
    for later in first + 1..passages.size {
      high = passages[later]
      gap = high.entry.at - low.exit.at
      if gap > reach { break }
      if not low.is_before(high) or ahead.any(other => other.is_before(high)) { continue }
      ahead.push(high)
      if gap >= -reach and (is_inner[first] or is_inner[later]) {
        facings.push((low.exit, high.entry))
      }
    }
  }

  facings
}

// They belong to different rooms, look opposite ways, and are abreast for some of their length.
pub spec fn are_opposite(first: Edge, second: Edge) -> Bool {
  first.id.room != second.id.room
    and are_abreast(first, second)
    and first.faces_high != second.faces_high
}

spec fn are_abreast(first: Edge, second: Edge) -> Bool {
  first.axis == second.axis
    and first.span.low < second.span.high
    and second.span.low < first.span.high
}

spec fn face_each_other(low: Edge, high: Edge, edges: [Edge]) -> Bool {
  edges.has(low)
    and edges.has(high)
    and are_abreast(low, high)
    and low.faces_high
    and not high.faces_high
}

// Returns the pairs whose gap or overlap is at most `reach`. Where a room is inside another, its
// edges are paired only if the two are `inseparable`. Otherwise that's a sliver that mending
// removes.
pub fn facing_pairs(edges: [Edge], reach: Int, inseparable: Inseparable) -> List<Pair> {
  claim every pair in result {
    edges.has(pair.low) and edges.has(pair.high) and are_opposite(pair.low, pair.high)
  }

  var runs = Runs<(Edge, Edge)>.new()
  for axis in Axis.all {
    invariant every run in runs.found { face_each_other(run.0.0, run.0.1, edges) }

    var sweep = Sweep(edges, axis)
    while sweep.next_band() is some(band) {
      invariant every run in runs.found { face_each_other(run.0.0, run.0.1, edges) }
      invariant every edge in sweep.edges { edges.has(edge) and edge.axis == axis }

      passages = passages_of(sweep.crossing)
      var last_exit: Edge? = none
      for passage in passages {
        invariant every run in runs.found { face_each_other(run.0.0, run.0.1, edges) }
        invariant if last_exit is some(edge) { sweep.crossing.has(edge) and edge.faces_high }

        if last_exit is some(exit) {
          if passage.exit.at <= exit.at { continue }  // Here this room is inside the other one.
          if (passage.entry.at - exit.at).abs() <= reach { runs.add((exit, passage.entry), band) }
        }

        last_exit = passage.exit
      }

      for facing in inner_facings(passages, reach, inseparable) { runs.add(facing, band) }
    }
  }

  // Where two corners overlap, edges of both axes face each other. Only the shallower overlap is a
  // pair, since parting the rooms that way moves them least.
  runs.found
    .map((((low, high), span)) => Pair { low, high, span })
    .filter(pair => pair.low.id.room != pair.high.id.room and -pair.gap() <= pair.span.length())
}
