// Finds the edges of different rooms that face each other.
import ./geometry { Axis, Span }
import ./sweep { Edge, Runs, Sweep }

// Along `span`, these edges face each other with no room between them. `low` belongs to the room on
// the west or the south.
pub data Pair { low: Edge, high: Edge, span: Span }

// This is negative if the rooms were drawn overlapping.
pub fn Pair.gap(self) -> Int { @high.at - @low.at }

// What lies between the two edges.
pub fn Pair.body(self) -> Span { Span.between(@low.at, @high.at) }

// Where a band enters a room, and where it leaves again.
data Passage { entry: Edge, exit: Edge }

fn passages_of(crossing: [Edge]) -> List<Passage> {
  var passages = List<Passage>(), entries = Map<Int, Edge>()
  for edge in crossing {
    if edge.faces_high {
      entry = entries.swap_remove(edge.id.room) else panic("a sound shape is entered first")
      passages.push(Passage { entry, exit: edge })
    } else {
      entries[edge.id.room] = edge
    }
  }

  passages.sorted_by(passage => (passage.entry.at, -passage.exit.at))
}

// Returns the pairs whose gap or overlap is at most `reach`.
pub fn facing_pairs(edges: [Edge], reach: Int) -> List<Pair> {
  var runs = Runs<(Edge, Edge)>.new()
  for axis in Axis.all {
    var sweep = Sweep(edges, axis)
    while sweep.next_band() is some(band) {
      var last_exit: Edge? = none
      for passage in passages_of(sweep.crossing) {
        if last_exit is some(exit) {
          if passage.exit.at <= exit.at { continue }  // Here this room is inside the other one.
          if (passage.entry.at - exit.at).abs() <= reach { runs.add((exit, passage.entry), band) }
        }

        last_exit = passage.exit
      }
    }
  }

  // Where two corners overlap, edges of both axes face each other. Only the shallower overlap is a
  // pair, since parting the rooms that way moves them least.
  runs.found
    .map((((low, high), span)) => Pair { low, high, span })
    .filter(pair => pair.low.id.room != pair.high.id.room and -pair.gap() <= pair.span.length())
}
