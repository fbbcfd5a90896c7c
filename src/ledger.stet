// Accounts for the change in a room's area, edge by edge.
import ./area { Area }
import ./shape { Shape }
import ./sweep { Edge, EdgeId }

// A drawn edge has moved this far out of its room, and so has swept a strip as long as itself.
pub data Move { edge: Edge, outward: Int, area: Area }

// Where two edges that both moved meet, their strips leave out a small rectangle, or count it
// twice. `corners` is the total of those.
pub data Ledger { moves: List<Move> = [], corners: Area = 0 }

pub spec fn total_change(ledger: Ledger) -> Int {
  ledger.moves.sum(move => move.area) + ledger.corners
}

// Moving the drawn edge as the move says puts it on its settled line.
spec fn Move.is_true(self, room: Int, drawn: Shape, settled: Shape) -> Bool {
  ring = settled.rings.get(@edge.id.ring) else return false
  line = ring.lines.get(@edge.id.index) else return false
  @edge.id.room == room
    and drawn.has_edge(@edge)
    and @outward != 0
    and line == (if @edge.faces_high { @edge.at + @outward } else { @edge.at - @outward })
    and @area == @outward * (@edge.span.high - @edge.span.low)
}

spec fn Ledger.lists(self, ring: Int, index: Int) -> Bool {
  any move in @moves { move.edge.id.ring == ring and move.edge.id.index == index }
}

spec fn Ledger.has_no_repeats(self) -> Bool {
  every number, move in @moves {
    every earlier in 0..number { @moves[earlier].edge.id != move.edge.id }
  }
}

// There's one move for each edge that isn't where it was drawn, and none for any other.
pub spec fn Ledger.has_true_moves(self, room: Int, drawn: Shape, settled: Shape) -> Bool {
  opaque
  (every move in @moves { move.is_true(room, drawn, settled) })
    and @has_no_repeats()
    and every number, ring in drawn.rings {
      every index, at in ring.lines {
        @lists(number, index)
          or (settled.rings.get(number) is some(moved) and moved.lines.get(index) == at)
      }
    }
}

pub fn explain(room: Int, drawn: Shape, settled: Shape) -> Ledger {
  require settled.rings.size == drawn.rings.size
  claim drawn.area() + total_change(result) == settled.area()
  claim result.has_true_moves(room, drawn, settled)

  var ledger = Ledger {}
  for number, ring in drawn.rings {
    invariant drawn.rings[..number].sum(each => each.exact_area()) + total_change(ledger)
      == settled.rings[..number].sum(each => each.exact_area())

    shifts = ring.shifts_to(settled.rings[number])
    spec earlier = total_change(ledger)
    for index, shift in shifts.lines {
      invariant total_change(ledger) == earlier + ring.strips(shifts, index)
      invariant every move in ledger.moves {
        (move.edge.id.ring, move.edge.id.index) < (number, index)
          and move.is_true(room, drawn, settled)
      }

      if shift == 0 { continue }
      length = ring.signed_length(index)
      ledger.moves.push(Move {
        edge: drawn.edge(EdgeId { room, ring: number, index }),
        outward: if length > 0 { shift } else { -shift },
        area: i128(shift) * length,
      })
    }

    ledger.corners += shifts.area()
  }

  ledger
}
