// Accounts for the change in a room's area, edge by edge.
import ./area { Area }
import ./shape { Shape }
import ./sweep { Edge, EdgeId }

// A drawn edge has moved this far out of its room, and so has swept a strip as long as itself.
pub data Move { edge: Edge, outward: Int, area: Area }

// Where two edges that both moved meet, their strips leave out a small rectangle, or count it
// twice. `corners` is the total of those.
pub data Ledger { moves: List<Move> = [], corners: Area = 0 }

pub spec fn total_change(ledger: Ledger) -> Int {
  ledger.moves.sum(move => move.area) + ledger.corners
}

pub fn explain(room: Int, drawn: Shape, settled: Shape) -> Ledger {
  require settled.rings.size == drawn.rings.size
  claim drawn.area() + total_change(result) == settled.area()

  var ledger = Ledger {}
  for number, ring in drawn.rings {
    invariant drawn.rings[..number].sum(each => each.exact_area()) + total_change(ledger)
      == settled.rings[..number].sum(each => each.exact_area())

    shifts = ring.shifts_to(settled.rings[number])
    spec earlier = total_change(ledger)
    for index, shift in shifts.lines {
      invariant total_change(ledger) == earlier + ring.strips(shifts, index)

      if shift == 0 { continue }
      length = ring.signed_length(index)
      ledger.moves.push(Move {
        edge: drawn.edge(EdgeId { room, ring: number, index }),
        outward: shift * length.sign(),
        area: i128(shift) * length,
      })
    }

    ledger.corners += shifts.area()
  }

  ledger
}
