import ./drawing { Sketch, box, covers, sheet_high, sheet_low, with_holes }
import ./settle { settle }

test "each moved edge has its strip, and the corner between two has its own entry" {
  ledger = explain(0, box(0, 0, 4000, 3000), box(0, 0, 4050, 2990))
  expect ledger.moves.map(move => (move.outward, move.area)) == [(50, 150_000), (-10, -40_000)]
  expect ledger.corners == -500
}

test "a room gains what its hole loses" {
  outer = box(0, 0, 10, 10)
  ledger = explain(0, with_holes(outer, [box(2, 2, 8, 8)]), with_holes(outer, [box(3, 2, 8, 8)]))
  expect ledger.moves.map(move => (move.outward, move.area)) == [(1, 6)]
}

test "an area is the number of squares covered, and a strip is its move by its length" (
  sketches: [Sketch; 5],
) {
  drawn = sketches.map(sketch => sketch.shape())
  for room, settled in settle(drawn, 2).shapes {
    var squares = 0
    for x in sheet_low..sheet_high {
      for y in sheet_low..sheet_high {
        if covers(settled, x, y) { squares += 1 }
      }
    }

    expect settled.area() == squares
    for move in explain(room, drawn[room], settled).moves {
      expect move.area == move.outward * move.edge.span.length()
    }
  }
}
