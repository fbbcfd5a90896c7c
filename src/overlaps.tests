import ./drawing { Sketch, box, covers, sheet_high, sheet_low }

test "rooms that only touch don't overlap" {
  expect find_overlaps([box(0, 0, 4, 3), box(4, 0, 8, 3), box(0, 3, 4, 6)]).is_empty()
}

test "each overlap's area is the number of squares that both rooms cover" (sketches: [Sketch; 5]) {
  shapes = sketches.map(sketch => sketch.shape())
  var counted = Map<(Int, Int), Int>()
  for x in sheet_low..sheet_high {
    for y in sheet_low..sheet_high {
      for second, shape in shapes {
        for first in 0..second {
          if covers(shape, x, y) and covers(shapes[first], x, y) {
            counted.increment((first, second))
          }
        }
      }
    }
  }

  expect Map.of_pairs(find_overlaps(shapes).map((rooms, region) => (rooms, Int(region.area()))))
    == counted
}
