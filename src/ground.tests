import ./drawing { Sketch, box, covers, sheet_high, sheet_low }
import ./shape { Shape, edges_of }

test "four rooms that meet at their corners enclose a void" {
  ground = Ground(edges_of([box(2, 0, 5, 2), box(0, 2, 2, 4), box(5, 2, 7, 4), box(2, 4, 5, 6)]))
  expect ground.voids.map(void => (void.area(), void.place())) == [(6, Point { x: 3, y: 3 })]
}

test "a floor with no rooms is all outside" {
  expect Ground([]).cover_at(Point { x: 0, y: 0 }) is :outside
}

// Covers the sheet a square at a time, by flooding each empty part in turn.
fn flooded(shapes: [Shape]) -> Map<(Int, Int), Cover> {
  var sheet = Map<(Int, Int), Cover>(), empty = List<(Int, Int)>()
  for y in sheet_low..sheet_high {
    for x in sheet_low..sheet_high {
      for room, shape in shapes {
        if covers(shape, x, y) {
          sheet[(x, y)] = if sheet.has((x, y)) { :disputed } else { :room(room) }
        }
      }

      if not sheet.has((x, y)) { empty.push((x, y)) }
    }
  }

  var floods = 0
  for start in empty {
    if sheet.has(start) { continue }
    var front: List<(Int, Int)> = [start]
    while front.pop() is some((x, y)) {
      if sheet.has((x, y)) or min(x, y) < sheet_low or max(x, y) >= sheet_high { continue }
      sheet[(x, y)] = if floods == 0 { :outside } else { :void(floods - 1) }
      front.extend([(x - 1, y), (x + 1, y), (x, y - 1), (x, y + 1)])
    }

    floods += 1
  }

  sheet
}

test "every square has the cover that a flood gives it" (sketches: [Sketch; 6]) {
  shapes = sketches.map(sketch => sketch.shape())
  ground = Ground(edges_of(shapes))
  sheet = flooded(shapes)
  for (x, y), cover in sheet { expect ground.cover_at(Point { x, y }) == cover }
  for number, void in ground.voids {
    expect void.area() == sheet.count((_, cover) => cover == :void(number))
  }
}
