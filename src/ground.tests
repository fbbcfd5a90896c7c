import ./drawing { Sketch, box, flooded }
import ./shape { edges_of }

test "four rooms that meet at their corners enclose a void" {
  ground = Ground(edges_of([box(2, 0, 5, 2), box(0, 2, 2, 4), box(5, 2, 7, 4), box(2, 4, 5, 6)]))
  expect ground.voids.map(void => (void.area(), void.place())) == [(6, Point { x: 3, y: 3 })]
}

test "a floor with no rooms is all outside" {
  expect Ground([]).cover_at(Point { x: 0, y: 0 }) is :outside
}

test "every square has the cover that a flood gives it" (sketches: [Sketch; 6]) {
  shapes = sketches.map(sketch => sketch.shape())
  ground = Ground(edges_of(shapes))
  sheet = flooded(shapes)
  for (x, y), cover in sheet { expect ground.cover_at(Point { x, y }) == cover }
  for number, void in ground.voids {
    expect void.area() == sheet.count((_, cover) => cover == :void(number))
    for patch in void.patches {
      for y in patch.y.low..patch.y.high {
        expect ground.cover_of(Rect { x: patch.x, y: Span.between(y, y + 1) }) == :void(number)
      }
    }
  }
}
