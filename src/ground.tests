import ./drawing { Sketch, box, flooded, squares_of }
import ./shape { edges_of }
import ./squares { jumble, old_building }

test "four rooms that meet at their corners enclose a void" {
  ground = Ground(edges_of([box(2, 0, 5, 2), box(0, 2, 2, 4), box(5, 2, 7, 4), box(2, 4, 5, 6)]))
  expect ground.voids.map(void => (void.area(), void.place())) == [(6, Point { x: 3, y: 3 })]
}

test "a floor with no rooms is all outside" {
  expect Ground([]).cover_at(Point { x: 0, y: 0 }) is :outside
}

test "every square has the cover that a flood gives it" (sketches: [Sketch; 6]) {
  shapes = sketches.map(sketch => sketch.shape())
  ground = Ground(edges_of(shapes))
  sheet = flooded(shapes)
  for (x, y), cover in sheet { expect ground.cover_at(Point { x, y }) == cover }
  for number, void in ground.voids {
    expect void.area() == sheet.count((_, cover) => cover == :void(number))
    for patch in void.patches {
      for y in patch.y.low..patch.y.high {
        expect ground.cover_of(Rect { x: patch.x, y: Span.between(y, y + 1) }) == :void(number)
      }
    }
  }
}

test "patches of structure that touch along an edge are one piece, in the fewest rectangles" {
  rooms = [box(0, 0, 4, 3), box(5, 0, 9, 3), box(0, 4, 9, 6)]
  arms = [box(5, 3, 9, 4), box(4, 0, 5, 3), box(0, 3, 4, 4)].map(arm => arm.bounds())
  apart = Ground(edges_of(rooms), arms)
  expect apart.structure.size == 3 and apart.voids.map(void => void.area()) == [1]

  joined = Ground(edges_of(rooms), arms + [box(4, 3, 5, 4).bounds()])
  expect joined.voids.is_empty()
  expect joined.structure == [Region { patches: [arms[1], box(0, 3, 9, 4).bounds()] }]
}

test "structure bounds the outside and the voids as it does in a flood" (
  seed: u64,
  sketches: [Sketch; 5],
) {
  for trial in [old_building(seed, sketches), jumble(seed, sketches)] {
    patches = trial.thick_walls().map(pair => pair.ground())
    ground = Ground(edges_of(trial.settled()), patches)
    sheet = flooded(trial.settled(), squares_of(patches))
    for (x, y), cover in sheet { expect ground.cover_at(Point { x, y }) == cover }
    for piece, region in ground.structure {
      expect region.area() == sheet.count((_, cover) => cover == :structure(piece))
      expect squares_of(region.patches).all(square => sheet[square] == :structure(piece))
    }
  }
}

test "structure can cut ground off from the outside, to the west or the east of every room" {
  rooms = [box(0, 0, 9, 2), box(0, 4, 9, 6), box(4, 2, 5, 4)]
  ground = Ground(edges_of(rooms), [each(box(0, 2, 3, 4), box(6, 2, 9, 4)).bounds()])
  expect ground.voids.map(void => void.area()) == [2]
}
