fn ring_through(points: [(Int, Int)]) -> Ring {
  Ring.through(points.map(((x, y)) => Point { x, y }))
}

test "an L has the same area whichever corner it starts from" {
  corners = [(0, 0), (5, 0), (5, 2), (2, 2), (2, 4), (0, 4)]
  start = each(0..6)
  ring = ring_through(corners[start..] + corners[..start])
  expect ring.area() == 14
  expect ring.reversed().area() == -14
}

test "repeated points and points partway along an edge are ignored" {
  ring = ring_through([(2, 0), (5, 0), (5, 0), (5, 3), (0, 3), (0, 1), (0, 0), (2, 0)])
  expect ring.lines == [5, 3, 0, 0]
  expect ring.start_of(1) == Point { x: 5, y: 3 }
}

test "a loop that isn't right-angled is refused" {
  expect ring_through([]) fails :too_few_corners
  expect ring_through([(1, 1), (1, 1)]) fails :too_few_corners
  expect ring_through([(0, 0), (4, 0), (4, 3)]) fails :slanted(Point { x: 4, y: 3 }, _)
  expect ring_through([(0, 0), (6, 0), (4, 0), (4, 3), (0, 3)]) fails :doubles_back(Point {
    x: 6,
    y: 0,
  })
}

test "a step that has been flattened leaves no corners" {
  expect Ring { lines: [5, 2, 5, 4, 0, 0] }.corners() == Ring { lines: [5, 4, 0, 0] }.corners()
}
