import ./drawing { box, outline, with_holes }

test "a hole is taken out of the area" {
  corridor = with_holes(box(0, 0, 10, 10), [box(2, 2, 8, 8)])
  expect corridor.area() == 64
  expect corridor.flaw() is none
}

test "an outline may be drawn clockwise" {
  room = outline([(0, 0), (0, 4), (2, 4), (2, 2), (5, 2), (5, 0)])
  expect room.area() == 14
  expect room.flaw() is none
}

test "an outline may not cross itself or run along itself" {
  figure_of_eight = outline([(0, 0), (4, 0), (4, 6), (6, 6), (6, 4), (0, 4)])
  expect figure_of_eight.flaw() == Point { x: 4, y: 5 }
  pinched = outline([(0, 0), (6, 0), (6, 2), (4, 2), (4, 0), (2, 0), (2, 2), (0, 2)])
  expect pinched.flaw() == Point { x: 3, y: 0 }
}

test "a hole has to be inside the outline, and clear of other holes" {
  stray = each(box(20, 2, 22, 4), box(8, 2, 12, 4), box(0, 7, 2, 9), box(3, 3, 4, 4))
  expect with_holes(box(0, 0, 10, 10), [box(2, 2, 6, 6), stray]).flaw() is not none
}
