import ./drawing { box }

test "a crack is no wider than the widest gap that can close" {
  width = each(0, 1, 300, 301)
  rooms = [
    box(0, 0, 3000, 1000),
    box(0, 1000, 1000, 2000),
    box(2000, 1000, 3000, 2000),
    box(0, 2000, 2000 - width, 3000),
  ]
  expect find_pockets(rooms, 150).size == if width <= 300 { 1 } else { 0 }
}
