import ./drawing { box, floor_of }

test "a door belongs to the spaces on both sides of its wall" {
  shapes = [box(0, 0, 4000, 3000), box(4100, 0, 7000, 3000), box(7100, 0, 9000, 3000)]
  model = remodel(floor_of(shapes, [(4050, 1500), (2000, 1500)]), 150)
  expect model.boundary_of(:room(each(0, 1))).doors == [0]
  expect model.boundary_of(:room(2)).doors.is_empty()
  expect model.neighbours_of(:room(0)) == [:outside, :room(1)]
  expect model.neighbours_of(:room(1)) == [:room(0), :room(2), :outside]
}

test "each move has its cause" {
  shapes = [box(0, 0, 4000, 3000), box(4100, 0, 7000, 2990), box(6980, 0, 9000, 3000)]
  model = remodel(floor_of(shapes), 150)
  expect model.spaces[1].ledger.moves.map(move => (move.outward, model.cause_of(move))) == [
    (50, Cause { reason: :shared_wall, rooms: ["R0"] }),
    (-10, Cause { reason: :overlap, rooms: ["R2"] }),
    (10, Cause { reason: :alignment }),
  ]
}

test "a floor may have no rooms" {
  model = remodel(floor_of([], [(0, 0)]), 150)
  expect model.walls.is_empty() and model.doors[0].placement is :no_wall
}
