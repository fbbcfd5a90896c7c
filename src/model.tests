import ./drawing { Sketch, Slack, box, covers, floor_of, outline }
import ./geometry { Span }

test "a door belongs to the spaces on both sides of its wall" {
  shapes = [box(0, 0, 4000, 3000), box(4100, 0, 7000, 3000), box(7100, 0, 9000, 3000)]
  model = remodel(floor_of(shapes, [(4050, 1500), (2000, 1500)]), 150)
  expect model.boundary_of(:room(each(0, 1))).doors == [0]
  expect model.boundary_of(:room(2)).doors.is_empty()
  expect model.neighbours_of(:room(0)) == [:outside, :room(1)]
  expect model.neighbours_of(:room(1)) == [:room(0), :room(2), :outside]
}

test "each move has its cause" {
  shapes = [box(0, 0, 4000, 3000), box(4100, 0, 7000, 2990), box(6980, 0, 9000, 3000)]
  model = remodel(floor_of(shapes), 150)
  expect model.spaces[1].ledger.moves.map(move => (move.outward, model.cause_of(move))) == [
    (50, Cause { reason: :shared_wall, rooms: ["R0"] }),
    (-10, Cause { reason: :overlap, rooms: ["R2"] }),
    (10, Cause { reason: :alignment }),
  ]
}

test "corners that are parted both ways end an overlap, though they leave no wall" {
  model = remodel(floor_of([box(0, 0, 4000, 3000), box(3980, 2980, 8000, 6000)]), 150)
  parting = Cause { reason: :overlap, rooms: ["R1"] }
  expect model.spaces[0].ledger.moves.map(move => model.cause_of(move)) == [parting, parting]
}

test "a room that gives up a strip to close its notch does so to keep the wall straight" {
  notched = outline([(4100, 0), (8000, 0), (8000, 3000), (4300, 3000), (4300, 2600), (4100, 2600)])
  model = remodel(floor_of([box(0, 0, 4000, 3000), notched]), 150)
  expect model.spaces[1].ledger.moves.map(move => (move.area, model.cause_of(move))) == [
    (60_000, Cause { reason: :shared_wall, rooms: ["R0"] }),
    (-130_000, Cause { reason: :alignment }),
  ]
  expect model.walls.filter_map(wall => wall.thickness()) == [100, 300]
}

// Whether, wherever these edges are abreast, no other room or edge comes between or touches them.
fn are_alone(first: Edge, second: Edge, abreast: Span, drawn: [Shape]) -> Bool {
  between = Span.between(first.at, second.at)
  every along in abreast.low..abreast.high {
    every at in between.low - 1..=between.high {
      square = first.axis.point(at, along)
      every room, shape in drawn {
        covers(shape, square.x, square.y)
          == [first, second].any(edge => edge.id.room == room and edge.faces_high == (at < edge.at))
      }
    }
  }
}

test "a move names the rooms that it went to meet, and no others" (
  sketches: [Sketch; 5],
  tolerance: Slack,
) {
  drawn = sketches.map(sketch => sketch.shape())
  model = remodel(floor_of(drawn), tolerance)
  line_of = Map.of(edges_of(model.spaces.map(space => space.shape)), edge => (edge.id, edge.at))
  for move in model.spaces.flat_map(space => space.ledger.moves) {
    (own, cause) = (move.edge, model.cause_of(move))
    var met = Set<Text>()
    for other in edges_of(drawn) {
      if other.id.room == own.id.room or other.axis != own.axis { continue }
      if other.faces_high == own.faces_high or line_of[other.id] != line_of[own.id] { continue }
      abreast = own.span.common(other.span) else continue
      gap = if own.faces_high { other.at - own.at } else { own.at - other.at }
      if abreast.length() == 0 or gap.sign() != move.outward.sign() { continue }
      met.add("R{other.id.room}")

      // Corners that overlap are parted the shallower way.
      if are_alone(own, other, abreast, drawn) and -gap <= abreast.length() {
        expect cause.rooms.has("R{other.id.room}")
      }
    }

    expect cause.rooms.all(room => met.has(room))
    expect cause.rooms.is_empty() == (cause.reason is :alignment)
    expect cause.reason != if move.outward > 0 { :overlap } else { :shared_wall }
  }
}

test "a floor may have no rooms" {
  model = remodel(floor_of([], [(0, 0)]), 150)
  expect model.walls.is_empty() and model.doors[0].placement is :no_wall
}
