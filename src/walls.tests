import random
import ./drawing { Sketch, Slack, box, covers, sheet_high, sheet_low, survey, true_layout }
import ./geometry { Tolerance }
import ./settle { settle }
import ./voids { explain_voids }

fn walls_of(drawn: [Shape], tolerance: Tolerance = 150) -> List<Wall> {
  settled = settle(drawn, tolerance)
  ground = Ground(edges_of(settled))
  build_walls(drawn, settled, ground, explain_voids(ground, []))
}

fn shared_walls(drawn: [Shape]) -> List<Wall> {
  walls_of(drawn).filter(wall => wall.edges.size == 2)
}

test "a corridor's wall is divided where a partition meets it" {
  drawn = [box(0, 0, 4000, 3000), box(4100, 0, 7000, 2980), box(0, 3120, 7000, 5000)]
  expect walls_of(drawn).size == 10
  expect shared_walls(drawn).map(wall => "{wall.start()} {wall.end()} {wall.low} {wall.high}") == [
    "(4050, 0) (4050, 3060) room(0) room(1)",
    "(0, 3060) (4050, 3060) room(0) room(2)",
    "(4050, 3060) (7000, 3060) room(1) room(2)",
  ]
  expect shared_walls(drawn).filter_map(wall => wall.thickness()) == [100, 120, 140]
}

test "rooms that touch have a wall of no thickness, and an overlap leaves it unknown" {
  expect shared_walls([box(0, 0, 4000, 3000), box(4000, 0, 7000, 3000)])[0].thickness() == 0
  expect shared_walls([box(0, 0, 4000, 3000), box(3990, 0, 7000, 3000)])[0].thickness() is none
}

test "a room that's drawn twice has no walls" {
  expect walls_of([box(0, 0, 4000, 3000), box(0, 0, 4000, 3000)]).is_empty()
}

test "a rough survey gives the walls of the true layout, and no others" (seed: u64) {
  var rng = random.new(seed)
  layout = true_layout(edit rng)
  var expected = List<Text>()
  for room, lines in layout {
    for axis in 0..2 {
      if lines[axis] == 0 { expected.push("outside room({room})") }
      if lines[axis + 2] == 9600 { expected.push("room({room}) outside") }
      for other, next in layout {
        is_abreast = lines[1 - axis] < next[3 - axis] and next[1 - axis] < lines[3 - axis]
        if lines[axis + 2] == next[axis] and is_abreast {
          expected.push("room({room}) room({other})")
        }
      }
    }
  }

  for (least, most) in [(40, 60), (-20, 20), (0, 150), (-75, 75)] {
    walls = walls_of(survey(layout, least, most, edit rng))
    expect walls.map(wall => "{wall.low} {wall.high}").sorted() == expected.sorted()
  }
}

fn rooms_at(shapes: [Shape], point: Point) -> List<Int> {
  List.filled_by(shapes.size, room => room).filter(room => covers(shapes[room], point.x, point.y))
}

fn rooms_facing(side: Side) -> List<Int> {
  if side is :room(room) { [room] } else { [] }
}

test "each millimetre of undisputed boundary is in one wall, which names its sides" (
  sketches: [Sketch; 5],
  tolerance: Slack,
) {
  drawn = sketches.map(sketch => sketch.shape())
  var built = Map<(Axis, Int, Int), (List<Int>, List<Int>)>()
  for wall in walls_of(drawn, tolerance) {
    for along in wall.span.low..wall.span.high {
      expect not built.has((wall.axis, wall.at, along))
      built[(wall.axis, wall.at, along)] = (rooms_facing(wall.low), rooms_facing(wall.high))
    }
  }

  settled = settle(drawn, tolerance)
  var expected = Map<(Axis, Int, Int), (List<Int>, List<Int>)>()
  for axis in Axis.all {
    for at in sheet_low..sheet_high {
      for along in sheet_low..sheet_high {
        low = rooms_at(settled, axis.point(at - 1, along))
        high = rooms_at(settled, axis.point(at, along))
        if low != high and low.size <= 1 and high.size <= 1 {
          expected[(axis, at, along)] = (low, high)
        }
      }
    }
  }

  expect built == expected
}
