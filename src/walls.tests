import random
import ./drawing {
  Sketch, Slack, box, flooded, floor_of, gap_between, outline, pick_common, sheet_high, sheet_low,
  survey, true_layout, with_notches,
}
import ./geometry { Tolerance }
import ./model { remodel }
import ./plan { CommonRooms, VoidKind, VoidMarker }
import ./settle { settle }
import ./shape { edges_of }
import ./squares { jumble, old_building }
import ./voids { explain_voids }

fn walls_of(
  drawn: [Shape],
  tolerance: Tolerance = 150,
  markers: [VoidMarker] = [],
  common: CommonRooms = Set(),
) -> List<Wall> {
  settled_edges = edges_of(settle(drawn, tolerance, common).shapes)
  ground = Ground(settled_edges)
  build_walls(drawn, settled_edges, [], ground, explain_voids(ground, markers))
}

fn shared_walls(drawn: [Shape]) -> List<Wall> {
  walls_of(drawn).filter(wall => wall.edges.size == 2)
}

test "a corridor's wall is divided where a partition meets it" {
  drawn = [box(0, 0, 4000, 3000), box(4100, 0, 7000, 2980), box(0, 3120, 7000, 5000)]
  expect walls_of(drawn).size == 10
  expect shared_walls(drawn).map(wall => "{wall.start()} {wall.end()} {wall.low} {wall.high}") == [
    "(4050, 0) (4050, 3060) room(0) room(1)",
    "(0, 3060) (4050, 3060) room(0) room(2)",
    "(4050, 3060) (7000, 3060) room(1) room(2)",
  ]
  expect shared_walls(drawn).filter_map(wall => wall.thickness()) == [100, 120, 140]
}

test "rooms that touch have a wall of no thickness, and an overlap leaves it unknown" {
  expect shared_walls([box(0, 0, 4000, 3000), box(4000, 0, 7000, 3000)])[0].thickness() == 0
  expect shared_walls([box(0, 0, 4000, 3000), box(3990, 0, 7000, 3000)])[0].thickness() is none
}

test "a thick wall isn't given up to part two corners that would overlap by 4 mm" {
  walls = shared_walls([
    box(104, 104, 2903, 2907),
    outline([(100, 3090), (2660, 3090), (2660, 3356), (2906, 3356), (2906, 5907), (100, 5907)]),
    outline([(3106, 103), (5907, 103), (5907, 2899), (3303, 2899), (3303, 2738), (3106, 2738)]),
    box(3093, 3090, 5896, 5896),
  ])
  expect walls
      .filter(wall => wall.span.length() > 2000)
      .filter_map(wall => wall.thickness())
      .sorted()
    == [183, 187, 191, 203]
}

test "a step that has turned round has no known thickness" {
  walls = shared_walls([
    outline([(0, 0), (2835, 0), (2835, 250), (2958, 250), (2958, 3000), (0, 3000)]),
    outline(
      [(3047, 193), (3063, 193), (3063, 0), (6000, 0), (6000, 3000), (3234, 3000)]
        + [(3234, 2810), (3047, 2810)]
    ),
  ])

  // The steps at y = 193 and y = 250 were both drawn facing south.
  expect walls.filter(wall => wall.axis is :y).map(wall => wall.thickness()) == [none]
}

test "a room that's drawn twice has no walls" {
  expect walls_of([box(0, 0, 4000, 3000), box(0, 0, 4000, 3000)]).is_empty()
}

test "a rough survey gives the walls of the true layout, and no others" (seed: u64) {
  var rng = random.new(seed)
  layout = true_layout(edit rng)
  var expected = List<Text>()
  for room, lines in layout {
    for axis in 0..2 {
      if lines[axis] == 0 { expected.push("outside room({room})") }
      if lines[axis + 2] == 9600 { expected.push("room({room}) outside") }
      for other, next in layout {
        is_abreast = lines[1 - axis] < next[3 - axis] and next[1 - axis] < lines[3 - axis]
        if lines[axis + 2] == next[axis] and is_abreast {
          expected.push("room({room}) room({other})")
        }
      }
    }
  }

  for (least, most) in [(40, 60), (-20, 20), (0, 150), (-75, 75), (65, 85)] {
    drawn = survey(layout, least, most, edit rng)
    for common in [Set<Int>(), pick_common(drawn.size, edit rng)] {
      walls = walls_of(drawn, common: common)
      expect walls.map(wall => "{wall.low} {wall.high}").sorted() == expected.sorted()
    }
  }
}

test "a surveyed wall is as thick as the gap between its rooms" (seed: u64) {
  var rng = random.new(seed)
  layout = true_layout(edit rng)
  for (least, most) in [(0, 150), (-75, 75), (-1, 1)] {
    drawn = survey(layout, least, most, edit rng)
    for wall in walls_of(drawn) {
      if wall.low is :room(low) and wall.high is :room(high) {
        expect wall.thickness() == gap_between(drawn[low], drawn[high], wall.axis)
      } else {
        expect wall.thickness() is none
      }
    }
  }
}

// A long search can still find a storey that loses a wall, as NOTES.md allows.
test "on a notched storey, neighbours share a wall as thick as was drawn" (seed: u64) {
  var rng = random.new(seed)
  layout = true_layout(edit rng)
  true_walls = walls_of(survey(layout, 0, 0, edit rng), 0)
  for (least, most) in [(40, 60), (-20, 20), (0, 100), (90, 110)] {
    plain = survey(layout, least, most, edit rng)
    walls = walls_of(with_notches(plain, edit rng))
    for true_wall in true_walls {
      (:room(low), :room(high)) = (true_wall.low, true_wall.high) else continue
      expect walls.any(wall => {
        wall.sides() == true_wall.sides()
          and wall.thickness() == gap_between(plain[low], plain[high], true_wall.axis)
      })
    }
  }
}

// What a wall beside each square should name. A disputed square has no entry.
fn sides_of_squares(sheet: Map<(Int, Int), Cover>, markers: [VoidMarker]) -> Map<Point, Side> {
  var sides = Map<Point, Side>()
  for (x, y), cover in sheet {
    sides[Point { x, y }] = match cover {
      :disputed => continue
      :room(room) => :room(room)
      :structure(piece) => :structure(piece)
      :outside => :outside
      :void(void) => {
        first = markers.first_where(marker => sheet[(marker.at.x, marker.at.y)] == cover)
        if first?.kind == :courtyard { :outside } else { :void(void) }
      }
    }
  }

  sides
}

// The two sides of each millimetre, by its axis, its line and its place along that line.
type Millimetres = Map<(Axis, Int, Int), (Side, Side)>

fn built_by(walls: [Wall]) -> Millimetres {
  var built: Millimetres = Map()
  for wall in walls {
    for along in wall.span.low..wall.span.high {
      expect not built.has((wall.axis, wall.at, along))
      built[(wall.axis, wall.at, along)] = (wall.low, wall.high)
    }
  }

  built
}

fn boundaries_on(sheet: Map<(Int, Int), Cover>, markers: [VoidMarker]) -> Millimetres {
  sides = sides_of_squares(sheet, markers)
  var expected: Millimetres = Map()
  for axis in Axis.all {
    for at in sheet_low..sheet_high {
      for along in sheet_low..sheet_high {
        low = sides.get(axis.point(at - 1, along)) else continue
        high = sides.get(axis.point(at, along)) else continue
        if low != high { expected[(axis, at, along)] = (low, high) }
      }
    }
  }

  expected
}

test "each millimetre of undisputed boundary is in one wall, which names its sides" (
  sketches: [Sketch; 5],
  tolerance: Slack,
  marks: List<(u8, VoidKind)>,
) {
  drawn = sketches.map(sketch => sketch.shape())
  sheet = flooded(settle(drawn, tolerance).shapes)

  // A marker that was put just anywhere would seldom land in a void.
  enclosed = sheet.keys().filter(square => sheet[square] is :void(_))
  markers = marks.first_items(enclosed.size).map(((square, kind)) => {
    (x, y) = enclosed[Int(square) % enclosed.size]
    VoidMarker { kind, at: Point { x, y } }
  })

  expect built_by(walls_of(drawn, tolerance, markers)) == boundaries_on(sheet, markers)
}

test "one edge can face the outside, a courtyard and two voids in turn" {
  comb = [1, 3, 5, 7].map(x => box(x, 1, x + 1, 2))
  courtyard = VoidMarker { kind: :courtyard, at: Point { x: 4, y: 1 } }
  walls = walls_of([box(0, 0, 8, 1), box(0, 2, 8, 3)] + comb, 0, [courtyard])
  expect walls.filter(wall => wall.axis is :y and wall.at == 1).map(wall => wall.high)
    == [:outside, :room(2), :void(0), :room(3), :outside, :room(4), :void(2), :room(5)]
}

test "a thick wall is one wall, and another runs across each of its free ends" {
  walls = remodel(floor_of([box(-8000, 0, -4341, 3000), box(-4000, 0, 0, 3000)]), 150, 500).walls
  expect walls.size == 9
  expect walls
      .filter(wall => wall.edges.size != 1)
      .map(wall => ("{wall.start()} {wall.end()} {wall.low} {wall.high}", wall.thickness()))
    == [
      ("(-4171, 0) (-4171, 3000) room(0) room(1)", 341),
      ("(-4341, 0) (-4000, 0) outside structure(0)", none),
      ("(-4341, 3000) (-4000, 3000) structure(0) outside", none),
    ]
  expect walls.filter_map(wall => wall.faces) == [Span { low: -4341, high: -4000 }]
}

test "a thick wall's thickness is the drawn gap, though a face has moved" {
  drawn = [box(0, 0, 4000, 3000), box(4100, 2000, 8000, 3000), box(4400, 0, 8000, 1000)]
  thick = remodel(floor_of(drawn), 150, 500).walls.filter(wall => wall.is_thick())
  expect thick.map(wall => (wall.faces, wall.at, wall.thickness()))
    == [(Span { low: 4050, high: 4400 }, 4225, 400)]
}

test "a thick wall stands for both its faces, and every other boundary has an ordinary wall" (
  seed: u64,
  sketches: [Sketch; 5],
) {
  for trial in [old_building(seed, sketches), jumble(seed, sketches)] {
    var expected = boundaries_on(flooded(trial.settled(), trial.structure()), trial.floor.voids)
    for Pair { low, high, span } in trial.thick_walls() {
      line = (low.at + high.at).floor_div(2)
      for along in span.low..span.high {
        for face in [low, high] { _ = expected.swap_remove((low.axis, face.at, along)) }
        expected[(low.axis, line, along)] = (:room(low.id.room), :room(high.id.room))
      }
    }

    walls = remodel(trial.floor, trial.tolerance, trial.thickest).walls
    expect built_by(walls) == expected
    expect walls.count(wall => wall.is_thick()) == trial.thick_walls().size

    // A wall is divided only where something about it changes.
    for wall in walls {
      expect not walls.any(next => {
        next.start() == wall.end() and Wall { ..next, span: wall.span } == wall
      })
    }
  }
}
