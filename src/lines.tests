import random
import ./drawing { box, office, outline, survey, true_layout, with_notches }
import ./pairs { facing_pairs }

// The lines chosen for each box: its west, south, east and north.
fn lines_for(
  shapes: [Shape],
  limits: [(EdgeId, Span)] = [],
  common: [Int] = [],
) -> List<List<Int>> {
  pairs = facing_pairs(edges_of(shapes), 300, Set())
  chosen = choose_lines(
    shapes,
    pairs,
    Limits { tolerance: 150, restrained: Map.of_pairs(limits) },
    Set.of(common),
  )
  List.filled_by(shapes.size, room => shapes[room].edges(room).map(edge => chosen[edge]))
}

test "facing edges meet halfway" {
  gap = each(-300, -20, 0, 100, 300)
  expect lines_for([box(0, 0, 4000, 3000), box(4000 + gap, 0, 8000, 3000)])
    == [[0, 0, 4000 + gap / 2, 3000], [4000 + gap / 2, 0, 8000, 3000]]
}

test "a restrained edge is met as far out as it may go" {
  slack = each(0, 20)
  east = EdgeId { room: 0, ring: 0, index: 2 }
  expect lines_for(
    [box(0, 0, 4000, 3000), box(4100, 0, 8000, 3000)],
    [(east, Span.around(4000, slack))],
  ) == [[0, 0, 4000 + slack, 3000], [4000 + slack, 0, 8000, 3000]]
}

test "a facade loses a step that's within the tolerance, and keeps a larger one" {
  expect lines_for([box(0, 0, 4000, 3000), box(4100, 151, 7000, 2850)])
    == [[0, 0, 4050, 3000], [4050, 151, 7000, 3000]]
}

test "a wall whose thickness changes has one line, inside its thinnest part" {
  expect lines_for([box(0, 0, 4000, 2760), box(4100, 0, 7000, 2900), box(0, 3000, 7000, 5000)])
    == [[0, 0, 4050, 2900], [4050, 0, 7000, 2900], [0, 2900, 7000, 5000]]
}

// A straight face at x = 4000, and across from it one that's stepped 2.6 m along.
fn stepped_wall(long_gap: Int, short_gap: Int) -> List<Shape> {
  (long, short) = (4000 + long_gap, 4000 + short_gap)
  [
    box(0, 0, 4000, 3000),
    outline([(long, 0), (8000, 0), (8000, 3000), (short, 3000), (short, 2600), (long, 2600)]),
  ]
}

// Where the faces of a stepped wall go. There's one position if they all meet.
fn lines_of_stepped_wall(long_gap: Int, short_gap: Int) -> List<Int> {
  lines = lines_for(stepped_wall(long_gap, short_gap)).flatten()
  Set.of(lines.filter(at => 3000 < at < 8000)).keys().sorted()
}

test "where rooms touch, that's the thinnest part of their wall" {
  expect lines_of_stepped_wall(100, 0) == [4000]
}

test "a notch that the tolerance can close is closed, even if that takes the line into a room" {
  expect lines_of_stepped_wall(100, 250) == [4100]
  expect lines_of_stepped_wall(100, 300) == [4150]
  expect lines_of_stepped_wall(100, 301) == [4050, 4301]
}

test "a line leaves a wall's thinnest part only as far as the tolerance makes it" {
  for long_gap in 0..=300 by 10 {
    for short_gap in 0..=300 by 10 {
      allowed = List
        .filled_by(151, offset => offset)
        .filter(offset => [long_gap, short_gap].all(gap => (gap - offset).abs() <= 150))
      best = allowed.min_by(offset => {
        (max(offset - min(long_gap, short_gap), 0), (offset - long_gap / 2).abs())
      }) else panic("150 is allowed")

      expect lines_of_stepped_wall(long_gap, short_gap) == [4000 + best]
    }
  }
}

test "four roughly drawn rooms meet at one point" {
  lines = lines_for([
    box(0, 0, 3000, 3004),
    box(3095, 0, 6000, 2990),
    box(0, 3110, 3008, 6000),
    box(3101, 3097, 6000, 6000),
  ])
  expect lines
    == [[0, 0, 3047, 3057], [3047, 0, 6000, 3057], [0, 3057, 3047, 6000], [3047, 3057, 6000, 6000]]
}

test "if one line can't serve two walls, the longer one gets it" {
  lines = lines_for([box(0, 0, 2000, 3100), box(3000, 0, 7000, 2700), box(0, 3000, 7000, 5000)])
  expect lines == [[0, 0, 2000, 3100], [3000, 0, 7000, 2850], [0, 2850, 7000, 5000]]
}

test "on a notched storey, every wall gets a line, which is inside it if that can be" (seed: u64) {
  var rng = random.new(seed)
  layout = true_layout(edit rng)
  for (least, most) in [(40, 60), (0, 1), (0, 100)] {
    shapes = with_notches(survey(layout, least, most, edit rng), edit rng)
    pairs = facing_pairs(edges_of(shapes), 300, Set())
    chosen = choose_lines(shapes, pairs, Limits { tolerance: 150 })

    // No notch is longer than this, so these are the walls themselves.
    for pair in pairs.filter(each => each.span.length() > 300) {
      expect chosen[pair.low] == chosen[pair.high]
    }

    for (_, at), edges in edges_of(shapes).group_by(edge => (edge.axis, chosen[edge])) {
      walls = pairs.filter(pair => edges.has(pair.low) and edges.has(pair.high))
      fitting = List.filled_by(601, step => at - 300 + step).filter(position => {
        edges.all(edge => (edge.at - position).abs() <= 150)
          and walls.all(wall => wall.low.at <= position <= wall.high.at)
      })

      expect fitting.is_empty() or fitting.has(at)
    }
  }
}

test "a common room comes across its wall, as far as the tolerance lets it" {
  (gap, taken) = each((0, 0), (1, 1), (150, 150), (151, 150), (200, 150), (300, 150), (-40, -20))
  rooms = [box(0, 0, 4000, 3000), box(4000 + gap, 0, 8000, 3000)]
  for (room, at) in [(0, 4000 + taken), (1, 4000 + gap - taken)] {
    expect lines_for(rooms, common: [room]) == [[0, 0, at, 3000], [at, 0, 8000, 3000]]
  }
}

test "an office comes the rest of the way to a common room's edge that's held back" {
  west = EdgeId { room: 1, ring: 0, index: 0 }
  expect lines_for(
    [box(0, 0, 4000, 3000), box(4100, 0, 8000, 3000)],
    [(west, Span.around(4100, 80))],
    [1],
  ) == [[0, 0, 4020, 3000], [4020, 0, 8000, 3000]]
}

test "a corridor that overlaps an office on one side still takes their wall on another" {
  corridor = outline([(3960, 0), (6000, 0), (6000, 5000), (0, 5000), (0, 3100), (3960, 3100)])
  expect lines_for([box(0, 0, 4000, 3000), corridor], common: [1])[0] == [0, 0, 3980, 3000]
}

test "a wall stays straight through a crossing, though its common rooms change sides" {
  rooms = [
    box(0, 0, 3948, 2986),
    box(4100, 0, 8000, 2893),
    box(0, 3112, 3871, 6000),
    box(4022, 3080, 8000, 6000),
  ]
  expect lines_for(rooms, common: [0, 3])
    == [[0, 0, 4021, 2986], [4021, 0, 8000, 2986], [0, 2986, 4021, 6000], [4021, 2986, 8000, 6000]]
}

test "an office's face isn't drawn to a staggered wall or a facade that's beyond the tolerance" {
  lobby = box(4100, 0, 8000, 3000)
  beyond = [box(0, 3100, 4160, 9000), box(4220, 3100, 8000, 9000)]
  expect lines_for([office, lobby] + beyond[..each(1, 2)], common: [1])[0][2] == 4000
}

// A room along a hall. There are so few lengths that they often tie.
data Frontage { metres: Metres, gap: Gap, is_common: Bool }

type Metres = Int where 1 <= it <= 4
type Gap = Int where 0 <= it <= 300
type Row = List<Frontage> where 1 <= it.size <= 6

test "a hall's line is as near as it can be to where each millimetre of its wall would have it" (
  row: Row,
  is_hall_common: Bool,
) {
  // The hall's face is at y = 0, and the rooms are to its south or its north.
  for way in [-1, 1] {
    var shapes = List<Shape>(), common = List<Int>(), wishes = List<(Int, Int)>(), west = 0
    for room, Frontage { metres, gap, is_common } in row {
      shapes.push(box(west, way * gap, west + 1000 * metres, way * 3000))
      west += 1000 * metres
      if is_common { common.push(room) }
      face = if is_common { 0 } else { way * gap }
      wish = if is_common == is_hall_common { (way * gap).floor_div(2) } else { face }
      wishes.push((wish, metres))
    }

    if is_hall_common { common.push(shapes.size) }
    shapes.push(box(0, 0, west, -way * 2000))
    allowed = List
      .filled_by(301, step => step - 150)
      .filter(at => row.all(room => (way * room.gap - at).abs() <= 150))
    best = allowed.min_by(
      at => (
        row.sum(room => Span.between(0, way * room.gap).distance_to(at)),
        wishes.sum(((wish, metres)) => (at - wish).abs() * metres),
      )
    ) else panic("every face can reach 150 mm from the hall")

    expect lines_for(shapes, common: common).all(lines => best == lines[1] or best == lines[3])
  }
}

test "common rooms line up no staggered walls that ordinary rooms would keep separate" {
  // Rooms 0 and 1 share one wall, and rooms 2 and 3 share the other.
  for choice in 0..16 {
    common = [0, 1, 2, 3].filter(room => ((choice >> room) & 1) == 1)
    for (first, second) in [(100, 100), (0, 100), (150, 40), (200, 120), (100, -20)] {
      west = [box(0, 0, 4000, 3000), box(0, 3000 + first, 4000, 6000)]
      for face in 2600..=3400 by 10 {
        east = [box(4100, 0, 12_000, face), box(4100, face + second, 12_000, 6000)]
        ordinary = lines_for(west[..] + east)
        if ordinary[0][3] == ordinary[2][3] { continue }

        // Each wall has the line that it would have by itself.
        lines = lines_for(west[..] + east, common: common)
        expect lines[0][3] == lines_for(west, common: common)[0][3]
        expect lines[2][3] == lines_for(east, common: common.map(room => room - 2))[0][3]
      }
    }
  }
}
