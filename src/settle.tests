import random
import ./crossings { Sides, can_all_close, staggered, walls_among }
import ./drawing {
  Form, Sketch, box, covers, outline, pick_common, shared_squares, survey, true_layout, with_holes,
  with_notches,
}
import ./geometry { Rect }
import ./ground { Ground }

test "a corridor and the core that it surrounds share four lines" {
  corridor = with_holes(box(0, 0, 9000, 9000), [box(2000, 2000, 7000, 7000)])
  core = box(2050, 2050, 6950, 6950)
  expect settle([corridor, box(2100, 2100, 6900, 6900)], 150).shapes
    == [with_holes(box(0, 0, 9000, 9000), [core]), core]
}

test "a thin room isn't squeezed out to close a gap" {
  // The long wall to the north would put both sides of the duct on one line.
  drawn = [box(0, 0, 4000, 3000), box(4050, 0, 4150, 1000), box(4200, 0, 8000, 3000)]
  settled = settle(drawn, 150).shapes
  expect settled[1].area() >= drawn[1].area()
  expect Ground(edges_of(settled)).voids.is_empty()
}

test "a room isn't pinched in two" {
  necked = outline(
    [(0, 0), (3100, 0), (3100, 3000), (6000, 3000), (6000, 6000), (2900, 6000)]
      + [(2900, 3000), (0, 3000)]
  )
  settled = settle([necked, box(2900, 0, 6000, 2000), box(0, 4000, 3100, 6000)], 150).shapes[0]
  expect any x in 2900..3100 { covers(settled, x, 2999) and covers(settled, x, 3000) }
}

test "a room that's drawn with two corners touching still meets its neighbour" {
  hall = with_holes(box(0, 0, 4000, 3000), [box(500, 500, 900, 900), box(900, 900, 1300, 1300)])
  expect settle([hall, box(4300, 0, 8000, 3000)], 150).shapes[0].bounds().x.high == 4150
}

test "a riser isn't turned inside out" {
  drawn = [box(-200, 50, -100, 150), box(-3000, -3000, -150, 150), box(50, -3000, 3000, 0)]
  expect settle(drawn, 150).shapes[0].edges(0).map(edge => edge.heading())
    == [:west, :south, :east, :north]
}

test "a small step in an edge is taken into the wall" {
  stepped = outline([(0, 0), (4000, 0), (4000, 2000), (3980, 2000), (3980, 3000), (0, 3000)])
  expect settle([stepped, box(4100, 0, 8000, 3000)], 150).shapes[0].area() == 4050 * 3000
}

test "a step that has to stay where it was drawn doesn't draw a facade to it" {
  stepped = outline([(0, 0), (4100, 0), (4100, 2950), (4090, 2950), (4090, 3000), (0, 3000)])
  expect settle([stepped, box(4000, 0, 8000, 3000)], 150).shapes[1].bounds().y.high == 3000
}

test "a run of small steps doesn't draw a long facade to them" {
  drawn = [box(0, 0, 20_000, 4000), box(20_100, 140, 22_000, 4000), box(22_100, 280, 24_000, 4000)]
  expect settle(drawn, 150).shapes.map(shape => shape.bounds().y.low) == [0, 0, 280]
}

test "a partition's line keeps to its middle, though it runs on as a stub" {
  corridor = outline(
    [(0, 3100), (4000, 3100), (4000, 3600), (4100, 3600), (4100, 3100), (8100, 3100)]
      + [(8100, 5000), (0, 5000)]
  )
  expect settle([box(0, 0, 4000, 3000), box(4100, 0, 8100, 3000), corridor], 150).shapes[..2]
    == [box(0, 0, 4050, 3050), box(4050, 0, 8100, 3050)]
}

test "corners that overlap by a speck aren't pulled further into each other" {
  drawn = [
    outline([(5, 8), (2696, 8), (2696, 261), (2988, 261), (2988, 2987), (5, 2987)]),
    box(-16, 2984, 3012, 5986),
    box(2984, 16, 5995, 3007),
    outline([(3012, 2997), (5708, 2997), (5708, 3290), (5994, 3290), (5994, 6006), (3012, 6006)]),
  ]
  expect find_overlaps(settle(drawn, 150).shapes).is_empty()
}

test "rooms that are parted in one place don't come to overlap in another" {
  drawn = [
    outline([(-12, 2), (3003, 2), (3003, 2851), (2739, 2851), (2739, 3018), (-12, 3018)]),
    outline(
      [(3, 3273), (119, 3273), (119, 2998), (2759, 2998), (2759, 3033), (2983, 3033)]
        + [(2983, 6002), (3, 6002)]
    ),
    box(3001, 14, 5987, 3015),
    box(3002, 2990, 5985, 5982),
  ]
  expect find_overlaps(settle(drawn, 150).shapes).is_empty()
}

test "rooms that overlap too far to be parted still meet their corridor" {
  drawn = [box(0, 0, 5000, 3000), box(each(0, 4000), 0, 8000, 3000), box(0, 3300, 8000, 5000)]
  expect settle(drawn, 150).shapes[each(0, 1)].bounds().y.high == 3150
}

test "a roughly surveyed storey closes up, with no void or overlap" (seed: u64) {
  var rng = random.new(seed)
  layout = true_layout(edit rng)
  for (least, most) in [(40, 60), (-20, 20), (0, 150), (-75, 75)] {
    settled = settle(survey(layout, least, most, edit rng), 150).shapes
    expect find_overlaps(settled).is_empty()
    expect Ground(edges_of(settled)).voids.is_empty()
  }
}

test "a room inside another meets the rooms that it faces, and opens none of their walls" (
  seed: u64,
) {
  var rng = random.new(seed)
  storey = survey(true_layout(edit rng), 40, 100, edit rng)

  // It's anything from a thin strip to the whole of its host, and may be set back a little.
  host = storey[rng.below(storey.size)].bounds()
  [x, y] = [host.x, host.y].map(span => {
    (size, inset) = ([100, 700, span.length()][rng.below(3)], [0, 20][rng.below(2)])
    if rng.below(2) == 0 {
      Span { low: span.low + inset, high: span.low + size }
    } else {
      Span { low: span.high - size, high: span.high - inset }
    }
  }) else panic("there are two spans")

  var drawn = copy storey
  drawn.insert(rng.below(storey.size + 1), box(x.low, y.low, x.high, y.high))
  settled = settle(drawn, 150).shapes
  for low in edges_of(drawn).filter(edge => edge.faces_high) {
    for high in edges_of(drawn).filter(edge => edge.axis == low.axis and not edge.faces_high) {
      if low.span.overlaps(high.span) and 0 <= high.at - low.at <= 300 {
        expect settled[low.id.room].edge(low.id).at == settled[high.id.room].edge(high.id).at
      }
    }
  }
}

// The shortest wall here is between the first room and the third.
const crossing = [
  box(0, 0, 3000, 4000),
  box(3200, 0, 6000, 3850),
  box(0, 4200, 2600, 8000),
  box(2800, 4050, 6000, 8000),
]

test "a notch that's far from a staggered crossing changes nothing there" {
  notched = outline([(200, 0), (3000, 0), (3000, 4000), (0, 4000), (0, 200), (200, 200)])
  expect settle([notched] + crossing[1..], 150).shapes[1..] == settle(crossing, 150).shapes[1..]
}

test "two edges go back into their rooms, if that's the only way to close every wall" {
  drawn = [
    box(0, 0, 3000, 4000),
    box(3100, 0, 6000, 3850),
    box(0, 4200, 2800, 8000),
    box(2900, 4050, 6000, 8000),
  ]
  expect settle(drawn, 150).shapes == [
    box(0, 0, 2950, 4050),
    box(2950, 0, 6000, 4000),
    box(0, 4050, 2950, 8000),
    box(2950, 4000, 6000, 8000),
  ]
}

test "long walls aren't left open to mend a short overlap" {
  // The first room and the last overlap by 20 mm, and the walls beside them can give no more.
  drawn = [
    box(0, 0, 3000, 5000),
    box(3150, 0, 6000, 3900),
    box(0, 5100, 2830, 9000),
    box(2980, 4000, 6000, 9000),
  ]
  expect settle(drawn, 150).shapes.map(shape => (shape.bounds().x.low, shape.bounds().x.high))
    == [(0, 3000), (3000, 6000), (0, 2980), (2980, 6000)]
}

test "a wall stays open only if it can't close along with those that are at least as long" (
  seed: u64,
) {
  var rng = random.new(seed)
  for _ in 0..10 {
    rooms = staggered(rng.between(2, 3), edit rng)
    drawn = rooms.map(at => box(at[0], at[1], at[2], at[3]))
    for common in [Set<Int>(), pick_common(drawn.size, edit rng)] {
      settled: List<Sides> = settle(drawn, 150, common).shapes.map(shape => {
        Rect { x, y } = shape.bounds()
        [x.low, y.low, x.high, y.high]
      })

      // A short stretch at a crossing may have shrunk to nothing.
      walls = walls_among(rooms)
      for open in walls.filter(wall => wall.gap(settled) != 0 and wall.length(settled) > 0) {
        rivals =
          walls.filter(wall => wall.gap(settled) == 0 and wall.length(rooms) >= open.length(rooms))
        expect not can_all_close(rivals + [open], rooms)
      }
    }
  }
}

test "edges that face no room are lined up where most of their length was drawn" (seed: u64) {
  var rng = random.new(seed)
  layout = true_layout(edit rng)
  for (least, most) in [(40, 60), (-20, 20), (0, 100)] {
    drawn = with_notches(survey(layout, least, most, edit rng), edit rng)
    settled = settle(drawn, 150).shapes
    paired =
      Set.of(facing_pairs(edges_of(drawn), 300, Set()).flat_map(pair => [pair.low, pair.high]))
    lines = edges_of(drawn).group_by(edge => (edge.axis, settled[edge.id.room].edge(edge.id).at))
    for (_, at), edges in lines {
      if edges.any(edge => paired.has(edge)) { continue }
      for way in [-1, 1] {
        moved = edges.filter(edge => (at - edge.at).sign() == way)
        expect 2 * moved.sum(edge => edge.span.length()) <= edges.sum(edge => edge.span.length())
      }
    }
  }
}

test "an overlap that's left was drawn there, and is no deeper than the survey's error" (
  seed: u64,
) {
  var rng = random.new(seed)
  layout = true_layout(edit rng)
  for error in [2, 20, 50] {
    drawn = with_notches(survey(layout, -error, error, edit rng), edit rng)
    left = find_overlaps(settle(drawn, 150).shapes)
    expect left.all((rooms, region) => region.patches.all(patch => {
      min(patch.x.length(), patch.y.length()) <= 2 * error and any x in patch.x.low..patch.x.high {
        any y in patch.y.low..patch.y.high {
          covers(drawn[rooms.0], x, y) and covers(drawn[rooms.1], x, y)
        }
      }
    }))
  }
}

test "nothing moves at a tolerance of 0" (sketches: List<Sketch>) {
  drawn = sketches.map(sketch => sketch.shape())
  expect settle(drawn, 0).shapes == drawn
}

test "no room vanishes, and rooms drawn apart stay apart" (sketches: [Sketch; 5], seed: u64) {
  var rng = random.new(seed)
  drawn = sketches.map(sketch => sketch.shape())
  for common in [Set<Int>(), pick_common(drawn.size, edit rng)] {
    for tolerance in 1..=3 {
      settled = settle(drawn, tolerance, common).shapes
      for room, shape in settled {
        expect shape.area() > 0
        for other in 0..room {
          if shared_squares(drawn[room], drawn[other]) > 0 { continue }
          expect shared_squares(shape, settled[other]) == 0
        }
      }
    }
  }
}

// Whether one could walk from any part of it to any other. Its lines cut it into a grid of cells.
fn is_one_piece(shape: Shape) -> Bool {
  lines = Set.of(shape.rings.flat_map(ring => ring.lines)).keys().sorted()
  var unvisited = Set<(Int, Int)>()
  for column, x in lines {
    for row, y in lines {
      if covers(shape, x, y) { unvisited.add((column, row)) }
    }
  }

  var front = copy unvisited.keys()[..1]
  while front.pop() is some((x, y)) {
    if not unvisited.has((x, y)) { continue }
    _ = unvisited.swap_remove((x, y))
    front.extend([(x - 1, y), (x + 1, y), (x, y - 1), (x, y + 1)])
  }

  unvisited.is_empty()
}

test "every room stays in one piece, and the right way out" (seed: u64) {
  var rng = random.new(seed)
  for _ in 0..20 {
    // The rooms are crowded, and as small as the tolerance, so edges often pass each other.
    drawn = List.filled_by(5, _ => {
      (x, y, width, depth) = (rng.below(8), rng.below(8), rng.between(1, 4), rng.between(1, 4))
      forms: List<Form> = [:plain, :ell(depth, width), :cup(depth)]
      Sketch { x, y, width, depth, form: forms[rng.below(3)] }.shape()
    })

    for common in [Set<Int>(), pick_common(drawn.size, edit rng)] {
      for room, shape in settle(drawn, 3, common).shapes {
        expect is_one_piece(shape)
        expect shape.edges(room).any(edge => edge.heading() == drawn[room].edge(edge.id).heading())
      }
    }
  }
}
