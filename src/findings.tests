import random
import ./drawing {
  Sketch, Slack, box, flooded, floor_of, gap_between, office, outline, shared_squares, squares_of,
  survey, true_layout, with_holes, with_notches,
}
import ./geometry { ThickestWall }
import ./model { remodel }
import ./overlaps { region_of }
import ./plan { Floor, VoidKind, VoidMarker }
import ./shape { Shape }
import ./squares { Trial, jumble, old_building }

fn messages(floor: Floor, kind: Kind, thickest: ThickestWall = 0) -> List<Text> {
  findings_of(remodel(floor, 150, thickest))
    .filter(found => found.kind == kind)
    .map(found => found.message)
}

test "a sound floor has no findings" {
  floor = floor_of([office, box(4000 + each(0, 100, 300), 0, 7000, 3000)], [(4000, 1500)])
  expect findings_of(remodel(floor, 150)).is_empty()
}

test "an overlap is reported, whether or not the tolerance can mend it" {
  expect messages(floor_of([office, box(3700, 0, 7000, 3000)]), :mended_overlap)
    == ["rooms R0 and R1 overlapped by 0.90 m² near (3850, 1500), which was mended"]
  expect messages(floor_of([office, box(3699, 0, 7000, 3000)]), :overlap)
    == ["rooms R0 and R1 overlap by 0.903 m² near (3849, 1500), so no wall is written there"]
}

test "enclosed ground that no room covers is a void" {
  expect messages(floor_of([with_holes(office, [box(1000, 1000, 2000, 1500)])]), :void)
    == ["void V1, of 0.50 m² near (1500, 1250), is unexplained"]
}

test "a marker explains the void that it's in, and is reported if it explains none" {
  var floor = floor_of([with_holes(office, [box(1000, 1000, 2000, 1500)])])
  floor.voids = [
    VoidMarker { kind: :shaft, at: Point { x: 1500, y: 1200 } },
    VoidMarker { kind: :courtyard, at: Point { x: 1600, y: 1200 } },
    VoidMarker { kind: :structure, at: Point { x: 500, y: 500 } },
  ]

  expect messages(floor, :void).is_empty()
  expect messages(floor, :stray_void_marker) == [
    "the courtyard marker at (1600, 1200) contradicts an earlier one",
    "the structure marker at (500, 500) isn't in a void",
  ]
}

// An L-shaped block with 100 mm walls. The room in the crook of the L was never drawn.
fn block_with_missing_room() -> Floor {
  bays = [(0, 0), (1, 0), (2, 0), (0, 1), (2, 1), (0, 2), (1, 2)]
  floor_of(bays.map(((x, y)) => box(x * 3100, y * 3100, x * 3100 + 3000, y * 3100 + 3000)))
}

test "a missing room is reported, though a crack between two corners leads to it" {
  expect messages(block_with_missing_room(), :open_void)
    == ["the ground near (4600, 4600) is taken as outside, but no way into it is wider than 300 mm"]
}

test "only a courtyard marker explains ground that a crack leaves outside" {
  var floor = block_with_missing_room()
  kind = each(VoidKind.all)
  floor.voids = [VoidMarker { kind, at: Point { x: each(3050, 6149), y: 3050 } }]
  count = if kind is :courtyard { 0 } else { 1 }
  expect messages(floor, :open_void).size == count
  expect messages(floor, :stray_void_marker).size == count
}

test "a missing room isn't explained by a courtyard that a crack joins it to" {
  cloister = with_holes(box(-9000, -9000, 20_000, 20_000), [box(-5000, -5000, 15_000, 15_000)])
  var floor = floor_of(block_with_missing_room().rooms.map(room => room.shape) + [cloister])
  floor.voids = [VoidMarker { kind: :courtyard, at: Point { x: -2000, y: -2000 } }]
  expect messages(floor, :open_void) == messages(block_with_missing_room(), :open_void)
}

// The `open_void` findings for a room with this hole, and a courtyard marker at one point.
fn questioned_places(hole: Shape, at: Point) -> List<Point> {
  var floor = floor_of([with_holes(box(-5, -5, 35, 35), [hole])])
  floor.voids = [VoidMarker { kind: :courtyard, at }]
  findings_of(remodel(floor, 2))
    .filter(found => found.kind is :open_void)
    .filter_map(found => found.at)
}

test "a marker anywhere in a void explains its one wide part, and never two" {
  (width, length) = (each(1, 4), each(0, 1, 6))
  recess = [(3 + width, 10), (3 + width, 11 + length), (3, 11 + length), (3, 10), (0, 10)]
  yard = outline([(0, 0), (10, 0), (10, 10)] + recess[..])
  for (x, y) in squares_of(region_of(yard).patches) {
    expect questioned_places(yard, Point { x, y }).is_empty()
  }

  // A crack leads from the yard's north-east corner to where a room is missing.
  missing = [
    (10, 10 - width),
    (20 + length, 10 - width),
    (20 + length, 20),
    (10 + length, 20),
    (10 + length, 10),
  ]
  both = outline([(0, 0), (10, 0)] + missing[..] + recess)
  for (x, y) in squares_of(region_of(both).patches) {
    places = questioned_places(both, Point { x, y })
    expect not places.is_empty()
    if x < 10 { expect places.any(place => place.x > 10) }
    if x < 10 and y < 10 { expect places.size == 1 }
  }
}

test "a corridor's core is reported, though it's drawn with a slit and not as a hole" {
  corridor = outline(
    [(0, 0), (4950, 0), (4950, 2000), (2000, 2000), (2000, 8000), (8000, 8000), (8000, 2000)]
      + [(5050, 2000), (5050, 0), (10_000, 0), (10_000, 10_000), (0, 10_000)]
  )
  expect messages(floor_of([corridor]), :open_void).size == 1
}

test "on a storey with rooms missing, just the truly enclosed ground is questioned" (seed: u64) {
  var rng = random.new(seed)
  layout = true_layout(edit rng).filter(_ => rng.below(4) > 0)
  exact = remodel(floor_of(survey(layout, 0, 0, edit rng)), 0)
  for (least, most) in [(40, 60), (-20, 20), (0, 150)] {
    model = remodel(floor_of(survey(layout, least, most, edit rng)), 150)
    questioned = findings_of(model)
      .filter(found => found.kind is :open_void)
      .filter_map(found => found.at)
      .map(at => exact.ground.cover_at(at))
    expect questioned.all(cover => cover is :void(_))
    for number, void in exact.voids {
      is_void = model.ground.cover_at(void.region.place()) is :void(_)
      expect is_void != questioned.has(:void(number))
    }
  }
}

test "a gap is reported if it's too wide for a wall and too narrow for a yard" {
  expect messages(floor_of([office, box(4301, 0, 7000, 3000)]), :gap)
    == ["a gap of 301 mm is left open between rooms R0 and R1 near (4150, 1500)"]
  expect messages(floor_of([office, box(4999, 0, 7000, 3000)]), :gap).size == 1
  expect messages(floor_of([office, box(5000, 0, 7000, 3000)]), :gap).is_empty()
}

test "a gap is reported for an outer room, and not again for one inside it" {
  floor = floor_of([office, box(3000, 1000, 3990, 2000), box(4400, 0, 8000, 3000)])
  expect messages(floor, :gap)
    == ["a gap of 400 mm is left open between rooms R0 and R2 near (4200, 1500)"]
}

test "a gap that opens onto a courtyard is reported" {
  corridor = with_holes(box(-2000, -2000, 9000, 9000), [box(0, 0, 7000, 7000)])
  var floor = floor_of([office, box(4400, 0, 7000, 3000), corridor])
  floor.voids = [VoidMarker { kind: :courtyard, at: Point { x: 3000, y: 5000 } }]
  expect messages(floor, :gap)
    == ["a gap of 400 mm is left open between rooms R0 and R1 near (4200, 1500)"]
}

// The rooms, west or south first, whose outer walls look straight at each other.
fn rooms_with_facing_outer_walls(model: Model) -> Set<List<Text>> {
  var found = Set<List<Text>>()
  for wall in model.walls {
    (:room(low), :outside) = (wall.low, wall.high) else continue
    for along in wall.span.low..wall.span.high {
      beyond = model.walls.filter(other => {
        other.axis == wall.axis and other.at > wall.at and other.span.low <= along < other.span.high
      })

      next = beyond.min_by(other => other.at) else continue
      if next.high is :room(high) and high != low { found.add(["R{low}", "R{high}"]) }
    }
  }

  found
}

test "rooms have a gap just if their outer walls face each other, in a courtyard or not" (
  sketches: [Sketch; 6],
  tolerance: Slack,
  is_in_courtyard: Bool,
) {
  // Rooms that overlap lack walls, so their walls wouldn't show their gaps.
  var drawn = List<Shape>()
  for shape in sketches.map(sketch => sketch.shape()) {
    if drawn.all(other => shared_squares(shape, other) == 0) { drawn.push(shape) }
  }

  if is_in_courtyard {
    drawn.push(with_holes(box(-40, -40, 70, 70), [box(-30, -30, 60, 60)]))
  }

  var floor = floor_of(drawn)
  floor.voids = [VoidMarker { kind: :courtyard, at: Point { x: 50, y: 50 } }]
  model = remodel(floor, tolerance)
  reported = findings_of(model).filter(found => found.kind is :gap)
  expect Set.of(reported.map(found => found.ids)) == rooms_with_facing_outer_walls(model)
}

test "a marker that isn't attached gives no room a door" {
  floor = floor_of([office, box(4100, 0, 7000, 3000)], [(2000, 1500), (4050, 0), (7000, 1500)])
  expect messages(floor, :no_door) == ["room R0 has no door"]
  expect messages(floor, :stray_door) == [
    "door D0 at (2000, 1500) isn't attached: no wall is within 150 mm",
    "door D1 at (4050, 0) isn't attached: it's equally near to different walls",
  ]
}

test "a record is questioned if rounding can't explain it" {
  var floor = floor_of([office])
  floor.rooms[0].recorded_area = each(11_950_000, 12_050_000)
  expect messages(floor, :area_difference).is_empty()
  floor.rooms[0].recorded_area = 12_060_000
  expect messages(floor, :area_difference)
    == ["room R0 is recorded as 12.06 m², but drawn as 12.00 m²"]
  floor.rooms[0].recorded_area = 11_940_000
  expect messages(floor, :area_difference).size == 1
}

// The room that lacks a wall may be a neighbour of those that overlap.
test "an overlap is reported just when some room lacks a wall" (sketches: List<Sketch>) {
  model = remodel(floor_of(sketches.map(sketch => sketch.shape())), 2)
  lacks_wall = any number, space in model.spaces {
    model.boundary_of(:room(number)).walls.sum(wall => model.walls[wall].span.length())
      != space.shape.edges(number).sum(edge => edge.span.length())
  }

  expect lacks_wall == findings_of(model).any(found => found.kind is :overlap)
}

test "just the overlaps and voids that the squares show are reported" (
  sketches: [Sketch; 5],
  tolerance: Slack,
) {
  drawn = sketches.map(sketch => sketch.shape())
  model = remodel(floor_of(drawn), tolerance)
  settled = model.spaces.map(space => space.shape)
  var expected = List<(Kind, List<Text>, Area?)>()
  for first in 0..drawn.size {
    for second in first + 1..drawn.size {
      ids: List<Text> = ["R{first}", "R{second}"]
      at_first = shared_squares(drawn[first], drawn[second])
      remaining = shared_squares(settled[first], settled[second])
      if remaining > 0 {
        expected.push((:overlap, ids, remaining))
      } else if at_first > 0 {
        expected.push((:mended_overlap, ids, at_first))
      }
    }
  }

  var void_areas = Map<Int, Int>()
  for _, cover in flooded(settled) {
    if cover is :void(void) { void_areas.increment(void) }
  }

  for void, area in void_areas { expected.push((:void, ["V{void + 1}"], area)) }

  reported = findings_of(model).filter(found => found.kind is :overlap | :mended_overlap | :void)
  expect reported.map(found => (found.kind, found.ids, found.area)) == expected
}

test "a room has no wall against a neighbour that's drawn twice" {
  model = remodel(floor_of([office, office, box(4000, 0, 7000, 3000)]), 150)
  expect model.boundary_of(:room(2)).walls.size == 3
  expect findings_of(model)[0].ids == ["R0", "R1"]
}

// Closing every face of both notches would pull R2's corner into R0.
test "a wall isn't left open for the sake of a notch" {
  floor = floor_of(
    [
      box(28, 2406, 1134, 3595),
      outline([(50, 3659), (924, 3659), (924, 3828), (1180, 3828), (1180, 4715), (50, 4715)]),
      box(1224, 3621, 2391, 4743),
      outline([(1290, 2453), (2334, 2453), (2334, 3512), (1588, 3512), (1588, 3328), (1290, 3328)]),
    ],
    [(1134, 2900)],
  )

  model = remodel(floor, 150)
  expect model.boundary_of(:room(each(0, 3))).doors == [0]
  expect messages(floor, :gap).is_empty() and messages(floor, :void).is_empty()
}

// NOTES.md allows this. The crossings at its two ends each hold one face back.
test "a wall that's still left open is reported" {
  floor = floor_of([
    outline([(1212, 1449), (1483, 1449), (1483, 1196), (2407, 1196), (2407, 2405), (1212, 2405)]),
    outline(
      [(1198, 2550), (1267, 2550), (1267, 2407), (2104, 2407), (2104, 2674), (2381, 2674)]
        + [(2381, 3610), (1198, 3610)]
    ),
    outline(
      [(1189, 3762), (1483, 3762), (1483, 3597), (2197, 3597), (2197, 3871), (2391, 3871)]
        + [(2391, 4790), (1189, 4790)]
    ),
    outline([(2403, 1181), (3620, 1181), (3620, 2420), (2561, 2420), (2561, 2205), (2403, 2205)]),
    outline([(2407, 2383), (3580, 2383), (3580, 3596), (2407, 3596)]),
    outline(
      [(2381, 3606), (3586, 3606), (3586, 3896), (3609, 3896), (3609, 4815), (2561, 4815)]
        + [(2561, 4691), (2381, 4691)]
    ),
    outline(
      [(3587, 2601), (3805, 2601), (3805, 2383), (4789, 2383), (4789, 3588), (3746, 3588)]
        + [(3746, 3444), (3587, 3444)]
    ),
    outline(
      [(3615, 3907), (3728, 3907), (3728, 3610), (4656, 3610), (4656, 3652), (4792, 3652)]
        + [(4792, 4813), (3910, 4813), (3910, 4773), (3615, 4773)]
    ),
  ])

  model = remodel(floor, 150)
  expect not model.neighbours_of(:room(1)).has(:room(4))
  expect model.neighbours_of(:room(each(1, 4))).has(:void(1))
  expect messages(floor, :void)[1].starts_with("void V2")
}

test "structure needs no marker, and a marker of its own kind isn't stray" {
  var floor = floor_of([office, box(4340, 0, 8000, 3000)], [(4000, 1500)])
  floor.voids = each([], [VoidMarker { kind: :structure, at: Point { x: 4100, y: 100 } }])
  expect findings_of(remodel(floor, 150, 340)).is_empty()
}

test "a marker in a thick wall doesn't explain the void beside it" {
  corridor = with_holes(box(-2000, -2000, 9000, 9000), [box(0, 0, 7000, 7000)])
  var floor = floor_of([office, box(4400, 0, 7000, 3000), corridor])
  floor.voids = [VoidMarker { kind: :structure, at: Point { x: 4200, y: 1500 } }]
  expect messages(floor, :void).is_empty()
  expect messages(floor, :void, 400) == ["void V1, of 28.00 m² near (3500, 5000), is unexplained"]
}

test "a missing room among thick walls is reported, though a crack leads to it" {
  // The middle room is missing, and so is the corner to its north-east.
  bays = [(0, 0), (1, 0), (2, 0), (0, 1), (0, 2)]
  rooms = bays.map(((x, y)) => box(x * 3400, y * 3400, x * 3400 + 3000, y * 3400 + 3000))
  floor = floor_of(rooms + [box(6800, 3400, 9800, 6700), box(3400, 6800, 6700, 9800)])
  expect messages(floor, :open_void).is_empty()
  expect messages(floor, :open_void, 400)
    == ["the ground near (4900, 4900) is taken as outside, but no way into it is wider than 300 mm"]
}

test "if a thick wall fills part of a gap, just the rest is reported" {
  floor = floor_of([office, box(4400, 0, 8000, 3000), box(3000, 2000, 4000, 3000)])
  expect messages(floor, :gap, 400)
    == ["a gap of 400 mm is left open between rooms R0 and R1 near (4200, 2500)"]
}

test "a gap between a room and structure isn't reported" {
  // The third room faces just the free end of the thick wall.
  floor = floor_of([office, box(4400, 0, 8000, 3000), box(4000, 3400, 4400, 6000)])
  expect messages(floor, :gap, 400).is_empty()
}

test "the voids and gaps that are reported are those that structure leaves" (
  seed: u64,
  sketches: [Sketch; 5],
) {
  for trial in [old_building(seed, sketches), jumble(seed, sketches)] {
    sheet = flooded(trial.settled(), trial.structure())
    marked = trial.floor.voids.map(marker => sheet[(marker.at.x, marker.at.y)])
    var expected = Map<Text, Int>()
    for _, cover in sheet {
      if cover is :void(void) and not marked.has(cover) { expected.increment("V{void + 1}") }
    }

    model = remodel(trial.floor, trial.tolerance, trial.thickest)
    findings = findings_of(model)
    voids = findings.filter(found => found.kind is :void)
    expect Map.of(voids, found => (found.ids[0], Int(found.area else 0))) == expected

    gaps = findings.filter(found => found.kind is :gap)
    expect gaps.filter_map(gap => gap.at).all(at => sheet[(at.x, at.y)] is :void(_) | :outside)
    if findings.all(found => found.kind is not :overlap) {
      expect Set.of(gaps.map(gap => gap.ids)) == rooms_with_facing_outer_walls(model)
    }
  }
}

test "a marker outside the building is stray unless it keeps a thick wall from being built" (
  seed: u64,
  sketches: [Sketch; 2],
) {
  trial = old_building(seed, sketches)
  unmarked = Trial { ..trial, floor: Floor { ..trial.floor, voids: [] } }
  kept_open = squares_of(unmarked.thick_walls().map(pair => pair.ground()))
  model = remodel(trial.floor, trial.tolerance, trial.thickest)
  pockets = find_pockets(Solids(model).shapes, trial.tolerance)
  reported = findings_of(model).map(found => found.message)
  for VoidMarker { kind, at } in trial.floor.voids {
    if model.ground.cover_at(at) is not :outside { continue }
    has_purpose = match kind {
      :structure => false
      :shaft => kept_open.has((at.x, at.y))
      :courtyard => kept_open.has((at.x, at.y)) or pockets.any(pocket => pocket.has(at))
    }

    expect reported.has("the {kind} marker at {at} isn't in a void") != has_purpose
  }
}
