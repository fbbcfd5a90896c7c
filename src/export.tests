import ./drawing {
  Offset, Sketch, Slack, box, covers, floor_of, outline, sheet_high, sheet_low, with_holes,
}
import ./findings { findings_of }
import ./geometry { Span, max_length }
import ./model { remodel }
import ./plan { Floor, VoidMarker }
import ./squares { old_building }

// The floor as the facilities system would read it.
fn written(floor: Floor, tolerance: Tolerance, thickest: ThickestWall = 0) -> FloorEntry {
  model = remodel(floor, tolerance, thickest)
  json.decode<ModelFile>(model_json([model], [findings_of(model)], tolerance, thickest)).floors[0]
}

type Exact = Decimal(6)

fn millimetres(area: SquareMetres) -> Int { area.decode<Exact>().units }

test "each marker is written as one door, or as one finding" (
  sketches: [Sketch; 6],
  markers: List<(Offset, Offset)>,
) {
  drawn =
    floor_of(sketches.map(sketch => sketch.shape()), markers.map(((x, y)) => (Int(x), Int(y))))
  floor = written(drawn, 1)
  strays = floor.findings.filter(found => found.kind is :stray_door).map(found => found.ids[0])
  expect (floor.doors.map(door => door.id) + strays).sorted()
    == drawn.doors.map(door => door.id).sorted()
  for room in floor.rooms {
    doors = floor.doors.filter(door => door.connects.has(:room(room.id))).map(door => door.id)
    expect room.boundary.doors == doors
    expect doors.is_empty()
      == floor.findings.any(found => found.kind is :no_door and found.ids == [room.id])
  }
}

test "a written door lies on its written wall, near its marker, and connects that wall's sides" (
  sketches: [Sketch; 6],
  markers: [(Offset, Offset); 12],
  tolerance: Slack,
) {
  drawn =
    floor_of(sketches.map(sketch => sketch.shape()), markers.map(((x, y)) => (Int(x), Int(y))))
  floor = written(drawn, tolerance)
  marker_of = Map.of(drawn.doors, marker => (marker.id, marker.at))
  wall_of = Map.of(floor.walls, wall => (wall.id, wall))
  for door in floor.doors {
    (wall, marker, (x, y)) = (wall_of[door.wall], marker_of[door.id], door.at)
    expect wall.start.0 <= x <= wall.end.0 and wall.start.1 <= y <= wall.end.1
    expect door.connects == wall.sides

    // The marker may be a tolerance from the wall's face, and the face as far from its line.
    expect max((x - marker.x).abs(), (y - marker.y).abs()) <= 2 * tolerance
  }
}

fn expect_true_boundaries(floor: FloorEntry) {
  var boundaries = Map.of(floor.rooms, room => (SpaceName.room(room.id), room.boundary))
  for void in floor.voids { boundaries[:void(void.id)] = void.boundary }
  expect floor.walls.all(wall => wall.sides.all(side => side is :outside or boundaries.has(side)))
  for space, boundary in boundaries {
    expect boundary.walls == floor.walls.filter(wall => wall.sides.has(space)).map(wall => wall.id)
  }
}

test "the walls name just the spaces that are written" (sketches: List<Sketch>) {
  expect_true_boundaries(written(floor_of(sketches.map(sketch => sketch.shape())), 1))
}

test "the written areas add up to that of the written outline" (sketches: [Sketch; 6]) {
  for room in written(floor_of(sketches.map(sketch => sketch.shape())), 2).rooms {
    shape = with_holes(outline(room.outline), room.holes.map(hole => outline(hole)))
    expect shape.flaw() is none and shape.area() == millimetres(room.area.modelled)
    moves = room.area.moves.sum(move => millimetres(move.area))
    expect millimetres(room.area.drawn) + moves + millimetres(room.area.corners) == shape.area()
  }
}

// The edges of a ring, each as the rectangle between its ends.
fn strokes(corners: [Position]) -> List<Rect> {
  List.filled_by(corners.size, corner => {
    (start, end) = (corners[corner], corners[(corner + 1) % corners.size])
    Rect { x: Span.between(start.0, end.0), y: Span.between(start.1, end.1) }
  })
}

fn keeps_near(ring: [Position], other: [Position], tolerance: Int) -> Bool {
  targets = strokes(other)
  every stroke in strokes(ring) {
    every x in stroke.x.low..=stroke.x.high {
      every y in stroke.y.low..=stroke.y.high {
        targets.any(target => target.distance_to(Point { x, y }) <= tolerance)
      }
    }
  }
}

test "the written outline and the drawn one are nowhere further apart than the tolerance" (
  sketches: [Sketch; 6],
  tolerance: Slack,
) {
  shapes = sketches.map(sketch => sketch.shape())
  for number, room in written(floor_of(shapes), tolerance).rooms {
    for index, corners in [room.outline] + room.holes {
      ring = shapes[number].rings[index]
      drawn = List.filled_by(ring.lines.size, edge => position(ring.start_of(edge)))
      expect keeps_near(corners, drawn, tolerance) and keeps_near(drawn, corners, tolerance)
    }
  }
}

test "making the written moves turns the drawing into the written outline" (
  sketches: [Sketch; 6],
  tolerance: Slack,
) {
  shapes = sketches.map(sketch => sketch.shape())
  for number, room in written(floor_of(shapes), tolerance).rooms {
    var moved = copy shapes[number]
    edges = shapes[number].edges(number)
    for move in room.area.moves {
      named =
        edges.filter(edge => position(edge.middle()) == move.at and edge.heading() == move.edge)
      expect named.size == 1
      expect millimetres(move.area) == move.outward * named[0].span.length()
      shift = if move.edge is :north | :east { move.outward } else { -move.outward }
      moved.rings[named[0].id.ring].lines[named[0].id.index] += shift
    }

    shape = with_holes(outline(room.outline), room.holes.map(hole => outline(hole)))
    for x in sheet_low..sheet_high {
      for y in sheet_low..sheet_high { expect covers(shape, x, y) == covers(moved, x, y) }
    }
  }
}

// Names that differ only in case are different departments.
const department_names: List<Text?> = ["Health", "Tax", "tax", none]

type Occupier = Int where 0 <= it <= 3
data Tenancy { sketch: Sketch, occupier: Occupier, recorded_area: u16? }

fn let_floor(tenancies: [Tenancy]) -> Floor {
  var floor = floor_of(tenancies.map(tenancy => tenancy.sketch.shape()))
  for number, tenancy in tenancies {
    floor.rooms[number].department = department_names[tenancy.occupier]
    floor.rooms[number].recorded_area = tenancy.recorded_area.map(area => Area(area))
  }

  floor
}

fn area_before(room: RoomEntry) -> Int { millimetres(room.area.recorded else room.area.drawn) }

fn expect_totals(entries: [DepartmentEntry], rooms: [RoomEntry]) {
  expect entries.map(entry => entry.name)
    == department_names.filter(name => rooms.any(room => room.department == name))
  for entry in entries {
    held = rooms.filter(room => room.department == entry.name)
    expect entry.rooms == held.size
    expect millimetres(entry.before) == held.sum(room => area_before(room))
    expect millimetres(entry.modelled) == held.sum(room => millimetres(room.area.modelled))
  }
}

test "the written totals are those of the written rooms, for each floor and for the estate" (
  estate: [[Tenancy; 4]; 3],
) {
  models = estate.map(tenancies => remodel(let_floor(tenancies), 2))
  file = json.decode<ModelFile>(model_json(models, models.map(findings_of), 2))
  rooms = file.floors.flat_map(floor => floor.rooms)
  expect_totals(file.departments, rooms)
  for floor in file.floors { expect_totals(floor.departments, floor.rooms) }
  for room in rooms {
    expect area_before(room) + millimetres(room.area.record_difference)
      == millimetres(room.area.drawn)
  }
}

test "the largest rooms and tolerance don't overflow" {
  far = max_length
  floor =
    written(floor_of([box(-far, -far, -1, far), box(1, -far, far, far)], [(0, 0)]), max_length)
  expect floor.rooms[0].area.modelled.text() == "2000000000000000000.00"
  expect floor.doors.size == 1
}

test "a shaft is a space, and a courtyard is the outside" {
  var drawn = floor_of([with_holes(box(0, 0, 90, 50), [box(10, 10, 40, 40), box(50, 10, 80, 40)])])
  drawn.voids = [
    VoidMarker { kind: :courtyard, at: Point { x: 20, y: 20 } },
    VoidMarker { kind: :shaft, at: Point { x: 60, y: 20 } },
  ]

  floor = written(drawn, 1)
  expect floor.rooms[0].boundary.adjoins == [:outside, :void("V2")]
  expect floor.voids.size == 1 and floor.voids[0].kind == :shaft
  expect json.encode(floor.voids[0].rectangles) == "[[[50,10],[80,40]]]"
}

test "a thick wall is written with its faces, and its structure after the other voids" {
  holed = with_holes(box(0, 0, 4000, 3000), [box(1000, 1000, 2000, 2000)])
  floor = written(floor_of([holed, box(4341, 0, 8000, 3000)], [(4000, 1500)]), 150, 450)
  text =
    json.encode(ModelFile { tolerance: 150, thickest_wall: 450, floors: [floor], departments: [] })
  rooms = `[{"room":"R0"},{"room":"R1"}]`
  expect text.count(`"faces"`) == 1
  expect text.contains(
    `{"id":"W4","start":[4170,0],"end":[4170,3000],"thickness":341,"faces":[4000,4341],"sides":`
      + rooms
  )
  expect text.contains(`{"id":"D0","wall":"W4","at":[4170,1500],"connects":` + rooms)
  expect text.contains(
    `{"id":"V2","kind":"structure","rectangles":[[[4000,0],[4341,3000]]],`
      + `"boundary":{"walls":["W7","W12"],"doors":[],"adjoins":["outside"]},"area":1.023}`
  )
  expect floor.rooms[1].boundary.adjoins == [:room("R0"), :outside]
}

test "thick walls change no room's outline, area or account, and structure has its boundary" (
  seed: u64,
  sketches: [Sketch; 2],
) {
  trial = old_building(seed, sketches)
  plain = written(trial.floor, trial.tolerance)
  floor = written(trial.floor, trial.tolerance, trial.thickest)
  expect_true_boundaries(floor)
  expect floor.departments == plain.departments
  for number, room in floor.rooms {
    expect RoomEntry { ..room, boundary: plain.rooms[number].boundary } == plain.rooms[number]
  }
}
