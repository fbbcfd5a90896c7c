// Writes the connected floors as JSON, for the facilities system.
import json { Json, RawJson }
import ./area { Area, in_square_metres }
import ./departments { holdings_of }
import ./doors { Door }
import ./findings { Finding, Kind }
import ./geometry { Point, Rect, ThickestWall, Tolerance }
import ./ledger { Move }
import ./model { Model, Reason, Space }
import ./plan { VoidKind }
import ./ring { Ring }
import ./sweep { Heading }
import ./voids { Void }
import ./walls { Side, Wall }

type Position = (Int, Int)

// An exact number of square metres. A Decimal couldn't hold the largest.
type SquareMetres = RawJson

data ModelFile {
  tolerance: Int,
  thickest_wall: Int?,
  floors: List<FloorEntry>,
  departments: List<DepartmentEntry>,
}

data FloorEntry {
  id: Text,
  rooms: List<RoomEntry>,
  voids: List<VoidEntry>,
  walls: List<WallEntry>,
  doors: List<DoorEntry>,
  departments: List<DepartmentEntry>,
  findings: List<FindingEntry>,
}

data RoomEntry {
  id: Text,
  name: Text?,
  department: Text?,
  common: Bool?,
  outline: List<Position>,
  holes: List<List<Position>>,
  boundary: BoundaryEntry,
  area: AreaEntry,
}

data AreaEntry {
  recorded: SquareMetres?,
  record_difference: SquareMetres,
  drawn: SquareMetres,
  moves: List<MoveEntry>,
  corners: SquareMetres,
  modelled: SquareMetres,
}

data MoveEntry {
  edge: Heading,
  at: Position,
  outward: Int,
  area: SquareMetres,
  reason: Reason,
  rooms: List<Text>,
}

type SpaceName = room(Text) | void(Text) | outside

data BoundaryEntry { walls: List<Text>, doors: List<Text>, adjoins: List<SpaceName> }

data VoidEntry {
  id: Text,
  kind: VoidKind?,
  rectangles: List<[Position; 2]>,
  boundary: BoundaryEntry,
  area: SquareMetres,
}

data WallEntry {
  id: Text,
  start: Position,
  end: Position,
  thickness: Int?,
  faces: (Int, Int)?,
  sides: [SpaceName; 2],
}

data DoorEntry { id: Text, wall: Text, at: Position, connects: [SpaceName; 2] }
data DepartmentEntry { name: Text?, rooms: Int, before: SquareMetres, modelled: SquareMetres }
data FindingEntry { kind: Kind, ids: List<Text>, at: Position?, area: SquareMetres?, message: Text }

ModelFile is Json

// `findings` has a list for each floor.
pub fn model_json(
  floors: [Model],
  findings: [List<Finding>],
  tolerance: Tolerance,
  thickest: ThickestWall = 0,
) -> Text {
  file = ModelFile {
    tolerance,
    thickest_wall: if thickest > 0 { thickest } else { none },
    floors: List.filled_by(floors.size, number => floor_entry(floors[number], findings[number])),
    departments: department_entries(floors),
  }

  json.pretty(json.encode(file)) + "\n"
}

spec fn is_near_corner(point: Position, drawn: Ring, tolerance: Int) -> Bool {
  any edge in 0..drawn.lines.size {
    (x, y) = drawn.corner(edge)
    x - tolerance <= point.0 <= x + tolerance and y - tolerance <= point.1 <= y + tolerance
  }
}

// The corners are those of the settled ring, and each is within the tolerance of a drawn one.
spec fn shows_ring(corners: [Position], drawn: Ring, settled: Ring, tolerance: Int) -> Bool {
  settled.is_traced_by(corners)
    and every corner in corners { is_near_corner(corner, drawn, tolerance) }
}

spec fn shows_shape(entry: RoomEntry, space: Space, tolerance: Int) -> Bool {
  opaque
  (drawn, settled) = (space.room.shape.rings, space.shape.rings)
  written = [entry.outline] + entry.holes
  written.size == drawn.size and written.size == settled.size and every ring, corners in written {
    shows_ring(corners, drawn[ring], settled[ring], tolerance)
  }
}

spec fn shows_move(entry: MoveEntry, move: Move, floor: Model) -> Bool {
  edge = move.edge
  middle = (edge.span.low + edge.span.high).floor_div(2)
  entry.outward == move.outward
    and floor.is_true_cause(move, entry.reason, entry.rooms)
    and (entry.edge is :east | :west) == (edge.axis is :x)
    and (entry.edge is :east | :north) == edge.faces_high
    and entry.at == if edge.axis is :x { (edge.at, middle) } else { (middle, edge.at) }
}

// The moves are the ledger's, and none is further than the tolerance.
spec fn shows_moves(entry: AreaEntry, space: Space, floor: Model) -> Bool {
  opaque
  entry.moves.size == space.ledger.moves.size and every number, move in entry.moves {
    shows_move(move, space.ledger.moves[number], floor)
      and -floor.tolerance <= move.outward <= floor.tolerance
  }
}

spec fn shows_side(name: SpaceName, side: Side, floor: Model) -> Bool {
  match side {
    :room(number) => floor.spaces.get(number) is some(space) and name == :room(space.room.id)
    :void(number) => floor.voids.get(number) is some(void) and name == :void(void.id)
    :structure(piece) => floor.structure.get(piece) is some(void) and name == :void(void.id)
    :outside => name is :outside
  }
}

// A thickness is the gap between edges of the wall's two rooms that were drawn facing each other.
spec fn shows_thickness(thickness: Int?, wall: Wall, floor: Model) -> Bool {
  (:room(first), :room(second)) = (wall.low, wall.high) else return thickness is none
  [low, high] = wall.edges else return false
  is_gap_drawn = low.faces_high and not high.faces_high and low.at <= high.at
  low.id.room == first and high.id.room == second and match thickness {
    some(gap) => is_gap_drawn
      and gap == high.at - low.at
      and if wall.faces is none {
        0 <= gap <= 2 * floor.tolerance
      } else {
        2 * floor.tolerance < gap <= floor.thickest
      }
    none => not is_gap_drawn
  }
}

spec fn shows_wall(entry: WallEntry, wall: Wall, floor: Model) -> Bool {
  (at, low, high) = (wall.at, wall.span.low, wall.span.high)
  (entry.start, entry.end)
      == (if wall.axis is :x { ((at, low), (at, high)) } else { ((low, at), (high, at)) })
    and shows_side(entry.sides[0], wall.low, floor)
    and shows_side(entry.sides[1], wall.high, floor)
    and shows_thickness(entry.thickness, wall, floor)
    and match wall.faces {
      some(faces) => entry.faces == (faces.low, faces.high)
      none => entry.faces is none
    }
}

spec fn is_written(name: SpaceName, floor: FloorEntry) -> Bool {
  match name {
    :room(id) => any room in floor.rooms { room.id == id }
    :void(id) => any void in floor.voids { void.id == id }
    :outside => true
  }
}

// The door is at the point of its written wall that's nearest to its marker.
spec fn shows_door(entry: DoorEntry, door: Door, walls: [WallEntry]) -> Bool {
  :in_wall(number) = door.placement else return false
  wall = walls.get(number) else return false
  entry.id == door.marker.id
    and entry.wall == wall.id
    and entry.connects == wall.sides
    and entry.at.0 == min(max(door.marker.at.x, wall.start.0), wall.end.0)
    and entry.at.1 == min(max(door.marker.at.y, wall.start.1), wall.end.1)
}

fn floor_entry(floor: Model, findings: [Finding]) -> FloorEntry {
  claim result.rooms.size == floor.spaces.size
  claim every number, space in floor.spaces {
    result.rooms[number].id == space.room.id
      and result.rooms[number].department == space.room.department
      and result.rooms[number].common == if space.room.is_common { some(true) } else { none }
  }

  claim every number, space in floor.spaces {
    shows_shape(result.rooms[number], space, floor.tolerance)
  }

  claim every number, space in floor.spaces { shows_moves(result.rooms[number].area, space, floor) }

  // An id names just one wall.
  claim result.walls.size == floor.walls.size
  claim every number, wall in result.walls {
    every earlier in 0..number { result.walls[earlier].id != wall.id }
  }

  claim every number, wall in floor.walls { shows_wall(result.walls[number], wall, floor) }

  // A side names the outside or a space that's written, and no two voids have one name.
  claim every wall in result.walls {
    every side in wall.sides { is_written(side, result) }
  }

  claim every number, void in result.voids {
    every earlier in 0..number { result.voids[earlier].id != void.id }
  }

  claim result.findings.map(entry => (entry.kind, entry.ids))
    == findings.map(finding => (finding.kind, finding.ids))

  // The doors are the markers that were attached, each once, and each in the wall that it was
  // given.
  spec attached = floor.doors.filter(door => door.placement is :in_wall(_))
  claim result.doors.size == attached.size
  claim every number, door in attached { shows_door(result.doors[number], door, result.walls) }

  FloorEntry {
    id: floor.id,
    rooms: List.filled_by(floor.spaces.size, number => room_entry(floor, number)),
    voids: void_entries(floor),
    walls: List.filled_by(floor.walls.size, number => wall_entry(floor, number)),
    doors: door_entries(floor),
    departments: department_entries([floor]),
    findings: findings.map(finding_entry),
  }
}

fn room_entry(floor: Model, number: Int) -> RoomEntry {
  claim shows_shape(result, floor.spaces[number], floor.tolerance)
  claim shows_moves(result.area, floor.spaces[number], floor)

  space = floor.spaces[number]
  rings = space.shape.rings.map(ring => ring.corners().map(position))
  RoomEntry {
    id: space.room.id,
    name: space.room.name,
    department: space.room.department,
    common: if space.room.is_common { true } else { none },
    outline: rings[0],
    holes: rings[1..],
    boundary: boundary_entry(floor, :room(number)),
    area: area_entry(floor, space),
  }
}

fn area_entry(floor: Model, space: Space) -> AreaEntry {
  proved require floor.spaces.has(space)
  claim shows_moves(result, space, floor)

  AreaEntry {
    recorded: space.room.recorded_area.map(square_metres),
    record_difference: square_metres(space.record_difference()),
    drawn: square_metres(space.room.shape.area()),
    moves: space.ledger.moves.map(move => move_entry(floor, move)),
    corners: square_metres(space.ledger.corners),
    modelled: square_metres(space.shape.area()),
  }
}

fn move_entry(floor: Model, move: Move) -> MoveEntry {
  cause = floor.cause_of(move)
  MoveEntry {
    edge: move.edge.heading(),
    at: position(move.edge.middle()),
    outward: move.outward,
    area: square_metres(move.area),
    reason: cause.reason,
    rooms: cause.rooms,
  }
}

fn void_entries(floor: Model) -> List<VoidEntry> {
  claim every void in floor.voids {
    void.kind == :courtyard or any entry in result { entry.id == void.id }
  }

  claim every void in floor.structure {
    any entry in result { entry.id == void.id }
  }

  claim result.map(entry => entry.id)
    == floor.voids.filter(void => void.kind != :courtyard).map(void => void.id)
      + floor.structure.map(void => void.id)

  var entries = List<VoidEntry>()
  for number, void in floor.voids {
    if not void.is_outside() { entries.push(void_entry(floor, void, :void(number))) }
  }

  for piece, void in floor.structure { entries.push(void_entry(floor, void, :structure(piece))) }
  entries
}

fn void_entry(floor: Model, void: Void, space: Side) -> VoidEntry {
  VoidEntry {
    id: void.id,
    kind: void.kind,
    rectangles: void.region.patches.map(opposite_corners),
    boundary: boundary_entry(floor, space),
    area: square_metres(void.region.area()),
  }
}

fn boundary_entry(floor: Model, space: Side) -> BoundaryEntry {
  boundary = floor.boundary_of(space)
  BoundaryEntry {
    walls: boundary.walls.map(wall_id),
    doors: boundary.doors.map(door => floor.doors[door].marker.id),
    adjoins: floor.neighbours_of(space).map(side => space_name(floor, side)),
  }
}

fn wall_entry(floor: Model, number: Int) -> WallEntry {
  wall = floor.walls[number]
  WallEntry {
    id: wall_id(number),
    start: position(wall.start()),
    end: position(wall.end()),
    thickness: wall.thickness(),
    faces: wall.faces.map(faces => (faces.low, faces.high)),
    sides: [space_name(floor, wall.low), space_name(floor, wall.high)],
  }
}

fn door_entries(floor: Model) -> List<DoorEntry> {
  floor.doors.filter_map(door => {
    :in_wall(number) = door.placement else return none
    wall = wall_entry(floor, number)
    at = position(floor.walls[number].nearest_to(door.marker.at))
    some(DoorEntry { id: door.marker.id, wall: wall.id, at, connects: wall.sides })
  })
}

fn department_entries(floors: [Model]) -> List<DepartmentEntry> {
  holdings_of(floors).map(holding => DepartmentEntry {
    name: holding.department,
    rooms: holding.rooms,
    before: square_metres(holding.former),
    modelled: square_metres(holding.modelled),
  })
}

fn finding_entry(finding: Finding) -> FindingEntry {
  Finding { kind, ids, at, area, message } = finding
  FindingEntry { kind, ids, at: at.map(position), area: area.map(square_metres), message }
}

fn space_name(floor: Model, side: Side) -> SpaceName {
  match side {
    :room(number) => :room(floor.spaces[number].room.id)
    :void(number) => :void(floor.voids[number].id)
    :structure(piece) => :void(floor.structure[piece].id)
    :outside => :outside
  }
}

fn wall_id(number: Int) -> Text { "W{number + 1}" }

fn position(point: Point) -> Position { (point.x, point.y) }

fn opposite_corners(rect: Rect) -> [Position; 2] {
  [(rect.x.low, rect.y.low), (rect.x.high, rect.y.high)]
}

fn square_metres(area: Area) -> SquareMetres {
  RawJson.read_json(in_square_metres(area)) else panic("a decimal number is JSON")
}
