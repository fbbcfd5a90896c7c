// The floor plans as they were drawn, and the file that they're read from.
import json { Json }
import ./area { Area }
import ./geometry { Point }
import ./numbers { Coordinate, RecordedArea }
import ./ring { Ring }
import ./shape { Shape }

pub data Floor {
  id: Text,
  rooms: List<Room>,
  doors: List<DoorMarker> = [],
  voids: List<VoidMarker> = [],
}

pub data Room {
  id: Text,
  name: Text? = none,
  department: Text? = none,
  recorded_area: Area? = none,
  is_common: Bool = false,  // a corridor or a lobby, which takes its walls with ordinary rooms
  shape: Shape,
}

// By their positions among a floor's rooms.
pub type CommonRooms = Set<Int>

pub fn Floor.common_rooms(self) -> CommonRooms {
  claim every number, room in @rooms { result.has(number) == room.is_common }

  var common = Set<Int>()
  for number, room in @rooms {
    if room.is_common { common.add(number) }
  }

  common
}

pub data DoorMarker { id: Text, at: Point }

// Says what the void at this point is.
pub data VoidMarker { kind: VoidKind, at: Point }
pub type VoidKind = courtyard | shaft | structure

// Ground that holds such a marker is never taken for a thick wall or a junction.
pub fn VoidMarker.keeps_open(self) -> Bool { @kind is :shaft | :courtyard }

pub data InvalidPlan { message: Text }

type Name = Text where not it.is_blank(), "can't be blank"
type Position = (Coordinate, Coordinate)

data PlanFile { floors: List<FloorEntry> }

data FloorEntry {
  id: Name,
  rooms: List<RoomEntry>,
  doors: List<DoorEntry> = [],
  voids: List<VoidEntry> = [],
}

data DoorEntry { id: Name, at: Position }
data VoidEntry { kind: VoidKind, at: Position }

data RoomEntry {
  id: Name,
  name: Text?,
  department: Text?,
  recorded_area: RecordedArea?,
  common: Bool?,
  outline: List<Position>,
  holes: List<List<Position>> = [],
}

PlanFile is Json

// An id names just one room, or one door.
spec fn has_distinct_ids(floor: Floor) -> Bool {
  are_distinct(floor.rooms.map(room => room.id)) and are_distinct(floor.doors.map(door => door.id))
}

spec fn are_distinct(ids: [Text]) -> Bool {
  every number, id in ids {
    every earlier in 0..number { ids[earlier] != id }
  }
}

// The floor has just the entry's rooms and markers, in order, and each marker is where it was put.
spec fn has_all_of(floor: Floor, entry: FloorEntry) -> Bool {
  floor.id == entry.id
    and floor.rooms.map(room => room.id) == entry.rooms.map(room => room.id)
    and floor.rooms.map(room => room.is_common) == entry.rooms.map(room => room.common == true)
    and floor.doors.map(door => (door.id, door.at.x, door.at.y))
      == entry.doors.map(door => (door.id, door.at.0.value, door.at.1.value))
    and floor.voids.map(void => (void.kind, void.at.x, void.at.y))
      == entry.voids.map(void => (void.kind, void.at.0.value, void.at.1.value))
}

pub fn read_floors(source: Str) -> List<Floor> {
  claim if succeeds {
    every floor in result { has_distinct_ids(floor) }
  }

  claim if succeeds {
    decoded = json.decode_strict<PlanFile>(source)
    result.size == decoded.floors.size
      and every number, entry in decoded.floors { has_all_of(result[number], entry) }
  }

  file = json.decode_strict<PlanFile>(source) catch e { fail InvalidPlan { message: "{e}" } }
  if first_repeat(file.floors.map(floor => floor.id)) is some(id) {
    fail InvalidPlan { message: "two floors have the id {id}" }
  }

  file.floors.map(entry => {
    read_floor(entry) catch e {
      fail InvalidPlan { message: "floor {entry.id}: {e.message}" }
    }
  })
}

fn read_floor(entry: FloorEntry) -> Floor {
  claim if succeeds { has_distinct_ids(result) and has_all_of(result, entry) }

  if first_repeat(entry.rooms.map(room => room.id)) is some(id) {
    fail InvalidPlan { message: "two rooms have the id {id}" }
  }

  if first_repeat(entry.doors.map(door => door.id)) is some(id) {
    fail InvalidPlan { message: "two doors have the id {id}" }
  }

  rooms = entry.rooms.map(room => {
    read_room(room) catch e { fail InvalidPlan { message: "room {room.id}: {e.message}" } }
  })

  doors = entry.doors.map(door => DoorMarker { id: door.id, at: point_at(door.at) })
  voids = entry.voids.map(void => VoidMarker { kind: void.kind, at: point_at(void.at) })
  Floor { id: entry.id, rooms, doors, voids }
}

fn read_room(entry: RoomEntry) -> Room {
  claim if succeeds {
    is_blank = entry.department is some(name) and name.is_blank()
    result.id == entry.id and result.department == if is_blank { none } else { entry.department }
  }

  claim if succeeds { result.is_common == (entry.common == true) }

  shape = Shape(read_ring(entry.outline), entry.holes.map(hole => read_ring(hole)))
  if shape.flaw() is some(place) {
    or_hole = if entry.holes.is_empty() { "" } else { ", or a hole is out of place," }
    fail InvalidPlan { message: "the outline crosses or runs along itself{or_hole} near {place}" }
  }

  Room {
    id: entry.id,
    name: entry.name,
    department: if entry.department is some(name) and not name.is_blank() { name } else { none },
    recorded_area: entry.recorded_area.map(record => record.area),
    is_common: entry.common else false,
    shape,
  }
}

fn read_ring(positions: [Position]) -> Ring {
  Ring.through(positions.map(point_at)) catch e {
    message: Text = match e {
      :slanted(start, end) => "the edge from {start} to {end} isn't parallel to an axis"
      :doubles_back(place) => "the outline doubles back at {place}"
      :too_few_corners => "an outline needs at least four corners"
    }

    fail InvalidPlan { message }
  }
}

fn point_at(position: Position) -> Point { Point { x: position.0.value, y: position.1.value } }

fn first_repeat(ids: [Text]) -> Text? {
  claim (result is none) == are_distinct(ids)

  var seen = Set<Text>()
  for number, id in ids {
    invariant every other: Text { seen.has(other) == ids[..number].has(other) }

    if seen.has(id) { return id }
    seen.add(id)
  }

  none
}
