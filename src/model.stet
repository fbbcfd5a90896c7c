// A floor as connected spaces, walls and doors, and the steps that make it from a drawing.
import ./area { Area }
import ./doors { Door, Layout, attach_doors, is_right, opens_into_gap, passes_shared_face }
import ./geometry { Point, ThickestWall, Tolerance }
import ./ground { Ground }
import ./ledger { Ledger, Move, explain, total_change }
import ./overlaps { find_overlaps }
import ./plan { Floor, Room, VoidMarker }
import ./settle { Partners, Settlement, have_all_met, have_met, is_within, settle }
import ./shape { Shape, edges_of }
import ./structure { structure_patches }
import ./sweep { Edge }
import ./thick { find_thick_walls }
import ./voids { Void, explain_voids, have_distinct_ids, structure_of }
import ./walls {
  Side, Wall, build_walls, faces_are_near, have_separate_ground, is_walled, side_facing,
  sides_show_structure,
}

// A room as it was drawn, the shape that it has in the model, and the difference between the two.
pub data Space { room: Room, shape: Shape, ledger: Ledger }

// A room with no recorded area is taken to have been on the books at its drawn area.
pub fn Space.former_area(self) -> Area { @room.recorded_area else @room.shape.area() }

// What the record and the drawing disagreed by, before any edge moved.
pub fn Space.record_difference(self) -> Area { @room.shape.area() - @former_area() }

pub type Model {
  pub readonly id: Text,
  pub readonly tolerance: Tolerance,
  pub readonly thickest: ThickestWall,
  pub readonly spaces: List<Space>,
  pub readonly ground: Ground,
  pub readonly voids: List<Void>,
  pub readonly structure: List<Void>,  // of thick walls and junctions
  pub readonly void_markers: List<VoidMarker>,
  pub readonly walls: List<Wall>,
  pub readonly doors: List<Door>,
  boundaries: Map<Side, Boundary>,
  partners: Partners,
}
  claim every space in @spaces { is_within(space.room.shape, space.shape, @tolerance) }
  claim every number, space in @spaces {
    space.ledger.has_true_moves(number, space.room.shape, space.shape)
  }
  claim every wall in @walls { wall.has_faces_within(@tolerance) }
  claim every wall in @walls { wall.is_thick_within(@tolerance, @thickest) }
  claim have_all_met(
    @partners,
    @spaces.map(space => space.room.shape),
    @spaces.map(space => space.shape),
  )
  claim have_distinct_ids(@voids + @structure)
  // A courtyard isn't a space, so no wall names one.
  claim every wall in @walls {
    wall.low.is_no_courtyard(@voids) and wall.high.is_no_courtyard(@voids)
  }

// The walls and doors around a space, by their positions in the model.
pub data Boundary { walls: List<Int> = [], doors: List<Int> = [] }

pub fn remodel(floor: Floor, tolerance: Tolerance, thickest: ThickestWall = 0) -> Model {
  // Each room becomes one space, with its own identifier and department.
  claim result.spaces.size == floor.rooms.size
  claim every number, room in floor.rooms { result.spaces[number].room == room }

  claim result.tolerance == tolerance and result.thickest == thickest

  // Thick walls play no part in a room's outline, its account or the reasons for its moves.
  spec settlement = settle(floor.rooms.map(room => room.shape), tolerance, floor.common_rooms())
  claim result.partners == settlement.partners
  claim every number, space in result.spaces {
    space.shape == settlement.shapes[number]
      and space.ledger == explain(number, space.room.shape, space.shape)
  }

  // Each side of a wall names what's there, and each edge has a wall unless its ground is disputed.
  spec result_edges = edges_of(result.spaces.map(space => space.shape))
  claim result.ground.is_map_of(result_edges)
  claim every wall in result.walls {
    wall.has_true_sides(result_edges, result.ground, result.voids)
  }

  claim every wall in result.walls {
    wall.has_true_faces(floor.rooms.map(room => room.shape), result_edges)
  }

  claim every edge in result_edges { is_walled(edge, result.walls, result.ground) }

  // A thick wall stands only on empty ground, which it shares with no other, and is structure.
  claim every wall in result.walls { wall.stands_on_empty_ground(result_edges) }
  claim have_separate_ground(result.walls)
  claim every wall in result.walls {
    if wall.faces is some(faces) { result.ground.is_structure(wall.axis.rect(faces, wall.span)) }
  }

  // It's longer than it's wide, and covers no shaft or courtyard marker.
  claim every wall in result.walls {
    if wall.faces is some(faces) {
      wall.span.length() > faces.length() and every marker in floor.voids {
        marker.kind is :structure or not wall.axis.rect(faces, wall.span).has_square(marker.at)
      }
    }
  }

  spec finished = Layout {
    drawn: floor.rooms.map(room => room.shape),
    walls: result.walls,
    settled_edges: result_edges,
    overlaps: find_overlaps(settlement.shapes),
    ground: result.ground,
    voids: result.voids,
    tolerance,
  }

  claim result.doors.map(door => door.marker) == floor.doors
  claim every door in result.doors { is_right(door.placement, door.marker.at, finished) }

  // No door opens into a narrow gap between two rooms, unless that's marked as a shaft.
  claim every door in result.doors {
    if door.placement is :in_wall(wall) {
      not opens_into_gap(result.walls[wall], door.marker.at, finished)
    }
  }

  // No door opens into a thick wall or a junction.
  claim every door in result.doors {
    if door.placement is :in_wall(wall) { result.walls[wall].is_clear_of_structure(result.ground) }
  }

  // Neither of two rooms that still overlap has a door through a face that both were drawn up to.
  claim every door in result.doors {
    if door.placement is :in_wall(wall) {
      not passes_shared_face(result.walls[wall], door.marker.at, finished)
    }
  }

  // A door's wall is nearer to its marker than any ground that two rooms claim.
  claim every door in result.doors {
    if door.placement is :in_wall(wall) {
      reach = result.walls[wall].body().distance_to(door.marker.at)
      not result.ground.is_disputed_within(reach, door.marker.at)
    }
  }

  claim every space in result.spaces {
    (space.room.recorded_area else space.room.shape.area())
        + space.record_difference()
        + total_change(space.ledger)
      == space.shape.area()
  }

  drawn = floor.rooms.map(room => room.shape)
  Settlement { shapes: settled, partners } = settle(drawn, tolerance, floor.common_rooms())
  spaces = List.filled_by(floor.rooms.size, number => Space {
    room: floor.rooms[number],
    shape: settled[number],
    ledger: explain(number, drawn[number], settled[number]),
  })

  // This step spares the prover a long search.
  prove spaces.map(space => space.shape) == settled

  settled_edges = edges_of(settled)
  var ground = Ground(settled_edges)
  thick = find_thick_walls(drawn, settled_edges, ground, floor.voids, tolerance, thickest)
  if not thick.is_empty() {
    ground = Ground(settled_edges, structure_patches(thick, settled_edges, floor.voids, thickest))
  }

  voids = explain_voids(ground, floor.voids)
  structure = structure_of(ground, voids)
  walls = build_walls(drawn, settled_edges, thick, ground, voids)
  prove every wall in walls { wall.has_faces_within(tolerance) } by {
    faces_are_near(wall, drawn, settled, settled_edges, tolerance)
  }

  overlaps = find_overlaps(settled)
  layout = Layout { drawn, walls, settled_edges, overlaps, ground, voids, tolerance }
  doors = attach_doors(floor.doors, layout)
  prove every door in doors {
    if door.placement is :in_wall(wall) { walls[wall].is_clear_of_structure(ground) }
  } by {
    if door.placement is :in_wall(wall) {
      sides_show_structure(walls[wall], settled_edges, ground, voids)
    }
  }

  boundaries = boundaries_of(walls, doors)
  Model {
    id: floor.id,
    tolerance,
    thickest,
    spaces,
    ground,
    voids,
    structure,
    void_markers: floor.voids,
    walls,
    doors,
    boundaries,
    partners,
  }
}

fn boundaries_of(walls: [Wall], doors: [Door]) -> Map<Side, Boundary> {
  var boundaries = Map<Side, Boundary>()
  for number, wall in walls {
    for side in wall.sides() {
      boundaries.get_or_insert(side, Boundary {}).walls.push(number)
    }
  }

  for number, door in doors {
    :in_wall(wall) = door.placement else continue
    for side in walls[wall].sides() { boundaries[side].doors.push(number) }
  }

  boundaries
}

// Whether the square millimetre to the north-east of this point is outside, or in a courtyard.
pub fn Model.is_outside(self, point: Point) -> Bool {
  side_facing(@ground.cover_at(point), @voids) == :outside
}

// This is empty for a room whose ground is all disputed.
pub fn Model.boundary_of(self, space: Side) -> Boundary { @boundaries.get(space) else Boundary {} }

pub fn Model.neighbours_of(self, space: Side) -> List<Side> {
  Set.of(@boundary_of(space).walls.map(wall => @walls[wall].across_from(space))).keys()
}

pub table Reason | phrase: Str {
  shared_wall    | "to share a wall with"
  overlap        | "to end an overlap with"
  alignment      | "to keep a wall straight"
}

// Why an edge moved, and the identifiers of the rooms that it moved for.
pub data Cause { reason: Reason, rooms: List<Text> = [] }

// The edge went out across a gap to meet an edge of this room, or came in from beyond one.
spec fn Model.has_moved_for(self, move: Move, room: Text, reason: Reason) -> Bool {
  own = move.edge
  any other: Edge {
    gap = if own.faces_high { other.at - own.at } else { own.at - other.at }
    have_met(own, other, @spaces.map(space => space.room.shape), @spaces.map(space => space.shape))
      and (@spaces.get(other.id.room) is some(space) and space.room.id == room)
      and match reason {
        :shared_wall => gap > 0 and move.outward > 0
        :overlap => gap < 0 and move.outward < 0
        :alignment => false
      }
  }
}

pub spec fn Model.is_true_cause(self, move: Move, reason: Reason, rooms: [Text]) -> Bool {
  opaque
  (reason is :alignment) == (rooms.size == 0)
    and every room in rooms { @has_moved_for(move, room, reason) }
}

pub fn Model.cause_of(self, move: Move) -> Cause {
  // That no room is left out is only tested.
  claim @is_true_cause(move, result.reason, result.rooms)

  reason: Reason = if move.outward > 0 { :shared_wall } else { :overlap }
  var rooms = Set<Text>()
  for (own, other) in @partners[move.edge.id.room] {
    invariant every room in rooms { @has_moved_for(move, room, reason) }

    if own != move.edge { continue }
    gap = if own.faces_high { other.at - own.at } else { own.at - other.at }
    if gap != 0 and gap.sign() == move.outward.sign() { rooms.add(@spaces[other.id.room].room.id) }
  }

  if rooms.is_empty() {
    Cause { reason: :alignment }
  } else {
    Cause { reason, rooms: rooms.keys() }
  }
}
