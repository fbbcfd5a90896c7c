// Finds the wall that each door marker belongs to.
import ./geometry { Point, Rect, Span, Tolerance, widest_suspect_gap }
import ./ground { Ground }
import ./overlaps { Overlaps }
import ./plan { DoorMarker }
import ./shape { Shape, is_edge_of }
import ./sweep { Edge }
import ./voids { Void }
import ./walls { Wall }

// A marker is ambiguous if its nearest walls are within the tolerance, but would connect different
// spaces.
pub type Placement = in_wall(Int) | no_wall | ambiguous | in_overlap | into_structure | into_gap

pub data Door { marker: DoorMarker, placement: Placement }

// The floor that doors are placed on. `overlaps` has those that are left once the rooms have
// settled.
pub data Layout {
  drawn: [Shape],
  walls: [Wall],
  settled_edges: [Edge],
  overlaps: read Overlaps,
  ground: read Ground,
  voids: [Void],
  tolerance: Tolerance,
}

// From the marker to the wall's body, along whichever axis gives more.
spec fn distance(wall: Wall, marker: Point) -> Int {
  Rect { x, y } = wall.body()
  max(distance_outside(x, marker.x), distance_outside(y, marker.y))
}

spec fn distance_outside(span: Span, at: Int) -> Int { max(max(span.low - at, at - span.high), 0) }

fn have_same_sides(a: Wall, b: Wall) -> Bool {
  claim result == (b.sides().has(a.low) and b.sides().has(a.high))

  (a.low == b.low and a.high == b.high) or (a.low == b.high and a.high == b.low)
}

spec fn is_nearest(wall: Wall, marker: Point, walls: [Wall]) -> Bool {
  every other in walls { distance(other, marker) >= distance(wall, marker) }
}

spec fn has_rival(wall: Wall, marker: Point, walls: [Wall]) -> Bool {
  any other in walls {
    distance(other, marker) == distance(wall, marker) and not have_same_sides(other, wall)
  }
}

// Someone who walks straight out through this wall, at the marker's door, crosses this edge into a
// room, or touches one of its ends.
spec fn is_ahead(edge: Edge, wall: Wall, marker: Point) -> Bool {
  door = min(max(if wall.axis is :x { marker.y } else { marker.x }, wall.span.low), wall.span.high)
  edge.axis == wall.axis
    and edge.span.low < edge.span.high
    and edge.span.low <= door <= edge.span.high
    and if wall.low is :room(_) {
      edge.at >= wall.at and not edge.faces_high
    } else {
      edge.at <= wall.at and edge.faces_high
    }
}

spec fn gap_to(edge: Edge, wall: Wall) -> Int { max(edge.at - wall.at, wall.at - edge.at) }

// The door would open onto the outside, or a void that isn't a shaft, and the first room ahead of
// it is another room, which is under 1 m away or at most twice the tolerance.
pub spec fn opens_into_gap(wall: Wall, marker: Point, layout: Layout) -> Bool {
  is_open = any side in wall.sides() {
    match side {
      :room(_) | :structure(_) => false
      :void(number) => layout.voids.get(number) is some(void) and void.kind != :shaft
      :outside => true
    }
  }

  is_open and any edge in layout.settled_edges {
    gap = gap_to(edge, wall)
    is_ahead(edge, wall, marker)
      and not wall.sides().has(:room(edge.id.room))
      and (gap < 1000 or gap <= 2 * layout.tolerance)
      and every other in layout.settled_edges {
        if is_ahead(other, wall, marker) { gap_to(other, wall) >= gap }
      }
  }
}

fn leads_into_gap(wall: Wall, marker: Point, layout: Layout) -> Bool {
  proved require not opens_into_structure(wall)
  claim result == opens_into_gap(wall, marker, layout)

  opens_high = wall.low is :room(_)
  (own, beyond) = if opens_high { (wall.low, wall.high) } else { (wall.high, wall.low) }
  if beyond is :room(_) { return false }
  if beyond is :void(void) and layout.voids[void].kind == :shaft { return false }

  // The edges are searched, and not the walls, since a room has no walls where it's overlapped.
  door = wall.nearest_along(marker)
  ahead = layout.settled_edges.filter(edge => {
    edge.span.low <= door <= edge.span.high
      and edge.span.low < edge.span.high
      and edge.axis == wall.axis
      and edge.faces_high != opens_high
      and if opens_high { edge.at >= wall.at } else { edge.at <= wall.at }
  })

  first = ahead.min_by(edge => (edge.at - wall.at).abs()) else return false
  (first.at - wall.at).abs() <= widest_suspect_gap(layout.tolerance)
    and ahead.any(edge => edge.at == first.at and own != :room(edge.id.room))
}

// Both edges look the same way from one line, and pass this place on it.
fn coincide_at(along: Int, first: Edge, second: Edge) -> Bool {
  first.axis == second.axis
    and first.at == second.at
    and first.faces_high == second.faces_high
    and max(first.span.low, second.span.low) <= along <= min(first.span.high, second.span.high)
}

// The marker's door would pass through a face that two rooms were drawn up to, which still overlap.
// Only one of them may have moved on to the wall, but the door could be either's.
pub spec fn passes_shared_face(wall: Wall, marker: Point, layout: Layout) -> Bool {
  opaque
  door = min(max(if wall.axis is :x { marker.y } else { marker.x }, wall.span.low), wall.span.high)
  any face in wall.edges {
    any other: Edge {
      is_edge_of(other, layout.drawn)
        and (layout.overlaps.has((face.id.room, other.id.room))
          or layout.overlaps.has((other.id.room, face.id.room)))
        and coincide_at(door, face, other)
    }
  }
}

fn is_at_shared_face(wall: Wall, marker: Point, layout: Layout) -> Bool {
  claim result == passes_shared_face(wall, marker, layout)

  door = wall.nearest_along(marker)
  for face in wall.edges {
    for (first, second), _ in layout.overlaps {
      if face.id.room != first and face.id.room != second { continue }
      room = if face.id.room == first { second } else { first }
      if layout.drawn[room].edges(room).any(other => coincide_at(door, face, other)) { return true }
    }
  }

  false
}

// The marker's real wall may be one that wasn't built, along the ground that two rooms claim.
spec fn is_in_overlap(wall: Wall, marker: Point, layout: Layout) -> Bool {
  layout.ground.is_disputed_within(distance(wall, marker), marker)
    or passes_shared_face(wall, marker, layout)
}

spec fn opens_into_structure(wall: Wall) -> Bool {
  any side in wall.sides() { side is :structure(_) }
}

// This wall is within the tolerance, and no wall between other spaces is as near.
spec fn is_wall_for(wall: Wall, marker: Point, layout: Layout) -> Bool {
  distance(wall, marker) <= layout.tolerance
    and is_nearest(wall, marker, layout.walls)
    and not has_rival(wall, marker, layout.walls)
}

pub spec fn is_right(placement: Placement, marker: Point, layout: Layout) -> Bool {
  Layout { walls, tolerance, .. } = layout
  match placement {
    :in_wall(chosen) => 0 <= chosen < walls.size
      and is_wall_for(walls[chosen], marker, layout)
      and not is_in_overlap(walls[chosen], marker, layout)
      and not opens_into_structure(walls[chosen])
      and not opens_into_gap(walls[chosen], marker, layout)
    :no_wall => every wall in walls { distance(wall, marker) > tolerance }
    :ambiguous => any wall in walls {
      distance(wall, marker) <= tolerance
        and is_nearest(wall, marker, walls)
        and has_rival(wall, marker, walls)
    }
    :in_overlap => any wall in walls {
      is_wall_for(wall, marker, layout) and is_in_overlap(wall, marker, layout)
    }
    :into_structure => any wall in walls {
      is_wall_for(wall, marker, layout)
        and not is_in_overlap(wall, marker, layout)
        and opens_into_structure(wall)
    }
    :into_gap => any wall in walls {
      is_wall_for(wall, marker, layout)
        and not is_in_overlap(wall, marker, layout)
        and not opens_into_structure(wall)
        and opens_into_gap(wall, marker, layout)
    }
  }
}

fn place(marker: Point, layout: Layout, bodies: [Rect]) -> Placement {
  proved require bodies == layout.walls.map(wall => wall.body())
  claim is_right(result, marker, layout)

  walls = layout.walls
  distances = bodies.map(body => body.distance_to(marker))
  nearest = distances.find_min_by(each => each) else return :no_wall
  if distances[nearest] > layout.tolerance { return :no_wall }
  for index, wall in walls {
    if distances[index] == distances[nearest] and not have_same_sides(wall, walls[nearest]) {
      return :ambiguous
    }
  }

  if layout.ground.has_overlap_within(distances[nearest], marker) { return :in_overlap }
  if is_at_shared_face(walls[nearest], marker, layout) { return :in_overlap }
  if walls[nearest].sides().any(side => side is :structure(_)) { return :into_structure }
  if leads_into_gap(walls[nearest], marker, layout) { return :into_gap }
  :in_wall(nearest)
}

pub fn attach_doors(markers: [DoorMarker], layout: Layout) -> List<Door> {
  claim result.map(door => door.marker) == markers
  claim every door in result { is_right(door.placement, door.marker.at, layout) }

  bodies = layout.walls.map(wall => wall.body())
  markers.map(marker => Door { marker, placement: place(marker.at, layout, bodies) })
}
