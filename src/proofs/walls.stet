// What's known of the sections that a sweep has found so far.
part of walls

spec fn is_thick_face(axis: Axis, at: Int, along: Int, thick: [Pair]) -> Bool {
  opaque
  any pair in thick {
    pair.low.axis == axis
      and (at == pair.low.at or at == pair.high.at)
      and pair.span.low <= along < pair.span.high
  }
}

spec fn is_walled_or_thick(edge: Edge, walls: [Wall], thick: [Pair], ground: Ground) -> Bool {
  every along in edge.span.low..edge.span.high {
    is_beside_dispute(edge.axis, edge.at, along, ground)
      or is_thick_face(edge.axis, edge.at, along, thick)
      or any wall in walls { wall.has_face_at(edge.axis, edge.at, along) }
  }
}

spec fn is_done(
  axis: Axis,
  at: Int,
  along: Int,
  runs: Runs<Section>,
  thick: [Pair],
  ground: Ground,
) -> Bool {
  is_beside_dispute(axis, at, along, ground)
    or is_thick_face(axis, at, along, thick)
    or any section: Section {
      runs.has(section, along) and section.axis == axis and section.at == at
    }
}

spec fn are_true(
  runs: Runs<Section>,
  drawn: [Shape],
  settled_edges: [Edge],
  ground: Ground,
  voids: [Void],
) -> Bool {
  every section: Section {
    every along: Int {
      if runs.has(section, along) {
        section.faces is none
          and section.is_true_at(along, settled_edges, ground, voids)
          and section.has_true_faces_at(along, drawn, settled_edges)
      }
    }
  }
}

proof fn thick_wall_is_true(
  wall: Wall,
  pair: Pair,
  drawn: [Shape],
  settled_edges: [Edge],
  ground: Ground,
  voids: [Void],
) {
  require wall.is_made_of(pair, drawn),
    stands_clear(pair, settled_edges),
    ground.is_map_of(settled_edges)
  claim wall.has_true_sides(settled_edges, ground, voids)
  claim wall.has_true_faces(drawn, settled_edges)
  claim wall.stands_on_empty_ground(settled_edges)

  prove every along in wall.span.low..wall.span.high {
    wall.section().is_true_at(along, settled_edges, ground, voids)
  } by {
    faces_its_room(
      pair.low.id.room,
      wall.axis.point(pair.low.at - 1, along),
      settled_edges,
      ground,
      voids,
    )
    faces_its_room(
      pair.high.id.room,
      wall.axis.point(pair.high.at, along),
      settled_edges,
      ground,
      voids,
    )
  }
}

proof fn faces_its_room(
  room: Int,
  square: Point,
  settled_edges: [Edge],
  ground: Ground,
  voids: [Void],
) {
  require ground.is_map_of(settled_edges), is_true_of(:room(room), square, settled_edges)
  require max(square.x, square.y) < Int.max_value()
  claim Side.room(room).faces(square, settled_edges, ground, voids)

  prove is_in_room(square, room, settled_edges)
  prove is_true_of(ground.cover_at(square), square, settled_edges)
  prove ground.cover_at(square) == :room(room)
}

proof fn thick_faces_are_walled(
  edge: Edge,
  walls: [Wall],
  thick: [Pair],
  drawn: [Shape],
  ground: Ground,
) {
  require is_walled_or_thick(edge, walls, thick, ground)
  require every pair in thick {
    any wall in walls { wall.is_made_of(pair, drawn) }
  }

  claim is_walled(edge, walls, ground)
}

proof fn names_no_courtyard(wall: Wall, settled_edges: [Edge], ground: Ground, voids: [Void]) {
  require wall.has_true_sides(settled_edges, ground, voids)
  claim wall.low.is_no_courtyard(voids) and wall.high.is_no_courtyard(voids)
}

pub proof fn faces_are_near(
  wall: Wall,
  drawn: [Shape],
  settled: [Shape],
  settled_edges: [Edge],
  tolerance: Int,
) {
  require wall.has_true_faces(drawn, settled_edges),
    every edge in settled_edges { is_edge_of(edge, settled) }
  require settled.size == drawn.size,
    every room, shape in drawn { is_within(shape, settled[room], tolerance) }
  claim wall.has_faces_within(tolerance)
}

pub proof fn sides_show_structure(
  wall: Wall,
  settled_edges: [Edge],
  ground: Ground,
  voids: [Void],
) {
  require wall.has_true_sides(settled_edges, ground, voids)
  require wall.low is not :structure(_), wall.high is not :structure(_)
  claim wall.is_clear_of_structure(ground)
}
