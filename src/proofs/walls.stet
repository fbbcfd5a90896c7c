// What's known of the sections that a sweep has found so far.
part of walls

spec fn is_done(axis: Axis, at: Int, along: Int, runs: Runs<Section>, ground: Ground) -> Bool {
  is_beside_dispute(axis, at, along, ground) or any section: Section {
    runs.has(section, along) and section.axis == axis and section.at == at
  }
}

spec fn are_true(
  runs: Runs<Section>,
  drawn: [Shape],
  settled: [Edge],
  ground: Ground,
  voids: [Void],
) -> Bool {
  every section: Section {
    every along: Int {
      if runs.has(section, along) {
        section.is_true_at(along, settled, ground, voids)
          and section.has_true_faces_at(along, drawn, settled)
      }
    }
  }
}

proof fn names_no_courtyard(wall: Wall, settled: [Edge], ground: Ground, voids: [Void]) {
  require wall.has_true_sides(settled, ground, voids)
  claim wall.low.is_no_courtyard(voids) and wall.high.is_no_courtyard(voids)
}

pub proof fn faces_are_near(
  wall: Wall,
  drawn: [Shape],
  moved: [Shape],
  edges: [Edge],
  tolerance: Int,
) {
  require wall.has_true_faces(drawn, edges), every edge in edges { is_edge_of(edge, moved) }
  require moved.size == drawn.size,
    every room, shape in drawn { is_within(shape, moved[room], tolerance) }
  claim wall.has_faces_within(tolerance)
}
