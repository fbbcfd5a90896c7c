import ./drawing { box, outline }
import ./pairs { facing_pairs }
import ./shape { Shape, edges_of }

// Every edge has moved 100 mm out. Each conflict is a room and a place. Returns the middle of each
// edge that's held back, and how far it may move.
fn limits_after(shapes: [Shape], conflicts: [(Int, Point)]) -> List<Text> {
  edges = edges_of(shapes)
  lines = Map.of(edges, edge => (edge, edge.at + if edge.faces_high { 100 } else { -100 }))
  var restraints = Restraints(shapes, facing_pairs(edges, 300, Set()), [], 150)
  for (room, place) in conflicts { restraints.resolve(shapes[room].edges(room), place, lines) }
  restraints.limits.restrained.map(
    (id, limit) => "{shapes[id.room].edge(id).middle()} {limit.length() / 2}"
  )
}

test "the shortest edge of a notch goes back first, and all the way" {
  notched = outline([(0, 0), (4000, 0), (4000, 2900), (3950, 2900), (3950, 3000), (0, 3000)])
  expect limits_after([notched], [(0, Point { x: 4050, y: 3050 })]) == ["(3975, 2900) 0"]
}

test "both faces of a wall aren't held back if another edge can be" {
  rooms = [box(0, 0, 4000, 3000), box(4200, 0, 8000, 3000)]
  conflicts = [(0, Point { x: 4100, y: 1500 }), (1, Point { x: 4100, y: 3100 })]
  expect limits_after(rooms, conflicts) == ["(4000, 1500) 90", "(6100, 3000) 90"]
}
