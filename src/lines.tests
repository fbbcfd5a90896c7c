import ./drawing { box }
import ./pairs { facing_pairs }

// The lines chosen for each box: its west, south, east and north.
fn lines_for(shapes: [Shape], pinned: [EdgeId] = []) -> List<List<Int>> {
  chosen = choose_lines(shapes, facing_pairs(edges_of(shapes), 300), 150, Set.of(pinned))
  List.filled_by(shapes.size, room => shapes[room].edges(room).map(edge => chosen[edge]))
}

test "facing edges meet halfway" {
  gap = each(-300, -20, 0, 100, 300)
  expect lines_for([box(0, 0, 4000, 3000), box(4000 + gap, 0, 8000, 3000)])
    == [[0, 0, 4000 + gap / 2, 3000], [4000 + gap / 2, 0, 8000, 3000]]
}

test "a pinned edge is met where it is" {
  east = EdgeId { room: 0, ring: 0, index: 2 }
  expect lines_for([box(0, 0, 4000, 3000), box(4100, 0, 8000, 3000)], [east])
    == [[0, 0, 4000, 3000], [4000, 0, 8000, 3000]]
}

test "a facade loses a step that's within the tolerance, and keeps a larger one" {
  expect lines_for([box(0, 0, 4000, 3000), box(4100, 151, 7000, 2850)])
    == [[0, 0, 4050, 3000], [4050, 151, 7000, 3000]]
}

test "a wall whose thickness changes has one line, inside its thinnest part" {
  expect lines_for([box(0, 0, 4000, 2760), box(4100, 0, 7000, 2900), box(0, 3000, 7000, 5000)])
    == [[0, 0, 4050, 2900], [4050, 0, 7000, 2900], [0, 2900, 7000, 5000]]
}

test "four roughly drawn rooms meet at one point" {
  lines = lines_for([
    box(0, 0, 3000, 3004),
    box(3095, 0, 6000, 2990),
    box(0, 3110, 3008, 6000),
    box(3101, 3097, 6000, 6000),
  ])
  expect lines
    == [[0, 0, 3047, 3057], [3047, 0, 6000, 3057], [0, 3057, 3047, 6000], [3047, 3057, 6000, 6000]]
}

test "if one line can't serve two walls, the longer one gets it" {
  lines = lines_for([box(0, 0, 2000, 3100), box(3000, 0, 7000, 2700), box(0, 3000, 7000, 5000)])
  expect lines == [[0, 0, 2000, 3100], [3000, 0, 7000, 2850], [0, 2850, 7000, 5000]]
}
