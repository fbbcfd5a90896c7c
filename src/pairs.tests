import ./drawing { box, outline, with_holes }
import ./shape { Shape, edges_of }

// Each pair as its two rooms, its gap and its length.
fn pairs_of(shapes: [Shape], inseparable: [(Int, Int)] = []) -> List<(Int, Int, Int, Int)> {
  facing_pairs(edges_of(shapes), 300, Set.of(inseparable))
    .map(pair => (pair.low.id.room, pair.high.id.room, pair.gap(), pair.span.length()))
}

test "edges pair across a gap or an overlap, up to the reach" {
  gap = each(-301, -300, -1, 0, 1, 300, 301)
  pairs = pairs_of([box(0, 0, 4000, 3000), box(4000 + gap, 1000, 8000, 5000)])
  if gap.abs() <= 300 { expect pairs == [(0, 1, gap, 2000)] } else { expect pairs.is_empty() }
}

test "a corridor's edge pairs with each room along it" {
  expect pairs_of([box(0, 0, 4000, 3000), box(4100, 0, 7000, 2950), box(0, 3100, 7000, 5000)])
    == [(0, 1, 100, 2950), (0, 2, 100, 4000), (1, 2, 150, 2900)]
}

test "edges don't pair through a thin room" {
  expect pairs_of([box(0, 0, 4000, 3000), box(4050, 0, 4150, 1000), box(4200, 0, 8000, 3000)])
    == [(0, 1, 50, 1000), (1, 2, 50, 1000), (0, 2, 200, 2000)]
}

test "a room in a hole pairs on all four sides" {
  corridor = with_holes(box(0, 0, 9000, 9000), [box(2000, 2000, 7000, 7000)])
  expect pairs_of([corridor, box(2100, 2100, 6900, 6900)]).size == 4
}

test "corners that overlap pair the shallower way" {
  expect pairs_of([box(0, 0, 4000, 3000), box(3980, 2800, 8000, 6000)]) == [(0, 1, -20, 200)]
}

test "a room doesn't pair with itself, or with one that's drawn inside it" {
  slotted = outline([(0, 0), (9, 0), (9, 9), (5, 9), (5, 4), (4, 4), (4, 9), (0, 9)])
  expect pairs_of([slotted]).is_empty()
  expect pairs_of([box(0, 0, 4000, 3000), box(3800, 1000, 4000, 2000)]).is_empty()
}

test "a room that can't be parted from the one around it pairs too, after that one" {
  shapes = [box(3000, 0, 3990, 3000), box(0, 0, 4000, 3000), box(4100, 0, 8000, 3000)]
  expect pairs_of(shapes) == [(1, 2, 100, 3000)]
  expect pairs_of(shapes, [(0, 1)]) == [(1, 2, 100, 3000), (0, 2, 110, 3000)]
}
