import ./drawing { Sketch, box, floor_of, office, outline }
import ./geometry { Point }
import ./plan { VoidKind }
import ./shape { edges_of }
import ./squares { Trial, jumble, old_building }

fn found_in(trial: Trial) -> List<Pair> {
  settled_edges = edges_of(trial.settled())
  Trial { floor, tolerance, thickest } = trial
  find_thick_walls(
    trial.drawn(),
    settled_edges,
    Ground(settled_edges),
    floor.voids,
    tolerance,
    thickest,
  )
}

// The ground of each thick wall up to 500 mm, as its west, south, east and north.
fn sites(drawn: [Shape], markers: [VoidMarker] = []) -> List<[Int; 4]> {
  var floor = floor_of(drawn)
  floor.voids = markers
  found_in(Trial { floor, tolerance: 150, thickest: 500 })
    .map(pair => pair.ground())
    .map(site => [site.x.low, site.y.low, site.x.high, site.y.high])
}

test "a wall is thick from just over twice the tolerance up to the limit" {
  face = each(4301, 4500)
  expect sites([office, box(face, 0, 8000, 3000)]) == [[4000, 0, face, 3000]]
  expect sites([office, box(each(4300, 4501), 0, 8000, 3000)]).is_empty()
}

test "a thick wall is longer than its ground is wide" {
  expect sites([office, box(4400, 2600, 8000, 6000)]).is_empty()
  expect sites([office, box(4400, 2599, 8000, 6000)]) == [[4000, 2599, 4400, 3000]]
}

test "the limits are on the drawn gap, and the faces are where the edges have moved to" {
  // The office's east edge goes 50 mm out to meet the first, and 50 mm in to part from the second.
  (apart, overlapping) = (box(4100, 2000, 8000, 3000), box(3900, 2000, 8000, 3000))
  expect sites([office, apart, box(4301, 0, 8000, 1000)]) == [[4050, 0, 4301, 1000]]
  expect sites([office, apart, box(4501, 0, 8000, 1000)]).is_empty()
  expect sites([office, overlapping, box(4500, 0, 8000, 1000)]) == [[3950, 0, 4500, 1000]]
}

test "a stretch stops where a face borders an overlap" {
  drawn = [office, box(4400, 0, 8000, 3000)]
  expect sites(drawn + [each(box(3000, 1000, 4000, 2000), box(4400, 1000, 5400, 2000))])
    == [[4000, 0, 4400, 1000], [4000, 2000, 4400, 3000]]
  expect sites(drawn + [box(3000, 1000, 3999, 2000)]) == [[4000, 0, 4400, 3000]]
}

test "a shaft or a courtyard anywhere in a stretch keeps all of it open" {
  drawn = [office, box(4400, 0, 8000, 3000)]
  (kind, x) = (each(VoidKind.all), each(3999, 4000, 4399, 4400))
  is_open = kind is not :structure and 4000 <= x < 4400
  expect sites(drawn, [VoidMarker { kind, at: Point { x, y: 10 } }]).is_empty() == is_open
}

test "a slot in one room is no thick wall" {
  slotted = outline(
    [(0, 0), (8000, 0), (8000, 3000), (4400, 3000), (4400, 1000), (4000, 1000), (4000, 3000)]
      + [(0, 3000)]
  )
  expect sites([slotted]).is_empty()
}

test "the thick walls are those that the squares show, and share no ground" (
  seed: u64,
  sketches: [Sketch; 5],
) {
  for trial in [old_building(seed, sketches), jumble(seed, sketches)] {
    (found, expected) = (found_in(trial), trial.thick_walls())
    expect found.size == expected.size and Set.of(found) == Set.of(expected)
    for number, pair in found {
      expect found[..number].all(other => not other.ground().overlaps(pair.ground()))
    }
  }
}
