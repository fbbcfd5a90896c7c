import ./drawing { Sketch, box, floor_of, squares_of }
import ./geometry { Point }
import ./plan { VoidKind }
import ./shape { Shape, edges_of }
import ./squares { Trial, jumble, old_building }

fn patches_in(trial: Trial) -> List<Rect> {
  structure_patches(
    trial.thick_walls(),
    edges_of(trial.settled()),
    trial.floor.voids,
    trial.thickest,
  )
}

// How many squares are in junctions, if walls may be 3 mm thick.
fn junction_area(drawn: [Shape], markers: [VoidMarker] = []) -> Int {
  var floor = floor_of(drawn)
  floor.voids = markers
  trial = Trial { floor, tolerance: 0, thickest: 3 }
  Int(
    patches_in(trial).sum(patch => patch.area())
      - trial.thick_walls().sum(pair => pair.ground().area())
  )
}

const crossing = [box(0, 0, 8, 8), box(10, 0, 18, 8), box(0, 11, 8, 19), box(10, 11, 18, 19)]

test "a crossing is a junction, unless it's marked as a shaft or a courtyard" {
  expect junction_area(crossing) == 6
  kind = each(VoidKind.all)
  expect junction_area(crossing, [VoidMarker { kind, at: Point { x: 9, y: 9 } }])
    == if kind is :structure { 6 } else { 0 }
}

test "a corner that's open to the outside is no junction" {
  expect junction_area(crossing[..3]) == 0
}

test "a junction need be narrow only one way" {
  // A room of this width is missing between the middle two.
  width = each(3, 4)
  drawn = [box(0, 0, 20, 4), box(0, 6, 8, 8), box(8 + width, 6, 20, 8), box(0, 10, 20, 14)]
  expect junction_area(drawn) == if width == 3 { 18 } else { 0 }
}

test "ground that meets a thick wall only at a corner is no junction" {
  drawn = [
    box(0, 0, 8, 8),
    box(10, 0, 18, 8),
    box(8, 8, 10, 9),
    box(8, 9, 18, 12),
    box(11, 8, 18, 9),
  ]
  expect junction_area(drawn) == 0
}

test "the structure is what the squares show" (seed: u64, sketches: [Sketch; 5]) {
  for trial in [old_building(seed, sketches), jumble(seed, sketches)] {
    patches = patches_in(trial)
    expect squares_of(patches) == trial.structure()
    expect patches.sum(patch => patch.area()) == trial.structure().size
  }
}
