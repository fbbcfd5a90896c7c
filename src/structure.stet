// Finds the junctions between thick walls. The ground of both is structure.
import ./geometry { Rect, ThickestWall }
import ./ground { Cover, Ground }
import ./pairs { Pair }
import ./plan { VoidMarker }
import ./sweep { Edge }

// The ground of the thick walls, and of their junctions.
pub fn structure_patches(
  thick: [Pair],
  settled_edges: [Edge],
  markers: [VoidMarker],
  thickest: ThickestWall,
) -> List<Rect> {
  claim every pair in thick { result.has(pair.ground()) }

  var patches = thick.map(pair => pair.ground())
  ground = Ground(settled_edges, patches)

  // A thick wall has rooms along its faces, so empty ground can border it only at its ends.
  var bordering = Set<Cover>()
  for pair in thick {
    for strip in pair.beyond_ends() {
      for plot in ground.plots_in(strip) { bordering.add(plot.cover) }
    }
  }

  open =
    Set.of(markers.filter(marker => marker.keeps_open()).map(marker => ground.cover_at(marker.at)))
  for number, void in ground.voids {
    if bordering.has(:void(number))
        and not open.has(:void(number))
        and void.bounds().breadth() <= thickest {
      patches.extend(void.patches)
    }
  }

  patches
}
