// Finds the empty ground that rooms and structure enclose, but for cracks. A crack is no wider than
// the widest gap that can close.
import ./geometry { Point, Region, Tolerance }
import ./ground { Ground }
import ./overlaps { region_of }
import ./shape { Shape, edges_of }

// `core` is the part that's at least `margin` from every room, and from structure.
pub type Pocket { core: Region, margin: Tolerance }

pub fn Pocket.place(self) -> Point { @core.place() }

pub fn Pocket.has(self, point: Point) -> Bool {
  @core.patches.any(patch => patch.distance_to(point) <= @margin)
}

// Widening every room by the tolerance seals the cracks, and so makes a void of each pocket.
pub fn find_pockets(shapes: [Shape], tolerance: Tolerance) -> List<Pocket> {
  patches = shapes.flat_map(shape => region_of(shape).patches)
  sealed = Ground(edges_of(patches.map(patch => Shape.of_rect(patch.widened(tolerance)))))
  sealed.voids.map(core => Pocket { core, margin: tolerance })
}
