// Helpers that draw rooms for the tests.
import ./geometry { Point }
import ./ring { Ring }
import ./shape { Shape }

pub fn box(west: Int, south: Int, east: Int, north: Int) -> Shape {
  Shape(Ring { lines: [west, south, east, north] })
}

pub fn outline(corners: [(Int, Int)]) -> Shape {
  Shape(Ring.through(corners.map(((x, y)) => Point { x, y })))
}

pub fn with_holes(outer: Shape, holes: [Shape]) -> Shape {
  Shape(outer.rings[0], holes.map(hole => hole.rings[0]))
}
