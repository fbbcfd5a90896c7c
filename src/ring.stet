// A closed loop of edges that meet at right angles.
import ./area { Area }
import ./geometry { Axis, Point }

// Edge k lies on the line x = lines[k] if k is even, and y = lines[k] if it's odd. It runs from the
// line of the edge before it to the line of the edge after it. So however its edges move, a ring
// stays closed and right-angled. The room is on the left of each edge.
pub data Ring { lines: List<Int> } where lines.size >= 4 and lines.size % 2 == 0

pub type RingError = slanted(Point, Point) | doubles_back(Point) | too_few_corners

pub fn axis_of(edge: Int) -> Axis {
  if edge % 2 == 0 { :x } else { :y }
}

// One stroke of the pen, between two points that follow each other in a drawing.
data Stroke { start: Point, axis: Axis, at: Int, is_rising: Bool }

fn strokes_through(points: [Point]) -> List<Stroke> {
  var strokes = List<Stroke>()
  for index, start in points {
    end = points[(index + 1) % points.size]
    if start == end { continue }
    if start.x == end.x {
      strokes.push(Stroke { start, axis: :x, at: start.x, is_rising: end.y > start.y })
    } else if start.y == end.y {
      strokes.push(Stroke { start, axis: :y, at: start.y, is_rising: end.x > start.x })
    } else {
      fail RingError.slanted(start, end)
    }
  }

  strokes
}

// A point may be repeated, or lie partway along an edge.
pub fn Ring.through(points: [Point]) -> Ring {
  strokes = strokes_through(points)
  var edges = List<Stroke>()
  for index, stroke in strokes {
    previous = strokes[(index - 1).floor_mod(strokes.size)]
    if stroke.axis != previous.axis {
      edges.push(stroke)
    } else if stroke.is_rising != previous.is_rising {
      fail RingError.doubles_back(stroke.start)
    }
  }

  if edges.size < 4 { fail RingError.too_few_corners }
  first = if edges[0].axis is :x { 0 } else { 1 }
  Ring { lines: List.filled_by(edges.size, index => edges[(first + index) % edges.size].at) }
}

pub fn Ring.previous(self, edge: Int) -> Int {
  if edge == 0 { @lines.size - 1 } else { edge - 1 }
}

pub fn Ring.next(self, edge: Int) -> Int {
  if edge == @lines.size - 1 { 0 } else { edge + 1 }
}

pub fn Ring.start_of(self, edge: Int) -> Point {
  axis_of(edge).point(@lines[edge], @lines[@previous(edge)])
}

// An edge's length, which is positive if the room is west or south of it, and otherwise negative.
pub fn Ring.signed_length(self, edge: Int) -> Int {
  run = @lines[@next(edge)] - @lines[@previous(edge)]
  if axis_of(edge) is :x { run } else { -run }
}

// This is negative for a ring that runs clockwise, as a hole's does.
pub fn Ring.area(self) -> Area {
  var total: Area = 0
  for edge, at in @lines {
    if axis_of(edge) is :x { total += i128(at) * @signed_length(edge) }
  }

  total
}

pub fn Ring.reversed(self) -> Ring { Ring { lines: [@lines[0]] + @lines[1..].reversed() } }
