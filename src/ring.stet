// A closed loop of edges that meet at right angles.
import ./area { Area }
import ./geometry { Axis, Point }

// Edge k lies on the line x = lines[k] if k is even, and y = lines[k] if it's odd. It runs from the
// line of the edge before it to the line of the edge after it. So however its edges move, a ring
// stays closed and right-angled. The room is on the left of each edge.
pub data Ring { lines: List<Int> } where lines.size >= 4 and lines.size % 2 == 0

pub type RingError = slanted(Point, Point) | doubles_back(Point) | too_few_corners

pub fn axis_of(edge: Int) -> Axis {
  if edge % 2 == 0 { :x } else { :y }
}

// One stroke of the pen, between two points that follow each other in a drawing.
data Stroke { start: Point, axis: Axis, at: Int, is_rising: Bool }

fn strokes_through(points: [Point]) -> List<Stroke> {
  var strokes = List<Stroke>()
  for index, start in points {
    end = points[(index + 1) % points.size]
    if start == end { continue }
    if start.x == end.x {
      strokes.push(Stroke { start, axis: :x, at: start.x, is_rising: end.y > start.y })
    } else if start.y == end.y {
      strokes.push(Stroke { start, axis: :y, at: start.y, is_rising: end.x > start.x })
    } else {
      fail RingError.slanted(start, end)
    }
  }

  strokes
}

// A point may be repeated, or lie partway along an edge.
pub fn Ring.through(points: [Point]) -> Ring {
  strokes = strokes_through(points)
  var edges = List<Stroke>()
  for index, stroke in strokes {
    previous = strokes[(index - 1).floor_mod(strokes.size)]
    if stroke.axis != previous.axis {
      edges.push(stroke)
    } else if stroke.is_rising != previous.is_rising {
      fail RingError.doubles_back(stroke.start)
    }
  }

  if edges.size < 4 { fail RingError.too_few_corners }
  first = if edges[0].axis is :x { 0 } else { 1 }
  Ring { lines: List.filled_by(edges.size, index => edges[(first + index) % edges.size].at) }
}

pub fn Ring.previous(self, edge: Int) -> Int {
  if edge == 0 { @lines.size - 1 } else { edge - 1 }
}

pub fn Ring.next(self, edge: Int) -> Int {
  if edge == @lines.size - 1 { 0 } else { edge + 1 }
}

pub fn Ring.start_of(self, edge: Int) -> Point {
  axis_of(edge).point(@lines[edge], @lines[@previous(edge)])
}

// Where this edge meets the one before it, as x and y.
pub spec fn Ring.corner(self, edge: Int) -> (Int, Int) {
  if edge % 2 == 0 { (@line(edge), @line(edge - 1)) } else { (@line(edge - 1), @line(edge)) }
}

spec fn Ring.has_shrunk(self, edge: Int) -> Bool { @line(edge - 1) == @line(edge + 1) }

// Each point is one of the ring's corners. Unless an edge has shrunk to nothing, they're all of its
// corners, in order.
pub spec fn Ring.is_traced_by(self, points: [(Int, Int)]) -> Bool {
  (every point in points {
    any edge in 0..@lines.size { point == @corner(edge) }
  })
    and if every edge in 0..@lines.size { not @has_shrunk(edge) } {
      points.size == @lines.size and every edge, point in points { point == @corner(edge) }
    }
}

// Where the ring turns. An edge that has shrunk to nothing makes no corner.
pub fn Ring.corners(self) -> List<Point> {
  claim @is_traced_by(result.map(corner => (corner.x, corner.y)))

  edges = List.filled_by(@lines.size, edge => edge).filter(edge => @signed_length(edge) != 0)
  spec is_whole = every edge in 0..@lines.size { not @has_shrunk(edge) }
  prove if is_whole {
    edges.size == @lines.size and every rank, edge in edges { edge == rank }
  }

  var corners = List<Point>()
  for rank, edge in edges {
    invariant every corner in corners {
      any each in 0..@lines.size { (corner.x, corner.y) == @corner(each) }
    }

    invariant if is_whole {
      corners.size == rank
        and every each, corner in corners { (corner.x, corner.y) == @corner(each) }
    }

    previous = edges[(rank - 1).floor_mod(edges.size)]
    if axis_of(edge) != axis_of(previous) { corners.push(@start_of(edge)) }
  }

  corners
}

// An edge's length, which is positive if the room is west or south of it, and otherwise negative.
pub fn Ring.signed_length(self, edge: Int) -> Int {
  run = @lines[@next(edge)] - @lines[@previous(edge)]
  if axis_of(edge) is :x { run } else { -run }
}

// This is negative for a ring that runs clockwise, as a hole's does.
pub fn Ring.area(self) -> Area {
  claim result == @exact_area()

  var total: Area = 0
  for edge, at in @lines {
    if axis_of(edge) is :x { total += i128(at) * @signed_length(edge) }
  }

  total
}

pub fn Ring.reversed(self) -> Ring { Ring { lines: [@lines[0]] + @lines[1..].reversed() } }

// How far each edge has moved, to the east or the north. The shifts make a ring of their own, whose
// area is what the corners add to the strips that the edges sweep.
pub fn Ring.shifts_to(self, moved: Ring) -> Ring {
  require moved.lines.size == @lines.size
  claim result.lines.size == @lines.size
  claim every edge, at in @lines { moved.lines[edge] == at + result.lines[edge] }
  claim moved.exact_area() == @exact_area() + @strips(result, @lines.size) + result.exact_area()

  shifts = Ring { lines: List.filled_by(@lines.size, edge => moved.lines[edge] - @lines[edge]) }
  proof changes_add_up(self, shifts, moved, @lines.size)
  shifts
}

// The line of any edge from -1 to the ring's size, going round.
pub spec fn Ring.line(self, edge: Int) -> Int {
  if edge < 0 {
    @lines[@lines.size - 1]
  } else if edge >= @lines.size {
    @lines[0]
  } else {
    @lines[edge]
  }
}

// The shoelace formula, over the edges before `end`.
spec fn Ring.area_before(self, end: Int) -> Int {
  if end <= 0 { return 0 }
  edge = end - 1
  term = @line(edge) * (@line(edge + 1) - @line(edge - 1))
  @area_before(edge) + if edge % 2 == 0 { term } else { 0 }
}

pub spec fn Ring.exact_area(self) -> Int { @area_before(@lines.size) }

// The area that the edges before `end` sweep.
pub spec fn Ring.strips(self, shifts: Ring, end: Int) -> Int {
  if end <= 0 { return 0 }
  edge = end - 1
  term = shifts.line(edge) * (@line(edge + 1) - @line(edge - 1))
  @strips(shifts, edge) + if edge % 2 == 0 { term } else { -term }
}

// Partway round the ring, the books are out by this, less what it was at the start. It comes back
// to that value when the ring closes.
spec fn carried(ring: Ring, shifts: Ring, edge: Int) -> Int {
  if edge % 2 == 0 {
    ring.line(edge) * shifts.line(edge - 1)
  } else {
    shifts.line(edge) * ring.line(edge - 1)
  }
}

proof fn changes_add_up(ring: Ring, shifts: Ring, moved: Ring, end: Int) {
  require shifts.lines.size == ring.lines.size, moved.lines.size == ring.lines.size
  require every edge, at in ring.lines { moved.lines[edge] == at + shifts.lines[edge] }
  require 0 <= end <= ring.lines.size
  claim moved.area_before(end)
    == ring.area_before(end)
      + ring.strips(shifts, end)
      + shifts.area_before(end)
      + carried(ring, shifts, end)
      - carried(ring, shifts, 0)

  if end > 0 { changes_add_up(ring, shifts, moved, end - 1) }
}
