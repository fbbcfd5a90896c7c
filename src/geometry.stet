// Points and rectangles on a floor plan. Lengths are whole millimetres, so all geometry is exact.
import ./area { Area }

// A million kilometres is enough for any map grid, and keeps every area far inside an i128.
pub const max_length = 1_000_000_000_000

// How far an edge may move.
pub type Tolerance = Int where 0 <= it <= max_length

// The widest gap, or the deepest overlap, that two edges can close by both moving. Claims spell
// this out, so that they don't take their limit from the code.
pub fn widest_closable_gap(tolerance: Tolerance) -> Int { 2 * tolerance }

// The widest drawn gap that may be taken for a thick wall.
pub type ThickestWall = Int where 0 <= it <= 2000

// Open ground that's narrower than this, between two rooms, is likelier a wall than a yard.
const narrowest_yard = 1000

// The widest ground between two rooms that may be a wall that wasn't closed.
pub fn widest_suspect_gap(tolerance: Tolerance) -> Int {
  max(narrowest_yard - 1, widest_closable_gap(tolerance))
}

pub data Point { x: Int, y: Int }

pub Point is Ordered

pub Point is Shown {
  fn text(self) -> Text { "({@x}, {@y})" }
}

// The coordinate that's fixed along a line: `x` for a line that runs north, and `y` for one that
// runs east. Code that serves both calls that coordinate `at`, and the other one `along`.
pub type Axis = x | y

pub fn Axis.other(self) -> Axis {
  if self is :x { :y } else { :x }
}

pub fn Axis.point(self, at: Int, along: Int) -> Point {
  match self {
    :x => Point { x: at, y: along }
    :y => Point { x: along, y: at }
  }
}

pub data Span { low: Int, high: Int } where low <= high

pub fn Span.between(a: Int, b: Int) -> Span { Span { low: min(a, b), high: max(a, b) } }

pub fn Span.around(at: Int, distance: Int) -> Span {
  Span { low: at - distance, high: at + distance }
}

pub fn Span.length(self) -> Int { @high - @low }

pub fn Span.middle(self) -> Int { @low + @length() / 2 }

pub fn Span.widened(self, margin: Int) -> Span { Span { low: @low - margin, high: @high + margin } }

pub fn Span.overlaps(self, other: Span) -> Bool { @low < other.high and other.low < @high }

pub fn Span.holds(self, other: Span) -> Bool { @low <= other.low and other.high <= @high }

// What both spans hold, which may be a single point.
pub fn Span.common(self, other: Span) -> Span? {
  (low, high) = (max(@low, other.low), min(@high, other.high))
  if low <= high { Span { low, high } } else { none }
}

// The shortest span that holds both.
pub fn Span.hull(self, other: Span) -> Span {
  Span { low: min(@low, other.low), high: max(@high, other.high) }
}

pub fn Span.nearest_to(self, position: Int) -> Int { position.clamp(@low, @high) }

pub fn Span.distance_to(self, position: Int) -> Int { (position - @nearest_to(position)).abs() }

pub data Rect { x: Span, y: Span }

pub fn Rect.area(self) -> Area { i128(@x.length()) * @y.length() }

// The shorter of its two sides.
pub fn Rect.breadth(self) -> Int { min(@x.length(), @y.length()) }

pub fn Rect.middle(self) -> Point { Point { x: @x.middle(), y: @y.middle() } }

pub fn Rect.widened(self, margin: Int) -> Rect {
  Rect { x: @x.widened(margin), y: @y.widened(margin) }
}

pub fn Rect.overlaps(self, other: Rect) -> Bool { @x.overlaps(other.x) and @y.overlaps(other.y) }

// The square millimetre is the one to the north-east of the point.
pub spec fn Rect.has_square(self, square: Point) -> Bool {
  @x.low <= square.x < @x.high and @y.low <= square.y < @y.high
}

pub fn Axis.rect(self, across: Span, along: Span) -> Rect {
  match self {
    :x => Rect { x: across, y: along }
    :y => Rect { x: along, y: across }
  }
}

// The greater of the distances along the two axes.
pub fn Rect.distance_to(self, point: Point) -> Int {
  claim result >= 0
  claim every reach: Size {
    (result <= reach)
      == (@x.low - reach <= point.x <= @x.high + reach
        and @y.low - reach <= point.y <= @y.high + reach)
  }

  max(@x.distance_to(point.x), @y.distance_to(point.y))
}

// A piece of ground, as rectangles that don't overlap.
pub data Region { patches: List<Rect> } where patches.size >= 1

pub fn Region.area(self) -> Area { @patches.sum(patch => patch.area()) }

// That of its broadest patch.
pub fn Region.breadth(self) -> Int {
  @patches.map(patch => patch.breadth()).max() else panic("a region has a patch")
}

// The smallest rectangle around it.
pub fn Region.bounds(self) -> Rect {
  var bounds = @patches[0]
  for Rect { x, y } in @patches { bounds = Rect { x: bounds.x.hull(x), y: bounds.y.hull(y) } }
  bounds
}

// A point in the region, to tell a reader where to look.
pub fn Region.place(self) -> Point {
  largest = @patches.max_by(patch => patch.area()) else panic("a region has a patch")
  largest.middle()
}

expect Axis.y.point(1, 2) == Point { x: 2, y: 1 }
expect Span.between(2, -5).middle() == -2
