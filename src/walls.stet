// Turns the edges of settled rooms into wall segments, divided at every junction.
import ./geometry { Axis, Point, Rect, Span }
import ./ground { Cover, Ground }
import ./shape { Shape, edges_of }
import ./sweep { Edge, Runs, Sweep }
import ./voids { Void }

// What one side of a wall faces. Unlike a Cover, it can't be disputed.
pub type Side = room(Int) | void(Int) | outside

// `low` is the side to the west or the south. `edges` are the one or two room edges that became
// this wall, as they were drawn, and in the same order.
pub data Wall { axis: Axis, at: Int, span: Span, low: Side, high: Side, edges: List<Edge> }
  where low != high and span.low < span.high

pub fn Wall.start(self) -> Point { @axis.point(@at, @span.low) }

pub fn Wall.end(self) -> Point { @axis.point(@at, @span.high) }

// The point on the wall's line that's nearest to this one.
pub fn Wall.nearest_to(self, point: Point) -> Point {
  along = if @axis is :x { point.y } else { point.x }
  @axis.point(@at, @span.nearest_to(along))
}

pub fn Wall.sides(self) -> [Side; 2] { [@low, @high] }

pub fn Wall.across_from(self, side: Side) -> Side {
  if side == @low { @high } else { @low }
}

// This is unknown if only one face was drawn, or if the two were drawn overlapping.
pub fn Wall.thickness(self) -> Int? {
  if @edges is [low, high] and low.at <= high.at { high.at - low.at } else { none }
}

// The ground between the wall's drawn faces and its line.
pub fn Wall.body(self) -> Rect {
  spec across = if @axis is :x { result.x } else { result.y }
  claim result == @axis.rect(across, @span)
  claim across.low <= @at <= across.high
  claim every edge in @edges { across.low <= edge.at <= across.high }
  claim across.low == @at or any edge in @edges { across.low == edge.at }
  claim across.high == @at or any edge in @edges { across.high == edge.at }

  var low = @at, high = @at
  for edge in @edges {
    low = min(low, edge.at)
    high = max(high, edge.at)
  }

  @axis.rect(Span { low, high }, @span)
}

fn side_facing(cover: Cover, voids: [Void]) -> Side? {
  match cover {
    :room(room) => :room(room)
    :void(void) => if voids[void].is_outside() { :outside } else { :void(void) }
    :outside => :outside
    :disputed => none
  }
}

// A cut through a wall. A segment runs for as long as this stays the same.
data Section { axis: Axis, at: Int, low: Side, high: Side, edges: List<Edge> }

// `ground` and `voids` are those of the settled shapes.
pub fn build_walls(drawn: [Shape], settled: [Shape], ground: Ground, voids: [Void]) -> List<Wall> {
  settled_edges = edges_of(settled)
  var runs = Runs<Section>.new()
  for axis in Axis.all {
    var sweep = Sweep(settled_edges, axis)
    while sweep.next_band() is some(band) {
      for meeting in sweep.crossing.chunks_by(edge => edge.at) {
        at = meeting[0].at
        low = side_facing(ground.cover_at(axis.point(at - 1, band.low)), voids) else continue
        high = side_facing(ground.cover_at(axis.point(at, band.low)), voids) else continue
        edges = meeting.map(edge => drawn[edge.id.room].edge(edge.id))
        runs.add(Section { axis, at, low, high, edges }, band)
      }
    }
  }

  runs.found
    .map(((Section { axis, at, low, high, edges }, span)) => Wall {
      axis,
      at,
      span,
      low,
      high,
      edges,
    })
    .sorted_by(wall => (wall.axis is :y, wall.at, wall.span.low))
}
