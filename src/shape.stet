// The ground that one room covers.
import ./area { Area }
import ./geometry { Axis, Point, Rect, Span }
import ./ring { Ring, axis_of }
import ./sweep { Edge, EdgeId, Sweep }

// The outline, and then any holes, such as the core that a corridor runs around.
pub data Shape { rings: List<Ring> } where rings.size >= 1

// The rings may have been drawn in either direction.
pub fn Shape.new(outline: Ring, holes: [Ring] = []) -> Shape {
  var rings: List<Ring> = [if outline.area() < 0 { outline.reversed() } else { outline }]
  for hole in holes {
    rings.push(if hole.area() > 0 { hole.reversed() } else { hole })
  }

  Shape { rings }
}

pub fn Shape.of_rect(rect: Rect) -> Shape {
  Shape(Ring { lines: [rect.x.low, rect.y.low, rect.x.high, rect.y.high] })
}

pub fn Shape.area(self) -> Area {
  claim result == @rings.sum(ring => ring.exact_area())

  @rings.sum(ring => ring.area())
}

pub fn Shape.is_rectangle(self) -> Bool { @rings is [outline] and outline.lines.size == 4 }

pub fn Shape.bounds(self) -> Rect {
  first = @rings[0].start_of(0)
  var bounds = Rect { x: Span.between(first.x, first.x), y: Span.between(first.y, first.y) }
  for edge in @edges(0) {
    edit span = if edge.axis is :x { bounds.x } else { bounds.y }
    span = Span { low: min(span.low, edge.at), high: max(span.high, edge.at) }
  }

  bounds
}

pub spec fn Shape.has_edge(self, edge: Edge) -> Bool {
  ring = @rings.get(edge.id.ring) else return false
  index = edge.id.index
  at = ring.lines.get(index) else return false
  (start, end) = (ring.line(index - 1), ring.line(index + 1))
  edge.at == at
    and (edge.axis is :x) == (index % 2 == 0)
    and edge.span.low == min(start, end)
    and edge.span.high == max(start, end)
    and edge.faces_high == if edge.axis is :x { start < end } else { end < start }
}

pub spec fn is_edge_of(edge: Edge, shapes: [Shape]) -> Bool {
  shapes.get(edge.id.room) is some(shape) and shape.has_edge(edge)
}

pub fn Shape.edge(self, id: EdgeId) -> Edge {
  claim result.id == id and @has_edge(result)

  ring = @rings[id.ring]
  Edge {
    id,
    axis: axis_of(id.index),
    at: ring.lines[id.index],
    span: Span.between(ring.lines[ring.previous(id.index)], ring.lines[ring.next(id.index)]),
    faces_high: ring.signed_length(id.index) > 0,
  }
}

pub fn Shape.edges(self, room: Int) -> List<Edge> {
  claim every edge: Edge {
    result.has(edge) == (edge.id.room == room and @has_edge(edge))
  }

  var edges = List<Edge>()
  for number, ring in @rings {
    for index in 0..ring.lines.size { edges.push(@edge(EdgeId { room, ring: number, index })) }
  }

  edges
}

// The edges that meet this one at its low end and at its high end.
pub fn Shape.edges_at_ends(self, id: EdgeId) -> [Edge; 2] {
  ring = @rings[id.ring]
  before = @edge(EdgeId { ..id, index: ring.previous(id.index) })
  after = @edge(EdgeId { ..id, index: ring.next(id.index) })
  if before.at <= after.at { [before, after] } else { [after, before] }
}

pub fn edges_of(shapes: [Shape]) -> List<Edge> {
  claim every edge: Edge { result.has(edge) == is_edge_of(edge, shapes) }

  var edges = List<Edge>()
  for room, shape in shapes { edges.append(shape.edges(room)) }
  edges
}

// Returns a place where the shape crosses itself, runs along itself, has a hole outside its outline
// or has shrunk to nothing. A line across a sound shape enters it and leaves it by turns.
pub fn Shape.flaw(self) -> Point? {
  if @rings.first_where(ring => ring.area() == 0) is some(flat) { return flat.start_of(0) }

  edges = @edges(0)
  var found: Point? = none
  for axis in Axis.all {
    var sweep = Sweep(edges, axis)
    while sweep.next_band() is some(band) {
      for turn, edge in sweep.crossing {
        is_doubled = turn > 0 and sweep.crossing[turn - 1].at == edge.at
        if found is none and (is_doubled or edge.faces_high != (turn % 2 == 1)) {
          found = axis.point(edge.at, band.middle())
        }
      }
    }
  }

  found
}

// The places where two of a sound shape's corners meet.
pub fn Shape.pinches(self) -> List<Point> {
  corners = @rings.flat_map(ring => ring.corners()).sorted()
  corners.chunks_by(corner => corner).filter_map(same => same.get(1))
}
