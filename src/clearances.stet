// Finds the places where moving edges could make two rooms overlap, and the ways to avoid that.
import ./geometry { Span, Tolerance, widest_closable_gap }
import ./overlaps { Inseparable, Overlaps, in_order }
import ./shape { Shape, edges_of }
import ./sweep { Edge }

// The edge `low` doesn't end up to the east or the north of `high`. If they were drawn that way,
// and `may_stay` so, then it's enough that neither goes any further.
pub data Order { low: Edge, high: Edge, may_stay: Bool = false }

// How far `low` may go, if `high` is at this position.
pub fn Order.highest_low(self, high: Int) -> Int {
  if @may_stay and high >= @high.at { max(high, @low.at) } else { high }
}

pub fn Order.lowest_high(self, low: Int) -> Int {
  if @may_stay and low <= @low.at { min(low, @high.at) } else { low }
}

// Two rooms stay clear of each other at some place if any one of these orders is kept.
pub type Clearance = List<Order>

// What's no longer than the widest gap that can close is part of a notch or a step.
pub fn is_short(span: Span, tolerance: Tolerance) -> Bool {
  span.length() <= widest_closable_gap(tolerance)
}

// But a rectangle has no notches, however small it is.
pub fn is_notch(span: Span, shape: Shape, tolerance: Tolerance) -> Bool {
  is_short(span, tolerance) and not shape.is_rectangle()
}

// Places with notches are left out, since a notch can be put back where it was drawn.
pub fn find_clearances(
  shapes: [Shape],
  overlaps: Overlaps,
  inseparable: Inseparable,
  tolerance: Tolerance,
) -> List<Clearance> {
  var found = List<Clearance>()
  for (low, high) in edges_that_could_pass(edges_of(shapes), tolerance) {
    rooms = in_order(low.id.room, high.id.room)
    if inseparable.has(rooms) { continue }

    // Either the two edges don't pass each other, or one of them ends before the other begins.
    low_ends = shapes[low.id.room].edges_at_ends(low.id)
    high_ends = shapes[high.id.room].edges_at_ends(high.id)
    drawn_depth = overlaps.get(rooms)?.breadth() else 0
    var orders = List<Order>()
    for (first, second) in [(low, high), (low_ends[1], high_ends[0]), (high_ends[1], low_ends[0])] {
      depth = first.at - second.at
      if depth <= widest_closable_gap(tolerance) {
        orders.push(Order { low: first, high: second, may_stay: depth <= drawn_depth })
      }
    }

    // If even the drawing keeps no order, these are the far sides of two thin rooms.
    if not orders.any(order => order.may_stay) { continue }
    edges = orders.flat_map(order => [order.low, order.high])
    if edges.any(edge => is_notch(edge.span, shapes[edge.id.room], tolerance)) { continue }
    found.push(orders)
  }

  found
}

// Edges of different rooms that look opposite ways, and are near each other along both axes. Two
// short edges are left out, or a plan in the wrong units would have every edge near every other.
fn edges_that_could_pass(edges: [Edge], tolerance: Tolerance) -> List<(Edge, Edge)> {
  reach = widest_closable_gap(tolerance)
  var found = List<(Edge, Edge)>()
  for _, parallel in edges.group_by(edge => edge.axis) {
    highs = parallel.filter(edge => not edge.faces_high).sorted_by(edge => edge.at)
    for low in parallel.filter(edge => edge.faces_high) {
      along = low.span.widened(reach)
      for high in highs[highs.partition_point(edge => edge.at < low.at - reach)..] {
        if high.at > low.at + reach { break }
        if is_short(low.span, tolerance) and is_short(high.span, tolerance) { continue }
        if high.span.overlaps(along) and high.id.room != low.id.room { found.push((low, high)) }
      }
    }
  }

  found
}
