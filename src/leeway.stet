// Forecasts where each edge could still go, if the walls that were chosen are all to close and no
// rooms are to overlap. This binds no edge: restraints.stet consults it, and sets the limits.
import ./clearances { Clearance, Order }
import ./geometry { Span, Tolerance }
import ./pairs { Pair }
import ./shape { Shape, edges_of }
import ./sweep { Edge }

pub type Leeway {
  reach: Map<Edge, Span>,
  orders: Map<Edge, Set<Order>> = Map(),  // those that must be kept, under each of their edges
  clearances: List<Clearance>,
  clearances_of: Map<Edge, List<Int>> = Map(),
}

// The opposite sides of a thin rectangle keep to their own halves of it, so that it can't collapse.
fn full_reach(edge: Edge, shape: Shape, tolerance: Tolerance) -> Span {
  reach = Span.around(edge.at, tolerance)
  if not shape.is_rectangle() { return reach }
  bounds = shape.bounds()
  middle = if edge.axis is :x { bounds.x.middle() } else { bounds.y.middle() }
  if edge.faces_high {
    Span { ..reach, low: max(reach.low, middle + 1) }
  } else {
    Span { ..reach, high: min(reach.high, middle) }
  }
}

pub fn Leeway.new(shapes: [Shape], clearances: [Clearance], tolerance: Tolerance) -> Leeway {
  edges = edges_of(shapes)
  var leeway = Leeway {
    reach: Map.of(edges, edge => (edge, full_reach(edge, shapes[edge.id.room], tolerance))),
    clearances,
  }

  for number, orders in clearances {
    for Order { low, high, .. } in orders {
      for edge in [low, high] { leeway.clearances_of.get_or_insert(edge, []).push(number) }
    }
  }

  leeway.propagate(edges)
  leeway
}

// Commits to closing this wall, unless there's no longer any way to.
pub fn Leeway.close(edit self, pair: Pair) -> Bool {
  Pair { low, high, .. } = pair
  if @reach[low].common(@reach[high]) is none { return false }
  _ = @add_order(Order { low, high })
  _ = @add_order(Order { low: high, high: low })
  @propagate([low])
  true
}

// Whether the walls that were chosen could still close, with this edge kept within the limit.
pub fn Leeway.allows(self, edge: Edge, limit: Span) -> Bool {
  @reach[edge].common(limit) is not none
}

// Commits to keeping an edge within a limit that it `allows`.
pub fn Leeway.confine(edit self, edge: Edge, limit: Span) {
  @reach[edge] = @reach[edge].common(limit) else panic("the limit is allowed")
  @propagate([edge])
}

fn Leeway.can_keep(self, order: Order) -> Bool {
  @reach[order.low].low <= order.highest_low(@reach[order.high].high)
}

// Finds a clearance between these edges that their lines break, and commits to the order that mends
// it with the least movement. An edge may have to go back into its room. Each is tried just once.
// Returns the order's two edges, each with the limit that keeps it.
pub fn Leeway.mend_clearance(
  edit self,
  edges: [Edge],
  lines: Map<Edge, Int>,
) -> List<(Edge, Span)>? {
  nearby = edges.flat_map(edge => @clearances_of.get(edge) else [])
  broken = try nearby.first_where(number => {
    @clearances[number].any(order => edges.has(order.low) and edges.has(order.high))
      and @clearances[number].all(order => lines[order.low] > order.highest_low(lines[order.high]))
  })

  possible = replace(edit @clearances[broken], []).filter(order => @can_keep(order))
  order = try possible.min_by(each => lines[each.low] - lines[each.high])
  @divide(order, Span.between(lines[order.low], lines[order.high]).middle())
  [order.low, order.high].map(edge => (edge, @reach[edge]))
}

// Narrows both edges' reach, so that the order is kept wherever they go, and they stop near `at`.
fn Leeway.divide(edit self, order: Order, at: Int) {
  (low, high) = (@reach[order.low], @reach[order.high])
  border = Span.between(low.low, high.high).nearest_to(at)
  @reach[order.low] = Span { ..low, high: low.nearest_to(border) }
  @reach[order.high] = Span { ..high, low: high.nearest_to(border) }
  @propagate([order.low, order.high])
}

// Returns false if it was there already.
fn Leeway.add_order(edit self, order: Order) -> Bool {
  if @orders.get(order.low) is some(known) and known.has(order) { return false }
  for edge in [order.low, order.high] { @orders.get_or_insert(edge, Set()).add(order) }
  true
}

// Works out what follows for the other edges. A clearance is looked at only when every reach is up
// to date, since an order that can be kept then leaves no reach empty.
fn Leeway.propagate(edit self, take changed: List<Edge>) {
  var affected = List<Int>()
  loop {
    while changed.pop() is some(edge) {
      if @clearances_of.get(edge) is some(numbers) { affected.extend(numbers) }
      @narrow_neighbours(edge, edit changed)
    }

    number = affected.pop() else return
    if @clearances[number].filter(order => @can_keep(order)) is [only] and @add_order(only) {
      changed.push(only.low)
    }
  }
}

fn Leeway.narrow_neighbours(edit self, edge: Edge, edit changed: List<Edge>) {
  orders = @orders.get(edge) else return
  for order in orders {
    (low, high) = (@reach[order.low], @reach[order.high])
    if low.high > order.highest_low(high.high) {
      @reach[order.low] = Span { ..low, high: order.highest_low(high.high) }
      changed.push(order.low)
    }

    if high.low < order.lowest_high(low.low) {
      @reach[order.high] = Span { ..high, low: order.lowest_high(low.low) }
      changed.push(order.high)
    }
  }
}
