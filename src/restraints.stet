// Chooses which walls to leave open and which edges to hold back, when moving them all would spoil
// a room or make an overlap.
import ./clearances { Clearance, is_notch, is_short }
import ./geometry { Point, Span, Tolerance }
import ./leeway { Leeway }
import ./pairs { Pair }
import ./shape { Shape, edges_of }
import ./sweep { Edge, EdgeId }

// Each step takes another round over the whole floor. At the default tolerance, one is 10 mm.
const most_steps_back = 15

// Where some edges may go, in place of anywhere within the tolerance.
pub type Limits = Map<EdgeId, Span>

pub type Restraints {
  pub readonly pairs: List<Pair>,  // all but the walls that have to stay open
  pub readonly limits: Limits = Map(),
  tolerance: Tolerance,
  across_walls: Map<EdgeId, List<Edge>>,  // the edges that each one should meet
  leeway: Leeway,
  notched_rooms: Set<Int>,
}

pub fn Restraints.new(
  shapes: [Shape],
  facing: [Pair],
  clearances: [Clearance],
  tolerance: Tolerance,
) -> Restraints {
  // The longest walls close first. A notch has no say, and is closed later if it can be.
  var leeway = Leeway(shapes, clearances, tolerance), open = Set<Pair>()
  for pair in facing.sorted_by(each => -each.span.length()) {
    rooms = [pair.low.id.room, pair.high.id.room]
    if rooms.any(room => is_notch(pair.span, shapes[room], tolerance)) { continue }
    if not leeway.close(pair) { open.add(pair) }
  }

  pairs = facing.filter(pair => not open.has(pair))
  var across_walls = Map<EdgeId, List<Edge>>()
  for Pair { low, high, span } in pairs {
    if is_short(span, tolerance) { continue }
    across_walls.get_or_insert(low.id, []).push(high)
    across_walls.get_or_insert(high.id, []).push(low)
  }

  notches = edges_of(shapes).filter(edge => is_notch(edge.span, shapes[edge.id.room], tolerance))
  notched_rooms = Set.of(notches.map(edge => edge.id.room))
  Restraints { pairs, tolerance, across_walls, leeway, notched_rooms }
}

// Stops one of these edges from moving as far as its line. Of those near the place, it takes one
// whose walls can still close, then the shortest notch or step, then the one that moved furthest.
pub fn Restraints.hold_back(edit self, edges: [Edge], place: Point, lines: Map<Edge, Int>) {
  suspects = edges.filter(edge => lines[edge] != edge.at)
  chosen = suspects.min_by(edge => {
    travel = Span.between(edge.at, lines[edge])
    distance = max(edge.axis.rect(travel, edge.span).distance_to(place), @tolerance)
    length = if is_short(edge.span, @tolerance) { edge.span.length() } else { Int.max_value() }
    (distance, @would_open_wall(edge, lines[edge]), length, -travel.length())
  }) else panic("a conflict comes from an edge that moved")

  // If that would open a wall that can close, rooms with no notches are pushed apart another way.
  limit = @next_limit(chosen, lines[chosen])
  if not @leeway.confine(chosen, limit)
      and not edges.any(edge => @notched_rooms.has(edge.id.room))
      and @leeway.push_apart(edges, lines) is some(order) {
    for edge in [order.low, order.high] { @limits[edge.id] = @leeway.reach[edge] }
  } else {
    @limits[chosen.id] = limit
  }
}

// A short edge goes back to where it was drawn. A long one gives way a little at a time.
fn Restraints.next_limit(self, edge: Edge, line: Int) -> Span {
  if is_short(edge.span, @tolerance) { return Span.around(edge.at, 0) }
  Span.around(edge.at, max((line - edge.at).abs() - @tolerance.ceil_div(most_steps_back), 0))
}

fn Restraints.would_open_wall(self, edge: Edge, line: Int) -> Bool {
  others = @across_walls.get(edge.id) else return false
  others.any(other => {
    reach = @limits.get(other.id) else Span.around(other.at, @tolerance)
    @next_limit(edge, line).common(reach) is none
  })
}
