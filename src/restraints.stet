// Chooses which walls to leave open and which edges to restrain, when moving them all would spoil a
// room or make an overlap. It keeps two records, which have different jobs.
//
// `Limits` has the decisions, and only those bind the choice of lines. Each is about one edge.
//
// `Leeway` is a forecast, which only guides the decisions. It follows each one through the walls
// and clearances of the whole floor, so it can narrow an edge's reach though that edge has no
// limit. It leaves notches out, and any limit that was imposed against its advice.
import ./clearances { Clearance, is_notch, is_short }
import ./geometry { Point, Span, Tolerance }
import ./leeway { Leeway }
import ./limits { Limits }
import ./pairs { Pair }
import ./shape { Shape, edges_of }
import ./sweep { Edge, EdgeId }

// Each step takes another round over the whole floor. At the default tolerance, one is 10 mm.
const most_steps_back = 15

pub type Restraints {
  pub readonly pairs: List<Pair>,  // all but the walls that have to stay open
  pub readonly limits: Limits,
  across_walls: Map<EdgeId, List<Edge>>,  // the edges that each one should meet
  leeway: Leeway,
  notched_rooms: Set<Int>,
}

pub fn Restraints.new(
  shapes: [Shape],
  facing: [Pair],
  clearances: [Clearance],
  tolerance: Tolerance,
) -> Restraints {
  // The longest walls close first. A notch has no say, and is closed later if it can be.
  var leeway = Leeway(shapes, clearances, tolerance), open = Set<Pair>()
  for pair in facing.sorted_by(each => -each.span.length()) {
    rooms = [pair.low.id.room, pair.high.id.room]
    if rooms.any(room => is_notch(pair.span, shapes[room], tolerance)) { continue }
    if not leeway.close(pair) { open.add(pair) }
  }

  pairs = facing.filter(pair => not open.has(pair))
  var across_walls = Map<EdgeId, List<Edge>>()
  for Pair { low, high, span } in pairs {
    if is_short(span, tolerance) { continue }
    across_walls.get_or_insert(low.id, []).push(high)
    across_walls.get_or_insert(high.id, []).push(low)
  }

  notches = edges_of(shapes).filter(edge => is_notch(edge.span, shapes[edge.id.room], tolerance))
  notched_rooms = Set.of(notches.map(edge => edge.id.room))
  Restraints { pairs, limits: Limits { tolerance }, across_walls, leeway, notched_rooms }
}

// Takes one step towards ending a conflict at this place, between the rooms that have these edges.
// It holds one edge back, unless that would cost a wall and the rooms can be pushed apart instead.
pub fn Restraints.resolve(edit self, edges: [Edge], place: Point, lines: Map<Edge, Int>) {
  edge = @edge_to_hold_back(edges, place, lines)
  limit = @next_limit(edge, lines[edge])
  if @leeway.allows(edge, limit) {
    @leeway.confine(edge, limit)
  } else if @push_apart(edges, lines) {
    return
  }

  @limits.restrain(edge, limit)
}

// Of the edges that moved near the place, it takes one that could still meet its partners, then the
// shortest notch or step, then the one that moved furthest.
fn Restraints.edge_to_hold_back(self, edges: [Edge], place: Point, lines: Map<Edge, Int>) -> Edge {
  tolerance = @limits.tolerance
  suspects = edges.filter(edge => lines[edge] != edge.at)
  suspects.min_by(edge => {
    travel = Span.between(edge.at, lines[edge])
    distance = max(edge.axis.rect(travel, edge.span).distance_to(place), tolerance)
    loses_partner = not @can_meet_partners(edge, @next_limit(edge, lines[edge]))
    length = if is_short(edge.span, tolerance) { edge.span.length() } else { Int.max_value() }
    (distance, loses_partner, length, -travel.length())
  }) else panic("a conflict comes from an edge that moved")
}

// A short edge goes back to where it was drawn. A long one gives way a little at a time.
fn Restraints.next_limit(self, edge: Edge, line: Int) -> Span {
  if is_short(edge.span, @limits.tolerance) { return Span.around(edge.at, 0) }
  step = @limits.tolerance.ceil_div(most_steps_back)
  Span.around(edge.at, max((line - edge.at).abs() - step, 0))
}

// Whether each edge across this one's walls is allowed to come within the limit. This only ranks
// the edges. Unlike `Leeway.allows`, it doesn't ask what their coming would do to other rooms.
fn Restraints.can_meet_partners(self, edge: Edge, limit: Span) -> Bool {
  partners = @across_walls.get(edge.id) else return true
  partners.all(partner => @limits.on(partner).common(limit) is not none)
}

// Restrains an edge of each of two rooms, so that they stay clear of each other. Returns false if
// there's no way to, or if either room has a notch.
fn Restraints.push_apart(edit self, edges: [Edge], lines: Map<Edge, Int>) -> Bool {
  if edges.any(edge => @notched_rooms.has(edge.id.room)) { return false }
  parted = @leeway.mend_clearance(edges, lines) else return false
  for (edge, limit) in parted { @limits.restrain(edge, limit) }
  true
}
