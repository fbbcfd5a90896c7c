// Chooses which edges to hold back, when moving them all would spoil a room or make an overlap.
import ./geometry { Point, Span, Tolerance }
import ./pairs { Pair }
import ./sweep { Edge, EdgeId }

// Each step takes another round over the whole floor. At the default tolerance, one is 10 mm.
const most_steps_back = 15

// How far some edges may move, in place of the tolerance.
pub type Slacks = Map<EdgeId, Int>

pub type Restraints {
  pub readonly slacks: Slacks = Map(),
  tolerance: Tolerance,
  across_walls: Map<EdgeId, List<Edge>>,  // the edges that each one should meet
}

// What's no longer than a wall is thick is part of a notch or a step.
fn is_short(span: Span, tolerance: Tolerance) -> Bool { span.length() <= 2 * tolerance }

pub fn Restraints.new(pairs: [Pair], tolerance: Tolerance) -> Restraints {
  var across_walls = Map<EdgeId, List<Edge>>()
  for Pair { low, high, span } in pairs {
    if is_short(span, tolerance) { continue }
    across_walls.get_or_insert(low.id, []).push(high)
    across_walls.get_or_insert(high.id, []).push(low)
  }

  Restraints { tolerance, across_walls }
}

// Stops one of these edges from moving as far as its line. Of those near the place, it takes one
// whose walls can still close, then the shortest notch or step, then the one that moved furthest.
pub fn Restraints.hold_back(edit self, edges: [Edge], place: Point, lines: Map<Edge, Int>) {
  suspects = edges.filter(edge => lines[edge] != edge.at)
  chosen = suspects.min_by(edge => {
    travel = Span.between(edge.at, lines[edge])
    distance = max(edge.axis.rect(travel, edge.span).distance_to(place), @tolerance)
    length = if is_short(edge.span, @tolerance) { edge.span.length() } else { Int.max_value() }
    (distance, @would_open_wall(edge, lines[edge]), length, -travel.length())
  }) else panic("a conflict comes from an edge that moved")

  @slacks[chosen.id] = @next_slack(chosen, lines[chosen])
}

// A short edge goes back to where it was drawn. A long one gives way a little at a time.
fn Restraints.next_slack(self, edge: Edge, line: Int) -> Int {
  if is_short(edge.span, @tolerance) { return 0 }
  max((line - edge.at).abs() - @tolerance.ceil_div(most_steps_back), 0)
}

fn Restraints.would_open_wall(self, edge: Edge, line: Int) -> Bool {
  others = @across_walls.get(edge.id) else return false
  others.any(other => {
    (other.at - edge.at).abs() > @next_slack(edge, line) + (@slacks.get(other.id) else @tolerance)
  })
}
