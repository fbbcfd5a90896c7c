// Where both faces of a wall end at nearly the same place, the edges that turn off there share a
// line too. Otherwise a crossing would keep a speck of void or overlap, and a facade a tiny step.
part of lines

fn Lines.line_up(edit self, shapes: [Shape], closed: [Pair], limits: Limits, common: CommonRooms) {
  // Each wall's line before anything is lined up, and where that would be with no common rooms.
  unaligned = @positions(common)
  middles: read Map<Edge, Int> = if common.is_empty() { unaligned } else { @positions(Set()) }
  for (first, second) in edges_across_junctions(shapes, closed) {
    // A restrained edge would draw the other wall to it, however long that is.
    if limits.is_restrained(first) or limits.is_restrained(second) { continue }
    if @should_align(first, second, unaligned, middles) { @align(first, second) }
  }
}

// The nearest come first.
fn edges_across_junctions(shapes: [Shape], closed: [Pair]) -> List<(Edge, Edge)> {
  var across = List<(Edge, Edge)>()
  for pair in closed {
    low = shapes[pair.low.id.room].edges_at_ends(pair.low.id)
    high = shapes[pair.high.id.room].edges_at_ends(pair.high.id)
    across.extend([(low[0], high[0]), (low[1], high[1])])
  }

  across.sorted_by(((first, second)) => (first.at - second.at).abs())
}

// A wall's line and its middle differ only if a common room draws the line to one face.
fn Lines.should_align(
  self,
  first: Edge,
  second: Edge,
  unaligned: Map<Edge, Int>,
  middles: Map<Edge, Int>,
) -> Bool {
  has_near_lines = (unaligned[first] - unaligned[second]).abs() <= @tolerance
  has_near_middles = (middles[first] - middles[second]).abs() <= @tolerance
  if has_near_lines and has_near_middles { return true }

  // An outer edge is measured against the other's line alone.
  if @is_outer(first) or @is_outer(second) { return has_near_lines }

  // Common rooms mustn't break a straight wall in two, or draw two separate walls into one.
  (has_near_lines or has_near_middles) and @can_be_one_wall(first, second)
}

// Outer edges are lined up only if they all lie within the tolerance of each other, which leaves
// them a reach at least that wide. Then each can go to where most of them were drawn.
fn Lines.align(edit self, first: Edge, second: Edge) {
  one = @lines[@line_of[first]]
  other = @lines[@line_of[second]]
  reach = one.reach.common(other.reach) else return
  if one.pairs.is_empty() and other.pairs.is_empty() and reach.length() < @tolerance { return }
  _ = @join(first, second)
}

// Whether this edge's line has no shared wall on it.
fn Lines.is_outer(self, edge: Edge) -> Bool { @lines[@line_of[edge]].pairs.is_empty() }

// Whether one line could lie inside the walls of both these edges.
fn Lines.can_be_one_wall(self, first: Edge, second: Edge) -> Bool {
  one = @lines[@line_of[first]].inside() else return false
  other = @lines[@line_of[second]].inside() else return false
  one.common(other) is not none
}
