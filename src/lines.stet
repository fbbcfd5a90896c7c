// Chooses the line that each edge should move to, so that rooms meet along straight, shared walls.
part lining_up

import ./geometry { Span, Tolerance }
import ./limits { Limits }
import ./pairs { Pair }
import ./plan { CommonRooms }
import ./shape { Shape, edges_of }
import ./sweep { Edge, EdgeId }

// Returns a position for every edge of these shapes.
pub fn choose_lines(
  shapes: [Shape],
  pairs: [Pair],
  limits: Limits,
  common: CommonRooms = Set(),
) -> Map<Edge, Int> {
  claim every edge, at in result { (at - edge.at).abs() <= limits.tolerance }

  var lines = Lines { tolerance: limits.tolerance }
  for edge in edges_of(shapes) { lines.add(edge, limits.on(edge)) }

  closed = lines.close_walls(pairs)
  lines.line_up(shapes, closed, limits, common)
  lines.positions(common)
}

// Edges that will share a line, which can lie anywhere in `reach`.
data Line { edges: List<Edge>, pairs: List<Pair> = [], reach: Span }

spec fn can_reach(edge: Edge, reach: Span, tolerance: Int) -> Bool {
  edge.at - tolerance <= reach.low and reach.high <= edge.at + tolerance
}

type Lines { tolerance: Tolerance, lines: List<Line> = [], line_of: Map<Edge, Int> = Map() }
  claim every line in @lines {
    every edge in line.edges { can_reach(edge, line.reach, @tolerance) }
  }

fn Lines.add(edit self, edge: Edge, reach: Span) {
  require edge.at - @tolerance <= reach.low and reach.high <= edge.at + @tolerance

  @lines.push(Line { edges: [edge], reach })
  @line_of[edge] = @lines.size - 1
}

// Puts two edges on one line, unless no position would suit every edge that has to share it.
fn Lines.join(edit self, first: Edge, second: Edge) -> Bool {
  var kept = @line_of[first], emptied = @line_of[second]
  if kept == emptied { return true }
  reach = @lines[kept].reach.common(@lines[emptied].reach) else return false
  if @lines[kept].edges.size < @lines[emptied].edges.size { swap(edit kept, edit emptied) }

  edges = replace(edit @lines[emptied].edges, [])
  pairs = replace(edit @lines[emptied].pairs, [])
  @lines[kept].reach = reach
  @lines[kept].edges.extend(edges)
  @lines[kept].pairs.extend(pairs)
  for edge in edges { @line_of[edge] = kept }
  true
}

// Returns the pairs that it closed. If the tolerance can't close every gap, the longest walls win.
fn Lines.close_walls(edit self, pairs: [Pair]) -> List<Pair> {
  var closed = List<Pair>()
  for pair in pairs.sorted_by(each => -each.span.length()) {
    if not @join(pair.low, pair.high) { continue }
    @lines[@line_of[pair.low]].pairs.push(pair)
    closed.push(pair)
  }

  closed
}

fn Lines.positions(self, common: CommonRooms) -> Map<Edge, Int> {
  claim every edge, at in result { (at - edge.at).abs() <= @tolerance }

  var positions = Map<Edge, Int>()
  positions.reserve(@line_of.size)
  for line in @lines {
    position = line.position(common) else continue  // Its edges have joined another line.
    for edge in line.edges { positions[edge] = position }
  }

  positions
}

// Rooms that were drawn overlapping have no wall between them to keep inside.
spec fn Line.is_inside_wall(self, position: Int) -> Bool {
  every pair in @pairs {
    if pair.low.at <= pair.high.at { pair.low.at <= position <= pair.high.at }
  }
}

// A stretch between a common room and an ordinary one that were drawn apart would have the line on
// the ordinary room's face. Any other would have it in the middle.
spec fn would_have(pair: Pair, position: Int, common: CommonRooms) -> Bool {
  (low, high) = (pair.low, pair.high)
  if low.at < high.at and common.has(low.id.room) != common.has(high.id.room) {
    any face in [low, high] { not common.has(face.id.room) and position == face.at }
  } else {
    position == (low.at + high.at).floor_div(2)
  }
}

spec fn Line.is_mostly_for(self, position: Int, common: CommonRooms) -> Bool {
  2 * @pairs.sum(pair => if would_have(pair, position, common) {
    pair.span.high - pair.span.low
  } else {
    0
  }) > @pairs.sum(pair => pair.span.high - pair.span.low)
}

// All along it, a common room on this side was drawn apart from an ordinary room on the other.
spec fn Line.is_corridor_wall(self, is_corridor_high: Bool, common: CommonRooms) -> Bool {
  @pairs.size > 0 and every pair in @pairs {
    pair.low.at <= pair.high.at
      and common.has(pair.high.id.room) == is_corridor_high
      and common.has(pair.low.id.room) != is_corridor_high
  }
}

fn Line.position(self, common: CommonRooms) -> Int? {
  claim if result is some(at) { @reach.low <= at <= @reach.high }

  // The line takes no floor from a room unless every position that its edges can reach would.
  claim if result is some(at) {
    every other in @reach.low..=@reach.high {
      if @is_inside_wall(other) { @is_inside_wall(at) }
    }
  }

  // It goes where most of its length would have it, if that's inside the wall and within reach.
  claim every at in @reach.low..=@reach.high {
    if @is_mostly_for(at, common) and @is_inside_wall(at) { result == at }
  }

  // The offices along a corridor aren't all charged for wall that the corridor could have reached.
  claim if result is some(at) and @is_corridor_wall(true, common) {
    at == @reach.low or any pair in @pairs { at <= pair.low.at }
  }

  claim if result is some(at) and @is_corridor_wall(false, common) {
    at == @reach.high or any pair in @pairs { at >= pair.high.at }
  }

  @reach.nearest_to(try @best_position(common))
}

// Where most of the wall's length would have it, but inside every part of the wall if that can be.
// A line that has the outside on one side all along stays where most of it was drawn.
fn Line.best_position(self, common: CommonRooms) -> Int? {
  if @pairs.is_empty() {
    return weighted_median(@edges.map(edge => (edge.at, edge.span.length())))
  }

  wanted = try weighted_median(@pairs.map(pair => (wanted_line(pair, common), pair.span.length())))
  inside = @inside() else return wanted
  inside.nearest_to(wanted)
}

// The positions that are inside every part of the wall, if there's a wall and it has any.
fn Line.inside(self) -> Span? {
  walls = @pairs.filter(pair => pair.gap() >= 0)
  low = try walls.map(pair => pair.low.at).max()
  high = try walls.map(pair => pair.high.at).min()
  if low <= high { Span { low, high } } else { none }
}

// Where this stretch of a wall would have the line, if it were the only one.
fn wanted_line(pair: Pair, common: CommonRooms) -> Int {
  claim every at: Int { would_have(pair, at, common) == (at == result) }

  match (common.has(pair.low.id.room), common.has(pair.high.id.room)) {
    (false, true) if pair.gap() > 0 => pair.low.at
    (true, false) if pair.gap() > 0 => pair.high.at
    else => pair.body().middle()
  }
}

spec fn weight_for(position: Int, votes: [(Int, Int)]) -> Int {
  votes.sum(vote => if vote.0 == position { vote.1 } else { 0 })
}

// Each vote is a position and its weight.
fn weighted_median(votes: [(Int, Int)]) -> Int? {
  proved require every vote in votes { vote.1 >= 0 }
  claim if result is some(at) {
    any vote in votes { vote.0 == at }
  }

  claim every at: Int {
    if 2 * weight_for(at, votes) > votes.sum(vote => vote.1) { result == at }
  }

  total = votes.sum(vote => i128(vote.1))
  var passed: i128 = 0
  sorted = votes.sorted()
  for turn, (position, weight) in sorted {
    invariant passed == sorted[..turn].sum(vote => vote.1) and 2 * passed <= total

    passed += weight
    if passed * 2 >= total {
      prove every at: Int { at == position or 2 * weight_for(at, votes) <= total } by {
        weight_is_on_one_side(at, sorted, turn)
        prove weight_for(at, votes) == weight_for(at, sorted)
      }

      return position
    }
  }

  none
}

// The votes for any other position than this turn's come all before it, or all after it.
proof fn weight_is_on_one_side(at: Int, votes: [(Int, Int)], turn: Int) {
  require 0 <= turn < votes.size, votes.is_sorted(), every vote in votes { vote.1 >= 0 }

  spec before = votes[..turn]
  spec after = votes[turn + 1..]
  claim if at < votes[turn].0 { weight_for(at, votes) <= before.sum(vote => vote.1) }
  claim if at > votes[turn].0 { weight_for(at, votes) <= after.sum(vote => vote.1) }

  prove if at < votes[turn].0 { weight_for(at, votes[turn..]) == 0 }
  prove if at > votes[turn].0 { weight_for(at, votes[..turn + 1]) == 0 }
}
