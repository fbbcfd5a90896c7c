// What's known of the stretches that a sweep has found so far, and why thick walls never cross.
part of thick

spec fn are_clear(
  runs: [((Edge, Edge), Span)],
  axis: Axis,
  drawn: [Shape],
  settled_edges: [Edge],
  gaps: Span,
) -> Bool {
  every run in runs {
    ((low, high), span) = run
    low.axis == axis
      and stands_clear(Pair { low, high, span }, settled_edges)
      and is_drawn_apart(low, high, drawn, gaps.low, gaps.high)
  }
}

spec fn are_apart(runs: [((Edge, Edge), Span)]) -> Bool {
  every later, run in runs {
    every earlier in 0..later {
      other = runs[earlier]
      not run.1.overlaps(other.1) or run.0.1.at <= other.0.0.at or other.0.1.at <= run.0.0.at
    }
  }
}

// If they shared a square, each would lie between the other's faces, since rooms are behind those.
// So each would be no longer than the other is wide.
proof fn never_cross(first: Pair, second: Pair, settled_edges: [Edge]) {
  require first.low.axis is :x, second.low.axis is :y
  require stands_clear(first, settled_edges), stands_clear(second, settled_edges)
  require first.span.high - first.span.low > first.high.at - first.low.at
  require second.span.high - second.span.low > second.high.at - second.low.at
  claim not first.ground().overlaps(second.ground())

  if first.ground().overlaps(second.ground()) {
    lies_between(first, second, settled_edges)
    lies_between(second, first, settled_edges)
  }
}

proof fn lies_between(wall: Pair, other: Pair, settled_edges: [Edge]) {
  require wall.low.axis != other.low.axis,
    stands_clear(wall, settled_edges),
    stands_clear(other, settled_edges)
  require wall.ground().overlaps(other.ground())
  claim other.low.at <= wall.span.low and wall.span.high <= other.high.at

  shared = max(other.span.low, wall.low.at)
  prove is_clear_at(other.low, other.high, shared, settled_edges)
  if wall.span.low < other.low.at {
    prove is_vacant(wall.low.axis, shared, other.low.at - 1, settled_edges)
    prove is_in_room(
      wall.low.axis.point(shared, other.low.at - 1),
      other.low.id.room,
      settled_edges,
    )
  }

  if other.high.at < wall.span.high {
    prove is_vacant(wall.low.axis, shared, other.high.at, settled_edges)
    prove is_in_room(wall.low.axis.point(shared, other.high.at), other.high.id.room, settled_edges)
  }
}
