// Why the edges that cross one band are enough to tell which rooms cover its squares.
part of ground

// The last of this room's edges, among the first `count`, leads into it.
spec fn is_entered(room: Int, crossing: [Edge], count: Int) -> Bool {
  any entry, edge in crossing {
    entry < count
      and edge.id.room == room
      and not edge.faces_high
      and every exit, later in crossing {
        if exit < count and later.id.room == room and later.faces_high { exit < entry }
      }
  }
}

spec fn is_crossing_of(crossing: [Edge], y: Span, edges: [Edge]) -> Bool {
  is_in_order(crossing)
    and (every edge in crossing {
      edges.has(edge) and edge.axis is :x and edge.span.low <= y.low and y.high <= edge.span.high
    })
    and every edge in edges {
      if edge.axis is :x and edge.span.low < edge.span.high and edge.span.overlaps(y) {
        crossing.has(edge)
      }
    }
}

proof fn entered_rooms_cover(
  crossing: [Edge],
  count: Int,
  y: Span,
  edges: [Edge],
  square: Point,
  room: Int,
) {
  require is_crossing_of(crossing, y, edges), y.low <= square.y < y.high
  require every turn, edge in crossing { (turn < count) == (edge.at <= square.x) }
  claim is_in_room(square, room, edges) == is_entered(room, crossing, count)
}
