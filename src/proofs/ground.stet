// Why the edges that cross one band are enough to tell which rooms cover its squares, and what
// laying structure does to its cells.
part of ground

// The last of this room's edges, among the first `count`, leads into it.
spec fn is_entered(room: Int, crossing: [Edge], count: Int) -> Bool {
  any entry, edge in crossing {
    entry < count
      and edge.id.room == room
      and not edge.faces_high
      and every exit, later in crossing {
        if exit < count and later.id.room == room and later.faces_high { exit < entry }
      }
  }
}

spec fn is_crossing_of(crossing: [Edge], y: Span, edges: [Edge]) -> Bool {
  is_in_order(crossing)
    and (every edge in crossing {
      edges.has(edge) and edge.axis is :x and edge.span.low <= y.low and y.high <= edge.span.high
    })
    and every edge in edges {
      if edge.axis is :x and edge.span.low < edge.span.high and edge.span.overlaps(y) {
        crossing.has(edge)
      }
    }
}

proof fn entered_rooms_cover(
  crossing: [Edge],
  count: Int,
  y: Span,
  edges: [Edge],
  square: Point,
  room: Int,
) {
  require is_crossing_of(crossing, y, edges), y.low <= square.y < y.high
  require every turn, edge in crossing { (turn < count) == (edge.at <= square.x) }
  claim is_in_room(square, room, edges) == is_entered(room, crossing, count)
}

// Every cell that reaches into the span is structure.
spec fn is_filled(x: Span, cells: [Cell]) -> Bool {
  every cell in cells {
    if max(cell.x.low, x.low) < min(cell.x.high, x.high) { cell.cover is :structure(_) }
  }
}

spec fn is_laid(patch: Rect, bands: [Band]) -> Bool {
  every band in bands {
    if band.y.overlaps(patch.y) { is_filled(patch.x, band.cells) }
  }
}

// Each place keeps its cover, or else it's empty ground that's numbered afresh or becomes
// structure.
spec fn refines(before: [Cell], after: [Cell]) -> Bool {
  every cell in after {
    every x in cell.x.low..cell.x.high {
      any was in before {
        was.x.low <= x < was.x.high and match was.cover {
          :void(_) => cell.cover is :void(_) | :structure(_)
          else => cell.cover == was.cover
        }
      }
    }
  }
}

spec fn keeps_structure(before: [Band], after: [Band]) -> Bool {
  after.size == before.size and every number, band in before {
    after[number].y == band.y and every x: Span {
      if is_filled(x, band.cells) { is_filled(x, after[number].cells) }
    }
  }
}

proof fn refining_keeps_facts(before: Band, after: Band, edges: [Edge]) {
  require is_true_band(before, edges), after.y == before.y, refines(before.cells, after.cells)
  claim every cell in after.cells { is_true_cell(cell, after.y, edges) }
  claim every x: Span {
    if is_filled(x, before.cells) { is_filled(x, after.cells) }
  }

  prove every x: Span {
    every cell in after.cells {
      first = max(cell.x.low, x.low)
      if first < min(cell.x.high, x.high) {
        any was in before.cells {
          was.x.low <= first < was.x.high
            and (was.cover is not :structure(_) or cell.cover == was.cover)
        }
      }
    }
  }
}

proof fn laid_is_structure(patch: Rect, ground: Ground) {
  require is_laid(patch, ground.bands)
  claim ground.is_structure(patch)
}
