// Moves the edges of a floor's rooms onto the lines of their walls. Throughout the program, `drawn`
// and `settled` are the shapes before and after that, and `settled_edges` are the latter's edges.
import ./clearances { find_clearances }
import ./geometry { Point, Region, Span, Tolerance, widest_closable_gap }
import ./limits { Limits }
import ./lines { choose_lines }
import ./overlaps { Inseparable, Overlaps, find_overlaps, inseparable_rooms }
import ./pairs { Pair, are_opposite, facing_pairs }
import ./plan { CommonRooms }
import ./restraints { Restraints }
import ./ring { Ring }
import ./shape { Shape, edges_of, is_edge_of }
import ./sweep { Edge, EdgeId }

// The shapes have the same edges, and none has moved further than the tolerance.
pub spec fn is_within(drawn: Shape, settled: Shape, tolerance: Int) -> Bool {
  settled.rings.size == drawn.rings.size and every number, ring in drawn.rings {
    settled.rings[number].lines.size == ring.lines.size and every index, at in ring.lines {
      at - tolerance <= settled.rings[number].lines[index] <= at + tolerance
    }
  }
}

// Damage that moving edges has done to these rooms.
data Conflict { rooms: List<Int>, place: Point }

pub data Settlement { shapes: List<Shape>, partners: Partners }

// For each room, its drawn edges, each with an edge that faced it and now shares its line.
pub type Partners = List<List<(Edge, Edge)>>

pub spec fn line_in(shapes: [Shape], id: EdgeId) -> Int? {
  shape = shapes.get(id.room) else return none
  ring = shape.rings.get(id.ring) else return none
  ring.lines.get(id.index)
}

// These edges were drawn opposite each other, and have moved onto one line.
pub spec fn have_met(first: Edge, second: Edge, drawn: [Shape], settled: [Shape]) -> Bool {
  is_edge_of(first, drawn)
    and is_edge_of(second, drawn)
    and are_opposite(first, second)
    and line_in(settled, first.id) == line_in(settled, second.id)
}

pub spec fn have_all_met(partners: Partners, drawn: [Shape], settled: [Shape]) -> Bool {
  every of_room in partners {
    every edges in of_room { have_met(edges.0, edges.1, drawn, settled) }
  }
}

pub fn settle(drawn: [Shape], tolerance: Tolerance, common: CommonRooms = Set()) -> Settlement {
  claim result.shapes.size == drawn.size
  claim every room, shape in drawn { is_within(shape, result.shapes[room], tolerance) }
  claim have_all_met(result.partners, drawn, result.shapes)

  // The findings rely on this. It holds because each round is checked.
  claim every rooms, _ in find_overlaps(result.shapes) { find_overlaps(drawn).has(rooms) }

  drawn_overlaps = find_overlaps(drawn)
  inseparable = inseparable_rooms(drawn, drawn_overlaps, tolerance)
  pairs = facing_pairs(edges_of(drawn), widest_closable_gap(tolerance), inseparable)

  // A round either holds an edge further back, or pushes two apart, which it can do just once in
  // each place. The drawing itself has no conflicts, so this ends.
  var restraints: Restraints? = none  // Most floors need none.
  loop {
    lines = match restraints {
      none => choose_lines(drawn, pairs, Limits { tolerance }, common)
      some(held) => choose_lines(drawn, held.pairs, held.limits, common)
    }

    moved = List.filled_by(drawn.size, room => move_edges(drawn[room], room, lines))
    conflicts = conflicts_in(drawn, moved, drawn_overlaps, inseparable, tolerance)
    if conflicts.is_empty() {
      return Settlement { shapes: moved, partners: partners_of(pairs, moved) }
    }

    if edit restraints is some(held) {
      for conflict in conflicts {
        edges = conflict.rooms.flat_map(room => drawn[room].edges(room))
        held.resolve(edges, conflict.place, lines)
      }
    } else {
      // Nothing is held back until the walls that can't close have been left out.
      clearances = find_clearances(drawn, drawn_overlaps, inseparable, tolerance)
      restraints = Restraints(drawn, pairs, clearances, tolerance)
    }
  }
}

fn partners_of(pairs: [Pair], settled: [Shape]) -> Partners {
  claim every of_room in result {
    every edges in of_room {
      line_in(settled, edges.0.id) == line_in(settled, edges.1.id) and any pair in pairs {
        edges == (pair.low, pair.high) or edges == (pair.high, pair.low)
      }
    }
  }

  var partners = List.filled(settled.size, List<(Edge, Edge)>())
  for Pair { low, high, .. } in pairs {
    if settled[low.id.room].edge(low.id).at != settled[high.id.room].edge(high.id).at { continue }
    partners[low.id.room].push((low, high))
    partners[high.id.room].push((high, low))
  }

  partners
}

fn move_edges(shape: Shape, room: Int, lines: Map<Edge, Int>) -> Shape {
  rings = List.filled_by(shape.rings.size, ring => Ring {
    lines: List.filled_by(
      shape.rings[ring].lines.size,
      index => lines[shape.edge(EdgeId { room, ring, index })],
    ),
  })

  Shape { rings }
}

fn conflicts_in(
  drawn: [Shape],
  moved: [Shape],
  drawn_overlaps: Overlaps,
  inseparable: Inseparable,
  tolerance: Tolerance,
) -> List<Conflict> {
  claim if result.is_empty() {
    every rooms, _ in find_overlaps(moved) { drawn_overlaps.has(rooms) }
  }

  var conflicts = List<Conflict>()
  for room, shape in moved {
    place = collapse(drawn[room], shape, tolerance) else continue
    conflicts.push(Conflict { rooms: [room], place })
  }

  if not conflicts.is_empty() { return conflicts }  // Only sound shapes can be tried for overlaps.

  overlap_conflicts(drawn_overlaps, find_overlaps(moved), inseparable)
}

fn overlap_conflicts(drawn: Overlaps, moved: Overlaps, inseparable: Inseparable) -> List<Conflict> {
  claim if result.is_empty() {
    every rooms, _ in moved { drawn.has(rooms) }
  }

  var conflicts = List<Conflict>()
  for rooms, region in moved {
    if worsening(drawn.get(rooms), region, inseparable.has(rooms)) is some(place) {
      conflicts.push(Conflict { rooms: [rooms.0, rooms.1], place })
    }
  }

  conflicts
}

// Returns a place where moving a room's edges has spoiled it, pinched it or turned it inside out.
fn collapse(drawn: Shape, moved: Shape, tolerance: Tolerance) -> Point? {
  if moved.flaw() is some(place) { return place }

  is_inside_out = moved.edges(0).all(edge => {
    edge.span.length() == 0 or edge.faces_high != drawn.edge(edge.id).faces_high
  })

  if is_inside_out { return moved.bounds().middle() }

  moved.pinches().first_where(pinch => {
    drawn.pinches().all(was => max((pinch.x - was.x).abs(), (pinch.y - was.y).abs()) > tolerance)
  })
}

// Returns a place where the overlap of two rooms is new, or deeper than it was drawn. It may get
// longer, as both rooms go to meet a third.
fn worsening(drawn: Region?, moved: Region, is_inseparable: Bool) -> Point? {
  claim if drawn is none { result is not none }

  before = drawn else return moved.place()

  // What can't be mended will be reported, and shouldn't cost its rooms their other walls.
  if is_inseparable { return none }

  worse = try moved.patches.first_where(patch => {
    not before.patches.any(earlier => earlier.overlaps(patch))
      or before.patches.all(earlier => earlier.breadth() < patch.breadth())
  })

  worse.middle()
}
