// Moves the edges of a floor's rooms onto the lines of their walls. Throughout the program, `drawn`
// and `settled` are the shapes before and after that, and `settled_edges` are the latter's edges.
import ./clearances { find_clearances }
import ./geometry { Point, Region, Span, Tolerance, widest_closable_gap }
import ./limits { Limits }
import ./lines { choose_lines }
import ./overlaps { Inseparable, Overlaps, find_overlaps, inseparable_rooms }
import ./pairs { Pair, are_opposite, facing_pairs }
import ./plan { CommonRooms }
import ./restraints { Restraints }
import ./ring { Ring }
import ./shape { Shape, edges_of, is_edge_of }
import ./sweep { Edge, EdgeId }

// The shapes have the same edges, and none has moved further than the tolerance.
pub spec fn is_within(drawn: Shape, settled: Shape, tolerance: Int) -> Bool {
  settled.rings.size == drawn.rings.size and every number, ring in drawn.rings {
    settled.rings[number].lines.size == ring.lines.size and every index, at in ring.lines {
      at - tolerance <= settled.rings[number].lines[index] <= at + tolerance
    }
  }
}

pub data Settlement { shapes: List<Shape>, partners: Partners }

// For each room, its drawn edges, each with an edge that faced it and now shares its line.
pub type Partners = List<List<(Edge, Edge)>>

pub spec fn line_in(shapes: [Shape], id: EdgeId) -> Int? {
  shape = shapes.get(id.room) else return none
  ring = shape.rings.get(id.ring) else return none
  ring.lines.get(id.index)
}

// These edges were drawn opposite each other, and have moved onto one line.
pub spec fn have_met(first: Edge, second: Edge, drawn: [Shape], settled: [Shape]) -> Bool {
  is_edge_of(first, drawn)
    and is_edge_of(second, drawn)
    and are_opposite(first, second)
    and line_in(settled, first.id) == line_in(settled, second.id)
}

pub spec fn have_all_met(partners: Partners, drawn: [Shape], settled: [Shape]) -> Bool {
  every of_room in partners {
    every edges in of_room { have_met(edges.0, edges.1, drawn, settled) }
  }
}

pub fn settle(drawn: [Shape], tolerance: Tolerance, common: CommonRooms = Set()) -> Settlement {
  claim result.shapes.size == drawn.size
  claim every room, shape in drawn { is_within(shape, result.shapes[room], tolerance) }
  claim have_all_met(result.partners, drawn, result.shapes)

  // The findings rely on this. It holds because each round is checked.
  claim every rooms, _ in find_overlaps(result.shapes) { find_overlaps(drawn).has(rooms) }

  overlaps = find_overlaps(drawn)
  inseparable = inseparable_rooms(drawn, overlaps, tolerance)
  pairs = facing_pairs(edges_of(drawn), widest_closable_gap(tolerance), inseparable)
  drawing = Drawing { shapes: drawn, common, overlaps, inseparable, tolerance }

  // Most floors need only this first round, in which nothing is restrained.
  var round = drawing.try_round(pairs, Limits { tolerance })
  if not round.conflicts.is_empty() { round = drawing.restrain_until_sound(pairs) }
  Settlement { partners: partners_of(pairs, round.shapes), shapes: round.shapes }
}

// What every round starts from.
data Drawing {
  shapes: [Shape],
  common: read CommonRooms,
  overlaps: Overlaps,
  inseparable: Inseparable,
  tolerance: Tolerance,
}

// One try at moving all of a floor's edges.
data Round { lines: Map<Edge, Int>, shapes: List<Shape>, conflicts: List<Conflict> }

// Damage that moving edges has done to these rooms.
data Conflict { rooms: List<Int>, place: Point }

fn Drawing.try_round(self, pairs: [Pair], limits: Limits) -> Round {
  claim result.shapes.size == @shapes.size
  claim every room, shape in @shapes { is_within(shape, result.shapes[room], limits.tolerance) }
  claim if result.conflicts.is_empty() {
    every rooms, _ in find_overlaps(result.shapes) { @overlaps.has(rooms) }
  }

  lines = choose_lines(@shapes, pairs, limits, @common)
  shapes = List.filled_by(@shapes.size, room => move_edges(@shapes[room], room, lines))
  conflicts = @conflicts_in(shapes)
  Round { lines, shapes, conflicts }
}

// Returns a round with no conflicts. It doesn't start from those of the first round, since leaving
// out the walls that can't close may be enough to end them.
fn Drawing.restrain_until_sound(self, pairs: [Pair]) -> Round {
  claim result.shapes.size == @shapes.size
  claim every room, shape in @shapes { is_within(shape, result.shapes[room], @tolerance) }
  claim every rooms, _ in find_overlaps(result.shapes) { @overlaps.has(rooms) }

  clearances = find_clearances(@shapes, @overlaps, @inseparable, @tolerance)
  var restraints = Restraints(@shapes, pairs, clearances, @tolerance)

  // A round either holds an edge further back, or pushes two apart, which it can do just once in
  // each place. The drawing itself has no conflicts, so this ends.
  loop {
    invariant restraints.limits.tolerance == @tolerance

    round = @try_round(restraints.pairs, restraints.limits)
    if round.conflicts.is_empty() { return round }
    for conflict in round.conflicts {
      edges = conflict.rooms.flat_map(room => @shapes[room].edges(room))
      restraints.resolve(edges, conflict.place, round.lines)
    }
  }
}

fn partners_of(pairs: [Pair], settled: [Shape]) -> Partners {
  claim every of_room in result {
    every edges in of_room {
      line_in(settled, edges.0.id) == line_in(settled, edges.1.id) and any pair in pairs {
        edges == (pair.low, pair.high) or edges == (pair.high, pair.low)
      }
    }
  }

  var partners = List.filled(settled.size, List<(Edge, Edge)>())
  for Pair { low, high, .. } in pairs {
    if settled[low.id.room].edge(low.id).at != settled[high.id.room].edge(high.id).at { continue }
    partners[low.id.room].push((low, high))
    partners[high.id.room].push((high, low))
  }

  partners
}

fn move_edges(shape: Shape, room: Int, lines: Map<Edge, Int>) -> Shape {
  rings = List.filled_by(shape.rings.size, ring => Ring {
    lines: List.filled_by(
      shape.rings[ring].lines.size,
      index => lines[shape.edge(EdgeId { room, ring, index })],
    ),
  })

  Shape { rings }
}

fn Drawing.conflicts_in(self, moved: [Shape]) -> List<Conflict> {
  claim if result.is_empty() {
    every rooms, _ in find_overlaps(moved) { @overlaps.has(rooms) }
  }

  var conflicts = List<Conflict>()
  for room, shape in moved {
    place = collapse(@shapes[room], shape, @tolerance) else continue
    conflicts.push(Conflict { rooms: [room], place })
  }

  if not conflicts.is_empty() { return conflicts }  // Only sound shapes can be tried for overlaps.

  overlap_conflicts(@overlaps, find_overlaps(moved), @inseparable)
}

fn overlap_conflicts(drawn: Overlaps, moved: Overlaps, inseparable: Inseparable) -> List<Conflict> {
  claim if result.is_empty() {
    every rooms, _ in moved { drawn.has(rooms) }
  }

  var conflicts = List<Conflict>()
  for rooms, region in moved {
    if worsening(drawn.get(rooms), region, inseparable.has(rooms)) is some(place) {
      conflicts.push(Conflict { rooms: [rooms.0, rooms.1], place })
    }
  }

  conflicts
}

// Returns a place where moving a room's edges has spoiled it, pinched it or turned it inside out.
fn collapse(drawn: Shape, moved: Shape, tolerance: Tolerance) -> Point? {
  if moved.flaw() is some(place) { return place }

  is_inside_out = moved.edges(0).all(edge => {
    edge.span.length() == 0 or edge.faces_high != drawn.edge(edge.id).faces_high
  })

  if is_inside_out { return moved.bounds().middle() }

  moved.pinches().first_where(pinch => {
    drawn.pinches().all(was => max((pinch.x - was.x).abs(), (pinch.y - was.y).abs()) > tolerance)
  })
}

// Returns a place where the overlap of two rooms is new, or deeper than it was drawn. It may get
// longer, as both rooms go to meet a third.
fn worsening(drawn: Region?, moved: Region, is_inseparable: Bool) -> Point? {
  claim if drawn is none { result is not none }

  before = drawn else return moved.place()

  // What can't be mended will be reported, and shouldn't cost its rooms their other walls.
  if is_inseparable { return none }

  worse = try moved.patches.first_where(patch => {
    not before.patches.any(earlier => earlier.overlaps(patch))
      or before.patches.all(earlier => earlier.breadth() < patch.breadth())
  })

  worse.middle()
}
