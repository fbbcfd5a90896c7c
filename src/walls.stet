// Turns the edges of settled rooms into wall segments, divided at every junction.
part proofs/walls

import ./geometry { Axis, Point, Rect, Span }
import ./ground { Cover, Ground, is_true_of }
import ./pairs { Pair }
import ./settle { is_within }
import ./shape { Shape, is_edge_of }
import ./sweep { Edge, Runs, Sweep }
import ./voids { Void }

// What one side of a wall faces. Unlike a Cover, it can't be disputed.
pub type Side = room(Int) | void(Int) | structure(Int) | outside

// `low` is the side to the west or the south. `edges` are the room edges that became this wall, as
// they were drawn, and in the same order. Only a thick wall has `faces`, which are where those
// edges are now. In any other, they're on its line.
pub data Wall {
  axis: Axis,
  at: Int,
  span: Span,
  low: Side,
  high: Side,
  edges: List<Edge>,
  faces: Span? = none,
} where low != high and span.low < span.high and has_edge_for_each_room(low, high, edges)

fn has_edge_for_each_room(low: Side, high: Side, edges: [Edge]) -> Bool {
  match (low, high) {
    (:room(first), :room(second)) => edges is [a, b] and a.id.room == first and b.id.room == second
    (:room(only), _) | (_, :room(only)) => edges is [edge] and edge.id.room == only
    (:structure(_), _) | (_, :structure(_)) => edges.is_empty()
    else => false
  }
}

pub fn Wall.start(self) -> Point { @axis.point(@at, @span.low) }

pub fn Wall.end(self) -> Point { @axis.point(@at, @span.high) }

// The point on the wall's line that's nearest to this one.
pub fn Wall.nearest_to(self, point: Point) -> Point {
  along = if @axis is :x { point.y } else { point.x }
  @axis.point(@at, @span.nearest_to(along))
}

pub fn Wall.sides(self) -> [Side; 2] { [@low, @high] }

pub fn Wall.is_thick(self) -> Bool { @faces is not none }

pub fn Wall.across_from(self, side: Side) -> Side {
  if side == @low { @high } else { @low }
}

// This is unknown unless both faces were drawn, and so it is if they were drawn overlapping, or if
// one is a step that has turned round, as the walls at its two ends passed each other.
pub fn Wall.thickness(self) -> Int? {
  [low, high] = @edges else return none
  if low.faces_high and not high.faces_high and low.at <= high.at { high.at - low.at } else { none }
}

// The ground between the wall's drawn faces and its line.
pub fn Wall.body(self) -> Rect {
  spec across = if @axis is :x { result.x } else { result.y }
  claim result == @axis.rect(across, @span)
  claim across.low <= @at <= across.high
  claim every edge in @edges { across.low <= edge.at <= across.high }
  claim across.low == @at or any edge in @edges { across.low == edge.at }
  claim across.high == @at or any edge in @edges { across.high == edge.at }

  var low = @at, high = @at
  for edge in @edges {
    low = min(low, edge.at)
    high = max(high, edge.at)
  }

  @axis.rect(Span { low, high }, @span)
}

pub fn side_facing(cover: Cover, voids: [Void]) -> Side? {
  match cover {
    :room(room) => :room(room)
    :void(void) => if voids[void].is_outside() { :outside } else { :void(void) }
    :structure(piece) => :structure(piece)
    :outside => :outside
    :disputed => none
  }
}

// A room is named if it alone covers the square. Otherwise no room covers it, and the map of the
// ground says whether it's outside, in a void or in structure.
spec fn Side.faces(self, square: Point, edges: [Edge], ground: Ground, voids: [Void]) -> Bool {
  opaque
  cover = ground.cover_at(square)
  is_true_of(cover, square, edges) and match cover {
    :room(room) => self is :room(named) and named == room
    :structure(piece) => self is :structure(named) and named == piece
    :outside => self is :outside
    :disputed => false
    :void(number) => voids.get(number) is some(void)
      and if void.kind == :courtyard {
        self is :outside
      } else {
        self is :void(named) and named == number
      }
  }
}

pub spec fn Side.is_no_courtyard(self, voids: [Void]) -> Bool {
  if self is :void(number) { voids.get(number) is some(void) and void.kind != :courtyard }
}

// A cut through a wall. A segment runs for as long as this stays the same.
data Section { axis: Axis, at: Int, low: Side, high: Side, edges: List<Edge> }

spec fn Section.is_true_at(self, along: Int, edges: [Edge], ground: Ground, voids: [Void]) -> Bool {
  opaque
  @at > Int.min_value()
    and Int.min_value() <= along <= Int.max_value()
    and @low.faces(@axis.point(@at - 1, along), edges, ground, voids)
    and @high.faces(@axis.point(@at, along), edges, ground, voids)
}

spec fn Wall.section(self) -> Section {
  Section { axis: @axis, at: @at, low: @low, high: @high, edges: @edges }
}

// At every millimetre of the wall, each side names what's there.
pub spec fn Wall.has_true_sides(self, edges: [Edge], ground: Ground, voids: [Void]) -> Bool {
  every along in @span.low..@span.high { @section().is_true_at(along, edges, ground, voids) }
}

spec fn is_beside_dispute(axis: Axis, at: Int, along: Int, ground: Ground) -> Bool {
  opaque
  Int.min_value() < at <= Int.max_value()
    and Int.min_value() <= along <= Int.max_value()
    and (ground.cover_at(axis.point(at - 1, along)) is :disputed
      or ground.cover_at(axis.point(at, along)) is :disputed)
}

// Every millimetre of the edge is in a wall, unless the ground beside it is disputed.
pub spec fn is_walled(edge: Edge, walls: [Wall], ground: Ground) -> Bool {
  every along in edge.span.low..edge.span.high {
    is_beside_dispute(edge.axis, edge.at, along, ground) or any wall in walls {
      wall.axis == edge.axis and wall.at == edge.at and wall.span.low <= along < wall.span.high
    }
  }
}

// The drawn edge has moved onto this line, and passes this place on it.
spec fn has_settled_at(
  face: Edge,
  axis: Axis,
  at: Int,
  along: Int,
  drawn: [Shape],
  settled: [Edge],
) -> Bool {
  is_edge_of(face, drawn) and any moved in settled {
    moved.id == face.id
      and moved.axis == axis
      and moved.at == at
      and moved.span.low <= along < moved.span.high
  }
}

// For all of its length, the wall's faces are drawn edges that have moved onto its line.
pub spec fn Wall.has_true_faces(self, drawn: [Shape], settled: [Edge]) -> Bool {
  every along in @span.low..@span.high { @section().has_true_faces_at(along, drawn, settled) }
}

spec fn Section.has_true_faces_at(self, along: Int, drawn: [Shape], settled: [Edge]) -> Bool {
  opaque
  every face in @edges { has_settled_at(face, @axis, @at, along, drawn, settled) }
}

pub spec fn Wall.has_faces_within(self, tolerance: Int) -> Bool {
  every face in @edges {
    face.axis == @axis and @at - tolerance <= face.at <= @at + tolerance
  }
}

// `settled` has the edges of the drawn shapes, after they've moved, and `thick` has the pairs of
// them that are the faces of thick walls.
pub fn build_walls(
  drawn: [Shape],
  settled: [Edge],
  thick: [Pair],
  ground: Ground,
  voids: [Void],
) -> List<Wall> {
  proved require ground.is_map_of(settled)
  claim every wall in result { wall.has_true_sides(settled, ground, voids) }
  claim every wall in result { wall.has_true_faces(drawn, settled) }
  claim every edge in settled { is_walled(edge, result, ground) }
  claim every wall in result {
    wall.low.is_no_courtyard(voids) and wall.high.is_no_courtyard(voids)
  } by {
    names_no_courtyard(wall, settled, ground, voids)
  }

  walls = walls_of_axis(:x, drawn, settled, thick, ground, voids)
    + walls_of_axis(:y, drawn, settled, thick, ground, voids)
    + thick.map(pair => thick_wall(pair, drawn))
    + free_ends(thick, ground, voids)
  walls.sorted_by(wall => (wall.axis is :y, wall.at, wall.span.low))
}

fn thick_wall(pair: Pair, drawn: [Shape]) -> Wall {
  Pair { low, high, span } = pair
  Wall {
    axis: low.axis,
    at: pair.body().middle(),
    span,
    low: :room(low.id.room),
    high: :room(high.id.room),
    edges: [drawn[low.id.room].edge(low.id), drawn[high.id.room].edge(high.id)],
    faces: pair.body(),
  }
}

// Only at the ends of thick walls does structure meet a void or the outside.
fn free_ends(thick: [Pair], ground: Ground, voids: [Void]) -> List<Wall> {
  var runs = Runs<Section>.new()
  for pair in thick {
    axis = pair.low.axis.other()
    for end, strip in pair.beyond_ends() {
      at = if end == 0 { pair.span.low } else { pair.span.high }
      for plot in ground.plots_in(strip) {
        if plot.cover is not :void(_) | :outside { continue }
        band = if axis is :x { plot.rect.y } else { plot.rect.x }
        (low, high) = sides_of(axis, at, band, ground, voids) else panic("both sides are empty")
        runs.add(Section { axis, at, low, high, edges: [] }, band)
      }
    }
  }

  walls_of_runs(runs)
}

// The stretches of each line that are faces of thick walls.
fn faces_by_line(axis: Axis, thick: [Pair]) -> Map<Int, List<Span>> {
  var faces = Map<Int, List<Span>>()
  for Pair { low, high, span } in thick {
    if low.axis != axis { continue }
    faces.get_or_insert(low.at, []).push(span)
    faces.get_or_insert(high.at, []).push(span)
  }

  faces
}

// The walls along rooms' edges, apart from the faces of thick walls.
fn walls_of_axis(
  axis: Axis,
  drawn: [Shape],
  settled: [Edge],
  thick: [Pair],
  ground: Ground,
  voids: [Void],
) -> List<Wall> {
  proved require ground.is_map_of(settled)
  claim every wall in result { wall.has_true_sides(settled, ground, voids) }
  claim every wall in result { wall.has_true_faces(drawn, settled) }
  claim every edge in settled {
    if edge.axis == axis { is_walled(edge, result, ground) }
  }

  faces = faces_by_line(axis, thick)
  var sweep = Sweep(settled, axis), runs = Runs<Section>.new()
  spec swept = sweep.edges
  while sweep.next_band() is some(band) {
    invariant sweep.edges == swept
    invariant are_true(runs, drawn, settled, ground, voids)
    invariant every edge in swept {
      every along in edge.span.low..min(edge.span.high, sweep.position) {
        is_done(axis, edge.at, along, runs, ground)
      }
    }

    spec earlier = runs
    meetings = meetings_of(sweep.crossing)
    for number, meeting in meetings {
      invariant are_true(runs, drawn, settled, ground, voids)
      invariant every section: Section {
        every along: Int {
          if earlier.has(section, along) { runs.has(section, along) }
        }
      }

      invariant every done in 0..number {
        every along in band.low..band.high {
          is_done(axis, meetings[done][0].at, along, runs, ground)
        }
      }

      at = meeting[0].at
      if faces.get(at) is some(spans) and spans.any(span => span.holds(band)) { continue }
      (low, high) = sides_of(axis, at, band, ground, voids) else continue
      edges = meeting.map(edge => drawn[edge.id.room].edge(edge.id))
      section = Section { axis, at, low, high, edges }
      prove every along in band.low..band.high { section.is_true_at(along, settled, ground, voids) }
      prove every along in band.low..band.high { section.has_true_faces_at(along, drawn, settled) }
      runs.add(section, band)
      prove every along in band.low..band.high {
        runs.has(section, along) and is_done(axis, at, along, runs, ground)
      }
    }
  }

  walls_of_runs(runs)
}

// Groups the edges that lie on one line.
fn meetings_of(crossing: [Edge]) -> List<[Edge]> {
  claim every meeting in result {
    meeting.size > 0 and every edge in meeting { crossing.has(edge) and edge.at == meeting[0].at }
  }

  claim every edge in crossing {
    any meeting in result { meeting.has(edge) }
  }

  crossing.chunks_by(edge => edge.at)
}

fn sides_of(axis: Axis, at: Int, band: Span, ground: Ground, voids: [Void]) -> (Side, Side)? {
  claim at > Int.min_value()
  claim every edges: List<Edge> {
    every along in band.low..band.high {
      if ground.is_map_of(edges) and result is some((low, high)) {
        low.faces(axis.point(at - 1, along), edges, ground, voids)
          and high.faces(axis.point(at, along), edges, ground, voids)
      }
    }
  }

  claim if result is none {
    every along in band.low..band.high { is_beside_dispute(axis, at, along, ground) }
  }

  low = ground.cover_of(axis.rect(Span { low: at - 1, high: at }, band))
  high = ground.cover_of(axis.rect(Span { low: at, high: at + 1 }, band))
  (try side_facing(low, voids), try side_facing(high, voids))
}

fn walls_of_runs(runs: Runs<Section>) -> List<Wall> {
  claim every wall in result {
    every along in wall.span.low..wall.span.high { runs.has(wall.section(), along) }
  }

  claim every section: Section {
    every along: Int {
      if runs.has(section, along) {
        any wall in result {
          wall.section() == section and wall.span.low <= along < wall.span.high
        }
      }
    }
  }

  runs.found.map(((Section { axis, at, low, high, edges }, span)) => Wall {
    axis,
    at,
    span,
    low,
    high,
    edges,
  })
}
