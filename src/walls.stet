// Turns the edges of settled rooms into wall segments, divided at every junction.
part proofs/walls

import ./geometry { Axis, Point, Rect, Span }
import ./ground { Cover, Ground, is_in_room, is_true_of }
import ./pairs { Pair }
import ./settle { is_within }
import ./shape { Shape, is_edge_of }
import ./sweep { Edge, Runs, Sweep }
import ./thick { is_vacant, share_no_ground, stands_clear }
import ./voids { Void }

// What one side of a wall faces. Unlike a Cover, it can't be disputed.
pub type Side = room(Int) | void(Int) | structure(Int) | outside

// `low` is the side to the west or the south. `edges` are the room edges that became this wall, as
// they were drawn, and in the same order. Only a thick wall has `faces`, which are where those
// edges are now. In any other, they're on its line.
pub data Wall {
  axis: Axis,
  at: Int,
  span: Span,
  low: Side,
  high: Side,
  edges: List<Edge>,
  faces: Span? = none,
} where low != high and span.low < span.high and has_edge_for_each_room(low, high, edges)

fn has_edge_for_each_room(low: Side, high: Side, edges: [Edge]) -> Bool {
  match (low, high) {
    (:room(first), :room(second)) => edges is [a, b] and a.id.room == first and b.id.room == second
    (:room(only), _) | (_, :room(only)) => edges is [edge] and edge.id.room == only
    (:structure(_), _) | (_, :structure(_)) => edges.is_empty()
    else => false
  }
}

pub fn Wall.start(self) -> Point { @axis.point(@at, @span.low) }

pub fn Wall.end(self) -> Point { @axis.point(@at, @span.high) }

// The position along the wall that's nearest to this point, which is where a marker's door goes.
pub fn Wall.nearest_along(self, point: Point) -> Int {
  @span.nearest_to(if @axis is :x { point.y } else { point.x })
}

// The point on the wall's line that's nearest to this one.
pub fn Wall.nearest_to(self, point: Point) -> Point { @axis.point(@at, @nearest_along(point)) }

pub fn Wall.sides(self) -> [Side; 2] { [@low, @high] }

pub fn Wall.is_thick(self) -> Bool { @faces is not none }

pub fn Wall.across_from(self, side: Side) -> Side {
  if side == @low { @high } else { @low }
}

// This is unknown unless both faces were drawn, and so it is if they were drawn overlapping, or if
// one is a step that has turned round, as the walls at its two ends passed each other.
pub fn Wall.thickness(self) -> Int? {
  [low, high] = @edges else return none
  if low.faces_high and not high.faces_high and low.at <= high.at { high.at - low.at } else { none }
}

// The ground between the wall's drawn faces and its line.
pub fn Wall.body(self) -> Rect {
  spec across = if @axis is :x { result.x } else { result.y }
  claim result == @axis.rect(across, @span)
  claim across.low <= @at <= across.high
  claim every edge in @edges { across.low <= edge.at <= across.high }
  claim across.low == @at or any edge in @edges { across.low == edge.at }
  claim across.high == @at or any edge in @edges { across.high == edge.at }

  var low = @at, high = @at
  for edge in @edges {
    low = min(low, edge.at)
    high = max(high, edge.at)
  }

  @axis.rect(Span { low, high }, @span)
}

pub fn side_facing(cover: Cover, voids: [Void]) -> Side? {
  match cover {
    :room(room) => :room(room)
    :void(void) => if voids[void].is_outside() { :outside } else { :void(void) }
    :structure(piece) => :structure(piece)
    :outside => :outside
    :disputed => none
  }
}

// A room is named if it alone covers the square. Otherwise no room covers it, and the map of the
// ground says whether it's outside, in a void or in structure.
spec fn Side.faces(
  self,
  square: Point,
  settled_edges: [Edge],
  ground: Ground,
  voids: [Void],
) -> Bool {
  opaque
  cover = ground.cover_at(square)
  is_true_of(cover, square, settled_edges) and match cover {
    :room(room) => self is :room(named) and named == room
    :structure(piece) => self is :structure(named) and named == piece
    :outside => self is :outside
    :disputed => false
    :void(number) => voids.get(number) is some(void)
      and if void.kind == :courtyard {
        self is :outside
      } else {
        self is :void(named) and named == number
      }
  }
}

pub spec fn Side.is_no_courtyard(self, voids: [Void]) -> Bool {
  if self is :void(number) { voids.get(number) is some(void) and void.kind != :courtyard }
}

// A cut through a wall. A segment runs for as long as this stays the same.
data Section { axis: Axis, at: Int, low: Side, high: Side, edges: List<Edge>, faces: Span? = none }

spec fn Section.is_true_at(
  self,
  along: Int,
  settled_edges: [Edge],
  ground: Ground,
  voids: [Void],
) -> Bool {
  opaque
  (first, last) = if @faces is some(faces) { (faces.low, faces.high) } else { (@at, @at) }
  first > Int.min_value()
    and Int.min_value() <= along <= Int.max_value()
    and @low.faces(@axis.point(first - 1, along), settled_edges, ground, voids)
    and @high.faces(@axis.point(last, along), settled_edges, ground, voids)
}

spec fn Wall.section(self) -> Section {
  Section { axis: @axis, at: @at, low: @low, high: @high, edges: @edges, faces: @faces }
}

// At every millimetre of the wall, each side names what's there. In a thick wall, that's behind its
// face.
pub spec fn Wall.has_true_sides(
  self,
  settled_edges: [Edge],
  ground: Ground,
  voids: [Void],
) -> Bool {
  every along in @span.low..@span.high {
    @section().is_true_at(along, settled_edges, ground, voids)
  }
}

// No ground on either side of the wall is structure.
pub spec fn Wall.is_clear_of_structure(self, ground: Ground) -> Bool {
  every along in @span.low..@span.high { @section().is_clear_of_structure_at(along, ground) }
}

spec fn Section.is_clear_of_structure_at(self, along: Int, ground: Ground) -> Bool {
  opaque
  (first, last) = if @faces is some(faces) { (faces.low, faces.high) } else { (@at, @at) }
  first > Int.min_value()
    and Int.min_value() <= along <= Int.max_value()
    and ground.cover_at(@axis.point(first - 1, along)) is not :structure(_)
    and ground.cover_at(@axis.point(last, along)) is not :structure(_)
}

spec fn is_beside_dispute(axis: Axis, at: Int, along: Int, ground: Ground) -> Bool {
  opaque
  Int.min_value() < at <= Int.max_value()
    and Int.min_value() <= along <= Int.max_value()
    and (ground.cover_at(axis.point(at - 1, along)) is :disputed
      or ground.cover_at(axis.point(at, along)) is :disputed)
}

spec fn Wall.has_face_at(self, axis: Axis, at: Int, along: Int) -> Bool {
  @axis == axis
    and @span.low <= along < @span.high
    and if @faces is some(faces) { at == faces.low or at == faces.high } else { at == @at }
}

// Every millimetre of the edge is in a wall, unless the ground beside it is disputed.
pub spec fn is_walled(edge: Edge, walls: [Wall], ground: Ground) -> Bool {
  every along in edge.span.low..edge.span.high {
    is_beside_dispute(edge.axis, edge.at, along, ground)
      or any wall in walls { wall.has_face_at(edge.axis, edge.at, along) }
  }
}

spec fn place_of_face(number: Int, line: Int, faces: Span?) -> Int {
  apart = faces else return line
  if number == 0 { apart.low } else { apart.high }
}

// The drawn edge has moved onto this line, and passes this place on it.
spec fn has_settled_at(
  face: Edge,
  axis: Axis,
  at: Int,
  along: Int,
  drawn: [Shape],
  settled_edges: [Edge],
) -> Bool {
  is_edge_of(face, drawn) and any edge in settled_edges {
    edge.id == face.id
      and edge.axis == axis
      and edge.at == at
      and edge.span.low <= along < edge.span.high
  }
}

// For all of its length, the wall's faces are drawn edges that have moved onto its line, or in a
// thick wall to where it says they are.
pub spec fn Wall.has_true_faces(self, drawn: [Shape], settled_edges: [Edge]) -> Bool {
  every along in @span.low..@span.high { @section().has_true_faces_at(along, drawn, settled_edges) }
}

spec fn Section.has_true_faces_at(self, along: Int, drawn: [Shape], settled_edges: [Edge]) -> Bool {
  opaque
  every number, face in @edges {
    has_settled_at(face, @axis, place_of_face(number, @at, @faces), along, drawn, settled_edges)
  }
}

pub spec fn Wall.has_faces_within(self, tolerance: Int) -> Bool {
  every number, face in @edges {
    at = place_of_face(number, @at, @faces)
    face.axis == @axis and at - tolerance <= face.at <= at + tolerance
  }
}

// A thick wall is between two rooms, with its line in the middle, and no room covers its ground.
pub spec fn Wall.stands_on_empty_ground(self, settled_edges: [Edge]) -> Bool {
  faces = @faces else return true
  @low is :room(_)
    and @high is :room(_)
    and faces.low < faces.high
    and @at == (faces.low + faces.high).floor_div(2)
    and every along in @span.low..@span.high {
      every at in faces.low..faces.high { is_vacant(@axis, at, along, settled_edges) }
    }
}

// A thick wall's edges were drawn more than twice the tolerance apart, and at most `thickest`.
pub spec fn Wall.is_thick_within(self, tolerance: Int, thickest: Int) -> Bool {
  @faces is none or (@edges is [low, high] and 2 * tolerance < high.at - low.at <= thickest)
}

spec fn Wall.shares_ground_with(self, other: Wall) -> Bool {
  (some(own), some(theirs)) = (@faces, other.faces) else return false
  @axis.rect(own, @span).overlaps(other.axis.rect(theirs, other.span))
}

pub spec fn have_separate_ground(walls: [Wall]) -> Bool {
  every later, wall in walls {
    every earlier in 0..later { not walls[earlier].shares_ground_with(wall) }
  }
}

// `thick` has the pairs of settled edges that are the faces of thick walls.
pub fn build_walls(
  drawn: [Shape],
  settled_edges: [Edge],
  thick: [Pair],
  ground: Ground,
  voids: [Void],
) -> List<Wall> {
  proved require ground.is_map_of(settled_edges)
  proved require every pair in thick { stands_clear(pair, settled_edges) }
  claim every wall in result { wall.has_true_sides(settled_edges, ground, voids) }
  claim every wall in result { wall.has_true_faces(drawn, settled_edges) }
  claim every wall in result { wall.stands_on_empty_ground(settled_edges) }
  claim every wall in result {
    if wall.faces is not none {
      any pair in thick { wall.is_made_of(pair, drawn) }
    }
  }

  claim if share_no_ground(thick) { have_separate_ground(result) }
  claim every edge in settled_edges { is_walled(edge, result, ground) }
  claim every wall in result {
    wall.low.is_no_courtyard(voids) and wall.high.is_no_courtyard(voids)
  } by {
    names_no_courtyard(wall, settled_edges, ground, voids)
  }

  thick_walls = thick.map(pair => thick_wall(pair, drawn))
  prove every number, wall in thick_walls {
    wall.has_true_sides(settled_edges, ground, voids)
      and wall.has_true_faces(drawn, settled_edges)
      and wall.stands_on_empty_ground(settled_edges)
  } by {
    thick_wall_is_true(wall, thick[number], drawn, settled_edges, ground, voids)
  }

  walls = walls_of_axis(:x, drawn, settled_edges, thick, ground, voids)
    + walls_of_axis(:y, drawn, settled_edges, thick, ground, voids)
    + thick_walls
    + free_ends(thick, ground, voids, proof_only(drawn), proof_only(settled_edges))

  // This step spares the prover a long search.
  prove every edge in settled_edges { is_walled(edge, walls, ground) } by {
    // The ordinary walls leave out only the faces of thick ones.
    prove is_walled_or_thick(edge, walls, thick, ground)
    thick_faces_are_walled(edge, walls, thick, drawn, ground)
  }

  walls.sorted_by(wall => (wall.axis is :y, wall.at, wall.span.low))
}

pub spec fn Wall.is_made_of(self, pair: Pair, drawn: [Shape]) -> Bool {
  Pair { low, high, span } = pair
  @axis == low.axis
    and @span == span
    and @faces == Span.between(low.at, high.at)
    and @at == (low.at + high.at).floor_div(2)
    and @low == :room(low.id.room)
    and @high == :room(high.id.room)
    and @edges is [first, second]
    and first.id == low.id
    and is_edge_of(first, drawn)
    and second.id == high.id
    and is_edge_of(second, drawn)
}

fn thick_wall(pair: Pair, drawn: [Shape]) -> Wall {
  claim result.is_made_of(pair, drawn)

  Pair { low, high, span } = pair
  Wall {
    axis: low.axis,
    at: pair.body().middle(),
    span,
    low: :room(low.id.room),
    high: :room(high.id.room),
    edges: [drawn[low.id.room].edge(low.id), drawn[high.id.room].edge(high.id)],
    faces: pair.body(),
  }
}

// Only at the ends of thick walls does structure meet a void or the outside.
fn free_ends(
  thick: [Pair],
  ground: Ground,
  voids: [Void],
  drawn: ProofOnly<List<Shape>>,
  settled_edges: ProofOnly<List<Edge>>,
) -> List<Wall> {
  proved require ground.is_map_of(settled_edges)
  claim every wall in result { wall.has_true_sides(settled_edges, ground, voids) }
  claim every wall in result {
    wall.has_true_faces(drawn, settled_edges) and wall.faces is none
  }

  var runs = Runs<Section>.new()
  for pair in thick {
    invariant are_true(runs, drawn, settled_edges, ground, voids)

    axis = pair.low.axis.other()
    for end, strip in pair.beyond_ends() {
      invariant are_true(runs, drawn, settled_edges, ground, voids)

      at = if end == 0 { pair.span.low } else { pair.span.high }
      for plot in ground.plots_in(strip) {
        if plot.cover is not :void(_) | :outside { continue }
        band = if axis is :x { plot.rect.y } else { plot.rect.x }
        (low, high) = sides_of(axis, at, band, ground, voids) else panic("both sides are empty")
        section = Section { axis, at, low, high, edges: [] }

        // This step spares the prover a long search.
        prove every along in band.low..band.high {
          low.faces(axis.point(at - 1, along), settled_edges, ground, voids)
            and high.faces(axis.point(at, along), settled_edges, ground, voids)
        }

        prove every along in band.low..band.high {
          section.is_true_at(along, settled_edges, ground, voids)
        }

        runs.add(section, band)
      }
    }
  }

  walls_of_runs(runs)
}

// The stretches of each line that are faces of thick walls.
fn faces_by_line(axis: Axis, thick: [Pair]) -> Map<Int, List<Span>> {
  claim every at, spans in result {
    every span in spans {
      every along in span.low..span.high { is_thick_face(axis, at, along, thick) }
    }
  }

  var faces = Map<Int, List<Span>>()
  for Pair { low, high, span } in thick {
    if low.axis != axis { continue }
    faces.get_or_insert(low.at, []).push(span)
    faces.get_or_insert(high.at, []).push(span)
  }

  faces
}

// The walls along rooms' edges, apart from the faces of thick walls.
fn walls_of_axis(
  axis: Axis,
  drawn: [Shape],
  settled_edges: [Edge],
  thick: [Pair],
  ground: Ground,
  voids: [Void],
) -> List<Wall> {
  proved require ground.is_map_of(settled_edges)
  claim every wall in result { wall.has_true_sides(settled_edges, ground, voids) }
  claim every wall in result {
    wall.has_true_faces(drawn, settled_edges) and wall.faces is none
  }

  claim every edge in settled_edges {
    if edge.axis == axis { is_walled_or_thick(edge, result, thick, ground) }
  }

  faces = faces_by_line(axis, thick)
  var sweep = Sweep(settled_edges, axis), runs = Runs<Section>.new()
  spec swept = sweep.edges
  while sweep.next_band() is some(band) {
    invariant sweep.edges == swept
    invariant are_true(runs, drawn, settled_edges, ground, voids)
    invariant every edge in swept {
      every along in edge.span.low..min(edge.span.high, sweep.position) {
        is_done(axis, edge.at, along, runs, thick, ground)
      }
    }

    spec earlier = runs
    meetings = meetings_of(sweep.crossing)
    for number, meeting in meetings {
      invariant are_true(runs, drawn, settled_edges, ground, voids)
      invariant every section: Section {
        every along: Int {
          if earlier.has(section, along) { runs.has(section, along) }
        }
      }

      invariant every done in 0..number {
        every along in band.low..band.high {
          is_done(axis, meetings[done][0].at, along, runs, thick, ground)
        }
      }

      at = meeting[0].at
      if faces.get(at) is some(spans) and spans.any(span => span.holds(band)) { continue }
      (low, high) = sides_of(axis, at, band, ground, voids) else continue
      edges = meeting.map(edge => drawn[edge.id.room].edge(edge.id))
      section = Section { axis, at, low, high, edges }
      prove every along in band.low..band.high {
        section.is_true_at(along, settled_edges, ground, voids)
      }

      prove every along in band.low..band.high {
        section.has_true_faces_at(along, drawn, settled_edges)
      }

      runs.add(section, band)
      prove every along in band.low..band.high {
        runs.has(section, along) and is_done(axis, at, along, runs, thick, ground)
      }
    }
  }

  walls_of_runs(runs)
}

// Groups the edges that lie on one line.
fn meetings_of(crossing: [Edge]) -> List<[Edge]> {
  claim every meeting in result {
    meeting.size > 0 and every edge in meeting { crossing.has(edge) and edge.at == meeting[0].at }
  }

  claim every edge in crossing {
    any meeting in result { meeting.has(edge) }
  }

  crossing.chunks_by(edge => edge.at)
}

fn sides_of(axis: Axis, at: Int, band: Span, ground: Ground, voids: [Void]) -> (Side, Side)? {
  claim at > Int.min_value()
  claim every settled_edges: List<Edge> {
    every along in band.low..band.high {
      if ground.is_map_of(settled_edges) and result is some((low, high)) {
        low.faces(axis.point(at - 1, along), settled_edges, ground, voids)
          and high.faces(axis.point(at, along), settled_edges, ground, voids)
      }
    }
  }

  claim if result is none {
    every along in band.low..band.high { is_beside_dispute(axis, at, along, ground) }
  }

  low = ground.cover_of(axis.rect(Span { low: at - 1, high: at }, band))
  high = ground.cover_of(axis.rect(Span { low: at, high: at + 1 }, band))
  (try side_facing(low, voids), try side_facing(high, voids))
}

fn walls_of_runs(runs: Runs<Section>) -> List<Wall> {
  claim every wall in result {
    every along in wall.span.low..wall.span.high { runs.has(wall.section(), along) }
  }

  claim every section: Section {
    every along: Int {
      if runs.has(section, along) {
        any wall in result {
          wall.section() == section and wall.span.low <= along < wall.span.high
        }
      }
    }
  }

  runs.found.map(((Section { axis, at, low, high, edges, faces }, span)) => Wall {
    axis,
    at,
    span,
    low,
    high,
    edges,
    faces,
  })
}
