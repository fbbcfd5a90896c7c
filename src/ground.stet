// Says what's at each place on a floor, and finds the voids: empty ground that rooms and structure
// enclose.
part proofs/ground

import graph { UnionFind }
import ./geometry { Point, Rect, Region, Span }
import ./sweep { Edge, Runs, Sweep, is_in_order }

// Rooms, voids and pieces of structure are named by position. Structure is the ground of thick
// walls and their junctions. Ground is disputed if more than one room covers it.
pub type Cover = room(Int) | void(Int) | structure(Int) | outside | disputed

spec fn is_west_of(edge: Edge, square: Point) -> Bool {
  edge.axis is :x and edge.at <= square.x and edge.span.low <= square.y < edge.span.high
}

// A point stands for the square millimetre to its north-east. That's in a room if a line from the
// west has entered the room, and hasn't left it since.
pub spec fn is_in_room(square: Point, room: Int, edges: [Edge]) -> Bool {
  any entry in edges {
    entry.id.room == room
      and is_west_of(entry, square)
      and not entry.faces_high
      and every exit in edges {
        if exit.id.room == room and is_west_of(exit, square) and exit.faces_high {
          exit.at <= entry.at
        }
      }
  }
}

// Whether empty ground is outside, or in which void, is only tested.
pub spec fn is_true_of(cover: Cover, square: Point, edges: [Edge]) -> Bool {
  match cover {
    :room(named) => every room: Int { is_in_room(square, room, edges) == (room == named) }
    :void(_) | :structure(_) | :outside => every room: Int { not is_in_room(square, room, edges) }
    :disputed => any room: Int {
      any other: Int {
        room != other and is_in_room(square, room, edges) and is_in_room(square, other, edges)
      }
    }
  }
}

// Bands run from south to north without a break, and so do a band's cells from west to east.
pub type Ground {
  bands: List<Band>,
  pub readonly voids: List<Region>,
  pub readonly structure: List<Region>,
}
  claim fill_up_to(@bands.map(band => band.y), Int.max_value())
  claim every band in @bands { fill_up_to(band.cells.map(cell => cell.x), Int.max_value()) }

data Band { y: Span, cells: List<Cell> }
data Cell { x: Span, cover: Cover }

// The spans follow each other without a break, from the lowest coordinate to `end`.
spec fn fill_up_to(spans: [Span], end: Int) -> Bool {
  if spans.size == 0 { return end == Int.min_value() }
  spans[0].low == Int.min_value()
    and spans[spans.size - 1].high == end
    and (every later in 1..spans.size { spans[later - 1].high == spans[later].low })
    and every later, span in spans {
      span.high <= end and every earlier in 0..later { spans[earlier].high <= span.low }
    }
}

spec fn is_true_cell(cell: Cell, y: Span, edges: [Edge]) -> Bool {
  every square: Point {
    if cell.x.low <= square.x < cell.x.high and y.low <= square.y < y.high {
      is_true_of(cell.cover, square, edges)
    }
  }
}

spec fn is_true_band(band: Band, edges: [Edge]) -> Bool {
  fill_up_to(band.cells.map(cell => cell.x), Int.max_value())
    and every cell in band.cells { is_true_cell(cell, band.y, edges) }
}

pub spec fn Ground.is_map_of(self, edges: [Edge]) -> Bool {
  every band in @bands { is_true_band(band, edges) }
}

pub spec fn Ground.is_structure(self, rect: Rect) -> Bool {
  every square: Point {
    if rect.has_square(square) { @cover_at(square) is :structure(_) }
  }
}

const open_country = Cell {
  x: Span { low: Int.min_value(), high: Int.max_value() },
  cover: :void(0),
}

fn open_band(low: Int, high: Int) -> Band { Band { y: Span { low, high }, cells: [open_country] } }

// The patches of structure lie on empty ground, don't overlap, and end level with rooms' corners.
pub fn Ground.new(edges: [Edge], patches: [Rect] = []) -> Ground {
  claim result.is_map_of(edges)
  claim every patch in patches { result.is_structure(patch) }

  // At first each empty cell is a void with a number of its own. Those that touch are joined, and
  // whatever joins number 0 turns out to be the outside. Cells of structure are joined likewise.
  var last_number = 0, joined = UnionFind.new()
  var bands = bands_of(edges, edit last_number)
  from_west = patches.sorted_by(patch => patch.x.low)
  for done, patch in from_west {
    invariant fill_up_to(bands.map(band => band.y), Int.max_value())
    invariant every earlier in 0..done { is_laid(from_west[earlier], bands) }

    lay(patch, edit bands, edit last_number, proof_only(edges))
  }

  for above in 1..bands.size {
    join_touching(bands[above - 1].cells, bands[above].cells, edit joined)
  }

  (voids, structure) = gather(edit bands, edit joined, proof_only(edges))
  ground = Ground { bands, voids, structure }
  prove every patch in patches { ground.is_structure(patch) } by {
    laid_is_structure(patch, ground)
  }

  ground
}

fn bands_of(edges: [Edge], edit last_number: Int) -> List<Band> {
  claim fill_up_to(result.map(band => band.y), Int.max_value())
  claim every band in result { is_true_band(band, edges) }

  var sweep = Sweep(edges, :x)
  var bands: List<Band> = [open_band(Int.min_value(), sweep.position)]
  while sweep.next_band() is some(y) {
    invariant every band in bands { is_true_band(band, edges) }

    bands.push(Band {
      y,
      cells: cells_of(sweep.crossing, edit last_number, proof_only(y), proof_only(edges)),
    })
  }

  bands.push(open_band(sweep.position, Int.max_value()))
  bands
}

fn cells_of(
  crossing: [Edge],
  edit last_number: Int,
  y: ProofOnly<Span>,
  edges: ProofOnly<List<Edge>>,
) -> List<Cell> {
  proved require is_crossing_of(crossing, y, edges)
  claim fill_up_to(result.map(cell => cell.x), Int.max_value())
  claim every cell in result { is_true_cell(cell, y, edges) }

  var cells = List<Cell>(), inside = List<Int>(), west = open_country.x.low
  for turn, edge in crossing {
    invariant fill_up_to(cells.map(cell => cell.x), west)
    invariant every cell in cells { is_true_cell(cell, y, edges) }
    invariant every number, each in crossing {
      if number < turn { each.at <= west }
    }

    invariant every room: Int { inside.has(room) == is_entered(room, crossing, turn) }
    invariant every later, room in inside {
      every earlier in 0..later { inside[earlier] != room }
    }

    if edge.at > west {
      cover: Cover = match inside {
        [] if cells.is_empty() => open_country.cover
        [] => {
          last_number += 1
          :void(last_number)
        }
        [room] => :room(room)
        else => :disputed
      }

      prove every square: Point {
        every room: Int {
          if west <= square.x < edge.at and y.low <= square.y < y.high {
            is_in_room(square, room, edges) == inside.has(room)
          }
        }
      } by {
        entered_rooms_cover(crossing, turn, y, edges, square, room)
      }

      cells.push(Cell { x: Span { low: west, high: edge.at }, cover })
      west = edge.at
    }

    if edge.faces_high {
      inside.retain(room => room != edge.id.room)
    } else {
      inside.push_unique(edge.id.room)
    }
  }

  if not inside.is_empty() { panic("a line across a sound shape leaves it again") }
  prove every square: Point {
    every room: Int {
      if west <= square.x and y.low <= square.y < y.high { not is_in_room(square, room, edges) }
    }
  } by {
    entered_rooms_cover(crossing, crossing.size, y, edges, square, room)
  }

  cells.push(Cell { ..open_country, x: Span { low: west, high: open_country.x.high } })
  cells
}

// Patches are laid from west to east, so that those that touch in a band become one cell.
fn lay(patch: Rect, edit bands: List<Band>, edit last_number: Int, edges: ProofOnly<List<Edge>>) {
  proved require fill_up_to(bands.map(band => band.y), Int.max_value())
  proved require every band in bands { is_true_band(band, edges) }
  claim every band in bands { is_true_band(band, edges) }
  claim keeps_structure(old bands, bands) and is_laid(patch, bands)

  var number = bands.partition_point(band => band.y.high <= patch.y.low)
  while number < bands.size and bands[number].y.low < patch.y.high {
    // The patch is laid in every band so far.
    invariant every done in 0..number {
      if bands[done].y.overlaps(patch.y) { is_filled(patch.x, bands[done].cells) }
    }

    spec before = bands[number]
    fill(patch.x, edit bands[number].cells, edit last_number)
    proof refining_keeps_facts(before, bands[number], edges)
    number += 1
  }
}

fn fill(x: Span, edit cells: List<Cell>, edit last_number: Int) {
  proved require fill_up_to(cells.map(cell => cell.x), Int.max_value())
  claim fill_up_to(cells.map(cell => cell.x), Int.max_value())
  claim refines(old cells, cells) and is_filled(x, cells)

  var index = cells.partition_point(cell => cell.x.low <= x.low) - 1
  if cells[index].cover is not :void(_) or cells[index].x.high < x.high {
    panic("structure stands on empty ground")
  }

  if x.high < cells[index].x.high { divide(edit cells, index, x.high, edit last_number) }
  if cells[index].x.low < x.low {
    divide(edit cells, index, x.low, edit last_number)
    index += 1
  }

  if cells[index - 1].cover is :structure(_) {
    cells[index - 1].x = Span { low: cells[index - 1].x.low, high: x.high }
    _ = cells.remove(index)
  } else {
    last_number += 1
    cells[index].cover = :structure(last_number)
  }
}

// Divides an empty cell in two. Both parts get new numbers, since either may be cut off from the
// outside.
fn divide(edit cells: List<Cell>, index: Int, at: Int, edit last_number: Int) {
  proved require fill_up_to(cells.map(cell => cell.x), Int.max_value())
  claim fill_up_to(cells.map(cell => cell.x), Int.max_value())

  Span { low, high } = cells[index].x
  last_number += 2
  cells[index] = Cell { x: Span { low, high: at }, cover: :void(last_number - 1) }
  cells.insert(index + 1, Cell { x: Span { low: at, high }, cover: :void(last_number) })
}

// Cells that meet only at a corner don't touch.
fn join_touching(below: [Cell], above: [Cell], edit joined: UnionFind) {
  var lower = 0, upper = 0
  while below.get(lower) is some(a) and above.get(upper) is some(b) {
    match (a.cover, b.cover) {
      (:void(first), :void(second)) | (:structure(first), :structure(second)) => {
        if a.x.overlaps(b.x) { _ = joined.union(first, second) }
      }
      else => {}
    }

    if a.x.high <= b.x.high { lower += 1 } else { upper += 1 }
  }
}

// Gathers joined cells into regions, which are numbered as they're met.
type Pieces { number_of_root: Map<Int, Int> = Map(), runs: Runs<(Int, Span)> = Runs.new() }

// Returns the number of the cell's region.
fn Pieces.add(edit self, root: Int, x: Span, y: Span) -> Int {
  number = @number_of_root.get_or_insert(root, @number_of_root.size)
  @runs.add((number, x), y)
  number
}

fn Pieces.regions(self) -> List<Region> {
  var patches = List.filled(@number_of_root.size, List<Rect>())
  for ((number, x), y) in @runs.found { patches[number].push(Rect { x, y }) }
  patches.map(of_piece => Region { patches: of_piece })
}

// Gives each empty cell its final cover. Returns the voids and the pieces of structure, which are
// both numbered from the south.
fn gather(
  edit bands: List<Band>,
  edit joined: UnionFind,
  edges: ProofOnly<List<Edge>>,
) -> (List<Region>, List<Region>) {
  proved require every band in bands { is_true_band(band, edges) }
  claim every band in bands { is_true_band(band, edges) }
  claim keeps_structure(old bands, bands)

  var voids = Pieces {}, structure = Pieces {}
  outside = joined.find(0)
  for edit band in bands {
    invariant every each in bands { is_true_band(each, edges) }
    invariant keeps_structure(old bands, bands)

    spec before = band.cells
    for edit cell in band.cells {
      invariant band.cells.map(each => each.x) == before.map(each => each.x)
      invariant every each in band.cells { is_true_cell(each, band.y, edges) }

      cell.cover = match cell.cover {
        :void(number) if joined.find(number) == outside => :outside
        :void(number) => :void(voids.add(joined.find(number), cell.x, band.y))
        :structure(number) => :structure(structure.add(joined.find(number), cell.x, band.y))
        else => continue
      }
    }
  }

  (voids.regions(), structure.regions())
}

fn Ground.band_at(self, y: Int) -> Int { @bands.partition_point(band => band.y.low <= y) - 1 }

fn Band.cell_at(self, x: Int) -> Cell {
  @cells[@cells.partition_point(cell => cell.x.low <= x) - 1]
}

// What covers the square millimetre to the north-east of this point.
pub fn Ground.cover_at(self, point: Point) -> Cover {
  claim never panics
  claim every edges: List<Edge> {
    if @is_map_of(edges) and max(point.x, point.y) < Int.max_value() {
      is_true_of(result, point, edges)
    }
  }

  @bands[@band_at(point.y)].cell_at(point.x).cover
}

// What covers a strip of ground that no edge divides.
pub fn Ground.cover_of(self, strip: Rect) -> Cover {
  claim every square: Point {
    if strip.has_square(square) { @cover_at(square) == result }
  }

  claim every edges: List<Edge> {
    every square: Point {
      if @is_map_of(edges) and strip.has_square(square) { is_true_of(result, square, edges) }
    }
  }

  band = @bands[@band_at(strip.y.low)]
  cell = band.cell_at(strip.x.low)
  if strip.x.high > cell.x.high or strip.y.high > band.y.high { panic("a strip lies in one cell") }
  cell.cover
}

// A rectangle that has one cover throughout.
pub data Plot { rect: Rect, cover: Cover }

// Divides a rectangle into plots, from south to north and then from west to east.
pub fn Ground.plots_in(self, rect: Rect) -> List<Plot> {
  claim every square: Point {
    if rect.has_square(square) {
      any plot in result {
        plot.rect.has_square(square) and plot.cover == @cover_at(square)
      }
    }
  }

  claim every plot in result {
    corner = Point { x: plot.rect.x.low, y: plot.rect.y.low }
    rect.has_square(corner) and plot.cover == @cover_at(corner)
  }

  var plots = List<Plot>(), south = rect.y.low
  while south < rect.y.high {
    band = @bands[@band_at(south)]
    y = Span { low: south, high: min(band.y.high, rect.y.high) }
    var west = rect.x.low
    while west < rect.x.high {
      invariant every square: Point {
        if rect.has_square(square)
            and (square.y < south or (square.y < y.high and square.x < west)) {
          any plot in plots {
            plot.rect.has_square(square) and plot.cover == @cover_at(square)
          }
        }
      }

      cell = band.cell_at(west)
      x = Span { low: west, high: min(cell.x.high, rect.x.high) }
      plots.push(Plot { rect: Rect { x, y }, cover: cell.cover })
      west = x.high
    }

    south = y.high
  }

  plots
}

// Some square that two rooms claim is within this distance of the point, along both axes.
pub spec fn Ground.is_disputed_within(self, reach: Int, point: Point) -> Bool {
  any square: Point {
    point.x - reach - 1 <= square.x <= point.x + reach
      and point.y - reach - 1 <= square.y <= point.y + reach
      and @cover_at(square) is :disputed
  }
}

pub fn Ground.has_overlap_within(self, reach: Int, point: Point) -> Bool {
  claim result == @is_disputed_within(reach, point)

  nearby = Rect { x: Span.around(point.x, reach + 1), y: Span.around(point.y, reach + 1) }
  @plots_in(nearby).any(plot => plot.cover is :disputed)
}
