// Says what's at each place on a floor, and finds the voids: empty ground that rooms enclose.
import graph { UnionFind }
import ./geometry { Point, Rect, Region, Span }
import ./sweep { Edge, Runs, Sweep }

// Rooms and voids are named by position. Ground is disputed if more than one room covers it.
pub type Cover = room(Int) | void(Int) | outside | disputed

pub type Ground { bands: List<Band>, pub readonly voids: List<Region> }

// A band's cells run from west to east without a break.
data Band { y: Span, cells: List<Cell> }
data Cell { x: Span, cover: Cover }

const open_country = Cell {
  x: Span { low: Int.min_value(), high: Int.max_value() },
  cover: :void(0),
}

pub fn Ground.new(edges: [Edge]) -> Ground {
  // At first each empty cell is a void with a number of its own. Those that touch are joined, and
  // whatever joins number 0 turns out to be the outside.
  var bands = List<Band>(), joined = UnionFind.new(), last_number = 0
  var below: List<Cell> = [open_country]
  var sweep = Sweep(edges, :x)
  while sweep.next_band() is some(y) {
    cells = cells_of(sweep.crossing, edit last_number)
    join_touching(below, cells, edit joined)
    below = cells
    bands.push(Band { y, cells })
  }

  join_touching(below, [open_country], edit joined)
  voids = gather_voids(edit bands, edit joined)
  Ground { bands, voids }
}

fn cells_of(crossing: [Edge], edit last_number: Int) -> List<Cell> {
  var cells = List<Cell>(), inside = List<Int>(), west = open_country.x.low
  for edge in crossing {
    if edge.at > west {
      cover: Cover = match inside {
        [] if cells.is_empty() => open_country.cover
        [] => {
          last_number += 1
          :void(last_number)
        }
        [room] => :room(room)
        else => :disputed
      }

      cells.push(Cell { x: Span { low: west, high: edge.at }, cover })
      west = edge.at
    }

    if edge.faces_high {
      inside.retain(room => room != edge.id.room)
    } else {
      inside.push(edge.id.room)
    }
  }

  cells.push(Cell { ..open_country, x: Span { low: west, high: open_country.x.high } })
  cells
}

// Cells that meet only at a corner don't touch.
fn join_touching(below: [Cell], above: [Cell], edit joined: UnionFind) {
  var lower = 0, upper = 0
  while below.get(lower) is some(a) and above.get(upper) is some(b) {
    if a.cover is :void(first) and b.cover is :void(second) and a.x.overlaps(b.x) {
      _ = joined.union(first, second)
    }

    if a.x.high <= b.x.high { lower += 1 } else { upper += 1 }
  }
}

// Gives each empty cell its final cover. Voids are numbered from the south.
fn gather_voids(edit bands: List<Band>, edit joined: UnionFind) -> List<Region> {
  var void_of_root = Map<Int, Int>(), runs = Runs<(Int, Span)>.new()
  outside = joined.find(0)
  for edit band in bands {
    for edit cell in band.cells {
      :void(number) = cell.cover else continue
      root = joined.find(number)
      if root == outside {
        cell.cover = :outside
      } else {
        void = void_of_root.get_or_insert(root, void_of_root.size)
        cell.cover = :void(void)
        runs.add((void, cell.x), band.y)
      }
    }
  }

  var patches = List.filled(void_of_root.size, List<Rect>())
  for ((void, x), y) in runs.found { patches[void].push(Rect { x, y }) }
  patches.map(of_void => Region { patches: of_void })
}

// What covers the square millimetre to the north-east of this point.
pub fn Ground.cover_at(self, point: Point) -> Cover {
  band = @bands.get(@bands.partition_point(each => each.y.high <= point.y)) else return :outside
  if point.y < band.y.low { return :outside }
  band.cells[band.cells.partition_point(cell => cell.x.high <= point.x)].cover
}
