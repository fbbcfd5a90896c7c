// Finds the ground that two rooms both claim.
import ./geometry { Rect, Region, Span, Tolerance, widest_closable_gap }
import ./shape { Shape }
import ./sweep { Runs, Sweep }

// The keys are positions of rooms, with the earlier one first.
pub type Overlaps = Map<(Int, Int), Region>

// Each two rooms that overlap and can't be parted, with the earlier one first.
pub type Inseparable = Set<(Int, Int)>

pub fn in_order(room: Int, other: Int) -> (Int, Int) { (min(room, other), max(room, other)) }

fn common_ground(first: Shape, second: Shape) -> Region? {
  var runs = Runs<Span>.new()
  var sweep = Sweep(first.edges(0) + second.edges(1), :x)
  while sweep.next_band() is some(band) {
    var depth = 0
    for turn, edge in sweep.crossing {
      if depth == 2 {
        runs.add(Span { low: sweep.crossing[turn - 1].at, high: edge.at }, band)
      }

      depth += if edge.faces_high { -1 } else { 1 }
    }
  }

  if runs.found.is_empty() { return none }
  Region { patches: runs.found.map(((x, y)) => Rect { x, y }) }
}

pub fn region_of(shape: Shape) -> Region {
  common_ground(shape, shape) else panic("a sound shape covers some ground")
}

pub fn find_overlaps(shapes: [Shape]) -> Overlaps {
  bounds = shapes.map(shape => shape.bounds())
  from_west = List.filled_by(shapes.size, room => room).sorted_by(room => bounds[room].x.low)
  var overlaps: Overlaps = Map()
  for rank, room in from_west {
    for other in from_west[rank + 1..] {
      if bounds[other].x.low >= bounds[room].x.high { break }
      if not bounds[room].y.overlaps(bounds[other].y) { continue }
      region = common_ground(shapes[room], shapes[other]) else continue
      overlaps[in_order(room, other)] = region
    }
  }

  overlaps
}

// Their overlap is too deep to mend, or one of them is wholly inside the other.
pub fn inseparable_rooms(shapes: [Shape], overlaps: Overlaps, tolerance: Tolerance) -> Inseparable {
  var found: Inseparable = Set()
  for rooms, region in overlaps {
    is_deep = region.breadth() > widest_closable_gap(tolerance)
    is_whole_room = region.area() == min(shapes[rooms.0].area(), shapes[rooms.1].area())
    if is_deep or is_whole_room { found.add(rooms) }
  }

  found
}
