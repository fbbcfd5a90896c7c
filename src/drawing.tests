// Helpers that draw rooms for the tests.
import random
import ./geometry { Axis, Point, Rect }
import ./ground { Cover }
import ./plan { CommonRooms, DoorMarker, Floor, Room }
import ./ring { Ring }
import ./shape { Shape }

pub fn box(west: Int, south: Int, east: Int, north: Int) -> Shape {
  Shape(Ring { lines: [west, south, east, north] })
}

pub const office = box(0, 0, 4000, 3000)

pub fn outline(corners: [(Int, Int)]) -> Shape {
  Shape(Ring.through(corners.map(((x, y)) => Point { x, y })))
}

pub fn with_holes(outer: Shape, holes: [Shape]) -> Shape {
  Shape(outer.rings[0], holes.map(hole => hole.rings[0]))
}

// A generated room, on a floor so small that rooms often touch, overlap and enclose ground, and a
// test can look at every square millimetre.
pub data Sketch { x: Offset, y: Offset, width: Extent, depth: Extent, form: Form }

pub type Offset = Int where 0 <= it <= 16
pub type Extent = Int where 1 <= it <= 8
pub type Form = plain | ell(Extent, Extent) | cup(Extent) | frame

// A tolerance that suits sketches.
pub type Slack = Int where 0 <= it <= 3

// Every sketch lies between these coordinates, with room for its edges to move.
pub const sheet_low = -6
pub const sheet_high = 38

pub fn Sketch.shape(self) -> Shape {
  (x, y, east, north) = (@x, @y, @x + @width, @y + @depth)
  match @form {
    :plain => box(x, y, east, north)
    :ell(arm, leg) => outline([
      (x, y),
      (east + arm, y),
      (east + arm, north),
      (east, north),
      (east, north + leg),
      (x, north + leg),
    ])
    :cup(rim) => outline([
      (x - 1, y - 1),
      (east + rim, y - 1),
      (east + rim, north),
      (east, north),
      (east, y),
      (x, y),
      (x, north),
      (x - 1, north),
    ])
    :frame => with_holes(box(x - 2, y - 2, east + 2, north + 2), [box(x, y, east, north)])
  }
}

// Whether a shape covers the square millimetre to the north-east of (x, y). It counts the edges to
// the west, and shares nothing with the sweep.
pub fn covers(shape: Shape, x: Int, y: Int) -> Bool {
  var crossed = 0
  for ring in shape.rings {
    for index in 0..ring.lines.size by 2 {
      start = ring.lines[(index + ring.lines.size - 1) % ring.lines.size]
      if ring.lines[index] <= x and (start <= y) != (ring.lines[index + 1] <= y) { crossed += 1 }
    }
  }

  crossed % 2 == 1
}

pub fn squares_of(rects: [Rect]) -> Set<(Int, Int)> {
  var squares = Set<(Int, Int)>()
  for Rect { x, y } in rects {
    for east in x.low..x.high {
      for north in y.low..y.high { squares.add((east, north)) }
    }
  }

  squares
}

pub fn shared_squares(first: Shape, second: Shape) -> Int {
  var squares = 0
  for x in sheet_low..sheet_high {
    for y in sheet_low..sheet_high {
      if covers(first, x, y) and covers(second, x, y) { squares += 1 }
    }
  }

  squares
}

// Covers the sheet a square at a time, by flooding each empty part in turn. `solid` has the squares
// of structure.
pub fn flooded(shapes: [Shape], solid: Set<(Int, Int)> = Set()) -> Map<(Int, Int), Cover> {
  var sheet = Map<(Int, Int), Cover>(), empty = List<(Int, Int)>()
  for y in sheet_low..sheet_high {
    for x in sheet_low..sheet_high {
      for room, shape in shapes {
        if covers(shape, x, y) {
          sheet[(x, y)] = if sheet.has((x, y)) { :disputed } else { :room(room) }
        }
      }

      if not sheet.has((x, y)) { empty.push((x, y)) }
    }
  }

  var floods = 0, pieces = 0
  for start in empty {
    if sheet.has(start) { continue }
    var cover: Cover = if floods == 0 { :outside } else { :void(floods - 1) }
    if solid.has(start) { cover = :structure(pieces) }
    var front: List<(Int, Int)> = [start]
    while front.pop() is some((x, y)) {
      if sheet.has((x, y)) or min(x, y) < sheet_low or max(x, y) >= sheet_high { continue }
      if solid.has((x, y)) != solid.has(start) { continue }
      sheet[(x, y)] = cover
      front.extend([(x - 1, y), (x + 1, y), (x, y - 1), (x, y + 1)])
    }

    if solid.has(start) { pieces += 1 } else { floods += 1 }
  }

  sheet
}

// The true layout of a storey, as boxes that run to the centres of its walls. Junctions lie on a
// grid of 1200 mm, so walls either cross exactly or are clearly staggered.
pub fn true_layout(edit rng: random.Rng) -> List<[Int; 4]> {
  var boxes: List<[Int; 4]> = [[0, 0, 8 * 1200, 8 * 1200]]
  for _ in 0..40 {
    (room, axis) = (rng.below(boxes.size), rng.below(2))
    bays = (boxes[room][axis + 2] - boxes[room][axis]) / 1200
    if bays < 2 { continue }
    var rest = boxes[room]
    rest[axis] += rng.between(1, bays - 1) * 1200
    boxes[room][axis + 2] = rest[axis]
    boxes.push(rest)
  }

  boxes
}

// Draws each room by itself, with each edge somewhere from `least` to `most` inside its true line.
pub fn survey(layout: [[Int; 4]], least: Int, most: Int, edit rng: random.Rng) -> List<Shape> {
  layout.map(lines => {
    insets = List.filled_by(4, _ => rng.between(least, most))
    box(lines[0] + insets[0], lines[1] + insets[1], lines[2] - insets[2], lines[3] - insets[3])
  })
}

// How far the second box is to the east or the north of the first. It's none if they overlap.
pub fn gap_between(first: Shape, second: Shape, axis: Axis) -> Int? {
  (low, high) = (first.bounds(), second.bounds())
  gap = if axis is :x { high.x.low - low.x.high } else { high.y.low - low.y.high }
  if gap >= 0 { gap } else { none }
}

// Cuts notches for columns out of about half of these boxes' corners. Some are shallow enough for a
// tolerance of 150 to close, and some aren't.
pub fn with_notches(boxes: [Shape], edit rng: random.Rng) -> List<Shape> {
  boxes.map(room => {
    Rect { x, y } = room.bounds()
    outline(
      corner_path(x.low, y.low, 1, 1, edit rng)
        + corner_path(x.high, y.low, -1, 1, edit rng).reversed()
        + corner_path(x.high, y.high, -1, -1, edit rng)
        + corner_path(x.low, y.high, 1, -1, edit rng).reversed()
    )
  })
}

// The way round one corner, from its north-south edge to its east-west one. `east` and `north` are
// 1 or -1, and point into the room.
fn corner_path(x: Int, y: Int, east: Int, north: Int, edit rng: random.Rng) -> List<(Int, Int)> {
  if rng.below(2) == 0 { return [(x, y)] }
  (inner_x, inner_y) = (x + east * rng.between(10, 300), y + north * rng.between(10, 300))
  [(x, inner_y), (inner_x, inner_y), (inner_x, y)]
}

// Picks about a third of this many rooms.
pub fn pick_common(rooms: Int, edit rng: random.Rng) -> CommonRooms {
  Set.of(List.filled_by(rooms, room => room).filter(_ => rng.below(3) == 0))
}

// The rooms are called R0, R1 and so on, and the door markers D0, D1 and so on.
pub fn floor_of(shapes: [Shape], doors: [(Int, Int)] = []) -> Floor {
  Floor {
    id: "G",
    rooms: List.filled_by(shapes.size, n => Room { id: "R{n}", shape: shapes[n] }),
    doors: List.filled_by(doors.size, n => DoorMarker {
      id: "D{n}",
      at: Point { x: doors[n].0, y: doors[n].1 },
    }),
  }
}
