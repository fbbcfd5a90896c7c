// Rectangular rooms at staggered crossings, and a slow search for which of their walls could close.
import random

// A room's west, south, east and north.
pub type Sides = [Int; 4]

// The east of `low` and the west of `high` if the axis is 0, and their north and south if it's 1.
pub data Facing { low: Int, high: Int, axis: Int }

pub fn Facing.gap(self, rooms: [Sides]) -> Int { rooms[@high][@axis] - rooms[@low][@axis + 2] }

pub fn Facing.length(self, rooms: [Sides]) -> Int {
  (low, high) = (rooms[@low], rooms[@high])
  min(low[3 - @axis], high[3 - @axis]) - max(low[1 - @axis], high[1 - @axis])
}

// Two rooms are apart if any of these has a gap of 0 or more.
fn ways_apart(rooms: Int) -> List<List<Facing>> {
  var ways = List<List<Facing>>()
  for high in 0..rooms {
    for low in 0..high {
      ways.push([0, 1].flat_map(axis => [
        Facing { low, high, axis },
        Facing { low: high, high: low, axis },
      ]))
    }
  }

  ways
}

// Two rows of rooms that don't overlap, in any order. Each wall has its own thickness and offset.
pub fn staggered(columns: Int, edit rng: random.Rng) -> List<Sides> {
  (thinnest, spread) = ([0, 150][rng.below(2)], [150, 300, 600][rng.below(3)])
  loop {
    var rooms: List<Sides> = List.filled_by(2 * columns, n => {
      (x, y) = (n / 2 * 3000, n % 2 * 3000)
      [x - rng.below(900), y - rng.below(900), x + 3000 + rng.below(900), y + 3000 + rng.below(900)]
    })

    for n in 0..rooms.size {
      for (axis, next, bay) in [(0, n + 2, n / 2), (1, n + 1, n % 2)] {
        if bay + 1 == [columns, 2][axis] { continue }
        thickness = rng.between(thinnest, 300)
        rooms[n][axis + 2] = (bay + 1) * 3000 + rng.between(-spread, spread) - thickness / 2
        rooms[next][axis] = rooms[n][axis + 2] + thickness
      }
    }

    rng.shuffle(edit rooms)
    if ways_apart(rooms.size).all(ways => ways.any(way => way.gap(rooms) >= 0)) { return rooms }
  }
}

// Those that a tolerance of 150 could close, each by itself.
pub fn walls_among(rooms: [Sides]) -> List<Facing> {
  ways_apart(rooms.size)
    .flatten()
    .filter(wall => 0 <= wall.gap(rooms) <= 300 and wall.length(rooms) > 0)
}

// Whether any moves of up to 150 close all these walls, and leave no overlap.
pub fn can_all_close(walls: [Facing], drawn: [Sides]) -> Bool { search(walls, [], drawn) }

// Starts every edge as low as it may go, and raises it only as far as it must. Where two rooms then
// overlap, it tries each way to keep them apart.
fn search(walls: [Facing], apart: [Facing], drawn: [Sides]) -> Bool {
  var rooms: List<Sides> = drawn.map(at => [at[0] - 150, at[1] - 150, at[2] - 150, at[3] - 150])
  loop {
    unmet = walls.first_where(wall => wall.gap(rooms) != 0)
      else apart.first_where(way => way.gap(rooms) < 0)
    Facing { low, high, axis } = unmet else break
    line = max(rooms[low][axis + 2], rooms[high][axis])
    if line > min(drawn[low][axis + 2], drawn[high][axis]) + 150 { return false }
    rooms[low][axis + 2] = line
    rooms[high][axis] = line
  }

  choices = ways_apart(rooms.size)
  overlap = choices.first_where(ways => ways.all(way => way.gap(rooms) < 0)) else return true
  overlap.any(way => search(walls, apart + [way], drawn))
}
