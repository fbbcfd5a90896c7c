import ./drawing {
  Extent, Sketch, Slack, box, covers, floor_of, office, outline, shared_squares, sheet_high,
  sheet_low,
}
import ./geometry { Rect, Span, ThickestWall }
import ./model { Model, remodel }
import ./plan { VoidKind, VoidMarker }
import ./shape { Shape }
import ./squares { old_building }

// The sides that the marker's door connects, or why it has no door.
fn door_among(
  drawn: [Shape],
  x: Int,
  y: Int,
  tolerance: Tolerance = 150,
  thickest: ThickestWall = 0,
) -> Text {
  model = remodel(floor_of(drawn, [(x, y)]), tolerance, thickest)
  placement = model.doors[0].placement
  :in_wall(wall) = placement else return "{placement}"
  "{model.walls[wall].low} {model.walls[wall].high}"
}

// Two offices with a 100 mm partition, and a corridor behind a 300 mm wall to their north.
fn door_at(x: Int, y: Int) -> Text {
  door_among([office, box(4100, 0, 7000, 3000), box(0, 3300, 7000, 5000)], x, y)
}

test "a marker attaches from inside a wall, or from within the tolerance of either face" {
  expect door_at(2000, each(2850, 3000, 3150, 3450)) == "room(0) room(2)"
  expect door_at(2000, each(2849, 3451)) == "no_wall"
}

test "a door may lead outside" { expect door_at(-150, 4000) == "outside room(2)" }

test "near a junction the nearest wall wins, and a tie isn't guessed" {
  expect door_at(4051, 3200) == "room(1) room(2)"
  expect door_at(4050, 2990) == "room(0) room(1)"
  expect door_at(4050, 3200) == "ambiguous"
  expect door_at(4051, 3150) == "ambiguous"  // The partition runs as far as this line.
}

test "a tie is harmless if both walls connect the same spaces" {
  expect door_at(7000, 0) == "room(1) outside"
}

test "a tie beyond the tolerance is no wall, and isn't ambiguous" {
  expect door_at(3850, 2850) == "ambiguous"
  expect door_at(3849, 2849) == "no_wall"
}

test "a gap is measured between the modelled outlines" {
  // The office's east edge goes 50 mm out, to share a wall with the second room.
  drawn = [office, box(4100, 2000, 8000, 3000)]
  expect door_among(drawn + [box(5049, 0, 8000, 1000)], 4000, 500) == "into_gap"
  expect door_among(drawn + [box(5050, 0, 8000, 1000)], 4000, 500) == "room(0) outside"
}

test "a gap of 1 m or more is narrow if it's at most twice the tolerance" {
  // The room on the far side is drawn twice, so it has no walls.
  drawn = [office, box(5200, 3000, 9000, 6000), box(5200, 3000, 9000, 6000)]
  expect door_among(drawn, 4000, 3000, 600) == "into_gap"
  expect door_among(drawn, 4000, 3000, 599) == "room(0) outside"
}

test "a door may face its own room, even with another room close behind" {
  slotted = outline(
    [(0, 0), (4800, 0), (4800, 3000), (4400, 3000), (4400, 1000), (4000, 1000), (4000, 3000)]
      + [(0, 3000)]
  )
  expect door_among([slotted, box(4800, 0, 8000, 3000)], 4000, 2000) == "room(0) outside"
}

test "a door in its room's inner corner is judged by what's ahead, and not by what's beside it" {
  ell = outline([(0, 0), (8000, 0), (8000, 1000), (4000, 1000), (4000, 3000), (0, 3000)])
  expect door_among([ell], 4000, 1000) == "room(0) outside"
  expect door_among([ell, box(4400, 1000, 8000, 3000)], 4000, 1000) == "into_gap"
}

test "a marker that's left off tries no other wall" {
  drawn = [office, box(4340, 0, 8000, 3000)]
  expect door_among(drawn, each(4000, 4340), 100) == "into_gap"
  expect door_among(drawn, 3900, 0) == "outside room(0)"
}

test "an overlap that was mended keeps its door" {
  expect door_among([office, box(3800, 0, 8000, 3000)], 3900, 1500) == "room(0) room(1)"
}

test "a hall that moves on past an office inside it doesn't get the office's way out" {
  drawn = [office, box(3000, 2000, 4000, 3000), box(4100, 0, 8000, 1500)]
  expect door_among(drawn, 4050, each(2000, 2500)) == "in_overlap"
  expect door_among(drawn, 4050, 1999) == "room(0) outside"
}

test "an overlap is the reason before a gap is, but not before a tie" {
  drawn = [office, box(3000, 0, 8000, 3000), box(0, -3000, 8000, -400)]
  expect door_among(drawn, 4100, 100) == "in_overlap"
  expect door_among(drawn, 4101, 100) == "into_gap"
  expect door_among([office, box(3000, 2000, 8000, 6000)], 4000, 2000) == "ambiguous"
}

test "a thick wall takes a marker from inside it, or from within the tolerance of either face" {
  drawn = [office, box(4450, 0, 8000, 3000)]
  expect door_among(drawn, each(3850, 4000, 4225, 4450, 4600), 1500, thickest: 450)
    == "room(0) room(1)"
  expect door_among(drawn, each(3849, 4601), 1500, thickest: 450) == "no_wall"
}

test "a marker is left off beside a junction, and at a thick wall's end, where two walls tie" {
  drawn = [office, box(4340, 0, 8000, 3000), box(0, 3450, 8000, 5250)]
  expect door_among(drawn, 4170, 3450, thickest: 450) == "into_structure"
  expect door_among(drawn, 4170, each(-1, 0), thickest: 450) == "ambiguous"
}

test "an overlap is the reason before structure is, and structure before a gap" {
  // The last 400 mm of the gap are too short for a thick wall, and so are a junction.
  stepped = outline([(4400, 0), (8000, 0), (8000, 3000), (4450, 3000), (4450, 2600), (4400, 2600)])
  drawn = [office, stepped, box(0, 3000, 8000, 5000)]
  expect door_among(drawn, 3900, 2800) == "into_gap"
  expect door_among(drawn, 3900, 2800, thickest: 450) == "into_structure"
  expect door_among(drawn + [box(3700, 2700, 3800, 2900)], 3900, 2800, thickest: 450)
    == "in_overlap"
}

test "a door that faces a thick wall's end is judged by the first room ahead" {
  drawn = [office, box(4400, 0, 8000, 3000), box(0, 3600, 8000, 6000)]
  expect door_among(drawn, 4000, 3600, thickest: 450) == "into_gap"
  expect door_among(drawn, 4200, 3600, thickest: 450) == "outside room(2)"
}

fn every_point() -> List<(Int, Int)> {
  var points = List<(Int, Int)>()
  for x in sheet_low..sheet_high {
    for y in sheet_low..sheet_high { points.push((x, y)) }
  }

  points
}

// A floor with a door marker at every point, and whose voids are marked as these kinds in turn.
fn marked_everywhere(sketches: [Sketch], kinds: [VoidKind], tolerance: Slack) -> Model {
  shapes = sketches.map(sketch => sketch.shape())
  var floor = floor_of(shapes, every_point())
  for number, void in remodel(floor_of(shapes), tolerance).voids.first_items(kinds.size) {
    floor.voids.push(VoidMarker { kind: kinds[number], at: void.region.place() })
  }

  remodel(floor, tolerance)
}

// Where the marker's door lies along its wall. This checks `Wall.nearest_along`, so can't call it.
fn door_centre(wall: Wall, marker: Point) -> Int {
  along = if wall.axis is :x { marker.y } else { marker.x }
  along.clamp(wall.span.low, wall.span.high)
}

// Walks out through the door a square at a time, with a foot on each side of its centre line, until
// either foot enters a room. Every gap on a sheet is under 1 m.
fn walks_across_gap(model: Model, wall: Wall, marker: Point) -> Bool {
  (own, beyond, start, step) = match (wall.low, wall.high) {
    (:room(_), :room(_)) => return false
    (:room(_), _) => (wall.low, wall.high, wall.at, 1)
    else => (wall.high, wall.low, wall.at - 1, -1)
  }

  if beyond is :void(void) and model.voids[void].kind == :shaft { return false }
  centre = door_centre(wall, marker)
  for pace in 0..sheet_high - sheet_low {
    var entered = List<Int>()
    for foot in [centre - 1, centre] {
      here = wall.axis.point(start + step * pace, foot)
      behind = wall.axis.point(start + step * (pace - 1), foot)
      for room, space in model.spaces {
        if covers(space.shape, here.x, here.y) and not covers(space.shape, behind.x, behind.y) {
          entered.push(room)
        }
      }
    }

    if not entered.is_empty() { return entered.any(room => own != :room(room)) }
  }

  false
}

// Whether a room of this wall still overlaps another that was drawn up to its face, at the door.
fn is_drawn_twice(model: Model, wall: Wall, marker: Point) -> Bool {
  centre = door_centre(wall, marker)
  any face in wall.edges {
    (inner, outer) = if face.faces_high { (face.at - 1, face.at) } else { (face.at, face.at - 1) }
    face.span.low <= centre <= face.span.high and any room, space in model.spaces {
      ends_here = [centre - 1, centre].any(foot => {
        (behind, ahead) = (wall.axis.point(inner, foot), wall.axis.point(outer, foot))
        covers(space.room.shape, behind.x, behind.y)
          and not covers(space.room.shape, ahead.x, ahead.y)
      })

      room != face.id.room
        and ends_here
        and shared_squares(space.shape, model.spaces[face.id.room].shape) > 0
    }
  }
}

test "neither of two overlapping rooms gets a door through a face that both were drawn up to" (
  sketches: [Sketch; 4],
  size: Extent,
  tolerance: Slack,
) {
  // One room is given twice, and another has a square in two of its corners, which may stick out.
  shapes = sketches.map(sketch => sketch.shape())
  Rect { x, y } = shapes[1].bounds()
  extra = [
    shapes[0],
    box(x.low, y.low, x.low + size, y.low + size),
    box(x.high - size, y.high - size, x.high, y.high),
  ]

  model = remodel(floor_of(shapes + extra, every_point()), tolerance)
  for Door { marker, placement } in model.doors {
    if placement is :in_wall(wall) {
      expect not is_drawn_twice(model, model.walls[wall], marker.at)
    }
  }
}

// Whether two rooms cover a square that's at least as near to the marker as this wall is.
fn is_by_overlap(model: Model, wall: Wall, marker: Point) -> Bool {
  reach = wall.body().distance_to(marker)
  any x in marker.x - reach - 1..=marker.x + reach {
    any y in marker.y - reach - 1..=marker.y + reach {
      model.spaces.count(space => covers(space.shape, x, y)) >= 2
    }
  }
}

// `solid` has the squares of structure.
fn is_beside_structure(wall: Wall, solid: Set<(Int, Int)>) -> Bool {
  faces = wall.faces else Span { low: wall.at, high: wall.at }
  beside = [faces.low - 1, faces.high].map(at => wall.axis.point(at, wall.span.low))
  beside.any(square => solid.has((square.x, square.y)))
}

// Each marker that has a wall is left off for the first reason that the squares show, if any.
fn expect_placements(model: Model, solid: Set<(Int, Int)> = Set()) {
  for Door { marker, placement } in model.doors {
    if placement is :no_wall | :ambiguous { continue }
    number = model.walls.find_min_by(each => each.body().distance_to(marker.at))
      else panic("a wall is near")
    wall = model.walls[number]
    if is_by_overlap(model, wall, marker.at) or is_drawn_twice(model, wall, marker.at) {
      expect placement is :in_overlap
    } else if is_beside_structure(wall, solid) {
      expect placement is :into_structure
    } else if walks_across_gap(model, wall, marker.at) {
      expect placement is :into_gap
    } else {
      expect placement == :in_wall(number)
    }
  }
}

test "a marker anywhere near a wall is left off just for an overlap, or else for a narrow gap" (
  sketches: [Sketch; 5],
  kinds: List<VoidKind>,
  tolerance: Slack,
) {
  expect_placements(marked_everywhere(sketches, kinds, tolerance))
}

test "wherever its marker is, no door opens into a thick wall or a junction" (
  seed: u64,
  sketches: [Sketch; 2],
) {
  var trial = old_building(seed, sketches)
  trial.floor.doors = floor_of([], every_point()).doors
  expect_placements(remodel(trial.floor, trial.tolerance, trial.thickest), trial.structure())
}
