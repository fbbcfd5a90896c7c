import ./drawing { Sketch, Slack, box, covers, floor_of, sheet_high, sheet_low }
import ./ground { Ground }
import ./model { Model, remodel }
import ./plan { VoidKind, VoidMarker }
import ./settle { settle }
import ./shape { edges_of }
import ./voids { explain_voids }
import ./walls { build_walls }

// Two offices with a 100 mm partition, and a corridor behind a 300 mm wall to their north.
fn door_at(x: Int, y: Int) -> Text {
  drawn = [box(0, 0, 4000, 3000), box(4100, 0, 7000, 3000), box(0, 3300, 7000, 5000)]
  settled = edges_of(settle(drawn, 150).shapes)
  ground = Ground(settled)
  walls = build_walls(drawn, settled, ground, explain_voids(ground, []))
  placement = place(Point { x, y }, walls, 150)
  if placement is :in_wall(wall) { "{walls[wall].low} {walls[wall].high}" } else { "{placement}" }
}

test "a marker attaches from inside a wall, or from within the tolerance of either face" {
  expect door_at(2000, each(2850, 3000, 3150, 3450)) == "room(0) room(2)"
  expect door_at(2000, each(2849, 3451)) == "no_wall"
}

test "a door may lead outside" { expect door_at(-150, 4000) == "outside room(2)" }

test "near a junction the nearest wall wins, and a tie isn't guessed" {
  expect door_at(4051, 3200) == "room(1) room(2)"
  expect door_at(4050, 2990) == "room(0) room(1)"
  expect door_at(4050, 3200) == "ambiguous"
  expect door_at(4051, 3150) == "ambiguous"  // The partition runs as far as this line.
}

test "a tie is harmless if both walls connect the same spaces" {
  expect door_at(7000, 0) == "room(1) outside"
}

test "a tie beyond the tolerance is no wall, and isn't ambiguous" {
  expect door_at(3850, 2850) == "ambiguous"
  expect door_at(3849, 2849) == "no_wall"
}

// A floor with a door marker at every point, and whose voids are marked as these kinds in turn.
fn marked_everywhere(sketches: [Sketch], kinds: [VoidKind], tolerance: Slack) -> Model {
  var points = List<(Int, Int)>()
  for x in sheet_low..sheet_high {
    for y in sheet_low..sheet_high { points.push((x, y)) }
  }

  shapes = sketches.map(sketch => sketch.shape())
  var floor = floor_of(shapes, points)
  for number, void in remodel(floor_of(shapes), tolerance).voids.first_items(kinds.size) {
    floor.voids.push(VoidMarker { kind: kinds[number], at: void.region.place() })
  }

  remodel(floor, tolerance)
}

// Walks out through the door a square at a time, with a foot on each side of its centre line, until
// either foot enters a room. Every gap on a sheet is under 1 m.
fn walks_across_gap(model: Model, wall: Wall, marker: Point) -> Bool {
  (own, beyond, start, step) = match (wall.low, wall.high) {
    (:room(_), :room(_)) => return false
    (:room(_), _) => (wall.low, wall.high, wall.at, 1)
    else => (wall.high, wall.low, wall.at - 1, -1)
  }

  if beyond is :void(void) and model.voids[void].kind == :shaft { return false }
  door = wall.nearest_to(marker)
  centre = if wall.axis is :x { door.y } else { door.x }
  for pace in 0..sheet_high - sheet_low {
    var entered = List<Int>()
    for foot in [centre - 1, centre] {
      here = wall.axis.point(start + step * pace, foot)
      behind = wall.axis.point(start + step * (pace - 1), foot)
      for room, space in model.spaces {
        if covers(space.shape, here.x, here.y) and not covers(space.shape, behind.x, behind.y) {
          entered.push(room)
        }
      }
    }

    if not entered.is_empty() { return entered.any(room => own != :room(room)) }
  }

  false
}

test "wherever a marker is, its door doesn't lead across a narrow gap to another room" (
  sketches: [Sketch; 5],
  kinds: List<VoidKind>,
  tolerance: Slack,
) {
  model = marked_everywhere(sketches, kinds, tolerance)
  for door in model.doors {
    :in_wall(wall) = door.placement else continue
    expect not walks_across_gap(model, model.walls[wall], door.marker.at)
  }
}
