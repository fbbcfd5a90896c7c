import ./drawing { box }
import ./ground { Ground }
import ./settle { settle }
import ./shape { edges_of }
import ./voids { explain_voids }
import ./walls { build_walls }

// Two offices with a 100 mm partition, and a corridor behind a 300 mm wall to their north.
fn door_at(x: Int, y: Int) -> Text {
  drawn = [box(0, 0, 4000, 3000), box(4100, 0, 7000, 3000), box(0, 3300, 7000, 5000)]
  settled = edges_of(settle(drawn, 150).shapes)
  ground = Ground(settled)
  walls = build_walls(drawn, settled, ground, explain_voids(ground, []))
  placement = place(Point { x, y }, walls, 150)
  if placement is :in_wall(wall) { "{walls[wall].low} {walls[wall].high}" } else { "{placement}" }
}

test "a marker attaches from inside a wall, or from within the tolerance of either face" {
  expect door_at(2000, each(2850, 3000, 3150, 3450)) == "room(0) room(2)"
  expect door_at(2000, each(2849, 3451)) == "no_wall"
}

test "a door may lead outside" { expect door_at(-150, 4000) == "outside room(2)" }

test "near a junction the nearest wall wins, and a tie isn't guessed" {
  expect door_at(4051, 3200) == "room(1) room(2)"
  expect door_at(4050, 2990) == "room(0) room(1)"
  expect door_at(4050, 3200) == "ambiguous"
  expect door_at(4051, 3150) == "ambiguous"  // The partition runs as far as this line.
}

test "a tie is harmless if both walls connect the same spaces" {
  expect door_at(7000, 0) == "room(1) outside"
}

test "a tie beyond the tolerance is no wall, and isn't ambiguous" {
  expect door_at(3850, 2850) == "ambiguous"
  expect door_at(3849, 2849) == "no_wall"
}
