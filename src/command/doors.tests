// Which markers the command makes into doors.
import server/scenarios
import ./plans { box_json, floor_json, room_a, room_json }
import ./running { summary_of, with_tool }

test "a door on the face of a wall that's too thick doesn't become an exit" with scenarios {
  rooms = [room_a, box_json("B", 4340, 0, 8000, 3000)]
  with_tool(() => {
    expect summary_of(floor_json(rooms, ["4000, 1500", "8000, 1500", "4170, 500"])) == [
      "Floor G: 2 rooms, 8 walls, 1 door, 4 findings",
      "  ! a gap of 340 mm is left open between rooms A and B near (4170, 1500)",
      "  ! room A has no door",
      "  ! door D1 at (4000, 1500) isn't attached: it would lead into a gap between rooms",
      "  ! door D3 at (4170, 500) isn't attached: no wall is within 150 mm",
    ]
  })
}

test "a door is left off if it meets a room's corner under 1 m away" with scenarios {
  rooms = [room_a, box_json("B", 4999, 0, 7999, 2000), box_json("C", -4000, 0, -1000, 3000)]
  with_tool(() => {
    expect summary_of(floor_json(rooms, ["4000, 2000", "4000, 2001", "0, 1500"])) == [
      "Floor G: 3 rooms, 12 walls, 2 doors, 4 findings",
      "  ! a gap of 999 mm is left open between rooms A and B near (4499, 1000)",
      "  ! room B has no door",
      "  ! room C has no door",
      "  ! door D1 at (4000, 2000) isn't attached: it would lead into a gap between rooms",
    ]
  })
}

test "a narrow void between two rooms has a door only if it's a shaft" with scenarios {
  recess = "[4000, 2000], [4600, 2000], [4600, 1000], [4000, 1000]"
  rooms = [room_a, room_json("B", "[4000, 0], [8000, 0], [8000, 3000], [4000, 3000], {recess}")]
  doors = ["4000, 1500", "4000, 500"]
  stray = "  ! door D1 at (4000, 1500) isn't attached: it would lead into a gap between rooms"
  with_tool(() => {
    expect summary_of(floor_json(rooms, doors)) == [
      "Floor G: 2 rooms, 12 walls, 1 door, 2 findings",
      "  ! void V1, of 0.60 m² near (4300, 1500), is unexplained",
      stray,
    ]
    expect summary_of(floor_json(rooms, doors, `{"kind": "structure", "at": [4300, 1500]}`))
      == ["Floor G: 2 rooms, 12 walls, 1 door, 1 finding", stray]
    expect summary_of(floor_json(rooms, doors, `{"kind": "shaft", "at": [4300, 1500]}`))
      == ["Floor G: 2 rooms, 12 walls, 2 doors, 0 findings"]
  })
}

test "two markers at one point are both doors" with scenarios {
  with_tool(() => {
    expect summary_of(floor_json([room_a], ["0, 1500", "0, 1500"]))
      == ["Floor G: 1 room, 4 walls, 2 doors, 0 findings"]
  })
}
