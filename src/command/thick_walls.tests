// What the command finds with --thickest-wall.
import server/scenarios
import ./plans { box_json, floor_json, revenue_office, room_a, room_json, with_fields }
import ./running { summary_of, with_tool }

test "a wall is thick up to --thickest-wall, and keeps its doors" with scenarios {
  thick = floor_json([room_a, box_json("B", 4340, 0, 8000, 3000)], ["4000, 1500", "4170, 500"])
  thicker = floor_json([room_a, box_json("B", 4341, 0, 8000, 3000)], ["4000, 1500", "8000, 1500"])
  thin = floor_json([room_a, box_json("B", 4300, 0, 8000, 3000)], ["4000, 1500"])
  with_tool(() => {
    expect summary_of(thick, thickest: 340) == [
      "Floor G: 2 rooms, 9 walls, 2 doors, 0 findings",
      "  1 thick wall, in 1.02 m² of structure",
    ]
    expect summary_of(thicker, thickest: 340) == [
      "Floor G: 2 rooms, 8 walls, 1 door, 3 findings",
      "  ! a gap of 341 mm is left open between rooms A and B near (4170, 1500)",
      "  ! room A has no door",
      "  ! door D1 at (4000, 1500) isn't attached: it would lead into a gap between rooms",
    ]
    expect summary_of(thin, thickest: 340) == ["Floor G: 2 rooms, 7 walls, 1 door, 0 findings"]
  })
}

test "three thick walls meet at a junction, which takes no door" with scenarios {
  rooms = [room_a, box_json("B", 4340, 0, 8000, 3000), box_json("C", 0, 3450, 8000, 5250)]
  doors = ["2000, 3225", "6000, 3450", "4170, 3450", "4170, 0", "0, 4000"]
  with_tool(() => {
    expect summary_of(floor_json(rooms, doors), thickest: 500) == [
      "Floor G: 3 rooms, 14 walls, 3 doors, 2 findings",
      "  3 thick walls, in 4.62 m² of structure",
      "  ! door D3 at (4170, 3450) isn't attached: it would lead into a thick wall",
      "  ! door D4 at (4170, 0) isn't attached: it's equally near to different walls",
    ]
  })
}

test "a thick wall runs as far as the line of a thin one" with scenarios {
  rooms = [
    revenue_office,
    with_fields(box_json("B", 4450, 0, 8000, 3000), `"department": "Health"`),
    box_json("C", 0, 3100, 8000, 5000),
  ]

  with_tool(() => {
    expect summary_of(floor_json(rooms, ["2000, 3050", "4450, 1500"]), thickest: 500) == [
      "Floor G: 3 rooms, 12 walls, 2 doors, 0 findings",
      "  1 thick wall, in 1.3725 m² of structure",
    ]
  })
}

test "a stretch that's no longer than it's wide stays a gap" with scenarios {
  doors = ["0, 1500", "8000, 4000"]
  square = floor_json([room_a, box_json("B", 4400, 2600, 8000, 6000)], doors)
  longer = floor_json([room_a, box_json("B", 4400, 2599, 8000, 6000)], doors)
  with_tool(() => {
    expect summary_of(square, thickest: 500) == [
      "Floor G: 2 rooms, 8 walls, 2 doors, 1 finding",
      "  ! a gap of 400 mm is left open between rooms A and B near (4200, 2800)",
    ]
    expect summary_of(longer, thickest: 500) == [
      "Floor G: 2 rooms, 11 walls, 2 doors, 0 findings",
      "  1 thick wall, in 0.1604 m² of structure",
    ]
  })
}

test "a recess is a thick wall, unless it's marked as a shaft" with scenarios {
  recess = "[4000, 2000], [4600, 2000], [4600, 1000], [4000, 1000]"
  rooms = [room_a, room_json("B", "[4000, 0], [8000, 0], [8000, 3000], [4000, 3000], {recess}")]
  pier = floor_json(rooms, ["4000, 1500"], `{"kind": "structure", "at": [4300, 1500]}`)
  with_tool(() => {
    expect summary_of(pier, thickest: 600) == [
      "Floor G: 2 rooms, 11 walls, 1 door, 0 findings",
      "  1 thick wall, in 0.60 m² of structure",
    ]
    expect summary_of(pier.replace("structure", "shaft"), thickest: 600)
      == ["Floor G: 2 rooms, 12 walls, 1 door, 1 finding", "  ! room B has no door"]
  })
}

test "a missing room among thick walls is an unexplained void" with scenarios {
  rooms = [
    box_json("S", 0, 0, 9000, 3000),
    box_json("W", 0, 3400, 3000, 6400),
    box_json("E", 6000, 3400, 9000, 6400),
    box_json("N", 0, 6800, 9000, 9800),
  ]

  with_tool(() => {
    expect summary_of(floor_json(rooms, ["1500, 3200", "7500, 6600"]), thickest: 400) == [
      "Floor G: 4 rooms, 24 walls, 2 doors, 1 finding",
      "  4 thick walls, in 4.80 m² of structure",
      "  ! void V1, of 11.40 m² near (4500, 4900), is unexplained",
    ]
  })
}

test "a crossing of thick walls is structure, unless it's marked as a shaft" with scenarios {
  rooms = [
    room_a,
    box_json("B", 4400, 0, 8400, 3000),
    box_json("C", 0, 3400, 4000, 6400),
    box_json("D", 4400, 3400, 8400, 6400),
  ]

  doors = ["4200, 1500", "4200, 5000"]
  shaft = `{"kind": "shaft", "at": [4200, 3200]}`
  with_tool(() => {
    expect summary_of(floor_json(rooms, doors), thickest: 400) == [
      "Floor G: 4 rooms, 16 walls, 2 doors, 0 findings",
      "  4 thick walls, in 5.76 m² of structure",
    ]
    expect summary_of(floor_json(rooms, doors, shaft), thickest: 400) == [
      "Floor G: 4 rooms, 20 walls, 2 doors, 0 findings",
      "  4 thick walls, in 5.60 m² of structure",
    ]
  })
}
