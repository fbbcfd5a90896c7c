// These tests run the real main on a simulated machine.
import json
import server/scenarios {
  CommandResult, check_all_or_nothing, check_concurrent, read_file, read_file_bytes, run_command,
}
import ./command/plans {
  as_common, box_json, floor_json, plan_json, revenue_office, room_a, room_json, two_rooms,
  with_fields,
}
import ./command/running { expect_report, summary_of, with_tool }

const two_rooms_report: Str = embed "../test/two-rooms.report.txt"
const two_rooms_model: Str = embed "../test/two-rooms.model.json"

test "the plan comes from a file or from standard input" with scenarios {
  with_tool(() => {
    expect run_command("plan.json") == CommandResult { stdout: two_rooms_report }
    expect run_command("-", input: two_rooms) == CommandResult { stdout: two_rooms_report }
  })
}

test "a plan that can't be read exits with 2" with scenarios {
  with_tool(() => {
    expect run_command("x")
      == CommandResult { exit_code: 2, stderr: "remodel: \"x\": no such file or folder\n" }
    expect run_command("-", input: [0xff])
      == CommandResult { exit_code: 2, stderr: "remodel: the plan isn't UTF-8\n" }
    expect run_command("-", input: two_rooms.replace("G.02", "G.01"))
      == CommandResult { exit_code: 2, stderr: "remodel: floor G: two rooms have the id G.01\n" }
  })
}

test "a tolerance that's too small for the wall leaves findings, and exits with 1" with scenarios {
  with_tool(() => {
    expect run_command("plan.json --tolerance 50").exit_code == 0
    strict = run_command("plan.json -t 49")
    expect strict.exit_code == 1
    expect strict.stdout.lines()[..4] == [
      "Floor G: 2 rooms, 8 walls, 1 door, 3 findings",
      "  ! a gap of 100 mm is left open between rooms G.01 and G.02 near (4050, 1495)",
      "  ! room G.02 has no door",
      "  ! door D2 at (4040, 1500) isn't attached: it would lead into a gap between rooms",
    ]

    expect run_command("plan.json -t -1").exit_code == 2
  })
}

test "a name can't put control characters in the report" with scenarios {
  with_tool(() => {
    hostile = two_rooms.replace(each("G.02", "Transport"), `a\n\u001b[2J`)
    printed = run_command("-", input: hostile).stdout
    expect printed.lines().size == two_rooms_report.lines().size and not printed.has(0x1b)
  })
}

test "--out saves the model" with scenarios {
  with_tool(() => {
    expect run_command("plan.json --out model.json") == CommandResult { stdout: two_rooms_report }
    expect read_file("model.json") == two_rooms_model
    expect run_command("plan.json --out missing/model.json").exit_code == 3
  })
}

test "the model can't replace the plan" with scenarios {
  with_tool(() => {
    expect run_command("plan.json --out ./plan.json")
      == CommandResult { exit_code: 2, stderr: "remodel: --out would replace the plan\n" }
    expect read_file_bytes("plan.json") == two_rooms
  })
}

test "whatever fails, the model is saved whole or not at all" with scenarios {
  with_tool(() => check_all_or_nothing("plan.json --out model.json"))
}

test "two runs that save one model act as if one ran after the other" with scenarios {
  with_tool(() => check_concurrent("plan.json -o model.json", "plan.json -t 60 -o model.json"))
}

test "a damaged plan is refused or remodelled, with no panic" (position: u16, new_byte: u8?) {
  var bytes = copy two_rooms
  index = Int(position) % bytes.size
  if new_byte is some(byte) { bytes[index] = byte } else { _ = bytes.remove(index) }
  drawn = plan.read_floors(bytes.utf8_lossy()) catch _ { return }
  floors = drawn.map(floor => remodel(floor, 150))
  expect report(floors, floors.map(floor => findings_of(floor))).starts_with("Floor")
}

test "a door on the face of a wall that's too thick doesn't become an exit" with scenarios {
  rooms = [room_a, box_json("B", 4340, 0, 8000, 3000)]
  with_tool(() => {
    expect summary_of(floor_json(rooms, ["4000, 1500", "8000, 1500", "4170, 500"])) == [
      "Floor G: 2 rooms, 8 walls, 1 door, 4 findings",
      "  ! a gap of 340 mm is left open between rooms A and B near (4170, 1500)",
      "  ! room A has no door",
      "  ! door D1 at (4000, 1500) isn't attached: it would lead into a gap between rooms",
      "  ! door D3 at (4170, 500) isn't attached: no wall is within 150 mm",
    ]
  })
}

test "a door is left off if it meets a room's corner under 1 m away" with scenarios {
  rooms = [room_a, box_json("B", 4999, 0, 7999, 2000), box_json("C", -4000, 0, -1000, 3000)]
  with_tool(() => {
    expect summary_of(floor_json(rooms, ["4000, 2000", "4000, 2001", "0, 1500"])) == [
      "Floor G: 3 rooms, 12 walls, 2 doors, 4 findings",
      "  ! a gap of 999 mm is left open between rooms A and B near (4499, 1000)",
      "  ! room B has no door",
      "  ! room C has no door",
      "  ! door D1 at (4000, 2000) isn't attached: it would lead into a gap between rooms",
    ]
  })
}

test "a narrow void between two rooms has a door only if it's a shaft" with scenarios {
  recess = "[4000, 2000], [4600, 2000], [4600, 1000], [4000, 1000]"
  rooms = [room_a, room_json("B", "[4000, 0], [8000, 0], [8000, 3000], [4000, 3000], {recess}")]
  doors = ["4000, 1500", "4000, 500"]
  stray = "  ! door D1 at (4000, 1500) isn't attached: it would lead into a gap between rooms"
  with_tool(() => {
    expect summary_of(floor_json(rooms, doors)) == [
      "Floor G: 2 rooms, 12 walls, 1 door, 2 findings",
      "  ! void V1, of 0.60 m² near (4300, 1500), is unexplained",
      stray,
    ]
    expect summary_of(floor_json(rooms, doors, `{"kind": "structure", "at": [4300, 1500]}`))
      == ["Floor G: 2 rooms, 12 walls, 1 door, 1 finding", stray]
    expect summary_of(floor_json(rooms, doors, `{"kind": "shaft", "at": [4300, 1500]}`))
      == ["Floor G: 2 rooms, 12 walls, 2 doors, 0 findings"]
  })
}

test "a door in an overlap doesn't go round the corner" with scenarios {
  rooms = [room_a, box_json("B", 3000, 0, 8000, 3000)]
  doors = ["4000, 100", "4100, 100", "4101, 100", "3500, 1500"]
  with_tool(() => {
    expect summary_of(floor_json(rooms, doors)) == [
      "Floor G: 2 rooms, 6 walls, 1 door, 5 findings",
      "  ! rooms A and B overlap by 3.00 m² near (3500, 1500), so no wall is written there",
      "  ! room A has no door",
      "  ! door D1 at (4000, 100) isn't attached: it's where rooms overlap",
      "  ! door D2 at (4100, 100) isn't attached: it's where rooms overlap",
      "  ! door D4 at (3500, 1500) isn't attached: no wall is within 150 mm",
    ]
  })
}

test "an ordinary export is read, and its rounded areas are the record" with scenarios {
  rooms: List<Text> = [
    `{"id": "A", "department": "", "recorded_area": 12.040000000000002, `
      + `"outline": [[0.0, 0.0], [4000.0, 0], [4e3, 3000.00], [0, 3000]]}`,
    `{"id": "B", "department": "  ", "recorded_area": 12.0000005, `
      + `"outline": [[4000, 0], [8000, 0], [8000, 3000], [4000, 3000]]}`,
  ]

  stdout = """
    Floor G: 2 rooms, 7 walls, 1 door, 0 findings

      Room A
         12.04     m²  recorded
         -0.04     m²  the drawing differs from the record
         12.00     m²  modelled

      Room B
         12.000001 m²  recorded
         -0.000001 m²  the drawing differs from the record
         12.00     m²  modelled

    Department  Rooms  Before m²  Change m²  Modelled m²
    (none)          2  24.040001  -0.040001    24.00

    """
  with_tool(() => {
    input = plan_json([floor_json(rooms, ["4000.0, 1500.0"])])
    expect run_command("- --out model.json", input: input) == CommandResult { stdout }
    model = read_file("model.json") else panic("the model was saved")
    expect model.contains(`"recorded": 12.000001,`) and not model.contains(`"department":`)
  })
}

test "a coordinate that's a true fraction is refused" with scenarios {
  room = room_json("A", "[0, 0], [4000.5, 0], [4000.5, 3000], [0, 3000]")
  stderr = "remodel: \"floors[0].rooms[0].outline[1][0]\": must be a whole number\n"
  with_tool(() => {
    expect run_command("-", input: plan_json([floor_json([room])]))
      == CommandResult { exit_code: 2, stderr }
  })
}

test "two rooms with one outline are both kept" with scenarios {
  with_tool(() => {
    expect summary_of(floor_json([room_a, box_json("B", 0, 0, 4000, 3000)])) == [
      "Floor G: 2 rooms, 0 walls, 0 doors, 3 findings",
      "  ! rooms A and B overlap by 12.00 m² near (2000, 1500), so no wall is written there",
      "  ! room A has no door",
      "  ! room B has no door",
    ]
  })
}

test "two markers at one point are both doors" with scenarios {
  with_tool(() => {
    expect summary_of(floor_json([room_a], ["0, 1500", "0, 1500"]))
      == ["Floor G: 1 room, 4 walls, 2 doors, 0 findings"]
  })
}

// There are so few choices that rooms, markers and whole floors often differ only in their ids.
type Choice = Int where 0 <= it <= 3
data RoomChoices { bay: Choice, depth: Choice, details: Choice }
data Storey { rooms: List<RoomChoices>, doors: List<Choice> }
type Estate = List<Storey> where it.size <= 4

const depths = [3000, 3000, 1, 90_000]
const door_places: List<Text> = ["0, 1500", "4000, 1500", "2000, 100", "-9e6, 0"]

const room_details: List<Text?> = [
  none,
  `"name": "Store", "department": "Tax"`,
  `"name": "", "department": " ", "recorded_area": 0`,
  `"recorded_area": 12.340000000000002`,
]

fn storey_json(id: Str, storey: Storey) -> Text {
  rooms = List.filled_by(storey.rooms.size, n => {
    RoomChoices { bay, depth, details } = storey.rooms[n]
    plain = box_json("R{n + 1}", 2000 * bay, 0, 2000 * bay + 4000, depths[depth])
    if room_details[details] is some(fields) { with_fields(plain, fields) } else { plain }
  })

  floor_json(rooms, storey.doors.map(place => door_places[place][..]), id: id)
}

test "every room in the file is in the model, and every marker is one door or is reported" (
  estate: Estate,
) with scenarios {
  set_time_limit(120s)
  input = plan_json(List.filled_by(estate.size, n => storey_json("F{n}", estate[n])))
  with_tool(() => {
    expect run_command("- --out model.json", input: input).stderr == ""
    model = json.parse(read_file("model.json") else panic("the model was saved"))
    expect model.at("floors").items().count() == estate.size
    for number, storey in estate {
      floor = model.at("floors").item(number)
      expect floor.at("rooms").items().map(room => room.at("id").text())
        == List.filled_by(storey.rooms.size, n => "R{n + 1}")

      var doors = floor.at("doors").items().map(door => door.at("id").text())
      for found in floor.at("findings").items() {
        if found.at("kind").text() == "stray_door" { doors.push(found.at("ids").item(0).text()) }
      }

      expect doors.sorted() == List.filled_by(storey.doors.size, n => "D{n + 1}").sorted()
    }
  })
}

test "a wall is thick up to --thickest-wall, and keeps its doors" with scenarios {
  thick = floor_json([room_a, box_json("B", 4340, 0, 8000, 3000)], ["4000, 1500", "4170, 500"])
  thicker = floor_json([room_a, box_json("B", 4341, 0, 8000, 3000)], ["4000, 1500", "8000, 1500"])
  thin = floor_json([room_a, box_json("B", 4300, 0, 8000, 3000)], ["4000, 1500"])
  with_tool(() => {
    expect summary_of(thick, thickest: 340) == [
      "Floor G: 2 rooms, 9 walls, 2 doors, 0 findings",
      "  1 thick wall, in 1.02 m² of structure",
    ]
    expect summary_of(thicker, thickest: 340) == [
      "Floor G: 2 rooms, 8 walls, 1 door, 3 findings",
      "  ! a gap of 341 mm is left open between rooms A and B near (4170, 1500)",
      "  ! room A has no door",
      "  ! door D1 at (4000, 1500) isn't attached: it would lead into a gap between rooms",
    ]
    expect summary_of(thin, thickest: 340) == ["Floor G: 2 rooms, 7 walls, 1 door, 0 findings"]
  })
}

test "three thick walls meet at a junction, which takes no door" with scenarios {
  rooms = [room_a, box_json("B", 4340, 0, 8000, 3000), box_json("C", 0, 3450, 8000, 5250)]
  doors = ["2000, 3225", "6000, 3450", "4170, 3450", "4170, 0", "0, 4000"]
  with_tool(() => {
    expect summary_of(floor_json(rooms, doors), thickest: 500) == [
      "Floor G: 3 rooms, 14 walls, 3 doors, 2 findings",
      "  3 thick walls, in 4.62 m² of structure",
      "  ! door D3 at (4170, 3450) isn't attached: it would lead into a thick wall",
      "  ! door D4 at (4170, 0) isn't attached: it's equally near to different walls",
    ]
  })
}

test "a thick wall runs as far as the line of a thin one" with scenarios {
  rooms = [
    revenue_office,
    with_fields(box_json("B", 4450, 0, 8000, 3000), `"department": "Health"`),
    box_json("C", 0, 3100, 8000, 5000),
  ]

  with_tool(() => {
    expect summary_of(floor_json(rooms, ["2000, 3050", "4450, 1500"]), thickest: 500) == [
      "Floor G: 3 rooms, 12 walls, 2 doors, 0 findings",
      "  1 thick wall, in 1.3725 m² of structure",
    ]
  })
}

test "a stretch that's no longer than it's wide stays a gap" with scenarios {
  doors = ["0, 1500", "8000, 4000"]
  square = floor_json([room_a, box_json("B", 4400, 2600, 8000, 6000)], doors)
  longer = floor_json([room_a, box_json("B", 4400, 2599, 8000, 6000)], doors)
  with_tool(() => {
    expect summary_of(square, thickest: 500) == [
      "Floor G: 2 rooms, 8 walls, 2 doors, 1 finding",
      "  ! a gap of 400 mm is left open between rooms A and B near (4200, 2800)",
    ]
    expect summary_of(longer, thickest: 500) == [
      "Floor G: 2 rooms, 11 walls, 2 doors, 0 findings",
      "  1 thick wall, in 0.1604 m² of structure",
    ]
  })
}

test "a recess is a thick wall, unless it's marked as a shaft" with scenarios {
  recess = "[4000, 2000], [4600, 2000], [4600, 1000], [4000, 1000]"
  rooms = [room_a, room_json("B", "[4000, 0], [8000, 0], [8000, 3000], [4000, 3000], {recess}")]
  pier = floor_json(rooms, ["4000, 1500"], `{"kind": "structure", "at": [4300, 1500]}`)
  with_tool(() => {
    expect summary_of(pier, thickest: 600) == [
      "Floor G: 2 rooms, 11 walls, 1 door, 0 findings",
      "  1 thick wall, in 0.60 m² of structure",
    ]
    expect summary_of(pier.replace("structure", "shaft"), thickest: 600)
      == ["Floor G: 2 rooms, 12 walls, 1 door, 1 finding", "  ! room B has no door"]
  })
}

test "a missing room among thick walls is an unexplained void" with scenarios {
  rooms = [
    box_json("S", 0, 0, 9000, 3000),
    box_json("W", 0, 3400, 3000, 6400),
    box_json("E", 6000, 3400, 9000, 6400),
    box_json("N", 0, 6800, 9000, 9800),
  ]

  with_tool(() => {
    expect summary_of(floor_json(rooms, ["1500, 3200", "7500, 6600"]), thickest: 400) == [
      "Floor G: 4 rooms, 24 walls, 2 doors, 1 finding",
      "  4 thick walls, in 4.80 m² of structure",
      "  ! void V1, of 11.40 m² near (4500, 4900), is unexplained",
    ]
  })
}

test "a crossing of thick walls is structure, unless it's marked as a shaft" with scenarios {
  rooms = [
    room_a,
    box_json("B", 4400, 0, 8400, 3000),
    box_json("C", 0, 3400, 4000, 6400),
    box_json("D", 4400, 3400, 8400, 6400),
  ]

  doors = ["4200, 1500", "4200, 5000"]
  shaft = `{"kind": "shaft", "at": [4200, 3200]}`
  with_tool(() => {
    expect summary_of(floor_json(rooms, doors), thickest: 400) == [
      "Floor G: 4 rooms, 16 walls, 2 doors, 0 findings",
      "  4 thick walls, in 5.76 m² of structure",
    ]
    expect summary_of(floor_json(rooms, doors, shaft), thickest: 400) == [
      "Floor G: 4 rooms, 20 walls, 2 doors, 0 findings",
      "  4 thick walls, in 5.60 m² of structure",
    ]
  })
}

test "--thickest-wall is a whole number from 0 to 2000" with scenarios {
  with_tool(() => {
    for value in ["2001", "-1", "340.5", "thick", ""] {
      refused = run_command("plan.json --thickest-wall {value}")
      expect refused.exit_code == 2 and refused.stdout == ""
    }

    expect run_command("plan.json --thickest-wall 2001").stderr.contains("2000")
  })
}

test "the model records --thickest-wall after the tolerance, unless it's 0" with scenarios {
  tolerance = `  "tolerance": 150,` + "\n"
  with_tool(() => {
    for (thickest, entry) in [(0, ""), (2000, "  \"thickest_wall\": 2000,\n")] {
      expect run_command("plan.json --thickest-wall {thickest} --out model.json")
        == CommandResult { stdout: two_rooms_report }
      expect read_file("model.json") == two_rooms_model.replace(tolerance, tolerance + entry)
    }
  })
}

test "a plan is refused if common isn't true, false or null" with scenarios {
  input = plan_json([floor_json([with_fields(revenue_office, `"common": "yes"`)], ["0, 1500"])])
  stderr = "remodel: \"floors[0].rooms[0].common\": must be true or false\n"
  with_tool(() => {
    expect run_command("-", input: input) == CommandResult { exit_code: 2, stderr }
  })
}

test "the model says that a room is common just before its outline, or not at all" with scenarios {
  outline = "          \"outline\""
  with_tool(() => {
    for (value, entry) in [("true", "          \"common\": true,\n"), ("false", ""), ("null", "")] {
      input = with_fields(two_rooms.utf8_lossy(), `"common": ` + value)
      expect run_command("- --out model.json", input: input)
        == CommandResult { stdout: two_rooms_report }
      expect read_file("model.json") == two_rooms_model.replace(outline, entry + outline)
    }
  })
}

test "a corridor takes the whole of its wall with an office" with scenarios {
  corridor = with_fields(box_json("C", 0, 3100, 4000, 4900), `"name": "Corridor"`)
  rooms = [revenue_office, as_common(corridor)]
  stdout = """
    Floor G: 2 rooms, 7 walls, 1 door, 0 findings

      Room A, Revenue
         12.00     m²  recorded
         12.00     m²  modelled

      Room C, Corridor
          7.20     m²  drawn, with no area on record
         +0.40     m²  south edge at (2000, 3100) moved 100 mm out, to share a wall with A
          7.60     m²  modelled

    Department  Rooms  Before m²  Change m²  Modelled m²
    Revenue         1  12.00       0.00        12.00
    (none)          1   7.20      +0.40         7.60

    """
  with_tool(() => expect_report([floor_json(rooms, ["2000, 3050"])], stdout))
}

test "a hall takes the walls on both its sides, and counts in its department" with scenarios {
  hall = with_fields(box_json("H", 4100, 0, 6000, 3000), `"name": "Hall"`)
  rooms = [
    revenue_office,
    with_fields(hall, `"department": "Facilities", "common": true`),
    with_fields(box_json("B", 6125, 0, 10_000, 3000), `"department": "Transport", "common": false`),
  ]

  stdout = """
    Floor G: 3 rooms, 10 walls, 2 doors, 0 findings

      Room A, Revenue
         12.00     m²  recorded
         12.00     m²  modelled

      Room H, Hall, Facilities
          5.70     m²  drawn, with no area on record
         +0.375    m²  east edge at (6000, 1500) moved 125 mm out, to share a wall with B
         +0.30     m²  west edge at (4100, 1500) moved 100 mm out, to share a wall with A
          6.375    m²  modelled

      Room B, Transport
         11.625    m²  drawn, with no area on record
         11.625    m²  modelled

    Department  Rooms  Before m²  Change m²  Modelled m²
    Facilities      1   5.70      +0.675        6.375
    Revenue         1  12.00       0.00        12.00
    Transport       1  11.625      0.00        11.625

    """
  with_tool(() => expect_report([floor_json(rooms, ["4100, 1500", "6125, 1500"])], stdout))
}

test "a corridor's wall past two offices has one line, inside its thinnest part" with scenarios {
  rooms = [
    revenue_office,
    with_fields(box_json("B", 4100, 0, 10_000, 2990), `"department": "Transport"`),
    as_common(box_json("C", 0, 3100, 10_000, 4900)),
  ]

  stdout = """
    Floor G: 3 rooms, 10 walls, 2 doors, 0 findings

      Room A, Revenue
         12.00     m²  recorded
         +0.15     m²  east edge at (4000, 1500) moved 50 mm out, to share a wall with B
         12.15     m²  modelled

      Room B, Transport
         17.641    m²  drawn, with no area on record
         +0.059    m²  north edge at (7050, 2990) moved 10 mm out, to share a wall with C
         +0.1495   m²  west edge at (4100, 1495) moved 50 mm out, to share a wall with A
         +0.0005   m²  corners where two moved edges meet
         17.85     m²  modelled

      Room C
         18.00     m²  drawn, with no area on record
         +1.00     m²  south edge at (5000, 3100) moved 100 mm out, to share a wall with A, B
         19.00     m²  modelled

    Department  Rooms  Before m²  Change m²  Modelled m²
    Revenue         1  12.00      +0.15        12.15
    Transport       1  17.641     +0.209       17.85
    (none)          1  18.00      +1.00        19.00

    """
  with_tool(() => expect_report([floor_json(rooms, ["2000, 3050", "7000, 3050"])], stdout))
}

test "two common rooms meet in the middle, as two ordinary ones do" with scenarios {
  room_b = box_json("B", 4100, 0, 8000, 3000)
  ordinary = [with_fields(room_a, `"common": false`), with_fields(room_b, `"common": null`)]
  floors = [
    floor_json([as_common(room_a), as_common(room_b)], ["4050, 1500"]),
    floor_json(ordinary, ["4050, 1500"], id: "1"),
  ]

  stdout = """
    Floor G: 2 rooms, 7 walls, 1 door, 0 findings

      Room A
         12.00     m²  drawn, with no area on record
         +0.15     m²  east edge at (4000, 1500) moved 50 mm out, to share a wall with B
         12.15     m²  modelled

      Room B
         11.70     m²  drawn, with no area on record
         +0.15     m²  west edge at (4100, 1500) moved 50 mm out, to share a wall with A
         11.85     m²  modelled

    Floor 1: 2 rooms, 7 walls, 1 door, 0 findings

      Room A
         12.00     m²  drawn, with no area on record
         +0.15     m²  east edge at (4000, 1500) moved 50 mm out, to share a wall with B
         12.15     m²  modelled

      Room B
         11.70     m²  drawn, with no area on record
         +0.15     m²  west edge at (4100, 1500) moved 50 mm out, to share a wall with A
         11.85     m²  modelled

    Department  Rooms  Before m²  Change m²  Modelled m²
    (none)          4  47.40      +0.60        48.00

    """
  with_tool(() => expect_report(floors, stdout))
}

test "a wall past an office and a lobby goes where most of it would have it" with scenarios {
  corridor = as_common(box_json("C", 0, 3100, 6000, 4900))
  lobby = as_common(with_fields(box_json("L", 4100, 0, 6000, 3000), `"name": "Lobby"`))
  (rooms, doors) = ([revenue_office, lobby, corridor], ["2000, 3050", "5000, 3050"])
  longer = rooms.map(room => room.replace("6000", "10000"))
  floors = [floor_json(rooms, doors), floor_json(longer, doors, id: "1")]
  stdout = """
    Floor G: 3 rooms, 10 walls, 2 doors, 0 findings

      Room A, Revenue
         12.00     m²  recorded
         12.00     m²  modelled

      Room L, Lobby
          5.70     m²  drawn, with no area on record
         +0.30     m²  west edge at (4100, 1500) moved 100 mm out, to share a wall with A
          6.00     m²  modelled

      Room C
         10.80     m²  drawn, with no area on record
         +0.60     m²  south edge at (3000, 3100) moved 100 mm out, to share a wall with A, L
         11.40     m²  modelled

    Floor 1: 3 rooms, 10 walls, 2 doors, 0 findings

      Room A, Revenue
         12.00     m²  recorded
         +0.20     m²  north edge at (2000, 3000) moved 50 mm out, to share a wall with C
         12.20     m²  modelled

      Room L, Lobby
         17.70     m²  drawn, with no area on record
         +0.295    m²  north edge at (7050, 3000) moved 50 mm out, to share a wall with C
         +0.30     m²  west edge at (4100, 1500) moved 100 mm out, to share a wall with A
         +0.005    m²  corners where two moved edges meet
         18.30     m²  modelled

      Room C
         18.00     m²  drawn, with no area on record
         +0.50     m²  south edge at (5000, 3100) moved 50 mm out, to share a wall with A, L
         18.50     m²  modelled

    Department  Rooms  Before m²  Change m²  Modelled m²
    Revenue         2  24.00      +0.20        24.20
    (none)          4  52.20      +2.00        54.20

    """
  with_tool(() => expect_report(floors, stdout))
}

test "a common room changes neither an overlap nor a thick wall" with scenarios {
  (overlapping, apart) = (box_json("C", 3960, 0, 6000, 3000), box_json("C", 4400, 0, 6000, 3000))
  input = plan_json([
    floor_json([revenue_office, as_common(overlapping)], ["4000, 1500"]),
    floor_json([revenue_office, as_common(apart)], ["4000, 1500"], id: "1"),
  ])

  stdout = """
    Floor G: 2 rooms, 7 walls, 1 door, 1 finding
      ! rooms A and C overlapped by 0.12 m² near (3980, 1500), which was mended

      Room A, Revenue
         12.00     m²  recorded
         -0.06     m²  east edge at (4000, 1500) moved 20 mm in, to end an overlap with C
         11.94     m²  modelled

      Room C
          6.12     m²  drawn, with no area on record
         -0.06     m²  west edge at (3960, 1500) moved 20 mm in, to end an overlap with A
          6.06     m²  modelled

    Floor 1: 2 rooms, 9 walls, 1 door, 0 findings
      1 thick wall, in 1.20 m² of structure

      Room A, Revenue
         12.00     m²  recorded
         12.00     m²  modelled

      Room C
          4.80     m²  drawn, with no area on record
          4.80     m²  modelled

    Department  Rooms  Before m²  Change m²  Modelled m²
    Revenue         2  24.00      -0.06        23.94
    (none)          2  10.92      -0.06        10.86

    """
  with_tool(() => {
    expect run_command("- --thickest-wall 450", input: input)
      == CommandResult { exit_code: 1, stdout }
  })
}

test "an office that's drawn inside a hall doesn't give the hall its door" with scenarios {
  rooms = [
    box_json("H", 0, 0, 10_000, 10_000),
    box_json("P", 7000, 7000, 10_000, 10_000),
    box_json("B", 10_100, 0, 14_000, 10_000),
  ]

  doors = ["10050, 9000", "10050, 3000"]
  stdout = """
    Floor G: 3 rooms, 7 walls, 1 door, 3 findings
      ! rooms H and P overlap by 9.15 m² near (8525, 8500), so no wall is written there
      ! room P has no door
      ! door D1 at (10050, 9000) isn't attached: no wall is within 150 mm

      Room H
        100.00     m²  drawn, with no area on record
         +0.50     m²  east edge at (10000, 5000) moved 50 mm out, to share a wall with B
        100.50     m²  modelled

      Room P
          9.00     m²  drawn, with no area on record
         +0.15     m²  east edge at (10000, 8500) moved 50 mm out, to share a wall with B
          9.15     m²  modelled

      Room B
         39.00     m²  drawn, with no area on record
         +0.50     m²  west edge at (10100, 5000) moved 50 mm out, to share a wall with H, P
         39.50     m²  modelled

    Department  Rooms   Before m²  Change m²  Modelled m²
    (none)          3  148.00      +1.15       149.15

    """
  with_tool(() => expect_report([floor_json(rooms, doors)], stdout, exit_code: 1))
}

test "an outline that's given twice has no door under either id" with scenarios {
  rooms = [
    box_json("H", 0, 0, 4000, 3000),
    box_json("P", 0, 0, 4000, 3000),
    box_json("B", 4100, 0, 8000, 3000),
  ]

  doors = ["4050, 1000"]
  stdout = """
    Floor G: 3 rooms, 3 walls, 0 doors, 5 findings
      ! rooms H and P overlap by 12.15 m² near (2025, 1500), so no wall is written there
      ! room H has no door
      ! room P has no door
      ! room B has no door
      ! door D1 at (4050, 1000) isn't attached: no wall is within 150 mm

      Room H
         12.00     m²  drawn, with no area on record
         +0.15     m²  east edge at (4000, 1500) moved 50 mm out, to share a wall with B
         12.15     m²  modelled

      Room P
         12.00     m²  drawn, with no area on record
         +0.15     m²  east edge at (4000, 1500) moved 50 mm out, to share a wall with B
         12.15     m²  modelled

      Room B
         11.70     m²  drawn, with no area on record
         +0.15     m²  west edge at (4100, 1500) moved 50 mm out, to share a wall with H, P
         11.85     m²  modelled

    Department  Rooms  Before m²  Change m²  Modelled m²
    (none)          3  35.70      +0.45        36.15

    """
  with_tool(() => expect_report([floor_json(rooms, doors)], stdout, exit_code: 1))
}

test "a long wall isn't left open so that a short one can close" with scenarios {
  rooms = [
    box_json("A", 0, 0, 3000, 20_000),
    box_json("B", 3200, 0, 6000, 21_000),
    box_json("C", 0, 20_100, 3150, 23_000),
    box_json("D", 3350, 21_100, 6000, 23_000),
  ]

  doors = ["3150, 2000", "1500, 20050", "4500, 21050"]
  stdout = """
    Floor G: 4 rooms, 15 walls, 3 doors, 1 finding
      ! a gap of 200 mm is left open between rooms C and D near (3250, 22025)

      Room A
         60.00     m²  drawn, with no area on record
         +3.00     m²  east edge at (3000, 10000) moved 150 mm out, to share a wall with B
         +0.15     m²  north edge at (1500, 20000) moved 50 mm out, to share a wall with C
         +0.0075   m²  corners where two moved edges meet
         63.1575   m²  modelled

      Room B
         58.80     m²  drawn, with no area on record
         +0.14     m²  north edge at (4600, 21000) moved 50 mm out, to share a wall with D
         +1.05     m²  west edge at (3200, 10500) moved 50 mm out, to share a wall with A, C
         +0.0025   m²  corners where two moved edges meet
         59.9925   m²  modelled

      Room C
          9.135    m²  drawn, with no area on record
         +0.1575   m²  south edge at (1575, 20100) moved 50 mm out, to share a wall with A
          9.2925   m²  modelled

      Room D
          5.035    m²  drawn, with no area on record
         +0.1325   m²  south edge at (4675, 21100) moved 50 mm out, to share a wall with B
          5.1675   m²  modelled

    Department  Rooms   Before m²  Change m²  Modelled m²
    (none)          4  132.97      +4.64       137.61

    """
  with_tool(() => expect_report([floor_json(rooms, doors)], stdout, exit_code: 1))
}

test "at a staggered crossing, only the shortest wall stays open" with scenarios {
  rooms = [
    box_json("A", 0, 0, 3000, 4000),
    box_json("B", 3200, 0, 6000, 3850),
    box_json("C", 0, 4200, 2600, 8000),
    box_json("D", 2800, 4050, 6000, 8000),
  ]

  doors = ["3100, 2000", "2700, 6000"]
  stdout = """
    Floor G: 4 rooms, 15 walls, 2 doors, 1 finding
      ! a gap of 200 mm is left open between rooms A and C near (1350, 4100)

      Room A
         12.00     m²  drawn, with no area on record
         +0.40     m²  east edge at (3000, 2000) moved 100 mm out, to share a wall with B
         12.40     m²  modelled

      Room B
         10.78     m²  drawn, with no area on record
         +0.42     m²  north edge at (4600, 3850) moved 150 mm out, to share a wall with D
         +0.385    m²  west edge at (3200, 1925) moved 100 mm out, to share a wall with A
         +0.015    m²  corners where two moved edges meet
         11.60     m²  modelled

      Room C
          9.88     m²  drawn, with no area on record
         +0.38     m²  east edge at (2600, 6100) moved 100 mm out, to share a wall with D
         10.26     m²  modelled

      Room D
         12.64     m²  drawn, with no area on record
         +0.395    m²  west edge at (2800, 6025) moved 100 mm out, to share a wall with C
         +0.16     m²  south edge at (4400, 4050) moved 50 mm out, to share a wall with A, B
         +0.005    m²  corners where two moved edges meet
         13.20     m²  modelled

    Department  Rooms  Before m²  Change m²  Modelled m²
    (none)          4  45.30      +2.16        47.46

    """
  with_tool(() => expect_report([floor_json(rooms, doors)], stdout, exit_code: 1))
}

test "the edge of a wall that stays open can still be lined up" with scenarios {
  rooms = [
    box_json("A", 0, 0, 3000, 4000),
    box_json("B", 3250, 0, 6000, 3800),
    box_json("C", 0, 4250, 2800, 8000),
    box_json("D", 3050, 4050, 6000, 8000),
  ]

  doors = ["3125, 2000", "2925, 6000"]
  stdout = """
    Floor G: 4 rooms, 15 walls, 2 doors, 1 finding
      ! a gap of 325 mm is left open between rooms B and D near (4562, 3962)

      Room A
         12.00     m²  drawn, with no area on record
         +0.50     m²  east edge at (3000, 2000) moved 125 mm out, to share a wall with B
         +0.375    m²  north edge at (1500, 4000) moved 125 mm out, to share a wall with C
         +0.015625 m²  corners where two moved edges meet
         12.890625 m²  modelled

      Room B
         10.45     m²  drawn, with no area on record
         +0.475    m²  west edge at (3250, 1900) moved 125 mm out, to share a wall with A
         10.925    m²  modelled

      Room C
         10.50     m²  drawn, with no area on record
         +0.46875  m²  east edge at (2800, 6125) moved 125 mm out, to share a wall with D
         +0.35     m²  south edge at (1400, 4250) moved 125 mm out, to share a wall with A
         +0.015625 m²  corners where two moved edges meet
         11.334375 m²  modelled

      Room D
         11.6525   m²  drawn, with no area on record
         +0.49375  m²  west edge at (3050, 6025) moved 125 mm out, to share a wall with C
         -0.22125  m²  south edge at (4525, 4050) moved 75 mm in, to keep a wall straight
         -0.009375 m²  corners where two moved edges meet
         11.915625 m²  modelled

    Department  Rooms  Before m²  Change m²  Modelled m²
    (none)          4  44.6025    +2.463125    47.065625

    """
  with_tool(() => expect_report([floor_json(rooms, doors)], stdout, exit_code: 1))
}

test "common rooms don't draw two staggered walls into line, at the offices' cost" with scenarios {
  rooms = [
    box_json("A", 0, 0, 4000, 3000),
    as_common(box_json("B", 0, 3100, 4000, 6000)),
    as_common(box_json("C", 4100, 0, 12_000, 2800)),
    box_json("D", 4100, 2900, 12_000, 6000),
  ]

  doors = ["2000, 3000", "8000, 2900"]
  stdout = """
    Floor G: 4 rooms, 13 walls, 2 doors, 0 findings

      Room A
         12.00     m²  drawn, with no area on record
         +0.15     m²  east edge at (4000, 1500) moved 50 mm out, to share a wall with C, D
         12.15     m²  modelled

      Room B
         11.60     m²  drawn, with no area on record
         +0.145    m²  east edge at (4000, 4550) moved 50 mm out, to share a wall with D
         +0.40     m²  south edge at (2000, 3100) moved 100 mm out, to share a wall with A
         +0.005    m²  corners where two moved edges meet
         12.15     m²  modelled

      Room C
         22.12     m²  drawn, with no area on record
         +0.79     m²  north edge at (8050, 2800) moved 100 mm out, to share a wall with D
         +0.14     m²  west edge at (4100, 1400) moved 50 mm out, to share a wall with A
         +0.005    m²  corners where two moved edges meet
         23.055    m²  modelled

      Room D
         24.49     m²  drawn, with no area on record
         +0.155    m²  west edge at (4100, 4450) moved 50 mm out, to share a wall with A, B
         24.645    m²  modelled

    Department  Rooms  Before m²  Change m²  Modelled m²
    (none)          4  70.21      +1.79        72.00

    """
  with_tool(() => expect_report([floor_json(rooms, doors)], stdout))
}

test "a courtyard may be marked in a narrow recess" with scenarios {
  recess = "[10250, 15000], [10250, 15400], [10000, 15400], [10000, 15000]"
  hole = "[5000, 5000], [15000, 5000], [15000, 15000], {recess}, [5000, 15000]"
  room = with_fields(box_json("A", 0, 0, 20_000, 20_000), `"holes": [[` + hole + `]]`)
  floor = floor_json([room], ["0, 1000"], `{"kind": "courtyard", "at": [10100, 15200]}`)
  stdout = """
    Floor G: 1 room, 12 walls, 1 door, 0 findings

      Room A
        299.90     m²  drawn, with no area on record
        299.90     m²  modelled

    Department  Rooms   Before m²  Change m²  Modelled m²
    (none)          1  299.90       0.00       299.90

    """
  with_tool(() => expect_report([floor], stdout))
}

test "a marker that keeps a passage from being a thick wall isn't stray" with scenarios {
  kind = each("courtyard", "shaft")
  marker = `{"kind": "` + kind + `", "at": [4200, 1500]}`
  floor =
    floor_json([room_a, box_json("B", 4400, 0, 8000, 3000)], ["0, 1000", "8000, 1000"], marker)
  gap = "  ! a gap of 400 mm is left open between rooms A and B near (4200, 1500)"
  with_tool(() => {
    expect summary_of(floor, thickest: 550)
      == ["Floor G: 2 rooms, 8 walls, 2 doors, 1 finding", gap]
    expect summary_of(floor) == [
      "Floor G: 2 rooms, 8 walls, 2 doors, 2 findings",
      "  ! the {kind} marker at (4200, 1500) isn't in a void",
      gap,
    ]
  })
}
