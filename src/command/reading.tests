// Which plans the command accepts, and that it loses nothing from them.
import json
import server/scenarios { CommandResult, read_file, run_command }
import ../findings { findings_of }
import ../model { remodel }
import ../plan { read_floors }
import ../report { report }
import ./plans {
  box_json, floor_json, plan_json, revenue_office, room_json, two_rooms, with_fields,
}
import ./running { with_tool }

test "an ordinary export is read, and its rounded areas are the record" with scenarios {
  rooms: List<Text> = [
    `{"id": "A", "department": "", "recorded_area": 12.040000000000002, `
      + `"outline": [[0.0, 0.0], [4000.0, 0], [4e3, 3000.00], [0, 3000]]}`,
    `{"id": "B", "department": "  ", "recorded_area": 12.0000005, `
      + `"outline": [[4000, 0], [8000, 0], [8000, 3000], [4000, 3000]]}`,
  ]

  stdout = """
    Floor G: 2 rooms, 7 walls, 1 door, 0 findings

      Room A
         12.04     m²  recorded
         -0.04     m²  the drawing differs from the record
         12.00     m²  modelled

      Room B
         12.000001 m²  recorded
         -0.000001 m²  the drawing differs from the record
         12.00     m²  modelled

    Department  Rooms  Before m²  Change m²  Modelled m²
    (none)          2  24.040001  -0.040001    24.00

    """
  with_tool(() => {
    input = plan_json([floor_json(rooms, ["4000.0, 1500.0"])])
    expect run_command("- --out model.json", input: input) == CommandResult { stdout }
    model = read_file("model.json") else panic("the model was saved")
    expect model.contains(`"recorded": 12.000001,`) and not model.contains(`"department":`)
  })
}

test "a coordinate that's a true fraction is refused" with scenarios {
  room = room_json("A", "[0, 0], [4000.5, 0], [4000.5, 3000], [0, 3000]")
  stderr = "remodel: \"floors[0].rooms[0].outline[1][0]\": must be a whole number\n"
  with_tool(() => {
    expect run_command("-", input: plan_json([floor_json([room])]))
      == CommandResult { exit_code: 2, stderr }
  })
}

test "a plan is refused if common isn't true, false or null" with scenarios {
  input = plan_json([floor_json([with_fields(revenue_office, `"common": "yes"`)], ["0, 1500"])])
  stderr = "remodel: \"floors[0].rooms[0].common\": must be true or false\n"
  with_tool(() => {
    expect run_command("-", input: input) == CommandResult { exit_code: 2, stderr }
  })
}

test "a damaged plan is refused or remodelled, with no panic" (position: u16, new_byte: u8?) {
  var bytes = copy two_rooms
  index = Int(position) % bytes.size
  if new_byte is some(byte) { bytes[index] = byte } else { _ = bytes.remove(index) }
  drawn = read_floors(bytes.utf8_lossy()) catch _ { return }
  floors = drawn.map(floor => remodel(floor, 150))
  expect report(floors, floors.map(floor => findings_of(floor))).starts_with("Floor")
}

// There are so few choices that rooms, markers and whole floors often differ only in their ids.
type Choice = Int where 0 <= it <= 3
data RoomChoices { bay: Choice, depth: Choice, details: Choice }
data Storey { rooms: List<RoomChoices>, doors: List<Choice> }
type Estate = List<Storey> where it.size <= 4

const depths = [3000, 3000, 1, 90_000]
const door_places: List<Text> = ["0, 1500", "4000, 1500", "2000, 100", "-9e6, 0"]

const room_details: List<Text?> = [
  none,
  `"name": "Store", "department": "Tax"`,
  `"name": "", "department": " ", "recorded_area": 0`,
  `"recorded_area": 12.340000000000002`,
]

fn storey_json(id: Str, storey: Storey) -> Text {
  rooms = List.filled_by(storey.rooms.size, n => {
    RoomChoices { bay, depth, details } = storey.rooms[n]
    plain = box_json("R{n + 1}", 2000 * bay, 0, 2000 * bay + 4000, depths[depth])
    if room_details[details] is some(fields) { with_fields(plain, fields) } else { plain }
  })

  floor_json(rooms, storey.doors.map(place => door_places[place][..]), id: id)
}

test "every room in the file is in the model, and every marker is one door or is reported" (
  estate: Estate,
) with scenarios {
  set_time_limit(120s)
  input = plan_json(List.filled_by(estate.size, n => storey_json("F{n}", estate[n])))
  with_tool(() => {
    expect run_command("- --out model.json", input: input).stderr == ""
    model = json.parse(read_file("model.json") else panic("the model was saved"))
    expect model.at("floors").items().count() == estate.size
    for number, storey in estate {
      floor = model.at("floors").item(number)
      expect floor.at("rooms").items().map(room => room.at("id").text())
        == List.filled_by(storey.rooms.size, n => "R{n + 1}")

      var doors = floor.at("doors").items().map(door => door.at("id").text())
      for found in floor.at("findings").items() {
        if found.at("kind").text() == "stray_door" { doors.push(found.at("ids").item(0).text()) }
      }

      expect doors.sorted() == List.filled_by(storey.doors.size, n => "D{n + 1}").sorted()
    }
  })
}
