import ./drawing { box }

const square = `"outline": [[0, 0], [4000, 0], [4000, 3000], [0, 3000]]`

fn plan_with(rooms: Str) -> Text { `{"floors": [{"id": "G", "rooms": [{` + rooms + `}]}]}` }

fn refusal(source: Str) -> Text {
  _ = read_floors(source) catch e { return e.message }
  "accepted"
}

test "a room is read with its department and its recorded area" {
  floors =
    read_floors(plan_with(`"id": "1", "department": "Tax", "recorded_area": 12.5, ` + square))
  expect floors[0].rooms == [
    Room { id: "1", department: "Tax", recorded_area: 12_500_000, shape: box(4000, 3000, 0, 0) },
  ]
}

test "a hole may be drawn either way round, but only inside its room" {
  hole = each("[[1, 1], [3, 1], [3, 4], [1, 4]]", "[[1, 4], [3, 4], [3, 1], [1, 1]]")
  source = plan_with(`"id": "1", "holes": [` + hole + "], " + square)
  expect read_floors(source)[0].rooms[0].shape.area() == 12_000_000 - 6
  expect refusal(source.replace("[1,", "[-1,"))
    == "floor G: room 1: the outline crosses or runs along itself, "
      + "or a hole is out of place, near (-1, 2)"
}

test "markers are read with their positions" {
  doors = `"doors": [{"id": "D", "at": [1, 2]}]`
  voids = `"voids": [{"kind": "shaft", "at": [3, 4]}]`
  floor = read_floors(`{"floors": [{"id": "G", "rooms": [], ` + "{doors}, {voids}" + `}]}`)[0]
  expect floor.doors == [DoorMarker { id: "D", at: Point { x: 1, y: 2 } }]
  expect floor.voids == [VoidMarker { kind: :shaft, at: Point { x: 3, y: 4 } }]
}

test "an id can't be repeated" {
  expect refusal(plan_with(`"id": "1", ` + square + `}, {"id": "1", ` + square))
    == "floor G: two rooms have the id 1"
  expect refusal(`{"floors": [{"id": "G", "rooms": []}, {"id": "G", "rooms": []}]}`)
    == "two floors have the id G"
  doors = `[{"id": "D", "at": [0, 0]}, {"id": "D", "at": [9, 9]}]`
  expect refusal(`{"floors": [{"id": "G", "rooms": [], "doors": ` + doors + `}]}`)
    == "floor G: two doors have the id D"
}

test "a bad outline is refused, with its room and the place" {
  expect refusal(plan_with(`"id": "1", "outline": [[0, 0], [4, 0], [4, 3], [1, 3]]`))
    == "floor G: room 1: the edge from (1, 3) to (0, 0) isn't parallel to an axis"
  expect refusal(plan_with(`"id": "1", "outline": []`))
    == "floor G: room 1: an outline needs at least four corners"
  expect refusal(plan_with(`"id": "1", "outline": [[0, 0], [6, 0], [4, 0], [4, 3], [0, 3]]`))
    == "floor G: room 1: the outline doubles back at (6, 0)"
  expect refusal(plan_with(`"id": "1", "outline": [[0,0], [4,0], [4,6], [6,6], [6,4], [0,4]]`))
    == "floor G: room 1: the outline crosses or runs along itself near (4, 5)"
}

test "a bad field is refused, with its path" {
  expect refusal(plan_with(`"id": " ", ` + square)) == `"floors[0].rooms[0].id": can't be blank`
  expect refusal(plan_with(`"id": "1", "recorded_area": -1, ` + square))
    == `"floors[0].rooms[0].recorded_area": can't be negative`
  expect refusal(plan_with(`"id": "1", "dept": "Tax", ` + square))
    == `"floors[0].rooms[0]": line 1: the name at column 47 isn't allowed here`
  expect refusal("\{\n\"floors\": [,]}").contains("line 2")
  expect refusal(plan_with(`"id": "1", "outline": [[0, 1000000000001]]`)).contains("outline[0][1]")
}
