import ./drawing { box }

const square = `"outline": [[0, 0], [4000, 0], [4000, 3000], [0, 3000]]`

fn plan_with(rooms: Str) -> Text { `{"floors": [{"id": "G", "rooms": [{` + rooms + `}]}]}` }

fn refusal(source: Str) -> Text {
  _ = read_floors(source) catch e { return e.message }
  "accepted"
}

test "a room is read with its department and its recorded area" {
  floors =
    read_floors(plan_with(`"id": "1", "department": "Tax", "recorded_area": 12.5, ` + square))
  expect floors[0].rooms == [
    Room { id: "1", department: "Tax", recorded_area: 12_500_000, shape: box(4000, 3000, 0, 0) },
  ]
}

fn plan_with_common(spelling: Str) -> Text {
  plan_with(`"id": "1", "common": ` + "{spelling}, {square}")
}

test "a room is common only if the plan says so" {
  expect read_floors(plan_with_common("true"))[0].rooms[0].is_common
  expect not read_floors(plan_with_common(each("false", "null")))[0].rooms[0].is_common
  expect not read_floors(plan_with(`"id": "1", ` + square))[0].rooms[0].is_common
}

test "any other value for common is refused, with its path" {
  spelling = each(`"yes"`, `"true"`, `"false"`, `""`, "0", "1", "[]", "[true]", `{}`)
  expect refusal(plan_with_common(spelling)).starts_with(`"floors[0].rooms[0].common": `)
}

test "a hole may be drawn either way round, but only inside its room" {
  hole = each("[[1, 1], [3, 1], [3, 4], [1, 4]]", "[[1, 4], [3, 4], [3, 1], [1, 1]]")
  source = plan_with(`"id": "1", "holes": [` + hole + "], " + square)
  expect read_floors(source)[0].rooms[0].shape.area() == 12_000_000 - 6
  expect refusal(source.replace("[1,", "[-1,"))
    == "floor G: room 1: the outline crosses or runs along itself, "
      + "or a hole is out of place, near (-1, 2)"
}

test "markers are read with their positions" {
  doors = `"doors": [{"id": "D", "at": [1, 2]}]`
  voids = `"voids": [{"kind": "shaft", "at": [3, 4]}]`
  floor = read_floors(`{"floors": [{"id": "G", "rooms": [], ` + "{doors}, {voids}" + `}]}`)[0]
  expect floor.doors == [DoorMarker { id: "D", at: Point { x: 1, y: 2 } }]
  expect floor.voids == [VoidMarker { kind: :shaft, at: Point { x: 3, y: 4 } }]
}

test "an id can't be repeated" {
  expect refusal(plan_with(`"id": "1", ` + square + `}, {"id": "1", ` + square))
    == "floor G: two rooms have the id 1"
  expect refusal(`{"floors": [{"id": "G", "rooms": []}, {"id": "G", "rooms": []}]}`)
    == "two floors have the id G"
  doors = `[{"id": "D", "at": [0, 0]}, {"id": "D", "at": [9, 9]}]`
  expect refusal(`{"floors": [{"id": "G", "rooms": [], "doors": ` + doors + `}]}`)
    == "floor G: two doors have the id D"
}

test "a bad outline is refused, with its room and the place" {
  expect refusal(plan_with(`"id": "1", "outline": [[0, 0], [4, 0], [4, 3], [1, 3]]`))
    == "floor G: room 1: the edge from (1, 3) to (0, 0) isn't parallel to an axis"
  expect refusal(plan_with(`"id": "1", "outline": []`))
    == "floor G: room 1: an outline needs at least four corners"
  expect refusal(plan_with(`"id": "1", "outline": [[0, 0], [6, 0], [4, 0], [4, 3], [0, 3]]`))
    == "floor G: room 1: the outline doubles back at (6, 0)"
  expect refusal(plan_with(`"id": "1", "outline": [[0,0], [4,0], [4,6], [6,6], [6,4], [0,4]]`))
    == "floor G: room 1: the outline crosses or runs along itself near (4, 5)"
}

test "a bad field is refused, with its path" {
  expect refusal(plan_with(`"id": " ", ` + square)) == `"floors[0].rooms[0].id": can't be blank`
  expect refusal(plan_with(`"id": "1", "recorded_area": -1, ` + square))
    == `"floors[0].rooms[0].recorded_area": can't be negative`
  expect refusal(plan_with(`"id": "1", "dept": "Tax", ` + square))
    == `"floors[0].rooms[0]": line 1: the name at column 47 isn't allowed here`
  expect refusal("\{\n\"floors\": [,]}").contains("line 2")
  expect refusal(plan_with(`"id": "1", "outline": [[0, 1000000000001]]`)).contains("outline[0][1]")
}

fn plan_with_area(spelling: Str) -> Text {
  plan_with(`"id": "1", "recorded_area": ` + "{spelling}, {square}")
}

fn area_from(spelling: Str) -> Area? {
  read_floors(plan_with_area(spelling))[0].rooms[0].recorded_area
}

// A way to spell a number: with more zeros after its digits, and its point moved by an exponent.
data Notation { zeros: Zeros, exponent: Exponent?, is_capital: Bool }

type Zeros = Int where 0 <= it <= 25
type Exponent = Int where -25 <= it <= 25

// Spells `count` divided by ten to the power `places`.
fn Notation.spell(self, count: i128, places: Int) -> Text {
  shift = places + (@exponent else 0)
  after_point = max(shift, 0) + @zeros
  significant = if count == 0 { "" } else { "{count.abs()}" + "0".repeat(after_point - shift) }
  var text = significant.pad_start(after_point + 1, '0')
  if after_point > 0 { text.insert(text.size - after_point, ".") }
  if @exponent is some(power) {
    text.add(
      if not @is_capital { "e{power}" } else if power < 0 { "E{power}" } else { "E+{power}" }
    )
  }

  if count < 0 { "-{text}" } else { text }
}

// In units of 10⁻¹⁸ m². With any of these added, a figure still rounds to itself.
type Noise = Int where -500_000_000_000 <= it <= 499_999_999_999

test "however it's spelled, an area is rounded to the nearest square millimetre, or up at a half" (
  area: Size,
  noise: Noise,
  notation: Notation,
) {
  for added in [0, noise, -500_000_000_000, 499_999_999_999] {
    exact = i128(area) * 1_000_000_000_000 + added
    spelling = notation.spell(exact, 18)
    if exact < 0 {
      expect refusal(plan_with_area(spelling)).ends_with("can't be negative")
    } else {
      expect area_from(spelling) == i128(area)
    }
  }
}

// The coordinate is a room's east edge, and the x of both kinds of marker.
fn plan_with_coordinate(x: Str) -> Text {
  room = `"rooms": [{"id": "1", "outline": [[X, 0], [X, 9], [7, 9], [7, 0]]}]`
  markers = `"doors": [{"id": "D", "at": [X, 0]}], "voids": [{"kind": "shaft", "at": [X, 0]}]`
  (`{"floors": [{"id": "G", ` + "{room}, {markers}" + `}]}`).replace("X", x)
}

type Easting = Int where -1_000_000_000_000 <= it <= 1_000_000_000_000 and it != 7
type Places = Int where 1 <= it <= 18

test "however it's spelled, a coordinate is read just if it's whole" (
  x: Easting,
  places: Places,
  notation: Notation,
) {
  floor = read_floors(plan_with_coordinate(notation.spell(x, 0)))[0]
  expect floor.rooms[0].shape.bounds() == box(7, 0, x, 9).bounds()
  expect floor.doors[0].at.x == x and floor.voids[0].at.x == x

  fraction = notation.spell(i128(10.pow(places)) * x + 1, places)
  expect refusal(plan_with_coordinate(fraction)).ends_with("must be a whole number")
}

table Letter     | text: Str {
  space          | " "
  tab            | "\t"
  newline        | "\n"
  no_break_space | "\u{a0}"
  initial        | "T"
}

test "a blank department is none, and any other is kept as it's spelled" (letters: List<Letter>) {
  name = letters.map(letter => letter.text).join("")
  floors = read_floors(plan_with(`"id": "1", "department": ` + "{json.quote(name)}, {square}"))
  expect floors[0].rooms[0].department == if letters.has(:initial) { some(name) } else { none }
}

test "an area is rounded once, from the digits that were written" {
  expect area_from("12.340000000000002") == 12_340_000
  expect area_from(each("0.9999995", `"0.9999995"`)) == 1_000_000
  expect area_from("1.00000049999999999999999999999999999999999999999") == 1_000_000
  expect area_from("5e-7") == 1
  expect area_from(each("5e-8", "1e-400", "1e-99999999999999999999")) == 0
  expect refusal(plan_with_area(each("-0.0000001", "-1e-400"))).ends_with("can't be negative")
  expect refusal(plan_with_area("9223372036854.7758075")).ends_with("is out of range")
}

test "an area may be null, in quotes, or a zero with a sign" {
  expect area_from("null") is none
  expect area_from(`"12.5"`) == 12_500_000
  expect area_from(each("-0", "-0.0", "0e999999999999999999999")) == 0
  expect area_from("9223372036854.775807") == i128(Int.max_value())
}

test "an area that isn't a number, or is too large, is refused" {
  path = `"floors[0].rooms[0].recorded_area"`
  expect refusal(plan_with_area(each("true", "[1]", `""`, `"NaN"`, `"+1"`, `"1E1"`)))
    == "{path}: must be a number"
  expect refusal(plan_with_area(each("9223372036854.775808", "1e13", "1e99999999999999999999")))
    == "{path}: is out of range"
}

test "a coordinate that isn't a number, or is too large, is refused" {
  path = `"floors[0].rooms[0].outline[0][0]"`
  expect refusal(plan_with_coordinate(each("true", `"4000"`))) == "{path}: must be a whole number"
  expect refusal(plan_with_coordinate("null")) == "{path}: is null"
  expect refusal(plan_with_coordinate("99999999999999999999")) == "{path}: is out of range"
  expect refusal(plan_with_coordinate(each("1000000000001", "-1000000000001")))
    == "{path}: must be -1000000000000 to 1000000000000"
}
