// The report for the estate's managers.
import printf
import unicode
import ./area { Area, in_square_metres }
import ./departments { holdings_of }
import ./findings { Finding }
import ./ledger { Move }
import ./model { Model, Space }

// `findings` has a list for each floor.
pub fn report(floors: [Model], findings: [List<Finding>]) -> Text {
  var sections = List<Text>()
  for number, floor in floors {
    sections.push(summary(floor, findings[number]))
    for space in floor.spaces { sections.push(account(floor, space)) }
  }

  sections.push(department_totals(floors))
  sections.join("\n")
}

// Names come from the plan, and mustn't be able to forge a line or drive the terminal.
fn line(text: Str) -> Text { printf.replace_control_chars(text) + "\n" }

fn summary(floor: Model, findings: [Finding]) -> Text {
  counts = [
    floor.spaces.size.with_noun("room", "rooms"),
    floor.walls.size.with_noun("wall", "walls"),
    floor.doors.count(door => door.placement is :in_wall(_)).with_noun("door", "doors"),
    findings.size.with_noun("finding", "findings"),
  ]

  var text = line("Floor {floor.id}: {counts.join(", ")}")
  thick = floor.walls.count(wall => wall.is_thick())
  if thick > 0 {
    area = in_square_metres(floor.structure.sum(void => void.region.area()))
    text.add(line("  {thick.with_noun("thick wall", "thick walls")}, in {area} m² of structure"))
  }

  for finding in findings { text.add(line("  ! {finding.message}")) }
  text
}

// A room's area as a column of figures, from the record down to the model.
fn account(floor: Model, space: Space) -> Text {
  room = space.room
  var entries = List<(Text, Text)>()
  if room.recorded_area is some(recorded) {
    entries.push((figure(recorded), "recorded"))
  } else {
    entries.push((figure(space.former_area()), "drawn, with no area on record"))
  }

  if space.record_difference() != 0 {
    entries.push((change(space.record_difference()), "the drawing differs from the record"))
  }

  for move in space.ledger.moves { entries.push((change(move.area), describe(floor, move))) }
  if space.ledger.corners != 0 {
    entries.push((change(space.ledger.corners), "corners where two moved edges meet"))
  }

  entries.push((figure(space.shape.area()), "modelled"))

  title = [some(room.id), room.name, room.department].filter_map(part => part).join(", ")
  rows = entries.map(((amount, what)) => line("  {amount.pad_start(12)} m²  {what}"))
  line("  Room {title}") + rows.join("")
}

fn describe(floor: Model, move: Move) -> Text {
  cause = floor.cause_of(move)
  way = if move.outward > 0 { "out" } else { "in" }
  rooms = if cause.rooms.is_empty() { "" } else { " {cause.rooms.join(", ")}" }
  edge = "{move.edge.heading()} edge at {move.edge.middle()}"
  "{edge} moved {move.outward.abs()} mm {way}, {cause.reason.phrase}{rooms}"
}

fn department_totals(floors: [Model]) -> Text {
  var rows: List<List<Text>> = [["Department", "Rooms", "Before m²", "Change m²", "Modelled m²"]]
  for holding in holdings_of(floors) {
    rows.push([
      holding.department else "(none)",
      "{holding.rooms}",
      figure(holding.former),
      change(holding.modelled - holding.former),
      figure(holding.modelled),
    ])
  }

  table = unicode.format_table(rows, [:left, :right, :right, :right, :right])
  table.lines().map(row => line(row.trim_end())).join("")
}

// Padded, so that the decimal points of a column line up.
fn figure(area: Area) -> Text {
  text = in_square_metres(area)
  (whole, _) = text.cut('.')
  text.pad_end(whole.size + ".000000".size)
}

fn change(area: Area) -> Text {
  if area > 0 { "+" + figure(area) } else { figure(area) }
}
