// These tests run the real main on a simulated machine.
import server/scenarios {
  CommandResult, check_all_or_nothing, check_concurrent, read_file, read_file_bytes, run_command,
}

const two_rooms: [u8] = embed "../examples/two-rooms.json"
const two_rooms_report: Str = embed "../test/two-rooms.report.txt"
const two_rooms_model: Str = embed "../test/two-rooms.model.json"

fn with_tool(scene: fn()) {
  scenarios.run(main, autostart: false, files: [("plan.json", two_rooms)], scene)
}

test "the plan comes from a file or from standard input" with scenarios {
  with_tool(() => {
    expect run_command("plan.json") == CommandResult { stdout: two_rooms_report }
    expect run_command("-", input: two_rooms) == CommandResult { stdout: two_rooms_report }
  })
}

test "a plan that can't be read exits with 2" with scenarios {
  with_tool(() => {
    expect run_command("x")
      == CommandResult { exit_code: 2, stderr: "remodel: \"x\": no such file or folder\n" }
    expect run_command("-", input: [0xff])
      == CommandResult { exit_code: 2, stderr: "remodel: the plan isn't UTF-8\n" }
    expect run_command("-", input: two_rooms.replace("G.02", "G.01"))
      == CommandResult { exit_code: 2, stderr: "remodel: floor G: two rooms have the id G.01\n" }
  })
}

test "a tolerance that's too small for the wall leaves findings, and exits with 1" with scenarios {
  with_tool(() => {
    expect run_command("plan.json --tolerance 50").exit_code == 0
    strict = run_command("plan.json -t 49")
    expect strict.exit_code == 1
    expect strict.stdout.lines()[..3] == [
      "Floor G: 2 rooms, 8 walls, 2 doors, 2 findings",
      "  ! a gap of 100 mm is left open between rooms G.01 and G.02 near (4050, 1495)",
      "  ! room G.02 has no door",
    ]

    expect run_command("plan.json -t -1").exit_code == 2
  })
}

test "a name can't put control characters in the report" with scenarios {
  with_tool(() => {
    hostile = two_rooms.replace(each("G.02", "Transport"), `a\n\u001b[2J`)
    printed = run_command("-", input: hostile).stdout
    expect printed.lines().size == two_rooms_report.lines().size and not printed.has(0x1b)
  })
}

test "--out saves the model" with scenarios {
  with_tool(() => {
    expect run_command("plan.json --out model.json") == CommandResult { stdout: two_rooms_report }
    expect read_file("model.json") == two_rooms_model
    expect run_command("plan.json --out missing/model.json").exit_code == 3
  })
}

test "the model can't replace the plan" with scenarios {
  with_tool(() => {
    expect run_command("plan.json --out ./plan.json")
      == CommandResult { exit_code: 2, stderr: "remodel: --out would replace the plan\n" }
    expect read_file_bytes("plan.json") == two_rooms
  })
}

test "whatever fails, the model is saved whole or not at all" with scenarios {
  with_tool(() => check_all_or_nothing("plan.json --out model.json"))
}

test "two runs that save one model act as if one ran after the other" with scenarios {
  with_tool(() => check_concurrent("plan.json -o model.json", "plan.json -t 60 -o model.json"))
}

test "a damaged plan is refused or remodelled, with no panic" (position: u16, new_byte: u8?) {
  var bytes = copy two_rooms
  index = Int(position) % bytes.size
  if new_byte is some(byte) { bytes[index] = byte } else { _ = bytes.remove(index) }
  drawn = plan.read_floors(bytes.utf8_lossy()) catch _ { return }
  floors = drawn.map(floor => remodel(floor, 150))
  expect report(floors, floors.map(floor => findings_of(floor))).starts_with("Floor")
}
