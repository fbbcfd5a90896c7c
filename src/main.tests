// Tests of the command's options, files and exit codes. Those in command/ try what it makes of a
// plan, by subject.
import server/scenarios {
  CommandResult, check_all_or_nothing, check_concurrent, read_file, run_command, write_file,
}
import ./command/plans {
  as_common, box_json, floor_json, plan_json, room_a, two_rooms, with_fields,
}
import ./command/running { with_tool }

const two_rooms_report: Str = embed "../test/two-rooms.report.txt"
const two_rooms_model: Str = embed "../test/two-rooms.model.json"
const readme: Str = embed "../README.md"

test "README.md shows the example plan and its whole report" {
  expect readme.contains(two_rooms.utf8_lossy()) and readme.contains(two_rooms_report)
}

test "the plan comes from a file or from standard input" with scenarios {
  with_tool(() => {
    expect run_command("plan.json") == CommandResult { stdout: two_rooms_report }
    expect run_command("-", input: two_rooms) == CommandResult { stdout: two_rooms_report }
  })
}

test "a plan that can't be read exits with 2" with scenarios {
  with_tool(() => {
    expect run_command("x")
      == CommandResult { exit_code: 2, stderr: "remodel: \"x\": no such file or folder\n" }
    expect run_command("-", input: [0xff])
      == CommandResult { exit_code: 2, stderr: "remodel: the plan isn't UTF-8\n" }
    expect run_command("-", input: two_rooms.replace("G.02", "G.01"))
      == CommandResult { exit_code: 2, stderr: "remodel: floor G: two rooms have the id G.01\n" }
  })
}

test "a tolerance that's too small for the wall leaves findings, and exits with 1" with scenarios {
  with_tool(() => {
    expect run_command("plan.json --tolerance 50").exit_code == 0
    strict = run_command("plan.json -t 49")
    expect strict.exit_code == 1
    expect strict.stdout.lines()[..4] == [
      "Floor G: 2 rooms, 8 walls, 1 door, 3 findings",
      "  ! a gap of 100 mm is left open between rooms G.01 and G.02 near (4050, 1495)",
      "  ! room G.02 has no door",
      "  ! door D2 at (4040, 1500) isn't attached: it would lead into a gap between rooms",
    ]

    expect run_command("plan.json -t -1").exit_code == 2
  })
}

test "--thickest-wall is a whole number from 0 to 2000" with scenarios {
  with_tool(() => {
    for value in ["2001", "-1", "340.5", "thick", ""] {
      refused = run_command("plan.json --thickest-wall {value}")
      expect refused.exit_code == 2 and refused.stdout == ""
    }

    expect run_command("plan.json --thickest-wall 2001").stderr.contains("2000")
  })
}

test "a name can't put control characters in the report" with scenarios {
  with_tool(() => {
    hostile = two_rooms.replace(each("G.02", "Transport"), `a\n\u001b[2J`)
    printed = run_command("-", input: hostile).stdout
    expect printed.lines().size == two_rooms_report.lines().size and not printed.has(0x1b)
  })
}

test "--out saves the model" with scenarios {
  with_tool(() => {
    expect run_command("plan.json --out model.json") == CommandResult { stdout: two_rooms_report }
    expect read_file("model.json") == two_rooms_model
    expect run_command("plan.json --out missing/model.json").exit_code == 3
  })
}

test "the model records --thickest-wall after the tolerance, unless it's 0" with scenarios {
  tolerance = `  "tolerance": 150,` + "\n"
  with_tool(() => {
    for (thickest, entry) in [(0, ""), (2000, "  \"thickest_wall\": 2000,\n")] {
      expect run_command("plan.json --thickest-wall {thickest} --out model.json")
        == CommandResult { stdout: two_rooms_report }
      expect read_file("model.json") == two_rooms_model.replace(tolerance, tolerance + entry)
    }
  })
}

test "the model says that a room is common just before its outline, or not at all" with scenarios {
  outline = "          \"outline\""
  with_tool(() => {
    for (value, entry) in [("true", "          \"common\": true,\n"), ("false", ""), ("null", "")] {
      input = with_fields(two_rooms.utf8_lossy(), `"common": ` + value)
      expect run_command("- --out model.json", input: input)
        == CommandResult { stdout: two_rooms_report }
      expect read_file("model.json") == two_rooms_model.replace(outline, entry + outline)
    }
  })
}

test "the model can't replace the plan" with scenarios {
  floor = floor_json([room_a, as_common(box_json("C", 0, 3200, 4000, 5000))], ["2000, 3100"])
  drawn: Text = each(two_rooms.utf8_lossy(), plan_json([floor]))
  with_tool(() => {
    write_file("plan.json", drawn)
    expect run_command("plan.json --out ./plan.json")
      == CommandResult { exit_code: 2, stderr: "remodel: --out would replace the plan\n" }
    expect read_file("plan.json") == drawn
  })
}

test "whatever fails, the model is saved whole or not at all" with scenarios {
  with_tool(() => check_all_or_nothing("plan.json --out model.json"))
}

test "two runs that save one model act as if one ran after the other" with scenarios {
  with_tool(() => check_concurrent("plan.json -o model.json", "plan.json -t 60 -o model.json"))
}
