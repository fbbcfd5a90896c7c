// These tests run the real main on a simulated machine.
import server/scenarios { CommandResult, run_command }

const two_rooms: [u8] = embed "../examples/two-rooms.json"

fn with_tool(scene: fn()) {
  scenarios.run(main, autostart: false, files: [("plan.json", two_rooms)], scene)
}

test "the plan comes from a file or from standard input" with scenarios {
  with_tool(() => {
    from_file = run_command("plan.json")
    expect from_file.exit_code == 0 and from_file.stdout.contains("12.00")
    expect run_command("-", input: two_rooms) == from_file
  })
}

test "a plan that can't be read exits with 2" with scenarios {
  with_tool(() => {
    expect run_command("x")
      == CommandResult { exit_code: 2, stderr: "remodel: \"x\": no such file or folder\n" }
    expect run_command("-", input: [0xff])
      == CommandResult { exit_code: 2, stderr: "remodel: the plan isn't UTF-8\n" }
    expect run_command("-", input: two_rooms.replace("G.02", "G.01"))
      == CommandResult { exit_code: 2, stderr: "remodel: floor G: two rooms have the id G.01\n" }
  })
}
