// Helpers that run the real main on a simulated machine.
import server/scenarios { CommandResult, run_command }
import ../main
import ./plans { plan_json, two_rooms }

pub fn with_tool(scene: fn()) {
  scenarios.run(main.main, autostart: false, files: [("plan.json", two_rooms)], scene)
}

pub fn expect_report(floors: [Text], stdout: Str, exit_code: u8 = 0, options: Str = "") {
  expect run_command("- {options}", input: plan_json(floors)) == CommandResult { exit_code, stdout }
}

// The first paragraph of the report on a floor, which has its counts and its findings. With
// --thickest-wall, the rest of the report must be as it is without.
pub fn summary_of(floor: Text, thickest: Int? = none) -> List<Text> {
  input = plan_json([floor])
  plain = run_command("-", input: input)
  ran = match thickest {
    some(limit) => run_command("- --thickest-wall {limit}", input: input)
    none => plain
  }

  (summary, accounts) = ran.stdout.cut_text("\n\n")
  expect accounts == plain.stdout.cut_text("\n\n").1
  expect ran.exit_code == if summary.contains("  ! ") { 1 } else { 0 }
  summary.lines().map(line => "{line}")
}
