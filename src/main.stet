// The command: it reads the arguments and the plan, and writes the results.
import cli
import io
import system
import ./export { model_json }
import ./findings { findings_of }
import ./geometry { ThickestWall, Tolerance }
import ./model { remodel }
import ./plan
import ./report { report }

// Remodels separately drawn room outlines into shared walls, doors and adjoining spaces.
data Options {
  plan: cli.FileOrDash,             // the floor plans, as JSON, or - for standard input
  out: cli.File?,                   // write the building model here, as JSON
  tolerance: Tolerance = 150,       // how far an edge may move, in millimetres
  thickest_wall: ThickestWall = 0,  // take wider gaps, up to this many millimetres, for thick walls
}

Options is cli.Cli {
  plan as "PLAN",
  out as "-o --out MODEL",
  tolerance as "-t --tolerance MM",
  thickest_wall as "--thickest-wall MM"
}

// Each holds the message for the user.
type Failure = bad_input(Text) | write_failed(Text)

fn read_plan(file: cli.FileOrDash) -> List<plan.Floor> {
  bytes = io.reader_or_stdin(file.path()).read_all() catch e { fail Failure.bad_input("{e}") }
  source = bytes.utf8() else fail Failure.bad_input("the plan isn't UTF-8")
  plan.read_floors(source) catch e { fail Failure.bad_input(e.message) }
}

fn is_standard_input(path: Path) -> Bool {
  :ok(input) = Stdin.stat_file() else return false  // It's a pipe or a terminal.
  found = io.stat(path) catch e { fail Failure.bad_input("{e}") }
  found is some(file) and file.is_same_file(input)
}

fn would_replace_plan(options: Options) -> Bool {
  out = options.out else return false
  plan_path = options.plan.path() else return is_standard_input(out.path())
  io.is_same_file(plan_path, out.path()) catch e { fail Failure.bad_input("{e}") }
}

// Returns the exit code, which is 1 if there are findings.
fn run(options: Options) -> u8 {
  if would_replace_plan(options) { fail Failure.bad_input("--out would replace the plan") }

  floors =
    read_plan(options.plan).map(floor => remodel(floor, options.tolerance, options.thickest_wall))
  findings = floors.map(floor => findings_of(floor))
  if options.out is some(out) {
    contents = model_json(floors, findings, options.tolerance, options.thickest_wall)
    io.save_or_print(out.path(), add => add(contents)) catch e {
      fail Failure.write_failed("the model may not have been saved: {e}")
    }
  }

  io.with_stdout(add => add(report(floors, findings))) catch e {
    fail Failure.write_failed("the report is incomplete: {e}")
  }

  if findings.all(of_floor => of_floor.is_empty()) { 0 } else { 1 }
}

fn report_error(exit_code: u8, message: Str) -> u8 {
  io.report(exit_code, "remodel: {system.unquoted_line(message)}")
}

fn main() -> u8 {
  options = cli.read<Options>("remodel") catch e { return cli.report(e) }
  run(options) catch failure {
    match failure {
      :bad_input(message) => report_error(2, message)
      :write_failed(message) => report_error(3, message)
    }
  }
}
