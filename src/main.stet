// The command: it reads the arguments and the plan, and writes the results.
import cli
import io
import system
import ./area { in_square_metres }
import ./plan

// Remodels separately drawn room outlines into shared walls, doors and adjoining spaces.
data Options {
  plan: cli.FileOrDash,  // the floor plans, as JSON, or - for standard input
}

Options is cli.Cli { plan as "PLAN" }

// Each holds the message for the user.
type Failure = bad_input(Text) | write_failed(Text)

fn read_plan(file: cli.FileOrDash) -> List<plan.Floor> {
  bytes = io.reader_or_stdin(file.path()).read_all() catch e { fail Failure.bad_input("{e}") }
  source = bytes.utf8() else fail Failure.bad_input("the plan isn't UTF-8")
  plan.read_floors(source) catch e { fail Failure.bad_input(e.message) }
}

fn run(options: Options) {
  var text = ""
  for floor in read_plan(options.plan) {
    for room in floor.rooms {
      text.add("{room.id} {in_square_metres(room.shape.area())}\n")
    }
  }

  io.with_stdout(add => add(text)) catch e {
    fail Failure.write_failed("the report is incomplete: {e}")
  }
}

fn report_error(exit_code: u8, message: Str) -> u8 {
  io.report(exit_code, "remodel: {system.unquoted_line(message)}")
}

fn main() -> u8 {
  options = cli.read<Options>("remodel") catch e { return cli.report(e) }
  run(options) catch failure {
    return match failure {
      :bad_input(message) => report_error(2, message)
      :write_failed(message) => report_error(3, message)
    }
  }

  0
}
