// warmup MISSION
//
// Exits with 0 if it printed a plan, even one that drops activities, with 1 for a mistake in the
// mission, with 2 for a wrong command line or a file that can't be read, and with 3 if output was
// lost.
import cli
import io
import system
import ./mission_file
import ./planner
import ./report

// Places a Mars rover's movements and heater periods through the day, to save battery energy.
data Options {
  mission: cli.FileOrDash,  // a JSON file of the forecast, zones and activities, or - for stdin
}

Options is cli.Cli { mission as "MISSION" }

fn main() -> u8 {
  // The only plan that's printed is one for the mission that was read.
  claim before report.render(plan) {
    any mission_file.parse(_) returned mission { identical(plan.mission, mission) }
  }

  options = cli.read<Options>("warmup") catch e { return cli.report(e) }
  source = io.reader_or_stdin(options.mission.path()).read_all() catch e {
    return report_error(2, "{e}")
  }

  mission = mission_file.parse(source) catch e { return report_error(1, e.message) }
  text = report.render(planner.make_plan(mission))
  io.with_stdout(add => add(text)) catch e { return report_error(3, "output was lost: {e}") }
  0
}

fn report_error(exit_code: u8, message: Str) -> u8 {
  io.report(exit_code, "warmup: {system.unquoted_line(message)}")
}
