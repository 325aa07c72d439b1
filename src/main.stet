// The command: it reads the two files, plans each day and prints the report.
import cli
import io
import system
import ./backlog { Backlog }
import ./desk { People }
import ./draft { Limits, default_people }
import ./plan
import ./report
import ./volumes

// Plans help desk shifts and breaks from call and ticket volumes.
data Options {
  volumes: cli.File,  // a CSV file with the columns time, calls, tickets and, optionally, day
  desk: cli.File,  // a JSON file of handling times, the answer target and permitted shifts
  backlog: Tickets = 0,  // tickets that are waiting at the start
  max_people: People = default_people,  // plan at most this many shifts a day
  max_backlog: Tickets?,  // add hours until each day carries forward at most this many tickets
}

type Tickets = Int where 0 <= it <= 1_000_000_000

Options is cli.Cli { volumes as "VOLUMES", desk as "DESK" }

// Each case holds the message for the user.
type Failure = bad_input(Text) | lost_output(Text)

fn read(file: cli.File) -> Text {
  io.read_text(file.path()) catch e { fail Failure.bad_input("{e.unquoted()}") }
}

// Returns whether every day's plan meets its targets.
fn run(options: Options) -> Bool {
  volumes_text = read(options.volumes)
  desk_text = read(options.desk)
  days = volumes.parse(volumes_text) catch e {
    fail Failure.bad_input("{options.volumes.text()}: {e.message}")
  }

  settings = desk.parse(desk_text) catch e { fail Failure.bad_input("{options.desk.text()}: {e}") }
  limits = Limits { people: options.max_people, backlog: options.max_backlog }
  var meets_targets = true, waiting = Backlog(options.backlog, settings.ticket_handle_seconds)
  io.with_stdout(print => {
    for index, day in days {
      planned = plan.plan_day(settings, day, waiting, limits)
      waiting = planned.ledger.closing
      if not planned.meets_targets() { meets_targets = false }
      if index > 0 { print("\n") }
      print(report.describe(settings, planned))
    }
  }) catch e {
    fail Failure.lost_output("the report is incomplete: {e.text()}")
  }

  meets_targets
}

fn report_error(exit_code: u8, message: Str) -> u8 {
  io.report(exit_code, "shift-shapes: {system.unquoted_line(message)}")
}

fn main() -> u8 {
  options = cli.read<Options>("shift-shapes") catch e { return cli.report(e) }
  meets_targets = run(options) catch failure {
    return match failure {
      :bad_input(message) => report_error(2, message)
      :lost_output(message) => report_error(3, message)
    }
  }

  if meets_targets { 0 } else { 1 }
}
