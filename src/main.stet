// The command: it reads the files, plans each day and prints the report.
import cli
import io
import system
import ./backlog { Backlog }
import ./demand { Limits, default_people }
import ./desk { Desk, People }
import ./plan { plan_day }
import ./report
import ./roster { Roster }
import ./rush { Rush }
import ./volumes { Day }

// Plans help desk shifts and breaks from call and ticket volumes.
data Options {
  volumes: cli.File,  // a CSV file with the columns time, calls, tickets and, optionally, day
  desk: cli.File,  // a JSON file of handling times, the answer target and permitted shifts
  backlog: Tickets = 0,  // tickets that are waiting at the start
  max_people: People = default_people,  // plan at most this many shifts a day
  max_backlog: Tickets?,  // add hours until each day carries forward at most this many tickets
  no_breaks: Rush?,  // a time when nobody is on a break, like 10:00-11:00
  keep: cli.File?,  // a CSV file of shifts that must be in the plan, by their start and length
  keep_only: Bool,  // add no shifts to the kept ones
  csv: Bool,  // print the shifts as CSV, in place of the report
} where keep is not none or not keep_only, "--keep-only needs --keep"

type Tickets = Int where 0 <= it <= 1_000_000_000

Options is cli.Cli {
  volumes as "VOLUMES", desk as "DESK", no_breaks as "--no-breaks SPAN"
}

// Each case holds the message for the user.
type Failure = bad_input(Text) | lost_output(Text)

fn read(file: cli.File) -> Text {
  io.read_text(file.path()) catch e { fail Failure.bad_input("{e.unquoted()}") }
}

// Returns whether every day's plan meets its targets.
fn run(options: Options) -> Bool {
  // All that was read is planned, just as it was read.
  claim if succeeds { print_plans.calls.size == 1 }
  claim before print_plans(used_desk, used_days, _, used_options) {
    (last desk.parse returned read_desk and identical(used_desk, read_desk))
      and (last volumes.parse returned read_days and identical(used_days, read_days[..]))
      and identical(used_options, options)
  }

  claim before print_plans(_, _, used_staff, _) {
    if options.keep is none {
      used_staff is none
    } else {
      last roster.parse returned read_staff and identical(used_staff, some(read_staff))
    }
  }

  volumes_text = read(options.volumes)
  desk_text = read(options.desk)
  days = volumes.parse(volumes_text) catch e {
    fail Failure.bad_input("{options.volumes.text()}: {e.message}")
  }

  settings = desk.parse(desk_text) catch e { fail Failure.bad_input("{options.desk.text()}: {e}") }
  file = options.keep else return print_plans(settings, days, none, options)
  kept_text = read(file)
  staff = {
    // These come first, since a misnamed column may be why a row is refused.
    for name in roster.ignored_columns(kept_text) {
      Log.line(notice("{file.text()}: the column \"{name}\" is ignored"))
    }

    roster.parse(kept_text, settings.shifts, days, options.max_people, options.no_breaks)
  } catch e {
    fail Failure.bad_input("{file.text()}: {e.message}")
  }

  print_plans(settings, days, staff, options)
}

// Plans and prints one day at a time, and returns whether every plan meets its targets.
fn print_plans(settings: Desk, days: [Day], staff: Roster?, options: Options) -> Bool {
  // Every day is planned once and in order, by the manager's settings and limits.
  claim if succeeds { plan_day.calls.size == days.size }
  claim before plan_day(used, day, _, limits, _, no_breaks) {
    identical(used, settings)
      and plan_day.calls.size < days.size
      and identical(day, days[plan_day.calls.size])
      and limits.people == options.max_people
      and limits.backlog == options.max_backlog
      and limits.may_add == (not options.keep_only)
      and no_breaks == options.no_breaks
  }

  // It's given the shifts that are kept on that day.
  claim before plan_day(_, day, _, _, kept, _) {
    if staff is some(rows) { kept == some(rows.kept_on(day)) } else { kept is none }
  }

  // A day opens with just what the last one closed with, including its unfinished work.
  claim before plan_day(_, _, opening, _, _, _) {
    (plan_day never called and opening.tickets == options.backlog and opening.started_seconds == 0)
      or (last plan_day returned previous and opening == previous.ledger.closing)
  }

  claim if succeeds {
    result == every plan_day(_, _, _, _, _, _) returned planned { planned.is_on_target() }
  }

  // Each plan goes to the report as it is.
  claim if succeeds {
    report.describe.calls.size == (if options.csv { 0 } else { days.size })
      and report.csv_rows.calls.size == (if options.csv { days.size } else { 0 })
  }

  claim before report.csv_rows(shown) {
    last plan_day returned planned and identical(shown, planned)
  }

  claim before report.describe(used, shown) {
    identical(used, settings) and last plan_day returned planned and identical(shown, planned)
  }

  limits = Limits {
    people: options.max_people,
    backlog: options.max_backlog,
    may_add: not options.keep_only,
  }

  var meets_targets = true, waiting = Backlog(options.backlog, settings.ticket_handle_seconds)
  io.with_stdout(print => {
    if options.csv { print(report.csv_header) }
    for index, day in days {
      kept = staff.map(rows => rows.kept_on(day))
      planned = plan_day(settings, day, waiting, limits, kept, options.no_breaks)
      waiting = planned.ledger.closing
      if not planned.meets_targets() { meets_targets = false }
      if index > 0 and not options.csv { print("\n") }
      print(if options.csv { report.csv_rows(planned) } else { report.describe(settings, planned) })
    }
  }) catch e {
    fail Failure.lost_output("the report is incomplete: {e.text()}")
  }

  meets_targets
}

fn notice(message: Str) -> LogLine { "shift-shapes: {system.unquoted_line(message)}" }

fn main() -> u8 {
  claim every print_plans(_, _, _, _) returned on_target {
    result == if on_target { 0 } else { 1 }
  }

  options = cli.read<Options>("shift-shapes", reject_repeats: true) catch e { return cli.report(e) }
  meets_targets = run(options) catch failure {
    return match failure {
      :bad_input(message) => io.report(2, notice(message))
      :lost_output(message) => io.report(3, notice(message))
    }
  }

  if meets_targets { 0 } else { 1 }
}
