// Runs the real command on a simulated machine, for main.tests and the main_*.tests beside it.
import csv
import server/scenarios { CommandResult, run_command }
import ./clock
import ./desk { ShiftRule }
import ./main { with_files }
import ./samples { rule }
import ./volumes { Day, Period }

// Each run has a new machine, with only these files on it.
pub fn run_on(files: [(Str, [u8])], arguments: Str) -> CommandResult {
  var outcome: CommandResult? = none
  with_files(files, () => { outcome = run_command(arguments) })
  outcome else panic("the command was run")
}

// Plans these days. If there's a `kept` file, it's given to `--keep`.
pub fn run_plan(days: [Day], desk: Str, options: Str = "", kept: Str? = none) -> CommandResult {
  rows = volumes_csv(days)
  shifts = kept else return run_on([("volumes", rows), ("desk", desk)], "volumes desk {options}")
  run_on(
    [("volumes", rows), ("desk", desk), ("kept", shifts)],
    "volumes desk --keep kept {options}",
  )
}

// A day with the calls and the tickets of each half hour. It has no tickets if they're left out.
pub fn day(calls: [F64], tickets: [Int] = [], opens: Str = "09:00", name: Str = "") -> Day {
  Day {
    name,
    opens: clock.parse(opens) else panic("expected a time"),
    periods: List.filled_by(calls.size, i => Period {
      calls: calls[i],
      tickets: if tickets.is_empty() { 0 } else { tickets[i] },
    }),
  }
}

// It only has a `day` column if the days have names.
pub fn volumes_csv(days: [Day]) -> Text {
  first = if days[0].name.is_empty() { 1 } else { 0 }
  var rows: List<List<Text>> = [["day", "time", "calls", "tickets"]], text = ""
  for each in days {
    for i, period in each.periods {
      rows.push([each.name, each.time(i * 30), "{period.calls}", "{period.tickets}"])
    }
  }

  for row in rows { csv.add_exact_row(edit text, row[first..], ',') }
  text
}

pub fn desk_json(
  shifts: [ShiftRule],
  call_seconds: Int = 180,
  ticket_seconds: Int = 600,
  percent: F64 = 80.0,
  within_seconds: Int = 20,
) -> Text {
  """
    \{"call_handle_seconds": {call_seconds}, "ticket_handle_seconds": {ticket_seconds},
    "answer_percent": {percent}, "answer_within_seconds": {within_seconds},
    "shifts": [{shifts.map(shift => shift_json(shift)).join(", ")}]}
    """
}

fn shift_json(shift: ShiftRule) -> Text {
  breaks = shift.breaks.map(each => {
    "\{\"minutes\": {each.minutes}, \"earliest_start\": \"{each.earliest_start}\","
      + " \"latest_start\": \"{each.latest_start}\"}"
  })

  var fields = "\"length\": \"{shift.length}\""
  if not breaks.is_empty() { fields.add(", \"breaks\": [{breaks.join(", ")}]") }
  if shift.max_people is some(most) { fields.add(", \"max_people\": {most}") }
  "\{{fields}}"
}

pub fn at_most(people: Int, shift: ShiftRule) -> ShiftRule {
  ShiftRule { ..shift, max_people: people }
}

pub fn one_hour() -> ShiftRule { rule(60, []) }

// It has a break of half an hour, which starts 30 to 60 minutes in.
pub fn two_hours() -> ShiftRule { rule(120, [(30, 30, 60)]) }

// For tests in which the input hardly matters. Four of these shifts cover this day.
pub fn small_shift() -> ShiftRule { rule(90, [(15, 30, 45)]) }

pub fn small_day() -> Day { day([20, 5, 10], [2, 1, 4]) }

pub fn small_desk() -> Text { desk_json([small_shift()]) }

pub fn refused(message: Str) -> CommandResult {
  CommandResult { exit_code: 2, stderr: "shift-shapes: {message}\n" }
}

pub fn report_with(exit_code: u8, report: [u8]) -> CommandResult {
  CommandResult { exit_code, stdout: report.utf8_lossy() }
}

pub fn csv_with(exit_code: u8, rows: Str) -> CommandResult {
  CommandResult { exit_code, stdout: "day,start,length,kind,breaks,ticket_work\n{rows}" }
}

pub fn lines_starting(run: CommandResult, start: Str) -> List<Text> {
  run.stdout.lines().filter(line => line.starts_with(start)).map(line => "{line}")
}
