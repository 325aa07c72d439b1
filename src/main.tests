// These tests run the real main on a simulated machine.
import server/scenarios { CommandResult, run_command, start_command, write_file }
import ./clock

const desk_json = `{"call_handle_seconds": 180, "ticket_handle_seconds": 600, `
  + `"answer_percent": 80, "answer_within_seconds": 20, "shifts": [{"length": "1:30", `
  + `"breaks": [{"minutes": 15, "earliest_start": "0:30", "latest_start": "0:45"}]}]}`

const day_csv = "time,calls,tickets\n09:00,20,2\n09:30,5,1\n10:00,10,4\n"

// Only this file can name `main`, so command.tests gets its machines from here.
pub fn with_files(files: [(Str, [u8])], scene: fn()) {
  scenarios.run(main, autostart: false, files: files, scene)
}

fn with_tool(scene: fn()) { with_files([("day", day_csv), ("desk", desk_json)], scene) }

fn refused(message: Str) -> CommandResult {
  CommandResult { exit_code: 2, stderr: "shift-shapes: {message}\n" }
}

fn report_with(exit_code: u8, report: [u8]) -> CommandResult {
  CommandResult { exit_code, stdout: report.utf8_lossy() }
}

test "bad input is refused with its file's name, and nothing is planned" with scenarios {
  with_tool(() => {
    expect run_command("nowhere desk") == refused("nowhere: no such file or folder")
    write_file("gap", day_csv.replace("09:30", "11:00"))
    expect run_command("gap desk")
      == refused("gap: line 3: expected 09:30, as a day has a row for each half hour")
    write_file("perfect", desk_json.replace(": 80", ": 100"))
    expect run_command("day perfect")
      == refused(`perfect: "answer_percent": must be at least 1 and below 100: write 80 for 80%`)
    expect run_command("day").exit_code == 2
  })
}

test "a target of 0.8 is refused, since it means 80% in a spreadsheet" with scenarios {
  with_tool(() => {
    write_file("share", desk_json.replace(": 80", ": 0.8"))
    expect run_command("day share")
      == refused(`share: "answer_percent": must be at least 1 and below 100: write 80 for 80%`)
  })
}

const csv_header = "day,start,length,kind,breaks,ticket_work\n"

// `shifts` go in the desk's file.
fn run_with(volumes_csv: Str, shifts: Str, options: Str) -> CommandResult {
  write_file("volumes", volumes_csv)
  write_file("settings", "{desk_json.cut('[').0}[{shifts}]}")
  run_command("volumes settings {options}")
}

// A day with the calls and tickets of each half hour.
fn day_of(periods: [(F64, Int)], opens: Int = 540) -> Text {
  var rows = "time,calls,tickets\n"
  for i, (calls, tickets) in periods {
    rows.add("{clock.time_text(opens + i * 30)},{calls},{tickets}\n")
  }

  rows
}

// A permitted shift with a break of half an hour.
fn with_break(length: Str, earliest: Str, latest: Str) -> Text {
  `{"length": "`
    + length
    + `", "breaks": [{"minutes": 30, `
    + "\"earliest_start\": \"{earliest}\", \"latest_start\": \"{latest}\"}]}"
}

fn two_hours(earliest: Str = "0:30", latest: Str = "1:00") -> Text {
  with_break("2:00", earliest, latest)
}

test "an option that takes a value is refused if it's given twice" with scenarios {
  (option, first, other) = each(
    ("--keep", "early", "late"),
    ("--max-people", "1", "5"),
    ("--backlog", "0", "3"),
    ("--max-backlog", "0", "9"),
    ("--no-breaks", "10:00-11:00", "14:00-15:00"),
  )
  arguments =
    "{option}{each(" ", "=")}{first} day desk {option}{each(" ", "=")}{each(other, first)}"
  with_tool(() => {
    for name in ["early", "late"] { write_file(name, "start,length\n09:00,1:30\n") }
    expect run_command(arguments) == refused("{option} was given twice (see --help)")
  })
}

test "a flag may be given twice, since nothing is lost" with scenarios {
  with_tool(() => {
    write_file("kept", "start,length\n09:00,1:30\n")
    once = "day desk --keep kept --keep-only --csv"
    expect run_command("{once} --keep-only --csv") == run_command(once)
  })
}

fn calls_of(calls: [Int], opens: Int = 540) -> Text {
  day_of(calls.map(count => (F64(count), 0)), opens)
}

fn csv_of(rows: Str) -> CommandResult { CommandResult { stdout: csv_header + rows } }

const no_breaks_report: [u8] = embed "../test/no_breaks_report.txt"
const no_breaks_short_report: [u8] = embed "../test/no_breaks_short_report.txt"

test "--no-breaks is kept though it adds hours, or leaves the phones short" with scenarios {
  with_tool(() => {
    shifts = two_hours() + `, {"length": "0:30", "breaks": [], "max_people": 1}`
    expect run_with(calls_of([2, 0, 2, 2]), shifts, "--no-breaks 09:30-10:00")
      == report_with(0, no_breaks_report)
    options = "--no-breaks 10:00-10:30 --max-people 2"
    expect run_with(calls_of([5, 2, 2, 5, 5]), with_break("2:30", "0:30", "1:30"), options)
      == report_with(1, no_breaks_short_report)
  })
}

test "breaks may touch both ends of --no-breaks, which may pass midnight" with scenarios {
  shift = with_break("3:00", "0:30", "2:00")
  with_tool(() => {
    expect run_with(calls_of([5, 2, 2, 2, 2, 5]), shift, "--no-breaks 10:00-11:00 --csv")
      == csv_of(",09:00,3:00,1,09:30-10:00,\n,09:00,3:00,1,11:00-11:30,\n")
    expect run_with(calls_of([5, 2, 2, 2, 2, 5], 1350), shift, "--no-breaks 23:30-00:30 --csv")
      == csv_of(",22:30,3:00,1,23:00-23:30,\n,22:30,3:00,1,00:30-01:00,\n")
  })
}

test "--no-breaks goes by the clock on every day, and allows ticket work" with scenarios {
  week = "day,time,calls,tickets\n"
    + "Mon,09:00,2,4\nMon,09:30,0,0\nMon,10:00,2,0\nMon,10:30,0,0\nMon,11:00,2,0\n"
    + "Tue,08:30,2,5\nTue,09:00,0,0\nTue,09:30,0,0\nTue,10:00,0,0\nTue,10:30,2,0\n"
    + "Sat,13:00,2,0\nSat,13:30,0,0\nSat,14:00,2,0\nSat,14:30,2,0\nSat,15:00,2,0\n"
  with_tool(() => {
    expect run_with(week, with_break("2:30", "0:30", "1:30"), "--no-breaks 08:00-10:00 --csv")
      == csv_of(
        "Mon,09:00,2:30,1,10:30-11:00,09:30-10:00\nTue,08:30,2:30,1,10:00-10:30,09:00-10:00\n"
          + "Sat,13:00,2:30,1,13:30-14:00,\n"
      )
  })
}

test "if --no-breaks rules out every shift, the day is shown as understaffed" with scenarios {
  with_tool(() => {
    run = run_command("day desk --no-breaks 09:30-10:00")
    expect run.exit_code == 1 and run.stdout.contains("\nShifts: 0,")
    expect run.stdout.contains("\nUnderstaffed: 90 minutes\n")
  })
}

test "--no-breaks takes one span of two different half hours" with scenarios {
  value = each("10:15-11:00", "10:00-10:00", "10:00", "", "10:00-11:00 --no-breaks 14:00-15:00")
  with_tool(() => {
    run = run_command("day desk --csv --no-breaks {value}")
    expect run.exit_code == 2 and run.stdout.is_empty()
    expect run.stderr.lines()[0].contains("--no-breaks")
  })
}

// Plans one person from 08:00, with a break of 15 minutes and then lunch. Each window is its
// earliest and latest start.
fn run_with_lunch(
  calls: [Int],
  lunch: Int,
  windows: [(Str, Str); 2],
  options: Str,
) -> CommandResult {
  breaks = List.filled_by(2, i => {
    "\{\"minutes\": {[15, lunch][i]}, \"earliest_start\": \"{windows[i].0}\","
      + " \"latest_start\": \"{windows[i].1}\"}"
  })

  shift =
    "\{\"length\": \"{clock.length_text(calls.size * 30)}\", \"breaks\": [{breaks.join(",")}]}"
  write_file("volumes", calls_of(calls, 480))
  write_file("settings", "{desk_json.replace(": 180", ": 240").cut('[').0}[{shift}]}")
  run_command("volumes settings --max-people 1 {options}")
}

const quiet_lunch_report: [u8] = embed "../test/quiet_lunch_report.txt"

test "a short break leaves the quiet time to lunch" with scenarios {
  day = List.filled_by(16, period => Int(period / 2 != 4))
  lunch: (Str, Str) = ("3:30", "5:30")
  with_tool(() => {
    report = run_with_lunch(day, 60, [("1:30", "4:00"), lunch], "--no-breaks 13:00-13:30").stdout
    expect report.contains("\nUnderstaffed: 15 minutes\n") and report.contains(" 12:00-13:00  -\n")
    expect run_with_lunch(day, 60, [("3:45", "4:00"), lunch], "--no-breaks 13:00-13:30 --csv")
      == CommandResult { ..csv_of(",08:00,8:00,1,11:45-12:00 12:00-13:00,\n"), exit_code: 1 }
  })
}

test "the report shows just the short break as understaffed" with scenarios {
  with_tool(() => {
    windows: [(Str, Str); 2] = [("1:45", "2:30"), ("2:00", "3:15")]
    expect run_with_lunch([1, 1, 1, 1, 0, 1, 1, 1], 30, windows, "--no-breaks 10:30-11:00")
      == report_with(1, quiet_lunch_report)
  })
}

// Changes one byte of an input, or cuts the input short there.
fn damaged(text: Str, position: u16, new_byte: u8?) -> List<u8> {
  var bytes = copy text.bytes
  index = Int(position) % bytes.size
  if new_byte is some(byte) { bytes[index] = byte } else { bytes.truncate(index) }
  bytes
}

test "damaged input is planned or refused" (position: u16, new_byte: u8?) with scenarios {
  with_tool(() => {
    write_file("bad_day", damaged(day_csv, position, new_byte))
    write_file("bad_desk", damaged(desk_json, position, new_byte))
    kept = "day,start,length,people,kind,breaks\n,09:00,1:30,2,1,09:35-09:50\n,09:00,1:30,,,\n"
    write_file("bad_kept", damaged(kept, position, new_byte))
    for arguments in ["bad_day desk", "day bad_desk", "day desk --keep bad_kept"] {
      run = run_command(arguments)
      expect run.exit_code <= 2 and run.stdout.is_empty() == (run.exit_code == 2)
    }
  })
}

test "a reader that goes away ends the tool with 141" with scenarios {
  with_tool(() => {
    process = start_command("day desk")
    process.close_output()
    expect process.wait_for_exit(1m) == 141
  })
}
