// These tests run the real main on a simulated machine.
import csv
import server/scenarios { CommandResult, run_command, start_command, write_file }
import ./clock
import ./samples { Few }

const desk_json = `{"call_handle_seconds": 180, "ticket_handle_seconds": 600, `
  + `"answer_percent": 80, "answer_within_seconds": 20, "shifts": [{"length": "1:30", `
  + `"breaks": [{"minutes": 15, "earliest_start": "0:30", "latest_start": "0:45"}]}]}`

const day_csv = "time,calls,tickets\n09:00,20,2\n09:30,5,1\n10:00,10,4\n"

// Only this file can name `main`, so command.tests gets its machines from here.
pub fn with_files(files: [(Str, [u8])], scene: fn()) {
  scenarios.run(main, autostart: false, files: files, scene)
}

fn with_tool(scene: fn()) { with_files([("day", day_csv), ("desk", desk_json)], scene) }

fn refused(message: Str) -> CommandResult {
  CommandResult { exit_code: 2, stderr: "shift-shapes: {message}\n" }
}

fn report_with(exit_code: u8, report: [u8]) -> CommandResult {
  CommandResult { exit_code, stdout: report.utf8_lossy() }
}

// Plans days of one half hour, each given as its calls and tickets, with one person at most.
// A ticket takes 45 minutes.
fn run_short_days(days: [(Int, Int)], options: Str) -> CommandResult {
  write_file(
    "slow",
    `{"call_handle_seconds": 180, "ticket_handle_seconds": 2700, "answer_percent": 80, `
      + `"answer_within_seconds": 20, "shifts": [{"length": "0:30", "max_people": 1}]}`,
  )
  var rows = "day,time,calls,tickets\n"
  for day, (calls, tickets) in days { rows.add("{day},09:00,{calls},{tickets}\n") }
  write_file("days", rows)
  run_command("days slow {options}")
}

test "bad input is refused with its file's name, and nothing is planned" with scenarios {
  with_tool(() => {
    expect run_command("nowhere desk") == refused("nowhere: no such file or folder")
    write_file("gap", day_csv.replace("09:30", "11:00"))
    expect run_command("gap desk")
      == refused("gap: line 3: expected 09:30, as a day has a row for each half hour")
    write_file("perfect", desk_json.replace(": 80", ": 100"))
    expect run_command("day perfect")
      == refused(`perfect: "answer_percent": must be at least 1 and below 100: write 80 for 80%`)
    expect run_command("day").exit_code == 2
  })
}

test "a target of 0.8 is refused, since it means 80% in a spreadsheet" with scenarios {
  with_tool(() => {
    write_file("share", desk_json.replace(": 80", ": 0.8"))
    expect run_command("day share")
      == refused(`share: "answer_percent": must be at least 1 and below 100: write 80 for 80%`)
  })
}

const csv_header = "day,start,length,kind,breaks,ticket_work\n"

test "--csv prints the report's shifts in its place" with scenarios {
  with_tool(() => {
    expect run_command("day desk --csv") == CommandResult {
      stdout: csv_header
        + ",09:00,1:30,1,09:30-09:45,10:00-10:30\n"
        + ",09:00,1:30,1,09:30-09:45,\n"
        + ",09:00,1:30,1,09:45-10:00,\n"
        + ",09:00,1:30,1,09:45-10:00,\n",
    }
  })
}

test "--csv has one header, quotes only where it must, and keeps the exit code" with scenarios {
  with_tool(() => {
    expect run_short_days([(5, 0)], "--csv --max-people 0")
      == CommandResult { exit_code: 1, stdout: csv_header }
    names = [`"Fri, ""late"""`, "=Sat; early"]
    write_file("week", "day,time,calls,tickets\n{names[0]},09:00,5,0\n{names[1]},23:30,1,0")
    expect run_command("week slow --csv") == CommandResult {
      exit_code: 1,
      stdout: "{csv_header}{names[0]},09:00,0:30,1,,\n{names[1]},23:30,0:30,1,,\n",
    }
  })
}

// `shifts` go in the desk's file.
fn run_with(volumes_csv: Str, shifts: Str, options: Str) -> CommandResult {
  write_file("volumes", volumes_csv)
  write_file("settings", "{desk_json.cut('[').0}[{shifts}]}")
  run_command("volumes settings {options}")
}

fn run_keeping(volumes_csv: Str, shifts: Str, kept_csv: Str, options: Str = "") -> CommandResult {
  write_file("kept", kept_csv)
  run_with(volumes_csv, shifts, "--keep kept {options}")
}

// A day with the calls and tickets of each half hour.
fn day_of(periods: [(F64, Int)], opens: Int = 540) -> Text {
  var rows = "time,calls,tickets\n"
  for i, (calls, tickets) in periods {
    rows.add("{clock.time_text(opens + i * 30)},{calls},{tickets}\n")
  }

  rows
}

// A permitted shift with a break of half an hour.
fn with_break(length: Str, earliest: Str, latest: Str) -> Text {
  `{"length": "`
    + length
    + `", "breaks": [{"minutes": 30, `
    + "\"earliest_start\": \"{earliest}\", \"latest_start\": \"{latest}\"}]}"
}

fn two_hours(earliest: Str = "0:30", latest: Str = "1:00") -> Text {
  with_break("2:00", earliest, latest)
}

const one_hour = `{"length": "1:00"}`
const keep_and_add_report: [u8] = embed "../test/keep_and_add_report.txt"
const keep_only_report: [u8] = embed "../test/keep_only_report.txt"
const keep_blank_breaks_report: [u8] = embed "../test/keep_blank_breaks_report.txt"
const keep_saved_report: [u8] = embed "../test/keep_saved_report.txt"

test "shifts are added around the kept ones, which stay even if nothing needs them" with scenarios {
  with_tool(() => {
    day = day_of([12.0, 11.0, 1.0, 1.0, 0.0, 0.0].map(calls => (calls, 0)))
    kept = "start,length,people\n09:00,1:00,\n11:00,1:00,2\n"
    expect run_keeping(day, one_hour + `, {"length": "2:00"}`, kept)
      == report_with(0, keep_and_add_report)
  })
}

test "--keep-only adds nothing for the phones or the backlog" with scenarios {
  with_tool(() => {
    day = day_of([(4.0, 2), (3.0, 0), (1.0, 0), (0.0, 1), (1.0, 0)])
    kept = "name;start;length;breaks\nlate;09:15;2:00;09:55-10:25\nearly;09:00;1:00;\n"
    expect run_keeping(
      day,
      "{two_hours()}, {one_hour}",
      kept,
      "--keep-only --backlog 2 --max-backlog 0",
    ) == CommandResult { ..report_with(1, keep_only_report), stderr: ignoring(["name"]) }
  })
}

test "blank breaks are placed for each person separately" with scenarios {
  with_tool(() => {
    day = day_of([5.0, 1.0, 0.5, 4.0].map(calls => (calls, 0)))
    expect run_keeping(day, two_hours(), "start,length,people\n09:00,2:00,2\n")
      == report_with(0, keep_blank_breaks_report)
  })
}

test "a header alone keeps nothing, and the report says so" with scenarios {
  with_tool(() => {
    write_file("kept", "start,length\n")
    expect run_command("day desk --keep kept --csv") == run_command("day desk --csv")
    report = run_command("day desk --keep kept").stdout
    expect report.contains(" in all\nKept: 0, added: 4\nService:")
    expect report.contains("People  Kept\n09:00-10:30    1:30       4     0\n")
  })
}

test "two nights are saved, and then reported on" with scenarios {
  friday = `"Fri, late"`
  nights = "day,time,calls,tickets\n{friday},23:00,1,2\n{friday},23:30,0,3\n{friday},00:00,1,0\n"
    + "{friday},00:30,1,0\n{friday},01:00,1,0\n{friday},01:30,1,0\nSat,23:00,4,0\nSat,23:30,1,0\n"
    + "Sat,00:00,2,0\nSat,00:30,4,0\nSat,01:00,0,0\nSat,01:30,0,0\n"
  shifts = "{one_hour}, {two_hours("0:30", "0:30")}, {two_hours("1:00", "1:00")}"
  kept = "day,start,length,kind\n,23:00,2:00,\nSat,23:00,2:00,3\nSat,01:00,1:00,\n"
  saved = "{csv_header}{friday},23:00,2:00,2,23:30-00:00,\n{friday},01:00,1:00,1,,\n"
    + "Sat,23:00,2:00,2,23:30-00:00,\nSat,23:00,2:00,3,00:00-00:30,\nSat,01:00,1:00,1,,01:00-02:00\n"
  with_tool(() => {
    expect run_keeping(nights, shifts, kept, "--csv") == CommandResult { stdout: saved }
    expect run_keeping(nights, shifts, saved, "--keep-only") == report_with(0, keep_saved_report)
  })
}

test "shifts that can't be kept are refused before any day is printed" with scenarios {
  with_tool(() => {
    day = day_of([5.0, 1.0, 1.0, 4.0].map(calls => (calls, 0)))
    late_break = "start,length,breaks\n09:00,2:00,10:00-10:30\n09:00,2:00,10:01-10:31\n"
    expect run_keeping(day, two_hours(), late_break) == refused(
      "kept: line 3: the breaks don't fit kind 1, which has 30 minutes starting from 09:30 to 10:00"
    )

    friday = "Fri,09:00,5,0\nFri,09:30,1,0\nFri,10:00,1,0\nFri,10:30,4,0\n"
    early_close = "day,time,calls,tickets\n{friday}Sat,09:00,1,0\nSat,09:30,1,0\nSat,10:00,1,0\n"
    expect run_keeping(early_close, two_hours(), "start,length\n09:00,2:00\n")
      == refused("kept: line 2: 09:00-11:00 runs outside the opening hours on Sat, 09:00-10:30")

    week = "day,time,calls,tickets\n{friday.replace("Fri", "Mon")}{friday.replace("Fri", "Tue")}"
    limited = two_hours().replace("]}", `], "max_people": 2}`)
    expect run_keeping(week, limited, "day,start,length,people\n,09:00,2:00,2\nTue,09:00,2:00,1\n")
      == refused("kept: kept shifts of kind 1 come to 3 on Tue, but its max_people is 2")
    expect run_keeping(day, two_hours(), "start,length\n09:00,2:00\n", "--csv --max-people 0")
      == refused("kept: kept shifts come to 1, but --max-people is 0")
  })
}

fn ignoring(columns: [Text]) -> Text {
  columns.map(name => "shift-shapes: kept: the column \"{name}\" is ignored\n").join("")
}

test "a misnamed column of kept shifts is named, and not guessed at" with scenarios {
  with_tool(() => {
    day = calls_of([1, 1, 0, 1], 480)
    kept = "start,length,break,count\n08:00,2:00,08:30-09:00,3\n"
    expect run_keeping(day, two_hours(), kept, "--keep-only --csv") == CommandResult {
      stdout: "{csv_header},08:00,2:00,1,09:00-09:30,\n",
      stderr: ignoring(["break", "count"]),
    }
  })
}

test "an ignored column is named even if the file keeps nothing, or a row is refused"
    with scenarios {
  with_tool(() => {
    day = calls_of([1, 1])
    expect run_keeping(day, one_hour, "start,length,Note\n").stderr == ignoring(["note"])
    refusal = refused("kept: line 2: no permitted shift has a length of 2:00")
    expect run_keeping(day, one_hour, "start,length,note\n09:00,2:00,\n")
      == CommandResult { ..refusal, stderr: ignoring(["note"]) + refusal.stderr }
  })
}

// A heading is one of these with some letters cut off its end, and some added.
const headings: List<Text> = ["day", "people", "breaks", "kind", "ticket_work", ""]

type Letters = List<Few> where it.size <= 2

data Heading { like: Few, cut: Few?, added: Letters }

fn Heading.name(self) -> Text {
  word = headings[@like % headings.size]
  word.first_bytes(max(word.size - (@cut else 0), 0))
    + @added.map(i => "aeiksty_1-"[i..=i]).join("")
}

// No column takes "?" as a value, so one that's read gets the file refused.
test "each named column of kept shifts but ticket_work is either read or named, once" (
  drawn: [Heading; 3],
  is_padded: Bool,
  is_csv: Bool,
) with scenarios {
  names = Set.of(drawn.map(heading => heading.name())).keys()
  header = names.map(name => if is_padded { " {name.upper_ascii()} " } else { name }).join(",")
  days = "day,time,calls,tickets\nMon,09:00,1,0\nMon,09:30,9,0\nTue,09:00,1,0\nTue,09:30,1,0\n"
  options = if is_csv { "--keep-only --csv" } else { "--keep-only" }
  with_tool(() => {
    unread = names.filter(name => {
      run_keeping(days, one_hour, "start,length,{name}\n09:00,1:00,?\n", options).exit_code != 2
    })

    plain = run_keeping(days, one_hour, "start,length\n" + "09:00,1:00\n".repeat(2), options)
    row = "09:00,{names.map(name => if unread.has(name) { "?" } else { "" }).join(",")},1:00\n"
    expect run_keeping(days, one_hour, "start,{header},length\n" + row.repeat(2), options)
      == CommandResult {
        ..plain,
        stderr: ignoring(unread.filter(name => name != "ticket_work" and name != "")),
      }
  })
}

test "--keep-only needs --keep, which needs its file" with scenarios {
  with_tool(() => {
    run = run_command("day desk --keep-only")
    expect run.exit_code == 2 and run.stdout.is_empty()
    expect run.stderr.contains("--keep-only needs --keep")
    expect run_command("day desk --keep nowhere") == refused("nowhere: no such file or folder")
  })
}

test "an option that takes a value is refused if it's given twice" with scenarios {
  (option, first, other) = each(
    ("--keep", "early", "late"),
    ("--max-people", "1", "5"),
    ("--backlog", "0", "3"),
    ("--max-backlog", "0", "9"),
    ("--no-breaks", "10:00-11:00", "14:00-15:00"),
  )
  arguments =
    "{option}{each(" ", "=")}{first} day desk {option}{each(" ", "=")}{each(other, first)}"
  with_tool(() => {
    for name in ["early", "late"] { write_file(name, "start,length\n09:00,1:30\n") }
    expect run_command(arguments) == refused("{option} was given twice (see --help)")
  })
}

test "a flag may be given twice, since nothing is lost" with scenarios {
  with_tool(() => {
    write_file("kept", "start,length\n09:00,1:30\n")
    once = "day desk --keep kept --keep-only --csv"
    expect run_command("{once} --keep-only --csv") == run_command(once)
  })
}

fn calls_of(calls: [Int], opens: Int = 540) -> Text {
  day_of(calls.map(count => (F64(count), 0)), opens)
}

fn csv_of(rows: Str) -> CommandResult { CommandResult { stdout: csv_header + rows } }

const no_breaks_report: [u8] = embed "../test/no_breaks_report.txt"
const no_breaks_short_report: [u8] = embed "../test/no_breaks_short_report.txt"

test "--no-breaks is kept though it adds hours, or leaves the phones short" with scenarios {
  with_tool(() => {
    shifts = two_hours() + `, {"length": "0:30", "breaks": [], "max_people": 1}`
    expect run_with(calls_of([2, 0, 2, 2]), shifts, "--no-breaks 09:30-10:00")
      == report_with(0, no_breaks_report)
    options = "--no-breaks 10:00-10:30 --max-people 2"
    expect run_with(calls_of([5, 2, 2, 5, 5]), with_break("2:30", "0:30", "1:30"), options)
      == report_with(1, no_breaks_short_report)
  })
}

test "breaks may touch both ends of --no-breaks, which may pass midnight" with scenarios {
  shift = with_break("3:00", "0:30", "2:00")
  with_tool(() => {
    expect run_with(calls_of([5, 2, 2, 2, 2, 5]), shift, "--no-breaks 10:00-11:00 --csv")
      == csv_of(",09:00,3:00,1,09:30-10:00,\n,09:00,3:00,1,11:00-11:30,\n")
    expect run_with(calls_of([5, 2, 2, 2, 2, 5], 1350), shift, "--no-breaks 23:30-00:30 --csv")
      == csv_of(",22:30,3:00,1,23:00-23:30,\n,22:30,3:00,1,00:30-01:00,\n")
  })
}

test "--no-breaks goes by the clock on every day, and allows ticket work" with scenarios {
  week = "day,time,calls,tickets\n"
    + "Mon,09:00,2,4\nMon,09:30,0,0\nMon,10:00,2,0\nMon,10:30,0,0\nMon,11:00,2,0\n"
    + "Tue,08:30,2,5\nTue,09:00,0,0\nTue,09:30,0,0\nTue,10:00,0,0\nTue,10:30,2,0\n"
    + "Sat,13:00,2,0\nSat,13:30,0,0\nSat,14:00,2,0\nSat,14:30,2,0\nSat,15:00,2,0\n"
  with_tool(() => {
    expect run_with(week, with_break("2:30", "0:30", "1:30"), "--no-breaks 08:00-10:00 --csv")
      == csv_of(
        "Mon,09:00,2:30,1,10:30-11:00,09:30-10:00\nTue,08:30,2:30,1,10:00-10:30,09:00-10:00\n"
          + "Sat,13:00,2:30,1,13:30-14:00,\n"
      )
  })
}

test "a kept shift's blank break misses --no-breaks, or the shift is refused" with scenarios {
  day = calls_of([0, 0, 0, 0, 2, 2, 0])
  shift = with_break("3:00", "0:30", "1:15")
  kept = "start,length\n09:15,3:00\n"
  with_tool(() => {
    expect run_keeping(day, shift, kept, "--no-breaks 10:00-10:30 --keep-only --csv")
      == csv_of(",09:15,3:00,1,10:30-11:00,\n")
    expect run_keeping(day, shift, kept, "--no-breaks 10:00-11:00 --csv") == refused(
      "kept: line 2: --no-breaks 10:00-11:00 leaves no room for the breaks of kind 1,"
        + " which has 30 minutes starting from 09:45 to 10:30"
    )
  })
}

test "if --no-breaks rules out every shift, the day is shown as understaffed" with scenarios {
  with_tool(() => {
    run = run_command("day desk --no-breaks 09:30-10:00")
    expect run.exit_code == 1 and run.stdout.contains("\nShifts: 0,")
    expect run.stdout.contains("\nUnderstaffed: 90 minutes\n")
  })
}

test "--no-breaks takes one span of two different half hours" with scenarios {
  value = each("10:15-11:00", "10:00-10:00", "10:00", "", "10:00-11:00 --no-breaks 14:00-15:00")
  with_tool(() => {
    run = run_command("day desk --csv --no-breaks {value}")
    expect run.exit_code == 2 and run.stdout.is_empty()
    expect run.stderr.lines()[0].contains("--no-breaks")
  })
}

// Plans one person from 08:00, with a break of 15 minutes and then lunch. Each window is its
// earliest and latest start.
fn run_with_lunch(
  calls: [Int],
  lunch: Int,
  windows: [(Str, Str); 2],
  options: Str,
) -> CommandResult {
  breaks = List.filled_by(2, i => {
    "\{\"minutes\": {[15, lunch][i]}, \"earliest_start\": \"{windows[i].0}\","
      + " \"latest_start\": \"{windows[i].1}\"}"
  })

  shift =
    "\{\"length\": \"{clock.length_text(calls.size * 30)}\", \"breaks\": [{breaks.join(",")}]}"
  write_file("volumes", calls_of(calls, 480))
  write_file("settings", "{desk_json.replace(": 180", ": 240").cut('[').0}[{shift}]}")
  run_command("volumes settings --max-people 1 {options}")
}

const quiet_lunch_report: [u8] = embed "../test/quiet_lunch_report.txt"

test "a short break leaves the quiet time to lunch" with scenarios {
  day = List.filled_by(16, period => Int(period / 2 != 4))
  lunch: (Str, Str) = ("3:30", "5:30")
  with_tool(() => {
    report = run_with_lunch(day, 60, [("1:30", "4:00"), lunch], "--no-breaks 13:00-13:30").stdout
    expect report.contains("\nUnderstaffed: 15 minutes\n") and report.contains(" 12:00-13:00  -\n")
    expect run_with_lunch(day, 60, [("3:45", "4:00"), lunch], "--no-breaks 13:00-13:30 --csv")
      == CommandResult { ..csv_of(",08:00,8:00,1,11:45-12:00 12:00-13:00,\n"), exit_code: 1 }
  })
}

test "the report shows just the short break as understaffed" with scenarios {
  with_tool(() => {
    windows: [(Str, Str); 2] = [("1:45", "2:30"), ("2:00", "3:15")]
    expect run_with_lunch([1, 1, 1, 1, 0, 1, 1, 1], 30, windows, "--no-breaks 10:30-11:00")
      == report_with(1, quiet_lunch_report)
  })
}

data Night { name: Text, periods: [(Few, Few); 5] }

// The nights pass midnight. Their names are any text, with a number to tell them apart.
fn volumes_of(nights: [Night]) -> Text {
  var rows = "day,time,calls,tickets\n"
  for index, night in nights {
    for i, (calls, tickets) in night.periods {
      name = "{night.name}#{index}#{night.name}"
      csv.add_exact_row(
        edit rows,
        [name, clock.time_text(1380 + i * 30), "{calls}", "{tickets}"],
        ',',
      )
    }
  }

  rows
}

test "a saved plan that's kept alone gives the same CSV and exit code" (
  nights: [Night; 2],
  starts: [Few; 2],
  room: Few?,
  most_tickets: Few?,
  has_rush: Bool,
) with scenarios {
  set_time_limit(120s)

  // Three kinds have the same hours and windows, so the report's order often has ties.
  scarce = two_hours().replace("]}", `], "max_people": 1}`)
  shifts = "{scarce.replace(": 30", ": 15")}, {scarce}, {two_hours()}, {one_hour}"
  var kept = "start,length,kind\n", options = "--csv --backlog 3"
  for i, start in starts {
    kept.add("{clock.time_text(1380 + start / 3 * 10)},2:00,{3 - i}\n")
  }

  if room is some(more) { options.add(" --max-people {2 + more}") }
  if most_tickets is some(most) { options.add(" --max-backlog {most}") }
  if has_rush { options.add(" --no-breaks 23:30-00:00") }
  with_tool(() => {
    added_to = run_keeping(volumes_of(nights), shifts, kept, options)
    for saved in [added_to, run_command("volumes settings {options}")] {
      expect saved.exit_code <= 1
      expect run_keeping(volumes_of(nights), shifts, saved.stdout, "{options} --keep-only") == saved
    }
  })
}

test "a day's name is read back, even if it looks like other cells or rows" with scenarios {
  name = each("a;b;c;d;e;f;g", "a\tb|c", "a;b\nc;d\r\ne;f\n", " \"", "\u{feff}", "=1", "\u{1b}")
  night = volumes_of([Night { name, periods: [(Few(1), Few(0)); 5] }])
  with_tool(() => {
    saved = run_keeping(night, one_hour, "start,length", "--csv")
    expect saved.exit_code == 0
    expect run_keeping(night, one_hour, saved.stdout, "--csv --keep-only") == saved
  })
}

// Changes one byte of an input, or cuts the input short there.
fn damaged(text: Str, position: u16, new_byte: u8?) -> List<u8> {
  var bytes = copy text.bytes
  index = Int(position) % bytes.size
  if new_byte is some(byte) { bytes[index] = byte } else { bytes.truncate(index) }
  bytes
}

test "damaged input is planned or refused" (position: u16, new_byte: u8?) with scenarios {
  with_tool(() => {
    write_file("bad_day", damaged(day_csv, position, new_byte))
    write_file("bad_desk", damaged(desk_json, position, new_byte))
    kept = "day,start,length,people,kind,breaks\n,09:00,1:30,2,1,09:35-09:50\n,09:00,1:30,,,\n"
    write_file("bad_kept", damaged(kept, position, new_byte))
    for arguments in ["bad_day desk", "day bad_desk", "day desk --keep bad_kept"] {
      run = run_command(arguments)
      expect run.exit_code <= 2 and run.stdout.is_empty() == (run.exit_code == 2)
    }
  })
}

test "a reader that goes away ends the tool with 141" with scenarios {
  with_tool(() => {
    process = start_command("day desk")
    process.close_output()
    expect process.wait_for_exit(1m) == 141
  })
}
