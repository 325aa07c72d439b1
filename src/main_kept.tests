// The whole command: --keep and --keep-only. Keeping a saved plan is in main_saved.tests.
import server/scenarios { CommandResult }
import ./command {
  at_most, csv_with, day, desk_json, one_hour, refused, report_with, run_plan, small_day,
  small_desk, two_hours,
}
import ./samples { Few, rule }

const keep_and_add_report: [u8] = embed "../test/keep_and_add_report.txt"
const keep_only_report: [u8] = embed "../test/keep_only_report.txt"
const keep_blank_breaks_report: [u8] = embed "../test/keep_blank_breaks_report.txt"

test "shifts are added around the kept ones, which stay even if nothing needs them" with scenarios {
  desk = desk_json([one_hour(), rule(120, [])])
  kept = "start,length,people\n09:00,1:00,\n11:00,1:00,2\n"
  expect run_plan([day([12, 11, 1, 1, 0, 0])], desk, kept: kept)
    == report_with(0, keep_and_add_report)
}

test "--keep-only adds nothing for the phones or the backlog" with scenarios {
  days = [day([4, 3, 1, 0, 1], [2, 0, 0, 1, 0])]
  desk = desk_json([two_hours(), one_hour()])
  kept = "name;start;length;breaks\nlate;09:15;2:00;09:55-10:25\nearly;09:00;1:00;\n"
  expect run_plan(days, desk, "--keep-only --backlog 2 --max-backlog 0", kept)
    == CommandResult { ..report_with(1, keep_only_report), stderr: ignoring(["name"]) }
}

test "blank breaks are placed for each person separately" with scenarios {
  kept = "start,length,people\n09:00,2:00,2\n"
  expect run_plan([day([5, 1, 0.5, 4])], desk_json([two_hours()]), kept: kept)
    == report_with(0, keep_blank_breaks_report)
}

test "a header alone keeps nothing, and the report says so" with scenarios {
  kept = "start,length\n"
  expect run_plan([small_day()], small_desk(), "--csv", kept)
    == run_plan([small_day()], small_desk(), "--csv")
  report = run_plan([small_day()], small_desk(), kept: kept).stdout
  expect report.contains(" in all\nKept: 0, added: 4\nService:")
  expect report.contains("People  Kept\n09:00-10:30    1:30       4     0\n")
}

test "--keep-only needs --keep, which needs its file" with scenarios {
  run = run_plan([small_day()], small_desk(), "--keep-only")
  expect run.exit_code == 2 and run.stdout.is_empty()
  expect run.stderr.contains("--keep-only needs --keep")
  expect run_plan([small_day()], small_desk(), "--keep nowhere")
    == refused("nowhere: no such file or folder")
}

test "shifts that can't be kept are refused before any day is printed" with scenarios {
  calls: List<F64> = [5, 1, 1, 4]
  desk = desk_json([two_hours()])
  late_break = "start,length,breaks\n09:00,2:00,10:00-10:30\n09:00,2:00,10:01-10:31\n"
  expect run_plan([day(calls)], desk, kept: late_break) == refused(
    "kept: line 3: the breaks don't fit kind 1, which has 30 minutes starting from 09:30 to 10:00"
  )

  one_shift = "start,length\n09:00,2:00\n"
  early_close = [day(calls, name: "Fri"), day([1, 1, 1], name: "Sat")]
  expect run_plan(early_close, desk, kept: one_shift)
    == refused("kept: line 2: 09:00-11:00 runs outside the opening hours on Sat, 09:00-10:30")

  week = [day(calls, name: "Mon"), day(calls, name: "Tue")]
  extra_on_tuesday = "day,start,length,people\n,09:00,2:00,2\nTue,09:00,2:00,1\n"
  expect run_plan(week, desk_json([at_most(2, two_hours())]), kept: extra_on_tuesday)
    == refused("kept: kept shifts of kind 1 come to 3 on Tue, but its max_people is 2")
  expect run_plan([day(calls)], desk, "--csv --max-people 0", one_shift)
    == refused("kept: kept shifts come to 1, but --max-people is 0")
}

test "a blank kind is the first that fits, even if only a later one has room" with scenarios {
  desk = desk_json([at_most(1, one_hour()), one_hour()])
  expect run_plan([day([1, 1])], desk, kept: "start,length,people\n09:00,1:00,2\n")
    == refused("kept: kept shifts of kind 1 come to 2, but its max_people is 1")
}

test "a given break is refused if it runs one minute into --no-breaks" with scenarios {
  kept = "start,length,breaks\n09:00,2:00,09:30-10:00\n09:00,2:00,09:31-10:01\n"
  expect run_plan([day([1, 1, 1, 1])], desk_json([two_hours()]), "--no-breaks 10:00-10:30", kept)
    == refused("kept: line 3: the break at 09:31-10:01 overlaps --no-breaks 10:00-10:30")
}

test "a kept shift's blank break misses --no-breaks, or the shift is refused" with scenarios {
  days = [day([0, 0, 0, 0, 2, 2, 0])]
  desk = desk_json([rule(180, [(30, 30, 75)])])
  kept = "start,length\n09:15,3:00\n"
  expect run_plan(days, desk, "--no-breaks 10:00-10:30 --keep-only --csv", kept)
    == csv_with(0, ",09:15,3:00,1,10:30-11:00,\n")
  expect run_plan(days, desk, "--no-breaks 10:00-11:00 --csv", kept) == refused(
    "kept: line 2: --no-breaks 10:00-11:00 leaves no room for the breaks of kind 1,"
      + " which has 30 minutes starting from 09:45 to 10:30"
  )
}

fn ignoring(columns: [Text]) -> Text {
  columns.map(name => "shift-shapes: kept: the column \"{name}\" is ignored\n").join("")
}

test "a misnamed column of kept shifts is named, and not guessed at" with scenarios {
  days = [day([1, 1, 0, 1], opens: "08:00")]
  kept = "start,length,break,count\n08:00,2:00,08:30-09:00,3\n"
  expect run_plan(days, desk_json([two_hours()]), "--keep-only --csv", kept) == CommandResult {
    ..csv_with(0, ",08:00,2:00,1,09:00-09:30,\n"),
    stderr: ignoring(["break", "count"]),
  }
}

test "an ignored column is named even if the file keeps nothing, or a row is refused"
    with scenarios {
  days = [day([1, 1])]
  desk = desk_json([one_hour()])
  expect run_plan(days, desk, kept: "start,length,Note\n").stderr == ignoring(["note"])
  refusal = refused("kept: line 2: no permitted shift has a length of 2:00")
  expect run_plan(days, desk, kept: "start,length,note\n09:00,2:00,\n")
    == CommandResult { ..refusal, stderr: ignoring(["note"]) + refusal.stderr }
}

// A heading is one of these with some letters cut off its end, and some added.
const headings: List<Text> = ["day", "people", "breaks", "kind", "ticket_work", ""]

type Letters = List<Few> where it.size <= 2

data Heading { like: Few, cut: Few?, added: Letters }

fn Heading.name(self) -> Text {
  word = headings[@like % headings.size]
  word.first_bytes(max(word.size - (@cut else 0), 0))
    + @added.map(i => "aeiksty_1-"[i..=i]).join("")
}

// No column takes "?" as a value, so one that's read gets the file refused.
test "each named column of kept shifts but ticket_work is either read or named, once" (
  drawn: [Heading; 3],
  is_padded: Bool,
  is_csv: Bool,
) with scenarios {
  names = Set.of(drawn.map(heading => heading.name())).keys()
  header = names.map(name => if is_padded { " {name.upper_ascii()} " } else { name }).join(",")
  days = [day([1, 9], name: "Mon"), day([1, 1], name: "Tue")]
  desk = desk_json([one_hour()])
  options = if is_csv { "--keep-only --csv" } else { "--keep-only" }
  unread = names.filter(name => {
    run_plan(days, desk, options, "start,length,{name}\n09:00,1:00,?\n").exit_code != 2
  })

  plain = run_plan(days, desk, options, "start,length\n" + "09:00,1:00\n".repeat(2))
  row = "09:00,{names.map(name => if unread.has(name) { "?" } else { "" }).join(",")},1:00\n"
  expect run_plan(days, desk, options, "start,{header},length\n" + row.repeat(2)) == CommandResult {
    ..plain,
    stderr: ignoring(unread.filter(name => name != "ticket_work" and name != "")),
  }
}
