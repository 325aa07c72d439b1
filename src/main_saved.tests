// The whole command: saving a plan with --csv, and giving it back with --keep.
import server/scenarios
import ./clock
import ./command {
  at_most, csv_with, day, desk_json, one_hour, report_with, run_plan, small_day, small_desk,
  two_hours,
}
import ./samples { Few, rule }
import ./volumes { Day }

const keep_saved_report: [u8] = embed "../test/keep_saved_report.txt"

test "--csv prints the report's shifts in its place" with scenarios {
  expect run_plan([small_day()], small_desk(), "--csv") == csv_with(
    0,
    ",09:00,1:30,1,09:30-09:45,10:00-10:30\n"
      + ",09:00,1:30,1,09:30-09:45,\n"
      + ",09:00,1:30,1,09:45-10:00,\n"
      + ",09:00,1:30,1,09:45-10:00,\n",
  )
}

test "--csv has one header, quotes only where it must, and keeps the exit code" with scenarios {
  desk = desk_json([at_most(1, rule(30, []))])
  expect run_plan([day([5])], desk, "--csv --max-people 0") == csv_with(1, "")
  days = [day([5], name: `Fri, "late"`), day([1], opens: "23:30", name: "=Sat; early")]
  expect run_plan(days, desk, "--csv")
    == csv_with(1, `"Fri, ""late"""` + ",09:00,0:30,1,,\n=Sat; early,23:30,0:30,1,,\n")
}

test "two nights are saved, and then reported on" with scenarios {
  nights = [
    day([1, 0, 1, 1, 1, 1], [2, 3, 0, 0, 0, 0], opens: "23:00", name: "Fri, late"),
    day([4, 1, 2, 4, 0, 0], opens: "23:00", name: "Sat"),
  ]
  desk = desk_json([one_hour(), rule(120, [(30, 30, 30)]), rule(120, [(30, 60, 60)])])
  kept = "day,start,length,kind\n,23:00,2:00,\nSat,23:00,2:00,3\nSat,01:00,1:00,\n"
  friday = `"Fri, late"`
  rows = "{friday},23:00,2:00,2,23:30-00:00,\n{friday},01:00,1:00,1,,\n"
    + "Sat,23:00,2:00,2,23:30-00:00,\nSat,23:00,2:00,3,00:00-00:30,\nSat,01:00,1:00,1,,01:00-02:00\n"
  saved = run_plan(nights, desk, "--csv", kept)
  expect saved == csv_with(0, rows)
  expect run_plan(nights, desk, "--keep-only", saved.stdout) == report_with(0, keep_saved_report)
}

data Night { name: Text, calls: [Few; 5], tickets: [Few; 5] }

// It passes midnight. Its name is any text, with a number to tell it from the others.
fn Night.numbered(self, number: Int) -> Day {
  (calls, tickets) = (@calls.map(count => F64(count)), @tickets.map(count => Int(count)))
  day(calls, tickets, opens: "23:00", name: "{@name}#{number}#{@name}")
}

test "a saved plan that's kept alone gives the same CSV and exit code" (
  nights: [Night; 2],
  starts: [Few; 2],
  room: Few?,
  most_tickets: Few?,
  has_rush: Bool,
) with scenarios {
  set_time_limit(120s)
  days = [nights[0].numbered(0), nights[1].numbered(1)]

  // Three kinds have the same hours and windows, so the report's order often has ties.
  short_break = rule(120, [(15, 30, 60)])
  desk = desk_json([at_most(1, short_break), at_most(1, two_hours()), two_hours(), one_hour()])
  var kept = "start,length,kind\n", options = "--csv --backlog 3"
  for i, start in starts {
    kept.add("{clock.time_text(1380 + start / 3 * 10)},2:00,{3 - i}\n")
  }

  if room is some(more) { options.add(" --max-people {2 + more}") }
  if most_tickets is some(most) { options.add(" --max-backlog {most}") }
  if has_rush { options.add(" --no-breaks 23:30-00:00") }
  for saved in [run_plan(days, desk, options, kept), run_plan(days, desk, options)] {
    expect saved.exit_code <= 1
    expect run_plan(days, desk, "{options} --keep-only", saved.stdout) == saved
  }
}

test "a day's name is read back, even if it looks like other cells or rows" with scenarios {
  name = each("a;b;c;d;e;f;g", "a\tb|c", "a;b\nc;d\r\ne;f\n", " \"", "\u{feff}", "=1", "\u{1b}")
  days = [Night { name, calls: [1; 5], tickets: [0; 5] }.numbered(0)]
  desk = desk_json([one_hour()])
  saved = run_plan(days, desk, "--csv", "start,length")
  expect saved.exit_code == 0
  expect run_plan(days, desk, "--csv --keep-only", saved.stdout) == saved
}
