// The whole command: where added shifts take their breaks, and --no-breaks.
import server/scenarios
import ./command {
  at_most, csv_with, day, desk_json, report_with, run_plan, small_day, small_desk, two_hours,
}
import ./samples { rule }

const no_breaks_report: [u8] = embed "../test/no_breaks_report.txt"
const no_breaks_short_report: [u8] = embed "../test/no_breaks_short_report.txt"
const quiet_lunch_report: [u8] = embed "../test/quiet_lunch_report.txt"

test "--no-breaks is kept though it adds hours, or leaves the phones short" with scenarios {
  with_relief = desk_json([two_hours(), at_most(1, rule(30, []))])
  expect run_plan([day([2, 0, 2, 2])], with_relief, "--no-breaks 09:30-10:00")
    == report_with(0, no_breaks_report)
  without_relief = desk_json([rule(150, [(30, 30, 90)])])
  expect run_plan([day([5, 2, 2, 5, 5])], without_relief, "--no-breaks 10:00-10:30 --max-people 2")
    == report_with(1, no_breaks_short_report)
}

test "breaks may touch both ends of --no-breaks, which may pass midnight" with scenarios {
  calls: List<F64> = [5, 2, 2, 2, 2, 5]
  desk = desk_json([rule(180, [(30, 30, 120)])])
  expect run_plan([day(calls)], desk, "--no-breaks 10:00-11:00 --csv")
    == csv_with(0, ",09:00,3:00,1,09:30-10:00,\n,09:00,3:00,1,11:00-11:30,\n")
  expect run_plan([day(calls, opens: "22:30")], desk, "--no-breaks 23:30-00:30 --csv")
    == csv_with(0, ",22:30,3:00,1,23:00-23:30,\n,22:30,3:00,1,00:30-01:00,\n")
}

test "--no-breaks goes by the clock on every day, and allows ticket work" with scenarios {
  week = [
    day([2, 0, 2, 0, 2], [4, 0, 0, 0, 0], opens: "09:00", name: "Mon"),
    day([2, 0, 0, 0, 2], [5, 0, 0, 0, 0], opens: "08:30", name: "Tue"),
    day([2, 0, 2, 2, 2], opens: "13:00", name: "Sat"),
  ]
  desk = desk_json([rule(150, [(30, 30, 90)])])
  expect run_plan(week, desk, "--no-breaks 08:00-10:00 --csv") == csv_with(
    0,
    "Mon,09:00,2:30,1,10:30-11:00,09:30-10:00\nTue,08:30,2:30,1,10:00-10:30,09:00-10:00\n"
      + "Sat,13:00,2:30,1,13:30-14:00,\n",
  )
}

test "if --no-breaks rules out every shift, the day is shown as understaffed" with scenarios {
  run = run_plan([small_day()], small_desk(), "--no-breaks 09:30-10:00")
  expect run.exit_code == 1 and run.stdout.contains("\nShifts: 0,")
  expect run.stdout.contains("\nUnderstaffed: 90 minutes\n")
  expect run_plan([day([1, 1, 1, 1])], desk_json([two_hours()]), "--no-breaks 09:30-10:30 --csv")
    == csv_with(1, "")
}

test "--no-breaks takes one span of two different half hours" with scenarios {
  value = each("10:15-11:00", "10:00-10:00", "10:00", "", "10:00-11:00 --no-breaks 14:00-15:00")
  run = run_plan([small_day()], small_desk(), "--csv --no-breaks {value}")
  expect run.exit_code == 2 and run.stdout.is_empty()
  expect run.stderr.lines()[0].contains("--no-breaks")
}

test "a short break leaves the quiet time to lunch" with scenarios {
  quiet_at_noon = [day([1, 1, 1, 1, 1, 1, 1, 1, 0, 0, 1, 1, 1, 1, 1, 1], opens: "08:00")]
  lunch = (60, 210, 330)
  options = "--max-people 1 --no-breaks 13:00-13:30"
  wide = desk_json([rule(480, [(15, 90, 240), lunch])], call_seconds: 240)
  report = run_plan(quiet_at_noon, wide, options).stdout
  expect report.contains("\nUnderstaffed: 15 minutes\n") and report.contains(" 12:00-13:00  -\n")
  narrow = desk_json([rule(480, [(15, 225, 240), lunch])], call_seconds: 240)
  expect run_plan(quiet_at_noon, narrow, "{options} --csv")
    == csv_with(1, ",08:00,8:00,1,11:45-12:00 12:00-13:00,\n")
}

test "the report shows just the short break as understaffed" with scenarios {
  days = [day([1, 1, 1, 1, 0, 1, 1, 1], opens: "08:00")]
  desk = desk_json([rule(240, [(15, 105, 150), (30, 120, 195)])], call_seconds: 240)
  expect run_plan(days, desk, "--max-people 1 --no-breaks 10:30-11:00")
    == report_with(1, quiet_lunch_report)
}
