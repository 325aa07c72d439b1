// The whole command: covering the phones, with enough people and with too few.
import server/scenarios
import ./command {
  at_most, csv_with, day, desk_json, lines_starting, one_hour, report_with, run_plan, small_day,
  small_desk, small_shift, two_hours,
}
import ./desk { ShiftRule }
import ./samples { rule }

const small_report: [u8] = embed "../test/small_report.txt"
const tie_report: [u8] = embed "../test/tie_report.txt"
const lowest_target_report: [u8] = embed "../test/lowest_target_report.txt"
const quiet_close_report: [u8] = embed "../test/quiet_close_report.txt"
const quiet_break_report: [u8] = embed "../test/quiet_break_report.txt"
const one_person_report: [u8] = embed "../test/one_person_report.txt"
const kept_limit_report: [u8] = embed "../test/kept_limit_report.txt"

test "the whole report" with scenarios {
  expect run_plan([small_day()], small_desk()) == report_with(0, small_report)
}

test "the plan and its service follow the desk's target" with scenarios {
  strict = desk_json([small_shift()], percent: 95.0, within_seconds: 5)
  report = run_plan([small_day()], strict).stdout
  expect report.contains(" answered within 5 s (target 95%)\n")
  expect report.contains("\n09:00     20     6       6        0       0    98.3%    94.5%  ")
}

test "one person is enough if she meets the target exactly" with scenarios {
  low = desk_json([rule(30, [])], ticket_seconds: 720, percent: 20.0, within_seconds: 0)
  expect run_plan([day([8.0, 8.1])], low) == report_with(0, tie_report)
  lowest = desk_json([rule(30, [])], ticket_seconds: 720, percent: 1.0, within_seconds: 0)
  expect run_plan([day([9.9])], lowest) == report_with(0, lowest_target_report)
}

test "a shift may start off the half hour, to end at closing time" with scenarios {
  expect run_plan([day([1, 1, 1, 1, 1])], desk_json([rule(75, [])]), "--csv")
    == csv_with(0, ",09:00,1:15,1,,\n,10:15,1:15,1,,\n")
}

test "a day that no shift fits is shown as understaffed, and exits with 1" with scenarios {
  run = run_plan([day([5, 5], opens: "23:30", name: "Sat\u{1b}")], small_desk())
  expect run.exit_code == 1
  expect run.stdout.starts_with("== Sat\u{fffd}, 23:30-00:30 ==\nShifts: 0,")
  expect run.stdout.contains("Understaffed: 60 minutes\n")
  expect run.stdout.contains("Every permitted shift is longer than this day.\n")
  expect run.stdout.contains("Short\n23:30-00:30     2       0      2\n")
}

test "one understaffed day exits with 1, wherever it comes" with scenarios {
  one_person = desk_json([at_most(1, rule(30, []))])
  var days = List.filled_by(3, index => day([1], name: "{index}"))
  expect run_plan(days, one_person).exit_code == 0
  busy = each(0..3)
  days[busy] = day([5], name: "{busy}")
  run = run_plan(days, one_person)
  expect run.exit_code == 1
  expect lines_starting(run, "Understaffed:") == List.filled_by(
    3,
    index => "Understaffed: {if index == busy { "30 minutes" } else { "never" }}",
  )
}

test "--max-people leaves the busiest half hour short" with scenarios {
  run = run_plan([small_day()], small_desk(), "--max-people 3")
  expect run.exit_code == 1
  expect run.stdout.contains("Short\n09:00-09:30     4       3      1\n")
  expect run.stdout.contains("###!\n")
}

fn slow_desk(shifts: [ShiftRule]) -> Text {
  desk_json(shifts, call_seconds: 360, ticket_seconds: 720)
}

test "with too few people, someone still stays for a quiet last half hour" with scenarios {
  expect run_plan([day([40, 40, 2])], slow_desk([one_hour()]), "--max-people 10")
    == report_with(1, quiet_close_report)
}

test "with too few people, they don't all take their break in a quiet half hour" with scenarios {
  expect run_plan([day([20, 2, 20, 20])], slow_desk([two_hours()]), "--max-people 4")
    == report_with(1, quiet_break_report)
}

test "a half hour that has to be left empty is shown as understaffed" with scenarios {
  expect run_plan([day([2, 3, 4])], slow_desk([one_hour()]), "--max-people 1")
    == report_with(1, one_person_report)
}

test "a --max-people that the plan already keeps adds no hours" with scenarios {
  three_kinds = slow_desk([rule(30, []), rule(60, []), rule(120, [])])
  expect run_plan([day([5, 2, 20, 30])], three_kinds, each("", "--max-people 10"))
    == report_with(0, kept_limit_report)
}
