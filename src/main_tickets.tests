// The whole command: the backlog, its limit, and carrying it from day to day.
import server/scenarios
import ./command {
  at_most, csv_with, day, desk_json, lines_starting, one_hour, report_with, run_plan, small_day,
  small_desk,
}
import ./samples { rule }

const unfinished_ticket_report: [u8] = embed "../test/unfinished_ticket_report.txt"

// One person works for half an hour, and a ticket takes 45 minutes.
fn long_tickets() -> Text { desk_json([at_most(1, rule(30, []))], ticket_seconds: 2700) }

test "--max-backlog adds shifts, but the phones come first" with scenarios {
  cleared = run_plan([small_day()], small_desk(), "--max-backlog 0")
  expect cleared.exit_code == 0 and cleared.stdout.contains("Shifts: 5,")
  expect cleared.stdout.contains("7 completed = 0 carried forward\n")
  limited = run_plan([small_day()], small_desk(), "--max-backlog 1 --max-people 4")
  expect limited.exit_code == 1 and limited.stdout.contains("Understaffed: never")
  expect limited.stdout.contains("= 4 carried forward, which is 3 over the limit\n")
}

test "--max-backlog adds a shift once the tickets have arrived" with scenarios {
  days = [day([1, 1, 0, 0], [0, 0, 8, 0])]
  expect run_plan(days, desk_json([one_hour()]), "--max-backlog 2 --csv")
    == csv_with(0, ",09:00,1:00,1,,\n,10:00,1:00,1,,10:00-11:00\n")
}

test "the backlog starts at --backlog, and is carried from day to day" with scenarios {
  days = [day([0], [3], name: "Mon"), day([0], [4], name: "Tue")]
  expect lines_starting(run_plan(days, small_desk(), "--backlog 10"), "Tickets:") == [
    "Tickets: 10 waiting + 3 arrived - 0 completed = 13 carried forward",
    "Tickets: 13 waiting + 4 arrived - 0 completed = 17 carried forward",
  ]
}

test "a ticket takes the desk's time, and unfinished work goes on the next day" with scenarios {
  days = [day([0], [1], name: "Mon"), day([0], name: "Tue"), day([0], name: "Wed")]
  run = run_plan(days, long_tickets(), "--backlog 1 --max-backlog 0")
  expect lines_starting(run, "Tickets:") == [
    "Tickets: 1 waiting + 1 arrived - 0 completed = 2 carried forward, which is 2 over the limit",
    "Tickets: 2 waiting + 0 arrived - 1 completed = 1 carried forward, which is 1 over the limit",
    "Tickets: 1 waiting + 0 arrived - 1 completed = 0 carried forward",
  ]
}

test "a ticket is finished in two days' quiet half hours" with scenarios {
  days = [day([1, 0], [1, 0], name: "Mon"), day([0, 1], name: "Tue")]
  expect run_plan(days, desk_json([one_hour()], ticket_seconds: 2700), "--backlog 1")
    == report_with(0, unfinished_ticket_report)
}

test "each day's whole report is printed, with a blank line between" with scenarios {
  (monday, tuesday) = (day([1], [2], name: "Mon"), day([5], name: "Tue"))
  first = run_plan([monday], long_tickets()).stdout
  second = run_plan([tuesday], long_tickets(), "--backlog 2").stdout
  expect run_plan([monday, tuesday], long_tickets()).stdout == "{first}\n{second}"
}

test "a day over the backlog's limit exits with 1, though the next catches up" with scenarios {
  days = [day([0], [1], name: "Mon"), day([0], name: "Tue")]
  expect run_plan(days, long_tickets(), "--max-backlog 0").exit_code == 1
  expect run_plan(days, long_tickets(), "--max-backlog 1").exit_code == 0
}
