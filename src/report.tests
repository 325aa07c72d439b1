// The proofs stop at the plan, so these tests read the printed report back, as a manager would.
import ./backlog { Backlog }
import ./demand { Limits }
import ./samples { Few, Scene, day_with, desk_with, rule }
import ./shifts { Shift }

// The cells of each row in the table under this heading. Cells are at least two spaces apart.
fn table_rows(report: Str, heading: Str) -> List<List<Text>> {
  section = report.split_text("\n\n").first_where(each => each.starts_with(heading)) else return []
  section.lines()[2..].map(line => {
    line.split_text("  ").list().filter(cell => not cell.is_blank()).map(cell => "{cell.trim()}")
  })
}

fn number(cell: Str) -> Int { cell.to_int() else panic("expected a number") }

// Whether a cell such as "09:00-09:15 10:00-10:15" includes this time. No scene reaches midnight.
fn includes(cell: Str, time: Str) -> Bool {
  cell != "-" and cell.words().any(span => span[..5] <= time < span[6..])
}

// Whether a cell such as "79.9%" is this share, rounded down.
fn shows(cell: Str, share: F64) -> Bool {
  printed = cell.strip_suffix("%")?.to_float() else return false
  printed - 1e-6 < share * 100.0 < printed + 0.1 + 1e-6
}

test "the chart and the understaffed periods agree with the shifts" (scene: Scene, people: Few?) {
  plan = scene.plan(Limits { people: people else 1000 })
  report = describe(scene.desk(), plan)
  shifts = table_rows(report, "Each shift")
  chart_rows = table_rows(report, "Coverage")
  short_rows = table_rows(report, "Understaffed periods")
  expect table_rows(report, "Shift patterns").sum(row => number(row[2])) == shifts.size

  for minute in 0..plan.day.minutes() {
    time = plan.day.time(minute)
    present = shifts.filter(row => includes(row[1], time))
    breaks = present.count(row => includes(row[2], time))
    on_tickets = present.count(row => includes(row[3], time))
    phones = present.size - breaks - on_tickets
    need = scene.desk().people_needed(plan.day.periods[minute / 30])
    expect scene.is_need(minute, need)

    // Only a half hour's first row has a cell for calls.
    row = chart_rows.last_where(each => each[0] <= time) else panic("the chart starts late")
    calls = scene.volumes[minute / 30].0
    is_first = row[0] == plan.day.time(minute / 30 * 30)
    expect not is_first or number(row[1]) == calls
    cells = row[if is_first { 2 } else { 1 }..]
    expect cells[..4].map(cell => number(cell)) == [need, phones, on_tickets, breaks]
    for fewer, cell in cells[4..6] {
      is_known = calls > 0 and phones >= fewer
      expect if is_known {
        shows(cell, scene.answered(minute, phones - fewer))
      } else {
        cell == "-"
      }
    }

    expect cells[6..].any(bar => bar.contains("!")) == (phones < need)

    listed = short_rows.filter(each => includes(each[0], time)).map(each => each[1..].join(" "))
    expect listed == if phones < need { ["{need} {phones} {need - phones}"] } else { [] }
  }
}

test "the printed ledger adds up" (scene: Scene, limit: Few?) {
  desk = scene.desk()
  rows = table_rows(describe(desk, scene.plan(Limits { backlog: limit })), "Ticket backlog")
  expect rows.size == scene.volumes.size
  var backlog = Int(scene.waiting)
  for period, row in rows {
    expect number(row[1]) == backlog and number(row[2]) == scene.volumes[period].1
    backlog += number(row[2]) - number(row[3])
    expect number(row[4]) == backlog and backlog >= 0
  }
}

test "the printed completions are what the printed ticket work gets done" (
  scene: Scene,
  limit: Few?,
) {
  plan = scene.plan(Limits { backlog: limit })
  report = describe(scene.desk(), plan)
  shifts = table_rows(report, "Each shift")
  var waiting = List.filled(scene.waiting, Int(scene.ticket_seconds))  // Each one's seconds left.
  for period, row in table_rows(report, "Ticket backlog") {
    waiting.grow_by(scene.volumes[period].1, scene.ticket_seconds)
    var seconds = 0
    for minute in period * 30..(period + 1) * 30 {
      time = plan.day.time(minute)
      seconds += 60 * shifts.count(shift => includes(shift[3], time))
    }

    for edit left in waiting {
      spent = min(left, seconds)
      left -= spent
      seconds -= spent
    }

    expect row[0] == plan.day.time(period * 30)
      and number(row[3]) == waiting.count(left => left == 0)
    waiting.retain(left => left > 0)
  }
}

// Reads a cell such as "09:00-09:15 10:00-10:15", as minutes since a scene's desk opened.
fn spans(cell: Str) -> List<Span> {
  if cell == "-" { return [] }
  cell.words().map(span => Span {
    start: (number(span[..2]) - 9) * 60 + number(span[3..5]),
    end: (number(span[6..8]) - 9) * 60 + number(span[9..]),
  })
}

test "each printed shift is permitted, and is counted in its own pattern" (scene: Scene) {
  desk = scene.desk()
  report = describe(desk, scene.plan(Limits {}))
  shifts = table_rows(report, "Each shift")
  for row in shifts {
    expect any index in 0..desk.shifts.size {
      Shift { rule: index, span: spans(row[1])[0], breaks: spans(row[2]) }.follows(
        desk.shifts,
        scene.volumes.size * 30,
      )
    }
  }

  for pattern in table_rows(report, "Shift patterns") {
    expect clock.parse(pattern[1]) == spans(pattern[0])[0].length()
    expect number(pattern[2]) == shifts.count(row => row[1] == pattern[0])
  }
}

// How many of these printed shifts are at work in each minute, whether on the phones or on tickets.
fn at_work(plan: Plan, shifts: [List<Text>]) -> List<Int> {
  List.filled_by(plan.day.minutes(), minute => {
    time = plan.day.time(minute)
    shifts.count(row => includes(row[1], time) and not includes(row[2], time))
  })
}

data Outcome { late_calls: F64, short_minutes: Int, tickets_carried: Int }

// A plain model of the day that so many people at work would have. It takes only the need from the
// plan. In each half hour, the crew on tickets grows until it would clear them or nobody is spare.
fn outcome(scene: Scene, plan: Plan, working: [Int]) -> Outcome {
  var late_calls = 0.0, short_minutes = 0, seconds_left = scene.waiting * scene.ticket_seconds
  for period, (calls, arrived) in scene.volumes {
    start = period * 30
    need = plan.minutes[start].need
    during = working[start..start + 30]
    seconds_left += arrived * scene.ticket_seconds
    var crew = 0
    while seconds_left > 0 and during.any(people => people > need + crew) {
      seconds_left = max(seconds_left - 60 * during.count(people => people > need + crew), 0)
      crew += 1
    }

    for people in during {
      phones = if people < need { people } else { max(people - crew, need) }
      late_calls += F64(calls) / 30.0 * (1.0 - scene.answered(start, phones))
      if people < need { short_minutes += 1 }
    }
  }

  Outcome {
    late_calls,
    short_minutes,
    tickets_carried: seconds_left.ceil_div(scene.ticket_seconds),
  }
}

fn Outcome.service(self, scene: Scene) -> F64? {
  calls = scene.volumes.sum(each => each.0)
  if calls == 0 { none } else { 1.0 - @late_calls / F64(calls) }
}

// The rest of the line that starts with this label.
fn summary_line(report: Str, label: Str) -> Text? {
  line = try report.lines().first_where(each => each.starts_with("{label}: "))
  "{line[label.size + 2..]}"
}

test "the summary agrees with the printed shifts" (scene: Scene, people: Few?, limit: Few?) {
  plan = scene.plan(Limits { people: people else 1000, backlog: limit })
  report = describe(scene.desk(), plan)
  shifts = table_rows(report, "Each shift")
  day = outcome(scene, plan, at_work(plan, shifts))
  hours = length_text(shifts.sum(row => spans(row[1])[0].length()))
  expect summary_line(report, "Shifts") == "{shifts.size}, for {hours} hours in all"

  short = day.short_minutes
  expect summary_line(report, "Understaffed")
    == if short == 0 { "never" } else { short.with_noun("minute", "minutes") }

  arrived = scene.volumes.sum(each => each.1)
  carried = day.tickets_carried
  over = if limit is some(most) and carried > most {
    ", which is {carried - most} over the limit"
  } else {
    ""
  }

  expect summary_line(report, "Tickets")
    == "{scene.waiting} waiting + {arrived} arrived - {scene.waiting + arrived - carried} completed"
      + " = {carried} carried forward{over}"

  line = summary_line(report, "Service") else panic("the service is missing")
  target = " of calls answered within {scene.within_seconds} s (target {scene.percent}%)"
  if day.service(scene) is some(share) {
    expect line.strip_suffix(target) is some(cell) and shows(cell, share)
  } else {
    expect line == "no calls are expected"
  }
}

test "a large desk's chart says how many people a mark stands for" {
  desk = desk_with([rule(30, [])])
  planned = plan.plan_day(desk, day_with([(500, 0)]), Backlog(0, 600), Limits { people: 1 })
  expect describe(desk, planned).contains("b break, each mark up to 2 people)\n")
}

test "a fraction of a call is charted, and is understaffed if nobody is there for it" {
  desk = desk_with([rule(30, [])])
  var day = day_with([(0, 0)])
  day.periods[0].calls = 0.5
  report = describe(desk, plan.plan_day(desk, day, Backlog(0, 600), Limits { people: 0 }))
  expect table_rows(report, "Coverage")[0].join(" ") == "09:00 0.5 1 0 0 0 0.0% - !"
  expect summary_line(report, "Understaffed") == "30 minutes"
}

test "of two shifts that callers would miss alike, the one that leaves more tickets is named" {
  planned = plan.plan_day(desk_with([rule(30, [])]), day_with([(5, 0)]), Backlog(0, 600), Limits {})
  absences = [
    Absence { duty: 0, late_calls: 1.0, short_minutes: 0, tickets_carried: 3 },
    Absence { duty: 1, late_calls: 1.0, short_minutes: 0, tickets_carried: 4 },
  ]
  expect table_rows(one_fewer(planned, absences), "The day").map(row => number(row[1])) == [2]
}

test "the loss with one fewer person runs from the shift that's missed most to the least" {
  desk = desk_with([rule(30, [])])
  report =
    describe(desk, plan.plan_day(desk, day_with([(20, 0), (5, 0)]), Backlog(0, 600), Limits {}))

  // Four people answer 86.1% of the 20 calls and three 60.2%. Two answer 91.5% of the 5 and one
  // 52.7%.
  expect summary_line(report, "With one fewer person") == "66.4% to 79.3%, depending on the shift"
  expect table_rows(report, "The day with one fewer").map(row => row.join(" "))
    == ["09:00-09:30 1 66.4% 5.2 30 0", "09:30-10:00 5 79.3% 1.9 30 0"]
}

test "one fewer person is the day without a printed shift" (
  scene: Scene,
  people: Few?,
  limit: Few?,
) {
  plan = scene.plan(Limits { people: people else 1000, backlog: limit })
  report = describe(scene.desk(), plan)
  shifts = table_rows(report, "Each shift")
  everyone = at_work(plan, shifts)
  as_planned = outcome(scene, plan, everyone)
  without = shifts.map(row => {
    absent = at_work(plan, [row])
    outcome(scene, plan, List.filled_by(everyone.size, minute => everyone[minute] - absent[minute]))
  })

  rows = table_rows(report, "The day with one fewer")
  expect rows.map(row => row[0]) == table_rows(report, "Shift patterns").map(row => row[0])
  for row in rows {
    named = number(row[1]) - 1
    lost = without[named]
    expect shifts[named][1] == row[0]
    expect if lost.service(scene) is some(share) { shows(row[2], share) } else { row[2] == "-" }
    more_late = lost.late_calls - as_planned.late_calls
    expect row[3].to_float() is some(printed) and (printed - more_late).abs() < 0.05 + 1e-6
    expect number(row[4]) == lost.short_minutes and number(row[5]) == lost.tickets_carried
    for index, other in without {
      expect shifts[index][1] != row[0] or other.late_calls < lost.late_calls + 1e-6
    }
  }

  shares = without.filter_map(each => each.service(scene)).sorted_by(share => share)
  line = summary_line(report, "With one fewer person") else {
    expect shares.is_empty()
    return
  }

  (worst, best) = line.trim_suffix(", depending on the shift").cut_text(" to ")
  expect shows(worst, shares[0]) and shows(best else worst, shares[shares.size - 1])
  expect best != worst
}
