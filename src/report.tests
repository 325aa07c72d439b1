// The proofs stop at the plan, so these tests read the printed report back, as a manager would.
import ./draft { Limits }
import ./samples { Few, Scene }

// The cells of each row in the table under this heading. Cells are at least two spaces apart.
fn table_rows(report: Str, heading: Str) -> List<List<Text>> {
  section = report.split_text("\n\n").first_where(each => each.starts_with(heading)) else return []
  section.lines()[2..].map(line => {
    line.split_text("  ").list().filter(cell => not cell.is_blank()).map(cell => "{cell.trim()}")
  })
}

fn number(cell: Str) -> Int { cell.to_int() else panic("expected a number") }

// Whether a cell such as "09:00-09:15 10:00-10:15" includes this time. No scene reaches midnight.
fn includes(cell: Str, time: Str) -> Bool {
  cell != "-" and cell.words().any(span => span[..5] <= time < span[6..])
}

test "the chart and the understaffed periods agree with the shifts" (scene: Scene, people: Few?) {
  plan = scene.plan(Limits { people: people else 1000 })
  report = describe(scene.desk(), plan)
  shifts = table_rows(report, "Each shift")
  chart_rows = table_rows(report, "Coverage")
  short_rows = table_rows(report, "Understaffed periods")
  expect table_rows(report, "Shift patterns").sum(row => number(row[2])) == shifts.size

  for minute in 0..plan.day.minutes() {
    time = plan.day.time(minute)
    present = shifts.filter(row => includes(row[1], time))
    breaks = present.count(row => includes(row[2], time))
    on_tickets = present.count(row => includes(row[3], time))
    phones = present.size - breaks - on_tickets
    need = scene.desk().people_needed(plan.day.periods[minute / 30])
    expect scene.is_need(minute, need)

    // Only a half hour's first row has a cell for calls.
    row = chart_rows.last_where(each => each[0] <= time) else panic("the chart starts late")
    counts = row[if row[0] == plan.day.time(minute / 30 * 30) { 2 } else { 1 }..][..4]
    expect counts.map(cell => number(cell)) == [need, phones, on_tickets, breaks]

    listed = short_rows.filter(each => includes(each[0], time)).map(each => each[1..].join(" "))
    expect listed == if phones < need { ["{need} {phones} {need - phones}"] } else { [] }
  }
}

test "the printed ledger adds up" (scene: Scene, limit: Few?) {
  desk = scene.desk()
  rows = table_rows(describe(desk, scene.plan(Limits { backlog: limit })), "Ticket backlog")
  expect rows.size == scene.volumes.size
  var backlog = Int(scene.waiting)
  for period, row in rows {
    expect number(row[1]) == backlog and number(row[2]) == scene.volumes[period].1
    backlog += number(row[2]) - number(row[3])
    expect number(row[4]) == backlog and backlog >= 0
  }
}
