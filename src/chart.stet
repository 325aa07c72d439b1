// The coverage chart. It has a row for each half hour, and another whenever a headcount changes,
// so every minute of a row is just as it's shown.
import unicode { format_table }
import ./clock { period_minutes }
import ./coverage { Headcount }
import ./plan { Plan }
import ./service { percent }

const widest_bar = 40

pub fn draw(plan: Plan) -> Text {
  scale = people_per_mark(plan.minutes)
  var rows: List<List<Text>> = [
    ["Time", "Calls", "Need", "Phones", "Tickets", "Breaks", "Service", "1 fewer"],
  ]
  for minute, headcount in plan.minutes {
    if minute % period_minutes == 0 or headcount != plan.minutes[minute - 1] {
      rows.push(row(plan, minute) + [bar(headcount, scale)])
    }
  }

  note = if scale > 1 { ", each mark up to {scale} people" } else { "" }
  "Coverage (# phones, ! short, t tickets, b break{note})\n"
    + format_table(rows, [:left, :right, :right, :right, :right, :right, :right, :right])
}

fn row(plan: Plan, minute: Size) -> List<Text> {
  headcount = plan.minutes[minute]
  calls = plan.day.periods[minute / period_minutes].calls
  level = if calls > 0.0 { some(plan.service.level(minute, headcount.phones)) } else { none }
  one_fewer = if calls > 0.0 and headcount.phones > 0 {
    some(plan.service.level(minute, headcount.phones - 1))
  } else {
    none
  }

  [
    plan.day.time(minute),
    if minute % period_minutes == 0 { calls.to_fixed(1).trim_suffix(".0") } else { "" },
    "{headcount.need}",
    "{headcount.phones}",
    "{headcount.tickets}",
    "{headcount.breaks}",
    percent(level),
    percent(one_fewer),
  ]
}

fn people_per_mark(minutes: [Headcount]) -> Int {
  var most = 1
  for each in minutes {
    most = max(most, each.phones + each.short() + each.tickets + each.breaks)
  }

  most.ceil_div(widest_bar)
}

// Each part is rounded up, so that a shortage of one shows on a desk of any size.
fn bar(headcount: Headcount, scale: Int) -> Text {
  "#".repeat(headcount.phones.ceil_div(scale))
    + "!".repeat(headcount.short().ceil_div(scale))
    + "t".repeat(headcount.tickets.ceil_div(scale))
    + "b".repeat(headcount.breaks.ceil_div(scale))
}

test "a bar has a mark for each person, and always shows a shortage" {
  expect bar(Headcount { need: 3, phones: 3, tickets: 2, breaks: 1 }, 1) == "###ttb"
  expect bar(Headcount { need: 301, phones: 300, tickets: 0, breaks: 0 }, 100) == "###!"
}

test "a large desk's bars are scaled down" {
  expect people_per_mark([Headcount { need: 40, phones: 0, tickets: 0, breaks: 0 }]) == 1
  expect people_per_mark([Headcount { need: 40, phones: 0, tickets: 0, breaks: 1 }]) == 2
}
