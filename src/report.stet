// Writes the report that the manager reads, or just the shifts as CSV.
import csv
import printf
import unicode { format_table }
import ./absence { Absence }
import ./chart
import ./clock { length_text, period_minutes }
import ./desk { Desk }
import ./plan { Plan }
import ./service { percent }
import ./shifts { Span }

pub fn describe(desk: Desk, plan: Plan) -> Text {
  absences = absence.of_each_shift(plan)
  sections = [
    summary(desk, plan) + absence_summary(plan, absences),
    patterns(desk, plan),
    timetable(plan),
    chart.draw(plan),
    understaffed(plan),
    tickets(plan),
    one_fewer(plan, absences),
  ]
  sections.filter(section => not section.is_empty()).join("\n")
}

pub const csv_header = "day,start,length,kind,breaks,ticket_work\n"

// A day's name is written unaltered, so that it still matches the volumes when it's read back.
pub fn csv_rows(plan: Plan) -> Text {
  var writer = csv.Writer.for_programs(',', line_ending: :lf)
  for duty in plan.duties {
    writer.write_row([
      plan.day.name,
      plan.day.time(duty.shift.span.start),
      length_text(duty.shift.span.length()),
      "{duty.shift.rule + 1}",
      joined_times(plan, duty.shift.breaks),
      joined_times(plan, duty.ticket_work),
    ])
  }

  writer.take_text()
}

fn joined_times(plan: Plan, spans: [Span]) -> Text {
  spans.map(span => plan.day.times(span)).join(" ")
}

fn list_of_times(plan: Plan, spans: [Span]) -> Text {
  if spans.is_empty() { "-" } else { joined_times(plan, spans) }
}

fn summary(desk: Desk, plan: Plan) -> Text {
  name = if plan.day.name.is_empty() { "Plan" } else { printf.replace_control_chars(plan.day.name) }
  scheduled = length_text(plan.duties.sum(duty => duty.shift.span.length()))
  short = plan.shortfalls.sum(shortfall => shortfall.span.length())
  """
    == {name}, {plan.day.opening_hours()} ==
    Shifts: {plan.duties.size}, for {scheduled} hours in all{kept_summary(plan)}
    Service: {service_summary(desk, plan)}
    Understaffed: {if short == 0 { "never" } else { short.with_noun("minute", "minutes") }}
    Tickets: {ticket_summary(plan)}

    """
}

fn kept_summary(plan: Plan) -> Text {
  kept = plan.kept else return ""
  "\nKept: {kept.size}, added: {plan.duties.size - kept.size}"
}

fn service_summary(desk: Desk, plan: Plan) -> Text {
  share = plan.service.overall(plan.late_calls()) else return "no calls are expected"
  "{percent(share)} of calls answered within {desk.answer_within_seconds} s"
    + " (target {desk.answer_percent}%)"
}

fn ticket_summary(plan: Plan) -> Text {
  entries = plan.ledger.entries
  over = plan.tickets_over_limit()
  "{plan.opening.tickets} waiting + {entries.sum(entry => entry.arrived)} arrived"
    + " - {entries.sum(entry => entry.completed)} completed"
    + " = {plan.ledger.closing.tickets} carried forward"
    + if over > 0 { ", which is {over} over the limit" } else { "" }
}

fn absence_summary(plan: Plan, absences: [Absence]) -> Text {
  late = absences.map(each => each.late_calls)
  worst = plan.service.overall(late.max_by(calls => calls) else return "") else return ""
  best = plan.service.overall(late.min_by(calls => calls) else panic("it had a maximum"))
  if percent(worst) == percent(best) { return "With one fewer person: {percent(worst)}\n" }
  "With one fewer person: {percent(worst)} to {percent(best)}, depending on the shift\n"
}

fn patterns(desk: Desk, plan: Plan) -> Text {
  if desk.shifts.all(rule => rule.length.minutes > plan.day.minutes()) {
    return "Every permitted shift is longer than this day.\n"
  }

  if plan.duties.is_empty() { return "" }
  var rows: List<List<Text>> = [["Hours", "Length", "People"]]
  if plan.kept is not none { rows[0].push("Kept") }
  for span, duties in plan.duties.group_by(duty => duty.shift.span) {
    var row: List<Text> = [plan.day.times(span), length_text(span.length()), "{duties.size}"]
    if plan.kept is some(kept) { row.push("{kept.count(shift => shift.span == span)}") }
    rows.push(row)
  }

  "Shift patterns\n" + format_table(rows, [:left, :right, :right, :right])
}

fn timetable(plan: Plan) -> Text {
  if plan.duties.is_empty() { return "" }
  var rows: List<List<Text>> = [["Shift", "Hours", "Breaks", "Ticket work"]]
  for index, duty in plan.duties {
    rows.push([
      "{index + 1}",
      plan.day.times(duty.shift.span),
      list_of_times(plan, duty.shift.breaks),
      list_of_times(plan, duty.ticket_work),
    ])
  }

  "Each shift\n" + format_table(rows, [:right])
}

fn understaffed(plan: Plan) -> Text {
  if plan.shortfalls.is_empty() { return "" }
  var rows: List<List<Text>> = [["Time", "Need", "Phones", "Short"]]
  for each in plan.shortfalls {
    rows.push([
      plan.day.times(each.span),
      "{each.need}",
      "{each.phones}",
      "{each.need - each.phones}",
    ])
  }

  "Understaffed periods\n" + format_table(rows, [:left, :right, :right, :right])
}

fn tickets(plan: Plan) -> Text {
  var rows: List<List<Text>> = [["Time", "Previous", "Arrived", "Completed", "Carried"]]
  for period, entry in plan.ledger.entries {
    counts = [entry.previous, entry.arrived, entry.completed, entry.carried]
    rows.push([plan.day.time(period * period_minutes)] + counts.map(count => "{count}"))
  }

  "Ticket backlog\n" + format_table(rows, [:left, :right, :right, :right, :right])
}

fn one_fewer(plan: Plan, absences: [Absence]) -> Text {
  if absences.is_empty() { return "" }
  late_as_planned = plan.late_calls()
  var rows: List<List<Text>> = [
    ["Hours", "Shift", "Service", "More late calls", "Minutes short", "Tickets carried"],
  ]
  for span, alike in absences.group_by(each => plan.duties[each.duty].shift.span) {
    worst = alike.max_by(each => (each.late_calls, each.tickets_carried))
      else panic("a group isn't empty")
    rows.push([
      plan.day.times(span),
      "{worst.duty + 1}",
      percent(plan.service.overall(worst.late_calls)),
      (worst.late_calls - late_as_planned).to_fixed(1),
      "{worst.short_minutes}",
      "{worst.tickets_carried}",
    ])
  }

  "The day with one fewer person (for each pattern, the shift that's missed most)\n"
    + format_table(rows, [:left, :right, :right, :right, :right, :right])
}
