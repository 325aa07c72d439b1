// Reads the CSV file of shifts that have to be in the plan.
import csv
import ./clock { day_minutes, length_text }
import ./desk { Hours, People, ShiftRule }
import ./grid
import ./rush { Rush }
import ./sheet { Invalid, Sheet }
import ./shifts { Kept, Shift, Span }
import ./volumes { Day }

// The file's rows, by the day that they name. Those for every day are under "".
pub type Roster { by_day: Map<Text, List<Entry>> }

// A row may apply to days that open at different times, so its times are counted from midnight.
data Entry { rule: Size, span: Span, breaks: List<Span>?, people: Count }

type Count = Int where it >= 1

data Row {
  day: Text = "",
  start: Text,
  length: Hours,
  people: Count?,
  breaks: Text = "",
  kind: Count?,
}

Row is csv.Csv

pub fn parse(
  text: Str,
  rules: [ShiftRule],
  days: [Day],
  max_people: People,
  no_breaks: Rush? = none,
) -> Roster {
  positions = Map.of(List.filled_by(days.size, index => index), index => (days[index].name, index))
  var roster = Roster { by_day: Map() }
  for (line, row) in open(text).rows(decode_row) {
    {
      entry = row.entry(rules)
      if row.day.is_empty() {
        for day in days { entry.check_hours(day) }
      } else {
        index = positions.get(row.day)
          else fail Invalid { message: "the volumes have no day named \"{row.day}\"" }
        entry.check_hours(days[index])
      }

      if no_breaks is some(rush) { entry.check_breaks(rules[entry.rule], rush) }
      roster.by_day.get_or_insert(row.day, []).push(entry)
    } catch e {
      fail Invalid { message: "line {line}: {e.message}" }
    }
  }

  for day in days { roster.check_limits(day, rules, max_people) }
  roster
}

// One shift for each person. They stay in the file's order, which a saved plan relies on.
pub fn Roster.kept_on(self, day: Day) -> List<Kept> {
  @entries(day).flat_map(entry => List.filled(entry.people, entry.shift_on(day)))
}

fn Roster.entries(self, day: Day) -> List<Entry> {
  var found = List<Entry>()
  if @by_day.get("") is some(daily) { found.extend(daily) }
  if not day.name.is_empty() and @by_day.get(day.name) is some(own) { found.extend(own) }
  found
}

// The named columns that `parse` doesn't read. A saved plan's `ticket_work` is left out, as that's
// worked out again anyway.
pub fn ignored_columns(text: Str) -> List<Text> {
  expected = csv.column_names<Row>() + ["ticket_work", ""]
  open(text).columns().filter(name => not expected.has(name))
}

fn open(text: Str) -> Sheet {
  file = Sheet(text)

  // Otherwise a shift with no header above it would pass for a header, and be lost.
  if not file.columns().has("start") or not file.columns().has("length") {
    fail Invalid {
      message: "line {file.header_line()}: the header needs the columns start and length",
    }
  }

  file
}

fn decode_row(reader: csv.Reader) -> Row {
  reader.decode<Row>(csv.RecordOptions {
    allow_missing: ["day", "people", "breaks", "kind"],
    trim_cells: true,
  })
}

fn Row.entry(self, rules: [ShiftRule]) -> Entry {
  start = next_time(@start, 0) else fail Invalid { message: "start must be a time, like 08:15" }
  span = Span { start, end: start + @length.minutes }
  breaks = if @breaks.is_blank() { none } else { some(parse_breaks(@breaks, start)) }
  if @kind is some(kind) and kind > rules.size {
    fail Invalid { message: "kind is {kind}, but the desk permits only {rules.size}" }
  }

  var misfits = List<Text>()
  for index, rule in rules {
    if rule.length != @length or (@kind is some(kind) and kind != index + 1) { continue }

    // The opening hours are checked later, so take a day from midnight to the end of this shift.
    if breaks is some(given)
        and not Shift { rule: index, span, breaks: copy given }.follows(rules, span.end) {
      misfits.push("kind {index + 1}, which has {breaks_wanted(rule, start)}")
    } else {
      return Entry { rule: index, span, breaks, people: @people else 1 }
    }
  }

  if not misfits.is_empty() {
    fail Invalid { message: "the breaks don't fit {misfits.join("; or ")}" }
  }

  kind = @kind else fail Invalid { message: "no permitted shift has a length of {@length}" }
  fail Invalid { message: "kind {kind} has a length of {rules[kind - 1].length}, not {@length}" }
}

fn breaks_wanted(rule: ShiftRule, start: Int) -> Text {
  if rule.breaks.is_empty() { return "none" }
  windows = rule.breaks.map(each => {
    "{each.minutes} minutes starting from {clock.time_text(start + each.earliest_start.minutes)}"
      + " to {clock.time_text(start + each.latest_start.minutes)}"
  })

  windows.join(", then ")
}

fn parse_breaks(cell: Str, shift_start: Int) -> List<Span> {
  if cell == "-" { return [] }  // This is how the report writes a shift with no breaks.
  cell.words().list().map(word => {
    parse_span(word, shift_start)
      else fail Invalid { message: "breaks must be times, like 10:15-10:30 12:00-12:30" }
  })
}

fn parse_span(text: Str, from: Int) -> Span? {
  (first, second) = text.cut('-')
  start = try next_time(first, from)
  Span { start, end: try next_time(try second, start) }
}

// Reads a clock time, as the first such time from `from` on.
fn next_time(text: Str, from: Int) -> Int? {
  time = try clock.parse(text)
  if time < day_minutes { from + (time - from).floor_mod(day_minutes) } else { none }
}

// The same shift, with its times counted from this day's opening.
fn Entry.shift_on(self, day: Day) -> Kept {
  change = (@span.start - day.opens).floor_mod(day_minutes) - @span.start
  Kept {
    rule: @rule,
    span: @span.moved(change),
    breaks: @breaks.map(given => given.map(span => span.moved(change))),
  }
}

fn Entry.check_hours(self, day: Day) {
  span = @shift_on(day).span
  if span.end <= day.minutes() { return }
  fail Invalid {
    message: "{day.times(span)} runs outside the opening hours{on_day(day)}, {day.opening_hours()}",
  }
}

// A kept shift can't be dropped, and its given breaks can't move, so no plan could have such a row.
fn Entry.check_breaks(self, rule: ShiftRule, no_breaks: Rush) {
  start = @span.start
  rush = no_breaks.within(start, rule.length.minutes)
  if @breaks is some(given) {
    clash =
      given.first_where(taken => rush.any(span => span.moved(start).overlaps(taken))) else return
    fail Invalid {
      message: "the break at {clock.span_text(clash.start, clash.end)}"
        + " overlaps --no-breaks {no_breaks}",
    }
  }

  if grid.can_miss_rush(rule, rush) { return }
  fail Invalid {
    message: "--no-breaks {no_breaks} leaves no room for the breaks of kind {@rule + 1},"
      + " which has {breaks_wanted(rule, start)}",
  }
}

// It adds up rows, and not people, so that a huge count is refused before it takes any memory.
fn Roster.check_limits(self, day: Day, rules: [ShiftRule], max_people: People) {
  var by_rule = rules.map(_ => i128(0))
  for entry in @entries(day) { by_rule[entry.rule] += entry.people }
  for index, people in by_rule {
    if rules[index].max_people is some(most) and people > most {
      fail Invalid {
        message: "kept shifts of kind {index + 1} come to {people}{on_day(day)},"
          + " but its max_people is {most}",
      }
    }
  }

  if by_rule.sum() > max_people {
    fail Invalid {
      message: "kept shifts come to {by_rule.sum()}{on_day(day)}, but --max-people is {max_people}",
    }
  }
}

fn on_day(day: Day) -> Text {
  if day.name.is_empty() { "" } else { " on {day.name}" }
}
