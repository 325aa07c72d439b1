// Inputs and a reference formula that several modules' tests share.
import ./backlog { Backlog }
import ./demand { Limits }
import ./desk { BreakRule, Desk, Hours, ShiftRule }
import ./plan { Plan, plan_day }
import ./rush { Rush }
import ./shifts { Kept, Shift, Span }
import ./volumes { Day, Period }

// Each break is its length, its earliest start and its latest start.
pub fn rule(length: Int, breaks: [(Int, Int, Int)]) -> ShiftRule {
  ShiftRule {
    length: Hours { minutes: length },
    max_people: none,
    breaks: breaks.map(((minutes, earliest, latest)) => BreakRule {
      minutes,
      earliest_start: Hours { minutes: earliest },
      latest_start: Hours { minutes: latest },
    }),
  }
}

pub fn shift(start: Int, end: Int, breaks: [(Int, Int)]) -> Shift {
  Shift {
    rule: 0,
    span: Span { start, end },
    breaks: breaks.map(times => Span { start: times.0, end: times.1 }),
  }
}

// Short shifts, so that a generated day can be short too.
pub type Kind = no_break | one_break | fixed_break | overlapping_windows | odd_minutes

pub fn Kind.rule(self) -> ShiftRule {
  match self {
    :no_break => rule(60, [])
    :one_break => rule(120, [(15, 30, 75)])
    :fixed_break => rule(90, [(30, 30, 30)])
    :overlapping_windows => rule(150, [(15, 30, 105), (30, 30, 90)])
    :odd_minutes => rule(76, [(7, 20, 41)])
  }
}

pub type Kinds = List<Kind> where 1 <= it.size <= 3

// The shortest permitted shift that has at least this much work after each of these breaks.
fn rule_ending_after(breaks: [(Int, Int, Int)], work: Int) -> ShiftRule {
  var length = 30
  for (minutes, _, latest) in breaks { length = max(length, latest + minutes + work) }
  rule(length, breaks)
}

// A generated break that keeps to quarter hours, so that `every_placing` can list its times. Its
// window usually overlaps the others'.
pub data QuarterHourBreak { length: Few, opens: Few, slack: Few }

pub type QuarterHourBreaks = List<QuarterHourBreak> where 1 <= it.size <= 3

// It lasts 6:15 at most.
pub fn quarter_hour_rule(drawn: [QuarterHourBreak]) -> ShiftRule {
  var breaks = List<(Int, Int, Int)>(), free_from = 0
  for each in drawn {
    (minutes, earliest) = (15 + each.length % 3 * 15, 15 + each.opens * 15)
    breaks.push((minutes, earliest, max(free_from, earliest) + each.slack % 6 * 15))
    free_from = max(free_from, earliest) + minutes
  }

  rule_ending_after(breaks, 15)
}

pub type Stretch = Int where 0 <= it <= 45

// A generated break whose length and window may be any number of minutes.
pub data OddMinuteBreak {
  work_before: Stretch,
  minutes: Stretch,
  could_be_earlier: Stretch,
  could_be_later: Stretch,
}

pub type OddMinuteBreaks = List<OddMinuteBreak> where it.size <= 4

// Its windows are drawn around one way to take the breaks, so that it's always valid.
pub fn odd_minute_rule(drawn: [OddMinuteBreak], work_after: Int) -> ShiftRule {
  var breaks = List<(Int, Int, Int)>(), free_from = 0
  for each in drawn {
    (start, minutes) = (max(free_from + each.work_before, 1), max(each.minutes, 1))
    breaks.push((minutes, max(start - each.could_be_earlier, 1), start + each.could_be_later))
    free_from = start + minutes
  }

  rule_ending_after(breaks, max(work_after, 1))
}

// Every way to work a shift from `start`, with its breaks on quarter hours and outside the rush.
// The earliest come first.
pub fn every_placing(permitted: ShiftRule, start: Int, rush: [Span]) -> List<Shift> {
  var found: List<Shift> = [shift(start, start + permitted.length.minutes, [])]
  for each in permitted.breaks {
    var longer = List<Shift>()
    for so_far in found {
      for offset in each.earliest_start.minutes..=each.latest_start.minutes by 15 {
        next = Span { start: start + offset, end: start + offset + each.minutes }
        if so_far.breaks.any(taken => taken.end > next.start) { continue }
        if rush.any(busy => busy.start < next.end and next.start < busy.end) { continue }
        longer.push(Shift { ..so_far, breaks: so_far.breaks + [next] })
      }
    }

    found = longer
  }

  found
}

// Calls take 3 minutes and tickets take 10. The target is 80% in 20 seconds.
pub fn desk_with(rules: [ShiftRule]) -> Desk {
  Desk {
    call_handle_seconds: 180,
    ticket_handle_seconds: 600,
    answer_percent: 80.0,
    answer_within_seconds: 20,
    shifts: rules,
  }
}

// A day that opens at 09:00, with the calls and tickets of each half hour.
pub fn day_with(volumes: [(Int, Int)]) -> Day {
  periods = volumes.map(((calls, tickets)) => Period { calls: F64(calls), tickets })
  Day { name: "", opens: 540, periods }
}

// Erlang C as textbooks write it, with powers and factorials.
pub fn textbook_service(calls: Int, handle: Int, within: Int, people: Int) -> F64 {
  load = F64(calls * handle) / 1800.0
  if F64(people) <= load { return 0.0 }
  var below = 0.0, factorial = 1.0
  for k in 0..people {
    below += load.pow(F64(k)) / factorial
    factorial *= F64(k + 1)
  }

  top = load.pow(F64(people)) / factorial * F64(people) / (F64(people) - load)
  1.0 - top / (below + top) * ((load - F64(people)) * F64(within) / F64(handle)).exp()
}

pub type Few = Int where 0 <= it <= 9
type SomeCalls = Int where 0 <= it <= 25
type SomeVolumes = List<(SomeCalls, Few)> where 1 <= it.size <= 8
type CallSeconds = Int where 1 <= it <= 400
type TicketSeconds = Int where 1 <= it <= 1200
type Percent = Int where 1 <= it <= 99

// A whole input, for tests to generate.
pub data Scene {
  kinds: Kinds,
  volumes: SomeVolumes,
  waiting: Few,
  call_seconds: CallSeconds,
  ticket_seconds: TicketSeconds,
  percent: Percent,
  within_seconds: u8,
}

pub fn Scene.desk(self) -> Desk {
  Desk {
    call_handle_seconds: @call_seconds,
    ticket_handle_seconds: @ticket_seconds,
    answer_percent: F64(@percent),
    answer_within_seconds: @within_seconds,
    shifts: @kinds.map(kind => kind.rule()),
  }
}

// The share of this minute's calls that are answered in time, by the textbook.
pub fn Scene.answered(self, minute: Int, phones: Int) -> F64 {
  calls = @volumes[minute / 30].0
  if calls == 0 {
    1.0
  } else {
    textbook_service(calls, @call_seconds, @within_seconds, phones)
  }
}

// Whether these are the fewest people who come within a billionth of the target.
pub fn Scene.is_need(self, minute: Int, need: Int) -> Bool {
  target = F64(@percent) / 100.0
  @answered(minute, need) > target - 1e-9
    and (need == 0 or @answered(minute, need - 1) < target - 1e-9)
}

pub fn Scene.plan(self, limits: Limits, no_breaks: Rush? = none) -> Plan {
  day = day_with(@volumes.map(each => (each.0, each.1)))
  plan_day(@desk(), day, Backlog(@waiting, @ticket_seconds), limits, no_breaks: no_breaks)
}

// Someone with fixed hours, for tests to generate. Any breaks that are given are `delay` steps
// late.
pub data Person { kind: Few, start: u8, delay: Few? }

pub type Staff = List<Person> where it.size <= 6

// Permitted shifts, which start on a step of this many minutes. Those that are too long are left
// out.
pub fn kept_shifts(staff: Staff, rules: [ShiftRule], open_minutes: Int, step: Int) -> List<Kept> {
  staff.filter_map(person => {
    index = person.kind % rules.size
    length = rules[index].length.minutes
    if length > open_minutes { return none }
    start = Int(person.start) % ((open_minutes - length) / step + 1) * step
    var kept = Kept { rule: index, span: Span { start, end: start + length }, breaks: none }
    delay = person.delay else return some(kept)
    var breaks = List<Span>(), free_from = start
    for each in rules[index].breaks {
      time = max(free_from, start + each.earliest_start.minutes + delay * step)
      free_from = time + each.minutes
      breaks.push(Span { start: time, end: free_from })
    }

    if kept.shift(breaks).follows(rules, open_minutes) { kept.breaks = breaks }
    some(kept)
  })
}
