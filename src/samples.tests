// Inputs that several modules' tests share.
import ./backlog { Backlog }
import ./desk { BreakRule, Desk, Hours, ShiftRule }
import ./draft { Limits }
import ./plan { Plan, plan_day }
import ./shifts { Shift, Span }
import ./volumes { Day, Period }

// Each break is its length, its earliest start and its latest start.
pub fn rule(length: Int, breaks: [(Int, Int, Int)]) -> ShiftRule {
  ShiftRule {
    length: Hours { minutes: length },
    max_people: none,
    breaks: breaks.map(((minutes, earliest, latest)) => BreakRule {
      minutes,
      earliest_start: Hours { minutes: earliest },
      latest_start: Hours { minutes: latest },
    }),
  }
}

pub fn shift(start: Int, end: Int, breaks: [(Int, Int)]) -> Shift {
  Shift {
    rule: 0,
    span: Span { start, end },
    breaks: breaks.map(times => Span { start: times.0, end: times.1 }),
  }
}

// Short shifts, so that a generated day can be short too.
pub type Kind = no_break | one_break | fixed_break | overlapping_windows | odd_minutes

pub fn Kind.rule(self) -> ShiftRule {
  match self {
    :no_break => rule(60, [])
    :one_break => rule(120, [(15, 30, 75)])
    :fixed_break => rule(90, [(30, 30, 30)])
    :overlapping_windows => rule(150, [(15, 30, 105), (30, 30, 90)])
    :odd_minutes => rule(76, [(7, 20, 41)])
  }
}

pub type Kinds = List<Kind> where 1 <= it.size <= 3

// Calls take 3 minutes and tickets take 10. The target is 80% in 20 seconds.
pub fn desk_with(rules: [ShiftRule]) -> Desk {
  Desk {
    call_handle_seconds: 180,
    ticket_handle_seconds: 600,
    answer_percent: 80.0,
    answer_within_seconds: 20,
    shifts: rules,
  }
}

// A day that opens at 09:00, with the calls and tickets of each half hour.
pub fn day_with(volumes: [(Int, Int)]) -> Day {
  periods = volumes.map(((calls, tickets)) => Period { calls: F64(calls), tickets })
  Day { name: "", opens: 540, periods }
}

pub type Few = Int where 0 <= it <= 9
type SomeCalls = Int where 0 <= it <= 25
type SomeVolumes = List<(SomeCalls, Few)> where 1 <= it.size <= 8

// A whole input, for tests to generate.
pub data Scene { kinds: Kinds, volumes: SomeVolumes, waiting: Few }

pub fn Scene.plan(self, limits: Limits) -> Plan {
  desk = desk_with(@kinds.map(kind => kind.rule()))
  day = day_with(@volumes.map(each => (each.0, each.1)))
  plan_day(desk, day, Backlog(@waiting, desk.ticket_handle_seconds), limits)
}
