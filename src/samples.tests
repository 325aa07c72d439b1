// Inputs that several modules' tests share.
import ./desk { BreakRule, Hours, ShiftRule }
import ./shifts { Shift, Span }

// Each break is its length, its earliest start and its latest start.
pub fn rule(length: Int, breaks: [(Int, Int, Int)]) -> ShiftRule {
  ShiftRule {
    length: Hours { minutes: length },
    breaks: breaks.map(((minutes, earliest, latest)) => BreakRule {
      minutes,
      earliest_start: Hours { minutes: earliest },
      latest_start: Hours { minutes: latest },
    }),
  }
}

pub fn shift(start: Int, end: Int, breaks: [(Int, Int)]) -> Shift {
  Shift {
    rule: 0,
    span: Span { start, end },
    breaks: breaks.map(times => Span { start: times.0, end: times.1 }),
  }
}

// Short shifts, so that a generated day can be short too.
pub type Kind = no_break | one_break | fixed_break | overlapping_windows | odd_minutes

pub fn Kind.rule(self) -> ShiftRule {
  match self {
    :no_break => rule(60, [])
    :one_break => rule(120, [(15, 30, 75)])
    :fixed_break => rule(90, [(30, 30, 30)])
    :overlapping_windows => rule(150, [(15, 30, 105), (30, 30, 90)])
    :odd_minutes => rule(76, [(7, 20, 41)])
  }
}

pub type Kinds = List<Kind> where 1 <= it.size <= 3
