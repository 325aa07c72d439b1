// A shift, and what makes one permitted.
import ./desk { BreakRule, ShiftRule }

// The time from `start` up to, but not including, `end`. Whatever holds one gives its unit, and
// when it's counted from.
pub data Span { start: Int, end: Int }

pub fn Span.covers(self, time: Int) -> Bool { @start <= time < @end }

pub fn Span.overlaps(self, other: Span) -> Bool { @start < other.end and other.start < @end }

pub fn Span.length(self) -> Int { @end - @start }

pub fn Span.moved(self, change: Int) -> Span { Span { start: @start + change, end: @end + change } }

// `rule` is a position in the desk's list of permitted shifts. Times are minutes since the desk
// opened, except in the search, which counts them in a Grid's slots until `Grid.in_minutes`.
pub data Shift { rule: Size, span: Span, breaks: List<Span> }

// A shift that has to be in the plan, always in minutes since the desk opened. If `breaks` is none,
// the search places them.
pub data Kept { rule: Size, span: Span, breaks: List<Span>? }

// Whether a shift of this rule, with these hours and breaks, is what was asked for.
pub spec fn Kept.is_met_by(self, rule: Int, span: Span, breaks: List<Span>?) -> Bool {
  rule == @rule and span == @span and (@breaks is none or breaks == @breaks)
}

// How many of these ask for such a shift. If its breaks are blank, that includes those that give
// theirs, so that one shift in a plan can't stand for two people.
pub spec fn Kept.times_in(self, kept: [Kept]) -> Int {
  kept.count(other => @is_met_by(other.rule, other.span, other.breaks))
}

pub spec fn Kept.times_met(self, shifts: [Shift]) -> Int {
  shifts.count(shift => @is_met_by(shift.rule, shift.span, some(shift.breaks)))
}

// It only takes the breaks that were placed for it if it was given none.
pub fn Kept.shift(self, placed: [Span]) -> Shift {
  Shift {
    rule: @rule,
    span: @span,
    breaks: if @breaks is some(given) { given } else { copy placed },
  }
}

// When the next break or the end of the shift comes. It's none unless the person is working now.
pub fn Shift.works_until(self, time: Int) -> Int? {
  if not @span.covers(time) { return none }
  next = @breaks.first_where(span => time < span.end) else return @span.end
  if next.covers(time) { none } else { next.start }
}

pub fn Shift.has_break_in(self, spans: [Span]) -> Bool {
  @breaks.any(taken => spans.any(span => taken.overlaps(span)))
}

pub spec fn is_permitted(shift: Shift, rules: [ShiftRule], open_minutes: Int) -> Bool {
  shift.rule < rules.size
    and 0 <= shift.span.start
    and shift.span.end <= open_minutes
    and shift.span.end - shift.span.start == rules[shift.rule].length.minutes
    and has_its_breaks(shift, rules[shift.rule].breaks)
}

spec fn has_its_breaks(shift: Shift, rules: [BreakRule]) -> Bool {
  shift.breaks.size == rules.size and every i in 0..rules.size {
    shift.breaks[i].end - shift.breaks[i].start == rules[i].minutes
      and shift.breaks[i].start - shift.span.start >= rules[i].earliest_start.minutes
      and shift.breaks[i].start - shift.span.start <= rules[i].latest_start.minutes
      and shift.breaks[i].end <= shift.span.end
      and (i == 0 or shift.breaks[i - 1].end <= shift.breaks[i].start)
  }
}

// Checks a shift that the search has proposed, so that the search itself needs no proof.
pub fn Shift.follows(self, rules: [ShiftRule], open_minutes: Int) -> Bool {
  claim result == is_permitted(self, rules, open_minutes)

  rule = rules.get(@rule) else return false
  if @span.start < 0 or @span.end > open_minutes { return false }
  if @span.length() != rule.length.minutes or @breaks.size != rule.breaks.size { return false }
  for i, required in rule.breaks {
    taken = @breaks[i]
    offset = taken.start - @span.start
    if offset < required.earliest_start.minutes or offset > required.latest_start.minutes {
      return false
    }

    if taken.length() != required.minutes or taken.end > @span.end { return false }
    if i > 0 and taken.start < @breaks[i - 1].end { return false }
  }

  true
}
