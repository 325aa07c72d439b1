// Finds where a shift and its breaks would do the most good.
//
// The day is cut into slots, of the longest time that divides every length and window in the
// rules, and every kept time. So rules in quarter hours give breaks on quarter hours. Times here
// are counted in slots.
import ./clock { period_minutes }
import ./desk { ShiftRule }
import ./shifts { Kept, Shift, Span }

pub type Grid {
  pub readonly slot_minutes: Int,
  pub readonly slots: Size,
  pub readonly shapes: List<Shape>,  // One for each rule, in the same order.
}

// A permitted shift. It has no starts if it's longer than the day.
pub data Shape { length: Int, starts: List<Int>, windows: List<Window> }

pub data Window { length: Int, earliest: Int, latest: Int }

pub fn Grid.new(rules: [ShiftRule], open_minutes: Int, kept: [Kept] = []) -> Grid {
  var slot = period_minutes
  for rule in rules {
    slot = slot.gcd(rule.length.minutes)
    for each in rule.breaks {
      slot = slot.gcd(each.minutes).gcd(each.earliest_start.minutes).gcd(each.latest_start.minutes)
    }
  }

  // The rules already account for how long these shifts and their breaks last.
  for shift in kept {
    slot = slot.gcd(shift.span.start)
    given = shift.breaks else continue
    for span in given { slot = slot.gcd(span.start) }
  }

  shapes = rules.map(rule => shape_of(rule, open_minutes, slot))
  Grid { slot_minutes: slot, slots: open_minutes / slot, shapes }
}

fn shape_of(rule: ShiftRule, open_minutes: Int, slot: Int) -> Shape {
  // A shift starts on a half hour, or ends at closing time, which one of 7:45 otherwise couldn't.
  last_start = open_minutes - rule.length.minutes
  var starts = List<Int>()
  for start in 0..last_start by period_minutes { starts.push(start / slot) }
  if last_start >= 0 { starts.push(last_start / slot) }

  var windows = rule.breaks.map(each => Window {
    length: each.minutes / slot,
    earliest: each.earliest_start.minutes / slot,
    latest: each.latest_start.minutes / slot,
  })

  // Each window ends early enough to leave room for the next break.
  for i in reverse 1..windows.size {
    windows[i - 1].latest = min(windows[i - 1].latest, windows[i].latest - windows[i - 1].length)
  }

  Shape { length: rule.length.minutes / slot, starts, windows }
}

// What it's worth to have one more person working in each slot, kept as running totals.
pub type Worth { totals: List<Int> }

pub fn Worth.new(slots: Size, of_slot: fn(Size) -> Int) -> Worth {
  var totals = List.filled(slots + 1, 0)
  for slot in 0..slots { totals[slot + 1] = totals[slot] + of_slot(slot) }
  Worth { totals }
}

fn Worth.of(self, start: Int, length: Int) -> Int { @totals[start + length] - @totals[start] }

pub fn Worth.of_shift(self, shift: Shift) -> Int {
  @of(shift.span.start, shift.span.length())
    - shift.breaks.sum(span => @of(span.start, span.length()))
}

// Puts each break in turn where it loses the least, and returns what the shift is then worth.
fn Shape.place_breaks(self, start: Int, worth: Worth, on_break: fn(Span)) -> Int {
  var total = worth.of(start, @length), free_from = start
  for window in @windows {
    var best = max(free_from, start + window.earliest)
    var least = worth.of(best, window.length)
    for time in best + 1..=start + window.latest {
      lost = worth.of(time, window.length)
      if lost < least { (best, least) = (time, lost) }
    }

    total -= least
    free_from = best + window.length
    on_break(Span { start: best, end: free_from })
  }

  total
}

pub data Offer { rule: Size, start: Int, worth: Int }

// The best start for a shift of this rule, or none if it would be worth nothing.
pub fn Grid.best_offer(self, rule: Size, worth: Worth) -> Offer? {
  shape = @shapes[rule]
  var best = Offer { rule, start: 0, worth: 0 }
  for start in shape.starts {
    if worth.of(start, shape.length) <= best.worth { continue }  // Breaks only take away.
    total = shape.place_breaks(start, worth, _ => {})
    if total > best.worth { best = Offer { rule, start, worth: total } }
  }

  if best.worth > 0 { best } else { none }
}

pub fn Grid.shift(self, rule: Size, start: Int, worth: Worth) -> Shift {
  var breaks = List<Span>()
  _ = @shapes[rule].place_breaks(start, worth, span => breaks.push(span))
  Shift { rule, span: Span { start, end: start + @shapes[rule].length }, breaks }
}

// Whether any permitted shift could be working in this slot.
pub fn Grid.can_cover(self, slot: Size) -> Bool {
  worth = Worth(@slots, other => Int(other == slot))
  any rule in 0..@shapes.size { @best_offer(rule, worth) is not none }
}

// Whether this shift's breaks could be moved so that it's working in this slot.
pub fn Grid.could_work(self, shift: Shift, slot: Size) -> Bool {
  if not shift.span.covers(slot) { return false }
  worth = Worth(@slots, other => Int(other == slot))
  @shapes[shift.rule].place_breaks(shift.span.start, worth, _ => {}) > 0
}

// Breaks that weren't given begin as early as they can be.
pub fn Grid.in_slots(self, kept: Kept) -> Shift {
  earliest = @shift(kept.rule, kept.span.start / @slot_minutes, Worth(@slots, _ => 0))
  given = kept.breaks else return earliest
  Shift {
    ..earliest,
    breaks: given.map(span => Span {
      start: span.start / @slot_minutes,
      end: span.end / @slot_minutes,
    }),
  }
}

pub fn Grid.in_minutes(self, shift: Shift) -> Shift {
  Shift {
    rule: shift.rule,
    span: @span_in_minutes(shift.span),
    breaks: shift.breaks.map(span => @span_in_minutes(span)),
  }
}

fn Grid.span_in_minutes(self, span: Span) -> Span {
  Span { start: span.start * @slot_minutes, end: span.end * @slot_minutes }
}
