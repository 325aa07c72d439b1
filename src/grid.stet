// Finds where a shift and its breaks would do the most good.
//
// The day is cut into slots, of the longest time that divides every length and window in the
// rules, and every kept time. So rules in quarter hours give breaks on quarter hours. Times here
// are counted in slots.
import ./clock { period_minutes }
import ./desk { ShiftRule }
import ./shifts { Kept, Shift, Span }

pub type Grid {
  pub readonly slot_minutes: Int,
  pub readonly slots: Size,
  pub readonly shapes: List<Shape>,   // One for each rule, in the same order.
  pub readonly some_end_early: Bool,  // The rush lets some kind be added, but not up to closing.
}

// A permitted shift, whose breaks have to miss the day's `rush`. Its `starts` are those at which
// one may be added, and there may be none.
pub data Shape { length: Int, starts: List<Int>, windows: List<Window>, rush: List<Span> }

pub data Window { length: Int, earliest: Int, latest: Int }

// The spans of `rush` are on half hours, and in order.
pub fn Grid.new(
  rules: [ShiftRule],
  open_minutes: Int,
  kept: [Kept] = [],
  rush: [Span] = [],
) -> Grid {
  var slot = period_minutes
  for rule in rules {
    slot = slot.gcd(rule.length.minutes)
    for each in rule.breaks {
      slot = slot.gcd(each.minutes).gcd(each.earliest_start.minutes).gcd(each.latest_start.minutes)
    }
  }

  // The rules already account for how long these shifts and their breaks last.
  for shift in kept {
    slot = slot.gcd(shift.span.start)
    given = shift.breaks else continue
    for span in given { slot = slot.gcd(span.start) }
  }

  shapes = rules.map(rule => shape_of(rule, open_minutes, rush, slot))
  slots = open_minutes / slot
  some_end_early =
    shapes.any(shape => shape.starts.last() is some(start) and start + shape.length < slots)
  Grid { slot_minutes: slot, slots, shapes, some_end_early }
}

fn shape_of(rule: ShiftRule, open_minutes: Int, rush: [Span], slot: Int) -> Shape {
  // A shift starts on a half hour, or ends at closing time, which one of 7:45 otherwise couldn't.
  last_start = open_minutes - rule.length.minutes
  var starts = List<Int>()
  for start in 0..last_start by period_minutes { starts.push(start / slot) }
  if last_start >= 0 { starts.push(last_start / slot) }

  var windows = rule.breaks.map(each => Window {
    length: each.minutes / slot,
    earliest: each.earliest_start.minutes / slot,
    latest: each.latest_start.minutes / slot,
  })

  // Each window ends early enough to leave room for the next break.
  for i in reverse 1..windows.size {
    windows[i - 1].latest = min(windows[i - 1].latest, windows[i].latest - windows[i - 1].length)
  }

  shape = Shape {
    length: rule.length.minutes / slot,
    starts,
    windows,
    rush: rush.map(span => span_in_slots(span, slot)),
  }

  Shape { ..shape, starts: starts.filter(start => shape.can_finish(start, 0, start)) }
}

// Whether a shift can take all of its breaks outside a rush that's counted from the shift's start.
// Unlike a day's, that may begin at any minute.
pub fn can_miss_rush(rule: ShiftRule, rush: [Span]) -> Bool {
  not shape_of(rule, rule.length.minutes, rush, 1).starts.is_empty()
}

// The first time from `from` on at which a break of this length would miss the rush.
fn Shape.next_clear(self, from: Int, length: Int) -> Int {
  var time = from
  for span in @rush {
    if span.overlaps(Span { start: time, end: time + length }) { time = span.end }
  }

  time
}

// Whether a shift that has `taken` some of its breaks can take the others from `from` on.
fn Shape.can_finish(self, start: Int, taken: Size, from: Int) -> Bool {
  var free_from = from
  for window in @windows[taken..] {
    time = @next_clear(max(free_from, start + window.earliest), window.length)
    if time > start + window.latest { return false }
    free_from = time + window.length
  }

  true
}

// Whether a break at this time in its window misses the rush, and lets the later ones miss it too.
fn Shape.allows_break(self, start: Int, index: Size, time: Int) -> Bool {
  length = @windows[index].length
  @next_clear(time, length) == time and @can_finish(start, index + 1, time + length)
}

// What it's worth to have one more person working in each slot, kept as running totals.
pub type Worth { totals: List<Int> }

pub fn Worth.new(slots: Size, of_slot: fn(Size) -> Int) -> Worth {
  var totals = List.filled(slots + 1, 0)
  for slot in 0..slots { totals[slot + 1] = totals[slot] + of_slot(slot) }
  Worth { totals }
}

fn Worth.of(self, start: Int, length: Int) -> Int { @totals[start + length] - @totals[start] }

pub fn Worth.of_shift(self, shift: Shift) -> Int {
  @of(shift.span.start, shift.span.length())
    - shift.breaks.sum(span => @of(span.start, span.length()))
}

// Puts each break in turn where it loses the least, and returns what the shift is then worth.
// The shift has to be one that can take them all.
inline fn Shape.place_breaks(self, start: Int, worth: Worth, on_break: fn(Span)) -> Int {
  // This is the search's inner loop, so a day with no rush gets a copy without that test.
  if @rush.is_empty() { return @place_where(start, worth, (_, _) => true, on_break) }
  @place_where(start, worth, (index, time) => @allows_break(start, index, time), on_break)
}

fn Shape.place_where(
  self,
  start: Int,
  worth: Worth,
  is_allowed: fn(Size, Int) -> Bool,
  on_break: fn(Span),
) -> Int {
  var total = worth.of(start, @length), free_from = start
  for index, window in @windows {
    var best = @next_clear(max(free_from, start + window.earliest), window.length)
    var least = worth.of(best, window.length)
    for time in best + 1..=start + window.latest {
      lost = worth.of(time, window.length)
      if lost < least and is_allowed(index, time) { (best, least) = (time, lost) }
    }

    total -= least
    free_from = best + window.length
    on_break(Span { start: best, end: free_from })
  }

  total
}

pub data Offer { rule: Size, start: Int, worth: Int }

// The best start for a shift of this rule, or none if it would be worth nothing.
pub fn Grid.best_offer(self, rule: Size, worth: Worth) -> Offer? {
  shape = @shapes[rule]
  var best = Offer { rule, start: 0, worth: 0 }
  for start in shape.starts {
    if worth.of(start, shape.length) <= best.worth { continue }  // Breaks only take away.
    total = shape.place_breaks(start, worth, _ => {})
    if total > best.worth { best = Offer { rule, start, worth: total } }
  }

  if best.worth > 0 { best } else { none }
}

pub fn Grid.shift(self, rule: Size, start: Int, worth: Worth) -> Shift {
  var breaks = List<Span>()
  _ = @shapes[rule].place_breaks(start, worth, span => breaks.push(span))
  Shift { rule, span: Span { start, end: start + @shapes[rule].length }, breaks }
}

// Whether any permitted shift could be working in this slot.
pub fn Grid.can_cover(self, slot: Size) -> Bool {
  worth = Worth(@slots, other => Int(other == slot))
  any rule in 0..@shapes.size { @best_offer(rule, worth) is not none }
}

// Whether this shift's breaks could be moved so that it's working in this slot.
pub fn Grid.could_work(self, shift: Shift, slot: Size) -> Bool {
  if not shift.span.covers(slot) { return false }
  worth = Worth(@slots, other => Int(other == slot))
  @shapes[shift.rule].place_breaks(shift.span.start, worth, _ => {}) > 0
}

// Breaks that weren't given begin as early as they can be.
pub fn Grid.in_slots(self, kept: Kept) -> Shift {
  earliest = @shift(kept.rule, kept.span.start / @slot_minutes, Worth(@slots, _ => 0))
  given = kept.breaks else return earliest
  Shift { ..earliest, breaks: given.map(span => span_in_slots(span, @slot_minutes)) }
}

fn span_in_slots(span: Span, slot_minutes: Int) -> Span {
  Span { start: span.start / slot_minutes, end: span.end / slot_minutes }
}

pub fn Grid.in_minutes(self, shift: Shift) -> Shift {
  Shift {
    rule: shift.rule,
    span: @span_in_minutes(shift.span),
    breaks: shift.breaks.map(span => @span_in_minutes(span)),
  }
}

fn Grid.span_in_minutes(self, span: Span) -> Span {
  Span { start: span.start * @slot_minutes, end: span.end * @slot_minutes }
}
