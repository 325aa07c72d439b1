// Finds where a shift and its breaks would do the most good.
//
// The day is cut into slots, of the longest time that divides every length and window in the
// rules, and every kept time. So rules in quarter hours give breaks on quarter hours. Times here
// are counted in slots.
import ./clock { period_minutes }
import ./desk { ShiftRule }
import ./shifts { Kept, Shift, Span }

pub type Grid {
  pub readonly slot_minutes: Int,
  pub readonly slots: Size,
  pub readonly shapes: List<Shape>,      // One for each rule, in the same order.
  pub readonly all_reach_closing: Bool,  // Every kind that can be added can end at closing time.
}

// A permitted shift, whose breaks have to miss the day's `rush`. Its `starts` are those at which
// one may be added, and there may be none.
pub data Shape { length: Int, starts: List<Int>, windows: List<Window>, rush: List<Span> }

pub fn Shape.working_slots(self) -> Int { @length - @windows.sum(window => window.length) }

pub data Window { length: Int, earliest: Int, latest: Int }

fn Window.times(self) -> Int { @latest - @earliest + 1 }

// How far into its window a break may start, if it has to be over by this time in the shift.
fn Window.most_delay(self, over_by: Int) -> Int { min(over_by - @length, @latest) - @earliest }

// The spans of `rush` are on half hours, and in order.
pub fn Grid.new(
  rules: [ShiftRule],
  open_minutes: Int,
  kept: [Kept] = [],
  rush: [Span] = [],
) -> Grid {
  var slot = period_minutes
  for rule in rules {
    slot = slot.gcd(rule.length.minutes)
    for each in rule.breaks {
      slot = slot.gcd(each.minutes).gcd(each.earliest_start.minutes).gcd(each.latest_start.minutes)
    }
  }

  // The rules already account for how long these shifts and their breaks last.
  for shift in kept {
    slot = slot.gcd(shift.span.start)
    given = shift.breaks else continue
    for span in given { slot = slot.gcd(span.start) }
  }

  shapes = rules.map(rule => shape_of(rule, open_minutes, rush, slot))
  slots = open_minutes / slot
  all_reach_closing =
    shapes.all(shape => shape.starts.is_empty() or shape.starts.last() == slots - shape.length)
  Grid { slot_minutes: slot, slots, shapes, all_reach_closing }
}

fn shape_of(rule: ShiftRule, open_minutes: Int, rush: [Span], slot: Int) -> Shape {
  // A shift starts on a half hour, or ends at closing time, which one of 7:45 otherwise couldn't.
  last_start = open_minutes - rule.length.minutes
  var starts = List<Int>()
  for start in 0..last_start by period_minutes { starts.push(start / slot) }
  if last_start >= 0 { starts.push(last_start / slot) }

  var windows = rule.breaks.map(each => Window {
    length: each.minutes / slot,
    earliest: each.earliest_start.minutes / slot,
    latest: each.latest_start.minutes / slot,
  })

  // Each window starts late enough to leave room for the break before, and ends early enough for
  // the next.
  for i in 1..windows.size {
    windows[i].earliest = max(windows[i].earliest, windows[i - 1].earliest + windows[i - 1].length)
  }

  for i in reverse 1..windows.size {
    windows[i - 1].latest = min(windows[i - 1].latest, windows[i].latest - windows[i - 1].length)
  }

  shape = Shape {
    length: rule.length.minutes / slot,
    starts,
    windows,
    rush: rush.map(span => span_in_slots(span, slot)),
  }

  Shape { ..shape, starts: starts.filter(start => shape.can_take_breaks(start)) }
}

// Whether a shift can take all of its breaks outside a rush that's counted from the shift's start.
// Unlike a day's, that may begin at any minute.
pub fn can_miss_rush(rule: ShiftRule, rush: [Span]) -> Bool {
  not shape_of(rule, rule.length.minutes, rush, 1).starts.is_empty()
}

// The first time from `from` on at which a break of this length would miss the rush.
fn Shape.next_clear(self, from: Int, length: Int) -> Int {
  var time = from
  for span in @rush {
    if span.overlaps(Span { start: time, end: time + length }) { time = span.end }
  }

  time
}

// Whether a shift with this start can take all of its breaks outside the rush.
fn Shape.can_take_breaks(self, start: Int) -> Bool {
  var free_from = start
  for window in @windows {
    time = @next_clear(max(free_from, start + window.earliest), window.length)
    if time > start + window.latest { return false }
    free_from = time + window.length
  }

  true
}

// What it's worth to have one more person working in each slot, kept as running totals.
pub type Worth { totals: List<Int> }

pub fn Worth.new(slots: Size, of_slot: fn(Size) -> Int) -> Worth {
  var totals = List.filled(slots + 1, 0)
  for slot in 0..slots { totals[slot + 1] = totals[slot] + of_slot(slot) }
  Worth { totals }
}

fn Worth.of(self, start: Int, length: Int) -> Int { @totals[start + length] - @totals[start] }

pub fn Worth.of_shift(self, shift: Shift) -> Int {
  @of(shift.span.start, shift.span.length())
    - shift.breaks.sum(span => @of(span.start, span.length()))
}

// The least that's lost by a break of this length, if it starts in `times`.
fn Worth.least(self, times: Span, length: Int) -> Int {
  if times.length() <= 0 { return impossible }
  before = @totals[times.start..times.end]
  after = @totals[times.start + length..times.end + length]
  var least = impossible
  for i in 0..before.size { least = min(least, after[i] - before[i]) }
  least
}

// The least that one break can lose outside the rush, wherever the others are.
fn Shape.least_alone(self, start: Int, window: Window, worth: Worth) -> Int {
  var times = Span { start: start + window.earliest, end: start + window.latest + 1 }
  var least = impossible
  for span in @rush {
    before = Span { ..times, end: min(times.end, span.start - window.length + 1) }
    least = min(least, worth.least(before, window.length))
    times.start = max(times.start, span.end)
  }

  min(least, worth.least(times, window.length))
}

fn Shape.windows_overlap(self) -> Bool {
  any i in 1..@windows.size {
    @windows[i - 1].latest + @windows[i - 1].length > @windows[i].earliest
  }
}

// Stands for the loss of breaks that can't miss the rush.
const impossible = Int.max_value()

// Puts the breaks where together they lose least, and of such places, the earliest. The shift has
// to be one that can take them all.
fn Shape.place_breaks(self, start: Int, worth: Worth) -> List<Span> {
  // `losses` has a row for each break, and a column for each delay in its window. An item is the
  // least that the break and those before it can lose, if it starts by then.
  widest = @windows.max_by(window => window.times()) else return []
  width = widest.times()
  var losses = List.filled(@windows.size * width, 0)
  for index, window in @windows {
    var least = impossible
    for delay in 0..window.times() {
      offset = window.earliest + delay
      var earlier = 0
      if index > 0 {
        earlier = losses[(index - 1) * width + @windows[index - 1].most_delay(offset)]
      }

      if earlier < least and @next_clear(start + offset, window.length) == start + offset {
        least = min(least, earlier + worth.of(start + offset, window.length))
      }

      losses[index * width + delay] = least
    }
  }

  // From the last break back, each takes the first time with the least loss that's left to it.
  var breaks = List.filled(@windows.size, Span { start, end: start }), over_by = @length
  for index, window in reverse @windows {
    row = losses[index * width..][..=window.most_delay(over_by)]
    offset = window.earliest + row.partition_point(lost => lost > row[row.size - 1])
    breaks[index] = Span { start: start + offset, end: start + offset + window.length }
    over_by = offset
  }

  breaks
}

pub data Offer { rule: Size, start: Int, worth: Int }

// The best start for a shift of this rule, or none if it would be worth nothing. Of equally good
// starts, it's the earliest.
pub fn Grid.best_offer(self, rule: Size, worth: Worth) -> Offer? {
  // This is the search's inner loop. Placing breaks together is slow, and only matters if they'd
  // get in each other's way, so first find the best start as if they never did.
  hoped = try @best_above(0, rule, worth, bound => bound.worth)
  if not @shapes[rule].windows_overlap() { return hoped }
  real = @real_worth(hoped, worth)
  if real == hoped.worth { return hoped }
  @best_above(max(real - 1, 0), rule, worth, bound => @real_worth(bound, worth))
}

fn Grid.real_worth(self, offer: Offer, worth: Worth) -> Int {
  worth.of_shift(@shift(offer.rule, offer.start, worth))
}

// The best offer that's worth more than `floor`, by `judge`. That's given each promising start,
// with what it would be worth if every break had its own best time, and mustn't return more.
fn Grid.best_above(self, floor: Int, rule: Size, worth: Worth, judge: fn(Offer) -> Int) -> Offer? {
  shape = @shapes[rule]
  var best = Offer { rule, start: 0, worth: floor }
  for start in shape.starts {
    var total = worth.of(start, shape.length)
    for window in shape.windows {
      if total <= best.worth { break }  // Breaks only take away.
      total -= shape.least_alone(start, window, worth)
    }

    if total > best.worth { total = judge(Offer { rule, start, worth: total }) }
    if total > best.worth { best = Offer { rule, start, worth: total } }
  }

  if best.worth > floor { best } else { none }
}

pub fn Grid.shift(self, rule: Size, start: Int, worth: Worth) -> Shift {
  breaks = @shapes[rule].place_breaks(start, worth)
  Shift { rule, span: Span { start, end: start + @shapes[rule].length }, breaks }
}

// Whether any permitted shift could be working in this slot.
pub fn Grid.can_cover(self, slot: Size) -> Bool { @can_cover_by(@rules(), slot) }

pub fn Grid.can_cover_by(self, rules: [Size], slot: Size) -> Bool {
  worth = Worth(@slots, other => Int(other == slot))
  rules.any(rule => @best_offer(rule, worth) is not none)
}

pub fn Grid.rules(self) -> List<Size> { List.filled_by(@shapes.size, rule => rule) }

// Whether this shift's breaks could be moved so that it's working in this slot.
pub fn Grid.could_work(self, shift: Shift, slot: Size) -> Bool {
  if not shift.span.covers(slot) { return false }
  worth = Worth(@slots, other => Int(other == slot))
  worth.of_shift(@shift(shift.rule, shift.span.start, worth)) > 0
}

// Breaks that weren't given begin as early as they can be.
pub fn Grid.in_slots(self, kept: Kept) -> Shift {
  earliest = @shift(kept.rule, kept.span.start / @slot_minutes, Worth(@slots, _ => 0))
  given = kept.breaks else return earliest
  Shift { ..earliest, breaks: given.map(span => span_in_slots(span, @slot_minutes)) }
}

fn span_in_slots(span: Span, slot_minutes: Int) -> Span {
  Span { start: span.start / slot_minutes, end: span.end / slot_minutes }
}

pub fn Grid.in_minutes(self, shift: Shift) -> Shift {
  Shift {
    rule: shift.rule,
    span: @span_in_minutes(shift.span),
    breaks: shift.breaks.map(span => @span_in_minutes(span)),
  }
}

fn Grid.span_in_minutes(self, span: Span) -> Span {
  Span { start: span.start * @slot_minutes, end: span.end * @slot_minutes }
}
