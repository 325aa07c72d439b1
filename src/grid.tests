import ./desk { BreakRule }
import ./samples {
  Few, Kind, Kinds, OddMinuteBreaks, QuarterHourBreaks, Stretch, every_placing, odd_minute_rule,
  quarter_hour_rule, rule, shift,
}

test "slots are as long as the rules allow" {
  expect Grid([rule(60, [])], 120).slot_minutes == 30
  expect Grid([rule(120, [(15, 30, 60)])], 120).slot_minutes == 15
  expect Grid([rule(120, [(15, 30, 60)]), rule(60, [(10, 30, 30)])], 120).slot_minutes == 5
  expect Grid([rule(120, [each((30, 20, 60), (30, 30, 50))])], 120).slot_minutes == 10
}

test "slots also divide the kept times" {
  (start, rest, slot) = each((30, 75, 15), (10, 40, 5), (0, 33, 3), (7, 37, 1))
  given = shift(start, start + 120, [(rest, rest + 15)])
  kept = Kept { rule: 0, span: given.span, breaks: given.breaks }
  grid = Grid([rule(120, [(15, 30, 60)])], 150, [kept])
  expect grid.slot_minutes == slot and grid.in_minutes(grid.in_slots(kept)) == given
}

test "a shift starts on a half hour or ends at closing time" {
  grid = Grid([rule(75, []), rule(150, []), rule(180, [])], 150)
  expect grid.shapes.map(shape => shape.starts.map(start => start * 15))
    == [[0, 30, 60, 75], [0], []]
}

test "a shift goes where it's worth most, and its break where it's missed least" {
  grid = Grid([rule(120, [(15, 30, 75)])], 180)
  values = [0, 0, 5, 5, 5, 5, 2, 5, 5, 5, 1, 1]
  worth = Worth(12, slot => values[slot])
  expect grid.best_offer(0, worth) == Offer { rule: 0, start: 2, worth: 35 }
  expect grid.in_minutes(grid.shift(0, 2, worth)) == shift(30, 150, [(90, 105)])
}

test "a break with no choice of time leaves a slot that nobody can cover" {
  grid = Grid([rule(90, [(30, 30, 30)])], 90)
  expect [0, 1, 2].map(slot => grid.can_cover(slot)) == [true, false, true]
}

test "every shift that's placed is permitted" (kinds: Kinds, values: [u8; 16]) {
  rules = kinds.map(kind => kind.rule())
  grid = Grid(rules, 240)
  worth = Worth(grid.slots, slot => values[slot % 16])
  for index, shape in grid.shapes {
    for start in shape.starts {
      expect grid.in_minutes(grid.shift(index, start, worth)).follows(rules, 240)
    }
  }
}

// Tries every start for every break, to see whether all of them can miss this minute of the shift.
fn can_work(breaks: [BreakRule], free_from: Int, minute: Int) -> Bool {
  first = breaks.first() else return true
  any start in max(free_from, first.earliest_start.minutes)..=first.latest_start.minutes {
    end = start + first.minutes
    not (start <= minute < end) and can_work(breaks[1..], end, minute)
  }
}

// The search's tests excuse a shortage wherever `can_cover` is false, so it needs a check of its
// own.
test "a minute is given up only if no permitted shift could be working in it" {
  permitted = each(Kind.all).rule()
  open_minutes = each(1..=6) * 30
  grid = Grid([rule(480, []), permitted], open_minutes)
  last_start = open_minutes - permitted.length.minutes
  for minute in 0..open_minutes {
    expect grid.can_cover(minute / grid.slot_minutes) == any start in 0..=last_start {
      (start % 30 == 0 or start == last_start)
        and start <= minute < start + permitted.length.minutes
        and can_work(permitted.breaks, 0, minute - start)
    }
  }
}

// A shift that isn't permitted would be caught at run time, but the manager would get no plan.
test "any rule's breaks are placed within their windows" (
  breaks: OddMinuteBreaks,
  work_after: Stretch,
  values: [u8; 16],
) {
  permitted = odd_minute_rule(breaks, work_after)
  grid = Grid([permitted], 480)
  worth = Worth(grid.slots, slot => values[slot * 16 / grid.slots])
  for start in grid.shapes[0].starts {
    expect grid.in_minutes(grid.shift(0, start, worth)).follows([permitted], 480)
  }
}

test "a break may end as the rush starts, or start as it ends" {
  grid = Grid([rule(180, [(30, 30, 120)])], 180, rush: [Span { start: 60, end: 120 }])
  (values, time) = each(([9, 1, 0, 0, 2, 9], 30), ([9, 2, 0, 0, 1, 9], 120))
  expect grid.in_minutes(grid.shift(0, 0, Worth(6, slot => values[slot])))
    == shift(0, 180, [(time, time + 30)])
}

test "a break isn't put off until the next one would be in the rush" {
  rules = [rule(180, [(30, 30, 60), (30, 60, 90)])]
  grid = Grid(rules, 180, rush: [Span { start: 90, end: 120 }])
  expect grid.in_minutes(grid.shift(0, 0, Worth(6, slot => Int(slot == 1))))
    == shift(0, 180, [(30, 60), (60, 90)])
}

// Tries every start for every break, to see whether they can all miss the busy minutes of a shift.
fn can_miss(breaks: [BreakRule], is_busy: [Bool]) -> Bool {
  var ends: List<Int> = [0]
  for each in breaks {
    var next = List<Int>()
    for start in each.earliest_start.minutes..=each.latest_start.minutes {
      end = start + each.minutes
      if ends.any(last => last <= start) and not is_busy[start..end].has(true) { next.push(end) }
    }

    ends = next
  }

  not ends.is_empty()
}

test "a rush rules out just the starts and the minutes that it has to" (
  breaks: OddMinuteBreaks,
  work_after: Stretch,
  in_rush: [(Bool, Bool); 10],
  values: [u8; 16],
) {
  permitted = odd_minute_rule(breaks, work_after)
  is_busy = List.filled_by(300, minute => in_rush[minute / 30] == (true, true))
  rush = List
    .filled_by(10, period => Span { start: period * 30, end: period * 30 + 30 })
    .filter(span => is_busy[span.start])
  grid = Grid([permitted], 300, rush: rush)
  step = grid.slot_minutes
  starts = Grid([permitted], 300).shapes[0].starts
    .filter(start => can_miss(permitted.breaks, is_busy[start * step..]))
  expect grid.shapes[0].starts == starts

  worth = Worth(grid.slots, slot => values[slot * 16 / grid.slots])
  for start in starts {
    placed = grid.shift(0, start, worth)
    timed = grid.in_minutes(placed)
    expect timed.follows([permitted], 300)
    expect timed.breaks.all(span => not is_busy[span.start..span.end].has(true))
    for minute in timed.span.start..timed.span.end {
      var also_then = copy is_busy
      also_then[minute] = true
      expect grid.could_work(placed, minute / step)
        == can_miss(permitted.breaks, also_then[timed.span.start..])
    }
  }
}

test "no other start or breaks are worth more, and a tie goes to the earliest" (
  breaks: QuarterHourBreaks,
  busy: [Few?; 2],
  values: [Few; 28],
) {
  permitted = quarter_hour_rule(breaks)
  rush = Set.of(busy.filter_map(period => period))
    .keys()
    .sorted()
    .map(period => Span { start: period * 30 + 30, end: period * 30 + 60 })
  grid = Grid([permitted, rule(45, [])], 420, rush: rush)  // The second rule keeps slots at 15.
  worth = Worth(28, slot => values[slot])
  var best: Offer? = none
  for start in grid.shapes[0].starts {
    most = every_placing(permitted, start * 15, rush).min_by(one => -worked(one, values))
      else panic("a start was kept whose breaks can't miss the rush")
    expect grid.in_minutes(grid.shift(0, start, worth)) == most
    if worked(most, values) > (best?.worth else 0) {
      best = Offer { rule: 0, start, worth: worked(most, values) }
    }
  }

  expect grid.best_offer(0, worth) == best
}

// The sum of the values of the quarter hours in which this person is working.
fn worked(one: Shift, values: [Few]) -> Int {
  var total = 0
  for quarter, value in values {
    if one.works_until(quarter * 15) is not none { total += value }
  }

  total
}
