import ./samples { Kinds, rule, shift }

type Need = Int where 0 <= it <= 4
type Needs = List<Need> where 1 <= it.size <= 8

fn working(shifts: [Shift], minute: Int) -> Int {
  shifts.count(each => each.span.covers(minute) and not each.breaks.any(b => b.covers(minute)))
}

fn demand(need: [Need]) -> Demand { Demand { need: need.map(people => Size(people)) } }

test "two people take their breaks in turn to keep one on the phones" {
  expect choose_shifts([rule(90, [(15, 30, 45)])], demand([1, 1, 1]))
    == [shift(0, 90, [(30, 45)]), shift(0, 90, [(45, 60)])]
}

test "there are no shifts if nobody is needed, or if none fits in the day" {
  expect choose_shifts([rule(60, [])], demand([0, 0, 0])).is_empty()
  expect choose_shifts([rule(120, [])], demand([3, 3, 3])).is_empty()
}

test "the need is met wherever a shift could meet it" (kinds: Kinds, need: Needs) {
  rules = kinds.map(kind => kind.rule())
  chosen = choose_shifts(rules, demand(need))
  grid = Grid(rules, need.size * 30)
  for minute in 0..need.size * 30 {
    expect working(chosen, minute) >= need[minute / 30]
      or not grid.can_cover(minute / grid.slot_minutes)
  }
}
