import ./samples { Kinds, rule, shift }

test "slots are as long as the rules allow" {
  expect Grid([rule(60, [])], 120).slot_minutes == 30
  expect Grid([rule(120, [(15, 30, 60)])], 120).slot_minutes == 15
  expect Grid([rule(120, [(15, 30, 60)]), rule(60, [(10, 30, 30)])], 120).slot_minutes == 5
}

test "a shift starts on a half hour or ends at closing time" {
  grid = Grid([rule(75, []), rule(150, []), rule(180, [])], 150)
  expect grid.shapes.map(shape => shape.starts.map(start => start * 15))
    == [[0, 30, 60, 75], [0], []]
}

test "a shift goes where it's worth most, and its break where it's missed least" {
  grid = Grid([rule(120, [(15, 30, 75)])], 180)
  values = [0, 0, 5, 5, 5, 5, 2, 5, 5, 5, 1, 1]
  worth = Worth(12, slot => values[slot])
  expect grid.best_offer(0, worth) == Offer { rule: 0, start: 2, worth: 35 }
  expect grid.in_minutes(grid.shift(0, 2, worth)) == shift(30, 150, [(90, 105)])
}

test "a break with no choice of time leaves a slot that nobody can cover" {
  grid = Grid([rule(90, [(30, 30, 30)])], 90)
  expect [0, 1, 2].map(slot => grid.can_cover(slot)) == [true, false, true]
}

test "every shift that's placed is permitted" (kinds: Kinds, values: [u8; 16]) {
  rules = kinds.map(kind => kind.rule())
  grid = Grid(rules, 240)
  worth = Worth(grid.slots, slot => values[slot % 16])
  for index, shape in grid.shapes {
    for start in shape.starts {
      expect grid.in_minutes(grid.shift(index, start, worth)).follows(rules, 240)
    }
  }
}
