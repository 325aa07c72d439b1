import ./samples { rule, shift }

fn passes(candidate: Shift) -> Bool {
  candidate.follows([rule(240, [(15, 60, 120), (30, 90, 180)])], 300)
}

test "breaks may start at either end of their windows" {
  expect passes(shift(60, 300, [(120, 135), (150, 180)]))
  expect passes(shift(0, 240, [(120, 135), (180, 210)]))
}

test "a break that's early, late, short, missing or during another is refused" {
  expect not passes(shift(60, 300, [(119, 134), (150, 180)]))
  expect not passes(shift(0, 240, [(120, 135), (181, 211)]))
  expect not passes(shift(0, 240, [(120, 134), (180, 210)]))
  expect not passes(shift(0, 240, [(120, 135)]))
  expect not passes(shift(0, 240, [(120, 135), (134, 164)]))
}

test "a shift of the wrong length, or outside opening hours, is refused" {
  expect not passes(shift(0, 270, [(120, 135), (180, 210)]))
  expect not passes(shift(-30, 210, [(60, 75), (120, 150)]))
  expect not passes(shift(90, 330, [(180, 195), (210, 240)]))
}
