import ./demands { demand_of, exactly, hours }
import ./samples { rule, shift }

test "a kept shift covers minutes that no added shift could" {
  // Every added shift is on its break from 10 to 20 minutes into a half hour.
  rules = [rule(30, [(15, 5, 10)])]
  fixed = Problem(rules, Demand { ..demand_of([2, 2]), kept: [exactly(shift(15, 45, [(25, 40)]))] })
  expect fixed.need == [2, 2, 0, 1, 2, 2, 2, 2, 1, 0, 2, 2]
  movable = Problem(rules, Demand { ..demand_of([2, 2]), kept: [hours(15, 45)] })
  expect movable.need == [2, 2, 0, 2, 2, 2, 2, 2, 2, 0, 2, 2]
}
