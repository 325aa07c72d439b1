// Chooses a day's shifts, from among the drafts that the local search finds under different limits.
// What's proved here holds whatever that search finds. It works in slots, and returns minutes.
import ./demand { Demand }
import ./desk { ShiftRule }
import ./draft { Draft, better }
import ./grid { Grid }
import ./problem { Problem }
import ./room { might_keep_limits }
import ./search { local_search, topped_up }
import ./shifts { Kept, Shift, is_permitted }

pub fn choose_shifts(rules: [ShiftRule], demand: Demand) -> List<Shift> {
  claim every shift in result { is_permitted(shift, rules, demand.open_minutes()) }
  claim every shift in result { not shift.has_break_in(demand.rush) }
  claim every each in demand.kept { each.times_met(result) >= each.times_in(demand.kept) }

  problem = Problem(rules, demand)

  // With nothing to add, limits on people would only have the day searched again.
  best =
    choose_draft(if demand.limits.may_add { problem } else { problem.without_limits_on_people() })
  chosen = in_order(demand.kept, best, problem.grid)
  if not chosen.all(shift => shift.follows(rules, demand.open_minutes())) {
    panic("the search proposed a shift that isn't permitted")
  }

  if chosen.any(shift => shift.has_break_in(demand.rush)) {
    panic("the search proposed a break in the rush")
  }

  chosen
}

// A draft's shifts, in minutes and in the report's order. What was given of a kept shift comes
// straight from `kept`, so that no slip in the search can change it.
fn in_order(kept: [Kept], draft: Draft, grid: Grid) -> List<Shift> {
  claim every each in kept { each.times_met(result) >= each.times_in(kept) }

  var chosen = List<Shift>()
  for index, one in kept {
    invariant every each in kept { each.times_met(chosen) >= each.times_in(kept[..index]) }

    chosen.push(one.shift(grid.in_minutes(draft.kept[index]).breaks))
  }

  chosen += draft.added.map(shift => grid.in_minutes(shift))

  // The sort is stable, so a saved plan that's kept again comes out in the same order.
  chosen.sort_by(shift => (shift.span.start, shift.span.end, shift.breaks.map(span => span.start)))
  chosen
}

// The day's draft, whichever limits it has.
fn choose_draft(problem: Problem) -> Draft {
  // A limit on the backlog never leaves the phones shorter than they'd be without it.
  claim if choose_for_phones(problem.without_backlog_limit()) returns unlimited {
    result.shortage(problem) <= unlimited.shortage(problem)
  }

  if problem.demand.limits.backlog is none { return choose_for_phones(problem) }
  choose_among_limits(problem, choose_phones_first)
}

// Limits on people that a plan already keeps never get a worse one. That `might_keep_limits` is
// true of every such plan is only tested.
pub proof fn kept_limits_do_no_harm(problem: Problem) {
  claim if choose_draft(problem.without_limits_on_people()) returns unlimited {
    if choose_draft(problem) returns limited {
      if unlimited.keeps_limits(problem)
          and might_keep_limits(problem.without_limits_on_people(), problem) {
        limited.score(problem) <= unlimited.score(problem)
      }
    }
  }
}

// The day's draft if there's no limit on the backlog, so that only the phones need shifts.
fn choose_for_phones(problem: Problem) -> Draft { choose_among_limits(problem, local_search) }

// A limit on people changes the search's path, and can lead it away from a plan that keeps the
// limit anyway. So the day is also planned with fewer limits.
fn choose_among_limits(problem: Problem, plan: fn(Problem) -> Draft) -> Draft {
  claim if plan(problem) returns own { result.score(problem) <= own.score(problem) }
  claim every looser in [problem.without_total_limit(), problem.without_limits_on_people()] {
    if might_keep_limits(looser, problem)
        and plan(looser) returns other
        and other.keeps_limits(problem) {
      result.score(problem) <= other.score(problem)
    }
  }

  by_kind = problem.without_total_limit()
  unlimited = problem.without_limits_on_people()
  var best = plan(problem)
  if by_kind != problem and might_keep_limits(by_kind, problem) {
    best = better_within_limits(problem, best, plan(by_kind))
  }

  if unlimited != by_kind and might_keep_limits(unlimited, problem) {
    best = better_within_limits(problem, best, plan(unlimited))
  }

  best
}

fn better_within_limits(problem: Problem, take best: Draft, take other: Draft) -> Draft {
  claim result.score(problem) <= best.score(problem)
  claim if other.keeps_limits(problem) { result.score(problem) <= other.score(problem) }

  if other.keeps_limits(problem) { better(problem, best, other) } else { best }
}

// Under a limit on the backlog, chooses between a draft that's searched for with that limit, and
// one that begins with the phones alone.
fn choose_phones_first(problem: Problem) -> Draft {
  claim if choose_for_phones(problem.without_backlog_limit()) returns unlimited {
    result.shortage(problem) <= unlimited.shortage(problem)
  }

  first = local_search(problem)
  if first.shortage(problem).is_zero() { return first }

  // Looking for time for tickets can lead the search away from a tight fit for the phones. So fit
  // the phones alone, and then see what can be done for the tickets from there.
  for_phones = choose_for_phones(problem.without_backlog_limit())
  if first.shortage(problem) <= for_phones.shortage(problem) { return first }
  better(problem, for_phones, topped_up(for_phones, problem))
}
