// Judges which plans needn't be searched for, because they couldn't fit in the limits on people.
import ./excess { Excess }
import ./problem { Problem }

// The search adds shifts for as long as there's room and use for one. So the plan for `looser` may
// be sure to break the limits of `problem`, and such a plan can take far longer to find than one
// that keeps them.
pub fn might_keep_limits(looser: Problem, problem: Problem) -> Bool {
  room = Room(problem)

  // The looser search could add any of these kinds, whichever shifts had filled the room.
  rules = looser.grid.rules().filter(rule => looser.allows_another(rule, room.people, room.people))
  if rules.is_empty() { return true }
  not needs_more_people(looser, rules, room.people) and work_wanted(looser, rules) <= room.work
}

// The most shifts that the limits have room for, and the most slots that those could work.
data Room { people: Int, work: i128 }

fn Room.new(problem: Problem) -> Room {
  var room = Room { people: 0, work: 0 }
  for rule in problem.grid.rules().sorted_by(rule => -problem.grid.shapes[rule].working_slots()) {
    shape = problem.grid.shapes[rule]
    left = problem.demand.limits.people - room.people

    // A rush can rule out every start of a kind but that of a kept shift.
    most = if shape.starts.is_empty() {
      problem.kept.count(shift => shift.rule == rule)
    } else {
      problem.people_by_rule[rule] else left
    }

    people = min(most, left)
    room.people += people
    room.work += i128(people) * shape.working_slots()
  }

  room
}

// Whether a shift of these rules would still be of use in some slot, even if this many people
// worked all day without a break.
fn needs_more_people(problem: Problem, rules: [Size], people: Size) -> Bool {
  excess = Excess(problem, List.filled(problem.grid.slots, people))
  any slot, need in problem.need {
    (need > people or excess.is_helped_at(slot)) and problem.grid.can_cover_by(rules, slot)
  }
}

// The slots of work that the phones and the backlog's limit ask for, leaving out any that shifts of
// these rules might not reach.
fn work_wanted(problem: Problem, rules: [Size]) -> Int {
  grid = problem.grid
  var work = 0
  for slot, need in problem.need {
    if grid.can_cover_by(rules, slot) { work += need }
  }

  // A shift that ends at closing can help with any ticket.
  if grid.can_cover_by(rules, grid.slots - 1) {
    with_nobody = Excess(problem, List.filled(grid.slots, Size(0)))
    work += with_nobody.seconds.ceil_div(grid.slot_minutes * 60)
  }

  work
}
