// Gives the tickets to people whom the phones can spare.
import ./backlog { Backlog, Flow, Work, work_in }
import ./clock { period_minutes }
import ./coverage { Duty, Headcount }
import ./shifts { Shift, Span }

// How many people should be on tickets in each minute, given how many the phones can spare. Only
// enough are taken to clear the backlog, and the rest stay on the phones.
pub fn people_by_minute(spare: [Size], arrivals: [Size], opening: Backlog) -> List<Size> {
  var backlog = copy opening, people = List<Size>()
  for period, arrived in arrivals {
    available = spare[period * period_minutes..(period + 1) * period_minutes]
    crew = smallest_crew(available, backlog.seconds_to_clear(arrived))
    for free in available { people.push(min(free, crew)) }
    _ = backlog.advance(Flow { arrived, worked_seconds: crew_seconds(available, crew) })
  }

  people
}

fn crew_seconds(spare: [Size], crew: Size) -> Int { spare.sum(free => min(free, crew)) * 60 }

// The smallest crew that gets the work done, or everyone who's spare if none does. A steady crew
// means fewer switches than having everyone rush at the start of the half hour.
fn smallest_crew(spare: [Size], work_seconds: Int) -> Size {
  var low = 0, high = spare.max() else panic("a half hour has minutes")
  while low < high {
    middle = (low + high) / 2
    if crew_seconds(spare, middle) >= work_seconds { high = middle } else { low = middle + 1 }
  }

  low
}

// Each half hour's arrivals, and the time that everyone spent on tickets in just that half hour.
pub spec fn work_done(minutes: [Headcount], arrivals: [Size]) -> [Work] {
  require minutes.size == arrivals.size * period_minutes

  range_list(0, arrivals.size).map(period => {
    during = minutes[period * period_minutes..(period + 1) * period_minutes]
    Work { arrived: arrivals[period], seconds: during.sum(each => each.tickets) * 60 }
  })
}

// The ledger's input for each half hour, given the people on tickets in each minute.
pub fn flows(minutes: [Headcount], arrivals: [Size]) -> List<Flow> {
  require minutes.size == arrivals.size * period_minutes
  claim result.size == arrivals.size
  claim every period, flow in result { flow.arrived == arrivals[period] }
  claim work_in(result) == work_done(minutes, arrivals)
  claim result.sum(flow => flow.worked_seconds) == minutes.sum(each => each.tickets) * 60

  var found = List<Flow>()
  for period, arrived in arrivals {
    during = minutes[period * period_minutes..(period + 1) * period_minutes]
    found.push(Flow { arrived, worked_seconds: during.sum(each => each.tickets) * 60 })
  }

  found
}

// Chooses who is on tickets in each minute. To keep spells long, those who are on tickets stay on
// them, and the next to join is whoever has longest until a break or the end of their shift.
pub fn assign(shifts: [Shift], people: [Size]) -> List<Duty> {
  claim result.size == shifts.size and every i, duty in result { duty.shift == shifts[i] }

  var spells = List.filled(shifts.size, List<Span>())
  for minute, wanted in people {
    if wanted == 0 { continue }
    var working = List<(Int, Size)>()
    for index, shift in shifts {
      until = shift.works_until(minute) else continue
      head_start = if continues(spells[index], minute) { people.size } else { 0 }
      working.push((until + head_start, index))
    }

    working.sort_by_int(((priority, _)) => -priority)
    for (_, index) in working[..wanted] { add_minute(edit spells[index], minute) }
  }

  List.filled_by(shifts.size, i => Duty { shift: shifts[i], ticket_work: spells[i] })
}

fn continues(spells: [Span], minute: Int) -> Bool { spells.last()?.end == minute }

fn add_minute(edit spells: List<Span>, minute: Int) {
  if continues(spells, minute) {
    spells[spells.size - 1].end += 1
  } else {
    spells.push(Span { start: minute, end: minute + 1 })
  }
}
