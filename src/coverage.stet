// Counts who is doing what in each minute, and finds the times when the phones are short.
import ./clock { period_minutes }
import ./shifts { Shift, Span }

// A shift, with the parts of it that are spent on tickets.
pub data Duty { shift: Shift, ticket_work: List<Span> }

pub type Activity = off | on_break | tickets | phones

pub spec fn is_within(spans: [Span], minute: Int) -> Bool {
  any span in spans { span.start <= minute < span.end }
}

pub spec fn is_working(duty: Duty, minute: Int) -> Bool {
  duty.shift.span.start <= minute < duty.shift.span.end and not is_within(duty.shift.breaks, minute)
}

pub spec fn is_on_break(duty: Duty, minute: Int) -> Bool {
  duty.shift.span.start <= minute < duty.shift.span.end and is_within(duty.shift.breaks, minute)
}

pub spec fn is_on_phones(duty: Duty, minute: Int) -> Bool {
  is_working(duty, minute) and not is_within(duty.ticket_work, minute)
}

pub spec fn is_on_tickets(duty: Duty, minute: Int) -> Bool {
  is_working(duty, minute) and is_within(duty.ticket_work, minute)
}

pub fn Duty.activity(self, minute: Int) -> Activity {
  claim (result == :phones) == is_on_phones(self, minute)
  claim (result == :tickets) == is_on_tickets(self, minute)
  claim (result == :on_break) == is_on_break(self, minute)

  if not @shift.span.covers(minute) { return :off }
  if @shift.breaks.any(span => span.covers(minute)) { return :on_break }
  if @ticket_work.any(span => span.covers(minute)) { :tickets } else { :phones }
}

// One minute: how many people the phones need, and how many are doing each thing.
pub data Headcount { need: Size, phones: Size, tickets: Size, breaks: Size }

pub fn Headcount.short(self) -> Size { max(@need - @phones, 0) }

// The people who are working and whom the phones don't need.
pub fn Headcount.spare(self) -> Size { max(@phones + @tickets - @need, 0) }

pub spec fn is_counted(headcount: Headcount, duties: [Duty], minute: Int) -> Bool {
  headcount.phones == duties.count(duty => is_on_phones(duty, minute))
    and headcount.tickets == duties.count(duty => is_on_tickets(duty, minute))
    and headcount.breaks == duties.count(duty => is_on_break(duty, minute))
}

fn count_minute(duties: [Duty], minute: Int, need: Size) -> Headcount {
  claim result.need == need and is_counted(result, duties, minute)

  var headcount = Headcount { need, phones: 0, tickets: 0, breaks: 0 }
  for duty in duties {
    match duty.activity(minute) {
      :phones => headcount.phones += 1
      :tickets => headcount.tickets += 1
      :on_break => headcount.breaks += 1
      :off => {}
    }
  }

  headcount
}

// `need` is by half hour, and the result is by minute.
pub fn count(duties: [Duty], need: [Size]) -> List<Headcount> {
  claim result.size == need.size * period_minutes
  claim every minute, headcount in result {
    headcount.need == need[minute / period_minutes] and is_counted(headcount, duties, minute)
  }

  List.filled_by(need.size * period_minutes, minute => {
    count_minute(duties, minute, need[minute / period_minutes])
  })
}

// An understaffed period, during which neither number changes.
pub data Shortfall { span: Span, need: Size, phones: Size }

pub spec fn misses_no_shortage(found: [Shortfall], minutes: [Headcount]) -> Bool {
  every minute, headcount in minutes {
    if headcount.phones < headcount.need {
      any shortfall in found { shortfall.span.start <= minute < shortfall.span.end }
    }
  }
}

pub spec fn is_real(shortfall: Shortfall, minutes: [Headcount]) -> Bool {
  0 <= shortfall.span.start < shortfall.span.end <= minutes.size
    and shortfall.phones < shortfall.need
    and every minute in shortfall.span.start..shortfall.span.end {
      minutes[minute].need == shortfall.need and minutes[minute].phones == shortfall.phones
    }
}

// None starts before the last has ended, so no minute is listed twice.
pub spec fn are_in_order(found: [Shortfall]) -> Bool {
  every i in 1..found.size { found[i - 1].span.end <= found[i].span.start }
}

pub fn shortfalls(minutes: [Headcount]) -> List<Shortfall> {
  claim misses_no_shortage(result, minutes) and are_in_order(result)
  claim every shortfall in result { is_real(shortfall, minutes) }
  claim result.is_empty() == every each in minutes { each.phones >= each.need }

  var found = List<Shortfall>(), start = 0
  while start < minutes.size {
    first = minutes[start]
    var end = start + 1
    while end < minutes.size
        and minutes[end].need == first.need
        and minutes[end].phones == first.phones {
      end += 1
    }

    if first.phones < first.need {
      found.push(Shortfall { span: Span { start, end }, need: first.need, phones: first.phones })
    }

    start = end
  }

  found
}
