// The ticket ledger. Everyone's time on tickets is pooled, and a ticket counts as completed once a
// whole handling time has gone into it.
import ./desk { TicketSeconds }

// `started_seconds` is the work that's already been done on the next ticket.
pub type Backlog {
  pub readonly tickets: Size,
  pub readonly started_seconds: Size,
  pub readonly handle_seconds: TicketSeconds,
}
  claim @started_seconds < @handle_seconds
  claim @tickets > 0 or @started_seconds == 0

pub fn Backlog.new(tickets: Size, handle_seconds: TicketSeconds) -> Backlog {
  Backlog { tickets, started_seconds: 0, handle_seconds }
}

// The work that it would take to clear the backlog, once this many more tickets have arrived.
pub fn Backlog.seconds_to_clear(self, arrived: Size) -> Int {
  (@tickets + arrived) * @handle_seconds - @started_seconds
}

// One half hour: the tickets that arrived, and the time that people spent on tickets.
pub data Flow { arrived: Size, worked_seconds: Size }

pub data Entry { previous: Size, arrived: Size, completed: Size, carried: Size }

// The work that has gone into this many completed tickets, and into the next one.
pub spec fn Backlog.progress(self, completed: Int) -> Int {
  completed * @handle_seconds + @started_seconds
}

pub spec fn Backlog.seconds_left(self) -> Int { @tickets * @handle_seconds - @started_seconds }

pub fn Backlog.advance(edit self, flow: Flow) -> Entry {
  claim @handle_seconds == old @handle_seconds
  claim result.previous == old @tickets and result.arrived == flow.arrived
  claim result.carried == @tickets and is_balanced(result)

  // No work is made up, and none is lost unless the tickets run out.
  claim @progress(result.completed) <= old @started_seconds + flow.worked_seconds
  claim @progress(result.completed) == old @started_seconds + flow.worked_seconds or @tickets == 0
  claim @seconds_left()
    == max((old self).seconds_left() + flow.arrived * @handle_seconds - flow.worked_seconds, 0)
  claim result.carried == @seconds_left().ceil_div(@handle_seconds)

  previous = @tickets
  done = @started_seconds + min(flow.worked_seconds, @seconds_to_clear(flow.arrived))
  completed = done / @handle_seconds
  @tickets = previous + flow.arrived - completed
  @started_seconds = done % @handle_seconds
  Entry { previous, arrived: flow.arrived, completed, carried: @tickets }
}

pub data Ledger { entries: List<Entry>, closing: Backlog }

spec fn is_balanced(entry: Entry) -> Bool {
  entry.carried == entry.previous + entry.arrived - entry.completed
}

// Each entry balances and starts where the last one ended, from the opening to the closing backlog.
pub spec fn adds_up(entries: [Entry], opening: Int, closing: Int) -> Bool {
  closing == (if entries.size == 0 { opening } else { entries[entries.size - 1].carried })
    and every i, entry in entries {
      is_balanced(entry) and entry.previous == if i == 0 { opening } else { entries[i - 1].carried }
    }
}

// One half hour as the claims see it, with no limit on its numbers.
pub spec data Work { arrived: Int, seconds: Int }

pub spec fn work_in(flows: [Flow]) -> [Work] {
  flows.map(flow => Work { arrived: flow.arrived, seconds: flow.worked_seconds })
}

// The work that's still to do after the first `periods` half hours. It stops at 0, so time can't be
// saved up for a ticket that hasn't arrived yet.
spec fn Backlog.seconds_left_after(self, work: [Work], periods: Int) -> Int {
  require periods <= work.size

  if periods <= 0 { return @seconds_left() }
  latest = work[periods - 1]
  to_do = @seconds_left_after(work, periods - 1) + latest.arrived * @handle_seconds
  max(to_do - latest.seconds, 0)
}

// Each half hour carries forward exactly the tickets that still need some work, and the closing
// backlog has exactly the work that's left, at the same handling time.
pub spec fn Ledger.follows(self, opening: Backlog, work: [Work]) -> Bool {
  @entries.size == work.size
    and @closing.handle_seconds == opening.handle_seconds
    and @closing.seconds_left() == opening.seconds_left_after(work, work.size)
    and every i, entry in @entries {
      entry.carried == opening.seconds_left_after(work, i + 1).ceil_div(opening.handle_seconds)
    }
}

// At no point in the day have the completed tickets taken more time than has been spent so far.
pub spec fn completes_none_early(entries: [Entry], opening: Backlog, work: [Work]) -> Bool {
  entries.size <= work.size and every periods in 0..=entries.size {
    entries[..periods].sum(entry => entry.completed) * opening.handle_seconds
      <= opening.started_seconds + work[..periods].sum(each => each.seconds)
  }
}

pub fn Backlog.ledger(self, flows: [Flow]) -> Ledger {
  claim result.entries.size == flows.size
  claim every i, entry in result.entries { entry.arrived == flows[i].arrived }
  claim adds_up(result.entries, @tickets, result.closing.tickets)
  claim result.follows(self, work_in(flows))
  claim completes_none_early(result.entries, self, work_in(flows))

  // The tickets that are completed never take more time than was spent on them.
  claim result.entries.sum(entry => entry.completed) * @handle_seconds
      + result.closing.started_seconds
    <= @started_seconds + flows.sum(flow => flow.worked_seconds)

  var closing = self, entries = List<Entry>()
  for at, flow in flows {
    invariant closing.progress(entries.sum(entry => entry.completed))
      <= @started_seconds + work_in(flows)[..at].sum(done => done.seconds)
    invariant closing.seconds_left() == @seconds_left_after(work_in(flows), at)
    invariant entries.size == at and every i, entry in entries {
      entry.carried == @seconds_left_after(work_in(flows), i + 1).ceil_div(@handle_seconds)
    }

    entries.push(closing.advance(flow))
  }

  Ledger { entries, closing }
}
