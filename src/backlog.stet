// The ticket ledger. Everyone's time on tickets is pooled, and a ticket counts as completed once a
// whole handling time has gone into it.
import ./desk { TicketSeconds }

// `started_seconds` is the work that's already been done on the next ticket.
pub type Backlog {
  pub readonly tickets: Size,
  pub readonly started_seconds: Size,
  pub readonly handle_seconds: TicketSeconds,
}
  claim @started_seconds < @handle_seconds
  claim @tickets > 0 or @started_seconds == 0

pub fn Backlog.new(tickets: Size, handle_seconds: TicketSeconds) -> Backlog {
  Backlog { tickets, started_seconds: 0, handle_seconds }
}

// The work that it would take to clear the backlog, once this many more tickets have arrived.
pub fn Backlog.seconds_to_clear(self, arrived: Size) -> Int {
  (@tickets + arrived) * @handle_seconds - @started_seconds
}

// One half hour: the tickets that arrived, and the time that people spent on tickets.
pub data Flow { arrived: Size, worked_seconds: Size }

pub data Entry { previous: Size, arrived: Size, completed: Size, carried: Size }

// The work that has gone into this many completed tickets, and into the next one.
pub spec fn Backlog.progress(self, completed: Int) -> Int {
  completed * @handle_seconds + @started_seconds
}

pub fn Backlog.advance(edit self, flow: Flow) -> Entry {
  claim @handle_seconds == old @handle_seconds
  claim result.previous == old @tickets and result.arrived == flow.arrived
  claim result.carried == @tickets and is_balanced(result)

  // No work is made up, and none is lost unless the tickets run out.
  claim @progress(result.completed) <= old @started_seconds + flow.worked_seconds
  claim @progress(result.completed) == old @started_seconds + flow.worked_seconds or @tickets == 0

  previous = @tickets
  done = @started_seconds + min(flow.worked_seconds, @seconds_to_clear(flow.arrived))
  completed = done / @handle_seconds
  @tickets = previous + flow.arrived - completed
  @started_seconds = done % @handle_seconds
  Entry { previous, arrived: flow.arrived, completed, carried: @tickets }
}

pub data Ledger { entries: List<Entry>, closing: Backlog }

spec fn is_balanced(entry: Entry) -> Bool {
  entry.carried == entry.previous + entry.arrived - entry.completed
}

// Each entry balances and starts where the last one ended, from the opening to the closing backlog.
pub spec fn adds_up(entries: [Entry], opening: Int, closing: Int) -> Bool {
  closing == (if entries.size == 0 { opening } else { entries[entries.size - 1].carried })
    and every i, entry in entries {
      is_balanced(entry) and entry.previous == if i == 0 { opening } else { entries[i - 1].carried }
    }
}

pub fn Backlog.ledger(self, flows: [Flow]) -> Ledger {
  claim result.entries.size == flows.size
  claim every i, entry in result.entries { entry.arrived == flows[i].arrived }
  claim adds_up(result.entries, @tickets, result.closing.tickets)

  // The tickets that are completed never take more time than was spent on them.
  claim result.entries.sum(entry => entry.completed) * @handle_seconds
      + result.closing.started_seconds
    <= @started_seconds + flows.sum(flow => flow.worked_seconds)

  var closing = self, entries = List<Entry>()
  for at, flow in flows {
    invariant entries.sum(entry => entry.completed) * @handle_seconds + closing.started_seconds
      <= @started_seconds + flows[..at].sum(done => done.worked_seconds)

    entries.push(closing.advance(flow))
  }

  Ledger { entries, closing }
}
