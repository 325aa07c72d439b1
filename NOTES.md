# Notes

## Open questions
- **What does "one fewer person" mean?** It could be one fewer on the phones at each moment, or one
  shift that nobody fills. The report gives both.
- **Should tickets ever add shifts?** The spec gives them the quiet periods, so by default they
  don't. They do if the manager sets a limit on the backlog.
- **What makes one plan better than another?** In order: less understaffing, a backlog nearer its
  limit, fewer scheduled hours (breaks included), and fewer people.

## Rules that must always hold
1. Someone who is on a break or on ticket work is never counted as being on the phones.
2. Every shift has a permitted length and all of its breaks, each within its window.
3. Every understaffed period is shown, however short it is.
4. Tickets carried forward equal the previous backlog plus arrivals minus completions.
5. No ticket is counted as done unless it has arrived and someone had the time to do it.
6. Ticket work never takes someone whom the phones need.
7. The number needed on the phones is the fewest that meets the answer target, by Erlang C.
