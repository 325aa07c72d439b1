// What a day's shifts are asked to do, and the manager's limits on them.
import ./backlog { Backlog }
import ./clock { period_minutes }
import ./desk { People }
import ./shifts { Kept, Span }

// What the manager allows each day: how many shifts, how many tickets carried forward, and whether
// any shifts may be added to the kept ones.
pub data Limits { people: People = default_people, backlog: Size? = none, may_add: Bool = true }

// Far more than any desk has. It stops a mistyped volume or backlog from using up all memory.
pub const default_people = 100_000

// By half hour, the people who have to be on the phones and the tickets that arrive. Nobody may be
// on a break in the spans of `rush`. Those and the kept shifts are in minutes since the desk
// opened.
pub data Demand {
  need: List<Size>,
  arrivals: List<Size>,
  opening: Backlog,
  limits: Limits,
  kept: List<Kept> = [],
  rush: List<Span> = [],
} where need.size == arrivals.size

pub fn Demand.open_minutes(self) -> Int { @need.size * period_minutes }
