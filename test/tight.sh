#!/bin/sh
# Plans $DAYS days, or one, for a desk that never closes, on 3-minute steps and with too few people.
set -eu

days=${DAYS:-1}
awk -v days="$days" 'BEGIN {
  print "day,time,calls,tickets"
  for (day = 1; day <= days; day++)
    for (i = 0; i < 48; i++)
      printf "%d,%d:%02d,%d,20\n", day, i / 2, i % 2 * 30, 400 - 16 * (i < 24 ? 24 - i : i - 24)
}' > days.csv
sed 's/"8:00"/"7:36"/' "$(dirname "$0")/../examples/desk.json" > desk.json

# The limits may take seven times the CPU time of a plan without them, whatever the machine's speed.
"$PROGRAM" days.csv desk.json > report
times > used
seconds=$(awk -F '[ms]' 'NR == 2 { print int(7 * ($1 * 60 + $2)) + 1 }' used)
code=0
(
  ulimit -t "$seconds"
  exec "$PROGRAM" days.csv desk.json --max-people 168 --max-backlog 0 --no-breaks 10:00-11:00
) > report || code=$?
[ "$code" = 1 ] || { echo "expected exit code 1 within $seconds s, but got $code"; exit 1; }

# The time isn't saved by a worse plan. Each day has no empty minutes, and ranks at least as well as
# one with a shortage of 8,760 that completes 47 tickets.
awk -F '[-: ]+' -v days="$days" '
  /^==/ { day++ }
  /^Tickets:/ { completed[day] = $7 }
  /^Understaffed periods/ { listing = 1 }
  /^$/ { listing = 0 }
  listing && /^[0-9]/ {
    if ($6 == 0) is_worse = 1
    squares[day] += ((($3 - $1) * 60 + $4 - $2 + 1440) % 1440) * $7 * $7
  }
  END {
    for (d = 1; d <= days; d++)
      if (squares[d] > 8760 || (squares[d] == 8760 && completed[d] < 47)) is_worse = 1
    exit is_worse || day != days
  }' report || { echo "a day's plan ranks worse than it should"; exit 1; }
