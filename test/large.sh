#!/bin/sh
# Plans two days for a desk that never closes and takes up to 10,000 calls in a half hour.
set -eu

awk 'BEGIN {
  print "day,time,calls,tickets"
  for (day = 1; day <= 2; day++)
    for (i = 0; i < 48; i++)
      printf "Day %d,%d:%02d,%d,500\n", day, i / 2, i % 2 * 30, 10000 - (i - 24) ^ 2 * 16
}' > days.csv

# Exit code 0 says that no period is understaffed, and that each day's backlog is in its limit.
"$PROGRAM" days.csv "$(dirname "$0")/../examples/desk.json" --max-backlog 1000 > report
[ "$(grep -c '^Understaffed: never$' report)" = 2 ]

# A saved plan of some 5,000 shifts comes back the same, and is still enough with blank breaks.
head -n 49 days.csv > day.csv
plan() { "$PROGRAM" day.csv "$(dirname "$0")/../examples/desk.json" --max-backlog 1000 "$@"; }
plan --csv > saved.csv
plan --keep saved.csv --keep-only --csv > again.csv
cmp saved.csv again.csv
cut -d, -f1-3 saved.csv > hours.csv
plan --keep hours.csv --keep-only --csv > again.csv
cut -d, -f1-3 again.csv | cmp hours.csv -

# It's covered with a rush too, and the chart shows nobody on a break then.
plan --no-breaks 11:30-12:30 > report
grep -E '^(11:[345]|12:[012]).*#' report > rush
[ "$(grep -c b rush)" = 0 ]
