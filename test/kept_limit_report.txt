== Plan, 09:00-11:00 ==
Shifts: 10, for 10:30 hours in all
Service: 86.3% of calls answered within 20 s (target 80%)
Understaffed: never
Tickets: 0 waiting + 0 arrived - 0 completed = 0 carried forward
With one fewer person: 70.1% to 84.2%, depending on the shift

Shift patterns
Hours        Length  People
09:00-09:30    0:30       1
09:00-11:00    2:00       2
10:00-11:00    1:00       5
10:30-11:00    0:30       2

Each shift
Shift  Hours        Breaks  Ticket work
    1  09:00-09:30  -       -
    2  09:00-11:00  -       -
    3  09:00-11:00  -       -
    4  10:00-11:00  -       -
    5  10:00-11:00  -       -
    6  10:00-11:00  -       -
    7  10:00-11:00  -       -
    8  10:00-11:00  -       -
    9  10:30-11:00  -       -
   10  10:30-11:00  -       -

Coverage (# phones, ! short, t tickets, b break)
Time   Calls  Need  Phones  Tickets  Breaks  Service  1 fewer
09:00      5     3       3        0       0    91.8%    68.4%  ###
09:30      2     2       2        0       0    93.9%    61.3%  ##
10:00     20     7       7        0       0    88.5%    74.5%  #######
10:30     30     9       9        0       0    83.4%    68.0%  #########

Ticket backlog
Time   Previous  Arrived  Completed  Carried
09:00         0        0          0        0
09:30         0        0          0        0
10:00         0        0          0        0
10:30         0        0          0        0

The day with one fewer person (for each pattern, the shift that's missed most)
Hours        Shift  Service  More late calls  Minutes short  Tickets carried
09:00-09:30      1    84.2%              1.2             30                0
09:00-11:00      2    70.1%              9.2            120                0
10:00-11:00      4    73.3%              7.4             60                0
10:30-11:00      9    78.2%              4.6             30                0
