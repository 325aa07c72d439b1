== Plan, 09:00-10:00 ==
Shifts: 3, for 1:30 hours in all
Service: 48.5% of calls answered within 0 s (target 20%)
Understaffed: never
Tickets: 0 waiting + 0 arrived - 0 completed = 0 carried forward
With one fewer person: 19.4% to 38.5%, depending on the shift

Shift patterns
Hours        Length  People
09:00-09:30    0:30       1
09:30-10:00    0:30       2

Each shift
Shift  Hours        Breaks  Ticket work
    1  09:00-09:30  -       -
    2  09:30-10:00  -       -
    3  09:30-10:00  -       -

Coverage (# phones, ! short, t tickets, b break)
Time   Calls  Need  Phones  Tickets  Breaks  Service  1 fewer
09:00      8     1       1        0       0    20.0%     0.0%  #
09:30    8.1     2       2        0       0    76.6%    19.0%  ##

Ticket backlog
Time   Previous  Arrived  Completed  Carried
09:00         0        0          0        0
09:30         0        0          0        0

The day with one fewer person (for each pattern, the shift that's missed most)
Hours        Shift  Service  More late calls  Minutes short  Tickets carried
09:00-09:30      1    38.5%              1.6             30                0
09:30-10:00      2    19.4%              4.7             30                0
