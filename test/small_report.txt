== Plan, 09:00-10:30 ==
Shifts: 4, for 6:00 hours in all
Service: 88.7% of calls answered within 20 s (target 80%)
Understaffed: never
Tickets: 0 waiting + 7 arrived - 3 completed = 4 carried forward
With one fewer person: 71.2%

Shift patterns
Hours        Length  People
09:00-10:30    1:30       4

Each shift
Shift  Hours        Breaks       Ticket work
    1  09:00-10:30  09:30-09:45  10:00-10:30
    2  09:00-10:30  09:30-09:45  -
    3  09:00-10:30  09:45-10:00  -
    4  09:00-10:30  09:45-10:00  -

Coverage (# phones, ! short, t tickets, b break)
Time   Calls  Need  Phones  Tickets  Breaks  Service  1 fewer
09:00     20     4       4        0       0    86.0%    60.2%  ####
09:30      5     2       2        0       2    91.5%    52.7%  ##bb
10:00     10     3       3        1       0    92.7%    70.1%  ###t

Ticket backlog
Time   Previous  Arrived  Completed  Carried
09:00         0        2          0        2
09:30         2        1          0        3
10:00         3        4          3        4

The day with one fewer person (for each pattern, the shift that's missed most)
Hours        Shift  Service  More late calls  Minutes short  Tickets carried
09:00-10:30      3    71.2%              6.1             45                7
