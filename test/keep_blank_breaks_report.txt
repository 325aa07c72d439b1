== Plan, 09:00-11:00 ==
Shifts: 2, for 4:00 hours in all
Kept: 2, added: 0
Service: 92.7% of calls answered within 20 s (target 80%)
Understaffed: never
Tickets: 0 waiting + 0 arrived - 0 completed = 0 carried forward
With one fewer person: 53.4% to 57.5%, depending on the shift

Shift patterns
Hours        Length  People  Kept
09:00-11:00    2:00       2     2

Each shift
Shift  Hours        Breaks       Ticket work
    1  09:00-11:00  09:30-10:00  -
    2  09:00-11:00  10:00-10:30  -

Coverage (# phones, ! short, t tickets, b break)
Time   Calls  Need  Phones  Tickets  Breaks  Service  1 fewer
09:00      5     2       2        0       0    91.5%    52.7%  ##
09:30      1     1       1        0       1    90.9%     0.0%  #b
10:00    0.5     1       1        0       1    95.5%     0.0%  #b
10:30      4     2       2        0       0    94.4%    62.5%  ##

Ticket backlog
Time   Previous  Arrived  Completed  Carried
09:00         0        0          0        0
09:30         0        0          0        0
10:00         0        0          0        0
10:30         0        0          0        0

The day with one fewer person (for each pattern, the shift that's missed most)
Hours        Shift  Service  More late calls  Minutes short  Tickets carried
09:00-11:00      2    53.4%              4.1             90                0
