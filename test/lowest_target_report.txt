== Plan, 09:00-09:30 ==
Shifts: 1, for 0:30 hours in all
Service: 1.0% of calls answered within 0 s (target 1%)
Understaffed: never
Tickets: 0 waiting + 0 arrived - 0 completed = 0 carried forward
With one fewer person: 0.0%

Shift patterns
Hours        Length  People
09:00-09:30    0:30       1

Each shift
Shift  Hours        Breaks  Ticket work
    1  09:00-09:30  -       -

Coverage (# phones, ! short, t tickets, b break)
Time   Calls  Need  Phones  Tickets  Breaks  Service  1 fewer
09:00    9.9     1       1        0       0     1.0%     0.0%  #

Ticket backlog
Time   Previous  Arrived  Completed  Carried
09:00         0        0          0        0

The day with one fewer person (for each pattern, the shift that's missed most)
Hours        Shift  Service  More late calls  Minutes short  Tickets carried
09:00-09:30      1     0.0%              0.1             30                0
