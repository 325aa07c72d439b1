== Plan, 09:00-10:30 ==
Shifts: 1, for 1:00 hours in all
Service: 23.0% of calls answered within 20 s (target 80%)
Understaffed: 90 minutes
Tickets: 0 waiting + 0 arrived - 0 completed = 0 carried forward
With one fewer person: 0.0%

Shift patterns
Hours        Length  People
09:30-10:30    1:00       1

Each shift
Shift  Hours        Breaks  Ticket work
    1  09:30-10:30  -       -

Coverage (# phones, ! short, t tickets, b break)
Time   Calls  Need  Phones  Tickets  Breaks  Service  1 fewer
09:00      2     2       0        0       0     0.0%        -  !!
09:30      3     2       1        0       0    41.3%     0.0%  #!
10:00      4     3       1        0       0    20.8%     0.0%  #!!

Understaffed periods
Time         Need  Phones  Short
09:00-09:30     2       0      2
09:30-10:00     2       1      1
10:00-10:30     3       1      2

Ticket backlog
Time   Previous  Arrived  Completed  Carried
09:00         0        0          0        0
09:30         0        0          0        0
10:00         0        0          0        0

The day with one fewer person (for each pattern, the shift that's missed most)
Hours        Shift  Service  More late calls  Minutes short  Tickets carried
09:30-10:30      1     0.0%              2.1             90                0
