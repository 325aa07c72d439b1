== Plan, 09:00-11:00 ==
Shifts: 2, for 2:30 hours in all
Service: 81.7% of calls answered within 20 s (target 80%)
Understaffed: never
Tickets: 0 waiting + 0 arrived - 0 completed = 0 carried forward
With one fewer person: 27.2% to 54.4%, depending on the shift

Shift patterns
Hours        Length  People
09:00-11:00    2:00       1
10:00-10:30    0:30       1

Each shift
Shift  Hours        Breaks       Ticket work
    1  09:00-11:00  10:00-10:30  -
    2  10:00-10:30  -            -

Coverage (# phones, ! short, t tickets, b break)
Time   Calls  Need  Phones  Tickets  Breaks  Service  1 fewer
09:00      2     1       1        0       0    81.7%     0.0%  #
09:30      0     0       1        0       0        -        -  #
10:00      2     1       1        0       1    81.7%     0.0%  #b
10:30      2     1       1        0       0    81.7%     0.0%  #

Ticket backlog
Time   Previous  Arrived  Completed  Carried
09:00         0        0          0        0
09:30         0        0          0        0
10:00         0        0          0        0
10:30         0        0          0        0

The day with one fewer person (for each pattern, the shift that's missed most)
Hours        Shift  Service  More late calls  Minutes short  Tickets carried
09:00-11:00      1    27.2%              3.3             60                0
10:00-10:30      2    54.4%              1.6             30                0
