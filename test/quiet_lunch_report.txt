== Plan, 08:00-12:00 ==
Shifts: 1, for 4:00 hours in all
Service: 81.3% of calls answered within 20 s (target 80%)
Understaffed: 15 minutes
Tickets: 0 waiting + 0 arrived - 0 completed = 0 carried forward
With one fewer person: 0.0%

Shift patterns
Hours        Length  People
08:00-12:00    4:00       1

Each shift
Shift  Hours        Breaks                   Ticket work
    1  08:00-12:00  09:45-10:00 10:00-10:30  -

Coverage (# phones, ! short, t tickets, b break)
Time   Calls  Need  Phones  Tickets  Breaks  Service  1 fewer
08:00      1     1       1        0       0    87.5%     0.0%  #
08:30      1     1       1        0       0    87.5%     0.0%  #
09:00      1     1       1        0       0    87.5%     0.0%  #
09:30      1     1       1        0       0    87.5%     0.0%  #
09:45            1       0        0       1     0.0%        -  !b
10:00      0     0       0        0       1        -        -  b
10:30      1     1       1        0       0    87.5%     0.0%  #
11:00      1     1       1        0       0    87.5%     0.0%  #
11:30      1     1       1        0       0    87.5%     0.0%  #

Understaffed periods
Time         Need  Phones  Short
09:45-10:00     1       0      1

Ticket backlog
Time   Previous  Arrived  Completed  Carried
08:00         0        0          0        0
08:30         0        0          0        0
09:00         0        0          0        0
09:30         0        0          0        0
10:00         0        0          0        0
10:30         0        0          0        0
11:00         0        0          0        0
11:30         0        0          0        0

The day with one fewer person (for each pattern, the shift that's missed most)
Hours        Shift  Service  More late calls  Minutes short  Tickets carried
08:00-12:00      1     0.0%              5.7            210                0
