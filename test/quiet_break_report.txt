== Plan, 09:00-11:00 ==
Shifts: 4, for 8:00 hours in all
Service: 1.9% of calls answered within 20 s (target 80%)
Understaffed: 120 minutes
Tickets: 0 waiting + 0 arrived - 0 completed = 0 carried forward
With one fewer person: 0.0% to 1.9%, depending on the shift

Shift patterns
Hours        Length  People
09:00-11:00    2:00       4

Each shift
Shift  Hours        Breaks       Ticket work
    1  09:00-11:00  09:30-10:00  -
    2  09:00-11:00  09:30-10:00  -
    3  09:00-11:00  09:30-10:00  -
    4  09:00-11:00  10:00-10:30  -

Coverage (# phones, ! short, t tickets, b break)
Time   Calls  Need  Phones  Tickets  Breaks  Service  1 fewer
09:00     20     7       4        0       0     0.0%     0.0%  ####!!!
09:30      2     2       1        0       3    61.3%     0.0%  #!bbb
10:00     20     7       3        0       1     0.0%     0.0%  ###!!!!b
10:30     20     7       4        0       0     0.0%     0.0%  ####!!!

Understaffed periods
Time         Need  Phones  Short
09:00-09:30     7       4      3
09:30-10:00     2       1      1
10:00-10:30     7       3      4
10:30-11:00     7       4      3

Ticket backlog
Time   Previous  Arrived  Completed  Carried
09:00         0        0          0        0
09:30         0        0          0        0
10:00         0        0          0        0
10:30         0        0          0        0

The day with one fewer person (for each pattern, the shift that's missed most)
Hours        Shift  Service  More late calls  Minutes short  Tickets carried
09:00-11:00      4     0.0%              1.2            120                0
