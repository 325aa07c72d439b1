== Plan, 09:00-10:30 ==
Shifts: 4, for 6:00 hours in all
Service: 90.4% of calls answered within 20 s (target 80%)
Understaffed: never

Shift patterns
Hours        Length  People
09:00-10:30    1:30       4

Each shift
Shift  Hours        Breaks
    1  09:00-10:30  09:30-09:45
    2  09:00-10:30  09:30-09:45
    3  09:00-10:30  09:45-10:00
    4  09:00-10:30  09:45-10:00

Coverage (# phones, ! short, t tickets, b break)
Time   Calls  Need  Phones  Tickets  Breaks  Service  1 fewer
09:00     20     4       4        0       0    86.0%    60.2%  ####
09:30      5     2       2        0       2    91.5%    52.7%  ##bb
10:00     10     3       4        0       0    98.5%    92.7%  ####
