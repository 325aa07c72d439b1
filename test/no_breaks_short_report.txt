== Plan, 09:00-11:30 ==
Shifts: 2, for 5:00 hours in all
Service: 81.0% of calls answered within 20 s (target 80%)
Understaffed: 30 minutes
Tickets: 0 waiting + 0 arrived - 0 completed = 0 carried forward
With one fewer person: 44.9% to 50.2%, depending on the shift

Shift patterns
Hours        Length  People
09:00-11:30    2:30       2

Each shift
Shift  Hours        Breaks       Ticket work
    1  09:00-11:30  09:30-10:00  -
    2  09:00-11:30  10:30-11:00  -

Coverage (# phones, ! short, t tickets, b break)
Time   Calls  Need  Phones  Tickets  Breaks  Service  1 fewer
09:00      5     2       2        0       0    91.5%    52.7%  ##
09:30      2     1       1        0       1    81.7%     0.0%  #b
10:00      2     1       2        0       0    98.5%    81.7%  ##
10:30      5     2       1        0       1    52.7%     0.0%  #!b
11:00      5     2       2        0       0    91.5%    52.7%  ##

Understaffed periods
Time         Need  Phones  Short
10:30-11:00     2       1      1

Ticket backlog
Time   Previous  Arrived  Completed  Carried
09:00         0        0          0        0
09:30         0        0          0        0
10:00         0        0          0        0
10:30         0        0          0        0
11:00         0        0          0        0

The day with one fewer person (for each pattern, the shift that's missed most)
Hours        Shift  Service  More late calls  Minutes short  Tickets carried
09:00-11:30      1    44.9%              6.9             90                0
