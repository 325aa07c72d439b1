== Plan, 09:00-10:30 ==
Shifts: 10, for 10:00 hours in all
Service: 51.0% of calls answered within 20 s (target 80%)
Understaffed: 90 minutes
Tickets: 0 waiting + 0 arrived - 0 completed = 0 carried forward
With one fewer person: 20.1% to 37.2%, depending on the shift

Shift patterns
Hours        Length  People
09:00-10:00    1:00       9
09:30-10:30    1:00       1

Each shift
Shift  Hours        Breaks  Ticket work
    1  09:00-10:00  -       -
    2  09:00-10:00  -       -
    3  09:00-10:00  -       -
    4  09:00-10:00  -       -
    5  09:00-10:00  -       -
    6  09:00-10:00  -       -
    7  09:00-10:00  -       -
    8  09:00-10:00  -       -
    9  09:00-10:00  -       -
   10  09:30-10:30  -       -

Coverage (# phones, ! short, t tickets, b break)
Time   Calls  Need  Phones  Tickets  Breaks  Service  1 fewer
09:00     40    12       9        0       0    38.1%     0.0%  #########!!!
09:30     40    12      10        0       0    63.3%    38.1%  ##########!!
10:00      2     2       1        0       0    61.3%     0.0%  #!

Understaffed periods
Time         Need  Phones  Short
09:00-09:30    12       9      3
09:30-10:00    12      10      2
10:00-10:30     2       1      1

Ticket backlog
Time   Previous  Arrived  Completed  Carried
09:00         0        0          0        0
09:30         0        0          0        0
10:00         0        0          0        0

The day with one fewer person (for each pattern, the shift that's missed most)
Hours        Shift  Service  More late calls  Minutes short  Tickets carried
09:00-10:00      1    20.1%             25.4             90                0
09:30-10:30     10    37.2%             11.3             90                0
