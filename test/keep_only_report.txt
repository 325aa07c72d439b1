== Plan, 09:00-11:30 ==
Shifts: 2, for 3:00 hours in all
Kept: 2, added: 0
Service: 72.5% of calls answered within 20 s (target 80%)
Understaffed: 60 minutes
Tickets: 2 waiting + 3 arrived - 3 completed = 2 carried forward, which is 2 over the limit
With one fewer person: 40.7% to 51.8%, depending on the shift

Shift patterns
Hours        Length  People  Kept
09:00-10:00    1:00       1     1
09:15-11:15    2:00       1     1

Each shift
Shift  Hours        Breaks       Ticket work
    1  09:00-10:00  -            -
    2  09:15-11:15  09:55-10:25  10:30-11:00

Coverage (# phones, ! short, t tickets, b break)
Time   Calls  Need  Phones  Tickets  Breaks  Service  1 fewer
09:00      4     2       1        0       0    62.5%     0.0%  #!
09:15            2       2        0       0    94.4%    62.5%  ##
09:30      3     2       2        0       0    96.7%    72.2%  ##
09:55            2       1        0       1    72.2%     0.0%  #!b
10:00      1     1       0        0       1     0.0%        -  !b
10:25            1       1        0       0    90.9%     0.0%  #
10:30      0     0       0        1       0        -        -  t
11:00      1     1       1        0       0    90.9%     0.0%  #
11:15            1       0        0       0     0.0%        -  !

Understaffed periods
Time         Need  Phones  Short
09:00-09:15     2       1      1
09:55-10:00     2       1      1
10:00-10:25     1       0      1
11:15-11:30     1       0      1

Ticket backlog
Time   Previous  Arrived  Completed  Carried
09:00         2        2          0        4
09:30         4        0          0        4
10:00         4        0          0        4
10:30         4        1          3        2
11:00         2        0          0        2

The day with one fewer person (for each pattern, the shift that's missed most)
Hours        Shift  Service  More late calls  Minutes short  Tickets carried
09:00-10:00      1    40.7%              2.9            100                2
09:15-11:15      2    51.8%              1.9            120                5
