== Plan, 09:00-12:00 ==
Shifts: 5, for 6:00 hours in all
Kept: 3, added: 2
Service: 89.6% of calls answered within 20 s (target 80%)
Understaffed: never
Tickets: 0 waiting + 0 arrived - 0 completed = 0 carried forward
With one fewer person: 56.6% to 89.6%, depending on the shift

Shift patterns
Hours        Length  People  Kept
09:00-10:00    1:00       2     1
09:00-11:00    2:00       1     0
11:00-12:00    1:00       2     2

Each shift
Shift  Hours        Breaks  Ticket work
    1  09:00-10:00  -       -
    2  09:00-10:00  -       -
    3  09:00-11:00  -       -
    4  11:00-12:00  -       -
    5  11:00-12:00  -       -

Coverage (# phones, ! short, t tickets, b break)
Time   Calls  Need  Phones  Tickets  Breaks  Service  1 fewer
09:00     12     3       3        0       0    88.4%    58.8%  ###
09:30     11     3       3        0       0    90.7%    64.6%  ###
10:00      1     1       1        0       0    90.9%     0.0%  #
10:30      1     1       1        0       0    90.9%     0.0%  #
11:00      0     0       2        0       0        -        -  ##
11:30      0     0       2        0       0        -        -  ##

Ticket backlog
Time   Previous  Arrived  Completed  Carried
09:00         0        0          0        0
09:30         0        0          0        0
10:00         0        0          0        0
10:30         0        0          0        0
11:00         0        0          0        0
11:30         0        0          0        0

The day with one fewer person (for each pattern, the shift that's missed most)
Hours        Shift  Service  More late calls  Minutes short  Tickets carried
09:00-10:00      1    63.9%              6.4             60                0
09:00-11:00      3    56.6%              8.2            120                0
11:00-12:00      4    89.6%              0.0              0                0
