== Fri, late, 23:00-02:00 ==
Shifts: 2, for 3:00 hours in all
Kept: 2, added: 0
Service: 90.9% of calls answered within 20 s (target 80%)
Understaffed: never
Tickets: 0 waiting + 5 arrived - 0 completed = 5 carried forward
With one fewer person: 36.3% to 54.5%, depending on the shift

Shift patterns
Hours        Length  People  Kept
23:00-01:00    2:00       1     1
01:00-02:00    1:00       1     1

Each shift
Shift  Hours        Breaks       Ticket work
    1  23:00-01:00  23:30-00:00  -
    2  01:00-02:00  -            -

Coverage (# phones, ! short, t tickets, b break)
Time   Calls  Need  Phones  Tickets  Breaks  Service  1 fewer
23:00      1     1       1        0       0    90.9%     0.0%  #
23:30      0     0       0        0       1        -        -  b
00:00      1     1       1        0       0    90.9%     0.0%  #
00:30      1     1       1        0       0    90.9%     0.0%  #
01:00      1     1       1        0       0    90.9%     0.0%  #
01:30      1     1       1        0       0    90.9%     0.0%  #

Ticket backlog
Time   Previous  Arrived  Completed  Carried
23:00         0        2          0        2
23:30         2        3          0        5
00:00         5        0          0        5
00:30         5        0          0        5
01:00         5        0          0        5
01:30         5        0          0        5

The day with one fewer person (for each pattern, the shift that's missed most)
Hours        Shift  Service  More late calls  Minutes short  Tickets carried
23:00-01:00      1    36.3%              2.7             90                5
01:00-02:00      2    54.5%              1.8             60                5

== Sat, 23:00-02:00 ==
Shifts: 3, for 5:00 hours in all
Kept: 3, added: 0
Service: 91.7% of calls answered within 20 s (target 80%)
Understaffed: never
Tickets: 5 waiting + 0 arrived - 5 completed = 0 carried forward
With one fewer person: 53.7% to 91.7%, depending on the shift

Shift patterns
Hours        Length  People  Kept
23:00-01:00    2:00       2     2
01:00-02:00    1:00       1     1

Each shift
Shift  Hours        Breaks       Ticket work
    1  23:00-01:00  23:30-00:00  -
    2  23:00-01:00  00:00-00:30  -
    3  01:00-02:00  -            01:00-02:00

Coverage (# phones, ! short, t tickets, b break)
Time   Calls  Need  Phones  Tickets  Breaks  Service  1 fewer
23:00      4     2       2        0       0    94.4%    62.5%  ##
23:30      1     1       1        0       1    90.9%     0.0%  #b
00:00      2     1       1        0       1    81.7%     0.0%  #b
00:30      4     2       2        0       0    94.4%    62.5%  ##
01:00      0     0       0        1       0        -        -  t
01:30      0     0       0        1       0        -        -  t

Ticket backlog
Time   Previous  Arrived  Completed  Carried
23:00         5        0          0        5
23:30         5        0          0        5
00:00         5        0          0        5
00:30         5        0          0        5
01:00         5        0          3        2
01:30         2        0          2        0

The day with one fewer person (for each pattern, the shift that's missed most)
Hours        Shift  Service  More late calls  Minutes short  Tickets carried
23:00-01:00      1    53.7%              4.2             90                0
01:00-02:00      3    91.7%              0.0              0                5
