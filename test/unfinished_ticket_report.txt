== Mon, 09:00-10:00 ==
Shifts: 1, for 1:00 hours in all
Service: 90.9% of calls answered within 20 s (target 80%)
Understaffed: never
Tickets: 1 waiting + 1 arrived - 0 completed = 2 carried forward
With one fewer person: 0.0%

Shift patterns
Hours        Length  People
09:00-10:00    1:00       1

Each shift
Shift  Hours        Breaks  Ticket work
    1  09:00-10:00  -       09:30-10:00

Coverage (# phones, ! short, t tickets, b break)
Time   Calls  Need  Phones  Tickets  Breaks  Service  1 fewer
09:00      1     1       1        0       0    90.9%     0.0%  #
09:30      0     0       0        1       0        -        -  t

Ticket backlog
Time   Previous  Arrived  Completed  Carried
09:00         1        1          0        2
09:30         2        0          0        2

The day with one fewer person (for each pattern, the shift that's missed most)
Hours        Shift  Service  More late calls  Minutes short  Tickets carried
09:00-10:00      1     0.0%              0.9             30                2

== Tue, 09:00-10:00 ==
Shifts: 1, for 1:00 hours in all
Service: 90.9% of calls answered within 20 s (target 80%)
Understaffed: never
Tickets: 2 waiting + 0 arrived - 1 completed = 1 carried forward
With one fewer person: 0.0%

Shift patterns
Hours        Length  People
09:00-10:00    1:00       1

Each shift
Shift  Hours        Breaks  Ticket work
    1  09:00-10:00  -       09:00-09:30

Coverage (# phones, ! short, t tickets, b break)
Time   Calls  Need  Phones  Tickets  Breaks  Service  1 fewer
09:00      0     0       0        1       0        -        -  t
09:30      1     1       1        0       0    90.9%     0.0%  #

Ticket backlog
Time   Previous  Arrived  Completed  Carried
09:00         2        0          1        1
09:30         1        0          0        1

The day with one fewer person (for each pattern, the shift that's missed most)
Hours        Shift  Service  More late calls  Minutes short  Tickets carried
09:00-10:00      1     0.0%              0.9             30                2
