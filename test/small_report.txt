== Plan, 09:00-10:30 ==
Shifts: 4, for 6:00 hours in all
Understaffed: never

Shift patterns
Hours        Length  People
09:00-10:30    1:30       4

Each shift
Shift  Hours        Breaks
    1  09:00-10:30  09:30-09:45
    2  09:00-10:30  09:30-09:45
    3  09:00-10:30  09:45-10:00
    4  09:00-10:30  09:45-10:00
