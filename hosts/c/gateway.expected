304 requests in a minute
value 1: ok, 1000 ms old: 1000 1001
value 2: ok, 1000 ms old: 1002 1003
value 3: ok, 1000 ms old: 1010
value 4: ok, 964 ms old: 1020
value 5: refused
value 6: ok, 938 ms old: 1022 1023
value 7: ok, 911 ms old: 1032
value 8: ok, 9885 ms old: 1100 1101 1102 1103
value 9: ok, 9885 ms old: 1115 1116 1117 1118
value 10: ok, 9885 ms old: 1130 1131 1132 1133
value 11: ok, 9826 ms old: 1145 1146 1147 1148
value 12: no answer
accepts 0-14
accepts 20-20
accepts 22-23
accepts 32-32
accepts 100-148
refuses 15-15: forbidden
refuses 21-21: forbidden
refuses 104-144: too long
longest request accepted: 34
too long from: 41

after a restart, before any request:
accepts 0-14
accepts 20-20
accepts 22-23
accepts 32-32
accepts 100-148
refuses 15-15: forbidden
refuses 21-21: forbidden
refuses 104-144: too long
longest request accepted: 34
too long from: 41
value 1: waiting
value 2: waiting
value 3: waiting
value 4: waiting
value 5: refused
value 6: waiting
value 7: waiting
value 8: waiting
value 9: waiting
value 10: waiting
value 11: waiting
value 12: no answer
34 requests failed in the first minute, and 4 in the minute after the restart
value 8 came 29 ms after it was asked for
value 5 didn't come within a second of being asked for
