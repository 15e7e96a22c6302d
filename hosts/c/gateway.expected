132 requests in a minute
value 1: ok, 1000 ms old: 1000 1001
value 2: ok, 1000 ms old: 1002 1003
value 3: ok, 1000 ms old: 1010
value 4: ok, 1000 ms old: 1020
value 5: ok, 1000 ms old: 1021
value 6: ok, 1000 ms old: 1022 1023
value 7: ok, 951 ms old: 1032
value 8: ok, 9925 ms old: 1100 1101 1102 1103
value 9: ok, 9925 ms old: 1115 1116 1117 1118
value 10: ok, 9925 ms old: 1130 1131 1132 1133
value 11: ok, 9925 ms old: 1145 1146 1147 1148
value 12: ok, 9851 ms old: 1200
