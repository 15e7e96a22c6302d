// Polls a device's values in few block reads.

import ./layout
import ./planner
