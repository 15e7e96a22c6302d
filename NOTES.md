# Notes

## Rules that must always hold
1. An address that I declared unsafe is never in a request, whether to read a value, to bridge a gap, to investigate or to retry.
2. No request takes part of a value, or is too long for the protocol.
3. A reading is the words that one successful request returned, and never looks younger than it is.
4. The map shows only what the device really accepted or refused. A timeout never marks an address as forbidden, and my device's word alone never puts a length limit on the map.
5. A value that my device can deliver keeps being read, however its neighbors fail, and every search ends. That holds during a search as well as afterwards, however busy the line is and however short the retry waits are.
6. A gap is read only when that saves time, and a refusal isn't paid for again in every round.
7. A device that's offline is checked until it answers. Those checks don't hog a shared line, or use up my asks.
8. A value that my device has delivered, and refuses only when it's asked for apart, is read again once a passing fault is over.
9. No failure is given up on for good, even through restarts, if my gateway saves before each. Each is tried again, within max_retry_wait if the line has time, not counting the time between saving and restoring.
10. Saving and restoring never invents a reading, an accepted address or a refusal. Whatever the saved bytes hold, rules 1 and 2 hold for the new tables and settings, and my gateway doesn't crash.
11. Only a request made after I asked meets my ask.

## Other rules
README.md explains the words, and gives the rules that aren't here.

### Tables and periods
- Addresses go up to 2^32 - 1. A device with several address spaces needs a handle for each.
- An overlap that's rejected at set-up is reported with both ids. A value that's partly unsafe, or longer than the protocol allows, doesn't stop the device from being set up.
- Missed periods aren't made up.

### Turns
- Within README.md's rules of turns, whatever has been due the longest goes first.
- A value that has failed by itself doesn't wait for an older search. Once it and its retry are due, it may take the search's turn, though never two of those running, and not from a part that has failed less. The one that has failed least goes first, and then the one that fell due last. A fallback may do the same, by its own count of failures.
- The parts of a failed request take turns. The part that has failed least goes first, but those at an end of the table, or beside a value that's being read, go before the rest. Whenever one goes ahead of an older one in that way, the next read of a failed value is of one that has been due the longest.
- The values of a failed request are requested apart from other due values, until they have been read.

### Searches and retries
- A request that includes a failed one is assumed to fail too, and isn't made, unless it's a fallback. So a value that has failed by itself is requested at its retries, or for an ask, and not at its period.
- Probes stop at the first hole in a gap, and find a length limit only as exactly as the values need, so the map isn't a full scan.
- A refusal becomes a finding once it's as short as it can be made, and has been repeated. A refused value of several addresses is mapped as a whole, and is never taken for a length limit.
- A refusal leaves the map if a part of it keeps timing out while the device answers other requests, since it can no longer be retried.
- One retry of a fallback serves all the values that it last delivered. It counts as having first failed when the first of them was refused alone, and isn't made while the device is offline.
- A limit or a boundary is set aside whether it was refused or ignored, and isn't on the map meanwhile. It comes back, with its old time for a retry, when the last failure inside it is served.

### Length limits
- Refusals and timeouts each have their own longest accepted request, above which a limit may be inferred, and the map shows that of refusals. Of several requests that are as long, it's the latest.
- A limit never stops a value from being requested by itself.
- If a part of the request that showed a limit goes bad, and the limit had passed a recheck, requests for values keep to it until the search is over. One that's only just too long then tries it again. If that fails without showing the limit, and a fallback is then served, the limit is forgotten.

### Checks
- The first check, and every other one after it, is of the value that was read last, or of one whose check has been refused since. The second is at least a third of the table away, and the rest are spread over the table.
- Before a device is offline, a check waits until something is due or asked for.
- Until a restored device has had a value read, the first value that's on the map as accepted, and has no kept failure, counts as the one that was read last.

### Asks and restarts
- An asked value counts as due from the latest poll, unless it already was. An ask for a refused value leaves its fallback's time alone.
- A restored failure keeps its count, and its later waits go on growing. A recheck that was under way goes on.
- Retries that were overdue when they were saved, apart from the oldest, follow the first round in their old order.
- A change of tables forgets a length limit with the request that showed it. It also suspends rule 8 for the values whose delivering request it forgets, until they're next read.
