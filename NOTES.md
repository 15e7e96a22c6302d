# Notes

## Rules that must always hold
1. An address that I declared unsafe is never in a request, whether to read a value, to bridge a gap, to investigate or to retry.
2. No request takes part of a value, or is too long for the protocol.
3. A reading is the words that one successful request returned, and never looks younger than it is.
4. The map shows only what the device really accepted or refused. A timeout never marks an address as forbidden, and my device's word alone never puts a length limit on the map.
5. A value that my device can deliver keeps being read, however its neighbors fail, and every search ends. That holds during a search as well as afterwards, however busy the line is and however short the retry waits are.
6. A gap is read only when that saves time, and a refusal isn't paid for again in every round.
7. A device that's offline is checked until it answers. Those checks don't hog a shared line, or use up my asks.
8. A value that my device has delivered, and refuses only when it's asked for apart, is read again once a passing fault is over.
9. No failure is given up on for good, even through restarts, if my gateway saves before each. Each is tried again, within max_retry_wait if the line has time, not counting the time between saving and restoring.
10. Saving and restoring never invents a reading, an accepted address or a refusal. Whatever the saved bytes hold, rules 1 and 2 hold for the new tables and settings, and my gateway doesn't crash.
11. Only a request made after I asked meets my ask.

## Other rules
- Values may have exactly the same addresses, as the bits of one status word do. Any other overlap is rejected when the device is set up, with both ids.
- An address holds one 16-bit word, and addresses go up to 2^32 - 1. A device with several address spaces needs a handle for each.
- A value is due at once, and then at each multiple of its period on the gateway's clock. Missed periods aren't made up. Values with the same addresses are read together, at the shortest of their periods.
- While a value is due that hasn't been in a failed request since it was last read, probes and requests for values that have failed never take two turns running. Neither a check after a timeout nor a request that's made for an ask is a turn.
- Apart from that, whatever has been due the longest goes first, but probes never take two turns running from values that are due.
- A value that has failed by itself doesn't wait for an older search. Once it and its retry are due, it may take the search's turn, though never two of those running, and not from a part that has failed less. The one that has failed least goes first, and then the one that fell due last.
- The parts of a failed request take turns. The part that has failed least goes first, but those at an end of the table, or beside a value that's being read, go before the rest.
- A value that has failed may go ahead of an older one in that way, but the next read of a failed value is then of one that has been due the longest.
- The values of a failed request are asked for apart from other due values, until they have been read.
- A good value's wait during a search is bounded by the rules of turns and checks, and not in seconds.
- A value that's partly unsafe, or longer than the protocol allows, doesn't stop the device from being set up. It's never requested, and its status says why.
- A request that includes a failed one is assumed to fail too, and isn't made, unless it's a fallback.
- While a value stands refused by itself, the request that last delivered it, if that was longer, is its fallback, and is retried whole. One retry serves all the values that it last delivered. It's a turn of the search, and isn't made while the device is offline.
- A fallback keeps the waits of any other failure, and counts as having first failed when the first of its values was refused alone. It may go ahead of an older search as that value may, but by its own count of failures.
- A fallback that's served refreshes its values and clears the refusals inside it. One that's refused or unanswered changes nothing on the map and starts no search, and its good values go on being read. A timeout is still followed by checks.
- Rounds don't keep an item whole, even once a fallback has shown it. It should be declared as one value.
- Probes, apart from fallbacks, stay inside a request that failed. They stop at the first hole in a gap, and find a length limit only as exactly as the values need, so the map isn't a full scan.
- A refusal becomes a finding once it's as short as it can be made, and has been repeated.
- A refused value of several addresses is mapped as a whole, since finding its bad address would split it. It's never taken for a length limit, even if the device calls it too long.
- A length limit is inferred only above the longest request that was accepted, or inside that very request. A hole or a stray failure there doesn't lower that bound. Refusals and timeouts each have their own bound, and the map shows that of refusals. A limit never stops a value from being asked for by itself.
- A limit that has been learned also holds for a part that's fitted later.
- A lower limit isn't believed until it's found inside the longest accepted request.
- The map's longest_accepted is the longest request that was served, until a limit is found inside that request. Of several that are as long, it's the latest.
- If a part of the request that showed a length limit goes bad, the limit leaves the map. If it had outlasted a retry, requests for values keep to it until the search is over, and then one that's only just too long tries it again. If that fails without showing the limit, and a fallback is then served, the limit is forgotten.
- A limit or a boundary that gives way to a part that fails is set aside, whether it was refused or ignored. It comes back, with its old time for a retry, when the last failure inside it is served. One that was failing its first recheck is forgotten instead.
- Every failure is tried again after as long as it has been failing, between min_retry_wait and max_retry_wait, and is forgotten once it succeeds. Until then a value that failed by itself isn't read at its period, but only if the gateway asks for it.
- When the retry of a boundary or a length limit fails, its parts are tried again too.
- A refusal leaves the map if a part of it keeps timing out while the device answers other requests, since it can no longer be checked.
- A timeout is followed by checks, each of one value, until one is answered. The first, and every other one after it, is of the value that was read last, or of one whose check has been refused since. The second is at least a third of the table away, and the rest are spread over the table.
- After three timeouts running, a device is offline. Its readable values have the status no_answer, and it gets one request for a single value every min_retry_wait until it answers, even if nothing is due. Before it's offline, a check waits until something is due or asked for.
- `failed` counts as a timeout, and so toward being offline, since a lost connection must be paced too.
- The gateway may ask for a value by its id. That makes no request, and changes no reading or status. An unknown id gives unknown_id, and an ask for a value that's unsafe or oversized does nothing.
- The next poll makes a request that holds the value of the oldest ask, ahead of other due values and any search. Asking again while an ask stands adds nothing, and values with the same addresses count as one.
- An asked value counts as due from the latest poll, unless it already was, and is grouped with other due values as usual. One that has failed by itself is requested by itself, which counts as its retry and leaves its fallback's time alone.
- An ask stands until a request that holds its value has been made, whatever the answer. A check meets it only if it's served or refused, and otherwise the ask keeps its place. A failure is handled as any other, and the value stays due until it's read or fails by itself.
- After a timeout, asks wait until a check is answered. They don't change which values are checked, or shorten the pause of a device that's offline.
- A run of asks lasts until a poll that isn't a check or a pause finds none standing. Once its requests have gone on for the shortest period of any value that may be requested, or min_retry_wait if that's less, each new ask lets a turn go first if anything is due and the last request, apart from checks, was for an ask. Asks that were already made don't.
- A device's tables can't be changed. Save it, and restore a new one with the new tables.
- Saving makes no request and changes nothing. It keeps the accepted addresses, the longest accepted request, each failure whose search is over, the request that last delivered each value, and the times of failures and fallbacks. Readings, asks, unfinished searches and being offline aren't saved, and nor is a limit or a boundary that has been set aside.
- A restored value has no words and no age. One whose own failure is kept has that status, keeps its count of failures, and waits for its retry. The rest start as on a new device.
- A restored retry comes after what was left of its wait, or after the new max_retry_wait if that's sooner. Time between saving and restoring doesn't count, and later waits go on growing. Parts that were still to be tried again after a retry still are.
- Of the retries that were overdue when they were saved, the oldest goes before the first round, and the rest follow that round in their old order.
- Until a restored device has had a value read, the first value that's on the map as accepted, and has no kept failure, counts as the one that was read last.
- A saved request, whether it failed or delivered a value, is kept just if it's safe, fits the protocol, lies within the range from the first to the last value that may be requested, and is overlapped by values with the same addresses as before. Ids, periods and order don't matter.
- Nothing stands in for a delivering request that a change of tables forgets. Its values count as never delivered until they're next read, so rule 8 doesn't cover them until then.
- If a refused value's fallback is forgotten, so is that refusal. A length limit is forgotten with the request that showed it. The accepted addresses and longest_accepted are always kept.
- Bytes that are empty, cut short, lengthened, damaged or of an unknown version give bad_bytes. Bad settings and tables come first, and then a bad time.
