# Reviews

## 2027-01-08, at a887425

All of this went through the released C library, with a simulated device. The cases below use the ticket's settings: 125 addresses, 25 ms a request and 2 ms an address, a timeout of 200 ms, and retry waits of 5 s and 600 s. Values have one address and a period of 1 s, unless it says otherwise. An *item* is several values that the device serves only together.

### What I tried

- 32,000 generated devices with holes, boundaries, limits, items, outages, lost replies, restarts, asks, coarse clocks and the highest addresses. None touched an unsafe address, lost a good value, or passed over an ask twice running.
- 20,000 devices without items, each with and without asks as a block went bad. Where most values stayed good, an asked one came within 4.4 s, and the rounds settled as they did without asks.
- 23,000 settled devices with items, after a few asks or one lost reply, and every table of up to 20 values in a row with one pair and one limit. These found bug 1.
- Every cut and every flipped bit of one save, an empty table, the largest times and request, and 10,000 asks at once. Nothing was wrong.

### Bugs

**1. One ask, or one lost reply, can make a settled device pay for timeouts and refusals for good.**

- Input: values at 0 to 9. The device ignores any request for more than 8 addresses, and refuses any other that has just one of 6 and 7. By 100 s it has settled, and each round is 0 to 7 and then 8 to 9. At 100.5 s, ask for the value at 6. Losing the reply to the request at 101 s, with no ask, does the same.
- Right answer: 6 and 7 are refused for about 5 s, and the rounds then go back to what they were. The device hasn't changed, and its rounds didn't cut the item. Rule 7 says that a refusal isn't paid for again in every round. README.md says that an asked part is refused until its fallback reads it, and that a fault which passes leaves a round as quick as it was.
- What it did: 4,200 requests fail in the second hour, and as many in the 24th, where 6 do without the ask. Values 6 and 7 are read only every 6 s. They're `refused` 83% of the time, and keep coming back on the map as `forbidden`. With periods of 10 s, 2,520 requests fail in an hour, which is seven in every round.

**2. README.md's advice for asking with a coarse clock leads to `bad_time`.** This one is minor.

- Input: values at 0 to 2 with a period of 60 s, and a clock that ticks once a second. After the first round, while the clock still says 0, ask for a value. As README.md says, count the clock a microsecond on "for `asked_at` and for the next poll". Then go on as usual, with the clock's own time.
- Right answer: a gateway that follows the advice goes on polling.
- What it did: the poll at 1 µs succeeds, and the next, at 0, gives `bad_time`. README.md's loop exits on that.

### Gaps for the owner to decide

The ticket, README.md, NOTES.md or a claim allows each of these, but each could hurt a user.

1. One ask can lose two good values for good. With values at 0 to 9, the device *ignores* a request that splits 4 and 5. Both are read in every round until the gateway asks for 4. A day later neither has been read again, and a restore doesn't help. README.md says to declare such an item as one value, but nothing shows that it's there until then.
2. A new hole can lose an item for good. If that device *refuses* to split 4 and 5, and address 9 goes bad, both are still unread a day later, though 0 to 8 would be served. SPEC.md says that one bad value never blocks its neighbors.
3. An ask can be used up while the device is off. As in the ticket's case 4, but the device is switched off at 3,700 s for the repair, asked at 3,710 s, and back at 3,740 s. An unanswered check meets the ask, and the value is read 503 s after the device is back. If it's back at 3,711 s, that's 4.5 s.
4. An ask doesn't bring back a repaired item. Address 4 of that item is refused for an hour and repaired, and the gateway asks for both 4 and 5. They come 500 s later.
5. An ask doesn't help a device that's offline (open question 1). All of 200 values are ignored, and the one at 51 is repaired and asked for. It comes 33 minutes later.
6. Bursts of asks escape the sharing of the line (open question 2). With the table of the ticket's case 3, asking for the same 20 values every 500 ms leaves others unread for up to 17 s. Asking less often, every 550 ms, makes that 53 s. In another table, one burst for 100 ignored values left good ones unread for 24 s.
7. README.md says how seldom an item that rounds cut is read, but not what it costs. With values at 0 to 19, a refused limit of 10 and an item at 10 and 11, 5,889 requests fail in the second hour.

## 2027-01-08, a second review, at 5c191cd

This looked where the first didn't, with the same library and settings. A refusal takes 25 ms. None of these devices has an item.

### What I tried

- 8,800 generated devices of up to 500 values, with other retry waits and mostly busy lines, and then up to 16 devices on one line. These found bug 1.
- 20,000 devices whose holes, boundaries and limits changed, or that were restored with other tables, each compared with a new device. None lost a good value or left a search unfinished. These found bug 2.
- By hand: values that fail only sometimes or in two ways, outages with long periods, a part with a limit of its own, and very short runs between restarts. These found bugs 3 and 4, and the gaps.
- 1,000 tables in another order and with other ids, and four threads under Valgrind's memory and race checks. Nothing was wrong.
- Tables of up to 20,000 values. That many, with requests of up to 65,535 addresses, took 0.13 s of processor time for each request while a limit was being learned. With 10,000 and 125 it was at most 3 ms.

### Bugs

**1. When scattered values go bad, good ones among them may never be read again, and still show `ok`.**

- Input: values at 0 to 499 with a period of 2 s, and both retry waits 5 s. The line is 55% busy. From 100 s, every fifth address (0, 5, 10 and so on) is refused.
- Right answer: the other 400 go on being read, however slowly, and the search ends. SPEC.md says that a bad value never blocks its neighbors, and rule 4 that this holds during a search. NOTES.md says that a search finishes on a line that's never idle. If those addresses are refused from the start, all 400 are read.
- What it did: a day later, 42 good values, of which the first is at 111, haven't been read since the fault. All 42 have the status `ok`, and only their ages show it. 58 refusals are still `investigating`.
- README.md's waits of 5 s and 600 s avoid that case, but not a shared line. Poll 16 such devices in turn, with periods of 10 s, so that a round takes about 18 s. If just one has the fault, 126 of its good values are unread a day later. With six devices and periods of 5 s, a good value waited 42 minutes.
- One bad value is enough if the waits are short. With values at 0 to 99, the period and both waits 100 ms, and address 0 refused from 100 s, the value at 1 was still unread at the end of the hour.

**2. One boundary that the device calls `too_long` can have every value read singly, for good.**

- Input: values at 0 and 1 with a period of 1 s, and at 2 to 99 with a period of 10 s. From 105 s, a request that has both 0 and 1 gets `too_long`. Any other is served, whatever its length.
- Right answer: the map shows 0 to 1 as `not_together`, and 1 to 99 is still one request. That's 20 requests in 10 s, as it is if the answer is `refused`, or the device is set up afresh. README.md says that the reason is only a hint, and that a `too_long` on the map really is above the device's limit.
- What it did: the map has `longest_accepted` 1 and `shortest_too_long` 2, even a day later and after a restore. There are 116 requests in 10 s, which take four times as much of the line. The values at 0 and 1 go unread for 2.7 s at a time.

**3. After an ask, a device that's offline may stop being checked.**

- Input: values at 0 to 2 with a period of 600 s, and address 1 ignored. The device is switched off at 3,700 s for the repair, the value at 1 is asked for at 3,710 s, and the device is back at 3,740 s.
- Right answer: it's found within 5 s. NOTES.md says that a device that's offline gets a request every `min_retry_wait` until it answers.
- What it did: the last check is at 3,730 s, and `poll` then says to sleep until 4,200 s. The good values at 0 and 2 are `no_answer` for 460 s after the device is back. Without the ask they stay `ok`. The first review's gap 3 is near this, but there only the asked value suffers.

**4. The waits of a value that's sometimes refused and sometimes ignored keep starting again.** This one is minor.

- Input: values at 0 to 9. Each request that has address 5 is refused or ignored, at random and equally often. It's never served.
- Right answer: about six retries an hour, as with either failure alone. NOTES.md says that a failure is tried again after as long as it has been failing, and is forgotten once it succeeds.
- What it did: 83 to 142 requests failed in the average hour of a day, in six runs.

### Gaps for the owner to decide

1. A gateway that's started for each round hardly retries, since time between saving and restoring doesn't count. It restores, polls until it's told to wait, and saves. With values at 0 to 9, one that was repaired after two hours of refusals came back on the 689th run. If all ten had been refused, none was back after 100,000 runs, on a clock that only requests move. Rule 13 says that restarts never give up on a failure.
2. A lower limit that passes can stay for good, if one part really has it. There are values at 0 to 99 and at 1,000 to 1,007, and the second part takes only 4 addresses. From 100 s to 130 s, so does the first. A day later a round is 27 requests, where it was 3. README.md allows one limit for a device, but also says that a fault which passes leaves such a round as quick as it was.
3. A value that fails only sometimes keeps being paid for. With values at 0 to 199, half of the requests that have address 50 are refused. In the second hour there are 29,950 requests, where a sound device takes 7,200, and 8,015 fail. No good value waited over 2.3 s.
4. If a device serves gaps, but refuses a request that *starts* in one, its limit isn't found. With 100 values of two addresses at 0, 3, 6 and so on, and a limit of 40, the map shows nine addresses in gaps as `forbidden`, and no limit. With periods of 5 s, that costs a quarter more requests.
