# Reviews

## 2027-01-08, at a887425

All of this went through the released C library, with a simulated device. The cases below use the ticket's settings: 125 addresses, 25 ms a request and 2 ms an address, a timeout of 200 ms, and retry waits of 5 s and 600 s. Values have one address and a period of 1 s, unless it says otherwise. An *item* is several values that the device serves only together.

### What I tried

- 32,000 generated devices with holes, boundaries, limits, items, outages, lost replies, restarts, asks, coarse clocks and the highest addresses. None touched an unsafe address, lost a good value, or passed over an ask twice running.
- 20,000 devices without items, each with and without asks as a block went bad. Where most values stayed good, an asked one came within 4.4 s, and the rounds settled as they did without asks.
- 23,000 settled devices with items, after a few asks or one lost reply, and every table of up to 20 values in a row with one pair and one limit. These found bug 1.
- Every cut and every flipped bit of one save, an empty table, the largest times and request, and 10,000 asks at once. Nothing was wrong.

### Bugs

**1. One ask, or one lost reply, can make a settled device pay for timeouts and refusals for good.**

- Input: values at 0 to 9. The device ignores any request for more than 8 addresses, and refuses any other that has just one of 6 and 7. By 100 s it has settled, and each round is 0 to 7 and then 8 to 9. At 100.5 s, ask for the value at 6. Losing the reply to the request at 101 s, with no ask, does the same.
- Right answer: 6 and 7 are refused for about 5 s, and the rounds then go back to what they were. The device hasn't changed, and its rounds didn't cut the item. Rule 7 says that a refusal isn't paid for again in every round. README.md says that an asked part is refused until its fallback reads it, and that a fault which passes leaves a round as quick as it was.
- What it did: 4,200 requests fail in the second hour, and as many in the 24th, where 6 do without the ask. Values 6 and 7 are read only every 6 s. They're `refused` 83% of the time, and keep coming back on the map as `forbidden`. With periods of 10 s, 2,520 requests fail in an hour, which is seven in every round.

**2. README.md's advice for asking with a coarse clock leads to `bad_time`.** This one is minor.

- Input: values at 0 to 2 with a period of 60 s, and a clock that ticks once a second. After the first round, while the clock still says 0, ask for a value. As README.md says, count the clock a microsecond on "for `asked_at` and for the next poll". Then go on as usual, with the clock's own time.
- Right answer: a gateway that follows the advice goes on polling.
- What it did: the poll at 1 µs succeeds, and the next, at 0, gives `bad_time`. README.md's loop exits on that.

### Gaps for the owner to decide

The ticket, README.md, NOTES.md or a claim allows each of these, but each could hurt a user.

1. One ask can lose two good values for good. With values at 0 to 9, the device *ignores* a request that splits 4 and 5. Both are read in every round until the gateway asks for 4. A day later neither has been read again, and a restore doesn't help. README.md says to declare such an item as one value, but nothing shows that it's there until then.
2. A new hole can lose an item for good. If that device *refuses* to split 4 and 5, and address 9 goes bad, both are still unread a day later, though 0 to 8 would be served. SPEC.md says that one bad value never blocks its neighbors.
3. An ask can be used up while the device is off. As in the ticket's case 4, but the device is switched off at 3,700 s for the repair, asked at 3,710 s, and back at 3,740 s. An unanswered check meets the ask, and the value is read 503 s after the device is back. If it's back at 3,711 s, that's 4.5 s.
4. An ask doesn't bring back a repaired item. Address 4 of that item is refused for an hour and repaired, and the gateway asks for both 4 and 5. They come 500 s later.
5. An ask doesn't help a device that's offline (open question 1). All of 200 values are ignored, and the one at 51 is repaired and asked for. It comes 33 minutes later.
6. Bursts of asks escape the sharing of the line (open question 2). With the table of the ticket's case 3, asking for the same 20 values every 500 ms leaves others unread for up to 17 s. Asking less often, every 550 ms, makes that 53 s. In another table, one burst for 100 ignored values left good ones unread for 24 s.
7. README.md says how seldom an item that rounds cut is read, but not what it costs. With values at 0 to 19, a refused limit of 10 and an item at 10 and 11, 5,889 requests fail in the second hour.
