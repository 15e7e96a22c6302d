# poller

This is a library for C gateways that read hundreds of values from equipment with unreliable documentation. It groups the values that are due into few block reads, and reads across gaps when that saves time. When a device refuses a request, the library works out why, and reads around the trouble from then on. Your gateway keeps the wire protocol and the clock. It gets back readings with their ages, and a map of what each device has been seen to accept.

## A first program

This program reads two values from a pretend device that refuses address 5. Save it as example.c, in this folder.

```c
#include <stdio.h>
#include "poller.h"

// Your wire protocol. It's asked for words.size addresses, starting at `address`.
static poller_Outcome read_block(void *link, uint32_t address, poller_MutableU16Slice words) {
  (void)link;
  if (address <= 5 && 5 < address + words.size) return poller_Outcome_refused;
  for (size_t i = 0; i < words.size; i++) words.data[i] = 42;
  return poller_Outcome_ok;
}

int main(void) {
  // All times are in microseconds.
  poller_Settings settings = {.max_request_size = 125, .request_time = 25000, .address_time = 1000,
                              .min_retry_wait = 5000000, .max_retry_wait = 600000000};
  poller_Value values[] = {{.id = 1, .address = 0, .size = 2, .period = 1000000},
                           {.id = 2, .address = 9, .size = 1, .period = 1000000}};
  poller_Range unsafe[] = {{.first = 20, .last = 29}};
  poller_DeviceOrProblem made =
    poller_Device_new(&settings, (poller_ValueSlice){values, 2}, (poller_RangeSlice){unsafe, 1});
  if (made.kind != poller_DeviceOrProblem_ok) return 1;

  // Each call makes at most one request, and says when to call again. A real gateway passes its
  // monotonic clock, and sleeps or serves other devices until then.
  int64_t now = 0;
  while (now < 3000000) {
    poller_IntOrProblem next = poller_Device_poll(&made.ok, now, read_block, NULL);
    if (next.kind != poller_IntOrProblem_ok) return 1;
    now = next.ok;
  }

  poller_ReadingOrProblem found = poller_Device_reading(&made.ok, 2, now);
  if (found.kind == poller_ReadingOrProblem_ok && found.ok.age.is_some) {
    printf("%u, %lld us old\n", found.ok.words.data[0], (long long)found.ok.age.value);
  }
  poller_drop_Device(&made.ok);
}
```

These commands build the library, compile the program and run it. The first also proves and tests the library, which takes several minutes.

    stet release poller.stet --lib c -o out
    cc -O2 -iquote out example.c out/poller_rt.c out/libpoller.a -pthread -o out/example
    out/example

It prints `42, 1000000 us old`. The header, out/poller.h, documents every type and call.

For a longer demo, compile hosts/c/gateway.c in place of example.c. It polls a simulated meter with several faults, prints the readings and the map, restarts, and reads values between their periods.

## The words used here

- A **value** is something that you want read. It has an id, a period, and one or more consecutive addresses, each of which holds a 16-bit word. A **gap** is the addresses between two values.
- A **request** is one block read. A device may serve it, **refuse** it with an error, or **ignore** it, so that it times out.
- A **round** is the requests that read all the values which have fallen due together.
- A **hole** is an address that spoils any request that includes it.
- A **boundary** is a place that no request may cross, though the addresses on each side are served.
- A **length limit** is the most addresses that a device serves in one request, which may be fewer than the protocol allows.
- A **search** narrows a failed request down to its hole, boundary or length limit, by shorter requests that are called **probes**.
- A **retry** repeats the failed request that a search ended with, in case the device has changed. It comes after as long as the request has been failing, but no sooner than `min_retry_wait` and no later than `max_retry_wait`. If the retry of a boundary or a length limit fails, a **recheck** tries its parts again.
- A **check** is a request for one value after a timeout, to see whether the device answers at all. After three timeouts running, the device is **offline**. Its values then have the status `no_answer`, and it gets one check every `min_retry_wait` until it answers, even if nothing is due.
- An **item** is several of your values that the device holds as one, so that it won't serve a request that cuts them apart.
- A **fallback** is the longer request that last delivered a value which is now refused by itself. It's retried whole, in case the value is part of an item.
- An **ask** is your call for a value to be read now, whatever its period.

The times on this page are from simulations with a timeout of 200 ms, and retry waits of 5 s and 600 s.

## Polling

Make one `poller_Device` for each device. Values may have exactly the same addresses, and any other overlap is rejected. To share a line, poll each device in turn, as hosts/c/checks.c does.

| Your read function returns | When | What follows |
|-|-|-|
| `ok` | It filled in every word. | Each value in the request is refreshed. |
| `refused` | The device rejected the request, as with Modbus exceptions 2 and 3. | The request is halved until the good values are read, and probes then find the hole, boundary or length limit. |
| `too_long` | The device said that the request was too long. | It's treated just as `refused` is, since a device's reason can't be trusted. |
| `timed_out`, `failed` | No answer came, the checksum was bad, the device was busy, or anything else went wrong. | Checks are made until one is answered. A request that keeps failing is then avoided, but is never put on the map. |

If the device needs a pause between requests, make it in your read function.

`poller_Device_reading` gives a value's latest words, their age and its status. A failed read leaves the old words, so look at the age before you rely on them.

`poller_Device_map` gives the addresses that were accepted, the requests that were refused and why, and the bounds on the length limit. Free it with `poller_drop_DeviceMap`.

The time that you pass must never go back. Any call with an earlier time than the latest poll or restore gives `bad_time`.

## Asking for a value now

After you write a setpoint, or a sensor is repaired, ask for the value by its id. Then poll, without waiting for the time that you were told. To try it, put these lines before `poller_drop_Device` in the first program.

```c
// Asking makes no request, and changes no reading or status. It fails only with unknown_id.
int64_t asked_at = now;
if (poller_Device_ask(&made.ok, 2).kind != poller_NothingOrProblem_ok) return 1;

// Poll at once, and go on as usual. The new reading has come once it's no older than the ask.
if (poller_Device_poll(&made.ok, now, read_block, NULL).kind != poller_IntOrProblem_ok) return 1;
found = poller_Device_reading(&made.ok, 2, now);
if (found.kind == poller_ReadingOrProblem_ok && found.ok.age.is_some && found.ok.age.value <= now - asked_at) {
  puts("it has come");
}
```

Don't go by the status, since the old reading is `ok` too. A value that's `refused` or `no_answer` may never come, so give up after a while, as `read_back` in the demo does.

If your clock may not have ticked since the last poll, that poll's reading would pass for the new one. So make `asked_at` at least a microsecond later than that poll. From then on, pass the later of your clock and `asked_at` to every call, since going back to the clock's own time would give `bad_time`.

- The next poll requests the value, ahead of other due values and any search. It's grouped with due values as usual, and once read is next due at the next multiple of its period.
- A value that has failed by itself is requested by itself, and that counts as its retry.
- The oldest ask goes first. Asking again while one stands adds nothing, and values with the same addresses count as one.
- An ask stands until a request that holds its value has been made, whatever the answer. If that fails, the value stays due until it's read or fails by itself, so you needn't ask again.
- After a timeout, asks wait until a check is answered, and a check that goes unanswered doesn't meet one. So an ask that you make while the device is offline waits until it's back.
- An ask for a value that's `unsafe` or `oversized` does nothing.
- If you ask without a break for the device's shortest period, or `min_retry_wait` if that's less, your further asks get only every other request while anything is due. That ends when a poll finds no ask standing and the device answering.

## Saving and restoring

To keep what has been learned through a restart or a change of tables, save the device between polls, and set it up again from those bytes. A meter of 100 values that ignores its gaps is then read in 3 s, where a new device takes 34 s. These lines can also go before `poller_drop_Device` in the first program.

```c
// Saving makes no request, and changes nothing. A real gateway writes the bytes to a file.
poller_U8ListOrProblem saved = poller_Device_save(&made.ok, now);
if (saved.kind != poller_U8ListOrProblem_ok) return 1;
poller_drop_Device(&made.ok);

// At the next start, the clock may have started again. The bytes needn't outlive the call.
now = 0;
poller_ValueSlice value_table = {values, 2};
poller_RangeSlice unsafe_table = {unsafe, 1};
made = poller_Device_restore(&settings, value_table, unsafe_table, (poller_Bytes){saved.ok.data, saved.ok.size}, now);
poller_drop_U8List(&saved.ok);
if (made.kind == poller_DeviceOrProblem_failed && made.failed.kind == poller_Problem_bad_bytes) {
  made = poller_Device_new(&settings, value_table, unsafe_table);
}
if (made.kind != poller_DeviceOrProblem_ok) return 1;
```

- The bytes hold the accepted addresses, the longest accepted request, each failure whose search is over, the request that last delivered each value, and the times of retries. They carry a version and a checksum, and don't depend on the processor.
- Readings, asks, unfinished searches and being offline aren't saved. A value whose own failure is kept is `refused` or `no_answer` until a retry reads it. The rest start as on a new device.
- Each retry comes after what was left of its wait, or after the new `max_retry_wait` if that's sooner. Time between saving and restoring doesn't count. Of the retries that were overdue, the oldest goes before the first round.
- Bytes that are empty, cut short, lengthened, damaged or of an unknown version give `bad_bytes`. Bad settings and tables are reported first, and then a bad time.

The new settings and tables always win, and ids, periods and order don't matter. A saved request, whether it failed or delivered a value, is kept just if all of these hold:

- It has no unsafe address, and the protocol allows its length.
- It lies within the range from the first to the last value that may now be requested.
- The values that overlap it have the same addresses as before, with none added or gone.

Anything else is forgotten, and learned again if it matters. If a refused value's fallback is forgotten, so is that refusal. The accepted addresses and `longest_accepted` are always kept.

## Values that are only served together

Declare each item that you know of as one value. If you don't, one lost reply leads to a search that cuts the item, so that its values are refused and mapped as `forbidden`. Their fallback is what brings them back. It's first tried after `min_retry_wait`, and then keeps the waits of any other retry. If it's served, its values are read and their refusals leave the map. If the cause was a real hole, the fallback costs one more failure in each wait.

A device whose rounds have settled goes back to them after an ask or a lost reply. A length limit or a boundary is *set aside* while a part of it is failing, and comes back once that's served, so it isn't searched for again.

## Limits

### In your gateway

- Your read function must return one of the five outcomes. Any other number, such as -1, aborts the process.
- Use a device from one thread at a time, and not from inside its read function.
- Running out of memory aborts the process, unless you make the call inside `poller_TRY`.
- A poll's work grows with the device's values and holes. Six devices of 1,000 values, one with a hole in every gap, took about 0.1 ms of processor time for each request.
- A device of 1,000 values took 28 to 66 KB, under 1 ms to save and under 3 ms to restore. One of 8,000 that were all refused took 0.13 s to restore.

### Failures that come and go

- On a noisy line, or with a busy device, have your read function repeat a request before it reports a failure. `failed` counts toward being offline as a timeout does, since a lost connection must be paced too. With a timeout of 50 ms, a line that lost three replies in ten was paused most of the time, and a value waited 45 minutes. At one in ten it waited 24 s.
- A value that fails only sometimes keeps being searched for. With one of 200 refused half of the time, an hour took two to four times as many requests as on a sound device, though the good values waited under 3 s.
- A failure's waits start again whenever it changes between refused and ignored. One such change cost ten requests in the next 20 minutes. A value that changed at random cost 80 to 140 an hour, where either failure alone costs six.

### Blocks of values that go bad

- A dead device can't be told from one that ignores most of its values without asking for each. The first two checks are far apart in the table. If a quarter of the values that may be requested, consecutive in address order, can be delivered, one of them is among the first ten checks, which take about eight times `min_retry_wait`. A smaller good part is found in the end, but that can take two checks for each value in the table. Five good values among 200 have waited half an hour.
- A good value's wait during a search is bounded in requests, and not in seconds. The values that haven't failed get at least every other request, apart from checks and those for asks. So a round of several requests can take one timeout longer for each of them.
- When a block first goes silent, each request that it used to take can cost two timeouts before the round goes on. With a length limit of 8, that has held good values up for 17 s.
- Good values on either side of a bad block are found after a few halvings, but a small good part between two bad blocks may wait for most of the search. One value between two ignored blocks of 190 waited 200 s.
- On a busy or shared line, a search ends, but it can be slow. With every fifth value of 500 refused, and a request every 4 s, all the good ones had been read after 3 hours, and then waited up to 36 minutes.
- It's slower if a block goes bad while a length limit is still being learned. A good value that was in many of those probes goes last, and has waited 21 s. Rarely, the new hole is also taken for a very short limit, until its next retry.

### Length limits

- A device is taken to have one length limit, unless it has already accepted a longer request elsewhere. So a limit also holds for a part that's fitted later. After a limit of 4 was learned elsewhere, a part that takes 100 addresses is read four at a time, until you set the device up again without its saved bytes.
- A fault that passes doesn't always leave a round as quick as it was. If one part really has a short limit, and the rest has it for a while, that limit stays for the whole device. After 30 s of such a fault, a round of 3 requests had become 27 for good.
- A lower limit isn't believed until it's found inside the longest accepted request. If it drops while that request isn't due, has gone bad, or is no longer in your tables, each request that's too long is learned by itself. The values are read, but 200 of them cost some 700 refusals, and then 86 retries every `max_retry_wait`.
- It takes a failed request of at least three values or gaps to show a limit, since one of two may be a boundary, even if the device says `too_long`. So a device that serves just one value at a time may be mapped as boundaries, with no limit. Its values are all read, but each neighboring pair costs a retry every `max_retry_wait`.
- If a device serves gaps, but refuses a request that starts in one, its limit isn't found. With 100 values and a limit of 40, the map showed nine addresses in gaps as `forbidden` instead, and the rounds took a quarter more requests.

### Items that aren't declared

The search doesn't learn where items lie, and rounds don't keep one whole. Declaring an item as one value avoids all of these.

- An undeclared item beside a length limit often never settles, since the search or its recheck cuts the item again and again. The same can happen beside a boundary. A quarter of 700 short tables never settled, and all of them did once the item was declared. With ten values, a limit of 8 and one item of two, 3,930 requests failed in the second hour, and values went up to 6 s between reads. With the item declared, 6 failed.
- If ordinary rounds cut an item, because its values have different periods or a length limit falls inside it, only its fallback reads it. That's about every 6 s, and it's costly. With 20 values and a limit of 10, 5,889 requests failed in the second hour.
- After one lost reply, in tables of up to 370 values, none went unread for more than 12 s. A request that cuts an item can pass for a boundary, though, and in one run of 1,500 the rounds took 110 s to settle.
- A length limit or a boundary isn't set aside during its first recheck, and one that is set aside isn't saved. So a lost reply or a restart at those times leads to a new search.
- An item that was never delivered whole has no fallback, so it may never be read.
- Nor is there a fallback if the device ignores a request that cuts the item, instead of refusing it. One ask for a part of such an item can lose its values for good, even through a restore, and nothing shows the danger until then.
- An ask for a part of any other item leaves that value `refused` until its fallback reads it, after `min_retry_wait`.
- An ask doesn't bring back an item that has been repaired, even if you ask for all its values. They wait for their fallback, which can take `max_retry_wait`.
- A fallback is only tried whole. So a new hole or a lower limit elsewhere in that request can leave a good item unread for as long as it lasts.
- If a change of tables forgets the request that last delivered an item, its values count as never delivered. Until they're next read, one lost reply can lose them, as on a new device. So, rarely, can a refusal that was kept from a passing fault. Setting the device up without its bytes brings them back.

### Asks

- An ask doesn't help a device that's offline, since it changes neither which values are checked nor when. With all of 200 values ignored, one that was repaired and asked for has taken 33 minutes to come.
- Bursts of asks escape the sharing of the line, since asks that are made before it begins all go first. A hundred for ignored values hold the rest up for a hundred timeouts. Asking for the same 20 of 100 far-apart values about twice a second has left others unread for between 17 s and two minutes.

### Restarts

- A gateway that's started for each round hardly ever reaches a retry, since the time between its runs doesn't count. To make that time count, pass `poller_Device_save` the time of the next start, on the present clock, in place of `now`.
- Restoring the same old bytes again starts the same waits again. So save before each restart, or a gateway that keeps restarting may never reach a retry.
- Another device's bytes pass for a device that has changed. Its failures are avoided until their retries, which can take `max_retry_wait`, and its accepted addresses stay on the map.

## What's proved

The library is written in Stet, whose compiler proves the statements in this section for every input. They hold whichever of the five outcomes the read function returns, and whatever bytes a device was restored from. For a restored device, what the bytes say was served or refused counts as its own answer. A *sound* value is one that's safe, fits the protocol, and hasn't failed by itself since it was last read. One lost reply can be such a failure.

**Requests and readings**

- The tables and settings stay as they were set up. No request has an address that was declared unsafe, takes part of a value, is longer than `max_request_size`, or goes outside the range from the first to the last value that may be requested.
- A reading changes only to the value's own words from one successful request, and its age counts from the time of that poll. A successful request refreshes every value in it.
- A value is `unsafe` or `oversized` just when its addresses make it so. Any other is `waiting` until it's read, and then `ok`. When it fails by itself, or such a failure is restored, it's `refused` or `no_answer` until it's read again, though a check that goes unanswered isn't held against it. The only other cause of `no_answer` is a device that's offline.

**Timing and turns**

- A value is due at once, stays due until it's read, and is then due at the next multiple of its period, or when you ask for it. Values with the same addresses go by the shortest of their periods.
- Unless the device is offline, a poll makes a request whenever a sound value is due, and never tells you to sleep past the time when one will be.
- Each request is a check after a timeout, a request for the oldest ask, or a *turn*. A turn holds a value that's due, or is a probe inside a request that failed, or is a fallback.
- While a sound value is due that hasn't been in a failed request since it was read, at least every other turn holds the one of those that has been due the longest. While any sound value is due, no two turns running go by without a due value. These count turns: the seconds are only tested.
- The request after a timeout is for one value. After three timeouts running, a poll makes a request just if `min_retry_wait` has passed since the last one began, whether or not anything is due, and otherwise tells you to wait until then. Any answer ends this.

**Asks**

- Asking fails just if the id is unknown. It changes no reading, status, retry or map. If the value may be requested, it becomes due and joins the end of the queue, unless an ask for the same addresses is there.
- An ask keeps its place until a later request holds its value, and then it's gone, unless that was a check that went unanswered. A new or restored device has none.
- While an ask stands, every poll makes a request, except in the pause of a device that's offline.
- Only checks, and at most one turn, go ahead of the oldest ask. No turn does if the last poll before you asked found no ask standing and the device answering.

It's only tested that a gateway which keeps asking can't shut out other values and retries, and when its asks begin to get just every other request. So is how an asked value is grouped, and that one which has failed by itself is requested by itself.

**Retries**

- You're never told to sleep past the retry of any failure or fallback, except to pace a device that's offline. A failure gives way to a part of it that fails, and a refusal that includes an unanswered request may wait for that one's retry instead.
- A retry is put off only when that very request fails, and then by between `min_retry_wait` and `max_retry_wait`. A new fallback's first wait is in that range too. That a retry gets its turn on a busy line, and that it's not made early, are only tested.
- A value has a fallback just while it stands refused by itself, if the request that last delivered it was longer, and it's that request. A fallback that fails changes nothing on the map, and starts no search.

**The map**

- A timeout or other failure adds nothing to the map, and confirms nothing there.
- The accepted list has just the addresses that the device has served, and hasn't since refused alone or as a value. It's in order and merged.
- Each refusal is a request that the device refused, and hasn't served since. They're in order, and any finding but `investigating` was refused at least twice.
- `forbidden` is one address, and `unreadable_value` is one value of several. The device has at some time served both parts of a `not_together` or a `too_long`.
- `longest_accepted` starts at 0, or as it was saved, and rises to the size of any longer request that's served. It changes otherwise only at a refusal, when the map has a limit that explains a refusal inside that longest request. It then starts again from 0 or the size of a request that was served.
- `shortest_too_long` is above `longest_accepted`, and is the size of the shortest `too_long`.

**Saving and restoring**

- Saving fails just if the time is bad, and its bytes are never `bad_bytes`.
- What's saved has the accepted addresses, the longest accepted request, just the failures whose search is over and that haven't given way to a part, and the request that last delivered each value. It says how long each failure and fallback has been failing, and what's left of its wait.
- A restored device has the new tables and settings, and no reading. It isn't offline, and every value is due.
- Its accepted addresses and `longest_accepted` are those that were saved. Each of its refusals was a finding on the saved map, and none is `investigating`.
- It has just the failures and delivering requests that the rule for changed tables keeps.
- Each of its failures and fallbacks has been failing for as long as it had, and has what was left of its wait, up to the new `max_retry_wait`.

That each refusal keeps the same finding, and so a length limit, is only tested. So is that retries get their turns however often you restart, that damaged bytes are rejected, and which problem comes first.

**Crashes**

- No index or sum is out of range, apart from counts of failed requests, which go up to 2^56. Saved counts have 32 bits, so no bytes bring that close. A device that has timed out always has a value to check. That Stet's own decoder never crashes on bad bytes is only tested here.

The proofs describe requests as they reach the three-line function that calls yours. That last step, and the C bindings, are only tested. So are finding a value by its id, for a reading or an ask, and which tables and settings are accepted at set-up.

## What's only tested

These are tested on generated equipment that changes, loses replies, answers at random and calls its holes too long. The limits above are exceptions to them.

- Once a device has been learned, every value that it can deliver is read in each of its periods, however its neighbors fail, if the line has time for it.
- Until then, how long good values wait. That's timed beside one bad block, and beside two that are each ignored or refused, in tables of up to 100 values with gaps, values of several addresses and a length limit.
- A good value that loses up to three replies is retried within a few turns of its time, while a block elsewhere is searched. Beside many bad values that are each asked for alone, that's tested for one loss.
- Among scattered bad values, every good one keeps being read and the search ends, with retry waits from a microsecond up, and on a line that's shared or never idle.
- Once the search has ended, nothing is left as `investigating`. Each finding then matches the equipment as it is now, even if it has changed, and a `too_long` really is above its limit.
- A refusal that's called `too_long` leads to the same requests and the same map as any other.
- Once holes or a few stray failures have passed, a round is as quick as it was, even if one part of the device takes only short requests. That isn't always so of a length limit that passes.
- A value that has been delivered, and is refused only when it's asked for apart, is read again once a fault has passed.
- A settled device with an item, and a limit or a boundary, gets its rounds back after an ask or a lost reply. That's tried on every row of up to 12 values with one pair.
- A hole, a boundary or a limit, whether it's refused or ignored, is tried within each `max_retry_wait`, and is forgotten once it has gone.
- A length limit that rises or drops is learned again, whether it's refused or ignored, if the longest request is still being made.
- Gaps are bridged only when that saves time. Once a device has been learned, a round is as quick as the best plan of someone who knew its holes and limits.
- The checks after a timeout are spread as described above.
- A gateway that never stops asking doesn't stop other values from being read, and asks lose no value that's refused only when it's asked for apart.
- A device that has been learned, and is restored between rounds, makes the same requests in each second as one that went on running.
- Restarts with the same tables lose no value that's only served with others, if there's time for a search between them.

The timing of other retries is tested on examples. So is that a real hole costs just one fallback in each wait. Most of the figures under Limits were measured once, and no test keeps them true.

## Working on the library

`stet prove --thorough` proves the claims, and `stet test --thorough --scripts` runs the tests, including those in C and the code on this page. AGENTS.md lists the files, and NOTES.md has the rules that the library must keep.
