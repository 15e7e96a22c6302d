# poller

A library for C gateways that read hundreds of values from equipment with unreliable documentation. It groups the values that are due into few block reads, reads across gaps when that saves time, and investigates refusals to learn each device's holes and length limit. Your gateway keeps the wire protocol and the clock.

## Build it and run the demo

    stet release poller.stet --lib c -o out
    cc -O2 -iquote out hosts/c/gateway.c out/poller_rt.c out/libpoller.a -pthread -o out/gateway
    out/gateway

The demo, hosts/c/gateway.c, polls a simulated meter that has two holes, a length limit and an address that it never answers. It prints the readings and the map, and then shows a restart and two asks. out/poller.h documents every type and call.

## Use it

```c
#include <stdio.h>
#include "poller.h"

// Your wire protocol. It's asked for words.size addresses, starting at `address`.
static poller_Outcome read_block(void *link, uint32_t address, poller_MutableU16Slice words) {
  (void)link;
  if (address <= 5 && 5 < address + words.size) return poller_Outcome_refused;
  for (size_t i = 0; i < words.size; i++) words.data[i] = 42;
  return poller_Outcome_ok;
}

int main(void) {
  // All times are in microseconds.
  poller_Settings settings = {.max_request_size = 125, .request_time = 25000, .address_time = 1000,
                              .min_retry_wait = 5000000, .max_retry_wait = 600000000};
  poller_Value values[] = {{.id = 1, .address = 0, .size = 2, .period = 1000000},
                           {.id = 2, .address = 9, .size = 1, .period = 1000000}};
  poller_Range unsafe[] = {{.first = 20, .last = 29}};
  poller_DeviceOrProblem made =
    poller_Device_new(&settings, (poller_ValueSlice){values, 2}, (poller_RangeSlice){unsafe, 1});
  if (made.kind != poller_DeviceOrProblem_ok) return 1;

  // Each call makes at most one request, and says when to call again. A real gateway passes its
  // monotonic clock, and sleeps or serves other devices until then.
  int64_t now = 0;
  while (now < 3000000) {
    poller_IntOrProblem next = poller_Device_poll(&made.ok, now, read_block, NULL);
    if (next.kind != poller_IntOrProblem_ok) return 1;
    now = next.ok;
  }

  poller_ReadingOrProblem found = poller_Device_reading(&made.ok, 2, now);
  if (found.kind == poller_ReadingOrProblem_ok && found.ok.age.is_some) {
    printf("%u, %lld us old\n", found.ok.words.data[0], (long long)found.ok.age.value);  // 42, 1000000 us old
  }
  poller_drop_Device(&made.ok);
}
```

| Your read function returns | When | What follows |
|-|-|-|
| `ok` | It filled in every word | Each value in the request is refreshed |
| `refused` | The device rejected the request, as with Modbus exceptions 2 and 3 | The request is halved until the good values are read, and probes then find the hole, boundary or length limit |
| `too_long` | The device said that it was too long | Just the same, since a device's reason can't be trusted |
| `timed_out`, `failed` | No answer, a bad checksum, a busy device or any other error | Single values are tried until one is answered. A request that keeps failing is then avoided, but is never put on the map |

- Return only those five outcomes. Any other number, such as -1, aborts the process.
- If the device needs a pause between requests, make it in your read function.
- On a noisy line, or with a busy device, have your read function repeat a request before it reports a failure. `failed` counts toward being offline as a timeout does, since a lost connection must be paced too. In simulations with a timeout of 50 ms, a line that lost three replies in ten was paused most of the time, and a value waited 45 minutes. At one in ten it was 24 s.
- `poller_Device_reading` gives a value's latest words, their age and its status. A failed read leaves the old words, so check the age before you rely on them.
- `poller_Device_map` gives the addresses that were accepted, the requests that were refused and why, and the bounds on the length limit. Free it with `poller_drop_DeviceMap`.
- An address holds one 16-bit word. Values may have exactly the same addresses, and any other overlap is rejected at set-up.
- Make one `poller_Device` for each device. To share a line, poll each in turn, as hosts/c/checks.c does. Use a device from one thread at a time, and not from inside its read function.
- A poll's work grows with the device's values and holes. Six devices of 1,000 values, one with a hole in every gap, took about 0.1 ms of processor time for each request.
- Running out of memory aborts the process, unless you make the call inside `poller_TRY`.

The times below are from simulations with a timeout of 200 ms, and retry waits of 5 s and 600 s.

## Asking for a value now

After you write a setpoint, or a sensor is repaired, ask for the value by its id. Then poll, without waiting for the time that you were told. The new reading has come once its age is no more than the time since you asked.

```c
// Asking makes no request, and changes no reading or status. It fails only with unknown_id.
int64_t asked_at = clock_now();
if (poller_Device_ask(&device, id).kind != poller_NothingOrProblem_ok) return 1;

// Poll at once, and go on as usual. After each poll:
int64_t now = clock_now();
poller_ReadingOrProblem found = poller_Device_reading(&device, id, now);
bool has_come = found.kind == poller_ReadingOrProblem_ok && found.ok.age.is_some &&
                found.ok.age.value <= now - asked_at;
```

Don't go by the status, since the old reading is `ok` too. If your clock may not have ticked since the last poll, count it a microsecond on, both for `asked_at` and for the next poll, or that poll's reading would pass for the new one. A value that's `refused` or `no_answer` may never come, so give up after a while, as `read_back` in the demo does.

- The next poll requests the value, ahead of other due values and any search. It's grouped with due values as usual, and once read is next due at the next multiple of its period.
- A value that has failed by itself is requested by itself, and that counts as its retry.
- The oldest ask goes first. Asking again while one stands adds nothing, and values with the same addresses count as one.
- An ask stands until a request that holds its value has been made, whatever the answer. If that fails, the value stays due until it's read or fails by itself, so you needn't ask again.
- A check that goes unanswered doesn't meet an ask, so one that you make while the device is offline waits until it's back.
- Asks aren't saved.

There are three exceptions:

- An ask for a value that's `unsafe` or `oversized` does nothing.
- After a timeout, asks wait until a check is answered. That's one or two requests, unless the device is offline, and then it's still checked only once every `min_retry_wait`.
- If you ask without a break for the device's shortest period, or `min_retry_wait` if that's less, your further asks get only every other request while anything is due. That ends when a poll finds no ask standing and the device answering. Asks that were made before then all go first, so a hundred for ignored values hold the rest up for a hundred timeouts.

## Saving and restoring

To keep what has been learned through a restart or a change of tables, save the device between polls, and set it up again from those bytes. A meter of 100 values that ignores its gaps is then read in 3 s, where a new device takes 34 s.

```c
// Saving makes no request, and changes nothing.
poller_U8ListOrProblem saved = poller_Device_save(&device, now);
if (saved.kind == poller_U8ListOrProblem_ok) {
  write_file(saved.ok.data, saved.ok.size);
  poller_drop_U8List(&saved.ok);
}

// At the next start. The clock may have started again, and the bytes needn't outlive the call.
poller_DeviceOrProblem made =
  poller_Device_restore(&settings, values, unsafe, (poller_Bytes){data, size}, now);
if (made.kind == poller_DeviceOrProblem_failed && made.failed.kind == poller_Problem_bad_bytes) {
  made = poller_Device_new(&settings, values, unsafe);
}
```

- The bytes hold the accepted addresses, the longest accepted request, each failure whose search is over, the request that last delivered each value, and the times of retries. They carry a version and a checksum, and don't depend on the processor.
- Readings, asks, unfinished searches and being offline aren't saved. A value whose own failure is kept is `refused` or `no_answer` until a retry reads it. The rest start as on a new device.
- Each retry comes after what was left of its wait, or after the new `max_retry_wait` if that's sooner. Time between saving and restoring doesn't count. Of those that were overdue, one goes before the first round.
- Bytes that are empty, cut short, lengthened, damaged or of an unknown version give `bad_bytes`. Bad settings, tables and times are reported first.
- A device of 1,000 values took 28 to 66 KB, under 1 ms to save and under 3 ms to restore. One of 8,000 that were all refused took 0.13 s to restore.

The new settings and tables always win, and ids, periods and order don't matter. A saved request, whether it failed or delivered a value, is kept just if all of these hold:

- It has no unsafe address, and the protocol allows its length.
- It lies within the range from the first to the last value that may now be requested.
- The values that overlap it have the same addresses as before, with none added or gone.

Anything else is forgotten, and learned again if it matters. If a refused value's fallback (below) is forgotten, so is that refusal. The accepted addresses and `longest_accepted` are always kept.

There are two limits:

- Another device's bytes pass for a device that has changed. Its failures are avoided until their retries, which can take `max_retry_wait`, and its accepted addresses stay on the map.
- Restoring the same old bytes again starts the same waits again. So save before each restart, or a gateway that keeps restarting may never reach a retry.

## Length limits

The device is taken to have one length limit, unless it has already accepted a longer request elsewhere.

- `too_long` shows a limit only where `refused` would. That takes a failed request of at least three values or gaps, since one of two may be a boundary. So a device that serves just one value at a time may be mapped as boundaries, with no limit. Its values are all read, but each neighboring pair costs a retry every `max_retry_wait`.
- A limit that has been learned also holds for a part that's fitted later. After a limit of 4 was learned elsewhere, a part that takes 100 addresses is read four at a time, until you set the device up again without its saved bytes.
- A lower limit isn't believed until it's found inside the longest accepted request. If it drops while that request isn't due, has gone bad, or is no longer in your tables, each request that's too long is learned by itself. The values are read, but 200 of them cost some 700 refusals, and then 86 retries every `max_retry_wait`.

## Values that are only served together

Some devices hold several of the manual's values as one item, and refuse a request that splits it. One lost reply then leads to a search in which those values are refused and mapped as `forbidden`. So while a value stands refused by itself, the longer request that last delivered it is retried whole. That request is its *fallback*. It's first tried after `min_retry_wait`, and then keeps the waits of any other failure. If it's served, its values are back and their refusals leave the map. Real holes cost one more failure in each wait for each such request.

Values that were never delivered together, or that are ignored when they're asked for apart, have to be declared as one value. Any other item that you know of should be too, since the library doesn't learn where they lie, and rounds don't keep one whole:

- After one lost reply, in tables of up to 370 values, none went unread for more than 12 s. A request that cuts an item can pass for a boundary, though, and in one run of 1,500 the rounds took 110 s to settle.
- If ordinary rounds cut an item, because its values have different periods or a length limit falls inside it, only its fallback reads it. That's about every 6 s.
- An ask for a part of an item cuts it too. That value is then `refused` until its fallback reads it, after `min_retry_wait`.
- A device whose rounds have settled goes back to them after an ask or a lost reply. A limit or a boundary is set aside while a part of it is failing, and comes back once that's served, so it isn't searched for again. That doesn't hold during its first recheck, or across a restart, since what's set aside isn't saved.
- The first search for a limit or a boundary, or its recheck, can cut an item too, and then it may never settle. That costs about as much as a round that cuts the item.
- A fallback is only tried whole, so an item that's been refused stays unread while a real hole or a lower limit spoils that request.
- If a change of tables forgets the request that last delivered an item, its values count as never delivered. Until they're next read, one lost reply can lose them, as on a new device. So, rarely, can a refusal that was kept from a passing fault. Setting the device up without its bytes brings them back.

## When a block of values goes bad

A good value's wait during a search is bounded by the rules of turns and checks, and not in seconds.

A dead device can't be told from one that ignores most of its values without asking for each. So a timeout is followed by checks, each of one value. The first two are far apart in the table, and if both go unanswered the device counts as offline: its values have the status `no_answer`, and it gets one check every `min_retry_wait` until it answers, even if nothing is due.

If a quarter of the values that may be requested, consecutive in address order, can be delivered, one of them is asked for within the first ten checks. That's about eight times `min_retry_wait`. A smaller good part is found in the end, but that can take two checks for each value in the table. Five good values among 200 have waited half an hour.

While bad values are being singled out, the values that haven't failed get at least every other request, apart from those for asks. A round of several requests can then take one timeout longer for each of them. When a block first goes silent, each request that it used to take can cost two timeouts before the round goes on. With a length limit of 8 and a timeout of 200 ms, that has held good values up for 17 s. Good values on either side of a bad block are found after a few halvings, but a small good part between two bad blocks may wait for most of the search. That was 200 s for one value between two ignored blocks of 190.

Values that have failed can't shut each other out. Whenever one is requested ahead of an older one, the next such request goes to the oldest. So every good value goes on being read and the search ends, with any retry waits and any share of the line, though it can be slow. With every fifth value of 500 refused, and a request every 4 s, all the good ones had been read after 3 hours, and then waited up to 36 minutes.

It's slower if a block goes bad while a length limit is still being learned. A good value that was in many of those probes goes last, and in simulations with a timeout of 200 ms has waited 21 s. Rarely, the new hole is also taken for a very short limit, until its next retry.

## What's proved

These hold whichever of the five outcomes the read function returns, and whatever bytes a device was restored from. For a restored device, what the bytes say was served or refused counts as its own answer. A *sound* value is one that's safe, fits the protocol, and hasn't failed by itself since it was last read. One lost reply can be such a failure.

**Requests and readings**

- The tables and settings stay as they were set up. No request has an address that was declared unsafe, takes part of a value, is longer than `max_request_size`, or goes outside the range from the first to the last value that may be requested.
- A reading changes only to the value's own words from one successful request, and its age counts from the time of that poll. A successful request refreshes every value in it.
- A value is `unsafe` or `oversized` just when its addresses make it so. Any other is `waiting` until it's read, and then `ok`. When it fails by itself, or such a failure is restored, it's `refused` or `no_answer` until it's read again, though a check that goes unanswered isn't held against it. The only other cause of `no_answer` is a device that's offline.

**Timing and turns**

- A value is due at once, stays due until it's read, and is then due at the next multiple of its period, or when you ask for it. Values with the same addresses go by the shortest of their periods.
- Unless the device is offline, a poll makes a request whenever a sound value is due, and never tells you to sleep past the time when one will be.
- Each request is a check after a timeout, a request for the oldest ask, or a *turn*. A turn holds a value that's due, or is a probe inside a request that failed, or is a fallback.
- While a sound value is due that hasn't been in a failed request since it was read, at least every other turn holds the one of those that has been due the longest. While any sound value is due, no two turns running go by without a due value. These count turns: the seconds are only tested.
- The request after a timeout is for one value. After three timeouts running, a poll makes a request just if `min_retry_wait` has passed since the last one began, whether or not anything is due, and otherwise tells you to wait until then. Any answer ends this.

**Asks**

- Asking fails just if the id is unknown. It changes no reading, status, retry or map. If the value may be requested, it becomes due and joins the end of the queue, unless an ask for the same addresses is there.
- An ask keeps its place until a later request holds its value, and then it's gone, unless that was a check that went unanswered. A new or restored device has none.
- While an ask stands, every poll makes a request, except in the pause of a device that's offline.
- Only checks, and at most one turn, go ahead of the oldest ask. No turn does if the last poll before you asked found no ask standing and the device answering.

It's only tested that a gateway which keeps asking can't shut out other values and retries, and when its asks begin to get just every other request. So is how an asked value is grouped, and that one which has failed by itself is requested by itself.

**Retries**

- You're never told to sleep past the retry of any failure or fallback, except to pace a device that's offline. A failure gives way to a part of it that fails, and a refusal that includes an unanswered request may wait for that one's retry instead.
- A retry is put off only when that very request fails, and then by between `min_retry_wait` and `max_retry_wait`. A new fallback's first wait is in that range too. That a retry gets its turn on a busy line, and that it's not made early, are only tested.
- A value has a fallback just while it stands refused by itself, if the request that last delivered it was longer, and it's that request. A fallback that fails changes nothing on the map, and starts no search.

**The map**

- A timeout or other failure adds nothing to the map, and confirms nothing there.
- The accepted list has just the addresses that the device has served, and hasn't since refused alone or as a value. It's in order and merged.
- Each refusal is a request that the device refused, and hasn't served since. They're in order, and any finding but `investigating` was refused at least twice.
- `forbidden` is one address, and `unreadable_value` is one value of several. The device has at some time served both parts of a `not_together` or a `too_long`.
- `longest_accepted` starts at 0, or as it was saved, and rises to the size of any longer request that's served. It changes otherwise only at a refusal, when the map has a limit that explains a refusal inside that longest request. It then starts again from 0 or the size of a request that was served.
- `shortest_too_long` is above `longest_accepted`, and is the size of the shortest `too_long`.

**Saving and restoring**

- Saving fails just if the time is bad, and its bytes are never `bad_bytes`.
- What's saved has the accepted addresses, the longest accepted request, just the failures whose search is over and that haven't given way to a part, and the request that last delivered each value. It says how long each failure and fallback has been failing, and what's left of its wait.
- A restored device has the new tables and settings, and no reading. It isn't offline, and every value is due.
- Its accepted addresses and `longest_accepted` are those that were saved. Each of its refusals was a finding on the saved map, and none is `investigating`.
- It has just the failures and delivering requests that the rule for changed tables keeps.
- Each of its failures and fallbacks has been failing for as long as it had, and has what was left of its wait, up to the new `max_retry_wait`.

That each refusal keeps the same finding, and so a length limit, is only tested. So is that retries get their turns however often you restart, that damaged bytes are rejected, and which problem comes first.

**Crashes**

- No index or sum is out of range, apart from counts of failed requests, which go up to 2^56. Saved counts have 32 bits, so no bytes bring that close. A device that has timed out always has a value to check. That Stet's own decoder never crashes on bad bytes is only tested here.

The proofs describe requests as they reach the three-line function that calls yours. That last step, and the C bindings, are only tested. So are finding a value by its id, for a reading or an ask, and which tables and settings are accepted at set-up.

## What's only tested

These are tested on generated equipment that changes, loses replies, answers at random and calls its holes too long.

- Once a device has been learned, every value that it can deliver is read in each of its periods, however its neighbors fail, if the line has time for it.
- Until then, how long good values wait. That's timed beside one bad block, and beside two that are each ignored or refused, in tables of up to 100 values with gaps, values of several addresses and a length limit.
- A good value that loses up to three replies is retried within a few turns of its time, while a block elsewhere is searched. Beside many bad values that are each asked for alone, that's tested for one loss.
- Among scattered bad values, every good one keeps being read and the search ends, with retry waits from a microsecond up, and on a line that's shared or never idle.
- Once the search has ended, nothing is left as `investigating`. Each finding then matches the equipment as it is now, even if it has changed, and a `too_long` really is above its limit.
- A refusal that's called `too_long` leads to the same requests and the same map as any other.
- A fault that passes leaves a round as quick as it was, even if one part of the device takes only short requests.
- A value that has been delivered, and is refused only when it's asked for apart, is read again once a fault has passed.
- A settled device with an item, and a limit or a boundary, gets its rounds back after an ask or a lost reply. That's tried on every row of up to 12 values with one pair.
- A hole, a boundary or a limit, whether it's refused or ignored, is tried within each `max_retry_wait`, and is forgotten once it has gone.
- A length limit that rises or drops is learned again, whether it's refused or ignored, if the longest request is still being made.
- Gaps are bridged only when that saves time. Once a device has been learned, a round is as quick as the best plan of someone who knew its holes and limits.
- The checks after a timeout are spread as described above.
- A gateway that never stops asking doesn't stop other values from being read, and asks lose no value that's refused only when it's asked for apart.
- A device that has been learned, and is restored between rounds, makes the same requests in each second as one that went on running.
- Restarts with the same tables lose no value that's only served with others, if there's time for a search between them.

The timing of other retries is tested on examples. So is that a real hole costs just one fallback in each wait.
