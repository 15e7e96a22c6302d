# poller

A library for C gateways that read hundreds of values from equipment with unreliable documentation. It groups the values that are due into few block reads, reads across gaps when that saves time, and investigates refusals to learn each device's holes and length limit. Your gateway keeps the wire protocol and the clock.

## Build it and run the demo

    stet release poller.stet --lib c -o out
    cc -O2 -iquote out hosts/c/gateway.c out/poller_rt.c out/libpoller.a -pthread -o out/gateway
    out/gateway

The demo, hosts/c/gateway.c, polls a simulated meter that has two holes, a length limit and an address that it never answers. It prints the readings and the map. out/poller.h documents every type and call.

## Use it

```c
#include <stdio.h>
#include "poller.h"

// Your wire protocol. It's asked for words.size addresses, starting at `address`.
static poller_Outcome read_block(void *link, uint32_t address, poller_MutableU16Slice words) {
  (void)link;
  if (address <= 5 && 5 < address + words.size) return poller_Outcome_refused;
  for (size_t i = 0; i < words.size; i++) words.data[i] = 42;
  return poller_Outcome_ok;
}

int main(void) {
  // All times are in microseconds.
  poller_Settings settings = {.max_request_size = 125, .request_time = 25000, .address_time = 1000,
                              .min_retry_wait = 5000000, .max_retry_wait = 600000000};
  poller_Value values[] = {{.id = 1, .address = 0, .size = 2, .period = 1000000},
                           {.id = 2, .address = 9, .size = 1, .period = 1000000}};
  poller_Range unsafe[] = {{.first = 20, .last = 29}};
  poller_DeviceOrProblem made =
    poller_Device_new(&settings, (poller_ValueSlice){values, 2}, (poller_RangeSlice){unsafe, 1});
  if (made.kind != poller_DeviceOrProblem_ok) return 1;

  // Each call makes at most one request, and says when to call again. A real gateway passes its
  // monotonic clock, and sleeps or serves other devices until then.
  int64_t now = 0;
  while (now < 3000000) {
    poller_IntOrProblem next = poller_Device_poll(&made.ok, now, read_block, NULL);
    if (next.kind != poller_IntOrProblem_ok) return 1;
    now = next.ok;
  }

  poller_ReadingOrProblem found = poller_Device_reading(&made.ok, 2, now);
  if (found.kind == poller_ReadingOrProblem_ok && found.ok.age.is_some) {
    printf("%u, %lld us old\n", found.ok.words.data[0], (long long)found.ok.age.value);  // 42, 1000000 us old
  }
  poller_drop_Device(&made.ok);
}
```

| Your read function returns | When | What follows |
|-|-|-|
| `ok` | It filled in every word | Each value in the request is refreshed |
| `refused` | The device rejected the request, as with Modbus exceptions 2 and 3 | The request is halved until the good values are read, and probes then find the hole, boundary or length limit |
| `too_long` | The device said that it was too long | The same. The reason is only a hint |
| `timed_out`, `failed` | No answer, a bad checksum, a busy device or any other error | Single values are tried until one is answered. A request that keeps failing is then avoided, but is never put on the map |

- `poller_Device_reading` gives a value's latest words, their age and its status. A failed read leaves the old words, so check the age before you rely on them.
- `poller_Device_map` gives the addresses that were accepted, the requests that were refused and why, and the bounds on the length limit. Free it with `poller_drop_DeviceMap`.
- An address holds one 16-bit word. Values may have exactly the same addresses, and any other overlap is rejected at set-up.
- Make one `poller_Device` for each device. To share a line, poll each in turn, as hosts/c/checks.c does. Use a device from one thread at a time, and not from inside its read function.
- A poll's work grows with the device's values and holes. Six devices of 1,000 values, one with a hole in every gap, took about 0.1 ms of processor time for each request.
- Running out of memory aborts the process, unless you make the call inside `poller_TRY`.

## When a block of values goes bad

A dead device can't be told from one that ignores most of its values without asking for each. So a timeout is followed by checks, each of one value. The first two are far apart in the table, and if both go unanswered the device counts as offline: its values have the status `no_answer`, and it gets one check every `min_retry_wait`.

If a quarter of the values that may be requested, consecutive in address order, can be delivered, one of them is asked for within the first ten checks. That's about eight times `min_retry_wait`. A smaller good part is found in the end, but that can take two checks for each value in the table.

While bad values are being singled out, the values that haven't failed get at least every other request. A round of several requests can then take one timeout longer for each of them. Good values on either side of a bad block are found after a few halvings, but a small good part between two bad blocks may wait for most of the search.

## What's proved

These hold whatever the read function answers.

- No request has an address that was declared unsafe, takes part of a value, or is longer than `max_request_size`.
- A reading changes only to the value's own words from one successful request, and its age counts from the time of that poll. A successful request refreshes every value in it.
- A timeout or other failure adds nothing to the map, and confirms nothing there. Each refusal on the map is a request that the device refused, and each accepted address was in one that it served.
- Unless the device is offline, a poll makes a request whenever a value is due that's safe, fits the protocol and hasn't failed by itself. When a value falls due, and which request goes first, are only tested.
- No index or sum is out of range, apart from 64-bit counts of failed requests. One assumption is checked at run time: a device that has timed out has a value that may be read.

The proofs describe requests as they reach the three-line function that calls yours. That last step, and the C bindings, are only tested.

## What's only tested

These are tested on generated equipment that changes, loses replies and answers at random.

- Once a device has been learned, every value that it can deliver is read in each of its periods, however its neighbors fail, if the line has time for it.
- Until then, good values and the search take turns as described above, and the search finishes even on a line that's never idle.
- Gaps are bridged only when that saves time. Once a device has been learned, a round is as quick as the best plan of someone who knew its holes and limits.
- The checks after a timeout are spread as described above, and a device that's off is paced.
- What the map concludes from a refusal (forbidden, too long and so on), each value's status, and the timing of retries.
