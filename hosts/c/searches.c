// Searches of scattered bad values, which run for too long to be tested without optimization.
#include "expect.h"
#include "poller.h"

#define SECOND INT64_C(1000000)
#define HOUR (3600 * SECOND)

// The device has a value at each address. From 100 s, it refuses every fifth address.
enum { COUNT = 500, BAD_EVERY = 5, MAX_SIZE = 125, REQUEST_TIME = 25000, ADDRESS_TIME = 2000 };
static const int64_t fault_at = 100 * SECOND;

typedef struct {
  int64_t period, max_retry_wait;
  int64_t time_for_others;  // How long other devices have the line after each poll.
  int64_t read_by, mapped_by, longest_wait, end;
} Case;

typedef struct {
  poller_Device device;
  int64_t now, time_for_others;
  int64_t read_at[COUNT];
  int64_t longest_wait;  // No good value may go unread for longer.
} Line;

static poller_Outcome read_block(void *context, uint32_t address, poller_MutableU16Slice words) {
  Line *line = context;
  uint32_t end = address + (uint32_t)words.size;
  bool has_bad_address = (end - 1) / BAD_EVERY * BAD_EVERY >= address;
  if (line->now >= fault_at && has_bad_address) {
    line->now += REQUEST_TIME;
    return poller_Outcome_refused;
  }

  for (uint32_t at = address; at < end; at++) {
    EXPECT(line->now - line->read_at[at] <= line->longest_wait);
    line->read_at[at] = line->now;
  }

  line->now += REQUEST_TIME + ADDRESS_TIME * (int64_t)words.size;
  return poller_Outcome_ok;
}

static void poll_until(Line *line, int64_t end) {
  while (line->now < end) {
    poller_IntOrProblem next = poller_Device_poll(&line->device, line->now, read_block, line);
    EXPECT(next.kind == poller_IntOrProblem_ok);
    line->now += line->time_for_others;
    if (next.ok > line->now) line->now = next.ok;
  }
}

static void expect_good_values_read_since(const Line *line, int64_t since) {
  for (int at = 0; at < COUNT; at++) EXPECT(at % BAD_EVERY == 0 || line->read_at[at] >= since);
}

static void expect_finished_map(const Line *line) {
  poller_DeviceMap map = poller_Device_map(&line->device);
  EXPECT(map.refused.size == COUNT / BAD_EVERY);
  for (size_t i = 0; i < map.refused.size; i++) {
    poller_Refusal refusal = map.refused.data[i];
    EXPECT(refusal.finding == poller_Finding_forbidden && refusal.range.first == i * BAD_EVERY);
  }
  poller_drop_DeviceMap(&map);
}

static void expect_search(Case given) {
  poller_Settings settings = {MAX_SIZE, REQUEST_TIME, ADDRESS_TIME, 5 * SECOND, given.max_retry_wait};
  poller_Value values[COUNT];
  for (uint32_t at = 0; at < COUNT; at++) values[at] = (poller_Value){at, at, 1, given.period};
  poller_DeviceOrProblem made =
    poller_Device_new(&settings, (poller_ValueSlice){values, COUNT}, (poller_RangeSlice){NULL, 0});
  EXPECT(made.kind == poller_DeviceOrProblem_ok);

  Line line = {.device = made.ok, .time_for_others = given.time_for_others, .longest_wait = INT64_MAX};
  poll_until(&line, given.read_by);
  expect_good_values_read_since(&line, fault_at);
  poll_until(&line, given.mapped_by);
  expect_finished_map(&line);

  line.longest_wait = given.longest_wait;
  poll_until(&line, given.end);
  expect_good_values_read_since(&line, given.end - given.longest_wait);
  expect_finished_map(&line);
  poller_drop_Device(&line.device);
}

int main(void) {
  // The retries and fallbacks would take half of the line.
  expect_search((Case){.period = 2 * SECOND, .max_retry_wait = 5 * SECOND, .read_by = 400 * SECOND,
                       .mapped_by = 700 * SECOND, .longest_wait = 30 * SECOND, .end = HOUR});

  // Fifteen sound devices with the same table are always behind, so each makes a full request.
  expect_search((Case){.period = 10 * SECOND, .max_retry_wait = 600 * SECOND,
                       .time_for_others = 15 * (REQUEST_TIME + MAX_SIZE * ADDRESS_TIME),
                       .read_by = 8 * HOUR, .mapped_by = 12 * HOUR, .longest_wait = HOUR, .end = 24 * HOUR});
}
