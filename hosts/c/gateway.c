// A small gateway. It polls a simulated power meter for a simulated minute, and prints what it has.
// It then restarts, keeps what it has learned, and asks for a value between its periods.
// A real one would replace `read_meter` with its wire protocol, and `now` with a monotonic clock.
#include <inttypes.h>
#include <stdio.h>
#include "poller.h"

#define COUNT(array) (sizeof(array) / sizeof *(array))
#define SECOND INT64_C(1000000)
#define TIMEOUT (SECOND / 4)

static const poller_Settings settings = {
  .max_request_size = 125,
  .request_time = 25000,
  .address_time = 1000,
  .min_retry_wait = 5 * SECOND,
  .max_retry_wait = 600 * SECOND,
};

static const poller_Value values[] = {
  {.id = 1, .address = 0, .size = 2, .period = SECOND},
  {.id = 2, .address = 2, .size = 2, .period = SECOND},
  {.id = 3, .address = 10, .size = 1, .period = SECOND},
  {.id = 4, .address = 20, .size = 1, .period = SECOND},
  {.id = 5, .address = 21, .size = 1, .period = SECOND},
  {.id = 6, .address = 22, .size = 2, .period = SECOND},
  {.id = 7, .address = 32, .size = 1, .period = SECOND},
  {.id = 8, .address = 100, .size = 4, .period = 10 * SECOND},
  {.id = 9, .address = 115, .size = 4, .period = 10 * SECOND},
  {.id = 10, .address = 130, .size = 4, .period = 10 * SECOND},
  {.id = 11, .address = 145, .size = 4, .period = 10 * SECOND},
  {.id = 12, .address = 200, .size = 1, .period = 10 * SECOND},
};

// Reading this address would clear the meter's alarms.
static const poller_Range unsafe[] = {{.first = 30, .last = 30}};

static const poller_ValueSlice value_table = {values, COUNT(values)};
static const poller_RangeSlice unsafe_table = {unsafe, COUNT(unsafe)};

static int64_t now;

typedef struct {
  int requests, failures;
} Meter;

static poller_Outcome read_meter(void *context, uint32_t address, poller_MutableU16Slice words) {
  Meter *meter = context;
  meter->requests++;
  now += settings.request_time + (int64_t)words.size * settings.address_time;

  // What the meter's manual leaves out. It ignores a request for one address, and gives the same
  // error for two others as for a long request.
  uint64_t end = address + words.size;
  if (address <= 200 && 200 < end) {
    meter->failures++;
    now += TIMEOUT;
    return poller_Outcome_timed_out;
  }
  if (words.size > 40 || (address <= 15 && 15 < end) || (address <= 21 && 21 < end)) {
    meter->failures++;
    return poller_Outcome_refused;
  }

  for (size_t i = 0; i < words.size; i++) words.data[i] = (uint16_t)(1000 + address + i);
  return poller_Outcome_ok;
}

static int report(const poller_Problem *problem) {
  poller_Text text = poller_describe(problem);
  fprintf(stderr, "gateway: %.*s\n", (int)text.size, text.data);
  poller_drop_Text(&text);
  return 1;
}

static int poll_until(poller_Device *device, Meter *meter, int64_t end) {
  while (now < end) {
    poller_IntOrProblem next = poller_Device_poll(device, now, read_meter, meter);
    if (next.kind == poller_IntOrProblem_failed) return report(&next.failed);
    if (next.ok > now) now = next.ok < end ? next.ok : end;  // A real gateway would sleep.
  }
  return 0;
}

static int print_readings(const poller_Device *device) {
  static const char *const statuses[] = {
    [poller_Status_waiting] = "waiting",
    [poller_Status_ok] = "ok",
    [poller_Status_refused] = "refused",
    [poller_Status_no_answer] = "no answer",
    [poller_Status_unsafe] = "unsafe",
    [poller_Status_oversized] = "oversized",
  };

  for (size_t i = 0; i < COUNT(values); i++) {
    poller_ReadingOrProblem found = poller_Device_reading(device, values[i].id, now);
    if (found.kind == poller_ReadingOrProblem_failed) return report(&found.failed);

    poller_Reading reading = found.ok;
    printf("value %" PRIu32 ": %s", values[i].id, statuses[reading.status]);
    if (reading.age.is_some) printf(", %" PRId64 " ms old:", reading.age.value / 1000);
    for (size_t word = 0; word < reading.words.size; word++) printf(" %u", reading.words.data[word]);
    printf("\n");
  }
  return 0;
}

static void print_map(const poller_Device *device) {
  static const char *const findings[] = {
    [poller_Finding_investigating] = "still being investigated",
    [poller_Finding_forbidden] = "forbidden",
    [poller_Finding_unreadable_value] = "an unreadable value",
    [poller_Finding_not_together] = "not in one request",
    [poller_Finding_too_long] = "too long",
  };

  poller_DeviceMap map = poller_Device_map(device);
  for (size_t i = 0; i < map.accepted.size; i++) {
    printf("accepts %" PRIu32 "-%" PRIu32 "\n", map.accepted.data[i].first, map.accepted.data[i].last);
  }
  for (size_t i = 0; i < map.refused.size; i++) {
    poller_Refusal refusal = map.refused.data[i];
    printf("refuses %" PRIu32 "-%" PRIu32 ": %s\n", refusal.range.first, refusal.range.last,
           findings[refusal.finding]);
  }
  printf("longest request accepted: %" PRId64 "\n", map.longest_accepted);
  if (map.shortest_too_long.is_some) printf("too long from: %" PRId64 "\n", map.shortest_too_long.value);
  poller_drop_DeviceMap(&map);
}

// A real gateway would write the bytes to a file, and read them back when it next starts.
static int restart(poller_Device *device) {
  poller_U8ListOrProblem saved = poller_Device_save(device, now);
  if (saved.kind == poller_U8ListOrProblem_failed) return report(&saved.failed);

  now = 0;
  poller_Bytes stored = {saved.ok.data, saved.ok.size};
  poller_DeviceOrProblem made = poller_Device_restore(&settings, value_table, unsafe_table, stored, now);
  poller_drop_U8List(&saved.ok);
  if (made.kind == poller_DeviceOrProblem_failed && made.failed.kind == poller_Problem_bad_bytes) {
    made = poller_Device_new(&settings, value_table, unsafe_table);
  }
  if (made.kind == poller_DeviceOrProblem_failed) return report(&made.failed);

  poller_drop_Device(device);
  *device = made.ok;
  printf("\nafter a restart, before any request:\n");
  print_map(device);
  return print_readings(device);
}

// A real gateway would do this after writing a setpoint.
static int read_back(poller_Device *device, Meter *meter, uint32_t id) {
  poller_NothingOrProblem asked = poller_Device_ask(device, id);
  if (asked.kind == poller_NothingOrProblem_failed) return report(&asked.failed);

  int64_t asked_at = now;
  while (now < asked_at + SECOND) {
    if (poll_until(device, meter, now + 1000) != 0) return 1;

    poller_ReadingOrProblem found = poller_Device_reading(device, id, now);
    if (found.kind == poller_ReadingOrProblem_failed) return report(&found.failed);
    if (found.ok.age.is_some && found.ok.age.value <= now - asked_at) {
      printf("value %" PRIu32 " came %" PRId64 " ms after it was asked for\n", id, (now - asked_at) / 1000);
      return 0;
    }
  }
  printf("value %" PRIu32 " didn't come within a second of being asked for\n", id);
  return 0;
}

int main(void) {
  poller_DeviceOrProblem made = poller_Device_new(&settings, value_table, unsafe_table);
  if (made.kind == poller_DeviceOrProblem_failed) return report(&made.failed);

  Meter meter = {0};
  int status = poll_until(&made.ok, &meter, 60 * SECOND);
  printf("%d requests in a minute\n", meter.requests);
  if (status == 0) status = print_readings(&made.ok);
  print_map(&made.ok);

  int first_failures = meter.failures;
  if (status == 0) status = restart(&made.ok);
  if (status == 0) status = poll_until(&made.ok, &meter, 60 * SECOND);
  printf("%d requests failed in the first minute, and %d in the minute after the restart\n", first_failures,
         meter.failures - first_failures);

  if (status == 0) status = poll_until(&made.ok, &meter, 65 * SECOND);
  if (status == 0) status = read_back(&made.ok, &meter, 8);
  if (status == 0) status = read_back(&made.ok, &meter, 5);

  poller_drop_Device(&made.ok);
  return status;
}
