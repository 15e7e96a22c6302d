// Tests the built library from C. An argument sets how many values each device has in the big test.
#include <inttypes.h>
#include <stdio.h>
#include <stdlib.h>
#include "expect.h"
#include "poller.h"

#define SECOND INT64_C(1000000)

static const poller_Settings settings = {
  .max_request_size = 125,
  .request_time = 200,
  .address_time = 10,
  .min_retry_wait = 5 * SECOND,
  .max_retry_wait = 600 * SECOND,
};

static const poller_RangeSlice nothing_unsafe = {NULL, 0};

static poller_Outcome accept_all(void *context, uint32_t address, poller_MutableU16Slice words) {
  (void)context;
  for (size_t i = 0; i < words.size; i++) words.data[i] = (uint16_t)(address + i);
  return poller_Outcome_ok;
}

static void restart(poller_Device *device, const poller_Settings *with, poller_ValueSlice values,
                    poller_RangeSlice unsafe, int64_t saved_at, int64_t restored_at) {
  poller_U8ListOrProblem saved = poller_Device_save(device, saved_at);
  EXPECT(saved.kind == poller_U8ListOrProblem_ok);
  poller_drop_Device(device);

  poller_DeviceOrProblem made =
    poller_Device_restore(with, values, unsafe, (poller_Bytes){saved.ok.data, saved.ok.size}, restored_at);
  EXPECT(made.kind == poller_DeviceOrProblem_ok);
  poller_drop_U8List(&saved.ok);
  *device = made.ok;
}

static void mistakes_are_returned(void) {
  poller_Value values[] = {
    {.id = 1, .address = 0, .size = 2, .period = SECOND},
    {.id = 2, .address = 1, .size = 2, .period = SECOND},
  };
  poller_ValueSlice both = {values, 2}, first = {values, 1};

  poller_DeviceOrProblem made = poller_Device_new(&(poller_Settings){0}, first, nothing_unsafe);
  EXPECT(made.kind == poller_DeviceOrProblem_failed && made.failed.kind == poller_Problem_bad_settings);

  made = poller_Device_new(&settings, both, nothing_unsafe);
  EXPECT(made.kind == poller_DeviceOrProblem_failed && made.failed.kind == poller_Problem_overlap);
  EXPECT(made.failed.overlap.one == 1 && made.failed.overlap.other == 2);

  made = poller_Device_restore(&settings, first, nothing_unsafe, (poller_Bytes){NULL, 0}, 0);
  EXPECT(made.kind == poller_DeviceOrProblem_failed && made.failed.kind == poller_Problem_bad_bytes);

  made = poller_Device_new(&settings, first, nothing_unsafe);
  EXPECT(made.kind == poller_DeviceOrProblem_ok);
  poller_IntOrProblem next = poller_Device_poll(&made.ok, INT64_MIN, accept_all, NULL);
  EXPECT(next.kind == poller_IntOrProblem_failed && next.failed.kind == poller_Problem_bad_time);
  poller_ReadingOrProblem found = poller_Device_reading(&made.ok, 9, 0);
  EXPECT(found.kind == poller_ReadingOrProblem_failed && found.failed.kind == poller_Problem_unknown_id);
  poller_NothingOrProblem asked = poller_Device_ask(&made.ok, 9);
  EXPECT(asked.kind == poller_NothingOrProblem_failed && asked.failed.kind == poller_Problem_unknown_id);
  poller_drop_Device(&made.ok);
}

static void the_largest_numbers_work(void) {
  poller_Settings largest = {UINT16_MAX, poller_max_cost, poller_max_cost, poller_max_time, poller_max_time};
  poller_Value value = {UINT32_MAX, UINT32_MAX - (UINT16_MAX - 1), UINT16_MAX, poller_max_time};
  poller_DeviceOrProblem made = poller_Device_new(&largest, (poller_ValueSlice){&value, 1}, nothing_unsafe);
  EXPECT(made.kind == poller_DeviceOrProblem_ok);

  EXPECT(poller_Device_poll(&made.ok, poller_max_time, accept_all, NULL).ok == poller_max_time);
  EXPECT(poller_Device_poll(&made.ok, poller_max_time, accept_all, NULL).ok == 2 * poller_max_time);
  EXPECT(poller_Device_ask(&made.ok, UINT32_MAX).kind == poller_NothingOrProblem_ok);
  EXPECT(poller_Device_poll(&made.ok, poller_max_time, accept_all, NULL).ok == poller_max_time);
  poller_Reading reading = poller_Device_reading(&made.ok, UINT32_MAX, poller_max_time).ok;
  EXPECT(reading.words.size == UINT16_MAX && reading.words.data[UINT16_MAX - 1] == UINT16_MAX);

  restart(&made.ok, &largest, (poller_ValueSlice){&value, 1}, nothing_unsafe, poller_max_time, poller_max_time);
  poller_DeviceMap map = poller_Device_map(&made.ok);
  EXPECT(map.accepted.size == 1 && map.accepted.data[0].last == UINT32_MAX);
  poller_drop_DeviceMap(&map);
  poller_drop_Device(&made.ok);
}

// Value n has the addresses 3n and 3n + 1, and a gap follows it. Every fiftieth gap is unsafe.
enum { STRIDE = 3, UNSAFE_EVERY = 50 * STRIDE, TIMEOUT = 20000 };

typedef struct {
  const char *name;
  size_t max_size;
  uint32_t hole_every, silent_every;  // Zero means never.
  bool is_off;
  poller_Device device;
  int64_t requests, failures;
} Equipment;

static int64_t now;

static bool is_last_of(uint32_t address, uint32_t every) { return every && address % every == every - 1; }

static poller_Outcome answer(const Equipment *equipment, uint32_t address, size_t size) {
  poller_Outcome outcome = size > equipment->max_size ? poller_Outcome_refused : poller_Outcome_ok;
  for (uint32_t at = address; at < address + size; at++) {
    if (equipment->is_off || is_last_of(at, equipment->silent_every)) return poller_Outcome_timed_out;
    if (is_last_of(at, equipment->hole_every)) outcome = poller_Outcome_refused;
  }
  return outcome;
}

static poller_Outcome read_equipment(void *context, uint32_t address, poller_MutableU16Slice words) {
  Equipment *equipment = context;
  EXPECT(address % STRIDE != 1 && (address + words.size) % STRIDE != 1);
  for (uint32_t at = address; at < address + words.size; at++) EXPECT(!is_last_of(at, UNSAFE_EVERY));

  poller_Outcome outcome = answer(equipment, address, words.size);
  equipment->requests++;
  equipment->failures += outcome != poller_Outcome_ok;
  now += settings.request_time + (int64_t)words.size * settings.address_time;
  if (outcome == poller_Outcome_timed_out) now += TIMEOUT;
  return outcome == poller_Outcome_ok ? accept_all(NULL, address, words) : outcome;
}

// Each device gets one request in turn.
static void share_line(Equipment *line, size_t count, int64_t end) {
  while (now < end) {
    int64_t wake_at = end;
    for (size_t i = 0; i < count; i++) {
      poller_IntOrProblem next = poller_Device_poll(&line[i].device, now, read_equipment, &line[i]);
      EXPECT(next.kind == poller_IntOrProblem_ok);
      if (next.ok < wake_at) wake_at = next.ok;
    }
    if (wake_at > now) now = wake_at;
  }
}

static void expect_readings(const Equipment *equipment, uint32_t count, int64_t period) {
  for (uint32_t id = 0; id < count; id++) {
    poller_Reading reading = poller_Device_reading(&equipment->device, id, now).ok;
    poller_Outcome alone = answer(equipment, id * STRIDE, 2);
    if (alone == poller_Outcome_ok) {
      EXPECT(reading.status == poller_Status_ok && reading.age.value <= period);
      EXPECT(reading.words.size == 2 && reading.words.data[1] == (uint16_t)(id * STRIDE + 1));
    } else {
      EXPECT(reading.status == (alone == poller_Outcome_refused ? poller_Status_refused : poller_Status_no_answer));
      EXPECT(!reading.age.is_some);
    }
  }
}

static void expect_map(const Equipment *equipment) {
  poller_DeviceMap map = poller_Device_map(&equipment->device);
  for (size_t i = 0; i < map.refused.size; i++) {
    poller_Range range = map.refused.data[i].range;
    EXPECT(answer(equipment, range.first, range.last - range.first + 1) == poller_Outcome_refused);
  }
  EXPECT(map.shortest_too_long.is_some == (equipment->max_size < settings.max_request_size));
  poller_drop_DeviceMap(&map);
}

typedef struct {
  poller_ValueSlice values;
  poller_RangeSlice unsafe;
} Tables;

static Tables tables_for(uint32_t count, int64_t period) {
  size_t ranges = count * STRIDE / UNSAFE_EVERY;
  poller_Value *values = malloc(count * sizeof *values);
  poller_Range *unsafe = malloc(ranges * sizeof *unsafe);
  EXPECT(values && unsafe);
  for (uint32_t id = 0; id < count; id++) values[id] = (poller_Value){id, id * STRIDE, 2, period};
  for (uint32_t i = 0; i < ranges; i++) unsafe[i].first = unsafe[i].last = (i + 1) * UNSAFE_EVERY - 1;
  return (Tables){{values, count}, {unsafe, ranges}};
}

static void free_tables(Tables tables) {
  free((void *)tables.values.data);
  free((void *)tables.unsafe.data);
}

static void devices_share_a_line(uint32_t count) {
  Equipment line[] = {
    {.name = "sound", .max_size = 125},
    {.name = "short requests", .max_size = 24},
    {.name = "scattered holes", .max_size = 125, .hole_every = 97},
    {.name = "a hole in every gap", .max_size = 125, .hole_every = STRIDE},
    {.name = "silent addresses", .max_size = 125, .silent_every = 211},
    {.name = "switched off", .max_size = 125, .is_off = true},
  };
  size_t devices = sizeof line / sizeof *line;
  int64_t period = (1 + count / 1000) * SECOND;

  Tables tables = tables_for(count, period);
  for (size_t i = 0; i < devices; i++) {
    poller_DeviceOrProblem made = poller_Device_new(&settings, tables.values, tables.unsafe);
    EXPECT(made.kind == poller_DeviceOrProblem_ok);
    line[i].device = made.ok;
  }
  free_tables(tables);

  share_line(line, devices, 30 * period);
  for (size_t i = 0; i < devices; i++) {
    printf("%s: %" PRId64 " of %" PRId64 " requests failed in 30 rounds\n", line[i].name, line[i].failures,
           line[i].requests);
    expect_readings(&line[i], count, period);
    expect_map(&line[i]);
    poller_drop_Device(&line[i].device);
  }
}

static size_t count_holes(const poller_Device *device) {
  poller_DeviceMap map = poller_Device_map(device);
  size_t holes = 0;
  for (size_t i = 0; i < map.refused.size; i++) holes += map.refused.data[i].finding == poller_Finding_forbidden;
  poller_drop_DeviceMap(&map);
  return holes;
}

static void every_hole_outlasts_a_restart(uint32_t count) {
  Equipment meter = {.max_size = 125, .hole_every = STRIDE};
  int64_t period = (1 + count / 1000) * SECOND;
  Tables tables = tables_for(count, period);
  poller_DeviceOrProblem made = poller_Device_new(&settings, tables.values, tables.unsafe);
  EXPECT(made.kind == poller_DeviceOrProblem_ok);
  meter.device = made.ok;

  now = 0;
  share_line(&meter, 1, 10 * period);
  size_t safe_gaps = count - 1 - (count - 1) * STRIDE / UNSAFE_EVERY;
  EXPECT(count_holes(&meter.device) == safe_gaps);

  restart(&meter.device, &settings, tables.values, tables.unsafe, now, 0);
  EXPECT(count_holes(&meter.device) == safe_gaps);
  free_tables(tables);

  now = 0;
  share_line(&meter, 1, period / 2);
  expect_readings(&meter, count, period);
  expect_map(&meter);
  poller_drop_Device(&meter.device);
}

static void every_value_can_be_asked_for_at_once(uint32_t count) {
  Equipment meter = {.max_size = 125};
  Tables tables = tables_for(count, 3600 * SECOND);
  poller_DeviceOrProblem made = poller_Device_new(&settings, tables.values, tables.unsafe);
  EXPECT(made.kind == poller_DeviceOrProblem_ok);
  meter.device = made.ok;
  free_tables(tables);

  now = 0;
  share_line(&meter, 1, 60 * SECOND);
  int64_t round = meter.requests;
  for (uint32_t id = count; id-- > 0;) {
    EXPECT(poller_Device_ask(&meter.device, id).kind == poller_NothingOrProblem_ok);
  }
  EXPECT(meter.requests == round);

  share_line(&meter, 1, 120 * SECOND);
  EXPECT(meter.requests == 2 * round);
  expect_readings(&meter, count, 60 * SECOND);
  poller_drop_Device(&meter.device);
}

int main(int argc, char **argv) {
  mistakes_are_returned();
  the_largest_numbers_work();
  uint32_t count = argc > 1 ? (uint32_t)atoi(argv[1]) : 1000;
  devices_share_a_line(count);
  every_hole_outlasts_a_restart(count);
  every_value_can_be_asked_for_at_once(count);
}
