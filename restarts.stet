// Saving what has been learned of a device, and setting one up again from that.

part of poller

// Returns what has been learned, as bytes that `restore` takes on any processor. They hold no
// readings. It makes no request, and changes nothing.
export fn Device.save(self, now: Int) -> List<u8> fails Problem {
  _ = @checked_time(now)
  @snapshot().encode()
}

// Sets up a device as `new` does, and gives it what was saved, as far as that holds for these
// tables. The clock may have started again since.
export fn Device.restore(
  settings: Settings,
  values: [Value],
  unsafe: [Range],
  stored: [u8],
  now: Int,
) -> Device fails Problem {
  var device = Device.new(settings, values, unsafe)
  time = device.checked_time(now)
  saved = Snapshot.decode(stored) else fail :bad_bytes
  device.resume(saved, time)
  device
}

fn Device.snapshot(self) -> Snapshot {
  Snapshot {
    accepted: @survey.accepted,
    refusals: @survey.refusals.saved(),
    silences: @silences.saved(),
  }
}

fn Device.resume(edit self, saved: Snapshot, now: Micros) {
  @polled_at = now
  @survey.restore(saved.accepted, saved.refusals)
  @silences.restore(saved.silences)
}
