// What a gateway sees of saving and restoring together. None of this is built into the library.

import ./poller { Device }
import ./setup { Problem, Range, Settings, Value }

// Whatever the new tables and clock, a restart invents nothing on the map.
pub fn restarted(
  device: Device,
  saved_at: Int,
  settings: Settings,
  values: [Value],
  unsafe: [Range],
  now: Int,
) -> Device fails Problem {
  claim if succeeds { result.map().accepted == device.map().accepted }
  claim if succeeds {
    result.map().longest_accepted == device.map().longest_accepted
  }

  claim if succeeds { result.has_only_findings_of(device) }

  Device.restore(settings, values, unsafe, device.save(saved_at), now)
}
