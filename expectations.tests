// What has to be true of any run. Each is judged from the bench's log of requests.

import ./bench { Bench, Request, settings, word_at }
import ./sites { Site, is_safe }

pub fn expect_allowed_requests(site: Site, log: [Request]) {
  for request in log {
    expect 1 <= request.size <= settings.max_request_size
    expect is_safe(site, request.address, request.size)
    for one in site.values {
      for offset in 1..one.size {
        expect request.touches(one.address + offset) == request.touches(one.address)
      }
    }
  }
}

pub fn expect_true_readings(site: Site, bench: Bench) {
  for one in site.values {
    reading = bench.device.reading(one.id, bench.now)
    latest = bench.log.find_last_where(request => {
      request.outcome is :ok and request.touches(one.address)
    })

    if latest is some(number) {
      expect reading.words == List.filled_by(one.size, i => word_at(one.address + i, number))
      expect reading.age == bench.now - bench.log[number].at
    } else {
      expect reading.words.is_empty() and reading.age is none
    }
  }
}

pub fn expect_true_map(bench: Bench) {
  map = bench.device.map()
  for range in map.accepted {
    for address in Int(range.first)..=range.last {
      expect bench.log.any(request => request.outcome is :ok and request.touches(address))
    }
  }

  for refusal in map.refused {
    range = refusal.range
    number = bench.log.find_last_where(request => {
      request.outcome is :refused | :too_long
        and (request.address, request.address + request.size - 1)
          == (Int(range.first), Int(range.last))
    }) else panic("{range} was never refused")

    expect not bench.log[number..].any(request => {
      request.outcome is :ok and request.touches(range.first) and request.touches(range.last)
    })
  }
}
