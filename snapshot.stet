// What's saved of a device, and the bytes that the gateway stores for it.
//
// The bytes are a version, a Snapshot in Stet's binary format, and the CRC-32 of both. No time in
// them is on the gateway's clock, which may start again.

import bytes { Bytes }
import crc
import ./setup { Micros, SignedMicros, max_time }
import ./spans { Span, SpanSet }

pub data Snapshot {
  // This has every value in the table, so that a change of tables can be seen.
  values: Map<Span, SavedValue>,
  accepted: SpanSet,
  refusals: SavedTroubles,
  silences: SavedTroubles,
  // These go by request.
  fallbacks: Map<Span, SavedFallback>,
}

Snapshot is Bytes

pub data SavedValue { delivered_by: Span?, failures: u32 }

pub data SavedTroubles { items: List<SavedTrouble>, longest: Span? }

pub data SavedTrouble {
  span: Span,
  retry: SavedRetry,
  longest_since: Span?,
  // This is written as false, and isn't read. It keeps its place so that the format stays the same.
  was_called_too_long: Bool,
  parts_to_recheck: List<Span>,
  queued_for: Micros,
  has_passed_recheck: Bool,
}

pub data SavedFallback { retry: SavedRetry, failures: u32 }

// What's left of the wait is negative if the retry is overdue.
pub data SavedRetry { failing_for: Micros, wait_left: SignedMicros }

pub spec fn SavedRetry.describes(self, first_failed_at: Int, retry_at: Int, now: Int) -> Bool {
  @failing_for == max(0, min(now - first_failed_at, max_time))
    and @wait_left == max(-max_time, min(retry_at - now, max_time))
}

pub fn SavedRetry.new(first_failed_at: SignedMicros, retry_at: Int, now: Micros) -> SavedRetry {
  SavedRetry {
    failing_for: time_since(first_failed_at, now),
    wait_left: retry_at.clamp(now - max_time, now + max_time) - now,
  }
}

// Over several clocks this can add up to more than max_time, which is as long as any wait can be.
pub fn time_since(time: SignedMicros, now: Micros) -> Micros { (now - time).clamp(0, max_time) }

// A count only decides who goes first. It's saved in 32 bits, so that no bytes can bring it close
// to overflowing.
pub fn saved_count(failures: Size) -> u32 { u32(min(failures, u32.max_value())) }

const version: u8 = 1
const checksum_size = 4

spec fn Snapshot.is_stored_as(self, stored: [u8]) -> Bool {
  end = stored.size - checksum_size
  end >= 1
    and stored[0] == version
    and bytes.spells(stored[1..end], self)
    and stored.le32(end) == crc.crc32_of(0, stored[..end])
}

pub fn Snapshot.encode(self) -> List<u8> {
  claim @is_stored_as(result)

  var stored: List<u8> = [version]
  stored.extend(bytes.encode(self))
  stored.put_le32(crc.crc32(0, stored))
  stored
}

// Returns none if the bytes are damaged, or are of another version.
pub fn Snapshot.decode(stored: [u8]) -> Snapshot? {
  claim every saved: Snapshot {
    if saved.is_stored_as(stored) { result == saved }
  }

  end = stored.size - checksum_size
  if end < 1 or stored[0] != version { return none }
  if stored.le32(end) != crc.crc32(0, stored[..end]) { return none }
  bytes.try_decode<Snapshot>(stored[1..end])
}
