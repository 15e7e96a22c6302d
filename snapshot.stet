// What's saved of a device, and the bytes that the gateway stores for it.
//
// The bytes are a version, a Snapshot in Stet's binary format, and the CRC-32 of both.

import bytes { Bytes }
import crc
import ./spans { Span, SpanSet }

pub data Snapshot { accepted: SpanSet, refusals: SavedTroubles, silences: SavedTroubles }
Snapshot is Bytes

pub data SavedTroubles { longest: Span? }

const version: u8 = 1
const checksum_size = 4

pub fn Snapshot.encode(self) -> List<u8> {
  var stored: List<u8> = [version]
  stored.extend(bytes.encode(self))
  stored.put_le32(crc.crc32(0, stored))
  stored
}

// Returns none if the bytes are damaged, or are of another version.
pub fn Snapshot.decode(stored: [u8]) -> Snapshot? {
  end = stored.size - checksum_size
  if end < 1 or stored[0] != version { return none }
  if stored.le32(end) != crc.crc32(0, stored[..end]) { return none }
  bytes.try_decode<Snapshot>(stored[1..end])
}
