// What the gateway says of each request, and what it's told of each value.

// How a request ended.
pub type Outcome =
  // Every word was filled in.
  | ok
  // The device answered that it won't serve this request, for any reason or none.
  | refused
  // The device answered that the request is too long. It's treated as any other refusal.
  | too_long
  // No answer came in time.
  | timed_out
  // Anything else that isn't a verdict on the request, such as a bad checksum, a lost connection or
  // a busy device. It's treated as a timeout.
  | failed

// How a value stands now. It may have words from an earlier read in any status.
pub type Status =
  // It hasn't been read yet.
  | waiting
  // It has been read, and hasn't failed by itself since. Its age says how long ago that was. A
  // timeout that follows another isn't held against the value.
  | ok
  // The device refused it when it was asked for by itself. It's tried again now and then.
  | refused
  // A request for it alone went unanswered, or the whole device is offline.
  | no_answer
  // It's never requested, because it has an address that was declared unsafe.
  | unsafe
  // It's never requested, because it's longer than max_request_size.
  | oversized

pub data Reading {
  status: Status,
  // The latest words that were read, or no words if it has never been read. They're lent until the
  // device is next polled, asked for a value or dropped.
  words: [u16],
  // Microseconds since the request that returned those words began.
  age: Int?,
}
