// What the controller does with a button file, as legacy/ircode.h describes it. This is only for
// claims, so it reads the bytes by itself, and shares nothing with the code that writes them.

pub spec fn byte(file: [u8], at: Int) -> Int {
  if 0 <= at < file.size { Int(file[at]) } else { 0 }
}

pub spec fn two_bytes(file: [u8], at: Int) -> Int { 256 * byte(file, at) + byte(file, at + 1) }

// These read the record that begins at `start`.
pub spec fn opening(file: [u8], start: Int) -> Int { two_bytes(file, start + 1) }
pub spec fn repeat(file: [u8], start: Int) -> Int { two_bytes(file, start + 3) }

pub spec fn length(file: [u8], start: Int, index: Int) -> Int {
  65_536 * byte(file, start + 5 + 3 * index) + two_bytes(file, start + 6 + 3 * index)
}

pub spec fn reference(file: [u8], start: Int, place: Int) -> Int {
  pair = byte(file, start + 5 + 3 * byte(file, start) + place / 2)
  if place % 2 == 0 { pair / 16 } else { pair % 16 }
}

pub spec fn record_end(file: [u8], start: Int) -> Int {
  start + 5 + 3 * byte(file, start) + (opening(file, start) + repeat(file, start) + 1) / 2
}

pub spec fn is_record(bytes: [u8]) -> Bool { record_end(bytes, 0) == bytes.size }

// The expander accepts the record, no pulse is 0 us, and a round is whole pairs of on and off.
pub spec fn is_playable(file: [u8], start: Int) -> Bool {
  count = opening(file, start) + repeat(file, start)
  count > 0
    and byte(file, start) <= 16
    and repeat(file, start) % 2 == 0
    and every place in 0..count {
      index = reference(file, start, place)
      index < byte(file, start) and length(file, start, index) > 0
    }
}

// The stored place that a held button sends as pulse `at`.
pub spec fn place_sent(file: [u8], start: Int, at: Int) -> Int {
  once = opening(file, start)
  round = repeat(file, start)
  if at < once or round == 0 { at } else { once + (at - once) % round }
}

// Pulse `at` of a button that's held for ever: positive for on, negative for off, and 0 if the
// button has stopped by then.
pub spec fn sends(file: [u8], start: Int, at: Int) -> Int {
  if at >= opening(file, start) and repeat(file, start) == 0 { return 0 }
  place = place_sent(file, start, at)
  micros = length(file, start, reference(file, start, place))
  if place % 2 == 0 { micros } else { -micros }
}

// The controller finds a button by stepping over the records before it.
pub spec fn record_start(file: [u8], number: Int) -> Int {
  if number <= 0 { 1 } else { record_end(file, record_start(file, number - 1)) }
}
