// A button that wasn't captured, of which there's only its record. That may be one that no Code
// would be written as, so it stays as bytes.
import ./button_file { Header, header_of, length_at, reference_at }
import ./controller
import ./grouping { max_lengths }
import ./pulses { Capture, Tolerance, is_within }

const blank_bytes: List<u8> = [1, 0, 1, 0, 0, 0, 0, 1, 0]

pub type Kept { pub readonly bytes: List<u8> }
  claim controller.is_record(@bytes) and controller.is_playable(@bytes, 0)

pub table Flaw    | message: Str {
  refused         | "the old expander refuses it"
  empty_pulse     | "it sends a pulse of 0 us"
  not_alternating | "on and off don't alternate while it's held"
}

pub fn Kept.new(bytes: [u8]) -> Kept {
  proved require controller.is_record(bytes)
  claim succeeds == controller.is_playable(bytes, 0)
  claim if succeeds { result.bytes == bytes }

  header = header_of(bytes)
  if header.pulse_count() == 0 or header.length_count > max_lengths { fail Flaw.refused }
  for place in 0..header.pulse_count() {
    index = reference_at(bytes, place)
    if index >= header.length_count { fail Flaw.refused }
    if length_at(bytes, index) == 0 { fail Flaw.empty_pulse }
  }

  // An odd round would end as the next one begins. An odd opening only makes each begin with off.
  if header.repeat % 2 == 1 { fail Flaw.not_alternating }
  Kept { bytes }
}

// One flash of 1 us, which holds a number in the fewest bytes that a button can have.
pub fn Kept.blank() -> Kept { Kept { bytes: blank_bytes } }

pub fn Kept.is_blank(self) -> Bool { @bytes == blank_bytes }

pub fn Kept.header(self) -> Header { header_of(@bytes) }

// Whether one press sends each of the captured pulses, to within the tolerance.
pub fn Kept.replays(self, capture: Capture, tolerance: Tolerance) -> Bool {
  Header { opening, repeat, .. } = @header()
  tap = Int(if opening > 0 { opening } else { repeat })

  // A capture never has a last off, though a record may, even if it doesn't repeat.
  size = capture.pulses.size
  if size < tap - 1 or (repeat == 0 and size > tap) { return false }

  every at, captured in capture.pulses {
    place = if at < opening { at } else { opening + (at - opening) % repeat }
    is_within(length_at(@bytes, reference_at(@bytes, place)), captured, tolerance)
  }
}
