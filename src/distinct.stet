// The spec's rule that two different buttons never get the same code, stated on the captures file
// and the bytes of the button file.
import ./captures_file { presses_of }
import ./controller { place_sent, record_start, repeat, sends }
import ./promises { accepted, are_far_apart, goes_on_if_it_repeats, is_packed_from, replays }

// Whether `other` is too unlike `own`, which is a press of the button at `start`, to be a shorter
// or a longer hold of it.
spec fn differs(file: [u8], start: Int, own: [Int], other: [Int], tolerance: Int) -> Bool {
  differs_in_count = own.size != other.size and repeat(file, start) == 0
  differs_in_place = any at in 0..min(own.size, other.size) {
    are_far_apart(own[at], other[at], tolerance)
  }

  // This covers the pulses that `other` has after `own` has ended.
  differs_in_another_round = any at, pulse in other {
    any own_at, own_pulse in own {
      place_sent(file, start, own_at) == place_sent(file, start, at)
        and are_far_apart(own_pulse, pulse, tolerance)
    }
  }

  differs_in_count or differs_in_place or differs_in_another_round
}

// The two records send something different by pulse `last`. That says more than that their bytes
// differ, since one signal can be stored in several ways.
spec fn are_sent_differently(file: [u8], start: Int, other_start: Int, last: Int) -> Bool {
  any at in 0..=last { sends(file, start, at) != sends(file, other_start, at) }
}

spec fn are_kept_apart(
  file: [u8],
  start: Int,
  other_start: Int,
  own: [Int],
  other: [Int],
  tolerance: Int,
) -> Bool {
  if differs(file, start, own, other, tolerance) {
    are_sent_differently(file, start, other_start, max(own.size, other.size))
  }
}

// If any accepted presses of two buttons differ, the controller sends those buttons differently.
pub spec fn keeps_buttons_apart(
  file: [u8],
  names: [List<u8>?],
  lines: [Str],
  tolerance: Int,
) -> Bool {
  every number, entry in names {
    every other_number, other_entry in names {
      if entry is some(name) and other_entry is some(other_name) {
        start = record_start(file, number)
        other_start = record_start(file, other_number)
        every own in accepted(file, start, presses_of(lines, name), tolerance) {
          every other in accepted(file, other_start, presses_of(lines, other_name), tolerance) {
            are_kept_apart(file, start, other_start, own.pulses, other.pulses, tolerance)
          }
        }
      }
    }
  }
}

pub proof fn different_buttons_get_different_codes(
  file: [u8],
  names: [List<u8>?],
  lines: [Str],
  tolerance: Int,
) {
  require is_packed_from(file, names, lines, tolerance)
  claim keeps_buttons_apart(file, names, lines, tolerance)
}

proof fn replayed_presses_are_kept_apart(
  file: [u8],
  start: Int,
  other_start: Int,
  own: [Int],
  other: [Int],
  tolerance: Int,
) {
  about are_kept_apart

  require replays(file, start, own, tolerance), replays(file, other_start, other, tolerance)
  require goes_on_if_it_repeats(file, other_start)

  claim are_kept_apart(file, start, other_start, own, other, tolerance)

  // If the counts differ, one button has stopped here, and the other hasn't.
  if own.size != other.size and repeat(file, start) == 0 {
    end = if repeat(file, other_start) == 0 { min(own.size, other.size) } else { own.size }
    prove sends(file, start, end) != sends(file, other_start, end)
  }
}
