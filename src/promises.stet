// The spec's rules, stated on the bytes of the button file, and why a learned button keeps them.
import ./button_file { holds }
import ./buttons { Button }
import ./captures { as_press, as_presses }
import ./captures_file { Press, button_names, presses_of }
import ./codes { Code }
import ./controller { byte, length, opening, record_start, repeat, sends }
import ./numbering { Update }
import ./pulses { Capture, Tolerance }
import ./shapes { shows_shape }

// A press is the whole of a button that doesn't repeat, or else at least a tap, less its last gap.
pub spec fn is_one_press(file: [u8], start: Int, pulse_count: Int) -> Bool {
  once = opening(file, start)
  round = repeat(file, start)
  if round == 0 { return pulse_count == once }
  pulse_count + 1 >= if once > 0 { once } else { round }
}

// One press of the record at `start` sends each of the pulses, to within the tolerance.
pub spec fn replays(file: [u8], start: Int, pulses: [Int], tolerance: Int) -> Bool {
  is_one_press(file, start, pulses.size) and every at, captured in pulses {
    sent = sends(file, start, at).abs()
    sent > 0 and (100 - tolerance) * captured <= 100 * sent <= (100 + tolerance) * captured
  }
}

// The record begins with on, and each pulse that follows is the opposite of the one before.
pub spec fn alternates(file: [u8], start: Int) -> Bool {
  sends(file, start, 0) > 0 and every at: Size {
    if at > 0 and sends(file, start, at) != 0 {
      sends(file, start, at - 1) != 0
        and (sends(file, start, at) > 0) != (sends(file, start, at - 1) > 0)
    }
  }
}

pub spec fn accepted(file: [u8], start: Int, presses: [Press], tolerance: Int) -> List<Press> {
  presses.filter(press => replays(file, start, press.pulses, tolerance))
}

pub spec fn rejected(file: [u8], start: Int, presses: [Press], tolerance: Int) -> List<Press> {
  presses.filter(press => not replays(file, start, press.pulses, tolerance))
}

// A record that repeats never stops while the button is held.
pub spec fn goes_on_if_it_repeats(file: [u8], start: Int) -> Bool {
  repeat(file, start) == 0 or every at: Size { sends(file, start, at) != 0 }
}

// They differ by more than twice the tolerance, as a share of their average.
pub spec fn are_far_apart(one: Int, other: Int, tolerance: Int) -> Bool {
  100 * (one - other).abs() > tolerance * (one + other)
}

// A tap leaves none of the command out. The repeating part can hold the command unless it's only
// two flashes. So a tap ends with a round of it, or else no majority of the presses is accepted and
// has even one pulse more than the tap.
pub spec fn tap_sends_the_command(
  file: [u8],
  start: Int,
  presses: [Press],
  tolerance: Int,
) -> Bool {
  once = opening(file, start)
  round = repeat(file, start)
  ends_with_a_round = once == 0
    or (once >= round and every at in once..once + round - 1 {
      not are_far_apart(
        sends(file, start, at - round).abs(),
        sends(file, start, at).abs(),
        tolerance,
      )
    })

  longer = accepted(file, start, presses, tolerance).count(press => press.pulses.size > once)
  round <= 4 or ends_with_a_round or 2 * longer <= presses.size
}

// The record replays most of the presses, and one of those is evidence for its opening and repeat.
pub spec fn keeps_promises(file: [u8], start: Int, presses: [Press], tolerance: Int) -> Bool {
  alternates(file, start)
    and goes_on_if_it_repeats(file, start)
    and tap_sends_the_command(file, start, presses, tolerance)
    and 2 * accepted(file, start, presses, tolerance).size > presses.size
    and any press in accepted(file, start, presses, tolerance) {
      shows_shape(press.pulses, opening(file, start), repeat(file, start), :up_to_two_rounds)
    }
}

// The captured name that belongs at each number, if any. Those that replace nothing follow the
// base's last button, in the order that they're first named.
pub spec fn names_by_number(lines: [Str], update: Update) -> List<List<u8>?> {
  added = button_names(lines).filter(name => not is_replacement(name, update))
  range_list(0, byte(update.base else [], 0)).map(number => replacement_at(number, update))
    + added.map(name => some(name))
}

pub spec fn replacement_at(number: Int, update: Update) -> List<u8>? {
  replacement = try update.replace.first_where(it => it.number == number)
  replacement.name.bytes
}

pub spec fn is_replacement(name: [u8], update: Update) -> Bool {
  any it in update.replace { it.name.bytes == name }
}

// The button file has a record for each of those numbers, and no others. Each that has a name keeps
// the promises for the presses with that name.
pub spec fn is_packed_from(file: [u8], names: [List<u8>?], lines: [Str], tolerance: Int) -> Bool {
  byte(file, 0) == names.size and every number, entry in names {
    if entry is some(name) {
      keeps_promises(file, record_start(file, number), presses_of(lines, name), tolerance)
    }
  }
}

pub spec fn is_in_steps(file: [u8], start: Int, tick: Int) -> Bool {
  tick > 0 and every index in 0..byte(file, start) { length(file, start, index) % tick == 0 }
}

// Every length of every captured button is a multiple of the timer's step.
pub spec fn has_whole_steps(file: [u8], names: [List<u8>?], tick: Int) -> Bool {
  every number, entry in names {
    if entry is not none { is_in_steps(file, record_start(file, number), tick) }
  }
}

// What the report is given to say of a button is what its record really accepts and rejects.
pub spec fn is_true_account(
  button: Button,
  file: [u8],
  start: Int,
  presses: [Press],
  tolerance: Int,
) -> Bool {
  as_presses(button.accepted) == accepted(file, start, presses, tolerance)
    and as_presses(button.strays.map(stray => stray.capture))
      == rejected(file, start, presses, tolerance)
}

pub proof fn stored_button_keeps_promises(
  file: [u8],
  start: Int,
  button: Button,
  captures: [Capture],
) {
  require holds(file, start, button.code), button.divides(captures)
  claim keeps_promises(file, start, as_presses(captures), button.tolerance)
  claim is_true_account(button, file, start, as_presses(captures), button.tolerance)

  record_accepts_what_its_code_does(file, start, button.code, captures, button.tolerance)
  prove alternates(file, start)
}

proof fn record_accepts_what_its_code_does(
  file: [u8],
  start: Int,
  code: Code,
  captures: [Capture],
  tolerance: Tolerance,
) {
  require holds(file, start, code)
  claim accepted(file, start, as_presses(captures), tolerance)
    == as_presses(captures.filter(capture => code.replays(capture, tolerance)))
  claim rejected(file, start, as_presses(captures), tolerance)
    == as_presses(captures.filter(capture => not code.replays(capture, tolerance)))

  if captures.last() is some(last) {
    earlier = captures[..captures.size - 1]
    record_accepts_what_its_code_does(file, start, code, earlier, tolerance)
    record_replays_what_its_code_does(file, start, code, last, tolerance)
    prove as_presses(captures) == as_presses(earlier) + [as_press(last)]
  }
}

proof fn record_replays_what_its_code_does(
  file: [u8],
  start: Int,
  code: Code,
  capture: Capture,
  tolerance: Tolerance,
) {
  require holds(file, start, code)
  claim replays(file, start, capture.pulses, tolerance) == code.replays(capture, tolerance)
}
