// The spec's rules, stated on the bytes of the button file, and why a learned button keeps them.
import ./button_file { holds }
import ./buttons { Button }
import ./captures { as_press, as_presses }
import ./captures_file { Press, button_names, presses_of }
import ./codes { Code }
import ./controller { byte, opening, record_start, repeat, sends }
import ./pulses { Capture, Tolerance }
import ./shapes { shows_split }

// A press is the whole of a button that doesn't repeat, or else at least a tap, less its last gap.
pub spec fn is_one_press(file: [u8], start: Int, pulse_count: Int) -> Bool {
  once = opening(file, start)
  round = repeat(file, start)
  if round == 0 { return pulse_count == once }
  pulse_count + 1 >= if once > 0 { once } else { round }
}

// One press of the record at `start` sends each of the pulses, to within the tolerance.
pub spec fn replays(file: [u8], start: Int, pulses: [Int], tolerance: Int) -> Bool {
  is_one_press(file, start, pulses.size) and every at, captured in pulses {
    (100 - tolerance) * captured
      <= 100 * sends(file, start, at).abs()
      <= (100 + tolerance) * captured
  }
}

// The record begins with on, and each pulse that follows is the opposite of the one before.
pub spec fn alternates(file: [u8], start: Int) -> Bool {
  sends(file, start, 0) > 0 and every at: Size {
    if at > 0 and sends(file, start, at) != 0 {
      sends(file, start, at - 1) != 0
        and (sends(file, start, at) > 0) != (sends(file, start, at - 1) > 0)
    }
  }
}

pub spec fn accepted(file: [u8], start: Int, presses: [Press], tolerance: Int) -> List<Press> {
  presses.filter(press => replays(file, start, press.pulses, tolerance))
}

pub spec fn rejected(file: [u8], start: Int, presses: [Press], tolerance: Int) -> List<Press> {
  presses.filter(press => not replays(file, start, press.pulses, tolerance))
}

// The record replays most of the presses, and one of those is evidence for its opening and repeat.
pub spec fn keeps_promises(file: [u8], start: Int, presses: [Press], tolerance: Int) -> Bool {
  alternates(file, start)
    and 2 * accepted(file, start, presses, tolerance).size > presses.size
    and any press in accepted(file, start, presses, tolerance) {
      shows_split(press.pulses, opening(file, start), repeat(file, start))
    }
}

// The button file has a record for each name in the captures file, in the order that they're first
// named, and no others. Each keeps the promises for the presses that have its name.
pub spec fn is_packed_from(file: [u8], lines: [Str], tolerance: Int) -> Bool {
  byte(file, 0) == button_names(lines).size and every number, name in button_names(lines) {
    keeps_promises(file, record_start(file, number), presses_of(lines, name), tolerance)
  }
}

// What the report is given to say of a button is what its record really accepts and rejects.
pub spec fn is_true_account(
  button: Button,
  file: [u8],
  start: Int,
  presses: [Press],
  tolerance: Int,
) -> Bool {
  as_presses(button.accepted) == accepted(file, start, presses, tolerance)
    and as_presses(button.strays.map(stray => stray.capture))
      == rejected(file, start, presses, tolerance)
}

pub proof fn stored_button_keeps_promises(
  file: [u8],
  start: Int,
  button: Button,
  captures: [Capture],
) {
  require holds(file, start, button.code), button.divides(captures)
  claim keeps_promises(file, start, as_presses(captures), button.tolerance)
  claim is_true_account(button, file, start, as_presses(captures), button.tolerance)

  record_accepts_what_its_code_does(file, start, button.code, captures, button.tolerance)
  prove alternates(file, start)
}

proof fn record_accepts_what_its_code_does(
  file: [u8],
  start: Int,
  code: Code,
  captures: [Capture],
  tolerance: Tolerance,
) {
  require holds(file, start, code)
  claim accepted(file, start, as_presses(captures), tolerance)
    == as_presses(captures.filter(capture => code.replays(capture, tolerance)))
  claim rejected(file, start, as_presses(captures), tolerance)
    == as_presses(captures.filter(capture => not code.replays(capture, tolerance)))

  if captures.last() is some(last) {
    earlier = captures[..captures.size - 1]
    record_accepts_what_its_code_does(file, start, code, earlier, tolerance)
    record_replays_what_its_code_does(file, start, code, last, tolerance)
    prove as_presses(captures) == as_presses(earlier) + [as_press(last)]
  }
}

proof fn record_replays_what_its_code_does(
  file: [u8],
  start: Int,
  code: Code,
  capture: Capture,
  tolerance: Tolerance,
) {
  require holds(file, start, code)
  claim replays(file, start, capture.pulses, tolerance) == code.replays(capture, tolerance)

  prove every at: Size { sends(file, start, at).abs() == (code.pulse(at) else 0) }
}

// If two buttons' captures differ anywhere by more than twice the tolerance, as a share of the two
// pulses' average, then the controller sends different pulses there. So their codes aren't the
// same.
pub proof fn different_buttons_are_sent_differently(
  file: [u8],
  starts: (Int, Int),
  captures: (Capture, Capture),
  tolerance: Int,
  at: Size,
) {
  require replays(file, starts.0, captures.0.pulses, tolerance)
  require replays(file, starts.1, captures.1.pulses, tolerance)
  require at < captures.0.pulses.size and at < captures.1.pulses.size
  require 100 * (captures.0.pulses[at] - captures.1.pulses[at]).abs()
    > tolerance * (captures.0.pulses[at] + captures.1.pulses[at])
  claim sends(file, starts.0, at) != sends(file, starts.1, at)
}
