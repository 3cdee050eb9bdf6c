// The spec's rules, stated on the bytes of the button file, and why a learned button keeps them.
import ./button_file { holds }
import ./buttons { Button }
import ./controller { opening, repeat, sends }
import ./pulses { Capture }
import ./shapes { shows_split }

// The record at `start` sends each of the capture's pulses, to within the tolerance.
pub spec fn replays(file: [u8], start: Int, capture: Capture, tolerance: Int) -> Bool {
  every at, captured in capture.pulses {
    (100 - tolerance) * captured
      <= 100 * sends(file, start, at).abs()
      <= (100 + tolerance) * captured
  }
}

// The record begins with on, and each pulse that follows is the opposite of the one before.
pub spec fn alternates(file: [u8], start: Int) -> Bool {
  sends(file, start, 0) > 0 and every at: Size {
    if at > 0 and sends(file, start, at) != 0 {
      sends(file, start, at - 1) != 0
        and (sends(file, start, at) > 0) != (sends(file, start, at - 1) > 0)
    }
  }
}

pub spec fn keeps_promises(file: [u8], start: Int, button: Button, tolerance: Int) -> Bool {
  alternates(file, start)
    and (every capture in button.accepted { replays(file, start, capture, tolerance) })
    and any capture in button.accepted {
      shows_split(capture.pulses, opening(file, start), repeat(file, start))
    }
}

pub proof fn stored_button_keeps_promises(file: [u8], start: Int, button: Button) {
  require holds(file, start, button.code)
  claim keeps_promises(file, start, button, button.tolerance)
}

// If two buttons' captures differ anywhere by more than twice the tolerance, as a share of the two
// pulses' average, then the controller sends different pulses there. So their codes aren't the
// same.
pub proof fn different_buttons_are_sent_differently(
  file: [u8],
  starts: (Int, Int),
  captures: (Capture, Capture),
  tolerance: Int,
  at: Size,
) {
  require replays(file, starts.0, captures.0, tolerance)
  require replays(file, starts.1, captures.1, tolerance)
  require at < captures.0.pulses.size and at < captures.1.pulses.size
  require 100 * (captures.0.pulses[at] - captures.1.pulses[at]).abs()
    > tolerance * (captures.0.pulses[at] + captures.1.pulses[at])
  claim sends(file, starts.0, at) != sends(file, starts.1, at)
}
