// Learns a button from its captures. The consensus and the grouping only propose a code. Which
// captures are accepted is decided here, by comparing each one with that code.
import ./codes { Code, Mismatch, max_pulses }
import ./consensus { find_consensus }
import ./grouping { group }
import ./pulses { Capture, Tolerance }
import ./shapes { shows_shape, shows_split }

pub data Stray { capture: Capture, mismatch: Mismatch }

pub type Button {
  pub readonly tolerance: Tolerance,
  pub readonly code: Code,
  pub readonly accepted: List<Capture>,
  pub readonly strays: List<Stray>,
}
  claim every capture in @accepted { @code.replays(capture, @tolerance) }
  claim every stray in @strays { not @code.replays(stray.capture, @tolerance) }
  claim @accepted.size > @strays.size
  // No stored pulse is made up, though the last gap may only have been heard a round earlier.
  claim any capture in @accepted { capture.pulses.size >= @code.shape.size() - 1 }
  // Nor is the repeat.
  claim any capture in @accepted {
    shows_shape(capture.pulses, @code.shape.opening, @code.shape.repeat)
  }
  // A tap only leaves out what may be the command if the remote was heard to.
  claim if @code.may_hide_command(@tolerance) {
    any capture in @accepted { capture.pulses.size < @code.shape.size() - 1 }
  }

// Among more captures than this, it can take very long to find the largest minority, so a refusal
// only says that no more than half agree.
const max_counted_captures = 32

pub type Refusal = no_majority(agreeing: Int) | too_many_lengths(Int) | too_many_pulses(Int)

pub fn learn(captures: [Capture], tolerance: Tolerance) -> Button {
  claim if succeeds { result.tolerance == tolerance }

  // Each capture is either accepted or reported.
  claim if succeeds {
    result.accepted.size + result.strays.size == captures.size and every capture in captures {
      result.accepted.has(capture) or any stray in result.strays { stray.capture == capture }
    }
  }

  claim if succeeds { result.divides(captures) }

  code = with_whole_tap(propose(captures, tolerance), captures, tolerance)
  var accepted = List<Capture>(), strays = List<Stray>()
  for done, capture in captures {
    invariant accepted == captures[..done].filter(earlier => code.replays(earlier, tolerance))
    invariant strays.map(stray => stray.capture)
      == captures[..done].filter(earlier => not code.replays(earlier, tolerance))

    if code.mismatch(capture, tolerance) is some(mismatch) {
      strays.push(Stray { capture, mismatch })
    } else {
      accepted.push(capture)
    }
  }

  if accepted.size <= strays.size { panic("a code replays the captures that it was made from") }

  Button { tolerance, code, accepted, strays }
}

// The accepted captures are just those that the code replays, and the strays are all the rest.
pub spec fn Button.divides(self, captures: [Capture]) -> Bool {
  @accepted.size + @strays.size == captures.size
    and @accepted == captures.filter(capture => @code.replays(capture, @tolerance))
    and @strays.map(stray => stray.capture)
      == captures.filter(capture => not @code.replays(capture, @tolerance))
}

// Whether this button's code would do for every accepted capture of the other. That suggests a
// capture of the wrong button, or a tolerance so wide that it hides the difference.
pub fn Button.passes_for(self, other: Button) -> Bool {
  other.accepted.all(capture => @code.mismatch(capture, @tolerance) is none)
}

fn propose(captures: [Capture], tolerance: Tolerance) -> Code {
  claim if succeeds {
    any capture in captures {
      result.replays(capture, tolerance)
        and shows_split(capture.pulses, result.shape.opening, result.shape.repeat)
    }
  }

  half = captures.size / 2
  at_least = if captures.size <= max_counted_captures { 1 } else { half + 1 }
  consensus = find_consensus(captures, tolerance, at_least) else fail Refusal.no_majority(half)
  agreeing = consensus.members.size
  if agreeing <= half { fail Refusal.no_majority(agreeing) }

  shape = consensus.shape
  if shape.size() > max_pulses { fail Refusal.too_many_pulses(shape.size()) }
  grouping = group(consensus.windows) catch e { fail Refusal.too_many_lengths(e.needed) }
  Code { shape, lengths: grouping.lengths, references: grouping.references }
}

// The controller sends only the opening for a tap, which is right if the remote ever stops there.
// Otherwise that may be just a lead-in that all of its buttons share, so a round is added to it.
fn with_whole_tap(take code: Code, captures: [Capture], tolerance: Tolerance) -> Code {
  stops_sooner = captures.any(capture => {
    capture.pulses.size < code.shape.size() - 1 and code.mismatch(capture, tolerance) is none
  })

  if stops_sooner or not code.may_hide_command(tolerance) { return code }
  size = code.shape.size() + code.shape.repeat
  if size > max_pulses { fail Refusal.too_many_pulses(size) }
  code.with_round_in_opening()
}
