// Lengthens a tap. The controller sends only the opening for one, and that may be just a lead-in
// that all of the remote's buttons share.
import ./codes { Code, max_pulses }
import ./consensus { find_consensus, find_consensus_in }
import ./proposals { Refusal, code_for }
import ./pulses { Capture, Tolerance }
import ./shapes { Shape }

// The controller sends only the opening for a tap, and that may be just a lead-in that all of the
// remote's buttons share. So as much of a round is added to it as most captures have.
pub fn with_whole_tap(take code: Code, captures: [Capture], tolerance: Tolerance) -> Code {
  claim if succeeds and (old code).is_shown_by(captures, tolerance, :up_to_one_round) {
    result.is_shown_by(captures, tolerance, :up_to_two_rounds)
  }

  claim if succeeds { not cuts_tap_short(result, captures, tolerance) }

  if not code.may_hide_command(tolerance) { return code }
  for least in reverse tap_sizes(code.shape, captures) {
    stops_sooner = captures.any(capture => {
      capture.pulses.size < least and code.mismatch(capture, tolerance) is none
    })

    if not stops_sooner { break }

    // Those that stop sooner will be strays, so they get no say in the group or its lengths.
    if code_of_long_captures(code.shape, least, captures, tolerance) is some(regrouped) {
      return joined(regrouped, captures, tolerance)
    }

    if replays_long_majority(code, least, captures, tolerance) { break }

    // The long ones may only agree in another shape. If they don't, a shorter tap is tried.
    long = captures.filter(capture => capture.pulses.size >= least)
    other = find_consensus(long, tolerance, captures.size / 2 + 1) else continue
    return with_whole_tap(code_for(other), captures, tolerance)
  }

  joined(code, captures, tolerance)
}

// How many pulses a longer tap could have, less its last off, from the fewest up. It ends in the
// first round, where a capture or the round does, and most captures get that far.
fn tap_sizes(shape: Shape, captures: [Capture]) -> List<Int> {
  var sizes = captures.map(capture => min(capture.pulses.size, shape.size() - 1)).sorted()
  sizes.truncate((sizes.size + 1) / 2)
  sizes.dedup()
  sizes.filter(size => size > shape.opening)
}

// Returns none unless the captures of at least that many pulses include a majority that agrees in
// the shape.
pub fn code_of_long_captures(
  shape: Shape,
  least: Int,
  captures: [Capture],
  tolerance: Tolerance,
) -> Code? {
  claim if succeeds and result is some(code) {
    code.shape == shape and code.is_shown_by(captures, tolerance, :up_to_one_round)
  }

  long = captures.filter(capture => capture.pulses.size >= least)
  code_for(try find_consensus_in(shape, long, tolerance, captures.size / 2 + 1))
}

fn replays_long_majority(
  code: Code,
  least: Int,
  captures: [Capture],
  tolerance: Tolerance,
) -> Bool {
  accepted = captures.filter(capture => code.mismatch(capture, tolerance) is none)
  2 * accepted.count(capture => capture.pulses.size >= least) > captures.size
}

// Whether a tap leaves out what may be the command, though most captures go on to some of that.
pub fn cuts_tap_short(code: Code, captures: [Capture], tolerance: Tolerance) -> Bool {
  code.may_hide_command(tolerance)
    and replays_long_majority(code, code.shape.opening + 1, captures, tolerance)
}

// The opening with as much of the first round as a majority has, and the off that follows.
pub fn opening_most_have(code: Code, captures: [Capture], tolerance: Tolerance) -> Size {
  claim result % 2 == code.shape.opening % 2 and code.shape.opening <= result <= code.shape.size()
  claim result == code.shape.size()
    or not replays_long_majority(code, result + 1, captures, tolerance)

  accepted = captures.filter(capture => code.mismatch(capture, tolerance) is none)
  var opening = code.shape.opening
  while opening < code.shape.size()
      and 2 * accepted.count(capture => capture.pulses.size > opening) > captures.size {
    opening += 2
  }

  opening
}

pub fn joined(code: Code, captures: [Capture], tolerance: Tolerance) -> Code {
  require code.shape.opening > 0
  claim if succeeds { result.lengths == code.lengths }
  claim if succeeds and code.is_shown_by(captures, tolerance, :up_to_one_round) {
    result.is_shown_by(captures, tolerance, :up_to_two_rounds)
  }

  claim if succeeds { not cuts_tap_short(result, captures, tolerance) }

  opening = opening_most_have(code, captures, tolerance)
  size = opening + code.shape.repeat
  if size > max_pulses { fail Refusal.too_many_pulses(size) }
  longer = code.with_opening(opening)
  proof longer_tap_has_no_more_captures(code, longer, opening + 1, captures, tolerance)
  longer
}

proof fn longer_tap_has_no_more_captures(
  code: Code,
  longer: Code,
  least: Int,
  captures: [Capture],
  tolerance: Tolerance,
) {
  require every capture in captures {
    if capture.pulses.size >= least and longer.replays(capture, tolerance) {
      code.replays(capture, tolerance)
    }
  }

  claim if replays_long_majority(longer, least, captures, tolerance) {
    replays_long_majority(code, least, captures, tolerance)
  }
}
