// Lengthens a tap. The controller sends only the opening for one, and that may be just a lead-in
// that all of the remote's buttons share. So as much of the first round is added to it as most
// captures reach.
//
// Whether a tap needs that depends on the code's lengths, so it's asked each time they're chosen:
// when the code is proposed, when its bands are set apart, and when it's rounded. All three end in
// `lengthened`, and differ in what else they may change first.
import ./codes { Code, max_pulses }
import ./consensus { find_consensus, find_consensus_in }
import ./proposals { Refusal, code_for }
import ./pulses { Capture, Tolerance }
import ./shapes { Shape, find_shape, shows_shape }

// Captures that stop sooner than the tap will be strays, so they get no say in the group, its
// lengths or its shape. The longest tap that a majority agrees on is taken.
pub fn whole_tap_after_proposing(
  take code: Code,
  captures: [Capture],
  tolerance: Tolerance,
) -> Code {
  claim if succeeds and (old code).is_shown_by(captures, tolerance, :up_to_one_round) {
    result.is_shown_by(captures, tolerance, :up_to_two_rounds)
  }

  claim if succeeds { not cuts_tap_short(result, captures, tolerance) }

  if not code.may_hide_command(tolerance) { return code }
  for opening in reverse longer_openings(code.shape, captures) {
    stops_sooner = captures.any(capture => {
      reach(capture) < opening and code.mismatch(capture, tolerance) is none
    })

    if not stops_sooner { break }
    if regrouped(code.shape, opening, captures, tolerance) is some(same_shape) {
      return lengthened(same_shape, captures, tolerance)
    }

    if opening_most_agree_on(code, captures, tolerance) >= opening { break }

    // The long ones may only agree in another shape. If they don't, a shorter tap is tried.
    long = reaching(opening, captures)
    other = find_consensus(long, tolerance, captures.size / 2 + 1) else continue
    return whole_tap_after_proposing(code_for(other), captures, tolerance)
  }

  lengthened(code, captures, tolerance)
}

// Shared lengths may have hidden that the opening doesn't end with a round. If so, the long
// captures are grouped afresh, and the caller has to set the bands apart again. Returns none if
// they make no code in this shape, since the button can then do without its bands.
pub fn whole_tap_after_banding(
  take code: Code,
  captures: [Capture],
  tolerance: Tolerance,
) -> Code? {
  proved require code.is_shown_by(captures, tolerance, :up_to_two_rounds)
  claim if result is some(whole) {
    whole.is_shown_by(captures, tolerance, :up_to_two_rounds)
      and not cuts_tap_short(whole, captures, tolerance)
  }

  if not cuts_tap_short(code, captures, tolerance) { return code }
  opening = opening_most_agree_on(code, captures, tolerance)
  same_shape = regrouped(code.shape, opening, captures, tolerance) catch _ { return none }
  lengthened(try same_shape, captures, tolerance) catch _ { return none }
}

// Rounding may have pulled the end of the opening apart from the round that it stood for. The
// lengths have to stay multiples, so nothing is grouped afresh. `accepted` are the captures that
// the code was rounded for.
pub fn whole_tap_after_rounding(
  take code: Code,
  accepted: [Capture],
  captures: [Capture],
  tolerance: Tolerance,
) -> Code {
  proved require code.is_shown_by(captures, tolerance, :up_to_two_rounds)
  proved require every capture in accepted {
    captures.has(capture) and code.replays(capture, tolerance)
  }

  claim if succeeds {
    result.lengths == (old code).lengths
      and result.is_shown_by(captures, tolerance, :up_to_two_rounds)
      and not cuts_tap_short(result, captures, tolerance)
  }

  if not cuts_tap_short(code, captures, tolerance) { return code }
  if not may_add_a_round(code.shape, accepted, tolerance) { fail Refusal.rounding_hides_command }

  // So the longer opening will still have its evidence.
  prove code.is_shown_by(captures, tolerance, :up_to_one_round)
  lengthened(code, captures, tolerance)
}

// Whether a tap leaves out what may be the command, though most captures go on to some of that.
pub fn cuts_tap_short(code: Code, captures: [Capture], tolerance: Tolerance) -> Bool {
  spec accepted = captures.filter(capture => code.replays(capture, tolerance))
  claim if code.may_hide_command(tolerance) {
    result
      == (2 * accepted.count(capture => capture.pulses.size > code.shape.opening) > captures.size)
  }

  code.may_hide_command(tolerance)
    and opening_most_agree_on(code, captures, tolerance) > code.shape.opening
}

// The same signal and lengths, with the opening that most captures agree on.
fn lengthened(code: Code, captures: [Capture], tolerance: Tolerance) -> Code {
  require code.shape.opening > 0
  claim if succeeds { result.lengths == code.lengths }
  claim if succeeds and code.is_shown_by(captures, tolerance, :up_to_one_round) {
    result.is_shown_by(captures, tolerance, :up_to_two_rounds)
  }

  claim if succeeds { not cuts_tap_short(result, captures, tolerance) }

  opening = opening_most_agree_on(code, captures, tolerance)
  size = opening + code.shape.repeat
  if size > max_pulses { fail Refusal.too_many_pulses(size) }
  longer = code.with_opening(opening)
  proof longer_tap_has_no_more_captures(code, longer, opening, captures, tolerance)
  longer
}

// A code from only the captures that reach the opening. Returns none unless those include a
// majority that agrees in the shape.
fn regrouped(shape: Shape, opening: Int, captures: [Capture], tolerance: Tolerance) -> Code? {
  claim if succeeds and result is some(code) {
    code.shape == shape and code.is_shown_by(captures, tolerance, :up_to_one_round)
  }

  long = reaching(opening, captures)
  code_for(try find_consensus_in(shape, long, tolerance, captures.size / 2 + 1))
}

// Whether another round would leave the opening at most two rounds longer than some capture's own.
// That's so if it's now at most one round longer.
fn may_add_a_round(shape: Shape, captures: [Capture], tolerance: Tolerance) -> Bool {
  claim if result {
    any capture in captures {
      shows_shape(capture.pulses, shape.opening, shape.repeat, :up_to_one_round)
    }
  }

  captures.any(capture => {
    own = find_shape(capture.pulses, tolerance)
    own.repeat == shape.repeat and own.opening <= shape.opening <= own.size()
  })
}

// The openings that a longer tap could have, from the shortest up. Each ends where a capture or the
// first round does, and most captures reach it, though they may not agree.
fn longer_openings(shape: Shape, captures: [Capture]) -> List<Int> {
  longest = opening_most_reach(shape, captures, captures.size)
  var openings = captures.map(capture => min(reach(capture), longest)).sorted()
  openings.dedup()
  openings.filter(opening => opening > shape.opening)
}

// Strays don't count toward the majority.
fn opening_most_agree_on(code: Code, captures: [Capture], tolerance: Tolerance) -> Size {
  opening_most_reach(code.shape, replayed_by(code, captures, tolerance), captures.size)
}

// The shape's opening, with as much of its first round as more than half of the button's captures
// reach. Only those in `counted` count toward that.
fn opening_most_reach(shape: Shape, counted: [Capture], capture_count: Size) -> Size {
  claim result % 2 == shape.opening % 2 and shape.opening <= result <= shape.size()
  claim result == shape.size() or not do_most_go_past(result, counted, capture_count)
  claim result == shape.opening or do_most_go_past(shape.opening, counted, capture_count)

  var opening = shape.opening
  while opening < shape.size() and do_most_go_past(opening, counted, capture_count) { opening += 2 }
  opening
}

fn do_most_go_past(opening: Int, counted: [Capture], capture_count: Size) -> Bool {
  2 * counted.count(capture => reach(capture) > opening) > capture_count
}

// The longest opening that the capture is a whole tap of. An opening ends with an off, which a
// capture never has, so that's one more than its pulses. Every count in this file includes the off.
fn reach(capture: Capture) -> Int { capture.pulses.size + 1 }

fn reaching(opening: Int, captures: [Capture]) -> List<Capture> {
  captures.filter(capture => reach(capture) >= opening)
}

fn replayed_by(code: Code, captures: [Capture], tolerance: Tolerance) -> List<Capture> {
  captures.filter(capture => code.mismatch(capture, tolerance) is none)
}

proof fn longer_tap_has_no_more_captures(
  code: Code,
  longer: Code,
  opening: Int,
  captures: [Capture],
  tolerance: Tolerance,
) {
  require every capture in captures {
    if reach(capture) > opening and longer.replays(capture, tolerance) {
      code.replays(capture, tolerance)
    }
  }

  claim if do_most_go_past(opening, replayed_by(longer, captures, tolerance), captures.size) {
    do_most_go_past(opening, replayed_by(code, captures, tolerance), captures.size)
  }
}
