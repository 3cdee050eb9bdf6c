// Finds the signal that most of a button's captures agree on.
import ./holds {
  led_by_all_but_slips, led_by_holds, majority_with_own_repeat, may_have_hold_or_slip,
}
import ./pulses { Capture, Tolerance }
import ./ranking { best_group, best_with_any_opening }
import ./search { Consensus, Search }
import ./shapes { Shape }

// Returns the best group that agrees in the shape of one of its members. If most captures have a
// repeat of their own, a hold of their whole message outranks them, and a slip onto another button
// leads no group. Returns none if the group would have fewer than `at_least` members.
pub fn find_consensus(captures: [Capture], tolerance: Tolerance, at_least: Int = 1) -> Consensus? {
  claim if result is some(consensus) {
    any capture in captures { consensus.is_led_by(capture, tolerance) }
  }

  search = Search(captures, tolerance)
  if not may_have_hold_or_slip(search) { return best_with_any_opening(search, at_least) }

  majority = max(captures.size / 2 + 1, at_least)
  theirs =
    majority_with_own_repeat(search, majority) else return best_with_any_opening(search, at_least)
  best_group(led_by_holds(search, theirs, majority), majority)
    else best_with_any_opening(led_by_all_but_slips(search, theirs), at_least)
}

// Returns the largest group that agrees in this shape, which has to be one of its members' own.
pub fn find_consensus_in(
  shape: Shape,
  captures: [Capture],
  tolerance: Tolerance,
  at_least: Int,
) -> Consensus? {
  claim if result is some(consensus) {
    consensus.shape == shape and any capture in captures { consensus.is_led_by(capture, tolerance) }
  }

  search = Search(captures, tolerance)
  search.largest_among(search.candidates(shape), shape, at_least)
}
