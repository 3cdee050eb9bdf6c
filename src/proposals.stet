// Proposes a code for the signal that most of a button's captures agree on, or says why there's
// none.
import ./codes { Code, max_pulses }
import ./consensus { find_consensus }
import ./grouping { group }
import ./pulses { Capture, Tolerance }
import ./search { Consensus }
import ./ticks { NoMultiple }

// Among more captures than this, it can take very long to find the largest minority, so a refusal
// only says that no more than half agree.
const max_counted_captures = 32

pub type Refusal =
  | no_majority(agreeing: Int)
  | too_many_lengths(Int)
  | too_many_pulses(Int)
  | no_multiple(NoMultiple)
  | rounding_hides_command

pub fn propose(captures: [Capture], tolerance: Tolerance) -> Code {
  claim if succeeds { result.is_shown_by(captures, tolerance, :up_to_one_round) }

  half = captures.size / 2
  at_least = if captures.size <= max_counted_captures { 1 } else { half + 1 }
  consensus = find_consensus(captures, tolerance, at_least) else fail Refusal.no_majority(half)
  agreeing = consensus.members.size
  if agreeing <= half { fail Refusal.no_majority(agreeing) }
  code_for(consensus)
}

pub fn code_for(consensus: Consensus) -> Code {
  claim if succeeds { result.shape == consensus.shape }
  claim if succeeds {
    every place, window in consensus.windows {
      window.has(result.lengths[result.references[place]])
    }
  }

  shape = consensus.shape
  if shape.size() > max_pulses { fail Refusal.too_many_pulses(shape.size()) }
  grouping = group(consensus.windows) catch e { fail Refusal.too_many_lengths(e.needed) }
  Code(shape, grouping)
}
