// Learns a button from its captures. The consensus and the grouping only propose a code. Which
// captures are accepted is decided here, by comparing each one with that code.
import ./codes { Code, Mismatch, max_pulses }
import ./consensus { Consensus, find_consensus, find_consensus_in, windows_of }
import ./grouping { group, group_by_band, mixes_bands }
import ./pulses { Capture, Tolerance }
import ./shapes { Shape, find_shape, shows_group_shape, shows_shape, shows_split }
import ./ticks { NoMultiple, Tick, is_rounded, round_lengths }

pub data Stray { capture: Capture, mismatch: Mismatch }

pub type Button {
  pub readonly tolerance: Tolerance,
  pub readonly code: Code,
  pub readonly accepted: List<Capture>,
  pub readonly strays: List<Stray>,
}
  claim every capture in @accepted { @code.replays(capture, @tolerance) }
  claim every stray in @strays { not @code.replays(stray.capture, @tolerance) }
  claim @accepted.size > @strays.size
  // No stored pulse is made up. The last gap may only have been heard a round earlier, and so may
  // the last round, if a round has joined an opening that was already one longer.
  claim any capture in @accepted {
    capture.pulses.size >= @code.shape.size() - 1
      or shows_split(
        capture.pulses,
        @code.shape.opening - 2 * @code.shape.repeat,
        @code.shape.repeat,
      )
  }
  // Nor is the repeat.
  claim any capture in @accepted {
    shows_shape(capture.pulses, @code.shape.opening, @code.shape.repeat)
  }
  // A tap only leaves out what may be the command if no majority was heard to send it.
  claim if @code.may_hide_command(@tolerance) {
    2 * @accepted.count(capture => @code.shape.is_heard_in(capture.pulses.size))
      <= @accepted.size + @strays.size
  }

// Among more captures than this, it can take very long to find the largest minority, so a refusal
// only says that no more than half agree.
const max_counted_captures = 32

pub type Refusal =
  | no_majority(agreeing: Int)
  | too_many_lengths(Int)
  | too_many_pulses(Int)
  | no_multiple(NoMultiple)
  | rounding_hides_command

// The button gets as few lengths as the tolerance allows.
pub fn learn(captures: [Capture], tolerance: Tolerance) -> Button {
  claim if succeeds { result.tolerance == tolerance }

  // Each capture is either accepted or reported.
  claim if succeeds {
    result.accepted.size + result.strays.size == captures.size and every capture in captures {
      result.accepted.has(capture) or any stray in result.strays { stray.capture == capture }
    }
  }

  claim if succeeds { result.divides(captures) }

  proposed = propose(captures, tolerance)
  code = with_whole_tap(proposed, captures, tolerance)
  judge(code, captures, tolerance, capture => proposed.mismatch(capture, tolerance) is none)
}

// The same button, with lengths of its own for each band. Returns none if it can't have those.
pub fn Button.with_lengths_apart(self, captures: [Capture]) -> Button? {
  proved require @divides(captures)
  claim if result is some(button) { button.tolerance == @tolerance and button.divides(captures) }

  shape = @code.shape
  var code = Code(shape, try group_by_band(windows_of(shape, @accepted, @tolerance)))

  // The new lengths still replay every accepted capture, so the shape keeps its evidence.
  prove every capture in @accepted { code.replays(capture, @tolerance) }
  prove is_shaped_from(code, captures, @tolerance)

  // Shared lengths may have hidden that the opening doesn't end with a round.
  if code.may_hide_command(@tolerance) and replays_whole_majority(code, captures, @tolerance) {
    code = joined(try code_of_whole_captures(shape, captures, @tolerance)) catch _ { return none }
  }

  button = judge(code, captures, @tolerance, capture => @agreed_with(capture))

  // If a round has joined, or the new lengths replay one more capture, the averages have changed.
  is_settled = code.shape == shape and button.accepted.size == @accepted.size
  if is_settled { button } else { button.with_lengths_apart(captures) }
}

// The same button, with each length rounded to a multiple of the step.
pub fn Button.rounded(self, captures: [Capture], tick: Tick) -> Button {
  proved require @divides(captures)
  claim if succeeds { result.tolerance == @tolerance and result.divides(captures) }
  claim if succeeds { is_rounded(result.code, tick) }
  claim if tick == 1 { succeeds and result == self }

  if @code.lengths.all(length => length % tick == 0) { return self }
  windows = windows_of(@code.shape, @accepted, @tolerance)
  code = round_lengths(@code, windows, tick) catch e { fail Refusal.no_multiple(e) }

  // The rounded lengths still replay every accepted capture, so the shape keeps its evidence.
  prove every capture in @accepted { code.replays(capture, @tolerance) }

  // Rounding may have pulled the end of the opening apart from the round that it stood for.
  if code.may_hide_command(@tolerance) and replays_whole_majority(code, captures, @tolerance) {
    if not @may_take_in_a_round() { fail Refusal.rounding_hides_command }
    prove is_split_from(code, captures, @tolerance)
    return judge(joined(code), captures, @tolerance, capture => @agreed_with(capture))
  }

  judge(code, captures, @tolerance, capture => @agreed_with(capture))
}

pub fn Button.mixes_bands(self) -> Bool {
  windows = windows_of(@code.shape, @accepted, @tolerance)
  mixes_bands(windows, place => @code.lengths[@code.references[place]])
}

// An opening is at most two rounds longer than that of some accepted capture.
fn Button.may_take_in_a_round(self) -> Bool {
  claim if result {
    any capture in @accepted {
      shows_group_shape(capture.pulses, @code.shape.opening, @code.shape.repeat)
    }
  }

  @accepted.any(capture => {
    own = find_shape(capture.pulses, @tolerance)
    own == @code.shape or own.with_longer_opening() == @code.shape
  })
}

// Whether the capture was accepted, or only ended too soon.
fn Button.agreed_with(self, capture: Capture) -> Bool {
  @strays.all(stray => stray.capture.line != capture.line or stray.mismatch is :too_short)
}

// Accepts the captures that the code replays. One that agreed with an earlier code, but is too
// short for this one, is said to end too soon, even if it also misses one of the new lengths.
fn judge(
  take code: Code,
  captures: [Capture],
  tolerance: Tolerance,
  agreed_before: fn(Capture) -> Bool,
) -> Button {
  proved require is_shaped_from(code, captures, tolerance)
  proved require if code.may_hide_command(tolerance) {
    not replays_whole_majority(code, captures, tolerance)
  }

  claim result.code == old code and result.tolerance == tolerance and result.divides(captures)
  claim every capture in captures {
    result.accepted.has(capture) or any stray in result.strays { stray.capture == capture }
  }

  var accepted = List<Capture>(), strays = List<Stray>()
  for done, capture in captures {
    invariant accepted == captures[..done].filter(earlier => code.replays(earlier, tolerance))
    invariant strays.map(stray => stray.capture)
      == captures[..done].filter(earlier => not code.replays(earlier, tolerance))

    if code.mismatch(capture, tolerance) is some(mismatch) {
      is_cut_off = not code.shape.allows(capture.pulses.size) and agreed_before(capture)
      strays.push(Stray { capture, mismatch: if is_cut_off { :too_short } else { mismatch } })
    } else {
      accepted.push(capture)
    }
  }

  if accepted.size <= strays.size { panic("a code replays the captures that it was made from") }

  Button { tolerance, code, accepted, strays }
}

// The accepted captures are just those that the code replays, and the strays are all the rest.
pub spec fn Button.divides(self, captures: [Capture]) -> Bool {
  @accepted.size + @strays.size == captures.size
    and @accepted == captures.filter(capture => @code.replays(capture, @tolerance))
    and @strays.map(stray => stray.capture)
      == captures.filter(capture => not @code.replays(capture, @tolerance))
}

// Whether this button's code would do for every accepted capture of the other. That suggests a
// capture of the wrong button, or a tolerance so wide that it hides the difference.
pub fn Button.passes_for(self, other: Button) -> Bool {
  other.accepted.all(capture => @code.mismatch(capture, @tolerance) is none)
}

// The code replays a capture that's evidence for its opening and its repeat.
spec fn is_split_from(code: Code, captures: [Capture], tolerance: Tolerance) -> Bool {
  any capture in captures {
    code.replays(capture, tolerance)
      and shows_group_shape(capture.pulses, code.shape.opening, code.shape.repeat)
  }
}

// The same, if its opening may have taken in a round since.
spec fn is_shaped_from(code: Code, captures: [Capture], tolerance: Tolerance) -> Bool {
  any capture in captures {
    code.replays(capture, tolerance)
      and shows_shape(capture.pulses, code.shape.opening, code.shape.repeat)
  }
}

fn propose(captures: [Capture], tolerance: Tolerance) -> Code {
  claim if succeeds { is_split_from(result, captures, tolerance) }

  half = captures.size / 2
  at_least = if captures.size <= max_counted_captures { 1 } else { half + 1 }
  consensus = find_consensus(captures, tolerance, at_least) else fail Refusal.no_majority(half)
  agreeing = consensus.members.size
  if agreeing <= half { fail Refusal.no_majority(agreeing) }
  code_for(consensus)
}

fn code_for(consensus: Consensus) -> Code {
  shape = consensus.shape
  if shape.size() > max_pulses { fail Refusal.too_many_pulses(shape.size()) }
  grouping = group(consensus.windows) catch e { fail Refusal.too_many_lengths(e.needed) }
  Code(shape, grouping)
}

// The controller sends only the opening for a tap, and that may be just a lead-in that all of the
// remote's buttons share. So a round is added to it, if most captures have that round.
fn with_whole_tap(take code: Code, captures: [Capture], tolerance: Tolerance) -> Code {
  claim if succeeds and is_split_from(old code, captures, tolerance) {
    is_shaped_from(result, captures, tolerance)
  }

  claim if succeeds and result.may_hide_command(tolerance) {
    not replays_whole_majority(result, captures, tolerance)
  }

  if not code.may_hide_command(tolerance) { return code }
  stops_sooner = captures.any(capture => {
    not code.shape.is_heard_in(capture.pulses.size) and code.mismatch(capture, tolerance) is none
  })

  // Those that stop sooner will be strays, so they get no say in the group or its lengths.
  if stops_sooner and code_of_whole_captures(code.shape, captures, tolerance) is some(regrouped) {
    return joined(regrouped)
  }

  if not stops_sooner or replays_whole_majority(code, captures, tolerance) { return joined(code) }

  // The whole ones may only agree in another shape. If they don't, the shorter ones are taps.
  whole = captures.filter(capture => code.shape.is_heard_in(capture.pulses.size))
  other = find_consensus(whole, tolerance, captures.size / 2 + 1) else return code
  with_whole_tap(code_for(other), captures, tolerance)
}

// Returns none unless the captures that have all of the shape include a majority that agrees in it.
fn code_of_whole_captures(shape: Shape, captures: [Capture], tolerance: Tolerance) -> Code? {
  claim if succeeds and result is some(code) {
    code.shape == shape and is_split_from(code, captures, tolerance)
  }

  whole = captures.filter(capture => shape.is_heard_in(capture.pulses.size))
  code_for(try find_consensus_in(shape, whole, tolerance, captures.size / 2 + 1))
}

fn replays_whole_majority(code: Code, captures: [Capture], tolerance: Tolerance) -> Bool {
  accepted = captures.filter(capture => code.mismatch(capture, tolerance) is none)
  2 * accepted.count(capture => code.shape.is_heard_in(capture.pulses.size)) > captures.size
}

fn joined(code: Code) -> Code {
  size = code.shape.size() + code.shape.repeat
  if size > max_pulses { fail Refusal.too_many_pulses(size) }
  code.with_round_in_opening()
}
