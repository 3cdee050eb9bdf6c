// Learns a button from its captures. The consensus and the grouping only propose a code. Which
// captures are accepted is decided here, by comparing each one with that code.
import ./codes { Code, Mismatch }
import ./grouping { TooManyLengths, group_by_band, mixes_bands }
import ./proposals { Refusal, propose }
import ./pulses { Capture, Tolerance }
import ./shapes { shows_shape }
import ./taps {
  cuts_tap_short, whole_tap_after_banding, whole_tap_after_proposing, whole_tap_after_rounding,
}
import ./ticks { NoMultiple, Tick, is_rounded, round_lengths }
import ./windows { windows_of }

pub data Stray { capture: Capture, mismatch: Mismatch }

pub type Button {
  pub readonly tolerance: Tolerance,
  pub readonly code: Code,
  pub readonly accepted: List<Capture>,
  pub readonly strays: List<Stray>,
}
  claim every capture in @accepted { @code.replays(capture, @tolerance) }
  claim every stray in @strays { not @code.replays(stray.capture, @tolerance) }
  claim @accepted.size > @strays.size
  // No stored pulse is made up. The last gap may only have been heard a round earlier, and so may
  // the last round, if some of a round was added to an opening that was already one longer.
  claim any capture in @accepted {
    capture.pulses.size >= @code.shape.size() - 1
      or shows_shape(
        capture.pulses,
        @code.shape.opening - @code.shape.repeat,
        @code.shape.repeat,
        :up_to_one_round,
      )
  }
  // Nor is the repeat.
  claim any capture in @accepted {
    shows_shape(capture.pulses, @code.shape.opening, @code.shape.repeat, :up_to_two_rounds)
  }
  // A tap only leaves out what may be the command if no majority was heard to send any more.
  claim if @code.may_hide_command(@tolerance) {
    2 * @accepted.count(capture => capture.pulses.size > @code.shape.opening)
      <= @accepted.size + @strays.size
  }

// The button gets as few lengths as the tolerance allows.
pub fn learn(captures: [Capture], tolerance: Tolerance) -> Button {
  claim if succeeds { result.tolerance == tolerance }

  // Each capture is either accepted or reported.
  claim if succeeds {
    result.accepted.size + result.strays.size == captures.size and every capture in captures {
      result.accepted.has(capture) or any stray in result.strays { stray.capture == capture }
    }
  }

  claim if succeeds { result.divides(captures) }

  proposed = propose(captures, tolerance)
  code = whole_tap_after_proposing(proposed, captures, tolerance)
  judge(code, captures, tolerance, capture => proposed.mismatch(capture, tolerance) is none)
}

// The same button, with lengths of its own for each band. Returns none if it can't have those.
pub fn Button.with_lengths_apart(self, captures: [Capture]) -> Button? {
  proved require @divides(captures)
  claim if result is some(button) { button.tolerance == @tolerance and button.divides(captures) }

  shape = @code.shape
  banded = Code(shape, try group_by_band(windows_of(shape, @accepted, @tolerance)))

  // The new lengths still replay every accepted capture, so the shape keeps its evidence.
  prove every capture in @accepted { banded.replays(capture, @tolerance) }

  code = try whole_tap_after_banding(banded, captures, @tolerance)
  button = judge(code, captures, @tolerance, capture => @agreed_with(capture))

  // If the tap was lengthened, or the new lengths replay one more capture, the averages have
  // changed.
  is_settled = code.shape == shape and button.accepted.size == @accepted.size
  if is_settled { button } else { button.with_lengths_apart(captures) }
}

// The same button, with each length rounded to a multiple of the step, or split into two. If that
// gives it too many and `may_regroup` is set, it's grouped afresh, with no regard for its bands.
pub fn Button.rounded(self, captures: [Capture], tick: Tick, may_regroup: Bool = false) -> Button {
  proved require @divides(captures)
  claim if succeeds { result.tolerance == @tolerance and result.divides(captures) }
  claim if succeeds { is_rounded(result.code, tick) }
  claim if tick == 1 { succeeds and result == self }

  if @code.lengths.all(length => length % tick == 0) { return self }
  windows = windows_of(@code.shape, @accepted, @tolerance)
  rounded = round_lengths(@code, windows, tick, may_regroup) catch e {
    match e {
      NoMultiple(missing) => fail Refusal.no_multiple(missing)
      TooManyLengths(many) => fail Refusal.too_many_lengths(many.needed)
    }
  }

  // The rounded lengths still replay every accepted capture, so the shape keeps its evidence.
  prove every capture in @accepted { rounded.replays(capture, @tolerance) }

  code = whole_tap_after_rounding(rounded, @accepted, captures, @tolerance)
  judge(code, captures, @tolerance, capture => @agreed_with(capture))
}

pub fn Button.mixes_bands(self) -> Bool {
  windows = windows_of(@code.shape, @accepted, @tolerance)
  mixes_bands(windows, place => @code.lengths[@code.references[place]])
}

// Whether the capture was accepted, or only ended too soon.
fn Button.agreed_with(self, capture: Capture) -> Bool {
  @strays.all(stray => stray.capture.line != capture.line or stray.mismatch is :too_short)
}

// Accepts the captures that the code replays. One that agreed with an earlier code, but is too
// short for this one, is said to end too soon, even if it also misses one of the new lengths.
fn judge(
  take code: Code,
  captures: [Capture],
  tolerance: Tolerance,
  agreed_before: fn(Capture) -> Bool,
) -> Button {
  proved require code.is_shown_by(captures, tolerance, :up_to_two_rounds)
  proved require not cuts_tap_short(code, captures, tolerance)
  claim result.code == old code and result.tolerance == tolerance and result.divides(captures)
  claim every capture in captures {
    result.accepted.has(capture) or any stray in result.strays { stray.capture == capture }
  }

  var accepted = List<Capture>(), strays = List<Stray>()
  for done, capture in captures {
    invariant accepted == captures[..done].filter(earlier => code.replays(earlier, tolerance))

    // The strays are all the others so far.
    invariant strays.map(stray => stray.capture)
      == captures[..done].filter(earlier => not code.replays(earlier, tolerance))

    if code.mismatch(capture, tolerance) is some(mismatch) {
      is_cut_off = not code.shape.allows(capture.pulses.size) and agreed_before(capture)
      strays.push(Stray { capture, mismatch: if is_cut_off { :too_short } else { mismatch } })
    } else {
      accepted.push(capture)
    }
  }

  if accepted.size <= strays.size { panic("a code replays the captures that it was made from") }

  Button { tolerance, code, accepted, strays }
}

// The accepted captures are just those that the code replays, and the strays are all the rest.
pub spec fn Button.divides(self, captures: [Capture]) -> Bool {
  @accepted.size + @strays.size == captures.size
    and @accepted == captures.filter(capture => @code.replays(capture, @tolerance))
    and @strays.map(stray => stray.capture)
      == captures.filter(capture => not @code.replays(capture, @tolerance))
}

// Whether this button's code would do for every accepted capture of the other. That suggests a
// capture of the wrong button, or a tolerance so wide that it hides the difference.
pub fn Button.passes_for(self, other: Button) -> Bool {
  other.accepted.all(capture => @code.mismatch(capture, @tolerance) is none)
}
