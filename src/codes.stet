// A button's code: a few lengths, and a sequence of references to them.
import ./grouping { Grouping, max_lengths }
import ./pulses { Capture, Micros, Tolerance, is_within }
import ./shapes { Added, Shape, shows_shape, still_held_pulses }

pub const max_pulses = 65_535  // The file counts them in two bytes.

pub data Code { shape: Shape, lengths: List<Micros>, references: List<Size> }
  where references.size == shape.size(),
    references.size <= max_pulses,
    lengths.size <= max_lengths,
    every reference in references { reference < lengths.size }

// The grouping has the places that were heard. Any others get the length of a round earlier.
pub fn Code.new(shape: Shape, take grouping: Grouping) -> Code {
  claim result.shape == shape and result.lengths == (old grouping).lengths
  claim every place, reference in (old grouping).references {
    place < result.references.size and result.references[place] == reference
  }

  Grouping { lengths, references: heard } = take grouping
  var references = heard
  while references.size < shape.size() {
    references.push(references[references.size - shape.repeat])
  }

  Code { shape, lengths, references }
}

// Returns pulse `at` of a button that's held for ever, or none if it has stopped by then.
pub fn Code.pulse(self, at: Size) -> Micros? { @lengths[@references[try @shape.place(at)]] }

// Whether the command may be in the repeating part, and not in what a tap sends. Two flashes can
// only say "still held", and many remotes' openings already end with a round, but for its gap.
pub fn Code.may_hide_command(self, tolerance: Tolerance) -> Bool {
  Shape { opening, repeat } = @shape
  if opening == 0 or repeat <= still_held_pulses { return false }
  opening < repeat or any at in opening..opening + repeat - 1 {
    earlier = @lengths[@references[at - repeat]]
    later = @lengths[@references[at]]
    100 * (earlier - later).abs() > tolerance * (earlier + later)
  }
}

// The same signal, with some or all of the first round in the opening, so that a tap sends that
// too. The repeat keeps its length, and goes on from there.
pub fn Code.with_opening(self, opening: Size) -> Code {
  require @shape.repeat > 0, opening % 2 == 0, @shape.opening <= opening <= @shape.size()
  require opening + @shape.repeat <= max_pulses
  claim result.shape == Shape { opening, repeat: @shape.repeat }
  claim if opening == @shape.size() {
    every tolerance: Tolerance { not result.may_hide_command(tolerance) }
  }

  claim every at: Size { result.pulse(at) == @pulse(at) }

  Code {
    shape: Shape { opening, repeat: @shape.repeat },
    lengths: @lengths,
    references: @references + @references[@shape.opening..opening],
  }
}

pub type Mismatch = differs(at: Size, captured: Micros, replayed: Micros) | too_long | too_short

// Says why the code doesn't replay this capture, or returns none if it does.
pub fn Code.mismatch(self, capture: Capture, tolerance: Tolerance) -> Mismatch? {
  claim (result is none) == @replays(capture, tolerance)

  for at, captured in capture.pulses {
    replayed = @pulse(at) else return :too_long
    if not is_within(replayed, captured, tolerance) { return :differs(at, captured, replayed) }
  }

  if @shape.allows(capture.pulses.size) { none } else { :too_short }
}

pub spec fn Code.replays(self, capture: Capture, tolerance: Tolerance) -> Bool {
  @shape.allows(capture.pulses.size) and every at, captured in capture.pulses {
    @pulse(at) is some(replayed) and is_within(replayed, captured, tolerance)
  }
}

// Whether the code replays a capture that's evidence for its shape.
pub spec fn Code.is_shown_by(
  self,
  captures: [Capture],
  tolerance: Tolerance,
  added: Added,
) -> Bool {
  any capture in captures {
    @replays(capture, tolerance)
      and shows_shape(capture.pulses, @shape.opening, @shape.repeat, added)
  }
}
