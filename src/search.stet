// Looks for the captures that agree in one shape at a time.
import ./candidates { Candidate, largest_group }
import ./pulses { Capture, Tolerance, Window }
import ./shapes { Shape, find_shape, shows_shape, shows_split }
import ./windows { are_inside, folded, narrow, suit }

// For each stored place, the lengths that suit every pulse that the members have there. A member is
// a capture's place in the list. The last gap has no window if no member gets that far.
pub data Consensus { shape: Shape, windows: List<Window>, members: List<Size> }

// The capture is evidence for the shape, and any code that keeps to the windows replays it.
pub spec fn Consensus.is_led_by(self, capture: Capture, tolerance: Tolerance) -> Bool {
  shows_shape(capture.pulses, @shape.opening, @shape.repeat, :one_round_or_nothing)
    and suit(@windows, @shape, capture, tolerance)
}

// A button's captures, each with the shape that it has by itself. A group needs a leader, which
// gives it that shape, or the same with a longer opening. Ties are settled by `order`, which goes
// by the captures' pulses, so that the order of the lines makes no difference.
pub type Search {
  pub readonly captures: [Capture],
  pub readonly own_shapes: List<Shape>,
  pub readonly order: List<Size>,
  pub readonly tolerance: Tolerance,
  may_lead: List<Bool>,
  has_longer_openings: Bool = false,
}
  claim @own_shapes.size == @captures.size and every member, own in @own_shapes {
    shows_split(@captures[member].pulses, own.opening, own.repeat)
  }

pub fn Search.new(captures: [Capture], tolerance: Tolerance) -> Search {
  own_shapes = captures.map(capture => find_shape(capture.pulses, tolerance))
  var order = List<Size>.filled_by(captures.size, member => member)
  order.sort_by(member => captures[member].pulses[..])
  Search { captures, own_shapes, order, tolerance, may_lead: List.filled(captures.size, true) }
}

// The same search, in which a leader's first round is part of its opening.
pub fn Search.with_longer_openings(self) -> Search { Search { ..self, has_longer_openings: true } }

// The same search, in which only the captures that are marked true may lead a group.
pub fn Search.led_by(self, take may_lead: List<Bool>) -> Search {
  require may_lead.size == @captures.size
  claim result.captures == @captures and result.tolerance == @tolerance

  Search { ..self, may_lead }
}

// The shape of a group that this capture leads, or none if it can't lead one.
fn Search.shape_led_by(self, member: Size) -> Shape? {
  claim if result is some(shape) {
    shows_shape(@captures[member].pulses, shape.opening, shape.repeat, :one_round_or_nothing)
  }

  if not @may_lead[member] { return none }
  own = @own_shapes[member]
  if @has_longer_openings { own.with_longer_opening() } else { own }
}

// The shapes that a group may have, from the smallest up.
pub fn Search.shapes(self) -> List<Shape> {
  var shapes = @order.filter_map(member => @shape_led_by(member))
  shapes.sort_by(shape => (shape.size(), shape.opening))
  shapes.dedup()
  shapes
}

pub fn Search.candidates(self, shape: Shape) -> List<Candidate> {
  claim every candidate in result { @is_candidate(candidate, shape) }

  @order.filter_map(member => {
    if not shape.allows(@captures[member].pulses.size) { return none }
    windows = try folded(@captures[member], shape, @tolerance)
    Candidate { member, windows, may_lead: @shape_led_by(member) == shape }
  })
}

spec fn Search.is_candidate(self, candidate: Candidate, shape: Shape) -> Bool {
  candidate.member < @captures.size
    and suit(candidate.windows, shape, @captures[candidate.member], @tolerance)
    and if candidate.may_lead {
      shows_shape(
        @captures[candidate.member].pulses,
        shape.opening,
        shape.repeat,
        :one_round_or_nothing,
      )
    }
}

pub fn Search.largest_among(
  self,
  candidates: [Candidate],
  shape: Shape,
  at_least: Int,
) -> Consensus? {
  proved require every candidate in candidates { @is_candidate(candidate, shape) }
  claim if result is some(consensus) { consensus.shape == shape and @has_leader_of(consensus) }

  agreed(shape, candidates, try largest_group(candidates, at_least))
}

pub spec fn Search.has_leader_of(self, consensus: Consensus) -> Bool {
  any capture in @captures { consensus.is_led_by(capture, @tolerance) }
}

fn agreed(shape: Shape, candidates: [Candidate], group: [Size]) -> Consensus {
  claim result.shape == shape
  claim every at in group {
    at < candidates.size and are_inside(result.windows, candidates[at].windows)
  }

  var windows = List<Window>()
  for at in group { narrow(edit windows, candidates[at].windows) }
  Consensus { shape, windows, members: group.map(at => candidates[at].member) }
}
