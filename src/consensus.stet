// Finds the signal that most of a button's captures agree on.
import ./candidates { Candidate, largest_group }
import ./pulses { Capture, Micros, Tolerance, Window }
import ./shapes { Shape, find_shape, frames_in, shows_shape, shows_split, still_held_pulses }
import ./windows { are_inside, can_agree, folded, narrow, suit }

// For each stored place, the lengths that suit every pulse that the members have there. A member is
// a capture's place in the list. The last gap has no window if no member gets that far.
pub data Consensus { shape: Shape, windows: List<Window>, members: List<Size> }

// A button's captures, each with the shape that it has by itself. A group needs a leader, which
// gives it that shape, or the same with a longer opening. Ties are settled by `order`, which goes
// by the captures' pulses, so that the order of the lines makes no difference.
type Search {
  captures: [Capture],
  own_shapes: List<Shape>,
  order: List<Size>,
  tolerance: Tolerance,
  may_lead: List<Bool>,
  has_longer_openings: Bool = false,
}
  claim @own_shapes.size == @captures.size and every member, own in @own_shapes {
    shows_split(@captures[member].pulses, own.opening, own.repeat)
  }

// Returns the best group that agrees in the shape of one of its members. If most captures have a
// repeat of their own, a hold of their whole message outranks them, and a slip onto another button
// leads no group. Returns none if the group would have fewer than `at_least` members.
pub fn find_consensus(captures: [Capture], tolerance: Tolerance, at_least: Int = 1) -> Consensus? {
  claim if result is some(consensus) {
    any capture in captures { consensus.is_led_by(capture, tolerance) }
  }

  search = Search(captures, tolerance)
  if not search.may_have_hold_or_slip() { return search.best_with_any_opening(at_least) }

  majority = max(captures.size / 2 + 1, at_least)
  theirs =
    search.majority_with_own_repeat(majority) else return search.best_with_any_opening(at_least)
  holds = search.led_by((capture, own) => search.is_hold(capture, own, theirs, majority))
  if holds.best_group(majority) is some(held) { return held }

  no_slips = search.led_by((capture, own) => not search.is_slip(capture, own, theirs))
  no_slips.best_with_any_opening(at_least)
}

// Returns the largest group that agrees in this shape, which has to be one of its members' own.
pub fn find_consensus_in(
  shape: Shape,
  captures: [Capture],
  tolerance: Tolerance,
  at_least: Int,
) -> Consensus? {
  claim if result is some(consensus) {
    consensus.shape == shape and any capture in captures { consensus.is_led_by(capture, tolerance) }
  }

  search = Search(captures, tolerance)
  search.largest_among(search.candidates(shape), shape, at_least)
}

fn Search.new(captures: [Capture], tolerance: Tolerance) -> Search {
  own_shapes = captures.map(capture => find_shape(capture.pulses, tolerance))
  var order = List<Size>.filled_by(captures.size, member => member)
  order.sort_by(member => captures[member].pulses[..])
  Search { captures, own_shapes, order, tolerance, may_lead: List.filled(captures.size, true) }
}

// The same search, in which a leader's first round is part of its opening.
fn Search.with_longer_openings(self) -> Search { Search { ..self, has_longer_openings: true } }

// The same search, in which only these captures may lead a group. `may_lead` is given each with its
// own shape.
fn Search.led_by(self, may_lead: fn(Capture, Shape) -> Bool) -> Search {
  claim result.captures == @captures and result.tolerance == @tolerance

  leaders =
    List.filled_by(@captures.size, member => may_lead(@captures[member], @own_shapes[member]))
  Search { ..self, may_lead: leaders }
}

// The shape of a group that this capture leads, or none if it can't lead one.
fn Search.shape_led_by(self, member: Size) -> Shape? {
  claim if result is some(shape) {
    shows_shape(@captures[member].pulses, shape.opening, shape.repeat, :one_round_or_nothing)
  }

  if not @may_lead[member] { return none }
  own = @own_shapes[member]
  if @has_longer_openings { own.with_longer_opening() } else { own }
}

// The shapes that a group may have, from the smallest up.
fn Search.shapes(self) -> List<Shape> {
  var shapes = @order.filter_map(member => @shape_led_by(member))
  shapes.sort_by(shape => (shape.size(), shape.opening))
  shapes.dedup()
  shapes
}

// A hold or a slip can only take over by passing off the other captures as its taps, which end
// before its first round does. So there's nothing to guess unless a capture that repeats by itself
// is shorter than some capture's opening and repeat.
fn Search.may_have_hold_or_slip(self) -> Bool {
  repeating = @order.filter(member => @own_shapes[member].repeat > 0)
  shortest = repeating.map(member => @captures[member].pulses.size).min() else return false
  repeating.any(member => @own_shapes[member].size() > shortest)
}

// Returns a majority that agrees in a shape, and whose members each have its repeat by themselves.
fn Search.majority_with_own_repeat(self, majority: Int) -> Consensus? {
  for search in [self, @with_longer_openings()] {
    for shape in search.shapes() {
      if shape.repeat == 0 { continue }
      theirs = Set.of(@order.filter(member => {
        @own_shapes[member].repeat == shape.repeat
          and shape.is_heard_in(@captures[member].pulses.size)
      }))

      if theirs.size < majority { continue }
      candidates = search.candidates(shape).filter(candidate => theirs.has(candidate.member))
      if search.largest_among(candidates, shape, majority) is some(group) { return group }
    }
  }

  none
}

// Whether the capture is the majority's whole message three times, with longer pauses between than
// any of theirs.
fn Search.is_hold(self, capture: Capture, own: Shape, theirs: Consensus, majority: Int) -> Bool {
  if own.opening > 0 or own.rounds_in(capture.pulses.size) < 3 { return false }
  message = own.repeat - 1
  pause = min(capture.pulses[message], capture.pulses[message + own.repeat])
  theirs.members.count(member => @captures[member].pulses.size == message) >= majority
    and theirs.members.all(member => {
      every at, off in @captures[member].pulses { at % 2 == 0 or off < pause }
    })
}

// Whether the capture goes on to repeat only frames that the majority doesn't have, and which
// can't be a "still held".
fn Search.is_slip(self, capture: Capture, own: Shape, theirs: Consensus) -> Bool {
  if own.repeat == 0 or own.repeat == still_held_pulses { return false }
  repeated = frames_in(capture.pulses, own.opening, own.size())
  not theirs.members.any(member => {
    frames_in(@captures[member].pulses, 0, theirs.shape.size())
      .any(frame => repeated.any(other => are_alike(frame, other, @tolerance)))
  })
}

fn are_alike(one: [Micros], other: [Micros], tolerance: Tolerance) -> Bool {
  one.size == other.size and every at, pulse in one {
    Window(pulse, tolerance).shared_with(Window(other[at], tolerance)) is not none
  }
}

spec fn Search.has_leader_of(self, consensus: Consensus) -> Bool {
  any capture in @captures { consensus.is_led_by(capture, @tolerance) }
}

// If the best group is no majority, the first round may be what they differ in, so each shape is
// also tried with that in its opening.
fn Search.best_with_any_opening(self, at_least: Int) -> Consensus? {
  claim if result is some(consensus) { @has_leader_of(consensus) }

  best = @best_group(at_least)
  if best is some(group) and 2 * group.members.size > @captures.size { return best }

  to_win = if best is some(group) { group.members.size + 1 } else { at_least }
  @with_longer_openings().best_group(to_win) else best
}

// Returns the largest group, and of those the one with the smallest shape, unless another's repeat
// is heard more. But a majority that repeats doesn't give way to a shape that only adds noise.
fn Search.best_group(self, at_least: Int) -> Consensus? {
  claim if result is some(consensus) { @has_leader_of(consensus) }

  shapes = @shapes()
  var best: Consensus? = none, to_win = at_least
  for shape in shapes {
    if @captures.count(capture => shape.allows(capture.pulses.size)) < to_win { continue }
    if best is some(smaller) and 2 * smaller.members.size > @captures.size {
      if only_adds_noise(shape, smaller.shape, @captures, @tolerance) { continue }
    }

    group = @largest_among(@candidates(shape), shape, to_win) else continue
    to_win = group.members.size + 1
    best = group
  }

  @settle_tie(try best, shapes)
}

// Two quick presses look like a frame that repeats, but a real hold has its repeat more times.
fn Search.settle_tie(self, smallest: Consensus, shapes: [Shape]) -> Consensus {
  claim result == smallest or @has_leader_of(result)

  size = smallest.members.size
  rounds = @most_rounds(smallest)
  is_beaten = shapes.any(shape => {
    shape.repeat != smallest.shape.repeat
      and @captures.any(capture => shape.rounds_in(capture.pulses.size) > rounds)
      and @longest_held(shape, size) is some(other)
      and @beats(other, smallest)
  })

  if not is_beaten { return smallest }

  // Each shape gets its best chance, so the smallest may still win with another group.
  tied = shapes.filter_map(shape => @longest_held(shape, size))
  tied.min_by(group => (tied.any(other => @beats(other, group)), group.shape != smallest.shape))
    else panic("a group has beaten the smallest")
}

fn Search.beats(self, one: Consensus, other: Consensus) -> Bool {
  one.shape.repeat != other.shape.repeat and @most_rounds(one) > @most_rounds(other)
}

fn Search.most_rounds(self, group: Consensus) -> Int {
  group.members.map(member => group.shape.rounds_in(@captures[member].pulses.size)).max()
    else panic("a group has a leader")
}

// If the shape's largest groups have this size, returns the one with the longest capture.
fn Search.longest_held(self, shape: Shape, size: Size) -> Consensus? {
  claim if result is some(consensus) { @has_leader_of(consensus) }

  candidates = @candidates(shape)
  if (try largest_group(candidates, size)).size > size { return none }
  for longest in candidates.sorted_by(candidate => -@captures[candidate.member].pulses.size) {
    allies = candidates.filter(candidate => can_agree(candidate.windows, longest.windows))
    if @largest_among(allies, shape, size) is some(group) { return group }
  }

  none
}

fn Search.candidates(self, shape: Shape) -> List<Candidate> {
  claim every candidate in result { @is_candidate(candidate, shape) }

  @order.filter_map(member => {
    if not shape.allows(@captures[member].pulses.size) { return none }
    windows = try folded(@captures[member], shape, @tolerance)
    Candidate { member, windows, may_lead: @shape_led_by(member) == shape }
  })
}

spec fn Search.is_candidate(self, candidate: Candidate, shape: Shape) -> Bool {
  candidate.member < @captures.size
    and suit(candidate.windows, shape, @captures[candidate.member], @tolerance)
    and if candidate.may_lead {
      shows_shape(
        @captures[candidate.member].pulses,
        shape.opening,
        shape.repeat,
        :one_round_or_nothing,
      )
    }
}

fn Search.largest_among(self, candidates: [Candidate], shape: Shape, at_least: Int) -> Consensus? {
  proved require every candidate in candidates { @is_candidate(candidate, shape) }
  claim if result is some(consensus) { consensus.shape == shape and @has_leader_of(consensus) }

  agreed(shape, candidates, try largest_group(candidates, at_least))
}

// If a capture has all of the larger shape, and the smaller one's repeat replays it too, then what
// the larger one stores besides is just more rounds, and they differ only by their noise.
fn only_adds_noise(
  larger: Shape,
  smaller: Shape,
  captures: [Capture],
  tolerance: Tolerance,
) -> Bool {
  smaller.repeat > 0 and captures.any(capture => {
    capture.pulses.size >= larger.size() - 1
      and folded(capture, smaller, tolerance) is not none
      and folded(capture, larger, tolerance) is not none
  })
}

// The capture is evidence for the shape, and any code that keeps to the windows replays it.
pub spec fn Consensus.is_led_by(self, capture: Capture, tolerance: Tolerance) -> Bool {
  shows_shape(capture.pulses, @shape.opening, @shape.repeat, :one_round_or_nothing)
    and suit(@windows, @shape, capture, tolerance)
}

fn agreed(shape: Shape, candidates: [Candidate], group: [Size]) -> Consensus {
  claim result.shape == shape
  claim every at in group {
    at < candidates.size and are_inside(result.windows, candidates[at].windows)
  }

  var windows = List<Window>()
  for at in group { narrow(edit windows, candidates[at].windows) }
  Consensus { shape, windows, members: group.map(at => candidates[at].member) }
}
