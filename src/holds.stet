// Guesses what a longer capture is, if most captures have a repeat of their own. It may be a hold
// of their whole message, or a slip onto another button.
import ./pulses { Micros, Tolerance, Window }
import ./search { Consensus, Search }
import ./shapes { frames_in, still_held_pulses }

// A hold or a slip can only take over by passing off the other captures as its taps, which end
// before its first round does. So there's nothing to guess unless a capture that repeats by itself
// is shorter than some capture's opening and repeat.
pub fn may_have_hold_or_slip(search: Search) -> Bool {
  repeating = members_that_repeat(search)
  shortest = repeating.map(member => search.captures[member].pulses.size).min() else return false
  repeating.any(member => search.own_shapes[member].size() > shortest)
}

// Returns a majority that agrees in a shape, and whose members each have its repeat by themselves.
pub fn majority_with_own_repeat(search: Search, majority: Int) -> Consensus? {
  repeating = members_that_repeat(search)
  for variant in [search, search.with_longer_openings()] {
    for shape in variant.shapes() {
      theirs = Set.of(repeating.filter(member => {
        search.own_shapes[member].repeat == shape.repeat
          and shape.is_heard_in(search.captures[member].pulses.size)
      }))

      if theirs.size < majority { continue }
      candidates = variant.candidates(shape).filter(candidate => theirs.has(candidate.member))
      if variant.largest_among(candidates, shape, majority) is some(group) { return group }
    }
  }

  none
}

pub fn led_by_holds(search: Search, theirs: Consensus, majority: Int) -> Search {
  search.led_by(List.filled_by(search.captures.size, at => is_hold(search, at, theirs, majority)))
}

pub fn led_by_all_but_slips(search: Search, theirs: Consensus) -> Search {
  search.led_by(List.filled_by(search.captures.size, at => not is_slip(search, at, theirs)))
}

fn members_that_repeat(search: Search) -> List<Size> {
  search.order.filter(member => search.own_shapes[member].repeat > 0)
}

// Whether the capture is the majority's whole message three times, with longer pauses between than
// any of theirs.
fn is_hold(search: Search, at: Size, theirs: Consensus, majority: Int) -> Bool {
  (capture, own) = (search.captures[at], search.own_shapes[at])
  if own.opening > 0 or own.rounds_in(capture.pulses.size) < 3 { return false }
  message = own.repeat - 1
  pause = min(capture.pulses[message], capture.pulses[message + own.repeat])
  theirs.members.count(member => search.captures[member].pulses.size == message) >= majority
    and theirs.members.all(member => {
      every place, off in search.captures[member].pulses { place % 2 == 0 or off < pause }
    })
}

// Whether the capture goes on to repeat only frames that the majority doesn't have. A repeat that
// may mean "still held" is never a slip.
fn is_slip(search: Search, at: Size, theirs: Consensus) -> Bool {
  (capture, own) = (search.captures[at], search.own_shapes[at])
  if own.repeat == 0 or own.repeat == still_held_pulses { return false }
  repeated = frames_in(capture.pulses, own.opening, own.size())
  not theirs.members.any(member => {
    frames_in(search.captures[member].pulses, 0, theirs.shape.size())
      .any(frame => repeated.any(other => are_alike(frame, other, search.tolerance)))
  })
}

fn are_alike(one: [Micros], other: [Micros], tolerance: Tolerance) -> Bool {
  one.size == other.size and every at, pulse in one {
    Window(pulse, tolerance).shared_with(Window(other[at], tolerance)) is not none
  }
}
