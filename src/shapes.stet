// Separates a button's opening burst from the part that repeats while it's held.
import ./pulses { Micros, Tolerance, Window }

// Two flashes, each with its off. NEC repeats those to say only that the button is still held.
pub const still_held_pulses = 4

// How many pulses are sent once, and how many then repeat. The controller takes even places for on,
// so a repeating part has to be whole pairs, or the end of one round would run into the next.
pub data Shape { opening: Size, repeat: Size }
  where if repeat == 0 { opening % 2 == 1 } else { opening % 2 == 0 and repeat % 2 == 0 }

pub fn Shape.size(self) -> Int { @opening + @repeat }

// The shape with its first round as part of the opening, or none if it doesn't repeat.
pub fn Shape.with_longer_opening(self) -> Shape? {
  if @repeat == 0 { none } else { Shape { opening: @size(), repeat: @repeat } }
}

// Returns the stored place that a held button sends as pulse `at`, or none if it has stopped.
pub fn Shape.place(self, at: Size) -> Size? {
  claim (result is none) == (@repeat == 0 and at >= @opening)
  claim if result is some(place) { place < @size() }

  // Pulses that are sent one after the other are never both on or both off.
  claim if result is some(place) { place % 2 == at % 2 }

  if at < @opening { return at }
  if @repeat == 0 { return none }
  @opening + (at - @opening) % @repeat
}

// Whether one press could give this many pulses. A press is at least a tap, less its last gap.
pub fn Shape.allows(self, pulse_count: Size) -> Bool {
  if @repeat == 0 { return pulse_count == @opening }
  tap = if @opening > 0 { @opening } else { @repeat }
  pulse_count >= tap - 1
}

// Whether this many pulses reach the end of the first round, less its gap.
pub fn Shape.is_heard_in(self, pulse_count: Size) -> Bool { pulse_count >= @size() - 1 }

// How many whole rounds of the repeat this many pulses have, less the last gap.
pub fn Shape.rounds_in(self, pulse_count: Size) -> Int {
  if @repeat == 0 { 0 } else { (pulse_count + 1 - @opening) / @repeat }
}

// An off that ends a frame.
spec fn is_gap(pulses: [Int], at: Int) -> Bool {
  0 <= at < pulses.size
    and at % 2 == 1
    and pulses[at] >= 6000
    and any other, off in pulses { other % 2 == 1 and pulses[at] >= 3 * off }
}

// Whether the pulses are evidence for this split. If nothing repeats, they're just the opening.
// Otherwise both parts are whole frames, and the repeat is heard twice, but for its last gap. It's
// heard three times if the pulses end with a gap and a single flash.
pub spec fn shows_split(pulses: [Int], opening: Int, repeat: Int) -> Bool {
  if repeat == 0 { return pulses.size == opening }
  (opening == 0 or is_gap(pulses, opening - 1))
    and is_gap(pulses, opening + repeat - 1)
    and pulses.size >= opening + 2 * repeat - 1
    and if is_gap(pulses, pulses.size - 2) { pulses.size >= opening + 3 * repeat - 1 }
}

// How much of the repeating part may have been added to the opening that a capture shows. A group
// may agree on a round more, and then a tap may be lengthened by up to another.
pub type Added = one_round_or_nothing | up_to_one_round | up_to_two_rounds

// Whether the pulses are evidence for a split that becomes this shape when that's added.
pub spec fn shows_shape(pulses: [Int], opening: Int, repeat: Int, added: Added) -> Bool {
  match added {
    :one_round_or_nothing => shows_split(pulses, opening, repeat)
      or (opening >= repeat and shows_split(pulses, opening - repeat, repeat))
    :up_to_one_round => any start in opening - repeat..=opening {
      shows_split(pulses, start, repeat)
    }
    :up_to_two_rounds => any start in opening - 2 * repeat..=opening {
      shows_split(pulses, start, repeat)
    }
  }
}

// Finds the smallest shape for one capture. A part only counts as repeating if it's whole frames,
// is heard again, and goes on to the end. Otherwise a run of equal bits would pass for a repeat.
pub fn find_shape(pulses: [Micros], tolerance: Tolerance) -> Shape {
  require pulses.size % 2 == 1
  claim shows_split(pulses, result.opening, result.repeat)

  var best = Shape { opening: pulses.size, repeat: 0 }
  gap = shortest_gap(pulses) else return best

  // A last flash by itself is likely to be a stop bit, and the gap before it a part of the command.
  rounds = if pulses[pulses.size - 2] >= gap { 3 } else { 2 }
  for repeat in 2..=(pulses.size + 1) / rounds by 2 {
    if repeat >= best.size() { break }
    if opening_before(repeat, rounds, pulses, gap, tolerance) is some(opening) {
      if opening + repeat < best.size() { best = Shape { opening, repeat } }
    }
  }

  best
}

// The frames that lie between those two places, each without its gap.
pub fn frames_in(pulses: [Micros], start: Size, end: Size) -> List<List<Micros>> {
  require start % 2 == 0, start < end <= pulses.size + 1

  gap = shortest_gap(pulses)
  var frames = List<List<Micros>>(), first = start
  for off in start + 1..end by 2 {
    if off == end - 1 or (gap is some(shortest) and pulses[off] >= shortest) {
      frames.push(copy pulses[first..off])
      first = off + 1
    }
  }

  frames
}

// Returns how long an off has to be to end a frame, or none if no off is that long. The offs inside
// most remotes' frames are under 6 ms, and a slower remote's are under three times its shortest.
fn shortest_gap(pulses: [Micros]) -> Int? {
  claim if result is some(gap) {
    gap >= 6000 and any at, off in pulses { at % 2 == 1 and gap >= 3 * off }
  }

  claim every at, off in pulses {
    if is_gap(pulses, at) { result is some(gap) and off >= gap }
  }

  offs = List<Micros>.filled_by(pulses.size / 2, pair => pulses[2 * pair + 1])
  gap = max(6000, 3 * try offs.min())
  if offs.any(off => off >= gap) { gap } else { none }
}

// Returns the shortest opening after which the pulses come round every `repeat`, at least
// `rounds` times.
fn opening_before(
  repeat: Size,
  rounds: Size,
  pulses: [Micros],
  gap: Int,
  tolerance: Tolerance,
) -> Size? {
  claim if result is some(opening) {
    opening % 2 == 0
      and opening + rounds * repeat - 1 <= pulses.size
      and (opening == 0 or pulses[opening - 1] >= gap)
      and pulses[opening + repeat - 1] >= gap
  }

  latest = pulses.size + 1 - rounds * repeat  // The last round may lack its gap.
  var earliest = 0, longest_off = 0
  for last in pulses.size - repeat..pulses.size {
    earliest = max(earliest, start_of_run(last, repeat, pulses, tolerance))
    if earliest > latest { return none }
    if last % 2 == 1 { longest_off = max(longest_off, pulses[last]) }
  }

  // If a message has several frames, it mustn't be cut at one of the shorter gaps inside it.
  closing_gap = max(gap, longest_off / 2)
  for opening in earliest.round_up(2)..=latest by 2 {
    starts_frame = opening == 0 or pulses[opening - 1] >= gap
    if starts_frame and pulses[opening + repeat - 1] >= closing_gap { return opening }
  }

  none
}

// Steps back from `last`, a round at a time, while one length suits all of the pulses that it
// meets. Returns the place just after the pulse that doesn't fit, or 0 if they all do.
fn start_of_run(last: Size, repeat: Size, pulses: [Micros], tolerance: Tolerance) -> Size {
  var window = Window(pulses[last], tolerance), at = last - repeat
  while at >= 0 {
    window = window.shared_with(Window(pulses[at], tolerance)) else return at + 1
    at -= repeat
  }

  0
}
