// Ranks the groups that agree in different shapes.
import ./candidates { largest_group }
import ./pulses { Capture, Tolerance }
import ./search { Consensus, Search }
import ./shapes { Shape }
import ./windows { can_agree, folded }

// If the best group is no majority, the first round may be what they differ in, so each shape is
// also tried with that in its opening.
pub fn best_with_any_opening(search: Search, at_least: Int) -> Consensus? {
  claim if result is some(consensus) { search.has_leader_of(consensus) }

  best = best_group(search, at_least)
  if best is some(group) and 2 * group.members.size > search.captures.size { return best }

  to_win = if best is some(group) { group.members.size + 1 } else { at_least }
  best_group(search.with_longer_openings(), to_win) else best
}

// Returns the largest group, and of those the one with the smallest shape, unless another's repeat
// is heard more. But a majority that repeats doesn't give way to a shape that only adds noise.
pub fn best_group(search: Search, at_least: Int) -> Consensus? {
  claim if result is some(consensus) { search.has_leader_of(consensus) }

  shapes = search.shapes()
  var best: Consensus? = none, to_win = at_least
  for shape in shapes {
    if search.captures.count(capture => shape.allows(capture.pulses.size)) < to_win { continue }
    if best is some(smaller) and 2 * smaller.members.size > search.captures.size {
      if only_adds_noise(shape, smaller.shape, search.captures, search.tolerance) { continue }
    }

    group = search.largest_among(search.candidates(shape), shape, to_win) else continue
    to_win = group.members.size + 1
    best = group
  }

  settle_tie(search, try best, shapes)
}

// Two quick presses look like a frame that repeats, but a real hold has its repeat more times.
fn settle_tie(search: Search, smallest: Consensus, shapes: [Shape]) -> Consensus {
  claim result == smallest or search.has_leader_of(result)

  size = smallest.members.size
  rounds = most_rounds(search, smallest)
  is_beaten = shapes.any(shape => {
    shape.repeat != smallest.shape.repeat
      and search.captures.any(capture => shape.rounds_in(capture.pulses.size) > rounds)
      and longest_held(search, shape, size) is some(other)
      and beats(search, other, smallest)
  })

  if not is_beaten { return smallest }

  // Each shape gets its best chance, so the smallest may still win with another group.
  tied = shapes.filter_map(shape => longest_held(search, shape, size))
  tied.min_by(
    group => (tied.any(other => beats(search, other, group)), group.shape != smallest.shape)
  ) else panic("a group has beaten the smallest")
}

fn beats(search: Search, one: Consensus, other: Consensus) -> Bool {
  one.shape.repeat != other.shape.repeat and most_rounds(search, one) > most_rounds(search, other)
}

fn most_rounds(search: Search, group: Consensus) -> Int {
  group.members.map(member => group.shape.rounds_in(search.captures[member].pulses.size)).max()
    else panic("a group has a leader")
}

// If the shape's largest groups have this size, returns the one with the longest capture.
fn longest_held(search: Search, shape: Shape, size: Size) -> Consensus? {
  claim if result is some(consensus) { search.has_leader_of(consensus) }

  candidates = search.candidates(shape)
  if (try largest_group(candidates, size)).size > size { return none }
  for longest in candidates.sorted_by(candidate => -search.captures[candidate.member].pulses.size) {
    allies = candidates.filter(candidate => can_agree(candidate.windows, longest.windows))
    if search.largest_among(allies, shape, size) is some(group) { return group }
  }

  none
}

// If a capture has all of the larger shape, and the smaller one's repeat replays it too, then what
// the larger one stores besides is just more rounds, and they differ only by their noise.
fn only_adds_noise(
  larger: Shape,
  smaller: Shape,
  captures: [Capture],
  tolerance: Tolerance,
) -> Bool {
  smaller.repeat > 0 and captures.any(capture => {
    capture.pulses.size >= larger.size() - 1
      and folded(capture, smaller, tolerance) is not none
      and folded(capture, larger, tolerance) is not none
  })
}
