import random
import ./buttons { learn }
import ./pulses { Micros, Window }
import ./remotes { nec, noisy, numbered, press, share_a_length, sony }
import ./shapes { find_shape }

fn members_of(presses: [List<Micros>]) -> List<Size> {
  consensus = find_consensus(numbered(presses), 20) else return []
  consensus.members.sorted()
}

fn with_pulse(take pulses: List<Micros>, at: Size, length: Micros) -> List<Micros> {
  pulses[at] = length
  pulses
}

test "taps and holds of one button agree" (command: u8, seed: u64) {
  presses = [noisy(nec(command, 0), seed), noisy(nec(command, 4), seed ^ 1), nec(command, 1)]
  expect members_of(presses) == [0, 1, 2]
  expect find_consensus(numbered(presses), 20)?.shape == Shape { opening: 68, repeat: 4 }
}

test "a stray is left out, wherever it comes" {
  stray: List<Micros> = each(
    nec(8, 3),
    sony(7, 3),
    copy nec(7, 3)[..31],
    copy nec(7, 3)[2..],
    with_pulse(nec(7, 3), 40, 90),
  )
  place = each(0..3)
  var presses: List<List<Micros>> = [noisy(nec(7, 3), 1), noisy(nec(7, 2), 2)]
  presses.insert(place, stray)
  expect members_of(presses) == [0, 1, 2].filter(at => at != place)
}

test "a glitch late in the longest hold isn't learned" {
  expect members_of([with_pulse(nec(7, 9), each(85, 101), 300), nec(7, 2), nec(7, 2)]) == [1, 2]
}

test "a borderline capture doesn't push out the good ones" {
  expect members_of([[1500], [1050], [950], [960], [940]]) == [1, 2, 3, 4]
}

test "without a repeat, the captures have to be the same size" {
  expect members_of([nec(7, 0) + [30_000, 200], nec(7, 0), nec(7, 0)]) == [1, 2]
}

expect find_consensus([], 20) is none

test "a capture that suits the first doesn't keep a larger group out" {
  presses: List<List<Micros>> = [
    [700, 700, 500],
    [700, 700, 700],
    [500, 400, 500],
    [500, 500, 400],
    [700, 500, 400],
    [700, 700, 500],
  ]
  expect members_of(presses) == [0, 3, 4, 5]
}

// The rules in NOTES.md, for whether one code of this shape could replay all of the presses.
fn agree_in(shape: Shape, presses: [List<Micros>], tolerance: Tolerance) -> Bool {
  tap = if shape.opening > 0 { shape.opening } else { shape.repeat }
  var heard = List<List<Micros>>.filled(shape.opening + shape.repeat, [])
  for pulses in presses {
    if pulses.size < tap - 1 or (shape.repeat == 0 and pulses.size != tap) { return false }
    var place = 0
    for pulse in pulses {
      heard[place].push(pulse)
      place = if place + 1 < heard.size { place + 1 } else { shape.opening }
    }
  }

  heard.all(pulses => share_a_length(pulses, tolerance))
}

// A group that agrees, and the most times that one of its members has the repeat.
data Group { shape: Shape, count: Int, rounds: Int }

fn rounds_heard(shape: Shape, pulses: [Micros]) -> Int {
  var rounds = 0
  while shape.repeat > 0 and shape.size() + rounds * shape.repeat <= pulses.size + 1 { rounds += 1 }
  rounds
}

// Tries every group that has one of the leaders in it. Returns the one with most members, and then
// most rounds.
fn most_agreeing(
  shape: Shape,
  presses: [List<Micros>],
  is_leader: [Bool],
  tolerance: Tolerance,
) -> Group {
  var most = Group { shape, count: 0, rounds: 0 }
  for chosen in 1..1 << presses.size {
    members = List.filled_by(presses.size, at => at).filter(at => (chosen >> at) % 2 == 1)
    if members.size < most.count or not members.any(at => is_leader[at]) { continue }
    rounds = members.map(at => rounds_heard(shape, presses[at])).max() else 0
    if members.size == most.count and rounds <= most.rounds { continue }
    if agree_in(shape, members.map(at => presses[at]), tolerance) {
      most = Group { shape, count: members.size, rounds }
    }
  }

  most
}

// Tries every group, in the shape that each of its members has in `shapes`, if any. Returns how
// many members the winner has by the rules in NOTES.md, and how many pulses it has to store.
fn best_in_shapes(shapes: [Shape?], presses: [List<Micros>], tolerance: Tolerance) -> (Int, Int) {
  tried = shapes.filter_map(own => own).sorted_by(shape => (shape.size(), shape.opening))
  if tried.is_empty() { return (0, 0) }
  groups = tried.map(shape => {
    most_agreeing(shape, presses, shapes.map(own => own == shape), tolerance)
  })

  var best = groups[0]
  for group in groups {
    fits_both = presses.filter(pulses => {
      [best.shape, group.shape].all(it => agree_in(it, [pulses], tolerance))
    })

    is_settled = 2 * best.count > presses.size
      and best.shape.repeat > 0
      and fits_both.any(pulses => pulses.size + 1 >= group.shape.size())
    if group.count > best.count and not is_settled { best = group }
  }

  tied = [best] + groups.filter(group => group.count == best.count)
  unbeaten = tied.filter(group => {
    tied.all(other => other.shape.repeat == group.shape.repeat or other.rounds <= group.rounds)
  })

  (best.count, unbeaten[0].shape.size())
}

fn one_round_longer(shape: Shape) -> Shape { Shape { ..shape, opening: shape.size() } }

// The largest majority that agrees in the smallest shape whose repeat they each have by themselves.
fn with_own_repeat(presses: [List<Micros>], tolerance: Tolerance) -> List<List<Micros>>? {
  own = presses.map(pulses => find_shape(pulses, tolerance))
  shapes = own.filter(shape => shape.repeat > 0).sorted_by(shape => (shape.size(), shape.opening))
  everyone = List.filled_by(presses.size, at => at)
  groups = List
    .filled_by(1 << presses.size, chosen => everyone.filter(at => (chosen >> at) % 2 == 1))
    .filter(group => 2 * group.size > presses.size)
    .sorted_by(group => -group.size)
  for is_longer in [false, true] {
    for led in shapes {
      shape = if is_longer { one_round_longer(led) } else { led }
      found = groups.first_where(group => {
        group.any(at => own[at] == led)
          and group.all(at => own[at].repeat == led.repeat and rounds_heard(shape, presses[at]) > 0)
          and agree_in(shape, group.map(at => presses[at]), tolerance)
      })

      if found is some(group) { return group.map(at => presses[at]) }
    }
  }

  none
}

// In these tests, only a gap is as long as 10 ms.
fn frames_of(pulses: [Micros]) -> List<List<Micros>> {
  var frames: List<List<Micros>> = [[]]
  for pulse in pulses {
    if pulse >= 10_000 { frames.push([]) } else { frames[frames.size - 1].push(pulse) }
  }

  frames
}

fn best_of_every_group(presses: [List<Micros>], tolerance: Tolerance) -> (Int, Int) {
  var shapes = presses.map(pulses => some(find_shape(pulses, tolerance)))
  if with_own_repeat(presses, tolerance) is some(theirs) {
    their_frames = theirs.flat_map(pulses => frames_of(pulses))
    longest = theirs.flat_map(pulses => copy pulses).max() else 0
    var holds = List<Shape?>()
    for at, pulses in presses {
      own = find_shape(pulses, tolerance)
      is_hold = own.opening == 0
        and rounds_heard(own, pulses) >= 3
        and 2 * theirs.count(tap => tap.size == own.repeat - 1) > presses.size
        and [1, 2].all(round => pulses[round * own.repeat - 1] > longest)
      holds.push(if is_hold { own } else { none })

      if own.repeat == 0 or own.repeat == 4 { continue }
      is_slip = frames_of(pulses[own.opening..own.size() - 1]).all(frame => {
        not their_frames.any(other => {
          agree_in(Shape { opening: frame.size, repeat: 0 }, [frame, other], tolerance)
        })
      })

      if is_slip { shapes[at] = none }
    }

    held = best_in_shapes(holds, presses, tolerance)
    if 2 * held.0 > presses.size { return held }
  }

  own = best_in_shapes(shapes, presses, tolerance)
  longer = best_in_shapes(shapes.map(shape => one_round_longer(try shape)), presses, tolerance)
  if 2 * own.0 <= presses.size and longer.0 > own.0 { longer } else { own }
}

// Up to seven presses of a few frames: taps, longer holds, messages between pauses, and slips.
fn mixed_presses(edit rng: random.Rng) -> List<List<Micros>> {
  frames: List<List<Micros>> = [
    [500, 500, 500, 500, 500, 20_000],
    [500, 500, 1500, 500, 500, 20_000],
    [2000, 500, 500, 20_000],
    [200, 20_000],
  ]
  message = press(if rng.below(2) == 0 { [] } else { frames[1] }, frames[0], 1 + rng.below(3))
  List.filled_by(1 + rng.below(7), _ => match rng.below(6) {
    0 => press([], message + [20_000 + 20_000 * rng.below(2)], 2 + rng.below(3))
    1 => press(message + [20_000], frames[rng.below(frames.size)], 1 + rng.below(5))
    else => message
  })
}

test "holds and slips are told apart as by trying every group" (seed: u64) {
  var rng = random.new(seed)
  for _ in 0..4 {
    presses = mixed_presses(edit rng)
    consensus = find_consensus(numbered(presses), 20) else panic("there's a capture")
    expect (consensus.members.size, consensus.shape.size()) == best_of_every_group(presses, 20)
  }
}

// Up to eight taps and holds of a tiny remote, with so much noise that only some pairs agree.
fn borderline_presses(edit rng: random.Rng) -> List<List<Micros>> {
  opening: List<Micros> = if rng.below(2) == 0 { [] } else { [1000, 500, 500, 20_000] }
  most_rounds = 1 + rng.below(3)
  List.filled_by(1 + rng.below(8), _ => {
    clean = press(opening, [500, 500, 500, 20_000], 1 + rng.below(most_rounds))
    clean.map(pulse => if rng.below(4) == 0 { pulse * (7 + rng.below(7)) / 10 } else { pulse })
  })
}

test "the group is as large as the best of every group" (seed: u64) {
  var rng = random.new(seed)
  for tolerance in [10, 15, 20, 25] {
    presses = borderline_presses(edit rng)
    consensus = find_consensus(numbered(presses), tolerance) else panic("there's a capture")
    members = consensus.members.map(at => presses[at])
    expect (Set.of(consensus.members).size, consensus.shape.size())
      == best_of_every_group(presses, tolerance)
    expect agree_in(consensus.shape, members, tolerance)
    expect members.any(pulses => {
      own = find_shape(pulses, tolerance)
      consensus.shape == own or consensus.shape == one_round_longer(own)
    })
  }
}

test "a button is refused just when no group is a majority, and else accepts the best" (seed: u64) {
  var rng = random.new(seed)
  for tolerance in [10, 15, 20, 25] {
    presses = borderline_presses(edit rng)
    (most, _) = best_of_every_group(presses, tolerance)
    if 2 * most > presses.size {
      expect learn(numbered(presses), tolerance).accepted.size == most
    } else {
      expect learn(numbered(presses), tolerance) fails :no_majority(most)
    }
  }
}

test "the order of the lines makes no difference" (seed: u64) {
  var rng = random.new(seed)
  for tolerance in [10, 15, 20, 25] {
    var captures = numbered(borderline_presses(edit rng))
    first = outcome(captures, tolerance)
    rng.shuffle(edit captures)
    expect outcome(captures, tolerance) == first
  }
}

fn outcome(captures: [Capture], tolerance: Tolerance) -> (Shape, List<Window>, List<Int>) {
  consensus = find_consensus(captures, tolerance) else panic("there's a capture")
  (consensus.shape, consensus.windows, consensus.members.map(at => captures[at].line).sorted())
}
