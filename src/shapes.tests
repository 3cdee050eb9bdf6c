import random
import ./pulses { Capture }
import ./remotes { jvc_frame, nec, noisy, press, share_a_length, sony, sony_frame }

fn shape_of(pulses: [Micros]) -> (Int, Int) {
  shape = find_shape(pulses, 20)
  (shape.opening, shape.repeat)
}

type Rounds = Int where 2 <= it <= 9

test "real remotes are split at their frames" (command: u8, rounds: Rounds, seed: u64) {
  expect shape_of(noisy(nec(command, rounds), seed)) == (68, 4)
  expect shape_of(noisy(sony(command, rounds), seed)) == (0, 26)

  header: List<Micros> = [8400, 4200]
  jvc = press(header + jvc_frame(command), jvc_frame(command), rounds)
  expect shape_of(noisy(jvc, seed)) == (36, 34)
}

test "a part that's heard once doesn't repeat, and nor do equal bits" {
  expect shape_of(nec(0, 0)) == (67, 0)
  expect shape_of(nec(0, 1)) == (71, 0)
  expect shape_of(sony(0, 1)) == (25, 0)
  expect shape_of([560]) == (1, 0)
}

test "a slow remote's long bits aren't gaps" {
  expect shape_of([160, 4900, 160, 7400, 160, 7400, 160, 7400, 160]) == (9, 0)
}

test "two frames may take turns" {
  expect shape_of(press([], sony_frame(1) + sony_frame(2), 2)) == (0, 52)
}

test "a message isn't cut at a gap inside it" {
  first: List<Micros> = [3000, 500, 500, 10_000, 500, 500, 500, 90_000]
  later: List<Micros> = [1500, 500, 500, 10_000, 500, 500, 500, 90_000]
  expect shape_of(press(first, later, 3)) == (8, 8)
}

test "a capture may stop in the middle of a round" { expect shape_of(sony(5, 3)[..61]) == (0, 26) }

test "pulses that drift past the tolerance don't repeat" {
  expect shape_of([500, 500, 500, 9000, 700, 500, 500, 9000, 980, 500, 500]) == (4, 4)
}

test "a held button goes round its repeating part" {
  held = Shape { opening: 2, repeat: 4 }
  expect List.filled_by(11, at => held.place(at) else -1) == [0, 1, 2, 3, 4, 5, 2, 3, 4, 5, 2]
  once = Shape { opening: 3, repeat: 0 }
  expect once.place(2) == 2 and once.place(3) is none
}

test "a capture fits its own shape" (capture: Capture, tolerance: Tolerance) {
  expect find_shape(capture.pulses, tolerance).allows(capture.pulses.size)
}

test "a gap is at least 6 ms, and at least three times the shortest off" {
  expect shape_of(press([], [500, 500, 500, 6000], 2)) == (0, 4)
  expect shape_of(press([], [500, 500, 500, 5999], 2)) == (7, 0)
  expect shape_of(press([], [500, 3000, 500, 9000], 2)) == (0, 4)
  expect shape_of(press([], [500, 3000, 500, 8999], 2)) == (7, 0)
}

test "before a gap and a last flash, a part has to be heard three whole times" {
  frame: List<Micros> = [500, 500, 500, 9000]
  expect shape_of(press([], frame + frame + [500, 9000], 1)) == (9, 0)
  expect shape_of(press([], frame + frame + frame + [500, 9000], 1)) == (0, 4)
  expect shape_of(press(frame, [200, 20_000], 2)) == (7, 0)
  expect shape_of(press(frame, [200, 20_000], 3)) == (4, 2)
}

test "a part that stops before the capture's end doesn't repeat" {
  expect shape_of(press([], sony_frame(1) + sony_frame(1) + sony_frame(1) + sony_frame(2), 1))
    == (103, 0)
}

// The rules in NOTES.md, for whether the pulses may be split like this.
fn may_repeat(pulses: [Micros], opening: Size, repeat: Size, tolerance: Tolerance) -> Bool {
  places = List.filled_by(pulses.size, at => at)
  offs = places.filter(at => at % 2 == 1)
  var gaps = offs.filter(at => pulses[at] >= 6000)
  gaps.retain(at => offs.any(other => pulses[at] >= 3 * pulses[other]))

  times = if gaps.has(pulses.size - 2) { 3 } else { 2 }
  is_heard_enough = opening + times * repeat - 1 <= pulses.size
  is_whole_frames = (opening == 0 or gaps.has(opening - 1)) and gaps.has(opening + repeat - 1)
  if not is_heard_enough or not is_whole_frames { return false }

  last_round = offs.filter(at => at >= pulses.size - repeat)
  if last_round.any(at => pulses[opening + repeat - 1] < pulses[at] / 2) { return false }

  places[opening..opening + repeat].all(first => {
    rounds = places[first..].filter(at => (at - first) % repeat == 0)
    share_a_length(rounds.map(at => pulses[at]), tolerance)
  })
}

// Tries every split, from the smallest up, and the shorter repeat first.
fn smallest_split(pulses: [Micros], tolerance: Tolerance) -> Shape {
  for size in 2..pulses.size by 2 {
    for repeat in 2..=size by 2 {
      opening = size - repeat
      if may_repeat(pulses, opening, repeat, tolerance) { return Shape { opening, repeat } }
    }
  }

  Shape { opening: pulses.size, repeat: 0 }
}

const sample_ons: List<Micros> = [500, 700, 1000]
const sample_offs: List<Micros> = [500, 500, 2500, 5999, 6000, 7500, 12_001, 12_002, 40_000]

fn random_pairs(count: Size, edit rng: random.Rng) -> List<Micros> {
  var pulses = List<Micros>()
  for _ in 0..count {
    pulses.push(sample_ons[rng.below(sample_ons.size)])
    pulses.push(sample_offs[rng.below(sample_offs.size)])
  }

  pulses
}

// A hold of a made-up remote, which may stop anywhere, and may have a glitch.
fn random_hold(edit rng: random.Rng) -> List<Micros> {
  opening = random_pairs(rng.below(4), edit rng)
  repeat = random_pairs(1 + rng.below(4), edit rng)
  var pulses = press(opening, repeat, 2 + rng.below(3))
  pulses.truncate(pulses.size - 2 * rng.below(repeat.size / 2 + 1))
  if rng.below(3) == 0 { pulses[rng.below(pulses.size)] = 700 }
  if rng.below(3) == 0 { noisy(pulses, u64(rng.below(1000))) } else { pulses }
}

test "the shape is the smallest of all the splits that the rules allow" (seed: u64) {
  var rng = random.new(seed)
  for tolerance in [0, 5, 10, 20, 30, 40, 99] {
    pulses = random_hold(edit rng)
    expect find_shape(pulses, tolerance) == smallest_split(pulses, tolerance)
  }
}
