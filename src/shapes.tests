import ./pulses { Capture }
import ./remotes { jvc_frame, nec, noisy, press, sony, sony_frame }

fn shape_of(pulses: [Micros]) -> (Int, Int) {
  shape = find_shape(pulses, 20)
  (shape.opening, shape.repeat)
}

type Rounds = Int where 2 <= it <= 9

test "real remotes are split at their frames" (command: u8, rounds: Rounds, seed: u64) {
  expect shape_of(noisy(nec(command, rounds), seed)) == (68, 4)
  expect shape_of(noisy(sony(command, rounds), seed)) == (0, 26)

  header: List<Micros> = [8400, 4200]
  jvc = press(header + jvc_frame(command), jvc_frame(command), rounds)
  expect shape_of(noisy(jvc, seed)) == (36, 34)
}

test "a part that's heard once doesn't repeat, and nor do equal bits" {
  expect shape_of(nec(0, 0)) == (67, 0)
  expect shape_of(nec(0, 1)) == (71, 0)
  expect shape_of(sony(0, 1)) == (25, 0)
  expect shape_of([560]) == (1, 0)
}

test "a slow remote's long bits aren't gaps" {
  expect shape_of([160, 4900, 160, 7400, 160, 7400, 160, 7400, 160]) == (9, 0)
}

test "two frames may take turns" {
  expect shape_of(press([], sony_frame(1) + sony_frame(2), 2)) == (0, 52)
}

test "a message isn't cut at a gap inside it" {
  first: List<Micros> = [3000, 500, 500, 10_000, 500, 500, 500, 90_000]
  later: List<Micros> = [1500, 500, 500, 10_000, 500, 500, 500, 90_000]
  expect shape_of(press(first, later, 3)) == (8, 8)
}

test "a capture may stop in the middle of a round" { expect shape_of(sony(5, 3)[..61]) == (0, 26) }

test "pulses that drift past the tolerance don't repeat" {
  expect shape_of([500, 500, 500, 9000, 700, 500, 500, 9000, 980, 500, 500]) == (4, 4)
}

test "a held button goes round its repeating part" {
  held = Shape { opening: 2, repeat: 4 }
  expect List.filled_by(11, at => held.place(at) else -1) == [0, 1, 2, 3, 4, 5, 2, 3, 4, 5, 2]
  once = Shape { opening: 3, repeat: 0 }
  expect once.place(2) == 2 and once.place(3) is none
}

test "a capture fits its own shape" (capture: Capture, tolerance: Tolerance) {
  expect find_shape(capture.pulses, tolerance).allows(capture.pulses.size)
}
