import ./pulses { Micros }
import ./remotes { nec, noisy, numbered, sony }
import ./shapes { Shape }

test "noise averages out" {
  button = learn(numbered([[9100, 540, 1660], [8900, 580, 1720]]), 20)
  expect button.code == Code {
    shape: Shape { opening: 3, repeat: 0 },
    lengths: [560, 1690, 9000],
    references: [2, 0, 1],
  }
}

test "noisy presses of a real remote are all accepted" (command: u8, seed: u64) {
  presses = List.filled_by(5, rounds => noisy(nec(command, rounds), seed ^ u64(rounds)))
  button = learn(numbered(presses), 20)
  expect button.accepted.size == 5 and button.code.shape == Shape { opening: 68, repeat: 4 }
  expect button.code.lengths.size <= 7
}

test "each stray comes with its reason" {
  good: List<Micros> = [500, 500, 1500]
  presses: List<List<Micros>> = [good, [500], good, [500, 900, 1500], good, good + [9, 9], good]
  expect learn(numbered(presses), 20).strays.map(stray => (stray.capture.line, stray.mismatch))
    == [(2, :too_short), (4, :differs(1, 900, 500)), (6, :too_long)]
}

test "one capture is enough, but a tie isn't" {
  expect learn(numbered([sony(1, 3)]), 20).accepted.size == 1
  expect learn(numbered([sony(1, 3), sony(2, 3)]), 20) fails :no_majority(1)
  expect learn(numbered([sony(1, 3), sony(2, 3), sony(1, 3), sony(2, 3)]), 20) fails :no_majority(2)
  expect learn([], 20) fails :no_majority(0)
}

test "among many captures, a bare majority is found, but a minority isn't counted" {
  all_different = List<List<Micros>>.filled_by(33, at => [100 + at])
  expect learn(numbered(all_different[..32]), 0) fails :no_majority(1)
  expect learn(numbered(all_different), 0) fails :no_majority(16)

  same = List<List<Micros>>.filled(34, [500])
  expect learn(numbered(all_different + same[..33]), 0) fails :no_majority(33)
  expect learn(numbered(all_different + same), 0).accepted.size == 34
}

test "a code that the format can't hold is refused" {
  expect learn(numbered([List<Micros>.filled_by(17, at => 100 + at)]), 0) fails :too_many_lengths(
    17
  )
  expect learn(numbered([List<Micros>.filled(65_537, 500)]), 0) fails :too_many_pulses(65_537)
}

// With so few lengths, captures often agree or repeat by chance.
table Sample | micros: Micros {
  short      | 500
  middle     | 700
  long       | 1000
  gap        | 20_000
  long_gap   | 28_000
}

test "a capture that's in the majority is never refused" (
  pairs: List<(Sample, Sample)>,
  other: Capture,
  tolerance: Tolerance,
) {
  var pulses = List<Micros>()
  for (on, off) in pairs { pulses.extend([on.micros, off.micros]) }
  pulses.push(500)

  // The other capture may be accepted too, and bring too many lengths with it.
  button = learn(numbered([other.pulses, pulses, pulses]), tolerance) catch :too_many_lengths(_) {
    return
  }

  expect button.strays.all(stray => stray.capture.line == 1)
}
