import ./pulses { Micros }
import ./remotes { nec, noisy, numbered, sony }

fn members_of(presses: [List<Micros>]) -> List<Size> {
  consensus = find_consensus(numbered(presses), 20) else return []
  consensus.members.sorted()
}

fn with_pulse(take pulses: List<Micros>, at: Size, length: Micros) -> List<Micros> {
  pulses[at] = length
  pulses
}

test "taps and holds of one button agree" (command: u8, seed: u64) {
  presses = [noisy(nec(command, 0), seed), noisy(nec(command, 4), seed ^ 1), nec(command, 1)]
  expect members_of(presses) == [0, 1, 2]
  expect find_consensus(numbered(presses), 20)?.shape == Shape { opening: 68, repeat: 4 }
}

test "a stray is left out, wherever it comes" {
  stray: List<Micros> = each(
    nec(8, 3),
    sony(7, 3),
    copy nec(7, 3)[..31],
    copy nec(7, 3)[2..],
    with_pulse(nec(7, 3), 40, 90),
  )
  place = each(0..3)
  var presses: List<List<Micros>> = [noisy(nec(7, 3), 1), noisy(nec(7, 2), 2)]
  presses.insert(place, stray)
  expect members_of(presses) == [0, 1, 2].filter(at => at != place)
}

test "a glitch late in the longest hold isn't learned" {
  expect members_of([with_pulse(nec(7, 9), each(85, 101), 300), nec(7, 2), nec(7, 2)]) == [1, 2]
}

test "a borderline capture doesn't push out the good ones" {
  expect members_of([[1500], [1050], [950], [960], [940]]) == [1, 2, 3, 4]
}

test "without a repeat, the captures have to be the same size" {
  expect members_of([nec(7, 0) + [30_000, 200], nec(7, 0), nec(7, 0)]) == [1, 2]
}

expect find_consensus([], 20) is none
