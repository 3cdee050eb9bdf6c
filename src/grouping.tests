import ./pulses { Tolerance, is_within }

fn group_pulses(captured: [Micros], tolerance: Tolerance) -> Grouping {
  group(captured.map(pulse => Window(pulse, tolerance)))
}

test "similar pulses share their average" {
  expect group_pulses([9000, 540, 1700, 580, 1680, 560], 20)
    == Grouping { lengths: [560, 1690, 9000], references: [2, 0, 1, 0, 1, 0] }
}

test "a pulse that suits two groups joins the nearer one" {
  expect group_pulses([1000, 1000, 1450, 1600, 1600], 20)
    == Grouping { lengths: [1000, 1550], references: [0, 0, 1, 1, 1] }
}

test "a chain of near neighbors isn't one group" {
  expect group_pulses([500, 560, 630, 700, 790, 880], 10).lengths.size == 3
}

test "sixteen lengths fit, and seventeen don't" {
  captured = List<Micros>.filled_by(17, at => 100 + at)
  expect group_pulses(captured[..16], 0).lengths == captured[..16]
  expect group_pulses(captured, 0) fails TooManyLengths { needed: 17 }
}

test "every pulse gets a length within its tolerance" (captured: List<Micros>, percent: Tolerance) {
  grouping = group_pulses(captured, percent) catch _ {
    expect captured.size > max_lengths
    return
  }

  for at, pulse in captured {
    expect is_within(grouping.lengths[grouping.references[at]], pulse, percent)
  }
}

type Small = Int where 1 <= it <= 8

test "no smaller set of lengths would do" (captured: List<Small>, percent: Tolerance) {
  // Each bit of `chosen` is one of the lengths from 1 to 8.
  var fewest = 8
  for chosen in 0..256 {
    lengths = List<Micros>.filled_by(8, at => at + 1).filter(it => (chosen >> (it - 1)) % 2 == 1)
    if captured.all(pulse => lengths.any(length => is_within(length, pulse, percent))) {
      fewest = min(fewest, lengths.size)
    }
  }

  expect group(captured.map(pulse => Window(pulse, percent))).lengths.size == fewest
}

fn window_of(captured: [Micros]) -> Window {
  var window = Window(captured[0], 20)
  for pulse in captured[1..] {
    window = window.shared_with(Window(pulse, 20)) else panic("these share a length")
  }

  window
}

fn lengths_by_band(places: [List<Micros>]) -> List<Micros>? {
  group_by_band(places.map(captured => window_of(captured)))?.lengths
}

test "a band goes on while each average is near the one before" {
  expect lengths_by_band([[1000], [1100], [1210], [1332]]) == [1103, 1332]

  wide = List<Micros>.filled_by(7, at => 1000 + 100 * at)
  expect lengths_by_band(wide.map(pulse => [pulse])) == group_pulses(wide, 20).lengths
}

test "bands go by the exact averages" {
  expect lengths_by_band([[1000], [1100, 1100, 1101]]) == [1000, 1100]
  expect lengths_by_band([[1000, 1000, 1001], [1100, 1100, 1101]]) == [1050]
}

test "sixteen bands fit, and seventeen don't" {
  places = List<List<Micros>>.filled_by(17, at => [100 << at])
  expect lengths_by_band(places[..16]) == places[..16].map(captured => captured[0])
  expect lengths_by_band(places) is none
}

test "two bands never get one length, even if the tolerance pushes them to it" {
  short: List<Micros> = [920, 920, 920, 1375]
  expect lengths_by_band([short, [917, 1300, 1300, 1300]]) == [1100, 1099]
  expect lengths_by_band([short, [917, 1375, 1375, 1375]]) is none
}
