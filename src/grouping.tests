import ./pulses { Tolerance, is_within }

fn group_pulses(captured: [Micros], tolerance: Tolerance) -> Grouping {
  group(captured.map(pulse => Window(pulse, tolerance)))
}

test "similar pulses share their average" {
  expect group_pulses([9000, 540, 1700, 580, 1680, 560], 20)
    == Grouping { lengths: [560, 1690, 9000], references: [2, 0, 1, 0, 1, 0] }
}

test "a pulse that suits two groups joins the nearer one" {
  expect group_pulses([1000, 1000, 1450, 1600, 1600], 20)
    == Grouping { lengths: [1000, 1550], references: [0, 0, 1, 1, 1] }
}

test "a chain of near neighbors isn't one group" {
  expect group_pulses([500, 560, 630, 700, 790, 880], 10).lengths.size == 3
}

test "sixteen lengths fit, and seventeen don't" {
  captured = List<Micros>.filled_by(17, at => 100 + at)
  expect group_pulses(captured[..16], 0).lengths == captured[..16]
  expect group_pulses(captured, 0) fails TooManyLengths { needed: 17 }
}

test "every pulse gets a length within its tolerance" (captured: List<Micros>, percent: Tolerance) {
  grouping = group_pulses(captured, percent) catch _ {
    expect captured.size > max_lengths
    return
  }

  for at, pulse in captured {
    expect is_within(grouping.lengths[grouping.references[at]], pulse, percent)
  }
}

type Small = Int where 1 <= it <= 8

test "no smaller set of lengths would do" (captured: List<Small>, percent: Tolerance) {
  // Each bit of `chosen` is one of the lengths from 1 to 8.
  var fewest = 8
  for chosen in 0..256 {
    lengths = List<Micros>.filled_by(8, at => at + 1).filter(it => (chosen >> (it - 1)) % 2 == 1)
    if captured.all(pulse => lengths.any(length => is_within(length, pulse, percent))) {
      fewest = min(fewest, lengths.size)
    }
  }

  expect group(captured.map(pulse => Window(pulse, percent))).lengths.size == fewest
}
