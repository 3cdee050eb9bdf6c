import random

fn has_bit(bits: Int, at: Size) -> Bool { (bits >> at) % 2 == 1 }

// Compares the search with trying every group that has member 0 in it.
fn expect_largest(is_open: [Bool], pairs: [(Size, Size)]) {
  var rivals = Rivals(is_open.size)
  for (one, other) in pairs { rivals.add(one, other) }

  var most = 0
  for chosen in 1..1 << is_open.size by 2 {
    if pairs.any(((one, other)) => has_bit(chosen, one) and has_bit(chosen, other)) { continue }
    most = max(most, open_members(is_open).count(member => has_bit(chosen, member)))
  }

  for at_least in [0, most] {
    group = rivals.largest_group_with(0, copy is_open, at_least) else []
    expect group.size == most and Set.of(group).size == most and group.has(0)
    expect group.all(member => is_open[member])
    expect not pairs.any(((one, other)) => group.has(one) and group.has(other))
  }

  expect rivals.largest_group_with(0, copy is_open, most + 1) is none
}

fn all_pairs(member_count: Size) -> List<(Size, Size)> {
  var pairs = List<(Size, Size)>()
  for other in 0..member_count {
    for one in 0..other { pairs.push((one, other)) }
  }

  pairs
}

test "the group is the largest, for any rivalries among five" {
  pairs = all_pairs(5)
  for chosen in 0..1 << pairs.size {
    var picked = List<(Size, Size)>()
    for at, pair in pairs {
      if has_bit(chosen, at) { picked.push(pair) }
    }

    expect_largest([true; 5], picked)
  }
}

test "the group is the largest, for few or many rivalries among twelve" (seed: u64) {
  var rng = random.new(seed)
  percent = 10 + rng.below(70)
  is_open = List.filled_by(12, member => member == 0 or rng.below(10) > 0)
  pairs = all_pairs(12).filter(((one, _)) => rng.below(if one == 0 { 500 } else { 100 }) < percent)
  expect_largest(is_open, pairs)
}
