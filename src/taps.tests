import ./remotes { numbered }

// The code for an opening of this size, and a capture that has this much of a round after it.
fn tap_after(opening: Size, heard: Size) -> Code {
  references = List<Size>.filled_by(opening + 6, at => if at < opening { 0 } else { 1 })
  code = Code { shape: Shape { opening, repeat: 6 }, lengths: [500, 1500], references }
  pulses = references[..opening + heard].map(reference => code.lengths[reference])
  whole_tap_after_proposing(code, numbered([pulses]), 20)
}

test "what's added to an opening counts toward the format's limit" {
  expect tap_after(65_522, 5).shape.size() == 65_534
  expect tap_after(65_524, 5) fails :too_many_pulses(65_536)
  expect tap_after(65_524, 3).shape.size() == 65_534
  expect tap_after(65_526, 3) fails :too_many_pulses(65_536)
}
