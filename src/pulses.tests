test "the tolerance is a share of the captured pulse, and includes its ends" {
  expect is_within(each(800, 1000, 1200), 1000, 20)
  expect not is_within(each(799, 1201), 1000, 20)
  expect is_within(1000, 1000, 0) and not is_within(1001, 1000, 0)
}

test "the best length is the average, unless that's too far from one of the pulses" {
  short = Window(500, 20)
  expect short.shared_with(Window(601, 20))?.best() == 551
  expect short.shared_with(Window(740, 20))?.best() == 600
  expect short.shared_with(Window(760, 20)) is none
}
