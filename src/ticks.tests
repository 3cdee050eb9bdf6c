import ./pulses { Tolerance, is_within, max_micros }
import ./shapes { Shape }

// Rounds a length that stands for these captured pulses.
fn multiple_for(
  length: Micros,
  tick: Tick,
  pulses: [Micros],
  tolerance: Tolerance = 20,
) -> Micros? {
  nearest_multiple(length, tick, pulses.map(pulse => Window(pulse, tolerance)))
}

test "a length goes to the nearest multiple, and up if it's halfway" {
  expect multiple_for(590, 50, [590]) == 600 and multiple_for(310, 50, [310]) == 300
  expect multiple_for(574, 50, [574]) == 550 and multiple_for(575, 50, [575]) == 600
  expect multiple_for(577, 25, [577]) == 575 and multiple_for(588, 25, [588]) == 600
  expect multiple_for(600, 50, [600], 0) == 600
}

test "a step of 1 changes nothing" (length: Micros, tolerance: Tolerance) {
  expect multiple_for(length, 1, [length], tolerance) == length
}

test "a multiple that the format can't hold gives way to the one below" {
  expect multiple_for(max_micros, 16, [max_micros]) == 16_777_200
  expect multiple_for(max_micros, 16, [max_micros], 0) is none
}

test "a length never becomes 0" {
  expect multiple_for(20, 50, [20], 99) is none
  expect multiple_for(20, 50, [11, 29], 99) is none
  expect multiple_for(24, 50, [26], 99) == 50
}

test "the tolerance outranks the nearest multiple" {
  expect multiple_for(560, 100, [490, 600]) == 500
  expect multiple_for(540, 100, [510, 630]) == 600
  expect multiple_for(550, 100, [490, 630]) is none
}

test "it's the best of all the multiples that are within the tolerance" (
  tick: Tick,
  tolerance: Tolerance,
  one: u8,
  other: u8,
) {
  pulses: List<Micros> = [400 + Int(one), 400 + Int(other)]
  window = Window(pulses[0], tolerance).shared_with(Window(pulses[1], tolerance)) else return
  length = window.best()
  allowed = List<Micros>
    .filled_by(2000 / tick, at => (at + 1) * tick)
    .filter(multiple => pulses.all(pulse => is_within(multiple, pulse, tolerance)))
  expect multiple_for(length, tick, pulses, tolerance)
    == allowed.min_by(multiple => ((multiple - length).abs(), -multiple))
}

test "each of a code's lengths answers only to its own pulses" {
  shape = Shape { opening: 3, repeat: 0 }
  code = Code { shape, lengths: [560, 1690], references: [0, 1, 0] }
  windows = [Window(600, 20), Window(1690, 20), Window(490, 20)]
  expect round_lengths(code, windows, 100) == Code { ..code, lengths: [500, 1700] }
  expect round_lengths(code, windows, 200)
    == Code { shape, lengths: [600, 400, 1600], references: [0, 2, 1] }
  expect round_lengths(code, windows, 400) fails NoMultiple { length: 560, tick: 400 }
}

test "if a length is split, a pulse that suits both multiples gets the nearer, or the one above" {
  pulses: List<Micros> = [420, 499, 500, 590, 490]
  code = Code {
    shape: Shape { opening: 5, repeat: 0 },
    lengths: [500],
    references: [0, 0, 0, 0, 0],
  }

  split = round_lengths(code, pulses.map(pulse => Window(pulse, 25)), 200)
  expect split.references.map(reference => split.lengths[reference]) == [400, 400, 600, 600, 400]
}
