// These tests call the real C code, in its sandbox.

// Button 0 has only an opening, button 1 has both parts, and button 2 only repeats.
const three_buttons: List<u8> = concat([
  [3],
  [2, 0, 3, 0, 0, 0, 2, 0x30, 0, 6, 0x9a, 0x01, 0x00],
  [3, 0, 2, 0, 2, 0, 0x23, 0x28, 1, 0x77, 0, 0, 2, 0x30, 0x01, 0x21],
  [2, 0, 0, 0, 2, 0, 2, 0x58, 0, 0x61, 0xa8, 0x01],
])

test "a button with no repeating part is sent once, however long it's held" {
  expect Legacy.expand(three_buttons, 0, each(0, 5)) == [560, -1690, 560]
}

test "the opening is sent once, and then the repeating part" {
  expect Legacy.expand(three_buttons, 1, 0) == [9000, -96_000]
  expect Legacy.expand(three_buttons, 1, 2) == [9000, -96_000, 560, -96_000, 560, -96_000]
}

test "with no opening, a tap sends the repeating part" {
  expect Legacy.expand(three_buttons, 2, 0) == [600, -25_000]
  expect Legacy.expand(three_buttons, 2, 1) == [600, -25_000, 600, -25_000]
}

test "a button that isn't in the file is refused" {
  expect Legacy.expand(three_buttons, 3, 0) fails :no_such_button
}

test "a file that's cut short is refused" {
  expect Legacy.expand(three_buttons[..each(0..three_buttons.size)], 2, 0) fails :damaged
}

test "a reference to no length, and a button with no pulses, are refused" {
  expect Legacy.expand([1, 1, 0, 1, 0, 0, 0, 2, 0x30, 0x10], 0, 0) fails :damaged
  expect Legacy.expand([1, 1, 0, 0, 0, 0, 0, 2, 0x30], 0, 0) fails :damaged
}

test "a changed byte never crashes the expander" (position: u8, new_byte: u8) {
  var file = copy three_buttons
  file[Int(position) % file.size] = new_byte
  for button in 0..3 {
    _ = Legacy.expand(file, u8(button), 1) catch _ { [] }
  }
}

test "the packer writes the documented format" {
  var file = Legacy.add_button([], [560, 1690, 580], 10)
  file = Legacy.add_button(file, [9000, 96_000, 560, 95_000, 570, 97_000, 550], 10)
  file = Legacy.add_button(file, [600, 25_000, 610], 10)
  expect file == three_buttons
}

test "the packer only finds a repeat that's one frame long" {
  file = Legacy.add_button([], [500, 9000, 1500, 9000, 500, 9000, 1500], 10)
  expect Legacy.expand(file, 0, 3) == [500, -9000, 1500, -9000, 500, -9000, 1500]
}

test "the packer refuses a seventeenth length" {
  pulses = List.filled_by(17, i => u32(100 + i))
  expect Legacy.add_button([], pulses[..16], 0).size == 62
  expect Legacy.add_button([], pulses, 0) fails :too_many_lengths
}

test "the packer refuses more pulses or buttons than the format counts" {
  expect Legacy.add_button([], List.filled(65_537, u32(500)), 0) fails :no_room

  var file = List<u8>()
  for _ in 0..255 { file = Legacy.add_button(file, [500], 0) }
  expect Legacy.add_button(file, [500], 0) fails :no_room
}

table Sample | micros: u32 {
  short      | 500
  long       | 1500
  gap        | 40_000
}

test "a clean capture comes back from the expander" (first: Sample, rest: List<Sample>) {
  var pulses: List<u32> = [first.micros]
  for sample in rest { pulses.push(sample.micros) }
  replay = Legacy.expand(Legacy.add_button([], pulses, 10), 0, u32(pulses.size))
  expect replay.first_items(pulses.size).map(pulse => u32(pulse.abs())) == pulses
}
