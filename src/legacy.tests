// These tests call the real C code, in its sandbox.

// Button 0 has only an opening, button 1 has both parts, and button 2 only repeats.
const three_buttons: List<u8> = concat([
  [3],
  [2, 0, 3, 0, 0, 0, 2, 0x30, 0, 6, 0x9a, 0x01, 0x00],
  [3, 0, 2, 0, 2, 0, 0x23, 0x28, 1, 0x77, 0, 0, 2, 0x30, 0x01, 0x21],
  [2, 0, 0, 0, 2, 0, 2, 0x58, 0, 0x61, 0xa8, 0x01],
])

test "a button with no repeating part is sent once, however long it's held" {
  expect Legacy.expand(three_buttons, 0, each(0, 5)) == [560, -1690, 560]
}

test "the opening is sent once, and then the repeating part" {
  expect Legacy.expand(three_buttons, 1, 0) == [9000, -96_000]
  expect Legacy.expand(three_buttons, 1, 2) == [9000, -96_000, 560, -96_000, 560, -96_000]
}

test "with no opening, a tap sends the repeating part" {
  expect Legacy.expand(three_buttons, 2, 0) == [600, -25_000]
  expect Legacy.expand(three_buttons, 2, 1) == [600, -25_000, 600, -25_000]
}

test "a button that isn't in the file is refused" {
  expect Legacy.expand(three_buttons, 3, 0) fails :no_such_button
}

test "a file that's cut short is refused" {
  expect Legacy.expand(three_buttons[..each(0..three_buttons.size)], 2, 0) fails :damaged
}

test "a reference to no length, and a button with no pulses, are refused" {
  expect Legacy.expand([1, 1, 0, 1, 0, 0, 0, 2, 0x30, 0x10], 0, 0) fails :damaged
  expect Legacy.expand([1, 1, 0, 0, 0, 0, 0, 2, 0x30], 0, 0) fails :damaged
}

test "a changed byte never crashes the expander" (position: u8, new_byte: u8) {
  var file = copy three_buttons
  file[Int(position) % file.size] = new_byte
  for button in 0..3 {
    _ = Legacy.expand(file, u8(button), 1) catch _ { [] }
  }
}
