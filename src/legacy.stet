// The old C code in legacy/. legacy.c answers the port.

pub type PackError = too_many_lengths | no_room
pub type ExpandError = no_such_button | damaged

pub port Legacy {
  // Packs one capture, and returns the file with that button added. A new file is empty.
  add_button(file: [u8], pulses: [u32], percent: u8) readonly -> List<u8> fails PackError
    require not pulses.is_empty()

  // Replays a button as the controller does: a tap, and then its repeating part `repeats` more
  // times. Each pulse is in microseconds, and is positive for on and negative for off.
  expand(file: [u8], button: u8, repeats: u32) readonly -> List<i32> fails ExpandError
}
