// The old C code in legacy/. legacy.c answers the port.

pub type ExpandError = no_such_button | damaged

pub port Legacy {
  // Replays a button as the controller does: a tap, and then its repeating part `repeats` more
  // times. Each pulse is in microseconds, and is positive for on and negative for off.
  expand(file: [u8], button: u8, repeats: u32) readonly -> List<i32> fails ExpandError
}
