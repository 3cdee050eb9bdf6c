// Pulse lengths, and what it means for one to be near enough to another.

pub const max_micros = 16_777_215  // The file gives a length three bytes.

pub type Micros = Int where 1 <= it <= max_micros

// A percentage of the captured pulse. At 100, sending nothing would be near enough.
pub type Tolerance = Int where 0 <= it <= 99

// The pulses of one press of a button. The even places are on, so it begins and ends with on.
pub data Capture { line: Int, pulses: List<Micros> } where pulses.size % 2 == 1
