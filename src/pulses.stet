// Pulse lengths, and what it means for one to be near enough to another.

pub const max_micros = 16_777_215  // The file gives a length three bytes.

pub type Micros = Int where 1 <= it <= max_micros

// A percentage of the captured pulse. At 100, sending nothing would be near enough.
pub type Tolerance = Int where 0 <= it <= 99

// The pulses of one press of a button. The even places are on, so it begins and ends with on.
pub data Capture { line: Int, pulses: List<Micros> } where pulses.size % 2 == 1

pub fn is_within(replayed: Micros, captured: Micros, tolerance: Tolerance) -> Bool {
  (replayed - captured).abs() * 100 <= captured * tolerance
}

// The lengths that may stand in for several captured pulses at once, and those pulses' average.
pub type Window { pub readonly low: Micros, pub readonly high: Micros, total: Size, count: Size }
  where low <= high, count > 0

pub fn Window.new(captured: Micros, tolerance: Tolerance) -> Window {
  claim every length: Micros { result.has(length) == is_within(length, captured, tolerance) }

  allowance = captured * tolerance / 100
  high = min(captured + allowance, max_micros)
  Window { low: captured - allowance, high, total: captured, count: 1 }
}

pub fn Window.has(self, length: Micros) -> Bool { @low <= length <= @high }

// Returns none if no length suits the pulses of both windows.
pub fn Window.shared_with(self, other: Window) -> Window? {
  claim every length: Micros {
    (result is some(both) and both.has(length)) == (@has(length) and other.has(length))
  }

  low = max(@low, other.low)
  high = min(@high, other.high)
  if low > high { return none }
  Window { low, high, total: @total + other.total, count: @count + other.count }
}

// The window from its first multiple of the step to its last, or none if it has no multiple.
pub fn Window.in_steps(self, step: Int) -> Window? {
  require 1 <= step <= max_micros
  claim if result is some(narrower) { @low <= narrower.low and narrower.high <= @high }
  claim every length: Micros {
    if @has(length) and length % step == 0 { result is some(narrower) and narrower.has(length) }
  }

  (low, high) = (@low.round_up(step), @high - @high % step)
  if low > high { none } else { Window { ..self, low, high } }
}

// Whether this window's average is more than `percent` above the other's. Neither is rounded.
pub fn Window.is_above(self, other: Window, percent: u8 = 0) -> Bool {
  100 * i128(@total) * other.count > (100 + i128(percent)) * other.total * @count
}

// The length in the window that's nearest to the average.
pub fn Window.best(self) -> Micros {
  claim @has(result)

  ((@total + @count / 2) / @count).clamp(@low, @high)
}
