// Rounds a code's lengths to the step that the controller's timer counts in.
import ./codes { Code }
import ./pulses { Micros, Window }

pub type Tick = Int where 1 <= it <= 1000

// No multiple of the step can stand in for this length.
pub data NoMultiple { length: Micros, tick: Tick }

// There's a window for each of the code's places that was heard.
pub fn round_lengths(code: Code, windows: [Window], tick: Tick) -> Code {
  places = List<Size>.filled_by(windows.size, place => place)
  var lengths = List<Micros>()
  for index, length in code.lengths {
    own = places.filter(place => code.references[place] == index).map(place => windows[place])
    lengths.push(nearest_multiple(length, tick, own) else fail NoMultiple { length, tick })
  }

  Code { ..code, lengths }
}

// Returns the nearest multiple that all of the windows have. They have the length, so if they have
// any multiple, they have one of its two neighbors.
fn nearest_multiple(length: Micros, tick: Tick, windows: [Window]) -> Micros? {
  below = length - length % tick
  above = below + tick
  for neighbor in if length - below < above - length { [below, above] } else { [above, below] } {
    multiple = Micros.of(neighbor) else continue
    if windows.all(window => window.has(multiple)) { return multiple }
  }

  none
}
