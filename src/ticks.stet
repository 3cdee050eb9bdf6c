// Rounds a code's lengths to the step that the controller's timer counts in.
import ./codes { Code }
import ./pulses { Micros, Window }

pub type Tick = Int where 1 <= it <= 1000

// No multiple of the step can stand in for this length.
pub data NoMultiple { length: Micros, tick: Tick }

// There's a window for each of the code's places that was heard.
pub fn round_lengths(code: Code, windows: [Window], tick: Tick) -> Code {
  require windows.size <= code.references.size
  claim if succeeds {
    result.shape == code.shape and result.references == code.references and is_rounded(result, tick)
  }

  claim if succeeds {
    every place, window in windows { window.has(result.lengths[result.references[place]]) }
  }

  var lengths = List<Micros>()
  for index, length in code.lengths {
    var own = List<Window>()
    for place, window in windows {
      invariant every done in 0..place {
        if code.references[done] == index { own.has(windows[done]) }
      }

      if code.references[place] == index { own.push(window) }
    }

    lengths.push(nearest_multiple(length, tick, own) else fail NoMultiple { length, tick })
  }

  Code { ..code, lengths }
}

// Returns the nearest multiple that all of the windows have. They have the length, so if they have
// any multiple, they have one of its two neighbors.
fn nearest_multiple(length: Micros, tick: Tick, windows: [Window]) -> Micros? {
  claim if result is some(chosen) { may_be_stored(chosen, tick, windows) }

  // If any multiple would do, one is found, and none is nearer, or as near and above it.
  claim if every window in windows { window.has(length) } {
    every other: Micros {
      if may_be_stored(other, tick, windows) {
        result is some(chosen)
          and ((chosen - length).abs() < (other - length).abs()
            or ((chosen - length).abs() == (other - length).abs() and chosen >= other))
      }
    }
  }

  below = length - length % tick
  above = below + tick
  for neighbor in if length - below < above - length { [below, above] } else { [above, below] } {
    multiple = Micros.of(neighbor) else continue
    if windows.all(window => window.has(multiple)) { return multiple }
  }

  none
}

spec fn may_be_stored(length: Micros, tick: Tick, windows: [Window]) -> Bool {
  length % tick == 0 and every window in windows { window.has(length) }
}

pub spec fn is_rounded(code: Code, tick: Tick) -> Bool {
  every length in code.lengths { length % tick == 0 }
}
