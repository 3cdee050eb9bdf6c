// Rounds a code's lengths to the step that the controller's timer counts in.
import ./codes { Code }
import ./grouping { Grouping, TooManyLengths, group, max_lengths }
import ./pulses { Micros, Window }

pub type Tick = Int where 1 <= it <= 1000

// No multiple of the step can stand in for one of this length's pulses.
pub data NoMultiple { length: Micros, tick: Tick }

// There's a window for each of the code's places that was heard. If `may_regroup` is set, a code
// that would need too many multiples gets as few as the windows allow, whatever its lengths were.
pub fn round_lengths(code: Code, windows: [Window], tick: Tick, may_regroup: Bool = false) -> Code {
  require windows.size <= code.references.size
  require every place, window in windows { window.has(code.lengths[code.references[place]]) }
  claim if succeeds {
    result.shape == code.shape and are_distinct_multiples(result.lengths, tick)
  }

  claim if succeeds {
    every place, window in windows { window.has(result.lengths[result.references[place]]) }
  }

  claim if fails NoMultiple { .. } {
    any window in windows { has_no_multiple(window, tick) }
  }

  grouping =
    in_multiples(Grouping { lengths: code.lengths, references: code.references }, windows, tick)
  if grouping.lengths.size <= max_lengths { return Code(code.shape, grouping) }
  if not may_regroup { fail TooManyLengths { needed: grouping.lengths.size } }

  // Windows that end on multiples share a multiple if they share any length, so none is split.
  narrowed = windows.map(window => window.in_steps(tick) else panic("each was given a multiple"))
  Code(code.shape, in_multiples(group(narrowed), narrowed, tick))
}

// Each length becomes one multiple, or two if no one suits all of its windows. A multiple is stored
// once, however many lengths become it.
fn in_multiples(exact: Grouping, windows: [Window], tick: Tick) -> Grouping {
  proved require windows.size <= exact.references.size and every place, window in windows {
    exact.references[place] < exact.lengths.size
      and window.has(exact.lengths[exact.references[place]])
  }

  claim if succeeds {
    result.suits(windows) and are_distinct_multiples(result.lengths, tick)
  }

  claim if fails {
    any window in windows { has_no_multiple(window, tick) }
  }

  places = List<Size>.filled_by(windows.size, place => place)
  var lengths = List<Micros>(), references = List<Size>.filled(windows.size, 0)
  for index, length in exact.lengths {
    invariant every place, window in windows {
      if exact.references[place] < index {
        references[place] < lengths.size and window.has(lengths[references[place]])
      }
    }

    own = places.filter(place => exact.references[place] == index)
    for_all = nearest_multiple(length, tick, own.map(place => windows[place]))
    for done, place in own {
      invariant references.size == windows.size and are_distinct_multiples(lengths, tick)
      invariant every other, window in windows {
        if exact.references[other] < index or own[..done].has(other) {
          references[other] < lengths.size and window.has(lengths[references[other]])
        }
      }

      multiple = for_all
        else neighbor_for(windows[place], length, tick)
        else fail NoMultiple { length, tick }
      lengths.push_unique(multiple)
      references[place] = lengths.find(multiple) else panic("it was just stored")
    }
  }

  Grouping { lengths, references }
}

// Of the multiples on the two sides of the length, the one that suits this window best.
fn neighbor_for(window: Window, length: Micros, tick: Tick) -> Micros? {
  claim if result is some(chosen) { may_be_stored(chosen, tick, [window]) }
  claim if result is none and window.has(length) { has_no_multiple(window, tick) }

  below = length - length % tick
  nearest_multiple(window.best().clamp(below, below + tick), tick, [window])
}

// Returns the nearest multiple that all of the windows have. They have the length, so if they have
// any multiple, they have one of its two neighbors.
fn nearest_multiple(length: Micros, tick: Tick, windows: [Window]) -> Micros? {
  claim if result is some(chosen) { may_be_stored(chosen, tick, windows) }

  // If any multiple would do, one is found, and none is nearer, or as near and above it.
  claim if every window in windows { window.has(length) } {
    every other: Micros {
      if may_be_stored(other, tick, windows) {
        result is some(chosen)
          and ((chosen - length).abs() < (other - length).abs()
            or ((chosen - length).abs() == (other - length).abs() and chosen >= other))
      }
    }
  }

  below = length - length % tick
  above = below + tick
  for neighbor in if length - below < above - length { [below, above] } else { [above, below] } {
    multiple = Micros.of(neighbor) else continue
    if windows.all(window => window.has(multiple)) { return multiple }
  }

  none
}

spec fn may_be_stored(length: Micros, tick: Tick, windows: [Window]) -> Bool {
  length % tick == 0 and every window in windows { window.has(length) }
}

spec fn has_no_multiple(window: Window, tick: Tick) -> Bool {
  every length: Micros { not (window.has(length) and length % tick == 0) }
}

spec fn are_distinct_multiples(lengths: [Micros], tick: Tick) -> Bool {
  every at, length in lengths { length % tick == 0 and not lengths[..at].has(length) }
}

pub spec fn is_rounded(code: Code, tick: Tick) -> Bool {
  every length in code.lengths { length % tick == 0 }
}
