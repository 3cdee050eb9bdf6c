// Groups similar pulses, so that a few stored lengths can stand in for all of them.
import ./pulses { Micros, Window }

pub const max_lengths = 16  // A reference has four bits.

pub data Grouping { lengths: List<Micros>, references: List<Size> }
pub data TooManyLengths { needed: Int }

// Chooses as few lengths as possible, and refers each window to one of them.
pub fn group(windows: [Window]) -> Grouping {
  tested claim if succeeds {
    result.references.size == windows.size
      and every at, window in windows { window.has(result.lengths[result.references[at]]) }
  }

  var lengths = fewest_lengths(windows)
  if lengths.size > max_lengths { fail TooManyLengths { needed: lengths.size } }

  // The lengths start at the top edges of their groups, where they may attract a pulse that belongs
  // to the next group. Centering them sends it back, and a second round forgets that it was there.
  for _ in 0..2 { lengths = centered(windows, lengths) }
  Grouping { references: windows.map(window => nearest(window, lengths)), lengths }
}

// The window that ends first needs a length, and its top edge serves the most other windows.
fn fewest_lengths(windows: [Window]) -> List<Micros> {
  var lengths = List<Micros>()
  for window in windows.sorted_by(each_window => each_window.high) {
    is_served = lengths.last() is some(last) and window.has(last)
    if not is_served { lengths.push(window.high) }
  }

  lengths
}

// Returns the place of the length that suits the window best.
fn nearest(window: Window, lengths: [Micros]) -> Size {
  best = window.best()
  lengths.find_min_by(length => (not window.has(length), (length - best).abs()))
    else panic("every window has a length")
}

// Moves each length as near to its group's average as all of the group's windows allow.
fn centered(windows: [Window], lengths: [Micros]) -> List<Micros> {
  var groups = List<Window?>.filled(lengths.size, none)
  for window in windows {
    place = nearest(window, lengths)
    groups[place] = if groups[place] is some(others) {
      others.shared_with(window) else panic("a group's windows all have its length")
    } else {
      window
    }
  }

  groups.map(members => members?.best() else panic("with the fewest lengths, each is needed"))
}
