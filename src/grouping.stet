// Groups similar pulses, so that a few stored lengths can stand in for all of them.
import ./pulses { Micros, Window }

pub const max_lengths = 16    // A reference has four bits.
const band_step_percent = 10  // Averages that are further apart than this are different lengths.

pub data Grouping { lengths: List<Micros>, references: List<Size> }
pub data TooManyLengths { needed: Int }

// Chooses as few lengths as possible, and refers each window to one of them.
pub fn group(windows: [Window]) -> Grouping {
  claim if succeeds { result.suits(windows) }

  var lengths = fewest_lengths(windows)
  if lengths.size > max_lengths { fail TooManyLengths { needed: lengths.size } }

  // The lengths start at the top edges of their groups, where they may attract a pulse that belongs
  // to the next group. Centering them sends it back, and a second round forgets that it was there.
  for _ in 0..2 { lengths = centered(windows, assign(windows, lengths)) }

  assign(windows, lengths)
}

// The same, but each band gets lengths of its own. Returns none if there would be too many, or if
// the tolerance leaves a band only a length that another has.
pub fn group_by_band(windows: [Window]) -> Grouping? {
  claim if result is some(grouping) { grouping.suits(windows) }

  bands = bands_of(windows)
  places = List<Size>.filled_by(windows.size, place => place)
  var lengths = List<Micros>(), references = List<Size>.filled(windows.size, 0)
  for band in 0..(bands.max() else 0) + 1 {
    invariant references.size == windows.size and every place, window in windows {
      if bands[place] < band {
        references[place] < lengths.size and window.has(lengths[references[place]])
      }
    }

    members = places.filter(place => bands[place] == band).map(place => windows[place])
    own = try lengths_for_band(members, lengths)
    references = places.map(place => {
      if bands[place] == band {
        lengths.size + nearest(windows[place], own)
      } else {
        references[place]
      }
    })

    lengths.extend(own)
    if lengths.size > max_lengths { return none }
  }

  Grouping { lengths, references }
}

fn lengths_for_band(windows: [Window], taken: [Micros]) -> List<Micros>? {
  claim if result is some(lengths) { serves(lengths, windows) }

  grouping = group(windows) catch _ { return none }
  var lengths = List<Micros>()
  for length in grouping.lengths { lengths.push(try nearest_free(length, windows, taken)) }

  lengths
}

// The tolerance can push the lengths of two bands to the same value. Then the later one gives way.
fn nearest_free(length: Micros, windows: [Window], taken: [Micros]) -> Micros? {
  claim if result is some(free) {
    every window in windows {
      if window.has(length) { window.has(free) }
    }
  }

  for step in 0..=taken.size {
    for near in [length + step, length - step] {
      free = Micros.of(near) else continue
      if taken.has(free) { continue }
      if windows.all(window => window.has(free) or not window.has(length)) { return free }
    }
  }

  none
}

// Whether two windows in different bands are given the same length.
pub fn mixes_bands(windows: [Window], length_at: fn(Size) -> Micros) -> Bool {
  var owners = Map<Micros, Size>()
  for place, band in bands_of(windows) {
    if owners.get_or_insert(length_at(place), band) != band { return true }
  }

  false
}

// Returns each window's band. They're numbered from the shortest average up.
fn bands_of(windows: [Window]) -> List<Size> {
  claim result.size == windows.size

  var order = List<Size>.filled_by(windows.size, place => place)
  order.sort_with((one, other) => windows[other].is_above(windows[one]))
  var bands = List<Size>.filled(windows.size, 0)
  for at in 1..order.size {
    (before, place) = (order[at - 1], order[at])
    is_new = windows[place].is_above(windows[before], band_step_percent)
    bands[place] = bands[before] + if is_new { 1 } else { 0 }
  }

  bands
}

pub spec fn Grouping.suits(self, windows: [Window]) -> Bool {
  @references.size == windows.size and every at, window in windows {
    @references[at] < @lengths.size and window.has(@lengths[@references[at]])
  }
}

spec fn serves(lengths: [Micros], windows: [Window]) -> Bool {
  every window in windows {
    any length in lengths { window.has(length) }
  }
}

// The window that ends first needs a length, and its top edge serves the most other windows.
fn fewest_lengths(windows: [Window]) -> List<Micros> {
  claim serves(result, windows)

  var lengths = List<Micros>()
  for window in windows.sorted_by(each_window => each_window.high) {
    is_served = lengths.last() is some(last) and window.has(last)
    if not is_served { lengths.push(window.high) }
  }

  lengths
}

fn assign(windows: [Window], take lengths: List<Micros>) -> Grouping {
  claim if serves(old lengths, windows) { result.suits(windows) }

  Grouping { references: windows.map(window => nearest(window, lengths)), lengths }
}

// Returns the place of the length that suits the window best.
fn nearest(window: Window, lengths: [Micros]) -> Size {
  claim result < lengths.size
  claim if lengths.any(length => window.has(length)) { window.has(lengths[result]) }

  best = window.best()
  lengths.find_min_by(length => (not window.has(length), (length - best).abs()))
    else panic("every window has a length")
}

// Moves each length as near to its group's average as all of the group's windows allow.
fn centered(windows: [Window], grouping: Grouping) -> List<Micros> {
  proved require grouping.references.size == windows.size
  claim every at, window in windows {
    grouping.references[at] < result.size and window.has(result[grouping.references[at]])
  }

  var groups = List<Window?>.filled(grouping.lengths.size, none)
  for done, window in windows {
    invariant every at in 0..done {
      grouping.references[at] < groups.size
        and groups[grouping.references[at]] is some(shared)
        and windows[at].low <= shared.low
        and shared.high <= windows[at].high
    }

    place = grouping.references[done]
    groups[place] = if groups[place] is some(others) {
      others.shared_with(window) else panic("a group's windows all have its length")
    } else {
      window
    }
  }

  groups.map(members => members?.best() else panic("with the fewest lengths, each is needed"))
}
