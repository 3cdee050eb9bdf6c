// Lays captures over a shape. That gives a window for each stored place that they reach, with the
// lengths that suit every pulse that they have there.
import ./pulses { Capture, Tolerance, Window, is_within }
import ./shapes { Shape }

// Lays the capture's rounds over each other, or returns none if no length suits one of the places.
pub fn folded(capture: Capture, shape: Shape, tolerance: Tolerance) -> List<Window>? {
  claim if result is some(windows) { suit(windows, shape, capture, tolerance) }

  var windows = capture.pulses.first_items(shape.size()).map(pulse => Window(pulse, tolerance))
  for at in windows.size..capture.pulses.size {
    invariant every done in 0..at {
      shape.place(done) is some(place)
        and place < windows.size
        and is_within(windows[place].low, capture.pulses[done], tolerance)
        and is_within(windows[place].high, capture.pulses[done], tolerance)
    }

    place = try shape.place(at)
    windows[place] = try windows[place].shared_with(Window(capture.pulses[at], tolerance))
  }

  windows
}

// Returns the windows of captures that are known to agree in this shape.
pub fn windows_of(shape: Shape, captures: [Capture], tolerance: Tolerance) -> List<Window> {
  claim every capture in captures { suit(result, shape, capture, tolerance) }

  var windows = List<Window>()
  for capture in captures {
    narrow(edit windows, folded(capture, shape, tolerance) else panic("each fits the shape"))
  }

  windows
}

// A capture that stops early has no say in the places that it doesn't reach.
pub fn can_agree(one: [Window], other: [Window]) -> Bool {
  every place in 0..min(one.size, other.size) { one[place].shared_with(other[place]) is not none }
}

pub fn narrow(edit windows: List<Window>, other: [Window]) {
  claim are_inside(windows, old windows) and are_inside(windows, other)

  for place, window in other {
    if place == windows.size {
      windows.push(window)
    } else {
      windows[place] = windows[place].shared_with(window) else panic("a group has no two rivals")
    }
  }
}

pub spec fn suit(windows: [Window], shape: Shape, capture: Capture, tolerance: Tolerance) -> Bool {
  every at, captured in capture.pulses {
    shape.place(at) is some(place)
      and place < windows.size
      and is_within(windows[place].low, captured, tolerance)
      and is_within(windows[place].high, captured, tolerance)
  }
}

pub spec fn are_inside(windows: [Window], wider: [Window]) -> Bool {
  wider.size <= windows.size and every place, window in wider {
    window.low <= windows[place].low and windows[place].high <= window.high
  }
}
