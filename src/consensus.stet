// Finds the signal that most of a button's captures agree on.
import ./pulses { Capture, Tolerance, Window }
import ./shapes { Shape, find_shape }

// For each stored place, the lengths that suit every pulse that the members have there. A member is
// a capture's place in the list.
pub data Consensus { shape: Shape, windows: List<Window>, members: List<Size> }

// Lets each capture lead in turn. The one with most members wins, and then the smallest shape.
pub fn find_consensus(captures: [Capture], tolerance: Tolerance) -> Consensus? {
  var best: Consensus? = none
  var joined = List<Shape?>.filled(captures.size, none)
  for leader, capture in captures {
    shape = find_shape(capture.pulses, tolerance)

    // A capture that has followed another into this shape would gather much the same members.
    if joined[leader] == shape { continue }

    next = gather(leader, shape, captures, tolerance)
    for member in next.members { joined[member] = shape }
    if best is some(rival) and rival.rank() >= next.rank() { continue }
    best = next
  }

  best
}

fn Consensus.rank(self) -> (Int, Int) { (@members.size, -@shape.size()) }

fn gather(leader: Size, shape: Shape, captures: [Capture], tolerance: Tolerance) -> Consensus {
  first_round = captures[leader].pulses[..shape.size()].map(pulse => Window(pulse, tolerance))
  var windows = narrowed(first_round, shape, captures[leader], shape.size(), tolerance)
    else panic("a capture fits its own shape")
  var members: List<Size> = [leader]
  for at, capture in captures {
    if at == leader or not shape.allows(capture.pulses.size) { continue }
    windows = narrowed(windows, shape, capture, 0, tolerance) else continue
    members.push(at)
  }

  Consensus { shape, windows, members }
}

// Narrows the windows to suit the capture's pulses from `start` on, or returns none if they can't.
fn narrowed(
  windows: [Window],
  shape: Shape,
  capture: Capture,
  start: Size,
  tolerance: Tolerance,
) -> List<Window>? {
  var narrower = copy windows
  for at in start..capture.pulses.size {
    place = try shape.place(at)
    narrower[place] = try narrower[place].shared_with(Window(capture.pulses[at], tolerance))
  }

  narrower
}
