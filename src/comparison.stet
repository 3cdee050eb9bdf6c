// Compares the two packers, by replaying each one's file through the old expander. Nothing here
// reads a Code, so this also checks the new file as the controller will see it.
import ./buttons { Button }
import ./legacy { Legacy, PackError }
import ./packing { Packing }
import ./pulses { Capture, Tolerance }

// The worst error is in tenths of a percent, rounded up.
pub type Replay = worst_error(Int) | wrong_pulse_count | not_alternating

pub fn Replay.is_faithful(self, tolerance: Tolerance) -> Bool {
  self is :worst_error(tenths) and tenths <= 10 * tolerance
}

pub type OldResult = packed(bytes: Int, replay: Replay) | refused(PackError)
pub data Row { new: Replay, old_result: OldResult }

// There's a row for each captured button. The old file has those that the old packer could pack.
pub data Comparison { rows: List<Row>, old_file_size: Size }

pub fn compare(packing: Packing) -> Comparison {
  var rows = List<Row>(), old_file: List<u8> = [0]
  for number, slot in packing.slots {
    :captured(named) = slot else {
      if not is_alternating(expand(packing.file, u8(number), 2)) {
        panic("the old expander replays a kept button with on and off in turn")
      }

      continue
    }

    new = replay(packing.file, u8(number), named.button.accepted)
    if not new.is_faithful(named.button.tolerance) {
      panic("the old expander replays the new file within the tolerance")
    }

    rows.push(Row { new, old_result: pack_as_before(edit old_file, named.button) })
  }

  Comparison { rows, old_file_size: old_file.size }
}

// The old packer takes one capture, so it gets its best chance: the longest that was accepted.
fn pack_as_before(edit file: List<u8>, button: Button) -> OldResult {
  longest = button.accepted.max_by(capture => capture.pulses.size)
    else panic("a button has an accepted capture")
  number = file[0]
  size_before = file.size
  pulses = longest.pulses.map(pulse => u32(pulse))
  file = Legacy.add_button(file, pulses, u8(button.tolerance)) catch e { return :refused(e) }
  :packed(file.size - size_before, replay(file, number, button.accepted))
}

// Holds the button for at least as long as any of the captures, and measures it against them all.
fn replay(file: [u8], number: u8, captures: [Capture]) -> Replay {
  tap_size = expand(file, number, 0).size
  round_size = expand(file, number, 1).size - tap_size
  var rounds = 2
  for capture in captures {
    size = capture.pulses.size
    is_possible = if round_size == 0 { size == tap_size } else { size >= tap_size - 1 }
    if not is_possible { return :wrong_pulse_count }
    if round_size > 0 { rounds = max(rounds, size.ceil_div(round_size)) }
  }

  held = expand(file, number, u32(rounds))
  if not is_alternating(held) { return :not_alternating }

  var worst = 0
  for capture in captures {
    for at, captured in capture.pulses {
      error = (Int(held[at]).abs() - captured).abs()
      worst = max(worst, (1000 * error).ceil_div(captured))
    }
  }

  :worst_error(worst)
}

fn is_alternating(pulses: [i32]) -> Bool {
  every at, pulse in pulses { (pulse > 0) == (at % 2 == 0) }
}

fn expand(file: [u8], number: u8, rounds: u32) -> List<i32> {
  Legacy.expand(file, number, rounds) catch _ { panic("the expander reads what a packer wrote") }
}
