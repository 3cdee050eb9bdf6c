// These tests replay the packed file through the real C expander.
import random
import ./codes { Mismatch }
import ./legacy { Legacy }
import ./pulses { Micros }
import ./remotes { at_speed, captures_text, dish, pioneer }

fn held(text: Str, number: u8) -> List<i32> { Legacy.expand(pack(text, 20, 1024).file, number, 1) }

test "a button that's the start of another gets a code of its own" {
  text = "short: 500 500 500\nlong: 500 500 500 500 500"
  expect held(text, 0) == [500, -500, 500]
  expect held(text, 1) == [500, -500, 500, -500, 500]
}

test "a button that's one frame of a repeating button stops after it" {
  frame = " 500 500 1500 9000"
  text = "once:{frame}\nheld:{frame.repeat(2)}"
  expect held(text, 0) == [500, -500, 1500]
  expect held(text, 1) == [500, -500, 1500, -9000, 500, -500, 1500, -9000]
}

test "a difference that comes after the other button's capture has ended is kept" {
  frames = " 500 500 1500 9000".repeat(2)
  text = "same:{frames}\nchanges:{frames} 500 500 3000"
  expect held(text, 0) == [500, -500, 1500, -9000, 500, -500, 1500, -9000]
  expect held(text, 1) == held(text, 0) + [500, -500, 3000]
}

test "buttons that are only held for different times get the same code" {
  frame = " 500 500 1500 9000"
  text = "twice:{frame.repeat(2)}\nthrice:{frame.repeat(3)}"
  expect held(text, 0) == held(text, 1)
}

// What the controller sends for a tap of a button with these captures, less its last gap.
fn tapped(presses: [List<Micros>]) -> List<Int> {
  sent = Legacy.expand(pack(captures_text("a", presses), 10, 1024).file, 0, 0)
  sent[..sent.size - 1].map(pulse => Int(pulse).abs())
}

test "a tap sends the command, even if that's only in the repeating part" {
  command = u8(each(1, 2, 63))
  expect tapped([dish(command, 4), dish(command, 4), dish(command, 9)]) == dish(command, 1)
  expect tapped([dish(command, 2)]) == dish(command, 1)
  expect tapped([pioneer(command, 1), pioneer(command, 1), pioneer(command, 5)])
    == pioneer(command, 1)
}

test "a tap sends the command if most captures have it, wherever the rest were cut off" (
  command: u8,
  seed: u64,
) {
  var rng = random.new(seed)

  // Dish Network's gap only counts as one beside the shorter offs of a 1 bit.
  (hold, lead_in, round) =
    each((dish(max(command, 1), 4), 2, 34), (pioneer(command % 128, 4), 68, 68))
  tap = hold[..lead_in + round - 1]
  var presses: List<List<Micros>> = [hold]
  for _ in 0..1 + rng.below(3) { presses.push(copy hold[..tap.size + 2 * rng.below(round)]) }

  // These were all sent a little fast, which mustn't show in the code.
  cut_off = List<List<Micros>>.filled_by(1 + rng.below(presses.size - 1), _ => {
    at_speed(hold[..lead_in - 1 + 2 * rng.below(round / 2)], 88)
  })

  presses.extend(cut_off)
  rng.shuffle(edit presses)
  expect tapped(presses) == tap
  strays = pack(captures_text("a", presses), 10, 1024).buttons[0].button.strays
  expect strays.map(stray => stray.mismatch) == cut_off.map(_ => Mismatch.too_short)
}

test "cut-off captures that side with one hold don't hide a majority of holds" {
  hold = dish(1, 3)
  slow_start: List<Micros> = [480, 7320, 480]
  expect tapped([at_speed(hold, 87), hold, hold, slow_start, slow_start]).size == dish(1, 1).size
}
