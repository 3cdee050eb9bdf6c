// Turns the captures file into the button file.
import ./button_file { NoRoom, encode }
import ./buttons { Button, Refusal, learn }
import ./captures { BadLine, parse }
import ./controller { record_start }
import ./promises { keeps_promises, stored_button_keeps_promises }
import ./pulses { Tolerance }

pub data NamedButton { name: Text, button: Button }

// A button's place in the list is its number in the file.
pub data Packing { buttons: List<NamedButton>, file: List<u8> }

pub data Refused { name: Text, capture_count: Size, refusal: Refusal }

pub type Problem = bad_line(BadLine) | no_captures | refused(List<Refused>) | no_room(NoRoom)

pub fn pack(text: Str, tolerance: Tolerance, memory: Size) -> Packing {
  claim if succeeds { result.file.size <= memory }
  claim if succeeds {
    every number, named in result.buttons {
      keeps_promises(result.file, record_start(result.file, number), named.button, tolerance)
    }
  }

  heard = parse(text) catch e { fail Problem.bad_line(e) }
  if heard.is_empty() { fail Problem.no_captures }

  // Leaving a button out would renumber the later ones, so one refusal stops the whole file.
  var buttons = List<NamedButton>(), refused = List<Refused>()
  for presses in heard {
    invariant every named in buttons { named.button.tolerance == tolerance }

    button = learn(presses.captures, tolerance) catch refusal {
      refused.push(Refused { name: presses.name, capture_count: presses.captures.size, refusal })
      continue
    }

    buttons.push(NamedButton { name: presses.name, button })
  }

  if not refused.is_empty() { fail Problem.refused(refused) }

  codes = buttons.map(named => named.button.code)
  file = encode(codes, memory) catch e { fail Problem.no_room(e) }
  prove every number, named in buttons {
    keeps_promises(file, record_start(file, number), named.button, tolerance)
  } by {
    stored_button_keeps_promises(file, record_start(file, number), named.button)
  }

  Packing { buttons, file }
}
