// Turns the captures file into the button file.
import ./button_file { NoRoom, encode }
import ./buttons { Button, Refusal, learn }
import ./captures { BadLine, parse }
import ./captures_file { button_names, presses_of }
import ./controller { record_start }
import ./distinct { different_buttons_get_different_codes, keeps_buttons_apart }
import ./promises { is_packed_from, is_true_account, keeps_promises, stored_button_keeps_promises }
import ./pulses { Tolerance }

// A button shares lengths if it had to do without its bands.
pub data NamedButton { name: Text, button: Button, shares_lengths: Bool }

// A button's place in the list is its number in the file.
pub data Packing { buttons: List<NamedButton>, file: List<u8> }

pub data Refused { name: Text, capture_count: Size, refusal: Refusal }

pub type Problem = bad_line(BadLine) | no_captures | refused(List<Refused>) | no_room(NoRoom)

pub fn pack(text: Str, tolerance: Tolerance, memory: Size) -> Packing {
  claim if succeeds { result.file.size <= memory }
  claim if succeeds { is_packed_from(result.file, text.lines(), tolerance) }
  claim if succeeds { keeps_buttons_apart(result.file, text.lines(), tolerance) }
  claim if succeeds { result.accounts_for(text.lines(), tolerance) }

  heard = parse(text) catch e { fail Problem.bad_line(e) }
  if heard.is_empty() { fail Problem.no_captures }

  // Leaving a button out would renumber the later ones, so one refusal stops the whole file.
  var buttons = List<NamedButton>(), refused = List<Refused>()
  for done, presses in heard {
    invariant buttons.size + refused.size == done
    invariant if refused.is_empty() {
      every number, named in buttons {
        named.name == heard[number].name
          and named.button.tolerance == tolerance
          and named.button.divides(heard[number].captures)
      }
    }

    shared = learn(presses.captures, tolerance) catch refusal {
      refused.push(Refused { name: presses.name, capture_count: presses.captures.size, refusal })
      continue
    }

    apart = shared.with_lengths_apart(presses.captures)
    shares_lengths = apart is none
    buttons.push(NamedButton { name: presses.name, button: apart else shared, shares_lengths })
  }

  if not refused.is_empty() { fail Problem.refused(refused) }

  codes = buttons.map(named => named.button.code)
  file = encode(codes, memory) catch e { fail Problem.no_room(e) }
  prove every number, named in buttons {
    keeps_promises(
      file,
      record_start(file, number),
      presses_of(text.lines(), named.name),
      tolerance,
    )
      and is_true_account(
        named.button,
        file,
        record_start(file, number),
        presses_of(text.lines(), named.name),
        tolerance,
      )
  } by {
    stored_button_keeps_promises(
      file,
      record_start(file, number),
      named.button,
      heard[number].captures,
    )
  }

  // One signal can't be within the tolerance of two presses that differ by twice as much.
  proof different_buttons_get_different_codes(file, text.lines(), tolerance)
  Packing { buttons, file }
}

// Each button is listed under its own name and number, with the lines that its record accepts and
// rejects.
spec fn Packing.accounts_for(self, lines: [Str], tolerance: Int) -> Bool {
  @buttons.size == button_names(lines).size and every number, named in @buttons {
    named.name.bytes == button_names(lines)[number]
      and is_true_account(
        named.button,
        @file,
        record_start(@file, number),
        presses_of(lines, named.name),
        tolerance,
      )
  }
}
