// Turns the captures file into the button file.
import ./button_file { NoRoom, encode, holds_anywhere, record, record_size }
import ./buttons { Button, Refusal, learn }
import ./captures { BadLine, parse }
import ./captures_file { button_names, presses_of }
import ./controller { record_start }
import ./distinct { different_buttons_get_different_codes, keeps_buttons_apart }
import ./promises { is_packed_from, is_true_account, keeps_promises, stored_button_keeps_promises }
import ./pulses { Tolerance }

// A button shares lengths if it had to do without its bands.
pub data NamedButton { name: Text, button: Button, shares_lengths: Bool }

// A button's place in the list is its number in the file.
pub data Packing { buttons: List<NamedButton>, file: List<u8> }

pub data Refused { name: Text, capture_count: Size, refusal: Refusal }

pub type Problem = bad_line(BadLine) | no_captures | refused(List<Refused>) | no_room(NoRoom)

// A button with as few lengths as possible, and with its bands apart if it can have that.
data Learned { name: Text, shared: Button, apart: Button? }

pub fn pack(text: Str, tolerance: Tolerance, memory: Size) -> Packing {
  claim if succeeds { result.file.size <= memory }
  claim if succeeds { is_packed_from(result.file, text.lines(), tolerance) }
  claim if succeeds { keeps_buttons_apart(result.file, text.lines(), tolerance) }
  claim if succeeds { result.accounts_for(text.lines(), tolerance) }

  heard = parse(text) catch e { fail Problem.bad_line(e) }
  if heard.is_empty() { fail Problem.no_captures }

  // Leaving a button out would renumber the later ones, so one refusal stops the whole file.
  var learned = List<Learned>(), refused = List<Refused>()
  for done, presses in heard {
    invariant learned.size + refused.size == done
    invariant if refused.is_empty() {
      every number, it in learned {
        it.name == heard[number].name
          and it.shared.tolerance == tolerance
          and it.shared.divides(heard[number].captures)
          and if it.apart is some(button) {
            button.tolerance == tolerance and button.divides(heard[number].captures)
          }
      }
    }

    shared = learn(presses.captures, tolerance) catch refusal {
      refused.push(Refused { name: presses.name, capture_count: presses.captures.size, refusal })
      continue
    }

    apart = shared.with_lengths_apart(presses.captures)
    learned.push(Learned { name: presses.name, shared, apart })
  }

  if not refused.is_empty() { fail Problem.refused(refused) }

  buttons = fit(learned, memory)
  records = buttons.map(named => record(named.button.code))
  file = encode(records, memory) catch e { fail Problem.no_room(e) }
  prove every number, named in buttons {
    keeps_promises(
      file,
      record_start(file, number),
      presses_of(text.lines(), named.name),
      tolerance,
    )
      and is_true_account(
        named.button,
        file,
        record_start(file, number),
        presses_of(text.lines(), named.name),
        tolerance,
      )
  } by {
    holds_anywhere(file, record_start(file, number), records[number], named.button.code)
    stored_button_keeps_promises(
      file,
      record_start(file, number),
      named.button,
      heard[number].captures,
    )
  }

  // One signal can't be within the tolerance of two presses that differ by twice as much.
  proof different_buttons_get_different_codes(file, text.lines(), tolerance)
  Packing { buttons, file }
}

// Keeps each button's bands apart, but gives that up, last button first, while the file won't fit.
fn fit(learned: [Learned], memory: Size) -> List<NamedButton> {
  // A button only does without its bands if it's marked for a warning.
  claim result.size == learned.size and every number, named in result {
    named.name == learned[number].name
      and if named.shares_lengths {
        named.button == learned[number].shared
      } else {
        learned[number].apart == named.button
      }
  }

  // Keeping them apart is never why the file is too large.
  claim file_size(result) <= memory or every number, named in result {
    record_size(named.button.code) <= record_size(learned[number].shared.code)
  }

  var buttons = learned.map(it => {
    NamedButton { name: it.name, button: it.apart else it.shared, shares_lengths: it.apart is none }
  })

  var size = 1 + buttons.sum(named => record_size(named.button.code))
  for number, it in reverse learned {
    invariant buttons.size == learned.size and size == file_size(buttons)
    invariant every done in number..learned.size {
      record_size(buttons[done].button.code) <= record_size(learned[done].shared.code)
    }

    if size <= memory { break }
    saved = record_size(buttons[number].button.code) - record_size(it.shared.code)
    if saved <= 0 { continue }
    buttons[number] = NamedButton { name: it.name, button: it.shared, shares_lengths: true }
    size -= saved
  }

  buttons
}

spec fn file_size(buttons: [NamedButton]) -> Int {
  1 + buttons.sum(named => record_size(named.button.code))
}

// Each button is listed under its own name and number, with the lines that its record accepts and
// rejects.
spec fn Packing.accounts_for(self, lines: [Str], tolerance: Int) -> Bool {
  @buttons.size == button_names(lines).size and every number, named in @buttons {
    named.name.bytes == button_names(lines)[number]
      and is_true_account(
        named.button,
        @file,
        record_start(@file, number),
        presses_of(lines, named.name),
        tolerance,
      )
  }
}
