// Turns the captures file into the button file.
import ./button_file { NoRoom, encode, has_at, holds_anywhere, record, record_size }
import ./buttons { Button, learn }
import ./captures { BadLine, ButtonCaptures, parse }
import ./captures_file { presses_of }
import ./controller { record_start }
import ./distinct { different_buttons_get_different_codes, keeps_buttons_apart }
import ./numbering { BadUpdate, Slot, Update, arrange }
import ./promises {
  alternates, goes_on_if_it_repeats, has_whole_steps, is_in_steps, is_packed_from, is_true_account,
  keeps_promises, names_by_number, stored_button_keeps_promises,
}
import ./proposals { Refusal }
import ./pulses { Capture, Tolerance }
import ./ticks { Tick, is_rounded }
import ./update_rules {
  arranged_slots_have_their_names, copied_record_is_the_same, every_button_alternates,
  has_same_record, keeps_the_rest, kept_button_alternates, places_every_name,
}

// A button shares lengths, and gets a warning, if any two of its bands weren't kept apart.
pub data NamedButton { name: Text, button: Button, shares_lengths: Bool }

// A slot's place in the list is its number in the file.
pub data Packing { slots: List<Slot<NamedButton>>, file: List<u8> }

// In the order of their numbers.
pub fn Packing.captured(self) -> List<NamedButton> {
  @slots.filter_map(slot => if slot is :captured(named) { some(named) } else { none })
}

pub data Refused { name: Text, capture_count: Size, refusal: Refusal }

pub type Problem =
  | bad_line(BadLine)
  | no_captures
  | bad_update(BadUpdate)
  | refused(List<Refused>)
  | no_room(NoRoom)

// The button that's stored if there's room, and the one with as few lengths as possible, which can
// take its place if there isn't. `shared` is none if those lengths can't be rounded.
data Learned { preferred: NamedButton, shared: Button? }

pub fn pack(
  text: Str,
  tolerance: Tolerance,
  memory: Size,
  update: Update = Update {},
  tick: Tick = 1,
) -> Packing {
  spec names = names_by_number(text.lines(), update)
  claim if succeeds { result.file.size <= memory }
  claim if succeeds { is_packed_from(result.file, names, text.lines(), tolerance) }
  claim if succeeds {
    keeps_buttons_apart(result.file, names, text.lines(), tolerance)
  }

  claim if succeeds { result.accounts_for(names, text.lines(), tolerance) }
  claim if succeeds { places_every_name(text.lines(), update) }
  claim if succeeds { keeps_the_rest(result.file, update) }
  claim if succeeds { every_button_alternates(result.file) }
  claim if succeeds { has_whole_steps(result.file, names, tick) }

  heard = parse(text) catch e { fail Problem.bad_line(e) }
  if heard.is_empty() and update.base is none { fail Problem.no_captures }

  spec parsed = heard
  arranged = arrange(heard, update) catch e { fail Problem.bad_update(e) }
  proof arranged_slots_have_their_names(arranged, parsed, text.lines(), update)
  slots = fit(learn_all(arranged, tolerance, tick), memory)
  records = slots.map(slot => record_in(slot))
  file = encode(records, memory) catch e { fail Problem.no_room(e) }
  prove every number, slot in slots {
    if slot is :captured(named) {
      start = record_start(file, number)
      presses = presses_of(text.lines(), named.name)
      keeps_promises(file, start, presses, tolerance)
        and is_true_account(named.button, file, start, presses, tolerance)
        and is_in_steps(file, start, tick)
    }
  } by {
    if slot is :captured(named) and arranged[number] is :captured(presses) {
      start = record_start(file, number)
      holds_anywhere(file, start, records[number], named.button.code)
      stored_button_keeps_promises(file, start, named.button, presses.captures)
    }
  }

  prove every number, slot in slots {
    start = record_start(file, number)
    alternates(file, start) and goes_on_if_it_repeats(file, start)
  } by {
    if slot is :kept(kept) {
      kept_button_alternates(file, record_start(file, number), kept.bytes)
    }
  }

  spec base = update.base else []
  prove every number, slot in slots {
    if slot is :kept(kept) and has_at(base, record_start(base, number), kept.bytes) {
      has_same_record(file, base, number)
    }
  } by {
    if slot is :kept(kept) { copied_record_is_the_same(file, base, number, kept.bytes) }
  }

  // One signal can't be within the tolerance of two presses that differ by twice as much.
  proof different_buttons_get_different_codes(file, names, text.lines(), tolerance)
  Packing { slots, file }
}

// Leaving a button out would renumber the later ones, so one refusal stops the whole file.
fn learn_all(
  heard: [Slot<ButtonCaptures>],
  tolerance: Tolerance,
  tick: Tick,
) -> List<Slot<Learned>> {
  claim if succeeds {
    result.size == heard.size
      and every number, slot in result { is_learned_from(slot, heard[number], tolerance, tick) }
  }

  var learned = List<Slot<Learned>>(), refused = List<Refused>()
  for done, slot in heard {
    invariant learned.size + refused.size == done
    invariant if refused.is_empty() {
      every number, it in learned { is_learned_from(it, heard[number], tolerance, tick) }
    }

    match slot {
      :kept(kept) => learned.push(:kept(kept))
      :captured(ButtonCaptures { name, captures }) => {
        button = learn_both_ways(name, captures, tolerance, tick) catch refusal {
          refused.push(Refused { name, capture_count: captures.size, refusal })
          continue
        }

        learned.push(:captured(button))
      }
    }
  }

  if not refused.is_empty() { fail Problem.refused(refused) }
  learned
}

// Learns the button with its bands apart, and with shared lengths. It's only refused if it can't be
// stored either way.
fn learn_both_ways(name: Str, captures: [Capture], tolerance: Tolerance, tick: Tick) -> Learned {
  claim if succeeds { result.is_made_for(name, captures, tolerance, tick) }

  // It only does without its bands if it's marked for a warning.
  claim if succeeds {
    (any with_bands(_, _, _, _) returned banded { banded == result.preferred })
      or (result.preferred.shares_lengths and result.shared == result.preferred.button)
  }

  exact = learn(captures, tolerance)

  // If both ways fail, the refusal gives the bands' reason. The exception is too many lengths,
  // since the count that matters is the shared one.
  var reason: Refusal? = none
  banded = with_bands(name, exact, captures, tick) catch refusal {
    if refusal is not :too_many_lengths(_) { reason = refusal }
    none
  }

  // These lengths have no bands to keep apart, so they may be grouped afresh to stay within 16.
  shared = exact.rounded(captures, tick, may_regroup: true) catch refusal {
    preferred = banded else fail (reason else refusal)
    return Learned { preferred, shared: none }
  }

  preferred = banded else NamedButton { name, button: shared, shares_lengths: true }
  Learned { preferred, shared }
}

// The button with its bands set apart and then rounded, which may merge some of them again. Returns
// none if they can't be set apart, and fails if they can't be rounded.
fn with_bands(name: Str, exact: Button, captures: [Capture], tick: Tick) -> NamedButton? {
  proved require exact.divides(captures)
  claim if succeeds and result is some(named) {
    named.name == name and is_ready(named.button, captures, exact.tolerance, tick)
  }

  apart = try exact.with_lengths_apart(captures)
  button = apart.rounded(captures, tick)
  NamedButton { name, button, shares_lengths: button.code != apart.code and button.mixes_bands() }
}

spec fn is_learned_from(
  slot: Slot<Learned>,
  heard: Slot<ButtonCaptures>,
  tolerance: Int,
  tick: Tick,
) -> Bool {
  match heard {
    :kept(kept) => slot is :kept(same) and same == kept
    :captured(presses) =>
      slot is :captured(it) and it.is_made_for(presses.name, presses.captures, tolerance, tick)
  }
}

spec fn Learned.is_made_for(
  self,
  name: Str,
  captures: [Capture],
  tolerance: Int,
  tick: Tick,
) -> Bool {
  @preferred.name == name
    and is_ready(@preferred.button, captures, tolerance, tick)
    and if @shared is some(button) { is_ready(button, captures, tolerance, tick) }
}

spec fn is_ready(button: Button, captures: [Capture], tolerance: Int, tick: Tick) -> Bool {
  button.tolerance == tolerance and button.divides(captures) and is_rounded(button.code, tick)
}

// Keeps each captured button's bands apart, but gives that up, highest number first, while the file
// won't fit.
fn fit(learned: [Slot<Learned>], memory: Size) -> List<Slot<NamedButton>> {
  claim result.size == learned.size
    and every number, slot in result { is_chosen_from(slot, learned[number]) }

  // Keeping them apart is never why the file is too large.
  claim file_size(result) <= memory
    or every number, slot in result { is_smallest(slot, learned[number]) }

  var slots = learned.map(slot => first_choice(slot))
  var size = 1 + slots.sum(slot => size_of(slot))
  for number, slot in reverse learned {
    invariant slots.size == learned.size and size == file_size(slots)
    invariant every done in number..learned.size { is_smallest(slots[done], learned[done]) }

    if size <= memory { break }
    :captured(Learned { preferred, shared: some(shared) }) = slot else continue
    saved = size_of(slots[number]) - record_size(shared.code)
    if saved <= 0 { continue }
    slots[number] =
      :captured(NamedButton { name: preferred.name, button: shared, shares_lengths: true })
    size -= saved
  }

  slots
}

fn first_choice(slot: Slot<Learned>) -> Slot<NamedButton> {
  match slot {
    :kept(kept) => :kept(kept)
    :captured(it) => :captured(it.preferred)
  }
}

fn size_of(slot: Slot<NamedButton>) -> Int {
  match slot {
    :kept(kept) => kept.bytes.size
    :captured(named) => record_size(named.button.code)
  }
}

fn record_in(slot: Slot<NamedButton>) -> List<u8> {
  match slot {
    :kept(kept) => kept.bytes
    :captured(named) => record(named.button.code)
  }
}

spec fn file_size(slots: [Slot<NamedButton>]) -> Int { 1 + slots.sum(slot => size_of(slot)) }

// A button only gives way to its shared lengths if it's marked for a warning.
spec fn is_chosen_from(slot: Slot<NamedButton>, learned: Slot<Learned>) -> Bool {
  match learned {
    :kept(kept) => slot is :kept(same) and same == kept
    :captured(it) => slot is :captured(named)
      and named.name == it.preferred.name
      and (named == it.preferred or (named.shares_lengths and it.shared == named.button))
  }
}

spec fn is_smallest(slot: Slot<NamedButton>, learned: Slot<Learned>) -> Bool {
  if learned is :captured(it) {
    size_of(slot) <= record_size((it.shared else it.preferred.button).code)
  }
}

// Each captured button is listed under its own name and number, with the lines that its record
// accepts and rejects.
spec fn Packing.accounts_for(self, names: [List<u8>?], lines: [Str], tolerance: Int) -> Bool {
  @slots.size == names.size and every number, slot in @slots {
    match slot {
      :kept(_) => names[number] is none
      :captured(named) => names[number] is some(name)
        and named.name.bytes == name
        and is_true_account(
          named.button,
          @file,
          record_start(@file, number),
          presses_of(lines, named.name),
          tolerance,
        )
    }
  }
}
