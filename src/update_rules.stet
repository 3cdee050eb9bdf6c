// The rules for changing a file, stated on the bytes of the base and of the new file.
import ./button_file { has_at }
import ./captures { ButtonCaptures, as_presses, is_read_from }
import ./captures_file { button_names, presses_of }
import ./controller { byte, is_playable, is_record, record_end, record_start }
import ./numbering { Slot, Update, is_arranged }
import ./promises {
  alternates, goes_on_if_it_repeats, is_replacement, names_by_number, replacement_at,
}

// Each number of the base that isn't replaced has a blank if it's cleared, and else its old bytes.
pub spec fn keeps_the_rest(file: [u8], update: Update) -> Bool {
  base = update.base else []
  every number in 0..byte(base, 0) {
    if update.clear.has(number) {
      has_at(file, record_start(file, number), [1, 0, 1, 0, 0, 0, 0, 1, 0])
    } else if not update.replace.any(it => it.number == number) {
      has_same_record(file, base, number)
    }
  }
}

pub spec fn has_same_record(file: [u8], base: [u8], number: Int) -> Bool {
  start = record_start(base, number)
  end = record_end(base, start)
  0 <= start <= end <= base.size and has_at(file, record_start(file, number), base[start..end])
}

// No captured button is left out, and no replacement is passed over.
pub spec fn places_every_name(lines: [Str], update: Update) -> Bool {
  names = names_by_number(lines, update)
  (every name in button_names(lines) { names.has(some(name)) }) and every it in update.replace {
    0 <= it.number < names.size and names[it.number] is some(name) and name == it.name.bytes
  }
}

// This covers captured buttons, kept ones and blanks.
pub spec fn every_button_alternates(file: [u8]) -> Bool {
  every number in 0..byte(file, 0) {
    start = record_start(file, number)
    alternates(file, start) and goes_on_if_it_repeats(file, start)
  }
}

pub proof fn kept_button_alternates(file: [u8], start: Int, bytes: [u8]) {
  require has_at(file, start, bytes), is_record(bytes), is_playable(bytes, 0)
  claim alternates(file, start) and goes_on_if_it_repeats(file, start)

  prove is_playable(file, start)
}

// Each slot has the name that belongs at its number, with all of that name's presses.
pub spec fn has_name(slot: Slot<ButtonCaptures>, entry: List<u8>?, lines: [Str]) -> Bool {
  match slot {
    :kept(_) => entry is none
    :captured(button) => entry is some(name)
      and button.name.bytes == name
      and as_presses(button.captures) == presses_of(lines, button.name)
  }
}

pub proof fn arranged_slots_have_their_names(
  slots: [Slot<ButtonCaptures>],
  heard: [ButtonCaptures],
  lines: [Str],
  update: Update,
) {
  require is_read_from(heard, lines), is_arranged(slots, heard, update)

  spec names = names_by_number(lines, update)
  claim slots.size == names.size
    and every number, slot in slots { has_name(slot, names[number], lines) }
  claim places_every_name(lines, update)

  added_buttons_have_the_added_names(heard, button_names(lines), update)

  prove every it in update.replace { names[it.number] is some(name) and name == it.name.bytes }
}

proof fn added_buttons_have_the_added_names(
  heard: [ButtonCaptures],
  names: [List<u8>],
  update: Update,
) {
  require heard.size == names.size, every at, button in heard { button.name.bytes == names[at] }

  spec added = heard.filter(button => not update.replace.any(it => it.name == button.name))
  spec added_names = names.filter(name => not is_replacement(name, update))
  claim added.size == added_names.size
    and every at, button in added { button.name.bytes == added_names[at] }

  if heard.size > 0 {
    added_buttons_have_the_added_names(heard[..heard.size - 1], names[..names.size - 1], update)
  }
}

pub proof fn copied_record_is_the_same(file: [u8], base: [u8], number: Int, bytes: [u8]) {
  require is_record(bytes)
  claim if has_at(base, record_start(base, number), bytes)
      and has_at(file, record_start(file, number), bytes) {
    has_same_record(file, base, number)
  }
}
