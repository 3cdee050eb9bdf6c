// Decides which button gets each number in the new file.
import ./button_file { Damage, decode, has_at }
import ./captures { ButtonCaptures }
import ./controller { byte, is_record, record_start }
import ./kept { Flaw, Kept }

pub data Replacement { number: Int, name: Text }

pub Replacement is Shown {
  fn text(self) -> Text { "{@number}={@name}" }
}

pub Replacement is FromText {
  misfit = "has to be N=NAME, such as 2=mute"

  fn read(text: Str) -> Replacement? {
    (number, name) = text.cut('=')
    Replacement { number: try number.to_int(), name: try name }
  }
}

// The file to start from, if there is one, and the numbers in it to replace by name or to clear.
pub data Update { base: List<u8>? = none, replace: List<Replacement> = [], clear: List<Int> = [] }

// What's at one number. T is as much as has been worked out about a captured button.
pub type Slot<T> = kept(Kept) | captured(T)

pub type BadUpdate =
  | damaged(Damage)
  | unplayable(number: Int, flaw: Flaw)
  | no_such_number(number: Int, count: Int)
  | number_twice(Int)
  | not_captured(Text)
  | name_twice(Text)

pub fn arrange(take heard: List<ButtonCaptures>, update: Update) -> List<Slot<ButtonCaptures>> {
  claim if succeeds { is_arranged(result, old heard, update) }

  records = decode(update.base else [0]) catch damage { fail BadUpdate.damaged(damage) }
  check_numbers(update.replace.map(it => it.number) + update.clear, records.size)
  check_names(update.replace.map(it => it.name), heard)

  var slots = List<Slot<ButtonCaptures>>()
  for number, bytes in records {
    invariant slots.size == number
      and every at, slot in slots { is_asked_for(slot, at, heard, update) }

    slots.push(slot_at(number, bytes, heard, update))
  }

  heard.retain(button => not update.replace.any(it => it.name == button.name))
  slots + heard.map(button => Slot<ButtonCaptures>.captured(button))
}

fn check_numbers(numbers: [Int], count: Int) {
  claim succeeds
    == every at, number in numbers { 0 <= number < count and not numbers[..at].has(number) }

  for at, number in numbers {
    if number < 0 or number >= count { fail BadUpdate.no_such_number(number, count) }
    if numbers[..at].has(number) { fail BadUpdate.number_twice(number) }
  }
}

fn check_names(names: [Text], heard: [ButtonCaptures]) {
  for at, name in names {
    if not heard.any(button => button.name == name) { fail BadUpdate.not_captured(name) }
    if names[..at].has(name) { fail BadUpdate.name_twice(name) }
  }
}

// What becomes of the base's record at this number. It only has to be playable if it stays.
fn slot_at(
  number: Int,
  bytes: [u8],
  heard: [ButtonCaptures],
  update: Update,
) -> Slot<ButtonCaptures> {
  proved require is_record(bytes)

  if update.replace.first_where(it => it.number == number) is some(replacement) {
    button =
      heard.first_where(it => it.name == replacement.name) else panic("the names have been checked")
    return :captured(button)
  }

  if update.clear.has(number) { return :kept(Kept.blank()) }
  :kept(Kept(bytes) catch flaw { fail BadUpdate.unplayable(number, flaw) })
}

// Each of the base's numbers has what was asked for, and the other captured buttons follow.
pub spec fn is_arranged(
  slots: [Slot<ButtonCaptures>],
  heard: [ButtonCaptures],
  update: Update,
) -> Bool {
  count = byte(update.base else [], 0)
  added = heard.filter(button => not update.replace.any(it => it.name == button.name))
  has_sound_numbers(update, count)
    and slots.size == count + added.size
    and (every number in 0..count { is_asked_for(slots[number], number, heard, update) })
    and every at, button in added { slots[count + at] is :captured(same) and same == button }
}

spec fn has_sound_numbers(update: Update, count: Int) -> Bool {
  every at, it in update.replace {
    0 <= it.number < count
      and not update.clear.has(it.number)
      and every earlier in 0..at { update.replace[earlier].number != it.number }
  }
}

spec fn is_asked_for(
  slot: Slot<ButtonCaptures>,
  number: Int,
  heard: [ButtonCaptures],
  update: Update,
) -> Bool {
  base = update.base else []
  if update.replace.first_where(it => it.number == number) is some(replacement) {
    slot is :captured(button) and heard.has(button) and button.name == replacement.name
  } else if update.clear.has(number) {
    slot is :kept(kept) and kept.is_blank()
  } else {
    slot is :kept(kept) and has_at(base, record_start(base, number), kept.bytes)
  }
}
