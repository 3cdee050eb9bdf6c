// Decides which button gets each number in the new file.
import ./button_file { Damage, decode }
import ./captures { ButtonCaptures }
import ./kept { Flaw, Kept }

// The file to start from, if there is one.
pub data Update { base: List<u8>? = none }

// What's at one number. T is as much as has been worked out about a captured button.
pub type Slot<T> = kept(Kept) | captured(T)

pub type BadUpdate = damaged(Damage) | unplayable(number: Int, flaw: Flaw)

pub fn arrange(take heard: List<ButtonCaptures>, update: Update) -> List<Slot<ButtonCaptures>> {
  records = decode(update.base else [0]) catch damage { fail BadUpdate.damaged(damage) }
  var slots = List<Slot<ButtonCaptures>>()
  for number, bytes in records {
    kept = Kept(bytes) catch flaw { fail BadUpdate.unplayable(number, flaw) }
    slots.push(:kept(kept))
  }

  for button in take heard { slots.push(:captured(button)) }
  slots
}
