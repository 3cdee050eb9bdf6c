// Records and button files that no packer needs to have written, for tests.
import random
import ./legacy { Legacy }

pub const blank: List<u8> = [0x01, 0x00, 0x01, 0x00, 0x00, 0x00, 0x00, 0x01, 0x00]

// An extra reference becomes the padding.
pub fn raw_record(opening: Int, repeat: Int, lengths: [Int], references: [Int]) -> List<u8> {
  var bytes: List<u8> = [u8(lengths.size)]
  bytes.put_be16(u16(opening))
  bytes.put_be16(u16(repeat))
  for length in lengths { bytes.extend(u32(length).be_bytes()[1..]) }
  for pair in references.chunks(2) { bytes.push(u8(16 * pair[0] + (pair.get(1) else 0))) }
  bytes
}

pub fn file_of(records: [List<u8>]) -> List<u8> { concat([[u8(records.size)], records.join([])]) }

// A whole record, which is playable about a third of the time.
pub fn any_record(edit rng: random.Rng) -> List<u8> {
  opening = rng.below(6)
  repeat = [0, 0, 0, 1, 2, 2, 3, 4][rng.below(8)]
  lengths = List.filled_by(rng.below(18), _ => rng.below(12) << (8 * rng.below(3)))
  references =
    List.filled_by((opening + repeat).round_up(2), _ => { rng.below(min(lengths.size + 1, 16)) })

  raw_record(opening, repeat, lengths, references)
}

// Asks the real C expander.
pub fn is_played_in_turn(file: [u8], number: Int) -> Bool {
  held = Legacy.expand(file, u8(number), 3) catch _ { return false }
  every at, pulse in held {
    if at % 2 == 0 { pulse > 0 } else { pulse < 0 }
  }
}
