// Writes the controller's button file. legacy/ircode.h describes the format.
import ./codes { Code }

pub const max_buttons = 255  // The file counts them in one byte.

pub type NoRoom = too_many_buttons(Int) | too_many_bytes(Int)

pub fn record_size(code: Code) -> Int { 5 + 3 * code.lengths.size + (code.references.size + 1) / 2 }

pub fn encode(codes: [Code], memory: Size) -> List<u8> {
  claim if succeeds { result.size <= memory }

  if codes.size > max_buttons { fail NoRoom.too_many_buttons(codes.size) }
  var file: List<u8> = [u8(codes.size)]
  for code in codes { file.append(record(code)) }
  if file.size > memory { fail NoRoom.too_many_bytes(file.size) }
  file
}

fn record(code: Code) -> List<u8> {
  var bytes: List<u8> = [u8(code.lengths.size)]
  bytes.put_be16(u16(code.shape.opening))
  bytes.put_be16(u16(code.shape.repeat))
  for length in code.lengths {
    bytes.push(u8(length / 65_536))
    bytes.put_be16(u16(length % 65_536))
  }

  for pair in 0..(code.references.size + 1) / 2 {
    padded = code.references.get(2 * pair + 1) else 0
    bytes.push(u8(16 * code.references[2 * pair] + padded))
  }

  bytes
}
