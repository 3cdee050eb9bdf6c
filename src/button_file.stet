// Writes the controller's button file. legacy/ircode.h describes the format.
import ./codes { Code }
import ./controller

pub const max_buttons = 255  // The file counts them in one byte.

pub type NoRoom = too_many_buttons(Int) | too_many_bytes(Int)

pub fn record_size(code: Code) -> Int { 5 + 3 * code.lengths.size + (code.references.size + 1) / 2 }

pub fn encode(codes: [Code], memory: Size) -> List<u8> {
  claim if succeeds {
    result.size <= memory and result.size == 1 + size_of_records(codes)
  }

  claim fails == (codes.size > max_buttons or 1 + size_of_records(codes) > memory)
  claim if succeeds {
    controller.byte(result, 0) == codes.size and every number, code in codes {
      holds(result, controller.record_start(result, number), code)
    }
  }

  if codes.size > max_buttons { fail NoRoom.too_many_buttons(codes.size) }
  var file: List<u8> = [u8(codes.size)]
  for done, code in codes {
    invariant file.size == 1 + size_of_records(codes[..done]) and file[0] == codes.size
    invariant every number in 0..done {
      holds(file, 1 + size_of_records(codes[..number]), codes[number])
    }

    spec before = file
    bytes = record(code)
    file.extend(bytes)

    // Adding a record leaves the earlier ones as they were.
    prove every number in 0..done {
      holds(file, 1 + size_of_records(codes[..number]), codes[number])
    } by {
      still_holds(before, bytes, 1 + size_of_records(codes[..number]), codes[number])
    }
  }

  prove every number in 0..codes.size {
    controller.record_start(file, number) == 1 + size_of_records(codes[..number])
  } by {
    records_are_found(file, codes, number)
  }

  if file.size > memory { fail NoRoom.too_many_bytes(file.size) }
  file
}

fn record(code: Code) -> List<u8> {
  claim result.size == record_size(code) and holds(result, 0, code)

  var bytes: List<u8> = [u8(code.lengths.size)]
  bytes.put_be16(u16(code.shape.opening))
  bytes.put_be16(u16(code.shape.repeat))
  for length in code.lengths {
    bytes.push(u8(length / 65_536))
    bytes.put_be16(u16(length % 65_536))
  }

  for pair in 0..(code.references.size + 1) / 2 {
    padded = code.references.get(2 * pair + 1) else 0
    bytes.push(u8(16 * code.references[2 * pair] + padded))
  }

  bytes
}

spec fn size_of_records(codes: [Code]) -> Int { codes.sum(code => record_size(code)) }

// Whether the controller reads exactly this code from the record that begins at `start`.
pub spec fn holds(file: [u8], start: Int, code: Code) -> Bool {
  0 <= start
    and start + record_size(code) <= file.size
    and controller.byte(file, start) == code.lengths.size
    and controller.opening(file, start) == code.shape.opening
    and controller.repeat(file, start) == code.shape.repeat
    and (every index, length in code.lengths { controller.length(file, start, index) == length })
    and every place, reference in code.references {
      controller.reference(file, start, place) == reference
    }
}

proof fn still_holds(file: [u8], later: [u8], start: Int, code: Code) {
  require holds(file, start, code)
  claim holds(file + later, start, code)
}

proof fn records_are_found(file: [u8], codes: [Code], number: Int) {
  require 0 <= number <= codes.size
  require every at, code in codes { holds(file, 1 + size_of_records(codes[..at]), code) }
  claim controller.record_start(file, number) == 1 + size_of_records(codes[..number])

  if number > 0 { records_are_found(file, codes, number - 1) }
}
