// Reads and writes the controller's button file. legacy/ircode.h describes the format.
import ./codes { Code }
import ./controller

pub const max_buttons = 255  // The file counts them in one byte.
const header_bytes = 5
const length_bytes = 3

pub type NoRoom = too_many_buttons(Int) | too_many_bytes(Int)

pub table Damage | message: Str {
  empty          | "it has no bytes"
  ends_early     | "it ends before its last record does"
  goes_on        | "it goes on after its last record"
}

pub data Header { length_count: u8, opening: u16, repeat: u16 }

pub fn Header.pulse_count(self) -> Int { Int(@opening) + @repeat }

// A record is its header, its lengths, and then its references, two to a byte.
fn size_with(length_count: Int, pulse_count: Int) -> Int {
  length_start(length_count) + (pulse_count + 1) / 2
}

fn length_start(index: Int) -> Int { header_bytes + length_bytes * index }

pub fn record_size(code: Code) -> Int { size_with(code.lengths.size, code.references.size) }

// Reads the start of a record, or returns none if the bytes end first.
fn read_header(bytes: [u8]) -> Header? {
  Header { length_count: try bytes.first(), opening: try bytes.be16(1), repeat: try bytes.be16(3) }
}

// These three read a whole record, such as `decode` gives.
pub fn header_of(bytes: [u8]) -> Header { read_header(bytes) else panic("a record has a header") }

pub fn length_at(bytes: [u8], index: Int) -> Int {
  at = length_start(index)
  65_536 * Int(bytes[at]) + 256 * Int(bytes[at + 1]) + bytes[at + 2]
}

pub fn reference_at(bytes: [u8], place: Int) -> Int {
  length_count = bytes[0]
  pair = bytes[length_start(length_count) + place / 2]
  if place % 2 == 0 { pair / 16 } else { pair % 16 }
}

// Cuts a file into its records, playable or not.
pub fn decode(file: [u8]) -> List<List<u8>> {
  claim succeeds == (controller.record_start(file, controller.byte(file, 0)) == file.size)
  claim if succeeds {
    is_made_of(file, result) and every bytes in result { controller.is_record(bytes) }
  }

  count = file.first() else fail Damage.empty
  var records = List<List<u8>>(), start = 1
  for done in 0..Int(count) {
    invariant records.size == done
      and start == controller.record_start(file, done)
      and 1 <= start <= file.size

    header = read_header(file[start..]) else fail Damage.ends_early
    end = start + size_with(header.length_count, header.pulse_count())
    if end > file.size { fail Damage.ends_early }
    records.push(file[start..end])
    start = end
  }

  if start < file.size { fail Damage.goes_on }
  records
}

pub fn encode(records: [List<u8>], memory: Size) -> List<u8> {
  proved require every bytes in records { controller.is_record(bytes) }
  claim if succeeds {
    result.size <= memory and result.size == 1 + size_of_records(records)
  }

  claim fails == (records.size > max_buttons or 1 + size_of_records(records) > memory)
  claim if succeeds { is_made_of(result, records) }

  if records.size > max_buttons { fail NoRoom.too_many_buttons(records.size) }
  var file: List<u8> = [u8(records.size)]
  for done, bytes in records {
    invariant file.size == 1 + size_of_records(records[..done]) and file[0] == records.size

    // Adding a record leaves the earlier ones as they were.
    invariant every number in 0..done {
      has_at(file, 1 + size_of_records(records[..number]), records[number])
    }

    file.extend(bytes)
  }

  prove every number in 0..=records.size {
    controller.record_start(file, number) == 1 + size_of_records(records[..number])
  } by {
    records_are_found(file, records, number)
  }

  if file.size > memory { fail NoRoom.too_many_bytes(file.size) }
  file
}

pub fn record(code: Code) -> List<u8> {
  claim result.size == record_size(code) and holds(result, 0, code)

  var bytes: List<u8> = [u8(code.lengths.size)]
  bytes.put_be16(u16(code.shape.opening))
  bytes.put_be16(u16(code.shape.repeat))
  for length in code.lengths {
    bytes.push(u8(length / 65_536))
    bytes.put_be16(u16(length % 65_536))
  }

  for pair in 0..(code.references.size + 1) / 2 {
    padded = code.references.get(2 * pair + 1) else 0
    bytes.push(u8(16 * code.references[2 * pair] + padded))
  }

  bytes
}

spec fn size_of_records(records: [List<u8>]) -> Int { records.sum(bytes => bytes.size) }

pub spec fn has_at(file: [u8], start: Int, bytes: [u8]) -> Bool {
  0 <= start and start + bytes.size <= file.size and file[start..start + bytes.size] == bytes
}

// The controller finds each of these records at its number, and the file has nothing else.
pub spec fn is_made_of(file: [u8], records: [List<u8>]) -> Bool {
  controller.byte(file, 0) == records.size
    and controller.record_start(file, records.size) == file.size
    and every number, bytes in records {
      has_at(file, controller.record_start(file, number), bytes)
    }
}

// Whether the controller reads exactly this code from the record that begins at `start`.
pub spec fn holds(file: [u8], start: Int, code: Code) -> Bool {
  0 <= start
    and start + record_size(code) <= file.size
    and controller.byte(file, start) == code.lengths.size
    and controller.opening(file, start) == code.shape.opening
    and controller.repeat(file, start) == code.shape.repeat
    and (every index, length in code.lengths { controller.length(file, start, index) == length })
    and every place, reference in code.references {
      controller.reference(file, start, place) == reference
    }
}

pub proof fn holds_anywhere(file: [u8], start: Int, bytes: [u8], code: Code) {
  require has_at(file, start, bytes), holds(bytes, 0, code)
  claim holds(file, start, code)
}

proof fn records_are_found(file: [u8], records: [List<u8>], number: Int) {
  require 0 <= number <= records.size
  require every at, bytes in records {
    controller.is_record(bytes) and has_at(file, 1 + size_of_records(records[..at]), bytes)
  }

  claim controller.record_start(file, number) == 1 + size_of_records(records[..number])

  if number > 0 { records_are_found(file, records, number - 1) }
}
