import random
import ./legacy { Legacy }
import ./pulses { Micros }
import ./records { any_record, file_of }
import ./shapes { Shape }

const once = Code {
  shape: Shape { opening: 3, repeat: 0 },
  lengths: [560, 1690],
  references: [0, 1, 0],
}

const repeating = Code {
  shape: Shape { opening: 2, repeat: 2 },
  lengths: [560, 9000, 96_000],
  references: [1, 2, 0, 2],
}

test "the file is in the documented format" {
  expect encode([record(once), record(repeating)], 1024) == concat([
    [2],
    [2, 0, 3, 0, 0, 0, 2, 0x30, 0, 6, 0x9a, 0x01, 0x00],
    [3, 0, 2, 0, 2, 0, 2, 0x30, 0, 0x23, 0x28, 1, 0x77, 0, 0x12, 0x02],
  ])
}

test "a file may fill the memory, but not exceed it" {
  expect encode([record(once), record(repeating)], 30).size == 30
  expect encode([record(once), record(repeating)], 29) fails :too_many_bytes(30)
}

test "a file holds 255 buttons" {
  expect encode(List.filled(255, record(once)), 9999)[0] == 255
  expect encode(List.filled(256, record(once)), 9999) fails :too_many_buttons(256)
}

type Pairs = Int where 0 <= it <= 200
data Recipe { opening: Pairs, repeat: Pairs, lengths: [Micros; 16], used: u8, stride: u8 }

fn Recipe.code(self) -> Code {
  shape = Shape { opening: 2 * @opening + if @repeat == 0 { 1 } else { 0 }, repeat: 2 * @repeat }
  used = Int(@used) % 16 + 1
  references = List<Size>.filled_by(shape.size(), at => (at * at / 3 + at * @stride) % used)
  Code { shape, lengths: copy @lengths[..used], references }
}

test "the old expander replays each code, with on and off in turn" (recipes: List<Recipe>) {
  codes = recipes.first_items(max_buttons).map(recipe => recipe.code())
  file = encode(codes.map(code => record(code)), 1 << 20)
  expect file.size == 1 + codes.sum(code => record_size(code))

  for number, code in codes {
    replay = Legacy.expand(file, u8(number), 2)
    expect replay.size
      == code.shape.opening + code.shape.repeat * if code.shape.opening == 0 { 3 } else { 2 }
    for at, pulse in replay {
      expect code.pulse(at) == if at % 2 == 0 { Int(pulse) } else { -Int(pulse) }
    }
  }
}

test "a file is cut into its records, unless it's any shorter or longer" (seed: u64) {
  var rng = random.new(seed)
  records = List.filled_by(rng.below(4), _ => any_record(edit rng))
  file = file_of(records)
  expect decode(file) == records
  expect decode([]) fails :empty
  for size in 1..file.size { expect decode(file[..size]) fails :ends_early }
  expect decode(file + [0]) fails :goes_on
}
