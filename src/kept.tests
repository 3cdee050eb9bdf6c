import random
import ./legacy { Legacy }
import ./pulses { Micros }
import ./records { any_record, is_played_in_turn, raw_record }
import ./remotes { numbered }

test "a blank is one flash of 1 us" {
  expect Legacy.expand(concat([[1], Kept.blank().bytes]), 0, 3) == [1]
  expect Kept(raw_record(1, 0, [1], [0])).is_blank()
  expect not Kept(raw_record(1, 0, [1], [0, 1])).is_blank()
}

test "each kind of unplayable record is refused" {
  expect Kept(raw_record(0, 0, [500], [])) fails :refused
  expect Kept(raw_record(1, 0, [], [0])) fails :refused
  expect Kept(raw_record(1, 0, List.filled(17, 500), [0])) fails :refused
  expect Kept(raw_record(2, 2, [500], [0, 0, 0, 1])) fails :refused
  expect Kept(raw_record(2, 0, [500, 0], [0, 1])) fails :empty_pulse
  expect Kept(raw_record(2, 1, [500], [0, 0, 0])) fails :not_alternating
}

test "a playable record is kept, even if this packer would never write it" {
  bytes = each(
    raw_record(2, 0, [500], [0, 0]),
    raw_record(1, 2, [500], [0, 0, 0]),
    raw_record(1, 0, [500, 0, 500], [0]),
    raw_record(1, 0, [500], [0, 15]),
    raw_record(65_535, 65_534, [500], List.filled(131_069, 0)),
  )

  expect Kept(bytes).bytes == bytes
}

test "a record is kept just if the old expander plays it with on and off in turn" (seed: u64) {
  var rng = random.new(seed)
  for _ in 0..20 {
    bytes = any_record(edit rng)
    is_kept = (Kept(bytes).bytes == bytes) catch _ { false }
    expect is_kept == is_played_in_turn(concat([[1], bytes]), 0)
  }
}

fn is_replayed(bytes: [u8], pulses: List<Micros>) -> Bool {
  Kept(bytes).replays(numbered([pulses])[0], 20)
}

test "the tolerance is a share of the captured pulse" {
  bytes = raw_record(1, 0, [600], [0])
  expect is_replayed(bytes, [each(500, 750)])
  expect not is_replayed(bytes, [each(499, 751)])
}

test "a record that doesn't repeat replays only the whole of itself, less any last off" {
  bytes = raw_record(each(3, 4), 0, [500], [0, 0, 0, 0])
  size = each(1, 3, 5)
  expect is_replayed(bytes, List.filled(size, 500)) == (size == 3)
}

test "a record that repeats replays a tap or any longer hold" {
  opening = each(0, 3, 4)
  record = raw_record(opening, 4, [100, 200, 400, 800], [0, 1, 2, 3, 3, 2, 1, 0][..opening + 4])
  held: List<Micros> = Legacy.expand(concat([[1], record]), 0, 4).map(pulse => Int(pulse).abs())
  size = each(1, 3, 5, 7, 17)
  expect is_replayed(record, held[..size]) == (size > 1)
  expect not is_replayed(record, held[..size - 1] + [5000])
}
