import sim
import tasks
import ./numbering { Update }
import ./packing { pack }
import ./records { file_of, raw_record }
import ./remotes { Sample, captures_text, nec, noisy, numbered, sampled, sony }

fn compare_text(text: Str, tolerance: Tolerance) -> Comparison {
  compare(pack(text, tolerance, 1024))
}

test "the old packer copies one capture's noise, and the new one averages it out" {
  expect compare_text("a: 850\na: 1150", 20) == Comparison {
    rows: [Row { new: :worst_error(177), old_result: :packed(9, :worst_error(261)) }],
    old_file_size: 10,
  }
}

test "the old packer misses a repeat of two frames" {
  round = " 500 500 500 9000 1500 500 500 9000"
  rows = compare_text("a:{round.repeat(2)}\na:{round.repeat(3)}", 20).rows
  expect rows == [Row { new: :worst_error(0), old_result: :packed(26, :wrong_pulse_count) }]
}

test "a button that the old packer refuses doesn't upset the next" {
  // The first capture has 17 lengths to the old packer, since 100 is too far from 102.
  lengths = List.filled_by(15, at => "{1000 + 100 * at}").join(" ")
  comparison = compare_text("a: 100 102 {lengths}\nb: 500", 1)
  expect comparison.rows.map(row => row.old_result)
    == [:refused(:too_many_lengths), :packed(9, :worst_error(0))]
}

test "a replay is faithful up to the tolerance, and no further" {
  file = Legacy.add_button([], [12_000], 0)
  expect replay(file, 0, numbered([[10_000]])).is_faithful(20)
  expect not replay(file, 0, numbered([[10_000], [9999]])).is_faithful(20)
}

test "a repeating part with an odd number of pulses is caught" {
  expect replay([1, 1, 0, 0, 0, 3, 0, 0, 5, 0, 0], 0, numbered([[5, 5, 5]])) == :not_alternating
}

test "a new file that replays wrongly stops the run" {
  sim.allow_panics(1)
  wrong = Packing { ..pack("a: 500", 20, 1024), file: pack("a: 601", 20, 1024).file }
  expect tasks.isolated(() => compare(wrong)) fails tasks.StopReport { .. }
}

test "so does a kept button that doesn't alternate in the new file" {
  sim.allow_panics(1)
  good = pack("", 20, 1024, Update { base: file_of([raw_record(0, 2, [5], [0, 0])]) })
  wrong = Packing { ..good, file: file_of([raw_record(0, 1, [5], [0])]) }
  expect tasks.isolated(() => compare(wrong)) fails tasks.StopReport { .. }
}

test "noisy remotes replay within the tolerance" (command: u8, seed: u64) {
  taps_and_holds = List.filled_by(4, rounds => noisy(nec(command, rounds), seed ^ u64(rounds)))
  holds = List.filled_by(3, extra => noisy(sony(command, 2 + extra), seed ^ u64(extra)))
  text = captures_text("nec", taps_and_holds) + captures_text("sony", holds)
  expect compare_text(text, 11).rows.map(row => row.new.is_faithful(11)) == [true, true]
}

test "any opening and repeat replay within the tolerance" (
  opening: List<(Sample, Sample)>,
  repeat: List<(Sample, Sample)>,
  tolerance: Tolerance,
) {
  pulses = sampled(opening + repeat + repeat + repeat)
  packing = pack(captures_text("a", [pulses]), tolerance, 1 << 20)
  expect compare(packing).rows[0].new.is_faithful(tolerance)
}
