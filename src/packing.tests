// These tests replay the packed file through the real C expander.
import random
import ./codes { Mismatch }
import ./comparison { compare }
import ./legacy { Legacy }
import ./numbering { Replacement }
import ./pulses { Micros, is_within }
import ./records { any_record, blank, file_of, is_played_in_turn }
import ./remotes {
  at_speed, captures_text, dish, nec, noisy, numbered, olufsen, pioneer, press, random_frame,
  share_a_length, sony,
}

fn held(text: Str, number: u8) -> List<i32> { Legacy.expand(pack(text, 20, 1024).file, number, 1) }

test "a button that's the start of another gets a code of its own" {
  text = "short: 500 500 500\nlong: 500 500 500 500 500"
  expect held(text, 0) == [500, -500, 500]
  expect held(text, 1) == [500, -500, 500, -500, 500]
}

test "a button that's one frame of a repeating button stops after it" {
  frame = " 500 500 1500 9000"
  text = "once:{frame}\nheld:{frame.repeat(2)}"
  expect held(text, 0) == [500, -500, 1500]
  expect held(text, 1) == [500, -500, 1500, -9000, 500, -500, 1500, -9000]
}

test "a difference that comes after the other button's capture has ended is kept" {
  frames = " 500 500 1500 9000".repeat(2)
  text = "same:{frames}\nchanges:{frames} 500 500 3000"
  expect held(text, 0) == [500, -500, 1500, -9000, 500, -500, 1500, -9000]
  expect held(text, 1) == held(text, 0) + [500, -500, 3000]
}

test "buttons that are only held for different times get the same code" {
  frame = " 500 500 1500 9000"
  text = "twice:{frame.repeat(2)}\nthrice:{frame.repeat(3)}"
  expect held(text, 0) == held(text, 1)
}

// What the controller sends for a tap of a button with these captures, less its last gap.
fn tapped(presses: [List<Micros>]) -> List<Int> {
  sent = Legacy.expand(pack(captures_text("a", presses), 10, 1024).file, 0, 0)
  sent[..sent.size - 1].map(pulse => Int(pulse).abs())
}

test "a tap sends the command, even if that's only in the repeating part" {
  command = u8(each(1, 2, 63))
  expect tapped([dish(command, 4), dish(command, 4), dish(command, 9)]) == dish(command, 1)
  expect tapped([dish(command, 2)]) == dish(command, 1)
  expect tapped([pioneer(command, 1), pioneer(command, 1), pioneer(command, 5)])
    == pioneer(command, 1)
}

test "a tap sends the command if most captures have it, wherever the rest were cut off" (
  command: u8,
  seed: u64,
) {
  var rng = random.new(seed)

  // Dish Network's gap only counts as one beside the shorter offs of a 1 bit.
  (hold, lead_in, round) =
    each((dish(max(command, 1), 4), 2, 34), (pioneer(command % 128, 4), 68, 68))
  tap = hold[..lead_in + round - 1]
  var presses: List<List<Micros>> = [hold]
  for _ in 0..1 + rng.below(3) { presses.push(copy hold[..tap.size + 2 * rng.below(round)]) }

  // These were all sent a little fast, which mustn't show in the code.
  cut_off = List<List<Micros>>.filled_by(1 + rng.below(presses.size - 1), _ => {
    at_speed(hold[..lead_in - 1 + 2 * rng.below(round / 2)], 88)
  })

  presses.extend(cut_off)
  rng.shuffle(edit presses)
  expect tapped(presses) == tap
  strays = pack(captures_text("a", presses), 10, 1024).captured()[0].button.strays
  expect strays.map(stray => stray.mismatch) == cut_off.map(_ => Mismatch.too_short)
}

test "cut-off captures that side with one hold don't hide a majority of holds" {
  hold = dish(1, 3)
  slow_start: List<Micros> = [480, 7320, 480]
  expect tapped([at_speed(hold, 87), hold, hold, slow_start, slow_start]).size == dish(1, 1).size
}

test "a tap sends all that most captures have, up to the end of the first round" (seed: u64) {
  var rng = random.new(seed), round = List<Micros>()
  lead_in: List<Micros> = if rng.below(2) == 0 {
    [500, 30_000]
  } else {
    random_frame(9000, edit rng)
  }

  for header in [2500, 4000, 6000][..1 + rng.below(3)] {
    round.extend([header, 1500] + random_frame(1000, edit rng))
  }

  hold = press(lead_in, round, 3)
  var presses: List<List<Micros>> = [hold]
  for _ in 0..rng.below(7) {
    presses.push(copy hold[..lead_in.size - 1 + 2 * rng.below(round.size * 3 / 4)])
  }

  rng.shuffle(edit presses)
  most_have = presses.map(pulses => pulses.size).sorted()[(presses.size - 1) / 2]
  tap = hold[..min(most_have, lead_in.size + round.size - 1)]
  expect tapped(presses) == tap

  // A hold is still the remote's own, and only captures that are shorter than the tap are rejected.
  packing = pack(captures_text("a", presses), 10, 1024)
  expect Legacy.expand(packing.file, 0, 3)[..hold.size].map(pulse => Int(pulse).abs()) == hold
  expect packing.captured()[0].button.strays.map(stray => (stray.capture.pulses, stray.mismatch))
    == presses.filter(pulses => pulses.size < tap.size).map(pulses => (pulses, Mismatch.too_short))
}

// Whether the code for three captures of this message sends all of it, and then stops.
fn is_sent_once(message: List<Micros>) -> Bool {
  file = pack(captures_text("a", List.filled(3, message)), 20, 1024).file
  [0, 1].all(rounds => Legacy.expand(file, 0, u32(rounds)).size == message.size)
}

test "Bang & Olufsen's commands are sent whole, but for the two that README.md names" {
  commands = List.filled_by(256, command => u8(command))
  expect commands.filter(command => not is_sent_once(olufsen(command))) == [42, 170]
}

test "a message with a stop bit is sent whole, unless it ends with a part three times" (seed: u64) {
  var rng = random.new(seed), message: List<Micros> = [200, 3000]
  offs: List<Micros> = [3000, 6000, 9200, 12_300, 30_000]
  for _ in 0..rng.below(12) { message.extend([200, offs[rng.below(offs.size)]]) }
  message.extend([200, offs[2 + rng.below(3)], 200])

  has_three_rounds = any round in 2..=(message.size + 1) / 3 {
    every at in message.size + 1 - 3 * round..message.size - round {
      share_a_length([message[at], message[at + round]], 20)
    }
  }

  expect has_three_rounds or is_sent_once(message)
}

// The accepted pulses that one stored pulse replays, and the length that the expander sends for it.
data Stored { pulses: List<Micros>, sent: Int }

fn Stored.is_above(self, other: Stored, percent: Int) -> Bool {
  100 * @pulses.sum() * other.pulses.size > percent * other.pulses.sum() * @pulses.size
}

// What the expander sends for each of the button's places that an accepted capture reaches.
fn stored_for(button: Button, file: [u8]) -> List<Stored> {
  shape = button.code.shape
  sent = Legacy.expand(file, 0, 1)[..shape.size()]
  var stored = sent.map(pulse => Stored { pulses: [], sent: Int(pulse).abs() })
  for capture in button.accepted {
    var place = 0
    for pulse in capture.pulses {
      stored[place].pulses.push(pulse)
      place = if place + 1 < stored.size { place + 1 } else { shape.opening }
    }
  }

  stored.filter(it => not it.pulses.is_empty())
}

// The bands that NOTES.md describes, of what the file really stores for its first button.
fn bands_in(packing: Packing) -> List<List<Stored>> {
  var stored = stored_for(packing.captured()[0].button, packing.file)
  stored.sort_with((one, other) => other.is_above(one, 100))
  var bands = List<List<Stored>>()
  for at, it in stored {
    if at == 0 or it.is_above(stored[at - 1], 110) { bands.push([]) }
    bands[bands.size - 1].push(it)
  }

  bands
}

// Takes the stored pulses by their shortest, and starts a length whenever the last one won't do.
fn fewest_for(band: [Stored], tolerance: Tolerance) -> Int {
  var count = 1, sharing = List<Micros>()
  for it in band.sorted_by(each_one => each_one.pulses.min() else 0) {
    sharing.extend(it.pulses)
    if not share_a_length(sharing, tolerance) {
      count += 1
      sharing = copy it.pulses
    }
  }

  count
}

// Taps and holds of a remote whose lengths are near to each other, with some noise.
fn crowded_presses(edit rng: random.Rng) -> List<List<Micros>> {
  lengths = List<Micros>.filled_by(2 + rng.below(6), _ => 400 + rng.below(800))
  frames = List<List<Micros>>.filled_by(2, _ => {
    List<Micros>.filled_by(1 + 2 * rng.below(6), _ => lengths[rng.below(lengths.size)])
      + [20_000 + rng.below(8000)]
  })

  noise = rng.below(12)
  List.filled_by(1 + rng.below(5), _ => {
    press(frames[0], frames[1], rng.below(5))
      .map(pulse => pulse * (100 - noise + rng.below(2 * noise + 1)) / 100)
  })
}

test "unless there's a warning, bands share no length, and each has as few as it can" (seed: u64) {
  var rng = random.new(seed)
  for tolerance in [5, 10, 20, 30, 60] {
    text = captures_text("a", crowded_presses(edit rng))
    packing = pack(text, tolerance, 1024) catch :refused(_) { continue }
    if packing.captured()[0].shares_lengths { continue }
    var used = Set<Int>()
    for band in bands_in(packing) {
      own = Set.of(band.map(it => it.sent))
      expect not used.has_any(own)
      expect own.size == fewest_for(band, tolerance)
      used.add_all(own)
    }

    expect packing.captured()[0].button.code.lengths.size == used.size
  }
}

test "noisy presses of real remotes get no warning" (command: u8, seed: u64) {
  hold = each(nec(command, 3), sony(command, 3), dish(command, 3), pioneer(command, 3))
  presses = List.filled_by(each(1, 3), at => noisy(hold, seed ^ u64(at)))
  expect not pack(captures_text("a", presses), 20, 1024).captured()[0].shares_lengths
}

test "bands never get a file refused, and only as many are given up as it takes" (seed: u64) {
  var rng = random.new(seed), text = "", shared_sizes = List<Int>()
  for number in 0..6 {
    presses = crowded_presses(edit rng)
    button = learn(numbered(presses), 20) catch _ { continue }
    text.add(captures_text("b{number}", presses))
    shared_sizes.push(record_size(button.code))
  }

  if shared_sizes.is_empty() { return }
  roomy = pack(text, 20, 1024)
  var size = roomy.file.size, warned = roomy.captured().map(named => named.shares_lengths)
  for number, named in reverse roomy.captured() {
    saved = record_size(named.button.code) - shared_sizes[number]
    if saved <= 0 { continue }
    warned[number] = true
    for memory in [size - 1, size - saved] {
      tight = pack(text, 20, memory)
      expect tight.file.size == size - saved
      expect tight.captured().map(it => it.shares_lengths) == warned
    }

    size -= saved
  }

  expect size <= 1 + shared_sizes.sum()
  expect pack(text, 20, size - 1) fails :no_room(:too_many_bytes(size))
}

fn line_for(name: Int) -> Text { captures_text("b{name}", [sony(u8(name), 3)]) }

fn record_alone(name: Int) -> List<u8> { pack(line_for(name), 20, 1024).file[1..] }

test "an update gives the base's records, with just the changes that were asked for" (seed: u64) {
  var rng = random.new(seed), names = List.filled_by(rng.below(5), at => at)
  rng.shuffle(edit names)
  text = names.map(name => line_for(name)).join("")
  var records = List.filled_by(rng.below(6), _ => any_record(edit rng))
  base = file_of(records)

  var update = Update { base }, unplayable = List<Int>()
  for number in 0..records.size {
    choice = rng.below(3)
    if choice == 0 {
      update.clear.push(number)
      records[number] = blank
    } else if choice == 1 and not names.is_empty() {
      name = names.remove(rng.below(names.size))
      update.replace.push(Replacement { number, name: "b{name}" })
      records[number] = record_alone(name)
    } else if not is_played_in_turn(base, number) {
      unplayable.push(number)
    }
  }

  rng.shuffle(edit update.replace)
  if unplayable.first() is some(first) {
    expect pack(text, 20, 1024, update) fails :bad_update(:unplayable(first, _))
    return
  }

  expected = file_of(records + names.map(name => record_alone(name)))
  expect pack(text, 20, expected.size, update).file == expected
  expect pack(text, 20, expected.size - 1, update) fails :no_room(_)
}

// The lengths and the warning of a file's only button.
fn lengths_and_warning(pulses: Str, tick: Tick, memory: Size = 1024) -> (List<Micros>, Bool) {
  named = pack("a: {pulses}", 20, memory, tick: tick).captured()[0]
  (named.button.code.lengths, named.shares_lengths)
}

test "bands that are rounded to one length get a warning, and it's stored once" {
  expect lengths_and_warning("560 640 560", 50) == ([550, 650], false)
  expect lengths_and_warning("560 640 560", 100) == ([600], true)
}

test "a button keeps its bands if its shared length would be split into as many" {
  expect lengths_and_warning("444 611 444", 1, memory: 13) == ([500], true)
  expect lengths_and_warning("444 611 444", 200) == ([400, 600], false)
  expect lengths_and_warning("444 611 444", 200, memory: 13) fails :no_room(:too_many_bytes(14))
}

test "a band that no one multiple suits is split, with no warning unless that merges bands" {
  // The middle five are one band, whose length has to be from 1,160 to 1,200 us.
  pulses = "850 1000 1100 1200 1320 1450 1800"
  expect lengths_and_warning(pulses, 1) == ([850, 1200, 1800], false)
  expect lengths_and_warning(pulses, 250) == ([750, 1000, 1250, 1750], false)
  expect lengths_and_warning(pulses, 500) == ([1000, 1500, 2000], true)
  expect lengths_and_warning(pulses, 250, memory: 16) == ([1000, 1500], true)
}

test "NEC's captures are packed at a step of 100, though a receiver stretches their ons" (
  command: u8,
  seed: u64,
) {
  var rng = random.new(seed)
  presses = List.filled_by(3, rounds => {
    clean = nec(command, 2 * rounds)
    List<Micros>.filled_by(clean.size, at => clean[at] + 40 - 80 * (at % 2) + rng.below(101) - 50)
  })

  named = pack(captures_text("a", presses), 20, 1024, tick: 100).captured()[0]
  expect named.button.accepted.size == 3
}

// At 1%, the two pulses of each pair share a length, but no multiple of 100 us.
fn after_pairs(count: Size, last: Micros) -> Button {
  pulses = List.filled_by(count, pair => 5000 + 400 * pair).flat_map(low => [low + 5, low + 95])
  line = "a: " + (pulses + [last]).map(pulse => "{pulse}").join(" ")
  pack(line, 1, 1024, tick: 100).captured()[0].button
}

test "a button that splitting leaves too many lengths is only refused if it needs over 16" {
  // The last pulse is nearest to 5,200 us, but can do with the first pair's 5,100.
  expect after_pairs(7, 5150).code.pulse(14) == 5200
  expect after_pairs(8, 5150).code.pulse(16) == 5100
  expect after_pairs(8, 5200) fails :refused([Refused { refusal: :too_many_lengths(17), .. }])
}

// The multiples of the step that are within the tolerance of all of these pulses.
fn multiples_for(pulses: [Micros], tick: Tick, tolerance: Tolerance) -> List<Micros> {
  List<Micros>
    .filled_by(2 * pulses[0] / tick + 1, at => (at + 1) * tick)
    .filter(multiple => pulses.all(pulse => is_within(multiple, pulse, tolerance)))
}

// How many multiples it takes for each stored pulse to have one, or none if some pulse can't.
fn fewest_multiples(stored: [Stored], tick: Tick, tolerance: Tolerance) -> Int? {
  var left = stored.map(it => multiples_for(it.pulses, tick, tolerance)), count = 0
  if left.any(choices => choices.is_empty()) { return none }
  while left.map(choices => choices[choices.size - 1]).min() is some(needed) {
    left.retain(choices => not choices.has(needed))
    count += 1
  }

  count
}

// Presses of a button that has so many lengths that sixteen multiples may not be enough.
fn rich_presses(edit rng: random.Rng) -> List<List<Micros>> {
  lowest = 1000 + rng.below(1000)
  [List<Micros>.filled_by(31 + 2 * rng.below(20), _ => lowest + rng.below(3 * lowest))]
}

test "a step is refused only if a stored pulse has no multiple, or 16 won't do" (seed: u64) {
  var rng = random.new(seed)
  for (tolerance, is_rich) in [(3, true), (4, true), (5, false), (10, false), (20, false)] {
    text =
      captures_text("a", if is_rich { rich_presses(edit rng) } else { crowded_presses(edit rng) })
    tick = 10 + rng.below(if is_rich { 30 * tolerance } else { 12 * tolerance })
    plain = pack(text, tolerance, 1024) catch :refused(_) { continue }
    stored = stored_for(plain.captured()[0].button, plain.file)
    can_be_held = fewest_multiples(stored, tick, tolerance) is some(count) and count <= 16
    packing = pack(text, tolerance, 1024, tick: tick) catch :refused(_) {
      expect not can_be_held
      continue
    }

    expect compare(packing).rows[0].new.is_faithful(tolerance)
    lengths = packing.captured()[0].button.code.lengths
    expect Set.of(lengths).size == lengths.size
  }
}

// What the button should send for each place, found by trying every multiple of the step on the
// pulses that each of its lengths replays. Returns none if that fails, or takes more than 16.
fn best_multiples(button: Button, tick: Tick) -> List<Micros>? {
  stored = stored_for(button, [1] + record(button.code))
  var best = List<Micros>()
  for it in stored {
    (length, average) = (it.sent, (it.pulses.sum() + it.pulses.size / 2) / it.pulses.size)
    sharing = stored.filter(other => other.sent == length).flat_map(other => copy other.pulses)
    for_all = multiples_for(sharing, tick, button.tolerance)
      .min_by(multiple => ((multiple - length).abs(), -multiple))
    for_one = multiples_for(it.pulses, tick, button.tolerance)
      .filter(multiple => (multiple - length).abs() < tick)
      .min_by(multiple => ((multiple - average).abs(), -multiple))
    best.push(try (for_all else for_one))
  }

  if Set.of(best).size <= 16 { best } else { none }
}

test "each length is the best multiple for the one that it has without a step" (seed: u64) {
  var rng = random.new(seed)
  for tolerance in [5, 10, 20, 30, 60] {
    presses = crowded_presses(edit rng)
    text = captures_text("a", presses)
    tick = 10 + rng.below(8 * tolerance)
    plain = (pack(text, tolerance, 1024) catch :refused(_) { continue }).captured()[0]
    own = best_multiples(plain.button, tick)
    shared = learn(numbered(presses), tolerance)
    best = own else best_multiples(shared, tick) else {
      // If it only takes too many, the test above says whether it may be refused.
      if fewest_multiples(stored_for(shared, [1] + record(shared.code)), tick, tolerance) is none {
        expect pack(text, tolerance, 1024, tick: tick) fails :refused(_)
      }

      continue
    }

    packing = pack(text, tolerance, 1024, tick: tick)
    named = packing.captured()[0]
    expect Legacy.expand(packing.file, 0, 1)[..best.size].map(pulse => Int(pulse).abs()) == best
    expect named.button.code.lengths.size == Set.of(best).size
    expect compare(packing).rows[0].new.is_faithful(tolerance)

    sent = bands_in(packing).map(band => Set.of(band.map(it => it.sent)))
    are_merged = any at, band in sent { sent[..at].any(earlier => earlier.has_any(band)) }
    expect named.shares_lengths == (plain.shares_lengths or own is none or are_merged)
  }
}
