import random
import ./pulses { Micros }
import ./remotes {
  Sample, at_speed, dish, frame_with, jvc_frame, nec, nec_frame, noisy, numbered, press,
  random_frame, sampled, sony, sony_frame,
}
import ./shapes { Shape }

test "noise averages out" {
  button = learn(numbered([[9100, 540, 1660], [8900, 580, 1720]]), 20)
  expect button.code == Code {
    shape: Shape { opening: 3, repeat: 0 },
    lengths: [560, 1690, 9000],
    references: [2, 0, 1],
  }
}

test "noisy presses of a real remote are all accepted" (command: u8, seed: u64) {
  presses = List.filled_by(5, rounds => noisy(nec(command, rounds), seed ^ u64(rounds)))
  button = learn(numbered(presses), 20)
  expect button.accepted.size == 5 and button.code.shape == Shape { opening: 68, repeat: 4 }
  expect button.code.lengths.size <= 7
}

test "each stray comes with its reason" {
  good: List<Micros> = [500, 500, 1500]
  presses: List<List<Micros>> = [good, [500], good, [500, 900, 1500], good, good + [9, 9], good]
  expect learn(numbered(presses), 20).strays.map(stray => (stray.capture.line, stray.mismatch))
    == [(2, :too_short), (4, :differs(1, 900, 500)), (6, :too_long)]
}

test "one capture is enough, but a tie isn't" {
  expect learn(numbered([sony(1, 3)]), 20).accepted.size == 1
  expect learn(numbered([sony(1, 3), sony(2, 3)]), 20) fails :no_majority(1)
  expect learn(numbered([sony(1, 3), sony(2, 3), sony(1, 3), sony(2, 3)]), 20) fails :no_majority(2)
  expect learn([], 20) fails :no_majority(0)
}

test "among many captures, a bare majority is found, but a minority isn't counted" {
  all_different = List<List<Micros>>.filled_by(33, at => [100 + at])
  expect learn(numbered(all_different[..32]), 0) fails :no_majority(1)
  expect learn(numbered(all_different), 0) fails :no_majority(16)

  same = List<List<Micros>>.filled(34, [500])
  expect learn(numbered(all_different + same[..33]), 0) fails :no_majority(33)
  expect learn(numbered(all_different + same), 0).accepted.size == 34
}

test "a code that the format can't hold is refused" {
  expect learn(numbered([List<Micros>.filled_by(17, at => 100 + at)]), 0) fails :too_many_lengths(
    17
  )
  expect learn(numbered([List<Micros>.filled(65_537, 500)]), 0) fails :too_many_pulses(65_537)
}

test "an opening that has the command gets no round added, even if every capture is a hold" {
  expect learn(numbered([nec(7, 3)]), 20).code.shape == Shape { opening: 68, repeat: 4 }

  var first = [8400, 4200] + jvc_frame(7)
  first[35] = 12_000
  jvc = press(first, jvc_frame(7), 3)
  expect learn(numbered([jvc]), 20).code.shape == Shape { opening: 36, repeat: 34 }
}

test "a capture that's in the majority is never refused" (
  pairs: List<(Sample, Sample)>,
  other: Capture,
  tolerance: Tolerance,
) {
  pulses = sampled(pairs)

  // The other capture may be accepted too, and bring too many lengths with it.
  button = learn(numbered([other.pulses, pulses, pulses]), tolerance) catch :too_many_lengths(_) {
    return
  }

  expect button.strays.all(stray => stray.capture.line == 1)
}

fn shuffled(take presses: List<List<Micros>>, edit rng: random.Rng) -> List<Capture> {
  rng.shuffle(edit presses)
  numbered(presses.map(pulses => noisy(pulses, u64(rng.below(1_000_000)))))
}

test "one hold sets the repeat, if the taps agree with its opening" (seed: u64) {
  var rng = random.new(seed)
  opening: List<Micros> = if rng.below(3) == 0 { [] } else { random_frame(9000, edit rng) }
  repeat = random_frame(4000, edit rng)
  tap = press(opening, repeat, if opening.is_empty() { 1 } else { 0 })
  taps = List.filled(2 + rng.below(4), tap)
  hold = press(opening, repeat, 2 + rng.below(4))

  button = learn(shuffled(taps + [hold], edit rng), 20)
  expect button.code.shape == Shape { opening: opening.size, repeat: repeat.size }
  expect button.strays.is_empty()

  // With any pulse of its tap wrong, the hold is a stray, and sets nothing.
  var wrong_hold = copy hold
  wrong_hold[rng.below(tap.size)] = 100
  tapped = learn(shuffled(taps + [wrong_hold], edit rng), 20)
  expect tapped.code.shape == Shape { opening: tap.size, repeat: 0 }
  expect tapped.strays.map(stray => stray.capture.pulses.size) == [hold.size]
}

test "a part that no capture has twice doesn't repeat, however many have it once" (seed: u64) {
  var rng = random.new(seed)
  once = press(random_frame(9000, edit rng), random_frame(4000, edit rng), 1)
  button = learn(shuffled(List.filled(1 + rng.below(5), once), edit rng), 20)
  expect button.code.shape == Shape { opening: once.size, repeat: 0 }
}

test "a capture may stop anywhere after one tap, but not before" (seed: u64) {
  var rng = random.new(seed)
  opening: List<Micros> = if rng.below(3) == 0 { [] } else { random_frame(9000, edit rng) }
  repeat = random_frame(4000, edit rng)
  tap_size = if opening.is_empty() { repeat.size - 1 } else { opening.size - 1 }
  hold = press(opening, repeat, 2)
  for size in 1..=hold.size by 2 {
    // If there are as many of them as of holds, a tap stops in the first round where they do.
    for count in 1..=if size < tap_size { 1 } else { 2 } {
      presses = List.filled(2, hold) + List.filled(count, copy hold[..size])
      button = learn(shuffled(presses, edit rng), 20)
      most_have = if count == 2 { min(size + 1 - opening.size, repeat.size) } else { repeat.size }
      added = if opening.is_empty() or repeat.size == 4 { 0 } else { most_have }
      is_stray = size < tap_size + added
      expect button.code.shape == Shape { opening: opening.size + added, repeat: repeat.size }
      expect button.strays.map(stray => stray.capture.pulses.size)
        == if is_stray { [size] } else { [] }

      // A noisy stray may also have a pulse that's too far off, and be rejected for that.
      expect learn(numbered(presses), 20).strays.map(stray => stray.mismatch)
        == if is_stray { [Mismatch.too_short] } else { [] }
    }
  }
}

test "a stray doesn't count toward the majority that has the first round" {
  presses: List<List<Micros>> = [dish(1, 3), dish(1, 3), dish(2, 3), [400], [400]]
  expect learn(numbered(presses), 20).code.shape == Shape { opening: 2, repeat: 34 }
}

test "a capture with a glitch doesn't stop the button from repeating" {
  var glitched = sony(21, 3)
  glitched[27] = 560
  glitched[53] = 870
  button = learn(numbered([sony(21, 3), sony(21, 3), glitched]), 20)
  expect button.code.shape == Shape { opening: 0, repeat: 26 }
  expect button.strays.map(stray => stray.capture.line) == [3]
}

test "glitches in a minority don't change the shape that most holds have" (seed: u64) {
  var rng = random.new(seed)
  opening: List<Micros> = if rng.below(3) == 0 { [] } else { random_frame(9000, edit rng) }
  repeat = random_frame(4000, edit rng)
  most_rounds = 2 + rng.below(5)
  var good: List<List<Micros>> = [press(opening, repeat, most_rounds)]
  for _ in 0..1 + rng.below(3) {
    good.push(press(opening, repeat, 2 + rng.below(most_rounds - 1)))
  }

  shape = learn(numbered(good), 20).code.shape

  for _ in 0..10 {
    glitched = List<List<Micros>>.filled_by(1 + rng.below(good.size - 1), _ => {
      hold = press(opening, repeat, 2 + rng.below(most_rounds - 1))
      hold.map(pulse => if rng.below(10) == 0 { pulse * (60 + rng.below(90)) / 100 } else { pulse })
    })

    expect learn(shuffled(good + glitched, edit rng), 20).code.shape == shape
  }
}

test "noise that needs two lengths for one pulse doesn't get a round added to the opening" {
  var hold = press([8400, 4200] + jvc_frame(7), jvc_frame(7), 3)
  hold[2] = 420
  hold[4] = 640
  button = learn(numbered([hold]), 20)
  expect button.code.shape == Shape { opening: 36, repeat: 34 }
}

test "holds of one remote are never refused, however its first round differs" (seed: u64) {
  var rng = random.new(seed)
  lead_in: List<Micros> = if rng.below(2) == 0 { [] } else { random_frame(9000, edit rng) }
  repeat = random_frame(4000, edit rng)
  for percent in 60..=160 {
    var first = copy repeat
    at = rng.below(first.size)
    first[at] = first[at] * percent / 100
    rounds = 2 + rng.below(2)
    holds = List.filled_by(2 + rng.below(3), _ => {
      at_speed(press(lead_in + first, repeat, rounds + rng.below(2)), 95 + rng.below(11))
    })

    expect learn(numbered(holds), 20).code.shape.repeat > 0
  }
}

// A hold whose very first flash is a little different from that of the later rounds.
fn uneven_hold(first: Micros, later: Micros, rounds: Int) -> List<Micros> {
  press([first, 500, 500, 500, 500, 30_000], [later, 500, 500, 500, 500, 30_000], rounds - 1)
}

test "a longer opening is tried even if no capture has its repeat's last gap" {
  button = learn(numbered([uneven_hold(1000, 1400, 2), uneven_hold(900, 1300, 2)]), 20)
  expect button.code.shape == Shape { opening: 6, repeat: 6 } and button.strays.is_empty()
  expect button.code.pulse(11) == 30_000
}

test "a round still joins a longer opening that turns out not to end with it" {
  button =
    learn(numbered([uneven_hold(1000, 1450, 2), uneven_hold(700, 1450, 2) + [30_000, 1450]]), 20)
  expect button.code.shape == Shape { opening: 12, repeat: 6 } and button.strays.is_empty()
}

test "a longer opening isn't tried for a button that has a majority" {
  presses = [uneven_hold(1000, 1400, 3), uneven_hold(1000, 1400, 3), uneven_hold(900, 1300, 3)]
  button = learn(numbered(presses), 20)
  expect button.code.shape == Shape { opening: 0, repeat: 6 } and button.accepted.size == 2
}

test "of captures that each agree with the taps, the one held for most rounds wins" (seed: u64) {
  var rng = random.new(seed)
  frame = nec_frame(u8(rng.below(256)))
  (still_held, other) = (random_frame(4000, edit rng), random_frame(2000, edit rng))
  rounds = 3 + rng.below(5)
  taps = List.filled(2 + rng.below(3), press(frame, [], 0))
  hold = press(frame, still_held, rounds)
  quick_presses = press([], frame, 2 + rng.below(rounds - 2))
  var presses = taps + [hold, quick_presses]

  // A shorter hold that's as large a group doesn't give the quick presses their chance.
  if other.size == still_held.size { presses.push(press(frame, other, 2)) }

  button = learn(shuffled(presses, edit rng), 20)
  expect button.code.shape.repeat == still_held.size
  expect button.accepted.any(capture => capture.pulses.size == hold.size)
}

test "a repeat that's heard as often in each of two groups is settled by their sizes" {
  presses = [nec(7, 0), nec(7, 2), press([], nec_frame(7), 2)]
  expect learn(numbered(presses), 20).code.shape == Shape { opening: 0, repeat: 68 }
}

// A made-up remote's message, which ends with the same frame two or more times, and that frame.
fn repeating_message(edit rng: random.Rng) -> (List<Micros>, List<Micros>) {
  opening: List<Micros> = if rng.below(2) == 0 { [] } else { random_frame(9000, edit rng) }
  frame = random_frame(4000, edit rng)
  (press(opening, frame, 2 + rng.below(3)), frame)
}

test "a hold repeats the taps' whole message, and a double press changes nothing" (seed: u64) {
  var rng = random.new(seed)
  (message, _) = repeating_message(edit rng)
  taps = List.filled(2 + rng.below(4), message)
  for times in 2..=5 {
    long = press([], message + [60_000 + rng.below(200_000)], times)
    button = learn(shuffled(taps + [long], edit rng), 20)
    if times == 2 {
      expect button.code.shape == learn(numbered(taps), 20).code.shape
      expect button.strays.map(stray => stray.capture.pulses.size) == [long.size]
    } else {
      expect button.code.shape == Shape { opening: 0, repeat: message.size + 1 }
      expect button.strays.is_empty()
    }
  }
}

test "a hold never sends frames that most captures lack, but for a \"still held\"" (seed: u64) {
  var rng = random.new(seed)
  (message, frame) = repeating_message(edit rng)

  // One of the good captures may be a hold, so that the slips needn't make a larger group.
  var good = List.filled(2 + rng.below(4), message)
  good[0].extend(if rng.below(2) == 0 { [] } else { [30_000] + press([], frame, 3) })
  other: List<Micros> = each(
    [2000, 30_000],
    random_frame(2000, edit rng),
    random_frame(2000, edit rng) + random_frame(1000, edit rng),
  )

  slips = List.filled(1 + rng.below(good.size - 1), press(message + [30_000], other, 9))
  button = learn(shuffled(good + slips, edit rng), 20)

  // A "still held" isn't a slip, so it sets the repeat. The exception is if a good hold fits both
  // shapes, since the larger one may then only be more rounds with a glitch in them.
  fits_both = good[0] != message and frame.size == other.size
  if other.size == 4 and not fits_both {
    expect button.code.shape == Shape { opening: message.size + 1, repeat: 4 }
  } else {
    expect button.code.shape == learn(numbered(good), 20).code.shape
    expect button.strays.map(stray => stray.capture.pulses.size) == slips.map(slip => slip.size)
  }
}

test "a hold's pauses have to be longer than any of the taps'" {
  tap: List<Micros> = [9000, 500, 500, 20_000, 4000, 500, 500, 25_000, 4000, 500, 500]
  for (pause, repeat) in [(25_000, 4), (25_001, 12)] {
    expect learn(numbered([tap, tap, press([], tap + [pause], 3)]), 20).code.shape.repeat == repeat
  }
}

test "a hold of the message wins, even where its group is no larger" {
  tap = sony(5, 3)
  presses = [tap, tap, tap, sony(5, 9), press([], tap + [90_000], 3)]
  button = learn(numbered(presses), 20)
  expect button.code.shape == Shape { opening: 0, repeat: 78 }
  expect button.strays.map(stray => stray.capture.line) == [4]
}

test "a capture that goes on to repeat one of the taps' frames isn't a slip" {
  tap = sony(5, 2)
  hold = press(tap + [25_000], sony_frame(6) + sony_frame(5), 3)
  button = learn(numbered([tap, tap, hold]), 20)
  expect button.code.shape.repeat == 52 and button.strays.is_empty()
}

test "a slip is a stray beside captures that only agree with a longer opening" {
  taps = [uneven_hold(1000, 1400, 3), uneven_hold(900, 1300, 3)]
  button = learn(numbered(taps + [press(taps[0] + [30_000], sony_frame(6), 3)]), 20)
  expect button.code.shape == Shape { opening: 6, repeat: 6 }
  expect button.strays.map(stray => stray.capture.line) == [3]
}

fn apart(presses: [List<Micros>], tolerance: Tolerance = 20) -> Button? {
  captures = numbered(presses)
  learn(captures, tolerance).with_lengths_apart(captures)
}

fn after_lead_in(pulses: [Micros]) -> List<Micros> { [9000, 30_000] + pulses }

test "a round that has joined the opening has averages of its own" {
  button =
    apart([after_lead_in(uneven_hold(1000, 1300, each(2, 3)))]) else panic("it has five bands")
  expect button.code.shape == Shape { opening: 8, repeat: 6 }
  expect [2, 8, 13].map(at => button.code.pulse(at) else 0) == [1000, 1300, 30_000]
}

test "a capture that only the bands' lengths replay is accepted, and counts in their averages" {
  presses = [1000, 1000, 850].map(first => after_lead_in(uneven_hold(first, 1300, 3)))
  expect learn(numbered(presses), 20).accepted.size == 2
  button = apart(presses) else panic("it has five bands")
  expect button.accepted.size == 3 and button.code.pulse(2) == 950
}

test "a round joins the opening if only shared lengths hid the difference" {
  hold = press([167, 444, 167, 444, 167, 30_000], [167, 778, 167, 611, 167, 30_000], 3)
  expect learn(numbered([hold]), 20).code.shape == Shape { opening: 6, repeat: 6 }
  expect apart([hold])?.code.shape == Shape { opening: 12, repeat: 6 }
}

test "a button does without its bands if they'd make its tap unlike its repeat" {
  hold =
    after_lead_in(press([900, 800, 850, 800, 800, 30_000], [1100, 800, 850, 800, 800, 30_000], 1))
  expect learn(numbered([hold]), 10).code.shape == Shape { opening: 8, repeat: 6 }
  expect apart([hold], 10) is none
}

test "a cut-off capture changes nothing for holds that only agree with a longer opening" {
  holds = [after_lead_in(uneven_hold(1000, 1400, 3)), after_lead_in(uneven_hold(900, 1300, 3))]
  code = learn(numbered(holds), 20).code
  expect code.shape == Shape { opening: 8, repeat: 6 }

  button = learn(numbered(holds + [copy holds[each(0, 1)][..each(1, 3, 5)]]), 20)
  expect button.code == code
  expect button.strays.map(stray => (stray.capture.line, stray.mismatch)) == [(3, :too_short)]
}

fn rounded_apart(presses: [List<Micros>], tick: Tick) -> Button {
  (apart(presses) else panic("it has few bands")).rounded(numbered(presses), tick)
}

test "a rounded button keeps its accepted captures, and explains strays by what's stored" {
  button = rounded_apart([[560, 1700, 560], [590, 1720, 590], [590, 900, 590]], 50)
  expect button.code.lengths == [600, 1700] and button.accepted.size == 2
  expect button.strays.map(stray => stray.mismatch) == [:differs(1, 900, 1700)]
}

test "no accepted capture is given up for the sake of a multiple" {
  expect rounded_apart([[600], [600], [490]], 100).code.lengths == [500]
  expect rounded_apart([[600], [600], [490]], 200) fails :no_multiple(NoMultiple {
    length: 563,
    ..,
  })
}

test "rounding splits a length, and keeps every capture" {
  button = rounded_apart([[420, 460, 500, 545, 590], [430, 470, 490, 555, 580]], 200)
  expect List.filled_by(5, at => button.code.pulse(at) else 0) == [400, 400, 400, 600, 600]
  expect button.accepted.size == 2
}

test "a stray that only the rounded lengths replay is accepted" {
  presses = [1000, 1000, 790].map(first => after_lead_in(uneven_hold(first, 1300, 3)))
  expect apart(presses)?.accepted.size == 2
  button = rounded_apart(presses, 235)
  expect button.accepted.size == 3 and button.code.pulse(2) == 940
}

test "a round joins the opening if rounding makes the tap unlike the repeat" {
  hold = press([9000, 4500] + frame_with(1000, 600), frame_with(1450, 600), 3)
  tap = copy hold[..7]
  expect rounded_apart([hold, hold, tap], 100).code.shape == Shape { opening: 8, repeat: 6 }

  button = rounded_apart([hold, hold, tap], 300)
  expect button.code.shape == Shape { opening: 14, repeat: 6 }
  expect [2, 8, 14].map(at => button.code.pulse(at) else 0) == [900, 1500, 1500]
  expect button.strays.map(stray => (stray.capture.line, stray.mismatch)) == [(3, :too_short)]

  // As without a step, that takes a majority that has the round.
  expect rounded_apart([hold, tap, tap], 300).code.shape == Shape { opening: 8, repeat: 6 }
}

test "rounding doesn't add a third round to an opening" {
  presses = [
    press(frame_with(4000, 1000) + frame_with(5800, 1000), frame_with(5800, 1450), 3),
    press(frame_with(3000, 1000) + frame_with(4450, 1000), frame_with(4450, 1450), 1),
  ]
  expect apart(presses)?.code.shape == Shape { opening: 12, repeat: 6 }
  expect rounded_apart(presses, 300) fails :rounding_hides_command
}
