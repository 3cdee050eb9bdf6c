// Runs the real main on taps and holds, to see what it takes for the opening and for the repeat.
import server/scenarios
import ./main { expect_packed }
import ./pulses { Micros }
import ./remotes { at_speed, captures_text, press, volume_frame, volume_hold }

const frame_a: List<Micros> = [2400, 600, 600, 600, 1200, 25_000]
const frame_b: List<Micros> = [2400, 600, 1200, 600, 600, 25_000]
const play_message = press(frame_b, frame_a, 2)
const olufsen_tv: List<Micros> = [200, 3000, 200, 6000, 200, 9200, 200, 12_300, 200]

// The message, as many times as that, with a pause of 90 ms between.
fn with_pauses(message: [Micros], times: Int) -> List<Micros> {
  press([], message + [90_000], times)
}

test "a cut-off capture is a stray if whole ones are a majority, and else a tap" with scenarios {
  guide: List<Micros> = [400, 1700, 400, 2800, 400, 1700, 400, 2800, 400, 6100]
  info: List<Micros> = [400, 2800, 400, 1700, 400, 1700, 400, 2800, 400, 6100]
  hold = press([400, 6100], guide, 3)
  expect_packed(
    captures_text("guide", [hold, press([400, 6100], guide, 4), copy hold[..7]])
      + captures_text("info", [press([400, 6100], info, 3), [400], [400]]),
    """
      #  button  accepted  opening  repeat  lengths  new bytes  new error  old bytes  old error
      0  guide     2 of 3       12      10        4         28       0.0%         23       0.0%
      1  info      3 of 3        2      10        4         23       0.0%         23       0.0%

      Rejected line 3 (guide): it ends too soon.
      Wrote 2 buttons in 52 of 1024 bytes. The old packer needs 47 bytes for 2.
      """,
  )
}

test "a tap sends the command that every capture has, if the hold's round is longer"
    with scenarios {
  tap: List<Micros> = [400, 6100, 400, 1700, 400, 2800, 400]
  var hold = press([400, 6100], tap[2..] + [6100], 4)
  hold[7] = 5990
  expect_packed(captures_text("guide", [tap, tap, hold]), """
    #  button  accepted  opening  repeat  lengths  new bytes  new error  old bytes          old error
    0  guide     3 of 3        8      12        4         27       1.6%         27  wrong pulse count

    Wrote 1 button in 28 of 1024 bytes. The old packer needs 28 bytes for 1.
    """)
}

test "a tap sends a second frame that most captures have" with scenarios {
  hold = press([4800] + frame_a[1..], frame_b + frame_a, 3)
  expect_packed(captures_text("input", [5, 11, 35].map(size => copy hold[..size])), """
    #  button  accepted  opening  repeat  lengths  new bytes  new error  old bytes          old error
    0  input     2 of 3       12      12        5         32       0.0%         38  wrong pulse count

    Rejected line 1 (input): it ends too soon.
    Wrote 1 button in 33 of 1024 bytes. The old packer needs 39 bytes for 1.
    """)
}

test "a tap gets a round that only its bands tell from the opening" with scenarios {
  hold = press([167, 444, 167, 444, 167, 30_000], [167, 778, 167, 611, 167, 30_000], 3)
  expect_packed(captures_text("ok", [hold]), """
    #  button  accepted  opening  repeat  lengths  new bytes  new error  old bytes  old error
    0  ok        1 of 1       12       6        5         29       0.0%         26       0.0%

    Wrote 1 button in 30 of 1024 bytes. The old packer needs 27 bytes for 1.
    """)
}

test "the end of a command isn't taken for a repeat" with scenarios {
  radio: List<Micros> = [200, 3000, 200, 9200, 200, 3000, 200, 6000, 200, 9200]
    + [200, 3000, 200, 6000, 200, 12_300, 200]
  expect_packed(
    captures_text("tv", List.filled(3, olufsen_tv)) + captures_text("radio", List.filled(3, radio)),
    """
      #  button  accepted  opening  repeat  lengths  new bytes  new error  old bytes  old error
      0  tv        3 of 3        9       0        5         25       0.0%         24       0.0%
      1  radio     3 of 3       17       0        5         29       0.0%         28       0.0%

      Wrote 2 buttons in 55 of 1024 bytes. The old packer needs 53 bytes for 2.
      """,
  )
}

test "holds with a shorter first gap are accepted, at speeds that differ a little" with scenarios {
  frame: List<Micros> = [2400, 600, 600, 600, 1200, 600, 600]
  hold = press(frame + [25_000], frame + [37_000], 3)
  expect_packed(captures_text("play", [100, 98, 102].map(percent => at_speed(hold, percent))), """
    #  button  accepted  opening  repeat  lengths  new bytes  new error  old bytes  old error
    0  play      3 of 3        8       8        5         28       2.1%         28       2.1%

    Wrote 1 button in 29 of 1024 bytes. The old packer needs 29 bytes for 1.
    """)
}

test "a real hold beats two quick presses" with scenarios {
  expect_packed(
    captures_text("volume", [volume_hold(0), volume_hold(5), press([], volume_frame(), 2)]),
    """
      #  button  accepted  opening  repeat  lengths  new bytes  new error  old bytes  old error
      0  volume    2 of 3       68       4        7         62       0.0%         62       0.0%

      Rejected line 3 (volume): pulse 70 is 4500 us, and not about 2250.
      Wrote 1 button in 63 of 1024 bytes. The old packer needs 63 bytes for 1.
      """,
  )
}

test "a hold of the whole message sets the repeat, though the taps have their own" with scenarios {
  expect_packed(
    captures_text("play", [1, 1, 3].map(times => with_pauses(play_message, times)))
      + captures_text("tv", [1, 1, 3].map(times => with_pauses(olufsen_tv, times))),
    """
      #  button  accepted  opening  repeat  lengths  new bytes  new error  old bytes          old error
      0  play      3 of 3        0      18        5         29       0.0%         44  wrong pulse count
      1  tv        3 of 3        0      10        6         28       0.0%         37  wrong pulse count

      Wrote 2 buttons in 58 of 1024 bytes. The old packer needs 82 bytes for 2.
      """,
  )
}

test "a slip and a double press are strays, but a \"still held\" isn't" with scenarios {
  up = press([], frame_a, 3)
  down = press([], [2400, 600, 1200, 600, 1200, 25_000], 2)
  expect_packed(
    captures_text("up", [up, up, press(up + [25_000], frame_b, 3)])
      + captures_text("play", [1, 1, 2].map(times => with_pauses(play_message, times)))
      + captures_text("down", [down, down, press(down + [25_000], [9000, 4500, 600, 96_000], 3)]),
    """
      #  button  accepted  opening  repeat  lengths  new bytes  new error  old bytes  old error
      0  up        2 of 3        0       6        4         20       0.0%         20       0.0%
      1  play      2 of 3       12       6        4         26       0.0%         23       0.0%
      2  down      3 of 3       12       4        7         34       0.0%         34       0.0%

      Rejected line 3 (up): pulse 21 is 1200 us, and not about 600.
      Rejected line 6 (play): pulse 18 is 90000 us, and not about 25000.
      Wrote 3 buttons in 81 of 1024 bytes. The old packer needs 78 bytes for 3.
      """,
  )
}
