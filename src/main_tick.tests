// Runs the real main with --tick.
import server/scenarios { read_file, read_file_bytes, run_command, write_file }
import ./main { expect_packed, expect_refusal, expect_report, with_tool }
import ./records { blank, file_of, raw_record }
import ./remotes { captures_text, frame_with, press }

test "with --tick, the lengths are rounded, and the report has their error" with scenarios {
  with_tool(() => {
    write_file("in", "lamp: 590 310 1180\nfan: 560 1700 560\nfan: 590 1720 590\n")
    expect_report(
      "in --out out --tick 50",
      """
        #  button  accepted  opening  repeat  lengths  new bytes  new error  old bytes  old error
        0  lamp      1 of 1        3       0        3         16       3.3%         16       0.0%
        1  fan       2 of 2        3       0        2         13       7.2%         13       5.1%

        Wrote 2 buttons in 30 of 1024 bytes. The old packer needs 30 bytes for 2.
        """,
    )

    write_file("in", "a: 600 300 1200\nb: 600 1700 600\nc: 590 310 1180\n")
    expect_report(
      "in --base out --out probe --tolerance 0",
      """
        #  button  accepted  opening  repeat  lengths  new bytes  new error  old bytes  old error
        0  (kept)         -        3       0        3         16          -          -          -
        1  (kept)         -        3       0        2         13          -          -          -
        2  a         1 of 1        3       0        3         16       0.0%         16       0.0%
        3  b         1 of 1        3       0        2         13       0.0%         13       0.0%
        4  c         1 of 1        3       0        3         16       0.0%         16       0.0%

        Warning: a can't be told from button 0 at this tolerance.
        Warning: b can't be told from button 1 at this tolerance.
        Wrote 5 buttons in 75 of 1024 bytes. The old packer needs 46 bytes for 3.
        """,
    )
  })
}

test "a button that repeats is rounded, and its stray is still named" with scenarios {
  frame = " 2400 600 1200 600 600 25000"
  expect_packed(
    "tv power:{frame.repeat(3)}\ntv power: 2400\ntv power:{frame.repeat(2)}\n",
    """
      #  button    accepted  opening  repeat  lengths  new bytes  new error  old bytes  old error
      0  tv power    2 of 3        0       6        4         20       0.4%         20       0.0%

      Rejected line 2 (tv power): it ends too soon.
      Wrote 1 button in 21 of 1024 bytes. The old packer needs 21 bytes for 1.
      """,
    "--tick 26",
  )
}

test "an update rounds the captured buttons, but not kept ones or blanks" with scenarios {
  with_tool(() => {
    kept = raw_record(3, 0, [590, 310], [0, 1, 0])
    write_file("old", file_of([
      kept,
      raw_record(3, 0, [600, 300], [0, 1, 1]),
      raw_record(3, 0, [1100, 300], [0, 1, 0]),
    ]))
    write_file("in", "lamp: 2030 960 2030\nmute: 880 440 1330\n")
    expect_report(
      "in --base old --out old --replace 1=mute --clear 2 --tick 100",
      """
        #  button   accepted  opening  repeat  lengths  new bytes  new error  old bytes  old error
        0  (kept)          -        3       0        2         13          -          -          -
        1  mute       1 of 1        3       0        3         16       9.1%         16       0.0%
        2  (blank)         -        1       0        1          9          -          -          -
        3  lamp       1 of 1        3       0        2         13       4.2%         13       0.0%

        Wrote 4 buttons in 52 of 1024 bytes. The old packer needs 30 bytes for 2.
        """,
    )

    mute = raw_record(3, 0, [400, 900, 1300], [1, 0, 2])
    lamp = raw_record(3, 0, [1000, 2000], [1, 0, 1])
    expect read_file_bytes("old") == file_of([kept, mute, blank, lamp])

    write_file("in", "a: 590 310 590\nb: 900 400 1300\nc: 2000 1000 2000\n")
    expect_report(
      "in --base old --out probe --tolerance 0 --tick 1",
      """
        #  button   accepted  opening  repeat  lengths  new bytes  new error  old bytes  old error
        0  (kept)          -        3       0        2         13          -          -          -
        1  (kept)          -        3       0        3         16          -          -          -
        2  (blank)         -        1       0        1          9          -          -          -
        3  (kept)          -        3       0        2         13          -          -          -
        4  a          1 of 1        3       0        2         13       0.0%         13       0.0%
        5  b          1 of 1        3       0        3         16       0.0%         16       0.0%
        6  c          1 of 1        3       0        2         13       0.0%         13       0.0%

        Warning: a can't be told from button 0 at this tolerance.
        Warning: b can't be told from button 1 at this tolerance.
        Warning: c can't be told from button 3 at this tolerance.
        Wrote 7 buttons in 94 of 1024 bytes. The old packer needs 43 bytes for 3.
        """,
    )
  })
}

test "the longest length is rounded down, since the format can't hold more" with scenarios {
  expect_packed(
    "long: 800 16777215 800\n",
    """
      #  button  accepted  opening  repeat  lengths  new bytes  new error  old bytes  old error
      0  long      1 of 1        3       0        2         13       0.1%         12       0.0%

      Wrote 1 button in 14 of 1024 bytes. The old packer needs 13 bytes for 1.
      """,
    "--tick 16",
  )
}

test "the largest step is allowed" with scenarios {
  expect_packed(
    "slow: 9200 4100 20499\n",
    """
      #  button  accepted  opening  repeat  lengths  new bytes  new error  old bytes  old error
      0  slow      1 of 1        3       0        3         16       2.5%         16       0.0%

      Wrote 1 button in 17 of 1024 bytes. The old packer needs 17 bytes for 1.
      """,
    "--tick 1000",
  )
}

test "a length that no multiple suits is split, and a multiple is stored once" with scenarios {
  expect_packed(
    "a: 420 460 500 545 590\nb: 500 560 500\n",
    """
      #  button  accepted  opening  repeat  lengths  new bytes  new error  old bytes  old error
      0  a         1 of 1        5       0        2         14      20.0%         14      16.0%
      1  b         1 of 1        3       0        1         10      20.0%         10      10.8%

      Warning: b shares lengths to save room.
      Wrote 2 buttons in 25 of 1024 bytes. The old packer needs 25 bytes for 2.
      """,
    "--tick 200",
  )
}

test "a button that would be split into 17 multiples is grouped afresh" with scenarios {
  expect_packed(
    "rich: 5005 5095 5405 5495 5805 5895 6205 6295 6605 6695 7005 7095 7405 7495 7805 7895 5150\n",
    """
      #  button  accepted  opening  repeat  lengths  new bytes  new error  old bytes         old error
      0  rich      1 of 1       17       0       16         62       1.0%          -  too many lengths

      Warning: rich shares lengths to save room.
      Wrote 1 button in 63 of 1024 bytes. The old packer needs 1 byte for 0.
      """,
    "--tolerance 1 --tick 100",
  )
}

test "a button's shared lengths are rounded too, if the file won't fit" with scenarios {
  expect_packed(
    "dim: 850 1000 1100 1200 1320 1450 1800\n",
    """
      #  button  accepted  opening  repeat  lengths  new bytes  new error  old bytes  old error
      0  dim       1 of 1        7       0        2         15      17.7%         18      19.5%

      Warning: dim shares lengths to save room.
      Wrote 1 button in 16 of 16 bytes. The old packer needs 19 bytes for 1.
      """,
    "--tick 250 --memory 16",
  )
}

test "a tap gets a round that only rounding tells from the opening" with scenarios {
  hold = press([9000, 4500] + frame_with(1000, 600), frame_with(1450, 600), 3)
  expect_packed(
    captures_text("fan", [hold, hold, copy hold[..7]]),
    """
      #  button  accepted  opening  repeat  lengths  new bytes  new error  old bytes  old error
      0  fan       2 of 3       14       6        6         33      10.0%         30       0.0%

      Rejected line 3 (fan): it ends too soon.
      Wrote 1 button in 34 of 1024 bytes. The old packer needs 31 bytes for 1.
      """,
    "--tick 300",
  )
}

test "a button shares lengths if rounding its bands would cut its tap short" with scenarios {
  presses = [
    press(frame_with(4000, 1000) + frame_with(5800, 1000), frame_with(5800, 1450), 3),
    press(frame_with(3000, 1000) + frame_with(4450, 1000), frame_with(4450, 1450), 1),
  ]
  expect_packed(
    captures_text("fan", presses),
    """
      #  button  accepted  opening  repeat  lengths  new bytes  new error  old bytes    old error
      0  fan       2 of 2       12       6        5         29      20.0%         32  over, 33.4%

      Warning: fan shares lengths to save room.
      Wrote 1 button in 30 of 1024 bytes. The old packer needs 33 bytes for 1.
      """,
    "--tick 300",
  )
}

test "--tick is a whole number from 1 to 1,000, and --help lists it" with scenarios {
  with_tool(() => {
    for value in ["0", "1001", "-50"] {
      expect_refusal("in -o out --tick {value}", 2, "--tick must be 1 to 1000 (see --help)")
    }

    for value in ["2.5", "50us", `""`] {
      expect_refusal("in -o out --tick {value}", 2, "--tick has to be an integer (see --help)")
    }

    expect run_command("--help").stdout.contains("--tick US")
  })
}

test "each button that the step is too coarse for is named, and nothing is written" with scenarios {
  with_tool(() => {
    write_file("in", "a: 600 290 600\nb: 600\nc: 20\n")
    advice = "lower --tick, or raise --tolerance"
    expect_refusal(
      "in -o out --tick 200",
      1,
      "a: no multiple of 200 us is near enough to its pulses of about 290 us; {advice}\n"
        + "irpack: c: no multiple of 200 us is near enough to its pulses of about 20 us; {advice}",
    )
  })
}

test "a pulse that has no multiple writes no file" with scenarios {
  with_tool(() => {
    write_file("in", "lamp: 600 290 600\n")
    expect_refusal(
      "in -o new --tick 200",
      1,
      "lamp: no multiple of 200 us is near enough to its pulses of about 290 us; "
        + "lower --tick, or raise --tolerance",
    )
    expect read_file("new") is none
  })
}
