// Runs the real main on buttons whose lengths are kept apart in bands, or shared to save room.
import server/scenarios { run_command, write_file }
import ./main { expect_packed, expect_refusal, with_tool }
import ./remotes { captures_text, rc_mm_buttons, volume_hold }

const ladder = "300 345 397 456 525 603 694 798 918 1055 1214 1396 1605 1846 2123 2441 2807"

test "lengths that a remote keeps apart stay apart" with scenarios {
  expect_packed(captures_text("volume", [volume_hold(3)]) + rc_mm_buttons, """
    #  button  accepted  opening  repeat  lengths  new bytes  new error  old bytes  old error
    0  volume    1 of 1       68       4        7         62       0.0%         62       0.0%
    1  a         1 of 1        7       0        4         21       0.0%         21       0.0%
    2  b         1 of 1        7       0        4         21       0.0%         21       0.0%

    Wrote 3 buttons in 105 of 1024 bytes. The old packer needs 105 bytes for 3.
    """)
}

test "a band begins at a length that's more than a tenth above the one before" with scenarios {
  expect_packed(
    "near: 1000 1100 1000\napart: 2000 2201 2000\n",
    """
      #  button  accepted  opening  repeat  lengths  new bytes  new error  old bytes  old error
      0  near      1 of 1        3       0        1         10       6.1%         10       9.1%
      1  apart     1 of 1        3       0        2         13       0.0%         10       9.2%

      Wrote 2 buttons in 24 of 1024 bytes. The old packer needs 21 bytes for 2.
      """,
  )
}

test "a button with more than 16 bands shares lengths, with a warning" with scenarios {
  expect_packed(
    "ladder: {ladder}\n",
    """
      #  button  accepted  opening  repeat  lengths  new bytes  new error  old bytes  old error
      0  ladder    1 of 1       17       0        6         32      15.9%         41      13.1%

      Warning: ladder shares lengths to save room.
      Wrote 1 button in 33 of 1024 bytes. The old packer needs 42 bytes for 1.
      """,
  )
}

test "buttons share lengths, last first, until the file fits" with scenarios {
  expect_packed(
    rc_mm_buttons + "c: 900 300 900\n",
    """
      #  button  accepted  opening  repeat  lengths  new bytes  new error  old bytes  old error
      0  a         1 of 1        7       0        4         21       0.0%         21       0.0%
      1  b         1 of 1        7       0        3         18      19.0%         21       0.0%
      2  c         1 of 1        3       0        2         13       0.0%         13       0.0%

      Warning: b shares lengths to save room.
      Warning: b can't be told from a at this tolerance.
      Wrote 3 buttons in 53 of 55 bytes. The old packer needs 56 bytes for 3.
      """,
    "--memory 55",
  )
}

test "warnings of shared lengths come in order, between the strays and the rest" with scenarios {
  with_tool(() => {
    write_file("in", rc_mm_buttons + "ladder: {ladder}\nz: 5\nz: 5\nz: 50\n")
    expect run_command("in -o out -m 78").stdout.lines()[6..] == [
      "Rejected line 6 (z): pulse 1 is 50 us, and not about 5.",
      "Warning: a shares lengths to save room.",
      "Warning: b shares lengths to save room.",
      "Warning: ladder shares lengths to save room.",
      "Warning: b can't be told from a at this tolerance.",
      "Wrote 4 buttons in 78 of 78 bytes. The old packer needs 93 bytes for 4.",
    ]

    write_file("out", "earlier")
    expect_refusal("in -o out -m 77", 1, "the file needs 78 bytes, and the memory has 77")
  })
}
