// These tests run the real main on a simulated machine. Those of taps, bands, --tick and --base are
// in the main_*.tests files, which use the helpers here.
import server/scenarios {
  CommandResult, check_all_or_nothing, check_concurrent, read_file, read_file_bytes, run_command,
  write_file,
}

const two_buttons = """
  power: +9100 -4400 +540 -40000 +2400 -600 +600 -25000 +2400 -600 +600
  mute: 1000 1000 3000
  power: +8900 -4600 +580
  power: +9000 -1700 +560
  """

// Runs a test's commands on a machine that has captures in `in`, and an earlier file in `out`.
pub fn with_tool(scene: fn()) {
  scenarios.run(main, autostart: false, files: [("in", two_buttons), ("out", "earlier")], scene)
}

pub fn expect_refusal(arguments: Str, exit_code: u8, message: Str) {
  expect run_command(arguments) == CommandResult { exit_code, stderr: "irpack: {message}\n" }
  expect read_file("out") == "earlier"
}

pub fn expect_report(arguments: Str, report: Str) {
  expect run_command(arguments) == CommandResult { stdout: "{report}\n" }
}

// A whole test, of one run on these captures.
pub fn expect_packed(captures: Str, report: Str, options: Str = "") {
  with_tool(() => {
    write_file("in", captures)
    expect_report("in -o out {options}", report)
  })
}

// The short pulses average 587, which is 8.8% from 540. The old packer keeps 540, 10% from 600.
test "the file is written, with a report on strays and on both packers" with scenarios {
  with_tool(() => {
    expect run_command("in -o out") == CommandResult {
      stdout: """
        #  button  accepted  opening  repeat  lengths  new bytes  new error  old bytes  old error
        0  power     2 of 3        4       4        6         27       8.8%         27      10.0%
        1  mute      1 of 1        3       0        2         13       0.0%         13       0.0%

        Rejected line 4 (power): pulse 2 is 1700 us, and not about 4500.
        Wrote 2 buttons in 41 of 1024 bytes. The old packer needs 41 bytes for 2.

        """,
    }

    expect read_file_bytes("out") == pack(two_buttons, 20, 1024).file
  })
}

test "the report shows where the old packer falls short" with scenarios {
  with_tool(() => {
    lengths = List.filled_by(15, at => "{1000 + 100 * at}").join(" ")
    write_file("in", "noisy: 990\nnoisy: 1008\nrich: 100 102 {lengths}\n")
    report = run_command("in -o out -t 1").stdout.lines().map(line => line.words().list().join(" "))
    expect report[1] == "0 noisy 2 of 2 1 0 1 9 1.0% 9 over, 1.8%"
    expect report[2] == "1 rich 1 of 1 17 0 16 62 1.0% - too many lengths"
    expect report[4].ends_with("The old packer needs 10 bytes for 1.")
  })
}

test "the report's numbers have no commas" with scenarios {
  expect_packed("long:" + " 500".repeat(2001), """
    #  button  accepted  opening  repeat  lengths  new bytes  new error  old bytes  old error
    0  long      1 of 1     2001       0        1       1009       0.0%       1009       0.0%

    Wrote 1 button in 1010 of 1024 bytes. The old packer needs 1010 bytes for 1.
    """)
}

test "buttons that the tolerance can't tell apart get a warning" with scenarios {
  with_tool(() => {
    write_file("in", "up: 500 500 800\nmute: 500 500 2000\ndown: 500 500 1000\n")
    warnings = run_command("in -o out").stdout.lines().filter(line => line.starts_with("Warning"))
    expect warnings == ["Warning: down can't be told from up at this tolerance."]
    expect not run_command("in -o out -t 10").stdout.contains("Warning")

    frame = " 500 500 1500 9000"
    write_file("in", "twice:{frame.repeat(2)}\nthrice:{frame.repeat(3)}\n")
    expect run_command("in -o out").stdout.contains("Warning: thrice can't be told from twice")
  })
}

test "a keypad's # is a button" with scenarios {
  expect_packed(
    "# the keypad\n*: 900 300 900\n#: 300 900 300\n#1: 900 900 900\n0: 300 300 900\n",
    """
      #  button  accepted  opening  repeat  lengths  new bytes  new error  old bytes  old error
      0  *         1 of 1        3       0        2         13       0.0%         13       0.0%
      1  #         1 of 1        3       0        2         13       0.0%         13       0.0%
      2  0         1 of 1        3       0        2         13       0.0%         13       0.0%

      Wrote 3 buttons in 40 of 1024 bytes. The old packer needs 40 bytes for 3.
      """,
  )
}

test "a name may have a colon, and a last off doesn't count" with scenarios {
  expect_packed(
    "16:9: +900 -300 +900 -40000\n16:9: +900 -300 +900 -300 +900\n16:9: 940 320 940\n",
    """
      #  button  accepted  opening  repeat  lengths  new bytes  new error  old bytes  old error
      0  16:9      2 of 3        3       0        2         13       3.4%         13       6.3%

      Rejected line 2 (16:9): it goes on after the other captures end.
      Wrote 1 button in 14 of 1024 bytes. The old packer needs 14 bytes for 1.
      """,
  )
}

test "a majority is found, whichever line comes first" with scenarios {
  with_tool(() => {
    lines = [
      "a: 700 700 500\n", "a: 700 700 700\n", "a: 500 400 500\n", "a: 500 500 400\n",
      "a: 700 500 400\n", "a: 700 700 500\n",
    ]
    for first in 0..lines.size {
      write_file("in", (lines[first..] + lines[..first]).join(""))
      expect run_command("in -o out").stdout.contains(" 4 of 6 ")
      expect read_file_bytes("out") == pack(lines.join(""), 20, 1024).file
    }
  })
}

test "two captures that disagree write no file" with scenarios {
  with_tool(() => {
    write_file("in", "power: 900 300 900\npower: 900 900 300\n")
    advice = "add more, or raise --tolerance"
    expect_refusal("in -o new", 1, "power: no more than 1 of 2 captures agree; {advice}")
    expect read_file("new") is none
  })
}

test "every button that's refused is named" with scenarios {
  with_tool(() => {
    write_file("in", "a: 500\na: 501\nb: 5\nc: 1 2 3 4 5 6 7 8 9 10 11 12 13 14 15 16 17\n")
    expect_refusal(
      "in -o out -t 0",
      1,
      "a: no more than 1 of 2 captures agree; add more, or raise --tolerance\n"
        + "irpack: c: it needs 17 lengths, and a button holds 16; raise --tolerance",
    )
  })
}

test "captures that can't be packed leave the earlier file alone" with scenarios {
  with_tool(() => {
    write_file("in", "# nothing yet\n")
    expect_refusal("in -o out", 1, "there are no captures")
    write_file("in", "a: 5\nb 5\n")
    expect_refusal("in -o out", 1, "line 2: expected a button's name and a colon")
    write_file("in", List.filled_by(256, number => "b{number}: 5\n").join(""))
    expect_refusal("in -o out -m 9999", 1, "there are 256 buttons, and a file holds 255")
    write_file("in", "a:" + " 5".repeat(65_537))
    expect_refusal("in -o out", 1, "a: it needs 65537 pulses, and a button holds 65535")
  })
}

test "the file may fill the memory, but not exceed it" with scenarios {
  with_tool(() => {
    expect_refusal("in -o out --memory 40", 1, "the file needs 41 bytes, and the memory has 40")
    expect run_command("in -o out --memory 41").exit_code == 0
  })
}

test "wrong files and options" with scenarios {
  with_tool(() => {
    expect_refusal("missing -o out", 2, "\"missing\": no such file or folder")
    expect_refusal("out -o ./out", 2, "--out is the captures file")
    expect_refusal("in -o nowhere/out", 3, "\"nowhere/out\": no such file or folder")
    for arguments in ["in", "in -o out -t 100", "in -o out -t -1", "in -o out -m -1"] {
      expect run_command(arguments).exit_code == 2
    }
  })
}

test "of any other option that's repeated, the last counts" with scenarios {
  with_tool(() => {
    expect run_command("in -o first -t 0 -m 1 --tick 1000 -o out -t 20 -m 99 --tick 1").exit_code
      == 0
    expect read_file_bytes("out") == pack(two_buttons, 20, 99).file and read_file("first") is none
  })
}

test "whatever fails, the button file is the old one or the new one" with scenarios {
  with_tool(() => check_all_or_nothing("in -o out"))
}

test "two runs at once leave the file of one of them" with scenarios {
  with_tool(() => check_concurrent("in -o out", "in -o out -t 60"))
}
