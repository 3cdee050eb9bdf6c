// Runs the real main on updates: --base, --replace and --clear.
import server/scenarios {
  check_all_or_nothing, check_concurrent, read_file_bytes, run_command, write_file,
}
import ./main { expect_refusal, expect_report, with_tool }
import ./records { blank, file_of, raw_record }
import ./remotes { rc_mm_buttons }

const old_records: List<List<u8>> = [
  raw_record(3, 0, [600, 300], [0, 1, 0]),
  raw_record(0, 8, [2400, 600, 1100, 24_900], [0, 1, 1, 1, 2, 1, 1, 3]),
  raw_record(5, 0, [300, 1100, 1300, 600], [0, 1, 0, 2, 3]),
]

const odd_round = raw_record(0, 3, [600, 300], [0, 1, 0])
const lamp_record = raw_record(3, 0, [300, 900], [1, 0, 1])
const again_record = raw_record(3, 0, [290, 620], [1, 0, 1])

// The machine also has those three buttons in `old`.
fn with_base(captures: Str, scene: fn()) {
  with_tool(() => {
    write_file("in", captures)
    write_file("old", file_of(old_records))
    scene()
  })
}

test "captured buttons follow those of the base, which are kept" with scenarios {
  with_base("lamp: 900 300 900\nagain: 620 290 620\n", () => {
    expect_report(
      "in --base old --out old",
      """
        #  button  accepted  opening  repeat  lengths  new bytes  new error  old bytes  old error
        0  (kept)         -        3       0        2         13          -          -          -
        1  (kept)         -        0       8        4         21          -          -          -
        2  (kept)         -        5       0        4         20          -          -          -
        3  lamp      1 of 1        3       0        2         13       0.0%         13       0.0%
        4  again     1 of 1        3       0        2         13       0.0%         13       0.0%

        Warning: again can't be told from button 0 at this tolerance.
        Wrote 5 buttons in 81 of 1024 bytes. The old packer needs 27 bytes for 2.
        """,
    )

    expect read_file_bytes("old") == file_of(old_records + [lamp_record, again_record])
  })
}

test "with no captures, the base is listed and copied" with scenarios {
  with_base("# nothing new\n", () => {
    expect run_command("in --base old -o out").stdout.lines()[4..]
      == ["", "Wrote 3 buttons in 55 of 1024 bytes."]
    expect read_file_bytes("out") == file_of(old_records)

    write_file("old", file_of([]))
    expect run_command("in --base old -o out").stdout.lines()[1..]
      == ["", "Wrote 0 buttons in 1 of 1024 bytes."]
  })
}

test "kept buttons count toward the memory and the 255 buttons" with scenarios {
  with_base("lamp: 900 300 900\n", () => {
    expect_refusal(
      "in --base old -o out -m 67",
      1,
      "the file needs 68 bytes, and the memory has 67",
    )
    write_file("old", file_of(List.filled(254, old_records[0])))
    expect run_command("in --base old -o old -m 9999").exit_code == 0
    full = read_file_bytes("old")
    expect_refusal("in --base old -o old -m 9999", 1, "there are 256 buttons, and a file holds 255")
    expect read_file_bytes("old") == full
  })
}

test "buttons are replaced and cleared, and a blank stays until it's replaced" with scenarios {
  frame = " 2400 600 1200 600 600 25000"
  captures = "fan: 300 300 900\nfan: 300 900 900\nfan: 300 300 900\n"
    + "tv power:{frame.repeat(3)}\ntv power: 2400\ntv power:{frame.repeat(2)}\n"
  with_base(captures, () => {
    write_file("old", file_of(old_records + [lamp_record, again_record]))
    expect_report(
      `in --base old --out old --replace "1=tv power" --clear 0`,
      """
        #  button    accepted  opening  repeat  lengths  new bytes  new error  old bytes  old error
        0  (blank)          -        1       0        1          9          -          -          -
        1  tv power    2 of 3        0       6        4         20       0.0%         20       0.0%
        2  (kept)           -        5       0        4         20          -          -          -
        3  (kept)           -        3       0        2         13          -          -          -
        4  (kept)           -        3       0        2         13          -          -          -
        5  fan         2 of 3        3       0        2         13       0.0%         13       0.0%

        Rejected line 5 (tv power): it ends too soon.
        Rejected line 2 (fan): pulse 2 is 900 us, and not about 300.
        Wrote 6 buttons in 89 of 1024 bytes. The old packer needs 34 bytes for 2.
        """,
    )

    write_file("in", "# nothing new\n")
    expect_report(
      "in --base old --out out --clear 5 --clear 3 --memory 81",
      """
        #  button   accepted  opening  repeat  lengths  new bytes  new error  old bytes  old error
        0  (blank)         -        1       0        1          9          -          -          -
        1  (kept)          -        0       6        4         20          -          -          -
        2  (kept)          -        5       0        4         20          -          -          -
        3  (blank)         -        1       0        1          9          -          -          -
        4  (kept)          -        3       0        2         13          -          -          -
        5  (blank)         -        1       0        1          9          -          -          -

        Wrote 6 buttons in 81 of 81 bytes.
        """,
    )

    write_file("in", "a=b: 620 290 620\n")
    expect run_command("in --base out --out out --replace 3=a=b").exit_code == 0
    power = raw_record(0, 6, [600, 1200, 2400, 25_000], [2, 0, 1, 0, 0, 3])
    expect read_file_bytes("out")
      == file_of([blank, power, old_records[2], again_record, again_record, blank])
  })
}

test "sharing and warnings go by the new numbers" with scenarios {
  with_base("b: 167 611 167 444 167 778 167\na: 167 444 167 611 167 778 167\n", () => {
    expect_report(
      "in --base old --out new --replace 0=a --memory 83",
      """
        #  button  accepted  opening  repeat  lengths  new bytes  new error  old bytes  old error
        0  a         1 of 1        7       0        4         21       0.0%         21       0.0%
        1  (kept)         -        0       8        4         21          -          -          -
        2  (kept)         -        5       0        4         20          -          -          -
        3  b         1 of 1        7       0        3         18      19.0%         21       0.0%

        Warning: b shares lengths to save room.
        Warning: b can't be told from a at this tolerance.
        Wrote 4 buttons in 81 of 83 bytes. The old packer needs 43 bytes for 2.
        """,
    )

    expect_refusal(
      "in --base old --out old --replace 0=a --memory 77",
      1,
      "the file needs 78 bytes, and the memory has 77",
    )
    expect read_file_bytes("old") == file_of(old_records)
  })
}

test "an unplayable button can be cleared or replaced" with scenarios {
  with_base("lamp: 900 300 900\nagain: 620 290 620\n", () => {
    write_file("old", file_of([old_records[0], odd_round, old_records[2]]))
    expect_report(
      "in --base old --out out --replace 0=again --clear 1",
      """
        #  button   accepted  opening  repeat  lengths  new bytes  new error  old bytes  old error
        0  again      1 of 1        3       0        2         13       0.0%         13       0.0%
        1  (blank)         -        1       0        1          9          -          -          -
        2  (kept)          -        5       0        4         20          -          -          -
        3  lamp       1 of 1        3       0        2         13       0.0%         13       0.0%

        Wrote 4 buttons in 56 of 1024 bytes. The old packer needs 27 bytes for 2.
        """,
    )

    expect run_command("in --base old --out out --replace 1=again").exit_code == 0
  })
}

test "a base that's missing or damaged is refused" with scenarios {
  with_tool(() => {
    command = "in --base old -o out"
    expect_refusal(command, 2, "--base can't be read: \"old\": no such file or folder")
    write_file("old", "")
    expect_refusal(command, 2, "--base is damaged: it has no bytes")
    write_file("old", file_of(old_records)[..54])
    expect_refusal(command, 2, "--base is damaged: it ends before its last record does")
    write_file("old", file_of(old_records) + [0])
    expect_refusal(command, 2, "--base is damaged: it goes on after its last record")
    write_file("old", file_of([lamp_record, odd_round, odd_round]))
    expect_refusal(
      command,
      2,
      "--base is damaged at button 1: "
        + "on and off don't alternate while it's held; replace or clear it",
    )
  })
}

test "each mistake in --replace or --clear is named" with scenarios {
  with_base(rc_mm_buttons, () => {
    mistakes: List<(Str, Str)> = [
      ("--replace 1", "--replace has to be N=NAME, such as 2=mute (see --help)"),
      ("--replace a=1", "--replace has to be N=NAME, such as 2=mute (see --help)"),
      ("--clear 1,2", "--clear has to be an integer (see --help)"),
      ("--replace 3=a", "number 3 isn't in --base, which has 3 buttons, counted from 0"),
      ("--clear -1", "number -1 isn't in --base, which has 3 buttons, counted from 0"),
      ("--clear 1 --clear 01", "number 1 is given twice to --replace or --clear"),
      ("--clear 1 --replace 1=a", "number 1 is given twice to --replace or --clear"),
      ("--replace 1=a --replace 1=b", "number 1 is given twice to --replace or --clear"),
      ("--replace 1=A", `--replace names "A", which wasn't captured`),
      ("--replace 1=", `--replace names "", which wasn't captured`),
      ("--replace 0=a --replace 1=a", `the name "a" is given twice to --replace`),
    ]

    for (options, message) in mistakes {
      expect_refusal("in --base old -o out {options}", 2, message)
    }

    for options in ["--clear 0", "--replace 0=a"] {
      expect_refusal("in -o out {options}", 2, "--replace and --clear need --base (see --help)")
    }
  })
}

test "a second --base is refused, and the first keeps its buttons" with scenarios {
  with_base("# nothing new\n", () => {
    write_file("other", file_of([lamp_record]))
    expect_refusal("in --base old --base other --out old", 2, "--base was given twice (see --help)")
    expect read_file_bytes("old") == file_of(old_records)
  })
}

test "however a command line names two bases, nothing is written" with scenarios {
  bases =
    "{each("--base old", "--base=old")} {each("--base other", "--base=old", "--base missing")}"
  arguments =
    each("in -o out {bases}", "{bases} in -o old --clear 0", "in -t 5 -t 9 {bases} -o old")
  with_base("lamp: 900 300 900\n", () => {
    write_file("other", file_of([lamp_record]))
    expect_refusal(arguments, 2, "--base was given twice (see --help)")
    expect read_file_bytes("old") == file_of(old_records)
  })
}

test "a file that's called --base isn't a second one" with scenarios {
  with_base("", () => {
    write_file("--base", "lamp: 900 300 900\n")
    expect run_command("--base old --out=--base=new -- --base").exit_code == 0
    expect read_file_bytes("--base=new") == file_of(old_records + [lamp_record])
  })
}

test "whatever fails in an update, the files are the old ones or the new ones" with scenarios {
  with_base("lamp: 900 300 900\n", () => {
    check_all_or_nothing("in --base old -o {each("old", "out")} --replace 1=lamp --clear 0")
  })
}

test "of two updates at once, neither undoes the other" with scenarios {
  with_base("", () => {
    update = "in --base old -o {each("old", "./old")}"
    check_concurrent("{update} --clear 0", "{update} --clear 1", busy: ["changed"])
  })
}

test "if an update's save fails at any step, the files are as they were" with scenarios {
  (out, step) = (each("old", "out", "new"), each(0..10))
  with_base("", () => {
    earlier = read_file_bytes(out)
    scenarios.main_host().edit_disk(disk => { disk.failing_changes = [disk.changes_tried + step] })
    if run_command("in --base old -o {out} --clear 0").exit_code == 0 {
      expect read_file_bytes(out) == file_of([blank] + old_records[1..])
    } else {
      expect read_file_bytes(out) == earlier
      expect read_file_bytes("old") == file_of(old_records)
    }
  })
}

test "if a failed save can't be undone, the message says so" with scenarios {
  with_base("", () => {
    scenarios.main_host().edit_disk(disk => { disk.syncs_before_failure = 1 })
    expect_refusal(
      "in --base old -o old --clear 0",
      3,
      `"old": the system reported an error; `
        + "the save couldn't be undone, so --out may be the new file",
    )
  })
}

test "an --out that can't exist has nothing to undo" with scenarios {
  with_base("", () => {
    expect_refusal("in --base old -o old/new", 3, `"old/new": it isn't a folder`)
  })
}
