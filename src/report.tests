import random
import ./comparison { compare }
import ./legacy { Legacy }
import ./numbering { Replacement, Update }
import ./packing { pack }
import ./pulses { Micros }
import ./records { blank, file_of, raw_record }
import ./remotes { captures_text, noisy, sony }

fn report_on(text: Str, tolerance: Tolerance, update: Update = Update {}) -> List<Text> {
  packing = pack(text, tolerance, 1 << 20, update)
  summary(packing, compare(packing), 1 << 20).lines().map(line => line.words().list().join(" "))
}

test "each kind of stray is explained" {
  text = "a: 500 500 500\n".repeat(4) + "a: 500\na: 500 500 500 500 500\na: 500 900 500\n"
  expect report_on(text, 20).filter(line => line.starts_with("Rejected")) == [
    "Rejected line 5 (a): it ends too soon.",
    "Rejected line 6 (a): it goes on after the other captures end.",
    "Rejected line 7 (a): pulse 2 is 900 us, and not about 500.",
  ]
}

test "the old packer's wrong pulse count is shown" {
  round = " 500 500 500 9000 1500 500 500 9000"
  expect report_on("a:{round.repeat(2)}\na:{round.repeat(3)}", 20)[1]
    == "0 a 2 of 2 0 8 3 18 0.0% 26 wrong pulse count"
}

// A line of the captures file. A stray is a press of some other button.
data Line { command: u8, is_stray: Bool, pulses: List<Micros> }

// Up to five buttons, each with more good presses than strays, with their lines all mixed up.
fn mixed_lines(edit rng: random.Rng) -> List<Line> {
  var lines = List<Line>()
  for command in 0..1 + rng.below(5) {
    stray_count = rng.below(3)
    for press in 0..2 * stray_count + 1 + rng.below(2) {
      is_stray = press < stray_count
      clean = sony(u8(if is_stray { command + 1 } else { command }), 2 + rng.below(3))
      pulses = noisy(clean, u64(rng.below(1_000_000)))
      lines.push(Line { command: u8(command), is_stray, pulses })
    }
  }

  rng.shuffle(edit lines)
  lines
}

test "the report gives each button's number in the file, and every stray's line" (seed: u64) {
  var rng = random.new(seed)
  lines = mixed_lines(edit rng)
  text = lines.map(line => captures_text("b{line.command}", [line.pulses])).join("")
  file = pack(text, 12, 1024).file
  report = report_on(text, 12)

  var commands = List<u8>(), expected = List<Text>()
  for line in lines { commands.push_unique(line.command) }
  expect file[0] == commands.size
  for number, command in commands {
    own = lines.filter(line => line.command == command)
    good = own.filter(line => not line.is_stray)
    expect report[1 + number].starts_with("{number} b{command} {good.size} of {own.size} 0 26 ")

    sent = Legacy.expand(file, u8(number), 3)
    for line in good {
      for at, pulse in line.pulses {
        expect 100 * (Int(sent[at]).abs() - pulse).abs() <= 12 * pulse
      }
    }

    for at, line in lines {
      if line.command == command and line.is_stray {
        expected.push("Rejected line {at + 1} (b{command})")
      }
    }
  }

  expect report.filter(line => line.starts_with("Rejected")).map(line => Text(line.cut(':').0))
    == expected
}

fn file_of_flashes(lengths: [Int]) -> List<u8> {
  file_of(lengths.map(length => raw_record(1, 0, [length], [0])))
}

fn warnings(text: Str, update: Update) -> List<Text> {
  report_on(text, 20, update).filter(line => line.starts_with("Warning"))
}

test "warnings of a button stored twice come last, by number, and name the lowest" {
  replace: List<Replacement> = [Replacement { number: 0, name: "c" }]
  update = Update { base: file_of_flashes([9000, 500, 510, 500, 9000]), replace, clear: [1] }
  expect warnings("a: 500\nb: 500\nc: 9000\n", update) == [
    "Warning: b can't be told from a at this tolerance.",
    "Warning: c can't be told from button 4 at this tolerance.",
    "Warning: a can't be told from button 2 at this tolerance.",
    "Warning: b can't be told from button 2 at this tolerance.",
  ]
}

test "a kept button has to replay every accepted capture, but needn't replay a stray" {
  update = Update { base: file_of_flashes([500]) }
  expect warnings("a: 500\na: 700\n", update).is_empty()
  expect warnings("a: 500\na: 500\na: 9000\n", update).size == 1
}

test "a blank isn't a copy of any button" {
  expect warnings("a: 1\n", Update { base: file_of([blank]) }).is_empty()
}
