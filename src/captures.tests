fn pulses_of(line: Str) -> List<Micros> { parse(line)[0].captures[0].pulses }

test "captures are gathered by name, in the order of the file" {
  text = "\u{feff}# The TV\r\nvolume up: +9 -8 +7\r\n\r\npower:5\n volume up : 1\t2 3"
  expect parse(text) == [
    ButtonCaptures {
      name: "volume up",
      captures: [Capture { line: 2, pulses: [9, 8, 7] }, Capture { line: 5, pulses: [1, 2, 3] }],
    },
    ButtonCaptures { name: "power", captures: [Capture { line: 4, pulses: [5] }] },
  ]
}

expect pulses_of("a: +560 -1690 +560 -125000") == [560, 1690, 560]
expect pulses_of("a: 1 1 16777215") == [1, 1, 16_777_215]
expect parse("# nothing\n").is_empty()

test "a mistake is reported with its line" {
  expect parse("a: 1\n560 560") fails BadLine { line: 2, mistake: :no_name }
  expect parse(": 560") fails BadLine { line: 1, mistake: :no_name }
  expect parse("a\u{1b}[2J: 560") fails BadLine { line: 1, mistake: :unprintable_name }
  expect parse("a:") fails BadLine { line: 1, mistake: :no_pulses }
}

test "a length that the file can't hold is refused" {
  word = each("0", "16777216", "99999999999999999999", "5.5", "x", "+", "++5", "+-5")
  expect parse("a: {word}") fails BadLine { mistake: :bad_length, .. }
}

test "signs that don't alternate are refused" {
  expect parse(each("a: -5 +5", "a: +5 +5 +5", "a: 5 5 -5")) fails BadLine {
    mistake: :not_alternating,
    ..,
  }
}

test "any capture reads back as it was written" (capture: Capture) {
  var line = "a:"
  for at, pulse in capture.pulses {
    line.add(if at % 2 == 0 { " +{pulse}" } else { " -{pulse}" })
  }

  expect pulses_of(line) == capture.pulses
}

test "a capture isn't taken for part of a name" {
  expect parse("a: 500 500 500b: 900 900 900") fails BadLine { line: 1, .. }
  expect parse("a: 5\na: +500 -500 +500  # taken at 12:30") fails BadLine { line: 2, .. }
}

const sample_names: List<Text> = [
  "a", "1", "channel 1 2", "16:9", "tv: 1", "tv: hdmi 1 2", "tv:a:b",
]

test "a name may have colons and numbers in it" {
  name = each(sample_names)
  expect parse("{name}: 5 5 5").map(button => button.name) == [name]
}

test "whatever follows a capture on its line, it never makes another button" (
  before: Text,
  after: Text,
) {
  name = each(sample_names)
  line = name + each(": 500 1500 500", ":+500\t-1500 +500 -9000")
  for rest in [before, "{before}: 30", "{before}:{after}: 30", "{name}: 5 5 5"] {
    buttons = parse(line + rest.replace("\n", " ")) catch _ { continue }
    expect buttons.map(button => button.name) == [name]
  }
}

test "a byte order mark inside the file doesn't make another button" {
  expect parse("\u{feff}a: 5\n\u{feff}a: 5") fails BadLine { line: 2, .. }
  expect parse("a: 5\n\u{feff}# tolerance: 20") fails BadLine { line: 2, .. }
}

const unseen: List<Text> = [" ", "\u{a0}", "\u{ad}", "\u{200b}", "\u{200d}", "\u{3000}", "\u{feff}"]

test "names that look the same are never two buttons" {
  (before, after) = each(("", "caf\u{e9} on"), ("caf\u{e9} ", "on"), ("caf\u{e9} on", ""))
  other = each(unseen.map(char => before + char + after) + ["cafe\u{301} on", "caf\u{e9}\u{a0}on"])
  for (first, second) in [(before + after, other), (other, before + after)] {
    buttons = parse("# Lights\n{first}: 5\n{second}: 5") catch _ { continue }
    expect buttons.size == 1
  }
}

test "names that look different are different buttons" {
  names = ["a", "A", "\u{e1}", "a b", "ab", "\u{2764}\u{fe0f}", "\u{645}\u{6cc}\u{200c}\u{631}"]
  expect parse(names.map(name => "{name}: 5\n").join("").repeat(2)).size == names.size
}

test "any key of a keyboard can name a button, and the next button keeps its number" {
  key = Char(u8(each(33..127)))
  indent = each("", "  ", "\t")
  expect parse("{indent}{key}: 5\nnext: 5").map(button => button.name) == ["{key}", "next"]
}

test "any other line that begins with # is a comment" {
  expect parse(each("#", "#1: 900", "# : 900", "##: 900", "  # at 12:30")).is_empty()
}
