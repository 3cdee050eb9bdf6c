// Reads the captures file, in which each line is one press, as in `power: +9000 -4500 +560`.
import ./pulses { Capture, Micros }

pub data ButtonCaptures { name: Text, captures: List<Capture> }

pub table Mistake  | message: Str {
  no_name          | "expected a button's name and a colon"
  unprintable_name | "the name has a control character in it"
  no_pulses        | "the capture has no pulses"
  bad_length       | "a pulse has to be a whole number of microseconds, from 1 to 16777215"
  not_alternating  | "pulses have to begin with on (+), and alternate with off (-)"
}

pub data BadLine { line: Int, mistake: Mistake }

// Returns the buttons in the order that they're first named.
pub fn parse(text: Str) -> List<ButtonCaptures> {
  var by_name = Map<Text, List<Capture>>()
  for index, whole_line in text.trim_prefix("\u{feff}").lines() {
    line = index + 1
    content = whole_line.trim()
    if content.is_empty() or content.starts_with("#") { continue }

    (name, capture) = parse_capture(content, line) catch mistake { fail BadLine { line, mistake } }
    by_name.get_or_insert(name, []).push(capture)
  }

  by_name.map((name, captures) => ButtonCaptures { name, captures })
}

fn parse_capture(content: Str, line: Int) -> (Text, Capture) {
  (label, some(numbers)) = content.cut_last(':') else fail Mistake.no_name
  name = label.trim()
  if name.is_empty() { fail Mistake.no_name }
  for char in name.chars {
    if char.is_unsafe_to_print() { fail Mistake.unprintable_name }
  }

  var pulses = List<Micros>()
  for word in numbers.words() { pulses.push(parse_pulse(word, is_on: pulses.size % 2 == 0)) }
  if pulses.is_empty() { fail Mistake.no_pulses }

  // A last off is how long the receiver waited before it gave up, and not part of the signal.
  if pulses.size % 2 == 0 { _ = pulses.pop() }
  (name, Capture { line, pulses })
}

fn parse_pulse(word: Str, is_on: Bool) -> Micros {
  (sign, wrong_sign) = if is_on { ("+", "-") } else { ("-", "+") }
  if word.starts_with(wrong_sign) { fail Mistake.not_alternating }
  digits = word.strip_prefix(sign) else word
  number = digits.parse_digits(10) else fail Mistake.bad_length
  Micros.of(number) else fail Mistake.bad_length
}
