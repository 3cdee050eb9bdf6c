// Reads the captures file, in which each line is one press, as in `power: +9000 -4500 +560`.
import unicode
import ./captures_file { Press, button_names, length_in, name_on, presses_of, pulses_on }
import ./pulses { Capture, Micros }

const byte_order_mark = '\u{feff}'

pub data ButtonCaptures { name: Text, captures: List<Capture> }

pub table Mistake  | message: Str {
  no_name          | "expected a button's name and a colon"
  unprintable_name | "the name has a control character or a byte order mark in it"
  lookalike_name   | "the name differs from an earlier one only in spaces or invisible characters"
  capture_in_name  | "there's another colon after the pulses; is a line break missing?"
  no_pulses        | "the capture has no pulses"
  bad_length       | "a pulse has to be a whole number of microseconds, from 1 to 16777215"
  not_alternating  | "pulses have to begin with on (+), and alternate with off (-)"
}

pub data BadLine { line: Int, mistake: Mistake }

// Returns the buttons in the order that they're first named.
pub fn parse(text: Str) -> List<ButtonCaptures> {
  claim if succeeds { is_read_from(result, text.lines()) }

  var by_name = Map<Text, List<Capture>>(), looks = Set<Text>()
  lines = text.lines()
  for index, whole_line in lines {
    invariant by_name.entry_list().map(entry => entry.key.bytes) == button_names(lines[..index])
    invariant every name: Text {
      as_presses(by_name.get(name) else []) == presses_of(lines[..index], name)
    }

    line = index + 1
    content = whole_line.trim()
    is_comment = content.starts_with("#") and not content.starts_with("#:")
    if content.is_empty() or is_comment { continue }

    (name, capture) = parse_capture(whole_line, line) catch mistake {
      fail BadLine { line, mistake }
    }

    if not by_name.has(name) and not looks.add(look_of(name)) {
      fail BadLine { line, mistake: :lookalike_name }
    }

    by_name.get_or_insert(name, []).push(capture)
  }

  by_name.map((name, captures) => ButtonCaptures { name, captures })
}

// Every name is there, in its place, with all of its own captures and no others.
pub spec fn is_read_from(buttons: [ButtonCaptures], lines: [Str]) -> Bool {
  buttons.size == button_names(lines).size and every number, button in buttons {
    button.name.bytes == button_names(lines)[number]
      and as_presses(button.captures) == presses_of(lines, button.name)
  }
}

pub spec fn as_presses(captures: [Capture]) -> List<Press> {
  captures.map(capture => as_press(capture))
}

pub spec fn as_press(capture: Capture) -> Press {
  Press { line: capture.line, pulses: capture.pulses }
}

fn parse_capture(whole_line: Str, line: Int) -> (Text, Capture) {
  claim if succeeds { result.0.bytes == name_on(whole_line) }
  claim if succeeds {
    as_press(result.1) == Press { line, pulses: pulses_on(whole_line) }
  }

  (label, some(numbers)) = whole_line.trim().cut_last(':') else fail Mistake.no_name
  name = label.trim()
  if name.is_empty() { fail Mistake.no_name }
  for char in name.chars {
    if char.is_unsafe_to_print() or char == byte_order_mark { fail Mistake.unprintable_name }
  }

  if has_capture(name) { fail Mistake.capture_in_name }

  var pulses = List<Micros>()
  spec words = numbers.bytes.word_list()
  for word in numbers.words() {
    invariant pulses.size <= words.size and _rest.remaining() == words[pulses.size..]
    invariant every at, pulse in pulses { pulse == length_in(words[at]) }

    pulses.push(parse_pulse(word, is_on: pulses.size % 2 == 0))
  }

  if pulses.is_empty() { fail Mistake.no_pulses }

  // A last off is how long the receiver waited before it gave up, and not part of the signal.
  if pulses.size % 2 == 0 { _ = pulses.pop() }
  (name, Capture { line, pulses })
}

// What a reader sees of a name. Case is kept, since a remote with a keyboard has both "a" and "A".
fn look_of(name: Str) -> Text {
  var visible = ""
  for char in name.chars {
    if not unicode.is_default_ignorable(char) { visible.push_char(char) }
  }

  unicode.nfc(unicode.words(visible).join(" "))
}

// A name ends at the last colon, so that it can be "16:9". But if pulses follow an earlier colon,
// the line is a capture that has run into a note or another line.
fn has_capture(name: Str) -> Bool {
  name.split(':').list()[1..].any(part => {
    [first, second, ..] = part.words().list() else return false
    first.to_int() is not none and second.to_int() is not none
  })
}

fn parse_pulse(word: Str, is_on: Bool) -> Micros {
  claim if succeeds { result == length_in(word) }

  (sign, wrong_sign) = if is_on { ("+", "-") } else { ("-", "+") }
  if word.starts_with(wrong_sign) { fail Mistake.not_alternating }
  digits = word.strip_prefix(sign) else word
  number = digits.parse_digits(10) else fail Mistake.bad_length
  Micros.of(number) else fail Mistake.bad_length
}
