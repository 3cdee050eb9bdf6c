// What a captures file says, as README.md describes it. This is only for claims, so it reads the
// lines by itself, and shares nothing with the code that parses them.

// Lines are counted from 1.
pub spec data Press { line: Int, pulses: List<Int> }

// The names in the order that they first appear, which is how the buttons are numbered.
pub spec fn button_names(lines: [Str]) -> List<List<u8>> {
  last = lines.last() else return []
  earlier = button_names(lines[..lines.size - 1])
  if is_press(last) and not earlier.has(name_on(last)) {
    earlier + [name_on(last)]
  } else {
    earlier
  }
}

pub spec fn presses_of(lines: [Str], name: [u8]) -> List<Press> {
  last = lines.last() else return []
  earlier = presses_of(lines[..lines.size - 1], name)
  if not is_press(last) or name_on(last) != name { return earlier }
  earlier + [Press { line: lines.size, pulses: pulses_on(last) }]
}

// A # begins a comment, unless a colon comes straight after it.
pub spec fn is_press(line: [u8]) -> Bool {
  content = line.trim()
  content.size > 0 and (content[0] != '#' or (content.size > 1 and content[1] == ':'))
}

pub spec fn name_on(line: [u8]) -> [u8] { line.trim().cut_last(':').0.trim() }

// A last off is left out.
pub spec fn pulses_on(line: [u8]) -> List<Int> {
  numbers = line.trim().cut_last(':').1 else []
  pulses = numbers.word_list().map(word => length_in(word))
  if pulses.size > 0 and pulses.size % 2 == 0 { pulses[..pulses.size - 1] } else { pulses }
}

pub spec fn length_in(word: [u8]) -> Int {
  has_sign = word.size > 0 and (word[0] == '+' or word[0] == '-')
  value_of_digits(if has_sign { word[1..] } else { word }, 10)
}
