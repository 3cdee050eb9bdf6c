// Words the results for the person who runs the command.
import unicode
import ./button_file { Header, max_buttons, record_size }
import ./buttons { Button }
import ./codes { Mismatch, max_pulses }
import ./comparison { Comparison, Replay, Row }
import ./grouping { max_lengths }
import ./kept { Kept }
import ./numbering { BadUpdate, Slot }
import ./packing { NamedButton, Packing, Problem, Refused }
import ./pulses { Tolerance }
import ./ticks { NoMultiple }

const headings: List<Text> = [
  "#", "button", "accepted", "opening", "repeat", "lengths", "new bytes", "new error", "old bytes",
  "old error",
]

pub fn summary(packing: Packing, comparison: Comparison, memory: Size) -> Text {
  captured = packing.captured()
  table_of(packing.slots, comparison)
    + "\n"
    + rejected_lines(captured)
    + sharing_warnings(captured)
    + lookalike_warnings(captured)
    + kept_copy_warnings(captured, packing.slots)
    + totals(packing, comparison, memory)
}

fn table_of(slots: [Slot<NamedButton>], comparison: Comparison) -> Text {
  var lines: List<List<Text>> = [headings], compared = 0
  for number, slot in slots {
    match slot {
      :kept(kept) => lines.push(kept_cells(number, kept))
      :captured(named) => {
        lines.push(cells(number, named, comparison.rows[compared]))
        compared += 1
      }
    }
  }

  alignments = headings.map(name => if name == "button" { unicode.Align.left } else { :right })
  unicode.format_table(lines, alignments)
}

fn rejected_lines(buttons: [NamedButton]) -> Text {
  var text = ""
  for named in buttons {
    for stray in named.button.strays {
      text.add("Rejected line {stray.capture.line} ({named.name}): {reason(stray.mismatch)}.\n")
    }
  }

  text
}

fn sharing_warnings(buttons: [NamedButton]) -> Text {
  var text = ""
  for named in buttons {
    if named.shares_lengths {
      text.add("Warning: {named.name} shares lengths to save room.\n")
    }
  }

  text
}

fn lookalike_warnings(buttons: [NamedButton]) -> Text {
  var text = ""
  for number, later in buttons {
    earlier = buttons[..number].first_where(named => {
      named.button.passes_for(later.button) or later.button.passes_for(named.button)
    }) else continue

    text.add("Warning: {later.name} can't be told from {earlier.name} at this tolerance.\n")
  }

  text
}

fn kept_copy_warnings(buttons: [NamedButton], slots: [Slot<NamedButton>]) -> Text {
  var text = ""
  for named in buttons {
    number = slots.find_where(slot => is_kept_copy(slot, named.button)) else continue
    text.add("Warning: {named.name} can't be told from button {number} at this tolerance.\n")
  }

  text
}

// Whether the slot has a kept button that would do for every accepted capture of this one.
fn is_kept_copy(slot: Slot<NamedButton>, button: Button) -> Bool {
  slot is :kept(kept)
    and not kept.is_blank()
    and button.accepted.all(capture => kept.replays(capture, button.tolerance))
}

// The old packer is only given captured buttons, so with none it isn't mentioned.
fn totals(packing: Packing, comparison: Comparison, memory: Size) -> Text {
  wrote = "Wrote {counted(packing.slots.size, "button")} in {packing.file.size} of {memory} bytes."
  if comparison.rows.is_empty() { return "{wrote}\n" }

  old_count = comparison.rows.count(row => row.old_result is :packed(_, _))
  "{wrote} The old packer needs {counted(comparison.old_file_size, "byte")} for {old_count}.\n"
}

// Int.with_noun would write 1,010, and no other number in the report has a comma.
fn counted(count: Int, noun: Str) -> Text {
  if count == 1 { "1 {noun}" } else { "{count} {noun}s" }
}

fn kept_cells(number: Int, kept: Kept) -> List<Text> {
  name = if kept.is_blank() { "(blank)" } else { "(kept)" }
  Header { opening, repeat, length_count } = kept.header()
  size = kept.bytes.size
  ["{number}", name, "-", "{opening}", "{repeat}", "{length_count}", "{size}", "-", "-", "-"]
}

fn cells(number: Int, named: NamedButton, row: Row) -> List<Text> {
  button = named.button
  (old_bytes, old_error) = match row.old_result {
    :packed(bytes, replay) => ("{bytes}", error_cell(replay, button.tolerance))
    :refused(:too_many_lengths) => ("-", "too many lengths")
    :refused(:no_room) => ("-", "too many pulses")
  }

  [
    "{number}",
    named.name,
    "{button.accepted.size} of {button.accepted.size + button.strays.size}",
    "{button.code.shape.opening}",
    "{button.code.shape.repeat}",
    "{button.code.lengths.size}",
    "{record_size(button.code)}",
    error_cell(row.new, button.tolerance),
    old_bytes,
    old_error,
  ]
}

fn error_cell(replay: Replay, tolerance: Tolerance) -> Text {
  match replay {
    :worst_error(tenths) => {
      percent = "{tenths / 10}.{tenths % 10}%"
      if replay.is_faithful(tolerance) { percent } else { "over, {percent}" }
    }
    :wrong_pulse_count => "wrong pulse count"
    :not_alternating => "not alternating"
  }
}

fn reason(mismatch: Mismatch) -> Text {
  match mismatch {
    :differs(at, captured, replayed) => "pulse {at + 1} is {captured} us, and not about {replayed}"
    :too_long => "it goes on after the other captures end"
    :too_short => "it ends too soon"
  }
}

// Returns a line for each thing that's wrong.
pub fn explain(problem: Problem, memory: Size) -> List<Text> {
  match problem {
    :bad_line(bad) => ["line {bad.line}: {bad.mistake.message}"]
    :no_captures => ["there are no captures"]
    :bad_update(bad) => [mistake(bad)]
    :refused(buttons) => buttons.map(refused => "{refused.name}: {advice(refused)}")
    :no_room(:too_many_buttons(count)) => [
      "there are {count} buttons, and a file holds {max_buttons}",
    ]
    :no_room(:too_many_bytes(size)) => ["the file needs {size} bytes, and the memory has {memory}"]
  }
}

fn mistake(bad: BadUpdate) -> Text {
  match bad {
    :damaged(damage) => "--base is damaged: {damage.message}"
    :unplayable(number, flaw) =>
      "--base is damaged at button {number}: {flaw.message}; replace or clear it"
    :no_such_number(number, count) =>
      "number {number} isn't in --base, which has {counted(count, "button")}, counted from 0"
    :number_twice(number) => "number {number} is given twice to --replace or --clear"
    :not_captured(name) => "--replace names \"{name}\", which wasn't captured"
    :name_twice(name) => "the name \"{name}\" is given twice to --replace"
  }
}

fn advice(refused: Refused) -> Text {
  match refused.refusal {
    :no_majority(agreeing) => "no more than {agreeing} of {refused.capture_count} captures agree; add more, or raise --tolerance"
    :too_many_lengths(count) =>
      "it needs {count} lengths, and a button holds {max_lengths}; raise --tolerance"
    :too_many_pulses(count) => "it needs {count} pulses, and a button holds {max_pulses}"
    :no_multiple(NoMultiple { length, tick }) =>
      "no multiple of {tick} us is near enough to its pulses of about {length} us; "
        + "lower --tick, or raise --tolerance"
    :rounding_hides_command => "rounding would make its tap unlike its repeat; lower --tick"
  }
}
