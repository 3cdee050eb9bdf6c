// Words the results for the person who runs the command.
import ./button_file { max_buttons }
import ./codes { Mismatch, max_pulses }
import ./grouping { max_lengths }
import ./packing { Packing, Problem, Refused }

pub fn summary(packing: Packing, memory: Size) -> Text {
  var text = ""
  for named in packing.buttons {
    for stray in named.button.strays {
      text.add("Rejected line {stray.capture.line} ({named.name}): {reason(stray.mismatch)}.\n")
    }
  }

  buttons = packing.buttons.size.with_noun("button", "buttons")
  text + "Wrote {buttons} in {packing.file.size} of {memory} bytes.\n"
}

fn reason(mismatch: Mismatch) -> Text {
  match mismatch {
    :differs(at, captured, replayed) => "pulse {at + 1} is {captured} us, and not about {replayed}"
    :too_long => "it goes on after the other captures end"
    :too_short => "it ends too soon"
  }
}

// Returns a line for each thing that's wrong.
pub fn explain(problem: Problem, memory: Size) -> List<Text> {
  match problem {
    :bad_line(bad) => ["line {bad.line}: {bad.mistake.message}"]
    :no_captures => ["there are no captures"]
    :refused(buttons) => buttons.map(refused => "{refused.name}: {advice(refused)}")
    :no_room(:too_many_buttons(count)) => [
      "there are {count} buttons, and a file holds {max_buttons}",
    ]
    :no_room(:too_many_bytes(size)) => ["the file needs {size} bytes, and the memory has {memory}"]
  }
}

fn advice(refused: Refused) -> Text {
  match refused.refusal {
    :no_majority(agreeing) => "no more than {agreeing} of {refused.capture_count} captures agree; add more, or raise --tolerance"
    :too_many_lengths(count) =>
      "it needs {count} lengths, and a button holds {max_lengths}; raise --tolerance"
    :too_many_pulses(count) => "it needs {count} pulses, and a button holds {max_pulses}"
  }
}
