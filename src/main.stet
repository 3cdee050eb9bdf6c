// irpack CAPTURES --out FILE [--tolerance PERCENT] [--memory BYTES] [--tick US]
//   [--base OLD [--replace N=NAME]... [--clear N]...]
import cli
import file_changes { Snapshot }
import io
import system
import ./comparison { compare }
import ./distinct { keeps_buttons_apart }
import ./numbering { Replacement, Update }
import ./packing { Problem, pack }
import ./promises { has_whole_steps, is_packed_from, names_by_number }
import ./pulses { Tolerance }
import ./report
import ./ticks { Tick }
import ./update_rules { every_button_alternates, keeps_the_rest, places_every_name }

// Only a file that the old expander has replayed is saved.
claim before save(_, bytes, _) {
  any compare(packing) returned _ { packing.file == bytes }
}

// It's the one that was packed for the tolerance and the memory on the command line, and it fits.
claim before save(_, bytes, _) {
  any cli.read<Options>(_, _, _, _, _) returned options {
    bytes.size <= options.memory and any pack(_, tolerance, _, _, _) returned packing {
      packing.file == bytes and tolerance == options.tolerance
    }
  }
}

// It goes to --out, and keeps the spec's rules for the text that was read from CAPTURES.
claim before save(to, bytes, _) {
  any cli.read<Options>(_, _, _, _, _) returned options {
    to == options.out.path() and any io.read_text(from, _) returned text {
      from == options.captures.path() and any pack(_, _, _, update, _) returned _ {
        names = names_by_number(text.lines(), update)
        is_packed_from(bytes, names, text.lines(), options.tolerance)
          and keeps_buttons_apart(bytes, names, text.lines(), options.tolerance)
          and has_whole_steps(bytes, names, options.tick)
          and places_every_name(text.lines(), update)
          and keeps_the_rest(bytes, update)
          and every_button_alternates(bytes)
      }
    }
  }
}

// The update in that rule is the one on the command line, with the bytes that were read from OLD.
claim before pack(_, _, _, update, _) {
  any cli.read<Options>(_, _, _, _, _) returned options {
    if options.base is some(base) {
      update.replace == options.replace
        and update.clear == options.clear
        and any io.read(from, _) returned bytes { from == base.path() and update.base == bytes }
    } else {
      update.base is none
    }
  }
}

// Only a save that failed is undone, and only with what was found there.
claim before undo_save(to, _, earlier) {
  save(out: to) failed
    and if earlier.bytes is some(bytes) {
      any io.read(from, _) returned found { from == to and found == bytes }
    } else {
      any io.stat(from) returned found { from == to and found is none }
    }
}

claim never uses files except [io.is_same_file, io.read, io.read_text, io.stat, save, undo_save]

// Packs captures of infrared remote buttons into the controller's button file.
data Options {
  captures: cli.File,          // a line for each press, such as "power: +9000 -4500 +560"
  out: cli.File,               // the button file to write
  tolerance: Tolerance = 20,   // how far a replayed pulse may be from a captured one
  memory: Size = 1024,         // the size of the controller's memory
  tick: Tick = 1,              // round the lengths to this step of the controller's timer
  base: cli.File?,             // a button file to start from, whose buttons keep their numbers
  replace: List<Replacement>,  // put the captured button NAME at OLD's number N
  clear: List<Int>,            // make OLD's number N a blank
}
  where base is not none or (replace.is_empty() and clear.is_empty()),
    "--replace and --clear need --base"

Options is cli.Cli {
  captures as "CAPTURES",
  out as "-o --out FILE",
  tolerance as "-t --tolerance PERCENT",
  memory as "-m --memory BYTES",
  tick as "--tick US",
  base as "--base OLD",
  replace as "--replace N=NAME",
  clear as "--clear N"
}

type Failure = not_packed(List<Text>) | bad_input(List<Text>) | not_written(Text)

fn read_captures(options: Options) -> Text {
  would_overwrite = io.is_same_file(options.captures.path(), options.out.path()) catch e {
    fail Failure.bad_input(["{e}"])
  }

  if would_overwrite { fail Failure.bad_input(["--out is the captures file"]) }
  io.read_text(options.captures.path()) catch e { fail Failure.bad_input(["{e}"]) }
}

fn read_update(options: Options) -> Update {
  file = options.base else return Update {}
  base = io.read(file.path()) catch e { fail Failure.bad_input(["--base can't be read: {e}"]) }
  Update { base, replace: options.replace, clear: options.clear }
}

// --out may be the base, so an update only replaces it while it has the bytes that it had before
// the base was read. Otherwise a button that another run has saved since would be lost. Asking
// whether they're the same file won't do, since the answer can be no during that run's save.
fn expected_at_out(options: Options) -> Snapshot? {
  if options.base is none { return none }
  stat = io.stat(options.out.path()) else return Snapshot { bytes: none }

  // A stream or an empty file has no buttons to lose.
  if stat.kind != :file or stat.size == 0 { return none }
  Snapshot { bytes: io.read(options.out.path()) }
}

fn save(out: Path, file: [u8], expected: Snapshot?) {
  // Either way, it writes only this file, and only there.
  claim never uses files except [io.save, Snapshot.replace_if_unchanged]
  claim before io.save(to, bytes, _) { to == out and bytes == file }
  claim before Snapshot.replace_if_unchanged(_, to, bytes, _) { to == out and bytes == file }
  claim if succeeds {
    io.save returned _ or Snapshot.replace_if_unchanged returned _
  }

  if expected is some(seen) { seen.replace_if_unchanged(out, file) } else { io.save(out, file) }
}

// A save can fail after the new file has taken its place, as when its folder can't be synced.
fn undo_save(out: Path, file: [u8], earlier: Snapshot) {
  claim never uses files except [
    files.read,
    Snapshot.replace_if_unchanged,
    Snapshot.remove_if_unchanged,
  ]
  claim before Snapshot.replace_if_unchanged(_, to, bytes, _) {
    to == out and earlier.bytes == bytes
  }

  claim before Snapshot.remove_if_unchanged(_, path) { path == out and earlier.bytes is none }

  if not io.exists(out) { return }
  now = file_changes.snapshot(out)
  if now.bytes != file or now.bytes == earlier.bytes { return }
  bytes = earlier.bytes else return now.remove_if_unchanged(out)
  now.replace_if_unchanged(out, bytes)
}

fn run(options: Options) {
  // Success means that the file was saved, and a refusal that it wasn't touched.
  claim if succeeds { save returned _ }
  claim if fails :not_packed(_) or fails :bad_input(_) { save never called }

  text = read_captures(options)
  expected = expected_at_out(options) catch e { fail Failure.bad_input(["can't read {e}"]) }
  update = read_update(options)
  packing = pack(text, options.tolerance, options.memory, update, options.tick) catch problem {
    messages = report.explain(problem, options.memory)
    if problem is :bad_update(_) { fail Failure.bad_input(messages) }
    fail Failure.not_packed(messages)
  }

  summary = report.summary(packing, compare(packing), options.memory)
  is_out_stdout = io.is_same_file(options.out.path(), "/dev/stdout") catch e {
    fail Failure.not_written("{e}")
  }

  save(options.out.path(), packing.file, expected) catch e {
    if expected is some(earlier) and e.reason != :changed {
      undo_save(options.out.path(), packing.file, earlier) catch _ {
        fail Failure.not_written("{e}; the save couldn't be undone, so --out may be the new file")
      }
    }

    fail Failure.not_written("{e}")
  }

  // There, the report would become part of the button file.
  if is_out_stdout { return io.print_error(summary.trim_end()) }
  io.write_stdout(summary) catch e {
    fail Failure.not_written("the button file was written, but the report was lost: {e}")
  }
}

fn complain(exit_code: u8, messages: [Text]) -> u8 {
  for message in messages {
    _ = io.report(exit_code, "irpack: {system.unquoted_line(message)}")
  }

  exit_code
}

// std/cli keeps the last of a repeated option. It can only refuse that for all of them, and it
// would offer a List as repeatable in --help. It has already refused "--base" as another's value.
fn has_second_base() -> Bool {
  var count = 0
  for argument in Env.args() {
    if argument == "--" { break }
    if argument == "--base" or argument.starts_with("--base=") { count += 1 }
  }

  count > 1
}

fn main() -> u8 {
  options = cli.read<Options>("irpack") catch e { return cli.report(e) }
  if has_second_base() {
    return cli.report(cli.invalid("irpack", "--base was given twice"))
  }

  run(options) catch failure {
    return match failure {
      :not_packed(messages) => complain(1, messages)
      :bad_input(messages) => complain(2, messages)
      :not_written(message) => complain(3, [message])
    }
  }

  0
}
