// How `extract` and `pack` save, and keep their input from being overwritten.
import file_details
import io
import sim
import server/scenarios { check_all_or_nothing, read_file_bytes, run_command, write_file }
import ../format/script
import ../main { failure, on_machine, with_trace }
import ../testing/examples { scroll_script }

test "whatever fails, an extract is written whole or not at all" with scenarios {
  with_trace(scroll_script, () => check_all_or_nothing("extract made.trace --out slow.trace"))
}

test "an input that's missing is reported as that, even if --out exists" with scenarios {
  on_machine(() => {
    write_file("old.trace", "an earlier recording")
    expect run_command("{each("extract", "pack")} absent -o old.trace")
      == failure(2, `"absent": no such file or folder`)
  })
}

// How another program can leave the file that was read at new.trace, and no longer at `input`.
type Move = renamed | rotated | link_removed | link_repointed

fn Move.prepare(self, contents: [u8]) {
  for name in ["input", "new.trace"] { io.remove("./{name}") }
  if self is :renamed | :rotated { return io.save("input", contents) }
  io.save("new.trace", contents)
  file_details.make_symlink("new.trace", "input")
}

fn Move.make(self) {
  if self is :renamed | :rotated { io.rename("input", "new.trace") } else { io.remove("input") }
  if self is :rotated { io.save("input", "the next recording") }
  if self is :link_repointed { file_details.make_symlink("./next", "input") }
}

// Makes the move before each of the command's file operations in turn, until just after the read.
fn check_input_survives(command: Str, contents: [u8], move: Move) {
  write_file("next", "the next recording")
  for operation in 1..=10 {
    move.prepare(contents) catch _ { panic("the disk works") }
    (outcome, _) = sim.pause_at_file_operation(
      operation,
      1m,
      () => run_command("{command} input -o new.trace"),
      _ => move.make() catch _ { panic("the disk works") },
    )

    expect read_file_bytes("new.trace") == contents
    if outcome == failure(2, "--out would overwrite the input") { return }

    // The move came before the read, so the command says what it now would at any time.
    expect outcome == run_command("{command} input -o new.trace") and outcome.exit_code != 0
  }

  panic("the input was never read")
}

test "a trace that's moved to --out's name during an extract isn't overwritten" with scenarios {
  on_machine(() => check_input_survives("extract", script.pack(scroll_script), each(Move.all)))
}

test "a script that's moved to --out's name while it's packed isn't overwritten" with scenarios {
  on_machine(() => check_input_survives("pack", scroll_script, each(Move.all)))
}

const may_be_source: Str = "--out already exists, and may be the source of the input"

// A simulated machine has no /dev/stdin, so a device stands in for the pipe.
test "a file that's filled while its bytes are piped in, as by tee, isn't overwritten"
    with scenarios {
  with_trace(scroll_script, () => {
    (command, source) = each(("extract", "made.trace"), ("pack", "made.txt"))
    contents = read_file_bytes(source) else panic("it was written")
    write_file("/dev/feed", contents)
    write_file("recording", "")

    (outcome, _) = sim.pause_at_file_operation(
      each(1..=6),  // The read is the third of these, and the save comes after them all.
      1m,
      () => run_command("{command} /dev/feed -o recording"),
      _ => write_file("recording", contents),
    )

    expect read_file_bytes("recording") == contents
    expect outcome == failure(2, may_be_source)
  })
}
