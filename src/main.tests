// Helpers that run the real main on a simulated machine, and the tests that span its commands. Each
// command's own tests are in the folder commands.
import server/scenarios { CommandResult, read_file_bytes, run_command, write_file }
import ./testing/examples { scroll_script }
import ./testing/scripts

// Runs a test's commands on a machine that has no files.
pub fn on_machine(scene: fn()) { scenarios.run(main, autostart: false, scene) }

// Saves a script as made.txt, and packs it as made.trace. "; " can stand for a new line.
pub fn write_trace(lines: Str) {
  write_file("made.txt", scripts.expand(lines))
  expect run_command("pack made.txt -o made.trace") == CommandResult {}
}

// Runs a test's commands on a machine that has this script as made.trace.
pub fn with_trace(lines: Str, scene: fn()) {
  on_machine(() => {
    write_trace(lines)
    scene()
  })
}

pub const delays_heading = "frame  requested (ms)  delay (ms)  stages\n"

pub fn failure(exit_code: u8, message: Str) -> CommandResult {
  CommandResult { exit_code, stderr: "salvage: {message}\n" }
}

test "damage is reported, and a file with nothing else is refused" with scenarios {
  with_trace(scroll_script, () => {
    write_file("torn.trace", concat([
      read_file_bytes("made.trace") else panic("it was written"),
      "torn",
    ]))
    expect run_command("tasks torn.trace") == CommandResult {
      stdout: run_command("tasks made.trace").stdout,
      stderr: "salvage: ignored 4 damaged bytes\n",
    }

    expect run_command("tasks made.txt") == failure(1, "the file has no valid packets")
  })
}

test "a wrong command line exits with 2" with scenarios {
  on_machine(() => {
    expect run_command("extract made.trace -o new.trace --frame -1")
      == failure(2, "--frame must be at least 0 (see --help)")
  })
}

test "no report prints a name's control characters" with scenarios {
  // Both threads and both tasks have this in their names.
  odd = each("\u{1b}", "\u{7}", "\u{9b}", "\u{202e}", "\u{200e}", "\u{200f}", "\u{61c}", "\u{2028}")
  poster = "thread 1 Wor{odd}ker; packet 1 reset; 0 begin Po{odd}st; 0 post 1; 1 end"
  drawer = "thread 2 Ma{odd}in; packet 2 reset; 1 frame 1 Dr{odd}aw; 1 receive 1; 3 end"
  with_trace("{poster}; {drawer}", () => {
    expect run_command("extract made.trace -o cut.trace").stdout.lines() == [
      "Frame 1 began on Ma\u{fffd}in (thread 2) at 1.000000 ms, and took 2.000000 ms.",
      "These links led to it:",
      "  1.000000 ms: Ma\u{fffd}in (thread 2) received link 1",
      "      posted 1.000000 ms earlier by Po\u{fffd}st on Wor\u{fffd}ker (thread 1)",
      "Wrote 6 events from 2 threads.",
    ]

    // The extract is checked too, since it has to keep the names as they were.
    for file in ["made.trace", "cut.trace"] {
      for (command, name_count) in [("summary", 4), ("tasks", 4), ("frames", 1)] {
        report = run_command("{command} {file}").stdout
        expect not report.contains(odd) and report.count("\u{fffd}") == name_count
      }
    }
  })
}

test "however long the names are, no report adds much to them on any line" (sizes: List<u16>)
    with scenarios {
  var lines = "thread 0 Main; packet 0 reset; 0 frame 0 Draw; 0 receive 1; 9 end"
  for index, size in sizes.first_items(5) {
    (id, name) = (index + 1, "@".repeat(Int(size) + 1))
    lines.add("; thread {id} {name}; packet {id} reset; 0 frame {id} {name}; 0 post {id}; 1 end")
  }

  with_trace(lines, () => {
    for command in ["summary", "tasks", "frames", "extract -o cut.trace"] {
      outcome = run_command("{command} made.trace")
      expect outcome.exit_code == 0
      for line in outcome.stdout.lines() { expect line.size - line.count("@") <= 200 }
    }
  })
}
