// Helpers that run the real main on a simulated machine, and the tests that span its commands. Each
// command's own tests are in the folder commands.
import server/scenarios { CommandResult, read_file_bytes, run_command, write_file }
import ./testing/examples { scroll_script }
import ./testing/scripts

// Runs a test's commands on a machine that has no files.
pub fn on_machine(scene: fn()) { scenarios.run(main, autostart: false, scene) }

// Saves a script as made.txt, and packs it as made.trace. "; " can stand for a new line.
pub fn write_trace(lines: Str) {
  write_file("made.txt", scripts.expand(lines))
  expect run_command("pack made.txt -o made.trace") == CommandResult {}
}

// Runs a test's commands on a machine that has this script as made.trace.
pub fn with_trace(lines: Str, scene: fn()) {
  on_machine(() => {
    write_trace(lines)
    scene()
  })
}

pub const delays_heading = "frame  requested (ms)  delay (ms)  stages\n"

pub fn failure(exit_code: u8, message: Str) -> CommandResult {
  CommandResult { exit_code, stderr: "salvage: {message}\n" }
}

test "damage is reported, and a file with nothing else is refused" with scenarios {
  with_trace(scroll_script, () => {
    write_file("torn.trace", concat([
      read_file_bytes("made.trace") else panic("it was written"),
      "torn",
    ]))
    expect run_command("tasks torn.trace") == CommandResult {
      stdout: run_command("tasks made.trace").stdout,
      stderr: "salvage: ignored 4 damaged bytes\n",
    }

    expect run_command("tasks made.txt") == failure(1, "the file has no valid packets")
  })
}

test "a wrong command line exits with 2" with scenarios {
  on_machine(() => {
    expect run_command("extract made.trace -o new.trace --frame -1")
      == failure(2, "--frame must be at least 0 (see --help)")
  })
}

test "no report prints a name's control characters" with scenarios {
  // Both threads and both tasks have this in their names.
  odd = each("\u{1b}", "\u{7}", "\u{9b}", "\u{202e}", "\u{200e}", "\u{200f}", "\u{61c}", "\u{2028}")
  poster = "thread 1 Wor{odd}ker; packet 1 reset; 0 begin Po{odd}st; 0 post 1; 1 end"
  drawer = "thread 2 Ma{odd}in; packet 2 reset; 1 frame 1 Dr{odd}aw; 1 receive 1; 3 end"
  with_trace("{poster}; {drawer}", () => {
    expect run_command("extract made.trace -o cut.trace").stdout.lines() == [
      "Frame 1 began on Ma\u{fffd}in (thread 2) at 1.000000 ms, and took 2.000000 ms.",
      "These links led to it:",
      "  1.000000 ms: Ma\u{fffd}in (thread 2) received link 1",
      "      posted 1.000000 ms earlier by Po\u{fffd}st on Wor\u{fffd}ker (thread 1)",
      "Wrote 6 events from 2 threads.",
    ]

    // The extract is checked too, since it has to keep the names as they were.
    for file in ["made.trace", "cut.trace"] {
      for (command, name_count) in [("summary", 4), ("tasks", 4), ("frames", 1)] {
        report = run_command("{command} {file}").stdout
        expect not report.contains(odd) and report.count("\u{fffd}") == name_count
      }
    }
  })
}

test "however long the names are, no report adds much to them on any line" (sizes: List<u16>)
    with scenarios {
  var lines = "thread 0 Main; packet 0 reset; 0 frame 0 Draw; 0 receive 1; 9 end"
  for index, size in sizes.first_items(5) {
    (id, name) = (index + 1, "@".repeat(Int(size) + 1))
    lines.add("; thread {id} {name}; packet {id} reset; 0 frame {id} {name}; 0 post {id}; 1 end")
  }

  with_trace(lines, () => {
    for command in ["summary", "tasks", "frames", "extract -o cut.trace"] {
      outcome = run_command("{command} made.trace")
      expect outcome.exit_code == 0
      for line in outcome.stdout.lines() { expect line.size - line.count("@") <= 200 }
    }
  })
}

// Main loses a packet during frame 2. Link 2 is posted twice, and link 3 after it's received.
const loss_and_odd_links: Str = """
  thread 1 Browser; thread 2 Main
  packet 1 reset; 1 begin Vsync; 1 post 1; 2 post 2; 3 post 2; 4 end; 30 post 3
  packet 2 reset; 5 begin RunTask; 5 receive 1; 6 frame 1 Draw; 7 receive 2; 8 receive 3; 16 end
  17 end; 20 frame 2 Draw; packet 2 lost; 21 begin Layout; packet 2; 22 end
  packet 2 reset; 25 end; 40 frame 3 Draw; 42 end
  """

test "summary, frames, tasks and extract all report one trace with a loss and odd links"
    with scenarios {
  with_trace(loss_and_odd_links, () => {
    expect run_command("summary made.trace") == CommandResult {
      stdout: """
        thread              events  losses
        Browser (thread 1)       6       0
        Main (thread 2)         11       1  1 packet missing, 1 packet skipped for lack of context

        task            total (ms)  complete  incomplete
        Draw             12.000000         2           1
        RunTask          12.000000         1           0
        Vsync             3.000000         1           0
        (no beginning)           -         0           1

        """,
    }

    expect run_command("frames made.trace") == CommandResult {
      stdout: """
        frame  start (ms)  duration (ms)  thread
            1    6.000000      10.000000  Main (thread 2)
            3   40.000000       2.000000  Main (thread 2)
            2   20.000000     incomplete  Main (thread 2)

        """,
    }

    expect run_command("tasks made.trace --thread 2") == CommandResult {
      stdout: """
            start (ms)  duration (ms)  task

        Main (thread 2)
              5.000000      12.000000  RunTask
              5.000000                   <- receives link 1
              6.000000      10.000000    Draw (frame 1)
              7.000000                     <- receives link 2
              8.000000                     <- receives link 3
             20.000000              ?  Draw (frame 2) [incomplete: no ending]
          -- loss: 1 packet missing, 1 packet skipped for lack of context --
                     ?              ?  [incomplete: no beginning, ends at 25.000000]
             40.000000       2.000000  Draw (frame 3)

        """,
    }

    expect run_command("extract made.trace --out cut.trace") == CommandResult {
      stdout: """
        Frame 1 began on Main (thread 2) at 6.000000 ms, and took 10.000000 ms.
        These links led to it:
          5.000000 ms: Main (thread 2) received link 1
              posted 4.000000 ms earlier by Vsync on Browser (thread 1)
          7.000000 ms: Main (thread 2) received link 2
              not followed: it was posted more than once
          8.000000 ms: Main (thread 2) received link 3
              not followed: it was posted after it was received
        Wrote 10 events from 2 threads.

        """,
    }
  })
}

test "a command that's refused prints no report, and writes no file" with scenarios {
  with_trace(loss_and_odd_links, () => {
    original = read_file_bytes("made.trace")
    expect run_command("extract made.trace --out cut.trace --frame 9")
      == failure(1, "the trace has no frame 9")
    expect run_command("extract made.trace --out ./made.trace")
      == failure(2, "--out would overwrite the input")
    expect run_command("summary made.txt") == failure(1, "the file has no valid packets")
    expect read_file_bytes("made.trace") == original and read_file_bytes("cut.trace") is none
  })
}
