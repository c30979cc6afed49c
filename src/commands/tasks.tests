// The `tasks` command.
import server/scenarios { CommandResult, run_command, write_file }
import ../main { failure, on_machine, with_trace }
import ../milliseconds
import ../testing/drawn { Recording }
import ../testing/examples { long_uptime, scroll_script }

test "tasks shows a thread's tree, with the tasks that a loss left incomplete" with scenarios {
  with_trace(scroll_script, () => {
    expect run_command("tasks made.trace --thread 2") == CommandResult {
      stdout: """
            start (ms)  duration (ms)  task

        Renderer (thread 2)
              0.500000       4.000000  RunTask
              0.500000                   <- receives link 1
              0.600000       3.800000    DrawFrame (frame 1)
              0.700000       3.500000      Paint
              4.300000                     -> posts link 10
             17.000000              ?  RunTask [incomplete: no ending]
             17.000000                   <- receives link 2
             17.100000              ?    DrawFrame (frame 2) [incomplete: no ending]
          -- loss: 1 packet missing, 1 packet skipped for lack of context --
                     ?              ?  [incomplete: no beginning, ends at 23.200000]
                     ?              ?    [incomplete: no beginning, ends at 23.100000]
                     ?              ?      [incomplete: no beginning, ends at 23.000000]
             22.000000       0.500000        Commit
             34.000000      41.400000  RunTask
             34.000000                   <- receives link 3
             34.100000      41.200000    DrawFrame (frame 3)
             34.200000                     <- receives link 12
             34.300000                     <- receives link 20
             34.400000      31.600125      Layout
             66.100000       8.900000      Paint
             84.000000       3.200000  RunTask
             84.000000                   <- receives link 4
             84.100000       3.000000    DrawFrame (frame 4)
             84.200000       2.800000      Paint

        """,
    }

    expect run_command("tasks made.trace").stdout.count("(thread ") == 4
    expect run_command("tasks made.trace --thread 9") == failure(1, "the trace has no thread 9")
  })
}

test "a very deep task shows its depth as a number" with scenarios {
  with_trace("thread 1 Main; packet 1 reset; " + "1 begin Call; ".repeat(50), () => {
    expect run_command("tasks made.trace").stdout
      .ends_with("?  {" ".repeat(80)}(depth 49) Call [incomplete: no ending]\n")
  })
}

test "tasks widens its time columns, so that large times don't look like nesting" with scenarios {
  with_trace(long_uptime, () => {
    expect run_command("tasks made.trace") == CommandResult {
      stdout: """
              start (ms)    duration (ms)  task

        Browser (thread 1)
                0.000000 100000006.000000  Loop
        100000005.000000                     -> posts link 1

        Main (thread 2)
          -- loss: 1 packet missing --
                       ?                ?  [incomplete: no beginning, ends at 100000999.000000]
        100000002.000000         1.000000    Ping
        100000006.000000         1.000000    Timer
        100000006.000000                       <- receives link 1
        100000900.000000         1.000000    Draw (frame 1)
        100001000.000000         2.000000  Draw (frame 2)

        """,
    }
  })
}

const time_characters = ascii_set(" ?.0123456789")

// How far each row of a tree is indented from the heading "task".
fn indents(report: Str) -> List<Int> {
  lines = report.lines()
  rows = lines[1..].filter(line => {
    not (line.is_empty() or line.contains("(thread ") or line.contains("-- loss"))
  })

  rows.map(row => row.skip(0, time_characters) - (lines[0].size - "task".size))
}

test "tasks draws the same tree at any times, under columns as wide as the latest" (seed: u64)
    with scenarios {
  recording = Recording.draw(seed)
  slowed = recording.slowed(10.pow(10 + Int(seed % 8)))
  width = max(milliseconds.text(slowed.times().max() else 0).size, 14)
  heading = "{"start (ms)".pad_start(width)} {"duration (ms)".pad_start(width)}  task\n"
  on_machine(() => {
    write_file("made.trace", recording.file())
    write_file("slowed.trace", slowed.file())
    for options in ["", "--thread 1"] {
      report = run_command("tasks slowed.trace {options}").stdout
      expect indents(report) == indents(run_command("tasks made.trace {options}").stdout)
      expect report.starts_with(heading)
    }
  })
}
