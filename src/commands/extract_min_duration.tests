// The `extract` command with --min-duration.
import server/scenarios { CommandResult, read_file_bytes, run_command }
import ../main { delays_heading, failure, with_trace }
import ../testing/examples { noisy_script }

test "--min-duration leaves out the shorter tasks, at any depth" with scenarios {
  with_trace(noisy_script, () => {
    expect run_command("extract made.trace --out cut.trace --min-duration 1") == CommandResult {
      stdout: """
        Frame 1 began on Main (thread 2) at 12.000000 ms, and took 8.000000 ms.
        These links led to it:
          11.000000 ms: Main (thread 2) received link 1
              posted 9.000000 ms earlier by Vsync on Browser (thread 1)
        Wrote 12 events from 2 threads.

        """,
    }

    expect run_command("tasks cut.trace") == CommandResult {
      stdout: """
            start (ms)  duration (ms)  task

        Browser (thread 1)
              0.000000       3.000000  Vsync
              2.000000                   -> posts link 1

        Main (thread 2)
             11.000000       9.000000  RunTask
             11.000000                   <- receives link 1
             12.000000       8.000000    Draw (frame 1)
             13.000000       1.000000      Layout
             15.000000       3.000000      Paint

        """,
    }
  })
}

test "a wait's parts may name a task that --min-duration leaves out" with scenarios {
  with_trace(noisy_script, () => {
    (minimum, event_count) = each(("0.5", 18), ("1", 14))
    expect run_command("extract made.trace --out cut.trace --delays --min-duration {minimum}")
      == CommandResult {
        stdout: """
          Frame 1's delay is 18.000000 ms.
          Frame 1 began on Main (thread 2) at 12.000000 ms, and took 8.000000 ms.
          These links led to it:
            11.000000 ms: Main (thread 2) received link 1
                posted 9.000000 ms earlier by Vsync on Browser (thread 1)
                  5.750000 ms in Timer
                  0.500000 ms in Ping
                  0.250000 ms in Timer > GC
                  2.500000 ms idle
          Wrote {event_count} events from 2 threads.

          """,
      }
  })
}

test "--min-duration keeps the incomplete tasks, and judges those inside them" with scenarios {
  with_trace(noisy_script, () => {
    expect run_command("extract made.trace --out cut.trace --frame 2 --min-duration 1.5")
      == CommandResult {
        stdout: """
          Frame 2 began on Main (thread 2) at 30.000000 ms, and is incomplete: it has no ending.
          No links led to it in what was salvaged.
          Wrote 4 events from 1 thread.

          """,
      }

    expect run_command("tasks cut.trace") == CommandResult {
      stdout: """
            start (ms)  duration (ms)  task

        Main (thread 2)
             30.000000              ?  Draw (frame 2) [incomplete: no ending]
             32.000000       2.000000    Layout
             35.000000              ?    Paint [incomplete: no ending]

        """,
    }
  })
}

test "a minimum duration has to be written like a budget, or nothing is saved" with scenarios {
  with_trace(noisy_script, () => {
    minimum = each("1ms", "", "-1", "+1", "1.", ".5", "1e3", "0.0000001", "9223372036855")
    expect run_command("extract made.trace --out cut.trace --min-duration={minimum}") == failure(
      2,
      "--min-duration must be a time in milliseconds, with up to six decimals (see --help)",
    )
    expect read_file_bytes("cut.trace") is none
  })
}

test "a minimum duration of 0 leaves nothing out" with scenarios {
  with_trace(noisy_script, () => {
    command = "extract made.trace {each("--frame 1", "--delays")}"
    expect run_command("{command} -o cut.trace --min-duration 0")
      == run_command("{command} -o whole.trace")
    expect read_file_bytes("cut.trace") == read_file_bytes("whole.trace")
    expect run_command("tasks cut.trace").stdout.contains("Measure")
  })
}

test "--min-duration keeps the frame and the tasks that hold its links, however short they are"
    with scenarios {
  with_trace(noisy_script, () => {
    command = "extract made.trace -o cut.trace --min-duration 100"
    expect run_command("{command} {each("--frame 1", "--delays")}").stdout
      .ends_with("Wrote 8 events from 2 threads.\n")
    expect run_command("tasks cut.trace") == CommandResult {
      stdout: """
            start (ms)  duration (ms)  task

        Browser (thread 1)
              0.000000       3.000000  Vsync
              2.000000                   -> posts link 1

        Main (thread 2)
             11.000000       9.000000  RunTask
             11.000000                   <- receives link 1
             12.000000       8.000000    Draw (frame 1)

        """,
    }

    expect run_command("delays cut.trace")
      == CommandResult { stdout: "{delays_heading}    1        2.000000   18.000000       1\n" }
  })
}

test "an incomplete delay stays incomplete when its trigger is in a short task" with scenarios {
  events = "1 frame 1 F; 2 begin B; 2 receive 7; 2 end; 9 end"
  with_trace("thread 1 A; packet 1 reset; {events}", () => {
    expect run_command("extract made.trace -o cut.trace --delays --frame 1 --min-duration 1").stdout
      .ends_with("Wrote 5 events from 1 thread.\n")
    expect run_command("delays cut.trace")
      == CommandResult { stdout: "{delays_heading}    1               ?  incomplete       1\n" }
  })
}

test "--min-duration leaves a loop out if it's short, and not for having only short tasks"
    with scenarios {
  short = "2 begin Loop; 2 begin A; 2.5 end; 2.5 end"
  long = "3 begin Loop; 3 begin B; 3.5 end; 4 end"
  frame = "5 frame 1 F; 5 receive 1; 9 end"
  with_trace("thread 1 Main; packet 1 reset; 1 post 1; {short}; {long}; {frame}", () => {
    expect run_command(
      "extract made.trace -o cut.trace --delays --loop Loop --min-duration 1"
    ).exit_code == 0
    expect run_command("tasks cut.trace").stdout.lines()[3..] == [
      "      1.000000                 -> posts link 1",
      "      3.000000       1.000000  Loop",
      "      5.000000       4.000000  F (frame 1)",
      "      5.000000                   <- receives link 1",
    ]
  })
}
