// The `extract` command, alone and with --frame and --loop.
import server/scenarios { CommandResult, read_file_bytes, run_command }
import ../main { failure, with_trace }
import ../testing/examples { loops_script, scroll_script }

test "extract explains the slowest frame, and writes a trace that stands alone" with scenarios {
  with_trace(scroll_script, () => {
    explained = CommandResult {
      stdout: """
        Frame 3 began on Renderer (thread 2) at 34.100000 ms, and took 41.200000 ms.
        These links led to it:
          5.000000 ms: Network (thread 3) received link 10
              posted 0.700000 ms earlier by DrawFrame on Renderer (thread 2)
          20.250000 ms: Decoder (thread 4) received link 11
              posted 0.250000 ms earlier by FetchImage on Network (thread 3)
          34.000000 ms: Renderer (thread 2) received link 3
              posted 0.600000 ms earlier by Vsync on Browser (thread 1)
          34.200000 ms: Renderer (thread 2) received link 12
              posted 2.200000 ms earlier by DecodeImage on Decoder (thread 4)
          34.300000 ms: Renderer (thread 2) received link 20
              not followed: its post isn't in the trace
        Links weren't followed back past frame 1.
        Wrote 32 events from 4 threads.

        """,
    }

    expect run_command("extract made.trace --out slow.trace") == explained
    expect run_command("tasks slow.trace --thread 3") == CommandResult {
      stdout: """
            start (ms)  duration (ms)  task

        Network (thread 3)
              5.000000      19.100000  FetchImage
              5.000000                   <- receives link 10
             20.000000                   -> posts link 11

        """,
    }

    expect run_command("extract slow.trace --out again.trace") == explained
    expect read_file_bytes("again.trace") == read_file_bytes("slow.trace")
  })
}

test "an incomplete frame can be extracted, and stays incomplete" with scenarios {
  with_trace(scroll_script, () => {
    expect run_command("extract made.trace -o two.trace --frame 2").stdout.starts_with(
      "Frame 2 began on Renderer (thread 2) at 17.100000 ms, and is incomplete: it has no ending.\n"
    )
    expect run_command("extract two.trace -o none.trace")
      == failure(1, "the trace has no complete frame")
  })
}

test "extract says why it didn't follow a link" with scenarios {
  events = "0 post 1; 0 post 1; 0 post 3; 1 frame 1 F; 1 receive 1; 1 receive 2; 1 receive 3; 2 end; 3 post 2; 4 frame 2 F; 4 end"
  with_trace("thread 1 Main; packet 1 reset; {events}", () => {
    expect run_command("extract made.trace -o cut.trace").stdout.lines()[2..8] == [
      "  1.000000 ms: Main (thread 1) received link 1",
      "      not followed: it was posted more than once",
      "  1.000000 ms: Main (thread 1) received link 2",
      "      not followed: it was posted after it was received",
      "  1.000000 ms: Main (thread 1) received link 3",
      "      posted 1.000000 ms earlier on Main (thread 1)",
    ]

    expect run_command("extract made.trace -o cut.trace --frame 2").stdout.lines()[1]
      == "No links led to it."
  })
}

test "extract says when a loss took the start of the frame's work" with scenarios {
  poster = "thread 1 Browser; packet 1 reset; 0 begin Input; 1 post 3; 2 end"
  lost = "thread 2 Renderer; packet 2 reset lost; 30 begin RunTask; 30 receive 3"
  with_trace("{poster}; {lost}; packet 2 reset; 31 frame 3 Draw; 70 end; 71 end", () => {
    expect run_command("extract made.trace -o cut.trace").stdout.lines() == [
      "Frame 3 began on Renderer (thread 2) at 31.000000 ms, and took 39.000000 ms.",
      "No links led to it in what was salvaged.",
      "The work on Renderer (thread 2) before 31.000000 ms is incomplete: a task has no beginning.",
      "Wrote 3 events from 1 thread.",
    ]
  })
}

test "extract refuses an unknown frame, and to overwrite its input" with scenarios {
  with_trace(scroll_script, () => {
    original = read_file_bytes("made.trace")
    expect run_command("extract made.trace -o new.trace --frame 5")
      == failure(1, "the trace has no frame 5")
    expect run_command("extract made.trace -o ./made.trace")
      == failure(2, "--out would overwrite the input")
    expect read_file_bytes("made.trace") == original and read_file_bytes("new.trace") is none
  })
}

test "extract keeps the ends of each loop, and only the work in it that led to the frame"
    with scenarios {
  with_trace(loops_script, () => {
    expect run_command("extract made.trace --out cut.trace --loop MessageLoop --loop WorkerLoop")
      == CommandResult {
        stdout: """
          Frame 2 began on Main (thread 1) at 18.000000 ms, and took 12.000000 ms.
          These links led to it:
            17.000000 ms: Main (thread 1) received link 2
                posted 2.000000 ms earlier by Decode on Raster (thread 2)
          Wrote 15 events from 2 threads.

          """,
      }

    expect run_command("tasks cut.trace") == CommandResult {
      stdout: """
            start (ms)  duration (ms)  task

        Main (thread 1)
              0.000000      40.000000  MessageLoop
             17.000000      14.000000    RunTask
             17.000000                     <- receives link 2
             18.000000      12.000000      Draw (frame 2)
             19.000000      10.000000        Layout
             20.000000       4.000000          Layout

        Raster (thread 2)
              0.000000              ?  WorkerLoop [incomplete: no ending]
             10.000000       6.000000    Decode
             15.000000                     -> posts link 2

        """,
    }
  })
}

test "a long task that isn't named as a loop is kept from its start" with scenarios {
  with_trace(loops_script, () => {
    expect run_command("extract made.trace --out cut.trace --loop MessageLoop --loop Nothing")
      == CommandResult {
        stdout: """
          Frame 2 began on Main (thread 1) at 18.000000 ms, and took 12.000000 ms.
          These links led to it:
            4.000000 ms: Raster (thread 2) received link 1
                posted 2.000000 ms earlier by Draw on Main (thread 1)
            17.000000 ms: Main (thread 1) received link 2
                posted 2.000000 ms earlier by Decode on Raster (thread 2)
          Links weren't followed back past frame 1.
          Wrote 21 events from 2 threads.

          """,
        stderr: "salvage: no loop is named Nothing\n",
      }
  })
}

test "a --loop name that only an inner task has brings a warning, and changes no extract"
    with scenarios {
  with_trace(loops_script, () => {
    expect run_command("extract made.trace --out cut.trace --loop RunTask") == CommandResult {
      stdout: """
        Frame 2 began on Main (thread 1) at 18.000000 ms, and took 12.000000 ms.
        These links led to it:
          4.000000 ms: Raster (thread 2) received link 1
              posted 2.000000 ms earlier by Draw on Main (thread 1)
          17.000000 ms: Main (thread 1) received link 2
              posted 2.000000 ms earlier by Decode on Raster (thread 2)
        Wrote 21 events from 2 threads.

        """,
      stderr: "salvage: no loop is named RunTask\n",
    }

    expect run_command("extract made.trace --out plain.trace").exit_code == 0
    expect read_file_bytes("cut.trace") == read_file_bytes("plain.trace")
  })
}

test "a post directly inside a loop is by the loop, whose ends are kept" with scenarios {
  poster =
    "thread 1 Worker; packet 1 reset; 0 begin Run Loop; 1 receive 9; 2 post 1; 3 post 2; 8 end"
  with_trace("{poster}; thread 2 Main; packet 2 reset; 4 frame 1 Draw; 4 receive 1; 6 end", () => {
    expect run_command("extract made.trace -o cut.trace --loop 'Run Loop'").stdout.lines()[1..] == [
      "These links led to it:",
      "  4.000000 ms: Main (thread 2) received link 1",
      "      posted 2.000000 ms earlier by Run Loop on Worker (thread 1)",
      "Wrote 6 events from 2 threads.",
    ]
  })
}
