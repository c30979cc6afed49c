// The `extract` command with --delays.
import server/scenarios { CommandResult, read_file_bytes, run_command }
import ../main { delays_heading, failure, on_machine, with_trace, write_trace }
import ../testing/examples { late_script, late_with_loss_script }

test "extract --delays explains the longest delay, and keeps the tasks that held it up"
    with scenarios {
  with_trace(late_script, () => {
    expect run_command("extract made.trace --out cut.trace --delays") == CommandResult {
      stdout: """
        Frame 2's delay is 49.000000 ms.
        Frame 2 began on Main (thread 2) at 58.000000 ms, and took 3.000000 ms.
        Frame 2 began on Compositor (thread 3) at 63.000000 ms, and took 3.000000 ms.
        These links led to it:
          57.000000 ms: Main (thread 2) received link 2
              posted 40.000000 ms earlier by Vsync on Browser (thread 1)
                35.000000 ms in RunTask > Timer
                2.000000 ms in RunTask
                3.000000 ms idle
          64.000000 ms: Compositor (thread 3) received link 4
              posted 4.000000 ms earlier by Draw on Main (thread 2)
                2.000000 ms in Upload
                1.000000 ms in Swap
                1.000000 ms idle
        Wrote 25 events from 3 threads.

        """,
    }

    expect run_command("tasks cut.trace").stdout.contains("GC")
    expect run_command("delays cut.trace")
      == CommandResult { stdout: "{delays_heading}    2       17.000000   49.000000       2\n" }
  })
}

test "extract --delays refuses an unknown frame, and takes an incomplete one only by number"
    with scenarios {
  with_trace("thread 1 Main; packet 1 reset; 1 frame 1 Draw; 1 receive 7; 2 end", () => {
    expect run_command("extract made.trace -o cut.trace --delays")
      == failure(1, "the trace has no complete frame")
    expect run_command("extract made.trace -o cut.trace --delays --frame 2")
      == failure(1, "the trace has no frame 2")
    expect read_file_bytes("cut.trace") is none
    expect run_command("extract made.trace -o cut.trace --delays --frame 1").stdout
      .starts_with("Frame 1's delay is incomplete.\n")
  })
}

test "stages are reported by start, then by thread, then in the trace's order" with scenarios {
  (loss, doubt) = each(("", ""), ("packet 2 lost; packet 2 reset; ", " in what was salvaged"))
  second = "thread 2 B; packet 2 reset; 1 frame 1 F; 2 end; {loss}3 frame 1 F; 9 end"
  with_trace("{second}; thread 1 A; packet 1 reset; 3 frame 1 F; 3 frame 1 F; 4 end; 5 end", () => {
    expect run_command("extract made.trace -o cut.trace --delays").stdout.lines() == [
      "Frame 1's delay is 8.000000 ms.",
      "Frame 1 began on B (thread 2) at 1.000000 ms, and took 1.000000 ms.",
      "Frame 1 began on A (thread 1) at 3.000000 ms, and took 2.000000 ms.",
      "Frame 1 began on A (thread 1) at 3.000000 ms, and took 1.000000 ms.",
      "Frame 1 began on B (thread 2) at 3.000000 ms, and took 6.000000 ms.",
      "No links led to it{doubt}.",
      "Wrote 8 events from 2 threads.",
    ]
  })
}

// The parts of the wait for a link that's posted at 1 ms, and received by a frame at 20 ms.
fn wait_behind(work: Str) -> List<Text> {
  poster = "thread 1 A; packet 1 reset; 1 post 1"
  write_trace("{poster}; thread 2 B; packet 2 reset; {work}; 20 frame 1 F; 20 receive 1; 21 end")
  run_command("extract made.trace -o cut.trace --delays").stdout
    .lines()
    .filter_map(line => line.strip_prefix("        ").map(part => "{part}"))
}

test "a wait's parts with the same names share a line, and ties go by their first moment"
    with scenarios {
  on_machine(() => {
    instant = "2 begin A; 2 end"
    nested = "8 begin Z; 9 begin Y; 10 begin X; 11 end; 12 end; 12 end"
    expect wait_behind("{instant}; 3 begin Z; 4 end; 4 begin A; 6 end; {nested}")
      == ["3.000000 ms in Z > Y", "2.000000 ms in Z", "2.000000 ms in A", "12.000000 ms idle"]
  })
}

test "a task with no beginning makes all of a wait before its ending unknown" with scenarios {
  on_machine(() => {
    expect wait_behind("3 begin A; 4 end; 6 end") == ["14.000000 ms idle", "5.000000 ms unknown"]
  })
}

test "the names in a wait's parts can't control the terminal" with scenarios {
  on_machine(() => {
    expect wait_behind("0 begin A\u{1b}; 0 begin B\u{202e}; 20 end; 20 end")
      == ["19.000000 ms in A\u{fffd} > B\u{fffd}"]
  })
}

test "a wait is unknown where a loss hid it, but not in a loop that has no ending" with scenarios {
  with_trace(late_with_loss_script, () => {
    expect run_command("extract made.trace --out cut.trace --delays --loop Loop") == CommandResult {
      stdout: """
        Frame 5's delay is 25.000000 ms.
        Frame 5 began on Main (thread 2) at 31.000000 ms, and took 4.000000 ms.
        These links led to it:
          15.000000 ms: Raster (thread 3) received link 1
              posted 5.000000 ms earlier on Browser (thread 1)
                4.000000 ms in Tile
                1.000000 ms idle
          30.000000 ms: Main (thread 2) received link 1
              posted 20.000000 ms earlier on Browser (thread 1)
                2.000000 ms in Style
                2.000000 ms in Layout
                2.000000 ms idle
                14.000000 ms unknown
          31.000000 ms: Main (thread 2) received link 2
              posted 0.000000 ms earlier by Decode on Raster (thread 3)
        Wrote 18 events from 3 threads.

        """,
      stderr: "salvage: a loss may have changed the delay of frame 5\n",
    }

    expect run_command("extract made.trace --out cut.trace --delays --frame 4") == CommandResult {
      stdout: """
        Frame 4's delay is incomplete.
        Frame 4 began on Main (thread 2) at 41.000000 ms, and took 8.000000 ms.
        These links led to it:
          40.000000 ms: Main (thread 2) received link 7
              not followed: its post isn't in the trace
        Wrote 5 events from 1 thread.

        """,
    }
  })
}
