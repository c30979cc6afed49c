// The warnings of `delays` and `extract`: delays in doubt, then slower frames, then --loop names.
import server/scenarios { CommandResult, run_command, write_file }
import ../delays
import ../frames
import ../main { delays_heading, on_machine, with_trace, write_trace }
import ../testing/drawn { Recording }
import ../testing/examples { long_uptime }
import ../testing/warning_model {
  doubt_warning, loop_warnings, slower_delay_warning, slower_frame_warning,
}

// Frame 1 took 90 ms, but its second stage lost its beginning. Frame 6 lost its ending.
const lossy_frames: Str = """
  thread 1 Main; thread 2 Gpu; packet 1 reset; 0 frame 1 Draw; 1 post 1; 2 end
  88 frame 2 Draw; 89 end; 90 frame 4 Draw; 91 end; 92 frame 5 Draw; 95 end
  100 frame 6 Draw; 101 begin Layout; 601 end; packet 1 lost; 602 end
  packet 2 reset lost; 3 frame 1 Swap; 3 receive 1; packet 2 reset; 90 end
  """

test "delays names the frames that a loss puts in doubt, even if the budget hides them"
    with scenarios {
  with_trace(lossy_frames, () => {
    expect run_command("delays made.trace --budget 16") == CommandResult {
      stdout: """
        frame  requested (ms)  delay (ms)  stages
            6               ?  incomplete       1
        Over budget: 0. Within: 4. Incomplete: 1.

        """,
      stderr: "salvage: a loss may have changed the delay of frames 1-2, 4\n",
    }
  })
}

test "extract --delays says if its own frame is in doubt" with scenarios {
  with_trace(lossy_frames, () => {
    expect run_command("extract made.trace --out cut.trace --delays --frame 1") == CommandResult {
      stdout: """
        Frame 1's delay is 2.000000 ms.
        Frame 1 began on Main (thread 1) at 0.000000 ms, and took 2.000000 ms.
        No links led to it.
        Wrote 3 events from 1 thread.

        """,
      stderr: "salvage: a loss may have changed the delay of frame 1\n",
    }

    others = each("--delays --frame 5", "--delays --frame 6", "--frame 1")
    expect run_command("extract made.trace --out cut.trace {others}").stderr == ""
  })
}

test "with --loop, a frame that's inside a task with no beginning is in doubt" with scenarios {
  with_trace(long_uptime, () => {
    report = """
      frame    requested (ms)  delay (ms)  stages
          1  100000005.000000  896.000000       1
          2  100001000.000000    2.000000       1

      """
    doubt = "salvage: a loss may have changed the delay of frame 1\n"
    expect run_command("delays made.trace --loop Loop")
      == CommandResult { stdout: report, stderr: doubt }
    expect run_command("extract made.trace -o cut.trace --delays --loop Loop").stderr == doubt
    expect run_command("delays made.trace") == CommandResult { stdout: report }
  })
}

test "every complete delay that's in doubt is named, and no other" (seed: u64) with scenarios {
  recording = Recording.draw(seed)
  names: List<Text> = each([], ["C", "A", "C"])
  (loops, options) = (Set.of(names), names.map(name => "--loop {name}").join(" "))
  all = delays.find_all(recording.trace(), loops)
  unmatched = loop_warnings(recording, names)
  on_machine(() => {
    write_file("made.trace", recording.file())
    expect run_command("delays made.trace --budget 0.000002 {options}").stderr
      == unmatched + doubt_warning(recording, loops, all)
    for delay in all.first_items(3) {
      command = "extract made.trace -o cut.trace --delays --frame {delay.number} {options}"
      expect run_command(command).stderr == unmatched + doubt_warning(recording, loops, [delay])
    }
  })
}

const slower_frame_6: Str = "salvage: frame 6 is incomplete, but took at least 501.000000 ms\n"

test "extract says that it passed over a slower frame that's incomplete" with scenarios {
  with_trace(lossy_frames, () => {
    expect run_command("extract made.trace --out cut.trace") == CommandResult {
      stdout: """
        Frame 5 began on Main (thread 1) at 92.000000 ms, and took 3.000000 ms.
        No links led to it.
        Wrote 2 events from 1 thread.

        """,
      stderr: slower_frame_6,
    }

    expect run_command("extract made.trace --out cut.trace --delays").stderr == slower_frame_6
  })
}

test "the slowest incomplete frame is named just if its own events show that it's slower" (
  seed: u64,
) with scenarios {
  recording = Recording.draw(seed)
  all = delays.find_all(recording.trace(), Set())
  on_machine(() => {
    write_file("made.trace", recording.file())
    if slower_frame_warning(recording) is some(expected) {
      expect run_command("extract made.trace -o cut.trace").stderr == expected
    }

    if delays.longest(all) is some(chosen) {
      expect run_command("extract made.trace -o cut.trace --delays").stderr
        == doubt_warning(recording, Set(), [chosen]) + slower_delay_warning(recording, all, chosen)
    }
  })
}

// What `extract` warns of, when frame 1 takes 5 ms and another thread has these events.
fn warnings_beside(events: Str, options: Str = "") -> Text {
  first = "thread 1 A; packet 1 reset; 0 frame 1 F; 5 end"
  write_trace("{first}; thread 2 B; packet 2 reset; {events}")
  run_command("extract made.trace -o cut.trace {options}").stderr
}

test "extract warns of an incomplete frame only if it's longer by its events before a loss"
    with scenarios {
  on_machine(() => {
    expect warnings_beside("10 frame 2 F; 15 post 1; packet 2 lost; packet 2 reset; 99 end") == ""
    expect warnings_beside("10 frame 3 F; 10 frame 2 F; 15.000001 post 1")
      == "salvage: frame 2 is incomplete, but took at least 5.000001 ms\n"
  })
}

test "extract --delays warns of a slower stage that ended, if its frame's delay is incomplete"
    with scenarios {
  on_machine(() => {
    expect warnings_beside("10 frame 2 F; 10 receive 7; 16 end; 99 post 1", "--delays")
      == "salvage: frame 2 is incomplete, but took at least 6.000000 ms\n"
  })
}

// Frame 1 takes 1 ms and waits for nothing, but an earlier task in its loop received a link.
const quick_frame_in_loop: Str = """
  thread 1 Main; packet 1 reset; 0 begin Loop; 1 post 1; 2 begin Timer; 2 receive 1; 3 end
  900 frame 1 Draw; 901 end
  """

test "a mistyped --loop is reported, since it can change a delay" with scenarios {
  with_trace(quick_frame_in_loop, () => {
    expect run_command("delays made.trace --loop Loop")
      == CommandResult { stdout: "{delays_heading}    1      900.000000    1.000000       1\n" }
    expect run_command("delays made.trace --loop loop") == CommandResult {
      stdout: "{delays_heading}    1        1.000000  900.000000       1\n",
      stderr: "salvage: no loop is named loop\n",
    }
  })
}

test "extract reports a mistyped --loop" with scenarios {
  with_trace(long_uptime, () => {
    expect run_command("extract made.trace --out cut.trace --loop loop") == CommandResult {
      stdout: """
        Frame 2 began on Main (thread 2) at 100001000.000000 ms, and took 2.000000 ms.
        No links led to it in what was salvaged.
        Wrote 2 events from 1 thread.

        """,
      stderr: "salvage: no loop is named loop\n",
    }
  })
}

test "each --loop name that no loop has is reported once, and no other" (seed: u64) with scenarios {
  recording = Recording.draw(seed)
  frame = frames.find_all(recording.trace()).first() else return
  options = "--frame {frame.number} --loop B --loop a --loop A --loop C --loop B --loop a"
  on_machine(() => {
    write_file("made.trace", recording.file())
    expect run_command("extract made.trace -o cut.trace {options}").stderr
      == loop_warnings(recording, ["B", "a", "A", "C"])
  })
}

test "a --loop name can't control the terminal, or add a line" with scenarios {
  with_trace(quick_frame_in_loop, () => {
    odd = each("\n", "\t", "\u{1b}", "\u{9b}", "\u{202e}")
    expect run_command("delays made.trace --loop 'Lo{odd}op'").stderr
      == "salvage: no loop is named Lo\u{fffd}op\n"
  })
}
