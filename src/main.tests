// These tests run the real main on a simulated machine.
import server/scenarios {
  CommandResult, check_all_or_nothing, read_file, read_file_bytes, run_command, write_file,
}

const scroll_script: Str = embed "../examples/scroll.txt"

// Runs a test's commands on a machine that has the example as scroll.txt and scroll.trace.
fn with_example(scene: fn()) {
  scenarios.run(main, autostart: false, files: [("scroll.txt", scroll_script)], () => {
    write_file("scroll.trace", script.pack(scroll_script) catch _ { panic("the example is valid") })
    scene()
  })
}

fn failure(exit_code: u8, message: Str) -> CommandResult {
  CommandResult { exit_code, stderr: "salvage: {message}\n" }
}

test "pack writes a trace" with scenarios {
  with_example(() => {
    expect run_command("pack scroll.txt --out new.trace") == CommandResult {}
    expect read_file_bytes("new.trace") == read_file_bytes("scroll.trace")
  })
}

test "pack refuses a wrong script, a missing one, and to overwrite one" with scenarios {
  with_example(() => {
    write_file("wrong.txt", "\npacket 1\n")
    expect run_command("pack wrong.txt -o new.trace")
      == failure(1, "line 2: this thread hasn't been declared")
    expect run_command("pack absent -o new.trace") == failure(2, `"absent": no such file or folder`)
    expect read_file_bytes("new.trace") is none
    expect run_command("pack scroll.txt -o ./scroll.txt")
      == failure(2, "--out would overwrite the input")
    expect read_file("scroll.txt") == scroll_script
  })
}

test "tasks shows a thread's tree, with the tasks that a loss left incomplete" with scenarios {
  with_example(() => {
    expect run_command("tasks scroll.trace --thread 2") == CommandResult {
      stdout: """
            start (ms)  duration (ms)  task

        Renderer (thread 2)
              0.500000       4.000000  RunTask
              0.500000                   <- receives link 1
              0.600000       3.800000    DrawFrame (frame 1)
              0.700000       3.500000      Paint
              4.300000                     -> posts link 10
             17.000000              ?  RunTask [incomplete: no ending]
             17.000000                   <- receives link 2
             17.100000              ?    DrawFrame (frame 2) [incomplete: no ending]
          -- loss: 1 packet missing, 1 packet skipped for lack of context --
                     ?              ?  [incomplete: no beginning, ends at 23.200000]
                     ?              ?    [incomplete: no beginning, ends at 23.100000]
                     ?              ?      [incomplete: no beginning, ends at 23.000000]
             22.000000       0.500000        Commit
             34.000000      41.400000  RunTask
             34.000000                   <- receives link 3
             34.100000      41.200000    DrawFrame (frame 3)
             34.200000                     <- receives link 12
             34.300000                     <- receives link 20
             34.400000      31.600125      Layout
             66.100000       8.900000      Paint
             84.000000       3.200000  RunTask
             84.000000                   <- receives link 4
             84.100000       3.000000    DrawFrame (frame 4)
             84.200000       2.800000      Paint

        """,
    }

    expect run_command("tasks scroll.trace").stdout.count("(thread ") == 4
    expect run_command("tasks scroll.trace --thread 9") == failure(1, "the trace has no thread 9")
  })
}

test "a very deep task shows its depth as a number" with scenarios {
  with_example(() => {
    write_file("deep.txt", "thread 1 Main\npacket 1 reset\n" + "1 begin Call\n".repeat(50))
    expect run_command("pack deep.txt -o deep.trace") == CommandResult {}
    expect run_command("tasks deep.trace").stdout
      .ends_with("?  {" ".repeat(80)}(depth 49) Call [incomplete: no ending]\n")
  })
}

test "damage is reported, and a file with nothing else is refused" with scenarios {
  with_example(() => {
    write_file("torn.trace", concat([
      read_file_bytes("scroll.trace") else panic("it was written"),
      "torn",
    ]))
    expect run_command("tasks torn.trace") == CommandResult {
      stdout: run_command("tasks scroll.trace").stdout,
      stderr: "salvage: ignored 4 damaged bytes\n",
    }

    expect run_command("tasks scroll.txt") == failure(1, "the file has no valid packets")
  })
}

test "summary leaves incomplete tasks out of its totals" with scenarios {
  with_example(() => {
    expect run_command("summary scroll.trace") == CommandResult {
      stdout: """
        thread               events  losses
        Browser (thread 1)       12       0
        Renderer (thread 2)      34       1  1 packet missing, 1 packet skipped for lack of context
        Network (thread 3)        6       0
        Decoder (thread 4)        6       0

        task            total (ms)  complete  incomplete
        RunTask          48.600000         3           1
        DrawFrame        48.000000         3           1
        Layout           31.600125         1           0
        FetchImage       19.100000         1           0
        Paint            15.200000         3           0
        DecodeImage      11.850000         1           0
        Inflate          10.500000         1           0
        WriteCache        3.500000         1           0
        Vsync             0.800000         4           0
        Commit            0.500000         1           0
        (no beginning)           -         0           3

        """,
    }
  })
}

test "frames lists the slowest first, and the incomplete ones last" with scenarios {
  with_example(() => {
    expect run_command("frames scroll.trace") == CommandResult {
      stdout: """
        frame  start (ms)  duration (ms)  thread
            3   34.100000      41.200000  Renderer (thread 2)
            1    0.600000       3.800000  Renderer (thread 2)
            4   84.100000       3.000000  Renderer (thread 2)
            2   17.100000     incomplete  Renderer (thread 2)

        """,
    }
  })
}
