// The `summary` command.
import server/scenarios { CommandResult, run_command }
import ../main { with_trace }
import ../testing/examples { loops_script, scroll_script }

test "summary leaves incomplete tasks out of its totals" with scenarios {
  with_trace(scroll_script, () => {
    expect run_command("summary made.trace") == CommandResult {
      stdout: """
        thread               events  losses
        Browser (thread 1)       12       0
        Renderer (thread 2)      34       1  1 packet missing, 1 packet skipped for lack of context
        Network (thread 3)        6       0
        Decoder (thread 4)        6       0

        task            total (ms)  complete  incomplete
        RunTask          48.600000         3           1
        DrawFrame        48.000000         3           1
        Layout           31.600125         1           0
        FetchImage       19.100000         1           0
        Paint            15.200000         3           0
        DecodeImage      11.850000         1           0
        Inflate          10.500000         1           0
        WriteCache        3.500000         1           0
        Vsync             0.800000         4           0
        Commit            0.500000         1           0
        (no beginning)           -         0           3

        """,
    }
  })
}

test "summary invents no name for a thread, and no total for tasks that never ended"
    with scenarios {
  with_trace("thread 1 A; thread 2 B; packet 1; 1 end; packet 2 reset; 1 begin Open", () => {
    expect run_command("summary made.trace").stdout.lines() == [
      "thread        events  losses",
      "thread 1           0       1  1 packet skipped for lack of context",
      "B (thread 2)       1       0",
      "",
      "task  total (ms)  complete  incomplete",
      "Open           -         0           1",
    ]
  })
}

test "summary counts nested time once, in tasks of any thread" with scenarios {
  with_trace(loops_script, () => {
    expect run_command("summary made.trace") == CommandResult {
      stdout: """
        thread             events  losses
        Main (thread 1)        14       0
        Raster (thread 2)      10       0

        task         total (ms)  complete  incomplete
        MessageLoop   40.000000         1           0
        Draw          14.000000         2           0
        RunTask       14.000000         1           0
        Layout        13.000000         3           1
        Decode         6.000000         1           0
        Tile           3.000000         1           0
        WorkerLoop            -         0           1

        """,
    }
  })
}
