// The `frames` command.
import server/scenarios { CommandResult, run_command }
import ../main { with_trace }
import ../testing/examples { scroll_script }

test "frames lists the slowest first, and the incomplete ones last" with scenarios {
  with_trace(scroll_script, () => {
    expect run_command("frames made.trace") == CommandResult {
      stdout: """
        frame  start (ms)  duration (ms)  thread
            3   34.100000      41.200000  Renderer (thread 2)
            1    0.600000       3.800000  Renderer (thread 2)
            4   84.100000       3.000000  Renderer (thread 2)
            2   17.100000     incomplete  Renderer (thread 2)

        """,
    }
  })
}
