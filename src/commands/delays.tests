// The `delays` command. Its warnings are in warnings.tests.
import server/scenarios { CommandResult, run_command }
import ../main { delays_heading, failure, on_machine, with_trace }
import ../testing/examples { late_script }

test "delays lists the longest first, then by number, and the incomplete ones last" with scenarios {
  with_trace(late_script, () => {
    expect run_command("delays made.trace") == CommandResult {
      stdout: """
        frame  requested (ms)  delay (ms)  stages
            2       17.000000   49.000000       2
            0       70.000000   12.000000       1
            1        1.000000   12.000000       1
            3               ?  incomplete       1

        """,
    }

    expect run_command("delays made.trace --loop RunTask --loop Other").stdout.lines()[3]
      == "    2       58.000000    8.000000       2"
  })
}

test "with no frames, delays prints no rows" with scenarios {
  with_trace("thread 1 Main; packet 1 reset; 1 begin A; 2 end", () => {
    expect run_command("delays made.trace") == CommandResult { stdout: delays_heading }
    expect run_command("delays made.trace --budget 0")
      == CommandResult { stdout: "{delays_heading}Over budget: 0. Within: 0. Incomplete: 0.\n" }
  })
}

test "a budget hides the complete delays that are no longer than it" with scenarios {
  with_trace(late_script, () => {
    expect run_command("delays made.trace --budget 12") == CommandResult {
      stdout: """
        frame  requested (ms)  delay (ms)  stages
            2       17.000000   49.000000       2
            3               ?  incomplete       1
        Over budget: 1. Within: 2. Incomplete: 1.

        """,
    }

    expect run_command("delays made.trace --budget 11.999999").stdout
      == run_command("delays made.trace").stdout + "Over budget: 3. Within: 0. Incomplete: 1.\n"
  })
}

test "a budget has to be written like a script's times" with scenarios {
  on_machine(() => {
    budget = each("", "-1", "+1", "1.", ".5", "1e3", "12ms", "0.0000001", "9223372036855")
    expect run_command("delays made.trace --budget={budget}")
      == failure(2, "--budget must be a time in milliseconds, with up to six decimals (see --help)")
  })
}
