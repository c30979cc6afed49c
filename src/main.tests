// These tests run the real main on a simulated machine.
import server/scenarios {
  CommandResult, check_all_or_nothing, read_file, read_file_bytes, run_command, write_file,
}

const scroll_script: Str = embed "../examples/scroll.txt"

// Runs a test's commands on a machine that has the example as scroll.txt and scroll.trace.
fn with_example(scene: fn()) {
  scenarios.run(main, autostart: false, files: [("scroll.txt", scroll_script)], () => {
    write_file("scroll.trace", script.pack(scroll_script) catch _ { panic("the example is valid") })
    scene()
  })
}

fn failure(exit_code: u8, message: Str) -> CommandResult {
  CommandResult { exit_code, stderr: "salvage: {message}\n" }
}

test "pack writes a trace" with scenarios {
  with_example(() => {
    expect run_command("pack scroll.txt --out new.trace") == CommandResult {}
    expect read_file_bytes("new.trace") == read_file_bytes("scroll.trace")
  })
}

test "pack refuses a wrong script, a missing one, and to overwrite one" with scenarios {
  with_example(() => {
    write_file("wrong.txt", "\npacket 1\n")
    expect run_command("pack wrong.txt -o new.trace")
      == failure(1, "line 2: this thread hasn't been declared")
    expect run_command("pack absent -o new.trace") == failure(2, `"absent": no such file or folder`)
    expect read_file_bytes("new.trace") is none
    expect run_command("pack scroll.txt -o ./scroll.txt")
      == failure(2, "--out would overwrite the input")
    expect read_file("scroll.txt") == scroll_script
  })
}
