// The `pack` command. saving.tests has more on how it protects its input.
import server/scenarios { CommandResult, read_file, read_file_bytes, run_command, write_file }
import ../format/script
import ../main { failure, on_machine }
import ../testing/examples { scroll_script }

test "pack writes a trace" with scenarios {
  on_machine(() => {
    write_file("s.txt", scroll_script)
    expect run_command("pack s.txt --out new.trace") == CommandResult {}
    expect read_file_bytes("new.trace") == script.pack(scroll_script)
  })
}

test "pack refuses a wrong script, a missing one, and to overwrite one" with scenarios {
  on_machine(() => {
    write_file("s.txt", scroll_script)
    write_file("wrong.txt", "\npacket 1\n")
    expect run_command("pack wrong.txt -o new.trace")
      == failure(1, "line 2: this thread hasn't been declared")
    expect run_command("pack absent -o new.trace") == failure(2, `"absent": no such file or folder`)
    expect read_file_bytes("new.trace") is none
    expect run_command("pack s.txt -o ./s.txt") == failure(2, "--out would overwrite the input")
    expect read_file("s.txt") == scroll_script
  })
}
