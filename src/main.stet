// The command line, and all reading and writing of files.
import cli
import io
import system
import ./script

// Rebuilds tasks from a browser trace that has lost packets, and cuts out a slow frame.
type Command =
  | pack(script: cli.File, Pack)  // make a trace from a text script

data Pack {
  out: cli.File,  // where to write the trace
}

Command is cli.Cli
Pack is cli.Cli { out as "-o --out FILE" }

// The input was read, but the command can't be done with it.
data Refusal { message: Text }

data OutputIsInput {}

fn run(command: Command) {
  match command {
    :pack(source, options) => pack(source.path(), options.out.path())
  }
}

fn pack(source: Path, out: Path) {
  file = script.pack(io.read_text(source)) catch script.ScriptError(e) {
    fail Refusal { message: "line {e.line_number}: {e.problem.message}" }
  }

  save(source, out, file)
}

fn save(input: Path, out: Path, contents: [u8]) {
  if io.is_same_file(input, out) { fail OutputIsInput {} }
  io.save(out, contents)
}

fn main() -> u8 {
  command = cli.read<Command>("salvage") catch e { return cli.report(e) }
  run(command) catch failure {
    return match failure {
      Refusal(refusal) => io.report(1, "salvage: {system.unquoted_line(refusal.message)}")
      OutputIsInput(_) => io.report(2, "salvage: --out would overwrite the input")
      io.Error(e) => io.report(2, "salvage: {e}")
    }
  }

  0
}
