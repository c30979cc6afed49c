// The command line, and all reading and writing of files.
import cli
import io
import system
import ./delays
import ./events { FrameNumber, ThreadId }
import ./explanation
import ./extraction
import ./frames
import ./milliseconds { Threshold }
import ./outline
import ./script
import ./subjects { NoSubject }
import ./summary
import ./traces { Trace }
import ./warnings

// Rebuilds tasks from a browser trace that has lost packets, and cuts out a slow frame.
type Command =
  | summary(trace: cli.File)           // show each thread's losses, and the total time of each task
  | tasks(trace: cli.File, Tasks)      // show each thread's nested tasks
  | frames(trace: cli.File)            // list the frames, slowest first
  | delays(trace: cli.File, Delays)    // list the frames by the time from request to finish
  | extract(trace: cli.File, Extract)  // write one frame and the work that led to it
  | pack(script: cli.File, Pack)       // make a trace from a text script

data Tasks {
  thread: ThreadId?,  // show only this thread
}

data Delays {
  budget: Threshold?,  // hide the delays of at most this many milliseconds
  loops: List<Text>,   // treat top-level tasks with this name as message loops
}

data Extract {
  out: cli.File,             // where to write the new trace
  frame: FrameNumber?,       // extract this frame, and not the slowest
  delays: Bool,              // go by delay, keep every stage, and show what held the frame up
  loops: List<Text>,         // treat top-level tasks with this name as message loops
  min_duration: Threshold?,  // leave out the tasks that took less than this many milliseconds
}

data Pack {
  out: cli.File,  // where to write the trace
}

Command is cli.Cli
Tasks is cli.Cli { thread as "--thread ID" }
Delays is cli.Cli { budget as "--budget MS", loops as "--loop NAME" }

Extract is cli.Cli {
  out as "-o --out FILE",
  frame as "--frame NUMBER",
  loops as "--loop NAME",
  min_duration as "--min-duration MS"
}

Pack is cli.Cli { out as "-o --out FILE" }

// The input was read, but the command can't be done with it.
data Refusal { message: Text }

data OutputIsInput {}
data OutputMayBeSource {}

// `file` is what the path led to before it was read. It may have another name by the time of a
// save.
data Input { path: Path, file: io.Stat? }

fn identify(path: Path) -> Input {
  claim if succeeds {
    result.path == path and last io.stat(path) returned file and result.file == file
  }

  Input { path, file: io.stat(path) }
}

fn Input.was(self, other: io.Stat?) -> Bool {
  @file is some(own) and other is some(file) and own.is_same_file(file)
}

// Nobody can tell where a pipe's bytes came from, so any file that has some may be their source.
fn Input.may_come_from(self, other: io.Stat?) -> Bool {
  @file?.kind != :file and other is some(file) and file.kind is :file and file.size > 0
}

// Nothing is saved before checking that it isn't the file that now has the input's name.
claim before io.save(target, _, _) {
  (every io.read(input, _) returned _ { io.is_same_file(input, target) returned false })
    and every io.read_text(source, _) returned _ { io.is_same_file(source, target) returned false }
}

// Nor is it the file that had that name when the input was identified.
claim before io.save(target, _, _) {
  last io.stat(target) returned replaced
    and every identify(_) returned input { not input.was(replaced) }
}

// Only a regular file shows where the input's bytes are kept. After any other input, no save
// replaces a file that has something in it.
claim before io.save(target, _, _) {
  last io.stat(target) returned replaced and every identify(_) returned input {
    if replaced is some(file) and file.kind is :file and file.size > 0 {
      input.file is some(own) and own.kind is :file
    }
  }
}

claim never uses files except [io.read, io.read_text, io.stat, io.is_same_file, io.save]

fn run(command: Command) {
  claim never uses files except [io.read, io.read_text, io.stat, io.is_same_file, save]

  match command {
    :summary(file) => print(summary.text(load(file.path())))
    :tasks(file, options) => show_tasks(load(file.path()), options.thread)
    :frames(file) => print(frames.text(load(file.path())))
    :delays(file, options) => show_delays(load(file.path()), options)
    :extract(file, options) => extract(file.path(), options.out.path(), options)
    :pack(source, options) => pack(source.path(), options.out.path())
  }
}

fn load(path: Path) -> Trace {
  salvaged = traces.salvage(io.read(path))
  if salvaged.packet_count == 0 { fail Refusal { message: "the file has no valid packets" } }

  // Damage to a thread's last packets leaves no other sign.
  if salvaged.damaged_bytes > 0 {
    warn("ignored {salvaged.damaged_bytes.with_noun("damaged byte", "damaged bytes")}")
  }

  salvaged.trace
}

fn print(report: Str) { io.with_stdout(add => add(report)) }

fn warn(message: Str) { io.print_error("salvage: {message}") }

fn show_tasks(trace: Trace, only_thread: ThreadId?) {
  if only_thread is some(id) and not trace.stretches.any(stretch => stretch.thread == id) {
    fail Refusal { message: "the trace has no thread {id}" }
  }

  io.with_stdout(add => outline.write(trace, only_thread, add))
}

fn show_delays(trace: Trace, options: Delays) {
  loops = Set.of(options.loops)
  found = delays.find_all(trace, loops)

  // Warnings come first, since a reader such as `head` can end the program partway through a table.
  for line in warnings.for_delays(trace, loops, found) { warn(line) }
  print(delays.text(found, options.budget))
}

fn extract(path: Path, out: Path, options: Extract) {
  claim before io.read(source, _) { identify(source) returned _ }

  // What's saved is the file that the claims on `extraction.extract` are about.
  claim before io.save(_, contents, _) {
    any extraction.extract(_, _, _, _) returned made { contents == made.file }
  }

  input = identify(path)
  refuse_before_reading(input, out)
  trace = load(path)
  loops = Set.of(options.loops)
  choice = subjects.choose(trace, loops, options.frame, options.delays)
  min_duration = options.min_duration?.nanoseconds else 0
  extracted = extraction.extract(trace, loops, choice.subject, min_duration)
  report = explanation.text(trace, choice.subject, extracted)

  // A report or a warning would be damage in the trace. These are asked first, since a save
  // replaces the file.
  is_sharing_output = is_standard_output(out)
  can_warn = is_sharing_output or not is_standard_error(out)
  save(input, out, extracted.file)

  if can_warn {
    for line in warnings.for_extract(trace, loops, choice) { warn(line) }
  }

  if is_sharing_output { io.print_error(report.trim_suffix("\n")) } else { print(report) }
}

fn is_standard_output(path: Path) -> Bool { io.is_same_file(path, "/dev/stdout") }
fn is_standard_error(path: Path) -> Bool { io.is_same_file(path, "/dev/stderr") }

fn pack(path: Path, out: Path) {
  claim before io.read_text(source, _) { identify(source) returned _ }

  input = identify(path)
  refuse_before_reading(input, out)
  file = script.pack(io.read_text(path)) catch script.ScriptError(e) {
    fail Refusal { message: "line {e.line_number}: {e.problem.message}" }
  }

  save(input, out, file)
}

// `save` would refuse too, but by then a pipe has been used up, and its damage has been reported.
// An input that's missing is left for the read to report.
fn refuse_before_reading(input: Input, out: Path) {
  if input.file is some(own) and own.kind is not :file and input.may_come_from(io.stat(out)) {
    fail OutputMayBeSource {}
  }
}

fn save(input: Input, out: Path, contents: [u8]) {
  claim before io.save(target, _, _) { io.is_same_file(input.path, target) returned false }

  if io.is_same_file(input.path, out) { fail OutputIsInput {} }
  replaced = io.stat(out)
  if input.was(replaced) { fail OutputIsInput {} }
  if input.may_come_from(replaced) { fail OutputMayBeSource {} }
  io.save(out, contents)
}

fn main() -> u8 {
  command = cli.read<Command>("salvage") catch e { return cli.report(e) }
  run(command) catch failure {
    return match failure {
      Refusal(refusal) => io.report(1, "salvage: {system.unquoted_line(refusal.message)}")
      NoSubject(:no_such_frame(number)) => io.report(1, "salvage: the trace has no frame {number}")
      NoSubject(:no_complete_frame) => io.report(1, "salvage: the trace has no complete frame")
      OutputIsInput(_) => io.report(2, "salvage: --out would overwrite the input")
      OutputMayBeSource(_) =>
        io.report(2, "salvage: --out already exists, and may be the source of the input")
      io.Error(e) => io.report(2, "salvage: {e}")
    }
  }

  0
}
