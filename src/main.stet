// Reads the command line, runs the command, and turns its failure into an exit code.
import cli
import io
import system
import ./delays
import ./events { FrameNumber, ThreadId }
import ./extract/extraction
import ./extract/subjects { NoSubject }
import ./format/script
import ./inputs { UnsafeOutput }
import ./milliseconds { Threshold }
import ./reports/delays_report
import ./reports/extract_report
import ./reports/frames_report
import ./reports/summary_report
import ./reports/tasks_report
import ./streams { print, warn }
import ./traces { Trace }
import ./warnings/warnings

// Rebuilds tasks from a browser trace that has lost packets, and cuts out a slow frame.
type Command =
  | summary(trace: cli.File)  // show each thread's losses, and the total time of each task
  | tasks(trace: cli.File, TasksOptions)  // show each thread's nested tasks
  | frames(trace: cli.File)  // list the frames, slowest first
  | delays(trace: cli.File, DelaysOptions)  // list the frames by the time from request to finish
  | extract(trace: cli.File, ExtractOptions)  // write one frame and the work that led to it
  | pack(script: cli.File, PackOptions)  // make a trace from a text script

data TasksOptions {
  thread: ThreadId?,  // show only this thread
}

data DelaysOptions {
  budget: Threshold?,  // hide the delays of at most this many milliseconds
  loops: List<Text>,   // treat top-level tasks with this name as message loops
}

data ExtractOptions {
  out: cli.File,             // where to write the new trace
  frame: FrameNumber?,       // extract this frame, and not the slowest
  delays: Bool,              // go by delay, keep every stage, and show what held the frame up
  loops: List<Text>,         // treat top-level tasks with this name as message loops
  min_duration: Threshold?,  // leave out the tasks that took less than this many milliseconds
}

data PackOptions {
  out: cli.File,  // where to write the trace
}

Command is cli.Cli
TasksOptions is cli.Cli { thread as "--thread ID" }
DelaysOptions is cli.Cli { budget as "--budget MS", loops as "--loop NAME" }

ExtractOptions is cli.Cli {
  out as "-o --out FILE",
  frame as "--frame NUMBER",
  loops as "--loop NAME",
  min_duration as "--min-duration MS"
}

PackOptions is cli.Cli { out as "-o --out FILE" }

// The input was read, but the command can't be done with it.
data Refusal { message: Text }

// Nothing is saved before checking that it isn't the file that now has the input's name.
claim before io.save(target, _, _) {
  (every io.read(input, _) returned _ { io.is_same_file(input, target) returned false })
    and every io.read_text(source, _) returned _ { io.is_same_file(source, target) returned false }
}

// Nor is it the file that had that name when the input was identified.
claim before io.save(target, _, _) {
  last io.stat(target) returned replaced
    and every inputs.identify(_) returned input { not input.was(replaced) }
}

// Only a regular file shows where the input's bytes are kept. After any other input, no save
// replaces a file that has something in it.
claim before io.save(target, _, _) {
  last io.stat(target) returned replaced and every inputs.identify(_) returned input {
    if replaced is some(file) and file.kind is :file and file.size > 0 {
      input.file is some(own) and own.kind is :file
    }
  }
}

claim never uses files except [io.read, io.read_text, io.stat, io.is_same_file, io.save]

fn run(command: Command) {
  claim never uses files except [io.read, io.read_text, io.stat, io.is_same_file, inputs.save]

  match command {
    :summary(file) => print(summary_report.text(load(file.path())))
    :tasks(file, options) => show_tasks(load(file.path()), options.thread)
    :frames(file) => print(frames_report.text(load(file.path())))
    :delays(file, options) => show_delays(load(file.path()), options)
    :extract(file, options) => extract(file.path(), options.out.path(), options)
    :pack(source, options) => pack(source.path(), options.out.path())
  }
}

fn load(path: Path) -> Trace {
  salvaged = traces.salvage(io.read(path))
  if salvaged.packet_count == 0 { fail Refusal { message: "the file has no valid packets" } }

  // Damage to a thread's last packets leaves no other sign.
  if salvaged.damaged_bytes > 0 {
    warn("ignored {salvaged.damaged_bytes.with_noun("damaged byte", "damaged bytes")}")
  }

  salvaged.trace
}

fn show_tasks(trace: Trace, only_thread: ThreadId?) {
  if only_thread is some(id) and not trace.stretches.any(stretch => stretch.thread == id) {
    fail Refusal { message: "the trace has no thread {id}" }
  }

  io.with_stdout(add => tasks_report.write(trace, only_thread, add))
}

fn show_delays(trace: Trace, options: DelaysOptions) {
  loops = Set.of(options.loops)
  found = delays.find_all(trace, loops)

  // Warnings come first, since a reader such as `head` can end the program partway through a table.
  for line in warnings.for_delays(trace, loops, found) { warn(line) }
  print(delays_report.text(found, options.budget))
}

fn extract(path: Path, out: Path, options: ExtractOptions) {
  claim before io.read(source, _) { inputs.identify(source) returned _ }

  // What's saved is the file that the claims on `extraction.extract` are about.
  claim before io.save(_, contents, _) {
    any extraction.extract(_, _, _, _) returned made { contents == made.file }
  }

  input = inputs.identify(path)
  inputs.refuse_before_reading(input, out)
  trace = load(path)
  loops = Set.of(options.loops)
  choice = subjects.choose(trace, loops, options.frame, options.delays)
  min_duration = options.min_duration?.nanoseconds else 0
  extracted = extraction.extract(trace, loops, choice.subject, min_duration)
  report = extract_report.text(trace, choice.subject, extracted)

  destination = streams.destination_of(out)
  inputs.save(input, out, extracted.file)
  if destination.allows_warnings() {
    for line in warnings.for_extract(trace, loops, choice) { warn(line) }
  }

  destination.print_report(report)
}

fn pack(path: Path, out: Path) {
  claim before io.read_text(source, _) { inputs.identify(source) returned _ }

  input = inputs.identify(path)
  inputs.refuse_before_reading(input, out)
  file = script.pack(io.read_text(path)) catch script.ScriptError(e) {
    fail Refusal { message: "line {e.line_number}: {e.problem.message}" }
  }

  inputs.save(input, out, file)
}

fn main() -> u8 {
  command = cli.read<Command>("salvage") catch e { return cli.report(e) }
  run(command) catch failure {
    return match failure {
      Refusal(refusal) => io.report(1, "salvage: {system.unquoted_line(refusal.message)}")
      NoSubject(:no_such_frame(number)) => io.report(1, "salvage: the trace has no frame {number}")
      NoSubject(:no_complete_frame) => io.report(1, "salvage: the trace has no complete frame")
      UnsafeOutput(:is_input) => io.report(2, "salvage: --out would overwrite the input")
      UnsafeOutput(:may_be_source) =>
        io.report(2, "salvage: --out already exists, and may be the source of the input")
      io.Error(e) => io.report(2, "salvage: {e}")
    }
  }

  0
}
