// Decides what goes to standard output and what goes to standard error.
import io

pub fn print(report: Str) { io.with_stdout(add => add(report)) }

pub fn warn(message: Str) { io.print_error("salvage: {message}") }

// Where a trace is saved. A report or a warning on the same stream would be damage in it.
pub type Destination = standard_output | standard_error | elsewhere

// This has to be asked before the save, which replaces the file.
pub fn destination_of(out: Path) -> Destination {
  if io.is_same_file(out, "/dev/stdout") { return :standard_output }
  if io.is_same_file(out, "/dev/stderr") { :standard_error } else { :elsewhere }
}

pub fn Destination.allows_warnings(self) -> Bool { self is not :standard_error }

pub fn Destination.print_report(self, report: Str) {
  if self is :standard_output { io.print_error(report.trim_suffix("\n")) } else { print(report) }
}
