// Makes a trace for a test from a short script, in which "; " can stand for a new line. FORMAT.md
// describes scripts.
import ../format/script
import ../traces { Trace }

pub fn expand(lines: Str) -> Text { lines.replace("; ", "\n") }

pub fn trace_of(lines: Str) -> Trace { traces.salvage(script.pack(expand(lines))).trace }

// The script starts in the first packet of thread 1, which is named Main.
pub fn main_thread_trace(events: Str) -> Trace {
  trace_of("thread 1 Main; packet 1 reset; {events}")
}
