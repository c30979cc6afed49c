import random
import ../frames
import ../nesting
import ../testing/drawn { Loops, whole_trace, with_losses }
import ../traces

// The report, up to its count of the events that were written.
fn explain(trace: Trace, loops: Set<Text>, number: Int) -> Text {
  frame = frames.with_number(frames.find_all(trace), number) else panic("the trace has the frame")
  text(trace, :frame(frame), extraction.extract(trace, loops, :frame(frame))).cut_text("Wrote ").0
}

fn admits_a_loss(report: Str) -> Bool {
  report.contains("incomplete") or report.contains("its post isn't in the trace")
}

// Each thread has one loss, since two can take both ends of a task and leave no sign of it.
test "a report that admits no loss is the one that the whole trace gives" (seed: u64) {
  var rng = random.new(seed)
  whole = whole_trace(edit rng)
  lossy = with_losses(whole, edit rng)
  loops = each(Loops.all).names()
  for frame in frames.find_all(lossy) {
    truth = explain(whole, loops, frame.number)
    report = explain(lossy, loops, frame.number)
    expect not admits_a_loss(truth)
    expect admits_a_loss(report) or report.replace(" in what was salvaged", "") == truth
  }
}

test "whatever is lost, a report never denies a link that led to the frame" (seed: u64) {
  var rng = random.new(seed)
  whole = whole_trace(edit rng)
  lossy = with_losses(with_losses(whole, edit rng), edit rng)
  loops = each(Loops.all).names()
  for frame in frames.find_all(lossy) {
    if explain(lossy, loops, frame.number).contains("No links led to it.") {
      expect explain(whole, loops, frame.number).contains("No links led to it.")
    }
  }
}

test "a report mentions just the tasks in its extract that have no beginning" (seed: u64) {
  var rng = random.new(seed)
  lossy = with_losses(with_losses(whole_trace(edit rng), edit rng), edit rng)
  loops = each(Loops.all).names()
  for frame in frames.find_all(lossy) {
    extracted = extraction.extract(lossy, loops, :frame(frame))
    cut = traces.salvage(extracted.file).trace
    expect text(lossy, :frame(frame), extracted).count("no beginning")
      == cut.stretches.count(stretch => not nesting.nest(stretch.events).lone_endings.is_empty())
  }
}
