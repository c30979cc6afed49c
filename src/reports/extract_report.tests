import random
import ../events { Action, Event, Name }
import ../frames
import ../helpers { Loops }
import ../losses { Loss }
import ../nesting
import ../traces { Stretch }

// Makes a recording of three threads that lost nothing. Every task ends, each frame has its own
// number, and each link is posted once before it's received.
fn whole_recording(edit rng: random.Rng) -> Trace {
  var threads = List.filled(3, List<Event>()), depths = [0; 3], links_posted = 0
  for time in 0..120 {
    thread = rng.below(3)
    name = Frozen.of("task {time}")
    action: Action<Name> = match rng.below(12) {
      0..=1 => :begin(name, none)
      2 => :begin(name, time)
      3..=7 if depths[thread] > 0 => :end
      8..=9 if links_posted > 0 => :receive(max(links_posted - rng.below(3), 1))
      else => {
        links_posted += 1
        :post(links_posted)
      }
    }

    if action is :begin(_, _) { depths[thread] += 1 }
    if action is :end { depths[thread] -= 1 }
    threads[thread].push(Event { time, action })
  }

  var stretches = List<Stretch>()
  for thread, events in threads {
    endings = List.filled(depths[thread], Event { time: 120, action: :end })
    stretches.push(Stretch(thread, none, events + endings))
  }

  Trace { thread_names: Map.of_pairs([(0, "A"), (1, "B"), (2, "C")]), stretches }
}

// Takes a few events out of each stretch.
fn with_losses(trace: Trace, edit rng: random.Rng) -> Trace {
  var stretches = List<Stretch>()
  for stretch in trace.stretches {
    first = rng.below(stretch.events.size + 1)
    end = min(first + rng.below(6), stretch.events.size)
    stretches.push(Stretch(stretch.thread, stretch.loss_before, stretch.events[..first]))
    stretches.push(Stretch(stretch.thread, Loss { missing: 1 }, stretch.events[end..]))
  }

  Trace { thread_names: trace.thread_names, stretches }
}

// The report, up to its count of the events that were written.
fn explain(trace: Trace, loops: Set<Text>, number: Int) -> Text {
  frame = frames.with_number(frames.find_all(trace), number) else panic("the trace has the frame")
  text(trace, :frame(frame), extraction.extract(trace, loops, :frame(frame))).cut_text("Wrote ").0
}

fn has_warning(report: Str) -> Bool {
  report.contains("incomplete") or report.contains("its post isn't in the trace")
}

// Each thread has one loss, since two can take both ends of a task and leave no sign of it.
test "an explanation that gives no warning is the one that the whole recording gives" (seed: u64) {
  var rng = random.new(seed)
  whole = whole_recording(edit rng)
  lossy = with_losses(whole, edit rng)
  loops = each(Loops.all).names()
  for frame in frames.find_all(lossy) {
    truth = explain(whole, loops, frame.number)
    report = explain(lossy, loops, frame.number)
    expect not has_warning(truth)
    expect has_warning(report) or report.replace(" in what was salvaged", "") == truth
  }
}

test "whatever is lost, a report never denies a link that led to the frame" (seed: u64) {
  var rng = random.new(seed)
  whole = whole_recording(edit rng)
  lossy = with_losses(with_losses(whole, edit rng), edit rng)
  loops = each(Loops.all).names()
  for frame in frames.find_all(lossy) {
    if explain(lossy, loops, frame.number).contains("No links led to it.") {
      expect explain(whole, loops, frame.number).contains("No links led to it.")
    }
  }
}

test "a report warns of just the tasks in its extract that have no beginning" (seed: u64) {
  var rng = random.new(seed)
  lossy = with_losses(with_losses(whole_recording(edit rng), edit rng), edit rng)
  loops = each(Loops.all).names()
  for frame in frames.find_all(lossy) {
    extracted = extraction.extract(lossy, loops, :frame(frame))
    cut = traces.salvage(extracted.file).trace
    expect text(lossy, :frame(frame), extracted).count("no beginning")
      == cut.stretches.count(stretch => not nesting.nest(stretch.events).lone_endings.is_empty())
  }
}
