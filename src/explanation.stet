// The report of the `extract` command: the frame, and the links that led to it.
import ./causes { Hop }
import ./extraction { Extract }
import ./frames { Frame }
import ./milliseconds
import ./traces { Trace }
import ./wording

pub fn text(trace: Trace, frame: Frame, extract: Extract) -> Text {
  var report = frame_line(trace, frame)
  report.add(
    if extract.causes.hops.is_empty() {
      "No links led to it.\n"
    } else {
      "These links led to it:\n"
    }
  )
  for hop in extract.causes.hops {
    receiver = wording.thread(trace, hop.receiver)
    report.add("  {milliseconds.text(hop.received)} ms: {receiver} received link {hop.link}\n")
    report.add("      {origin_text(trace, hop)}\n")
  }

  for number in extract.causes.stopped_at.keys().sorted() {
    report.add("Links weren't followed back past frame {number}.\n")
  }

  events = extract.event_count.with_noun("event", "events")
  report.add("Wrote {events} from {extract.thread_count.with_noun("thread", "threads")}.\n")
  report
}

fn frame_line(trace: Trace, frame: Frame) -> Text {
  thread = wording.thread(trace, trace.stretches[frame.stretch].thread)
  start = milliseconds.text(frame.task.beginning.time)
  outcome = if frame.task.duration() is some(duration) {
    "took {milliseconds.text(duration)} ms"
  } else {
    "is incomplete: it has no ending"
  }

  "Frame {frame.number} began on {thread} at {start} ms, and {outcome}.\n"
}

fn origin_text(trace: Trace, hop: Hop) -> Text {
  match hop.origin {
    :posted(post) => {
      wait = milliseconds.text(hop.received - post.time)
      task = if post.task is some(name) { " by {wording.name(name.value)}" } else { "" }
      "posted {wait} ms earlier{task} on {wording.thread(trace, trace.stretches[post.place.stretch].thread)}"
    }
    :missing => "not followed: its post isn't in the trace"
    :ambiguous => "not followed: it was posted more than once"
    :posted_later => "not followed: it was posted after it was received"
  }
}
