// The report of the `extract` command: the frame, and the links that led to it.
import ../delays { Delay }
import ../extract/activities { Activity }
import ../extract/causes { Causes, Hop }
import ../extract/extraction { Extract }
import ../extract/subjects { Subject }
import ../frames { Frame }
import ../milliseconds
import ../traces { Trace }
import ./wording

pub fn text(trace: Trace, subject: Subject, extract: Extract) -> Text {
  var report = if subject is :delay(delay) { delay_line(delay) } else { "" }

  // Ties stay in the trace's order, which is by thread.
  stages = subject.stages().sorted_by(stage => stage.task.beginning.time)
  for stage in stages { report.add(frame_line(trace, stage)) }

  report.add(links_heading(trace, stages, extract.causes))
  for index, hop in extract.causes.hops {
    receiver = wording.thread(trace, hop.receiver)
    report.add("  {milliseconds.text(hop.received)} ms: {receiver} received link {hop.link}\n")
    report.add("      {origin_text(trace, hop)}\n")
    parts = extract.waits.get(index) else continue
    for part in parts {
      report.add("        {milliseconds.text(part.duration)} ms {activity_text(part.activity)}\n")
    }
  }

  for number in extract.causes.stopped_at.keys().sorted() {
    report.add("Links weren't followed back past frame {number}.\n")
  }

  for position in extract.causes.begun_partway() {
    stretch = trace.stretches[position]
    thread = wording.thread(trace, stretch.thread)
    start = milliseconds.text(stretch.events[0].time)
    report.add("The work on {thread} before {start} ms is incomplete: a task has no beginning.\n")
  }

  events = extract.event_count.with_noun("event", "events")
  report.add("Wrote {events} from {extract.thread_count.with_noun("thread", "threads")}.\n")
  report
}

fn delay_line(delay: Delay) -> Text {
  length = delay.span.map(span => "{milliseconds.text(span.duration())} ms") else "incomplete"
  "Frame {delay.number}'s delay is {length}.\n"
}

fn frame_line(trace: Trace, frame: Frame) -> Text {
  thread = wording.thread(trace, trace.stretches[frame.stretch].thread)
  start = milliseconds.text(frame.task.beginning.time)
  outcome = if frame.task.duration() is some(duration) {
    "took {milliseconds.text(duration)} ms"
  } else {
    "is incomplete: it has no ending"
  }

  "Frame {frame.number} began on {thread} at {start} ms, and {outcome}.\n"
}

fn links_heading(trace: Trace, stages: [Frame], found: Causes) -> Str {
  if not found.hops.is_empty() { return "These links led to it:\n" }

  // After a loss, the frame may be inside a task that left no sign, since it never ends either.
  is_certain = found.begun_partway().is_empty() and stages.all(stage => {
    stage.task.ending is not none and trace.stretches[stage.stretch].loss_before is none
  })

  if is_certain { "No links led to it.\n" } else { "No links led to it in what was salvaged.\n" }
}

fn origin_text(trace: Trace, hop: Hop) -> Text {
  match hop.origin {
    :posted(post) => {
      wait = milliseconds.text(hop.received - post.time)
      task = if post.task is some(name) { " by {wording.name(name.value)}" } else { "" }
      "posted {wait} ms earlier{task} on {wording.thread(trace, trace.stretches[post.place.stretch].thread)}"
    }
    :missing => "not followed: its post isn't in the trace"
    :ambiguous => "not followed: it was posted more than once"
    :posted_later => "not followed: it was posted after it was received"
  }
}

fn activity_text(activity: Activity) -> Text {
  match activity {
    :task(outer, some(inner)) => "in {wording.name(outer.value)} > {wording.name(inner.value)}"
    :task(outer, none) => "in {wording.name(outer.value)}"
    :idle => "idle"
    :unknown => "unknown"
  }
}
