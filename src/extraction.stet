// Cuts a frame and its causes out of a trace, as a file that stands alone.
import ./causes { Causes, Job }
import ./decoder { Loss }
import ./events { Event }
import ./frames { Frame }
import ./links { Links }
import ./traces { Stretch, Trace }

pub data Extract { file: List<u8>, event_count: Int, thread_count: Int, causes: Causes }

pub fn extract(trace: Trace, frame: Frame) -> Extract {
  proved require frame.is_in(trace)

  // Whoever reads the file gets only events of the original, on their threads and at their times.
  claim every stretch in traces.salvage(result.file).trace.stretches {
    is_cut_from(stretch, trace.stretches)
  }

  posts = links.index(trace)
  found = causes.find(trace, posts, frame)
  stretches = cut(trace.stretches, found.jobs, posts)
  file = Trace { thread_names: trace.thread_names, stretches }.encode()

  // Times are written as offsets, so one slip in the writer would shift every later event.
  if traces.salvage(file).trace.stretches != stretches {
    panic("the extracted trace doesn't read back as it was written")
  }

  Extract {
    file,
    event_count: stretches.sum(stretch => stretch.events.size),
    thread_count: stretches.chunks_by(stretch => stretch.thread).size,
    causes: found,
  }
}

fn cut(stretches: [Stretch], jobs: [List<Job>], posts: Links) -> List<Stretch> {
  claim every stretch in result { is_cut_from(stretch, stretches) }

  var kept = List<Stretch>()
  for position, stretch in stretches {
    var events = List<Event>()
    for job in jobs[position] {
      invariant every event in events { stretch.events.has(event) }

      if job.needed_end > job.start { events.append(needed_events(stretch.events, job, posts)) }
    }

    // Each loss stays as a gap, or a beginning before it could be paired with an ending after it.
    loss_before = stretch.loss_before.map(_ => Loss {})
    if not events.is_empty() {
      kept.push(Stretch { thread: stretch.thread, loss_before, events })
    }
  }

  kept
}

// Returns the needed part of a job, and the real endings of the tasks that are still open there.
fn needed_events(events: [Event], job: Job, posts: Links) -> List<Event> {
  claim every event in result { events.has(event) }

  // If just one of an ambiguous link's posts were kept, it would look like the link's origin.
  var kept = events[job.start..job.needed_end].filter(
    event => not (event.action is :post(link) and posts.is_ambiguous(link))
  )

  var dropped_depth = 0
  for event in events[job.needed_end..job.end] {
    match event.action {
      :begin(_, _) => dropped_depth += 1
      :end => if dropped_depth > 0 { dropped_depth -= 1 } else { kept.push(event) }
      :post(_) | :receive(_) => {}
    }
  }

  kept
}

// All of a stretch's events come from one original stretch, so none were joined across a loss.
spec fn is_cut_from(stretch: Stretch, originals: [Stretch]) -> Bool {
  any original in originals {
    original.thread == stretch.thread
      and every event in stretch.events { original.events.has(event) }
  }
}
