import ../nesting
import ../reports/extract_report
import ../testing/drawn { Loops, tangled_trace }
import ../testing/models { judge_moment, places_of_posts, start_of_work, tasks_around }

// These suit the drawn traces, whose events are a few nanoseconds apart.
table Minimum | duration: Time {
  instants    | 1
  some_tasks  | 4
  most_tasks  | 12
  every_task  | Int.max_value()
}

// The positions that are kept for the tasks that are given any of a wait.
fn model_blockers(stretch: Stretch, loops: Set<Text>, posted: Int, receipt: Int) -> Set<Int> {
  var kept = Set<Int>()
  for time in posted..stretch.events[receipt].time {
    (start, end) = judge_moment(stretch, loops, time).blamed else continue
    for at in start..=min(end, receipt) { kept.add(at) }
    for (first, last) in tasks_around(stretch.events, start) { kept.extend([first, last]) }
  }

  kept
}

// Whether the event is in a complete task that's too short, and holds none of the spared positions.
fn is_in_short_task(events: [Event], at: Int, min_duration: Int, spared: [Int]) -> Bool {
  tasks_around(events, at).any(((first, last)) => {
    first >= 0
      and last < events.size
      and events[last].time - events[first].time < min_duration
      and not spared.any(inside => first <= inside <= last)
  })
}

// A slow version of the rules in README.md. It returns each stretch's kept events.
fn model_cut(
  trace: Trace,
  loops: Set<Text>,
  subject: Subject,
  min_duration: Int = 0,
) -> List<List<Event>> {
  stages = subject.stages()
  var targets: List<(Int, Int)> = stages.map(stage => {
    (stage.stretch, stage.task.ending?.at else (trace.stretches[stage.stretch].events.size - 1))
  })

  var spared: List<(Int, Int)> = stages.map(stage => (stage.stretch, stage.task.beginning.at))
  var kept = Set<(Int, Int)>(), done = 0
  while done < targets.size {
    (position, at) = targets[done]
    events = trace.stretches[position].events
    start = start_of_work(events, loops, at)
    for earlier in start..=at { kept.add((position, earlier)) }
    for (first, last) in tasks_around(events, at) {
      kept.extend([(position, first), (position, last)])
    }

    stops = done >= stages.size
      and events[start..at].any(
        event => event.action is :begin(_, some(n)) and n != stages[0].number
      )
    done += 1
    if stops { continue }
    for receipt in start..=at {
      :receive(link) = events[receipt].action else continue
      spared.push((position, receipt))
      [place] = places_of_posts(trace, link) else continue
      posted = trace.stretches[place.0].events[place.1].time
      if posted > events[receipt].time { continue }
      targets.push_unique(place)
      spared.push(place)
      if subject is :delay(_) {
        for blocking in model_blockers(trace.stretches[position], loops, posted, receipt) {
          kept.add((position, blocking))
        }
      }
    }
  }

  var result = List<List<Event>>()
  for position, stretch in trace.stretches {
    spared_here = spared.filter(place => place.0 == position).map(place => place.1)
    var events = List<Event>()
    for at, event in stretch.events {
      is_ambiguous = event.action is :post(link) and places_of_posts(trace, link).size > 1
      if not kept.has((position, at)) or is_ambiguous { continue }
      if not is_in_short_task(stretch.events, at, min_duration, spared_here) { events.push(event) }
    }

    if not events.is_empty() { result.push(events) }
  }

  result
}

test "an extract holds just what a slow model keeps" (seed: u64) {
  trace = tangled_trace(seed)
  loops = each(Loops.all).names()
  for frame in frames.find_all(trace) {
    found = traces.salvage(extract(trace, loops, :frame(frame)).file).trace
    expect found.stretches.map(stretch => copy stretch.events)
      == model_cut(trace, loops, :frame(frame))
  }
}

test "an extract of a delay holds what a slow model keeps, and has the same delay" (seed: u64) {
  trace = tangled_trace(seed, has_stray_endings: each(true, false))
  loops = each(Loops.all).names()
  for delay in delays.find_all(trace, loops) {
    found = traces.salvage(extract(trace, loops, :delay(delay)).file).trace
    expect found.stretches.map(stretch => copy stretch.events)
      == model_cut(trace, loops, :delay(delay))
    expect delays.with_number(delays.find_all(found, loops), delay.number) is some(seen)
      and seen.span == delay.span
      and seen.stages.size == delay.stages.size
  }
}

fn subjects_in(trace: Trace, loops: Set<Text>) -> List<Subject> {
  frames.find_all(trace).map(frame => Subject.frame(frame))
    + delays.find_all(trace, loops).map(delay => Subject.delay(delay))
}

test "an extract with a minimum duration holds just what a slow model keeps" (
  seed: u64,
  minimum: Minimum,
) {
  trace = tangled_trace(seed, has_stray_endings: each(true, false))
  loops = each(Loops.all).names()
  for subject in subjects_in(trace, loops) {
    found = traces.salvage(extract(trace, loops, subject, minimum.duration).file).trace
    expect found.stretches.map(stretch => copy stretch.events)
      == model_cut(trace, loops, subject, minimum.duration)
  }
}

data SeenTask { thread: Int, name: Text?, start: Int?, end: Int? }

fn seen_tasks(trace: Trace) -> List<SeenTask> {
  var seen = List<SeenTask>()
  for stretch in trace.stretches {
    thread = stretch.thread
    nested = nesting.nest(stretch.events)
    for ending in nested.lone_endings {
      seen.push(SeenTask { thread, name: none, start: none, end: ending.time })
    }

    for task in nested.tasks {
      seen.push(SeenTask {
        thread,
        name: task.beginning.name.value,
        start: task.beginning.time,
        end: task.ending?.time,
      })
    }
  }

  seen
}

test "an extract has its frame, and no task in it changes its times or becomes complete" (
  seed: u64,
) {
  trace = tangled_trace(seed)
  loops = each(Loops.all).names()
  original = seen_tasks(trace)
  for frame in frames.find_all(trace) {
    extracted = seen_tasks(traces.salvage(extract(trace, loops, :frame(frame)).file).trace)
    expect extracted.any(task => task.name == frame.task.beginning.name.value)
    expect extracted.all(task => original.has(task))
  }
}

test "no minimum duration changes a task's times, a frame's delay or the report's account" (
  seed: u64,
  minimum: Minimum,
) {
  trace = tangled_trace(seed, has_stray_endings: each(true, false))
  loops = each(Loops.all).names()
  for subject in subjects_in(trace, loops) {
    whole = extract(trace, loops, subject)
    thinned = extract(trace, loops, subject, minimum.duration)
    expect extract_report.text(trace, subject, thinned).cut_text("Wrote ").0
      == extract_report.text(trace, subject, whole).cut_text("Wrote ").0

    found = traces.salvage(thinned.file).trace
    (before, after) = (seen_tasks(traces.salvage(whole.file).trace), seen_tasks(found))
    expect after.all(task => before.has(task))
    expect before.all(task => {
      after.has(task)
        or (task.start is some(start) and task.end is some(end) and end - start < minimum.duration)
    })

    for stage in subject.stages() {
      expect after.any(task => task.name == stage.task.beginning.name.value)
    }

    :delay(delay) = subject else continue
    expect delays.with_number(delays.find_all(found, loops), delay.number) is some(seen)
      and seen.span == delay.span
      and seen.stages.size == delay.stages.size
  }
}

// The numbers of the other frames that an event's top-level task began before it, in order.
fn other_frames_before(events: [Event], loops: Set<Text>, at: Int, wanted: Int) -> List<Int> {
  events[start_of_work(events, loops, at)..at].filter_map(event => {
    if event.action is :begin(_, some(number)) and number != wanted { number } else { none }
  })
}

test "the frames where the search stopped are the first that it met on its way back" (seed: u64) {
  trace = tangled_trace(seed)
  loops = each(Loops.all).names()
  for frame in frames.find_all(trace) {
    own = trace.stretches[frame.stretch].events
    own_start = start_of_work(own, loops, frame.task.beginning.at)
    own_last = frame.task.ending?.at else own.size

    found = extract(trace, loops, :frame(frame)).causes
    var met = Set<events.FrameNumber>()
    for hop in found.hops {
      :posted(post) = hop.origin else continue
      Place { stretch, at } = post.place

      // The frame's own task is searched from its start.
      if stretch == frame.stretch and own_start <= at <= own_last { continue }
      others = other_frames_before(trace.stretches[stretch].events, loops, at, frame.number)
      if others.last() is some(number) { met.add(number) }
    }

    expect found.stopped_at == met
  }
}
