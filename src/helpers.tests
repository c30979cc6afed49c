import random
import ./events { Action, Event, Name }
import ./extract/activities { Activity }
import ./losses { Loss }
import ./nesting
import ./traces { Stretch, Trace }

// The drawn traces name their tasks "task 0" to "task 119". These are ways to choose loops among
// them.
pub type Loops = no_task | every_other_task | every_task

pub fn Loops.names(self) -> Set<Text> {
  var names = Set<Text>()
  for number in 0..120 {
    if self is :every_task or (self is :every_other_task and number % 2 == 0) {
      names.add("task {number}")
    }
  }

  names
}

// Makes three threads with many links and some losses. Times can tie, and each task's name is
// unique. Stray endings, which have no beginning, leave much of a thread's time in incomplete
// tasks.
pub fn random_trace(seed: u64, has_stray_endings: Bool = true) -> Trace {
  var rng = random.new(seed), time = 0, links_posted = 0
  var threads = List.filled(3, List.filled(1, List<Event>()))
  for step in 0..120 {
    time += rng.below(3)
    thread = rng.below(3)
    name = Frozen.of("task {step}")
    action: Action<Name> = match rng.below(24) {
      0..=3 => :begin(name, none)
      4..=5 => :begin(name, rng.below(8))
      6..=12 => :end
      13..=16 => {
        links_posted += 1
        :post(links_posted)
      }
      17 => :post(rng.below(links_posted + 1))
      18..=22 => :receive(rng.below(links_posted + 2))
      else => {
        threads[thread].push([])
        continue
      }
    }

    edit run = threads[thread][threads[thread].size - 1]
    run.push(Event { time, action })
    if not has_stray_endings and not nesting.nest(run).lone_endings.is_empty() { _ = run.pop() }
  }

  var stretches = List<Stretch>()
  for thread, runs in threads {
    for index, events in runs {
      stretches.push(Stretch(thread, if index > 0 { Loss { missing: 1 } } else { none }, events))
    }
  }

  Trace { thread_names: Map.of_pairs([(0, "A"), (1, "B"), (2, "C")]), stretches }
}

// Every task that's open at this event, as its first and last positions, with the outermost first.
// A missing beginning is at -1, and a missing ending is just past the stretch.
pub fn tasks_around(events: [Event], at: Int) -> List<(Int, Int)> {
  nested = nesting.nest(events)
  var spans = nested.lone_endings.reversed().map(ending => (-1, Int(ending.at)))
  for task in nested.tasks {
    spans.push((task.beginning.at, task.ending?.at else events.size))
  }

  spans.filter(((first, last)) => first <= at <= last)
}

// The same, if a loop isn't counted as a task.
fn work_around(events: [Event], loops: Set<Text>, at: Int) -> List<(Int, Int)> {
  var spans = tasks_around(events, at)
  if spans.first() is some((first, _))
      and first >= 0
      and events[first].action is :begin(name, none)
      and loops.has(name.value) {
    spans.remove(0)
  }

  spans
}

// Where the top-level task around an event starts.
pub fn start_of_work(events: [Event], loops: Set<Text>, at: Int) -> Int {
  if work_around(events, loops, at).first() is some((first, _)) { max(first, 0) } else { at }
}

// `blamed` is the first and last position of the top-level task that's given the time.
pub data Verdict { activity: Activity, blamed: (Int, Int)? = none }

// Judges the nanosecond that starts at `time`, which has to be before the stretch's last event.
pub fn judge_moment(stretch: Stretch, loops: Set<Text>, time: Int) -> Verdict {
  events = stretch.events
  next = events.count(event => event.time <= time)
  if next == 0 and stretch.loss_before is not none { return Verdict { activity: :unknown } }

  open = work_around(events, loops, next).filter(((first, _)) => first < next)
  top = open.first() else return Verdict { activity: :idle }
  if top.0 < 0 or top.1 == events.size { return Verdict { activity: :unknown } }

  names = open.map(((first, _)) => {
    if events[first].action is :begin(name, _) { name } else { panic("a task begins there") }
  })

  Verdict { activity: :task(names[0], names.get(1)), blamed: top }
}

pub fn places_of_posts(trace: Trace, link: Int) -> List<(Int, Int)> {
  var places = List<(Int, Int)>()
  for position, stretch in trace.stretches {
    for at, event in stretch.events {
      if event.action is :post(posted) and posted == link { places.push((position, at)) }
    }
  }

  places
}
