// Pairs beginnings with endings. It's given one stretch at a time, so no pair can span a loss.
import ./events { Event, FrameNumber, Name, Time, is_in_time_order }

// `at` is the event's position in its stretch.
pub data Beginning { at: Size, time: Time, name: Name, frame: FrameNumber? }
pub data Ending { at: Size, time: Time }

pub data Task { beginning: Beginning, ending: Ending? = none }

pub data Nesting {
  tasks: List<Task>,  // These are in the order that they began.

  // The tasks that these end began before the stretch, so each encloses all the events before it.
  lone_endings: List<Ending>,
}

// An incomplete task has no duration.
pub fn Task.duration(self) -> Int? { (try @ending).time - @beginning.time }

pub fn nest(events: [Event]) -> Nesting {
  // Every task is paired with its own ending if the events have it, and otherwise has none.
  claim every task in result.tasks { is_paired_rightly(events, task, events.size) }
  claim every ending in result.lone_endings { is_lone(events, ending) }

  // No duration is negative, since a stretch's times never go back.
  claim if is_in_time_order(events) {
    every task in result.tasks {
      if task.duration() is some(duration) { duration >= 0 }
    }
  }

  claim result.lone_endings.size == -lowest_level(events, events.size)

  // No beginning or ending is dropped.
  claim result.tasks.size == events.count(event => event.action is :begin(_, _))
  claim result.tasks.count(task => task.ending is not none) + result.lone_endings.size
    == events.count(event => event.action is :end)
  claim every at, event in events {
    if event.action is :begin(_, _) {
      any task in result.tasks { task.beginning.at == at }
    }
  }

  claim every i in 1..result.tasks.size {
    result.tasks[i - 1].beginning.at < result.tasks[i].beginning.at
  }

  var tasks = List<Task>(), lone_endings = List<Ending>()
  var open = List<Size>()  // These are positions in `tasks`, with the innermost last.
  for at, event in events {
    invariant every task in tasks { is_paired_rightly(events, task, at) }
    invariant every count in 0..at + 1 { level(events, count) >= level(events, at) - open.size }
    invariant lone_endings.size == -lowest_level(events, at)
    invariant open.size == level(events, at) - lowest_level(events, at)
    invariant tasks.size == events[..at].count(done => done.action is :begin(_, _))
    invariant tasks.count(task => task.ending is not none) + lone_endings.size
      == events[..at].count(done => done.action is :end)
    invariant every i in 1..tasks.size { tasks[i - 1].beginning.at < tasks[i].beginning.at }
    invariant every depth, position in open {
      position < tasks.size
        and tasks[position].ending is none
        and level(events, tasks[position].beginning.at) == level(events, at) - open.size + depth
    }

    invariant every done in 0..at {
      if events[done].action is :begin(_, _) {
        any task in tasks { task.beginning.at == done }
      }
    }

    invariant every position, task in tasks { task.ending is not none or open.has(position) }

    match event.action {
      :begin(name, frame) => {
        open.push(tasks.size)
        tasks.push(Task { beginning: Beginning { at, time: event.time, name, frame } })
      }
      :end => {
        ending = Ending { at, time: event.time }
        if open.pop() is some(innermost) {
          tasks[innermost].ending = ending
        } else {
          lone_endings.push(ending)
        }
      }
      :post(_) | :receive(_) => {}
    }
  }

  Nesting { tasks, lone_endings }
}

// Counts the tasks that are open before the first event, without pairing any.
pub fn lone_ending_count(events: [Event]) -> Size {
  claim result == -lowest_level(events, events.size)

  var count: Size = 0, depth = 0
  for at, event in events {
    invariant count == -lowest_level(events, at) and depth == level(events, at) + count

    match event.action {
      :begin(_, _) => depth += 1
      :end => if depth > 0 { depth -= 1 } else { count += 1 }
      :post(_) | :receive(_) => {}
    }
  }

  count
}

// Counts the first events, up to the last ending that has no beginning. They're all in its task.
pub fn unbegun_count(events: [Event]) -> Size {
  claim result <= events.size and is_between_tasks(events, result)
  claim every earlier in 0..result { not is_between_tasks(events, earlier) }

  var count: Size = 0, depth = 0
  for at, event in events {
    invariant depth == level(events, at) - lowest_level(events, at)

    match event.action {
      :begin(_, _) => depth += 1
      :end => if depth > 0 { depth -= 1 } else { count = at + 1 }
      :post(_) | :receive(_) => {}
    }
  }

  count
}

// The number of beginnings among the first `count` events, less the number of endings.
pub spec fn level(events: [Event], count: Int) -> Int {
  if count <= 0 or count > events.size { return 0 }
  level(events, count - 1) + match events[count - 1].action {
    :begin(_, _) => 1
    :end => -1
    else => 0
  }
}

pub spec fn lowest_level(events: [Event], count: Int) -> Int {
  claim every earlier in 0..count + 1 { result <= level(events, earlier) }

  if count <= 0 { 0 } else { min(lowest_level(events, count - 1), level(events, count)) }
}

// After the first `count` events no task is open, not even one that has no beginning.
pub spec fn is_between_tasks(events: [Event], count: Int) -> Bool {
  level(events, count) == lowest_level(events, events.size)
}

// Among the first `count` events, a task's own ending is the first one that brings the level back
// to where it was before the task began.
pub spec fn is_paired_rightly(events: [Event], task: Task, count: Int) -> Bool {
  first = task.beginning.at
  last = if task.ending is some(ending) { ending.at } else { count }
  first < last <= count <= events.size
    and events[first] == Event {
      time: task.beginning.time,
      action: :begin(task.beginning.name, task.beginning.frame),
    }
    and (every inside in first + 1..last + 1 { level(events, inside) > level(events, first) })
    and if task.ending is some(ending) {
      last < count
        and events[last] == Event { time: ending.time, action: :end }
        and level(events, last + 1) == level(events, first)
    }
}

// An ending has no beginning if it takes the level lower than it has ever been.
spec fn is_lone(events: [Event], ending: Ending) -> Bool {
  ending.at < events.size
    and events[ending.at] == Event { time: ending.time, action: :end }
    and every count in 0..ending.at + 1 { level(events, count) > level(events, ending.at + 1) }
}
