// How a wait is divided, as README.md defines it, for claims to use. Nothing here is built.
import ../events { Event, Name }
import ../extract/activities { Activity, Part }
import ../nesting { Task, is_paired_rightly, level }
import ../traces { Stretch }
import ./causal_rules { is_at_top }

// After the first `count` events, a top-level task is open that has no beginning or no ending.
pub spec fn is_in_incomplete_task(events: [Event], loops: Set<Text>, count: Int) -> Bool {
  (every earlier in 0..count + 1 { not is_at_top(events, loops, earlier) })
    or every later in count..events.size + 1 { not is_at_top(events, loops, later) }
}

// The names of the tasks that are open after the first `count` events, from the top-level one in.
pub spec fn open_names(events: [Event], loops: Set<Text>, count: Int) -> [Name] {
  if count <= 0 or count > events.size or is_at_top(events, loops, count) { return [] }
  earlier = open_names(events, loops, count - 1)
  match events[count - 1].action {
    :begin(name, _) => earlier + [name]
    :end => earlier[..max(earlier.size - 1, 0)]
    else => earlier
  }
}

// What the thread was doing just before the event at `at`.
pub spec fn activity_before(stretch: Stretch, loops: Set<Text>, at: Int) -> Activity {
  if at == 0 and stretch.loss_before is not none { return :unknown }
  if is_in_incomplete_task(stretch.events, loops, at) { return :unknown }
  open = open_names(stretch.events, loops, at)
  if open.is_empty() { :idle } else { :task(open[0], open.get(1)) }
}

// The time of the last of the first `count` events.
pub spec fn clock_after(events: [Event], count: Int) -> Int {
  if 0 < count <= events.size { events[count - 1].time } else { 0 }
}

// Each part is the time that leads up to one of the stretch's events.
pub spec fn are_parts_of(parts: [Part], stretch: Stretch, loops: Set<Text>) -> Bool {
  parts.size == stretch.events.size and are_first_parts_of(parts, stretch, loops)
}

pub spec fn are_first_parts_of(parts: [Part], stretch: Stretch, loops: Set<Text>) -> Bool {
  parts.size <= stretch.events.size and every at, part in parts {
    part.activity == activity_before(stretch, loops, at)
      and part.duration == stretch.events[at].time - clock_after(stretch.events, at)
  }
}

// How long the thread spent on an activity, from `posted` to the last of its first `count` events.
pub spec fn time_spent(
  stretch: Stretch,
  loops: Set<Text>,
  activity: Activity,
  posted: Int,
  count: Int,
) -> Int {
  if count <= 0 { return 0 }
  earlier = time_spent(stretch, loops, activity, posted, count - 1)
  if activity_before(stretch, loops, count - 1) != activity { return earlier }
  since = max(posted, clock_after(stretch.events, count - 1))
  earlier + max(clock_after(stretch.events, count) - since, 0)
}

pub spec fn total(parts: [Part]) -> Int { parts.sum(part => part.duration) }

pub spec fn share(parts: [Part], activity: Activity) -> Int {
  parts.sum(part => if part.activity == activity { part.duration } else { 0 })
}

// The parts add up to the wait, and each activity is given just the time that was spent on it.
pub spec fn divides_wait(
  parts: [Part],
  stretch: Stretch,
  loops: Set<Text>,
  posted: Int,
  receipt: Int,
) -> Bool {
  total(parts) == clock_after(stretch.events, receipt + 1) - posted and every activity: Activity {
    share(parts, activity) == time_spent(stretch, loops, activity, posted, receipt + 1)
  }
}

// No task is blamed for the time inside one that never ends, at any depth, unless that's a loop.
pub proof fn no_blame_without_ending(stretch: Stretch, loops: Set<Text>, task: Task) {
  require is_paired_rightly(stretch.events, task, stretch.events.size), task.ending is none
  require task.beginning.frame is not none or not loops.has(task.beginning.name.value)
  claim every at in task.beginning.at + 1..stretch.events.size {
    activity_before(stretch, loops, at) is :unknown
  }

  prove every count in task.beginning.at + 1..stretch.events.size + 1 {
    not is_at_top(stretch.events, loops, count)
  }
}

// Nor for the time before an ending that has no beginning.
pub proof fn no_blame_without_beginning(stretch: Stretch, loops: Set<Text>, ending: Size) {
  require ending < stretch.events.size
  require every count in 0..ending + 1 {
    level(stretch.events, count) > level(stretch.events, ending + 1)
  }

  claim every at in 0..ending + 1 { activity_before(stretch, loops, at) is :unknown }
}
