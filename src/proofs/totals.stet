// Why adding up the outermost tasks of a name counts each moment in them once.
part of totals

// The position of the last ending that any of the first `count` tasks of this name has, or 0.
spec fn furthest_ending(tasks: [Task], count: Int, name: Text) -> Int {
  claim result >= 0
  claim if count <= tasks.size {
    every index in 0..count {
      if tasks[index].beginning.name.value == name and tasks[index].ending is some(ending) {
        ending.at <= result
      }
    }
  }

  claim result == 0
    or (count <= tasks.size and any index in 0..count {
      tasks[index].beginning.name.value == name
        and tasks[index].ending is some(ending)
        and ending.at == result
    })

  task = tasks.get(count - 1) else return 0
  earlier = furthest_ending(tasks, count - 1, name)
  if task.beginning.name.value == name and task.ending is some(ending) {
    max(earlier, ending.at)
  } else {
    earlier
  }
}

spec fn are_tasks_of(tasks: [Task], events: [Event]) -> Bool {
  every index, task in tasks {
    nesting.is_paired_rightly(events, task, events.size)
      and every earlier in 0..index { tasks[earlier].beginning.at < task.beginning.at }
  }
}

proof fn counts_each_moment_once(name: Text, events: [Event]) {
  claim total_of(name, events) == time_in(name, events, events.size - 1)

  spec tasks = nesting.nest(events).tasks
  counts_up_to_furthest_ending(name, events, tasks.size)
}

proof fn counts_up_to_furthest_ending(name: Text, events: [Event], count: Int) {
  require are_tasks_of(nesting.nest(events).tasks, events),
    0 <= count <= nesting.nest(events).tasks.size
  claim outermost_time(nesting.nest(events).tasks, count, name)
    == time_in(name, events, furthest_ending(nesting.nest(events).tasks, count, name))

  if count > 0 {
    counts_up_to_furthest_ending(name, events, count - 1)
    spec tasks = nesting.nest(events).tasks
    spec task = tasks[count - 1]
    spec reach = furthest_ending(tasks, count - 1, name)
    if task.beginning.name.value == name and task.ending is some(ending) {
      if reach <= task.beginning.at {
        adds_nothing_outside(name, events, reach, task.beginning.at)
        adds_all_inside(name, events, task.beginning.at, ending.at)
      }
    }
  }
}

proof fn adds_nothing_outside(name: Text, events: [Event], first: Int, last: Int) {
  require 0 <= first <= last < events.size
  require every at in first + 1..last + 1 { not is_in(name, nesting.nest(events).tasks, at) }
  claim time_in(name, events, last) == time_in(name, events, first)

  if last > first { adds_nothing_outside(name, events, first, last - 1) }
}

proof fn adds_all_inside(name: Text, events: [Event], first: Int, last: Int) {
  require 0 <= first <= last < events.size
  require every at in first + 1..last + 1 { is_in(name, nesting.nest(events).tasks, at) }
  claim time_in(name, events, last)
    == time_in(name, events, first) + events[last].time - events[first].time

  if last > first { adds_all_inside(name, events, first, last - 1) }
}
