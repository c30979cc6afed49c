// Adds up the durations of the tasks that have each name.
part proofs/totals

import ./events { Event }
import ./nesting { Task }
import ./traces { Trace }

// Threads run at the same time, so their durations can add up to more than the largest time.
pub data Total { duration: i128 = 0, complete: Int = 0, incomplete: Int = 0 }

pub data Totals {
  by_name: Map<Text, Total> = Map(),
  without_beginning: Int = 0,  // A task's name is in its beginning, so these have none.
}

pub fn of(trace: Trace) -> Totals {
  // A name's total is the time from beginning to ending of its complete tasks, apart from those
  // that are inside another, and nothing else.
  claim every name: Text {
    result.duration_of(name) == trace.stretches.sum(stretch => total_of(name, stretch.events))
  }

  // It's the time that each thread spent in such tasks, so no moment is counted twice or left out.
  claim every name: Text {
    result.duration_of(name)
      == trace.stretches.sum(stretch => time_in(name, stretch.events, stretch.events.size - 1))
  }

  // Each task is counted once under its name, and as complete just when it has an ending.
  claim every name: Text {
    result.complete_of(name)
      == trace.stretches.sum(stretch => complete_count(nesting.nest(stretch.events).tasks, name))
  }

  claim every name: Text {
    result.incomplete_of(name)
      == trace.stretches.sum(stretch => incomplete_count(nesting.nest(stretch.events).tasks, name))
  }

  claim result.without_beginning
    == trace.stretches.sum(stretch => nesting.nest(stretch.events).lone_endings.size)

  var totals = Totals {}
  for stretch in trace.stretches {
    nested = nesting.nest(stretch.events)
    totals.add_tasks(nested.tasks)
    prove every name: Text {
      total_of(name, stretch.events) == time_in(name, stretch.events, stretch.events.size - 1)
    } by {
      counts_each_moment_once(name, stretch.events)
    }

    totals.without_beginning += nested.lone_endings.size
  }

  totals
}

fn Totals.add_tasks(edit self, tasks: [Task]) {
  claim every name: Text {
    @duration_of(name) == (old self).duration_of(name) + outermost_time(tasks, tasks.size, name)
      and @complete_of(name) == (old self).complete_of(name) + complete_count(tasks, name)
      and @incomplete_of(name) == (old self).incomplete_of(name) + incomplete_count(tasks, name)
  }

  // Each name has the position of its furthest ending so far. A task that begins before that is
  // inside a complete one of its own name.
  var reaches = Map<Text, Size>()
  for at, task in tasks {
    invariant every name: Text {
      (reaches.get(name) else 0) == furthest_ending(tasks, at, name)
    }

    invariant every name: Text {
      @duration_of(name) == (old self).duration_of(name) + outermost_time(tasks, at, name)
        and @complete_of(name) == (old self).complete_of(name) + complete_count(tasks[..at], name)
        and @incomplete_of(name)
          == (old self).incomplete_of(name) + incomplete_count(tasks[..at], name)
    }

    edit total = @by_name.get_or_insert(task.beginning.name.value, Total {})
    if task.ending is some(ending) {
      edit reach = reaches.get_or_insert(task.beginning.name.value, 0)
      if reach <= task.beginning.at { total.duration += ending.time - task.beginning.time }
      reach = max(reach, ending.at)
      total.complete += 1
    } else {
      total.incomplete += 1
    }
  }
}

spec fn Totals.duration_of(self, name: Text) -> Int {
  if @by_name.get(name) is some(total) { total.duration } else { 0 }
}

spec fn Totals.complete_of(self, name: Text) -> Int { @by_name.get(name)?.complete else 0 }

spec fn Totals.incomplete_of(self, name: Text) -> Int { @by_name.get(name)?.incomplete else 0 }

spec fn complete_count(tasks: [Task], name: Text) -> Int {
  tasks.count(task => task.beginning.name.value == name and task.ending is not none)
}

spec fn incomplete_count(tasks: [Task], name: Text) -> Int {
  tasks.count(task => task.beginning.name.value == name and task.ending is none)
}

spec fn total_of(name: Text, events: [Event]) -> Int {
  tasks = nesting.nest(events).tasks
  outermost_time(tasks, tasks.size, name)
}

// Adds up those of the first `count` tasks that are complete, have this name, and aren't inside an
// earlier one that is and does too.
spec fn outermost_time(tasks: [Task], count: Int, name: Text) -> Int {
  task = tasks.get(count - 1) else return 0
  earlier = outermost_time(tasks, count - 1, name)
  ending = task.ending else return earlier
  is_inner = any outer in tasks[..count - 1] {
    outer.beginning.name.value == name and outer.ending is some(end) and task.beginning.at < end.at
  }

  if task.beginning.name.value != name or is_inner { return earlier }
  earlier + ending.time - task.beginning.time
}

// Up to the event at `last`, how long was at least one complete task of this name open?
spec fn time_in(name: Text, events: [Event], last: Int) -> Int {
  if last <= 0 or last >= events.size { return 0 }
  step = events[last].time - events[last - 1].time
  time_in(name, events, last - 1)
    + if is_in(name, nesting.nest(events).tasks, last) { step } else { 0 }
}

// A complete task of this name is open just before the event at `at`.
spec fn is_in(name: Text, tasks: [Task], at: Int) -> Bool {
  any task in tasks {
    task.beginning.name.value == name
      and task.ending is some(ending)
      and task.beginning.at < at <= ending.at
  }
}
