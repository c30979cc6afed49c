// Adds up the durations of the tasks that have each name.
import ./nesting { Task }
import ./traces { Trace }

// Nested tasks overlap, so their durations can add up to more than the largest time.
pub data Total { duration: i128 = 0, complete: Int = 0, incomplete: Int = 0 }

pub data Totals {
  by_name: Map<Text, Total> = Map(),
  without_beginning: Int = 0,  // A task's name is in its beginning, so these have none.
}

pub fn of(trace: Trace) -> Totals {
  var totals = Totals {}
  for stretch in trace.stretches {
    nested = nesting.nest(stretch.events)
    totals.add_tasks(nested.tasks)
    totals.without_beginning += nested.lone_endings.size
  }

  totals
}

fn Totals.add_tasks(edit self, tasks: [Task]) {
  for task in tasks {
    edit total = @by_name.get_or_insert(task.beginning.name.value, Total {})
    if task.duration() is some(duration) {
      total.duration += duration
      total.complete += 1
    } else {
      total.incomplete += 1
    }
  }
}
