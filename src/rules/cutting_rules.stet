// What makes one trace a faithful cut of another, for claims to use. Nothing here is built.
part proofs/cutting_rules

import ../events { Event }
import ../frames { Frame }
import ../nesting { Task, is_paired_rightly, level, lowest_level, nest }
import ../traces { Stretch, Trace }

// Where a kept stretch came from: the original stretch's position, and each event's within it.
pub spec data Source { stretch: Int, places: List<Int> }

// Each kept stretch comes from one original stretch, and they're in order with none used twice.
// It's on the same thread, and follows a gap just when the original followed a loss.
pub spec fn is_cut_from(kept: [Stretch], originals: [Stretch], sources: [Source]) -> Bool {
  kept.size == sources.size and every index, source in sources {
    0 <= source.stretch < originals.size
      and (every earlier in 0..index { sources[earlier].stretch < source.stretch })
      and kept[index].thread == originals[source.stretch].thread
      and (kept[index].loss_before is none) == (originals[source.stretch].loss_before is none)
      and is_picked_from(kept[index].events, originals[source.stretch].events, source.places)
      and keeps_pairs(kept[index].events, originals[source.stretch].events, source.places)
      and keeps_lone_endings(originals[source.stretch].events, source.places)
      and keeps_tasks_around(originals[source.stretch].events, source.places)
  }
}

// The kept events are the ones at these places, unchanged and in order, with none repeated.
pub spec fn is_picked_from(kept: [Event], original: [Event], places: [Int]) -> Bool {
  kept.size == places.size and every index, place in places {
    0 <= place < original.size
      and kept[index] == original[place]
      and every earlier in 0..index { places[earlier] < place }
  }
}

pub spec fn is_kept(sources: [Source], stretch: Int, at: Int) -> Bool {
  any source in sources { source.stretch == stretch and source.places.has(at) }
}

// Each kept task has the ending that it had, and one that lacked either end still does.
pub spec fn keeps_pairs(kept: [Event], original: [Event], places: [Int]) -> Bool {
  kept.size == places.size and every first, place in places {
    (if has_no_ending(kept, first) { has_no_ending(original, place) })
      and (if has_no_beginning(kept, first) { has_no_beginning(original, place) })
      and every last in 0..places.size {
        if is_pair(kept, first, last) { is_pair(original, place, places[last]) }
      }
  }
}

// An ending is the only sign of a task that has no beginning, so it's kept if anything inside is.
pub spec fn keeps_lone_endings(original: [Event], places: [Int]) -> Bool {
  every last in 0..original.size {
    if has_no_beginning(original, last) and places.size > 0 and places[0] <= last {
      places.has(last)
    }
  }
}

// If anything inside a task is kept, so is its beginning. `keeps_pairs` then covers its ending.
pub spec fn keeps_tasks_around(original: [Event], places: [Int]) -> Bool {
  every place in places {
    every first in 0..place {
      if stays_open(original, first, place) { places.has(first) }
    }
  }
}

// A task begins at `first`, and is still open after each of the events before `end`.
pub spec fn stays_open(events: [Event], first: Int, end: Int) -> Bool {
  0 <= first < end <= events.size
    and every count in first + 1..end + 1 { level(events, count) > level(events, first) }
}

// The event is the one at `first`, or else it's inside the task that begins there, or ends it.
pub spec fn is_in_task(events: [Event], first: Int, at: Int) -> Bool {
  at == first or stays_open(events, first, at)
}

pub spec fn is_pair(events: [Event], first: Int, last: Int) -> Bool {
  stays_open(events, first, last)
    and last < events.size
    and level(events, last + 1) == level(events, first)
}

spec fn has_no_ending(events: [Event], first: Int) -> Bool {
  stays_open(events, first, events.size)
}

spec fn has_no_beginning(events: [Event], last: Int) -> Bool {
  0 <= last < events.size
    and every count in 0..last + 1 { level(events, count) > level(events, last + 1) }
}

// The same, as a report shows it: each kept task has the name, start and end that it had.
pub proof fn no_task_changes(kept: [Event], original: [Event], places: [Int]) {
  require is_picked_from(kept, original, places), keeps_pairs(kept, original, places)
  claim every task in nest(kept).tasks {
    any was in nest(original).tasks {
      was.beginning.at == places[task.beginning.at] and looks_the_same(task, was)
    }
  } by {
    prove original[places[task.beginning.at]].action is :begin(_, _)
    if nest(original).tasks.first_where(was => was.beginning.at == places[task.beginning.at])
        is some(was) {
      same_task(kept, original, places, task, was)
    }
  }
}

pub spec fn looks_the_same(task: Task, was: Task) -> Bool {
  task.beginning.name == was.beginning.name
    and task.beginning.frame == was.beginning.frame
    and task.beginning.time == was.beginning.time
    and task.ending?.time == was.ending?.time
}

pub spec fn has_stages(found: [Frame], stages: [Frame]) -> Bool {
  every stage in stages {
    any seen in found {
      seen.number == stage.number and looks_the_same(seen.task, stage.task)
    }
  }
}
