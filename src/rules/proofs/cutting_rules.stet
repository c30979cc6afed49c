// Why leaving out whole tasks doesn't change how the other events pair up.
part of cutting_rules

// Among the first `count` events, no task that was open at a kept event ends unless its ending is
// kept, and no task that's left out has a kept event inside it.
pub spec fn drops_whole_tasks(original: [Event], places: [Int], count: Int) -> Bool {
  every index, place in places {
    0 <= place < count <= original.size
      and level(original, place) == kept_level(original, places[..index], place)
      and every later in place + 1..next_place(places, index + 1, count) + 1 {
        level(original, later) >= level(original, place + 1)
      }
  }
}

// The level that the next kept event has to be at, if it's the one at `at`.
pub spec fn kept_level(original: [Event], places: [Int], at: Int) -> Int {
  if places.last() is some(last) { level(original, last + 1) } else { lowest_level(original, at) }
}

spec fn next_place(places: [Int], index: Int, end: Int) -> Int { places.get(index) else end }

pub proof fn dropping_whole_tasks_keeps_pairs(kept: [Event], original: [Event], places: [Int]) {
  require is_picked_from(kept, original, places), drops_whole_tasks(original, places, original.size)
  claim keeps_pairs(kept, original, places)

  // A kept event's level differs from its original's by the same amount throughout.
  prove every index in 0..places.size {
    level(original, places[index]) == level(original, places[0]) + level(kept, index)
      and level(original, places[index] + 1) == level(original, places[0]) + level(kept, index + 1)
  }

  // So a task that's open in the cut was open in the original, up to the next kept event.
  prove every first in 0..places.size {
    every end in first + 1..places.size + 1 {
      if stays_open(kept, first, end) {
        stays_open(original, places[first], next_place(places, end, original.size))
      }
    }
  } by {
    stays_above(kept, original, places, first, end, level(kept, first))
  }

  prove every last in 0..places.size {
    if has_no_beginning(kept, last) { has_no_beginning(original, places[last]) }
  } by {
    stays_above(kept, original, places, 0, last, level(kept, last + 1))
  }
}

pub proof fn dropping_whole_tasks_keeps_lone_endings(original: [Event], places: [Int]) {
  require drops_whole_tasks(original, places, original.size)
  claim keeps_lone_endings(original, places)

  prove every last in 0..original.size {
    if has_no_beginning(original, last) and places.size > 0 and places[0] <= last {
      places.has(last)
    }
  } by {
    reaches_lone_ending(original, places, 0, last)
  }
}

// What's left out after a kept event never goes below its level, and a lone ending does.
proof fn reaches_lone_ending(original: [Event], places: [Int], index: Int, last: Int) {
  require drops_whole_tasks(original, places, original.size), has_no_beginning(original, last)
  require 0 <= index < places.size, places[index] <= last
  claim places.has(last)
  decreases places.size - index

  if places.get(index + 1) is some(next) and next <= last {
    reaches_lone_ending(original, places, index + 1, last)
  }
}

pub proof fn dropping_whole_tasks_keeps_tasks_around(original: [Event], places: [Int]) {
  require drops_whole_tasks(original, places, original.size), places.is_sorted()
  claim keeps_tasks_around(original, places)
}

proof fn levels_agree(kept: [Event], original: [Event], places: [Int], index: Int) {
  require is_picked_from(kept, original, places), drops_whole_tasks(original, places, original.size)
  require 0 <= index < places.size
  claim level(original, places[index]) == level(original, places[0]) + level(kept, index)
  claim level(original, places[index] + 1) == level(original, places[0]) + level(kept, index + 1)

  if index > 0 { levels_agree(kept, original, places, index - 1) }
}

// If some kept events stay above a level, so do the events that were left out after each of them.
proof fn stays_above(
  kept: [Event],
  original: [Event],
  places: [Int],
  first: Int,
  end: Int,
  floor: Int,
) {
  require is_picked_from(kept, original, places), drops_whole_tasks(original, places, original.size)
  require 0 <= first <= end <= places.size, first < places.size
  require every count in first + 1..end + 1 { level(kept, count) > floor }
  claim every count in places[first] + 1..next_place(places, end, original.size) + 1 {
    level(original, count) > level(original, places[0]) + floor
  }

  if end > first {
    stays_above(kept, original, places, first, end - 1, floor)
    levels_agree(kept, original, places, end - 1)
  }
}

// A kept task looks like the original one that has its beginning, since each has only one ending.
pub proof fn same_task(kept: [Event], original: [Event], places: [Int], task: Task, was: Task) {
  require is_picked_from(kept, original, places), keeps_pairs(kept, original, places)
  require is_paired_rightly(kept, task, kept.size), is_paired_rightly(original, was, original.size)
  require was.beginning.at == places[task.beginning.at]
  claim looks_the_same(task, was)
}

// If a frame's beginning is kept, it's found in the cut as it was in the original.
pub proof fn frame_is_found(cut: Trace, trace: Trace, sources: [Source], frame: Frame) {
  require is_cut_from(cut.stretches, trace.stretches, sources), frame.is_in(trace)
  require is_kept(sources, frame.stretch, frame.task.beginning.at)
  claim any seen in frames.find_all(cut) {
    seen.number == frame.number and looks_the_same(seen.task, frame.task)
  }

  if sources.find_where(
    source => source.stretch == frame.stretch and source.places.has(frame.task.beginning.at)
  ) is some(index) {
    spec places = sources[index].places
    spec kept = cut.stretches[index].events
    if places.find(frame.task.beginning.at) is some(at) {
      if frames.find_all(cut)
            .first_where(seen => seen.stretch == index and seen.task.beginning.at == at)
          is some(seen) {
        same_task(kept, trace.stretches[frame.stretch].events, places, seen.task, frame.task)
      }
    }
  }
}

pub proof fn stages_are_found(cut: Trace, trace: Trace, sources: [Source], stages: [Frame]) {
  require is_cut_from(cut.stretches, trace.stretches, sources), frames.are_stages_in(stages, trace)
  require every stage in stages { is_kept(sources, stage.stretch, stage.task.beginning.at) }
  claim if frames.find_all(cut) returns found { has_stages(found, stages) }

  prove every stage in stages {
    if frames.find_all(cut) returns found {
      any seen in found {
        seen.number == stage.number and looks_the_same(seen.task, stage.task)
      }
    }
  } by {
    frame_is_found(cut, trace, sources, stage)
  }
}
