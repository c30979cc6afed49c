// Random traces of three threads. There are three kinds, since each reaches cases that the others
// rarely or never do.
// - `tangled_trace` is for comparing links, cuts, delays and waits with a slow model. It has many
//   incomplete tasks, frames with several stages, and posts that are missing, repeated or late.
// - `whole_trace` is for comparing an answer with the truth. It has nothing wrong with it, until
//   `with_losses` takes some events out.
// - `Recording.draw` is for running a command, and for the warnings. It can be saved as a file with
//   every loss in it, and it has repeated names, losses with no event on one side, and clocks that
//   go back.
import random
import ../events { Action, Event, Name, Time }
import ../format/encoder { Encoder }
import ../losses { Loss }
import ../nesting
import ../traces { Stretch, Trace }

// Tangled and whole traces name their tasks "task 0" to "task 119". These are ways to choose loops
// among them.
pub type Loops = no_task | every_other_task | every_task

pub fn Loops.names(self) -> Set<Text> {
  var names = Set<Text>()
  for number in 0..120 {
    if self is :every_task or (self is :every_other_task and number % 2 == 0) {
      names.add("task {number}")
    }
  }

  names
}

// Makes three threads with many links and some losses. Times can tie, and each task's name is
// unique. Stray endings, which have no beginning, leave much of a thread's time in incomplete
// tasks.
pub fn tangled_trace(seed: u64, has_stray_endings: Bool = true) -> Trace {
  var rng = random.new(seed), time = 0, links_posted = 0
  var threads = List.filled(3, List.filled(1, List<Event>()))
  for step in 0..120 {
    time += rng.below(3)
    thread = rng.below(3)
    name = Frozen.of("task {step}")
    action: Action<Name> = match rng.below(24) {
      0..=3 => :begin(name, none)
      4..=5 => :begin(name, rng.below(8))
      6..=12 => :end
      13..=16 => {
        links_posted += 1
        :post(links_posted)
      }
      17 => :post(rng.below(links_posted + 1))
      18..=22 => :receive(rng.below(links_posted + 2))
      else => {
        threads[thread].push([])
        continue
      }
    }

    edit run = threads[thread][threads[thread].size - 1]
    run.push(Event { time, action })
    if not has_stray_endings and not nesting.nest(run).lone_endings.is_empty() { _ = run.pop() }
  }

  var stretches = List<Stretch>()
  for thread, runs in threads {
    for index, events in runs {
      stretches.push(Stretch(thread, if index > 0 { Loss { missing: 1 } } else { none }, events))
    }
  }

  Trace { thread_names: Map.of_pairs([(0, "A"), (1, "B"), (2, "C")]), stretches }
}

// Makes a trace of three threads that lost nothing. Every task ends, each frame has its own
// number, and each link is posted once before it's received.
pub fn whole_trace(edit rng: random.Rng) -> Trace {
  var threads = List.filled(3, List<Event>()), depths = [0; 3], links_posted = 0
  for time in 0..120 {
    thread = rng.below(3)
    name = Frozen.of("task {time}")
    action: Action<Name> = match rng.below(12) {
      0..=1 => :begin(name, none)
      2 => :begin(name, time)
      3..=7 if depths[thread] > 0 => :end
      8..=9 if links_posted > 0 => :receive(max(links_posted - rng.below(3), 1))
      else => {
        links_posted += 1
        :post(links_posted)
      }
    }

    if action is :begin(_, _) { depths[thread] += 1 }
    if action is :end { depths[thread] -= 1 }
    threads[thread].push(Event { time, action })
  }

  var stretches = List<Stretch>()
  for thread, events in threads {
    endings = List.filled(depths[thread], Event { time: 120, action: :end })
    stretches.push(Stretch(thread, none, events + endings))
  }

  Trace { thread_names: Map.of_pairs([(0, "A"), (1, "B"), (2, "C")]), stretches }
}

// Takes a few events out of each stretch.
pub fn with_losses(trace: Trace, edit rng: random.Rng) -> Trace {
  var stretches = List<Stretch>()
  for stretch in trace.stretches {
    first = rng.below(stretch.events.size + 1)
    end = min(first + rng.below(6), stretch.events.size)
    stretches.push(Stretch(stretch.thread, stretch.loss_before, stretch.events[..first]))
    stretches.push(Stretch(stretch.thread, Loss { missing: 1 }, stretch.events[end..]))
  }

  Trace { thread_names: trace.thread_names, stretches }
}

// A loss comes between each of a thread's runs and the next. Any run can be empty.
pub data Recording { threads: List<List<List<Event>>> }

const task_names: List<Text> = ["A", "B", "C"]

// Most tasks are short and complete, so that a loss is near some frames and not others. Times often
// tie, and a thread's clock can go back across a loss.
pub fn Recording.draw(seed: u64) -> Recording {
  var rng = random.new(seed), time = 10, links_posted = 0
  var threads = List.filled(3, List.filled(1, List<Event>()))
  var depths = [0; 3], lags = [0; 3]
  for step in 0..rng.below(80) {
    time += rng.below(2)
    thread = rng.below(3)
    name = Frozen.of(task_names[rng.below(task_names.size)])
    is_closing = depths[thread] > 0 and rng.below(2) == 0
    action: Action<Name> = match if is_closing { 0 } else { rng.below(23) } {
      0 => :end
      1..=4 => :begin(name, none)
      5..=13 => :begin(name, step / 4 + rng.below(2))
      14..=16 => {
        links_posted += 1
        :post(links_posted)
      }
      17..=20 => :receive(links_posted)
      else => {
        threads[thread].push([])
        lags[thread] = if rng.below(4) == 0 { rng.below(10) } else { 0 }
        continue
      }
    }

    if action is :begin(_, _) { depths[thread] += 1 }
    if action is :end and depths[thread] > 0 { depths[thread] -= 1 }
    edit run = threads[thread][threads[thread].size - 1]
    run.push(Event { time: time - lags[thread], action })
  }

  // Some threads finish by ending a long task that has no beginning, such as a loop.
  for thread in 0..3 {
    if rng.below(2) == 0 { continue }
    edit run = threads[thread][threads[thread].size - 1]
    run.grow_by(depths[thread] + 1, Event { time, action: :end })
  }

  Recording { threads }
}

pub fn Recording.file(self) -> List<u8> {
  var file = List<u8>()
  for thread, runs in @threads {
    var encoder = Encoder.new(thread, "T")
    for index, run in runs {
      file.append(encoder.encode(run, if index > 0 { :reset_after_gap } else { :reset }).encode())
    }
  }

  file
}

pub fn Recording.trace(self) -> Trace { traces.salvage(@file()).trace }

pub fn Recording.slowed(take self, factor: Int) -> Recording {
  for edit runs in @threads {
    for edit run in runs {
      for edit event in run { event.time *= factor }
    }
  }

  self
}

pub fn Recording.times(self) -> List<Time> {
  @threads.flat_map(runs => runs).flat_map(run => run).map(event => event.time)
}
