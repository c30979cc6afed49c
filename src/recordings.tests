// Drawn recordings with losses, and a slow model of the warnings that README.md gives them.
import random
import ./delays { Delay }
import ./events { Action, Event, Name, Time }
import ./format/encoder { Encoder }
import ./helpers { tasks_around }
import ./milliseconds
import ./traces { Trace }

// A loss comes between each of a thread's runs and the next. Any run can be empty.
pub data Recording { threads: List<List<List<Event>>> }

const task_names: List<Text> = ["A", "B", "C"]

// Most tasks are short and complete, so that a loss is near some frames and not others. Times often
// tie, and a thread's clock can go back across a loss.
pub fn Recording.draw(seed: u64) -> Recording {
  var rng = random.new(seed), time = 10, links_posted = 0
  var threads = List.filled(3, List.filled(1, List<Event>()))
  var depths = [0; 3], lags = [0; 3]
  for step in 0..rng.below(80) {
    time += rng.below(2)
    thread = rng.below(3)
    name = Frozen.of(task_names[rng.below(task_names.size)])
    is_closing = depths[thread] > 0 and rng.below(2) == 0
    action: Action<Name> = match if is_closing { 0 } else { rng.below(23) } {
      0 => :end
      1..=4 => :begin(name, none)
      5..=13 => :begin(name, step / 4 + rng.below(2))
      14..=16 => {
        links_posted += 1
        :post(links_posted)
      }
      17..=20 => :receive(links_posted)
      else => {
        threads[thread].push([])
        lags[thread] = if rng.below(4) == 0 { rng.below(10) } else { 0 }
        continue
      }
    }

    if action is :begin(_, _) { depths[thread] += 1 }
    if action is :end and depths[thread] > 0 { depths[thread] -= 1 }
    edit run = threads[thread][threads[thread].size - 1]
    run.push(Event { time: time - lags[thread], action })
  }

  // Some threads finish by ending a long task that has no beginning, such as a loop.
  for thread in 0..3 {
    if rng.below(2) == 0 { continue }
    edit run = threads[thread][threads[thread].size - 1]
    run.grow_by(depths[thread] + 1, Event { time, action: :end })
  }

  Recording { threads }
}

pub fn Recording.file(self) -> List<u8> {
  var file = List<u8>()
  for thread, runs in @threads {
    var encoder = Encoder.new(thread, "T")
    for index, run in runs {
      file.append(encoder.encode(run, if index > 0 { :reset_after_gap } else { :reset }).encode())
    }
  }

  file
}

pub fn Recording.trace(self) -> Trace { traces.salvage(@file()).trace }

fn Recording.is_lost_at(self, moment: Time) -> Bool {
  for runs in @threads {
    for split in 1..runs.size {
      before = runs[..split].flat_map(run => run).last()?.time else Int.min_value()
      after = runs[split..].flat_map(run => run).first()?.time else Int.max_value()
      if before <= moment <= after or after <= moment <= before { return true }
    }
  }

  false
}

fn Recording.is_in_doubt(self, loops: Set<Text>, delay: Delay) -> Bool {
  span = delay.span else return false
  for moment in span.requested..=span.ended {
    if @is_lost_at(moment) { return true }
  }

  stretches = @trace().stretches
  not loops.is_empty() and delay.stages.any(stage => {
    tasks_around(stretches[stage.stretch].events, stage.task.beginning.at)[0].0 < 0
  })
}

pub fn Recording.doubt_warning(self, loops: Set<Text>, shown: [Delay]) -> Text {
  numbers =
    shown.filter(delay => @is_in_doubt(loops, delay)).map(delay => Int(delay.number)).sorted()
  if numbers.is_empty() { return "" }

  var list = ""
  for number in numbers {
    if not numbers.has(number - 1) {
      list.add(", {number}")
    } else if not numbers.has(number + 1) {
      list.add("-{number}")
    }
  }

  noun = if numbers.size == 1 { "frame" } else { "frames" }
  "salvage: a loss may have changed the delay of {noun} {list.trim_prefix(", ")}\n"
}

// `shown` is the time to the stage's ending, or else to the end of its run.
data Stage { number: Int, shown: Int, has_ending: Bool }

fn stage_at(run: [Event], first: Int) -> Stage? {
  :begin(_, some(number)) = run[first].action else return none
  var last = first, depth = 1
  while depth > 0 and last + 1 < run.size {
    last += 1
    if run[last].action is :begin(_, _) { depth += 1 }
    if run[last].action is :end { depth -= 1 }
  }

  Stage { number, shown: run[last].time - run[first].time, has_ending: depth == 0 }
}

fn Recording.stages(self) -> List<Stage> {
  var stages = List<Stage>()
  for run in @threads.flat_map(runs => runs) {
    for first in 0..run.size {
      if stage_at(run, first) is some(stage) { stages.push(stage) }
    }
  }

  stages
}

// This is for `extract` with no options. It's none if there's no complete frame.
pub fn Recording.slower_frame_warning(self) -> Text? {
  chosen = try @stages().filter(stage => stage.has_ending).map(stage => stage.shown).max()
  slower_warning(@stages().filter(stage => not stage.has_ending), chosen)
}

pub fn Recording.slower_delay_warning(self, all: [Delay], chosen: Delay) -> Text {
  incomplete = all.filter(delay => delay.span is none).map(delay => Int(delay.number))
  span = chosen.span else panic("the chosen delay is complete")
  slower_warning(@stages().filter(stage => incomplete.has(stage.number)), span.duration())
}

fn slower_warning(stages: [Stage], chosen: Int) -> Text {
  for stage in stages.sorted_by(stage => stage.number) {
    if stage.shown > chosen and stages.all(other => other.shown <= stage.shown) {
      time = milliseconds.text(stage.shown)
      return "salvage: frame {stage.number} is incomplete, but took at least {time} ms\n"
    }
  }

  ""
}

pub fn Recording.slowed(take self, factor: Int) -> Recording {
  for edit runs in @threads {
    for edit run in runs {
      for edit event in run { event.time *= factor }
    }
  }

  self
}

pub fn Recording.times(self) -> List<Time> {
  @threads.flat_map(runs => runs).flat_map(run => run).map(event => event.time)
}

fn Recording.has_loop(self, name: Str) -> Bool {
  for run in @threads.flat_map(runs => runs) {
    for at, event in run {
      :begin(own, none) = event.action else continue
      if own.value == name and tasks_around(run, at).size == 1 { return true }
    }
  }

  false
}

pub fn Recording.loop_warnings(self, names: [Text]) -> Text {
  var lines = ""
  for at, name in names {
    if names[..at].has(name) or @has_loop(name) { continue }
    lines.add("salvage: no loop is named {name}\n")
  }

  lines
}
