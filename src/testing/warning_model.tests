// A slow model of the warnings that README.md gives a drawn recording.
import ../delays { Delay }
import ../events { Event, Time }
import ../milliseconds
import ./drawn { Recording }
import ./models { tasks_around }

fn is_lost_at(recording: Recording, moment: Time) -> Bool {
  for runs in recording.threads {
    for split in 1..runs.size {
      before = runs[..split].flat_map(run => run).last()?.time else Int.min_value()
      after = runs[split..].flat_map(run => run).first()?.time else Int.max_value()
      if before <= moment <= after or after <= moment <= before { return true }
    }
  }

  false
}

fn is_in_doubt(recording: Recording, loops: Set<Text>, delay: Delay) -> Bool {
  span = delay.span else return false
  for moment in span.requested..=span.ended {
    if is_lost_at(recording, moment) { return true }
  }

  stretches = recording.trace().stretches
  not loops.is_empty() and delay.stages.any(stage => {
    tasks_around(stretches[stage.stretch].events, stage.task.beginning.at)[0].0 < 0
  })
}

pub fn doubt_warning(recording: Recording, loops: Set<Text>, shown: [Delay]) -> Text {
  numbers = shown
    .filter(delay => is_in_doubt(recording, loops, delay))
    .map(delay => Int(delay.number))
    .sorted()
  if numbers.is_empty() { return "" }

  var list = ""
  for number in numbers {
    if not numbers.has(number - 1) {
      list.add(", {number}")
    } else if not numbers.has(number + 1) {
      list.add("-{number}")
    }
  }

  noun = if numbers.size == 1 { "frame" } else { "frames" }
  "salvage: a loss may have changed the delay of {noun} {list.trim_prefix(", ")}\n"
}

// `shown` is the time to the stage's ending, or else to the end of its run.
data Stage { number: Int, shown: Int, has_ending: Bool }

fn stage_at(run: [Event], first: Int) -> Stage? {
  :begin(_, some(number)) = run[first].action else return none
  var last = first, depth = 1
  while depth > 0 and last + 1 < run.size {
    last += 1
    if run[last].action is :begin(_, _) { depth += 1 }
    if run[last].action is :end { depth -= 1 }
  }

  Stage { number, shown: run[last].time - run[first].time, has_ending: depth == 0 }
}

fn stages_in(recording: Recording) -> List<Stage> {
  var stages = List<Stage>()
  for run in recording.threads.flat_map(runs => runs) {
    for first in 0..run.size {
      if stage_at(run, first) is some(stage) { stages.push(stage) }
    }
  }

  stages
}

// This is for `extract` with no options. It's none if there's no complete frame.
pub fn slower_frame_warning(recording: Recording) -> Text? {
  chosen =
    try stages_in(recording).filter(stage => stage.has_ending).map(stage => stage.shown).max()
  slower_warning(stages_in(recording).filter(stage => not stage.has_ending), chosen)
}

pub fn slower_delay_warning(recording: Recording, all: [Delay], chosen: Delay) -> Text {
  incomplete = all.filter(delay => delay.span is none).map(delay => Int(delay.number))
  span = chosen.span else panic("the chosen delay is complete")
  slower_warning(
    stages_in(recording).filter(stage => incomplete.has(stage.number)),
    span.duration(),
  )
}

fn slower_warning(stages: [Stage], chosen: Int) -> Text {
  for stage in stages.sorted_by(stage => stage.number) {
    if stage.shown > chosen and stages.all(other => other.shown <= stage.shown) {
      time = milliseconds.text(stage.shown)
      return "salvage: frame {stage.number} is incomplete, but took at least {time} ms\n"
    }
  }

  ""
}

fn has_loop(recording: Recording, name: Str) -> Bool {
  for run in recording.threads.flat_map(runs => runs) {
    for at, event in run {
      :begin(own, none) = event.action else continue
      if own.value == name and tasks_around(run, at).size == 1 { return true }
    }
  }

  false
}

pub fn loop_warnings(recording: Recording, names: [Text]) -> Text {
  var lines = ""
  for at, name in names {
    if names[..at].has(name) or has_loop(recording, name) { continue }
    lines.add("salvage: no loop is named {name}\n")
  }

  lines
}
