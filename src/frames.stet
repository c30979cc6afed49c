// Finds the tasks that draw frames, and ranks them by how long they took.
import ./events { FrameNumber }
import ./nesting { Task }
import ./traces { Trace }

// `stretch` is a position in the trace's stretches.
pub data Frame { number: FrameNumber, stretch: Size, task: Task }

// The trace has this frame, with this number, beginning and ending.
pub spec fn Frame.is_in(self, trace: Trace) -> Bool {
  stretch = trace.stretches.get(@stretch) else return false
  @task.beginning.frame == @number
    and nesting.is_paired_rightly(stretch.events, @task, stretch.events.size)
}

// These are some of the stages of one frame.
pub spec fn are_stages_in(stages: [Frame], trace: Trace) -> Bool {
  stages.size > 0
    and every stage in stages { stage.is_in(trace) and stage.number == stages[0].number }
}

// An incomplete frame lasts to the end of its stretch.
pub spec fn Frame.last_position(self, trace: Trace) -> Int {
  if @task.ending is some(ending) { return ending.at }
  (trace.stretches.get(@stretch)?.events.size else 0) - 1
}

spec fn has_frame_at(frames: [Frame], stretch: Int, at: Int) -> Bool {
  any frame in frames { frame.stretch == stretch and frame.task.beginning.at == at }
}

pub fn find_all(trace: Trace) -> List<Frame> {
  // No frame is made up, and none is missed.
  claim every frame in result { frame.is_in(trace) }
  claim every position, stretch in trace.stretches {
    every at, event in stretch.events {
      if event.action is :begin(_, some(_)) { has_frame_at(result, position, at) }
    }
  }

  var found = List<Frame>()
  for position, stretch in trace.stretches {
    tasks = nesting.nest(stretch.events).tasks
    spec earlier = found
    for index, task in tasks {
      invariant earlier.is_prefix_of(found)
      invariant every frame in found { frame.is_in(trace) }
      invariant every done in 0..index {
        tasks[done].beginning.frame is none
          or has_frame_at(found, position, tasks[done].beginning.at)
      }

      if task.beginning.frame is some(number) {
        found.push(Frame { number, stretch: position, task })
      }
    }
  }

  found
}

// The slowest frames come first and the incomplete ones last. The earlier frame wins a tie.
pub fn Frame.rank(self) -> (Bool, Int, Int) {
  start = @task.beginning.time
  if @task.duration() is some(duration) { (false, -duration, start) } else { (true, 0, start) }
}

pub fn slowest(frames: [Frame]) -> Frame? {
  claim (result is not none) == frames.any(frame => frame.task.ending is not none)
  claim if result is some(chosen) {
    frames.has(chosen) and chosen.task.duration() is some(longest) and every frame in frames {
      if frame.task.duration() is some(duration) { duration <= longest }
    }
  }

  first = try frames.min_by(frame => frame.rank())
  if first.task.ending is none { return none }
  first
}

// Several tasks can have one frame's number, such as its stages on different threads.
pub fn with_number(frames: [Frame], number: FrameNumber) -> Frame? {
  claim (result is not none) == frames.any(frame => frame.number == number)
  claim if result is some(chosen) { frames.has(chosen) and chosen.number == number }

  matching = frames.filter(frame => frame.number == number)
  try matching.min_by(frame => frame.rank())
}
