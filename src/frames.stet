// Finds the tasks that draw frames, and ranks them by how long they took.
import unicode
import ./events { FrameNumber }
import ./milliseconds
import ./nesting { Task }
import ./traces { Trace }
import ./wording

// `stretch` is a position in the trace's stretches.
pub data Frame { number: FrameNumber, stretch: Size, task: Task }

pub fn find_all(trace: Trace) -> List<Frame> {
  var found = List<Frame>()
  for position, stretch in trace.stretches {
    for task in nesting.nest(stretch.events).tasks {
      if task.beginning.frame is some(number) {
        found.push(Frame { number, stretch: position, task })
      }
    }
  }

  found
}

// The slowest frames come first and the incomplete ones last. The earlier frame wins a tie.
fn Frame.rank(self) -> (Bool, Int, Int) {
  start = @task.beginning.time
  if @task.duration() is some(duration) { (false, -duration, start) } else { (true, 0, start) }
}

pub fn slowest(frames: [Frame]) -> Frame? {
  claim (result is not none) == frames.any(frame => frame.task.ending is not none)
  claim if result is some(chosen) {
    frames.has(chosen) and chosen.task.duration() is some(longest) and every frame in frames {
      if frame.task.duration() is some(duration) { duration <= longest }
    }
  }

  first = try frames.min_by(frame => frame.rank())
  if first.task.ending is none { return none }
  first
}

// Several tasks can have one frame's number, such as its stages on different threads.
pub fn with_number(frames: [Frame], number: FrameNumber) -> Frame? {
  matching = frames.filter(frame => frame.number == number)
  try matching.min_by(frame => frame.rank())
}

// The report of the `frames` command.
pub fn text(trace: Trace) -> Text {
  var rows: List<List<Text>> = [["frame", "start (ms)", "duration (ms)", "thread"]]
  for frame in find_all(trace).sorted_by(frame => frame.rank()) {
    rows.push([
      "{frame.number}",
      milliseconds.text(frame.task.beginning.time),
      frame.task.duration().map(duration => milliseconds.text(duration)) else "incomplete",
      wording.thread(trace, trace.stretches[frame.stretch].thread),
    ])
  }

  unicode.format_table(rows, [:right, :right, :right])
}
