// The report of the `frames` command: each stage of each frame, with the slowest first.
import ../frames
import ../milliseconds
import ../traces { Trace }
import ./tables
import ./wording

pub fn text(trace: Trace) -> Text {
  var rows: List<List<Text>> = [["frame", "start (ms)", "duration (ms)", "thread"]]
  for frame in frames.find_all(trace).sorted_by(frame => frame.rank()) {
    rows.push([
      "{frame.number}",
      milliseconds.text(frame.task.beginning.time),
      frame.task.duration().map(duration => milliseconds.text(duration)) else "incomplete",
      wording.thread(trace, trace.stretches[frame.stretch].thread),
    ])
  }

  tables.text(rows, [:right, :right, :right])
}
