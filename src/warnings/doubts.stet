// Finds the complete delays that a loss may have changed.
import ../delays { Delay }
import ../events { FrameNumber }
import ../nesting
import ../rules/warning_rules { is_in_doubt }
import ../traces { Trace }
import ./lost_time

// Returns their frames' numbers, in rising order.
pub fn find(trace: Trace, loops: Set<Text>, candidates: [Delay]) -> List<FrameNumber> {
  claim result
    == candidates
      .filter(delay => is_in_doubt(trace, loops, delay))
      .map(delay => delay.number)
      .sorted()

  lost = lost_time.index(trace)

  // A task with no beginning may be one of the loops, and then its stages have the wrong triggers.
  in_unknown_loop = trace.stretches.map(stretch => {
    if loops.is_empty() { 0 } else { nesting.unbegun_count(stretch.events) }
  })

  var numbers = List<FrameNumber>()
  for at, delay in candidates {
    invariant numbers
      == candidates[..at].filter(done => is_in_doubt(trace, loops, done)).map(done => done.number)

    span = delay.span else continue
    if lost.touches(span)
        or delay.stages.any(stage => stage.task.beginning.at < in_unknown_loop[stage.stretch]) {
      numbers.push(delay.number)
    }
  }

  numbers.sort()
  numbers
}
