// Finds the complete delays that a loss may have changed.
import ./delays { Delay }
import ./events { FrameNumber }
import ./losses
import ./traces { Trace }

// Returns their frames' numbers, in rising order.
pub fn find(trace: Trace, candidates: [Delay]) -> List<FrameNumber> {
  lost = losses.index(trace)
  var numbers = List<FrameNumber>()
  for delay in candidates {
    if delay.span is some(span) and lost.touch(span) { numbers.push(delay.number) }
  }

  numbers.sort()
  numbers
}
