// What `delays` and `extract` say when their answer may mislead. Each is one line, or none.
import ./delays { Delay }
import ./doubts
import ./events { FrameNumber }
import ./extraction { Subject }
import ./frames { Frame }
import ./lower_bounds
import ./milliseconds
import ./traces { Trace }

pub fn delays_in_doubt(trace: Trace, loops: Set<Text>, candidates: [Delay]) -> Text? {
  numbers = doubts.find(trace, loops, candidates)
  if numbers.is_empty() { return none }
  noun = if numbers.size == 1 { "frame" } else { "frames" }
  "a loss may have changed the delay of {noun} {ranges(numbers)}"
}

// `incomplete` has the stages that were passed over in choosing `chosen` as the slowest.
pub fn slower_frame(trace: Trace, chosen: Subject, incomplete: [Frame]) -> Text? {
  bound = try lower_bounds.highest_over(try chosen.duration(), incomplete, trace)
  "frame {bound.number} is incomplete, but took at least {milliseconds.text(bound.duration)} ms"
}

// The numbers have to rise.
fn ranges(numbers: [FrameNumber]) -> Text {
  var parts = List<Text>(), start = 0
  for at, number in numbers {
    if numbers.get(at + 1) is some(next) and next - 1 == number { continue }
    parts.push(if start == at { "{number}" } else { "{numbers[start]}-{number}" })
    start = at + 1
  }

  parts.join(", ")
}

expect ranges([0, 1, 2, 4, 6, 7]) == "0-2, 4, 6-7"
expect ranges([Int.max_value() - 1, Int.max_value()]) == "9223372036854775806-9223372036854775807"
