// What `delays` and `extract` say when their answer may mislead. Each warning is one line.
import ../delays { Delay }
import ../events { FrameNumber }
import ../extract/subjects { Choice }
import ../milliseconds
import ../reports/wording
import ../traces { Trace }
import ./doubts
import ./loop_names
import ./lower_bounds { LowerBound }

pub fn for_delays(trace: Trace, loops: Set<Text>, found: [Delay]) -> List<Text> {
  var lines = unmatched_loops(trace, loops)
  if delays_in_doubt(trace, loops, found) is some(line) { lines.push(line) }
  lines
}

pub fn for_extract(trace: Trace, loops: Set<Text>, choice: Choice) -> List<Text> {
  var lines = match choice.subject {
    :frame(_) => unmatched_loops(trace, loops)
    :delay(delay) => for_delays(trace, loops, [delay])
  }

  if choice.slower is some(bound) { lines.push(slower_frame(bound)) }
  lines
}

fn unmatched_loops(trace: Trace, loops: Set<Text>) -> List<Text> {
  loop_names.unmatched(trace, loops).map(name => "no loop is named {wording.name(name)}")
}

fn delays_in_doubt(trace: Trace, loops: Set<Text>, candidates: [Delay]) -> Text? {
  numbers = doubts.find(trace, loops, candidates)
  if numbers.is_empty() { return none }
  noun = if numbers.size == 1 { "frame" } else { "frames" }
  "a loss may have changed the delay of {noun} {ranges(numbers)}"
}

fn slower_frame(bound: LowerBound) -> Text {
  "frame {bound.number} is incomplete, but took at least {milliseconds.text(bound.duration)} ms"
}

// The numbers have to rise.
fn ranges(numbers: [FrameNumber]) -> Text {
  var parts = List<Text>(), start = 0
  for at, number in numbers {
    if numbers.get(at + 1) is some(next) and next - 1 == number { continue }
    parts.push(if start == at { "{number}" } else { "{numbers[start]}-{number}" })
    start = at + 1
  }

  parts.join(", ")
}

expect ranges([0, 1, 2, 4, 6, 7]) == "0-2, 4, 6-7"
expect ranges([Int.max_value() - 1, Int.max_value()]) == "9223372036854775806-9223372036854775807"
