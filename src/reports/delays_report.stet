// The report of the `delays` command: each frame's delay, with the longest first.
import ../delays { Delay }
import ../milliseconds { Threshold }
import ./tables

pub fn text(delays: [Delay], budget: Threshold?) -> Text {
  var shown = delays.filter(delay => not is_within(delay, budget))
  shown.sort_by(delay => delay.rank())

  var rows: List<List<Text>> = [["frame", "requested (ms)", "delay (ms)", "stages"]]
  for delay in shown { rows.push(row(delay)) }
  report = tables.text(rows, [:right, :right, :right, :right])
  if budget is none { return report }

  incomplete = shown.count(delay => delay.span is none)
  (over, within) = (shown.size - incomplete, delays.size - shown.size)
  "{report}Over budget: {over}. Within: {within}. Incomplete: {incomplete}.\n"
}

fn row(delay: Delay) -> List<Text> {
  [
    "{delay.number}",
    delay.span.map(span => milliseconds.text(span.requested)) else "?",
    delay.span.map(span => milliseconds.text(span.duration())) else "incomplete",
    "{delay.stages.size}",
  ]
}

fn is_within(delay: Delay, budget: Threshold?) -> Bool {
  delay.span is some(span) and budget is some(given) and span.duration() <= given.nanoseconds
}
