// The report of the `summary` command: what each thread lost, and where the time went.
import ../losses { Loss }
import ../milliseconds
import ../totals { Totals }
import ../traces { Trace }
import ./tables
import ./wording

pub fn text(trace: Trace) -> Text { "{thread_table(trace)}\n{task_table(totals.of(trace))}" }

fn thread_table(trace: Trace) -> Text {
  var rows: List<List<Text>> = [["thread", "events", "losses"]]
  for stretches in trace.stretches.chunks_by(stretch => stretch.thread) {
    var event_count = 0, loss_count = 0, lost = Loss {}
    for stretch in stretches {
      event_count += stretch.events.size
      if stretch.loss_before is some(loss) {
        loss_count += 1
        lost = lost.plus(loss)
      }
    }

    var row: List<Text> = [
      wording.thread(trace, stretches[0].thread),
      "{event_count}",
      "{loss_count}",
    ]
    if loss_count > 0 { row.push(wording.loss(lost)) }
    rows.push(row)
  }

  tables.text(rows, [:left, :right, :right])
}

fn task_table(sums: Totals) -> Text {
  var rows: List<List<Text>> = [["task", "total (ms)", "complete", "incomplete"]]
  for entry in sums.by_name.entry_list()
      .sorted_by(entry => (-entry.value.duration, entry.key[..])) {
    total = entry.value
    duration = if total.complete > 0 { milliseconds.text(total.duration) } else { "-" }
    rows.push([wording.name(entry.key), duration, "{total.complete}", "{total.incomplete}"])
  }

  if sums.without_beginning > 0 {
    rows.push(["(no beginning)", "-", "0", "{sums.without_beginning}"])
  }

  tables.text(rows, [:left, :right, :right, :right])
}
