// The report of the `tasks` command: each thread's tasks as a tree.
import ../events { Event, ThreadId }
import ../milliseconds
import ../nesting { Task }
import ../traces { Trace }
import ./wording

const narrowest_column = 14

// Deeper tasks show their depth as a number, or the report's size would grow with its square.
const deepest_indent = 40

// Passes the report to `add` a piece at a time, since it's larger than the trace.
pub fn write<E>(trace: Trace, only_thread: ThreadId?, add: fn([u8]) fails E) {
  width = column_width(trace)
  add(row(width, "start (ms)", "duration (ms)", 0, "task"))
  for stretches in trace.stretches.chunks_by(stretch => stretch.thread) {
    thread = stretches[0].thread
    if only_thread is some(wanted) and thread != wanted { continue }
    add("\n{wording.thread(trace, thread)}\n")
    for stretch in stretches {
      if stretch.loss_before is some(loss) { add("  -- loss: {wording.loss(loss)} --\n") }
      write_stretch(stretch.events, width, add)
    }
  }
}

// A time that stuck out of its column would look like nesting. No start or duration is above the
// latest time, which can be in any stretch, since a clock can go back across a loss.
fn column_width(trace: Trace) -> Size {
  latest = trace.stretches.filter_map(stretch => stretch.events.last()?.time).max()
    else return narrowest_column
  max(milliseconds.text(latest).size, narrowest_column)
}

fn write_stretch<E>(events: [Event], width: Size, add: fn([u8]) fails E) {
  nested = nesting.nest(events)
  var depth = 0, tasks_shown = 0
  for ending in reverse nested.lone_endings {
    note = "[incomplete: no beginning, ends at {milliseconds.text(ending.time)}]"
    add(row(width, "?", "?", depth, note))
    depth += 1
  }

  for event in events {
    match event.action {
      :begin(_, _) => {
        add(task_row(width, nested.tasks[tasks_shown], depth))
        tasks_shown += 1
        depth += 1
      }
      :end => depth -= 1
      :post(link) =>
        add(row(width, milliseconds.text(event.time), "", depth, "-> posts link {link}"))
      :receive(link) =>
        add(row(width, milliseconds.text(event.time), "", depth, "<- receives link {link}"))
    }
  }
}

fn task_row(width: Size, task: Task, depth: Size) -> Text {
  start = milliseconds.text(task.beginning.time)
  var title = wording.name(task.beginning.name.value)
  if task.beginning.frame is some(frame) { title.add(" (frame {frame})") }
  duration =
    task.duration() else return row(width, start, "?", depth, "{title} [incomplete: no ending]")
  row(width, start, milliseconds.text(duration), depth, title)
}

fn row(width: Size, start: Str, duration: Str, depth: Size, title: Str) -> Text {
  var indent = "  ".repeat(min(depth, deepest_indent))
  if depth > deepest_indent { indent.add("(depth {depth}) ") }
  "{start.pad_start(width)} {duration.pad_start(width)}  {indent}{title}\n"
}
