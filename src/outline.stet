// The report of the `tasks` command: each thread's tasks as a tree.
import ./events { Event, ThreadId }
import ./milliseconds
import ./nesting { Task }
import ./traces { Trace }
import ./wording

const column_width = 14

// Deeper tasks show their depth as a number, or the report's size would grow with its square.
const deepest_indent = 40

// Passes the report to `add` a piece at a time, since it's larger than the trace.
pub fn write<E>(trace: Trace, only_thread: ThreadId?, add: fn([u8]) fails E) {
  add(row("start (ms)", "duration (ms)", 0, "task"))
  for stretches in trace.stretches.chunks_by(stretch => stretch.thread) {
    thread = stretches[0].thread
    if only_thread is some(wanted) and thread != wanted { continue }
    add("\n{wording.thread(trace, thread)}\n")
    for stretch in stretches {
      if stretch.loss_before is some(loss) { add("  -- loss: {wording.loss(loss)} --\n") }
      write_stretch(stretch.events, add)
    }
  }
}

fn write_stretch<E>(events: [Event], add: fn([u8]) fails E) {
  nested = nesting.nest(events)
  var depth = 0, tasks_shown = 0
  for ending in reverse nested.lone_endings {
    note = "[incomplete: no beginning, ends at {milliseconds.text(ending.time)}]"
    add(row("?", "?", depth, note))
    depth += 1
  }

  for event in events {
    match event.action {
      :begin(_, _) => {
        add(task_row(nested.tasks[tasks_shown], depth))
        tasks_shown += 1
        depth += 1
      }
      :end => depth -= 1
      :post(link) => add(row(milliseconds.text(event.time), "", depth, "-> posts link {link}"))
      :receive(link) =>
        add(row(milliseconds.text(event.time), "", depth, "<- receives link {link}"))
    }
  }
}

fn task_row(task: Task, depth: Size) -> Text {
  start = milliseconds.text(task.beginning.time)
  var title = wording.name(task.beginning.name.value)
  if task.beginning.frame is some(frame) { title.add(" (frame {frame})") }
  duration = task.duration() else return row(start, "?", depth, "{title} [incomplete: no ending]")
  row(start, milliseconds.text(duration), depth, title)
}

fn row(start: Str, duration: Str, depth: Size, title: Str) -> Text {
  var indent = "  ".repeat(min(depth, deepest_indent))
  if depth > deepest_indent { indent.add("(depth {depth}) ") }
  "{start.pad_start(column_width)} {duration.pad_start(column_width)}  {indent}{title}\n"
}
