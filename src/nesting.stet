// Pairs beginnings with endings. It's given one stretch at a time, so no pair can span a loss.
import ./events { Event, FrameNumber, Name, Time }

// `at` is the event's position in its stretch.
pub data Beginning { at: Size, time: Time, name: Name, frame: FrameNumber? }
pub data Ending { at: Size, time: Time }

pub data Task { beginning: Beginning, ending: Ending? = none }

pub data Nesting {
  tasks: List<Task>,  // These are in the order that they began.

  // The tasks that these end began before the stretch, so each encloses all the events before it.
  lone_endings: List<Ending>,
}

// An incomplete task has no duration.
pub fn Task.duration(self) -> Int? { (try @ending).time - @beginning.time }

pub fn nest(events: [Event]) -> Nesting {
  var tasks = List<Task>(), lone_endings = List<Ending>()
  var open = List<Size>()  // These are positions in `tasks`, with the innermost last.
  for at, event in events {
    match event.action {
      :begin(name, frame) => {
        open.push(tasks.size)
        tasks.push(Task { beginning: Beginning { at, time: event.time, name, frame } })
      }
      :end => {
        ending = Ending { at, time: event.time }
        if open.pop() is some(innermost) {
          tasks[innermost].ending = ending
        } else {
          lone_endings.push(ending)
        }
      }
      :post(_) | :receive(_) => {}
    }
  }

  Nesting { tasks, lone_endings }
}
