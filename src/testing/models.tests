// The parts that the slow models of cuts, delays and waits share. They're written from README.md,
// and stay apart from the code that they check.
import ../events { Event }
import ../extract/activities { Activity }
import ../nesting
import ../traces { Stretch, Trace }

// Every task that's open at this event, as its first and last positions, with the outermost first.
// A missing beginning is at -1, and a missing ending is just past the stretch.
pub fn tasks_around(events: [Event], at: Int) -> List<(Int, Int)> {
  nested = nesting.nest(events)
  var spans = nested.lone_endings.reversed().map(ending => (-1, Int(ending.at)))
  for task in nested.tasks {
    spans.push((task.beginning.at, task.ending?.at else events.size))
  }

  spans.filter(((first, last)) => first <= at <= last)
}

// The same, if a loop isn't counted as a task.
fn work_around(events: [Event], loops: Set<Text>, at: Int) -> List<(Int, Int)> {
  var spans = tasks_around(events, at)
  if spans.first() is some((first, _))
      and first >= 0
      and events[first].action is :begin(name, none)
      and loops.has(name.value) {
    spans.remove(0)
  }

  spans
}

// Where the top-level task around an event starts.
pub fn start_of_work(events: [Event], loops: Set<Text>, at: Int) -> Int {
  if work_around(events, loops, at).first() is some((first, _)) { max(first, 0) } else { at }
}

// `blamed` is the first and last position of the top-level task that's given the time.
pub data Verdict { activity: Activity, blamed: (Int, Int)? = none }

// Judges the nanosecond that starts at `time`, which has to be before the stretch's last event.
pub fn judge_moment(stretch: Stretch, loops: Set<Text>, time: Int) -> Verdict {
  events = stretch.events
  next = events.count(event => event.time <= time)
  if next == 0 and stretch.loss_before is not none { return Verdict { activity: :unknown } }

  open = work_around(events, loops, next).filter(((first, _)) => first < next)
  top = open.first() else return Verdict { activity: :idle }
  if top.0 < 0 or top.1 == events.size { return Verdict { activity: :unknown } }

  names = open.map(((first, _)) => {
    if events[first].action is :begin(name, _) { name } else { panic("a task begins there") }
  })

  Verdict { activity: :task(names[0], names.get(1)), blamed: top }
}

pub fn places_of_posts(trace: Trace, link: Int) -> List<(Int, Int)> {
  var places = List<(Int, Int)>()
  for position, stretch in trace.stretches {
    for at, event in stretch.events {
      if event.action is :post(posted) and posted == link { places.push((position, at)) }
    }
  }

  places
}
