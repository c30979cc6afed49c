// Says what a thread was doing between one event and the next.
import ../events { Name, Time }
import ../jobs { end_of, split_jobs }
import ../rules/waiting_rules { are_first_parts_of, are_parts_of, clock_after, open_names }
import ../traces { Stretch }

// `outer` is a top-level task, and `inner` is the open task directly inside it.
pub type Activity = task(outer: Name, inner: Name?) | idle | unknown

pub data Part { activity: Activity, duration: Time }

// Returns the part of the thread's time that leads up to each event. The first one starts at 0.
pub fn find_all(stretch: Stretch, loops: Set<Text>) -> List<Part> {
  claim are_parts_of(result, stretch, loops)

  jobs = split_jobs(stretch.events, loops)
  var found = List<Part>(), clock: Time = 0
  for index, job in jobs {
    invariant found.size == end_of(jobs, index) and are_first_parts_of(found, stretch, loops)
    invariant clock == clock_after(stretch.events, found.size)

    var open = List<Name>()
    for at in job.start..job.end {
      invariant found.size == at and are_first_parts_of(found, stretch, loops)
      invariant clock == clock_after(stretch.events, at)
      invariant at == job.end or open == open_names(stretch.events, loops, at)

      is_unknown = not job.has_beginning
        or (at > job.start and not job.has_ending)
        or (at == 0 and stretch.loss_before is not none)

      activity = if is_unknown { Activity.unknown } else { inside(open) }
      event = stretch.events[at]
      found.push(Part { activity, duration: event.time - clock })
      clock = event.time

      match event.action {
        :begin(name, _) => open.push(name)
        :end => _ = open.pop()
        :post(_) | :receive(_) => {}
      }
    }
  }

  found
}

fn inside(open: [Name]) -> Activity {
  if open.first() is some(outer) { :task(outer, open.get(1)) } else { :idle }
}
