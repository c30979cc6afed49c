// Says what a thread was doing between one event and the next.
import ./causes { Job }
import ./events { Name }
import ./traces { Stretch }

// `outer` is a top-level task, and `inner` is the open task directly inside it.
pub type Activity = task(outer: Name, inner: Name?) | idle | unknown

// Returns the activity just before each event. The first one covers all earlier time.
pub fn find_all(stretch: Stretch, jobs: [Job]) -> List<Activity> {
  var found = List<Activity>()
  for job in jobs {
    var open = List<Name>()
    for at in job.start..job.end {
      is_unknown = not job.has_beginning
        or (at > job.start and not job.has_ending)
        or (at == 0 and stretch.loss_before is not none)

      found.push(if is_unknown { :unknown } else { inside(open) })
      match stretch.events[at].action {
        :begin(name, _) => open.push(name)
        :end => _ = open.pop()
        :post(_) | :receive(_) => {}
      }
    }
  }

  found
}

fn inside(open: [Name]) -> Activity {
  if open.first() is some(outer) { :task(outer, open.get(1)) } else { :idle }
}
