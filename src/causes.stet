// Finds the work that led to a frame, by following links back from it.
import ./events { Event, FrameNumber, LinkId, ThreadId, Time }
import ./frames { Frame }
import ./links { Links, Origin, Place }
import ./nesting
import ./traces { Trace }

// A top-level task, or a single event that's outside every task. The numbers are positions in its
// stretch, and each range leaves out its end.
pub type Job {
  pub start: Size,
  pub end: Size,
  pub needed_end: Size,      // The events from `start` to here led to the frame.
  followed_end: Size,        // The links received from `start` to here have been followed.
  other_frame: OtherFrame?,  // This is the first frame that begins in the job with another number.
}

data OtherFrame { at: Size, number: FrameNumber }

// A link that the frame waited on, directly or through other links.
pub data Hop { link: LinkId, receiver: ThreadId, received: Time, origin: Origin }

pub data Causes {
  jobs: List<List<Job>>,  // Each stretch has a list, and each of its events is in one job.
  hops: List<Hop> = [],  // These are in the order that they were received.
  stopped_at: Set<FrameNumber> = Set(),  // What led to these other frames wasn't searched for.
}

pub fn find(trace: Trace, posts: Links, frame: Frame) -> Causes {
  var causes = Causes {
    jobs: trace.stretches.map(stretch => split_jobs(stretch.events, frame.number)),
  }

  last = frame.task.ending?.at else (trace.stretches[frame.stretch].events.size - 1)
  causes.follow(trace, posts, Place { stretch: frame.stretch, at: last })

  // The hops are also the queue of posts to visit. No link is followed twice, so a cycle ends.
  var visited = 0
  while visited < causes.hops.size {
    if causes.hops[visited].origin is :posted(post) { causes.visit_post(trace, posts, post.place) }
    visited += 1
  }

  causes.hops.sort_by(hop => (hop.received, hop.receiver, hop.link))
  causes
}

fn Causes.visit_post(edit self, trace: Trace, posts: Links, place: Place) {
  edit job = @job_at(place)
  if place.at < job.followed_end { return }

  // Each frame usually leads to the next, so going on from here would reach the whole recording.
  if job.other_frame is some(other) and other.at < place.at {
    job.needed_end = max(job.needed_end, place.at + 1)
    @stopped_at.add(other.number)
    return
  }

  @follow(trace, posts, place)
}

// Marks a job as needed up to this event, and adds a hop for each link that it received by then.
fn Causes.follow(edit self, trace: Trace, posts: Links, place: Place) {
  edit job = @job_at(place)
  job.needed_end = max(job.needed_end, place.at + 1)
  first = replace(edit job.followed_end, place.at + 1)

  stretch = trace.stretches[place.stretch]
  for event in stretch.events[first..place.at + 1] {
    :receive(link) = event.action else continue
    origin = posts.origin(link, event.time)
    @hops.push(Hop { link, receiver: stretch.thread, received: event.time, origin })
  }
}

fn Causes.job_at(self, place: Place) -> edit Job {
  @jobs[place.stretch][@jobs[place.stretch].partition_point(job => job.end <= place.at)]
}

fn split_jobs(events: [Event], wanted_frame: FrameNumber) -> List<Job> {
  var jobs = List<Job>(), start = 0, other_frame: OtherFrame? = none
  var depth = nesting.nest(events).lone_endings.size
  for at, event in events {
    match event.action {
      :begin(_, frame) => {
        depth += 1
        if other_frame is none and frame is some(number) and number != wanted_frame {
          other_frame = OtherFrame { at, number }
        }
      }
      :end => depth -= 1
      :post(_) | :receive(_) => {}
    }

    if depth == 0 or at == events.size - 1 {
      jobs.push(Job { start, end: at + 1, needed_end: start, followed_end: start, other_frame })
      start = at + 1
      other_frame = none
    }
  }

  jobs
}
