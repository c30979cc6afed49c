// Finds the work that led to a frame, by following links back from it.
import ./events { Event, FrameNumber, LinkId, ThreadId, Time }
import ./frames { Frame }
import ./links { Links, Origin, Place }
import ./nesting { is_between_tasks, leads_up_to }
import ./traces { Trace }

// A top-level task, or a single event that's outside every task. The numbers are positions in its
// stretch, and each range leaves out its end.
pub type Job {
  pub readonly start: Size,
  pub readonly end: Size,
  pub readonly needed_end: Size,  // The events from `start` to here led to the frame.
  followed_end: Size,  // The links received from `start` to here have been followed.
  other_frame: OtherFrame?,  // This is the first frame that begins in the job with another number.
}
  claim @start < @end and @start <= @followed_end <= @needed_end <= @end

data OtherFrame { at: Size, number: FrameNumber }

// A link that the frame waited on, directly or through other links.
pub data Hop { link: LinkId, receiver: ThreadId, received: Time, origin: Origin }

pub data Causes {
  jobs: List<List<Job>>,  // Each stretch has a list, and each of its events is in one job.
  hops: List<Hop> = [],  // These are in the order that they were received.
  stopped_at: Set<FrameNumber> = Set(),  // What led to these other frames wasn't searched for.
}

// The jobs cover the events in order, and are split wherever no task is open, and nowhere else.
pub spec fn are_jobs_of(jobs: [Job], events: [Event]) -> Bool {
  are_first_jobs_of(jobs, events) and end_of(jobs, jobs.size) == events.size
}

spec fn are_first_jobs_of(jobs: [Job], events: [Event]) -> Bool {
  every index, job in jobs {
    job.start == end_of(jobs, index)
      and job.start < job.end <= events.size
      and (job.end == events.size or is_between_tasks(events, job.end))
      and (every count in job.start + 1..job.end { not is_between_tasks(events, count) })
      and every earlier in 0..index { jobs[earlier].end <= job.start }
  }
}

pub spec fn end_of(jobs: [Job], count: Int) -> Int {
  if 0 < count <= jobs.size { jobs[count - 1].end } else { 0 }
}

pub spec fn Causes.is_for(self, trace: Trace) -> Bool {
  @jobs.size == trace.stretches.size
    and every position, stretch in trace.stretches { are_jobs_of(@jobs[position], stretch.events) }
}

// The event is in the needed part of its job.
pub spec fn is_needed(jobs: [Job], at: Int) -> Bool {
  every job in jobs {
    if job.start <= at < job.end { at < job.needed_end }
  }
}

pub fn find(trace: Trace, posts: Links, frame: Frame) -> Causes {
  proved require frame.is_in(trace)
  claim result.is_for(trace)

  // The frame is needed, along with the earlier events of its top-level task.
  claim every at in 0..trace.stretches[frame.stretch].events.size {
    if leads_up_to(trace.stretches[frame.stretch].events, at, frame.last_position(trace)) {
      is_needed(result.jobs[frame.stretch], at)
    }
  }

  var causes = Causes {
    jobs: trace.stretches.map(stretch => split_jobs(stretch.events, frame.number)),
  }

  last = frame.last_position(trace)
  causes.follow(trace, posts, Place { stretch: frame.stretch, at: last })

  // The hops are also the queue of posts to visit. No link is followed twice, so a cycle ends.
  var visited = 0
  spec at_first = causes
  while visited < causes.hops.size {
    invariant causes.extends(at_first) and causes.is_for(trace)

    if causes.hops[visited].origin is :posted(post) { causes.visit_post(trace, posts, post.place) }
    visited += 1
  }

  causes.hops.sort_by(hop => (hop.received, hop.receiver, hop.link))
  causes
}

// The jobs are the same as the earlier ones, except that more of each may be needed.
spec fn Causes.extends(self, earlier: Causes) -> Bool {
  @jobs.size == earlier.jobs.size and every position, jobs in @jobs {
    jobs.size == earlier.jobs[position].size and every index, job in jobs {
      was = earlier.jobs[position][index]
      job.start == was.start and job.end == was.end and job.needed_end >= was.needed_end
    }
  }
}

fn Causes.visit_post(edit self, trace: Trace, posts: Links, place: Place) {
  proved require @is_for(trace)
  claim @extends(old self) and @is_for(trace)

  edit job = @job_at(place)
  if place.at < job.followed_end { return }

  // Each frame usually leads to the next, so going on from here would reach the whole recording.
  if job.other_frame is some(other) and other.at < place.at {
    job.needed_end = max(job.needed_end, place.at + 1)
    @stopped_at.add(other.number)
    return
  }

  @follow(trace, posts, place)
}

// Marks a job as needed up to this event, and adds a hop for each link that it received by then.
fn Causes.follow(edit self, trace: Trace, posts: Links, place: Place) {
  proved require @is_for(trace)
  claim @extends(old self) and @is_for(trace)
  claim every at in 0..place.at + 1 {
    if leads_up_to(trace.stretches[place.stretch].events, at, place.at) {
      is_needed(@jobs[place.stretch], at)
    }
  }

  edit job = @job_at(place)
  job.needed_end = max(job.needed_end, place.at + 1)
  first = replace(edit job.followed_end, place.at + 1)

  stretch = trace.stretches[place.stretch]
  for event in stretch.events[first..place.at + 1] {
    :receive(link) = event.action else continue
    origin = posts.origin(link, event.time)
    @hops.push(Hop { link, receiver: stretch.thread, received: event.time, origin })
  }
}

fn Causes.job_at(self, place: Place) -> edit Job {
  @jobs[place.stretch][@jobs[place.stretch].partition_point(job => job.end <= place.at)]
}

fn split_jobs(events: [Event], wanted_frame: FrameNumber) -> List<Job> {
  claim are_jobs_of(result, events)

  var jobs = List<Job>(), start = 0, other_frame: OtherFrame? = none
  var depth = nesting.nest(events).lone_endings.size
  for at, event in events {
    invariant depth == nesting.level(events, at) - nesting.lowest_level(events, events.size)
    invariant are_first_jobs_of(jobs, events) and start == end_of(jobs, jobs.size)
    invariant start <= at and (at < events.size or start == at)
    invariant every count in start + 1..at + 1 { not is_between_tasks(events, count) }

    match event.action {
      :begin(_, frame) => {
        depth += 1
        if other_frame is none and frame is some(number) and number != wanted_frame {
          other_frame = OtherFrame { at, number }
        }
      }
      :end => depth -= 1
      :post(_) | :receive(_) => {}
    }

    if depth == 0 or at == events.size - 1 {
      jobs.push(Job { start, end: at + 1, needed_end: start, followed_end: start, other_frame })
      start = at + 1
      other_frame = none
    }
  }

  jobs
}
