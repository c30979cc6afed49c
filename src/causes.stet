// Finds the work that led to a frame, by following links back from it.
part proofs/causes

import ./causal_rules {
  begins_other_frame, explains, follows_other_frame, is_at_top, is_in_loop, is_receipt_of,
  is_work_before, led_to, waited_on,
}
import ./events { Event, FrameNumber, LinkId, ThreadId, Time }
import ./frames { Frame }
import ./links { Links, Origin, Place, event_at }
import ./nesting
import ./traces { Trace }

// A top-level task, or a single event that's outside every task. A loop doesn't count as a task
// here, so its beginning, its ending and each thing directly inside it are jobs of their own. The
// numbers are positions in the job's stretch, and each range leaves out its end.
pub type Job {
  pub readonly start: Size,
  pub readonly end: Size,
  pub readonly has_beginning: Bool,  // If not, the task began before its stretch.
  pub readonly has_ending: Bool,
  pub readonly needed_end: Size,   // The events from `start` to here led to the frame.
  followed_end: Size,              // The links received from `start` to here have been followed.
  other_frames: List<OtherFrame>,  // These begin in the job with another number, and are in order.
}
  claim @start < @end and @start <= @followed_end <= @needed_end <= @end
  claim every other in @other_frames { @start <= other.at < @end }

data OtherFrame { at: Size, number: FrameNumber }

// A link that the frame waited on, directly or through other links. `place` is the receipt's.
pub data Hop { link: LinkId, place: Place, receiver: ThreadId, received: Time, origin: Origin }

// Each hop is a receipt that's in the trace, with that receipt's origin.
pub spec fn are_hops_in(hops: [Hop], trace: Trace, posts: Links) -> Bool {
  every hop in hops {
    event_at(trace, hop.place) == Event { time: hop.received, action: :receive(hop.link) }
      and hop.origin == posts.origin(hop.link, hop.received)
  }
}

pub data Causes {
  jobs: List<List<Job>>,  // Each stretch has a list, and each of its events is in one job.
  hops: List<Hop> = [],  // These are in the order that they were received.
  stopped_at: Set<FrameNumber> = Set(),  // What led to these other frames wasn't searched for.
}

// The jobs cover the events in order.
pub spec fn are_jobs_of(jobs: [Job], events: [Event]) -> Bool {
  are_first_jobs_of(jobs, events) and end_of(jobs, jobs.size) == events.size
}

spec fn are_first_jobs_of(jobs: [Job], events: [Event]) -> Bool {
  every index, job in jobs {
    job.start == end_of(jobs, index)
      and job.start < job.end <= events.size
      and every earlier in 0..index { jobs[earlier].end <= job.start }
  }
}

pub spec fn end_of(jobs: [Job], count: Int) -> Int {
  if 0 < count <= jobs.size { jobs[count - 1].end } else { 0 }
}

pub spec fn Causes.is_for(self, trace: Trace) -> Bool {
  @jobs.size == trace.stretches.size
    and every position, stretch in trace.stretches { are_jobs_of(@jobs[position], stretch.events) }
}

// The event is in the needed part of its job.
pub spec fn is_needed(jobs: [Job], at: Int) -> Bool {
  every job in jobs {
    if job.start <= at < job.end { at < job.needed_end }
  }
}

// Each hop's receipt is needed, and so is the post that it was followed to.
pub spec fn Causes.needs_hops(self) -> Bool {
  every hop in @hops {
    @needs(hop.place) and if hop.origin is :posted(post) { @needs(post.place) }
  }
}

spec fn Causes.needs(self, place: Place) -> Bool {
  @jobs.get(place.stretch) is some(jobs) and is_needed(jobs, place.at)
}

pub spec fn needs_as_much(jobs: [Job], earlier: [Job]) -> Bool {
  jobs.size == earlier.size and every index, job in jobs {
    was = earlier[index]
    job.start == was.start and job.end == was.end and job.needed_end >= was.needed_end
  }
}

// Returns the stretches that begin partway through a task that led to the frame.
pub fn Causes.begun_partway(self) -> List<Size> {
  var positions = List<Size>()
  for position, jobs in @jobs {
    if jobs.first() is some(job) and job.needed_end > job.start and not job.has_beginning {
      positions.push(position)
    }
  }

  positions
}

pub fn find(trace: Trace, loops: Set<Text>, posts: Links, stages: [Frame]) -> Causes {
  proved require frames.are_stages_in(stages, trace) and posts.is_for(trace)
  claim result.is_for(trace) and are_hops_in(result.hops, trace, posts)

  // Each stage is needed, and so is all the work that led to it, through any number of links.
  claim every stage in stages {
    every work: Place {
      if explains(trace, loops, stage, work) { is_needed(result.jobs[work.stretch], work.at) }
    }
  }

  // So are both ends of each link.
  claim result.needs_hops()

  var causes = Causes {
    jobs: trace.stretches.map(stretch => split_jobs(stretch.events, loops, stages[0].number)),
  }

  causes.follow_stages(trace, posts, stages)

  // The hops are also the queue of posts to visit. No link is followed twice, so a cycle ends.
  var visited = 0
  while visited < causes.hops.size {
    // Every link that's been reached is in the queue, and those before `visited` are dealt with.
    invariant causes.has_every_hop(trace, posts)
      and 0 <= visited <= causes.hops.size
      and every done in 0..visited { causes.has_visited(causes.hops[done].origin) }

    if causes.hops[visited].origin is :posted(post) { causes.visit_post(trace, posts, post.place) }
    visited += 1
  }

  proof misses_nothing_of_stages(causes, trace, loops, posts, stages)
  proof visited_hops_are_needed(causes, trace, posts)
  causes.hops.sort_by(hop => (hop.received, hop.receiver, hop.link))
  causes
}

fn Causes.follow_stages(edit self, trace: Trace, posts: Links, stages: [Frame]) {
  proved require frames.are_stages_in(stages, trace)
  proved require @is_for(trace) and @has_every_hop(trace, posts)
  claim @extends(old self) and @is_for(trace) and @has_every_hop(trace, posts)
  claim every stage in stages { @has_followed_stage(trace, stage) }

  for index, stage in stages {
    invariant @extends(old self) and @is_for(trace) and @has_every_hop(trace, posts)
    invariant every done in 0..index { @has_followed_stage(trace, stages[done]) }

    last = stage.task.ending?.at else (trace.stretches[stage.stretch].events.size - 1)
    place = Place { stretch: stage.stretch, at: last }

    // A stage that's inside another has been followed already.
    if last >= @job_at(place).followed_end { @follow(trace, posts, place) }
  }
}

fn Causes.visit_post(edit self, trace: Trace, posts: Links, place: Place) {
  proved require @is_for(trace) and @has_every_hop(trace, posts)
  claim @extends(old self) and @is_for(trace)
  claim @has_every_hop(trace, posts) and (old @hops).is_prefix_of(@hops)
  claim @has_followed(place) or @has_stopped_at(place)

  edit job = @job_at(place)
  if place.at < job.followed_end { return }

  // Each frame usually leads to the next, so going on from here would reach the whole recording.
  begun = job.other_frames.partition_point(other => other.at < place.at)
  if begun > 0 {
    job.needed_end = max(job.needed_end, place.at + 1)
    latest = job.other_frames[begun - 1].number
    @stopped_at.add(latest)
    return
  }

  @follow(trace, posts, place)
}

// Marks a job as needed up to this event, and adds a hop for each link that it received by then.
fn Causes.follow(edit self, trace: Trace, posts: Links, place: Place) {
  proved require not @has_followed(place)
  proved require @is_for(trace) and @has_every_hop(trace, posts)
  claim @extends(old self) and @is_for(trace)
  claim @has_every_hop(trace, posts) and (old @hops).is_prefix_of(@hops)
  claim @has_followed(place)

  edit job = @job_at(place)
  job.needed_end = max(job.needed_end, place.at + 1)
  first = replace(edit job.followed_end, place.at + 1)

  stretch = trace.stretches[place.stretch]
  for at in first..place.at + 1 {
    invariant are_hops_in(@hops, trace, posts) and every hop in @hops { @has_followed(hop.place) }
    invariant every done in first..at { has_hop_for(@hops, stretch.events[done], posts) }

    event = stretch.events[at]
    :receive(link) = event.action else continue
    origin = posts.origin(link, event.time)
    receipt = Place { stretch: place.stretch, at }
    @hops.push(Hop { link, place: receipt, receiver: stretch.thread, received: event.time, origin })
  }
}

// Marks the blockers as needed, without following their links. A blocker is a complete job that ran
// on a receiver's thread during its wait. The receiver's own job is needed up to the receipt
// already.
pub fn Causes.add_blockers(edit self, trace: Trace) {
  proved require @is_for(trace)
  claim @is_for(trace) and @hops == old @hops
  claim every position, jobs in @jobs { needs_as_much(jobs, (old @jobs)[position]) }

  for position, hops in @hops.group_by(hop => hop.place.stretch) {
    mark_blockers(edit @jobs[position], trace.stretches[position].events, hops)
  }
}

// Waits can overlap, so this goes through the jobs once for all of them.
fn mark_blockers(edit jobs: List<Job>, events: [Event], hops: [Hop]) {
  claim needs_as_much(jobs, old jobs)

  posted = earliest_posts(jobs, hops)
  var waiting_since = Int.max_value()
  for index in reverse 0..jobs.size {
    edit job = jobs[index]
    if job.has_beginning and max(waiting_since, events[job.start].time) < events[job.end - 1].time {
      job.needed_end = job.end
    }

    waiting_since = min(waiting_since, posted[index])
  }
}

// For each job, the time of the earliest post that it waited on, or the largest time if it has
// none.
fn earliest_posts(jobs: [Job], hops: [Hop]) -> List<Int> {
  var times = List.filled(jobs.size, Int.max_value())
  for hop in hops {
    :posted(post) = hop.origin else continue
    edit earliest = times[find_job(jobs, hop.place.at)]
    earliest = min(earliest, post.time)
  }

  times
}

fn Causes.job_at(self, place: Place) -> edit Job {
  @jobs[place.stretch][find_job(@jobs[place.stretch], place.at)]
}

// Returns the position of the job that has this event.
pub fn find_job(jobs: [Job], at: Size) -> Size { jobs.partition_point(job => job.end <= at) }

// Other frames are noted only if there's a frame to search from.
pub fn split_jobs(events: [Event], loops: Set<Text>, wanted_frame: FrameNumber?) -> List<Job> {
  claim are_jobs_of(result, events)
  claim every job in result {
    job.followed_end == job.start
      and job.has_true_bounds(events, loops)
      and if wanted_frame is some(wanted) { job.has_true_other_frames(events, wanted) }
  }

  var jobs = List<Job>(), start = 0, other_frames = List<OtherFrame>()
  open_at_first = nesting.nest(events).lone_endings.size
  var depth = open_at_first
  var top_depth = 0  // This is 1 in a loop.
  for at, event in events {
    invariant depth == nesting.level(events, at) - nesting.lowest_level(events, events.size)
    invariant top_depth == if is_in_loop(events, loops, at) { 1 } else { 0 }
    invariant are_first_jobs_of(jobs, events) and start == end_of(jobs, jobs.size)

    invariant every other in other_frames {
      start <= other.at < at
        and wanted_frame is some(wanted)
        and begins_other_frame(events[other.at], wanted)
    }

    invariant start == 0 or start == events.size or is_at_top(events, loops, start)
    invariant start <= at and (at < events.size or start == at)
    invariant every count in start + 1..at + 1 { not is_at_top(events, loops, count) }

    match event.action {
      :begin(name, frame) => {
        if depth == 0 and frame is none and loops.has(name.value) { top_depth = 1 }
        depth += 1
        if frame is some(number) and wanted_frame is some(wanted) and number != wanted {
          other_frames.push(OtherFrame { at, number })
        }
      }
      :end => depth -= 1
      :post(_) | :receive(_) => {}
    }

    if depth == 0 { top_depth = 0 }
    if depth == top_depth or at == events.size - 1 {
      jobs.push(Job {
        start,
        end: at + 1,
        has_beginning: start > 0 or open_at_first == 0,
        has_ending: depth == top_depth,
        needed_end: start,
        followed_end: start,
        other_frames,
      })

      start = at + 1
      other_frames = []
    }
  }

  jobs
}
