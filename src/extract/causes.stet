// Finds the work that led to a frame, by following links back from it.
part proofs/causes

import ../events { Event, FrameNumber, LinkId, ThreadId, Time }
import ../frames { Frame }
import ../jobs { Job, are_jobs_of, find_job, split_jobs }
import ../links { Links, Origin, Place, event_at }
import ../rules/causal_rules {
  begins_other_frame, explains, follows_other_frame, is_receipt_of, is_work_before, led_to,
  waited_on,
}
import ../traces { Trace }

// How far the search has got in one job. Both ends are positions in the job's stretch.
pub data Reach {
  needed_end: Size,    // The events from the job's start up to here led to the frame.
  followed_end: Size,  // The links received from the job's start up to here have been followed.
}

// The beginning of a frame that has another number.
data OtherFrame { at: Size, number: FrameNumber }

// The search in one stretch. Each job has the reach at the same position.
pub type Search {
  pub readonly jobs: List<Job>,
  pub readonly reaches: List<Reach>,
  other_frames: List<OtherFrame>,  // These are in order.
}
  claim @reaches.size == @jobs.size and every index, job in @jobs {
    job.start <= @reaches[index].followed_end <= @reaches[index].needed_end <= job.end
  }

// A link that the frame waited on, directly or through other links. `place` is the receipt's.
pub data Hop { link: LinkId, place: Place, receiver: ThreadId, received: Time, origin: Origin }

// Each hop is a receipt that's in the trace, with that receipt's origin.
pub spec fn are_hops_in(hops: [Hop], trace: Trace, posts: Links) -> Bool {
  every hop in hops {
    event_at(trace, hop.place) == Event { time: hop.received, action: :receive(hop.link) }
      and hop.origin == posts.origin(hop.link, hop.received)
  }
}

pub data Causes {
  searches: List<Search>,                // Each stretch has one.
  hops: List<Hop> = [],                  // These are in the order that they were received.
  stopped_at: Set<FrameNumber> = Set(),  // What led to these other frames wasn't searched for.
}

pub spec fn Causes.is_for(self, trace: Trace) -> Bool {
  @searches.size == trace.stretches.size and every position, stretch in trace.stretches {
    are_jobs_of(@searches[position].jobs, stretch.events)
  }
}

// The event is in the needed part of its job.
pub spec fn Search.needs(self, at: Int) -> Bool {
  every index, job in @jobs {
    if job.start <= at < job.end { at < @reaches[index].needed_end }
  }
}

// Each hop's receipt is needed, and so is the post that it was followed to.
pub spec fn Causes.needs_hops(self) -> Bool {
  every hop in @hops {
    @needs(hop.place) and if hop.origin is :posted(post) { @needs(post.place) }
  }
}

spec fn Causes.needs(self, place: Place) -> Bool {
  @searches.get(place.stretch) is some(search) and search.needs(place.at)
}

pub spec fn Search.needs_as_much(self, earlier: Search) -> Bool {
  @jobs == earlier.jobs
    and every index, reach in @reaches { reach.needed_end >= earlier.reaches[index].needed_end }
}

// Returns the stretches that begin partway through a task that led to the frame.
pub fn Causes.begun_partway(self) -> List<Size> {
  var positions = List<Size>()
  for position, search in @searches {
    job = search.jobs.first() else continue
    if search.reaches[0].needed_end > job.start and not job.has_beginning {
      positions.push(position)
    }
  }

  positions
}

pub fn find(trace: Trace, loops: Set<Text>, posts: Links, stages: [Frame]) -> Causes {
  proved require frames.are_stages_in(stages, trace) and posts.is_for(trace)
  claim result.is_for(trace) and are_hops_in(result.hops, trace, posts)

  // Each stage is needed, and so is all the work that led to it, through any number of links.
  claim every stage in stages {
    every work: Place {
      if explains(trace, loops, stage, work) { result.searches[work.stretch].needs(work.at) }
    }
  }

  // So are both ends of each link.
  claim result.needs_hops()

  var causes = Causes {
    searches: trace.stretches.map(stretch => Search(stretch.events, loops, stages[0].number)),
  }

  causes.follow_stages(trace, posts, stages)

  // The hops are also the queue of posts to visit. No link is followed twice, so a cycle ends.
  var visited = 0
  while visited < causes.hops.size {
    // Every link that's been reached is in the queue, and those before `visited` are dealt with.
    invariant causes.has_every_hop(trace, posts)
      and 0 <= visited <= causes.hops.size
      and every done in 0..visited { causes.has_visited(causes.hops[done].origin) }

    if causes.hops[visited].origin is :posted(post) { causes.visit_post(trace, posts, post.place) }
    visited += 1
  }

  proof misses_nothing_of_stages(causes, trace, loops, posts, stages)
  proof visited_hops_are_needed(causes, trace, posts)
  causes.hops.sort_by(hop => (hop.received, hop.receiver, hop.link))
  causes
}

fn Causes.follow_stages(edit self, trace: Trace, posts: Links, stages: [Frame]) {
  proved require frames.are_stages_in(stages, trace)
  proved require @is_for(trace) and @has_every_hop(trace, posts)
  claim @extends(old self) and @is_for(trace) and @has_every_hop(trace, posts)
  claim every stage in stages { @has_followed_stage(trace, stage) }

  for index, stage in stages {
    invariant @extends(old self) and @is_for(trace) and @has_every_hop(trace, posts)
    invariant every done in 0..index { @has_followed_stage(trace, stages[done]) }

    last = stage.task.ending?.at else (trace.stretches[stage.stretch].events.size - 1)
    place = Place { stretch: stage.stretch, at: last }

    // A stage that's inside another has been followed already.
    if not @searches[place.stretch].is_followed(last) { @follow(trace, posts, place) }
  }
}

fn Causes.visit_post(edit self, trace: Trace, posts: Links, place: Place) {
  proved require @is_for(trace) and @has_every_hop(trace, posts)
  claim @extends(old self) and @is_for(trace)
  claim @has_every_hop(trace, posts) and (old @hops).is_prefix_of(@hops)
  claim @has_followed(place) or @has_stopped_at(place)

  edit search = @searches[place.stretch]
  index = find_job(search.jobs, place.at)
  if place.at < search.reaches[index].followed_end { return }

  // Each frame usually leads to the next, so going on from here would reach the whole recording.
  if search.last_other_frame(search.jobs[index].start, place.at) is some(number) {
    search.reaches[index].needed_end = max(search.reaches[index].needed_end, place.at + 1)
    @stopped_at.add(number)
    return
  }

  @follow(trace, posts, place)
}

// Marks a job as needed up to this event, and adds a hop for each link that it received by then.
fn Causes.follow(edit self, trace: Trace, posts: Links, place: Place) {
  proved require not @has_followed(place)
  proved require @is_for(trace) and @has_every_hop(trace, posts)
  claim @extends(old self) and @is_for(trace)
  claim @has_every_hop(trace, posts) and (old @hops).is_prefix_of(@hops)
  claim @has_followed(place)

  edit search = @searches[place.stretch]
  edit reach = search.reaches[find_job(search.jobs, place.at)]
  reach.needed_end = max(reach.needed_end, place.at + 1)
  first = replace(edit reach.followed_end, place.at + 1)

  stretch = trace.stretches[place.stretch]
  for at in first..place.at + 1 {
    invariant are_hops_in(@hops, trace, posts) and every hop in @hops { @has_followed(hop.place) }
    invariant every done in first..at { has_hop_for(@hops, stretch.events[done], posts) }

    event = stretch.events[at]
    :receive(link) = event.action else continue
    origin = posts.origin(link, event.time)
    receipt = Place { stretch: place.stretch, at }
    @hops.push(Hop { link, place: receipt, receiver: stretch.thread, received: event.time, origin })
  }
}

fn Search.new(events: [Event], loops: Set<Text>, wanted: FrameNumber) -> Search {
  claim are_jobs_of(result.jobs, events) and result.is_true_to(events, loops, wanted)
  claim every index, job in result.jobs { result.reaches[index].followed_end == job.start }

  var other_frames = List<OtherFrame>()
  for at, event in events {
    if event.action is :begin(_, some(number)) and number != wanted {
      other_frames.push(OtherFrame { at, number })
    }
  }

  jobs = split_jobs(events, loops)
  reaches = jobs.map(job => Reach { needed_end: job.start, followed_end: job.start })
  Search { jobs, reaches, other_frames }
}

fn Search.is_followed(self, at: Size) -> Bool { at < @reaches[find_job(@jobs, at)].followed_end }

// Returns the last other frame that begins among the events from `first` up to `end`.
fn Search.last_other_frame(self, first: Size, end: Size) -> FrameNumber? {
  latest = try @other_frames.get(@other_frames.partition_point(other => other.at < end) - 1)
  if latest.at >= first { latest.number } else { none }
}

// Marks the blockers as needed, without following their links. A blocker is a complete job that ran
// on a receiver's thread during its wait. The receiver's own job is needed up to the receipt
// already.
pub fn Causes.add_blockers(edit self, trace: Trace) {
  proved require @is_for(trace)
  claim @is_for(trace) and @hops == old @hops
  claim every position, search in @searches { search.needs_as_much((old @searches)[position]) }

  for position, hops in @hops.group_by(hop => hop.place.stretch) {
    @searches[position].mark_blockers(trace.stretches[position].events, hops)
  }
}

// Waits can overlap, so this goes through the jobs once for all of them.
fn Search.mark_blockers(edit self, events: [Event], hops: [Hop]) {
  claim @needs_as_much(old self)

  posted = earliest_posts(@jobs, hops)
  var waiting_since = Int.max_value()
  for index, job in reverse @jobs {
    if job.has_beginning and max(waiting_since, events[job.start].time) < events[job.end - 1].time {
      @reaches[index].needed_end = job.end
    }

    waiting_since = min(waiting_since, posted[index])
  }
}

// For each job, the time of the earliest post that it waited on, or the largest time if it has
// none.
fn earliest_posts(jobs: [Job], hops: [Hop]) -> List<Int> {
  var times = List.filled(jobs.size, Int.max_value())
  for hop in hops {
    :posted(post) = hop.origin else continue
    edit earliest = times[find_job(jobs, hop.place.at)]
    earliest = min(earliest, post.time)
  }

  times
}
