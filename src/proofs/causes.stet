// What holds at each step of the search, and why a finished search has missed nothing.
part of causes

// The jobs are the same as the earlier ones, except that more of each may be needed or followed.
spec fn Causes.extends(self, earlier: Causes) -> Bool {
  @jobs.size == earlier.jobs.size and every position, jobs in @jobs {
    jobs.size == earlier.jobs[position].size and every index, job in jobs {
      was = earlier.jobs[position][index]
      job.start == was.start
        and job.end == was.end
        and job.has_beginning == was.has_beginning
        and job.has_ending == was.has_ending
        and job.other_frames == was.other_frames
        and job.needed_end >= was.needed_end
        and job.followed_end >= was.followed_end
    }
  }
}

// The job runs from the top level back to it, unless its stretch cuts it short.
pub spec fn Job.has_true_bounds(self, events: [Event], loops: Set<Text>) -> Bool {
  @has_beginning == is_at_top(events, loops, @start)
    and @has_ending == is_at_top(events, loops, @end)
    and (@start == 0 or @has_beginning)
    and (@end == events.size or @has_ending)
    and every count in @start + 1..@end { not is_at_top(events, loops, count) }
}

spec fn Causes.has_true_bounds(self, trace: Trace, loops: Set<Text>) -> Bool {
  @jobs.size == trace.stretches.size and every position, jobs in @jobs {
    every job in jobs { job.has_true_bounds(trace.stretches[position].events, loops) }
  }
}

spec fn Job.has_true_other_frames(self, events: [Event], wanted: FrameNumber) -> Bool {
  every other in @other_frames {
    events.get(other.at) is some(event) and begins_other_frame(event, wanted)
  }
}

spec fn Causes.has_true_other_frames(self, trace: Trace, wanted: FrameNumber) -> Bool {
  @jobs.size == trace.stretches.size and every position, jobs in @jobs {
    every job in jobs {
      job.has_true_other_frames(trace.stretches[position].events, wanted)
    }
  }
}

spec fn Causes.has_followed(self, place: Place) -> Bool {
  @jobs.get(place.stretch) is some(jobs)
    and any job in jobs { job.start <= place.at < job.followed_end }
}

spec fn Causes.has_followed_stage(self, trace: Trace, stage: Frame) -> Bool {
  Size.of(stage.last_position(trace)) is some(at)
    and @has_followed(Place { stretch: stage.stretch, at })
}

spec fn Causes.has_stopped_at(self, place: Place) -> Bool {
  @jobs.get(place.stretch) is some(jobs) and any job in jobs {
    any other in job.other_frames { job.start <= other.at < place.at < job.needed_end }
  }
}

spec fn Causes.has_visited(self, origin: Origin) -> Bool {
  if origin is :posted(post) { @has_followed(post.place) or @has_stopped_at(post.place) }
}

spec fn has_hop_for(hops: [Hop], event: Event, posts: Links) -> Bool {
  if event.action is :receive(link) {
    any hop in hops { hop.origin == posts.origin(link, event.time) }
  }
}

// Each link that's received in the followed part of a job is in the queue, and none is made up.
spec fn Causes.has_every_hop(self, trace: Trace, posts: Links) -> Bool {
  are_hops_in(@hops, trace, posts)
    and (every hop in @hops { @has_followed(hop.place) })
    and every place: Place {
      if @has_followed(place) and event_at(trace, place) is some(event) {
        has_hop_for(@hops, event, posts)
      }
    }
}

spec fn Causes.has_empty_queue(
  self,
  trace: Trace,
  loops: Set<Text>,
  posts: Links,
  wanted: FrameNumber,
) -> Bool {
  @is_for(trace)
    and @has_true_bounds(trace, loops)
    and posts.is_for(trace)
    and @has_true_other_frames(trace, wanted)
    and @has_every_hop(trace, posts)
    and (every hop in @hops { @has_visited(hop.origin) })
}

spec fn Causes.is_finished(
  self,
  trace: Trace,
  loops: Set<Text>,
  posts: Links,
  frame: Frame,
) -> Bool {
  @has_empty_queue(trace, loops, posts, frame.number) and every place: Place {
    if led_to(trace, loops, frame, place, 0) { @has_followed(place) }
  }
}

proof fn visited_hops_are_needed(causes: Causes, trace: Trace, posts: Links) {
  require causes.is_for(trace), causes.has_every_hop(trace, posts)
  require every hop in causes.hops { causes.has_visited(hop.origin) }
  claim causes.needs_hops()
}

proof fn misses_nothing_of_stages(
  causes: Causes,
  trace: Trace,
  loops: Set<Text>,
  posts: Links,
  stages: [Frame],
) {
  require frames.are_stages_in(stages, trace)
  require causes.has_empty_queue(trace, loops, posts, stages[0].number)
  require every stage in stages { causes.has_followed_stage(trace, stage) }
  claim every stage in stages {
    every work: Place {
      if explains(trace, loops, stage, work) { is_needed(causes.jobs[work.stretch], work.at) }
    }
  } by {
    misses_nothing(causes, trace, loops, posts, stage)
  }
}

proof fn misses_nothing(
  causes: Causes,
  trace: Trace,
  loops: Set<Text>,
  posts: Links,
  frame: Frame,
) {
  require causes.is_finished(trace, loops, posts, frame)
  claim every work: Place {
    if explains(trace, loops, frame, work) { is_needed(causes.jobs[work.stretch], work.at) }
  }

  prove every last: Place {
    every link_count: Size {
      if led_to(trace, loops, frame, last, link_count) {
        causes.has_followed(last) or causes.has_stopped_at(last)
      }
    }
  } by {
    reaches(causes, trace, loops, posts, frame, last, link_count)
  }
}

proof fn reaches(
  causes: Causes,
  trace: Trace,
  loops: Set<Text>,
  posts: Links,
  frame: Frame,
  place: Place,
  link_count: Int,
) {
  require causes.is_finished(trace, loops, posts, frame), link_count >= 0
  require led_to(trace, loops, frame, place, link_count)
  claim causes.has_followed(place) or (link_count > 0 and causes.has_stopped_at(place))
  decreases link_count

  if link_count > 0 {
    prove every waiter: Place {
      if led_to(trace, loops, frame, waiter, link_count - 1)
          and (link_count == 1 or not follows_other_frame(trace, loops, waiter, frame.number))
          and waited_on(trace, loops, waiter, place) {
        causes.has_followed(place) or causes.has_stopped_at(place)
      }
    } by {
      reaches(causes, trace, loops, posts, frame, waiter, link_count - 1)
      stops_only_after_other_frame(causes, trace, loops, waiter, frame.number)
    }
  }
}

proof fn stops_only_after_other_frame(
  causes: Causes,
  trace: Trace,
  loops: Set<Text>,
  place: Place,
  wanted: FrameNumber,
) {
  require causes.is_for(trace), causes.has_true_bounds(trace, loops)
  require causes.has_true_other_frames(trace, wanted)
  claim if causes.has_stopped_at(place) { follows_other_frame(trace, loops, place, wanted) }

  if causes.has_stopped_at(place) {
    prove every job in causes.jobs[place.stretch] {
      every other in job.other_frames {
        if job.start <= other.at < place.at < job.needed_end {
          is_work_before(trace, loops, Place { stretch: place.stretch, at: other.at }, place)
        }
      }
    }
  }
}
