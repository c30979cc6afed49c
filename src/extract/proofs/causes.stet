// What holds at each step of the search, and why a finished search has missed nothing.
part of causes

// The jobs are the same as the earlier ones, and more of each may be needed or followed.
spec fn Causes.extends(self, earlier: Causes) -> Bool {
  @searches.size == earlier.searches.size and every position, search in @searches {
    was = earlier.searches[position]
    search.needs_as_much(was)
      and search.other_frames == was.other_frames
      and every index, reach in search.reaches {
        reach.followed_end >= was.reaches[index].followed_end
      }
  }
}

// The jobs are the stretch's top-level tasks, and none of the other frames is made up.
spec fn Search.is_true_to(self, events: [Event], loops: Set<Text>, wanted: FrameNumber) -> Bool {
  (every job in @jobs { job.has_true_bounds(events, loops) }) and every other in @other_frames {
    events.get(other.at) is some(event) and begins_other_frame(event, wanted)
  }
}

spec fn Causes.is_true_to(self, trace: Trace, loops: Set<Text>, wanted: FrameNumber) -> Bool {
  @searches.size == trace.stretches.size and every position, search in @searches {
    search.is_true_to(trace.stretches[position].events, loops, wanted)
  }
}

spec fn Causes.has_followed(self, place: Place) -> Bool {
  @searches.get(place.stretch) is some(search)
    and any index, job in search.jobs { job.start <= place.at < search.reaches[index].followed_end }
}

spec fn Causes.has_followed_stage(self, trace: Trace, stage: Frame) -> Bool {
  Size.of(stage.last_position(trace)) is some(at)
    and @has_followed(Place { stretch: stage.stretch, at })
}

spec fn Causes.has_stopped_at(self, place: Place) -> Bool {
  @searches.get(place.stretch) is some(search) and any index, job in search.jobs {
    any other in search.other_frames {
      job.start <= other.at < place.at < search.reaches[index].needed_end
    }
  }
}

spec fn Causes.has_visited(self, origin: Origin) -> Bool {
  if origin is :posted(post) { @has_followed(post.place) or @has_stopped_at(post.place) }
}

spec fn has_hop_for(hops: [Hop], event: Event, posts: Links) -> Bool {
  if event.action is :receive(link) {
    any hop in hops { hop.origin == posts.origin(link, event.time) }
  }
}

// Each link that's received in the followed part of a job is in the queue, and none is made up.
spec fn Causes.has_every_hop(self, trace: Trace, posts: Links) -> Bool {
  are_hops_in(@hops, trace, posts)
    and (every hop in @hops { @has_followed(hop.place) })
    and every place: Place {
      if @has_followed(place) and event_at(trace, place) is some(event) {
        has_hop_for(@hops, event, posts)
      }
    }
}

spec fn Causes.has_empty_queue(
  self,
  trace: Trace,
  loops: Set<Text>,
  posts: Links,
  wanted: FrameNumber,
) -> Bool {
  @is_for(trace)
    and @is_true_to(trace, loops, wanted)
    and posts.is_for(trace)
    and @has_every_hop(trace, posts)
    and (every hop in @hops { @has_visited(hop.origin) })
}

spec fn Causes.is_finished(
  self,
  trace: Trace,
  loops: Set<Text>,
  posts: Links,
  frame: Frame,
) -> Bool {
  @has_empty_queue(trace, loops, posts, frame.number) and every place: Place {
    if led_to(trace, loops, frame, place, 0) { @has_followed(place) }
  }
}

proof fn visited_hops_are_needed(causes: Causes, trace: Trace, posts: Links) {
  require causes.is_for(trace), causes.has_every_hop(trace, posts)
  require every hop in causes.hops { causes.has_visited(hop.origin) }
  claim causes.needs_hops()
}

proof fn misses_nothing_of_stages(
  causes: Causes,
  trace: Trace,
  loops: Set<Text>,
  posts: Links,
  stages: [Frame],
) {
  require frames.are_stages_in(stages, trace)
  require causes.has_empty_queue(trace, loops, posts, stages[0].number)
  require every stage in stages { causes.has_followed_stage(trace, stage) }
  claim every stage in stages {
    every work: Place {
      if explains(trace, loops, stage, work) { causes.searches[work.stretch].needs(work.at) }
    }
  } by {
    misses_nothing(causes, trace, loops, posts, stage)
  }
}

proof fn misses_nothing(
  causes: Causes,
  trace: Trace,
  loops: Set<Text>,
  posts: Links,
  frame: Frame,
) {
  require causes.is_finished(trace, loops, posts, frame)
  claim every work: Place {
    if explains(trace, loops, frame, work) { causes.searches[work.stretch].needs(work.at) }
  }

  prove every last: Place {
    every link_count: Size {
      if led_to(trace, loops, frame, last, link_count) {
        causes.has_followed(last) or causes.has_stopped_at(last)
      }
    }
  } by {
    reaches(causes, trace, loops, posts, frame, last, link_count)
  }
}

proof fn reaches(
  causes: Causes,
  trace: Trace,
  loops: Set<Text>,
  posts: Links,
  frame: Frame,
  place: Place,
  link_count: Int,
) {
  require causes.is_finished(trace, loops, posts, frame), link_count >= 0
  require led_to(trace, loops, frame, place, link_count)
  claim causes.has_followed(place) or (link_count > 0 and causes.has_stopped_at(place))
  decreases link_count

  if link_count > 0 {
    prove every waiter: Place {
      if led_to(trace, loops, frame, waiter, link_count - 1)
          and (link_count == 1 or not follows_other_frame(trace, loops, waiter, frame.number))
          and waited_on(trace, loops, waiter, place) {
        causes.has_followed(place) or causes.has_stopped_at(place)
      }
    } by {
      reaches(causes, trace, loops, posts, frame, waiter, link_count - 1)
      stops_only_after_other_frame(causes, trace, loops, waiter, frame.number)
    }
  }
}

proof fn stops_only_after_other_frame(
  causes: Causes,
  trace: Trace,
  loops: Set<Text>,
  place: Place,
  wanted: FrameNumber,
) {
  require causes.is_for(trace), causes.is_true_to(trace, loops, wanted)
  claim if causes.has_stopped_at(place) { follows_other_frame(trace, loops, place, wanted) }

  if causes.has_stopped_at(place) {
    spec search = causes.searches[place.stretch]
    prove every index, job in search.jobs {
      every other in search.other_frames {
        if job.start <= other.at < place.at < search.reaches[index].needed_end {
          is_work_before(trace, loops, Place { stretch: place.stretch, at: other.at }, place)
        }
      }
    }
  }
}
