// Which events `--min-duration` leaves out, as README.md says, for claims to use. Nothing here is
// built.
import ../events { Event, is_in_time_order }
import ../extract/causes { Hop }
import ../frames { Frame }
import ../links { Place }
import ./cutting_rules { is_in_task, is_pair }

// `hops` has the links that the report lists.
pub spec data Rule { min_duration: Int, stages: List<Frame>, hops: List<Hop> }

// The event begins a stage, or is the receipt of one of the links, or the post that it led back to.
pub spec fn Rule.is_anchor(self, stretch: Int, at: Int) -> Bool {
  (any stage in @stages { stage.stretch == stretch and stage.task.beginning.at == at })
    or any hop in @hops { is_end_of(hop, stretch, at) }
}

pub spec fn is_end_of(hop: Hop, stretch: Int, at: Int) -> Bool {
  is_at(hop.place, stretch, at) or (hop.origin is :posted(post) and is_at(post.place, stretch, at))
}

pub spec fn is_at(place: Place, stretch: Int, at: Int) -> Bool {
  place.stretch == stretch and place.at == at
}

// A complete task begins at `first`, takes less than the minimum, and holds no anchor.
pub spec fn Rule.leaves_out_task(self, stretch: Int, events: [Event], first: Int) -> Bool {
  any last in 0..events.size {
    is_pair(events, first, last)
      and events[last].time - events[first].time < @min_duration
      and every at in first..last + 1 { not @is_anchor(stretch, at) }
  }
}

// The event is in such a task, or is one of its ends.
pub spec fn Rule.leaves_out_event(self, stretch: Int, events: [Event], at: Int) -> Bool {
  any first in 0..events.size {
    @leaves_out_task(stretch, events, first) and is_in_task(events, first, at)
  }
}

// With a minimum of 0, which is the default, the claims on an extract make no exception for this.
pub proof fn zero_leaves_nothing_out(rule: Rule, stretch: Int, events: [Event], at: Int) {
  require rule.min_duration == 0, is_in_time_order(events)
  claim not rule.leaves_out_event(stretch, events, at)
}
