// Which work led to a frame, as README.md defines it, for claims to use. Nothing here is built.
// `loops` has the names that were given to --loop, and a task directly inside a loop counts as
// top-level.
part proofs/causal_rules

import ../events { Event, FrameNumber }
import ../frames { Frame }
import ../links { Place, event_at, is_only_post }
import ../nesting { is_between_tasks, level, lowest_level }
import ../traces { Trace }

// The place is the frame's end, or a post that the frame waited on through this many links.
pub spec fn led_to(
  trace: Trace,
  loops: Set<Text>,
  frame: Frame,
  place: Place,
  link_count: Int,
) -> Bool {
  if link_count <= 0 {
    return frame.is_in(trace)
      and place.stretch == frame.stretch
      and place.at == frame.last_position(trace)
  }

  any waiter: Place {
    led_to(trace, loops, frame, waiter, link_count - 1)
      and (link_count == 1 or not follows_other_frame(trace, loops, waiter, frame.number))
      and waited_on(trace, loops, waiter, place)
  }
}

// By the event at `waiter`, its top-level task had received the link that's posted at `post`.
pub spec fn waited_on(trace: Trace, loops: Set<Text>, waiter: Place, post: Place) -> Bool {
  any receipt: Place {
    is_work_before(trace, loops, receipt, waiter) and is_receipt_of(trace, receipt, post)
  }
}

pub spec fn is_receipt_of(trace: Trace, receipt: Place, post: Place) -> Bool {
  event_at(trace, receipt) is some(Event { time: received, action: :receive(link) })
    and is_only_post(trace, post, link)
    and event_at(trace, post) is some(posted)
    and posted.time <= received
}

// Before this event, its top-level task had begun a frame with another number.
pub spec fn follows_other_frame(
  trace: Trace,
  loops: Set<Text>,
  place: Place,
  wanted: FrameNumber,
) -> Bool {
  any earlier: Place {
    earlier != place
      and is_work_before(trace, loops, earlier, place)
      and event_at(trace, earlier) is some(event)
      and begins_other_frame(event, wanted)
  }
}

pub spec fn begins_other_frame(event: Event, wanted: FrameNumber) -> Bool {
  event.action is :begin(_, some(number)) and number != wanted
}

// `work` is the event at `last`, or an earlier one of the same top-level task.
pub spec fn is_work_before(trace: Trace, loops: Set<Text>, work: Place, last: Place) -> Bool {
  work.stretch == last.stretch
    and trace.stretches.get(last.stretch) is some(stretch)
    and work.at <= last.at < stretch.events.size
    and every count in work.at + 1..last.at + 1 { not is_at_top(stretch.events, loops, count) }
}

// After the first `count` events no task is open, or else just a loop is.
pub spec fn is_at_top(events: [Event], loops: Set<Text>, count: Int) -> Bool {
  is_between_tasks(events, count)
    or (is_in_loop(events, loops, count)
      and level(events, count) == lowest_level(events, events.size) + 1)
}

// After the first `count` events, the outermost open task has one of these names and isn't a frame.
pub spec fn is_in_loop(events: [Event], loops: Set<Text>, count: Int) -> Bool {
  if count <= 0 or count > events.size or is_between_tasks(events, count) { return false }
  if not is_between_tasks(events, count - 1) { return is_in_loop(events, loops, count - 1) }
  events[count - 1].action is :begin(name, none) and loops.has(name.value)
}

// The event is part of the frame, or of the work that led to it.
pub spec fn explains(trace: Trace, loops: Set<Text>, frame: Frame, work: Place) -> Bool {
  any last: Place {
    is_work_before(trace, loops, work, last)
      and any link_count: Size { led_to(trace, loops, frame, last, link_count) }
  }
}
