// Which work led to a frame, as README.md defines it, for claims to use. Nothing here is built.
import ./events { Event, FrameNumber }
import ./frames { Frame }
import ./links { Place, event_at, is_only_post }
import ./nesting { leads_up_to }
import ./traces { Trace }

// The place is the frame's end, or a post that the frame waited on through this many links.
pub spec fn led_to(trace: Trace, frame: Frame, place: Place, link_count: Int) -> Bool {
  if link_count <= 0 {
    return frame.is_in(trace)
      and place.stretch == frame.stretch
      and place.at == frame.last_position(trace)
  }

  any waiter: Place {
    led_to(trace, frame, waiter, link_count - 1)
      and (link_count == 1 or not follows_other_frame(trace, waiter, frame.number))
      and waited_on(trace, waiter, place)
  }
}

// By the event at `waiter`, its top-level task had received the link that's posted at `post`.
pub spec fn waited_on(trace: Trace, waiter: Place, post: Place) -> Bool {
  any receipt: Place {
    is_work_before(trace, receipt, waiter) and is_receipt_of(trace, receipt, post)
  }
}

pub spec fn is_receipt_of(trace: Trace, receipt: Place, post: Place) -> Bool {
  event_at(trace, receipt) is some(Event { time: received, action: :receive(link) })
    and is_only_post(trace, post, link)
    and event_at(trace, post) is some(posted)
    and posted.time <= received
}

// Before this event, its top-level task had begun a frame with another number.
pub spec fn follows_other_frame(trace: Trace, place: Place, wanted: FrameNumber) -> Bool {
  any earlier: Place {
    earlier != place
      and is_work_before(trace, earlier, place)
      and event_at(trace, earlier) is some(event)
      and begins_other_frame(event, wanted)
  }
}

pub spec fn begins_other_frame(event: Event, wanted: FrameNumber) -> Bool {
  event.action is :begin(_, some(number)) and number != wanted
}

// `work` is the event at `last`, or an earlier one of the same top-level task.
pub spec fn is_work_before(trace: Trace, work: Place, last: Place) -> Bool {
  work.stretch == last.stretch
    and trace.stretches.get(last.stretch) is some(stretch)
    and leads_up_to(stretch.events, work.at, last.at)
}

// The event is part of the frame, or of the work that led to it.
pub spec fn explains(trace: Trace, frame: Frame, work: Place) -> Bool {
  any last: Place {
    is_work_before(trace, work, last)
      and any link_count: Size { led_to(trace, frame, last, link_count) }
  }
}
