// When README.md calls for a warning, for claims to use. Nothing here is built.
import ../delays { Delay, Span }
import ../events { Event, FrameNumber, Time }
import ../frames { Frame }
import ../nesting { is_between_tasks }
import ../traces { Stretch, Trace }
import ./cutting_rules { is_in_task }

pub spec fn is_in_doubt(trace: Trace, loops: Set<Text>, delay: Delay) -> Bool {
  span = delay.span else return false
  (any position in 0..trace.stretches.size { loss_touches(trace.stretches, position, span) })
    or (not loops.is_empty() and any stage in delay.stages { is_in_unbegun_task(trace, stage) })
}

// A loss comes before this stretch, and is neither all before the span nor all after it.
pub spec fn loss_touches(stretches: [Stretch], position: Int, span: Span) -> Bool {
  stretch = stretches.get(position) else return false
  (before, after) = (time_before(stretches, position), stretch.events.first()?.time)
  is_earlier = after is some(time)
    and time < span.requested
    and if before is some(other) { other < span.requested }
  is_later = before is some(time)
    and time > span.ended
    and if after is some(other) { other > span.ended }

  stretch.loss_before is not none and not is_earlier and not is_later
}

// The time of the thread's last event before this stretch, going by the claims on `traces.salvage`.
spec fn time_before(stretches: [Stretch], position: Int) -> Time? {
  (previous, stretch) = (try stretches.get(position - 1), try stretches.get(position))
  if previous.thread == stretch.thread { previous.events.last()?.time } else { none }
}

// Some task has been open from the start of the stretch until the stage begins.
spec fn is_in_unbegun_task(trace: Trace, stage: Frame) -> Bool {
  stretch = trace.stretches.get(stage.stretch) else return false
  every count in 0..stage.task.beginning.at + 1 { not is_between_tasks(stretch.events, count) }
}

// The time from a stage's beginning to its ending, or else to the last event of its stretch.
pub spec fn least_duration(trace: Trace, stage: Frame) -> Int? {
  events = (try trace.stretches.get(stage.stretch)).events
  (try events.get(stage.last_position(trace))).time - stage.task.beginning.time
}

// One of the frame's tasks has an event this long after its beginning, with no loss between them.
pub spec fn is_shown_by_events(trace: Trace, number: FrameNumber, duration: Int) -> Bool {
  any stretch in trace.stretches {
    any first, beginning in stretch.events {
      beginning.action is :begin(_, some(own))
        and own == number
        and any last, event in stretch.events {
          is_in_task(stretch.events, first, last) and event.time - beginning.time == duration
        }
    }
  }
}

// Among the first `count` events, a top-level task begins that has this name and isn't a frame.
pub spec fn has_loop_named(events: [Event], count: Int, name: Text) -> Bool {
  any at, event in events {
    at < count
      and is_between_tasks(events, at)
      and event.action is :begin(own, none)
      and own.value == name
  }
}
