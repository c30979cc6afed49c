// Finds how long the incomplete frames are known to have taken.
import ../events { FrameNumber }
import ../frames { Frame }
import ../rules/warning_rules { is_shown_by_events, least_duration }
import ../traces { Trace }

// The frame took at least this long.
pub data LowerBound { number: FrameNumber, duration: Int }

// Returns the highest of the stages' bounds, if it's over `duration`. The lower number wins a tie.
pub fn highest_over(duration: Int, stages: [Frame], trace: Trace) -> LowerBound? {
  proved require every stage in stages { stage.is_in(trace) }

  // No frame is said to have taken longer than its own events show.
  claim if result is some(bound) { is_shown_by_events(trace, bound.number, bound.duration) }

  claim (result is not none) == any stage in stages {
    least_duration(trace, stage) is some(least) and least > duration
  }

  claim if result is some(bound) {
    (any stage in stages {
      stage.number == bound.number and least_duration(trace, stage) == bound.duration
    })
      and every stage in stages {
        least_duration(trace, stage) is some(least)
          and (least < bound.duration or (least == bound.duration and bound.number <= stage.number))
      }
  }

  bounds = stages.map(stage => bound_of(stage, trace))
  highest = try bounds.min_by(bound => (-bound.duration, bound.number))
  if highest.duration > duration { highest } else { none }
}

// A stage with no ending was still open at its stretch's last event. No more is known of it.
fn bound_of(stage: Frame, trace: Trace) -> LowerBound {
  events = trace.stretches[stage.stretch].events
  last = stage.task.ending?.time else events[events.size - 1].time
  LowerBound { number: stage.number, duration: last - stage.task.beginning.time }
}
