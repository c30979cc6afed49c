// Finds how long the incomplete frames are known to have taken.
import ./events { FrameNumber }
import ./frames { Frame }
import ./traces { Trace }

// The frame took at least this long.
pub data LowerBound { number: FrameNumber, duration: Int }

// Returns the highest of the stages' bounds, if it's over `duration`. The lower number wins a tie.
pub fn highest_over(duration: Int, stages: [Frame], trace: Trace) -> LowerBound? {
  bounds = stages.map(stage => bound_of(stage, trace))
  highest = try bounds.min_by(bound => (-bound.duration, bound.number))
  if highest.duration > duration { highest } else { none }
}

// A stage with no ending was still open at its stretch's last event. No more is known of it.
fn bound_of(stage: Frame, trace: Trace) -> LowerBound {
  events = trace.stretches[stage.stretch].events
  last = stage.task.ending?.time else events[events.size - 1].time
  LowerBound { number: stage.number, duration: last - stage.task.beginning.time }
}
