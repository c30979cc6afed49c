// Why no choice of loops splits a frame.
part of causal_rules

pub proof fn frame_explains_itself(trace: Trace, loops: Set<Text>, frame: Frame) {
  require frame.is_in(trace)
  claim explains(trace, loops, frame, Place { stretch: frame.stretch, at: frame.task.beginning.at })

  spec beginning = Place { stretch: frame.stretch, at: frame.task.beginning.at }
  spec last = Place { stretch: frame.stretch, at: frame.last_position(trace) }
  prove every count in beginning.at + 1..last.at + 1 {
    not is_at_top(trace.stretches[frame.stretch].events, loops, count)
  }
}
