// Why no choice of loops splits a frame.
part of causal_rules

pub proof fn frame_explains_itself(trace: Trace, loops: Set<Text>, frame: Frame) {
  require frame.is_in(trace)
  claim explains(trace, loops, frame, Place { stretch: frame.stretch, at: frame.task.beginning.at })

  spec beginning = Place { stretch: frame.stretch, at: frame.task.beginning.at }
  spec last = Place { stretch: frame.stretch, at: frame.last_position(trace) }
  prove every count in beginning.at + 1..last.at + 1 {
    not is_at_top(trace.stretches[frame.stretch].events, loops, count)
  } by {
    frame_is_not_a_loop(trace, loops, frame, count)
  }

  prove led_to(trace, loops, frame, last, 0) and is_work_before(trace, loops, beginning, last)
}

proof fn frame_is_not_a_loop(trace: Trace, loops: Set<Text>, frame: Frame, count: Int) {
  require frame.is_in(trace), frame.task.beginning.at < count <= frame.last_position(trace)
  claim if is_between_tasks(trace.stretches[frame.stretch].events, frame.task.beginning.at) {
    not is_in_loop(trace.stretches[frame.stretch].events, loops, count)
  }

  if count > frame.task.beginning.at + 1 { frame_is_not_a_loop(trace, loops, frame, count - 1) }
}
