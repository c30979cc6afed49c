// What a frame's delay is, as README.md defines it, for claims to use. Nothing here is built.
import ../delays { Span }
import ../events { Event }
import ../frames { Frame }
import ../links { Links }
import ../nesting { Task }
import ../traces { Trace }
import ./causal_rules { is_at_top }

// A delay runs from its stages' earliest request to their latest ending, unless any is incomplete.
pub spec fn is_span_of(
  span: Span?,
  stages: [Frame],
  trace: Trace,
  loops: Set<Text>,
  posts: Links,
) -> Bool {
  whole = span else return any stage in stages { stage_span(trace, loops, posts, stage) is none }
  (any stage in stages {
    stage_span(trace, loops, posts, stage)?.requested == whole.requested
  })
    and (any stage in stages { stage_span(trace, loops, posts, stage)?.ended == whole.ended })
    and every stage in stages {
      stage_span(trace, loops, posts, stage) is some(own)
        and whole.requested <= own.requested
        and own.ended <= whole.ended
    }
}

pub spec fn stage_span(trace: Trace, loops: Set<Text>, posts: Links, stage: Frame) -> Span? {
  task_span((try trace.stretches.get(stage.stretch)).events, loops, posts, stage.task)
}

// When a stage was requested and when it ended, or none if it makes its frame's delay incomplete.
pub spec fn task_span(events: [Event], loops: Set<Text>, posts: Links, stage: Task) -> Span? {
  (beginning, ending) = (stage.beginning, try stage.ending)
  start = top_level_start(events, loops, beginning.at)
  before = last_receipt(events, start, beginning.at)
  if before is none and not is_at_top(events, loops, start) { return none }

  trigger = (before else first_receipt(events, beginning.at, ending.at))
    else return Span { requested: beginning.time, ended: ending.time }
  some(Event { time: received, action: :receive(link) }) = events.get(trigger) else return none
  :posted(post) = posts.origin(link, received) else return none
  Span { requested: min(beginning.time, post.time), ended: ending.time }
}

// Where the top-level task starts that's open after the first `count` events, or else `count`.
pub spec fn top_level_start(events: [Event], loops: Set<Text>, count: Int) -> Int {
  claim result == 0 or (0 < result <= count and is_at_top(events, loops, result))
  claim every later in result + 1..count + 1 { not is_at_top(events, loops, later) }

  if count <= 0 { return 0 }
  if is_at_top(events, loops, count) { count } else { top_level_start(events, loops, count - 1) }
}

pub spec fn is_receipt(events: [Event], at: Int) -> Bool {
  events.get(at) is some(event) and event.action is :receive(_)
}

pub spec fn last_receipt(events: [Event], first: Int, end: Int) -> Int? {
  claim if result is some(at) { first <= at < end and is_receipt(events, at) }
  claim every later in (result else (first - 1)) + 1..end { not is_receipt(events, later) }
  decreases max(end - first, 0)

  if end <= first { return none }
  if is_receipt(events, end - 1) { end - 1 } else { last_receipt(events, first, end - 1) }
}

pub spec fn first_receipt(events: [Event], first: Int, end: Int) -> Int? {
  claim if result is some(at) { first <= at < end and is_receipt(events, at) }
  claim every earlier in first..(result else end) { not is_receipt(events, earlier) }
  decreases max(end - first, 0)

  if end <= first { return none }
  if is_receipt(events, first) { first } else { first_receipt(events, first + 1, end) }
}
