// Finds how long each frame took from its earliest request to the end of its last stage.
part proofs/delays

import ./events { Event, FrameNumber, LinkId, Time }
import ./frames { Frame }
import ./jobs { Job, are_jobs_of, find_job, split_jobs }
import ./links { Links }
import ./nesting { Task }
import ./rules/delay_rules { is_receipt, is_span_of, stage_span, task_span, top_level_start }
import ./traces { Trace }

pub data Span { requested: Time, ended: Time }

pub fn Span.duration(self) -> Int { @ended - @requested }

// The stages are in the trace's order. An incomplete delay has no span.
pub data Delay { number: FrameNumber, stages: List<Frame>, span: Span? }

// `at` is the event's position in its stretch.
data Receipt { at: Size, time: Time, link: LinkId }

pub fn find_all(trace: Trace, loops: Set<Text>) -> List<Delay> {
  claim every delay in result { frames.are_stages_in(delay.stages, trace) }

  // Each frame number has a delay, with all the stages that have it, and the span that they give.
  claim if frames.find_all(trace) returns all {
    (every stage in all {
      any delay in result { delay.number == stage.number }
    })
      and every delay in result {
        delay.stages == all.filter(stage => stage.number == delay.number)
      }
  }

  claim if links.index(trace) returns index {
    every delay in result { is_span_of(delay.span, delay.stages, trace, loops, index) }
  }

  posts = links.index(trace)
  jobs = trace.stretches.map(stretch => split_jobs(stretch.events, loops))
  receipts = trace.stretches.map(stretch => receipts_in(stretch.events))

  var delays = Map<FrameNumber, Delay>()
  stages = frames.find_all(trace)
  for at, stage in stages {
    invariant every done in 0..at { delays.has(stages[done].number) }
    invariant every number, known in delays {
      frames.are_stages_in(known.stages, trace)
        and known.stages[0].number == number
        and known.number == number
        and known.stages == stages[..at].filter(done => done.number == number)
    }

    invariant every _, known in delays { is_span_of(known.span, known.stages, trace, loops, posts) }

    span = span_of(stage.task, jobs[stage.stretch], receipts[stage.stretch], posts)
    proof span_is_right(
      trace.stretches[stage.stretch].events,
      loops,
      stage.task,
      jobs[stage.stretch],
      receipts[stage.stretch],
      posts,
    )
    prove span == stage_span(trace, loops, posts, stage)

    edit delay =
      delays.get_or_insert(stage.number, Delay { number: stage.number, stages: [], span })
    delay.stages.push(stage)
    delay.span = cover(delay.span, span)
  }

  delays.values()
}

fn receipts_in(events: [Event]) -> List<Receipt> {
  claim are_receipts_of(result, events, events.size)

  var receipts = List<Receipt>()
  for at, event in events {
    if event.action is :receive(link) { receipts.push(Receipt { at, time: event.time, link }) }
  }

  receipts
}

// Returns none if the stage makes its frame's delay incomplete.
fn span_of(stage: Task, jobs: [Job], receipts: [Receipt], posts: Links) -> Span? {
  ending = try stage.ending
  job = jobs[find_job(jobs, stage.beginning.at)]
  next = receipts.partition_point(receipt => receipt.at < stage.beginning.at)
  trigger = if next > 0 and receipts[next - 1].at >= job.start {
    receipts[next - 1]
  } else if not job.has_beginning {
    return none
  } else if next < receipts.size and receipts[next].at < ending.at {
    receipts[next]
  } else {
    return Span { requested: stage.beginning.time, ended: ending.time }
  }

  :posted(post) = posts.origin(trigger.link, trigger.time) else return none
  Span { requested: min(stage.beginning.time, post.time), ended: ending.time }
}

fn cover(first: Span?, second: Span?) -> Span? {
  (some(a), some(b)) = (first, second) else return none
  Span { requested: min(a.requested, b.requested), ended: max(a.ended, b.ended) }
}

// The longest delays come first and the incomplete ones last. The lower number wins a tie.
pub fn Delay.rank(self) -> (Bool, Int, Int) {
  if @span is some(span) { (false, -span.duration(), @number) } else { (true, 0, @number) }
}

pub fn longest(delays: [Delay]) -> Delay? {
  claim (result is not none) == delays.any(delay => delay.span is not none)
  claim if result is some(chosen) {
    delays.has(chosen) and chosen.span is some(own) and every delay in delays {
      if delay.span is some(span) {
        span.duration() < own.duration()
          or (span.duration() == own.duration() and chosen.number <= delay.number)
      }
    }
  }

  first = try delays.min_by(delay => delay.rank())
  if first.span is none { return none }
  first
}

pub fn with_number(delays: [Delay], number: FrameNumber) -> Delay? {
  claim (result is not none) == delays.any(delay => delay.number == number)
  claim if result is some(chosen) { delays.has(chosen) and chosen.number == number }

  try delays.first_where(delay => delay.number == number)
}
