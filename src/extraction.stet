// Cuts a frame and its causes out of a trace, as a file that stands alone.
part proofs/extraction

import ./activities { Part }
import ./causal_rules { explains }
import ./causes { Causes, Hop, Search }
import ./cutting_rules {
  Source, drops_whole_tasks, is_cut_from, is_in_task, is_kept, is_picked_from, keeps_pairs,
  kept_level,
}
import ./decoder { Loss }
import ./delays { Delay }
import ./events { Event, Time }
import ./frames { Frame }
import ./jobs { Job, are_jobs_of, end_of }
import ./links { Links, Place, is_only_post, link_posted_at }
import ./nesting { level }
import ./thinning { Thinning }
import ./thinning_rules { Rule }
import ./traces { Stretch, Trace }
import ./waits

// What an extract explains: one task that draws a frame, or the delay of all of a frame's stages.
pub type Subject = frame(Frame) | delay(Delay)

pub fn Subject.stages(self) -> List<Frame> {
  match self {
    :frame(frame) => [frame]
    :delay(delay) => delay.stages
  }
}

// An incomplete frame or delay has no duration.
pub fn Subject.duration(self) -> Int? {
  match self {
    :frame(frame) => frame.task.duration()
    :delay(delay) => (try delay.span).duration()
  }
}

pub data Extract {
  file: List<u8>,
  event_count: Int,
  thread_count: Int,
  causes: Causes,
  waits: List<List<Part>>,  // For a delay, each hop has one. Otherwise this is empty.
  sources: ProofOnly<List<Source>>,
}

// `loops` has the names of the top-level tasks that only run other tasks.
pub fn extract(
  trace: Trace,
  loops: Set<Text>,
  subject: Subject,
  min_duration: Time = 0,
) -> Extract {
  proved require frames.are_stages_in(subject.stages(), trace)

  // Whoever reads the file gets a faithful cut of the original.
  // - That the bytes read back as the chosen events is checked below, on every call.
  claim is_cut_from(traces.salvage(result.file).trace.stretches, trace.stretches, result.sources)

  // They find each stage there, with the same number, start and end.
  claim if frames.find_all(traces.salvage(result.file).trace) returns seen {
    cutting_rules.has_stages(seen, subject.stages())
  }

  // It holds all of each stage and the work that led to it, apart from posts of repeated links, and
  // the short tasks that are left out.
  claim every stage in subject.stages() {
    every work: Place {
      if explains(trace, loops, stage, work) {
        is_kept(result.sources, work.stretch, work.at)
          or (link_posted_at(trace, work) is some(link) and not is_only_post(trace, work, link))
          or Rule { min_duration, stages: subject.stages(), hops: result.causes.hops }.leaves_out(
            work.stretch,
            trace.stretches[work.stretch].events,
            work.at,
          )
      }
    }
  }

  // Nothing of those short tasks is written.
  claim every position, stretch in trace.stretches {
    every at in 0..stretch.events.size {
      if Rule { min_duration, stages: subject.stages(), hops: result.causes.hops }.leaves_out(
        position, stretch.events, at,
      ) {
        not is_kept(result.sources, position, at)
      }
    }
  }

  // Whatever the minimum, each link in the report has its receipt, and its post if it was followed.
  claim every hop in result.causes.hops { has_link(result.sources, hop) }

  // Each wait's parts add up to it, and the time in an incomplete task is unknown.
  claim if subject is :delay(_) {
    result.waits.size == result.causes.hops.size and every index, hop in result.causes.hops {
      waits.is_wait_of(result.waits[index], hop, trace, loops)
    }
  }

  posts = links.index(trace)
  stages = subject.stages()
  found = find_needed(trace, loops, posts, stages, subject is :delay(_))
  Cut { stretches, sources } = cut(trace, found, posts, Thinning(min_duration, stages, found.hops))
  kept = Trace { thread_names: trace.thread_names, stretches }
  file = kept.encode()

  // Times are written as offsets, so one slip in the writer would shift every later event.
  if traces.salvage(file).trace.stretches != kept.stretches {
    panic("the extracted trace doesn't read back as it was written")
  }

  if subject is :delay(delay) { check_delay(kept, loops, delay) }

  spec rule = Rule { min_duration, stages, hops: found.hops }
  prove every stage in stages { is_kept(sources, stage.stretch, stage.task.beginning.at) } by {
    causal_rules.frame_explains_itself(trace, loops, stage)
    stage_is_kept(trace, found, posts, rule, sources, stage)
  }

  prove every hop in found.hops { has_link(sources, hop) } by {
    link_is_kept(trace, found, posts, rule, sources, hop)
  }

  proof cutting_rules.stages_are_found(traces.salvage(file).trace, trace, sources, stages)

  Extract {
    file,
    event_count: stretches.sum(stretch => stretch.events.size),
    thread_count: stretches.chunks_by(stretch => stretch.thread).size,
    causes: found,
    waits: if subject is :delay(_) { waits.divide_all(trace, loops, found.hops) } else { [] },
    sources,
  }
}

spec fn has_link(sources: [Source], hop: Hop) -> Bool {
  is_kept(sources, hop.place.stretch, hop.place.at)
    and if hop.origin is :posted(post) { is_kept(sources, post.place.stretch, post.place.at) }
}

// The frame has to have the same row in `delays` as it had in the original.
fn check_delay(kept: Trace, loops: Set<Text>, delay: Delay) {
  is_same = delays.with_number(delays.find_all(kept, loops), delay.number) is some(seen)
    and seen.span == delay.span
    and seen.stages.size == delay.stages.size

  if not is_same { panic("the extracted trace gives its frame another delay") }
}

fn find_needed(
  trace: Trace,
  loops: Set<Text>,
  posts: Links,
  stages: [Frame],
  needs_blockers: Bool,
) -> Causes {
  proved require frames.are_stages_in(stages, trace) and posts.is_for(trace)
  claim result.is_for(trace)
    and result.needs_hops()
    and causes.are_hops_in(result.hops, trace, posts)
  claim every stage in stages {
    every work: Place {
      if explains(trace, loops, stage, work) { result.searches[work.stretch].needs(work.at) }
    }
  }

  var found = causes.find(trace, loops, posts, stages)
  if needs_blockers { found.add_blockers(trace) }
  found
}

data Cut { stretches: List<Stretch> = [], sources: ProofOnly<List<Source>> = proof_only([]) }

spec fn has_needed(
  sources: [Source],
  trace: Trace,
  found: Causes,
  posts: Links,
  rule: Rule,
) -> Bool {
  found.is_for(trace) and every position, stretch in trace.stretches {
    every at, event in stretch.events {
      if found.searches[position].needs(at) and not is_ambiguous_post(event, posts) {
        is_kept(sources, position, at) or rule.leaves_out(position, stretch.events, at)
      }
    }
  }
}

fn cut(trace: Trace, found: Causes, posts: Links, thinned: Thinning) -> Cut {
  proved require found.is_for(trace)
  claim is_cut_from(result.stretches, trace.stretches, result.sources)
  claim has_needed(result.sources, trace, found, posts, thinned.rule)
  claim every source in result.sources {
    every at in source.places {
      not thinned.rule.leaves_out(source.stretch, trace.stretches[source.stretch].events, at)
    }
  }

  var kept = Cut {}
  for position, stretch in trace.stretches {
    invariant every source in kept.sources { source.stretch < position }

    left_out = thinned.mark(position, stretch.events)
    Picked { events, places } = pick(stretch.events, found.searches[position], posts, left_out)
    if events.is_empty() { continue }

    // Each loss stays as a gap, or a beginning before it could be paired with an ending after it.
    loss_before = stretch.loss_before.map(_ => Loss {})
    kept.stretches.push(Stretch(stretch.thread, loss_before, events))
    kept.sources = proof_only(kept.sources + [Source { stretch: position, places }])
  }

  kept
}

// Some of a stretch's events, and where they were in it.
data Picked { events: List<Event> = [], places: ProofOnly<List<Int>> = proof_only([]) }

spec fn Picked.is_done_up_to(self, events: [Event], at: Int) -> Bool {
  is_picked_from(@events, events, @places) and drops_whole_tasks(events, @places, at)
}

// How many tasks that were left out are still open at this event.
spec fn Picked.dropped_depth(self, events: [Event], at: Int) -> Int {
  level(events, at) - kept_level(events, @places, at)
}

// The tasks that begin at `passed` are those that are open at `at` with nothing kept in them.
spec fn Picked.has_passed(self, events: [Event], passed: [Size], at: Int) -> Bool {
  @is_done_up_to(events, at)
    and @dropped_depth(events, at) == passed.size
    and every depth, first in passed {
      cutting_rules.stays_open(events, first, at)
        and (every place in @places { place < first })
        and @dropped_depth(events, first) == depth
        and level(events, first) == level(events, at) - passed.size + depth
    }
}

// Only beginnings are marked.
spec fn are_marks_of(left_out: [Bool], events: [Event]) -> Bool {
  left_out.size == events.size and every at, is_marked in left_out {
    if is_marked { events[at].action is :begin(_, _) }
  }
}

spec fn is_in_marked_task(events: [Event], left_out: [Bool], at: Int) -> Bool {
  any first in 0..left_out.size { left_out[first] and is_in_task(events, first, at) }
}

spec fn Picked.has_no_mark(self, left_out: [Bool]) -> Bool {
  every place in @places { left_out.get(place) == false }
}

// Keeps the needed events, and whichever ends the tasks around them have. But it keeps nothing of a
// task whose beginning is marked in `left_out`.
fn pick(events: [Event], search: Search, posts: Links, left_out: [Bool]) -> Picked {
  proved require are_jobs_of(search.jobs, events) and are_marks_of(left_out, events)
  claim result.has_no_mark(left_out)
  claim is_picked_from(result.events, events, result.places)
  claim keeps_pairs(result.events, events, result.places)
  claim cutting_rules.keeps_lone_endings(events, result.places)
  claim cutting_rules.keeps_tasks_around(events, result.places)
  claim every at, event in events {
    if search.needs(at) and not is_ambiguous_post(event, posts) {
      result.places.has(at) or is_in_marked_task(events, left_out, at)
    }
  }

  var picked = Picked {}
  var passed = List<Size>()  // These begin the open tasks that have nothing kept in them yet.
  for index, job in search.jobs {
    invariant picked.has_passed(events, passed, end_of(search.jobs, index))
      and picked.has_no_mark(left_out)
    invariant every at in 0..end_of(search.jobs, index) {
      if search.needs(at) and not is_ambiguous_post(events[at], posts) {
        picked.places.has(at) or is_in_marked_task(events, left_out, at)
      }
    }

    picked.add_job(events, job, search.reaches[index].needed_end, posts, left_out, edit passed)
  }

  proof cutting_rules.dropping_whole_tasks_keeps_pairs(picked.events, events, picked.places)
  proof cutting_rules.dropping_whole_tasks_keeps_lone_endings(events, picked.places)
  proof cutting_rules.dropping_whole_tasks_keeps_tasks_around(events, picked.places)
  picked
}

// Adds the needed part of a job, and the endings of the tasks that have something kept in them.
fn Picked.add_job(
  edit self,
  events: [Event],
  job: Job,
  needed_end: Size,
  posts: Links,
  left_out: [Bool],
  edit passed: List<Size>,
) {
  proved require job.start <= needed_end <= job.end <= events.size
  proved require @has_passed(events, passed, job.start)
  proved require are_marks_of(left_out, events) and @has_no_mark(left_out)
  claim @has_passed(events, passed, job.end) and (old @places).is_prefix_of(@places)
  claim @has_no_mark(left_out)
  claim every at in job.start..needed_end {
    is_ambiguous_post(events[at], posts)
      or @places.has(at)
      or is_in_marked_task(events, left_out, at)
  }

  if needed_end > job.start {
    @add_beginnings(events, left_out, edit passed, proof_only(job.start))
  }

  for at in job.start..needed_end {
    invariant @has_passed(events, passed, at) and (old @places).is_prefix_of(@places)
    invariant @has_no_mark(left_out)
    invariant if at < needed_end and passed.first() is some(first) { left_out[first] }
    invariant every done in job.start..at {
      is_ambiguous_post(events[done], posts)
        or @places.has(done)
        or is_in_marked_task(events, left_out, done)
    }

    if left_out[at] or not passed.is_empty() {
      @pass(events, at, edit passed)
    } else if not is_ambiguous_post(events[at], posts) {
      @add(events, at)
    }
  }

  for at in needed_end..job.end {
    invariant @has_passed(events, passed, at) and @has_no_mark(left_out)

    @pass(events, at, edit passed)
  }
}

// Goes back for the beginnings of the tasks around the event at `at`, up to one that's left out.
fn Picked.add_beginnings(
  edit self,
  events: [Event],
  left_out: [Bool],
  edit passed: List<Size>,
  at: ProofOnly<Int>,
) {
  proved require @has_passed(events, passed, at)
  proved require @has_no_mark(left_out)
  claim @has_passed(events, passed, at) and (old @places).is_prefix_of(@places)
  claim @has_no_mark(left_out) and if passed.first() is some(first) { left_out.get(first) == true }

  while passed.first() is some(first) and not left_out[first] {
    invariant @has_passed(events, passed, at) and (old @places).is_prefix_of(@places)

    @add(events, passed.remove(0))
  }
}

// Goes past an event, unless it's an ending that finds `passed` empty. That is the ending of a kept
// task, or of one with no beginning.
fn Picked.pass(edit self, events: [Event], at: Size, edit passed: List<Size>) {
  proved require at < events.size and @has_passed(events, passed, at)
  claim @has_passed(events, passed, at + 1) and (old @places).is_prefix_of(@places)

  match events[at].action {
    :begin(_, _) => passed.push(at)
    :end => if passed.pop() is none and not @events.is_empty() { @add(events, at) }
    :post(_) | :receive(_) => {}
  }
}

fn Picked.add(edit self, events: [Event], at: Size) {
  proved require @is_done_up_to(events, at) and @dropped_depth(events, at) == 0
  claim @is_done_up_to(events, at + 1) and @places == old @places + [Int(at)]

  @events.push(events[at])
  @places = proof_only(@places + [Int(at)])
}

// If just one of an ambiguous link's posts were kept, it would look like the link's origin.
fn is_ambiguous_post(event: Event, posts: Links) -> Bool {
  event.action is :post(link) and posts.is_ambiguous(link)
}
