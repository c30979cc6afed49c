// Cuts a frame and its causes out of a trace, as a file that stands alone.
part proofs/extraction

import ../delays { Delay }
import ../events { Event, Time }
import ../frames { Frame }
import ../links { Links, Place, is_only_post, link_posted_at }
import ../losses { Loss }
import ../rules/causal_rules { explains }
import ../rules/cutting_rules { Source, is_cut_from, is_kept }
import ../rules/thinning_rules { Rule }
import ../traces { Stretch, Trace }
import ./activities { Part }
import ./causes { Causes, Hop }
import ./picking { Picked, is_ambiguous_post, pick }
import ./subjects { Subject }
import ./thinning { Thinning }
import ./waits

pub data Extract {
  file: List<u8>,
  event_count: Int,
  thread_count: Int,
  causes: Causes,
  waits: List<List<Part>>,  // For a delay, each hop has one. Otherwise this is empty.
  sources: ProofOnly<List<Source>>,
  rule: ProofOnly<Rule>,
}

// `loops` has the names of the top-level tasks that only run other tasks.
pub fn extract(
  trace: Trace,
  loops: Set<Text>,
  subject: Subject,
  min_duration: Time = 0,
) -> Extract {
  proved require frames.are_stages_in(subject.stages(), trace)

  // Whoever reads the file gets a faithful cut of the original.
  // - That the bytes read back as the chosen events is checked below, on every call.
  claim is_cut_from(traces.salvage(result.file).trace.stretches, trace.stretches, result.sources)

  // They find each stage there, with the same number, start and end.
  claim if frames.find_all(traces.salvage(result.file).trace) returns seen {
    cutting_rules.has_stages(seen, subject.stages())
  }

  // Which tasks are too short goes by the given minimum, the stages and the report's links.
  claim result.rule == Rule { min_duration, stages: subject.stages(), hops: result.causes.hops }

  // It holds all of each stage and the work that led to it, apart from posts of repeated links, and
  // the short tasks that are left out.
  claim every stage in subject.stages() {
    every work: Place {
      if explains(trace, loops, stage, work) {
        is_kept(result.sources, work.stretch, work.at)
          or (link_posted_at(trace, work) is some(link) and not is_only_post(trace, work, link))
          or result.rule.leaves_out_event(
            work.stretch,
            trace.stretches[work.stretch].events,
            work.at,
          )
      }
    }
  }

  // Nothing of those short tasks is written.
  claim every position, stretch in trace.stretches {
    every at in 0..stretch.events.size {
      if result.rule.leaves_out_event(position, stretch.events, at) {
        not is_kept(result.sources, position, at)
      }
    }
  }

  // Whatever the minimum, each link in the report has its receipt, and its post if it was followed.
  claim every hop in result.causes.hops { has_link(result.sources, hop) }

  // Each wait's parts add up to it, and the time in an incomplete task is unknown.
  claim if subject is :delay(_) {
    result.waits.size == result.causes.hops.size and every index, hop in result.causes.hops {
      waits.is_wait_of(result.waits[index], hop, trace, loops)
    }
  }

  posts = links.index(trace)
  stages = subject.stages()
  found = find_needed(trace, loops, posts, stages, subject is :delay(_))
  thinned = Thinning(min_duration, stages, found.hops)
  Cut { stretches, sources } = cut(trace, found, posts, thinned)
  kept = Trace { thread_names: trace.thread_names, stretches }
  file = kept.encode()

  // Times are written as offsets, so one slip in the writer would shift every later event.
  if traces.salvage(file).trace.stretches != kept.stretches {
    panic("the extracted trace doesn't read back as it was written")
  }

  if subject is :delay(delay) { check_delay(kept, loops, delay) }

  prove every stage in stages { is_kept(sources, stage.stretch, stage.task.beginning.at) } by {
    causal_rules.frame_explains_itself(trace, loops, stage)
    stage_is_kept(trace, found, posts, thinned.rule, sources, stage)
  }

  prove every hop in found.hops { has_link(sources, hop) } by {
    link_is_kept(trace, found, posts, thinned.rule, sources, hop)
  }

  proof cutting_rules.stages_are_found(traces.salvage(file).trace, trace, sources, stages)

  Extract {
    file,
    event_count: stretches.sum(stretch => stretch.events.size),
    thread_count: stretches.chunks_by(stretch => stretch.thread).size,
    causes: found,
    waits: if subject is :delay(_) { waits.divide_all(trace, loops, found.hops) } else { [] },
    sources,
    rule: thinned.rule,
  }
}

spec fn has_link(sources: [Source], hop: Hop) -> Bool {
  is_kept(sources, hop.place.stretch, hop.place.at)
    and if hop.origin is :posted(post) { is_kept(sources, post.place.stretch, post.place.at) }
}

// The frame has to have the same row in `delays` as it had in the original.
fn check_delay(kept: Trace, loops: Set<Text>, delay: Delay) {
  is_same = delays.with_number(delays.find_all(kept, loops), delay.number) is some(seen)
    and seen.span == delay.span
    and seen.stages.size == delay.stages.size

  if not is_same { panic("the extracted trace gives its frame another delay") }
}

fn find_needed(
  trace: Trace,
  loops: Set<Text>,
  posts: Links,
  stages: [Frame],
  needs_blockers: Bool,
) -> Causes {
  proved require frames.are_stages_in(stages, trace) and posts.is_for(trace)
  claim result.is_for(trace)
    and result.needs_hops()
    and causes.are_hops_in(result.hops, trace, posts)
  claim every stage in stages {
    every work: Place {
      if explains(trace, loops, stage, work) { result.searches[work.stretch].needs(work.at) }
    }
  }

  var found = causes.find(trace, loops, posts, stages)
  if needs_blockers { found.add_blockers(trace) }
  found
}

data Cut { stretches: List<Stretch> = [], sources: ProofOnly<List<Source>> = proof_only([]) }

spec fn has_needed(
  sources: [Source],
  trace: Trace,
  found: Causes,
  posts: Links,
  rule: Rule,
) -> Bool {
  found.is_for(trace) and every position, stretch in trace.stretches {
    every at, event in stretch.events {
      if found.searches[position].needs(at) and not is_ambiguous_post(event, posts) {
        is_kept(sources, position, at) or rule.leaves_out_event(position, stretch.events, at)
      }
    }
  }
}

fn cut(trace: Trace, found: Causes, posts: Links, thinned: Thinning) -> Cut {
  proved require found.is_for(trace)
  claim is_cut_from(result.stretches, trace.stretches, result.sources)
  claim has_needed(result.sources, trace, found, posts, thinned.rule)
  claim every source in result.sources {
    every at in source.places {
      not thinned.rule.leaves_out_event(source.stretch, trace.stretches[source.stretch].events, at)
    }
  }

  var kept = Cut {}
  for position, stretch in trace.stretches {
    invariant every source in kept.sources { source.stretch < position }

    left_out_beginnings = thinned.mark_beginnings(position, stretch.events)
    Picked { events, places } =
      pick(stretch.events, found.searches[position], posts, left_out_beginnings)
    if events.is_empty() { continue }

    // Each loss stays as a gap, or a beginning before it could be paired with an ending after it.
    loss_before = stretch.loss_before.map(_ => Loss {})
    kept.stretches.push(Stretch(stretch.thread, loss_before, events))
    kept.sources = proof_only(kept.sources + [Source { stretch: position, places }])
  }

  kept
}
