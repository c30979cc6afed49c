// Why no minimum duration takes a stage or a link out of an extract.
part of extraction

proof fn stage_is_kept(
  trace: Trace,
  found: Causes,
  posts: Links,
  rule: Rule,
  sources: [Source],
  stage: Frame,
) {
  require has_needed(sources, trace, found, posts, rule), stage.is_in(trace), rule.stages.has(stage)
  require found.searches[stage.stretch].needs(stage.task.beginning.at)
  claim is_kept(sources, stage.stretch, stage.task.beginning.at)

  anchor_stays(rule, stage.stretch, trace.stretches[stage.stretch].events, stage.task.beginning.at)
}

proof fn link_is_kept(
  trace: Trace,
  found: Causes,
  posts: Links,
  rule: Rule,
  sources: [Source],
  hop: Hop,
) {
  require has_needed(sources, trace, found, posts, rule), posts.is_for(trace)
  require found.needs_hops(), causes.are_hops_in(found.hops, trace, posts)
  require rule.hops == found.hops, found.hops.has(hop)
  claim has_link(sources, hop)

  anchor_stays(rule, hop.place.stretch, trace.stretches[hop.place.stretch].events, hop.place.at)
  if hop.origin is :posted(post) {
    anchor_stays(
      rule,
      post.place.stretch,
      trace.stretches[post.place.stretch].events,
      post.place.at,
    )
  }
}

proof fn anchor_stays(rule: Rule, stretch: Int, events: [Event], at: Int) {
  require rule.is_anchor(stretch, at)
  claim not rule.leaves_out_event(stretch, events, at)
}
