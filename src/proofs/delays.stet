// Why searching the jobs and the receipts finds a stage's trigger.
part of delays

// These are all the receipts among the first `count` events, in order.
spec fn are_receipts_of(receipts: [Receipt], events: [Event], count: Int) -> Bool {
  (every at in 0..count {
    if is_receipt(events, at) {
      any receipt in receipts { receipt.at == at }
    }
  })
    and every index, receipt in receipts {
      receipt.at < count
        and events.get(receipt.at) == Event { time: receipt.time, action: :receive(receipt.link) }
        and every earlier in 0..index { receipts[earlier].at < receipt.at }
    }
}

proof fn span_is_right(
  events: [Event],
  loops: Set<Text>,
  stage: Task,
  jobs: [Job],
  receipts: [Receipt],
  posts: Links,
) {
  require nesting.is_paired_rightly(events, stage, events.size)
  require are_jobs_of(jobs, events), every job in jobs { job.has_true_bounds(events, loops) }
  require are_receipts_of(receipts, events, events.size)
  require jobs.size <= 1 << 48, receipts.size <= 1 << 48
  claim if span_of(stage, jobs, receipts, posts) returns span {
    span == task_span(events, loops, posts, stage)
  }

  // The job that has the stage's beginning is its top-level task.
  spec first = stage.beginning.at
  spec index = find_job(jobs, first)
  prove index < jobs.size and jobs[index].start <= first < jobs[index].end
  prove jobs[index].start == top_level_start(events, loops, first)
}
