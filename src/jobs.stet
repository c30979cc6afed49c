// Splits a stretch into its top-level tasks. This is the only code that decides what a loop is.
import ./events { Event, Name }
import ./nesting
import ./rules/causal_rules { is_at_top, is_in_loop }

// A top-level task, or a single event that's outside every task. A loop doesn't count as a task
// here, so its beginning, its ending and each thing directly inside it are jobs of their own. The
// numbers are positions in the job's stretch, and the event at `end` isn't in the job.
pub type Job {
  pub readonly start: Size,
  pub readonly end: Size,
  pub readonly has_beginning: Bool,  // If not, the task began before its stretch.
  pub readonly has_ending: Bool,
}
  claim @start < @end

// The jobs cover the events in order.
pub spec fn are_jobs_of(jobs: [Job], events: [Event]) -> Bool {
  are_first_jobs_of(jobs, events) and end_of(jobs, jobs.size) == events.size
}

spec fn are_first_jobs_of(jobs: [Job], events: [Event]) -> Bool {
  every index, job in jobs {
    job.start == end_of(jobs, index)
      and job.start < job.end <= events.size
      and every earlier in 0..index { jobs[earlier].end <= job.start }
  }
}

pub spec fn end_of(jobs: [Job], count: Int) -> Int {
  if 0 < count <= jobs.size { jobs[count - 1].end } else { 0 }
}

// The job runs from the top level back to it, unless its stretch cuts it short.
pub spec fn Job.has_true_bounds(self, events: [Event], loops: Set<Text>) -> Bool {
  @has_beginning == is_at_top(events, loops, @start)
    and @has_ending == is_at_top(events, loops, @end)
    and (@start == 0 or @has_beginning)
    and (@end == events.size or @has_ending)
    and every count in @start + 1..@end { not is_at_top(events, loops, count) }
}

// `loops` has the names that were given to --loop.
pub fn split_jobs(events: [Event], loops: Set<Text>) -> List<Job> {
  claim are_jobs_of(result, events)
  claim every job in result { job.has_true_bounds(events, loops) }

  var jobs = List<Job>(), start = 0
  open_at_first = nesting.lone_ending_count(events)
  var depth: Int = open_at_first
  var top_depth = 0  // This is 1 in a loop.
  for at, event in events {
    invariant depth == nesting.level(events, at) - nesting.lowest_level(events, events.size)
    invariant top_depth == if is_in_loop(events, loops, at) { 1 } else { 0 }
    invariant are_first_jobs_of(jobs, events) and start == end_of(jobs, jobs.size)
    invariant start <= at and (at < events.size or start == at)
    invariant every count in start + 1..at + 1 { not is_at_top(events, loops, count) }

    match event.action {
      :begin(name, frame) => {
        if depth == 0 and frame is none and loops.has(name.value) { top_depth = 1 }
        depth += 1
      }
      :end => depth -= 1
      :post(_) | :receive(_) => {}
    }

    if depth == 0 { top_depth = 0 }
    if depth == top_depth or at == events.size - 1 {
      jobs.push(Job {
        start,
        end: at + 1,
        has_beginning: start > 0 or open_at_first == 0,
        has_ending: depth == top_depth,
      })

      start = at + 1
    }
  }

  jobs
}

// Returns the position of the job that has this event.
pub fn find_job(jobs: [Job], at: Size) -> Size { jobs.partition_point(job => job.end <= at) }

// Returns the name of the loop that this job begins. Any other task takes two events to be whole.
pub fn Job.loop_name(self, events: [Event]) -> Name? {
  if @has_ending and events[@end - 1].action is :begin(name, _) { name } else { none }
}
