// Picks the events of one stretch that go in an extract, without changing how they pair up.
//
// A task is *unkept* while it's open and nothing in it has been picked. If something in it is
// needed later, its beginning is picked then. Otherwise none of it is.
import ../events { Event }
import ../jobs { Job, are_jobs_of, end_of }
import ../links { Links }
import ../nesting { level }
import ../rules/cutting_rules {
  drops_whole_tasks, is_in_task, is_picked_from, keeps_pairs, kept_level,
}
import ./causes { Search }

// Some of a stretch's events, and where they were in it.
pub data Picked { events: List<Event> = [], places: ProofOnly<List<Int>> = proof_only([]) }

spec fn Picked.is_done_up_to(self, events: [Event], at: Int) -> Bool {
  is_picked_from(@events, events, @places) and drops_whole_tasks(events, @places, at)
}

// How many tasks are unkept at this event.
spec fn Picked.unkept_depth(self, events: [Event], at: Int) -> Int {
  level(events, at) - kept_level(events, @places, at)
}

// `unkept` has the beginnings of just the tasks that are unkept at `at`, from the outermost in.
spec fn Picked.has_unkept_tasks(self, events: [Event], unkept: [Size], at: Int) -> Bool {
  @is_done_up_to(events, at)
    and @unkept_depth(events, at) == unkept.size
    and every depth, first in unkept {
      cutting_rules.stays_open(events, first, at)
        and (every place in @places { place < first })
        and @unkept_depth(events, first) == depth
        and level(events, first) == level(events, at) - unkept.size + depth
    }
}

// Only beginnings are marked.
spec fn are_marks_of(left_out_beginnings: [Bool], events: [Event]) -> Bool {
  left_out_beginnings.size == events.size and every at, is_marked in left_out_beginnings {
    if is_marked { events[at].action is :begin(_, _) }
  }
}

spec fn is_in_marked_task(events: [Event], left_out_beginnings: [Bool], at: Int) -> Bool {
  any first in 0..left_out_beginnings.size {
    left_out_beginnings[first] and is_in_task(events, first, at)
  }
}

spec fn Picked.has_no_mark(self, left_out_beginnings: [Bool]) -> Bool {
  every place in @places { left_out_beginnings.get(place) == false }
}

// Keeps the needed events, and whichever ends the tasks around them have. But it keeps nothing of a
// task whose beginning is marked in `left_out_beginnings`.
pub fn pick(events: [Event], search: Search, posts: Links, left_out_beginnings: [Bool]) -> Picked {
  proved require are_jobs_of(search.jobs, events) and are_marks_of(left_out_beginnings, events)
  claim result.has_no_mark(left_out_beginnings)
  claim is_picked_from(result.events, events, result.places)
  claim keeps_pairs(result.events, events, result.places)
  claim cutting_rules.keeps_lone_endings(events, result.places)
  claim cutting_rules.keeps_tasks_around(events, result.places)
  claim every at, event in events {
    if search.needs(at) and not is_ambiguous_post(event, posts) {
      result.places.has(at) or is_in_marked_task(events, left_out_beginnings, at)
    }
  }

  var picked = Picked {}
  var unkept = List<Size>()  // These are the beginnings of the unkept tasks.
  for index, job in search.jobs {
    invariant picked.has_unkept_tasks(events, unkept, end_of(search.jobs, index))
      and picked.has_no_mark(left_out_beginnings)
    invariant every at in 0..end_of(search.jobs, index) {
      if search.needs(at) and not is_ambiguous_post(events[at], posts) {
        picked.places.has(at) or is_in_marked_task(events, left_out_beginnings, at)
      }
    }

    picked.add_job(
      events,
      job,
      search.reaches[index].needed_end,
      posts,
      left_out_beginnings,
      edit unkept,
    )
  }

  proof cutting_rules.dropping_whole_tasks_keeps_pairs(picked.events, events, picked.places)
  proof cutting_rules.dropping_whole_tasks_keeps_lone_endings(events, picked.places)
  proof cutting_rules.dropping_whole_tasks_keeps_tasks_around(events, picked.places)
  picked
}

// Adds the needed part of a job, and the endings of the tasks that have something kept in them.
fn Picked.add_job(
  edit self,
  events: [Event],
  job: Job,
  needed_end: Size,
  posts: Links,
  left_out_beginnings: [Bool],
  edit unkept: List<Size>,
) {
  proved require job.start <= needed_end <= job.end <= events.size
  proved require @has_unkept_tasks(events, unkept, job.start)
  proved require are_marks_of(left_out_beginnings, events) and @has_no_mark(left_out_beginnings)
  claim @has_unkept_tasks(events, unkept, job.end) and (old @places).is_prefix_of(@places)
  claim @has_no_mark(left_out_beginnings)
  claim every at in job.start..needed_end {
    is_ambiguous_post(events[at], posts)
      or @places.has(at)
      or is_in_marked_task(events, left_out_beginnings, at)
  }

  if needed_end > job.start {
    @add_beginnings(events, left_out_beginnings, edit unkept, proof_only(job.start))
  }

  for at in job.start..needed_end {
    invariant @has_unkept_tasks(events, unkept, at) and (old @places).is_prefix_of(@places)
    invariant @has_no_mark(left_out_beginnings)
    invariant if at < needed_end and unkept.first() is some(first) { left_out_beginnings[first] }
    invariant every done in job.start..at {
      is_ambiguous_post(events[done], posts)
        or @places.has(done)
        or is_in_marked_task(events, left_out_beginnings, done)
    }

    if left_out_beginnings[at] or not unkept.is_empty() {
      @leave_unkept(events, at, edit unkept)
    } else if not is_ambiguous_post(events[at], posts) {
      @add(events, at)
    }
  }

  for at in needed_end..job.end {
    invariant @has_unkept_tasks(events, unkept, at) and @has_no_mark(left_out_beginnings)

    @leave_unkept(events, at, edit unkept)
  }
}

// Goes back for the beginnings of the tasks around the event at `at`, up to one that's left out.
fn Picked.add_beginnings(
  edit self,
  events: [Event],
  left_out_beginnings: [Bool],
  edit unkept: List<Size>,
  at: ProofOnly<Int>,
) {
  proved require @has_unkept_tasks(events, unkept, at)
  proved require @has_no_mark(left_out_beginnings)
  claim @has_unkept_tasks(events, unkept, at) and (old @places).is_prefix_of(@places)
  claim @has_no_mark(left_out_beginnings)
    and if unkept.first() is some(first) { left_out_beginnings.get(first) == true }

  while unkept.first() is some(first) and not left_out_beginnings[first] {
    invariant @has_unkept_tasks(events, unkept, at) and (old @places).is_prefix_of(@places)

    @add(events, unkept.remove(0))
  }
}

// Goes past an event without picking it. But an ending that closes no unkept task is picked, since
// it belongs to a kept task, or to one with no beginning.
fn Picked.leave_unkept(edit self, events: [Event], at: Size, edit unkept: List<Size>) {
  proved require at < events.size and @has_unkept_tasks(events, unkept, at)
  claim @has_unkept_tasks(events, unkept, at + 1) and (old @places).is_prefix_of(@places)

  match events[at].action {
    :begin(_, _) => unkept.push(at)
    :end => if unkept.pop() is none and not @events.is_empty() { @add(events, at) }
    :post(_) | :receive(_) => {}
  }
}

fn Picked.add(edit self, events: [Event], at: Size) {
  proved require @is_done_up_to(events, at) and @unkept_depth(events, at) == 0
  claim @is_done_up_to(events, at + 1) and @places == old @places + [Int(at)]

  @events.push(events[at])
  @places = proof_only(@places + [Int(at)])
}

// If just one of an ambiguous link's posts were kept, it would look like the link's origin.
pub fn is_ambiguous_post(event: Event, posts: Links) -> Bool {
  event.action is :post(link) and posts.is_ambiguous(link)
}
