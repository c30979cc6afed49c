// Picks the events of one stretch that go in an extract, without changing how they pair up.
//
// A task is *unkept* while it's open and nothing in it has been picked. If something in it is
// needed later, its beginning is picked then. Otherwise it's left out whole.
import ./causes { Search }
import ./cutting_rules { drops_whole_tasks, is_in_task, is_picked_from, keeps_pairs, kept_level }
import ./events { Event }
import ./jobs { Job, are_jobs_of, end_of }
import ./links { Links }
import ./nesting { level }

// Some of a stretch's events, and where they were in it.
pub data Picked { events: List<Event> = [], places: ProofOnly<List<Int>> = proof_only([]) }

spec fn Picked.is_done_up_to(self, events: [Event], at: Int) -> Bool {
  is_picked_from(@events, events, @places) and drops_whole_tasks(events, @places, at)
}

// How many tasks that were left out are still open at this event.
spec fn Picked.dropped_depth(self, events: [Event], at: Int) -> Int {
  level(events, at) - kept_level(events, @places, at)
}

// The tasks that begin at `passed` are those that are open at `at` with nothing kept in them.
spec fn Picked.has_passed(self, events: [Event], passed: [Size], at: Int) -> Bool {
  @is_done_up_to(events, at)
    and @dropped_depth(events, at) == passed.size
    and every depth, first in passed {
      cutting_rules.stays_open(events, first, at)
        and (every place in @places { place < first })
        and @dropped_depth(events, first) == depth
        and level(events, first) == level(events, at) - passed.size + depth
    }
}

// Only beginnings are marked.
spec fn are_marks_of(left_out: [Bool], events: [Event]) -> Bool {
  left_out.size == events.size and every at, is_marked in left_out {
    if is_marked { events[at].action is :begin(_, _) }
  }
}

spec fn is_in_marked_task(events: [Event], left_out: [Bool], at: Int) -> Bool {
  any first in 0..left_out.size { left_out[first] and is_in_task(events, first, at) }
}

spec fn Picked.has_no_mark(self, left_out: [Bool]) -> Bool {
  every place in @places { left_out.get(place) == false }
}

// Keeps the needed events, and whichever ends the tasks around them have. But it keeps nothing of a
// task whose beginning is marked in `left_out`.
pub fn pick(events: [Event], search: Search, posts: Links, left_out: [Bool]) -> Picked {
  proved require are_jobs_of(search.jobs, events) and are_marks_of(left_out, events)
  claim result.has_no_mark(left_out)
  claim is_picked_from(result.events, events, result.places)
  claim keeps_pairs(result.events, events, result.places)
  claim cutting_rules.keeps_lone_endings(events, result.places)
  claim cutting_rules.keeps_tasks_around(events, result.places)
  claim every at, event in events {
    if search.needs(at) and not is_ambiguous_post(event, posts) {
      result.places.has(at) or is_in_marked_task(events, left_out, at)
    }
  }

  var picked = Picked {}
  var passed = List<Size>()  // These begin the open tasks that have nothing kept in them yet.
  for index, job in search.jobs {
    invariant picked.has_passed(events, passed, end_of(search.jobs, index))
      and picked.has_no_mark(left_out)
    invariant every at in 0..end_of(search.jobs, index) {
      if search.needs(at) and not is_ambiguous_post(events[at], posts) {
        picked.places.has(at) or is_in_marked_task(events, left_out, at)
      }
    }

    picked.add_job(events, job, search.reaches[index].needed_end, posts, left_out, edit passed)
  }

  proof cutting_rules.dropping_whole_tasks_keeps_pairs(picked.events, events, picked.places)
  proof cutting_rules.dropping_whole_tasks_keeps_lone_endings(events, picked.places)
  proof cutting_rules.dropping_whole_tasks_keeps_tasks_around(events, picked.places)
  picked
}

// Adds the needed part of a job, and the endings of the tasks that have something kept in them.
fn Picked.add_job(
  edit self,
  events: [Event],
  job: Job,
  needed_end: Size,
  posts: Links,
  left_out: [Bool],
  edit passed: List<Size>,
) {
  proved require job.start <= needed_end <= job.end <= events.size
  proved require @has_passed(events, passed, job.start)
  proved require are_marks_of(left_out, events) and @has_no_mark(left_out)
  claim @has_passed(events, passed, job.end) and (old @places).is_prefix_of(@places)
  claim @has_no_mark(left_out)
  claim every at in job.start..needed_end {
    is_ambiguous_post(events[at], posts)
      or @places.has(at)
      or is_in_marked_task(events, left_out, at)
  }

  if needed_end > job.start {
    @add_beginnings(events, left_out, edit passed, proof_only(job.start))
  }

  for at in job.start..needed_end {
    invariant @has_passed(events, passed, at) and (old @places).is_prefix_of(@places)
    invariant @has_no_mark(left_out)
    invariant if at < needed_end and passed.first() is some(first) { left_out[first] }
    invariant every done in job.start..at {
      is_ambiguous_post(events[done], posts)
        or @places.has(done)
        or is_in_marked_task(events, left_out, done)
    }

    if left_out[at] or not passed.is_empty() {
      @pass(events, at, edit passed)
    } else if not is_ambiguous_post(events[at], posts) {
      @add(events, at)
    }
  }

  for at in needed_end..job.end {
    invariant @has_passed(events, passed, at) and @has_no_mark(left_out)

    @pass(events, at, edit passed)
  }
}

// Goes back for the beginnings of the tasks around the event at `at`, up to one that's left out.
fn Picked.add_beginnings(
  edit self,
  events: [Event],
  left_out: [Bool],
  edit passed: List<Size>,
  at: ProofOnly<Int>,
) {
  proved require @has_passed(events, passed, at)
  proved require @has_no_mark(left_out)
  claim @has_passed(events, passed, at) and (old @places).is_prefix_of(@places)
  claim @has_no_mark(left_out) and if passed.first() is some(first) { left_out.get(first) == true }

  while passed.first() is some(first) and not left_out[first] {
    invariant @has_passed(events, passed, at) and (old @places).is_prefix_of(@places)

    @add(events, passed.remove(0))
  }
}

// Goes past an event, unless it's an ending that finds `passed` empty. That is the ending of a kept
// task, or of one with no beginning.
fn Picked.pass(edit self, events: [Event], at: Size, edit passed: List<Size>) {
  proved require at < events.size and @has_passed(events, passed, at)
  claim @has_passed(events, passed, at + 1) and (old @places).is_prefix_of(@places)

  match events[at].action {
    :begin(_, _) => passed.push(at)
    :end => if passed.pop() is none and not @events.is_empty() { @add(events, at) }
    :post(_) | :receive(_) => {}
  }
}

fn Picked.add(edit self, events: [Event], at: Size) {
  proved require @is_done_up_to(events, at) and @dropped_depth(events, at) == 0
  claim @is_done_up_to(events, at + 1) and @places == old @places + [Int(at)]

  @events.push(events[at])
  @places = proof_only(@places + [Int(at)])
}

// If just one of an ambiguous link's posts were kept, it would look like the link's origin.
pub fn is_ambiguous_post(event: Event, posts: Links) -> Bool {
  event.action is :post(link) and posts.is_ambiguous(link)
}
