import ./testing/drawn { Loops, tangled_trace }
import ./testing/models { places_of_posts, start_of_work, tasks_around }
import ./testing/scripts { main_thread_trace }

// Returns when frame 9 was requested and when it ended, in milliseconds.
fn times(events: Str, loops: [Text] = []) -> (Int, Int)? {
  trace = main_thread_trace(events)
  delays = find_all(trace, Set.of(loops))
  delay = delays.first_where(found => found.number == 9) else panic("the script has frame 9")
  span = try delay.span
  (span.requested / 1_000_000, span.ended / 1_000_000)
}

const two_posts = "1 post 1; 2 post 2"

test "the trigger is the last receipt before the stage, even in an inner task" {
  before = "{two_posts}; 3 begin A; 3 receive 1; 3 begin B; 3 receive 2; 4 end"
  expect times("{before}; 5 frame 9 F; 5 receive 1; 6 end; 7 end") == (2, 6)
}

test "with no earlier receipt, the first in a stage is its trigger, and counts if posted before it" {
  expect times("{two_posts}; 5 frame 9 F; 5 receive 2; 5 receive 1; 6 end") == (2, 6)
  expect times("5 frame 9 F; 6 post 1; 7 receive 1; 8 end") == (5, 8)
}

test "a receipt outside the top-level task, or after the stage, is no trigger" {
  expect times("{two_posts}; 5 receive 1; 5 begin A; 5 frame 9 F; 6 end; 6 receive 2; 7 end")
    == (5, 6)
}

test "a receipt directly inside a loop is no trigger" {
  looping = "{two_posts}; 3 begin Loop; 4 receive 1; 5 frame 9 F; 6 end"
  expect times(looping) == (1, 6)
  expect times(looping, ["Loop"]) == (5, 6)
}

test "a trigger whose post is missing, repeated or later makes the delay incomplete" {
  (before, after) = each(("", ""), ("1 post 1; 2 post 1; ", ""), ("", "; 7 post 1"))
  expect times("{before}5 frame 9 F; 5 receive 1; 6 end{after}") is none
}

test "any stage that has no ending makes the delay incomplete" {
  expect times("1 frame 9 F; 2 end; 3 frame 9 F; 4 end") == (1, 4)
  expect times("1 frame 9 F; 2 end; 3 frame 9 F") is none
}

test "a stage in a task with no beginning has an incomplete delay, unless a receipt is before it" {
  expect times("1 post 1; 5 frame 9 F; 5 receive 1; 6 end; 7 end") is none
  expect times("1 post 1; 5 receive 1; 5 frame 9 F; 6 end; 7 end") == (1, 6)
}

// A slow version of the rules in README.md. It returns none if the stage is incomplete.
fn model_request(trace: Trace, loops: Set<Text>, stage: Frame) -> Time? {
  events = trace.stretches[stage.stretch].events
  (first, last) = (stage.task.beginning.at, (try stage.task.ending).at)
  before =
    events[start_of_work(events, loops, first)..first].filter(event => event.action is :receive(_))
  inside = events[first..last].filter(event => event.action is :receive(_))
  if before.is_empty() and tasks_around(events, first)[0].0 < 0 { return none }

  some(Event { time: received, action: :receive(link) }) =
    (before.last() else inside.first()) else return events[first].time
  [(position, at)] = places_of_posts(trace, link) else return none
  posted = trace.stretches[position].events[at].time
  if posted > received { none } else { min(posted, events[first].time) }
}

test "each frame has the delay that a slow model gives it" (seed: u64) {
  trace = tangled_trace(seed, has_stray_endings: each(true, false))
  loops = each(Loops.all).names()
  var expected = List<Delay>()
  for number, stages in frames.find_all(trace).group_by(stage => stage.number) {
    requests = stages.filter_map(stage => model_request(trace, loops, stage))
    var span: Span? = none
    if requests.size == stages.size
        and requests.min() is some(requested)
        and stages.filter_map(stage => stage.task.ending?.time).max() is some(ended) {
      span = Span { requested, ended }
    }

    expected.push(Delay { number, stages, span })
  }

  expect find_all(trace, loops) == expected
}
