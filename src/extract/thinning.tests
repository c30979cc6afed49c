import ../milliseconds
import ../testing/scripts { main_thread_trace }

// Names the tasks that are marked in one thread. Every frame in it is a stage, and there may be
// none.
fn marked(lines: Str, min_duration: Str) -> List<Text> {
  trace = main_thread_trace(lines)
  stages = frames.find_all(trace)
  hops = if stages.is_empty() {
    []
  } else {
    causes.find(trace, Set(), links.index(trace), stages).hops
  }

  thinning = Thinning(milliseconds.parse(min_duration) else panic("it's a time"), stages, hops)

  var names = List<Text>()
  for position, stretch in trace.stretches {
    for at, is_marked in thinning.mark_beginnings(position, stretch.events) {
      if is_marked and stretch.events[at].action is :begin(name, _) { names.push(name.value) }
    }
  }

  names
}

test "a task is short only if it took less than the minimum" {
  lines = "1 begin Outer; 1 begin Instant; 1 end; 2 end"
  expect marked(lines, "0") == []
  expect marked(lines, "1") == ["Instant"]
  expect marked(lines, "1.000001") == ["Outer", "Instant"]
}

test "an incomplete task is never short, but a complete one inside it can be" {
  lines = "1 begin A; 1 begin B; 1 end; packet 1 lost; packet 1 reset; 1 begin C; 1 end; 1 end"
  expect marked(lines, "9223372036854.775807") == ["B", "C"]
}

test "thinning keeps a stage and the tasks around it, but not those beside it or inside it" {
  expect marked("1 begin Run; 1 begin A; 1 end; 1 frame 1 F; 1 begin B; 1 end; 1 end; 1 end", "1")
    == ["A", "B"]
}

test "thinning keeps a short task for a link that led to the frame, and for no other" {
  posts = "1 begin Used; 1 post 1; 1 end; 1 begin Unused; 1 post 2; 1 end"
  receipts = "2 begin Followed; 2 receive 1; 2 end; 2 begin Unposted; 2 receive 3; 2 end"
  later = "9 begin Later; 9 receive 2; 9 end"
  expect marked("{posts}; 2 frame 1 F; {receipts}; 9 end; {later}", "1") == ["Unused", "Later"]
}

test "an anchor keeps no task at the same position in another stretch" {
  loss = "packet 1 lost; packet 1 reset"
  expect marked("1 begin A; 1 end; {loss}; 1 frame 1 F; 1 end; {loss}; 1 begin B; 1 end", "1")
    == ["A", "B"]
}
