import ../testing/scripts { main_thread_trace }

// Returns the links that frame 9 waited on, and the frames where the search stopped.
fn search(events: Str, loops: [Text] = []) -> (List<LinkId>, List<FrameNumber>) {
  trace = main_thread_trace(events)
  frame = frames.with_number(frames.find_all(trace), 9) else panic("the script has frame 9")
  causes = find(trace, Set.of(loops), links.index(trace), [frame])
  (causes.hops.map(hop => hop.link), causes.stopped_at.keys())
}

const waits_on_link_1 = "8 frame 9 F; 8 receive 1; 9 end"

test "links are followed back, but not those that came after the post" {
  expect search("1 begin A; 1 receive 2; 2 post 1; 3 receive 3; 4 end; {waits_on_link_1}")
    == ([2, 1], [])
}

test "the task around the frame is searched only up to the frame's end" {
  expect search("1 begin A; 1 receive 1; 2 frame 9 F; 3 end; 3 receive 2; 4 end") == ([1], [])
}

test "the search stops at another frame" {
  expect search("1 begin A; 1 receive 2; 2 frame 8 F; 3 end; 3 post 1; 4 end; {waits_on_link_1}")
    == ([1], [8])
}

test "the search doesn't stop at a frame that begins after the post, or has the same number" {
  expect search("1 begin A; 1 receive 2; 2 post 1; 2 frame 8 F; 3 end; 4 end; {waits_on_link_1}")
    == ([2, 1], [])
  expect search("1 frame 9 F; 1 receive 2; 1 post 1; 1 end; {waits_on_link_1}") == ([2, 1], [])
}

test "a task with no beginning is searched from the start of its stretch" {
  expect search("1 receive 2; 2 post 1; 3 end; {waits_on_link_1}") == ([2, 1], [])
  expect search("1 receive 2; 2 post 1; {waits_on_link_1}") == ([1], [])
}

test "the search ends when links form a cycle" {
  expect search("8 begin A; 8 receive 2; 8 post 1; 8 end; 8 frame 9 F; 8 receive 1; 8 post 2")
    == ([1, 2], [])
}

test "in a task that draws several frames, the search stops at the last one before the post" {
  earlier = "1 begin Loop; 1 frame 6 F; 2 end; 2 receive 2; 3 frame 7 F"
  expect search("{earlier}; 3 post 1; 4 end; 5 frame 8 F; 6 end; 7 end; {waits_on_link_1}")
    == ([1], [7])
}

const looping = "1 begin Loop; 1 frame 8 F; 2 end; 2 begin A; 2 receive 2; 3 post 1; 3 end"

test "each task directly inside a loop is searched alone, whether or not the loop ends" {
  ending = each("", "; 9 end")
  expect search("{looping}; 4 begin B; 4 receive 3; 5 end; {waits_on_link_1}{ending}", ["Loop"])
    == ([2, 1], [])
  expect search("{looping}; 4 end; {waits_on_link_1}", ["Loop"]) == ([2, 1], [])
}

test "a post or receipt directly inside a loop is outside every task" {
  expect search("1 begin Loop; 1 receive 2; 2 post 1; 3 receive 3; {waits_on_link_1}", ["Loop"])
    == ([1], [])
}

test "only a whole name makes a loop" {
  expect search("{looping}; 4 end; {waits_on_link_1}", ["loop", "Loo", "Loops", "", "A"])
    == ([1], [8])
}

test "a frame isn't a loop" {
  expect search("1 frame 9 Loop; 1 receive 2; 2 begin A; 3 end; 9 end", ["Loop"]) == ([2], [])
}

test "a task isn't a loop if it's inside another, even one with no beginning or a loop" {
  outer = each("0 begin Outer; ", "", "0 begin Loop; ")
  expect search("{outer}{looping}; 4 end; 4 end; {waits_on_link_1}", ["Loop"]) == ([1], [8])
}
