import ./testing/scripts { main_thread_trace }

fn frames_of(events: Str) -> List<Frame> { find_all(main_thread_trace(events)) }

test "the earlier of two equally slow frames is the slowest" {
  found = frames_of("0 frame 1 F; 1 end; 1 frame 9 F; 5 end; 5 frame 3 F; 9 end")
  expect slowest(found)?.number == 9
}

test "an incomplete frame is never the slowest, but can be asked for" {
  found = frames_of("0 frame 1 F; 0 end; 1 frame 2 F; 900 post 1")
  expect slowest(found)?.number == 1
  expect slowest(found[1..]) is none
  expect with_number(found, 2) == found[1]
  expect with_number(found, 3) is none
}

test "a frame number that several tasks have means the slowest complete one" {
  found = frames_of("0 frame 1 F; 1 end; 1 frame 1 F; 5 end; 5 frame 1 F")
  expect with_number(found, 1) == found[1]
}
