import ../testing/scripts { trace_of }

// Frame 1's delay is from 10 to 20 ms. `other` is what another thread wrote.
fn is_doubted_beside(other: Str) -> Bool {
  lines = "thread 1 A; packet 1 reset; 10 post 1; 15 frame 1 F; 15 receive 1; 20 end; thread 2 B"
  trace = trace_of("{lines}; {other}")
  find(trace, Set(), delays.find_all(trace, Set())) == [1]
}

const loss = "packet 2 lost; packet 2 reset"

test "a loss and a delay both include their ends, and the delay starts at its request" {
  expect is_doubted_beside("packet 2 reset; 0 post 2; {loss}; 10 post 3")
  expect is_doubted_beside("packet 2 reset; 20 post 2; {loss}; 30 post 3")
  expect not is_doubted_beside("packet 2 reset; 0 post 2; {loss}; 9.999999 post 3")
  expect not is_doubted_beside("packet 2 reset; 20.000001 post 2; {loss}; 30 post 3")
}

test "a loss has no limit on a side that has no event" {
  expect is_doubted_beside("{loss}; 99 post 2")
  expect is_doubted_beside("packet 2 reset; 0 post 2; {loss}")
  expect is_doubted_beside(loss)
  expect not is_doubted_beside("{loss}; 9 post 2")
  expect not is_doubted_beside("packet 2 reset; 21 post 2; {loss}")
}

test "a long loss puts a delay in doubt, even if a short one began and ended during it" {
  short = "thread 3 C; packet 3 reset; 2 post 4; packet 3 lost; packet 3 reset; 3 post 5"
  expect is_doubted_beside("packet 2 reset; 1 post 2; {loss}; 30 post 3; {short}")
}

test "nothing reveals the loss of a thread's last packets" {
  expect not is_doubted_beside("packet 2 reset; 0 post 2; packet 2 lost; 15 post 3")
}
