import ../testing/scripts { main_thread_trace }

test "one very long name doesn't widen the summary's other rows" {
  url = "data:{"x".repeat(50_000)}"
  trace = main_thread_trace("0 begin {url}; 1 begin Paint; 2 end")
  lines = text(trace).lines().map(line => line.replace(url, "URL").first_bytes(80) + "")
  expect lines[3..] == [
    "task   total (ms)  complete  incomplete",
    "Paint    1.000000         1           0",
    "URL           -         0           1",
  ]
}

test "the summary's rows are sorted by totals that count nested time once" {
  trace = main_thread_trace("0 begin Layout; 1 begin Layout; 5 end; 10 end; 10 begin Paint; 22 end")
  expect text(trace).lines()[3..] == [
    "task    total (ms)  complete  incomplete",
    "Paint    12.000000         1           0",
    "Layout   10.000000         2           0",
  ]
}
