import ./script

fn trace_of(lines: [Text]) -> Trace { traces.salvage(script.pack(lines.join("\n"))).trace }

test "one very long name doesn't widen the other rows" {
  url = "data:{"x".repeat(50_000)}"
  trace = trace_of(["thread 1 Main", "packet 1 reset", "0 begin {url}", "1 begin Paint", "2 end"])
  lines = text(trace).lines().map(line => line.replace(url, "URL").first_bytes(80) + "")
  expect lines[3..] == [
    "task   total (ms)  complete  incomplete",
    "Paint    1.000000         1           0",
    "URL           -         0           1",
  ]
}
