import ./format/script

fn totals_of(events: Str) -> Totals {
  of(traces.salvage(script.pack("thread 1 Main\npacket 1 reset\n{events}")).trace)
}

test "a beginning before a loss isn't paired with an ending after it" {
  totals = totals_of("1 begin A\n2 end\n3 begin A\npacket 1 lost\npacket 1 reset\n9 end")
  expect totals.by_name["A"] == Total { duration: 1_000_000, complete: 1, incomplete: 1 }
  expect totals.without_beginning == 1
}

test "a task stays open through a reset marker with no loss" {
  expect totals_of("1 begin A\npacket 1 reset\n9 end").by_name["A"]
    == Total { duration: 8_000_000, complete: 1 }
}

test "a total can be more than the largest time" {
  latest = "9223372036854.775807"
  task = "0 begin A\n{latest} end"
  expect totals_of("{task}\nthread 2 Other\npacket 2 reset\n{task}").by_name["A"]
    == Total { duration: 2 * i128(Int.max_value()), complete: 2 }
}

test "a task inside one of its own name doesn't count the same time again" {
  expect totals_of("0 begin Layout\n1 begin Layout\n5 end\n10 end").by_name["Layout"]
    == Total { duration: 10_000_000, complete: 2 }
}

test "nor does one that's deeper inside it, though other names count the same time" {
  totals = totals_of("0 begin A\n1 begin B\n2 begin A\n4 end\n5 end\n9 end\n9 begin A\n10 end")
  expect totals.by_name["A"] == Total { duration: 10_000_000, complete: 3 }
  expect totals.by_name["B"] == Total { duration: 4_000_000, complete: 1 }
}

test "a task counts as usual if those of its name around it are incomplete" {
  expect totals_of("0 begin A\n1 begin A\n2 begin A\n3 end\n5 end").by_name["A"]
    == Total { duration: 4_000_000, complete: 2, incomplete: 1 }
}

type Label = layout | paint
type Step = begin(Label) | end | wait | lose | switch_thread

// The model looks at each millisecond in turn, and counts it once for each name whose task was open
// then and went on to end.
test "a total is the time that threads spent in a name's complete tasks" (steps: List<Step>) {
  var lines = "thread 0 Other\npacket 0 reset\npacket 1\n", now = 0, thread = 1
  var open = List.filled(2, List<(Label, Int)>()), moments = Set<(Label, Int, Int)>()
  var complete = List<Label>()
  for step in steps {
    match step {
      :begin(label) => {
        lines.add("{now} begin {label}\n")
        open[thread].push((label, now))
      }
      :end => {
        lines.add("{now} end\n")
        (label, start) = open[thread].pop() else continue
        complete.push(label)
        for moment in start..now { moments.add((label, thread, moment)) }
      }
      :wait => now += 1
      :lose => {
        lines.add("packet {thread} lost\npacket {thread} reset\n")
        open[thread].clear()
      }
      :switch_thread => {
        thread = 1 - thread
        lines.add("packet {thread}\n")
      }
    }
  }

  totals = totals_of(lines)
  for label in Label.all {
    total = totals.by_name.get(label.name) else Total {}
    expect total.duration == i128(1_000_000 * moments.count(moment => moment.0 == label))
    expect total.complete == complete.count(ended => ended == label)
  }
}
