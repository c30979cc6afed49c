import ./testing/scripts { main_thread_trace }

fn totals_of(events: Str) -> Totals { of(main_thread_trace(events)) }

test "a beginning before a loss isn't paired with an ending after it" {
  totals = totals_of("1 begin A; 2 end; 3 begin A; packet 1 lost; packet 1 reset; 9 end")
  expect totals.by_name["A"] == Total { duration: 1_000_000, complete: 1, incomplete: 1 }
  expect totals.without_beginning == 1
}

test "a task stays open through a reset marker with no loss" {
  expect totals_of("1 begin A; packet 1 reset; 9 end").by_name["A"]
    == Total { duration: 8_000_000, complete: 1 }
}

test "a total can be more than the largest time" {
  latest = "9223372036854.775807"
  task = "0 begin A; {latest} end"
  expect totals_of("{task}; thread 2 Other; packet 2 reset; {task}").by_name["A"]
    == Total { duration: 2 * i128(Int.max_value()), complete: 2 }
}

test "a task inside one of its own name doesn't count the same time again" {
  expect totals_of("0 begin Layout; 1 begin Layout; 5 end; 10 end").by_name["Layout"]
    == Total { duration: 10_000_000, complete: 2 }
}

test "a task deep inside one of its own name adds no time to it, though other names count theirs" {
  totals = totals_of("0 begin A; 1 begin B; 2 begin A; 4 end; 5 end; 9 end; 9 begin A; 10 end")
  expect totals.by_name["A"] == Total { duration: 10_000_000, complete: 3 }
  expect totals.by_name["B"] == Total { duration: 4_000_000, complete: 1 }
}

test "a task adds to its total if those of its name around it are incomplete" {
  expect totals_of("0 begin A; 1 begin A; 2 begin A; 3 end; 5 end").by_name["A"]
    == Total { duration: 4_000_000, complete: 2, incomplete: 1 }
}

type Label = layout | paint
type Step = begin(Label) | end | wait | lose | switch_thread

// The model looks at each millisecond in turn, and counts it once for each name whose task was open
// then and went on to end.
test "a total is the time that threads spent in a name's complete tasks" (steps: List<Step>) {
  var lines = "thread 0 Other; packet 0 reset; packet 1; ", now = 0, thread = 1
  var open = List.filled(2, List<(Label, Int)>()), moments = Set<(Label, Int, Int)>()
  var complete = List<Label>()
  for step in steps {
    match step {
      :begin(label) => {
        lines.add("{now} begin {label}; ")
        open[thread].push((label, now))
      }
      :end => {
        lines.add("{now} end; ")
        (label, start) = open[thread].pop() else continue
        complete.push(label)
        for moment in start..now { moments.add((label, thread, moment)) }
      }
      :wait => now += 1
      :lose => {
        lines.add("packet {thread} lost; packet {thread} reset; ")
        open[thread].clear()
      }
      :switch_thread => {
        thread = 1 - thread
        lines.add("packet {thread}; ")
      }
    }
  }

  totals = totals_of(lines)
  for label in Label.all {
    total = totals.by_name.get(label.name) else Total {}
    expect total.duration == i128(1_000_000 * moments.count(moment => moment.0 == label))
    expect total.complete == complete.count(ended => ended == label)
  }
}
