import ./script

fn totals_of(events: Str) -> Totals {
  of(traces.salvage(script.pack("thread 1 Main\npacket 1 reset\n{events}")).trace)
}

test "a beginning before a loss isn't paired with an ending after it" {
  totals = totals_of("1 begin A\n2 end\n3 begin A\npacket 1 lost\npacket 1 reset\n9 end")
  expect totals.by_name["A"] == Total { duration: 1_000_000, complete: 1, incomplete: 1 }
  expect totals.without_beginning == 1
}

test "a task stays open through a reset marker with no loss" {
  expect totals_of("1 begin A\npacket 1 reset\n9 end").by_name["A"]
    == Total { duration: 8_000_000, complete: 1 }
}

test "a total can be more than the largest time" {
  latest = "9223372036854.775807"
  expect totals_of("0 begin A\n0 begin A\n{latest} end\n{latest} end").by_name["A"]
    == Total { duration: 2 * i128(Int.max_value()), complete: 2 }
}

test "a task inside one of its own name doesn't count the same time again" {
  expect totals_of("0 begin Layout\n1 begin Layout\n5 end\n10 end").by_name["Layout"]
    == Total { duration: 10_000_000, complete: 2 }
}
