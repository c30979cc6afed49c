type Symbol = opens | closes | other

fn events_of(symbols: [Symbol]) -> List<Event> {
  List.filled_by(symbols.size, at => Event {
    time: 10 * at,
    action: match symbols[at] {
      :opens => :begin(Frozen.of("task {at}"), none)
      :closes => :end
      :other => :post(0)
    },
  })
}

test "beginnings and endings are paired as they are by crossing out neighboring brackets" (
  symbols: List<Symbol>,
) {
  var left = List.filled_by(symbols.size, at => at).filter(at => symbols[at] is not :other)
  var ending_of = Map<Int, Int>(), place = 1
  while place < left.size {
    if symbols[left[place - 1]] is :opens and symbols[left[place]] is :closes {
      ending_of[left[place - 1]] = left[place]
      left.remove_range(place - 1, place + 1)
      place = 1
    } else {
      place += 1
    }
  }

  nesting = nest(events_of(symbols))
  expect nesting.lone_endings.map(ending => Int(ending.at))
    == left.filter(at => symbols[at] is :closes)
  expect nesting.tasks.size == symbols.count(symbol => symbol is :opens)
  for task in nesting.tasks {
    at = task.beginning.at
    expect task.beginning.name.value == "task {at}"
    expect task.duration() == ending_of.get(at).map(end => 10 * (end - at))
  }
}
