fn drawn_part(draw: u8) -> Part {
  Part { activity: :task(Frozen.of("task {draw % 5}"), none), duration: draw / 64 }
}

test "a timeline's blocks change neither the totals of a range nor their order" (draws: List<u8>) {
  parts = draws.first_items(24).map(draw => drawn_part(draw))
  timeline = Timeline(parts, short_size: each(1, 3))
  for first in 0..parts.size {
    for end in first + 1..=parts.size {
      expected = parts[first..end]
        .filter(part => part.duration > 0)
        .group_by(part => part.activity)
        .map((activity, own) => Part { activity, duration: own.sum(part => part.duration) })
      expect timeline.totals(parts[first], first + 1, end) == expected
    }
  }
}
