// Why the parts from a post to a receipt make up the wait.
part of waits

proof fn adds_up(
  parts: [Part],
  stretch: Stretch,
  loops: Set<Text>,
  opening: Part,
  posted: Int,
  first: Int,
  end: Int,
) {
  require are_parts_of(parts, stretch, loops), 0 <= first < end <= parts.size
  require clock_after(stretch.events, first) <= posted
  require opening.activity == parts[first].activity
  require opening.duration == stretch.events[first].time - posted
  claim opening.duration + total(parts[first + 1..end]) == clock_after(stretch.events, end) - posted
  claim every activity: Activity {
    share([opening], activity) + share(parts[first + 1..end], activity)
      == time_spent(stretch, loops, activity, posted, end)
  }

  if end > first + 1 {
    adds_up(parts, stretch, loops, opening, posted, first, end - 1)
  } else {
    nothing_before_post(stretch, loops, posted, first)
  }
}

proof fn nothing_before_post(stretch: Stretch, loops: Set<Text>, posted: Int, count: Int) {
  require 0 <= count <= stretch.events.size, clock_after(stretch.events, count) <= posted
  claim every activity: Activity { time_spent(stretch, loops, activity, posted, count) == 0 }

  if count > 0 { nothing_before_post(stretch, loops, posted, count - 1) }
}
