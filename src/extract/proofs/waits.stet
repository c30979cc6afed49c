// Why the parts from a post to a receipt make up the wait.
part of waits

proof fn adds_up(
  parts: [Part],
  stretch: Stretch,
  loops: Set<Text>,
  opening: Part,
  posted: Int,
  first: Int,
  end: Int,
) {
  require are_parts_of(parts, stretch, loops), 0 <= first < end <= parts.size
  require clock_after(stretch.events, first) <= posted
  require opening.activity == parts[first].activity
  require opening.duration == stretch.events[first].time - posted
  claim opening.duration + total(parts[first + 1..end]) == clock_after(stretch.events, end) - posted
  claim every activity: Activity {
    share([opening], activity) + share(parts[first + 1..end], activity)
      == time_spent(stretch, loops, activity, posted, end)
  }

  if end > first + 1 {
    adds_up(parts, stretch, loops, opening, posted, first, end - 1)
  }
}
