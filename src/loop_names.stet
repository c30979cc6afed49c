// Finds the names that were given to --loop, but that no loop in the trace has.
import ./events { Event }
import ./nesting
import ./traces { Trace }

// They're in the order that they were given.
pub fn unmatched(trace: Trace, loops: Set<Text>) -> List<Text> {
  var matched = Set<Text>()
  for stretch in trace.stretches {
    if matched.size < loops.size { add_matches(edit matched, stretch.events, loops) }
  }

  loops.keys().filter(name => not matched.has(name))
}

fn add_matches(edit matched: Set<Text>, events: [Event], loops: Set<Text>) {
  var depth = 0
  for at in nesting.unbegun_count(events)..events.size {
    match events[at].action {
      :begin(name, frame) => {
        if depth == 0 and frame is none and loops.has(name.value) { matched.add(name.value) }
        depth += 1
      }
      :end => depth -= 1
      :post(_) | :receive(_) => {}
    }
  }
}
