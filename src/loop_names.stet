// Finds the names that were given to --loop, but that no loop in the trace has.
import ./events { Event }
import ./nesting
import ./traces { Stretch, Trace }
import ./warning_rules { has_loop_named }

spec fn is_matched(name: Text, stretches: [Stretch]) -> Bool {
  any stretch in stretches { has_loop_named(stretch.events, stretch.events.size, name) }
}

// They're in the order that they were given.
pub fn unmatched(trace: Trace, loops: Set<Text>) -> List<Text> {
  claim result == loops.keys().filter(name => not is_matched(name, trace.stretches))

  var left = copy loops
  for position, stretch in trace.stretches {
    invariant every name: Text {
      left.has(name) == (loops.has(name) and not is_matched(name, trace.stretches[..position]))
    }

    if not left.is_empty() { cross_out_loops(edit left, stretch.events) }
  }

  loops.keys().filter(name => left.has(name))
}

fn cross_out_loops(edit names: Set<Text>, events: [Event]) {
  claim every name: Text {
    names.has(name) == ((old names).has(name) and not has_loop_named(events, events.size, name))
  }

  var depth = 0
  for at in nesting.unbegun_count(events)..events.size {
    invariant depth == nesting.level(events, at) - nesting.lowest_level(events, events.size)
    invariant every name: Text {
      names.has(name) == ((old names).has(name) and not has_loop_named(events, at, name))
    }

    match events[at].action {
      :begin(name, frame) => {
        if depth == 0 and frame is none { _ = names.swap_remove(name.value) }
        depth += 1
      }
      :end => depth -= 1
      :post(_) | :receive(_) => {}
    }
  }
}
