// Finds the names that were given to --loop, but that no loop in the trace has.
import ../events { Event }
import ../jobs { end_of, split_jobs }
import ../rules/warning_rules { has_loop_named }
import ../traces { Stretch, Trace }

spec fn is_matched(name: Text, stretches: [Stretch]) -> Bool {
  any stretch in stretches { has_loop_named(stretch.events, stretch.events.size, name) }
}

// They're in the order that they were given.
pub fn unmatched(trace: Trace, loops: Set<Text>) -> List<Text> {
  claim result == loops.keys().filter(name => not is_matched(name, trace.stretches))

  var left = copy loops
  for position, stretch in trace.stretches {
    invariant every name: Text {
      left.has(name) == (loops.has(name) and not is_matched(name, trace.stretches[..position]))
    }

    if not left.is_empty() { cross_out_loops(edit left, stretch.events, loops) }
  }

  loops.keys().filter(name => left.has(name))
}

fn cross_out_loops(edit names: Set<Text>, events: [Event], loops: Set<Text>) {
  proved require every name in names { loops.has(name) }
  claim every name: Text {
    names.has(name) == ((old names).has(name) and not has_loop_named(events, events.size, name))
  }

  jobs = split_jobs(events, loops)
  for index, job in jobs {
    invariant every name: Text {
      names.has(name)
        == ((old names).has(name) and not has_loop_named(events, end_of(jobs, index), name))
    }

    if job.loop_name(events) is some(name) { _ = names.swap_remove(name.value) }
  }
}
