// Divides the time from a link's post to its receipt by what the receiving thread was doing.
part proofs/waits

import ../events { Time }
import ../rules/waiting_rules { are_parts_of, clock_after, divides_wait, share, time_spent, total }
import ../traces { Stretch, Trace }
import ./activities { Activity, Part }
import ./causes { Hop }
import ./timelines { Timeline }

// Returns the parts of each followed receipt's wait, by its hop's position. Other hops have none.
pub fn divide_all(trace: Trace, loops: Set<Text>, hops: [Hop]) -> List<List<Part>> {
  claim result.size == hops.size
  claim every index, hop in hops { is_wait_of(result[index], hop, trace, loops) }

  var timelines = Map<Size, Timeline>(), waits = List<List<Part>>()
  for hop in hops {
    invariant every position, known in timelines {
      position < trace.stretches.size
        and are_parts_of(known.parts, trace.stretches[position], loops)
    }

    :posted(post) = hop.origin else {
      waits.push([])
      continue
    }

    stretch = trace.stretches[hop.place.stretch]
    if not timelines.has(hop.place.stretch) {
      timelines[hop.place.stretch] = Timeline(activities.find_all(stretch, loops))
    }

    waits.push(
      divide(stretch, proof_only(loops), timelines[hop.place.stretch], post.time, hop.place.at)
    )
  }

  waits
}

pub spec fn is_wait_of(parts: [Part], hop: Hop, trace: Trace, loops: Set<Text>) -> Bool {
  :posted(post) = hop.origin else return parts.is_empty()
  trace.stretches.get(hop.place.stretch) is some(stretch)
    and divides_wait(parts, stretch, loops, post.time, hop.place.at)
}

fn divide(
  stretch: Stretch,
  loops: ProofOnly<Set<Text>>,
  timeline: Timeline,
  posted: Time,
  receipt: Size,
) -> List<Part> {
  require receipt < stretch.events.size and posted <= stretch.events[receipt].time
  proved require are_parts_of(timeline.parts, stretch, loops)
  claim divides_wait(result, stretch, loops, posted, receipt)

  events = stretch.events
  first = events.partition_point(event => event.time < posted)
  opening = Part { activity: timeline.parts[first].activity, duration: events[first].time - posted }
  proof adds_up(timeline.parts, stretch, loops, opening, posted, first, receipt + 1)

  // The totals are in order of first moment, which the sort keeps for ties.
  timeline.totals(opening, first + 1, receipt + 1).sorted_by(part => rank(part))
}

fn rank(part: Part) -> (Int, Int) {
  match part.activity {
    :task(_, _) => (0, -part.duration)
    :idle => (1, 0)
    :unknown => (2, 0)
  }
}
