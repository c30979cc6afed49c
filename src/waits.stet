// Divides the time from a link's post to its receipt by what the receiving thread was doing.
import ./activities { Part }
import ./causes { Causes }
import ./events { Event, Time }
import ./links { Place }
import ./timelines { Timeline }
import ./traces { Trace }

// Returns the parts of each followed receipt's wait, by the receipt's place.
pub fn divide_all(trace: Trace, found: Causes) -> Map<Place, List<Part>> {
  var waits = Map<Place, List<Part>>()
  for position, hops in found.hops.group_by(hop => hop.place.stretch) {
    stretch = trace.stretches[position]
    timeline = Timeline(activities.find_all(stretch, found.jobs[position]))
    for hop in hops {
      :posted(post) = hop.origin else continue
      waits[hop.place] = divide(stretch.events, timeline, post.time, hop.place.at)
    }
  }

  waits
}

fn divide(events: [Event], timeline: Timeline, posted: Time, receipt: Size) -> List<Part> {
  first = events.partition_point(event => event.time < posted)
  opening = Part { activity: timeline.parts[first].activity, duration: events[first].time - posted }

  // The totals are in order of first moment, which the sort keeps for ties.
  timeline.totals(opening, first + 1, receipt + 1).sorted_by(part => rank(part))
}

fn rank(part: Part) -> (Int, Int) {
  match part.activity {
    :task(_, _) => (0, -part.duration)
    :idle => (1, 0)
    :unknown => (2, 0)
  }
}
