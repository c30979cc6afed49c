// Divides the time from a link's post to its receipt by what the receiving thread was doing.
import ./activities { Activity }
import ./causes { Causes }
import ./events { Event, Time }
import ./links { Place }
import ./traces { Trace }

pub data Part { activity: Activity, duration: Int }

// Returns the parts of each followed receipt's wait, by the receipt's place.
pub fn divide_all(trace: Trace, found: Causes) -> Map<Place, List<Part>> {
  var waits = Map<Place, List<Part>>()
  for position, hops in found.hops.group_by(hop => hop.place.stretch) {
    stretch = trace.stretches[position]
    doing = activities.find_all(stretch, found.jobs[position])
    for hop in hops {
      :posted(post) = hop.origin else continue
      waits[hop.place] = divide(stretch.events, doing, post.time, hop.place.at)
    }
  }

  waits
}

fn divide(events: [Event], doing: [Activity], posted: Time, receipt: Size) -> List<Part> {
  var totals = Map<Activity, Int>(), since = posted
  for at in events.partition_point(event => event.time < posted)..=receipt {
    if events[at].time > since {
      totals.get_or_insert(doing[at], 0) += events[at].time - since
    }

    since = events[at].time
  }

  // The totals are in order of first moment, which the sort keeps for ties.
  totals.map((activity, duration) => Part { activity, duration }).sorted_by(part => part.rank())
}

fn Part.rank(self) -> (Int, Int) {
  match @activity {
    :task(_, _) => (0, -@duration)
    :idle => (1, 0)
    :unknown => (2, 0)
  }
}
