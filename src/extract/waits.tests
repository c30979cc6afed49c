import ../delays
import ../links
import ../testing/drawn { Loops, tangled_trace }
import ../testing/models { judge_moment }
import ./activities { Activity }
import ./extraction

// A slow version of the rules in README.md, which looks at each nanosecond alone.
fn model_parts(trace: Trace, loops: Set<Text>, posted: Time, receipt: links.Place) -> List<Part> {
  stretch = trace.stretches[receipt.stretch]
  var totals = Map<Activity, Int>()
  for time in posted..stretch.events[receipt.at].time {
    totals.increment(judge_moment(stretch, loops, time).activity)
  }

  parts = totals.map((activity, duration) => Part { activity, duration })
  parts.filter(part => part.activity is :task(_, _)).sorted_by(part => -part.duration)
    + parts.filter(part => part.activity is :idle)
    + parts.filter(part => part.activity is :unknown)
}

test "each wait has the parts that a slow model gives it, and they add up to it" (seed: u64) {
  trace = tangled_trace(seed, has_stray_endings: each(true, false))
  loops = each(Loops.all).names()
  for delay in delays.find_all(trace, loops) {
    extracted = extraction.extract(trace, loops, :delay(delay))
    for index, hop in extracted.causes.hops {
      parts = extracted.waits[index]
      if hop.origin is :posted(post) {
        expect parts == model_parts(trace, loops, post.time, hop.place)
        expect parts.sum(part => part.duration) == hop.received - post.time
      } else {
        expect parts.is_empty()
      }
    }
  }
}
