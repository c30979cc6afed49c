// Finds the time that a trace's losses cover, on any thread.
import ../delays { Span }
import ../events { Time }
import ../rules/warning_rules { loss_touches }
import ../traces { Stretch, Trace }

// This includes both its ends.
pub data Period { first: Time, last: Time }

// The periods can overlap, but both their ends are in order, so they can be searched.
pub type LostTime { pub readonly periods: List<Period> }
  claim every later, period in @periods {
    every earlier in 0..later {
      @periods[earlier].first <= period.first and @periods[earlier].last <= period.last
    }
  }

// One of the periods shares a moment with the span.
pub spec fn any_touches(periods: [Period], span: Span) -> Bool {
  any period in periods { period.first <= span.ended and span.requested <= period.last }
}

pub fn index(trace: Trace) -> LostTime {
  claim every span: Span {
    any_touches(result.periods, span)
      == any position in 0..trace.stretches.size { loss_touches(trace.stretches, position, span) }
  }

  var periods = List<Period>()
  for position, stretch in trace.stretches {
    invariant every span: Span {
      any_touches(periods, span)
        == any done in 0..position { loss_touches(trace.stretches, done, span) }
    }

    if stretch.loss_before is not none { periods.push(period_before(trace.stretches, position)) }
  }

  periods.sort_by(period => period.first)

  // A period that's inside an earlier one can run to that one's end, and cover nothing new.
  for at in 1..periods.size {
    periods[at].last = max(periods[at].last, periods[at - 1].last)
  }

  LostTime { periods }
}

// Only a thread's last stretch can be empty, so the events around a loss are in its neighbors.
fn period_before(stretches: [Stretch], position: Size) -> Period {
  stretch = stretches[position]
  is_first = position == 0 or stretches[position - 1].thread != stretch.thread
  previous = if is_first { none } else { stretches[position - 1].events.last()?.time }

  // On a side that has no event, the loss reaches as far as any time can.
  (before, after) = (previous else 0, stretch.events.first()?.time else Int.max_value())

  // A clock can go back across a loss.
  Period { first: min(before, after), last: max(before, after) }
}

pub fn LostTime.touches(self, span: Span) -> Bool {
  claim result == any_touches(@periods, span)

  begun = @periods.partition_point(period => period.first <= span.ended)
  begun > 0 and @periods[begun - 1].last >= span.requested
}
