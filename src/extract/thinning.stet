// Chooses the short tasks that `--min-duration` leaves out of an extract.
import ../events { Event, Time, is_in_time_order }
import ../frames { Frame }
import ../links { Place }
import ../nesting { Task }
import ../rules/thinning_rules { Rule, is_at }
import ./causes { Hop }

// An *anchor* is an event without which an extract would lose its frame, or a link that led to it.
// A task that holds one stays, however short it is.
pub type Thinning { min_duration: Time, anchors: List<Place>, pub readonly rule: ProofOnly<Rule> }
  claim @min_duration == @rule.min_duration
  claim every stretch: Int {
    every at: Int {
      @rule.is_anchor(stretch, at) == has_place(@anchors, stretch, at)
    }
  }
  claim every later in 0..@anchors.size {
    every earlier in 0..later {
      (@anchors[earlier].stretch, @anchors[earlier].at)
        <= (@anchors[later].stretch, @anchors[later].at)
    }
  }

spec fn has_place(places: [Place], stretch: Int, at: Int) -> Bool {
  any place in places { is_at(place, stretch, at) }
}

pub fn Thinning.new(min_duration: Time, stages: [Frame], hops: [Hop]) -> Thinning {
  claim result.rule == Rule { min_duration, stages, hops }

  var anchors = stages.map(stage => Place { stretch: stage.stretch, at: stage.task.beginning.at })
  for index, hop in hops {
    invariant every stretch: Int {
      every at: Int {
        Rule { min_duration, stages, hops: hops[..index] }.is_anchor(stretch, at)
          == has_place(anchors, stretch, at)
      }
    }

    anchors.push(hop.place)
    if hop.origin is :posted(post) { anchors.push(post.place) }
  }

  anchors.sort_by(place => (place.stretch, place.at))
  Thinning { min_duration, anchors, rule: proof_only(Rule { min_duration, stages, hops }) }
}

// Says for each of a stretch's events whether it begins a task that's left out.
pub fn Thinning.mark_beginnings(self, stretch: Size, events: [Event]) -> List<Bool> {
  proved require is_in_time_order(events)
  claim result.size == events.size
  claim every first, is_marked in result {
    is_marked == @rule.leaves_out_task(stretch, events, first)
  }

  var marks = List.filled(events.size, false)
  if @min_duration == 0 { return marks }  // No task is that short, so this saves pairing them.

  tasks = nesting.nest(events).tasks
  for index, task in tasks {
    invariant every first, is_marked in marks {
      if is_marked { @rule.leaves_out_task(stretch, events, first) }
    }

    invariant every done in 0..index {
      if @rule.leaves_out_task(stretch, events, tasks[done].beginning.at) {
        marks[tasks[done].beginning.at]
      }
    }

    if @leaves_out_task(stretch, task) { marks[task.beginning.at] = true }
  }

  marks
}

fn Thinning.leaves_out_task(self, stretch: Size, task: Task) -> Bool {
  ending = task.ending else return false
  ending.time - task.beginning.time < @min_duration
    and not @has_anchor(stretch, task.beginning.at, ending.at)
}

fn Thinning.has_anchor(self, stretch: Size, first: Size, last: Size) -> Bool {
  claim result == any at in first..last + 1 { @rule.is_anchor(stretch, at) }

  next = @anchors.partition_point(place => (place.stretch, place.at) < (stretch, first))
  prove if @anchors.get(next) is some(anchor) { @rule.is_anchor(anchor.stretch, anchor.at) }
  @anchors.get(next) is some(place) and place.stretch == stretch and place.at <= last
}
