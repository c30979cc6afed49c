// Chooses the short tasks that `--min-duration` leaves out of an extract.
import ./causes { Hop }
import ./events { Event, Time }
import ./frames { Frame }
import ./links { Place }
import ./nesting { Task }

// An *anchor* is an event without which an extract would lose its frame, or a link that led to it.
// A task that holds one stays, however short it is.
pub type Thinning { min_duration: Time, anchors: List<Place> }

pub fn Thinning.new(min_duration: Time, stages: [Frame], hops: [Hop]) -> Thinning {
  var anchors = stages.map(stage => Place { stretch: stage.stretch, at: stage.task.beginning.at })
  for hop in hops {
    anchors.push(hop.place)
    if hop.origin is :posted(post) { anchors.push(post.place) }
  }

  anchors.sort_by(place => (place.stretch, place.at))
  Thinning { min_duration, anchors }
}

// Says for each of a stretch's events whether it begins a task that's left out.
pub fn Thinning.mark(self, stretch: Size, events: [Event]) -> List<Bool> {
  var marks = List.filled(events.size, false)
  if @min_duration == 0 { return marks }  // No task is that short, so this saves pairing them.

  for task in nesting.nest(events).tasks {
    if @leaves_out(stretch, task) { marks[task.beginning.at] = true }
  }

  marks
}

fn Thinning.leaves_out(self, stretch: Size, task: Task) -> Bool {
  ending = task.ending else return false
  ending.time - task.beginning.time < @min_duration
    and not @has_anchor(stretch, task.beginning.at, ending.at)
}

fn Thinning.has_anchor(self, stretch: Size, first: Size, last: Size) -> Bool {
  next = @anchors.partition_point(place => (place.stretch, place.at) < (stretch, first))
  @anchors.get(next) is some(place) and place.stretch == stretch and place.at <= last
}
