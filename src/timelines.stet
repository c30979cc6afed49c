// Adds up any range of a thread's time by activity. In a backlog each wait covers most of the
// others, so going through all of every wait would take time that grows with the square of their
// number.
import ./activities { Activity, Part }

pub type Timeline { pub readonly parts: List<Part>, block: Block }

// A long run of parts keeps its totals, and is split in half.
type Block = short | long(totals: List<Part>, early: Block, late: Block)

type Tally { durations: Map<Activity, Int> = Map() }

pub fn Timeline.new(take parts: List<Part>, short_size: Size = 64) -> Timeline {
  require short_size > 0

  block = build(parts, short_size)
  Timeline { parts, block }
}

// Adds up `opening` and then the parts from `first` up to `end`. Each activity that has any time
// comes once, in order of its first moment.
pub fn Timeline.totals(self, opening: Part, first: Size, end: Size) -> List<Part> {
  var tally = Tally {}
  tally.add(opening)
  tally.add_range(@block, @parts, first, end)
  tally.parts()
}

fn build(parts: [Part], short_size: Size) -> Block {
  if parts.size <= short_size { return :short }

  middle = parts.size / 2
  early = build(parts[..middle], short_size)
  late = build(parts[middle..], short_size)

  var tally = Tally {}
  tally.add_range(early, parts[..middle], 0, middle)
  tally.add_range(late, parts[middle..], 0, parts.size - middle)
  :long(tally.parts(), early, late)
}

fn Tally.add_range(edit self, block: Block, parts: [Part], first: Size, end: Size) {
  if first == end { return }
  :long(totals, early, late) = block else return @add_all(parts[first..end])
  if end - first == parts.size { return @add_all(totals) }

  middle = parts.size / 2
  @add_range(early, parts[..middle], min(first, middle), min(end, middle))
  @add_range(late, parts[middle..], max(first, middle) - middle, max(end, middle) - middle)
}

fn Tally.add_all(edit self, parts: [Part]) {
  for part in parts { @add(part) }
}

fn Tally.add(edit self, part: Part) {
  if part.duration > 0 { @durations.get_or_insert(part.activity, 0) += part.duration }
}

fn Tally.parts(self) -> List<Part> {
  @durations.map((activity, duration) => Part { activity, duration })
}
