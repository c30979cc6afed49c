// Adds up any range of a thread's time by activity. In a backlog each wait covers most of the
// others, so going through all of every wait would take time that grows with the square of their
// number.
import ../events { Time }
import ../rules/waiting_rules { share, total }
import ./activities { Activity, Part }

pub type Timeline { pub readonly parts: List<Part>, block: Block }
  claim is_block_of(@block, @parts)

// A long run of parts keeps its totals, and is split in half.
type Block = short | long(totals: List<Part>, early: Block, late: Block)

type Tally { durations: Map<Activity, Time> = Map() }

spec fn is_block_of(block: Block, parts: [Part]) -> Bool {
  :long(totals, early, late) = block else return true
  is_sum_of(totals, [], parts)
    and is_block_of(early, parts[..parts.size / 2])
    and is_block_of(late, parts[parts.size / 2..])
}

// `whole` has as much time as the other two together, both in all and for each activity.
pub spec fn is_sum_of(whole: [Part], first: [Part], second: [Part]) -> Bool {
  total(whole) == total(first) + total(second) and every activity: Activity {
    share(whole, activity) == share(first, activity) + share(second, activity)
  }
}

pub fn Timeline.new(take parts: List<Part>, short_size: Size = 64) -> Timeline {
  require short_size > 0
  claim result.parts == old parts

  block = build(parts, short_size)
  Timeline { parts, block }
}

// Adds up `opening` and then the parts from `first` up to `end`. Each activity that has any time
// comes once, in order of its first moment.
pub fn Timeline.totals(self, opening: Part, first: Size, end: Size) -> List<Part> {
  require first <= end <= @parts.size
  claim is_sum_of(result, [opening], @parts[first..end])

  var tally = Tally {}
  tally.add(opening)
  tally.add_range(@block, @parts, first, end)
  tally.parts()
}

fn build(parts: [Part], short_size: Size) -> Block {
  claim is_block_of(result, parts)

  if parts.size <= short_size { return :short }

  middle = parts.size / 2
  early = build(parts[..middle], short_size)
  late = build(parts[middle..], short_size)

  var tally = Tally {}
  tally.add_range(early, parts[..middle], 0, middle)
  tally.add_range(late, parts[middle..], 0, parts.size - middle)
  :long(tally.parts(), early, late)
}

fn Tally.add_range(edit self, block: Block, parts: [Part], first: Size, end: Size) {
  proved require is_block_of(block, parts) and first <= end <= parts.size
  claim is_sum_of(@listed(), (old self).listed(), parts[first..end])

  if first == end { return }
  :long(totals, early, late) = block else return @add_all(parts[first..end])
  if end - first == parts.size { return @add_all(totals) }

  middle = parts.size / 2
  @add_range(early, parts[..middle], min(first, middle), min(end, middle))
  @add_range(late, parts[middle..], max(first, middle) - middle, max(end, middle) - middle)
}

fn Tally.add_all(edit self, parts: [Part]) {
  claim is_sum_of(@listed(), (old self).listed(), parts)

  for at, part in parts {
    invariant is_sum_of(@listed(), (old self).listed(), parts[..at])

    @add(part)
  }
}

fn Tally.add(edit self, part: Part) {
  claim is_sum_of(@listed(), (old self).listed(), [part])

  if part.duration > 0 { @durations.get_or_insert(part.activity, 0) += part.duration }
}

spec fn Tally.listed(self) -> [Part] {
  @durations.entry_list().map(entry => Part { activity: entry.key, duration: entry.value })
}

fn Tally.parts(self) -> List<Part> {
  claim result == @listed()

  @durations.map((activity, duration) => Part { activity, duration })
}
