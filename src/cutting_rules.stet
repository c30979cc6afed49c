// What makes one trace a faithful cut of another, for claims to use. Nothing here is built.
import ./events { Event }
import ./traces { Stretch }

// Where a kept stretch came from: the original stretch's position, and each event's within it.
pub spec data Source { stretch: Int, places: List<Int> }

// Each kept stretch comes from one original stretch, and they're in order with none used twice.
// It's on the same thread, and follows a gap just when the original followed a loss.
pub spec fn is_cut_from(kept: [Stretch], originals: [Stretch], sources: [Source]) -> Bool {
  kept.size == sources.size and every index, source in sources {
    0 <= source.stretch < originals.size
      and (every earlier in 0..index { sources[earlier].stretch < source.stretch })
      and kept[index].thread == originals[source.stretch].thread
      and (kept[index].loss_before is none) == (originals[source.stretch].loss_before is none)
      and is_picked_from(kept[index].events, originals[source.stretch].events, source.places)
  }
}

// The kept events are the ones at these places, unchanged and in order, with none repeated.
pub spec fn is_picked_from(kept: [Event], original: [Event], places: [Int]) -> Bool {
  kept.size == places.size and every index, place in places {
    0 <= place < original.size
      and kept[index] == original[place]
      and every earlier in 0..index { places[earlier] < place }
  }
}

pub spec fn is_kept(sources: [Source], stretch: Int, at: Int) -> Bool {
  any source in sources { source.stretch == stretch and source.places.has(at) }
}
