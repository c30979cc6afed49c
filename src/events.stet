// What a thread did, with its names and times in full.

// Every number in the format has this range.
pub type Number = Int where 0 <= it

pub type Time = Number  // This is in nanoseconds.
pub type ThreadId = Number
pub type LinkId = Number
pub type FrameNumber = Number

// Tasks share their name, since a trace has few names and many tasks.
pub type Name = Frozen<Text>

// A packet refers to a name by its id, so that's what N is there.
pub type Action<N> = begin(name: N, frame: FrameNumber?) | end | post(LinkId) | receive(LinkId)

pub data Event { time: Time, action: Action<Name> }

pub spec fn is_in_time_order(events: [Event]) -> Bool {
  every later in 0..events.size {
    every earlier in 0..later { events[earlier].time <= events[later].time }
  }
}
