// Turns one thread's events into packets.
import ../events { Action, Event, Name, Number, ThreadId, Time }
import ./packets { Marker, NameId, Packet, Record, Reset }

pub type Encoder {
  thread: ThreadId,
  thread_name: Text,
  next_sequence: Number = 0,
  clock: Time = 0,
  name_ids: Map<Text, NameId> = Map(),
}

pub fn Encoder.new(thread: ThreadId, thread_name: Str) -> Encoder {
  Encoder { thread, thread_name }
}

// Returns the thread's next packet. Its times mustn't go back, except across a gap.
pub fn Encoder.encode(edit self, events: [Event], marker: Marker) -> Packet {
  var reset: Reset? = none
  if marker is not :absent {
    @name_ids.clear()
    if events.first() is some(first) { @clock = first.time }
    follows_gap = marker is :reset_after_gap
    reset = Reset { time: @clock, thread_name: @thread_name, follows_gap }
  }

  var records = List<Record>()
  for event in events {
    action = @shorten(event.action, edit records)
    records.push(:event(event.time - @clock, action))
    @clock = event.time
  }

  @next_sequence += 1
  Packet { thread: @thread, sequence: @next_sequence - 1, reset, records }
}

fn Encoder.shorten(edit self, action: Action<Name>, edit records: List<Record>) -> Action<NameId> {
  match action {
    :begin(name, frame) => :begin(@name_id(name.value, edit records), frame)
    :end => :end
    :post(link) => :post(link)
    :receive(link) => :receive(link)
  }
}

// Adds a record that defines the name, if this is its first use since the last reset marker.
fn Encoder.name_id(edit self, name: Str, edit records: List<Record>) -> NameId {
  if @name_ids.get(name) is some(known) { return known }
  id = @name_ids.size
  @name_ids[name] = id
  records.push(:name(id, name))
  id
}
