// "Context and loss" in FORMAT.md, for claims to use. Nothing here is built, and it shares no code
// with the decoder. It keeps no clock or table of names, and works each out from the records.
import ../events { Action, Event, Name, Time }
import ../format/packets { NameId, Packet, Record }

// What a thread has written since its last reset marker.
pub spec data Written { marker_time: Int, records: List<Record> = [] }

pub spec fn Written.plus(self, more: [Record]) -> Written {
  Written { marker_time: @marker_time, records: @records + more }
}

// The clock is the marker's time plus every offset since.
pub spec fn Written.clock(self) -> Int {
  @marker_time + @records.sum(record => if record is :event(offset, _) { offset } else { 0 })
}

// A name is the latest one that was defined with its id.
pub spec fn latest_name(records: [Record], id: NameId) -> Name? {
  last = try records.last()
  if last is :name(defined, text) and defined == id { return Frozen.of(text) }
  latest_name(records[..records.size - 1], id)
}

// The event that a record stands for if it comes next. There's none if it only defines a name, if
// its name isn't defined, or if it takes the clock too far.
pub spec fn Written.event_for(self, record: Record) -> Event? {
  :event(offset, short) = record else return none
  time = try Time.of(@clock() + offset)
  action: Action<Name> = match short {
    :begin(id, frame) => :begin(try latest_name(@records, id), frame)
    :end => :end
    :post(link) => :post(link)
    :receive(link) => :receive(link)
  }

  Event { time, action }
}

pub spec fn Written.can_decode(self, records: [Record]) -> Bool {
  every at in 0..records.size {
    records[at] is :name(_, _) or @plus(records[..at]).event_for(records[at]) is not none
  }
}

pub spec fn Written.events_for(self, records: [Record]) -> [Event] {
  last = records.last() else return []
  earlier = records[..records.size - 1]
  event = @plus(earlier).event_for(last) else return @events_for(earlier)
  @events_for(earlier) + [event]
}

// All that matters of a thread's packets so far. Nothing is `written` from a loss until a marker.
pub spec data Progress { highest_sequence: Int = -1, written: Written? = none }

// Says whether the packet isn't the very next one, or declares a gap.
pub spec fn Progress.is_broken_by(self, packet: Packet) -> Bool {
  packet.sequence != @highest_sequence + 1 or (packet.reset is some(reset) and reset.follows_gap)
}

// What the packet's records are relative to, or none if the packet is skipped.
pub spec fn Progress.basis_of(self, packet: Packet) -> Written? {
  if packet.sequence <= @highest_sequence { return none }
  var basis: Written? = if @is_broken_by(packet) { none } else { @written }
  if packet.reset is some(reset) {
    if basis is some(running) and reset.time < running.clock() { return none }
    basis = Written { marker_time: reset.time }
  }

  if (try basis).can_decode(packet.records) { basis } else { none }
}

pub spec fn Progress.is_loss(self, packet: Packet) -> Bool {
  @is_broken_by(packet) or @basis_of(packet) is none
}

pub spec fn Progress.events_of(self, packet: Packet) -> [Event] {
  basis = @basis_of(packet) else return []
  basis.events_for(packet.records)
}

pub spec fn Progress.after(self, packet: Packet) -> Progress {
  Progress {
    highest_sequence: max(@highest_sequence, packet.sequence),
    written: if @basis_of(packet) is some(basis) { basis.plus(packet.records) } else { none },
  }
}

// The rest is about all of one thread's packets, in the order that they arrived.
pub spec fn progress_after(packets: [Packet]) -> Progress {
  last = packets.last() else return Progress {}
  progress_after(packets[..packets.size - 1]).after(last)
}

pub spec data Run { follows_loss: Bool, events: List<Event> }

// The events are split at each loss. Losses with no event between them count as one.
pub spec fn runs_in(packets: [Packet]) -> [Run] {
  claim every index in 1..result.size { result[index - 1].events.size > 0 }

  last = packets.last() else return []
  progress = progress_after(packets[..packets.size - 1])
  runs = runs_in(packets[..packets.size - 1])
  next = Run { follows_loss: progress.is_loss(last), events: progress.events_of(last) }
  current = runs.last() else return [next]
  if next.follows_loss and current.events.size > 0 { return runs + [next] }
  runs[..runs.size - 1] + [
    Run {
      follows_loss: current.follows_loss or next.follows_loss,
      events: current.events + next.events,
    },
  ]
}

// A thread's name is in the last reset marker that wasn't skipped.
pub spec fn thread_name_in(packets: [Packet]) -> Text? {
  last = try packets.last()
  earlier = packets[..packets.size - 1]
  if last.reset is some(reset) and progress_after(earlier).basis_of(last) is not none {
    return reset.thread_name
  }

  thread_name_in(earlier)
}
