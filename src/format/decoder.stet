// Turns one thread's packets into events, and keeps the context that they depend on. See "Context
// and loss" in FORMAT.md.
import ../events { Action, Event, Name, Number, Time, is_in_time_order }
import ../losses { Loss }
import ../rules/decoding_rules { Progress, Written, latest_name }
import ./packets { NameId, Packet, Record }

// What came of one packet. If there are both, the loss came before the events.
pub data Decoded { loss: Loss? = none, events: List<Event> = [] }

pub fn Decoded.was_skipped(self) -> Bool {
  @loss is some(loss) and (loss.out_of_order > 0 or loss.malformed > 0 or loss.without_context > 0)
}

type Context { clock: Time, names: Map<NameId, Name> = Map(), written: ProofOnly<Written> }
  claim @clock == @written.clock()
  claim every id: NameId { @names.get(id) == latest_name(@written.records, id) }

type Malformed {}

pub type Decoder { last_sequence: Int = -1, context: Context? = none } where last_sequence >= -1

pub spec fn Decoder.progress(self) -> Progress {
  Progress {
    highest_sequence: @last_sequence,
    written: if @context is some(context) { context.written } else { none },
  }
}

// No event that's decoded from now until the next loss can be earlier than this.
pub spec fn Decoder.has_reached(self, time: Time) -> Bool {
  @context is some(context) and time <= context.clock
}

pub fn Decoder.new() -> Decoder { Decoder {} }

pub fn Decoder.decode(edit self, packet: Packet) -> Decoded {
  // Each time is the last reset marker's plus the offsets since, and each name is the latest one
  // defined since that marker. A packet is skipped, or is a loss, just when FORMAT.md says so.
  claim result.events == (old self).progress().events_of(packet)
  claim result.was_skipped() == ((old self).progress().basis_of(packet) is none)
  claim (result.loss is not none) == (old self).progress().is_loss(packet)
  claim @progress() == (old self).progress().after(packet)

  // After a loss, decoding resumes at the first sound packet with a reset marker that isn't late.
  claim if packet.reset is some(reset)
      and packet.sequence > old @last_sequence
      and (old @context is none or (old self).progress().is_broken_by(packet))
      and Written { marker_time: reset.time }.can_decode(packet.records) {
    @context is not none
      and result.events.size == packet.records.count(record => record is :event(_, _))
  }

  // A packet that isn't the very next one, or that declares a gap, is reported as a loss.
  claim if packet.sequence != old @last_sequence + 1 { result.loss is not none }
  claim if packet.reset is some(reset) and reset.follows_gap { result.loss is not none }
  claim @last_sequence == max(old @last_sequence, packet.sequence)

  // From a loss until a reset marker, there's no context and nothing is decoded.
  claim if packet.reset is none and (old @context is none or result.loss is not none) {
    @context is none and result.events.is_empty() and result.loss is not none
  }

  // A packet that's skipped leaves no context behind, even if it has a reset marker.
  claim if result.loss is some(loss) and loss.out_of_order + loss.malformed > 0 {
    @context is none and result.events.is_empty()
  }

  // Times never go back, within a packet or from one to the next, unless there's a loss between.
  claim is_in_time_order(result.events)
  claim every event in result.events { @has_reached(event.time) }
  claim every time: Time {
    if result.loss is none and (old self).has_reached(time) {
      @has_reached(time) and every event in result.events { time <= event.time }
    }
  }

  if packet.sequence <= @last_sequence {
    @context = none
    return Decoded { loss: Loss { out_of_order: 1 } }
  }

  missing = packet.sequence - 1 - @last_sequence
  @last_sequence = packet.sequence
  follows_loss = missing > 0 or (packet.reset is some(marker) and marker.follows_gap)
  if follows_loss { @context = none }

  // The context is put back only once the whole packet has been decoded.
  var context = @context.take()
  if packet.reset is some(reset) {
    if context is some(running) and reset.time < running.clock {
      return Decoded { loss: Loss { missing, malformed: 1 } }
    }

    context = Context {
      clock: reset.time,
      written: proof_only(Written { marker_time: reset.time }),
    }
  }

  edit usable = context else return Decoded { loss: Loss { missing, without_context: 1 } }
  events = usable.decode(packet.records) catch _ {
    return Decoded { loss: Loss { missing, malformed: 1 } }
  }

  @context = context
  Decoded { loss: if follows_loss { Loss { missing } } else { none }, events }
}

fn Context.decode(edit self, records: [Record]) -> List<Event> {
  claim succeeds == (old @written).can_decode(records)
  claim if succeeds {
    result == (old @written).events_for(records)
      and result.size == records.count(record => record is :event(_, _))
      and @written == (old @written).plus(records)
  }

  claim if succeeds {
    is_in_time_order(result)
      and old @clock <= @clock
      and every event in result { old @clock <= event.time <= @clock }
  }

  var events = List<Event>()
  for at, record in records {
    invariant is_in_time_order(events) and old @clock <= @clock
    invariant every event in events { old @clock <= event.time <= @clock }
    invariant @written == (old @written).plus(records[..at])
    invariant (old @written).can_decode(records[..at])
    invariant events == (old @written).events_for(records[..at])
    invariant events.size == records[..at].count(done => done is :event(_, _))

    match record {
      :name(id, text) => @names[id] = Frozen.of(text)
      :event(offset, action) => {
        time = @clock.checked_add(offset) else fail Malformed {}
        events.push(Event { time, action: @resolve(action) })
        @clock = time
      }
    }

    @written = proof_only(@written.plus([record]))
  }

  events
}

fn Context.resolve(self, action: Action<NameId>) -> Action<Name> {
  match action {
    :begin(id, frame) => :begin(@names.get(id) else fail Malformed {}, frame)
    :end => :end
    :post(link) => :post(link)
    :receive(link) => :receive(link)
  }
}

// Whatever context two decoders had before a loss, they give the same events and have the same
// context after it. So nothing from before a loss can reach a later name or time.
pub fn forgets_at_a_loss(
  take first: Decoder,
  take second: Decoder,
  packet: Packet,
) -> ProofOnly<Bool> {
  require first.last_sequence == second.last_sequence
  require packet.sequence - 1 != first.last_sequence
    or (packet.reset is some(reset) and reset.follows_gap)

  claim result

  from_first = first.decode(packet)
  from_second = second.decode(packet)
  proof_only(identical(from_first, from_second) and identical(first, second))
}
