// A whole trace: what could be salvaged of each thread, and where the losses were.
import ./events { Event, ThreadId, is_in_time_order }
import ./format/decoder { Decoded, Decoder }
import ./format/encoder { Encoder }
import ./format/packets { Packet }
import ./losses { Loss }
import ./rules/decoding_rules { Run, progress_after, runs_in, thread_name_in }

// Events of one thread with no loss among them.
pub type Stretch {
  pub readonly thread: ThreadId,
  pub readonly loss_before: Loss? = none,  // Only a thread's first stretch can have none.
  pub readonly events: List<Event> = [],
}
  claim is_in_time_order(@events)

pub fn Stretch.new(thread: ThreadId, loss_before: Loss?, take events: List<Event>) -> Stretch {
  proved require is_in_time_order(events)

  Stretch { thread, loss_before, events }
}

pub data Trace {
  thread_names: Map<ThreadId, Text>,  // A thread has no name if none of its reset markers was used.
  stretches: List<Stretch>,  // These are by thread, and then in the order they were written.
}

pub data Salvaged { trace: Trace, packet_count: Int, damaged_bytes: Int }

type ThreadReader { decoder: Decoder = Decoder.new(), stretches: List<Stretch> = [] }
  // The next events can join the last stretch without turning its time back.
  claim if @stretches.last() is some(last) {
    every event in last.events { @decoder.has_reached(event.time) }
  }

spec fn sent_by(thread: ThreadId, all: [Packet]) -> [Packet] {
  all.filter(packet => packet.thread == thread)
}

spec fn are_runs(stretches: [Stretch], runs: [Run]) -> Bool {
  stretches.size == runs.size and every index, stretch in stretches {
    stretch.events == runs[index].events
      and (stretch.loss_before is not none) == runs[index].follows_loss
  }
}

spec fn is_by_thread(stretches: [Stretch]) -> Bool {
  every index in 1..stretches.size { stretches[index - 1].thread <= stretches[index].thread }
}

// Only a thread's last stretch can be empty.
spec fn has_events_between_losses(stretches: [Stretch]) -> Bool {
  every index in 1..stretches.size {
    stretches[index - 1].thread != stretches[index].thread or stretches[index - 1].events.size > 0
  }
}

spec fn ThreadReader.has_read(self, thread: ThreadId, own: [Packet]) -> Bool {
  @decoder.progress() == progress_after(own)
    and are_runs(@stretches, runs_in(own))
    and every stretch in @stretches { stretch.thread == thread }
}

pub fn salvage(file: [u8]) -> Salvaged {
  // Each thread has exactly the events, losses and name that FORMAT.md gives its own valid packets.
  // No other thread's packets come into it.
  claim every thread: ThreadId {
    own = sent_by(thread, packets.Reader(file).remaining())
    are_runs(result.trace.stretches.filter(stretch => stretch.thread == thread), runs_in(own))
      and result.trace.thread_names.get(thread) == thread_name_in(own)
  }

  claim is_by_thread(result.trace.stretches) and has_events_between_losses(result.trace.stretches)

  spec var seen: [Packet] = []
  var readers = Map<ThreadId, ThreadReader>(), thread_names = Map<ThreadId, Text>()
  var input = packets.Reader(file), packet_count = 0
  while input.next() is some(packet) {
    invariant seen + input.remaining() == packets.Reader(file).remaining()
    invariant every thread: ThreadId {
      own = sent_by(thread, seen)
      thread_names.get(thread) == thread_name_in(own)
        and if readers.get(thread) is some(known) {
          known.has_read(thread, own)
        } else {
          own.is_empty()
        }
    }

    spec seen = seen + [packet]
    packet_count += 1
    edit reader = readers.get_or_insert(packet.thread, ThreadReader {})
    if reader.read(packet) and packet.reset is some(reset) {
      thread_names[packet.thread] = reset.thread_name
    }
  }

  trace = Trace { thread_names, stretches: join_threads(readers) }
  Salvaged { trace, packet_count, damaged_bytes: input.damaged_bytes }
}

spec fn stretches_of(thread: ThreadId, readers: Map<ThreadId, ThreadReader>) -> [Stretch] {
  if readers.get(thread) is some(reader) { reader.stretches } else { [] }
}

fn join_threads(take readers: Map<ThreadId, ThreadReader>) -> List<Stretch> {
  proved require every thread: ThreadId {
    every stretch in stretches_of(thread, readers) { stretch.thread == thread }
  }

  proved require every thread: ThreadId { has_events_between_losses(stretches_of(thread, readers)) }

  claim every thread: ThreadId {
    result.filter(stretch => stretch.thread == thread) == stretches_of(thread, old readers)
  }

  claim is_by_thread(result) and has_events_between_losses(result)

  var stretches = List<Stretch>()
  ids = readers.keys().sorted()
  for index, id in ids {
    invariant is_by_thread(stretches) and has_events_between_losses(stretches)
    invariant every thread: ThreadId { has_events_between_losses(stretches_of(thread, readers)) }
    invariant every stretch in stretches { index > 0 and stretch.thread <= ids[index - 1] }
    invariant every thread: ThreadId {
      every stretch in stretches_of(thread, readers) { stretch.thread == thread }
    }

    invariant every thread: ThreadId {
      stretches.filter(stretch => stretch.thread == thread) + stretches_of(thread, readers)
        == stretches_of(thread, old readers)
    }

    invariant every thread: ThreadId {
      stretches_of(thread, readers).is_empty() or ids[index..].has(thread)
    }

    stretches.append(replace(edit readers[id].stretches, []))
  }

  stretches
}

// Returns false if the packet was skipped.
fn ThreadReader.read(edit self, packet: Packet) -> Bool {
  claim result == ((old @decoder).progress().basis_of(packet) is not none)
  claim every own: List<Packet> {
    if (old self).has_read(packet.thread, own) { @has_read(packet.thread, own + [packet]) }
  }

  decoded = @decoder.decode(packet)
  was_used = not decoded.was_skipped()
  append(edit @stretches, packet.thread, decoded)
  was_used
}

// Losses that have no events between them count as one.
fn append(edit stretches: List<Stretch>, thread: ThreadId, take decoded: Decoded) {
  proved require is_in_time_order(decoded.events)
  proved require if decoded.loss is none and stretches.last() is some(last) {
    every earlier in last.events {
      every later in decoded.events { earlier.time <= later.time }
    }
  }

  // Events that follow a loss never join a stretch with events from before it.
  claim if old decoded.loss is not none {
    stretches.last() is some(last)
      and last.loss_before is not none
      and last.events == old decoded.events
  }

  // Only the last stretch grows, so the packets after that can't join an earlier one either.
  claim every i in 0..old stretches.size - 1 {
    i < stretches.size - 1 and stretches[i] == (old stretches)[i]
  }

  if stretches.is_empty()
      or (decoded.loss is not none and not stretches[stretches.size - 1].events.is_empty()) {
    stretches.push(Stretch { thread })
  }

  edit current = stretches[stretches.size - 1]
  if decoded.loss is some(loss) {
    current.loss_before = loss.plus(current.loss_before else Loss {})
  }

  current.events.append(take decoded.events)
}

const events_per_packet = 256

// Returns the trace as a file. Every packet has a reset marker, so that it can be read alone, and
// each loss becomes a declared gap. Stretches that have no events are left out.
pub fn Trace.encode(self) -> List<u8> {
  var file = List<u8>()
  for stretches in @stretches.chunks_by(stretch => stretch.thread) {
    thread = stretches[0].thread
    var encoder = Encoder.new(thread, @thread_names.get(thread) else "")
    for stretch in stretches {
      var follows_gap = stretch.loss_before is not none
      for events in stretch.events.chunks(events_per_packet) {
        file.append(
          encoder.encode(events, if follows_gap { :reset_after_gap } else { :reset }).encode()
        )
        follows_gap = false
      }
    }
  }

  file
}
