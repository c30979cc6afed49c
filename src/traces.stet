// A whole trace: what could be salvaged of each thread, and where the losses were.
import ./decoder { Decoded, Decoder, Loss }
import ./encoder { Encoder }
import ./events { Event, ThreadId, is_in_time_order }
import ./packets { Packet }

// Events of one thread with no loss among them.
pub type Stretch {
  pub readonly thread: ThreadId,
  pub readonly loss_before: Loss? = none,  // Only a thread's first stretch can have none.
  pub readonly events: List<Event> = [],
}
  claim is_in_time_order(@events)

pub fn Stretch.new(thread: ThreadId, loss_before: Loss?, take events: List<Event>) -> Stretch {
  proved require is_in_time_order(events)

  Stretch { thread, loss_before, events }
}

pub data Trace {
  thread_names: Map<ThreadId, Text>,  // A thread has no name if none of its reset markers was used.
  stretches: List<Stretch>,  // These are by thread, and then in the order they were written.
}

pub data Salvaged { trace: Trace, packet_count: Int, damaged_bytes: Int }

type ThreadReader { decoder: Decoder = Decoder.new(), stretches: List<Stretch> = [] }
  // The next events can join the last stretch without turning its time back.
  claim if @stretches.last() is some(last) {
    every event in last.events { @decoder.has_reached(event.time) }
  }

pub fn salvage(file: [u8]) -> Salvaged {
  var readers = Map<ThreadId, ThreadReader>(), thread_names = Map<ThreadId, Text>()
  var packet_count = 0
  damaged_bytes = packets.each_packet(file, packet => {
    packet_count += 1
    edit reader = readers.get_or_insert(packet.thread, ThreadReader {})
    if reader.read(packet) and packet.reset is some(reset) {
      thread_names[packet.thread] = reset.thread_name
    }
  })

  var stretches = List<Stretch>()
  for _, edit reader in readers { stretches.append(replace(edit reader.stretches, [])) }
  stretches.sort_by(stretch => stretch.thread)
  Salvaged { trace: Trace { thread_names, stretches }, packet_count, damaged_bytes }
}

// Returns false if the packet was skipped.
fn ThreadReader.read(edit self, packet: Packet) -> Bool {
  decoded = @decoder.decode(packet)
  was_used = not decoded.was_skipped()
  append(edit @stretches, packet.thread, decoded)
  was_used
}

// Losses that have no events between them count as one.
fn append(edit stretches: List<Stretch>, thread: ThreadId, take decoded: Decoded) {
  proved require is_in_time_order(decoded.events)
  proved require if decoded.loss is none and stretches.last() is some(last) {
    every earlier in last.events {
      every later in decoded.events { earlier.time <= later.time }
    }
  }

  // Events that follow a loss never join a stretch with events from before it.
  claim if old decoded.loss is not none {
    stretches.last() is some(last)
      and last.loss_before is not none
      and last.events == old decoded.events
  }

  // Only the last stretch grows, so the packets after that can't join an earlier one either.
  claim every i in 0..old stretches.size - 1 {
    i < stretches.size - 1 and stretches[i] == (old stretches)[i]
  }

  if stretches.is_empty()
      or (decoded.loss is not none and not stretches[stretches.size - 1].events.is_empty()) {
    stretches.push(Stretch { thread })
  }

  edit current = stretches[stretches.size - 1]
  if decoded.loss is some(loss) {
    current.loss_before = loss.plus(current.loss_before else Loss {})
  }

  current.events.append(take decoded.events)
}

const events_per_packet = 256

// Returns the trace as a file. Every packet has a reset marker, so that it can be read alone, and
// each loss becomes a declared gap. Stretches that have no events are left out.
pub fn Trace.encode(self) -> List<u8> {
  var file = List<u8>()
  for stretches in @stretches.chunks_by(stretch => stretch.thread) {
    thread = stretches[0].thread
    var encoder = Encoder.new(thread, @thread_names.get(thread) else "")
    for stretch in stretches {
      var follows_gap = stretch.loss_before is not none
      for events in stretch.events.chunks(events_per_packet) {
        file.append(
          encoder.encode(events, if follows_gap { :reset_after_gap } else { :reset }).encode()
        )
        follows_gap = false
      }
    }
  }

  file
}
