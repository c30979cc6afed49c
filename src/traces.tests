import ./events { Action, Name, Time }

type Thread = Int where 0 <= it <= 2
type Fate = arrives | vanishes | is_corrupted | arrives_twice
data Sent { thread: Thread, has_reset: Bool, fate: Fate, steps: List<(u16, Action<u8>)> }

fn named(action: Action<u8>) -> Action<Name> {
  match action {
    :begin(id, frame) => :begin(Frozen.of("task {id % 5}"), frame)
    :end => :end
    :post(link) => :post(link)
    :receive(link) => :receive(link)
  }
}

// The model knows each packet's fate and true events, so it never decodes anything.
data ModelThread { clock: Time = 0, is_readable: Bool = false, stretches: List<List<Event>> = [[]] }

fn ModelThread.lose(edit self) {
  @is_readable = false
  @stretches.push([])
}

test "exactly the events between a reset marker and the next loss are salvaged" (sent: List<Sent>) {
  var encoders = List.filled_by(3, thread => Encoder.new(thread, "T{thread}"))
  var model = List.filled(3, ModelThread {}), file = List<u8>()
  for packet in sent {
    edit thread = model[packet.thread]
    var events = List<Event>()
    for (offset, action) in packet.steps {
      thread.clock += offset
      events.push(Event { time: thread.clock, action: named(action) })
    }

    marker: packets.Marker = if packet.has_reset { :reset } else { :absent }
    var bytes = encoders[packet.thread].encode(events, marker).encode()
    if packet.fate is :is_corrupted { bytes[bytes.size / 2] ^= 1 }
    if packet.fate is not :vanishes { file.extend(bytes) }
    if packet.fate is :arrives_twice { file.extend(bytes) }

    if packet.fate is :arrives | :arrives_twice {
      if packet.has_reset { thread.is_readable = true }
      if thread.is_readable { thread.stretches[thread.stretches.size - 1].append(events) }
    }

    if packet.fate is not :arrives { thread.lose() }
  }

  stretches = salvage(file).trace.stretches
  for id, thread in model {
    found = stretches.filter(stretch => stretch.thread == id).map(stretch => copy stretch.events)
    expect found.filter(events => events.size > 0)
      == thread.stretches.filter(events => events.size > 0)
  }
}

fn ends(times: [Time]) -> List<Event> { times.map(time => Event { time, action: :end }) }

test "the packets that one loss cost are counted together" {
  var encoder = Encoder.new(4, "Main")
  first = encoder.encode(ends([1]), :reset).encode()
  _ = encoder.encode(ends([2]), :absent)
  third = encoder.encode(ends([3]), :absent).encode()
  fourth = encoder.encode(ends([4]), :reset).encode()
  expect salvage(concat([first, "junk", third, first, fourth])) == Salvaged {
    trace: Trace {
      thread_names: Map.of_pairs([(4, "Main")]),
      stretches: [
        Stretch { thread: 4, events: ends([1]) },
        Stretch {
          thread: 4,
          loss_before: Loss { missing: 1, without_context: 1, out_of_order: 1 },
          events: ends([4]),
        },
      ],
    },
    packet_count: 4,
    damaged_bytes: 4,
  }
}

test "a trace reads back with its gaps, long stretches and extreme times" {
  long = List.filled_by(600, time => Event { time, action: :begin(Frozen.of("Nested"), none) })
  trace = Trace {
    thread_names: Map.of_pairs([(1, "Main"), (2, "GPU")]),
    stretches: [
      Stretch { thread: 1, events: ends([0, Int.max_value()]) },
      Stretch { thread: 1, loss_before: Loss {}, events: long },
      Stretch { thread: 2, loss_before: Loss {}, events: ends([7]) },
    ],
  }

  expect salvage(trace.encode()) == Salvaged { trace, packet_count: 5, damaged_bytes: 0 }
}

fn marker_packet(sequence: Int, thread_name: Str, records: [packets.Record] = []) -> List<u8> {
  reset = packets.Reset { time: 0, thread_name }
  packets.Packet { thread: 1, sequence, reset, records }.encode()
}

fn name_after(file: [List<u8>]) -> Text? { salvage(file.join([])).trace.thread_names.get(1) }

test "a thread has the name in its last reset marker" {
  expect name_after([marker_packet(0, "First"), marker_packet(1, "Last")]) == "Last"
  expect name_after([marker_packet(0, "First"), marker_packet(5, "After a loss")]) == "After a loss"
}

test "a packet that's skipped doesn't name its thread" {
  late = marker_packet(0, "Stale")
  expect name_after([marker_packet(1, "Current"), late]) == "Current"

  malformed = marker_packet(1, "Malformed", [:event(0, :begin(7, none))])
  expect name_after([marker_packet(0, "Current"), malformed]) == "Current"
  expect name_after([malformed]) is none
}
