import ./events { Action, Name, Time }

type Thread = Int where 0 <= it <= 2
type Flaw = unknown_name | clock_overflows | clock_goes_back

type Fate =
  | arrives
  | vanishes
  | is_corrupted
  | arrives_twice
  | comes_late  // It arrives just after the thread's next packet that does.
  | is_malformed(Flaw)

data Sent { thread: Thread, marker: packets.Marker, fate: Fate, steps: List<(u16, Action<u8>)> }

fn named(action: Action<u8>) -> Action<Name> {
  match action {
    :begin(id, frame) => :begin(Frozen.of("task {id % 5}"), frame)
    :end => :end
    :post(link) => :post(link)
    :receive(link) => :receive(link)
  }
}

// The model knows each packet's fate and true events, so it never decodes anything.
data ModelThread {
  clock: Time = 1,
  name: Text? = none,
  is_readable: Bool = false,
  has_unseen_loss: Bool = false,  // Only a later packet can reveal that one is missing.
  late_packets: List<u8> = [],
  stretches: List<(Bool, List<Event>)> = [],  // Each says whether it follows a loss.
}

fn ModelThread.lose(edit self) {
  @is_readable = false
  @has_unseen_loss = false
  if @stretches.last() is some((_, events)) and events.is_empty() { _ = @stretches.pop() }
  @stretches.push((true, []))
}

// `name` is the one in the packet's reset marker, if it has one.
fn ModelThread.read(edit self, name: Text?, events: [Event]) {
  if name is not none { (@is_readable, @name) = (true, name) }
  if not @is_readable { return @lose() }
  if @stretches.is_empty() { @stretches.push((false, [])) }
  @stretches[@stretches.size - 1].1.extend(events)
}

fn spoil(edit packet: packets.Packet, flaw: Flaw, has_running_clock: Bool) {
  if flaw is :clock_goes_back and has_running_clock {
    packet.reset = packets.Reset { time: 0, thread_name: "Malformed" }
  } else if flaw is :clock_overflows {
    packet.records.extend([:event(1, :end), :event(Int.max_value(), :end)])
  } else {
    packet.records.push(:event(0, :begin(99, none)))
  }
}

// Sends one packet, and notes in the model what a reader should make of it.
fn ModelThread.send(edit self, sent: Sent, edit encoder: Encoder, edit file: List<u8>) {
  var events = List<Event>()
  for (offset, action) in sent.steps {
    @clock += offset
    events.push(Event { time: @clock, action: named(action) })
  }

  var packet = encoder.encode(events, sent.marker)
  if edit packet.reset is some(reset) { reset.thread_name = "{sent.thread}.{packet.sequence}" }
  if sent.fate is :vanishes | :is_corrupted | :comes_late {
    var bytes = packet.encode()
    if sent.fate is :comes_late { @late_packets.extend(bytes) }
    bytes[bytes.size / 2] ^= 1
    if sent.fate is :is_corrupted { file.extend(bytes) }
    @has_unseen_loss = true
    return
  }

  if @has_unseen_loss or sent.marker is :reset_after_gap { @lose() }
  if sent.fate is :is_malformed(flaw) {
    spoil(edit packet, flaw, @is_readable and not @stretches[@stretches.size - 1].1.is_empty())
    @lose()
  } else {
    @read(packet.reset?.thread_name, events)
  }

  file.extend(packet.encode())
  if sent.fate is :arrives_twice { @late_packets.extend(packet.encode()) }
  if not @late_packets.is_empty() { @lose() }
  file.append(replace(edit @late_packets, []))
}

fn check_salvage(sent: [Sent]) {
  var encoders = List.filled_by(3, thread => Encoder.new(thread, ""))
  var model = List.filled(3, ModelThread {}), file = List<u8>()
  for packet in sent {
    model[packet.thread].send(packet, edit encoders[packet.thread], edit file)
  }

  trace = salvage(file).trace
  expect trace.stretches.map(stretch => Int(stretch.thread)).is_sorted()
  for id, thread in model {
    found = trace.stretches.filter(stretch => stretch.thread == id)
    expect found.map(stretch => (stretch.loss_before is not none, copy stretch.events))
      == thread.stretches
    expect trace.thread_names.get(id) == thread.name
  }
}

test "exactly the events between a reset marker and the next loss are salvaged" (sent: List<Sent>) {
  check_salvage(sent)
}

// Drawn packets are mostly lost, so this makes sure that each fate meets a running context.
test "the right events are salvaged around any two packets, whatever happens to them" {
  fates: List<Fate> = [:arrives, :vanishes, :is_corrupted, :arrives_twice, :comes_late]
  var choices = List<Sent>()
  good = Sent { thread: 1, marker: :absent, fate: :arrives, steps: [(3, :begin(1, none))] }
  for fate in fates + Flaw.all.map(flaw => Fate.is_malformed(flaw)) {
    for marker in packets.Marker.all { choices.push(Sent { ..good, fate, marker }) }
  }

  reset = Sent { ..good, marker: :reset }
  other = Sent { ..good, thread: 0 }
  for first in choices {
    for second in choices {
      start = [reset, Sent { ..reset, thread: 0 }]
      check_salvage(start + [first, other, second, other, good, reset, other, good])
    }
  }
}

fn ends(times: [Time]) -> List<Event> { times.map(time => Event { time, action: :end }) }

test "the packets that one loss cost are counted together" {
  var encoder = Encoder.new(4, "Main")
  first = encoder.encode(ends([1]), :reset).encode()
  _ = encoder.encode(ends([2]), :absent)
  third = encoder.encode(ends([3]), :absent).encode()
  fourth = encoder.encode(ends([4]), :reset).encode()
  expect salvage(concat([first, "junk", third, first, fourth])) == Salvaged {
    trace: Trace {
      thread_names: Map.of_pairs([(4, "Main")]),
      stretches: [
        Stretch { thread: 4, events: ends([1]) },
        Stretch {
          thread: 4,
          loss_before: Loss { missing: 1, without_context: 1, out_of_order: 1 },
          events: ends([4]),
        },
      ],
    },
    packet_count: 4,
    damaged_bytes: 4,
  }
}

test "a trace reads back with its gaps, long stretches and extreme times" {
  long = List.filled_by(600, time => Event { time, action: :begin(Frozen.of("Nested"), none) })
  trace = Trace {
    thread_names: Map.of_pairs([(1, "Main"), (2, "GPU")]),
    stretches: [
      Stretch { thread: 1, events: ends([0, Int.max_value()]) },
      Stretch { thread: 1, loss_before: Loss {}, events: long },
      Stretch { thread: 2, loss_before: Loss {}, events: ends([7]) },
    ],
  }

  expect salvage(trace.encode()) == Salvaged { trace, packet_count: 5, damaged_bytes: 0 }
}

fn marker_packet(sequence: Int, thread_name: Str, records: [packets.Record] = []) -> List<u8> {
  reset = packets.Reset { time: 0, thread_name }
  packets.Packet { thread: 1, sequence, reset, records }.encode()
}

fn name_after(file: [List<u8>]) -> Text? { salvage(file.join([])).trace.thread_names.get(1) }

test "a thread has the name in its last reset marker" {
  expect name_after([marker_packet(0, "First"), marker_packet(1, "Last")]) == "Last"
  expect name_after([marker_packet(0, "First"), marker_packet(5, "After a loss")]) == "After a loss"
}

test "a packet that's skipped doesn't name its thread" {
  late = marker_packet(0, "Stale")
  expect name_after([marker_packet(1, "Current"), late]) == "Current"

  malformed = marker_packet(1, "Malformed", [:event(0, :begin(7, none))])
  expect name_after([marker_packet(0, "Current"), malformed]) == "Current"
  expect name_after([malformed]) is none
}
