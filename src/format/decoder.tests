import ./packets { Reset }

fn begin(time: Time, name: Str) -> Event { Event { time, action: :begin(Frozen.of(name), none) } }

fn packet(sequence: Number, records: [Record]) -> Packet { Packet { thread: 1, sequence, records } }

fn reset_packet(
  sequence: Number,
  time: Time,
  records: [Record],
  follows_gap: Bool = false,
) -> Packet {
  Packet { ..packet(sequence, records), reset: Reset { time, thread_name: "Main", follows_gap } }
}

const begin_name_0: Record = :event(5, :begin(0, none))

// This decoder has seen packet 0. Its clock is at 105, and name 0 is "Old".
fn running_decoder() -> Decoder {
  var decoder = Decoder.new()
  _ = decoder.decode(reset_packet(0, 100, [:name(0, "Old"), begin_name_0]))
  decoder
}

test "names and the clock carry over to the next packet" {
  var decoder = running_decoder()
  expect decoder.decode(packet(1, [begin_name_0, :name(0, "New"), begin_name_0]))
    == Decoded { events: [begin(110, "Old"), begin(115, "New")] }
}

test "after a missing packet, decoding resumes at the next reset marker" {
  var decoder = running_decoder()
  expect decoder.decode(packet(3, [begin_name_0]))
    == Decoded { loss: Loss { missing: 2, without_context: 1 } }
  expect decoder.decode(packet(4, [begin_name_0])) == Decoded { loss: Loss { without_context: 1 } }
  expect decoder.decode(reset_packet(5, 900, [:name(0, "New"), begin_name_0]))
    == Decoded { events: [begin(905, "New")] }
}

test "the packet that reveals a loss is used if it has a reset marker" {
  var decoder = running_decoder()
  expect decoder.decode(reset_packet(2, 900, [:name(0, "New"), begin_name_0]))
    == Decoded { loss: Loss { missing: 1 }, events: [begin(905, "New")] }
}

test "a thread's first packets can be the missing ones" {
  var decoder = Decoder.new()
  expect decoder.decode(reset_packet(Int.max_value(), 0, []))
    == Decoded { loss: Loss { missing: Int.max_value() } }
}

test "a gap that the writer declares is a loss of no packets" {
  var decoder = running_decoder()
  expect decoder.decode(reset_packet(1, 50, [], follows_gap: true)) == Decoded { loss: Loss {} }
}

test "a repeated packet isn't decoded twice, and ends the context" {
  var decoder = running_decoder()
  expect decoder.decode(reset_packet(0, 100, [:name(0, "Old"), begin_name_0]))
    == Decoded { loss: Loss { out_of_order: 1 } }
  expect decoder.decode(packet(1, [begin_name_0])) == Decoded { loss: Loss { without_context: 1 } }
}

test "a malformed packet is skipped whole, and ends the context" {
  malformed = [
    packet(1, [begin_name_0, :event(1, :begin(8, none))]),
    packet(1, [begin_name_0, :event(Int.max_value(), :end)]),
    reset_packet(1, 200, [begin_name_0]),  // The reset marker has forgotten name 0.
    reset_packet(1, 104, []),
  ]

  var decoder = running_decoder()
  expect decoder.decode(malformed[each(0..4)]) == Decoded { loss: Loss { malformed: 1 } }
  expect decoder.decode(packet(2, [begin_name_0])) == Decoded { loss: Loss { without_context: 1 } }
}
