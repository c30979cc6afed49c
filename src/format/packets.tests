fn packets_in(file: [u8]) -> (List<Packet>, Int) {
  var found = List<Packet>(), reader = Reader(file)
  while reader.next() is some(packet) { found.push(packet) }
  (found, reader.damaged_bytes)
}

test "a packet with every kind of record has the bytes that FORMAT.md gives it" {
  packet = Packet {
    thread: 7,
    sequence: 300,
    reset: Reset { time: 128, thread_name: "UI", follows_gap: true },
    records: [
      :name(4, "A"),
      :event(10, :begin(4, none)),
      :event(11, :begin(4, 9)),
      :event(12, :end),
      :event(13, :post(20)),
      :event(14, :receive(21)),
    ],
  }

  header: List<u8> = [1, 7, 0xac, 0x02, 2, 0x80, 0x01, 2, 'U', 'I']
  records: List<u8> = [1, 4, 1, 'A', 2, 10, 4, 3, 11, 4, 9, 4, 12, 5, 13, 20, 6, 14, 21]
  expect packet.encode() == envelopes.wrap(header + records)
  expect packets_in(packet.encode()) == ([packet], 0)
}

test "packets read back" (written: List<Packet>) {
  expect packets_in(written.flat_map(packet => packet.encode())) == (written, 0)
}

test "a body that breaks the format is damage, even with the right checksum" {
  bodies: List<List<u8>> = [
    [],
    [2, 7, 0, 0],        // An unknown version
    [1, 7, 0, 3],        // An unknown marker
    [1, 7, 0, 0, 0, 1],  // Unknown kinds of record
    [1, 7, 0, 0, 7, 1],
    [1, 7, 0, 0, 2, 1],  // A record that's cut short
    [1, 7, 0, 0, 1, 0, 1, 0xff],  // A name that isn't UTF-8
    [1, 0x80, 0x80, 0x80, 0x80, 0x80, 0x80, 0x80, 0x80, 0x80, 0x01, 0, 0],  // Thread 2^63
  ]

  file = envelopes.wrap(bodies[each(0..bodies.size)])
  expect packets_in(file) == ([], file.size - 2)
}

test "any body is read without a panic" (rest: List<u8>) {
  (found, damaged_bytes) = packets_in(envelopes.wrap(concat([[version], rest])))
  expect found.is_empty() == (damaged_bytes > 0)
}
