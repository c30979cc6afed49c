fn bodies_in(file: [u8]) -> List<List<u8>> {
  var bodies = List<List<u8>>()
  for chunk in chunks(file) {
    if unwrap(chunk) is some(body) { bodies.push(body) }
  }

  bodies
}

test "the checksum is CRC-32C" {
  expect wrap("123456789") == concat([[0xc0], "123456789", [0x83, 0x92, 0x06, 0xe3, 0xc0]])
}

test "delimiters and escapes in a body are escaped" {
  expect wrap([0xc0, 0xdb]).starts_with([0xc0, 0xdb, 0xdc, 0xdb, 0xdd])
  expect bodies_in(wrap([0xc0, 0xdb, 0xdc])) == [[0xc0, 0xdb, 0xdc]]
}

test "packets' bodies read back from their envelopes" (bodies: List<List<u8>>) {
  expect bodies_in(bodies.flat_map(body => wrap(body))) == bodies
}

test "a packet inside another's body isn't taken for a packet" {
  expect bodies_in(wrap(wrap("inner"))) == [wrap("inner")]
}

test "a changed byte or a cut costs only its own packet" {
  var damaged = wrap([1, 0xc0, 2, 0xdb, 3])
  at = each(1..damaged.size - 1)
  if each(true, false) { damaged[at] ^= 0x10 } else { damaged.truncate(at) }
  expect bodies_in(wrap("a") + damaged + wrap("b")) == [copy "a".bytes, copy "b".bytes]
}
