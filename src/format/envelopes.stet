// Marks where each packet begins and ends, and detects damage to it. See "A packet's envelope" in
// FORMAT.md.
import crc

const delimiter: u8 = 0xc0
const escape: u8 = 0xdb
const escaped_delimiter: u8 = 0xdc
const escaped_escape: u8 = 0xdd
const checksum_size = 4

pub fn wrap(body: [u8]) -> List<u8> {
  var checked = copy body
  checked.put_le32(crc.crc32c(0, body))

  var out: List<u8> = [delimiter]
  for byte in checked {
    if byte == delimiter {
      out.extend([escape, escaped_delimiter])
    } else if byte == escape {
      out.extend([escape, escaped_escape])
    } else {
      out.push(byte)
    }
  }

  out.push(delimiter)
  out
}

// Returns the runs of bytes between delimiters. Each is a packet unless it's empty or damaged.
pub fn chunks(file: [u8]) -> ByteParts { file.split(delimiter) }

// Returns the body that a chunk holds, or none if it's damaged.
pub fn unwrap(chunk: [u8]) -> List<u8>? {
  var body = try unescape(chunk)
  body_size = try Size.of(body.size - checksum_size)
  checksum = try body.le32(body_size)
  body.truncate(body_size)
  if crc.crc32c(0, body) != checksum { return none }
  body
}

fn unescape(chunk: [u8]) -> List<u8>? {
  var out = List<u8>(), rest = chunk
  while rest.find(escape) is some(at) {
    out.extend(rest[..at])
    code = try rest.get(at + 1)
    if code != escaped_delimiter and code != escaped_escape { return none }
    out.push(if code == escaped_delimiter { delimiter } else { escape })
    rest = rest[at + 2..]
  }

  out.extend(rest)
  out
}
