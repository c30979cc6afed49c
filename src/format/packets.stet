// Reads and writes single packets, whose names and times are still relative to their thread's
// context. See "A packet's body" in FORMAT.md.
import cursor { Cursor }
import leb128
import ../events { Action, Number, ThreadId, Time }
import ./envelopes

const version: u8 = 1

pub type NameId = Number
pub type Record = name(id: NameId, text: Text) | event(offset: Time, action: Action<NameId>)

// A reset marker starts a thread's context afresh.
pub data Reset {
  time: Time,
  thread_name: Text,
  follows_gap: Bool = false,  // The writer left out events just before this marker.
}

pub data Packet { thread: ThreadId, sequence: Number, reset: Reset? = none, records: List<Record> }

// The cases of these two are in the order of their codes, which begin at 0 and at 1.
pub type Marker = absent | reset | reset_after_gap
type Kind = name | begin | frame | end | post | receive

type Invalid {}

// Returns the packet's bytes as they go in a file.
pub fn Packet.encode(self) -> List<u8> {
  var body: List<u8> = [version]
  put_number(edit body, @thread)
  put_number(edit body, @sequence)
  if @reset is some(reset) {
    body.push(u8(Int(if reset.follows_gap { Marker.reset_after_gap } else { Marker.reset })))
    put_number(edit body, reset.time)
    cursor.put_length_prefixed(edit body, reset.thread_name)
  } else {
    body.push(u8(Int(Marker.absent)))
  }

  for record in @records { put_record(edit body, record) }

  envelopes.wrap(body)
}

fn put_record(edit body: List<u8>, record: Record) {
  match record {
    :name(id, text) => {
      put_fields(edit body, :name, [id])
      cursor.put_length_prefixed(edit body, text)
    }
    :event(offset, action) => match action {
      :begin(name, none) => put_fields(edit body, :begin, [offset, name])
      :begin(name, some(frame)) => put_fields(edit body, :frame, [offset, name, frame])
      :end => put_fields(edit body, :end, [offset])
      :post(link) => put_fields(edit body, :post, [offset, link])
      :receive(link) => put_fields(edit body, :receive, [offset, link])
    }
  }
}

fn put_fields(edit body: List<u8>, kind: Kind, numbers: [Number]) {
  body.push(u8(Int(kind) + 1))
  for number in numbers { put_number(edit body, number) }
}

fn put_number(edit body: List<u8>, number: Number) { leb128.put(edit body, u64(number)) }

// Gives a file's valid packets one at a time, and counts the damaged bytes that it passes.
pub type Reader { chunks: ByteParts, pub readonly damaged_bytes: Int = 0 }

pub fn Reader.new(file: [u8]) -> Reader { Reader { chunks: envelopes.chunks(file) } }

pub spec fn Reader.remaining(self) -> [Packet] {
  @chunks.remaining().filter_map(chunk => decode(chunk))
}

pub fn Reader.next(edit self) -> Packet? {
  claim (old self).remaining() == if result is some(packet) { [packet] + @remaining() } else { [] }

  while @chunks.next() is some(chunk) {
    invariant @remaining() == (old self).remaining()

    if decode(chunk) is some(packet) { return packet }
    @damaged_bytes += chunk.size
  }

  none
}

fn decode(chunk: [u8]) -> Packet? {
  body = try envelopes.unwrap(chunk)
  read_packet(body) catch _ { none }
}

fn read_packet(body: [u8]) -> Packet {
  var input = cursor.new(body)
  if input.u8() != version { fail Invalid {} }
  thread = read_number(edit input)
  sequence = read_number(edit input)
  reset = read_reset(edit input)

  var records = List<Record>()
  while not input.is_at_end() { records.push(read_record(edit input)) }

  Packet { thread, sequence, reset, records }
}

fn read_reset(edit input: Cursor) -> Reset? {
  marker = Marker.all.get(input.u8()) else fail Invalid {}
  if marker is :absent { return none }
  time = read_number(edit input)
  Reset { time, thread_name: read_text(edit input), follows_gap: marker is :reset_after_gap }
}

fn read_record(edit input: Cursor) -> Record {
  kind = Kind.all.get(Int(input.u8()) - 1) else fail Invalid {}
  first = read_number(edit input)
  match kind {
    :name => :name(first, read_text(edit input))
    :begin => :event(first, :begin(read_number(edit input), none))
    :frame => :event(first, :begin(read_number(edit input), read_number(edit input)))
    :end => :event(first, :end)
    :post => :event(first, :post(read_number(edit input)))
    :receive => :event(first, :receive(read_number(edit input)))
  }
}

fn read_number(edit input: Cursor) -> Number { Number.of(input.varint()) else fail Invalid {} }

fn read_text(edit input: Cursor) -> Text { input.length_prefixed().utf8() else fail Invalid {} }
