// Makes a trace from a text script. See "Scripts" in FORMAT.md.
import ../events { Action, Event, Name, Number, ThreadId, Time }
import ../milliseconds
import ./encoder { Encoder }
import ./packets

pub table Problem   | message: Str {
  unknown_line      | "expected a thread, a packet or an event"
  bad_number        | "expected a whole number from 0 to 2^63 - 1"
  bad_time          | "expected a time in milliseconds, with up to six decimals"
  thread_repeated   | "this thread is already declared"
  thread_undeclared | "this thread hasn't been declared"
  outside_packet    | "an event has to follow a packet line"
  time_goes_back    | "this time is before the thread's previous event"
}

pub data ScriptError { line_number: Int, problem: Problem }

type Thread { encoder: Encoder, latest: Time = 0 }
type Draft { thread: ThreadId, has_reset: Bool, is_lost: Bool, events: List<Event> = [] }
type Script { threads: Map<ThreadId, Thread> = Map(), drafts: List<Draft> = [] }

pub fn pack(text: Str) -> List<u8> {
  var script = Script {}
  for index, line in text.lines() {
    if line.is_blank() or line.trim().starts_with("#") { continue }
    script.add_line(line.words().list()) catch problem {
      fail ScriptError { line_number: index + 1, problem }
    }
  }

  var file = List<u8>()
  for draft in script.drafts {
    marker: packets.Marker = if draft.has_reset { :reset } else { :absent }
    packet = script.threads[draft.thread].encoder.encode(draft.events, marker)
    if not draft.is_lost { file.append(packet.encode()) }
  }

  file
}

fn Script.add_line(edit self, words: [Str]) {
  match words {
    ["thread", id, _, ..] => @add_thread(number(id), words[2..].join(" "))
    ["packet", id] => @add_packet(number(id), false, false)
    ["packet", id, "reset"] => @add_packet(number(id), true, false)
    ["packet", id, "lost"] => @add_packet(number(id), false, true)
    ["packet", id, "reset", "lost"] => @add_packet(number(id), true, true)
    [time, _, ..] => {
      action = parse_action(words[1..])
      @add_event(Event { time: milliseconds.parse(time) else fail Problem.bad_time, action })
    }
    else => fail Problem.unknown_line
  }
}

fn Script.add_thread(edit self, id: ThreadId, name: Str) {
  if @threads.has(id) { fail Problem.thread_repeated }
  @threads[id] = Thread { encoder: Encoder.new(id, name) }
}

fn Script.add_packet(edit self, thread: ThreadId, has_reset: Bool, is_lost: Bool) {
  if not @threads.has(thread) { fail Problem.thread_undeclared }
  @drafts.push(Draft { thread, has_reset, is_lost })
}

fn Script.add_event(edit self, take event: Event) {
  edit draft = @drafts.last() else fail Problem.outside_packet
  edit thread = @threads[draft.thread]
  if event.time < thread.latest { fail Problem.time_goes_back }
  thread.latest = event.time
  draft.events.push(event)
}

fn parse_action(words: [Str]) -> Action<Name> {
  match words {
    ["begin", _, ..] => :begin(Frozen.of(words[1..].join(" ")), none)
    ["frame", frame, _, ..] => :begin(Frozen.of(words[2..].join(" ")), number(frame))
    ["end"] => :end
    ["post", link] => :post(number(link))
    ["receive", link] => :receive(number(link))
    else => fail Problem.unknown_line
  }
}

fn number(word: Str) -> Number {
  Number.of(word.parse_digits(10) else fail Problem.bad_number) else fail Problem.bad_number
}
