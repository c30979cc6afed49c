// Phrases that the reports share.
import printf
import ../events { ThreadId }
import ../losses { Loss }
import ../traces { Trace }

// Names come from the trace, so they mustn't be able to control the terminal or add a line.
pub fn name(text: Str) -> Text { printf.replace_control_chars(text) }

pub fn thread(trace: Trace, id: ThreadId) -> Text {
  if trace.thread_names.get(id) is some(known) {
    "{name(known)} (thread {id})"
  } else {
    "thread {id}"
  }
}

pub fn loss(counts: Loss) -> Text {
  causes = [
    (counts.missing, "missing"),
    (counts.out_of_order, "out of order"),
    (counts.malformed, "malformed"),
    (counts.without_context, "skipped for lack of context"),
  ]

  var parts = List<Text>()
  for (count, cause) in causes {
    if count > 0 { parts.push("{count.with_noun("packet", "packets")} {cause}") }
  }

  if parts.is_empty() { "the writer left out events" } else { parts.join(", ") }
}

expect name("a\n\u{1b}[2J") == "a\u{fffd}\u{fffd}[2J"
expect loss(Loss {}) == "the writer left out events"
expect loss(Loss { out_of_order: 2, malformed: 1 }) == "2 packets out of order, 1 packet malformed"
