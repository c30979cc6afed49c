# The trace format

A trace is one recording: a series of packets, with no file header, since any part of it may be lost.
Each packet belongs to one thread. Threads' packets may be mixed, but each thread's are in order. Two traces
can't be joined end to end, since a thread's sequence starts again in the second, and its packets are then out of order.

A *number* is an unsigned LEB128 varint of at most 2^63 - 1. A *text* is a number of bytes, and then that
many bytes of UTF-8. Times are in nanoseconds, on a clock that all threads share.

## A packet's envelope
A packet is written as `C0`, its body, the body's CRC-32C (4 bytes, little-endian), and `C0`. Between the
two `C0`s, each `C0` is written as `DB DC` and each `DB` as `DB DD`. So a reader can find the next packet
after any damage. Bytes that don't make a valid packet are ignored.

## A packet's body
| Field | Type | Meaning |
|-|-|-|
| version | byte | 1 |
| thread | number | The thread's id |
| sequence | number | 0 for the thread's first packet, and one more for each after it |
| marker | byte | 0 for none, 1 for a reset marker, 2 for a reset marker after events that the writer left out |
| time | number | Only with a reset marker: the thread's clock |
| thread name | text | Only with a reset marker |
| records | | Any number of them, up to the end of the body |

Each record begins with a byte for its kind.

| Kind | Record | Fields | Meaning |
|-|-|-|-|
| 1 | name | name id, text | Defines a name, or replaces it |
| 2 | begin | offset, name id | Begins a task, inside the thread's innermost open one |
| 3 | frame | offset, name id, frame number | The same, for a task that draws a frame |
| 4 | end | offset | Ends the innermost open task |
| 5 | post | offset, link id | Hands work to another task. A link is posted once in a recording |
| 6 | receive | offset, link id | Takes up that work, on any thread. A link may be received many times |

An offset is added to the thread's clock, which then gives the event's time. A frame number stands for one frame in the
whole recording, so all the tasks that have it are stages of that frame, on any thread.

## Context and loss
A thread's *context* is its clock and its names. A reset marker sets the clock and forgets every name.
Open tasks stay open through a reset marker, unless there was a loss.

Each of these is a *loss*. The reader throws away the thread's context, and skips its packets until one
has a reset marker, which may be the very packet that revealed the loss.

- **Missing packets.** The sequence skips a number. A damaged packet shows up this way too.
- **A packet out of order.** Its sequence isn't above every earlier one's. The packet is skipped.
- **A malformed packet.** It uses a name that isn't defined, takes the clock past 2^63 - 1, or has a reset
  marker that would turn a running clock back. The whole packet is skipped.
- **A gap that the writer declares,** with marker 2.

Nothing reveals the loss of a thread's last packets. The tasks that were open just have no ending.

## Scripts
`salvage pack` makes a trace from a text script, such as examples/scroll.txt. Blank lines and lines that
begin with `#` are ignored.

| Line | Meaning |
|-|-|
| `thread ID NAME` | Declares a thread |
| `packet ID` | Starts that thread's next packet. Add `reset` for a reset marker, and then `lost` to leave the packet out, as an overflow would |
| `TIME begin NAME`, `TIME frame NUMBER NAME`, `TIME end`, `TIME post LINK`, `TIME receive LINK` | Adds an event to the packet. TIME is in milliseconds, with up to six decimals, and never goes back on a thread |
