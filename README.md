# Browser Trace Salvager

`salvage` rebuilds nested tasks from a binary performance trace that has lost packets, and cuts out one
slow frame with the work that led to it. FORMAT.md describes the trace format, and what counts as a loss.

## Running it
Build it, and make a trace from the example, in which the renderer loses a packet:

    stet build -o tmp/salvage
    tmp/salvage pack examples/scroll.txt --out tmp/scroll.trace

Then:

    tmp/salvage summary tmp/scroll.trace             # each thread's losses, and each task's total time
    tmp/salvage tasks tmp/scroll.trace --thread 2    # nested tasks, of one thread or of all
    tmp/salvage frames tmp/scroll.trace              # the frames, slowest first
    tmp/salvage extract tmp/scroll.trace --out tmp/slow.trace    # the slowest, or --frame NUMBER
    tmp/salvage tasks tmp/slow.trace                 # an extract is a trace like any other

`extract` also says what the frame waited on:

    Frame 3 began on Renderer (thread 2) at 34.100000 ms, and took 41.200000 ms.
    These links led to it:
      ...
      34.200000 ms: Renderer (thread 2) received link 12
          posted 2.200000 ms earlier by DecodeImage on Decoder (thread 4)
      34.300000 ms: Renderer (thread 2) received link 20
          not followed: its post isn't in the trace
    Links weren't followed back past frame 1.
    Wrote 32 events from 4 threads.

It exits with 0 even if the trace has losses. It exits with 1 if the input has no valid packet, no such
frame or thread, or a wrong script line, and with 2 for a wrong command line or a file that it can't use.
The trace is held in memory: one of 95 MB and 18 million events takes 2 to 5 seconds and about 1 GB.

## What an extract holds
- The top-level task that has the frame, from its start to the frame's end.
- For each link received in what's kept, the top-level task that posted it, from its start to the post.
  That task's links are followed in turn, unless it began another frame before the post.
- The real ending of each task that's kept, so that durations don't change.

A link isn't followed if its post is lost, is later than its receipt, or isn't the only one.

## What's proved, and what's tested
Proved, for every input:
- After a missing or out-of-order packet, or a declared gap, nothing that's decoded depends on the
  thread's earlier names or clock. From any loss until a reset marker, nothing is decoded.
- Events that follow a loss start a new run of events. Within a run, each beginning is paired with its own
  ending if that's there, and otherwise with none.
- A name's total is the sum of its complete tasks' durations, and nothing else.
- The slowest frame is complete, and no complete frame that was found took longer.
- Each event that's chosen for an extract is one of the original's, on the same thread and at the same time.
- A file is written only after checking that it isn't the input.

Checked on every run: before an extract is saved, its bytes are read back and compared with the chosen
events, times included.

Only tested: reading the bytes and detecting damage; resuming at a reset marker, with the right names and
times; which events an extract chooses, and that its tasks keep their endings; and the printed reports.
The tests compare these with slow models, and with a second writer of the format in test/large.py.
