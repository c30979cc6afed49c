# Browser Trace Salvager

`salvage` helps a browser engineer find out why a frame was slow, even when the performance trace has lost some of its
data. It rebuilds each thread's nested tasks from what's left, and cuts out one slow frame with the work that led to it,
as a small trace of its own.

## What's in a trace
- A *task* is a named piece of work on one thread, with a beginning and an ending. Tasks can be inside other tasks, and
  one that's inside no other is *top-level*.
- A *frame* is a task that draws one picture on the screen, and has a number. If several tasks have the same number,
  they are *stages* of one frame, such as drawing it on one thread and showing it on another.
- A *link* hands work from one task to another, often on another thread. One task *posts* the link, and the other
  *receives* it. Following links backward shows what a frame was waiting for.
- A *loss* is a place where some of a thread's events are gone, as when a buffer overflows. Each thread writes its
  events in *packets*, which depend on earlier packets for names and times. So after a loss, nothing more of that thread
  can be read until a *reset marker*, where the thread starts afresh.
- A task is *incomplete* if its beginning or its ending isn't in the trace. It has no duration, and adds nothing to
  any total.

FORMAT.md describes the binary format, and the text scripts from which `salvage pack` makes a trace.

## Cutting out a slow frame
Build the program from the top of the project:

    stet build -o tmp/salvage

Then make a trace from an example, in which the renderer loses a packet during frame 2, and extract its slowest frame.
Each line that begins with `$` is a command, and all that it prints comes after it.

    $ tmp/salvage pack examples/scroll.txt --out tmp/scroll.trace
    $ tmp/salvage frames tmp/scroll.trace
    frame  start (ms)  duration (ms)  thread
        3   34.100000      41.200000  Renderer (thread 2)
        1    0.600000       3.800000  Renderer (thread 2)
        4   84.100000       3.000000  Renderer (thread 2)
        2   17.100000     incomplete  Renderer (thread 2)
    $ tmp/salvage extract tmp/scroll.trace --out tmp/slow.trace
    Frame 3 began on Renderer (thread 2) at 34.100000 ms, and took 41.200000 ms.
    These links led to it:
      5.000000 ms: Network (thread 3) received link 10
          posted 0.700000 ms earlier by DrawFrame on Renderer (thread 2)
      20.250000 ms: Decoder (thread 4) received link 11
          posted 0.250000 ms earlier by FetchImage on Network (thread 3)
      34.000000 ms: Renderer (thread 2) received link 3
          posted 0.600000 ms earlier by Vsync on Browser (thread 1)
      34.200000 ms: Renderer (thread 2) received link 12
          posted 2.200000 ms earlier by DecodeImage on Decoder (thread 4)
      34.300000 ms: Renderer (thread 2) received link 20
          not followed: its post isn't in the trace
    Links weren't followed back past frame 1.
    Wrote 32 events from 4 threads.

Frame 3 was the slowest. It used an image that frame 1 had asked for, which one thread fetched and another decoded. The
post of link 20 was in the lost packet, so that link can't be followed.

The new file, tmp/slow.trace, is called an *extract*. It's a trace like any other, so every command can read it:

    $ tmp/salvage tasks tmp/slow.trace --thread 3
        start (ms)  duration (ms)  task

    Network (thread 3)
          5.000000      19.100000  FetchImage
          5.000000                   <- receives link 10
         20.000000                   -> posts link 11

## The commands
| Command | What it does |
|-|-|
| `summary TRACE` | It shows each thread's losses, and the total time of the tasks that have each name. |
| `tasks TRACE` | It shows the nested tasks of every thread, or of the one that `--thread ID` names. |
| `frames TRACE` | It lists the frames, with the slowest first. |
| `delays TRACE` | It lists the frames by the time from request to finish. See "Late frames". |
| `extract TRACE --out FILE` | It saves and explains the slowest complete frame, or the one that `--frame NUMBER` names. |
| `pack SCRIPT --out FILE` | It makes a trace from a text script. |

In `tasks`, both time columns are as wide as the trace's latest event time, and at least 14, also with `--thread`.

A command exits with 0 even if the trace has losses. It exits with 1 if the input has no valid packet, no such
frame or thread, or a wrong script line, and with 2 for a wrong command line or a file that it can't use.

`--out` can be a regular file, /dev/null or a terminal. It can also be standard output or standard error, even when that
is a pipe. Any other pipe is refused with exit code 2, and so is a device such as /dev/zero. A file that exists is
replaced all at once. If the trace goes to standard output, `extract` prints its report on standard error.

`--out` can never be the input. Nobody can tell where a pipe's bytes came from, so when the input isn't a regular file,
`extract` and `pack` also refuse a regular file that isn't empty. They then exit with 2, and leave that file as it was.

## What an extract holds
- It holds the top-level task that has the frame, from its start to the frame's end.
- For each link received in what's kept, it holds the top-level task that posted it, from its start to the post.
  That task's links are followed in turn, unless it began another frame before the post.
- It holds the real ending of each task that's kept, so that durations don't change.

A link isn't followed if its post is lost, is later than its receipt, or isn't the only one. The report says
so, and also says if a task that's kept has no beginning, since the links that it received may be lost.

If a thread runs inside one long task, an extract would hold all of that thread's earlier work. So name such tasks
with `--loop`:

    $ tmp/salvage pack examples/loops.txt --out tmp/loops.trace
    $ tmp/salvage extract tmp/loops.trace --out tmp/slow.trace --loop MessageLoop --loop WorkerLoop
    Frame 2 began on Main (thread 1) at 18.000000 ms, and took 12.000000 ms.
    These links led to it:
      17.000000 ms: Main (thread 1) received link 2
          posted 2.000000 ms earlier by Decode on Raster (thread 2)
    Wrote 15 events from 2 threads.

A *loop* is a top-level task that has exactly one of those names, and isn't a frame. The tasks directly inside it
then count as top-level, and a post or receipt directly inside it counts as outside every task. If anything inside
a loop is kept, so are its beginning and its real ending, if it has one.

A task with no beginning has no name, so it's never a loop, and nor is a task inside it. So if a loss comes
partway through a loop that later ends, `--loop` does nothing for the part that follows the loss.

## Late frames
A frame can draw quickly and still be late. `delays` ranks the frames by the time from request to finish, and
`--budget MS` hides the complete delays of at most that many milliseconds, which can have up to six decimals:

    $ tmp/salvage pack examples/late.txt --out tmp/late.trace
    $ tmp/salvage delays tmp/late.trace --budget 12
    frame  requested (ms)  delay (ms)  stages
        2       17.000000   49.000000       2
        3               ?  incomplete       1
    Over budget: 1. Within: 2. Incomplete: 1.

It takes `--loop` as `extract` does, and a loop itself doesn't count as a task here.
- A stage's *trigger* is the last link that its top-level task received before the stage began, or else the first
  received inside the stage. The stage is *requested* at its beginning, or at its trigger's post if that's earlier.
- The *delay* runs from the earliest request to the stages' latest ending. The lower frame number wins a tie.
- It's *incomplete* if any stage has no ending, has a trigger whose post is missing, repeated or later than the
  receipt, or is inside a top-level task with no beginning that shows no receipt before the stage.

`extract --delays` takes the frame with the longest complete delay, or the one that `--frame` names. It keeps
every stage, follows links back from each, and divides each *wait* from a post to its receipt:

    $ tmp/salvage extract tmp/late.trace --out tmp/slow.trace --delays
    Frame 2's delay is 49.000000 ms.
    Frame 2 began on Main (thread 2) at 58.000000 ms, and took 3.000000 ms.
    Frame 2 began on Compositor (thread 3) at 63.000000 ms, and took 3.000000 ms.
    These links led to it:
      57.000000 ms: Main (thread 2) received link 2
          posted 40.000000 ms earlier by Vsync on Browser (thread 1)
            35.000000 ms in RunTask > Timer
            2.000000 ms in RunTask
            3.000000 ms idle
      64.000000 ms: Compositor (thread 3) received link 4
          posted 4.000000 ms earlier by Draw on Main (thread 2)
            2.000000 ms in Upload
            1.000000 ms in Swap
            1.000000 ms idle
    Wrote 25 events from 3 threads.

On the receiving thread, each moment is the first of these that fits:
1. `unknown`, if it's inside an incomplete top-level task, or earlier than the first event after the thread's
   last loss before the receipt.
2. `in A > B`, where A is the open top-level task and B the open task directly inside it, or just `in A`.
3. `idle`.

The extract also keeps each top-level task that's given any time, from its start to its end or the receipt,
whichever comes first. That doesn't cause its links to be followed. In the extract, the chosen frame has the same
row in `delays` as before, given the same `--loop` names. Other frames that are kept along the way may not.

## Leaving out short tasks
`extract --min-duration MS` leaves out each task that took less than MS, at any depth, with everything inside it:

    $ tmp/salvage pack examples/noisy.txt --out tmp/noisy.trace
    $ tmp/salvage extract tmp/noisy.trace --out tmp/slow.trace --min-duration 0.5
    Frame 1 began on Main (thread 2) at 12.000000 ms, and took 8.000000 ms.
    These links led to it:
      11.000000 ms: Main (thread 2) received link 1
          posted 9.000000 ms earlier by Vsync on Browser (thread 1)
    Wrote 14 events from 2 threads.

MS has up to six decimals, and a task that took exactly MS stays. What counts is a task's whole duration in
the original. An incomplete task is never short, though a complete one inside it can be.

So that the extract still shows the frame and what led to it, a short task stays if it is or holds:
- the chosen frame, or with `--delays` any of its stages, or
- the receipt of a link that the report lists, or the post that the link was followed to.

The option works with `--frame`, `--delays` and `--loop`, and doesn't change which frame is chosen. The report is
still worked out from the whole original, so a wait's parts may name a task that was left out. Only the report's
last line changes, which counts what was written.

In the extract, the time of a task that's left out looks like its parent's own time, or like idle time.

## Warnings
`delays` and `extract` warn when their answer may mislead. Each warning is one line on standard error, and changes
neither the report, the exit code nor what's saved. A run that fails may not warn. Nor does `extract` if it saves to
standard error and reports on standard output, since the warning would damage the trace.

**A delay is in doubt.** A loss covers the time between its thread's last event before it and first event after
it, with no limit on a side that has no event. A complete delay is *in doubt* if, from request to finish, it shares a
moment with a loss on any thread. Both spans include their ends. When any `--loop` is given, it's also in doubt if
one of its stages is inside a task with no beginning, since that task may be a loop.

`delays` names every such frame, even those that `--budget` hides, and `extract --delays` the chosen frame alone:

    salvage: a loss may have changed the delay of frames 1-2, 4

A delay without a warning can still be wrong, as when a thread's last packets are lost, which nothing reveals.

**A slower frame is incomplete.** `extract` chooses among the complete frames, so it says if it passed one over:

    salvage: frame 6 is incomplete, but took at least 501.000000 ms

It considers the stages with no ending, or with `--delays` every stage of a frame whose delay is incomplete. A stage
took at least its duration or, with no ending, the time to its thread's last event before any further loss. Only the
longest is named, with the lower frame number winning a tie, and only if it's longer than the chosen frame's duration
(with `--delays`, its delay). `--frame` turns this warning off.

**No loop in the trace has a `--loop` name.** Both commands say so once for each such name:

    salvage: no loop is named loop

## Limits
- After a loss, a busy thread can look idle. A task that was open at the loss and never ends leaves no sign after it,
  so a wait doesn't count its time. Work that an earlier extract dropped can look idle too.
- A stage whose beginning was lost isn't counted in its frame's delay.
- When the search for links stops at another frame, it follows none of the links that the posting task received. That
  includes those that came after the other frame, although the report only says that it didn't go back past that frame.
- A frame number stands for one frame in a whole recording. If two tabs each draw a frame 1, `delays` takes them for
  stages of one frame, which can then look very late.
- Traces can't be joined with `cat`. If they share a thread, the second one's packets can be skipped as out of order,
  and only `summary` and `tasks` say so.
- Extracting again from an extract that was made with `--min-duration` can give another explanation. If the frame at
  which the search stopped was short and was left out, the new search goes further, and reports posts as missing.
- A small trace can give huge output. Each wait lists all that ran during it, so thousands of queued tasks with
  different names can make a report of hundreds of megabytes. An extract repeats a name in each packet that uses it, so
  very long names can make it far larger than the original.
- The trace is held in memory. One of 95 MB and 18 million events takes a few seconds and about 1 GB.

## What's proved, and what's tested
In short, it's proved that no name or time is decoded with context from before a loss, that tasks are paired and added
up correctly, and that the events chosen for an extract keep their exact times. Reading packets from bytes, and all
that's printed, are only tested. The rest of this section gives the details.

The proofs are for every input, and cover the calls that return, so none rules out a panic. They compare the
code with the rules in the folder src/rules. A *stretch* is a thread's events from one loss to the next.

Two limits apply throughout:
- The proofs are about the events that were salvaged, and not about what the browser really did. After a loss,
  a delay can be too short or too long without being marked incomplete, even if it's not in doubt.
- It's only tested that the command line's options reach the proved code as they were given, and that the frame
  which is extracted is the one that they ask for.

**Salvaging.** The following is proved, starting from a file's valid packets.
- Each event's time is the last reset marker's plus the offsets since, and its name is the latest one defined
  since that marker. Nothing from before a loss is used.
- A packet is skipped just when FORMAT.md says so, and decoding resumes at the next reset marker that's
  neither late nor malformed.
- A thread's events, its name and where its losses fall come from its own packets alone.
- Events that follow a loss start a new stretch. Within a stretch, times never go back.

Finding and parsing packets in the bytes, detecting damage, and counting the packets that a loss cost are only tested.

**Tasks and frames.** The following is proved.
- Within a stretch, each beginning is paired with its own ending if that's there, and otherwise with none. No
  duration is negative.
- A name's total is the sum of the durations of its complete tasks that aren't inside another of them. That's
  exactly the time that each thread spent in the name's complete tasks, with no moment counted twice.
- The counts of a name's complete and incomplete tasks are exact, as is the count of tasks with no beginning.
- Every frame that has a beginning is found, and no other. The slowest is complete, and no complete frame took
  longer.

How ties are broken is only tested.

**Extracts.** The following is proved, with any `--loop` names and any `--min-duration`.
- Each event is one of the original's, on the same thread and at the same time. None is repeated or reordered.
- Stretches are never joined or split. One follows a gap just when it followed a loss in the original.
- No task that's kept gains, loses or changes its beginning or its ending. If anything inside a task is
  kept, so is the task.
- The frame is there, with its number, start and end. With `--delays`, so is every stage.
- So is all the work that "What an extract holds" lists, apart from the short tasks that are left out and the
  posts of a link that was posted more than once.
- Each link that the report lists has its receipt there, and its post if it was followed.
- Nothing is written of a task that took less than `--min-duration`, unless it is or holds the frame (with
  `--delays`, any stage) or one of those receipts or posts. A minimum of 0 leaves nothing out.

These are proved of the chosen events. That the saved bytes hold them is checked on every run, by reading the
bytes back before they're saved.

The following is only tested.
- The report lists every link that led to the frame, and no other. `--min-duration` relies on that list to
  keep those links.
- `--delays` adds the tasks that are given time in a wait.
- An extract holds nothing else, so `--loop` makes it smaller and repeated posts are left out.
- The threads keep their names.

**Delays.** The following is proved, with any `--loop` names.
- Every frame number has a delay, with all of its stages that have a beginning. Its request, its length and
  whether it's incomplete are as "Late frames" says.
- The longest delay is complete, no complete one is longer, and the lower number wins a tie.
- A wait's parts add up to exactly that wait. Each part gets exactly the time that the three rules in
  "Late frames" give it.
- Time inside an incomplete task, other than a loop, is `unknown`, if the task's beginning or ending is in the
  receipt's stretch. A task with neither end there isn't seen, so its time looks idle or goes to the tasks inside it.

That an extract gives its frame the same row in `delays` is checked on every run, before it's saved. It's only
tested that the rows and a wait's parts are in order, that none is repeated, that no part is empty, and that `--budget`
hides the right rows.

**Warnings.** The following is proved, with any `--loop` names.
- Of the delays that are checked, exactly the complete ones that are in doubt are found, in rising order.
- When a frame is found to have taken at least some time, one of its own tasks has an event that long after its
  beginning, with no loss between them.
- Of the stages that are considered, the longest is found just if it's longer than the time that it's compared with.
  The lower number wins a tie.
- Exactly the given names that no loop has are found.

It's only tested that each command checks the right delays, considers the right stages and compares them with the
chosen frame's time, and that what's found is printed, with its ranges.

**Files.** It's proved that nothing is saved until the system has said that:
- `--out` isn't the input: neither the file that has the input's name now, nor the one that had it just before
  it was read.
- `--out` isn't a regular file with bytes in it, if the input was a pipe or anything else but a regular file.

It's only tested that this sees through links and renames, and that other outputs are still written. Another program
could still move the input to `--out`, or fill that file, during the save itself.

**Reports.** All that's printed is only tested, including that names can't control the terminal, and that `tasks`
draws the same nesting at any times.

The tests compare the code with slow models, and with a second writer of the format in test/large.py.
`stet prove --thorough` checks the proofs, and `stet test --thorough --scripts` runs all the tests.

## How the code fits together
A command turns a file's bytes into a `Trace`, works out its answer from that, and then words the answer as a report.
These paths are in src, in about the order that the data passes through them.

| Path | What it does |
|-|-|
| main.stet | It reads the command line and the input, and runs the command. |
| inputs.stet, streams.stet | They keep a save from overwriting the input, and choose which stream gets what. |
| format/ | It reads and writes what FORMAT.md describes: envelopes, packets, each thread's context, and scripts. |
| events.stet, losses.stet, traces.stet | They define a `Trace`, which holds each thread's stretches, and salvage one from a file. |
| nesting.stet, jobs.stet, links.stet | They pair beginnings with endings, find top-level tasks and loops, and find each link's post. |
| totals.stet, frames.stet, delays.stet | They work out what `summary`, `frames` and `delays` show. |
| extract/ | `subjects` chooses the frame, and `extraction` cuts it out. For that, `causes` follows links back, `thinning` finds the short tasks, and `picking` picks the events. `waits` divides each wait, using `activities` and `timelines`. |
| warnings/ | `warnings` words them. `doubts` and `lost_time` find the delays in doubt, `lower_bounds` finds how long an incomplete frame took, and `loop_names` finds the unmatched names. |
| reports/ | Each command's report has a file here. They show times by way of milliseconds.stet. |
| rules/ | It restates this page and FORMAT.md for the claims to use, and isn't built. Each proofs/ folder has the longer proofs of the files above it. |

A module's tests are beside it. Those in commands/ and main.tests run whole commands on a simulated machine, and
testing/ has the scripts, random traces and slow models that tests share. The scripts in test/, at the top of the
project, run the built program on large traces and real pipes.

The rules and the slow models stay separate from the code that they check, however alike they look, so that one slip
can't change both.
