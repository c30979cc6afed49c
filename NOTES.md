# Notes

## Open questions
SPEC.md is a brief, so these were decided here. The owner may want them otherwise.

- **How much is "the work that led to" a frame?** Each top-level task that the frame waited on through
  links, from its start up to the post. The search stops at a task that was drawing another frame, or
  every cut would hold the whole recording. But if a thread runs inside one long task, such as a message
  loop, a cut holds all of that thread's earlier work. It could begin at the previous frame instead.
- **Which frame is "slow"?** The slowest complete one, unless the user names another. There's no budget.
- **Is a task that spans a loss one task?** Endings carry no id, so nobody can tell. It's shown as two
  incomplete tasks. If neither end is in a run of events, the work in that run looks top-level, and
  `extract` can't warn that it's incomplete. It could warn of all work after any loss, mostly for nothing.
- **Is a frame with stages on several threads one frame?** Each stage is ranked alone, and `extract` takes
  the slowest with what led to it, so a later stage is left out. It could span all the stages instead.
- **Should a task inside another of the same name count again?** It does, so a total can be more than the
  time that passed: 10 ms inside 10 ms makes 20 ms. Only the outermost could count instead.
- **Should `--out` replace an existing file?** It does, unless that's the input. So
  `cat a.trace | salvage extract /dev/stdin --out a.trace` loses the original, whose name it's never told.
  It could refuse every existing file unless it's given a `--force`.
- **What should a loss's description count?** A packet that arrives late counts as both missing and out of
  order, and a declared gap is named only when no packets are counted with it. Each could be counted once.

## Rules that must always hold
1. I'm never shown a name or a time that was decoded with context from before a loss.
2. A loss costs only its own thread's packets, and only up to that thread's next reset marker.
3. A beginning is paired with its own ending, and never with one across a loss.
4. A task with no beginning or no ending is marked incomplete, and adds nothing to any total.
5. Every event in an extracted trace has the exact time that it had in the original.
6. An extracted trace stands alone, holds the frame and the work that led to it, and never makes an
   incomplete task look complete.
7. My original trace is never overwritten.

## Other rules
- A task's total includes the tasks inside it.
- A task with no beginning has no name, and isn't known to be a frame. One that has lost both its
  beginning and its ending isn't shown.
- Losses with no event between them count as one.
- A thread is shown with the name in its last reset marker, not counting those in skipped packets.
- Of equally slow frames, the earliest comes first.
- Tasks that share a frame number count as the same frame when links are followed. `--frame` picks the
  slowest complete one, or else the earliest.
- `extract` says "No links led to it in what was salvaged" if a loss could have hidden one.
- Where the search stops, `extract` names the last other frame that the posting task began before the post.
- An extract leaves out every post of a link that was posted more than once, so that none looks like its origin.
- In an extract, a loss before kept events becomes a declared gap, with no count of packets.
- Damaged bytes are counted on standard error. Control characters in names are shown as U+FFFD.
- `tasks` stops indenting at a depth of 40, and shows the depth as a number.
- In a table, a cell of more than 100 columns is shown whole, and sticks out without widening the other rows.
- `--out` replaces an existing file, all at once. If it's standard output, `extract` reports on standard error.
