# Notes

## Rules that must always hold
1. I'm never shown a name or a time that was decoded with context from before a loss.
2. A loss costs only its own thread's packets, and only up to that thread's next reset marker.
3. A beginning is paired with its own ending, and never with one across a loss.
4. A task with no beginning or no ending is marked incomplete, and adds nothing to any total. No total counts a
   moment of a task twice.
5. With any options, an extract stands alone and is true to the original. Every event has its exact time, every task
   has its own beginning and ending, and an incomplete task stays incomplete. It holds the frame and the work that
   led to it. `--min-duration` thins that work, but never takes out the frame or a link that led to it.
6. My original trace is never overwritten, even when I pipe it in.
7. A wait's parts add up to exactly that wait, and none of it is blamed on an incomplete task.
8. An extract made with `--delays` gives its frame the same row in `delays` as the original does, with the same
   `--loop` names and any `--min-duration`.
9. Every complete delay that's in doubt is named, and no other. The one exception is an extract that's saved to
   standard error while its report goes to standard output. It gets no warning, since that would damage the trace.
10. I'm never told that a frame took at least some time unless its own salvaged events show it.

## Other rules
These are the ones that neither SPEC.md nor README.md gives.

**Losses and threads**
- Losses with no event between them count as one. If a thread's clock goes back across a loss, the loss still covers
  the time between the events on either side.
- A late packet counts as both missing and out of order. A declared gap is named only when no packets are
  counted with it.
- A thread is shown with the name in its last reset marker, not counting those in skipped packets.

**Tasks and frames**
- A task that spans a loss is two incomplete tasks, since endings carry no id. The one with no beginning isn't known
  to be a frame.
- A task that has lost both its ends isn't shown and brings no warning of its own, so the work in it looks top-level.
- A task's total includes the tasks inside it. A complete task that adds nothing to its name's total, for being inside
  another of that name, is still counted as complete.
- `frames` ranks each stage of a frame alone, and the earliest wins a tie. So does `extract` without `--delays`, where
  `--frame` picks the frame's slowest complete stage, or else its earliest. Such an extract can leave out a later
  stage, or warn that another stage of its own frame is slower.

**Links and loops**
- Whether a receipt is before a stage, inside it or before a task's end goes by the order of the thread's events,
  even if their times tie. What a task received includes what the tasks inside it did.
- The search for links doesn't stop at another stage of the same frame. Where it does stop, `extract` names the last
  frame that the posting task began before the post.
- `extract` reports a receipt once, even if it led to several stages. It says "No links led to it in what was
  salvaged" if a loss could have hidden one, from any stage.
- A task directly inside a loop is never a loop itself, whatever its name. A post directly inside a loop is reported
  as "by" the loop, and the loop's beginning and ending count among the events that were written.
- A `--loop` name that matches nothing changes neither the report nor the extract, but still counts as a `--loop` in
  deciding which delays are in doubt.

**Waits**
- A wait is divided by the events between the losses on either side of its receipt. So a task with no ending
  stops at the next loss, and a task with no beginning reaches back to any earlier moment.
- If a thread's first event follows no loss and is in no task that lacks a beginning, the time before it is idle.

**Extracts**
- `--min-duration` only takes short tasks out of the extract that would be written without it, and judges each alone.
  So a short task that stays keeps the posts and receipts directly inside it, and a loop that isn't short stays even
  if all that was kept inside it is left out.
- An extract leaves out every post of a link that was posted more than once, so that none looks like its origin.
- An extract keeps only the losses that come before its own events, each as a declared gap with no count of packets.
  Those can cover more time in it, so it may not have the same delays in doubt as the original.

**Printing and saving**
- Warnings come before the report, and `extract` gives them only once it has saved. Those on `--loop` names are first,
  in the order given, then the delays in doubt, and then the slower frame.
- Damaged bytes are counted on standard error. Control characters in names are shown as U+FFFD.
- `tasks` stops indenting at a depth of 40, and shows the depth as a number.
- In a table, a cell of more than 100 columns is shown whole, and sticks out without widening the other rows.
- The counts in the last line of `delays --budget` have no commas. With no frames, it follows the heading.
- If the input isn't a regular file, an `--out` that has bytes is refused before anything is read. It's looked
  at again before the save, in case it was filled meanwhile, and by then damage may have been reported.
