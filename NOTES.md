# Notes

## Open questions
- **Where should `extract` warn when `--out` is standard error?** A warning there would be damage in the saved trace,
  and the ticket keeps both that and standard output as they were. So for now it gives none, despite rule 12.

## Rules that must always hold
1. I'm never shown a name or a time that was decoded with context from before a loss.
2. A loss costs only its own thread's packets, and only up to that thread's next reset marker.
3. A beginning is paired with its own ending, and never with one across a loss.
4. A task with no beginning or no ending is marked incomplete, and adds nothing to any total.
5. Every event in an extracted trace has the exact time that it had in the original.
6. An extracted trace stands alone, holds the frame and the work that led to it, and never makes an
   incomplete task look complete. `--min-duration` thins that work, but never takes out the frame or a link that
   led to it.
7. My original trace is never overwritten, even when I pipe it in.
8. With any `--loop`, each extracted task keeps its exact times and its own beginning and ending, and an
   incomplete one stays incomplete.
9. A name's total counts no moment of a task twice, and no incomplete task's duration.
10. A wait's parts add up to exactly that wait, and none of it is blamed on an incomplete task.
11. An extract made with `--delays` gives its frame the same row in `delays` as the original does, with the same
    `--loop` names and any `--min-duration`.
12. Every complete delay that's in doubt is named, and no other.
13. I'm never told that a frame took at least some time unless its own salvaged events show it.

## Other rules
- A task's total includes the tasks inside it. So a complete task that's inside a complete one of the same name,
  at any depth, adds nothing more to that name's total. It's still counted as complete.
- A task that spans a loss is two incomplete tasks, since endings carry no id.
- A task with no beginning has no name, and isn't known to be a frame or a loop. One that has lost both its
  beginning and its ending isn't shown and brings no warning of its own, so the work in it looks top-level.
- Losses with no event between them count as one.
- A late packet counts as both missing and out of order. A declared gap is named only when no packets are
  counted with it.
- A thread is shown with the name in its last reset marker, not counting those in skipped packets.
- `extract` has no budget. Without `--delays` it takes the slowest complete frame, unless the user names another.
  Of equally slow frames, the earliest comes first.
- `frames` ranks each stage of a frame alone, so without `--delays` an extract of the slowest stage leaves out a
  later one.
- Tasks that share a frame number count as the same frame when links are followed. Without `--delays`, `--frame`
  picks the slowest complete one, or else the earliest.
- `extract` says "No links led to it in what was salvaged" if a loss could have hidden one, from any stage.
- The search stops at another frame. `extract` names the last one that the posting task began before the post.
- A *loop* is a top-level task that isn't a frame, and has exactly a name that's given to `--loop`. It
  needn't have an ending. A task inside one that has no beginning isn't top-level, so it's never a loop.
- In choosing what to keep, which links to follow and where to stop, the tasks directly inside a loop count as
  top-level, whatever their names. A post or receipt directly inside it counts as one outside every task.
- If anything inside a loop is kept, so are the loop's beginning and its real ending, and the report counts
  them. A post directly inside a loop is still "by" the loop.
- A `--loop` name that matches nothing changes neither the report nor the extract. It gets a warning, even if a frame
  or an inner task has the name, and it still counts as a `--loop` in deciding which delays are in doubt.
- Whether a receipt is before a stage, inside it or before a task's end goes by the order of the thread's events,
  even if their times tie. What a task received includes what the tasks inside it did.
- The counts in the last line of `delays --budget` have no commas. With no frames, it follows the heading.
- If a thread's clock goes back across a loss, the loss still covers the time between the events on either side.
- An extract keeps only the losses that come before its own events, and those can cover more time in it. So it may
  not have the same delays in doubt as the original.
- Without `--delays`, the slower, incomplete frame that `extract` warns of can be another stage of the chosen one.
- Warnings come before the report, and `extract` gives them only once it has saved. Those on `--loop` names are first,
  in the order given, then the delays in doubt, and then the slower frame.
- A wait is divided by the events between the losses on either side of its receipt. So a task with no ending
  stops at the next loss, and a task with no beginning reaches back to any earlier moment.
- If a thread's first event follows no loss and is in no task that lacks a beginning, the time before it is idle.
- A receipt that led to several stages is reported once.
- A short task that stays despite `--min-duration` keeps the posts and receipts directly inside it. Each task
  inside it is judged alone.
- `--min-duration` only takes short tasks out of the extract that would be written without it. So a loop that isn't
  short stays, even if all that was kept inside it is left out.
- An extract leaves out every post of a link that was posted more than once, so that none looks like its origin.
- In an extract, a loss before kept events becomes a declared gap, with no count of packets.
- Damaged bytes are counted on standard error. Control characters in names are shown as U+FFFD.
- `tasks` stops indenting at a depth of 40, and shows the depth as a number.
- In a table, a cell of more than 100 columns is shown whole, and sticks out without widening the other rows.
- `--out` replaces an existing file, all at once. If it's standard output, `extract` reports on standard error.
- A pipe can be written only as standard output. A named one as `--out` is refused with exit code 2.
- If the input isn't a regular file, an `--out` that has bytes is refused before anything is read. It's looked
  at again before the save, in case it was filled meanwhile, and by then damage may have been reported.
