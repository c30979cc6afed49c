# Reviews

## 2027-01-09, at f3af82a
**No bug found.** All of this was tried on the built program:
- 10,000 random traces with losses, loops, ties, repeated links and times near 2^63, against a new model written from
  the documents. `delays` agreed, and so did the report and the saved events of 18,198 extracts, with mixes of
  `--frame`, `--delays`, `--loop` and `--min-duration`.
- A trace that's cut short or damaged at each byte, given twice over, or still growing. Padded numbers, the largest
  ids and times, malformed packets, odd names, and 16 spellings of MS.
- `--out` leading to the input through links, descriptors and pipes, and the program piped into itself. Pipes that
  stall for two minutes, and a full standard output. (`--out /dev/zero` is refused with exit code 2, though README.md
  allows "a device". /dev/null and a terminal work.)
- 200,000 threads, names, losses, stages, levels of nesting or queued tasks, each in under 2 s, and a file of 4.6 GB
  that's mostly damage.

### For the owner to decide
These follow README.md and NOTES.md, but could hurt a user. In the scripts for `pack`, `;` stands for a new line.

1. **After a loss, `delays --budget` can call a late frame on time, with no warning.** Both of these give "Over budget:
   0. Within: 1. Incomplete: 0." with `--budget 16`. Should a frame near a loss be marked, or `delays` mention losses?
   - A stage lost its beginning. The real delay is 90 ms. `extract --delays` says 2 ms, and a flat "No links led to it."

         thread 1 Main; thread 2 Gpu; packet 1 reset; 0 frame 1 Draw; 1 post 1; 2 end
         packet 2 reset lost; 3 frame 1 Swap; 3 receive 1; packet 2 reset; 90 end
   - The task that received the request lost both its ends. The real delay is 51 ms.

         thread 1 Browser; thread 2 Main; packet 1 reset; 1 post 1; packet 2 reset lost; 50 begin RunTask
         50 receive 1; packet 2 reset; 51 frame 1 Draw; 52 end; packet 2 lost; 53 end
2. **After a loss in a loop, it can call a quick frame very late.** The frame below takes 1 ms and waits for nothing.
   `delays --loop Loop` gives it a complete delay of 900 ms, from another task's link, with no warning. An overflow
   can easily take a loop's beginning. Should that delay be incomplete?

       thread 1 Browser; thread 2 Main; packet 1 reset; 1 post 1; packet 2 reset lost; 0 begin Loop
       packet 2 reset; 2 begin Timer; 2 receive 1; 3 end; 900 frame 1 Draw; 901 end; 999 end
3. **A busy thread can be called idle.** Script never ends, and `tasks` shows it as incomplete. Yet `extract --delays`
   divides the wait of 49 ms into 1 in GC, 46 idle and 2 unknown. Should it be unknown if a task was open at the loss?

       thread 1 Browser; thread 2 Main; packet 1 reset; 1 post 1; packet 2 reset; 0 begin Script; packet 2 lost
       packet 2 reset; 3 begin GC; 4 end; 50 frame 1 Draw; 50 receive 1; 51 end
4. **`--min-duration` keeps short tasks that the ticket leaves out.** This is the open question in NOTES.md. With
   `--min-duration 1`, Ping and Style both stay, at 0.1 ms each. So the option does nothing for a frame whose small
   tasks each receive a link, and never drops a thread, though the ticket speaks of the count of threads changing.

       thread 1 Main; thread 2 IO; packet 2 reset; 0 begin Ping; 0 post 1; 0.1 end
       packet 1 reset; 1 frame 1 Draw; 2 begin Style; 2 receive 1; 2.1 end; 20 end
5. **"Links weren't followed back past frame 1" can point at the wrong links.** `extract --delays --frame 2` says that
   here, yet lists link 1, which came before frame 1. What it leaves out is link 3, which came after frame 1, just
   before the post that Swap waited for. Should links be followed back as far as the other frame?

       thread 1 Browser; thread 2 Main; thread 3 Gpu; packet 1 reset; 0 post 1; 5 post 3
       packet 2 reset; 1 begin RunTask; 1 receive 1; 2 frame 1 Draw; 3 end; 4 frame 2 Draw; 5 end
       6 receive 3; 7 post 2; 8 end; packet 3 reset; 9 frame 2 Swap; 9 receive 2; 10 end
6. **Two kinds of small trace give huge output,** though in seconds. Should either be limited?
   - A frame waits on 4,000 tasks that were queued at once, each with its own name, such as `Decode img17.png`. The
     trace is 166 KB, and the report of `extract --delays` is 669 MB, since each wait lists every earlier task.
   - A frame's extract holds 200,000 tasks that share a name of 100 KB. The trace is 1.1 MB, and the extract is 157 MB.

## 2027-01-09, at f9ca9e6
**One bug found,** in how `tasks` draws its tree. I looked where the review above didn't, on the built program:
- 46,000 random files of raw packets (late, repeated, malformed, declared gaps, renamed threads), against a new model
  of `summary`, `tasks` and `frames`. Every word and number agreed, including the counts of lost packets.
- 136,000 extracts of traces whose packets are reordered or whose clocks go back across a loss, each extracted again.
  None panicked or changed a row of `tasks`, and with `--delays` none changed its frame's row. See gap 11 below.
- Odd command lines and paths, every Unicode character in a name, sockets and non-blocking pipes, appending to standard
  output, a save that fails or is killed, and four saves to one name at once. No file was lost or left half saved.
- 400,000 ids that differ only in their high bits, similar names, links in one chain, or waits on one post, each in
  under 5 s. README.md's time and memory for 18 million events hold for `delays` and `extract --delays` too.

### Bugs
In the scripts for `pack`, `;` stands for a new line.

1. **`tasks` shows the wrong nesting when times are large.** It happens on a clock that counts from boot after 28
   hours, and always on one that counts from 1970. FORMAT.md allows both.

       thread 1 Main; packet 1 reset lost; 100000000 begin Script
       packet 1 reset; 100000001 end; 100000002 frame 1 Draw; 100000003 end

   Draw begins after the incomplete task has ended, so both are top-level, and they should start in the same column,
   as they do if the times are 0 to 3. Indentation is how `tasks` shows what's inside what. But it draws Draw one level
   in, just as it would draw a task inside the incomplete one. With times from 1800000000000, it's three levels in.

                    ?              ?  [incomplete: no beginning, ends at 100000001.000000]
       100000002.000000       1.000000  Draw (frame 1)

   The reverse happens under a task that lasts 28 hours. With
   `thread 1 Main; packet 1 reset; 0 begin Loop; 1 frame 1 Draw; 2 end; 100000000 end`, Draw is inside Loop, but is
   drawn level with it. The times themselves are right in both cases.

             0.000000 100000000.000000  Loop
             1.000000       1.000000    Draw (frame 1)

### For the owner to decide
These follow the documents, but could hurt a user. They're numbered on from the six above.

7. **`extract` passes over a slower, incomplete frame without a word.** Frame 2 is known to have taken over 500 ms, but
   `extract` saves frame 1, of 2 ms, with or without `--delays`. A slow frame is a likely one to overflow the buffer.
   Should the report say that incomplete frames were passed over?

       thread 1 Main; packet 1 reset; 0 frame 1 Draw; 2 end
       16 frame 2 Draw; 17 begin Layout; 517 end; packet 1 lost; 518 end
8. **Joining two traces can lose the second, and only `summary` and `tasks` say so.** Extract frame 1 and frame 2 of the
   trace below, and join the two files with `cat`. The second one's packet is out of order, so `frames` lists only frame
   1, and `delays --budget 16` says "Over budget: 0. Within: 1. Incomplete: 0." Standard error is empty. Should skipped
   packets be counted there, as damaged bytes are?

       thread 1 Main; packet 1 reset; 0 frame 1 Draw; 2 end; 16 frame 2 Draw; 99 end
9. **Unrelated frames that share a number become one very late frame.** Two tabs each draw their own frame 1 in 2 ms,
   and `delays` gives one frame of 5002 ms. Should FORMAT.md say that a number stands for one frame in a recording?

       thread 1 TabA; thread 2 TabB; packet 1 reset; 0 frame 1 Draw; 2 end; packet 2 reset; 5000 frame 1 Draw; 5002 end
10. **A mistyped `--loop` changes the delays, with no warning.** The delay below is 1 ms with `--loop Loop`, and 900 ms
    with `--loop loop` or `--loop Loop,Other`. Should a name that matches nothing be mentioned on standard error?

        thread 1 Main; packet 1 reset; 0 begin Loop; 1 post 1; 2 begin Timer; 2 receive 1; 3 end
        900 frame 1 Draw; 901 end
11. **An extract made with `--min-duration` can explain its frame differently from the original.** With
    `--min-duration 1`, the search stops at frame 1, which is short and is left out. So whoever runs `extract` on that
    extract is told that link 1 led to frame 2 too, and that "its post isn't in the trace", as if it had been lost.
    Should the frame that the search stopped at stay?

        thread 1 Main; thread 2 Gpu; packet 1 reset; 0 post 1; 1 begin Run; 1 receive 1; 2 frame 1 Draw; 2.1 end
        3 post 2; 4 end; packet 2 reset; 5 frame 2 Swap; 5 receive 2; 9 end
