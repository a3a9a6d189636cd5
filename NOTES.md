# Notes

## Rules that must always hold
1. My machine is paused only when the predicted remaining copy fits the downtime that I allowed, at a speed that my source really showed in this attempt, whatever other machines are doing.
2. An older version of a page never replaces a newer one, within one attempt.
3. The image that's taken over is exactly my paused machine. Every page matches my final list, whichever way it was sent, and a kept page is used only if its bytes on disk match my source's new list. A file that was cut short or replaced during its move isn't taken over.
4. My machine is never lost, and never runs in two places. Once I'm told that a move was taken over or abandoned, that stays true, even after a crash or a power failure.
5. A move doesn't go on forever. It ends in a takeover, or I'm told why it was abandoned.
6. A machine that could be moved alone isn't given up on just because it waited for another's pause.
7. One slow round never gets me `downtime_too_short`, and neither it nor resuming costs me a move that an undisturbed `MOVE` makes with room to spare.
8. The server never deletes or overwrites an image whose attempt it has no record of.
9. Neither an abandoned attempt nor a `DISCARD` ever changes or deletes the pages of a move that's under way or taken over.
10. Moves that were let in together never run each other out of disk space.
11. I'm never told to send zeros as `PAGE` unless I sent a `ZERO`.
12. My pause doesn't overrun because another move is large, apart from the exceptions in README.md.

## Other rules
README.md explains the terms.

### Predicting a pause
- The prediction uses the speed of the latest round that was at least as large as the final list, and adds a quarter for safety. A smaller round gives the speed if its pages took over twice as long as expected, after its round trip, its sync and 100 ms are taken off. So does a probe that's at least a tenth as large as the list, if that makes an empty pause shorter.
- If the latest round was small, its time is added too, less the time of the round that gave the speed if that was small as well. While only the first round has given a speed, the remaining pages count double. The final list is rounded up to whole pages, until a page that a round asked for has come as a `ZERO`.
- Only the first copy of each page that a round asked for adds to its size, though an extra's time counts.
- Every page counts as remaining in a round's prediction if the move waited during or after its report. The same goes if `ZERO`s leave a pass's first round smaller than the final list, unless it had every page and left none to copy.

### Choosing a round's pages
- A page is busy if it was in both of the last two reports. The busiest are postponed first, and only as many as would take half of the downtime that an empty pause leaves.
- A round is a probe, at least as large as the final list, after a slow round, and while the speed comes from a round that waited, was small or was mostly `ZERO`s. So is one after a small round that was its pass's first or didn't shrink.
- After a pass's first round, or one that's slow or doesn't shrink, there's a larger probe if that round's delay, which is a round trip and a sync, may be all that keeps the pause from fitting. It's twice as large as it would take to outweigh that delay, up to every page. That isn't tried after a round of every page, or if not even one would do.
- After nine slow rounds in a row that don't shrink, the next copies every page, but only if an empty pause would fit at the latest speed with its round's round trip and sync left out.
- A probe adds pages from all over the machine. Once a page that a round asked for has come as a `ZERO`, it adds only pages that aren't zeros. If those come to less than a tenth of the final list, or half of a larger probe, it copies every page.

### Slowing down and giving up
- A round is shrinking if it leaves at most four fifths of what remained before it. After each that's neither shrinking nor slow, the slowdown takes a step through 20, 40, 60, 80, 90, 95 and 99%. It never comes down during an attempt.
- A resumed move's first round is judged by the pages that were missing only if it took at least half of the time that its report covers, and `ZERO`s didn't leave it smaller than the final list. Otherwise it's judged by the whole machine, as a `MOVE`'s is.
- A pass also ends after three rounds in a row that don't shrink at 99%, unless the latest was slow. Only a wait in that pass earns another, and the round numbers and the slowdown then carry on.
- A move whose rounds run out gets `downtime_too_short` if its last two rounds were both slow, and `too_busy` if not. If only the fiftieth was slow, the explanation gives the figures of the round before.
- The advice to send zeros as `PAGE` also needs an empty pause's syncs to fit, and the speed to come from a round that was small or mostly `ZERO`s, or from one with less than a `PAGE` for every page whose delay may be all that's wrong.

### What a source sends
- An older copy of a page is ignored without a reply. A copy with the same version replaces the stored one, so that a damaged page can be repaired.
- A round that leaves a page out, or has too many extras, ends the move with `protocol`.
- A source has 60 s for the next page that it owes a round, however much else it sends, and then for `SENT`, for `CHANGED` and for `LISTED`. It has 60 s for a report's lines or a resumed move's list, and 60 s more for each 256 lines or entries. Otherwise, or if it sends nothing for 60 s, the move ends with `silent`. Waits for the disk, or for another's pause, don't count. In a pause, it may be silent until its downtime is up.

### Waiting for another's pause
- A round waits after each page, after each 256 lines of its report, and after its report unless it may be the last of its pass.
- Setting a move up waits too, after each 32,768 pages of a table, and while a resumed move's list is read and its kept pages are checked. That counts as a wait in the first pass. Searching a large machine's tables doesn't wait, since it's done on another thread.

### Memory, disk and files
- Each move sets aside 1 MiB as well as its bytes for each page, out of 70% of the server's memory, and is abandoned at once if that doesn't fit beside the other moves'.
- A disk that doesn't report its free space lets every move in. A resumed move's space is promised after its check.
- Kept pages hold no memory or promise of disk. A refusal for disk or memory loses none, and if they can't be read, the move ends with `disk` and they stay.
- An attempt that neither stored nor inherited a page keeps nothing, except that after a crash its pages count as zeros.
- If another program changes its file, a `RESUME` keeps whatever file has its image's name, for the next attempt to check afresh.
- If pages whose write or sync failed can't be deleted, that attempt shows as `MOVING` until they are or it's settled. A `MOVE`, `RESUME` or `DISCARD` of that name waits until they're gone.
- A `DISCARD` beside an unknown image gets `already_here`, even if the name has no record.
- A `MOVE`, `RESUME` or `DISCARD` gets `ERROR try_later` if the images can't be listed, unless their folder is gone, which fails a move with `disk`. A `DISCARD` that can't delete the pages gets it too. A file in that folder is ignored unless it's named like an image or like kept pages.

### Stopping and starting
- A shutdown abandons the moves that are in their rounds, and gives a pause that has already begun about 3 s to finish.
- The server starts even on a full disk.
- It keeps records for a million names.
