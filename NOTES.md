# Notes

## Open questions about the spec
- **Should some disk space be kept back for the records?** None is, since the ticket lets in whatever fits. But the records grow by about 150 bytes a move, in larger steps, so on a disk that's promised almost to the last byte they can take a move's last pages.
- **What should a machine be told if only its fiftieth round is slow?** There's no round left to measure it again, and rule 8 forbids `downtime_too_short`. So it's told `too_busy`, for the 49 rounds before, even if it has just gone idle.

## Rules that must always hold
1. My machine is paused only when the predicted remaining copy fits the downtime that I allowed, at the speed that my source really showed, whatever other machines are doing.
2. An older version of a page never replaces a newer one.
3. My machine is taken over only after every page matches my final list.
4. My machine is never lost, and never runs in two places. Once I'm told that a move was taken over or abandoned, that stays true, even after a crash or a power failure.
5. A move doesn't go on forever. It ends in a takeover, or I'm told why it was abandoned.
6. A machine that could be moved alone isn't given up on just because it waited for another's pause.
7. The server never deletes or overwrites an image whose attempt it has no record of.
8. My machine isn't given up on with `downtime_too_short` because of one slow round.
9. Moves that were let in together never run each other out of disk space.

## Other rules
- Taking over means that the machine's memory is safely on disk as an image, and that this is on record. Only memory is moved, and starting the machine is someone else's job.
- The final list has every page's version and SHA-256 digest. That's 1% of the machine's size, and it's sent during the pause, so it sets the shortest downtime that a large machine can have.
- A move gets one pause. If the source hasn't finished when the allowed downtime is up, the move is abandoned, so that the machine can run again where it was. Until then it may be silent.
- Anyone with a token may move, ask about or settle any machine.
- The prediction uses the speed of the latest round that was at least as large as the final list, and adds a quarter for safety. A smaller round gives the speed if its pages took over twice as long as expected, after its round trip, its sync and 100 ms are taken off. If the latest round was small, all of its time is added too. While only the first round has given a speed, the remaining pages count double.
- A page is busy if it was in both of the last two reports. The busiest are postponed first, and only as many as would take half of the downtime that an empty pause leaves. They still count as remaining.
- A round is slow if it leaves even an empty pause predicted not to fit, with all of those allowances.
- A round is shrinking if it leaves at most four fifths of what remained before it. After each that's neither shrinking nor slow, the slowdown takes a step through 20, 40, 60, 80, 90, 95 and 99%. It never comes down during a move.
- A pass is a series of rounds whose first copies every page. It ends after ten slow rounds in a row that don't shrink, after three rounds in a row that don't shrink at 99% unless the latest was slow, or after 50 rounds. If the move waited for another's pause in that pass, it gets another, up to three in all, and its round numbers and slowdown carry on.
- Otherwise the move is abandoned, with `downtime_too_short` if its last two rounds were both slow, and with `too_busy` if not. If only the fiftieth was slow, the explanation gives the figures of the round before.
- An older copy of a page is ignored without a reply. A copy with the same version replaces the stored one, so that a damaged page can be repaired.
- A round's pages may come in any order, and the move ends if any is left out. A repeat, or a page that wasn't asked for, is stored like any other. Its time counts, but it doesn't add to the speed. A round may have as many such extras as the machine has pages, and 100 more. The next ends the move with `protocol`.
- In a round, a source has 60 s for the next page that it owes, however much else it sends, and then for `SENT` and for `CHANGED`. It has 60 s for its report's lines, and 60 s more for each 256 of them. Otherwise, or if it sends nothing for 60 s, the move ends with `silent`. Waits for the disk, or for another's pause, don't count. A page a minute is fast enough, so a large machine's round could take years.
- While a machine is paused, other moves' rounds wait for the pause's predicted length, up to 10 s. A third pass doesn't wait, and a round that may be the last of its pass doesn't wait after its report. Setting a move up waits too, but freeing one doesn't.
- A wait counts as part of its round's time. If the source sent something ahead, so does all the time since the last report was asked for, or since the move began. If a move waits after its report, every page counts as remaining in that round's prediction.
- After a slow round, and while the speed comes from a round that waited or was small, each round is made at least as large as the final list, with unchanged pages from all over the machine if need be.
- After nine slow rounds in a row that don't shrink, the next copies every page, but only if an empty pause would fit at the latest speed with its round's round trip and sync left out, since a distant source's small rounds are mostly delay.
- A move is abandoned at once if its image doesn't fit in the disk's free space beside the pages that the moves under way have yet to write for the first time, or its tables wouldn't fit in memory beside the other moves'. Each move sets aside 1 MiB and 192 bytes a page, out of 70% of the server's memory. A disk that doesn't report its free space lets every move in.
- An abandoned move's image is deleted, and the next attempt starts from nothing. A move doesn't survive a broken connection or a restart. The server starts even on a full disk, and an unfinished move then shows as `MOVING` until its ending can be saved.
- A `MOVE` gets `ERROR try_later` if the images can't be listed, unless their folder is gone, which fails the move with `disk`. A file there that isn't named like an image is ignored.
- A shutdown abandons the moves that are in their rounds, and gives a pause that has already begun about 3 s to finish.
- A name that has been taken over can never be moved again. The server keeps records for a million names, and only the latest attempt's explanation.
