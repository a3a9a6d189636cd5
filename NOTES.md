# Notes

## Rules that must always hold
1. My machine is paused only when the predicted remaining copy fits the downtime that I allowed, at a speed that my source really showed in this attempt, whatever other machines are doing.
2. An older version of a page never replaces a newer one, within one attempt.
3. The image that's taken over is exactly my paused machine. Every page matches my final list, whichever way it was sent, and a kept page is used only if its bytes on disk match my source's new list. A file that was cut short or replaced during its move isn't taken over.
4. My machine is never lost, and never runs in two places. Once I'm told that a move was taken over or abandoned, that stays true, even after a crash or a power failure.
5. A move doesn't go on forever. It ends in a takeover, or I'm told why it was abandoned.
6. A machine that could be moved alone isn't given up on just because it waited for another's pause.
7. One slow round never gets me `downtime_too_short`, and neither it nor resuming costs me a move that an undisturbed `MOVE` makes with room to spare.
8. The server never deletes or overwrites an image whose attempt it has no record of.
9. Neither an abandoned attempt nor a `DISCARD` ever changes or deletes the pages of a move that's under way or taken over.
10. Moves that were let in together never run each other out of disk space.
11. I'm never told to send zeros as `PAGE` unless I sent a `ZERO`.
12. My pause doesn't overrun because another move is large, apart from the exceptions in README.md.

## Other rules
- Taking over means that the machine's memory is safely on disk as an image, and that this is on record. Only memory is moved, and starting the machine is someone else's job.
- The final list has every page's version and SHA-256 digest. That's 1% of the machine's size, and it's sent during the pause, so it sets the shortest downtime that a large machine can have.
- A move gets one pause. If the source hasn't finished when the allowed downtime is up, the move is abandoned, so that the machine can run again where it was. Until then it may be silent.
- Anyone with a token may move, ask about or settle any machine.
- The prediction uses the speed of the latest round that was at least as large as the final list, and adds a quarter for safety. A smaller round gives the speed if its pages took over twice as long as expected, after its round trip, its sync and 100 ms are taken off. If the latest round was small, its time is added too, less the time of the round that gave the speed if that was small as well. While only the first round has given a speed, the remaining pages count double.
- A round's speed and size are in bytes. The first copy of each page that it asked for counts: 4,096 for a `PAGE`, and the length of its line for a `ZERO`. Every remaining page is predicted to come as a `PAGE`. The final list is rounded up to whole pages, until the attempt has counted a `ZERO`.
- If `ZERO`s leave a pass's first round smaller than the final list, every page counts as remaining in that round's prediction, unless the round had every page and left none to copy.
- A page is busy if it was in both of the last two reports. The busiest are postponed first, and only as many as would take half of the downtime that an empty pause leaves. They still count as remaining.
- A round is slow if it leaves even an empty pause predicted not to fit, with all of those allowances.
- A round is shrinking if it leaves at most four fifths of what remained before it. After each that's neither shrinking nor slow, the slowdown takes a step through 20, 40, 60, 80, 90, 95 and 99%. It never comes down during a move.
- A pass is a series of rounds whose first copies every page, or in a resumed move's first pass the missing ones. It ends after ten slow rounds in a row that don't shrink, after three rounds in a row that don't shrink at 99% unless the latest was slow, or after 50 rounds. If the move waited for another's pause in that pass, it gets another, up to three in all, and its round numbers and slowdown carry on.
- Otherwise the move is abandoned, with `downtime_too_short` if its last two rounds were both slow, and with `too_busy` if not. If only the fiftieth was slow, that's `too_busy`, and the explanation gives the figures of the round before.
- `downtime_too_short` says to send zeros as `PAGE` only if the attempt counted a `ZERO`, an empty pause's round trips and syncs fit, and the speed is in doubt. It is if it comes from a round that was small or mostly `ZERO`s, or from one with less than a `PAGE` for every page whose delay may be all that's wrong.
- An older copy of a page is ignored without a reply. A copy with the same version replaces the stored one, so that a damaged page can be repaired.
- A `ZERO` is stored like a `PAGE`, but isn't written where the image is known to have zeros already. So an image may have holes, and their space stays promised until the move ends.
- A round's pages may come in any order, and the move ends if any is left out. A repeat, or a page that wasn't asked for, is stored like any other. Its time counts, but it doesn't add to the speed. A round may have as many such extras as the machine has pages, and 100 more. The next ends the move with `protocol`.
- In a round, a source has 60 s for the next page that it owes, however much else it sends, and then for `SENT` and for `CHANGED`. It has 60 s for its report's lines, and 60 s more for each 256 of them. Otherwise, or if it sends nothing for 60 s, the move ends with `silent`. Waits for the disk, or for another's pause, don't count. A page a minute is fast enough, so a large machine's round could take years.
- While a machine is paused, other moves' rounds wait for the pause's predicted length, up to 10 s. A third pass doesn't wait, and a round that may be the last of its pass doesn't wait after its report. A report waits after each 256 of its lines, and setting a move up after each 32,768 pages of a table. Freeing a move doesn't wait, but freeing a resumed one's list does. Searching a large machine's tables doesn't either, since that's done on another thread.
- A wait counts as part of its round's time. If the source sent something ahead, so does all the time since the last report was asked for, or since the move began. If a move waits during or after its report, every page counts as remaining in that round's prediction.
- After a slow round, and while the speed comes from a round that waited or was small, each round is made at least as large as the final list, with unchanged pages from all over the machine if need be.
- After a pass's first round, and after one that's slow or doesn't shrink, the next is made as large as the final list if that one was smaller. It's made larger still if that round's delay, which is a round trip and a sync, may be all that keeps the pause from fitting: twice as large as it would take to outweigh that delay, up to every page. That isn't tried after a round of every page, or if not even one would do. The delay is never taken off the speed that a pause is predicted by.
- Once a source has sent a `ZERO` that a round asked for, such a round adds only pages that aren't zeros, and there's also one while the speed comes from a round that was mostly `ZERO`s. If those pages come to less than a tenth of the final list, or half of a larger round, it copies every page. It gives the speed if that makes an empty pause shorter, even if it was only a tenth as large as the list.
- After nine slow rounds in a row that don't shrink, the next copies every page, but only if an empty pause would fit at the latest speed with its round's round trip and sync left out, since a distant source's small rounds are mostly delay.
- A move is abandoned at once if its image doesn't fit in the disk's free space beside the pages that the moves under way have yet to write for the first time, or its tables wouldn't fit in memory beside the other moves'. Each move sets aside 1 MiB and 192 bytes a page, out of 70% of the server's memory. A disk that doesn't report its free space lets every move in. No space is kept back for the records.
- An attempt doesn't survive a broken connection or a restart. The server starts even on a full disk, and an unfinished move then shows as `MOVING` until its ending can be saved.
- If `MOVE` began an abandoned attempt, its image is deleted. If `RESUME` did, its pages are kept with those that it inherited, unless writing or syncing them failed. They never expire, and hold no memory or promise of disk. `DISCARD` deletes them, and so does a `MOVE` that's accepted.
- An attempt that neither stored nor inherited a page keeps nothing, except that after a crash its pages count as zeros.
- A `MOVE`, `RESUME` or `DISCARD` that follows a `SETTLE` waits until the old connection has kept or deleted its pages. If pages whose write or sync failed can't be deleted, that attempt shows as `MOVING` until they are or it's settled, and such requests go on waiting.
- A resumed source has 60 s for `LISTED`, and then as long for its list as for a report of that many lines. Reading the list and checking the kept pages give way to pauses, and such a wait counts as one in the first pass.
- A kept page is used exactly when its bytes on disk have the listed digest, and then has the listed version. Versions are compared within one attempt. If the kept pages can't be read, the move ends with `disk`, and they stay.
- A move ends with `disk` if its file isn't the same one, with the same size and time of change, as the server last left it or as the check of kept pages first found it. So even a `touch` ends it. A `RESUME` then keeps whatever file has its image's name, for the next attempt to check afresh.
- A resumed move's first round asks for the missing pages, and is made at least as large as the final list. It starts from no slowdown and no measurements. Whether it shrank is judged by the missing pages only if it took at least half of the time that its report covers, and `ZERO`s didn't leave it smaller than the list. Otherwise it's judged by the whole machine, as a `MOVE`'s is.
- A `DISCARD` beside an unknown image gets `already_here`, even if the name has no record.
- Kept pages whose attempt the records have lost are protected like an image, so the server won't start beside them until they're moved away or deleted by hand.
- A resumed move's disk space is promised after the check, for the pages that are all zeros on disk or aren't there. A refusal for disk or memory loses no kept page.
- A `MOVE`, `RESUME` or `DISCARD` gets `ERROR try_later` if the images can't be listed, unless their folder is gone, which fails a move with `disk`. A `DISCARD` that can't delete the pages gets it too. A file in that folder is ignored unless it's named like an image or like kept pages.
- A shutdown abandons the moves that are in their rounds, and gives a pause that has already begun about 3 s to finish.
- A name that has been taken over can never be moved again. The server keeps records for a million names, and only the latest attempt's explanation.
