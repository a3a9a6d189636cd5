# Notes

## Open questions about the spec
- **What does taking over mean?** The spec has no hypervisor. Here it means that the machine's memory is safely on disk as an image, and that this is on record. Starting the machine from the image is someone else's job, and only memory is moved.
- **What does the final list hold?** Here it's every page's version and SHA-256 digest, so that a page is checked by its contents. That's 1% of the machine's size, and it's sent during the pause, so it sets the shortest downtime that a large machine can have.
- **What if the prediction is wrong?** Here a move gets one pause. If the source hasn't finished when the allowed downtime is up, the move is abandoned, so that the machine can run again where it was.
- **Who may move a machine?** The spec doesn't say. Here anyone with a token may move, or ask about, any machine.

## Rules that must always hold
1. My machine is paused only when the predicted remaining copy fits the downtime that I allowed.
2. An older version of a page never replaces a newer one.
3. My machine is taken over only after every page matches my final list.
4. My machine is never lost, and never runs in two places. Once I'm told that a move was taken over or abandoned, that stays true, even after a crash or a power failure.
5. A move doesn't go on forever. It ends in a takeover, or I'm told why it was abandoned.

## Other rules
- The prediction uses the speed of the latest round that was at least as large as the final list, and adds a quarter for safety. While only the first round has given a speed, the remaining pages count double.
- A page is busy if it was in both of the last two reports. The busiest are postponed first, and only as many as would take half of the downtime that an empty pause leaves. They still count as remaining.
- A round is shrinking if it leaves at most four fifths of what remained before it. After each that isn't, the slowdown takes a step through 20, 40, 60, 80, 90, 95 and 99%. It never comes down during a move.
- A move is abandoned after three rounds in a row that don't shrink at 99%, or after 50 rounds. The reason is `downtime_too_short` if even an empty pause wouldn't fit, and otherwise `too_busy`.
- An older copy of a page is ignored without a reply. A copy with the same version replaces the stored one, so that a damaged page can be repaired.
- A round that has fewer pages than were asked for, or a source that's silent for 60 s, ends the move.
- While a machine is paused, other moves' rounds wait for the pause's predicted length, up to 10 s.
- A move is abandoned at once if its image is larger than the disk's free space, or its tables wouldn't fit in memory. No space is set aside, so the disk can still fill later.
- An abandoned move's image is deleted, and the next attempt starts from nothing. A move doesn't survive a broken connection or a restart.
- A shutdown abandons the moves that are in their rounds, and gives a pause about 3 s to finish.
- A name that has been taken over can never be moved again. The server keeps records for a million names, and only the latest attempt's explanation.
