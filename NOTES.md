# Notes

## Open questions about the spec
- **What does taking over mean?** The spec has no hypervisor. Here it means that the machine's memory is safely on disk as an image, and that this is on record. Starting the machine from the image is someone else's job, and only memory is moved.
- **What does the final list hold?** Here it's every page's version and SHA-256 digest, so that a page is checked by its contents. That's 1% of the machine's size, and it's sent during the pause, so it sets the shortest downtime that a large machine can have.
- **What if the prediction is wrong?** Here a move gets one pause. If the source hasn't finished when the allowed downtime is up, the move is abandoned, so that the machine can run again where it was.
- **Who may move a machine?** The spec doesn't say. Here anyone with a token may move, or ask about, any machine.

## Rules that must always hold
1. My machine is paused only when the predicted remaining copy fits the downtime that I allowed.
2. An older version of a page never replaces a newer one.
3. My machine is taken over only after every page matches my final list.
4. My machine is never lost, and never runs in two places. Once I'm told that a move was taken over or abandoned, that stays true, even after a crash or a power failure.
5. A move doesn't go on forever. It ends in a takeover, or I'm told why it was abandoned.
