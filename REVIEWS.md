# Reviews

## 2027-01-07, of f6b453c

Everything here was seen on the built server, over loopback.

### Bugs

**1. A wrong image is taken over, with no warning, if its file is replaced or cut short during the move.** It takes another program or a person to do that. The source is then told never to run its machine again, so the machine is lost.

- *Replaced.* `RESUME web 262144 5000`, 30% data, sends every page and hangs up at `REPORT`. Save a copy of `web.1.kept`. Change 20 pages, resume, and hang up at `REPORT` again. Resume a third time, and 50 ms after the server opens `web.2.kept` to check it, `mv` the saved copy onto that name. The check lasts about a second here, and over a minute at 64 GiB.
  - Right: those 20 pages are asked for, or the move ends with `disk`, by rules 3, 10 and 13 in NOTES.md. It does end with `disk` if an `.img` is replaced or deleted in a round.
  - Got: `TAKEN_OVER 3`, and 20 pages of `web.3.img` aren't the machine's.
- *Cut short.* `MOVE web 8 5000`, with no page of zeros. At `REPORT`, run `truncate -s 4096 data/images/web.1.img`, and then finish as usual.
  - Right: no takeover of an image that lacks seven of its eight pages, by rules 3 and 13.
  - Got: `TAKEN_OVER 1`, from `STATUS` too, and an image of 4,096 bytes.

**2. A machine loses its move, and stays paused past its downtime, when a large move is set up during its pause.** Three sources, none of which sends `ZERO` or changes a page:

1. `MOVE a 8 5000` takes 1 s over its round, and holds back its answer to `REPORT`.
2. `MOVE b 8 300` answers everything after 20 ms, and gets as far as `REPORT`.
3. `a` reports, and gets `PAUSE 220` or so. Then `b` reports.
4. 100 ms after `a`'s `PAUSE`, send `MOVE big 16777216 5000`, and nothing more.

- Right: `b` is taken over. NOTES.md says that setting a move up waits for a pause, and rule 6 that a machine which could be moved alone isn't given up on for having waited. `big` isn't in a third pass or being freed, which are README.md's exceptions. `b` is taken over, with a pause of 42 ms, if it's alone, if there's no `big`, or if there's no `a` and `big` asks just after `b`'s `PAUSE`.
- Got, five times in five: `PAUSE 110` or so, and 450 to 530 ms later `ABANDONED 1 overran`. A 16 GiB `big` does the same to a downtime of 150 ms.
- Two machines are enough, in a narrower window: with no `a`, have `b` report the moment that `big` gets `ACCEPTED`.

### For the owner to decide

README.md or NOTES.md names each of these, but they could hurt a user.

- **`ZERO` can cost a nearly empty machine its move, and not only below README.md's 1 page in 1,000.** An idle `MOVE web 65536 500`, 100 ms away, got `downtime_too_short` with data in 0, 0.05, 0.2 and 0.5% of its pages, and was moved with 1%. With 0.5% and its zeros sent as `PAGE`, it was moved with a pause of 203 ms.
- **Others wait out a pause that's already over.** An empty 64 GiB machine was predicted 23 s, and took 0.3 s. A 1 MiB move that began after its takeover took 9.7 s.
- **Resuming an empty machine is far slower than starting again.** At 64 GiB, `RESUME` took 87 s, of which 78 were the check. `MOVE` took 6 s.
- **A `RESUME` can be refused for space that it already has.** 1 GiB of zeros that had been sent as `PAGE` was all on disk in its kept file. With 512 MiB unpromised, resuming got `disk`.
- **The machines that are taken over may not fit once they run.** Two empty 64 GiB machines were taken over on a disk with 80 GB free.
- **Restoring a backup of the records can delete a machine.** With one that was made during its move, the server deleted the image that it had taken over, and `STATUS` said `ABANDONED 1 restarted`.
- **Freeing a large move can cost another its move.** When a 64 GiB source hung up during the pause of a machine that allowed 50 ms, that one got `overran`, three times in three.
- **A source that trickles keeps its disk space.** One `ZERO` every 50 s kept a 64 GiB move going, and another was refused with `disk`. A `SETTLE` would end it.

### Tried, and found right

- 400 machines, six at a time, with mixed `PAGE` and `ZERO`, old and extra copies, versions counted afresh, hang-ups, `SETTLE`, `DISCARD`, kept files damaged between attempts, and 48 kills and shutdowns. Every image was exact, no ending changed, and no file was left over.
- 64 GiB machines: empty, resumed, with every page reported twice, and with every page differing from the final list. The server used at most 2.1 GiB.
- The edges of names, sizes, downtimes and versions, odd `ZERO` lines, pages that look like messages, a flood of `ZERO`s in a pause, a shutdown in a pause, and a stranger.
- A second server on the same folder, and stray files among the images. A link from `images`, or from a kept file, to somewhere outside `data` is refused, and nothing is lost.

Not tried: a real power failure, a disk that fails or fills, a third pass beside another's pause, and a source that sends its reports early.
