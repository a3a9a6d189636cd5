# Reviews

## 2027-01-07, of f6b453c

Everything here was seen on the built server, over loopback.

### Bugs

**1. A wrong image is taken over, with no warning, if its file is replaced or cut short during the move.** It takes another program or a person to do that. The source is then told never to run its machine again, so the machine is lost.

- *Replaced.* `RESUME web 262144 5000`, 30% data, sends every page and hangs up at `REPORT`. Save a copy of `web.1.kept`. Change 20 pages, resume, and hang up at `REPORT` again. Resume a third time, and 50 ms after the server opens `web.2.kept` to check it, `mv` the saved copy onto that name. The check lasts about a second here, and over a minute at 64 GiB.
  - Right: those 20 pages are asked for, or the move ends with `disk`, by rules 3, 10 and 13 in NOTES.md. It does end with `disk` if an `.img` is replaced or deleted in a round.
  - Got: `TAKEN_OVER 3`, and 20 pages of `web.3.img` aren't the machine's.
- *Cut short.* `MOVE web 8 5000`, with no page of zeros. At `REPORT`, run `truncate -s 4096 data/images/web.1.img`, and then finish as usual.
  - Right: no takeover of an image that lacks seven of its eight pages, by rules 3 and 13.
  - Got: `TAKEN_OVER 1`, from `STATUS` too, and an image of 4,096 bytes.

**2. A machine loses its move, and stays paused past its downtime, when a large move is set up during its pause.** Three sources, none of which sends `ZERO` or changes a page:

1. `MOVE a 8 5000` takes 1 s over its round, and holds back its answer to `REPORT`.
2. `MOVE b 8 300` answers everything after 20 ms, and gets as far as `REPORT`.
3. `a` reports, and gets `PAUSE 220` or so. Then `b` reports.
4. 100 ms after `a`'s `PAUSE`, send `MOVE big 16777216 5000`, and nothing more.

- Right: `b` is taken over. NOTES.md says that setting a move up waits for a pause, and rule 6 that a machine which could be moved alone isn't given up on for having waited. `big` isn't in a third pass or being freed, which are README.md's exceptions. `b` is taken over, with a pause of 42 ms, if it's alone, if there's no `big`, or if there's no `a` and `big` asks just after `b`'s `PAUSE`.
- Got, five times in five: `PAUSE 110` or so, and 450 to 530 ms later `ABANDONED 1 overran`. A 16 GiB `big` does the same to a downtime of 150 ms.
- Two machines are enough, in a narrower window: with no `a`, have `b` report the moment that `big` gets `ACCEPTED`.

### For the owner to decide

README.md or NOTES.md names each of these, but they could hurt a user.

- **`ZERO` can cost a nearly empty machine its move, and not only below README.md's 1 page in 1,000.** An idle `MOVE web 65536 500`, 100 ms away, got `downtime_too_short` with data in 0, 0.05, 0.2 and 0.5% of its pages, and was moved with 1%. With 0.5% and its zeros sent as `PAGE`, it was moved with a pause of 203 ms.
- **Others wait out a pause that's already over.** An empty 64 GiB machine was predicted 23 s, and took 0.3 s. A 1 MiB move that began after its takeover took 9.7 s.
- **Resuming an empty machine is far slower than starting again.** At 64 GiB, `RESUME` took 87 s, of which 78 were the check. `MOVE` took 6 s.
- **A `RESUME` can be refused for space that it already has.** 1 GiB of zeros that had been sent as `PAGE` was all on disk in its kept file. With 512 MiB unpromised, resuming got `disk`.
- **The machines that are taken over may not fit once they run.** Two empty 64 GiB machines were taken over on a disk with 80 GB free.
- **Restoring a backup of the records can delete a machine.** With one that was made during its move, the server deleted the image that it had taken over, and `STATUS` said `ABANDONED 1 restarted`.
- **Freeing a large move can cost another its move.** When a 64 GiB source hung up during the pause of a machine that allowed 50 ms, that one got `overran`, three times in three.
- **A source that trickles keeps its disk space.** One `ZERO` every 50 s kept a 64 GiB move going, and another was refused with `disk`. A `SETTLE` would end it.

### Tried, and found right

- 400 machines, six at a time, with mixed `PAGE` and `ZERO`, old and extra copies, versions counted afresh, hang-ups, `SETTLE`, `DISCARD`, kept files damaged between attempts, and 48 kills and shutdowns. Every image was exact, no ending changed, and no file was left over.
- 64 GiB machines: empty, resumed, with every page reported twice, and with every page differing from the final list. The server used at most 2.1 GiB.
- The edges of names, sizes, downtimes and versions, odd `ZERO` lines, pages that look like messages, a flood of `ZERO`s in a pause, a shutdown in a pause, and a stranger.
- A second server on the same folder, and stray files among the images. A link from `images`, or from a kept file, to somewhere outside `data` is refused, and nothing is lost.

Not tried: a real power failure, a disk that fails or fills, a third pass beside another's pause, and a source that sends its reports early.

## 2027-01-07, a second review, of 1d44487

The code is the same as above, so those two bugs still stand. Everything here was seen on the built server, over loopback.

### Bugs

**3. One slow round costs a distant, nearly idle machine its move, and `RESUME` loses it even with no slow round.** The source of `MOVE web 16384 350` begins every answer 100 ms late, and sends no `ZERO`. Just before each report its machine changes new pages: two in odd rounds, and one in even rounds. Left like that, it gets `PAUSE 256` after one round, and is taken over with a pause of 204 ms.

- *One slow round.* Answer the first `REPORT` after 200 ms instead of 100, or stall for 15 s in the first `SEND`.
  - Right: `TAKEN_OVER 1`, by rule 8 in NOTES.md. README.md also says that a machine which stalls once is still moved.
  - Got, after 50 rounds: `ABANDONED 1 downtime_too_short Even with no pages left to copy, a pause would take 383 ms, and 350 ms are allowed.`
- *Resumed.* Begin with `RESUME`, hang up at the first `REPORT`, and `RESUME` again. Nothing stalls.
  - Right: `TAKEN_OVER 2`. It's the same machine, link and downtime, with less to copy.
  - Got: that same ending, from three `RESUME`s in a row. A `MOVE`, which deletes the kept pages, was then taken over after one round.
- The changes needn't be arranged. With 20 random writes a second, both the late report and the `RESUME` lost the move six times in six, and with downtimes of 300 and 370 ms too. With 450 ms, or with no writes at all, the machine was moved.
- A busier machine is slowed to 99% and called `too_busy` instead. With 100,000 writes a second among 100 pages, and a downtime of 420 ms, that happened four times in four each way. Undisturbed, its `MOVE` isn't slowed, and its pause takes 205 ms.

**4. A machine loses its move, and stays paused past its downtime, when a large move's report arrives during its pause.** Unlike bug 2, nothing is being set up, and there's no third machine.

1. `MOVE big 16777216 5000` sends every page as `ZERO`, and holds back its answer to `REPORT`.
2. `MOVE b 8 300` answers everything after 20 ms, and changes nothing.
3. When `b` gets `PAUSE 55` or so, `big` sends `CHANGED 0`.

- Right: `b` is taken over, as it is with a pause of 42 ms if `big` stays silent. README.md says that while one machine is paused the others wait, and `big` isn't in a third pass or being freed.
- Got, five times in five: `ABANDONED 1 overran`, 365 to 470 ms after the `PAUSE`. With a downtime of 90 ms, `b` is also lost if `big` allows 600,000 ms and so needs no second round. A 16 GiB `big` did no harm at 90 ms.

### For the owner to decide

README.md or NOTES.md names each of these, but they could hurt a user.

- **A pause is only protected for 10 s.** On a shared link of 4 MB/s, a machine that allowed 27 s was taken over in 21 s alone. With one other move, begun during its pause, it got `overran`. The limit is in NOTES.md, and isn't among README.md's exceptions.
- **A third pass can cost another machine its move, even if it can never succeed itself.** On a shared link, an idle machine that allowed 5 ms began its third pass during a pause that takes 1.6 s alone, with 2.2 s allowed. That one got `overran`, and the idle one `downtime_too_short`.
- **One write that finds the disk full deletes all the kept pages.** A `RESUME` with 16,383 of its 16,384 pages kept had none afterwards. Another program that fills the disk for a moment could cost hours of copying.
- **Records that are cut short can delete a machine, as an old backup can.** With the takeover's record cut off the end of `state.1`, the server logged a torn line, deleted the image, and said `ABANDONED 1 restarted`. A flipped bit there is caught, but the error says to restore a backup, with no warning about the images.
- **Waiting can all but stop a nearly idle machine.** Of 30 that moved together, 20 ms away, with 50 writes a second and 150 ms allowed, ten were slowed by 90% or more. All were taken over.
- **A resumed machine may be copied whole again.** Bug 3's machine, with no writes and every page kept, sent 1.1 times its size.
- **A report that's sent early gets a pause that can't fit.** A source 100 ms away, with 150 ms allowed, sent `CHANGED 0` along with `SENT`. It got `PAUSE 5`, and then `overran`. If it waits to be asked, it's never paused.
- **A slow save of the record stretches the pause.** With that sync held up for 3 s, a machine that allowed 100 ms was paused for 3 s, and taken over.

### Tried, and found right

- 192 runs of `MOVE` and `RESUME` with a fault that `strace` put at a call on a file: one I/O error, a disk that stays full, or a kill. After a restart no ending had changed, every image was exact, no file was left over, and an abandoned machine could be moved. A real trace also has the folder, the image and the record synced before `TAKEN_OVER`.
- A disk whose every sync takes 100 ms, and a `DISCARD` of 4 GiB during another's pause.
- A server with 128 MiB, and machines of up to 470,000 pages, new or resumed, with pages postponed and every page differing from the final list.
- A 64 GiB machine with 90% of its pages changing, and 5 million postponed. It took 1.3 GiB, but held up other requests for up to 1.7 s after a report.
- 300 sources at once with only 128 file descriptors. Most tries got `try_later`, and some `disk`. Every image that was taken over was exact.
- A source that stops reading a long `FINISH` list until its downtime is up. Its connection is reset in the middle of a line, with no `ABANDONED`, and `STATUS` says `overran`.

Not tried: a real power failure, a disk that really fills, and a link that loses packets.
