# Reviews

## 2027-01-07, of d95956e
Six bugs, each seen in the built program against servers on the loopback address. None replaced a
decision, handed over bad audio or cleared a wrong folder. Times count from the start, and the
options are the defaults unless they're given.

### Bugs, worst first
1. **Tomorrow's shows cost us the news when a distributor limits its connections.**
   - Input: the primary and the mirror each serve one call at a time, and answer any other with 503.
     The news has its cutoff at 90 s, is published at 5 s, and takes 2 s to send. Two shows for
     tomorrow, from the same servers, take 120 s each.
   - Right: the news gets its episode, as it does at 9 s without the other two. SPEC.md says that "a
     show airing later mustn't keep an urgent one waiting", and so does rule 4 of NOTES.md.
   - Seen: tomorrow's shows kept both servers and never paused. The news got 503s, and a repeat at
     90 s. It's the same with a limit of two calls and a mirror that has only 404s. It's also the
     same if `--watch` adds the news at 5 s, whether the servers refuse extra calls or queue them.
2. **Corrupt shows keep restarting a healthy one, until it gets a repeat.**
   - Input: four shows have their cutoff at 400 s. For the first three, both servers give a good
     manifest, and then in 1 s send audio of the right size with the wrong bytes, every time. The
     fourth is healthy and takes 70 s to send, and its servers ignore `Range`.
   - Right: the fourth gets its episode. It needs 70 of its 400 seconds, and each of the others'
     tries takes one. Rule 12 says that hopeless shows never cost such a show its episode.
   - Seen: its audio was asked for 42 times, and it got a repeat. With `--max-shows 1`, one corrupt
     show is enough. If its servers honor `Range`, it arrives at 82 s.
3. **A restart with many decided slots runs out of open files, and can leave the slot that's on the
   air empty.**
   - Input: no `--watch`, and a hard limit of 1,024 open files (`ulimit -n 1024`). The schedule has
     1,100 future slots and 48 aired ones, all with good folders in ready/. It also has the news,
     which began 30 s ago, and has no folder and an intact repeat.
   - Right: the news gets its repeat, each other slot's line is printed, and the exit code is 0.
     That's rule 3, and nothing is wrong with the disk.
   - Seen: every run logged `can't be filled: … too many files are open` for about 90 good slots,
     and printed their lines 10 s later. In one run of three the news failed that way too, was never
     tried again, and the exit code was 1. With 2,000 future slots it was also one run of three.
     It didn't happen with 1,000, with a hard limit of 20,000, or with `--watch`.
4. **If ready/ is moved away while the worker runs, slots get nothing.**
   - Input: `--watch --cutoff 15s`, and a slot that airs at 40 s and is published at 3 s. At 2 s,
     run `mv spool/ready archive`, as someone might to clear old audio. `rm -r` does the same.
   - Right: the slot gets its episode, or at least its repeat (rule 3). The worker makes ready/ for
     itself at the start. If it can't go on, it should say that ready/ is what's missing.
   - Seen: it downloaded the episode ten times, and left the slot empty. It kept running, and each
     log line blamed another folder: `"spool/.drafts/SLOT/primary": no such file or folder`.
5. **If nobody reads standard output, a slot that's already on the air gets no repeat.**
   - Input: `--watch`, with standard error going to a file, and standard output to a pipe that's
     open but isn't read. The schedule has 2,500 aired slots with good folders. At 10 s an edit adds
     a slot that began 5 s ago, and one that airs in five minutes.
   - Right: both get a repeat at once, as README.md says of an added slot whose cutoff has passed.
     README.md warns only about standard error.
   - Seen: only the second did. The first still had no folder 30 s later, and nothing was logged
     about it.
6. **A manifest whose checksum is in capitals costs the show.**
   - Input: both servers have the right audio, and give its SHA-256 in upper-case hex.
   - Right: the episode. README.md asks distributors only for `"sha256": "HEX"`.
   - Seen: `must be 64 lower-case hex digits` for both servers, and a repeat at the cutoff.

### For the owner to decide
README.md or NOTES.md already gives each of these. They were tried, and each could hurt.
- **`--keep` spares a due folder while its slot is listed,** though the ticket says that it goes
  (NOTES.md's open question). Worse, a listed slot with no folder is given a new one: with
  `--keep 2d`, slots from 20 and 30 days ago each got a copy of the repeat, which then stayed. So
  folders that are deleted by hand come back at the next start, unless their slots are taken out.
- **A slot that's on the air gets one try.** Its repeat was back in the library 2 s after the start,
  and under `--watch` the slot was still empty 25 s later.
- **Audio that's cut short in ready/ counts as good.** With 10 of its 1,000,000 bytes left, both the
  worker and `--check` printed its usual line and exited with 0.
- **If nobody reads standard error, no repeat is given.** 500 slots with dead servers filled the
  pipe, and the news had nothing 20 s after its cutoff.
- **Shows that could have arrived get repeats.** With 60 s to the cutoff, these were lost: one that
  needs 37 s of the line, even alone; one that needs 29.5 s, beside two later shows; one that needs
  25 s, after three that crawl; and one that needs 10 s, paused for one whose servers take 55 s.
- **Later shows that have arrived can leave a repeat no room.** This was seen only in the project's
  own simulated test, since no real disk was filled.

Two smaller things aren't written down. The worker refuses to start, with exit 2, if the schedule is
inside the spool, or if ready/ is a link out of it. And `--check` says `waiting` and exits with 0
if the spool is a plain file, though the worker can't start on that.

### Tried, with nothing found
- `--keep`: odd durations; names that are nearly a slot's or aren't UTF-8; links, pipes and 3,000
  levels inside a due folder; a file that can't be removed, and then can; 5,000 due folders.
- `--watch`: the schedule, its folder or a link to it replaced; six runs of random edits over 100 s,
  with failing servers; a slot added behind 30 silent ones; 20,000 slots, which took 460 MB.
- The library replaced or late, or with a pipe in it; a kill during a download; a second worker;
  repeated keys and odd times in the schedule; chunked, gzipped and close-delimited responses.

Not tried: https, a change of the date, a power cut and a disk that hangs.

### What's called proved
Three slips were made in a scratch copy, and the claims were still proved with each:
- Every edit calls off the work on every slot.
- There are five more places than `--max-shows`.
- The clock isn't read again when a download ends, so one that finishes after the cutoff can air.

The program has none of them, but README.md read as if the proofs ruled them out.
