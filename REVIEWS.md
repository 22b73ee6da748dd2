# Reviews

## 2027-01-07, of d95956e
Six bugs, each seen in the built program against servers on the loopback address. None replaced a
decision, handed over bad audio or cleared a wrong folder. Times count from the start, and the
options are the defaults unless they're given.

### Bugs, worst first
1. **Tomorrow's shows cost us the news when a distributor limits its connections.**
   - Input: the primary and the mirror each serve one call at a time, and answer any other with 503.
     The news has its cutoff at 90 s, is published at 5 s, and takes 2 s to send. Two shows for
     tomorrow, from the same servers, take 120 s each.
   - Right: the news gets its episode, as it does at 9 s without the other two. SPEC.md says that "a
     show airing later mustn't keep an urgent one waiting", and so does rule 4 of NOTES.md.
   - Seen: tomorrow's shows kept both servers and never paused. The news got 503s, and a repeat at
     90 s. It's the same with a limit of two calls and a mirror that has only 404s. It's also the
     same if `--watch` adds the news at 5 s, whether the servers refuse extra calls or queue them.
2. **Corrupt shows keep restarting a healthy one, until it gets a repeat.**
   - Input: four shows have their cutoff at 400 s. For the first three, both servers give a good
     manifest, and then in 1 s send audio of the right size with the wrong bytes, every time. The
     fourth is healthy and takes 70 s to send, and its servers ignore `Range`.
   - Right: the fourth gets its episode. It needs 70 of its 400 seconds, and each of the others'
     tries takes one. Rule 12 says that hopeless shows never cost such a show its episode.
   - Seen: its audio was asked for 42 times, and it got a repeat. With `--max-shows 1`, one corrupt
     show is enough. If its servers honor `Range`, it arrives at 82 s.
3. **A restart with many decided slots runs out of open files, and can leave the slot that's on the
   air empty.**
   - Input: no `--watch`, and a hard limit of 1,024 open files (`ulimit -n 1024`). The schedule has
     1,100 future slots and 48 aired ones, all with good folders in ready/. It also has the news,
     which began 30 s ago, and has no folder and an intact repeat.
   - Right: the news gets its repeat, each other slot's line is printed, and the exit code is 0.
     That's rule 3, and nothing is wrong with the disk.
   - Seen: every run logged `can't be filled: … too many files are open` for about 90 good slots,
     and printed their lines 10 s later. In one run of three the news failed that way too, was never
     tried again, and the exit code was 1. With 2,000 future slots it was also one run of three.
     It didn't happen with 1,000, with a hard limit of 20,000, or with `--watch`.
4. **If ready/ is moved away while the worker runs, slots get nothing.**
   - Input: `--watch --cutoff 15s`, and a slot that airs at 40 s and is published at 3 s. At 2 s,
     run `mv spool/ready archive`, as someone might to clear old audio. `rm -r` does the same.
   - Right: the slot gets its episode, or at least its repeat (rule 3). The worker makes ready/ for
     itself at the start. If it can't go on, it should say that ready/ is what's missing.
   - Seen: it downloaded the episode ten times, and left the slot empty. It kept running, and each
     log line blamed another folder: `"spool/.drafts/SLOT/primary": no such file or folder`.
5. **If nobody reads standard output, a slot that's already on the air gets no repeat.**
   - Input: `--watch`, with standard error going to a file, and standard output to a pipe that's
     open but isn't read. The schedule has 2,500 aired slots with good folders. At 10 s an edit adds
     a slot that began 5 s ago, and one that airs in five minutes.
   - Right: both get a repeat at once, as README.md says of an added slot whose cutoff has passed.
     README.md warns only about standard error.
   - Seen: only the second did. The first still had no folder 30 s later, and nothing was logged
     about it.
6. **A manifest whose checksum is in capitals costs the show.**
   - Input: both servers have the right audio, and give its SHA-256 in upper-case hex.
   - Right: the episode. README.md asks distributors only for `"sha256": "HEX"`.
   - Seen: `must be 64 lower-case hex digits` for both servers, and a repeat at the cutoff.

### For the owner to decide
README.md or NOTES.md already gives each of these. They were tried, and each could hurt.
- **`--keep` spares a due folder while its slot is listed,** though the ticket says that it goes
  (NOTES.md's open question). Worse, a listed slot with no folder is given a new one: with
  `--keep 2d`, slots from 20 and 30 days ago each got a copy of the repeat, which then stayed. So
  folders that are deleted by hand come back at the next start, unless their slots are taken out.
- **A slot that's on the air gets one try.** Its repeat was back in the library 2 s after the start,
  and under `--watch` the slot was still empty 25 s later.
- **Audio that's cut short in ready/ counts as good.** With 10 of its 1,000,000 bytes left, both the
  worker and `--check` printed its usual line and exited with 0.
- **If nobody reads standard error, no repeat is given.** 500 slots with dead servers filled the
  pipe, and the news had nothing 20 s after its cutoff.
- **Shows that could have arrived get repeats.** With 60 s to the cutoff, these were lost: one that
  needs 37 s of the line, even alone; one that needs 29.5 s, beside two later shows; one that needs
  25 s, after three that crawl; and one that needs 10 s, paused for one whose servers take 55 s.
- **Later shows that have arrived can leave a repeat no room.** This was seen only in the project's
  own simulated test, since no real disk was filled.

Two smaller things aren't written down. The worker refuses to start, with exit 2, if the schedule is
inside the spool, or if ready/ is a link out of it. And `--check` says `waiting` and exits with 0
if the spool is a plain file, though the worker can't start on that.

### Tried, with nothing found
- `--keep`: odd durations; names that are nearly a slot's or aren't UTF-8; links, pipes and 3,000
  levels inside a due folder; a file that can't be removed, and then can; 5,000 due folders.
- `--watch`: the schedule, its folder or a link to it replaced; six runs of random edits over 100 s,
  with failing servers; a slot added behind 30 silent ones; 20,000 slots, which took 460 MB.
- The library replaced or late, or with a pipe in it; a kill during a download; a second worker;
  repeated keys and odd times in the schedule; chunked, gzipped and close-delimited responses.

Not tried: https, a change of the date, a power cut and a disk that hangs.

### What's called proved
Three slips were made in a scratch copy, and the claims were still proved with each:
- Every edit calls off the work on every slot.
- There are five more places than `--max-shows`.
- The clock isn't read again when a download ends, so one that finishes after the cutoff can air.

The program has none of them, but README.md read as if the proofs ruled them out.

## 2027-01-07, a second review, of a6e5ebb
The code is the same as above, so those six bugs stand. Here are five more, each seen in the built
program against servers on the loopback address. The first leaves partial audio in ready/.

### Bugs, worst first
1. **If the spool is replaced, a second worker can start, and half a show can be left to air.**
   - Input: a worker runs with `--watch`. At 1.3 s someone runs `rm -r spool` or `mv spool old`, and
     starts the worker again without stopping the first. The mirror is down. The primary has the
     manifest of a 1,000,000-byte show, but gives 404 for its audio until 5 s. It then answers the
     first call after 2 s, in full, and the second after 4 s, breaking off halfway.
   - Right: one of the workers refuses to go on, as the second does if the spool is left alone. In
     any case the audio is whole. SPEC.md says that "a partial or corrupt file must never be handed
     over", and NOTES.md that a second worker exits with 2, and that a slot's folder never changes.
   - Seen: in four runs of four, both workers kept running, and `ready/SLOT/audio` ended up with
     500,000 bytes. Both printed `primary 1`, and so did `--check`, which exited with 0. Nothing
     logged said that the audio in ready/ was damaged.
   - Healthy servers aren't safe either. With the spool replaced during a 6 s download, each
     worker's copies failed their checksums, and the show got a repeat at its cutoff, at 20 s.
2. **With `--watch`, a slot whose folder is removed is left empty, without a word.**
   - Input: `--watch --cutoff 5s`, and a slot that airs at 17 s and gets episode 7 at once. That's
     the wrong episode, so at 2 s the operator removes the slot's folder, and changes the schedule
     to episode 8. Both servers have it, and the repeat is intact.
   - Right: episode 8, or at least the repeat (rule 3). README.md does say to leave the folder
     there. But it also says that the folder is the record of the decision, and that a changed
     episode starts an undecided slot afresh. A worker that won't fill the slot should say so.
   - Seen: it logged `0 added, 0 removed, 1 changed`, and nothing more, not even `it's already
     decided`. At 25 s ready/ was empty, and `--check` said `waiting 8` and exited with 0. It's the
     same without the edit.
3. **Asking for next week's episodes uses up a distributor's quota, and costs us today's.**
   - Input: each server allows 1,000 calls an hour, and then answers 429. The news has its cutoff at
     300 s, is published at 150 s, and takes 2 s to send. The schedule also has the next 168 hourly
     editions, which aren't published yet.
   - Right: the news gets its episode, as it does at 169 s, with 20 calls, if it's the only slot.
     SPEC.md says that "a show airing later mustn't keep an urgent one waiting", as does rule 4.
   - Seen: the worker made 3,408 calls in five minutes. All 32 for the news after it was published
     got 429, and it got a repeat. With a limit of 300 calls a minute and 720 later slots, it did
     arrive, but in one of two runs 40 s later than alone. Unlike the first review's bug 1, no later
     show was downloading.
4. **Corrupt shows that are slow to send keep the places, even from a show that can resume.**
   - Input: four shows have their cutoff at 200 s. For the first three, both servers give a good
     manifest, and then take 40 s to send the wrong bytes, every time. The fourth is healthy, takes
     20 s, and its servers honor `Range`.
   - Right: the fourth gets its episode, as it does at 20 s with only two corrupt shows. It needs a
     tenth of its time, and the others had all failed by 41 s. README.md says that a show lends its
     place if its tries have failed, and rule 12 that hopeless shows never cost such a show.
   - Seen: by 192 s it had 5,000 of its 1,000,000 bytes, and it got a repeat. So the first review's
     bug 2 isn't confined to servers that ignore `Range`.
5. **One repeat that's slow to open stops all work, and costs another show its episode.**
   - Input: the news has dead servers, its cutoff at 3 s, and two intact repeats. From 1 s to 41 s,
     opening the first of them blocks, as on a network share that has hung. (Another process held a
     write lease on that file, by `F_SETLEASE`.) A jazz show has its cutoff at 35 s, is published at
     4 s, takes 10 s to send, and has a repeat of its own.
   - Right: the jazz show gets its episode, as it does at 17 s without the lease. It needs nothing
     from the library, and its servers and the spool are well.
   - Seen: nothing was logged or decided until 41 s, and then both got repeats. A SIGTERM at 6 s
     took effect only at 16 s, when its grace period ran out.

### For the owner to decide
README.md or NOTES.md already gives each of these. They were tried, and each could hurt.
- **A redirect costs the show.** A server that answered 302, with the episode one hop away, was
  retried until the cutoff. Distributors that send their audio from a CDN often do that.
- **A repeat that's a link out of the library can't air.** With only that repeat, the slot was left
  empty. There's a warning at the start, but its reason is "access is denied".
- **A repeat that's lost while the worker runs isn't noticed until the cutoff.** One was deleted 2 s
  after the start, under `--watch`. The first word of it came at the cutoff, and the slot was empty.
- **A restart, or an edit to just the mirror's address, throws away the primary's download.** A
  show that needs 20 of its 35 seconds was over four fifths done each time, and got a repeat.

### Tried, with nothing found
- https: a handshake that hangs, a body that ends by closing, a host's name, an authority that's
  missing or is added during the run, a restart after `kill -9`, and the TLS helper killed.
- Manifests with extra fields, a byte-order mark, other content types, or sizes up to 2^63 - 1;
  103 responses; error pages that differ each time; addresses with a path and a query, and an edit
  to one.
- Very large options, and `--cutoff 0s`; `nohup`; 39 s of SIGSTOP across a cutoff; a limit on the
  size of files; the worker's standard output or error closed, or going to a full device.
- The spool inside the library, the library inside the spool, one folder as both, and a spool that's
  a link; repeats that are links within the library, or are folders, or have odd names.
- Three minutes of `--watch` with up to 8,760 unpublished slots, over http and https, and with a bad
  schedule left in place. Memory and open files stayed level, and an urgent repeat was on time.

Not tried: a change of the date, a power cut, a name server that hangs, and a spool whose disk is
full or hangs.
