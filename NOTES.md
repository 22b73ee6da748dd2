# Notes

## Open questions
There are none.

## Rules that must always hold
README.md explains the words that these use.

1. **A decision stands.** Once a slot has its show or its repeat, nothing replaces it: not a late
   download, a restart or a second worker. Its folder is the record, so a slot whose folder has gone
   has neither. With `--watch`, a listed slot whose folder goes before its airtime is filled again,
   or the log says why not.
2. **Playout never gets a partial or corrupt file,** whether it's a download or a repeat. That holds
   even if the spool is moved, removed or replaced, and its worker then changes no other worker's
   files.
3. **A show that's still missing at its cutoff gets a repeat,** and no show gets one sooner. A later
   show's unfinished download never leaves the slot empty, and clearing never makes the repeat late.
4. **A show that airs later never keeps a more urgent one waiting,** and within README.md's limits,
   a show that could easily have arrived in time on its own never gets a repeat because:
   - (a) later shows were using the line,
   - (b) later shows had its server's calls, or
   - (c) shows that are silent, hopeless, corrupt or unpublished had the places.
5. **No show is held up for nothing:**
   - (a) A show that can't be saved doesn't keep the later ones paused until its cutoff.
   - (b) Asking for a manifest never interrupts another show's download.
6. **One bad server doesn't cost us the show.** The mirror starts when the primary stalls or fails,
   and both are retried until the cutoff.
7. **Stopping the worker loses no decision,** and leaves no half-finished file behind.
8. **Exit 0 means that every slot had audio in ready/** when it was reported.
9. **Once a change to the schedule is logged, slots are decided only by that schedule:** never with
   an episode or a repeat that it took away, nor if it removed them. A bad schedule is never taken
   up, even in part, and slots that have left don't pile up in memory.
10. **An edit never restarts the download or delays the repeat of a slot that it leaves alone,**
    except for a more urgent slot's sake.
11. **`--check` calls no server,** and creates and changes nothing.
12. **No folder is cleared before it's due,** and clearing removes nothing outside the folders that
    are.

Where rules 4 and 5 clash:
- When a server refuses a show with 429 or 503, not keeping that show waiting outranks 4(c) and
  5(b), but not 5(a).
- 4(a) outranks 5(a), so a show that can't be saved may pause the later ones again and again.
- 4(c) outranks 4(a) for a show's tries at a server that has sent it two bad copies.

## Other rules
**The schedule**
- A slot is its show and its airtime, to the second. Changing its episode or the cutoff doesn't
  reopen a decision. An airtime that moves within its second is the same slot, and a download that's
  under way then keeps its old cutoff.
- Names of shows and episodes are lower-case letters, digits and hyphens. A show's has at most 236,
  even if it has no slot. An airtime is in the years 0 to 9999, in UTC. Each show needs at least one
  repeat, whose checksum is in lower case, and whose file is directly in the library, so it can't be
  `.` or `..`. An unknown field is a mistake too.
- Slots with the same airtime are as urgent as their order in the newest schedule.

**Repeats**
- The cutoff is firm. A download counts only if it has been verified and synced before it. If no
  repeat is intact, the worker logs that and tries the repeats until airtime, and then leaves the
  slot empty.
- An empty repeat isn't intact, even if its checksum is listed. It's logged, and the next is tried.
- A slot that can't be filled is tried again after 10 seconds, or a quarter of the time to its
  cutoff or its airtime if that's less, but at least a second. If it changes, it's tried at once.
- Slots that haven't begun copy their repeats one at a time, the most urgent first. One that's
  waiting to try again holds nobody up.
- A slot with no decision gets a repeat even if its airtime has passed, since it may still be on the
  air. Such slots get one try each, the latest first.
- A show whose download is thrown away for a repeat logs that, and starts again from the primary
  once the repeat is in or has failed. Later shows wait with it. Downloads are thrown away at each
  try, even for a repeat that then doesn't fit or isn't intact, and before the next repeat is tried.
- The check at the start takes the most urgent slot first, reads a slot's repeats only as far as the
  first that's intact, and is dropped once every slot is decided. It also says if a file can't be
  read, or if none is in the library. An empty file doesn't count.
- With `--watch`, that check is also made of slots that are added, have new repeats or have lost
  their folders, and it reads the library afresh for each version of the schedule. `--check` makes
  it even of a slot that's past its cutoff.

**Tries**
- Every failure is retried, even a 404. The wait doubles from a second to a minute, starts over when
  a try gets further than any before it, and is cut to a quarter of the time left. Retry-After isn't
  read. A failure is logged unless its reason is the same as that server's last one for the slot.
- A transfer fails after three times `--stall` of silence. A broken one resumes, unless its manifest
  has changed.
- Once the mirror has been called for a slot, both servers are tried until it's decided.
- A certificate that can't be trusted is a failure like any other, and that server is sent no
  request. Stet's runtime also logs why, in lines of its own that may repeat.

**Places**
- A show whose tries have failed takes its place back when it gets a manifest, or if its last two
  calls for audio brought none, only when audio arrives. The latest show then pauses, and resumes
  afterward.
- A silent show lends its place until its audio arrives. A hopeless one lends it until a window's
  pace would make the cutoff, or it gets another pause. Neither is logged.
- A slot that's added or changed, or has lost its folder, asks for its manifest without a place, as
  a retry does.
- A server's second bad copy is logged. The count begins again when its manifest changes, or an edit
  starts the download afresh. A primary and a mirror are counted apart even if they're one server.
  Nobody gives way when a server that has sent two refuses that show, and its pace doesn't count
  toward the show's.

**Pauses**
- A pace counts only the time that its server's transfers have run. That leaves out waiting for a
  turn, waiting to retry, and a try that failed with no audio.
- A show that's behind stays so even if its pace recovers, since the pause may be why. Later shows
  go on as soon as its transfers end, without waiting for its audio to be verified, or after a whole
  window in which it was silent or hopeless.
- They don't pause again once a second pause has made no difference to its speed, for as long as
  that speed stays the same and no earlier show finishes. If it does make a difference, the show may
  also count on the share of an earlier one that will finish, so that pause can last while the
  earlier one downloads.
- If a show was behind when it had to retry, later shows pause again as soon as its audio arrives,
  and go on if its next window finds it fast enough.
- The start and the end of a pause are logged even if there's no later show, but not the end that
  comes with a decision.

**Giving way**
- A server is its host's name, in any case, and its port. Two names for one machine are two servers.
  A later show is downloading once it has asked for audio.
- Later shows give way even if it was only a manifest that was refused, and lend their places while
  they wait. The refused show logs that they will.
- If a show's primary and mirror are one server, later shows wait for the next try of each that was
  refused, and stop giving way only if all of those are refused too.
- Later shows give way again to a show whose download an edit has started afresh.

**The spool**
- A slot's folder in ready/ is never changed until it's cleared. Audio that isn't a file makes it
  damaged too. `--check` gives the schedule's episode in a `waiting` or `damaged` line.
- A second worker on the same spool exits with 2. If standard output is closed, the work goes on.
- The spool is gone once its path no longer leads to the folder that was locked. The worker looks
  once a second, before each move into ready/ and before it exits. It decides nothing more in a
  spool that was moved, but removes its own drafts there.
- If ready/ can't be made again, that's logged once, and it's tried every second. A file or a broken
  link that's in its place is left there.

**`--watch`**
- The schedule has to be a regular file. A version that lasts less than a second may be missed, and
  one that's saved during a read may be logged twice. A file that can't be read is logged again only
  if the reason changes.
- Other bytes are a new version even if no slot differs, and so is the last good schedule when it's
  put back after a bad one. Each logs "0 added, 0 removed, 0 changed". A slash at the end of an
  address doesn't make it a different one.
- If an edited slot is already being moved into ready/, the change is logged once that has ended. A
  slot counts as "already decided" if it has a folder in ready/, even a damaged one.
- A slot's line is printed once, and again if it leaves the schedule and comes back, or is decided
  again.
- It looks for lost folders once a second, and then gives the schedule up to 3 seconds to be read
  again, so an edit that was saved before the removal counts. If ready/ can't be listed, that's
  logged once until it can be.
- A slot whose folder goes after its airtime is left alone. If the folder was there at the last look
  before that, it logs `its folder is gone, but its airtime has come`.
- A slot whose damaged folder is removed before its airtime logs `its folder is gone` too. Without
  `--watch`, that's at its next try.

**`--keep`**
- It clears one folder at a time, the oldest first, with all that's in it, even if it's damaged or
  its show is no longer listed. With `--watch`, it looks again 10 seconds after each round.
- A due folder whose slot is listed logs `it's kept while it's in the schedule`, once.
- A folder that can't be removed logs `can't be cleared` with the reason, once, and `--watch` keeps
  trying it. A ready/ that can't be listed is logged once in a run. Neither changes the exit code.
- A stop waits up to 5 seconds for the folder that's being cleared. A folder that can't be removed,
  or that a crash interrupts, may have lost some of its files.
- What's cleared is synced at the end of each round, and a failure of that is only logged. A folder
  that a power cut brings back before then is cleared again.
- A cleared slot is forgotten. If it's listed again, it gets a repeat like any aired slot with no
  decision. One that's listed again while its folder is going gets that once the folder has gone.
