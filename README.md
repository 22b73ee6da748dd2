# Syndicated Show Fetcher

A worker that downloads a radio station's syndicated shows over HTTP, earliest airtime first. It
starts the mirror beside a primary that stalls or fails, and keeps whichever copy is intact first.
A show that's still missing at its cutoff gets a repeat from the station's library, for good.

## Running it
Build it with `stet release -o out/show-fetcher`, and ship all of out/. Write a schedule.json:

```json
{
  "shows": {
    "jazz-hour": {
      "primary": "http://127.0.0.1:8001",
      "mirror": "http://127.0.0.1:8002",
      "repeats": [
        {"file": "jazz-198.mp3", "sha256": "REPEAT_SUM"}
      ]
    }
  },
  "slots": [
    {"show": "jazz-hour", "episode": "204", "airtime": "2030-03-01T20:00:00-05:00"}
  ]
}
```

`repeats` are files in the library, best first, each with the checksum that `sha256sum` prints.

    $ out/show-fetcher schedule.json --library library --spool spool
    2030-03-02T010000Z_jazz-hour primary 204

It prints a line for each slot, with its source (`primary`, `mirror` or `repeat`) and the episode or
the repeat's file. Trouble is logged on standard error. Send that to a file or to a reader that
keeps up. No log line is dropped, so all work stops, repeats included, while the worker can't write
there.

| Option | Default | |
|-|-|-|
| `--cutoff` | `10m` | How long before airtime a missing show gets a repeat |
| `--max-shows` | `3` | The places: how many shows download at once, not counting those that have lent theirs. A show's primary and mirror count as one |
| `--stall` | `10s` | The window: how long a transfer is watched before its pace is judged |
| `--keep` | | How long after airtime a slot's folder is cleared away. Without it, none is |

The primary has **stalled** if it sent no audio in a window, or if at that pace the rest would take
more than half of the time left to the cutoff. Near the cutoff, the window shrinks to a quarter of
the time left, but never below half a second.

At the start, the worker checks the repeats of each undecided slot whose cutoff is still ahead, and
logs `SLOT: none of its repeats is intact` where that's so. It reads each file once at most, and
nothing waits for it. A repeat is verified again at the cutoff, so one that's restored by then airs.

Playout airs `spool/ready/SLOT/audio`, where SLOT is the airtime in UTC and the show, as printed
above. `decision.json` beside it says what that is. **That folder is the record of the decision,**
so leave it there until the slot has aired and left the schedule. If its audio is missing or empty,
or its decision.json can't be read, the slot can't be filled, and the folder stays as it is.

The worker exits with 0 once every slot has audio, 1 if some slot couldn't be given any, and 2 if it
can't start. SIGTERM, SIGINT or SIGHUP cancels the transfers and removes their partial files, and
the worker then ends by that signal. Run it again to carry on, or to take up a changed schedule.

If its spool is moved, removed or replaced, the worker logs `the spool is gone` and exits with 2
within 5 seconds. It changes nothing in a new spool that has taken the old one's place. If only
ready/ has gone, the worker logs `ready/ is missing`, makes it again and carries on.

## Following the schedule
With `--watch`, the worker runs until a signal stops it. It reads the schedule every second, whether
the file is rewritten or replaced, and logs each new version that it accepts:

    the schedule changed: 1 added, 0 removed, 2 changed

- **An added slot** takes its turn by urgency, and gets a repeat at once if its cutoff has passed.
  Ties follow the newest schedule's order.
- **A removed slot's** calls end, and its unfinished files go. Any folder in ready/ stays until
  `--keep` clears it, and stands if the slot comes back before then. A changed airtime is one slot
  removed and another added.
- **A changed episode or address** starts an undecided slot's download afresh. A decided slot keeps
  what it has, and if its episode was changed, logs `it's already decided`.
- **Changed repeats** apply to undecided slots, whose downloads go on. A slot that was left empty at
  its airtime gets one more try.
- **Other slots** carry on, unless they have to give way to a more urgent one.

If a listed slot's folder goes before its airtime, alone or with ready/, the slot is undecided
again. Within 5 seconds the worker logs `SLOT: its folder is gone`, and then decides it by the
current schedule, as a restart would. It leaves a slot alone if its airtime has passed, or its
folder is there but damaged. Without `--watch`, a slot whose line has been printed isn't looked at
again.

**To correct an episode, change the schedule, and then remove the slot's folder.** After the cutoff,
that gives the slot a repeat.

A slot's line is printed once, and again if it leaves the schedule and comes back, or is decided
again. The start's warnings about repeats are also given for added slots, for those whose repeats
changed, and for those that have lost their folders.

If the file has a mistake, is half written or can't be read, the worker logs why once, with
`keeping the last schedule`, and carries on. At the start, that's still exit 2.

Once a change is logged, slots are decided only by that schedule. So if an edited slot is already
being moved into ready/, that line waits for the disk to finish.

Slots that have left the schedule are forgotten, but Stet's runtime remembers every different
*address* that it has read, at about half a kilobyte each, and each makes the next new one slower to
read. If your addresses change in their thousands, restart the worker now and then.

## Clearing away old audio
With `--keep DURATION`, such as `--keep 2d`, the worker clears away each slot's folder in ready/
whose airtime is more than that long ago, and logs `SLOT: cleared`. **Choose a DURATION that's
longer than your longest show,** since it counts from the start of the show. One under `1h` is
refused.

- It goes by the airtime in the folder's name. The folder goes with all that's in it, even if it's
  damaged or its show is no longer one of yours. Plain files, links, and folders whose names no slot
  could have are left alone.
- **A folder stays while its slot is in the schedule,** since it's the record of the decision. If
  it's due, the worker logs `SLOT: it's kept while it's in the schedule`, once. So take aired slots
  out.
- Without `--watch`, the folders that are due at the start are gone before the worker exits, unless
  a signal stops it. With `--watch`, each goes within a minute of the start, of coming due or of
  leaving the schedule, if the disk can remove them that fast. No repeat waits for the removals.
- If a folder can't be removed, the worker logs `SLOT: can't be cleared` with the reason, once, and
  goes on with the others. `--watch` keeps trying it. The exit code doesn't change.

## Checking a schedule
`--check` takes the same arguments, but not `--watch`. It calls no server and changes nothing, even
with `--keep`, so it works beside a running worker, or with no spool yet. It prints a line for each
slot, earliest first:

    $ out/show-fetcher edited.json --library library --spool spool --check
    2030-03-02T010000Z_jazz-hour primary 204
    2030-03-09T010000Z_jazz-hour damaged 205
    2030-03-16T010000Z_jazz-hour waiting 206

A slot is `waiting` if it has no folder in ready/, even after its cutoff. It's `damaged` if the
worker couldn't fill it because of its folder, and the reason is logged. Each waiting slot's repeats
are checked as they are at the start. The exit code is 1 if a slot is damaged or is waiting with no
intact repeat, 2 if the schedule has a mistake, and otherwise 0.

## Shows that aren't arriving
A show lends its place to the next one if its tries have failed, if it's silent for a whole window,
or if it would miss its cutoff even with later shows paused. It goes on trying until its cutoff, and
takes the place back if it recovers. Asking for a manifest interrupts no other show's download,
unless a server refuses it (see below).

Once a server has twice sent a show a whole copy that fails its checksum, that show's tries there
take no place, and interrupt or pause nobody, even while audio arrives. That lasts until the
server's manifest changes, or an edit starts the download afresh. The tries go on until the cutoff,
within the bound, and an intact copy still counts. The other server is judged by itself.

    2030-03-02T010000Z_jazz-hour: the primary keeps sending bad copies, so its tries take no place

**The bound.** For each place, three more shows may be asking for a manifest, and three more may be
trying for audio. So at most **7 × `--max-shows` shows have calls open,** which is 21 by default,
with two calls each. The most urgent get those turns, and the rest wait. A show whose tries have all
gone well needs only a place. One that has lent its own, or that an edit has added or changed, can
be kept waiting if 3 × `--max-shows` or more earlier shows are silent, hopeless, corrupt or
unpublished.

It takes time to find such shows out. Allow a window for each silent one, two for each that crawls,
and for an unpublished one, the time that its servers take to say so. **Allow time for the bad
copies** of each corrupt show, two from each server. That's about three times the length of one,
since the mirror starts when the first has failed. On a thin line, a hopeless or corrupt show also
goes on taking its share, and at a server that limits its calls, it keeps the ones that it has.

**Crawling shows are judged one at a time.** Each pauses the later shows for a window of its own.
After three, a fourth with a minute to its cutoff starts at about 37 seconds.

## Servers that limit their calls
When a server (a host and port) answers a show with 429 or 503 while later shows are downloading
from it, they end those calls, keep what they have, and wait until that show's next try there has
ended. That holds even if it was only a manifest that was refused. Meanwhile no later show calls
that server, and those that wait lend their places.

    2030-03-02T010000Z_jazz-hour: later shows will wait for its next try at the primary

If that try is refused too, they don't give way to that show's refusals there again. They also go on
once that try's audio is arriving, but would miss the cutoff even with them paused.

**The limits.**
- A server that queues extra calls just looks silent, so nobody gives way.
- A show that gives way starts again if it can't resume. While an earlier show is unpublished, that
  can happen at every other one of its tries.
- The next try comes after the usual wait, of up to a minute. Allow for two such waits after a show
  is published. A later show waits all that time, and doesn't call its mirror for that.
- A refusal doesn't say why. If the next try is refused because an earlier show or another station
  has the connection, later shows can keep that server afterward. So at a server that takes one
  call, the second of two shows that are published together can lose its episode to tomorrow's.

## On a full disk
When a repeat finds the disk full, later shows' unfinished downloads are thrown away, the latest
first, until it fits. Those shows start again afterward. **Nothing in ready/ is removed to make
room,** so later shows that have already arrived, or old slots' folders that `--keep` hasn't
cleared, can still leave a repeat no room.

**Only a repeat gets room from later shows.** When downloads fill the disk, the one whose write
fails starts again, even if it's the most urgent. It may then get a repeat in place of its episode.

## On a thin line
A show is **behind** when its audio is arriving, from either server, but neither is fast enough by
the stall rule's measure. Less urgent shows then pause, and keep what they have, unless their server
can't resume. The pause is logged on standard error:

    2030-03-02T010000Z_jazz-hour: it's behind, so any later shows will pause

They go on once the show is decided, or lends its place after failing. They also go on after a
whole window in which it was silent, or would have missed its cutoff even with them paused. They
pause again if their share of the line might then save it, but not once a second pause has made no
difference to its speed, for as long as that speed stays the same and no earlier show finishes.
If it does make a difference, the show may also count on the share of an earlier one that will
finish, so that pause can last while the earlier one downloads.

**The limit.** It takes a window to notice that a show is behind, and its own mirror then takes half
of the line. So on a steady line, the most urgent show is safe if the line could carry it *twice* in
the time that's left after one window. With a minute to its cutoff, that's a show that needs under
25 seconds of the line. A closer one can still be lost: beside two later shows, one that needs 29
seconds gets a repeat, though alone it would arrive. If the line or a server has a slow spell, allow
three windows from its end, and not one. The second and third most urgent shows are safe if, after
four windows, the line could carry them and those before them twice, unless they're paused for one
whose servers are slow. All this supposes that the show has a place, and that transfers get equal
shares.

There are three more limits:
- A show that a pause speeds up, but not enough, may go on pausing the others every other window,
  since only a pause can show that its servers have recovered.
- Once called, the mirror goes on, even if it only halves the line. So a show that needs 37 of its
  60 seconds is lost even when it's alone.
- A pause lasts even if it doesn't help. On a wide line, a show that its servers take 55 of 60
  seconds to send keeps the next one paused until then, and can cost it its episode.

## The distributor's servers
The primary and the mirror have the same two routes, so a static file server can be either.

| `GET /shows/SHOW/episodes/EPISODE` + | Response |
|-|-|
| `/manifest` | `{"size": BYTES, "sha256": "HEX"}`, or 404 until the episode is published |
| `/audio` | The audio. With `Range: bytes=N-`, either 206 and the rest, or 200 and all of it |

Over https, a server's certificate has to name its host and lead to one of the system's roots. To
trust a private authority, set `SSL_CERT_FILE` to a PEM file of roots.

## Other limits
- **Without `--watch`, printed slots aren't filled again if ready/ goes,** and the exit code can
  still be 0.
- **Open files.** Without `--watch`, the worker reads all of its decided slots at once. With over
  1,000 of them and a hard limit of 1,024 open files, some reads fail and are tried again, and a
  slot that's on the air can be left empty. Raise the limit, or take aired slots out of the
  schedule.
- **Standard output has to be read too.** If it's a pipe that's open but full, a slot that's already
  on the air can be left without its repeat, and one that loses its folder isn't filled again.
- **A manifest's checksum has to be in lower case.** One in capitals is a failure, and costs the
  show.
- **Quotas.** Every unpublished slot asks each of its servers about once a minute, however far off
  it is. A week of hourly slots can use up a quota of 1,000 calls an hour, and today's show then
  gets a repeat. Giving way doesn't help with that, so list such slots nearer their time.
- **A repeat that's slow to open stops all work,** as on a network share that has hung. Other shows
  can lose their episodes meanwhile, and a stop takes 10 seconds. Keep the library on a local disk.

## What's proved
Most of these rules say what the worker never does. That it gets its work done, and on time, is only
tested.

**The schedule**
- Once its JSON has been read, a schedule is accepted exactly if each slot's show is listed with two
  usable addresses, and no show has two slots in one second.
- The worker starts with just the schedule's slots, each with its own show's servers and repeats,
  and a cutoff that's its airtime less `--cutoff`. They're sorted by airtime, and ties keep the
  schedule's order.
- Two slots have the same name only if they're the same show in the same second, even in different
  schedules. That different names give different folders is only tested.

**What playout gets**
- Audio goes into ready/ only after the whole file has been read back from the disk, found to have
  the right SHA-256, and synced. An empty file never passes. That nothing writes to the file during
  or after that check is only tested.
- Audio goes in only after the worker has found no folder for the slot, and by a rename that can't
  replace one. That writing and removing unfinished files leaves ready/ alone is only tested.
- Each slot gets its own audio. A download has the checksum that its server gave for the slot's show
  and episode. A repeat is one that's listed for the show, and has the listed checksum.
  decision.json names that source, title and checksum. The spelling of the URL, and that the *first*
  intact repeat is chosen, are only tested.
- A repeat is copied only once the cutoff has come. A download is accepted only if the worker has
  checked that the cutoff is still ahead. That it checks again when the download ends, and so
  refuses one that finishes late, is only tested.
- Without `--watch`, every slot is worked on. One counts as filled only if it got its audio in this
  run, or has an earlier decision that's been synced, beside audio that isn't empty. The printed
  line and the exit code are only tested.

**A spool that's replaced**
- Once the spool is open, the worker never makes, writes, renames or removes anything by its path,
  but only through a file or a folder that it has open.
- The only folder that it opens for changes after that is ready/, and a hand-over or a clearing goes
  ahead only if a check then finds the spool still in place. That the check is right, and that the
  worker exits, are only tested.

**Following the schedule**
- Once the worker has taken up a version, it has just that version's slots. From then on it never
  begins to move into ready/ any audio for a removed slot, or an episode or a repeat that the edit
  took away.
- A change is logged only after it's taken up. That the log line also waits for any such move that
  had already begun is only tested.
- These are only tested too: that each version is noticed and read, that work starts on every slot,
  and that an edit doesn't restart or drop the work on other slots. So is all that's done about
  a folder that has gone.

**`--keep` and `--check`**
- A folder is cleared only with `--keep`, only if its name is one that a slot could have, and only
  once the clock shows that the airtime in its name is more than that long ago. So no slot is
  cleared before it airs, or in its first 59 minutes.
- A folder isn't cleared if its slot is in the schedule. With `--watch`, that's the version in force
  just before the removal begins.
- That the removal stays inside the folder, that files and links are left alone, that due folders do
  go, and that no repeat waits for them are only tested.
- `--check` uses no network and only reads files. What it prints is only tested.

**Which show goes first.** Shows queue for three kinds of turn: a place, a try for audio without a
place, and a call for a manifest.
- A later show never has a turn while an earlier one queues for the same kind, nor tries for audio
  while an earlier one queues for a place. It has no turn at all beside an earlier one that has a
  place and is behind.
- No more shows have a place than there are places, and each of the other kinds has at most three
  turns for each place. No place stays free while a show queues for it, unless a show is behind.
- Asking for a manifest never takes another show's turn to call for audio.
- Each show that gains or loses a turn is told. When an edit changes the order, each show that stays
  goes on asking for the same kind of turn.
- The show that's picked to make room for a repeat is a later one, and the latest that's recorded as
  having a download. Keeping that record, and freeing the room, are only tested.

Those rules are about the queue alone. It's only tested that the number of places is `--max-shows`,
that shows ask for the right turns, and that their calls start and pause as they're told. So is that
"later" follows the schedule, when room is made or with `--watch`. A show that's waiting to retry
isn't in the queue.

**Refusals and bad copies.** These rules take as given which tries were refused, who is downloading,
and which servers have sent two bad copies. Finding those out, and acting on the answers, are only
tested.
- Later shows are first asked to give way exactly if a show is refused while they're downloading.
  That lasts until its next try there has ended, or one from each if its primary and mirror are that
  server and both were refused. If it's refused then too, they aren't asked again. Ending it sooner
  for a hopeless show is only tested.
- A show is told to wait at a server exactly if an earlier one is having later shows give way there.
- A show never asks for a place for the sake of a server that has sent it two bad copies, and that
  server doesn't stop it asking for one for the other.

**Stalls, pauses and retries.** These rules take the measured pace as given. Measuring it, and
acting on the answers, are only tested.
- A pace that isn't called a stall would finish by the cutoff. That the mirror starts as soon as the
  rest would take *half* of the time left is only tested.
- A show that was on course falls behind exactly if its audio is arriving, but would take more than
  half of the time left. It stays behind exactly as long as it would make its cutoff.
- After a retry, its pause outlasts the next window exactly if it's still too slow, but would make
  its cutoff.
- No pause outlasts a window in which the show would miss its cutoff, unless its audio is arriving
  and an earlier show is expected to finish. When a pause that has ended begins again, and that it
  then lasts long enough, are only tested.
- The wait before a server is tried again is from a second to a minute. It ends before the cutoff,
  unless that's a second away or less. That the wait after trouble with the station's own files ends
  before the cutoff, or after that before airtime, is only tested.

## What's checked as it runs
The schedule's names, checksums and airtimes, each manifest and the options are checked as they're
read. The system refuses a second decision for a slot, and the spool's lock a second worker. Nothing
proves that the worker never panics. A panic ends it with 101, even with `--watch`.

## What's only tested
The rest is tested by running the real program against fake servers on a simulated clock and disk:
that each slot does get its show or its repeat on time; the mirror, retries and resuming; bad
certificates; stopping; the warnings at the start; that a healthy show gets past silent, hopeless,
corrupt and unpublished ones; that the most urgent repeat has the disk first, and gets the room that
it needs; and that decisions and audio survive kills, power cuts and a failing disk.

So is what `--watch` does with each kind of edit and with a bad file, including drawn series of
edits, and edits during a hand-over. That memory stays level as slots come and go was measured by
hand.

So are a spool or a ready/ that goes at a drawn moment, drawn series of removed folders, and servers
with drawn limits on their calls. test/real_losses.py adds a real disk, with two workers and 1,000
slots. slow/bad_servers.py, which is run by hand, has limited and corrupt servers in real time.

So is `--keep` with a folder that can't be removed or whose disk hangs, with a stop or a power cut,
and with a slot that comes back as its folder goes. test/real_clearing.py adds a real disk, with
links and 5,000 folders.

So is the limit on a thin line, with drawn schedules. Some of those have more shows than
places, and a stop, a kill or a power cut while shows are paused. Others show that a show that can't
be saved soon lets the rest go on, where only its servers or only the line is slow.

test/real_servers.py adds real sockets, a 300 MB show and a schedule of 1,000 slots, over both http
and https, and edits to a watched schedule of that size. It makes its own certificates with
`openssl`, so no test uses the system's roots. slow/thin_line.py, which is run by hand, has a thin
line and dead servers in real time. A full disk is only simulated.
