# Syndicated Show Fetcher

A radio station airs syndicated shows, which are made elsewhere and delivered as audio files. This
worker reads the station's schedule, and downloads each show from its distributor, earliest airtime
first. If the distributor's primary server stalls or fails, the worker starts the mirror too, and
keeps whichever copy is intact first. A show that's still missing shortly before airtime gets a
repeat from the station's library, and no late download can replace that.

[Try it](#try-it) and [Running it at a station](#running-it-at-a-station) are enough to start. Read
[Limits](#limits) and [What's proved](#whats-proved) before you rely on it.

## Try it
Run this from the project's top. It builds the worker, makes a library with one older episode, and
starts a server that has this week's. The schedule has one slot that's far off, and one whose time
has passed.

```sh
stet build
mkdir -p tmp/demo && cd tmp/demo

mkdir -p library server/shows/jazz-hour/episodes/204
echo "last week's jazz" > library/jazz-198.mp3
echo "this week's jazz" > server/shows/jazz-hour/episodes/204/audio
echo '{"size": 17, "sha256": "fddb0943e67409435596247698c9c2e311c7d399795b96b4a2b8a25f34db7f6e"}' \
  > server/shows/jazz-hour/episodes/204/manifest
python3 -m http.server 8001 --bind 127.0.0.1 --directory server > server.log 2>&1 &
sleep 1

cat > schedule.json <<'END'
{
  "shows": {
    "jazz-hour": {
      "primary": "http://127.0.0.1:8001",
      "mirror": "http://127.0.0.1:8002",
      "repeats": [{
        "file": "jazz-198.mp3",
        "sha256": "5b2cd14c515fffd4a1290b7266a0d5148014c2f362682e848939914e5d32ba41"
      }]
    }
  },
  "slots": [
    {"show": "jazz-hour", "episode": "203", "airtime": "2020-03-01T20:00:00-05:00"},
    {"show": "jazz-hour", "episode": "204", "airtime": "2100-03-01T20:00:00-05:00"}
  ]
}
END

../main schedule.json --library library --spool spool
kill $!
```

The worker prints a line as it decides each slot. The line says where the audio came from
(`primary`, `mirror` or `repeat`), and gives the episode or the repeat's file:

    2020-03-02T010000Z_jazz-hour repeat jazz-198.mp3
    2100-03-02T010000Z_jazz-hour primary 204

This week's episode is now in `spool/ready/2100-03-02T010000Z_jazz-hour/audio`. The primary was
well, so it didn't matter that no mirror was running.

## Words
- A **slot** is one airing of one show. Its name, SLOT below, is its airtime in UTC and its show.
  An **earlier** or more urgent show is one whose slot airs sooner than a **later** one's.
- A slot's **cutoff** is the time, shortly before it airs, at which it gets a repeat if its episode
  hasn't arrived. Either way, the slot is then **decided**.
- A **repeat** is an older episode in the **library**, a folder that the worker only reads.
- The **spool** is the worker's own folder. **Playout**, the station's system that puts audio on the
  air, takes it from the spool's ready/.
- A **manifest** is a server's statement of an episode's size and checksum. Until there is one, the
  show is **unpublished**. A copy is **intact** if it has that checksum, and otherwise it's **bad**.
- The **line** is the station's connection, which all downloads share.
- A **place** is the right to download. There are only a few, and they go to the earliest shows. A
  show's primary and mirror share one. A show that isn't arriving **lends** its place to the next.
- A **window** is the time for which a transfer is watched before its pace is judged. It's 10
  seconds by default. Near the cutoff it shrinks to a quarter of the time left, but never below half
  a second.
- A transfer has **stalled** if it got no audio in a window, or if at that pace the rest would take
  more than half of the time left to the cutoff.
- A show is **silent** if it got no audio in a window. It's **behind** if its audio is arriving, but
  each of its transfers has stalled. It's **hopeless** if it would miss its cutoff even with later
  shows paused, and **corrupt** if its servers keep sending bad copies.

## Running it at a station
Build it with `stet release -o out/show-fetcher`, and ship all of out/. Write a schedule like the
one above. Each show's `repeats` are files in the library, best first, each with the checksum that
`sha256sum` prints.

    show-fetcher SCHEDULE --library FOLDER --spool FOLDER [OPTIONS]

| Option | Default | Meaning |
|-|-|-|
| `--cutoff` | `10m` | How long before airtime the cutoff is |
| `--max-shows` | `3` | How many places there are |
| `--stall` | `10s` | How long a window is, which has to be at least `1s` |
| `--watch` | | Keep running, and [follow the schedule](#following-the-schedule) as it changes |
| `--keep` | | [Clear away](#clearing-away-old-audio) a slot's folder this long after it airs |
| `--check` | | Only [say where each slot stands](#checking-a-schedule) |

Playout airs `spool/ready/SLOT/audio`, and `decision.json` beside it says what that is. **That
folder is the record of the decision,** so leave it there until the slot has aired and left the
schedule. A folder is *damaged* if its audio is missing or empty, or its decision.json can't be
read. Its slot then can't be filled, and the folder stays as it is.

Trouble is logged on standard error. At the start, the worker checks the repeats of each undecided
slot whose cutoff is still ahead, and logs `SLOT: none of its repeats is intact` where that's so. It
reads each file once at most, and nothing waits for it. A repeat is verified again at the cutoff, so
one that's restored by then airs.

The worker exits with 0 once every slot has audio, 1 if some slot couldn't be given any, and 2 if it
can't start. SIGTERM, SIGINT or SIGHUP cancels the transfers and removes their partial files, and
the worker then ends by that signal. Run it again to carry on, or to take up a changed schedule.

If its spool is moved, removed or replaced, the worker logs `the spool is gone` and exits with 2
within 5 seconds. If only ready/ has gone, it logs `ready/ is missing`, makes it again and carries
on.

### The distributor's servers
The primary and the mirror have the same two routes, so a static file server can be either.

| `GET /shows/SHOW/episodes/EPISODE` + | Response |
|-|-|
| `/manifest` | `{"size": BYTES, "sha256": "HEX"}`, or 404 until the episode is published |
| `/audio` | The audio. With `Range: bytes=N-`, either 206 and the rest, or 200 and all of it |

Over https, a server's certificate has to name its host and lead to one of the system's roots. To
trust a private authority, set `SSL_CERT_FILE` to a PEM file of roots.

### Following the schedule
With `--watch`, the worker runs until a signal stops it. It reads the schedule every second, whether
the file is rewritten or replaced, and logs each new version that it accepts, as in `the schedule
changed: 1 added, 0 removed, 2 changed`. From then on, slots are decided only by that version. If
the file has a mistake, is half written or can't be read, the worker logs why once, with `keeping
the last schedule`, and carries on. At the start, it exits with 2 instead.

- **An added slot** takes its turn by urgency, and gets a repeat at once if its cutoff has passed.
- **A removed slot's** calls end, and its unfinished files go. Any folder in ready/ stays until
  `--keep` clears it, and stands if the slot comes back before then. A changed airtime is one slot
  removed and another added.
- **A changed episode or address** starts an undecided slot's download afresh. A decided slot keeps
  what it has, and if its episode was changed, logs `it's already decided`.
- **Changed repeats** apply to undecided slots, whose downloads go on. A slot that was left empty at
  its airtime gets one more try.
- **Other slots** carry on, unless they have to give way to a more urgent one.

**To correct an episode, change the schedule, and then remove the slot's folder.** If a listed
slot's folder goes before its airtime, alone or with ready/, the slot is undecided again. Within 5
seconds the worker logs `SLOT: its folder is gone`, and then decides it as a restart would. So after
the cutoff, the slot gets a repeat.

### Clearing away old audio
With `--keep DURATION`, such as `--keep 2d`, the worker clears away each slot's folder in ready/
whose airtime is more than that long ago, and logs `SLOT: cleared`. **Choose a DURATION that's
longer than your longest show,** since it counts from the start of the show. One under `1h` is
refused.

It goes by the airtime in the folder's name, and leaves alone plain files, links, and folders whose
names no slot could have. **A folder stays while its slot is in the schedule,** so take aired slots
out. Without `--watch`, the folders that are due at the start are gone before the worker exits,
unless a signal stops it. With `--watch`, each goes within a minute of the start, of coming due or
of leaving the schedule, if the disk can remove them that fast.

### Checking a schedule
`--check` takes the same arguments, but not `--watch`. It calls no server and changes nothing, even
with `--keep`, so it works beside a running worker, or with no spool yet. It prints a line for each
slot, earliest first. A decided slot has its usual line, and the others look like this:

    2100-03-09T010000Z_jazz-hour damaged 205
    2100-03-16T010000Z_jazz-hour waiting 206

A slot is `waiting` if it has no folder in ready/, even after its cutoff, and its repeats are then
checked. If it's `damaged`, the reason is logged. The exit code is 1 if a slot is damaged or is
waiting with no intact repeat, 2 if the schedule has a mistake, and otherwise 0.

## When shows compete
**For places.** A show lends its place if its tries have failed, or if it's silent or hopeless. It
goes on trying until its cutoff, and takes the place back if it recovers. Once a server has sent a
show two bad copies, that show's tries there take no place, and interrupt or pause nobody, though an
intact copy still counts. For each place, three more shows may be asking for a manifest, and three
more may be trying for audio. So at most 7 × `--max-shows` shows have calls open, with two calls
each. The most urgent get those turns, and the rest wait.

**For the line.** When a show is behind, later shows pause, and keep what they have unless their
server can't resume. They go on once that show is decided or lends its place. They may pause again
if their share of the line might then save it.

**For a server's calls.** When a server refuses a show with 429 or 503 while later shows are
downloading from it, they give way. They end those calls, keep what they have, and leave that server
alone until the refused show's next try there has ended, or has proved hopeless. If that try is
refused too, they don't give way to that show there again.

**For the disk.** When a repeat finds the disk full, later shows' unfinished downloads are thrown
away, the latest first, until it fits. Those shows start again afterward.

NOTES.md has the finer points of these rules.

## Limits
**Files and folders**
- The schedule can't be inside the spool, and ready/ can't be a link out of it. Either way, the
  worker exits with 2. A repeat can't be a link out of the library.
- `--check` exits with 0 if the spool is a plain file, though the worker can't start on that.
- Without `--watch`, a slot whose line has been printed isn't looked at again. So printed slots
  aren't filled again if ready/ goes, and the exit code can still be 0.
- Audio in ready/ isn't verified again, so a file that's cut short there still counts as good.
- Without `--watch`, the worker reads all of its decided slots at once. With over 1,000 of them and
  a hard limit of 1,024 open files, some reads fail and are tried again, and a slot that's on the
  air can be left empty. Raise the limit, or take aired slots out of the schedule.
- A repeat that's slow to open, as on a network share that has hung, stops all work. Other shows can
  lose their episodes meanwhile, and a stop takes 10 seconds. Keep the library on a local disk.
- Nothing in ready/ is removed to make room on a full disk. So later shows that have already
  arrived, or old slots' folders that `--keep` hasn't cleared, can leave a repeat no room.
- Only a repeat gets room from later shows. When downloads fill the disk, the one whose write fails
  starts again, even if it's the most urgent. It may then get a repeat in place of its episode.

**The running worker**
- Send standard error to a file, or to a reader that keeps up. No log line is dropped, so all work
  stops, repeats included, while the worker can't write there.
- Standard output has to be read too. If it's a pipe that's open but full, a slot that's already on
  the air can be left without its repeat, and one that loses its folder isn't filled again.
- With `--watch`, Stet's runtime remembers every different server address that it has read, at about
  half a kilobyte each, and each makes the next new one slower to read. If your addresses change in
  their thousands, restart the worker now and then.
- A download resumes only within a run. After a stop or a crash, it starts from the beginning.

**Distributors**
- A manifest's checksum has to be in lower case. One in capitals is a failure, and costs the show.
  So does a redirect, which isn't followed. No sign-in is sent.
- The manifest says what's intact, so audio that was already bad when it was made isn't caught.
- Every unpublished slot asks each of its servers about once a minute, however far off it is. A week
  of hourly slots can use up a quota of 1,000 calls an hour, and today's show then gets a repeat.
  Giving way doesn't help with that, so list such slots nearer their time.

**Servers that limit their calls**
- A server that queues extra calls just looks silent, so nobody gives way.
- A show that gives way starts again if it can't resume. While an earlier show is unpublished, that
  can happen at every other one of its tries.
- The refused show's next try comes after the usual wait, of up to a minute. Allow for two such
  waits after it's published. A later show waits all that time, and doesn't call its mirror for
  that.
- A refusal doesn't say why. So a second one counts even if an earlier show or another station had
  the connection, and later shows can keep that server afterward. At a server that takes one call,
  the second of two shows that are published together can lose its episode to tomorrow's.

**Shows that aren't arriving**
- A show whose tries have all gone well needs only a place. One that has lent its own, or that an
  edit has added or changed, can be kept waiting if 3 × `--max-shows` or more earlier shows are
  silent, hopeless, corrupt or unpublished.
- It takes time to find such shows out. Allow a window for each silent one, two for each that only
  crawls, and for an unpublished one, the time that its servers take to say so.
- Allow time for each corrupt show's bad copies, two from each server. That's about three times the
  length of one, since the mirror starts when the first has failed.
- Shows that crawl are judged one at a time, and each pauses the later shows for a window of its
  own. After three, a fourth with a minute to its cutoff starts at about 37 seconds.
- On a thin line, a hopeless or corrupt show goes on taking its share. At a server that limits its
  calls, it keeps the ones that it has.

**A thin line.** These suppose that the show has a place, and that transfers get equal shares.
- It takes a window to notice that a show is behind, and its own mirror then takes half of the line.
  So on a steady line, the most urgent show is safe if the line could carry it *twice* in the time
  that's left after one window. With a minute to its cutoff, that's a show that needs under 25
  seconds of the line. Beside two later shows, one that needs 29 seconds gets a repeat, though alone
  it would arrive.
- If the line or a server has a slow spell, allow three windows from its end, and not one.
- The second and third most urgent shows are safe if, after four windows, the line could carry them
  and those before them twice, unless they're paused for one whose servers are slow.
- Once called, the mirror goes on, even if it only halves the line. So a show that needs 37 of its
  60 seconds is lost even when it's alone.
- A pause lasts even if it doesn't help. On a wide line, a show that its servers take 55 of 60
  seconds to send keeps the next one paused until then, and can cost it its episode.
- A show that a pause speeds up, but not enough, may go on pausing the others every other window,
  since only a pause can show that its servers have recovered.

## What's proved
The compiler proves the rules below. Most of them say what the worker never does. That it gets its
work done, and on time, is only tested.

**The schedule**
- Once its JSON has been read, a schedule is accepted exactly if each slot's show is listed with two
  usable addresses, and no show has two slots in one second.
- The worker starts with just the schedule's slots, each with its own show's servers and repeats,
  and a cutoff that's its airtime less `--cutoff`. They're sorted by airtime, and ties keep the
  schedule's order.
- Two slots have the same name only if they're the same show in the same second, even in different
  schedules. That different names give different folders is only tested.

**What playout gets**
- Audio goes into ready/ only after the whole file has been read back from the disk, found to have
  the right SHA-256, and synced. An empty file never passes. That nothing writes to the file during
  or after that check is only tested.
- Audio goes in only after the worker has found no folder for the slot, and by a rename that can't
  replace one. That writing and removing unfinished files leaves ready/ alone is only tested.
- Each slot gets its own audio. A download has the checksum that its server gave for the slot's show
  and episode. A repeat is one that's listed for the show, and has the listed checksum.
  decision.json names that source, title and checksum. The spelling of the URL, and that the *first*
  intact repeat is chosen, are only tested.
- A repeat is copied only once the cutoff has come. A download is accepted only if the worker has
  checked that the cutoff is still ahead. That it checks again when the download ends, and so
  refuses one that finishes late, is only tested.
- Without `--watch`, every slot is worked on. One counts as filled only if it got its audio in this
  run, or has an earlier decision that's been synced, beside audio that isn't empty. The printed
  line and the exit code are only tested.

**A spool that's replaced**
- Once the spool is open, the worker never makes, writes, renames or removes anything by its path,
  but only through a file or a folder that it has open.
- The only folder that it opens for changes after that is ready/, and audio goes in or is cleared
  away only if a check then finds the spool still in place. That the check is right, and that the
  worker exits, are only tested.

**Following the schedule**
- Once the worker has taken up a version, it has just that version's slots. From then on it never
  begins to move into ready/ any audio for a removed slot, or an episode or a repeat that the edit
  took away.
- A change is logged only after it's taken up. That the log line also waits for any such move that
  had already begun is only tested.
- These are only tested too: that each version is noticed and read, that work starts on every slot,
  and that an edit doesn't restart or drop the work on other slots. So is all that's done about
  a folder that has gone.

**`--keep` and `--check`**
- A folder is cleared only with `--keep`, only if its name is one that a slot could have, and only
  once the clock shows that the airtime in its name is more than that long ago. So no slot is
  cleared before it airs, or in its first 59 minutes.
- A folder isn't cleared if its slot is in the schedule. With `--watch`, that's the version in force
  just before the removal begins.
- That the removal stays inside the folder, that files and links are left alone, that due folders do
  go, and that no repeat waits for them are only tested.
- `--check` uses no network and only reads files. What it prints is only tested.

**Which show goes first.** Shows queue for three kinds of turn: a place, a try for audio without a
place, and a call for a manifest.
- A later show never has a turn while an earlier one queues for the same kind, nor tries for audio
  while an earlier one queues for a place. It has no turn at all beside an earlier one that has a
  place and is behind.
- No more shows have a place than there are places, and each of the other kinds has at most three
  turns for each place. No place stays free while a show queues for it, unless a show is behind.
- Asking for a manifest never takes another show's turn to call for audio.
- Each show that gains or loses a turn is told. When an edit changes the order, each show that stays
  goes on asking for the same kind of turn.
- The show that's picked to make room for a repeat is a later one, and the latest that's recorded as
  having a download. Keeping that record, and freeing the room, are only tested.

Those rules are about the queue alone. It's only tested that the number of places is `--max-shows`,
that shows ask for the right turns, and that their calls start and pause as they're told. So is that
"later" follows the schedule, when room is made, when shows give way or with `--watch`. A show
that's waiting to retry isn't in the queue.

**Refusals and bad copies.** These rules take as given which tries were refused, who is downloading,
and which servers have sent two bad copies. Finding those out, and acting on the answers, are only
tested.
- Later shows are first asked to give way exactly if a show is refused while they're downloading.
  That lasts until its next try there has ended, or one from each if its primary and mirror are that
  server and both were refused. If it's refused then too, they aren't asked again. Ending it sooner
  for a hopeless show is only tested.
- A show is told to wait at a server exactly if an earlier one is having later shows give way there.
- A show never asks for a place for the sake of a server that has sent it two bad copies, and that
  server doesn't stop it asking for one for the other.

**Stalls, pauses and retries.** These rules take the measured pace as given. Measuring it, and
acting on the answers, are only tested.
- A pace that isn't called a stall would finish by the cutoff. That the mirror starts as soon as the
  rest would take *half* of the time left is only tested.
- A show first falls behind exactly if its audio is arriving, but would take more than half of the
  time left. It stays behind exactly as long as it would make its cutoff.
- After a retry, its pause outlasts the next window exactly if it's still too slow, but would make
  its cutoff.
- No pause outlasts a window in which the show would miss its cutoff, unless its audio is arriving
  and an earlier show is expected to finish. When a pause that has ended begins again, and that it
  then lasts long enough, are only tested.
- The wait before a server is tried again is from a second to a minute. It ends before the cutoff,
  unless that's a second away or less. That the wait after trouble with the station's own files ends
  before the cutoff, or after that before airtime, is only tested.

## What's checked as it runs
The schedule's names, checksums and airtimes, each manifest and the options are checked as they're
read. The system refuses a second decision for a slot, and the spool's lock a second worker. Nothing
proves that the worker never panics. A panic ends it with 101, even with `--watch`.

## What's only tested
Everything else is tested by running the real program against fake servers, on a simulated clock and
disk. Many of those tests draw their schedules, edits and faults at random. They check:
- that each slot gets its show or its repeat on time, with the mirror, retries, resuming and bad
  certificates, and that the warnings about repeats are given
- that decisions and audio survive a stop, a kill, a power cut and a failing disk
- that a healthy show gets past silent, hopeless, corrupt and unpublished ones, and past servers
  that limit their calls
- that shows are as safe on a thin line as the limits above say, even through a restart, and that
  one that can't be saved soon lets the rest go on
- that the most urgent repeat has the disk first, and gets the room that it needs
- what `--watch` does with each kind of edit, with a bad file and with a folder that goes
- what happens when the spool or ready/ goes
- that `--keep` copes with a folder that can't be removed, a disk that hangs, and a slot that comes
  back as its folder goes

The scripts in test/ run the built worker with real sockets and a real disk. They have a 300 MB show
and 1,000 slots over both http and https, edits to a schedule of that size, two workers on one
spool, links, and 5,000 folders to clear. The scripts in slow/ are run by hand, and have a thin line
and dead, limited and corrupt servers in real time.

A full disk is only simulated, and no test uses the system's root certificates. That memory stays
level as slots come and go was measured by hand.

## Working on it
`stet test` runs the tests, and .ci/run has all that a change has to pass. NOTES.md has the rules
that must always hold.

| In src/ | What's there |
|-|-|
| main.stet, access.stet | The command, and the claims about what code may change files |
| worker.stet | The work on one slot, up to its decision. Start reading here |
| fetch.stet, contest.stet | The download from two servers. contest.stet names its rules' modules |
| priority/ | Which slot goes first. ranking.stet says how the parts fit together |
| spool.stet, library.stet | The station's folders |
| watch.stet, clearing.stet, check.stet | `--watch`, `--keep` and `--check` |
| testing/ | The tests' simulated station and fake servers. The scripts' rig is test/station.py |
