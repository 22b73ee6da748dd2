// Downloads one slot's episode, from the primary and, if that stalls or fails, from the mirror too.
import error
import io
import tasks
import web
import ./contest { Contest }
import ./distributor { Manifest, Server }
import ./pacing
import ./priority/disk_room { DiskRoom }
import ./priority/reservations { Origin }
import ./priority/turn_queue { Need }
import ./priority/turns
import ./schedule { Slot }
import ./spool { Draft, Intact, Source, Spool }

data Corrupt {}

Corrupt is Shown {
  fn text(self) -> LogLine { "the audio doesn't match its checksum" }
}

pub data Job { slot: read Slot, spool: read Spool, stall_window: Duration }

// Whether the server that this audio came from gave its checksum, when asked about this slot.
pub spec fn matches_manifest(intact: Intact, slot: Slot) -> Bool {
  site = if intact.draft.source is :primary { slot.primary } else { slot.mirror }
  any Server.manifest(server, asked) returned manifest {
    identical(server.api.site, site)
      and asked.show == slot.show
      and asked.episode == slot.episode
      and manifest.sha256 == intact.sha256
  }
}

// Returns the first copy of the episode that's intact on the disk, or none if it's canceled first.
pub fn Job.fetch(self, first_need: Need) -> Intact? {
  claim if result is some(intact) {
    intact.draft.source is not :repeat
      and intact.draft == @spool.draft(@slot.name(), intact.draft.source)
      and matches_manifest(intact, @slot)
  }

  Contest.begin(first_need)
  (from_primary, from_mirror) = tasks.race(
    () => @run_lane(:primary, @slot.primary),
    () => if contest.wait_for_mirror_call() { @run_lane(:mirror, @slot.mirror) } else { none },
  )

  Contest.end()  // A lane that's canceled doesn't leave the queue by itself.
  take from_primary else take from_mirror
}

// One server's side of the work on a slot.
type Lane {
  job: Job,
  source: Source,
  server: Server,
  origin: Origin,
  draft: Draft,
  begun: Manifest? = none,  // what the draft holds the start of, if that's worth keeping
  furthest: Int = 0,        // the most of the audio that the draft has ever held
  failures: Int = 0,        // the tries in a row that have got no further than that
  last_reason: LogLine? = none,
}

fn Job.run_lane(self, source: Source, site: web.Site) -> Intact? {
  var lane = Lane {
    job: self,
    source,
    server: Server.at(site, pacing.silence_limit(@stall_window)),
    origin: distributor.origin_of(site),
    draft: @spool.draft(@slot.name(), source),
  }

  lane.keep_trying()
}

fn Lane.keep_trying(edit self) -> Intact? {
  loop {
    return @try_once() catch e {
      if tasks.is_canceled() { return none }

      @note_failure("{e}")

      // After a failed write or sync, the draft may read back well and still not be on the disk.
      if e is Corrupt(_) | io.Error(_) { @abandon_draft() }
      is_refused = match e {
        error.Error(failure) => distributor.is_refused_manifest(failure)
        web.SendResult(failure) => distributor.is_refused_audio(failure)
        else => false
      }

      Contest.wait_to_retry(@source, is_refused)

      delay = pacing.retry_delay(@failures, @job.slot.cutoff - Clock.now())
      if tasks.sleep(delay) is not :woke { return none }
      continue
    }
  }
}

fn Lane.try_once(edit self) -> Intact {
  Contest.enter(@source)
  loop {
    if @transfer_in_turn() is some(manifest) {
      Contest.leave(@source, is_refused: false)
      if take @draft.verify(@job.spool, manifest.sha256) is some(intact) { return intact }
      Contest.add_bad_copy(@source, manifest)
      fail Corrupt {}
    }

    need = Contest.step_aside(@source)
    if not reservations.wait_while_reserved(@job.slot.name(), @origin) { fail NoAnswer {} }
    Contest.set_need(@source, need)
  }
}

// Returns none if it has to give way to an earlier show that the server has refused.
fn Lane.transfer_in_turn(edit self) -> Manifest? {
  (job, source, origin) = (copy @job, copy @source, copy @origin)
  name = job.slot.name()
  turns.run_in_turn(
    name,
    () => reservations.run_unless_reserved(
      name,
      origin,
      () => tasks.cancel_when(
        () => @transfer(),
        () => contest.watch_pace(job.slot, source, job.stall_window),
      ),
    ),
  )
}

// Completes the draft, and returns the manifest that it should match.
fn Lane.transfer(edit self) -> Manifest {
  manifest = @server.manifest(@job.slot)
  if @begun != manifest { @draft.discard(@job.spool) }
  @begun = manifest

  Contest.ask_for_audio(@source, manifest)
  turns.confirm_turn(@job.slot.name())

  DiskRoom.hold(@job.slot.name())
  audio = @draft.open(@job.spool)
  _download = reservations.download(@job.slot.name(), @origin)
  @server.download(@job.slot, manifest, audio, (piece_size, held) => {
    Contest.add_piece(@source, piece_size, manifest.size - held)
    if held > @furthest { (@furthest, @failures) = (held, 0) }
  })

  audio.close()
  manifest
}

// Frees the draft's room at once, since a more urgent slot may need it before the next try.
fn Lane.abandon_draft(edit self) {
  @begun = none
  @draft.discard(@job.spool) catch _ {}  // The next try does this again, and reports a failure.
}

fn Lane.note_failure(edit self, reason: LogLine) {
  @failures += 1

  // An episode can stay unpublished for days, so only a new reason is logged.
  if reason != @last_reason { @job.slot.log("the {@source.name} failed: {reason}") }

  @last_reason = reason
}
