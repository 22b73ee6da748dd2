// Downloads one slot's episode.
import io
import tasks
import ./distributor { Manifest, Server }
import ./pacing
import ./schedule { Slot }
import ./spool { Draft, Intact, Spool }
import ./turns

const silence_limit = 30s

data Corrupt {}

Corrupt is Shown {
  fn text(self) -> LogLine { "the audio doesn't match its checksum" }
}

// One server's side of the work on a slot.
type Lane {
  slot: read Slot,
  rank: Size,
  server: Server,
  draft: Draft,
  is_draft_spoiled: Bool = false,  // The next try has to start again, and not resume.
  furthest: Int = 0,               // the most of the audio that the draft has ever held
  failures: Int = 0,               // the tries in a row that have got no further than that
  last_reason: LogLine? = none,
}

// Keeps trying until the episode is intact on the disk, and returns none only if it's canceled.
pub fn fetch(slot: Slot, rank: Size, spool: Spool) -> Intact? {
  server = Server.at(slot.primary, silence_limit)
  var lane = Lane { slot, rank, server, draft: spool.draft(slot.name(), :primary) }
  lane.keep_trying()
}

fn Lane.keep_trying(edit self) -> Intact? {
  loop {
    return @try_once() catch e {
      if tasks.is_canceled() { return none }

      // After a failed write or sync, the draft may read back well and still not be on the disk.
      if e is Corrupt(_) | io.Error(_) { @is_draft_spoiled = true }
      @note_failure("{e}")
      delay = pacing.retry_delay(@failures, @slot.cutoff - Clock.now())
      if tasks.sleep(delay) is not :woke { return none }
      continue
    }
  }
}

fn Lane.try_once(edit self) -> Intact {
  // The slot is in the line only while it transfers, so that later shows can use its place while
  // it waits to retry.
  rank = @rank
  turns.set_wants(rank, true)
  manifest = turns.run_in_turn(rank, () => @transfer()) catch e {
    turns.set_wants(rank, false)
    fail e
  }

  turns.set_wants(rank, false)
  @draft.verify(manifest.sha256) else fail Corrupt {}
}

// Completes the draft, and returns the manifest that it should match.
fn Lane.transfer(edit self) -> Manifest {
  if @is_draft_spoiled { @draft.discard() }
  @is_draft_spoiled = false

  manifest = @server.manifest(@slot)
  audio = @draft.open()
  @server.download(@slot, manifest, audio, held => {
    if held > @furthest { (@furthest, @failures) = (held, 0) }
  })

  audio.close()
  manifest
}

fn Lane.note_failure(edit self, reason: LogLine) {
  @failures += 1

  // An episode can stay unpublished for days, so only a new reason is logged.
  if reason != @last_reason { Log.line("{@slot.name()}: the primary failed: {reason}") }
  @last_reason = reason
}
