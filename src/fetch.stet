// Downloads one slot's episode.
import tasks
import ./distributor { Server }
import ./pacing
import ./schedule { Slot }
import ./spool { Draft, Intact, Spool }

const silence_limit = 30s

data Corrupt {}

Corrupt is Shown {
  fn text(self) -> LogLine { "the audio doesn't match its checksum" }
}

// One server's side of the work on a slot.
data Lane { slot: read Slot, server: Server, draft: Draft }

// Keeps trying until the episode is intact on the disk, and returns none only if it's canceled.
pub fn fetch(slot: Slot, spool: Spool) -> Intact? {
  server = Server.at(slot.primary, silence_limit)
  Lane { slot, server, draft: spool.draft(slot.name(), :primary) }.keep_trying()
}

fn Lane.keep_trying(self) -> Intact? {
  var failures = 0, last_reason: LogLine? = none
  loop {
    return @try_once() catch e {
      if tasks.is_canceled() { return none }

      // An episode can stay unpublished for days, so only a new reason is logged.
      reason: LogLine = "{e}"
      if reason != last_reason { Log.line("{@slot.name()}: the primary failed: {reason}") }
      last_reason = reason

      failures += 1
      delay = pacing.retry_delay(failures, @slot.cutoff - Clock.now())
      if tasks.sleep(delay) is not :woke { return none }
      continue
    }
  }
}

fn Lane.try_once(self) -> Intact {
  manifest = @server.manifest(@slot)
  audio = @draft.open()
  @server.download(@slot, manifest, audio)
  audio.close()
  @draft.verify(manifest.sha256) else fail Corrupt {}
}
