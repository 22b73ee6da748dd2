// The folder of older episodes that the station holds, which repeats are taken from.
import io
import tasks
import ./schedule { Repeat, Slot }
import ./spool { Draft, Intact }

pub data Library { folder: Path }

pub data NoRepeat {}

pub NoRepeat is Shown {
  fn text(self) -> LogLine { "none of its repeats can be used" }
}

pub data Empty {}

pub Empty is Shown {
  fn text(self) -> LogLine { "it's empty, so it can't air whatever its checksum" }
}

// Warns while there's still time to do something about it. Checksums wait until a repeat is needed.
pub fn Library.warn_if_no_repeat(self, slot: Slot) {
  has_one = slot.repeats.any(repeat => @has_audio(repeat)) catch e {
    if not tasks.is_canceled() { slot.log("can't read one of its repeats: {e}") }
    return
  }

  if not has_one { slot.log("none of its repeats is in the library") }
}

fn Library.has_audio(self, repeat: Repeat) -> Bool {
  original = io.open(@path_of(repeat)) catch io.Error { reason: :missing, .. } { return false }
  original.read_exact(0, 1) is not none
}

fn Library.path_of(self, repeat: Repeat) -> Path { "{@folder}/{repeat.file}" }

// Fills the draft with the first of the slot's repeats that's intact.
pub fn Library.copy_repeat(self, slot: Slot, draft: Draft) -> (Repeat, Intact) {
  // It's one of this slot's repeats, and has matched that repeat's own checksum.
  claim if succeeds {
    slot.repeats.has(result.0) and result.1.draft == draft and result.1.sha256 == result.0.sha256
  }

  for repeat in slot.repeats {
    copied = @copy_if_intact(repeat, draft) catch e {
      if tasks.is_canceled() { fail e }
      slot.log("can't copy the repeat {repeat.file}: {e}")
      continue
    }

    if take copied is some(intact) { return (repeat, intact) }
    slot.log("the repeat {repeat.file} doesn't match its checksum")
  }

  draft.discard()  // The next slot's repeat may need the room.
  fail NoRepeat {}
}

// It's the copy that's verified, so a change to the library can't get past the check.
fn Library.copy_if_intact(self, repeat: Repeat, draft: Draft) -> Intact? {
  original = io.open(@path_of(repeat))
  if original.size() == 0 { fail Empty {} }

  draft.discard()
  audio = draft.open()
  original.read_with(chunk => {
    if not tasks.yield_now() { fail original.error(:canceled) }
    audio.add(chunk)
  })

  audio.close()
  draft.verify(repeat.sha256)
}
