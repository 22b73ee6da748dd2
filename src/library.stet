// The folder of older episodes that the station holds, which repeats are taken from.
import io
import tasks
import ./schedule { Repeat, Slot }
import ./spool { Draft, Intact }

pub data Library { folder: Path }

pub data NoRepeat {}

pub NoRepeat is Shown {
  fn text(self) -> LogLine { "none of its repeats can be used" }
}

// Fills the draft with the first of the slot's repeats that's intact.
pub fn Library.copy_repeat(self, slot: Slot, draft: Draft) -> (Repeat, Intact) {
  for repeat in slot.repeats {
    copied = @copy_if_intact(repeat, draft) catch e {
      if tasks.is_canceled() { fail e }
      Log.line("{slot.name()}: can't copy the repeat {repeat.file}: {e}")
      continue
    }

    if take copied is some(intact) { return (repeat, intact) }
    Log.line("{slot.name()}: the repeat {repeat.file} doesn't match its checksum")
  }

  fail NoRepeat {}
}

// It's the copy that's verified, so a change to the library can't get past the check.
fn Library.copy_if_intact(self, repeat: Repeat, draft: Draft) -> Intact? {
  original = io.open("{@folder}/{repeat.file}")
  draft.discard()
  audio = draft.open()
  original.read_with(chunk => {
    if not tasks.yield_now() { fail original.error(:canceled) }
    audio.add(chunk)
  })

  audio.close()
  draft.verify(repeat.sha256)
}
