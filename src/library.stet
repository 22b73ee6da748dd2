// The folder of older episodes that the station holds, which repeats are taken from.
import cores
import file_details
import io
import tasks
import ./checksum
import ./priority/disk_room
import ./schedule { Repeat, Slot }
import ./spool { Draft, Intact, Spool }

pub data Library { folder: Path }

pub data NoRepeat {}

pub NoRepeat is Shown {
  fn text(self) -> LogLine { "none of its repeats can be used" }
}

pub data Empty {}

pub Empty is Shown {
  fn text(self) -> LogLine { "it's empty, so it can't air whatever its checksum" }
}

fn Library.path_of(self, repeat: Repeat) -> Path { "{@folder}/{repeat.file}" }

// Fills the draft with the first of the slot's repeats that's intact.
pub fn Library.copy_repeat(
  self,
  slot: Slot,
  spool: Spool,
  draft: Draft,
  request: disk_room.Request,
) -> (Repeat, Intact) {
  // It's one of this slot's repeats, and has matched that repeat's own checksum.
  claim if succeeds {
    slot.repeats.has(result.0) and result.1.draft == draft and result.1.sha256 == result.0.sha256
  }

  for repeat in slot.repeats {
    copied = request.until_it_fits(() => @copy_if_intact(repeat, spool, draft)) catch e {
      if tasks.is_canceled() { fail e }
      slot.log("can't copy the repeat {repeat.file}: {e}")
      continue
    }

    if take copied is some(intact) { return (repeat, intact) }
    slot.log("the repeat {repeat.file} doesn't match its checksum")
  }

  draft.discard(spool)  // The next slot's repeat may need the room.
  fail NoRepeat {}
}

// It's the copy that's verified, so a change to the library can't get past the check.
fn Library.copy_if_intact(self, repeat: Repeat, spool: Spool, draft: Draft) -> Intact? {
  original = io.open(@path_of(repeat))
  size = original.size()
  if size == 0 { fail Empty {} }

  audio = draft.create(spool, size)
  var at = 0
  original.read_with(chunk => {
    if not tasks.yield_now() { fail original.error(:canceled) }
    audio.write_at(at, chunk)
    at += chunk.size
  })

  audio.close()
  draft.verify(spool, repeat.sha256)
}

// ## Checking repeats ahead of time

// What each file has been found to hold, so that it's read once however many slots list it.
pub type Survey { library: Library, findings: Map<Text, Finding> = Map() }

type Finding = no_audio | unreadable(reason: LogLine) | audio(sha256: Text)

pub fn Library.survey(self) -> Survey { Survey { library: self } }

// Warns while there's still time to do something about it, and returns whether it has.
pub fn Survey.warn_if_no_repeat(edit self, slot: Slot) -> Bool {
  var is_any_there = false
  for repeat in slot.repeats {
    match @finding(repeat) catch cores.Interrupted(_) { return false } {
      :no_audio => continue
      :unreadable(reason) => slot.log("can't read one of its repeats: {reason}")
      :audio(sha256) => if sha256 == repeat.sha256 { return false }
    }

    is_any_there = true
  }

  if not is_any_there { slot.log("none of its repeats is in the library") }
  slot.log("none of its repeats is intact")
  true
}

fn Survey.finding(edit self, repeat: Repeat) -> Finding {
  if @findings.get(repeat.file) is some(known) { return known }

  // A slow library would otherwise hold up every other task.
  path = @library.path_of(repeat)
  finding = cores.without_blocking(() => examine(path)) catch io.Error(e) {
    if e.reason is :missing { :no_audio } else { :unreadable("{e}") }
  }

  @findings[repeat.file] = finding
  finding
}

fn examine(path: Path) -> Finding {
  original = file_details.open_regular_file(path)
  if original.size() == 0 { :no_audio } else { :audio(checksum.of_file(original)) }
}
