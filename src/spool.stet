// The folder in which audio is put together, and then handed over for broadcast.
//
//     ready/SLOT/audio          what playout airs
//     ready/SLOT/decision.json  what that is, and when it was chosen
//     .drafts/SLOT/SOURCE/      the same two files, while they're being written
//
// A slot is decided by renaming a draft's folder into ready/. So the decision and its audio appear
// together or not at all, and the system refuses a second decision because the name is taken.
//
// Every change is made through the open folder that was locked. If that's moved or removed, its
// path may come to name another worker's spool.
import file_details
import io
import json { Json }
import ./checksum { Checksum }

const drafts = ".drafts"

// Where a slot's audio came from.
pub type Source = primary | mirror | repeat

// `title` is the episode's name, or for a repeat, its file in the library.
pub data Decision { source: Source, title: Text, sha256: Checksum, decided_at: Moment }
pub Decision is Json { is_saved = true }

// The line that's printed for a decided slot.
pub fn Decision.line(self, slot: Str) -> Text { "{slot} {@source.name} {@title}" }

// The lock keeps other workers out for as long as this value lives.
pub type Spool { pub readonly ready: Ready, path: Path, root: io.Folder, lock: io.Lock }

pub data InUse {}

pub InUse is Shown {
  fn text(self) -> LogLine { "another worker is using the spool" }
}

// Creates the spool if it's missing, and clears away any drafts that a crash left behind.
pub fn open(path: Path) -> Spool {
  io.make_folders("{path}/ready")
  root = io.Folder.open_to_edit(path)
  lock = root.lock(0s) catch io.Error { reason: :busy, .. } { fail InUse {} }
  spool = Spool { ready: Ready.of(path), path, root, lock }
  spool.discard_all_drafts()
  spool
}

// ## Whether it's still in place

pub data Gone {}

pub Gone is Shown {
  fn text(self) -> LogLine { "the spool is gone" }
}

// Whether the path still leads to the folder that was locked.
fn Spool.is_in_place(self) -> Bool {
  io.stat(@path) is some(there) and @root.stat() is some(own) and there.is_same_file(own)
}

pub type Condition = whole | without_ready | gone

pub fn Spool.condition(self) -> Condition {
  if not @is_in_place() { return :gone }
  if io.stat(@ready.folder)?.kind == :folder { :whole } else { :without_ready }
}

// Fails if the spool is gone, and makes ready/ again if only that is.
pub fn Spool.mend(self) {
  claim never uses files except [files.read, io.Folder.make_folders]

  match @condition() {
    :whole => {}
    :gone => fail Gone {}
    :without_ready => {
      @root.make_folders("ready")
      Log.line("ready/ is missing, so it has been made again")
    }
  }
}

// It's opened by its path, since it may be a link. So this makes sure that it's this spool's.
fn Spool.open_ready(self) -> io.Folder {
  claim never uses files except [files.read, io.Folder.open_to_edit]
  claim if succeeds {
    last Spool.is_in_place(_) returned true and any io.Folder.open_to_edit(path) returned opened {
      path == @ready.folder and opened.name == result.name
    }
  }

  ready = io.Folder.open_to_edit(@ready.folder)
  if not @is_in_place() { fail Gone {} }
  ready
}

// ## Decisions

// The decisions, which can be read without the lock, or before there's a spool.
pub type Ready { folder: Path }

pub fn Ready.of(spool_folder: Path) -> Ready { Ready { folder: "{spool_folder}/ready" } }

fn Ready.folder_of(self, slot: Str) -> Path { "{@folder}/{slot}" }

fn Ready.audio_of(self, slot: Str) -> Path { "{@folder_of(slot)}/audio" }

pub fn Ready.is_decided(self, slot: Str) -> Bool { io.exists(@folder_of(slot)) }

// This is false after trouble with the disk, which the work on the slot reports.
pub fn Ready.is_known_decided(self, slot: Str) -> Bool {
  @is_decided(slot) catch _ { false }
}

pub data NoAudio {}

pub NoAudio is Shown {
  fn text(self) -> LogLine { "its audio in ready/ is missing or empty" }
}

// Reads a decided slot's decision, and fails if its folder is damaged.
pub fn Ready.read_decision(self, slot: Str) -> Decision {
  audio = io.stat(@audio_of(slot)) else fail NoAudio {}
  if audio.kind is not :file or audio.size <= 0 { fail NoAudio {} }
  json.decode_saved<Decision>(io.read("{@folder_of(slot)}/decision.json"))
}

// Returns none only if nothing has the slot's name. A decision that can't be read, or that has lost
// its audio, is a failure.
pub fn Spool.decision(self, slot: Str) -> Decision? {
  claim never uses files except [files.read, io.sync]
  claim if succeeds and result is none {
    any io.exists(path) returned false { path == @ready.folder_of(slot) }
  }

  // A decision that's reported would survive a power cut.
  claim if succeeds and result is not none {
    any io.sync(path) returned _ { path == @ready.folder }
  }

  // It also has audio for playout to air.
  claim if succeeds and result is not none {
    any io.stat(path) returned found {
      path == @ready.audio_of(slot) and found is some(stat) and stat.kind is :file and stat.size > 0
    }
  }

  if not @ready.is_decided(slot) { return none }

  // Whoever made the decision may have been killed before it was durable.
  io.sync(@ready.folder)
  @ready.read_decision(slot)
}

// Decides the draft's slot for good, and fails if it's already decided. After any other failure it
// may or may not be, so ask `decision`.
pub fn Spool.hand_over(self, take intact: Intact, title: Str, now: Moment) -> Decision {
  // The name is claimed by a call that can't replace anything, and only for the verified draft.
  claim never uses files except [io.Folder.save, Spool.mend, Spool.open_ready, io.Folder.rename_new]
  claim before io.Folder.rename_new(root, from, to, _, into) {
    root.name == @root.name
      and from == (old intact).draft.folder
      and to == (old intact).draft.slot
      and (any Spool.open_ready(_) returned ready { into?.name == ready.name })
      and io.Folder.save returned _
  }

  // The decision that's saved beside the audio, and returned, describes that audio.
  spec described = Decision {
    source: (old intact).draft.source,
    title,
    sha256: (old intact).sha256,
    decided_at: now,
  }

  claim before io.Folder.save(root, path, contents, _, _) {
    root.name == @root.name
      and path == (old intact).draft.record()
      and contents == json.encode(described) + "\n"
  }

  claim if succeeds { result == described and io.Folder.rename_new returned _ }

  draft = intact.draft
  decision = Decision { source: draft.source, title, sha256: intact.sha256, decided_at: now }

  // The audio is ready, so a stop waits for these steps.
  as_cleanup(() => {
    @root.save(draft.record(), json.encode(decision) + "\n")
    @mend()
    @root.rename_new(draft.folder, draft.slot, into: @open_ready())
  })

  decision
}

// ## Clearing

// Everything in ready/, whoever put it there, sorted by name.
pub fn Ready.names(self) -> List<Text> {
  io.list_names(@folder) catch io.Error { reason: :missing, .. } { [] }
}

// A link to a folder doesn't count.
pub fn Ready.has_folder(self, slot: Str) -> Bool {
  file_details.metadata(@folder_of(slot), follow: false)?.kind == :folder
}

// Removes the slot's folder with all that's in it, and follows no link. Call `Ready.sync` after
// the last one, since a sync for each would compete with the repeats for the disk.
pub fn Spool.clear(self, slot: Str) {
  claim never uses files except [files.read, Spool.open_ready, io.Folder.remove_tree]
  claim before io.Folder.remove_tree(folder, name, _) {
    name == slot and any Spool.open_ready(_) returned ready { folder.name == ready.name }
  }

  // A file or a link that has taken the folder's place is left alone.
  claim before io.Folder.remove_tree(folder, name, _) {
    any io.Folder.stat(looked_in, looked_at) returned found {
      looked_in.name == folder.name
        and looked_at == name
        and (found is none or found?.kind == :folder)
    }
  }

  ready = @open_ready()
  if ready.stat(slot) is some(found) and found.kind is not :folder {
    fail ready.error(slot, :not_folder)
  }

  ready.remove_tree(slot, durable: false)
}

pub fn Ready.sync(self) {
  claim never uses files except [io.sync]

  io.sync(@folder)
}

// ## Drafts

// One source's audio for one slot, which may be unfinished. `folder` is inside the spool.
pub type Draft { pub readonly slot: Text, pub readonly source: Source, folder: Text }

// A draft whose audio is on the disk, and matched this checksum when it was read back.
pub unique type Intact { pub readonly draft: Draft, pub readonly sha256: Checksum }

pub fn Spool.draft(self, slot: Str, source: Source) -> Draft {
  claim result.slot == slot and result.source == source

  Draft { slot, source, folder: "{drafts}/{slot}/{source.name}" }
}

// These two sync apart from the removal, whose own sync would hold up every other task.
pub fn Spool.discard_drafts(self, slot: Str) {
  @root.remove_tree("{drafts}/{slot}", durable: false)
  @root.sync(drafts)
}

pub fn Spool.discard_all_drafts(self) {
  @root.remove_tree(drafts, durable: false)
  @root.sync()
}

fn Draft.audio(self) -> Text { "{@folder}/audio" }

fn Draft.record(self) -> Text { "{@folder}/decision.json" }

// Opens the audio for writing, and keeps what was written before. Nothing is synced yet, since a
// slow disk would be taken for a stalled server.
pub fn Draft.open(self, spool: Spool) -> io.File {
  spool.root.make_folders(@folder, durable: false)
  spool.root.open_to_write(@audio(), durable: false)
}

// Begins the audio afresh, with all the room that it will need. A copy that filled the disk bit by
// bit would make every download fail, and not just those whose room it needs.
pub fn Draft.create(self, spool: Spool, size: Size) -> io.File {
  require size > 0

  @discard(spool)
  audio = @open(spool)

  // Not every file system can reserve room, and the writes will meet any other trouble.
  if Disk.reserve(audio.handle, 0, size) is :failed(:full) {
    audio.resize(0)  // Some keep the part that fitted.
    fail audio.error(:full)
  }

  audio
}

pub fn Draft.discard(self, spool: Spool) { spool.root.remove_tree(@folder, durable: false) }

// Returns none if the audio is empty, or doesn't have this checksum.
pub fn Draft.verify(self, spool: Spool, expected: Checksum) -> Intact? {
  claim never uses files except [files.read, io.Folder.sync]
  claim if succeeds and result is some(intact) {
    intact.draft == self
      and intact.sha256 == expected
      and (any io.Folder.open(root, path) returned file {
        root.name == spool.root.name
          and path == @audio()
          and checksum.of_file(file) returned expected
      })
      and (any io.Folder.sync(root, path) returned _ {
        root.name == spool.root.name and path == @audio()
      })
  }

  // Silence is never intact, whatever checksum is expected.
  claim if succeeds and result is not none {
    any io.Folder.open(root, path) returned file {
      root.name == spool.root.name
        and path == @audio()
        and any io.File.size(measured) returned size { measured.name == file.name and size > 0 }
    }
  }

  audio = spool.root.open(@audio())
  if audio.size() == 0 or checksum.of_file(audio) != expected { return none }
  spool.root.sync(@audio())
  Intact { draft: self, sha256: expected }
}
