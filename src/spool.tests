import system { FakeDisk }
import ./testing/fake_distributor { checksum_of }

with Fs, Disk, FileInfo, FileControl = FakeDisk.new()

fn Spool.offer(self, source: Source, audio: Str) -> Decision {
  draft = @draft("slot", source)
  draft.open(self).add(audio)
  @hand_over(draft.verify(self, checksum_of(audio)) else panic("it's intact"), "title", Clock.now())
}

test "a slot's audio and its decision appear together" {
  spool = open("spool")
  expect spool.decision("slot") is none

  decision = spool.offer(:primary, "the show")
  expect spool.decision("slot") == decision
  expect io.read_text("spool/ready/slot/audio") == "the show"
}

test "a decision isn't replaced, even after the spool is opened again" {
  first = open("spool").offer(each(Source.all), "first")

  spool = open("spool")
  expect spool.offer(each(Source.all), "second") fails io.Error { reason: :exists, .. }
  expect spool.decision("slot") == first
  expect io.read_text("spool/ready/slot/audio") == "first"
}

test "partial or corrupt audio isn't intact" {
  spool = open("spool")
  draft = spool.draft("slot", :primary)
  draft.open(spool).add(each("", "the sho", "the shoe", "the show!"))
  expect draft.verify(spool, checksum_of("the show")) is none
}

test "a damaged decision isn't taken for a missing one" {
  spool = open("spool")
  _ = spool.offer(:repeat, "the repeat")
  io.save("spool/ready/slot/decision.json", "")
  expect spool.decision("slot") fails json.Error(_)
}

test "opening the spool clears away old drafts" {
  spool = open("spool")
  spool.draft("slot", :primary).open(spool).add("half a sh")
  _ = take spool
  _ = open("spool")
  expect io.list_names("spool") == ["ready"]
}

test "only one worker has the spool at a time" {
  _first = open("spool")
  expect open("spool") fails InUse {}
}
