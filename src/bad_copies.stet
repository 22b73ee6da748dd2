// The rule for when a server is discredited, by sending one show whole copies that are corrupt.
import ./distributor { Manifest }
import ./spool { Source }

const max_bad_copies = 2

// What a server's tries count for. A discredited one's go on, and an intact copy still counts.
pub table Credit | earns_place: Bool | is_pace_judged: Bool | earns_favor: Bool {
  good           | true              | true                 | true
  discredited    | false             | false                | false
}

// Each server's copies that have failed the checksum in its latest manifest.
pub type BadCopies { tallies: Map<Source, Tally> }

data Tally { manifest: Manifest, count: Size = 0 }

pub fn BadCopies.new() -> BadCopies { BadCopies { tallies: Map() } }

pub fn BadCopies.credit(self, source: Source) -> Credit {
  if @tallies.get(source) is some(tally) and tally.count >= max_bad_copies {
    :discredited
  } else {
    :good
  }
}

pub fn BadCopies.note_manifest(edit self, source: Source, manifest: Manifest) {
  if @tallies.get(source)?.manifest != manifest { @tallies.swap_remove(source) }
}

// Returns whether it's this copy that discredits the server.
pub fn BadCopies.add(edit self, source: Source, manifest: Manifest) -> Bool {
  edit tally = @tallies.get_or_insert(source, Tally { manifest })
  tally.count += 1
  tally.count == max_bad_copies
}
