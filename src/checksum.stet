// SHA-256 checksums, which tell an intact audio file from a partial or corrupt one.
import codec
import io
import sha256 { Sha256 }
import tasks

// A SHA-256 digest, written as `sha256sum` prints it.
pub type Checksum = Text
  where it.size == 64 and it.bytes.all(byte => byte is '0'..='9' | 'a'..='f'),
    "must be 64 lower-case hex digits"

const chunk_bytes = 256 << 10

// Returns the checksum of the whole file. Other tasks run meanwhile, since a show can be large.
pub fn of_file(file: io.File) -> Text {
  claim never uses files except [files.read]
  claim every contents: List<u8> {
    if succeeds and io.holds(file.name, contents) {
      result == codec.hex(sha256.sha256_of(contents))
    }
  }

  size = file.size()
  var hash = Sha256.new(), at = 0
  while at < size {
    invariant every contents: List<u8> {
      if io.holds(file.name, contents) { size == contents.size and hash.has_input(contents[..at]) }
    }

    if not tasks.yield_now() { fail file.error(:canceled) }
    chunk = file.read_exact(at, min(chunk_bytes, size - at)) else fail file.error(:changed)
    hash.add(chunk)
    at += chunk.size
  }

  // The whole file has gone into the hash.
  prove every contents: List<u8> {
    if io.holds(file.name, contents) { hash.digest_spec() == sha256.sha256_of(contents) }
  } by {
    // Hashing it in chunks gives the same digest as hashing it at once.
    if io.holds(file.name, contents) { hash.digest_matches_spec(contents) }
  }

  codec.hex(hash.digest())
}
