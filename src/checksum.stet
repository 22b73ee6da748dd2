// SHA-256 checksums, which tell an intact audio file from a partial or corrupt one.

// A SHA-256 digest, written as `sha256sum` prints it.
pub type Checksum = Text
  where it.size == 64 and it.bytes.all(byte => byte is '0'..='9' | 'a'..='f'),
    "must be 64 lower-case hex digits"
