import system { FakeDisk }

with Fs, Disk, FileInfo, FileControl = FakeDisk.new()

fn of_saved(contents: [u8]) -> Text {
  io.save("audio", contents)
  of_file(io.open("audio"))
}

test "it agrees with sha256sum" {
  expect of_saved("abc") == "ba7816bf8f01cfea414140de5dae2223b00361a396177a9cb410ff61f20015ad"
}

test "every byte counts, wherever the chunks end" {
  size = each(0, chunk_bytes - 1, chunk_bytes, chunk_bytes * 2 + 1)
  contents = List.filled_by(size, at => u8(at % 251))
  expect of_saved(contents) == codec.hex(sha256.sha256(contents))
}
