import system { FakeDisk }

with Fs, Disk, FileInfo, FileControl = FakeDisk.new()

fn edited_file() -> ScheduleFile {
  io.save("schedule.json", "first")
  file = open("schedule.json")
  io.save("schedule.json", "second")
  file
}

// Whether a version comes within five seconds, if this happens at each read of the slots.
fn ScheduleFile.gives_version<E: Shown>(edit self, at_read: fn() fails E) -> Bool {
  found = tasks.limit_waits(5s, () => @next_version(() => {
    at_read()
    List<Slot>()
  }))

  found is not none
}

test "a version is taken up even if the file is edited again during every read" {
  var file = edited_file()
  expect file.gives_version(() => io.append_lines("schedule.json", "more\n"))

  // What was read may have been either version, so going back to the earlier one is a change too.
  io.save("schedule.json", "second")
  expect file.gives_version(() => {})
  expect not file.gives_version(() => {})
}

test "a version isn't lost to one failed read" {
  var file = edited_file(), is_failing = true
  expect file.gives_version(() => {
    if replace(edit is_failing, false) { fail io.error("schedule.json", :busy) }
  })
}
