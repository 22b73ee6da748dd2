// Folders that earlier runs left in a simulated station's ready/.
import io
import json
import server/scenarios { read_file, set_disk_fault, write_file }
import ./fake_distributor { checksum_of }

pub const old_news = "2020-03-01T180000Z_news"
pub const old_jazz = "2020-03-02T180000Z_jazz"

const audio = "episode 7\n"

// The decision.json of an episode that came from the primary.
pub fn decision_for(title: Str, episode_audio: Str) -> Text {
  json.object()
    .put("source", "primary")
    .put("title", title)
    .put("sha256", checksum_of(episode_audio))
    .put("decided_at", "2020-03-01T12:00:00Z")
    .finish()
}

pub fn leave_folder(slot: Str) {
  write_file("spool/ready/{slot}/audio", audio)
  write_file("spool/ready/{slot}/decision.json", decision_for("7", audio))
}

// Whether the folder is as `leave_folder` left it.
pub fn is_whole(slot: Str) -> Bool {
  read_file("spool/ready/{slot}/audio") == audio
    and read_file("spool/ready/{slot}/decision.json") == decision_for("7", audio)
}

pub fn in_ready() -> List<Text> {
  scenarios.main_host().run_function(() => {
    io.list_names("spool/ready") catch _ { panic("the disk is sound") }
  })
}

pub fn deny(paths: [Text]) {
  scenarios.main_host().edit_disk(disk => { disk.denied = copy paths })
}

// The disk hangs partway through the folder's removal.
pub fn stall_removal(slot: Str) {
  write_file("spool/ready/{slot}/cues/breaks.txt", "12:30\n")
  set_disk_fault(:stalled("spool/ready/{slot}/cues"))
}
