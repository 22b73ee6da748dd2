// A simulated station for the scenario tests, which run the real main. A scene begins just after
// 09:00 UTC, and its schedule gives each show one slot, with a cutoff a minute before airtime.
import json
import server/scenarios { HostProcess, checkpoint, peer_address, read_file, start_command, wait }
import ./fake_distributor { audio_of, checksum_of }
import ../main

pub const command = "schedule.json --library library --spool spool --cutoff 1m"

// `minute` is the airtime, in minutes past 09:00.
pub data Airing { show: Text, minute: Int }

pub fn airing(show: Str, minute: Int) -> Airing { Airing { show, minute } }

// Each show's slot is for episode 3, and the library has episodes 2 and 1.
pub fn Airing.episode(self, number: Int) -> Text { audio_of(@show, "{number}") }

pub fn Airing.slot(self) -> Text { "2027-03-01T09{@minute.zero_pad(2)}00Z_{@show}" }

// What playout would air.
pub fn Airing.on_air(self) -> Text? { read_file("spool/ready/{@slot()}/audio") }

pub fn Airing.decision(self) -> Text? { read_file("spool/ready/{@slot()}/decision.json") }

fn Airing.show_json(self) -> Text {
  repeats = [2, 1].map(number => {
    file = "{@show}-{number}.mp3"
    json.object().put("file", file).put("sha256", checksum_of(@episode(number))).finish()
  })

  json.object()
    .put("primary", peer_address("primary"))
    .put("mirror", peer_address("mirror"))
    .raw_list("repeats", repeats)
    .finish()
}

fn Airing.slot_json(self) -> Text {
  airtime = "2027-03-01T10:{@minute.zero_pad(2)}:00+01:00"
  json.object().put("show", @show).put("episode", "3").put("airtime", airtime).finish()
}

pub fn with_station(airings: [Airing], scene: fn()) {
  shows = airings.map(one => "{json.quote(one.show)}: {one.show_json()}").join(", ")
  slots = airings.map(one => one.slot_json()).join(", ")
  var files = List<(Text, Text)>()
  files.push(("schedule.json", "\{\"shows\": \{{shows}\}, \"slots\": [{slots}]\}"))
  for one in airings {
    for number in 1..=2 {
      files.push(("library/{one.show}-{number}.mp3", one.episode(number)))
    }
  }

  on_disk = files.map(file => (file.0[..], file.1.bytes))
  scenarios.run(main.main, autostart: false, files: on_disk, scene)
}

pub fn start_worker(options: Str = "") -> HostProcess { start_command("{command} {options}") }

// Lets time pass until this long after 09:00.
pub fn wait_until(since_nine: Duration) {
  wait(since_nine - Duration.from_ms(checkpoint().at % 3_600_000))
}

pub fn has_drafts() -> Bool {
  scenarios.main_host().edit_disk(disk => disk.files.any((path, _) => path.contains(".drafts")))
}
