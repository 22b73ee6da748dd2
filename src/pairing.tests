// Drawn schedules in which a show has several slots, and each show has its own servers. The proofs
// pair audio with a slot by its name, so this checks the folders and URLs that are made from names.
import json
import server/scenarios { Peers, peer_address, read_file, run_command, write_file }
import ./testing/fake_distributor { Distributor, audio_of, checksum_of }
import ./main
import ./testing/station { command, has_drafts }

with scenarios, Peers = Distributor {}

// One name begins with the other.
table Show | id: Str {
  news     | "news"
  news_2   | "news-2"
}

type Episode = Int where 1 <= it <= 3

// A minute past 09:00. The first two are past their cutoff when the worker starts.
type Minute = Int where 0 <= it <= 5

data Airing { show: Show, episode: Episode, minute: Minute }
type Airings = List<Airing> where it.size <= 8

fn Airing.slot(self) -> Text { "2027-03-01T090{@minute}00Z_{@show.id}" }

fn Show.repeat(self) -> Text { audio_of(@id, "0") }

fn Show.json(self) -> Text {
  repeat = json.object().put("file", "{@id}.mp3").put("sha256", checksum_of(@repeat())).finish()
  json.object()
    .put("primary", peer_address("{@id} primary"))
    .put("mirror", peer_address("{@id} mirror"))
    .raw_list("repeats", [repeat])
    .finish()
}

fn write_schedule(airings: [Airing]) {
  for show in Show.all { write_file("library/{show.id}.mp3", show.repeat()) }
  shows = Show.all.map(show => "{json.quote(show.id)}: {show.json()}").join(", ")
  slots = airings.map(one => {
    json.object()
      .put("show", one.show.id)
      .put("episode", "{one.episode}")
      .put("airtime", "2027-03-01T09:0{one.minute}:00Z")
      .finish()
  })

  write_file("schedule.json", "\{\"shows\": \{{shows}\}, \"slots\": [{slots.join(", ")}]\}")
}

test "each slot gets its own episode from its own servers, or its own show's repeat" (
  drawn: Airings,
  has_bad_primaries: Bool,
) {
  airings = Map.of(drawn, one => (one.slot(), one)).values()  // No slot may be listed twice.
  source = if has_bad_primaries { "mirror" } else { "primary" }
  scenarios.run(main.main, autostart: false, () => {
    write_schedule(airings)

    // The delays keep the transfers open together.
    for one in airings {
      Peers.plan("{one.show.id} {source}", one.show.id, [:delayed(1s)])
      if has_bad_primaries {
        Peers.plan("{one.show.id} primary", one.show.id, [:corrupt, :corrupt, :corrupt])
      }
    }

    run = run_command("{command} --max-shows 8")
    expect run.exit_code == 0 and run.stdout.lines().size == airings.size and not has_drafts()
    for one in airings {
      (audio, report) = if one.minute <= 1 {
        (one.show.repeat(), "{one.slot()} repeat {one.show.id}.mp3")
      } else {
        (audio_of(one.show.id, "{one.episode}"), "{one.slot()} {source} {one.episode}")
      }

      expect read_file("spool/ready/{one.slot()}/audio") == audio and run.stdout.lines().has(report)
    }

    expect Peers.downloads.all(download => download.server.starts_with("{download.show} "))
    expect has_bad_primaries or run.stderr == ""
  })
}
