// Drawn schedules in which a show has several slots, and each show has its own servers. The proofs
// pair audio with a slot by its name, so this checks the folders and URLs that are made from names.
import server/scenarios { Peers, peer_address, read_file, run_command }
import ./testing/fake_distributor { Distributor, audio_of }
import ./testing/schedules { Booking, Listing, Recording, booking }
import ./testing/station { command, has_drafts, with_schedule }

with scenarios, Peers = Distributor {}

// One name begins with the other.
const shows = ["news", "news-2"]

type Position = Int where 0 <= it < 2
type Episode = Int where 1 <= it <= 3

// A minute past 09:00. The first two are past their cutoff when the worker starts.
type Minute = Int where 0 <= it <= 5

data Drawn { show_at: Position, episode: Episode, minute: Minute }
type DrawnSlots = List<Drawn> where it.size <= 8

fn Drawn.show(self) -> Text { shows[@show_at] }

fn Drawn.slot(self) -> Text { "2027-03-01T090{@minute}00Z_{@show()}" }

fn Drawn.booking(self) -> Booking {
  booking(@show(), "{@episode}", "2027-03-01T09:0{@minute}:00Z")
}

fn repeat_of(show: Str) -> Text { audio_of(show, "0") }

fn listing_of(show: Str) -> Listing {
  Listing {
    show,
    repeats: [Recording { file: "{show}.mp3", audio: repeat_of(show) }],
    primary: peer_address("{show} primary"),
    mirror: peer_address("{show} mirror"),
  }
}

test "each slot gets its own episode from its own servers, or its own show's repeat" (
  drawn: DrawnSlots,
  has_bad_primaries: Bool,
) {
  airings = Map.of(drawn, one => (one.slot(), one)).values()  // No slot may be listed twice.
  source = if has_bad_primaries { "mirror" } else { "primary" }
  with_schedule(shows.map(listing_of), airings.map(one => one.booking()), () => {
    // The delays keep the transfers open together.
    for one in airings {
      Peers.plan("{one.show()} {source}", one.show(), [:delayed(1s)])
      if has_bad_primaries {
        Peers.plan("{one.show()} primary", one.show(), [:corrupt, :corrupt, :corrupt])
      }
    }

    run = run_command("{command} --max-shows 8")
    expect run.exit_code == 0 and run.stdout.lines().size == airings.size and not has_drafts()
    for one in airings {
      (audio, report) = if one.minute <= 1 {
        (repeat_of(one.show()), "{one.slot()} repeat {one.show()}.mp3")
      } else {
        (audio_of(one.show(), "{one.episode}"), "{one.slot()} {source} {one.episode}")
      }

      expect read_file("spool/ready/{one.slot()}/audio") == audio and run.stdout.lines().has(report)
    }

    expect Peers.downloads.all(download => download.server.starts_with("{download.show} "))
    expect has_bad_primaries or run.stderr == ""
  })
}
