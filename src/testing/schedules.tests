// Writes the schedule.json of every simulated station.
import json
import server/scenarios { write_file }
import ./fake_distributor { checksum_of }

// An older episode. The schedule gives the checksum of this audio, whatever the library has.
pub data Recording { file: Text, audio: Text }

const unreachable = "http://127.0.0.1:9"

// One of the schedule's "shows".
pub data Listing {
  show: Text,
  repeats: List<Recording>,
  primary: Text = unreachable,
  mirror: Text = unreachable,
}

// One of its "slots".
pub data Booking { show: Text, episode: Text, airtime: Text }

pub fn booking(show: Str, episode: Str, airtime: Str) -> Booking {
  Booking { show, episode, airtime }
}

fn Listing.json(self) -> Text {
  repeats = @repeats.map(repeat => {
    json.object().put("file", repeat.file).put("sha256", checksum_of(repeat.audio)).finish()
  })

  json.object()
    .put("primary", @primary)
    .put("mirror", @mirror)
    .raw_list("repeats", repeats)
    .finish()
}

fn Booking.json(self) -> Text {
  json.object().put("show", @show).put("episode", @episode).put("airtime", @airtime).finish()
}

pub fn schedule_json(listings: [Listing], bookings: [Booking]) -> Text {
  shows = listings.map(listing => "{json.quote(listing.show)}: {listing.json()}").join(", ")
  slots = bookings.map(one => one.json()).join(", ")
  "\{\"shows\": \{{shows}\}, \"slots\": [{slots}]\}"
}

pub fn write_schedule(listings: [Listing], bookings: [Booking]) {
  write_file("schedule.json", schedule_json(listings, bookings))
}
