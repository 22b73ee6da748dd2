// Calls a distributor's server. The primary and the mirror have the same two routes, which
// README.md describes.
import error
import io
import json { Json }
import web
import ./checksum { Checksum }
import ./schedule { Slot }

// What the distributor says of an episode's audio.
pub data Manifest is Json { size: AudioSize, sha256: Checksum }

pub type AudioSize = Size where it > 0, "can't be 0"

pub type Server { pub readonly api: web.Client }

// A call fails once the server has been silent for `timeout`, and isn't retried here.
pub fn Server.at(site: web.Site, timeout: Duration) -> Server {
  Server { api: web.Client { site, timeout } }
}

// The host and port. Addresses that differ only in their paths lead to the same server.
pub fn origin_of(site: web.Site) -> Text {
  destination = site.destination() else panic("a schedule's sites name their own hosts")
  "{destination.host.lower_ascii()}:{destination.port}"
}

// These are for what `manifest` and `download` fail with. A server that's at its limit of calls
// answers 429 or 503, but so may one that's in other trouble.
pub fn is_refused_manifest(failure: error.Error) -> Bool {
  failure.source is :peer and failure.code is "429" | "503"
}

pub fn is_refused_audio(failure: web.SendResult) -> Bool { failure.status() is some(429 | 503) }

pub fn Server.manifest(self, slot: Slot) -> Manifest {
  claim if succeeds {
    any web.Client.get_json<Manifest>(api, path) returned manifest {
      identical(api, @api) and path == episode_url(slot, "manifest") and manifest == result
    }
  }

  @api.get_json<Manifest>(episode_url(slot, "manifest"))
}

fn episode_url(slot: Slot, part: Str) -> Url { "/shows/{slot.show}/episodes/{slot.episode}/{part}" }

pub type BadAudio = wrong_size | ended_early

pub BadAudio is Shown {
  fn text(self) -> LogLine {
    match self {
      :wrong_size => "the audio isn't the size that its manifest says"
      :ended_early => "the audio ended early"
    }
  }
}

// Adds the rest of the episode's audio to what the file already has, and reports each piece's
// size along with the file's. It's for the caller to verify the whole.
pub fn Server.download(
  self,
  slot: Slot,
  manifest: Manifest,
  audio: io.File,
  on_piece: fn(Size, Size),
) {
  held = audio.size()
  if held >= manifest.size { return }

  range = "bytes={held}-"
  headers: List<(Str, Str)> = if held > 0 { [("range", range)] } else { [] }
  request = web.Request { headers, max_body: manifest.size, allow_close_delimited: true }
  var call = @api.open(episode_url(slot, "audio"), request)

  // A server may ignore the range, and send it all.
  var at = if call.response.status == 206 { held } else { 0 }

  // A proxy's error page mustn't wipe out a download, so only the right length can replace it.
  if call.response.content_length() is some(length) {
    if length != manifest.size - at { fail BadAudio.wrong_size }
    audio.resize(at)
  }

  kept = audio.size()
  var piece = List<u8>()
  while call.next(edit piece) {
    if piece.size > manifest.size - at { fail BadAudio.wrong_size }
    audio.add(piece[(kept - at).clamp(0, piece.size)..])
    at += piece.size
    on_piece(piece.size, at)
  }

  if at < manifest.size {
    // A body that's too short, though it wasn't cut off, was never the audio.
    if not call.response.maybe_truncated { audio.resize(kept) }
    fail BadAudio.ended_early
  }
}
