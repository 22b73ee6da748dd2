// Calls a distributor's server. The primary and the mirror have the same two routes, which
// README.md describes.
import io
import json { Json }
import web
import ./checksum { Checksum }
import ./schedule { Slot }

// What the distributor says of an episode's audio.
pub data Manifest is Json { size: AudioSize, sha256: Checksum }

pub type AudioSize = Size where it > 0, "can't be 0"

pub type Server { api: web.Client }

// A call fails once the server has been silent for `timeout`, and isn't retried here.
pub fn Server.at(site: web.Site, timeout: Duration) -> Server {
  Server { api: web.Client { site, timeout } }
}

pub fn Server.manifest(self, slot: Slot) -> Manifest {
  @api.get_json<Manifest>("/shows/{slot.show}/episodes/{slot.episode}")
}

// Writes the episode's audio to the file. It's for the caller to verify what has arrived.
pub fn Server.download(self, slot: Slot, manifest: Manifest, audio: io.File) {
  request = web.Request { max_body: manifest.size, allow_close_delimited: true }
  var call = @api.open("/shows/{slot.show}/episodes/{slot.episode}/audio", request)
  audio.resize(0)

  var piece = List<u8>()
  while call.next(edit piece) { audio.add(piece) }
}
