// A fake of the distributor's two servers, which are the peers "primary" and "mirror".
import codec
import json
import sha256
import server/scenarios { FakeResponse, PeerRequest, Peers }

pub fn audio_of(show: Str, episode: Str) -> Text { "All of episode {episode} of {show}." }

pub fn checksum_of(audio: Str) -> Text { codec.hex(sha256.sha256(audio)) }

// What can go wrong with one request for audio.
pub type Fault = status(Int) | hangs_up | corrupt | too_long | cut_after(Size) | delayed(Duration)

// A request for audio, and when it came, in seconds past 09:00.
pub data Download { server: Text, show: Text, second: Int }

pub shared type Distributor {
  pub has_published: Bool = true,
  pub faults: Map<(Text, Text), Deque<Fault>> = Map(),
  pub downloads: List<Download> = [],
}

// Has this server's next requests for this show's audio go wrong in these ways, in order.
pub fn Distributor.plan(edit self, server: Str, show: Str, faults: [Fault]) {
  edit planned = @faults.get_or_insert((server, show), Deque())
  for fault in faults { planned.push_back(fault) }
}

pub Distributor is Peers {
  fn respond(edit self, request: PeerRequest) -> FakeResponse {
    if not @has_published { return FakeResponse { status: 404 } }
    match request.route {
      ["GET", "shows", show, "episodes", episode] => manifest_of(audio_of(show, episode))
      ["GET", "shows", show, "episodes", episode, "audio"] => {
        @downloads.push(Download {
          server: request.peer,
          show,
          second: request.at.seconds() % 3600,
        })

        response = FakeResponse { body: audio_of(show, episode) }
        edit planned = @faults.get_or_insert((request.peer, show), Deque())
        if planned.pop_front() is some(fault) { spoil(response, fault) } else { response }
      }
      else => panic("there's no such route")
    }
  }
}

fn manifest_of(audio: Str) -> FakeResponse {
  body = json.object().put("size", audio.size).put("sha256", checksum_of(audio)).finish()
  FakeResponse { body }
}

fn spoil(response: FakeResponse, fault: Fault) -> FakeResponse {
  match fault {
    :status(status) => FakeResponse { status }
    :hangs_up => FakeResponse { status: 0 }
    :corrupt => FakeResponse { ..response, body: response.body.replace(".", "?") }
    :too_long => FakeResponse { ..response, body: response.body + " And more." }
    :cut_after(size) => FakeResponse { ..response, body: response.body.first_bytes(size) }
    :delayed(delay) => FakeResponse { ..response, delay_ms: delay.ms() }
  }
}
