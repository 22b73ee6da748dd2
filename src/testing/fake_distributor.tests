// A fake of the distributor's two servers, which are the peers "primary" and "mirror".
import codec
import json
import sha256
import server/scenarios { FakeResponse, PeerRequest, Peers }

pub fn audio_of(show: Str, episode: Str) -> Text { "All of episode {episode} of {show}." }

pub fn checksum_of(audio: Str) -> Text { codec.hex(sha256.sha256(audio)) }

// What can go wrong with one request for audio.
pub type Fault =
  | status(Int)
  | hangs_up
  | corrupt
  | too_long
  | too_long_in_chunks  // so that no length is given
  | error_page          // with the status 200
  | error_page_in_chunks
  | ignores_range
  | ignores_range_in_chunks
  | cut_after(Size)
  | delayed(Duration)
  | delayed_and_cut(Duration, Size)

// A request for audio from the byte `from` on, and when it came, in seconds past 09:00.
pub data Download { server: Text, show: Text, from: Int, second: Int }

pub shared type Distributor {
  pub has_published: Bool = true,
  pub correction: Text? = none,  // audio that has replaced every episode's
  pub faults: Map<(Text, Text), Deque<Fault>> = Map(),
  pub downloads: List<Download> = [],
}

// Has this server's next requests for this show's audio go wrong in these ways, in order.
pub fn Distributor.plan(edit self, server: Str, show: Str, faults: [Fault]) {
  edit planned = @faults.get_or_insert((server, show), Deque())
  for fault in faults { planned.push_back(fault) }
}

pub Distributor is Peers {
  fn respond(edit self, request: PeerRequest) -> FakeResponse {
    if not @has_published { return FakeResponse { status: 404 } }
    match request.route {
      ["GET", "shows", show, "episodes", episode, "manifest"] =>
        manifest_of(@correction else audio_of(show, episode))
      ["GET", "shows", show, "episodes", episode, "audio"] => {
        from = range_start(request)
        @downloads.push(Download {
          server: request.peer,
          show,
          from,
          second: request.at.seconds() % 3600,
        })

        audio = @correction else audio_of(show, episode)
        response = part_of(audio, from)
        edit planned = @faults.get_or_insert((request.peer, show), Deque())
        if planned.pop_front() is some(fault) { spoil(response, audio, fault) } else { response }
      }
      else => panic("there's no such route")
    }
  }
}

fn manifest_of(audio: Str) -> FakeResponse {
  body = json.object().put("size", audio.size).put("sha256", checksum_of(audio)).finish()
  FakeResponse { body }
}

fn range_start(request: PeerRequest) -> Int {
  range = request.header("range") else return 0
  range.trim_prefix("bytes=").trim_suffix("-").to_int() else panic("the range is open-ended")
}

fn part_of(audio: Str, from: Int) -> FakeResponse {
  if from == 0 { return FakeResponse { body: audio } }
  range = "bytes {from}-{audio.size - 1}/{audio.size}"
  FakeResponse { status: 206, headers: [("content-range", range)], body: audio[from..] }
}

fn in_chunks(response: FakeResponse) -> FakeResponse {
  FakeResponse {
    ..response,
    headers: response.headers + [("transfer-encoding", "chunked")],
    body: "{response.body.size.hex(1)}\r\n{response.body}\r\n0\r\n\r\n",
  }
}

fn spoil(response: FakeResponse, audio: Str, fault: Fault) -> FakeResponse {
  match fault {
    :status(status) => FakeResponse { status }
    :hangs_up => FakeResponse { status: 0 }
    :corrupt => FakeResponse { ..response, body: response.body.replace(".", "?") }
    :too_long => FakeResponse { ..response, body: response.body + " And more." }
    :too_long_in_chunks => in_chunks(FakeResponse { ..response, body: response.body + "!" })
    :error_page => FakeResponse { body: "<html>" }
    :error_page_in_chunks => in_chunks(FakeResponse { body: "<html>" })
    :ignores_range => FakeResponse { body: audio }
    :ignores_range_in_chunks => in_chunks(FakeResponse { body: audio })
    :cut_after(size) => FakeResponse {
      ..response,
      headers: response.headers + [("content-length", "{response.body.size}")],
      body: response.body.first_bytes(size),
    }
    :delayed(delay) => FakeResponse { ..response, delay_ms: delay.ms() }
    :delayed_and_cut(delay, size) => FakeResponse {
      ..spoil(response, audio, :cut_after(size)),
      delay_ms: delay.ms(),
    }
  }
}
