// A fake of the station's line, whose speed all transfers share, with both servers at its far end.
// The peers in fake_distributor.tests can't share one. A byte here stands for a kilobyte, so a
// speed of 200 is 200 kB/s, and a size of 4000 is 4 MB. Times are in seconds past 09:00.
import json
import net
import streams
import tasks
import time
import server/scenarios { read_file, write_file }
import ./fake_distributor { checksum_of }
import ./schedules { Booking, Listing, Recording, booking, schedule_json }
import ./station { with_files }

// Each host is a port of its own, and can be a primary or a mirror.
pub type Host = Int where 0 <= it < 4

fn port_of(host: Host) -> net.Port { net.Port(9100 + host) }

const tick = 250ms

// A speed that holds nothing up.
pub const wide = 1_000_000

// The one episode that no server ever has.
pub const unpublished = "unpublished"

// A show with one slot.
pub data Show {
  name: Text,
  size: Int,
  cutoff: Int,
  repeat_size: Int = 17,
  delay: Duration = 0s,  // how long its servers take to answer each call
  ignores_range: Bool = false,
  episode: Text = "3",
  primary: Text = "primary",         // the server's name
  hosts: (Host, Host) = (0, 1),      // its primary's and its mirror's
  repeat_files: List<Text>? = none,  // all with its repeat's checksum, in place of its own file
}

fn Show.audio(self) -> Text { "{@name} {@episode} ".repeat(@size).first_bytes(@size) }

pub fn Show.repeat(self) -> Text { "r".repeat(@repeat_size) }

// With station.command, the cutoff is a minute before this.
fn Show.airtime(self) -> Text {
  nine = time.parse("2027-03-01T09:00:00Z") else panic("that is a date")
  time.format(nine + 1s * @cutoff + 1m).replace(".000", "")
}

pub fn Show.slot(self) -> Text { "{@airtime().replace(":", "")}_{@name}" }

pub fn Show.has_episode(self) -> Bool { read_file("spool/ready/{@slot()}/audio") == @audio() }

pub fn Show.has_repeat(self) -> Bool { read_file("spool/ready/{@slot()}/audio") == @repeat() }

pub fn Show.decision(self) -> Text? { read_file("spool/ready/{@slot()}/decision.json") }

// How much of the disk its unfinished download takes.
pub fn Show.held(self) -> Int {
  ["primary", "mirror"].sum(
    server => read_file("spool/.drafts/{@slot()}/{server}/audio")?.size else 0
  )
}

// How a server treats a show. A change also applies to a transfer that's under way, which
// `not_found` breaks off.
pub type Service =
  | sends(speed: Int)
  | corrupts(speed: Int)  // It gives a good manifest, and the right number of wrong bytes.
  | silent
  | not_found
  | only_manifest
  | refuses(status: Int)

// A request for audio from the byte `from` on, which has reached the byte `to`.
pub data Transfer { server: Text, show: Text, from: Int, to: Int, began: Int, ended: Int? = none }

pub data LinkState {
  speed: Int = wide,
  shows: List<Show> = [],
  services: Map<(Text, Text), Service> = Map(),
  transfers: List<Transfer> = [],
  unanswered: Map<Text, Int> = Map(),  // how many calls are open to each show's silent servers
  limit: Limit? = none,
  open_calls: Map<Int, Int> = Map(),  // by host
}

// Each host serves this many calls at once, and answers any other with this status.
pub data Limit { calls: Int, status: Int = 503 }

pub shared port Link = LinkState {
  set_shows,
  set_speed,
  set_service,
  set_limit,
  admit,
  dismiss,
  show,
  service,
  begin,
  speed_of,
  advance,
  end,
  transfers_of,
  add_unanswered,
  shows_calling,
}

fn LinkState.set_shows(edit self, shows: [Show]) { @shows = copy shows }

fn LinkState.set_speed(edit self, speed: Int) { @speed = speed }

fn LinkState.set_service(edit self, server: Str, show: Show, service: Service) {
  @services[(server, show.name)] = service
}

fn LinkState.set_limit(edit self, limit: Limit) { @limit = limit }

// Returns the status that the call is refused with, if it is.
fn LinkState.admit(edit self, host: Host) -> Int? {
  edit open = @open_calls.get_or_insert(host, 0)
  if @limit is some(limit) and open >= limit.calls { return limit.status }
  open += 1
  none
}

fn LinkState.dismiss(edit self, host: Host) { @open_calls[host] -= 1 }

fn LinkState.show(self, name: Str) -> Show {
  @shows.first_where(show => show.name == name) else panic("there's no such show")
}

fn LinkState.service(self, server: Str, show: Str) -> Service {
  @services.get((server, show)) else :sends(wide)
}

fn LinkState.begin(edit self, server: Str, show: Str, from: Int) -> Int {
  @transfers.push(Transfer { server, show, from, to: from, began: second() })
  @transfers.size - 1
}

fn LinkState.offered(self, transfer: Transfer) -> F64 {
  if @service(transfer.server, transfer.show) is :sends(speed) | :corrupts(speed) {
    F64(speed)
  } else {
    0.0
  }
}

// The open transfers get equal shares, and what a slow server leaves over goes to the others.
fn LinkState.speed_of(self, id: Int) -> F64 {
  var offers = @transfers.filter(one => one.ended is none).map(one => @offered(one))
  offers.sort_by(offer => offer)
  var left = F64(@speed), share = 0.0
  for at, offer in offers {
    share = min(offer, left / F64(offers.size - at))
    left -= share
  }

  min(share, @offered(@transfers[id]))
}

fn LinkState.advance(edit self, id: Int, to: Int) { @transfers[id].to = to }

fn LinkState.end(edit self, id: Int) { @transfers[id].ended = second() }

fn LinkState.transfers_of(self, show: Show) -> List<Transfer> {
  @transfers.filter(transfer => transfer.show == show.name)
}

fn LinkState.add_unanswered(edit self, show: Str, change: Int) {
  @unanswered.get_or_insert(show, 0) += change
}

// How many shows have a transfer or an unanswered call open.
fn LinkState.shows_calling(self) -> Int {
  @shows.count(show => {
    (@unanswered.get(show.name) else 0) > 0 or @transfers_of(show).any(one => one.ended is none)
  })
}

fn second() -> Int { Clock.now().seconds() % 3600 }

pub fn set_servers(show: Show, service: Service) {
  for server in ["primary", "mirror"] { Link.set_service(server, show, service) }
}

fn serve() { tasks.each_index(4, host => serve_as(host)) }

fn serve_as(host: Host) {
  listener = net.listen("127.0.0.1", port_of(host)) catch _ { panic("the port is taken") }
  tasks.workers(
    () => listener.next_client(),
    client => {
      take_call(client, host) catch _ {}
    },
  )
}

fn take_call(client: net.Conn, host: Host) {
  var lines = streams.LineReader.new(1000), head = List<Text>()
  while client.next_line(edit lines) and not lines.line().is_empty() {
    head.push(lines.line().utf8_lossy())
  }

  if Link.admit(host) is some(status) { return client.add(response_head(status, 0)) }
  respond(client, head) catch _ {}  // The worker hangs up on a transfer that it no longer wants.
  Link.dismiss(host)
}

fn respond(client: net.Conn, head: [Text]) {
  [request, ..] = head else return
  [_, server, "shows", name, "episodes", episode, part, _] = request.split('/').list() else return
  show = Show { ..Link.show(name), episode }
  audio = show.audio()
  if show.delay > 0s { _ = tasks.sleep(show.delay) }
  service: Service = if episode == unpublished { :not_found } else { Link.service(server, name) }
  match service {
    :not_found => client.add(response_head(404, 0))
    :refuses(status) => client.add(response_head(status, 0))
    :silent => {
      Link.add_unanswered(name, 1)
      wait_for_hang_up(client)
      Link.add_unanswered(name, -1)
    }
    :sends(_) | :corrupts(_) | :only_manifest if part.starts_with("manifest") => {
      manifest = json.object().put("size", audio.size).put("sha256", checksum_of(audio)).finish()
      client.add(response_head(200, manifest.size) + manifest)
    }
    :only_manifest => client.add(response_head(404, 0))
    :sends(_) | :corrupts(_) => {
      range = head.filter_map(line => line.strip_prefix("range: bytes=")).first() else "0-"
      wanted = range.trim_suffix("-").to_int() else panic("the range is open-ended")
      from = if show.ignores_range { 0 } else { wanted }
      client.add(response_head(if from == 0 { 200 } else { 206 }, audio.size - from))
      id = Link.begin(server, name, from)
      (is_sent, _) = tasks.race(
        () => send(client, id, server, show, from) catch _ { false },
        () => wait_for_hang_up(client),
      )

      Link.end(id)

      // A server takes a moment to notice that the worker has hung up.
      if not is_sent { _ = tasks.sleep(tick) }
    }
  }
}

fn response_head(status: Int, size: Int) -> Text {
  "HTTP/1.1 {status} -\r\nconnection: close\r\ncontent-length: {size}\r\n\r\n"
}

fn wait_for_hang_up(client: net.Conn) {
  _ = client.next() catch _ { none }
}

// Returns whether it has sent it all.
fn send(client: net.Conn, id: Int, server: Str, show: Show, from: Int) -> Bool {
  audio = show.audio()
  var at = from, due = F64(from)
  while at < audio.size and tasks.sleep(tick) is :woke {
    if Link.service(server, show.name) is :not_found { break }
    due += Link.speed_of(id) * tick.float_seconds()
    to = due.to_int_clamped(at, audio.size)
    is_corrupt = Link.service(server, show.name) is :corrupts(_)
    client.add(if is_corrupt { "?".repeat(to - at) } else { audio[at..to] })
    at = to
    Link.advance(id, at)
  }

  at == audio.size
}

pub fn Show.listing(self) -> Listing {
  files: List<Text> = @repeat_files else [@name]
  Listing {
    show: @name,
    repeats: files.map(file => Recording { file, audio: @repeat() }),
    primary: "http://127.0.0.1:{port_of(@hosts.0)}/{@primary}",
    mirror: "http://127.0.0.1:{port_of(@hosts.1)}/mirror",
  }
}

pub fn Show.booking(self) -> Booking { booking(@name, @episode, @airtime()) }

pub fn schedule_of(shows: [Show]) -> Text {
  schedule_json(shows.map(show => show.listing()), shows.map(show => show.booking()))
}

// The shows have to be among those that the scene began with, though they may have been edited.
pub fn save_schedule(shows: [Show]) { write_file("schedule.json", schedule_of(shows)) }

// Runs a scene at a station that has these shows, and a line of this speed.
pub fn with_link(speed: Int, shows: [Show], scene: fn()) {
  Link.set_speed(speed)
  Link.set_shows(shows)
  library = shows.map(show => Recording { file: show.name, audio: show.repeat() })
  with_files(library, schedule_of(shows), serve, scene)
}
