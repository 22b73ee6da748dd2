# The rig of every script here and in slow/: a station with two real servers, at which the built
# worker, $PROGRAM, runs in real time. Each case gets a station of its own.
import concurrent.futures
import contextlib
import datetime
import hashlib
import http.server
import json
import os
import pathlib
import select
import ssl
import subprocess
import tempfile
import threading
import time

PROGRAM = os.path.abspath(os.environ["PROGRAM"])
REPEAT = b"an older episode"
DEFAULT_LEAD = 600  # the worker's own --cutoff, in seconds
PIECE = 4000  # how many bytes a slow transfer sends at a time
PATHS = {"primary": "", "mirror": "/mirror"}  # An address may have a path, or not.


def sha256(data):
    return hashlib.sha256(data).hexdigest()


def utc(timestamp):
    return datetime.datetime.fromtimestamp(timestamp, datetime.timezone.utc)


def slot_name(airtime, show):
    return f"{utc(airtime):%Y-%m-%dT%H%M%SZ}_{show}"


class Line:
    """Lets the pieces of all its transfers through at one speed, in the order that they come."""

    def __init__(self, speed):
        self.speed, self.free_at, self.lock = speed, 0, threading.Lock()

    def next_piece_at(self):
        with self.lock:
            # A sleep that ran a little over is made up for.
            self.free_at = max(self.free_at, time.monotonic() - 0.01) + PIECE / self.speed
            return self.free_at


class Call(http.server.BaseHTTPRequestHandler):
    """One request, for the `part` "manifest" or "audio" of a `show`, at the server for a `source`."""

    def do_GET(self):
        self.station, self.source = self.server.station, self.server.source
        path, _, self.show, _, self.episode, self.part = self.path.rsplit("/", 5)
        assert path == PATHS[self.source], self.path
        self.is_counted = self.server.calls.acquire(blocking=False)
        with contextlib.suppress(ConnectionError, ssl.SSLError):
            if self.is_counted:
                self.station.answer(self)
            else:
                self.refuse(self.station.status)
        self.end_call()

    def end_call(self):
        """A call ends before its last bytes are sent, or the next one could find it still open."""
        if self.is_counted:
            self.is_counted = False
            self.server.calls.release()

    def begin(self, status, length):
        self.send_response(status)
        self.send_header("Content-Length", str(length))
        if status in (429, 503):
            self.send_header("Retry-After", "120")
        self.end_headers()

    def refuse(self, status):
        self.end_call()
        self.begin(status, 3)
        self.wfile.write(b"No.")

    def hang(self, seconds=None):
        """Sends nothing for this long, or for good. Returns whether the worker has hung up first."""
        return bool(select.select([self.connection], [], [], seconds)[0])

    def send(self, seconds=0, line=None, can_resume=True, is_corrupt=False, is_cut=False):
        """Sends the manifest at once, and the audio as fast as `line` allows, or so that all of it takes `seconds`."""
        audio, checksum = self.station.recording(self.show, self.episode)
        if self.part == "manifest":
            manifest = json.dumps({"size": len(audio), "sha256": checksum}).encode()
            self.end_call()
            self.begin(200, len(manifest))
            return self.wfile.write(manifest)

        start = int(self.headers.get("Range", "bytes=0-")[len("bytes=") : -1]) if can_resume else 0
        self.station.requests.append((self.show, self.source, start))
        self.begin(206 if start else 200, len(audio) - start)
        body = memoryview(bytes(len(audio)) if is_corrupt else audio)[start : len(audio) // 2 if is_cut else None]
        began, piece = time.monotonic(), PIECE if seconds or line else len(audio)
        for at in range(0, len(body), piece):
            due = line.next_piece_at() if line else began + seconds * (at + piece) / len(audio)
            if self.hang(max(0, due - time.monotonic())):
                return
            self.wfile.write(body[at : at + piece])

    def handle(self):
        with contextlib.suppress(ConnectionError, ssl.SSLError):  # The worker may not trust the server.
            super().handle()

    def log_message(self, *_):
        pass


class Server(http.server.ThreadingHTTPServer):
    request_queue_size = 128


class Station:
    """A case may change `answer`, `status`, `size` and `lead`. Times are in seconds from its first schedule."""

    def __init__(self, folder, certificate):
        self.answer = Call.send  # what the servers do with a call
        self.status = 503  # what they say to one that's over their limit
        self.size = 1_000_000  # of any episode that `publish` wasn't told of
        self.lead = 15  # how long before airtime the cutoff is
        self.requests = []  # the show, source and first byte of each request for audio

        self.folder, self.spool, self.ready = folder, folder / "spool", folder / "spool/ready"
        self.began, self.cutoffs, self.recordings = time.time(), None, {}
        self.workers, self.servers, self.addresses = [], [], {}
        (folder / "library").mkdir()
        (folder / "library/old.mp3").write_bytes(REPEAT)
        for source in PATHS:
            self.serve(source, certificate)

    def serve(self, source, certificate=None):
        """Starts a server for this source. With a certificate's name, it serves https."""
        server = Server(("127.0.0.1", 0), Call)
        server.station, server.source, server.calls = self, source, threading.Semaphore(1000)
        if certificate:
            context = ssl.SSLContext(ssl.PROTOCOL_TLS_SERVER)
            context.load_cert_chain(f"{certificate}.pem", f"{certificate}.key")
            server.socket = context.wrap_socket(server.socket, server_side=True, do_handshake_on_connect=False)
        threading.Thread(target=server.serve_forever, args=[0.05], daemon=True).start()
        self.servers.append(server)
        scheme = "https" if certificate else "http"
        self.addresses[source] = f"{scheme}://127.0.0.1:{server.server_port}{PATHS[source]}"

    def set_limit(self, calls):
        """Each server takes this many calls at once."""
        for server in self.servers:
            server.calls = threading.Semaphore(calls)

    def publish(self, show, size, episode="7"):
        audio = os.urandom(size)
        return self.recordings.setdefault((show, episode), (audio, sha256(audio)))

    def recording(self, show, episode="7"):
        """Returns the episode's audio and its checksum."""
        return self.recordings.get((show, episode)) or self.publish(show, self.size, episode)

    def airtime(self, show):
        return self.began + self.cutoffs[show] + self.lead

    def schedule(self, cutoffs, episode="7", repeat="old.mp3", in_place=False):
        """Gives each of these shows a slot with its cutoff. The new file replaces the old, unless `in_place`."""
        if self.cutoffs is None:
            self.began = time.time()
        self.cutoffs = cutoffs
        show = {**self.addresses, "repeats": [{"file": repeat, "sha256": sha256(REPEAT)}]}
        slots = [{"show": name, "episode": episode, "airtime": utc(self.airtime(name)).isoformat()} for name in cutoffs]
        file = self.folder / ("schedule.json" if in_place else "edited.json")
        file.write_text(json.dumps({"shows": dict.fromkeys(cutoffs, show), "slots": slots}))
        file.rename(self.folder / "schedule.json")

    def start(self, *options, schedule="schedule.json"):
        command = [PROGRAM, schedule, "--library", "library", "--spool", "spool", *options]
        if self.lead != DEFAULT_LEAD:
            command += ["--cutoff", f"{self.lead}s"]
        out, log = [self.folder / f"{name}-{len(self.workers)}" for name in ["out", "log"]]
        with out.open("w") as stdout, log.open("w") as stderr:
            worker = subprocess.Popen(command, cwd=self.folder, stdout=stdout, stderr=stderr)
        worker.output, worker.log = out.read_text, log.read_text
        self.workers.append(worker)
        return worker

    def slot(self, show):
        return self.ready / slot_name(self.airtime(show), show)

    def on_air(self, show):
        with contextlib.suppress(FileNotFoundError):
            return (self.slot(show) / "audio").read_bytes()

    def has_episode(self, show, episode="7"):
        return self.on_air(show) == self.recording(show, episode)[0]

    def sources(self):
        """Checks that no draft is left and that all audio is right, and returns where each show's came from."""
        assert os.listdir(self.spool) == ["ready"]
        found = {}
        for slot in self.ready.iterdir():
            show = slot.name.split("_")[1]
            found[show] = json.loads((slot / "decision.json").read_text())["source"]
            assert self.on_air(show) == REPEAT if found[show] == "repeat" else self.has_episode(show), show
        return found

    def now(self):
        return time.time() - self.began

    def sleep_until(self, second):
        time.sleep(max(0, second - self.now()))

    def expect_by(self, second, is_done):
        while not is_done():
            assert self.now() < second, [worker.log()[-2000:] for worker in self.workers]
            time.sleep(0.01)

    def expect_within(self, seconds, is_done):
        self.expect_by(self.now() + seconds, is_done)


def run(case, *arguments, certificate=None):
    """A case is a function that takes a station, and these arguments."""
    with tempfile.TemporaryDirectory(dir=".") as folder:
        station = Station(pathlib.Path(folder).resolve(), certificate)
        try:
            case(station, *arguments)
            over = " over https" if certificate else ""
            print(f"{case.__name__}{list(arguments)} passed{over} in {station.now():.1f}s\n", end="", flush=True)
        finally:
            for worker in station.workers:
                worker.kill()
                worker.wait()
            for server in station.servers:
                server.shutdown()
                server.server_close()


def run_together(cases):
    """Takes a tuple of `run`'s arguments for each case."""
    with concurrent.futures.ThreadPoolExecutor(len(cases)) as pool:
        for result in [pool.submit(run, *case) for case in cases]:
            result.result()
