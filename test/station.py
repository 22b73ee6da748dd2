# A station with two real servers, for scripts that run the built worker, $PROGRAM, in real time.
import concurrent.futures
import contextlib
import datetime
import hashlib
import http.server
import json
import os
import pathlib
import select
import subprocess
import tempfile
import threading
import time

PROGRAM = os.path.abspath(os.environ["PROGRAM"])
REPEAT = b"an older episode"
SIZE = 1_000_000
CUTOFF = 15


class Handler(http.server.BaseHTTPRequestHandler):
    def do_GET(self):
        _, _, self.show, _, episode, self.part = self.path.split("/")
        self.audio = self.server.station.audio(self.show, episode)
        self.source = self.server.source
        self.is_counted = self.server.calls.acquire(blocking=False)
        with contextlib.suppress(ConnectionError):
            if self.is_counted:
                self.server.station.answer(self)
            else:
                self.refuse(self.server.station.status)
        self.end_call()

    def end_call(self):
        """A call ends before its last bytes are sent, or the next one could find it still open."""
        if self.is_counted:
            self.is_counted = False
            self.server.calls.release()

    def begin(self, status, length):
        self.send_response(status)
        self.send_header("Content-Length", str(length))
        if status in (429, 503):
            self.send_header("Retry-After", "120")
        self.end_headers()

    def refuse(self, status):
        self.end_call()
        self.begin(status, 3)
        self.wfile.write(b"No.")

    def send(self, seconds=0, can_resume=True, is_corrupt=False, is_cut=False):
        """Sends the manifest at once, or the audio at a speed at which all of it takes this long."""
        if self.part == "manifest":
            manifest = json.dumps({"size": len(self.audio), "sha256": sha256(self.audio)}).encode()
            self.end_call()
            self.begin(200, len(manifest))
            return self.wfile.write(manifest)

        start = int(self.headers.get("Range", "bytes=0-")[len("bytes=") : -1]) if can_resume else 0
        body = bytes(len(self.audio)) if is_corrupt else self.audio
        self.begin(206 if start else 200, len(body) - start)
        began, piece = time.monotonic(), len(body) // 200
        for at in range(start, len(body) // 2 if is_cut else len(body), piece):
            due = began + seconds * (at + piece - start) / len(body)
            if select.select([self.connection], [], [], max(0, due - time.monotonic()))[0]:
                return  # The worker has hung up.
            self.wfile.write(body[at : at + piece])

    def log_message(self, *_):
        pass


class Server(http.server.ThreadingHTTPServer):
    request_queue_size = 128


def sha256(data):
    return hashlib.sha256(data).hexdigest()


class Station:
    """Each server takes `limit` calls at once, refuses others with `status`, and hands the rest to `answer`."""

    def __init__(self, folder):
        self.folder, self.spool = folder, folder / "spool"
        self.answer, self.status, self.size = Handler.send, 503, SIZE
        self.began, self.workers, self.servers, self.cutoffs = time.time(), [], {}, {}
        (folder / "library").mkdir()
        (folder / "library/old.mp3").write_bytes(REPEAT)
        for source in ["primary", "mirror"]:
            server = self.servers[source] = Server(("127.0.0.1", 0), Handler)
            server.station, server.source = self, source
            threading.Thread(target=server.serve_forever, daemon=True).start()
        self.set_limit(1000)

    def set_limit(self, calls):
        for server in self.servers.values():
            server.calls = threading.Semaphore(calls)

    def audio(self, show, episode):
        return (f"{show} {episode} ".encode() * self.size)[: self.size]

    def airtime(self, show):
        return datetime.datetime.fromtimestamp(self.began + self.cutoffs[show] + CUTOFF, datetime.timezone.utc)

    def schedule(self, cutoffs, episode="7"):
        """Takes each show's cutoff, in seconds from the start."""
        self.cutoffs = cutoffs
        addresses = {source: f"http://127.0.0.1:{server.server_port}" for source, server in self.servers.items()}
        show = {**addresses, "repeats": [{"file": "old.mp3", "sha256": sha256(REPEAT)}]}
        slots = [{"show": name, "episode": episode, "airtime": self.airtime(name).isoformat()} for name in cutoffs]
        (self.folder / "edited.json").write_text(json.dumps({"shows": dict.fromkeys(cutoffs, show), "slots": slots}))
        (self.folder / "edited.json").rename(self.folder / "schedule.json")

    def start(self, *options):
        command = [PROGRAM, "schedule.json", "--library", "library", "--spool", "spool", "--cutoff", f"{CUTOFF}s"]
        out, log = [self.folder / f"{name}-{len(self.workers)}" for name in ["out", "log"]]
        with out.open("w") as stdout, log.open("w") as stderr:
            worker = subprocess.Popen([*command, *options], cwd=self.folder, stdout=stdout, stderr=stderr)
        worker.output, worker.log = out.read_text, log.read_text
        self.workers.append(worker)
        return worker

    def slot(self, show):
        return self.spool / "ready" / f"{self.airtime(show):%Y-%m-%dT%H%M%SZ}_{show}"

    def on_air(self, show):
        with contextlib.suppress(FileNotFoundError):
            return (self.slot(show) / "audio").read_bytes()

    def has_episode(self, show, episode="7"):
        return self.on_air(show) == self.audio(show, episode)

    def now(self):
        return time.time() - self.began

    def sleep_until(self, second):
        time.sleep(max(0, second - self.now()))

    def expect_by(self, second, is_done):
        while not is_done():
            assert self.now() < second, [worker.log()[-2000:] for worker in self.workers]
            time.sleep(0.05)


def run(case, *arguments):
    with tempfile.TemporaryDirectory(dir=".") as folder:
        station = Station(pathlib.Path(folder).resolve())
        try:
            case(station, *arguments)
            print(f"{case.__name__}{list(arguments)} passed in {station.now():.0f}s\n", end="", flush=True)
        finally:
            for worker in station.workers:
                worker.kill()
                worker.wait()
            for server in station.servers.values():
                server.shutdown()


def run_together(cases):
    """Each case is a function that takes a station, and its other arguments."""
    with concurrent.futures.ThreadPoolExecutor(len(cases)) as pool:
        for result in [pool.submit(run, *case) for case in cases]:
            result.result()
