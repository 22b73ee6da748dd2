#!/usr/bin/env python3
# Runs the built worker, $PROGRAM, against two real servers, over http and then https, with
# full-size audio and a long schedule. It starts in an empty folder.
import datetime
import hashlib
import http.server
import json
import os
import pathlib
import shutil
import signal
import ssl
import subprocess
import sys
import threading
import time

MEGABYTE = 1 << 20
REPEAT = b"an older episode"
SCHEDULE = pathlib.Path("schedule.json")
COMMAND = [os.environ["PROGRAM"], SCHEDULE, "--library", "library", "--spool", "spool"]

audio = {}  # by show
faults = {}  # "cut" or "hang", by server and show. Each strikes once, halfway through the audio.
requests = []  # the server, show and first byte of each request for audio
finished = threading.Event()


def sha256(data):
    return hashlib.sha256(data).hexdigest()


class Distributor(http.server.BaseHTTPRequestHandler):
    def do_GET(self):
        _, server, _, show, _, _, part = self.path.split("/")
        if show not in audio:
            return self.send_error(404)

        body, checksum = audio[show]
        if part == "manifest":
            manifest = json.dumps({"size": len(body), "sha256": checksum}).encode()
            self.begin(200, len(manifest))
            return self.wfile.write(manifest)

        start = int(self.headers.get("Range", "bytes=0-")[len("bytes=") : -1])
        requests.append((server, show, start))
        fault = faults.pop((server, show), None)
        self.begin(206 if start else 200, len(body) - start)
        self.wfile.write(memoryview(body)[start : len(body) // 2 if fault else None])
        if fault == "hang":
            finished.wait()

    def begin(self, status, length):
        self.send_response(status)
        self.send_header("Content-Length", str(length))
        self.end_headers()

    def log_message(self, *_):
        pass


class Server(http.server.ThreadingHTTPServer):
    request_queue_size = 128

    def handle_error(self, request, address):
        # The worker hangs up on a transfer that it no longer wants, or a server that it doesn't trust.
        if not isinstance(sys.exc_info()[1], (ConnectionError, ssl.SSLError)):
            super().handle_error(request, address)


def serve(name, port, certificate=None):
    server = Server(("127.0.0.1", port), Distributor)
    if certificate:
        context = ssl.SSLContext(ssl.PROTOCOL_TLS_SERVER)
        context.load_cert_chain(f"{certificate}.pem", f"{certificate}.key")
        server.socket = context.wrap_socket(server.socket, server_side=True, do_handshake_on_connect=False)
    threading.Thread(target=server.serve_forever, daemon=True).start()
    return f"{'https' if certificate else 'http'}://127.0.0.1:{port}/{name}"


def make_certificate(name, issuer=None, host=None):
    """Writes NAME.pem and NAME.key. With no issuer, it's an authority."""
    command = f"openssl req -x509 -newkey rsa:2048 -nodes -days 2 -subj /CN={name} -out {name}.pem -keyout {name}.key"
    if issuer:
        command += f" -CA {issuer}.pem -CAkey {issuer}.key"
        command += f" -addext basicConstraints=CA:FALSE -addext subjectAltName={host}"
    subprocess.run(command.split(), check=True, capture_output=True)
    return name


def publish(show, size):
    body = os.urandom(size)
    audio[show] = (body, sha256(body))


def schedule_of(seconds_to_cutoff, now, repeat="old.mp3"):
    """Returns a schedule with one slot for each of these shows."""
    show = {**addresses, "repeats": [{"file": repeat, "sha256": sha256(REPEAT)}]}
    slots = [
        {"show": name, "episode": "1", "airtime": (now + datetime.timedelta(minutes=10, seconds=seconds)).isoformat()}
        for name, seconds in seconds_to_cutoff.items()
    ]
    return json.dumps({"shows": {name: show for name in seconds_to_cutoff}, "slots": slots})


def start_worker(seconds_to_cutoff, *options, repeat="old.mp3", log=None):
    """Starts the worker on a new spool."""
    shutil.rmtree("spool", ignore_errors=True)
    requests.clear()
    SCHEDULE.write_text(schedule_of(seconds_to_cutoff, datetime.datetime.now(datetime.timezone.utc), repeat))
    workers.append(subprocess.Popen([*COMMAND, *options], stdout=subprocess.DEVNULL, stderr=log))
    return workers[-1]


def wait_until(is_done):
    deadline = time.monotonic() + 50
    while not is_done():
        assert time.monotonic() < deadline
        time.sleep(0.05)


def sources():
    """Checks every slot's audio, and returns where each show's came from."""
    assert os.listdir("spool") == ["ready"]
    found = {}
    for slot in pathlib.Path("spool/ready").iterdir():
        show = slot.name.split("_")[1]
        found[show] = json.loads((slot / "decision.json").read_text())["source"]
        assert (slot / "audio").read_bytes() == (REPEAT if found[show] == "repeat" else audio[show][0]), show
    return found


def test_full_size_show():
    publish("long", 300 * MEGABYTE)  # over two hours at 320 kbit/s
    assert start_worker({"long": 600}, "--stall", "1m").wait(120) == 0
    assert sources() == {"long": "primary"}


def test_long_check():
    """The check of this repeat would take many minutes, though it takes no room."""
    with open("library/huge.mp3", "wb") as huge:
        huge.truncate(1_000_000 * MEGABYTE)

    publish("long", 300 * MEGABYTE)
    assert start_worker({"long": 600}, "--stall", "1m", repeat="huge.mp3").wait(120) == 0
    assert sources() == {"long": "primary"}
    os.remove("library/huge.mp3")


def test_broken_transfers():
    for show in ["stalls", "breaks", "misses"]:
        publish(show, 20 * MEGABYTE)
    faults["primary", "stalls"] = "hang"
    for server in addresses:
        faults[server, "breaks"] = "cut"
        faults[server, "misses"] = "hang"

    # "misses" reaches its cutoff before either of its transfers can time out.
    worker = start_worker({"stalls": 500, "breaks": 400, "misses": 3}, "--stall", "2s")
    assert worker.wait(120) == 0
    found = sources()
    resumed_from = found.pop("breaks")
    assert (resumed_from, "breaks", 10 * MEGABYTE) in requests, requests
    assert found == {"stalls": "mirror", "misses": "repeat"}, found


def test_stop():
    publish("done", MEGABYTE)
    publish("halfway", 20 * MEGABYTE)
    faults["primary", "halfway"] = "hang"
    worker = start_worker({"done": 500, "halfway": 600}, "--stall", "1m")

    spool = pathlib.Path("spool")
    wait_until(lambda: any(spool.glob("ready/*_done")) and ("primary", "halfway", 0) in requests)

    worker.terminate()
    assert worker.wait(30) == -signal.SIGTERM
    assert sources() == {"done": "primary"}


def test_long_schedule():
    # Six weeks of hourly shows. Every tenth is never published, and those are due at once.
    shows = {f"show-{n}": 3600 * n if n % 10 else 2 for n in range(1000)}
    expected = {show: "repeat" if seconds == 2 else "primary" for show, seconds in shows.items()}
    for show, source in expected.items():
        if source == "primary":
            publish(show, 10_000)

    assert start_worker(shows, "--stall", "1m").wait(240) == 0
    assert sources() == expected


def test_check_without_spool():
    shutil.rmtree("spool")
    SCHEDULE.write_text(schedule_of({"absent": 0}, datetime.datetime.now(datetime.timezone.utc)))
    assert subprocess.check_output([*COMMAND, "--check"], text=True).endswith("_absent waiting 1\n")
    assert not os.path.exists("spool")


def test_watch():
    """A thousand unpublished slots move on by ten with each way of saving the file."""
    log = pathlib.Path("watch.log")
    with log.open("w") as output:
        worker = start_worker({}, "--watch", log=output)
    wait_until(lambda: os.path.exists("spool"))

    publish("added", MEGABYTE)
    now = datetime.datetime.now(datetime.timezone.utc)
    for version, way in enumerate(["rename", "rewrite", "recreate", "rename", "rewrite"]):
        shows = {f"absent-{n}": 30 * 86_400 + n for n in range(10 * version, 10 * version + 1000)}
        text = schedule_of({**shows, "absent": 5, "added": 600}, now)
        if way == "recreate":
            SCHEDULE.unlink()
            wait_until(lambda: "no such file" in log.read_text())
        if way == "rename":
            pathlib.Path("edited.json").write_text(text)
            os.rename("edited.json", SCHEDULE)
        else:
            SCHEDULE.write_text(text)
        wait_until(lambda: log.read_text().count("the schedule changed") == version + 1)

    assert log.read_text().count("10 added, 10 removed, 0 changed") == 4
    wait_until(lambda: len(os.listdir("spool/ready")) == 2)
    [decision] = pathlib.Path("spool/ready").glob("*_absent/decision.json")
    assert decision.stat().st_mtime - now.timestamp() < 5 + 2

    states = [line.split()[1] for line in subprocess.check_output([*COMMAND, "--check"], text=True).splitlines()]
    assert states == ["repeat", "primary"] + ["waiting"] * 1000
    worker.terminate()
    assert worker.wait(30) == -signal.SIGTERM
    assert sources() == {"absent": "repeat", "added": "primary"}


def test_impostors():
    """Servers that have the show, but whose certificates are from a stranger or for another host."""
    publish("news", MEGABYTE)
    stranger = make_certificate("forged", make_certificate("stranger"), "IP:127.0.0.1")
    misnamed = make_certificate("misnamed", "authority", "DNS:other.example")
    addresses["primary"] = serve("primary", port + 4, stranger)
    assert start_worker({"news": 600}).wait(60) == 0
    assert sources() == {"news": "mirror"} and requests == [("mirror", "news", 0)], requests

    addresses["mirror"] = serve("mirror", port + 5, misnamed)
    assert start_worker({"news": 2}).wait(60) == 0
    assert sources() == {"news": "repeat"} and requests == [], requests


def run(scheme, tests):
    for test in tests:
        began = time.monotonic()
        test()
        print(f"{test.__name__} passed over {scheme} in {time.monotonic() - began:.1f}s")


port = int(os.environ["PORT"])
workers = []
os.mkdir("library")
pathlib.Path("library/old.mp3").write_bytes(REPEAT)
for_both = [test_full_size_show, test_broken_transfers, test_stop, test_long_schedule]
try:
    addresses = {"primary": serve("primary", port), "mirror": serve("mirror", port + 1)}
    run("http", for_both + [test_long_check, test_check_without_spool, test_watch])

    if not shutil.which("openssl"):
        pathlib.Path(os.environ["SKIP_FILE"]).write_text("https needs openssl, to make certificates")
        sys.exit()

    trusted = make_certificate("server", make_certificate("authority"), "IP:127.0.0.1")
    os.environ["SSL_CERT_FILE"] = os.path.abspath("authority.pem")
    addresses = {"primary": serve("primary", port + 2, trusted), "mirror": serve("mirror", port + 3, trusted)}
    run("https", for_both + [test_impostors])
finally:
    finished.set()
    for worker in workers:
        worker.kill()
