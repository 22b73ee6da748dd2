#!/usr/bin/env python3
# Runs the built worker on a thin line and beside dead shows, with real sockets, sizes and time.
# The cases run side by side, and take about two minutes:
# `stet build && PROGRAM=tmp/main slow/thin_line.py`.
import concurrent.futures
import datetime
import hashlib
import http.server
import json
import os
import pathlib
import subprocess
import tempfile
import threading
import time

PROGRAM = os.path.abspath(os.environ["PROGRAM"])
MEGABYTE = 1_000_000
PIECE = 4000
REPEAT = b"an older episode"
TOMORROW = {"jazz": (8 * MEGABYTE, 86_400), "folk": (8 * MEGABYTE, 90_000)}


def sha256(data):
    return hashlib.sha256(data).hexdigest()


class Throttle:
    """Lets pieces through at one speed, in the order that they come."""

    def __init__(self, speed):
        self.speed, self.free_at, self.lock = speed, 0, threading.Lock()

    def wait(self):
        with self.lock:
            # A sleep that ran a little over is made up for.
            self.free_at = max(self.free_at, time.monotonic() - 0.01) + PIECE / self.speed
            until = self.free_at
        time.sleep(max(0, until - time.monotonic()))


def run(shows, line_speed=None, seconds_to_send=None, news_published=0, answer=None, can_resume=True):
    """Takes each show's size and cutoff, and returns their sources and the requests for audio.

    `answer` takes a show and the time, and may return "hang" or "unpublished"."""
    audio = {name: os.urandom(size) for name, (size, _) in shows.items()}
    line, requests, began = Throttle(line_speed), [], time.monotonic()

    class Distributor(http.server.BaseHTTPRequestHandler):
        def do_GET(self):
            _, server, _, show, _, _, part = self.path.split("/")
            if show == "news" and time.monotonic() - began < news_published:
                return self.send_error(404)

            trouble = answer and answer(show, time.monotonic() - began)
            if trouble == "hang":
                return time.sleep(60)  # The worker hangs up sooner.
            if trouble == "unpublished":
                time.sleep(0.2)
                return self.send_error(404)

            wanted = int(self.headers.get("Range", "bytes=0-")[len("bytes=") : -1])
            body, start = audio[show], wanted if can_resume else 0
            throttle = line if line_speed else Throttle(len(body) / seconds_to_send[show])
            if part == "manifest":
                body = json.dumps({"size": len(body), "sha256": sha256(body)}).encode()
            else:
                requests.append((show, server, start))

            self.send_response(206 if start else 200)
            self.send_header("Content-Length", str(len(body) - start))
            self.end_headers()
            try:
                for at in range(start, len(body), PIECE):
                    if part == "audio":
                        throttle.wait()
                    self.wfile.write(body[at : at + PIECE])
            except ConnectionError:
                pass  # The worker hangs up on a transfer that it no longer wants.

        def log_message(self, *_):
            pass

    server = http.server.ThreadingHTTPServer(("127.0.0.1", 0), Distributor)
    threading.Thread(target=server.serve_forever, daemon=True).start()
    source = {name: f"http://127.0.0.1:{server.server_port}/{name}" for name in ["primary", "mirror"]}
    source["repeats"] = [{"file": "old.mp3", "sha256": sha256(REPEAT)}]
    now = datetime.datetime.now(datetime.timezone.utc)
    slots = [
        {"show": name, "episode": "1", "airtime": (now + datetime.timedelta(minutes=10, seconds=cutoff)).isoformat()}
        for name, (_, cutoff) in shows.items()
    ]

    with tempfile.TemporaryDirectory() as temp:
        folder = pathlib.Path(temp)
        (folder / "library").mkdir()
        (folder / "library/old.mp3").write_bytes(REPEAT)
        (folder / "schedule.json").write_text(json.dumps({"shows": dict.fromkeys(shows, source), "slots": slots}))
        command = [PROGRAM, "schedule.json", "--library", "library", "--spool", "spool"]
        done = subprocess.run(command, cwd=folder, capture_output=True, text=True, timeout=240, check=True)

    print(f"{done.stderr}{done.stdout}done in {time.monotonic() - began:.0f}s\n", flush=True)
    decisions = [decision.split() for decision in done.stdout.splitlines()]
    return {slot.split("_")[1]: source for slot, source, _ in decisions}, requests


def test_thin_line():
    sources, requests = run({"news": (4 * MEGABYTE, 60), **TOMORROW}, 200_000)
    assert sources == dict.fromkeys(["news", "jazz", "folk"], "primary"), sources
    for show in TOMORROW:
        assert [start > 0 for name, _, start in requests if name == show] == [False, True], requests


def test_published_late():
    sources, _ = run({"news": (4 * MEGABYTE, 65), **TOMORROW}, 200_000, news_published=5)
    assert len(sources) == 3 and "repeat" not in sources.values(), sources


def test_wide_line():
    _, requests = run({"news": (4 * MEGABYTE, 60), **TOMORROW}, 2 * MEGABYTE)
    assert sorted(requests) == [(show, "primary", 0) for show in ["folk", "jazz", "news"]], requests


def test_slow_servers():
    shows = {"news": (4 * MEGABYTE, 60), "second": (4 * MEGABYTE, 65)}
    sources, _ = run(shows, seconds_to_send={"news": 600, "second": 40})
    assert sources == {"news": "repeat", "second": "primary"}, sources


def run_four(cutoff, early_seconds, last_seconds, **options):
    """Returns the shows that got repeats, and the last one's requests."""
    seconds = {"a": early_seconds, "b": early_seconds, "c": early_seconds, "last": last_seconds}
    sources, requests = run(dict.fromkeys(seconds, (MEGABYTE, cutoff)), seconds_to_send=seconds, **options)
    return [show for show in seconds if sources[show] == "repeat"], [one for one in requests if one[0] == "last"]


def test_three_hang():
    repeated, _ = run_four(60, 5, 5, answer=lambda show, _: show != "last" and "hang")
    assert repeated == ["a", "b", "c"], repeated


def test_three_crawl():
    repeated, _ = run_four(60, 600, 5)
    assert repeated == ["a", "b", "c"], repeated


def test_three_recover():
    repeated, _ = run_four(300, 5, 5, answer=lambda show, at: show != "last" and at < 100 and "hang")
    assert repeated == [], repeated


def test_three_unpublished():
    found = run_four(100, 5, 30, answer=lambda show, _: show != "last" and "unpublished", can_resume=False)
    assert found == (["a", "b", "c"], [("last", "primary", 0)]), found


tests = [test_thin_line, test_published_late, test_wide_line, test_slow_servers]
tests += [test_three_hang, test_three_crawl, test_three_recover, test_three_unpublished]
with concurrent.futures.ThreadPoolExecutor(len(tests)) as pool:
    for result in [pool.submit(test) for test in tests]:
        result.result()
print("passed")
