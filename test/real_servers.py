#!/usr/bin/env python3
# Runs the built worker against two real servers, over http and then https, with full-size audio and
# a long schedule.
import os
import pathlib
import shutil
import signal
import subprocess
import sys

sys.dont_write_bytecode = True
from station import DEFAULT_LEAD, run

MEGABYTE = 1 << 20


def serve_published(station, faults=()):
    """`faults` has "cut" or "hang", by source and show. Each strikes once, halfway through the audio."""
    pending = dict(faults)

    def answer(call):
        if (call.show, call.episode) not in station.recordings:
            return call.refuse(404)
        fault = call.part == "audio" and pending.pop((call.source, call.show), None)
        call.send(is_cut=bool(fault))
        if fault == "hang":
            call.hang()

    station.answer, station.lead = answer, DEFAULT_LEAD


def make_certificate(name, issuer=None, host=None):
    """Writes NAME.pem and NAME.key. With no issuer, it's an authority."""
    command = f"openssl req -x509 -newkey rsa:2048 -nodes -days 2 -subj /CN={name} -out {name}.pem -keyout {name}.key"
    if issuer:
        command += f" -CA {issuer}.pem -CAkey {issuer}.key"
        command += f" -addext basicConstraints=CA:FALSE -addext subjectAltName={host}"
    subprocess.run(command.split(), check=True, capture_output=True)
    return name


def full_size_show(station, repeat="old.mp3"):
    serve_published(station)
    station.publish("long", 300 * MEGABYTE)  # over two hours at 320 kbit/s
    station.schedule({"long": 600}, repeat=repeat)
    assert station.start("--stall", "1m").wait(120) == 0
    assert station.sources() == {"long": "primary"}


def long_check(station):
    """The check of this repeat would take many minutes, though it takes no room."""
    with (station.folder / "library/huge.mp3").open("wb") as huge:
        huge.truncate(1_000_000 * MEGABYTE)

    full_size_show(station, repeat="huge.mp3")


def broken_transfers(station):
    faults = {("primary", "stalls"): "hang"}
    for source in station.addresses:
        faults[source, "breaks"] = "cut"
        faults[source, "misses"] = "hang"
    serve_published(station, faults)
    for show in ["stalls", "breaks", "misses"]:
        station.publish(show, 20 * MEGABYTE)

    # "misses" reaches its cutoff before either of its transfers can time out.
    station.schedule({"stalls": 500, "breaks": 400, "misses": 3})
    assert station.start("--stall", "2s").wait(120) == 0
    found = station.sources()
    resumed_from = found.pop("breaks")
    assert ("breaks", resumed_from, 10 * MEGABYTE) in station.requests, station.requests
    assert found == {"stalls": "mirror", "misses": "repeat"}, found


def stop(station):
    serve_published(station, {("primary", "halfway"): "hang"})
    station.publish("done", MEGABYTE)
    station.publish("halfway", 20 * MEGABYTE)
    station.schedule({"done": 500, "halfway": 600})
    worker = station.start("--stall", "1m")
    station.expect_by(50, lambda: station.slot("done").exists() and ("halfway", "primary", 0) in station.requests)

    worker.terminate()
    assert worker.wait(30) == -signal.SIGTERM
    assert station.sources() == {"done": "primary"}


def long_schedule(station):
    # Six weeks of hourly shows. Every tenth is never published, and those are due at once.
    shows = {f"show-{n}": 3600 * n if n % 10 else 2 for n in range(1000)}
    expected = {show: "repeat" if seconds == 2 else "primary" for show, seconds in shows.items()}
    serve_published(station)
    for show, source in expected.items():
        if source == "primary":
            station.publish(show, 10_000)

    station.schedule(shows)
    assert station.start("--stall", "1m").wait(240) == 0
    assert station.sources() == expected


def check(station):
    checker = station.start("--check")
    assert checker.wait(50) == 0
    return checker.output()


def check_without_spool(station):
    station.schedule({"absent": 0})
    assert check(station).endswith("_absent waiting 7\n")
    assert not station.spool.exists()


def watch(station):
    """A thousand unpublished slots move on by ten with each way of saving the file."""
    serve_published(station)
    station.publish("added", MEGABYTE)
    station.schedule({})
    worker = station.start("--watch")
    station.expect_within(50, station.spool.exists)

    for version, way in enumerate(["rename", "rewrite", "recreate", "rename", "rewrite"]):
        if way == "recreate":
            (station.folder / "schedule.json").unlink()
            station.expect_within(50, lambda: "no such file" in worker.log())
        shows = {f"absent-{n}": 30 * 86_400 + n for n in range(10 * version, 10 * version + 1000)}
        station.schedule({**shows, "absent": 5, "added": 600}, in_place=way != "rename")
        station.expect_within(50, lambda: worker.log().count("the schedule changed") == version + 1)

    assert worker.log().count("10 added, 10 removed, 0 changed") == 4
    station.expect_within(50, lambda: len(os.listdir(station.ready)) == 2)
    assert (station.slot("absent") / "decision.json").stat().st_mtime - station.began < 5 + 2

    states = [line.split()[1] for line in check(station).splitlines()]
    assert states == ["repeat", "primary"] + ["waiting"] * 1000
    worker.terminate()
    assert worker.wait(30) == -signal.SIGTERM
    assert station.sources() == {"absent": "repeat", "added": "primary"}


def impostors(station):
    """Servers that have the show, but whose certificates are from a stranger or for another host."""
    station.serve("primary", make_certificate("forged", make_certificate("stranger"), "IP:127.0.0.1"))
    station.schedule({"news": 600})
    assert station.start().wait(60) == 0
    assert station.sources() == {"news": "mirror"} and station.requests == [("news", "mirror", 0)], station.requests

    shutil.rmtree(station.spool)
    station.requests.clear()
    station.serve("mirror", make_certificate("misnamed", "authority", "DNS:other.example"))
    station.schedule({"news": station.now() + 2})
    assert station.start().wait(60) == 0
    assert station.sources() == {"news": "repeat"} and station.requests == [], station.requests


for_both = [full_size_show, broken_transfers, stop, long_schedule]
for case in for_both + [long_check, check_without_spool, watch]:
    run(case)

if not shutil.which("openssl"):
    pathlib.Path(os.environ["SKIP_FILE"]).write_text("https needs openssl, to make certificates")
    sys.exit()

trusted = make_certificate("server", make_certificate("authority"), "IP:127.0.0.1")
os.environ["SSL_CERT_FILE"] = os.path.abspath("authority.pem")
for case in for_both + [impostors]:
    run(case, certificate=trusted)
