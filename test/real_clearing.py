#!/usr/bin/env python3
# Runs the built worker, $PROGRAM, with --keep on a real disk. It starts in an empty folder.
import datetime
import hashlib
import json
import os
import pathlib
import shutil
import signal
import subprocess
import time

REPEAT = b"an older episode"
READY = pathlib.Path("spool/ready")
COMMAND = [os.environ["PROGRAM"], "schedule.json", "--library", "library", "--spool", "spool", "--keep", "1h"]


def name_of(airtime, show):
    return f"{datetime.datetime.fromtimestamp(airtime, datetime.timezone.utc):%Y-%m-%dT%H%M%SZ}_{show}"


def leave_folder(name):
    (READY / name).mkdir(parents=True)
    for file in ["audio", "decision.json"]:
        (READY / name / file).write_text(name)
    return name


def leave_old_folders(count):
    in_2020 = 1_577_836_800
    return [leave_folder(name_of(in_2020 + 3600 * n, "jazz")) for n in range(count)]


def write_schedule(airtimes):
    """The news has these slots, and its servers can't be reached."""
    repeats = [{"file": "old.mp3", "sha256": hashlib.sha256(REPEAT).hexdigest()}]
    news = {"primary": "http://127.0.0.1:9", "mirror": "http://127.0.0.1:9", "repeats": repeats}
    times = [datetime.datetime.fromtimestamp(airtime, datetime.timezone.utc).isoformat() for airtime in airtimes]
    slots = [{"show": "news", "episode": "1", "airtime": airtime} for airtime in times]
    pathlib.Path("schedule.json").write_text(json.dumps({"shows": {"news": news}, "slots": slots}))


def start_worker(*options):
    with open("log", "w") as log:
        workers.append(subprocess.Popen([*COMMAND, *options], stdout=subprocess.DEVNULL, stderr=log))
    return workers[-1]


def cleared():
    lines = pathlib.Path("log").read_text().splitlines()
    return [line.split(":")[0] for line in lines if line.endswith(": cleared")]


def wait_until(deadline, is_done):
    while not is_done():
        assert time.time() < deadline
        time.sleep(0.01)


def test_links():
    """Links to the library, and within the spool, both beside a due folder and inside it."""
    [old] = leave_old_folders(1)
    saved = leave_folder("saved")
    links = {"2020-03-01T180000Z_out": "../../library", "2020-03-01T180000Z_in": saved, "2020-03-01T180000Z_no": "no"}
    for name, target in links.items():
        (READY / name).symlink_to(target)
        (READY / old / name).symlink_to(f"../{target}")

    write_schedule([])
    assert start_worker().wait(30) == 0
    assert pathlib.Path("log").read_text() == f"{old}: cleared\n"
    assert set(os.listdir(READY)) == {saved, *links}
    assert os.listdir("library") == ["old.mp3"] and len(os.listdir(READY / saved)) == 2


def test_stop():
    """Each folder is whole or logged after a stop, and the next run clears the rest."""
    old = leave_old_folders(5000)
    write_schedule([])
    worker = start_worker("--watch")
    wait_until(time.time() + 30, cleared)
    worker.terminate()
    assert worker.wait(30) == -signal.SIGTERM

    left = sorted(os.listdir(READY))
    assert cleared() + left == old and all(len(os.listdir(READY / name)) == 2 for name in left)
    assert start_worker().wait(60) == 0
    assert cleared() == left and os.listdir(READY) == []


def test_running_worker():
    old = leave_old_folders(5000)
    start = time.time()
    recent = leave_folder(name_of(start - 3580, "folk"))
    airtime = start + 601
    news = name_of(airtime, "news")
    write_schedule([airtime])
    worker = start_worker("--watch")

    wait_until(start + 3, (READY / news).exists)
    assert (READY / news / "audio").read_bytes() == REPEAT
    time.sleep(start + 15 - time.time())
    assert (READY / recent).exists()

    wait_until(start + 80, lambda: recent in cleared())
    worker.terminate()
    assert worker.wait(30) == -signal.SIGTERM
    assert os.listdir(READY) == [news] and cleared() == old + [recent]


workers = []
os.mkdir("library")
pathlib.Path("library/old.mp3").write_bytes(REPEAT)
try:
    for test in [test_links, test_stop, test_running_worker]:
        began = time.monotonic()
        test()
        shutil.rmtree("spool")
        print(f"{test.__name__} passed in {time.monotonic() - began:.1f}s")
finally:
    for worker in workers:
        worker.kill()
