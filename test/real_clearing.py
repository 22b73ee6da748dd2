#!/usr/bin/env python3
# Runs the built worker with --keep on a real disk.
import os
import signal
import sys

sys.dont_write_bytecode = True
from station import DEFAULT_LEAD, REPEAT, run, slot_name

KEEP = ["--keep", "1h"]


def leave_folder(station, name):
    (station.ready / name).mkdir(parents=True)
    for file in ["audio", "decision.json"]:
        (station.ready / name / file).write_text(name)
    return name


def leave_old_folders(station, count):
    in_2020 = 1_577_836_800
    return [leave_folder(station, slot_name(in_2020 + 3600 * n, "jazz")) for n in range(count)]


def cleared(worker):
    return [line.split(":")[0] for line in worker.log().splitlines() if line.endswith(": cleared")]


def links(station):
    """Links to the library, and within the spool, both beside a due folder and inside it."""
    [old] = leave_old_folders(station, 1)
    saved = leave_folder(station, "saved")
    targets = {"2020-03-01T180000Z_out": "../../library", "2020-03-01T180000Z_in": saved, "2020-03-01T180000Z_no": "no"}
    for name, target in targets.items():
        (station.ready / name).symlink_to(target)
        (station.ready / old / name).symlink_to(f"../{target}")

    station.schedule({})
    worker = station.start(*KEEP)
    assert worker.wait(30) == 0 and worker.log() == f"{old}: cleared\n"
    assert set(os.listdir(station.ready)) == {saved, *targets}
    assert os.listdir(station.folder / "library") == ["old.mp3"] and len(os.listdir(station.ready / saved)) == 2


def stop(station):
    """Each folder is whole or logged after a stop, and the next run clears the rest."""
    old = leave_old_folders(station, 5000)
    station.schedule({})
    first = station.start(*KEEP, "--watch")
    station.expect_by(30, lambda: cleared(first))
    first.terminate()
    assert first.wait(30) == -signal.SIGTERM

    left = sorted(os.listdir(station.ready))
    assert cleared(first) + left == old and all(len(os.listdir(station.ready / name)) == 2 for name in left)
    second = station.start(*KEEP)
    assert second.wait(60) == 0
    assert cleared(second) == left and os.listdir(station.ready) == []


def running_worker(station):
    old = leave_old_folders(station, 5000)
    station.addresses = dict.fromkeys(station.addresses, "http://127.0.0.1:9")  # Nothing listens there.
    station.lead = DEFAULT_LEAD
    station.schedule({"news": 1})
    recent = leave_folder(station, slot_name(station.began - 3580, "folk"))
    worker = station.start(*KEEP, "--watch")

    station.expect_by(3, station.slot("news").exists)
    assert station.on_air("news") == REPEAT
    station.sleep_until(15)
    assert (station.ready / recent).exists()

    station.expect_by(80, lambda: recent in cleared(worker))
    worker.terminate()
    assert worker.wait(30) == -signal.SIGTERM
    assert os.listdir(station.ready) == [station.slot("news").name] and cleared(worker) == old + [recent]


for case in [links, stop, running_worker]:
    run(case)
