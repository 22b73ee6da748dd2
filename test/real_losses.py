#!/usr/bin/env python3
# Takes the spool, ready/ and slots' folders away from the built worker, on a real disk.
import shutil
import sys
import time

sys.dont_write_bytecode = True
from station import REPEAT, run, run_together


def lose(folder, way):
    if way == "moved":
        folder.rename(folder.parent.parent / "archive" if folder.name == "ready" else folder.parent / "archive")
    else:
        shutil.rmtree(folder)


def forgotten_worker(station, way):
    calls = []

    def answer(call):
        if call.source == "mirror" or (call.part == "audio" and station.now() < 5):
            return call.refuse(404)
        if call.part == "manifest":
            return call.send()
        calls.append(call)
        number = len(calls)
        time.sleep({1: 2, 2: 4}.get(number, 0))
        call.send(is_cut=number == 2)

    station.answer = answer
    station.schedule({"news": 60})
    first = station.start("--watch")
    station.expect_by(5, lambda: "the mirror failed" in first.log())
    station.sleep_until(1.3)
    lose(station.spool, way)
    second = station.start("--watch")
    assert first.wait(5) == 2 and first.log().endswith("the spool is gone\n")
    station.sleep_until(30)
    assert station.has_episode("news") and second.poll() is None and first.output() == ""


def replaced_during_download(station):
    station.answer = lambda call: call.send(6)
    station.schedule({"news": 20})
    first = station.start()
    station.expect_by(5, (station.spool / ".drafts").exists)
    station.sleep_until(2)
    lose(station.spool, "moved")
    second = station.start()
    assert first.wait(5) == 2 and first.output() == ""
    assert second.wait(20) == 0 and second.output().endswith(" primary 7\n") and station.has_episode("news")
    assert [path.name for path in (station.folder / "archive").rglob("*")] == ["ready"]


def relinked_spool(station):
    for name in ["one", "other"]:
        (station.folder / name).mkdir()
    station.spool.symlink_to("one")
    station.schedule({"news": 60})
    worker = station.start("--watch")
    station.expect_by(5, worker.output)
    station.spool.unlink()
    station.spool.symlink_to("other")
    assert worker.wait(5) == 2 and not any(station.spool.iterdir())


def lost_ready(station, way):
    station.answer = lambda call: call.refuse(404) if call.show == "news" and station.now() < 3 else call.send()
    station.schedule({"jazz": 30, "news": 25})
    worker = station.start("--watch")
    station.expect_by(5, worker.output)
    lose(station.ready, way)
    station.expect_by(15, lambda: station.has_episode("jazz") and station.has_episode("news"))
    assert worker.poll() is None and worker.log().count("ready/ is missing") == 1
    if way == "moved":
        assert (station.folder / "archive" / station.slot("jazz").name / "audio").stat().st_size == station.size


def corrected_episode(station):
    station.schedule({"news": 25})
    worker = station.start("--watch")
    station.expect_by(5, worker.output)
    station.schedule({"news": 25}, episode="8")
    lose(station.slot("news"), "removed")
    station.expect_by(12, lambda: station.has_episode("news", "8"))

    station.sleep_until(27)
    lose(station.slot("news"), "removed")
    station.expect_by(33, lambda: worker.output().count("\n") == 3)
    assert station.on_air("news") == REPEAT and worker.log().count("its folder is gone") == 2


def long_schedule(station):
    station.size = 10_000
    station.schedule({f"show-{n}": 3600 * (n + 1) for n in range(1000)})
    worker = station.start("--watch")
    station.expect_by(120, lambda: worker.output().count("\n") == 1000)
    lose(station.ready, "moved")
    station.expect_within(5, lambda: worker.log().count("its folder is gone") == 1000)
    station.expect_within(120, lambda: worker.output().count("\n") == 2000)
    assert all(station.has_episode(show) for show in station.cutoffs)


ways = [(case, way) for case in [forgotten_worker, lost_ready] for way in ["moved", "removed"]]
run_together(ways + [(replaced_during_download,), (relinked_spool,), (corrected_episode,)])
run(long_schedule)
