#!/usr/bin/env python3
# Runs the built worker against real servers that limit their calls or send the wrong bytes.
# The cases run side by side, and take about seven minutes:
# `stet build && PROGRAM=tmp/main slow/bad_servers.py`.
import pathlib
import sys

sys.dont_write_bytecode = True
sys.path.append(str(pathlib.Path(__file__).parent.parent / "test"))
from station import REPEAT, run_together

TOMORROW = {"jazz": 86_400, "folk": 90_000}
CORRUPT = ["bad-1", "bad-2", "bad-3"]


def limited_calls(station, limit, status, is_added):
    def answer(call):
        if (limit == 2 and call.source == "mirror") or (call.show == "news" and station.now() < 5):
            return call.refuse(404)
        call.send(2 if call.show == "news" else 120)

    station.answer, station.status = answer, status
    station.set_limit(limit)
    station.schedule(TOMORROW if is_added else {"news": 90, **TOMORROW})
    station.start(*["--watch"] * is_added)
    station.sleep_until(5)
    station.schedule({"news": 90, **TOMORROW})
    station.expect_by(45, lambda: station.has_episode("news"))
    station.expect_by(400, lambda: all(station.has_episode(show) for show in TOMORROW))


def always_refused(station):
    station.answer = lambda call: call.refuse(503) if call.show == "news" else call.send(30, can_resume=False)
    station.schedule({"news": 90, "jazz": 86_400})
    worker = station.start()
    station.expect_by(60, lambda: station.has_episode("jazz"))
    assert worker.wait(92 - station.now()) == 0 and station.on_air("news") == REPEAT


def slow_bad_copies(station):
    station.answer = lambda call: call.send(40, is_corrupt=True) if call.show in CORRUPT else call.send(20)
    station.schedule(dict.fromkeys(CORRUPT + ["jazz"], 200))
    assert station.start().wait(202) == 0 and station.has_episode("jazz")
    assert all(station.on_air(show) == REPEAT for show in CORRUPT)


def quick_bad_copies(station, is_put_right):
    def answer(call):
        if call.show == "jazz":
            return call.send(70, can_resume=False)
        call.send(1, is_corrupt=not is_put_right or station.now() < 100)

    station.answer = answer
    station.schedule(dict.fromkeys(CORRUPT + ["jazz"], 400))
    worker = station.start()
    station.expect_by(100, lambda: station.has_episode("jazz"))
    assert worker.wait(402 - station.now()) == 0
    assert all(station.has_episode(show) if is_put_right else station.on_air(show) == REPEAT for show in CORRUPT)


limits = [(1, 503, False), (1, 429, False), (2, 503, False), (1, 503, True)]
run_together(
    [(limited_calls, *limit) for limit in limits]
    + [(always_refused,), (slow_bad_copies,), (quick_bad_copies, False), (quick_bad_copies, True)]
)
