#!/usr/bin/env python3
# Runs the built worker on a thin line and beside dead shows, with real sockets, sizes and time.
# The cases run side by side, and take about two minutes:
# `stet build && PROGRAM=tmp/main slow/thin_line.py`.
import pathlib
import sys
import time

sys.dont_write_bytecode = True
sys.path.append(str(pathlib.Path(__file__).parent.parent / "test"))
from station import Line, run_together

MEGABYTE = 1_000_000
EARLY = ["a", "b", "c"]


def work(station, cutoffs):
    """Runs the worker until it exits, and returns where each show's audio came from."""
    station.schedule(cutoffs)
    worker = station.start()
    assert worker.wait(240) == 0, worker.log()
    sources = station.sources()
    printed = [line.split() for line in worker.output().splitlines()]
    assert {slot.split("_")[1]: source for slot, source, _ in printed} == sources
    return sources


def share_line(station, speed, news_published=0):
    """The news has a minute from when it's published, and two larger shows air tomorrow."""
    line = Line(speed)
    station.size = 8 * MEGABYTE
    station.publish("news", 4 * MEGABYTE)

    def answer(call):
        if call.show == "news" and station.now() < news_published:
            return call.refuse(404)
        call.send(line=line)

    station.answer = answer
    return work(station, {"news": news_published + 60, "jazz": 86_400, "folk": 90_000})


def thin_line(station):
    sources = share_line(station, 200_000)
    assert sources == dict.fromkeys(["news", "jazz", "folk"], "primary"), sources
    for show in ["jazz", "folk"]:
        assert [start > 0 for name, _, start in station.requests if name == show] == [False, True], station.requests


def published_late(station):
    sources = share_line(station, 200_000, news_published=5)
    assert len(sources) == 3 and "repeat" not in sources.values(), sources


def wide_line(station):
    share_line(station, 2 * MEGABYTE)
    assert sorted(station.requests) == [(show, "primary", 0) for show in ["folk", "jazz", "news"]], station.requests


def slow_servers(station):
    station.size = 4 * MEGABYTE
    station.answer = lambda call: call.send(600 if call.show == "news" else 40)
    sources = work(station, {"news": 60, "second": 65})
    assert sources == {"news": "repeat", "second": "primary"}, sources


def repeats_among_four(station, cutoff, answer_early, last_seconds=5, can_resume=True):
    """Three shows come before a healthy one with the same cutoff. Returns those that got repeats."""

    def answer(call):
        if call.show in EARLY:
            return answer_early(call)
        call.send(last_seconds, can_resume=can_resume)

    station.answer = answer
    sources = work(station, dict.fromkeys(EARLY + ["last"], cutoff))
    return [show for show in station.cutoffs if sources[show] == "repeat"]


def three_hang(station):
    assert repeats_among_four(station, 60, lambda call: call.hang()) == EARLY


def three_crawl(station):
    assert repeats_among_four(station, 60, lambda call: call.send(600)) == EARLY


def three_recover(station):
    assert repeats_among_four(station, 300, lambda call: call.hang() if station.now() < 100 else call.send(5)) == []


def three_unpublished(station):
    def answer_early(call):
        time.sleep(0.2)
        call.refuse(404)

    assert repeats_among_four(station, 100, answer_early, last_seconds=30, can_resume=False) == EARLY
    assert station.requests == [("last", "primary", 0)], station.requests


cases = [thin_line, published_late, wide_line, slow_servers, three_hang, three_crawl, three_recover, three_unpublished]
run_together([(case,) for case in cases])
