#!/usr/bin/env python3
# The places that package.stet keeps the built worker out of, which no simulated disk enforces.
import sys

sys.dont_write_bytecode = True
from station import run


def expect_refusal(worker):
    assert worker.wait(30) == 2 and worker.output() == "" and "access is denied" in worker.log(), worker.log()


def schedule_in_spool(station):
    station.schedule({"news": 60})
    station.spool.mkdir()
    (station.folder / "schedule.json").rename(station.spool / "schedule.json")
    expect_refusal(station.start(schedule="spool/schedule.json"))


def ready_links_out_of_spool(station):
    station.schedule({"news": 60})
    for name in ["spool", "elsewhere"]:
        (station.folder / name).mkdir()
    station.ready.symlink_to("../elsewhere")
    expect_refusal(station.start())


for case in [schedule_in_spool, ready_links_out_of_spool]:
    run(case)
