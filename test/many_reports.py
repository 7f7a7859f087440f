#!/usr/bin/env python3
# Runs the built program on all of 2026, and then a hundred times more, each with one day revised.
# The folder mustn't grow by much, and any of the reports can be named.
import datetime as dt
import pathlib

import harness

corrected = set()


def prices(date):
    return harness.steady_prices(date, date in corrected)


def readings(date):
    # Every day earns the same, but no two are alike, or they'd share their room.
    return harness.steady_readings(date, shift=date.timetuple().tm_yday)


def headline(*options):
    return harness.report("2026-01-01", "2026-12-31", *options).split("\n\n")[2]


def size_without_copies():
    return sum(path.stat().st_size for path in pathlib.Path("data").rglob("*") if path.suffix != ".txt")


harness.Server(prices, readings).start()

assert headline() == "Change since these days were last reported: +10,512,000.00"
first_size = size_without_copies()
for day in range(100):
    corrected.add(dt.date(2026, 1, 1) + dt.timedelta(days=day))
    assert headline() == "Change since these days were last reported: +200.00"

growth = size_without_copies() - first_size
assert growth <= 10_000_000, growth
assert headline("--since", "1") == "Change since report 000001: +20,000.00"
assert headline("--since", "51") == "Change since report 000051: +10,000.00"
assert headline("--since", "101") == "Change since report 000101: 0.00"
