#!/usr/bin/env python3
"""Times the cases that README.md gives times for, and checks their reports.

Run it as `stet build && PROGRAM=$PWD/tmp/main slow/timings.py`. It takes a few minutes.
"""
import os
import pathlib
import sys
import tempfile
import time

sys.path.insert(0, str(pathlib.Path(__file__).resolve().parent.parent / "test"))
import fleets
import program


def measure(title, fleet, peaks):
    started = time.monotonic()
    program.run(fleet, "--moves")
    seconds = time.monotonic() - started
    failures = fleets.check_report(fleet, peaks)
    unsafe_count = sum(not failure["is_safe"] for failure in failures.values())
    print(f"{title}: {seconds:.1f} s, with {unsafe_count} unsafe failures", flush=True)


def sort_history_by_date():
    path = pathlib.Path("history.csv")
    header, *rows = path.read_text().splitlines(keepends=True)
    rows.sort(key=lambda row: row[:len("2026-01-01")])
    path.write_text(header + "".join(rows))


with tempfile.TemporaryDirectory() as folder:
    os.chdir(folder)
    roomy = fleets.make_fleet(host_count=1000, service_count=30, day_count=365, slack=100)
    measure("a year, a service at a time", *roomy)
    sort_history_by_date()
    measure("a year, in order of date", *roomy)
    full = fleets.make_fleet(host_count=1000, service_count=30, day_count=1, slack=1.2)
    measure("one day, nearly full", *full)
    crowded = fleets.make_fleet(host_count=100, service_count=250, day_count=1, slack=1.0)
    measure("one day, nearly full, with 250 services a host", *crowded)
