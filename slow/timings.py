#!/usr/bin/env python3
"""Times the cases that README.md gives times for, and checks their reports.

Run it as `stet build && PROGRAM=$PWD/tmp/main slow/timings.py`. It takes a few minutes.
"""
import os
import pathlib
import sys
import tempfile
import time

sys.path.insert(0, str(pathlib.Path(__file__).resolve().parent.parent / "test"))
import cases
import fleets
import program


def measure(title, case):
    with program.start(case, "--moves") as process:
        started = time.monotonic()
        process.communicate()
        seconds = time.monotonic() - started

    failures = fleets.check_report(case)
    unsafe_count = sum(not failure["is_safe"] for failure in failures.values())
    print(f"{title}: {seconds:.1f} s, with {unsafe_count} unsafe failures", flush=True)


def sorted_by_date(case):
    header, *rows = case.history.splitlines(keepends=True)
    rows.sort(key=lambda row: row[:len("2026-01-01")])
    return case._replace(history=header + "".join(rows))


with tempfile.TemporaryDirectory() as folder:
    os.chdir(folder)
    roomy = cases.make_fleet(host_count=1000, service_count=30, day_count=365, slack=100)
    measure("a year, a service at a time", roomy)
    measure("a year, in order of date", sorted_by_date(roomy))
    full = cases.make_fleet(host_count=1000, service_count=30, day_count=1, slack=1.2)
    measure("one day, nearly full", full)
    crowded = cases.make_fleet(host_count=100, service_count=250, day_count=1, slack=1.0)
    measure("one day, nearly full, with 250 services a host", crowded)
