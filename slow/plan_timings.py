#!/usr/bin/env python3
"""Times what --plan adds for 1,000 hosts of 30 services and six models. It may be two minutes at most.

Run it as `stet build && PROGRAM=$PWD/tmp/main slow/plan_timings.py`. It takes a few minutes.
"""
import os
import pathlib
import sys
import tempfile
import time

sys.path.insert(0, str(pathlib.Path(__file__).resolve().parent.parent / "test"))
import cases
import plans
import program


def measure(title, case):
    with program.start(case, "--plan") as process:
        next(line for line in process.stdout if line.startswith("Unsafe failures"))
        started = time.monotonic()
        lines = process.stdout.read().splitlines()[1:]
        seconds = time.monotonic() - started

    print(f"{title}: {seconds:.1f} s. {lines[-1].strip()}", flush=True)
    assert seconds <= 120
    if lines[0] not in (plans.NO_ORDER, plans.NOT_FOUND):
        plans.check_carried_out(case, lines)
    return seconds, lines


def add_rules(fleet):
    needs = ["kubernetes.io/os=linux", "kubernetes.io/arch=amd64",
             "topology.kubernetes.io/region=eu-west-1", "disk=ssd", "env=production"]
    avoids = ["lifecycle=spot", "accelerator=gpu", "role=control-plane"]
    for each in fleet["hosts"] + fleet["models"]:
        each["labels"] = needs
    fleet["hosts"][0]["labels"] = needs + avoids
    fleet["rules"] = {f"s{n}": {"needs": needs, "avoids": avoids, "one_per_host": True} for n in range(150)}


with tempfile.TemporaryDirectory() as folder:
    os.chdir(folder)
    measure("the totals rule out every order", cases.make_large_fleet(room=0, smallest=3000, step=100))
    measure("one large host is enough", cases.make_large_fleet(room=400, smallest=40_000, step=1000))
    measure("every order is searched, and none works", cases.make_large_fleet(room=400, smallest=3000, step=100))
    measure("many orders nearly work", cases.make_large_fleet(room=0, smallest=4600, step=100))

    case = cases.make_large_fleet(room=0, smallest=4700, step=40)
    with_one_rule, _ = measure("the same, with other models", case)
    add_rules(case.fleet)
    with_rules, lines = measure("the same, with a rule for every service", case)
    assert lines[1:] == [
        "  buy 1 of m2 at 1,274 each",
        "  buy 1 of m3 at 1,411 each",
        "  buy 5 of m4 at 1,548 each",
        "  buy 1 of m5 at 1,685 each",
        "  This order costs 12,110. The search ran out of steps, so a cheaper one may do."], lines

    # One rule has taken nearly a minute on slower machines, so twice that is all the room there is.
    assert with_rules <= 2 * with_one_rule
