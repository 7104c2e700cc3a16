#!/usr/bin/env python3
"""Runs the built program on large fleets and on untidy ones, and checks what it prints against test/model.py."""
import itertools

import cases
import model
import program
import report
from model import may_take, overloads, pooled_shortage, survivors_of, total, weigh


def read_report(case):
    """Runs the program, and returns its report, once the summary and the exit code are seen to agree with it."""
    output, exit_code = program.run(case, "--moves")
    printed = report.parse(output)
    assert list(printed.failures) == [host["name"] for host in case.fleet["hosts"]]
    unsafe_count = sum(not each["is_safe"] for each in printed.failures.values())
    assert (exit_code, printed.summary) == (
        (1, f"Unsafe failures: {unsafe_count} of {len(printed.failures)}.\n") if unsafe_count
        else (0, "The cluster survives the loss of any one host.\n"))
    return printed


def check_report(case):
    """Runs the program, checks all of its report, and returns what that says of each failure."""
    table, notes, failures, _ = read_report(case)
    fleet, peaks = case.fleet, model.find_peaks(case)
    loads = {name: total(services.values()) for name, services in peaks.items()}
    for row, host in zip(table, fleet["hosts"], strict=True):
        cpu, memory = loads[host["name"]]
        assert row == (host["name"], cpu, host["cpu_millicores"], memory, host["memory_mb"]), row

    assert notes == model.note_lines(case), notes

    for failed, failure in failures.items():
        survivors = survivors_of(fleet, failed)
        left = [(service, demand) for service, _, demand in failure["moves"]] + failure["stranded"]
        assert sorted(left) == sorted(peaks[failed].items()), f"{failed}: load was lost or invented"
        for service, to, _ in failure["moves"]:
            assert may_take(fleet, peaks, service, survivors[to])
        for service, _ in failure["stranded"]:
            assert not any(may_take(fleet, peaks, service, host) for host in survivors.values())

        over = overloads(survivors, loads, failure["moves"])
        assert failure["over"] == over, failed
        assert failure["is_safe"] == (not over and not failure["stranded"]), failed
        assert set(failure["add"]) <= set(survivors) and bool(failure["add"]) == bool(over)
        for name, excess in over.items():
            assert all(added >= needed for added, needed in zip(failure["add"][name], excess))

        # The least that's on offer is what the report's own moves need. If the survivors lack that
        # much in all, no placement could need less, and the report has to say so.
        assert failure["offers_overloads"] == (failure["add"] != over), f"{failed}: less would do"
        if over and weigh(over) == weigh(pooled_shortage(survivors, loads, failure["moves"])):
            assert failure["is_smallest"], f"{failed}: the smallest isn't called so"

        if "may_do" in failure:
            is_short = overloads(survivors, loads, []) or pooled_shortage(survivors, loads, failure["moves"])
            assert failure["may_do"] == ("less" if is_short else "less or none"), f"{failed}: wrong caveat"

    return failures


def check_smallest(case, failures):
    """Compares each suggestion with what every allowed placement would need."""
    fleet, peaks = case.fleet, model.find_peaks(case)
    loads = {name: total(services.values()) for name, services in peaks.items()}
    for failed, failure in failures.items():
        survivors = survivors_of(fleet, failed)
        choices = [
            [(service, name, demand) for name, host in survivors.items()
             if may_take(fleet, peaks, service, host)]
            for service, demand in peaks[failed].items()]
        placements = itertools.product(*filter(None, choices))
        least = min(weigh(overloads(survivors, loads, moves)) for moves in placements)
        assert weigh(failure["add"]) == least and failure["is_smallest"] == (least > 0), failed


def check_suggestions(case, failures):
    for failed, failure in failures.items():
        grown = case.copy()
        for host in grown.fleet["hosts"]:
            cpu, memory = failure["add"].get(host["name"], (0, 0))
            host["cpu_millicores"] += cpu
            host["memory_mb"] += memory
        again = read_report(grown).failures
        assert not again[failed]["over"], f"{failed}: still overloaded with the suggested capacity"
        assert again[failed]["is_safe"] == (not failure["stranded"])


def main():
    for make in (cases.make_borderline_fleet, cases.make_seasonal_fleet):
        case = make()
        check_report(case)
        case = cases.with_limits(case, seed=1)
        check_report(case)
        notes = model.find_notes(case)
        assert notes["is_cut"] & notes["omits_rise"] and notes["is_cut"] - notes["omits_rise"]
        assert notes["is_above_limit"] - notes["is_cut"] and notes["is_cut"] - notes["is_above_limit"]

    # The second hundred of these have limits.
    seen, cut_count, lags = [], 0, set()
    for seed in range(200):
        case = cases.make_untidy_fleet(seed)
        if seed >= 100:
            case = cases.with_limits(case, seed)
        cut_count += len(model.find_notes(case)["is_cut"])
        lags.update(model.days_behind(case).values())
        try:
            failures = check_report(case)
            check_smallest(case, failures)
            check_suggestions(case, failures)
        except AssertionError as error:
            raise AssertionError(f"the untidy fleet with seed {seed}") from error
        seen += failures.values()

    # Each kind of outcome has to be common, or the checks above would say little about it.
    for kind in ("is_safe", "stranded", "over"):
        assert sum(bool(failure[kind]) for failure in seen) >= 60, kind
    assert cut_count >= 100 and lags >= {6, 7, 8}

    # These are short of room, and have too many services for an exact fit to be found again.
    # In the last, the first search runs out of steps too.
    seen = []
    shapes = [*itertools.product([3, 4, 5], [30, 50], [0.5, 0.9]), (8, 30, 1.0)]
    for host_count, service_count, slack in shapes:
        case = cases.make_fleet(host_count, service_count, day_count=1, slack=slack)
        failures = check_report(case)
        check_suggestions(case, failures)
        seen += [failure for failure in failures.values() if failure["offers_overloads"]]
    assert {failure["is_smallest"] for failure in seen} == {True, False}

    # This one is so full that the search runs out of steps.
    case = cases.make_fleet(host_count=8, service_count=30, day_count=14, slack=1.2)
    failures = check_report(case)
    assert any(not failure["is_safe"] for failure in failures.values())
    check_suggestions(case, failures)

    # This one has 2.7 million rows.
    case = cases.make_fleet(host_count=1000, service_count=30, day_count=90, slack=100)
    failures = check_report(case)
    assert all(failure["is_safe"] for failure in failures.values())


if __name__ == "__main__":
    main()
