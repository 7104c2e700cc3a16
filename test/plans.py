#!/usr/bin/env python3
"""Runs the built program with --plan, carries out each plan, and checks the fleet again."""
import itertools
import re

import cases
import program
import report
from model import find_peaks, may_take, survivors_of, total

NO_ORDER = "No order of up to 8 hosts makes every failure safe."
NOT_FOUND = "No order was found. The search ran out of steps, so one may exist."


def run_plan(case, *options):
    """Returns the plan's lines, and checks that --plan changes nothing else."""
    usual, exit_code = program.run(case, *options)
    output, plan_exit_code = program.run(case, "--plan", *options)
    assert plan_exit_code == exit_code and output.startswith(usual + "\n")
    return output[len(usual) + 1:].splitlines()


def with_new_hosts(case, counts):
    grown = case.copy()
    for model, count in zip(case.fleet["models"], counts, strict=True):
        host = {key: value for key, value in model.items() if key != "price"}
        grown.fleet["hosts"] += [{**host, "name": f"{model['name']}_{n}", "spare": True} for n in range(count)]
    return grown


def carry_out(case, lines):
    """Returns the case of someone who did just as the lines say."""
    upgraded, counts = case.copy(), {model["name"]: 0 for model in case.fleet["models"]}
    hosts = {host["name"]: host for host in upgraded.fleet["hosts"]}
    assert lines[0] == "Plan for every failure:", lines
    for line in lines[1:-1]:
        if match := re.fullmatch(r"  add (.*) to (\w+)", line):
            cpu, memory = report.parse_amount(match[1])
            hosts[match[2]]["cpu_millicores"] += cpu
            hosts[match[2]]["memory_mb"] += memory
        else:
            count, name = re.fullmatch(r"  buy (\d) of (\w+) at [\d,]+ each", line).groups()
            counts[name] = int(count)
    return with_new_hosts(upgraded, counts.values())


def check_carried_out(case, lines, *options):
    _, exit_code = program.run(carry_out(case, lines), *options)
    assert exit_code == 0, "a failure is unsafe after the plan was carried out"


def can_place(fleet, peaks, failed, services):
    """Whether these services of the failed host all fit, which it finds out by trying every way."""
    survivors = survivors_of(fleet, failed)
    peaks = {name: {} for name in survivors} | peaks

    def can_place_rest(waiting, loads):
        if not waiting:
            return True
        for name, host in survivors.items():
            cpu, memory = total([loads[name], peaks[failed][waiting[0]]])
            if (cpu <= host["cpu_millicores"] and memory <= host["memory_mb"]
                    and may_take(fleet, peaks, waiting[0], host)
                    and can_place_rest(waiting[1:], {**loads, name: (cpu, memory)})):
                return True
        return False

    return can_place_rest(services, {name: total(peaks[name].values()) for name in survivors})


def price_of(counts, models):
    return sum(count * model["price"] for count, model in zip(counts, models))


def ranked_orders(models):
    orders = [counts for counts in itertools.product(range(9), repeat=len(models)) if sum(counts) <= 8]
    return sorted(orders, key=lambda counts: (price_of(counts, models), sum(counts), [-n for n in counts]))


def model_plan(case):
    """Returns the lines that README.md and NOTES.md call for, if no search runs out of steps."""
    upgraded, lines, models = case.copy(), ["Plan for every failure:"], case.fleet["models"]
    peaks = find_peaks(case)
    for host in upgraded.fleet["hosts"]:
        load, added = total(peaks[host["name"]].values()), []
        for key, unit, needed in zip(("cpu_millicores", "memory_mb"), ("millicores", "MB"), load):
            if (lacked := needed - host[key]) > 0:
                added.append(f"{lacked:,} {unit.rstrip('s') if lacked == 1 else unit}")
                host[key] = needed
        if added:
            lines.append(f"  add {' and '.join(added)} to {host['name']}")

    one_of_each = with_new_hosts(upgraded, [1] * len(models))
    misfits = [
        f"  {service} on {name} fits on no survivor or model"
        for name in peaks for service in sorted(peaks[name])
        if not can_place(one_of_each.fleet, peaks, name, [service])]
    if misfits:
        return [NO_ORDER] + misfits

    for counts in ranked_orders(models):
        grown = with_new_hosts(upgraded, counts)
        if all(can_place(grown.fleet, peaks, name, list(peaks[name])) for name in peaks):
            lines += [
                f"  buy {count} of {model['name']} at {model['price']:,} each"
                for count, model in zip(counts, models) if count]
            price = price_of(counts, models)
            ending = f"The cheapest order costs {price:,}." if price else "No new host is needed."
            return lines + [f"  {ending}"]
    return [NO_ORDER]


def main():
    endings = []
    for seed in range(300):
        case = cases.make_untidy_fleet(seed)
        if seed >= 200:
            case = cases.with_limits(case, seed)
        case.fleet["models"] = cases.make_models(seed)
        try:
            lines = run_plan(case)
            assert lines == model_plan(case), lines
            if lines[0] != NO_ORDER:
                check_carried_out(case, lines)
        except AssertionError as error:
            raise AssertionError(f"the untidy fleet with seed {seed}") from error
        endings.append(lines[-1])

    # Each kind of ending has to be common, or the checks above would say little about it.
    for words in ("No new host", "The cheapest", "fits on no"):
        assert sum(words in ending for ending in endings) >= 30, words

    # These have too many services for every placement to be tried, so each order gets the usual check.
    endings = []
    for slack, steps in itertools.product([0, 0.5, 0.9], ["0", "20000", "2000000"]):
        case = cases.make_fleet(host_count=6, service_count=30, day_count=1, slack=slack)
        case.fleet["models"] = [
            {"name": "plain", "cpu_millicores": 6_000, "memory_mb": 24_000, "labels": [], "price": 5},
            {"name": "fast", "cpu_millicores": 8_000, "memory_mb": 30_000, "labels": ["ssd"], "price": 8}]
        lines = run_plan(case, "--steps", steps)
        grown = (with_new_hosts(case, counts) for counts in ranked_orders(case.fleet["models"]))
        if working := next((each for each in grown if program.run(each, "--steps", steps)[1] == 0), None):
            assert carry_out(case, lines) == working, lines
        else:
            assert lines == [NOT_FOUND], lines
        endings.append(lines[-1])
    assert any("a cheaper one may do" in ending for ending in endings)

    case = cases.make_large_fleet(room=0, smallest=4900, step=4)
    check_carried_out(case, run_plan(case))

    # Each order of 8 hosts has to be searched, and none works.
    assert run_plan(cases.make_large_fleet(room=0, smallest=4600, step=4)) == [NOT_FOUND]


if __name__ == "__main__":
    main()
