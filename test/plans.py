#!/usr/bin/env python3
"""Runs the built program with --plan, carries out each plan, and checks the fleet again."""
import copy
import itertools
import random
import re

import fleets
import program
import report

NO_ORDER = "No order of up to 8 hosts makes every failure safe."
NOT_FOUND = "No order was found. The search ran out of steps, so one may exist."


def run_plan(fleet, *options):
    """Returns the plan's lines, and checks that --plan changes nothing else."""
    usual, exit_code = program.run(fleet, *options)
    output, plan_exit_code = program.run(fleet, "--plan", *options)
    assert plan_exit_code == exit_code and output.startswith(usual + "\n")
    return output[len(usual) + 1:].splitlines()


def with_new_hosts(fleet, counts):
    grown = copy.deepcopy(fleet)
    for model, count in zip(fleet["models"], counts, strict=True):
        host = {key: value for key, value in model.items() if key != "price"}
        grown["hosts"] += [{**host, "name": f"{model['name']}_{n}", "spare": True} for n in range(count)]
    return grown


def carry_out(fleet, lines):
    """Returns the fleet of someone who did just as the lines say."""
    upgraded, counts = copy.deepcopy(fleet), {model["name"]: 0 for model in fleet["models"]}
    hosts = {host["name"]: host for host in upgraded["hosts"]}
    assert lines[0] == "Plan for every failure:", lines
    for line in lines[1:-1]:
        if match := re.fullmatch(r"  add (.*) to (\w+)", line):
            cpu, memory = report.parse_amount(match[1])
            hosts[match[2]]["cpu_millicores"] += cpu
            hosts[match[2]]["memory_mb"] += memory
        else:
            count, name = re.fullmatch(r"  buy (\d) of (\w+) at [\d,]+ each", line).groups()
            counts[name] = int(count)
    return with_new_hosts(upgraded, counts.values())


def check_carried_out(fleet, lines, *options):
    _, exit_code = program.run(carry_out(fleet, lines), *options)
    assert exit_code == 0, "a failure is unsafe after the plan was carried out"


def can_place(fleet, peaks, failed, services):
    """Whether these services of the failed host all fit, which it finds out by trying every way."""
    survivors = fleets.survivors_of(fleet, failed)
    peaks = {name: {} for name in survivors} | peaks

    def can_place_rest(waiting, loads):
        if not waiting:
            return True
        for name, host in survivors.items():
            cpu, memory = fleets.total([loads[name], peaks[failed][waiting[0]]])
            if (cpu <= host["cpu_millicores"] and memory <= host["memory_mb"]
                    and fleets.may_take(fleet, peaks, waiting[0], host)
                    and can_place_rest(waiting[1:], {**loads, name: (cpu, memory)})):
                return True
        return False

    return can_place_rest(services, {name: fleets.total(peaks[name].values()) for name in survivors})


def price_of(counts, models):
    return sum(count * model["price"] for count, model in zip(counts, models))


def ranked_orders(models):
    orders = [counts for counts in itertools.product(range(9), repeat=len(models)) if sum(counts) <= 8]
    return sorted(orders, key=lambda counts: (price_of(counts, models), sum(counts), [-n for n in counts]))


def model_plan(fleet, peaks):
    """Returns the lines that README.md and NOTES.md call for, if no search runs out of steps."""
    upgraded, lines, models = copy.deepcopy(fleet), ["Plan for every failure:"], fleet["models"]
    for host in upgraded["hosts"]:
        load, added = fleets.total(peaks[host["name"]].values()), []
        for key, unit, needed in zip(("cpu_millicores", "memory_mb"), ("millicores", "MB"), load):
            if (lacked := needed - host[key]) > 0:
                added.append(f"{lacked:,} {unit.rstrip('s') if lacked == 1 else unit}")
                host[key] = needed
        if added:
            lines.append(f"  add {' and '.join(added)} to {host['name']}")

    one_of_each = with_new_hosts(upgraded, [1] * len(models))
    misfits = [
        f"  {service} on {name} fits on no survivor or model"
        for name in peaks for service in sorted(peaks[name])
        if not can_place(one_of_each, peaks, name, [service])]
    if misfits:
        return [NO_ORDER] + misfits

    for counts in ranked_orders(models):
        grown = with_new_hosts(upgraded, counts)
        if all(can_place(grown, peaks, name, list(peaks[name])) for name in peaks):
            lines += [
                f"  buy {count} of {model['name']} at {model['price']:,} each"
                for count, model in zip(counts, models) if count]
            price = price_of(counts, models)
            ending = f"The cheapest order costs {price:,}." if price else "No new host is needed."
            return lines + [f"  {ending}"]
    return [NO_ORDER]


def make_models(seed):
    rng = random.Random(seed)
    return [{
        "name": name,
        "cpu_millicores": rng.choice([4_000, 16_000, 32_000]),
        "memory_mb": rng.choice([16_000, 64_000, 128_000]),
        "labels": rng.sample(["gpu", "spot", "ssd"], rng.randint(0, 3)),
        "price": rng.choice([600, 1200, 1800]),
    } for name in rng.sample(["big", "fast", "plain", "small"], rng.randint(1, 4))]


def make_large_fleet(room, smallest, step):
    """Writes history.csv, and returns 1,000 hosts of 30 services, and six models that go up by `step`.

    Each host has the same load of 36 cores. It has up to `room` millicores to spare, and up to 400
    is too little for nearly any service, though the totals don't show that.
    """
    rng = random.Random(1)

    def split(whole):
        shares = [rng.uniform(1, 3) for _ in range(30)]
        return [int(whole * share / sum(shares)) for share in shares]

    hosts = []
    with open("history.csv", "w") as history:
        history.write(fleets.HEADER)
        for number in range(1000):
            cpus, memories = split(36_000), split(144_000)
            for service, cpu, memory in zip(rng.sample(range(150), 30), cpus, memories):
                history.write(f"2026-01-01,h{number},s{service},{cpu},{memory}\n")
            hosts.append({
                "name": f"h{number}",
                "cpu_millicores": sum(cpus) + rng.randint(0, room),
                "memory_mb": sum(memories) + rng.randint(0, 4 * room),
            })

    models = [{
        "name": f"m{number}",
        "cpu_millicores": smallest + step * number,
        "memory_mb": 4 * (smallest + step * number),
        "price": 1000 + 137 * number,
    } for number in range(6)]
    return {"hosts": hosts, "rules": {"s0": {"one_per_host": True}}, "models": models}


def main():
    endings = []
    for seed in range(300):
        fleet, peaks, _ = fleets.make_untidy_fleet(seed)
        if seed >= 200:
            fleets.add_limits(fleet, peaks, seed)
        fleet["models"] = make_models(seed)
        try:
            lines = run_plan(fleet)
            assert lines == model_plan(fleet, peaks), lines
            if lines[0] != NO_ORDER:
                check_carried_out(fleet, lines)
        except AssertionError as error:
            raise AssertionError(f"the untidy fleet with seed {seed}") from error
        endings.append(lines[-1])

    # Each kind of ending has to be common, or the checks above would say little about it.
    for words in ("No new host", "The cheapest", "fits on no"):
        assert sum(words in ending for ending in endings) >= 30, words

    # These have too many services for every placement to be tried, so each order gets the usual check.
    endings = []
    for slack, steps in itertools.product([0, 0.5, 0.9], ["0", "20000", "2000000"]):
        fleet, _ = fleets.make_fleet(host_count=6, service_count=30, day_count=1, slack=slack)
        fleet["models"] = [
            {"name": "plain", "cpu_millicores": 6_000, "memory_mb": 24_000, "labels": [], "price": 5},
            {"name": "fast", "cpu_millicores": 8_000, "memory_mb": 30_000, "labels": ["ssd"], "price": 8}]
        lines = run_plan(fleet, "--steps", steps)
        grown = (with_new_hosts(fleet, counts) for counts in ranked_orders(fleet["models"]))
        if working := next((each for each in grown if program.run(each, "--steps", steps)[1] == 0), None):
            assert carry_out(fleet, lines) == working, lines
        else:
            assert lines == [NOT_FOUND], lines
        endings.append(lines[-1])
    assert any("a cheaper one may do" in ending for ending in endings)

    fleet = make_large_fleet(room=0, smallest=4900, step=4)
    check_carried_out(fleet, run_plan(fleet))

    # Each order of 8 hosts has to be searched, and none works.
    assert run_plan(make_large_fleet(room=0, smallest=4600, step=4)) == [NOT_FOUND]


if __name__ == "__main__":
    main()
