#!/usr/bin/env python3
"""Runs the built program on large fleets and on untidy ones, and checks what it prints against the input."""
import copy
import csv
import datetime
import fractions
import functools
import itertools
import math
import random
import statistics

import program
import report
from program import UNTIL

HEADER = "date,host,service,cpu_millicores,memory_mb\n"
RESOURCES = ("cpu_millicores", "memory_mb")


def make_fleet(host_count, service_count, day_count, slack):
    """Writes history.csv, and returns the fleet and each host's services' peaks.

    Each service is flat but for one day at twice its usual demand, so that day is its forecast.
    Together, the hosts have room for about `slack` more hosts' load.
    """
    rng = random.Random(1)
    days = [datetime.date(2026, 1, 1) + datetime.timedelta(n) for n in range(day_count)]
    hosts, peaks = [], {}
    with open("history.csv", "w") as history:
        history.write(HEADER)
        for number in range(host_count):
            name = f"h{number}"
            peaks[name] = {}
            for service in rng.sample(range(5 * service_count), service_count):
                cpu, memory, busiest = rng.randint(50, 1000), rng.randint(100, 4000), rng.choice(days)
                peaks[name][f"s{service}"] = (2 * cpu, 2 * memory)
                for day in days:
                    scale = 2 if day == busiest else 1
                    history.write(f"{day},{name},s{service},{scale * cpu},{scale * memory}\n")

            cpu, memory = total(peaks[name].values())
            hosts.append({
                "name": name,
                "cpu_millicores": int(cpu * (1 + slack / host_count)),
                "memory_mb": int(memory * (1 + slack / host_count)),
                "labels": ["ssd"] if number % 2 else ["spot"],
            })

    kinds = [{"needs": ["ssd"]}, {"avoids": ["ssd"]}, {"one_per_host": True}] + [{}] * 7
    running = sorted({service for services in peaks.values() for service in services})
    return {"hosts": hosts, "rules": {service: rng.choice(kinds) for service in running}}, peaks


def model_slope_of_runs(peaks):
    """Returns the 15th lowest of the slopes between eight runs of the days."""
    days = sorted(peaks)[len(peaks) % 8:]
    count = len(days) // 8
    runs = [days[at:at + count] for at in range(0, len(days), count)]
    middles = [(statistics.median_high(run), statistics.median_high(peaks[day] for day in run)) for run in runs]
    slopes = [
        fractions.Fraction(late - early, (late_day - early_day).days)
        for (early_day, early), (late_day, late) in itertools.combinations(middles, 2)]
    assert len(slopes) == 28
    return sorted(slopes)[15 - 1]


def model_forecast(peaks):
    """Forecasts one resource from its peak on each day, as NOTES.md says to.

    Returns the forecast, and whether it leaves out a rise.
    """
    days = sorted(peaks)
    half = len(days) // 2
    if half == 0:
        return max(peaks.values()), False

    (early_day, early), (late_day, late) = (
        (statistics.median_high(part), statistics.median_high(peaks[day] for day in part))
        for part in (days[:half], days[-half:]))
    slope = slope_of_halves = fractions.Fraction(late - early, (late_day - early_day).days)
    if len(days) >= 120:
        slope = max(slope, model_slope_of_runs(peaks))

    is_short = (days[-1] - days[0]).days < 28
    is_mostly_idle = late < fractions.Fraction(max(peaks.values()), 100)
    if slope <= 0 or is_short or is_mostly_idle:
        return max(peaks.values()), slope > 0

    tenth_of_late, half_of_late = fractions.Fraction(late, 10), fractions.Fraction(late, 2)

    @functools.cache
    def floor(day):
        nearby = statistics.median_high(peaks[near] for near in days if abs((near - day).days) <= 28)
        return nearby if tenth_of_late <= nearby <= half_of_late else half_of_late

    def project(slope):
        def line(day):
            return late + slope * (day - late_day).days

        at_end = max(line(UNTIL), half_of_late)
        return max(math.ceil(peaks[day] * at_end / max(line(day), floor(day))) for day in days)

    forecast = project(slope)
    assert forecast >= project(max(slope_of_halves, 0)), "the runs lowered a forecast"
    return forecast, False


def model_service(cpus, memories):
    """Returns a service's forecast for both resources, and whether either leaves out a rise."""
    demand, omissions = zip(model_forecast(cpus), model_forecast(memories))
    return demand, any(omissions)


def make_series(rng):
    """Returns one resource's peak on any day. It may grow, shrink, or start from nothing."""
    start, slope = rng.choice([0, 50, 800]), rng.choice([-2, 0, 1, 7])
    return lambda n: max(start + slope * n + rng.randint(0, 20), 0) * rng.choice([1] * 9 + [3])


def written_time(rng, day):
    """Returns the day as a date, or as a time in it, whose local date may be another."""
    if rng.random() < 0.5:
        return str(day)
    moment = datetime.datetime.combine(day, datetime.time(rng.randrange(24)), datetime.timezone.utc)
    zone = datetime.timezone(datetime.timedelta(hours=rng.choice([-11, 0, 13])))
    return moment.astimezone(zone).isoformat()


def make_untidy_fleet(seed):
    """Like make_fleet, for one that's small enough to try every placement.

    Its history has growth, gaps, several rows for a day and rows out of order. It may have a spare
    host, a host that's overloaded already, and rules that strand a service. It also returns each
    host and service whose forecast leaves out a rise.
    """
    rng = random.Random(seed)
    hosts, peaks, unprojected, rows = [], {}, set(), []
    for name in rng.sample(["ash", "elm", "fir", "oak", "yew"], rng.randint(1, 5)):
        peaks[name] = {}
        for service in rng.sample(["api", "db", "log", "mail", "queue", "web"], rng.randint(0, 4)):
            cpu_on, memory_on, cpus, memories = make_series(rng), make_series(rng), {}, {}
            for n in sorted(rng.sample(range(120), rng.choice([1, 2, 3, 10, 41]))):
                day = datetime.date(2026, 1, 1) + datetime.timedelta(n)
                cpu, memory = cpus[day], memories[day] = cpu_on(n), 4 * memory_on(n)
                samples = rng.choice([[(cpu, memory)], [(cpu, 0), (0, memory), (cpu // 2, 0)]])
                rng.shuffle(samples)
                rows += [f"{written_time(rng, day)},{name},{service},{c},{m}\n" for c, m in samples]
            peaks[name][service], omits_rise = model_service(cpus, memories)
            if omits_rise:
                unprojected.add((name, service))

        cpu, memory = total(peaks[name].values())
        hosts.append({
            "name": name,
            "cpu_millicores": max(cpu + rng.randint(-500, 20_000), 0),
            "memory_mb": max(memory + rng.randint(-2_000, 80_000), 0),
            "labels": rng.sample(["gpu", "spot", "ssd"], rng.randint(0, 3)),
            "spare": not peaks[name],
        })

    rng.choice([rng.shuffle, list.reverse, list.sort])(rows)
    with open("history.csv", "w") as history:
        history.write(HEADER + "".join(rows))

    labels = sorted({label for host in hosts for label in host["labels"]})
    running = sorted({service for services in peaks.values() for service in services})
    rules = {service: {
        "needs": rng.sample(["gpu", "ssd"], rng.choice([0, 0, 0, 1, 2])),
        "avoids": rng.sample(labels, min(rng.choice([0, 0, 0, 1, 2]), len(labels))),
        "one_per_host": rng.random() < 0.2,
    } for service in running if rng.random() < 0.6}
    return {"hosts": hosts, "rules": rules}, peaks, unprojected


def make_borderline_fleet():
    """Like make_untidy_fleet, with days and amounts that are on the forecast's limits, or beside them."""
    rng = random.Random(1)
    amounts = [0, 1, 99, 100, 101, 300, 499, 500, 501, 999, 1000, 1001, 100_000, 100_001]

    def make_peaks(days):
        series = rng.choices(amounts, k=len(days))
        if rng.random() < 0.7:
            series.sort()
            series[rng.randrange(len(days))] = rng.choice(amounts)
        return dict(zip(days, series))

    def make_days():
        gaps = rng.choices([1, 1, 1, 13, 14, 27, 28, 29], k=rng.choice([1, 2, 3, 6, 9, 20]))
        return [UNTIL - datetime.timedelta(n) for n in itertools.accumulate(gaps)][::-1]

    return make_busy_host(3000, make_days, make_peaks)


def make_seasonal_fleet():
    """Like make_untidy_fleet, with about 120 days or more, and a season or an outage of any length."""
    rng = random.Random(1)

    def make_peaks(days):
        start, slope, noise = rng.choice([0, 50, 2000]), rng.choice([-2, 0, 0.02, 1, 7]), rng.choice([0, 20])
        first = rng.choice([0, rng.randrange(len(days) // 2), rng.randrange(len(days))])
        season, factor = range(first, first + rng.randrange(len(days) // 2)), rng.choice([0, 2, 2, 5])
        series = [
            max(int(start + slope * (day - days[0]).days) + rng.randint(0, noise), 0) * (factor if n in season else 1)
            for n, day in enumerate(days)]
        if rng.random() < 0.1:
            series[rng.randrange(len(days))] = 101 * max(series)
        return dict(zip(days, series))

    def make_days():
        gaps = rng.choices(rng.choice([[1], [1, 1, 2, 7]]), k=rng.choice([119, 120, rng.randint(121, 160)]))
        return [UNTIL - datetime.timedelta(200 + n) for n in itertools.accumulate(gaps)][::-1]

    return make_busy_host(400, make_days, make_peaks)


def make_busy_host(service_count, make_days, make_peaks):
    """Like make_untidy_fleet, for a host that runs every service, and a spare that has room for them."""
    peaks, unprojected = {"busy": {}, "spare": {}}, set()
    with open("history.csv", "w") as history:
        history.write(HEADER)
        for number in range(service_count):
            days = make_days()
            cpus, memories = make_peaks(days), make_peaks(days)
            history.writelines(f"{day},busy,s{number},{cpus[day]},{memories[day]}\n" for day in days)
            peaks["busy"][f"s{number}"], omits_rise = model_service(cpus, memories)
            if omits_rise:
                unprojected.add(("busy", f"s{number}"))

    host = {"cpu_millicores": 10**12, "memory_mb": 10**12, "labels": [], "spare": True}
    return {"hosts": [{"name": name, **host} for name in peaks], "rules": {}}, peaks, unprojected


def highest_samples():
    """Returns the highest amount in history.csv for each host, service and resource."""
    highest = {}
    with open("history.csv") as history:
        for row in csv.DictReader(history):
            for resource in RESOURCES:
                key = row["host"], row["service"], resource
                highest[key] = max(highest.get(key, 0), int(row[resource]))
    return highest


def above_limits(fleet):
    """Returns each host and service that has a row of history.csv above one of its limits."""
    with open("history.csv") as history:
        return {
            (row["host"], row["service"])
            for row in csv.DictReader(history) if (rule := fleet["rules"].get(row["service"]))
            for resource in RESOURCES if int(row[resource]) > rule.get(f"max_{resource}", math.inf)}


@functools.cache
def day_of(written):
    moment = datetime.datetime.fromisoformat(written)
    return (moment.astimezone(datetime.timezone.utc) if moment.tzinfo else moment).date()


def days_behind():
    """Returns how long each host's rows for a service stop before that service's last on any host."""
    last_days = {}
    with open("history.csv") as history:
        for row in csv.DictReader(history):
            by_host = last_days.setdefault(row["service"], {})
            by_host[row["host"]] = max(by_host.get(row["host"], datetime.date.min), day_of(row["date"]))
    return {
        (name, service): (max(by_host.values()) - day).days
        for service, by_host in last_days.items() for name, day in by_host.items()}


def add_limits(fleet, peaks, seed):
    """Gives some services limits, and cuts `peaks` to them. Returns each host and service that's cut.

    A limit is at or beside a service's forecast or its highest sample on one host, or between them.
    """
    rng, highest, limited = random.Random(seed), highest_samples(), set()
    for service in sorted({service for services in peaks.values() for service in services}):
        names = [name for name in peaks if service in peaks[name]]
        for at, resource in enumerate(RESOURCES):
            if rng.random() < 0.4:
                continue
            chosen = rng.choice(names)
            low, high = highest[chosen, service, resource], peaks[chosen][service][at]
            limit = max(rng.choice([low, rng.randint(low, high), high]) + rng.randint(-1, 1), 1)
            fleet["rules"].setdefault(service, {})[f"max_{resource}"] = limit

            for name in names:
                demand, seen = list(peaks[name][service]), highest[name, service, resource]
                if demand[at] > limit and demand[at] > seen:
                    demand[at] = max(limit, seen)
                    peaks[name][service] = tuple(demand)
                    limited.add((name, service))
    return limited


def total(amounts):
    amounts = list(amounts)
    return sum(cpu for cpu, _ in amounts), sum(memory for _, memory in amounts)


def read_report(fleet):
    """Runs the program, and returns its report, once the summary and the exit code are seen to agree with it."""
    output, exit_code = program.run(fleet, "--moves")
    printed = report.parse(output)
    assert list(printed.failures) == [host["name"] for host in fleet["hosts"]]
    unsafe_count = sum(not each["is_safe"] for each in printed.failures.values())
    assert (exit_code, printed.summary) == (
        (1, f"Unsafe failures: {unsafe_count} of {len(printed.failures)}.\n") if unsafe_count
        else (0, "The cluster survives the loss of any one host.\n"))
    return printed


def may_take(fleet, peaks, service, host):
    rule, labels = fleet["rules"].get(service, {}), set(host["labels"])
    return (set(rule.get("needs", [])) <= labels
            and not set(rule.get("avoids", [])) & labels
            and not (rule.get("one_per_host") and service in peaks[host["name"]]))


def overloads(survivors, loads, moves):
    after = dict(loads)
    for _, to, demand in moves:
        after[to] = total([after[to], demand])

    over = {}
    for name, host in survivors.items():
        cpu, memory = after[name]
        excess = (max(cpu - host["cpu_millicores"], 0), max(memory - host["memory_mb"], 0))
        if excess != (0, 0):
            over[name] = excess
    return over


def pooled_shortage(survivors, loads, moves):
    """Returns the overloads that there would be if the survivors were all one host."""
    hosts = survivors.values()
    pool = {key: sum(host[key] for host in hosts) for key in ("cpu_millicores", "memory_mb")}
    load = total([loads[name] for name in survivors] + [demand for _, _, demand in moves])
    return overloads({"pool": pool}, {"pool": load}, [])


def survivors_of(fleet, failed):
    return {host["name"]: host for host in fleet["hosts"] if host["name"] != failed}


def check_report(fleet, peaks, unprojected=(), limited=()):
    """Runs the program, checks all of its report, and returns what that says of each failure."""
    table, notes, failures, _ = read_report(fleet)
    loads = {name: total(services.values()) for name, services in peaks.items()}
    for row, host in zip(table, fleet["hosts"], strict=True):
        cpu, memory = loads[host["name"]]
        assert row == (host["name"], cpu, host["cpu_millicores"], memory, host["memory_mb"]), row

    kinds = {
        "Growth isn't projected on {} (short or mostly idle history): {}": unprojected,
        "Growth stops at a limit on {}: {}": limited,
        "Already above a limit on {}: {}": above_limits(fleet),
        "History stops early on {} (a peak doesn't follow a move): {}":
            [key for key, days in days_behind().items() if days >= 7],
    }
    lines = [
        wording.format(host["name"], ", ".join(services))
        for wording, named in kinds.items() for host in fleet["hosts"]
        if (services := sorted(service for name, service in named if name == host["name"]))]
    assert notes == lines, notes

    for failed, failure in failures.items():
        survivors = survivors_of(fleet, failed)
        left = [(service, demand) for service, _, demand in failure["moves"]] + failure["stranded"]
        assert sorted(left) == sorted(peaks[failed].items()), f"{failed}: load was lost or invented"
        for service, to, _ in failure["moves"]:
            assert may_take(fleet, peaks, service, survivors[to])
        for service, _ in failure["stranded"]:
            assert not any(may_take(fleet, peaks, service, host) for host in survivors.values())

        over = overloads(survivors, loads, failure["moves"])
        assert failure["over"] == over, failed
        assert failure["is_safe"] == (not over and not failure["stranded"]), failed
        assert set(failure["add"]) <= set(survivors) and bool(failure["add"]) == bool(over)
        for name, excess in over.items():
            assert all(added >= needed for added, needed in zip(failure["add"][name], excess))

        # The least that's on offer is what the report's own moves need. If the survivors lack that
        # much in all, no placement could need less, and the report has to say so.
        assert failure["offers_overloads"] == (failure["add"] != over), f"{failed}: less would do"
        if over and weigh(over) == weigh(pooled_shortage(survivors, loads, failure["moves"])):
            assert failure["is_smallest"], f"{failed}: the smallest isn't called so"

        if "may_do" in failure:
            is_short = overloads(survivors, loads, []) or pooled_shortage(survivors, loads, failure["moves"])
            assert failure["may_do"] == ("less" if is_short else "less or none"), f"{failed}: wrong caveat"

    return failures


def weigh(amounts):
    cpu, memory = total(amounts.values())
    return 4 * cpu + memory


def check_smallest(fleet, peaks, failures):
    """Compares each suggestion with what every allowed placement would need."""
    loads = {name: total(services.values()) for name, services in peaks.items()}
    for failed, failure in failures.items():
        survivors = survivors_of(fleet, failed)
        choices = [
            [(service, name, demand) for name, host in survivors.items()
             if may_take(fleet, peaks, service, host)]
            for service, demand in peaks[failed].items()]
        placements = itertools.product(*filter(None, choices))
        least = min(weigh(overloads(survivors, loads, moves)) for moves in placements)
        assert weigh(failure["add"]) == least and failure["is_smallest"] == (least > 0), failed


def check_suggestions(fleet, failures):
    for failed, failure in failures.items():
        grown = copy.deepcopy(fleet)
        for host in grown["hosts"]:
            cpu, memory = failure["add"].get(host["name"], (0, 0))
            host["cpu_millicores"] += cpu
            host["memory_mb"] += memory
        again = read_report(grown).failures
        assert not again[failed]["over"], f"{failed}: still overloaded with the suggested capacity"
        assert again[failed]["is_safe"] == (not failure["stranded"])


def main():
    for make in (make_borderline_fleet, make_seasonal_fleet):
        fleet, peaks, unprojected = make()
        check_report(fleet, peaks, unprojected)
        limited = add_limits(fleet, peaks, seed=1)
        check_report(fleet, peaks, unprojected, limited)
        assert limited & unprojected and limited - unprojected
        assert above_limits(fleet) - limited and limited - above_limits(fleet)

    # The second hundred of these have limits.
    seen, cut_count, lags = [], 0, set()
    for seed in range(200):
        fleet, peaks, unprojected = make_untidy_fleet(seed)
        limited = add_limits(fleet, peaks, seed) if seed >= 100 else set()
        cut_count += len(limited)
        lags.update(days_behind().values())
        try:
            failures = check_report(fleet, peaks, unprojected, limited)
            check_smallest(fleet, peaks, failures)
            check_suggestions(fleet, failures)
        except AssertionError as error:
            raise AssertionError(f"the untidy fleet with seed {seed}") from error
        seen += failures.values()

    # Each kind of outcome has to be common, or the checks above would say little about it.
    for kind in ("is_safe", "stranded", "over"):
        assert sum(bool(failure[kind]) for failure in seen) >= 60, kind
    assert cut_count >= 100 and lags >= {6, 7, 8}

    # These are short of room, and have too many services for an exact fit to be found again.
    # In the last, the first search runs out of steps too.
    seen = []
    shapes = [*itertools.product([3, 4, 5], [30, 50], [0.5, 0.9]), (8, 30, 1.0)]
    for host_count, service_count, slack in shapes:
        fleet, peaks = make_fleet(host_count, service_count, day_count=1, slack=slack)
        failures = check_report(fleet, peaks)
        check_suggestions(fleet, failures)
        seen += [failure for failure in failures.values() if failure["offers_overloads"]]
    assert {failure["is_smallest"] for failure in seen} == {True, False}

    # This one is so full that the search runs out of steps.
    fleet, peaks = make_fleet(host_count=8, service_count=30, day_count=14, slack=1.2)
    failures = check_report(fleet, peaks)
    assert any(not failure["is_safe"] for failure in failures.values())
    check_suggestions(fleet, failures)

    # This one has 2.7 million rows.
    fleet, peaks = make_fleet(host_count=1000, service_count=30, day_count=90, slack=100)
    failures = check_report(fleet, peaks)
    assert all(failure["is_safe"] for failure in failures.values())


if __name__ == "__main__":
    main()
