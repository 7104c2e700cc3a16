"""Makes the input for the scripts' runs. Each `make_…_fleet` returns a Case, and writes no file."""
import copy
import datetime
import itertools
import random
import typing

import model
from program import UNTIL

HEADER = "date,host,service,cpu_millicores,memory_mb\n"


class Case(typing.NamedTuple):
    fleet: dict  # the fleet file
    history: str  # the history, as CSV
    services: dict  # the history again, as a model.Service by host and then by service

    def copy(self):
        """Returns the same case, with a fleet of its own to change."""
        return self._replace(fleet=copy.deepcopy(self.fleet))


def without_growth(highest, last_day):
    return model.Service(highest, forecast=highest, omits_rise=False, last_day=last_day)


def load_of(services):
    return model.total(service.forecast for service in services.values())


def running_services(by_host):
    return sorted({name for services in by_host.values() for name in services})


def make_fleet(host_count, service_count, day_count, slack):
    """Returns a fleet of any size, with each kind of placement rule.

    Each service is flat but for one day at twice its usual demand, so that day is its forecast.
    Together, the hosts have room for about `slack` more hosts' load.
    """
    rng = random.Random(1)
    days = [datetime.date(2026, 1, 1) + datetime.timedelta(n) for n in range(day_count)]
    hosts, services, rows = [], {}, []
    for number in range(host_count):
        name = f"h{number}"
        services[name] = {}
        for service in rng.sample(range(5 * service_count), service_count):
            cpu, memory, busiest = rng.randint(50, 1000), rng.randint(100, 4000), rng.choice(days)
            services[name][f"s{service}"] = without_growth((2 * cpu, 2 * memory), days[-1])
            scales = ((day, 2 if day == busiest else 1) for day in days)
            rows.append("".join(f"{day},{name},s{service},{n * cpu},{n * memory}\n" for day, n in scales))

        cpu, memory = load_of(services[name])
        hosts.append({
            "name": name,
            "cpu_millicores": int(cpu * (1 + slack / host_count)),
            "memory_mb": int(memory * (1 + slack / host_count)),
            "labels": ["ssd"] if number % 2 else ["spot"],
        })

    kinds = [{"needs": ["ssd"]}, {"avoids": ["ssd"]}, {"one_per_host": True}] + [{}] * 7
    rules = {service: rng.choice(kinds) for service in running_services(services)}
    return Case({"hosts": hosts, "rules": rules}, HEADER + "".join(rows), services)


def make_series(rng):
    """Returns one resource's peak on any day. It may grow, shrink, or start from nothing."""
    start, slope = rng.choice([0, 50, 800]), rng.choice([-2, 0, 1, 7])
    return lambda n: max(start + slope * n + rng.randint(0, 20), 0) * rng.choice([1] * 9 + [3])


def written_time(rng, day):
    """Returns the day as a date, or as a time in it, whose local date may be another."""
    if rng.random() < 0.5:
        return str(day)
    moment = datetime.datetime.combine(day, datetime.time(rng.randrange(24)), datetime.timezone.utc)
    zone = datetime.timezone(datetime.timedelta(hours=rng.choice([-11, 0, 13])))
    return moment.astimezone(zone).isoformat()


def make_untidy_fleet(seed):
    """Returns a fleet that's small enough to try every placement.

    Its history has growth, gaps, several rows for a day and rows out of order. It may have a spare
    host, a host that's overloaded already, and rules that strand a service.
    """
    rng = random.Random(seed)
    hosts, services, rows = [], {}, []
    for name in rng.sample(["ash", "elm", "fir", "oak", "yew"], rng.randint(1, 5)):
        services[name] = {}
        for service in rng.sample(["api", "db", "log", "mail", "queue", "web"], rng.randint(0, 4)):
            cpu_on, memory_on, cpus, memories = make_series(rng), make_series(rng), {}, {}
            for n in sorted(rng.sample(range(120), rng.choice([1, 2, 3, 10, 41]))):
                day = datetime.date(2026, 1, 1) + datetime.timedelta(n)
                cpu, memory = cpus[day], memories[day] = cpu_on(n), 4 * memory_on(n)
                samples = rng.choice([[(cpu, memory)], [(cpu, 0), (0, memory), (cpu // 2, 0)]])
                rng.shuffle(samples)
                rows += [f"{written_time(rng, day)},{name},{service},{c},{m}\n" for c, m in samples]
            services[name][service] = model.summarize(cpus, memories)

        cpu, memory = load_of(services[name])
        hosts.append({
            "name": name,
            "cpu_millicores": max(cpu + rng.randint(-500, 20_000), 0),
            "memory_mb": max(memory + rng.randint(-2_000, 80_000), 0),
            "labels": rng.sample(["gpu", "spot", "ssd"], rng.randint(0, 3)),
            "spare": not services[name],
        })

    rng.choice([rng.shuffle, list.reverse, list.sort])(rows)
    labels = sorted({label for host in hosts for label in host["labels"]})
    rules = {service: {
        "needs": rng.sample(["gpu", "ssd"], rng.choice([0, 0, 0, 1, 2])),
        "avoids": rng.sample(labels, min(rng.choice([0, 0, 0, 1, 2]), len(labels))),
        "one_per_host": rng.random() < 0.2,
    } for service in running_services(services) if rng.random() < 0.6}
    return Case({"hosts": hosts, "rules": rules}, HEADER + "".join(rows), services)


def make_borderline_fleet():
    """Returns services whose days and amounts are on the forecast's thresholds, or beside them."""
    rng = random.Random(1)
    amounts = [0, 1, 99, 100, 101, 300, 499, 500, 501, 999, 1000, 1001, 100_000, 100_001]

    def make_peaks(days):
        series = rng.choices(amounts, k=len(days))
        if rng.random() < 0.7:
            series.sort()
            series[rng.randrange(len(days))] = rng.choice(amounts)
        return dict(zip(days, series))

    def make_days():
        gaps = rng.choices([1, 1, 1, 13, 14, 27, 28, 29], k=rng.choice([1, 2, 3, 6, 9, 20]))
        return [UNTIL - datetime.timedelta(n) for n in itertools.accumulate(gaps)][::-1]

    return make_busy_host(3000, make_days, make_peaks)


def make_seasonal_fleet():
    """Returns services with about 120 days or more, and a season or an outage of any length."""
    rng = random.Random(1)

    def make_peaks(days):
        start, slope, noise = rng.choice([0, 50, 2000]), rng.choice([-2, 0, 0.02, 1, 7]), rng.choice([0, 20])
        first = rng.choice([0, rng.randrange(len(days) // 2), rng.randrange(len(days))])
        season, factor = range(first, first + rng.randrange(len(days) // 2)), rng.choice([0, 2, 2, 5])
        series = [
            max(int(start + slope * (day - days[0]).days) + rng.randint(0, noise), 0) * (factor if n in season else 1)
            for n, day in enumerate(days)]
        if rng.random() < 0.1:
            series[rng.randrange(len(days))] = 101 * max(series)
        return dict(zip(days, series))

    def make_days():
        gaps = rng.choices(rng.choice([[1], [1, 1, 2, 7]]), k=rng.choice([119, 120, rng.randint(121, 160)]))
        return [UNTIL - datetime.timedelta(200 + n) for n in itertools.accumulate(gaps)][::-1]

    return make_busy_host(400, make_days, make_peaks)


def make_busy_host(service_count, make_days, make_peaks):
    """Returns a host that runs every service, and a spare that has room for them."""
    services, rows = {"busy": {}, "spare": {}}, []
    for number in range(service_count):
        days = make_days()
        cpus, memories = make_peaks(days), make_peaks(days)
        rows += [f"{day},busy,s{number},{cpus[day]},{memories[day]}\n" for day in days]
        services["busy"][f"s{number}"] = model.summarize(cpus, memories)

    host = {"cpu_millicores": 10**12, "memory_mb": 10**12, "labels": [], "spare": True}
    fleet = {"hosts": [{"name": name, **host} for name in services], "rules": {}}
    return Case(fleet, HEADER + "".join(rows), services)


def make_large_fleet(room, smallest, step):
    """Returns 1,000 hosts of 30 services, and six models that go up by `step`.

    Each host has the same load of 36 cores. It has up to `room` millicores to spare, and up to 400
    is too little for nearly any service, though the totals don't show that.
    """
    rng = random.Random(1)

    def split(whole):
        shares = [rng.uniform(1, 3) for _ in range(30)]
        return [int(whole * share / sum(shares)) for share in shares]

    hosts, services, rows, day = [], {}, [], datetime.date(2026, 1, 1)
    for number in range(1000):
        name, cpus, memories = f"h{number}", split(36_000), split(144_000)
        services[name] = {}
        for service, cpu, memory in zip(rng.sample(range(150), 30), cpus, memories):
            rows.append(f"{day},{name},s{service},{cpu},{memory}\n")
            services[name][f"s{service}"] = without_growth((cpu, memory), day)
        hosts.append({
            "name": name,
            "cpu_millicores": sum(cpus) + rng.randint(0, room),
            "memory_mb": sum(memories) + rng.randint(0, 4 * room),
        })

    models = [{
        "name": f"m{number}",
        "cpu_millicores": smallest + step * number,
        "memory_mb": 4 * (smallest + step * number),
        "price": 1000 + 137 * number,
    } for number in range(6)]
    fleet = {"hosts": hosts, "rules": {"s0": {"one_per_host": True}}, "models": models}
    return Case(fleet, HEADER + "".join(rows), services)


def with_limits(case, seed):
    """Returns the case with limits for some services.

    A limit is at or beside a service's forecast or its highest sample on one host, or between them.
    """
    rng, limited = random.Random(seed), case.copy()
    for name in running_services(case.services):
        on_hosts = [services[name] for services in case.services.values() if name in services]
        for at, resource in enumerate(model.RESOURCES):
            if rng.random() < 0.4:
                continue
            chosen = rng.choice(on_hosts)
            low, high = chosen.highest[at], chosen.forecast[at]
            limit = max(rng.choice([low, rng.randint(low, high), high]) + rng.randint(-1, 1), 1)
            limited.fleet["rules"].setdefault(name, {})[f"max_{resource}"] = limit
    return limited


def make_models(seed):
    rng = random.Random(seed)
    return [{
        "name": name,
        "cpu_millicores": rng.choice([4_000, 16_000, 32_000]),
        "memory_mb": rng.choice([16_000, 64_000, 128_000]),
        "labels": rng.sample(["gpu", "spot", "ssd"], rng.randint(0, 3)),
        "price": rng.choice([600, 1200, 1800]),
    } for name in rng.sample(["big", "fast", "plain", "small"], rng.randint(1, 4))]
