"""A slow, plain model of the forecasts and the failures, from the rules in README.md and NOTES.md."""
import datetime
import fractions
import functools
import itertools
import math
import statistics
import typing

from program import UNTIL

RESOURCES = ("cpu_millicores", "memory_mb")


# ---- Forecasts ----

class Service(typing.NamedTuple):
    """What one service's history on one host comes to. Each pair is in millicores and megabytes."""
    highest: tuple
    forecast: tuple  # before any limit
    omits_rise: bool
    last_day: datetime.date


def summarize(cpus, memories):
    """Returns the Service that has these peaks on each day."""
    forecast, omissions = zip(forecast_resource(cpus), forecast_resource(memories))
    return Service((max(cpus.values()), max(memories.values())), forecast, any(omissions), max(cpus))


def slope_of_runs(peaks):
    """Returns the 15th lowest of the slopes between eight runs of the days."""
    days = sorted(peaks)[len(peaks) % 8:]
    count = len(days) // 8
    runs = [days[at:at + count] for at in range(0, len(days), count)]
    middles = [(statistics.median_high(run), statistics.median_high(peaks[day] for day in run)) for run in runs]
    slopes = [
        fractions.Fraction(late - early, (late_day - early_day).days)
        for (early_day, early), (late_day, late) in itertools.combinations(middles, 2)]
    assert len(slopes) == 28
    return sorted(slopes)[15 - 1]


def forecast_resource(peaks):
    """Forecasts one resource from its peak on each day, as README.md and NOTES.md say to.

    Returns the forecast, and whether it leaves out a rise.
    """
    days = sorted(peaks)
    half = len(days) // 2
    if half == 0:
        return max(peaks.values()), False

    (early_day, early), (late_day, late) = (
        (statistics.median_high(part), statistics.median_high(peaks[day] for day in part))
        for part in (days[:half], days[-half:]))
    slope = slope_of_halves = fractions.Fraction(late - early, (late_day - early_day).days)
    if len(days) >= 120:
        slope = max(slope, slope_of_runs(peaks))

    is_short = (days[-1] - days[0]).days < 28
    is_mostly_idle = late < fractions.Fraction(max(peaks.values()), 100)
    if slope <= 0 or is_short or is_mostly_idle:
        return max(peaks.values()), slope > 0

    tenth_of_late, half_of_late = fractions.Fraction(late, 10), fractions.Fraction(late, 2)

    @functools.cache
    def floor(day):
        nearby = statistics.median_high(peaks[near] for near in days if abs((near - day).days) <= 28)
        return nearby if tenth_of_late <= nearby <= half_of_late else half_of_late

    def project(slope):
        def line(day):
            return late + slope * (day - late_day).days

        at_end = max(line(UNTIL), half_of_late)
        return max(math.ceil(peaks[day] * at_end / max(line(day), floor(day))) for day in days)

    forecast = project(slope)
    assert forecast >= project(max(slope_of_halves, 0)), "the runs lowered a forecast"
    return forecast, False


def limits_of(case, name):
    rule = case.fleet["rules"].get(name, {})
    return [rule.get(f"max_{resource}", math.inf) for resource in RESOURCES]


def cut_forecast(service, limits):
    return tuple(
        max(limit, highest) if forecast > limit else forecast
        for forecast, highest, limit in zip(service.forecast, service.highest, limits))


def find_peaks(case):
    """Returns each host's services' forecasts, under their limits."""
    return {
        host: {name: cut_forecast(service, limits_of(case, name)) for name, service in services.items()}
        for host, services in case.services.items()}


# ---- The lines under the table ----

WORDINGS = {
    "omits_rise": "Growth isn't projected on {} (short or mostly idle history): {}",
    "is_cut": "Growth stops at a limit on {}: {}",
    "is_above_limit": "Already above a limit on {}: {}",
    "stops_early": "History stops early on {} (a peak doesn't follow a move): {}",
}


def days_behind(case):
    """Returns how long each host's rows for a service stop before that service's last on any host."""
    last_days = {}
    for services in case.services.values():
        for name, service in services.items():
            last_days[name] = max(last_days.get(name, datetime.date.min), service.last_day)
    return {
        (host, name): (last_days[name] - service.last_day).days
        for host, services in case.services.items() for name, service in services.items()}


def find_notes(case):
    """Returns the hosts and services that each kind of line names."""
    notes = {kind: set() for kind in WORDINGS}
    for (host, name), lag in days_behind(case).items():
        service, limits = case.services[host][name], limits_of(case, name)
        is_due = {
            "omits_rise": service.omits_rise,
            "is_cut": cut_forecast(service, limits) != service.forecast,
            "is_above_limit": any(highest > limit for highest, limit in zip(service.highest, limits)),
            "stops_early": lag >= 7,
        }
        for kind in WORDINGS:
            if is_due[kind]:
                notes[kind].add((host, name))
    return notes


def note_lines(case):
    return [
        WORDINGS[kind].format(host["name"], ", ".join(services))
        for kind, named in find_notes(case).items() for host in case.fleet["hosts"]
        if (services := sorted(service for name, service in named if name == host["name"]))]


# ---- Failures ----

def total(amounts):
    amounts = list(amounts)
    return sum(cpu for cpu, _ in amounts), sum(memory for _, memory in amounts)


def weigh(amounts):
    cpu, memory = total(amounts.values())
    return 4 * cpu + memory


def survivors_of(fleet, failed):
    return {host["name"]: host for host in fleet["hosts"] if host["name"] != failed}


def may_take(fleet, peaks, service, host):
    rule, labels = fleet["rules"].get(service, {}), set(host["labels"])
    return (set(rule.get("needs", [])) <= labels
            and not set(rule.get("avoids", [])) & labels
            and not (rule.get("one_per_host") and service in peaks[host["name"]]))


def overloads(survivors, loads, moves):
    after = dict(loads)
    for _, to, demand in moves:
        after[to] = total([after[to], demand])

    over = {}
    for name, host in survivors.items():
        cpu, memory = after[name]
        excess = (max(cpu - host["cpu_millicores"], 0), max(memory - host["memory_mb"], 0))
        if excess != (0, 0):
            over[name] = excess
    return over


def pooled_shortage(survivors, loads, moves):
    """Returns the overloads that there would be if the survivors were all one host."""
    hosts = survivors.values()
    pool = {key: sum(host[key] for host in hosts) for key in ("cpu_millicores", "memory_mb")}
    load = total([loads[name] for name in survivors] + [demand for _, _, demand in moves])
    return overloads({"pool": pool}, {"pool": load}, [])
