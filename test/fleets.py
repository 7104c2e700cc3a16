#!/usr/bin/env python3
"""Runs the built program on large fleets, and checks what it prints against the input."""
import copy
import datetime
import json
import os
import random
import re
import subprocess


def make_fleet(host_count, service_count, day_count, slack):
    """Writes history.csv, and returns the fleet and each host's services' peaks.

    Each service is flat but for one day at twice its usual demand, so that day is its forecast.
    Together, the hosts have room for about `slack` more hosts' load.
    """
    rng = random.Random(1)
    days = [datetime.date(2026, 1, 1) + datetime.timedelta(n) for n in range(day_count)]
    hosts, peaks = [], {}
    with open("history.csv", "w") as history:
        history.write("date,host,service,cpu_millicores,memory_mb\n")
        for number in range(host_count):
            name = f"h{number}"
            peaks[name] = {}
            for service in rng.sample(range(5 * service_count), service_count):
                cpu, memory, busiest = rng.randint(50, 1000), rng.randint(100, 4000), rng.choice(days)
                peaks[name][f"s{service}"] = (2 * cpu, 2 * memory)
                for day in days:
                    scale = 2 if day == busiest else 1
                    history.write(f"{day},{name},s{service},{scale * cpu},{scale * memory}\n")

            cpu, memory = total(peaks[name].values())
            hosts.append({
                "name": name,
                "cpu_millicores": int(cpu * (1 + slack / host_count)),
                "memory_mb": int(memory * (1 + slack / host_count)),
                "labels": ["ssd"] if number % 2 else ["spot"],
            })

    kinds = [{"needs": ["ssd"]}, {"avoids": ["ssd"]}, {"one_per_host": True}] + [{}] * 7
    running = sorted({service for services in peaks.values() for service in services})
    return {"hosts": hosts, "rules": {service: rng.choice(kinds) for service in running}}, peaks


def total(amounts):
    amounts = list(amounts)
    return sum(cpu for cpu, _ in amounts), sum(memory for _, memory in amounts)


def amount(text):
    found = [re.search(rf"([\d,]+) {unit}", text) for unit in ("millicore", "MB")]
    return tuple(int(match[1].replace(",", "")) if match else 0 for match in found)


def run(fleet):
    """Returns what the report says of each failure."""
    with open("fleet.json", "w") as out:
        json.dump(fleet, out)
    command = [os.environ["PROGRAM"], "fleet.json", "history.csv", "--until", "2027-12-31", "--moves"]
    ran = subprocess.run(command, capture_output=True, text=True)
    failures = {}
    for line in ran.stdout.splitlines():
        if match := re.fullmatch(r"If (\w+) fails: (safe|UNSAFE)", line):
            failure = {"is_safe": match[2] == "safe", "moves": [], "over": {}, "add": {}}
            failures[match[1]] = failure
        elif match := re.fullmatch(r"  (\w+) moves to (\w+) \((.*)\)", line):
            failure["moves"].append((match[1], match[2], amount(match[3])))
        elif match := re.fullmatch(r"  (\w+) is overloaded by (.*)", line):
            failure["over"][match[1]] = amount(match[2])
        elif match := re.fullmatch(r"    add (.*) to (\w+)", line):
            failure["add"][match[2]] = amount(match[1])

    assert list(failures) == [host["name"] for host in fleet["hosts"]], ran.stderr
    assert ran.returncode == (0 if all(each["is_safe"] for each in failures.values()) else 1)
    return failures


def check_report(fleet, peaks, failures):
    hosts = {host["name"]: host for host in fleet["hosts"]}
    loads = {name: total(services.values()) for name, services in peaks.items()}
    for failed, failure in failures.items():
        moved = sorted((service, demand) for service, _, demand in failure["moves"])
        assert moved == sorted(peaks[failed].items()), f"{failed}: load was lost or invented"

        after = {name: load for name, load in loads.items() if name != failed}
        for service, to, demand in failure["moves"]:
            rule, labels = fleet["rules"][service], set(hosts[to]["labels"])
            assert set(rule.get("needs", [])) <= labels and not set(rule.get("avoids", [])) & labels
            assert not (rule.get("one_per_host") and service in peaks[to])
            after[to] = total([after[to], demand])

        over = {}
        for name, (cpu, memory) in after.items():
            host = hosts[name]
            excess = (max(cpu - host["cpu_millicores"], 0), max(memory - host["memory_mb"], 0))
            if excess != (0, 0):
                over[name] = excess
                assert all(added >= needed for added, needed in zip(failure["add"][name], excess))

        assert failure["over"] == over and failure["is_safe"] == (not over), failed


def check_suggestions(fleet, failures):
    for failed, failure in failures.items():
        grown = copy.deepcopy(fleet)
        for host in grown["hosts"]:
            cpu, memory = failure["add"].get(host["name"], (0, 0))
            host["cpu_millicores"] += cpu
            host["memory_mb"] += memory
        assert run(grown)[failed]["is_safe"], f"{failed}: still unsafe with the suggested capacity"


# This one is so full that the search runs out of steps.
fleet, peaks = make_fleet(host_count=8, service_count=30, day_count=14, slack=1.2)
failures = run(fleet)
assert any(not failure["is_safe"] for failure in failures.values())
check_report(fleet, peaks, failures)
check_suggestions(fleet, failures)

# This one has 2.7 million rows.
fleet, peaks = make_fleet(host_count=1000, service_count=30, day_count=90, slack=100)
failures = run(fleet)
assert all(failure["is_safe"] for failure in failures.values())
check_report(fleet, peaks, failures)
