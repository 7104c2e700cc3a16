"""Parses what the program prints. A line that it doesn't know is an error."""
import re
import typing

from program import UNTIL

CAVEAT = "The search ran out of steps, so (less|less or none) may do"


class Report(typing.NamedTuple):
    table: list  # for each host, its name and its four numbers
    notes: list  # the lines under the table
    failures: dict  # what's said of each host's failure
    summary: str


def parse(output):
    table, *notes, failures, summary = output.split("\n\n")
    assert len(notes) <= 1, notes
    return Report(parse_table(table), notes[0].split("\n") if notes else [], parse_failures(failures), summary)


def parse_table(text):
    title, heading, *rows = text.splitlines()
    assert title == f"Forecast peak demand up to {UNTIL}"
    assert heading.split() == ["host", "millicores", "capacity", "MB", "capacity"]
    return [(name, *map(int, rest)) for name, *rest in (row.replace(",", "").split() for row in rows)]


def parse_failures(text):
    failures = {}
    for line in text.splitlines():
        if match := re.fullmatch(r"If (\w+) fails: (safe|UNSAFE)", line):
            assert match[1] not in failures
            failure = failures[match[1]] = {
                "is_safe": match[2] == "safe", "is_smallest": False, "offers_overloads": False,
                "moves": [], "stranded": [], "over": {}, "add": {},
            }
        elif match := re.fullmatch(r"  (\w+) moves to (\w+) \((.*)\)", line):
            failure["moves"].append((match[1], match[2], parse_amount(match[3])))
        elif match := re.fullmatch(r"  (\w+) is stranded \((.*)\): no survivor may take it", line):
            failure["stranded"].append((match[1], parse_amount(match[2])))
        elif match := re.fullmatch(r"  (\w+) is overloaded by (.*)", line):
            failure["over"][match[1]] = parse_amount(match[2])
        elif match := re.fullmatch(r"    add (.*) to (\w+)", line):
            failure["add"][match[2]] = parse_amount(match[1])
        elif line == "  The smallest capacity that prevents the overload:":
            failure["is_smallest"] = True
        elif line == "  Those amounts are the smallest capacity that prevents the overload.":
            failure["is_smallest"] = failure["offers_overloads"] = True
        elif match := re.fullmatch(rf"  Those amounts prevent the overload\. {CAVEAT}\.", line):
            failure["offers_overloads"], failure["may_do"] = True, match[1]
        elif line.startswith("  With just those, a second check would miss"):
            assert failure["offers_overloads"]
        else:
            match = re.fullmatch(rf"  This capacity prevents the overload\. {CAVEAT}:", line)
            assert match, line
            failure["may_do"] = match[1]
    return failures


def parse_amount(text):
    found = [re.search(rf"([\d,]+) {unit}", text) for unit in ("millicore", "MB")]
    return tuple(int(match[1].replace(",", "")) if match else 0 for match in found)
