# Reviews

## 2027-01-07, of 684526e

One bug, in speed. No wrong answer or panic was found.

**Tried:**
- 1,600 random fleets of up to four hosts, with placement rules, shuffled rows, and limits at and beside each forecast and highest sample. Their tables, lines about growth, verdicts, smallest capacities, plans and exit codes all matched a new brute-force model.
- Odd limits, numbers, dates and `--steps`, huge capacities, a repeated rule or column, a byte-order mark, CR LF, the same history twice, a history that's empty or cut short, and a full disk.
- 120 nearly full fleets of up to 12 hosts, of which none took over about a second, and plans for 1,000 hosts, with and without rules.

Only the command was run. The library was read, and wasn't called with a rule of a caller's own.

### Bug: a plan takes over two minutes when the services have placement rules

**Input.** 1,000 hosts of 30 services and six models, with a rule for every service. Run this with test/ on `PYTHONPATH`, and then `tmp/main fleet.json history.csv --until 2027-12-31 --plan`.

```python
import json, plans
fleet = plans.make_large_fleet(room=0, smallest=4700, step=40)  # It writes history.csv.
needs = ["kubernetes.io/os=linux", "kubernetes.io/arch=amd64",
         "topology.kubernetes.io/region=eu-west-1", "disk=ssd", "env=production"]
avoids = ["lifecycle=spot", "accelerator=gpu", "role=control-plane"]
for each in fleet["hosts"] + fleet["models"]:
    each["labels"] = needs
fleet["hosts"][0]["labels"] = needs + avoids
fleet["rules"] = {f"s{n}": {"needs": needs, "avoids": avoids, "one_per_host": True} for n in range(150)}
json.dump(fleet, open("fleet.json", "w"))
```

**The right answer** is a plan within 120 seconds of the report's end. NOTES.md says that one of this size "takes at most two minutes on four cores", with no exception for rules. README.md gives 40 to 75 seconds for its slowest case.

**What it did.** On four cores with nothing else running, it printed an order that costs 12,110, but too late. The machine is noisy, so each run is given. The report's own time, of up to 22 seconds, isn't counted.

| Fleet | Seconds that `--plan` added |
|-|-|
| As above | 227 and 153 |
| With `needs = ["linux", "ssd"]` and `avoids = ["spot"]` | 143 |
| With `smallest=4600, step=100`, as in slow/plan_timings.py | 129 and 144 |
| For comparison, those two fleets as `make_large_fleet` returns them, with just one rule | 71 and 61 |

### For the owner to decide

These aren't counted as bugs, but each was seen and could hurt a user. Unless it says otherwise, a history is daily through 2026, and `--until` is 2027-12-31.

Named in README.md or NOTES.md:
1. **A limit that the history has already passed is accepted without a word about that.** It's the open question in NOTES.md.
   - A service that's steady at 3,500 with a limit of 3,000 is forecast at 3,500, and is named in no line. The ticket's words give 3,000, and you asked to know which services reach their limits.
   - A limit in the wrong unit removes all growth. A service that went from 500 to 2,000 in July is forecast at 9,259, which is unsafe beside a spare of 4,000. With `"max_cpu_millicores": 3`, meant as cores, it's forecast at 2,000 and the run exits with 0. The only sign is the usual "Growth stops at a limit" line. Refusing the run, or a line of its own, would catch this.
2. **Some forecasts are too low, with no warning,** as README.md's table says. Its figures of 1,885 for 5,655, 3,381 for 6,660 and 3,300 for 5,775 are what the program gives. The likeliest case is recent growth: a service that climbs from 2,000 to 4,000 over its last 80 days is forecast at 4,000 a year later, and is called safe beside a spare of 4,000. Should a line name such services?
3. **Replicas that are exported as separate rows count once.** Two rows of 3,000 for one service, host and day give 3,000, and a spare of 4,000 is called safe.
4. **A service that moved counts on both hosts.** One of 5,000 that moved between two hosts of 8,000 gets advice to add 2,000 to each.

Not named there:

5. **A history that's cut off inside its last number is accepted.** If the last row's `16000` MB is cut to `160`, with no line ending, a cluster that was unsafe passes. CSV allows a last line with no ending, so the program can't be sure, but it could warn.
6. **One old row turns on growth from a single week.** Seven days at the end of 2026 that rise from 1,000 to 1,060 are forecast at 1,060, with the line about a short history. Add a row of 1,000 for 2026-01-01, and the forecast is 8,972, with no line. That follows the rule about the first and last days.
7. **An invisible character frees a service from `avoids`.** If one host has the label `spot`, and another has `spot` followed by a zero-width space (U+200B), a service that avoids `spot` is moved to the second and called safe. A stray space or capital is refused.
