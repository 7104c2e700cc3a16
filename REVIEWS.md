# Reviews

## 2027-01-07, of 684526e

One bug, in speed. No wrong answer or panic was found.

**Tried:**
- 1,600 random fleets of up to four hosts, with placement rules, shuffled rows, and limits at and beside each forecast and highest sample. Their tables, lines about growth, verdicts, smallest capacities, plans and exit codes all matched a new brute-force model.
- Odd limits, numbers, dates and `--steps`, huge capacities, a repeated rule or column, a byte-order mark, CR LF, the same history twice, a history that's empty or cut short, and a full disk.
- 120 nearly full fleets of up to 12 hosts, of which none took over about a second, and plans for 1,000 hosts, with and without rules.

Only the command was run. The library was read, and wasn't called with a rule of a caller's own.

### Bug: a plan takes over two minutes when the services have placement rules

**Input.** 1,000 hosts of 30 services and six models, with a rule for every service. Run this with test/ on `PYTHONPATH`, and then `tmp/main fleet.json history.csv --until 2027-12-31 --plan`.

```python
import json, plans
fleet = plans.make_large_fleet(room=0, smallest=4700, step=40)  # It writes history.csv.
needs = ["kubernetes.io/os=linux", "kubernetes.io/arch=amd64",
         "topology.kubernetes.io/region=eu-west-1", "disk=ssd", "env=production"]
avoids = ["lifecycle=spot", "accelerator=gpu", "role=control-plane"]
for each in fleet["hosts"] + fleet["models"]:
    each["labels"] = needs
fleet["hosts"][0]["labels"] = needs + avoids
fleet["rules"] = {f"s{n}": {"needs": needs, "avoids": avoids, "one_per_host": True} for n in range(150)}
json.dump(fleet, open("fleet.json", "w"))
```

**The right answer** is a plan within 120 seconds of the report's end. NOTES.md says that one of this size "takes at most two minutes on four cores", with no exception for rules. README.md gives 40 to 75 seconds for its slowest case.

**What it did.** On four cores with nothing else running, it printed an order that costs 12,110, but too late. The machine is noisy, so each run is given. The report's own time, of up to 22 seconds, isn't counted.

| Fleet | Seconds that `--plan` added |
|-|-|
| As above | 227 and 153 |
| With `needs = ["linux", "ssd"]` and `avoids = ["spot"]` | 143 |
| With `smallest=4600, step=100`, as in slow/plan_timings.py | 129 and 144 |
| For comparison, those two fleets as `make_large_fleet` returns them, with just one rule | 71 and 61 |

### For the owner to decide

These aren't counted as bugs, but each was seen and could hurt a user. Unless it says otherwise, a history is daily through 2026, and `--until` is 2027-12-31.

Named in README.md or NOTES.md:
1. **A limit that the history has already passed is accepted without a word about that.** It's the open question in NOTES.md.
   - A service that's steady at 3,500 with a limit of 3,000 is forecast at 3,500, and is named in no line. The ticket's words give 3,000, and you asked to know which services reach their limits.
   - A limit in the wrong unit removes all growth. A service that went from 500 to 2,000 in July is forecast at 9,259, which is unsafe beside a spare of 4,000. With `"max_cpu_millicores": 3`, meant as cores, it's forecast at 2,000 and the run exits with 0. The only sign is the usual "Growth stops at a limit" line. Refusing the run, or a line of its own, would catch this.
2. **Some forecasts are too low, with no warning,** as README.md's table says. Its figures of 1,885 for 5,655, 3,381 for 6,660 and 3,300 for 5,775 are what the program gives. The likeliest case is recent growth: a service that climbs from 2,000 to 4,000 over its last 80 days is forecast at 4,000 a year later, and is called safe beside a spare of 4,000. Should a line name such services?
3. **Replicas that are exported as separate rows count once.** Two rows of 3,000 for one service, host and day give 3,000, and a spare of 4,000 is called safe.
4. **A service that moved counts on both hosts.** One of 5,000 that moved between two hosts of 8,000 gets advice to add 2,000 to each.

Not named there:

5. **A history that's cut off inside its last number is accepted.** If the last row's `16000` MB is cut to `160`, with no line ending, a cluster that was unsafe passes. CSV allows a last line with no ending, so the program can't be sure, but it could warn.
6. **One old row turns on growth from a single week.** Seven days at the end of 2026 that rise from 1,000 to 1,060 are forecast at 1,060, with the line about a short history. Add a row of 1,000 for 2026-01-01, and the forecast is 8,972, with no line. That follows the rule about the first and last days.
7. **An invisible character frees a service from `avoids`.** If one host has the label `spot`, and another has `spot` followed by a zero-width space (U+200B), a service that avoids `spot` is moved to the second and called safe. A stray space or capital is refused.

## 2027-01-07, of c7dc02e

One bug, in the forecast. This review looked where the one above didn't. The code hasn't changed since then, so that one's bug and questions are still open.

**Tried:**
- Histories made from a known trend, with seasons of one to three months, outages, weekly and alternating jobs, and a move between hosts.
- The library, copied into a new program. README.md's example prints what it says, and is proved there. With five rules of a caller's own, verdicts and plan prices for 3,000 small fleets matched a brute-force model.
- 1,200 failures built around a known fit, with up to 300 survivors. Every fit that was missed came with the warning about steps.
- Speed, with services of several shapes. 300 fleets of up to 40 hosts took at most 6 seconds each, and 20 full fleets of 1,000 hosts at most 19. Without rules, `--plan` added at most 41 seconds for 1,000 hosts. This machine was about twice as fast as the last review's.
- About 50 odd histories: ragged rows, stray quotes, other encodings and line endings, and times at the edges of a day. Also control characters in names, links, slow pipes, closed streams, and the program piped into itself. Nothing panicked.

### Bug: a long season in the first half of the history removes all growth, and an unsafe cluster passes

**Input.** A service grows from 1,000 millicores by 3 a day through 2026, and is twice as busy from March to May. Run this, and then `tmp/main fleet.json history.csv --until 2027-12-31`.

```python
import datetime, json
with open("history.csv", "w") as history:
    print("date,host,service,cpu_millicores,memory_mb", file=history)
    for n in range(365):
        date = datetime.date(2026, 1, 1) + datetime.timedelta(n)
        factor = 2 if date.month in (3, 4, 5) else 1
        print(f"{date},a,web,{(1000 + 3 * n) * factor},100", file=history)
json.dump({"hosts": [
    {"name": "a", "cpu_millicores": 16000, "memory_mb": 8192},
    {"name": "b", "cpu_millicores": 3000, "memory_mb": 8192, "spare": True},
]}, open("fleet.json", "w"))
```

**The right answer** is that losing `a` is unsafe. README.md says that any day of the history may come again, "larger by as much as the service will have grown", so the next season needs about 5,090. Even an ordinary day needs 3,187 by `--until`. Checking before a seasonal peak is what SPEC.md says the program is for.

**What it did.** It forecast 2,900, which is just the highest sample. It printed no line about growth, said "The cluster survives the loss of any one host", and exited with 0. With `factor = 1` on every day, it forecasts 3,187 and exits with 1. So adding load to the history turns an unsafe cluster into a safe one.

| History, doubled in its season | `--until` | Forecast | Needed |
|-|-|-|-|
| As above | 2027-12-31 | 2,900 | 5,090 |
| The same, with the season from April to June | 2027-12-31 | 3,080 | 5,270 |
| The same, from January to March, which loses part of the growth | 2027-12-31 | 4,140 | 4,724 |
| From 1,000 by 2 a day, 2025-11-01 to 2026-04-30, with the season in November and December | 2026-12-31 | 2,240 | 3,700 |

These figures follow NOTES.md's rule about the medians, so a cure would change that rule. It's counted as a bug because README.md lists the cases in which a forecast is too low with no warning, and this isn't one of them. The nearest is a season "before the service doubled", but none of these services doubled between its season's end and the end of its history.

### For the owner to decide

These go on from the list above. Each was seen, and README.md and NOTES.md warn of none.

8. **A service that moved leaves its seasonal peak on its old host.** `web` uses 2,000 all year and 6,000 on 2026-11-27, and moves from `a` to `b` in December. `b` has a capacity of 8,000 and already runs 3,000, so it will need 9,000 at the next peak. It's forecast at 5,000, and with room on the other hosts the run exits with 0. NOTES.md's "counts on both hosts" sounds cautious, but here it isn't, and removing the old rows loses the peak too. Giving those rows the new host's name gets the right answer. Should README.md say to do that?
9. **A job that doesn't grow can be forecast at 46 times its peak.** One that alternates between 100 and 1,000 each day from 2026-12-02 to 2026-12-31, starting at 100, is forecast at 46,640 for 2027-12-31, with no line about growth. Starting at 1,000, it's forecast at 1,000. With 90 days of history the two figures are 17,480 and 1,000. `--plan` would buy for the higher one.
10. **Two stray quotes can hide rows.** If a `note` column has a lone `"` as a ditto mark in two rows, the second row and any between are read as part of the first one's note. A sample of 5,000 was lost that way, and an unsafe cluster passed. That's valid CSV, and one stray quote is refused. Should a cell with a line break be refused too?
