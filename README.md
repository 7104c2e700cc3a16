# headroom

Headroom checks whether a cluster would survive the loss of any one host at its coming peak. You give it your hosts, and a history of what each service has used on them. It forecasts each host's peak, and then plays out each host's failure by moving its services onto the survivors. It tells you which survivors would be overloaded, by how much, and what capacity to add. It's a Stet library with a small command.

## Check a cluster

Build the command, and check the example's three hosts up to the end of 2027:

    stet build
    tmp/main example/fleet.json example/history.csv --until 2027-12-31

```text
Forecast peak demand up to 2027-12-31
host   millicores  capacity      MB  capacity
alder       4,500     8,000  18,048    32,768
birch       5,268     8,000  10,048    24,576
cedar       2,900     8,000   3,072    16,384

If alder fails: UNSAFE
  birch is overloaded by 1,472 MB
  The smallest capacity that prevents the overload:
    add 1,472 MB to birch
If birch fails: safe
If cedar fails: safe

Unsafe failures: 1 of 3.
```

This cluster can lose birch or cedar, but it can't lose alder until birch has 1,472 MB more. The exit code is 0 if every failure is safe, 1 if one isn't, 2 for bad input and 3 if output was lost. Add `--moves` to see where each service goes, `--plan` to see [what to buy](#what-to-buy), or `--steps N` to set how long to search for each placement.

**The fleet** ([example](example/fleet.json)) is a JSON file. Each of its `hosts` has a `name`, a capacity in `cpu_millicores` and `memory_mb`, and optional `labels`. A host with no history needs `"spare": true`. Its `rules` may give a service any of these:

| Rule | Meaning |
|-|-|
| `"needs": ["ssd"]` | It may only move to a host that has all of these labels. |
| `"avoids": ["spot"]` | It may only move to a host that has none of these labels. |
| `"one_per_host": true` | It may only move to a host that doesn't already run it. Otherwise the two demands add up. |
| `"max_cpu_millicores": 3000`, `"max_memory_mb": 8192` | Its growth stops at this limit, which is a whole number from 1 to 1,000,000,000. |

Names are matched exactly, and the run is refused if a rule misses a service or a label only by a capital letter.

**The history** ([example](example/history.csv)) is a CSV file, or `-` for standard input. It has the columns `date`, `host`, `service`, `cpu_millicores` and `memory_mb`. A date is `2026-11-27` or an RFC 3339 time, and rows may be in any order. A row is the service's whole demand on that host. Cells may be quoted, but a line break inside one is refused, even in the header.

Read the [known limits](#known-limits) before you trust a verdict of safe.

## What's proved, and what's only tested

**These are proved,** for any input and however short the search:
- Each service of a failed host moves whole to a survivor that the rules allow, or is stranded if they allow none. Together they add up to exactly that host's load.
- A failure is called safe exactly when nothing is stranded and every survivor stays within its capacity. The overloads are exactly what the moves would cause.
- The suggested capacity is for survivors only, and removes every overload. If it's called the smallest, no allowed placement needs less, counting a millicore as 4 MB. The search for it always ends.
- If a plan is carried out, the same check calls every failure safe. If an order is called the cheapest, or none is said to exist, that's true of every placement and every order of up to 8 hosts.
- Each row that the CSV reader finds is counted, or the run is refused. A forecast is never below a sample, and a limit only cuts its own service and resource, as described below.
- The report is told exactly which services were cut, are above a limit or stop early, and which had a rise that was found and then left out.
- No rule misses a service or a label because of a capital from A to Z.
- Each host in the fleet file has its failure played out. A check only exits with 0 if every one was safe and the report was written.

That a fresh search finds a fit with the suggestion is checked on every call. The proofs begin with what the JSON and CSV readers return, and end with what's passed to src/report.stet. They don't cover a run that panics, as on an overflow, which exits with 101. `stet prove --list-claims` lists the claims.

**These are only tested:**
- Reading and parsing the files, accepting good input and refusing the other kinds of bad input.
- The forecast's growth, which includes finding a rise and judging a history short or mostly idle, and that the order of the rows doesn't matter.
- That `forecast.peak` agrees with `forecast.predict`, and that a forecast that was too large isn't cut further than it should be.
- That the search finishes for small clusters, and that checking again with the suggested capacity passes. The proofs would allow a search that always ran out of steps.
- That planning ends, follows the fleet file's rules and finds an order if one works. So are its choice on a tie or in doubt, and its list of services that fit nowhere.
- All that's printed. test/fleets.py and test/plans.py read it back and compare it with plain models.

## The forecast

The forecast supposes that any day of the history may come again, larger by as much as the service will have grown by `--until`. A host's forecast is the sum of its services' peaks. Growth is a straight line through the median day of each half of the history. With samples on at least 120 days, the line takes the median slope between eight equal runs of those days, if that's steeper. NOTES.md has the exact rules.

Lines under the table name the services whose forecasts may be too low. They come in this order, and don't change the exit code:

    Growth isn't projected on alder (short or mostly idle history): api, new
    Growth stops at a limit on alder: api, db
    Already above a limit on alder: db
    History stops early on alder (a peak doesn't follow a move): web

1. CPU or memory rose, but is forecast at its highest sample. That happens if the first and last days are fewer than 28 days apart, or if the later half's median is below a hundredth of the highest sample.
2. The forecast was cut to the service's limit, but no lower than its highest sample on that host. The table, the moves, the suggestions and the plan all use the cut forecast.
3. A sample is above the limit. Check that the limit is right, and is in millicores or megabytes.
4. The service's history goes on for at least 7 more days on another host, so it may have [moved](#known-limits).

## What to buy

The fleet file may list up to six `models`. Each has a `name`, a capacity and optional `labels`, as a host does, and a `price` from 1 to 1,000,000,000. With `--plan`, the example's report is followed by one plan for every failure. The exit code still describes the cluster that you have now.

```text
Plan for every failure:
  buy 1 of fast at 2,000 each
  The cheapest order costs 2,000.
```

Only a host whose own forecast is above its capacity is upgraded, by the difference, which isn't priced. The order is then the cheapest mix of up to 8 new hosts with which the usual check calls every failure safe. On a tie it has the fewest hosts, and then the most of the earlier models. If no order works, the plan says so, and names each service that fits on no survivor or model.

To carry out a plan, make its upgrades, and list the new hosts with `"spare": true` at the end of the fleet, in the models' order. Then check again with the same `--steps`.

## The library

Copy src/headroom/ into your program. A placement rule is any function that only reads and always ends, and the library's claims are proved again for yours.

```stet
import time
import ./headroom/failover { Host }
import ./headroom/forecast { Sample }
import ./headroom/purchase { Model }
import ./headroom/resources { Demand, Resources }

fn main() {
  black_friday = time.Date { year: 2026, month: 11, day: 27 }
  samples = [Sample { date: black_friday, demand: Demand { cpu: 3000, memory: 512 } }]

  var a = Host { name: "a", capacity: Resources { cpu: 4000, memory: 8192 } }
  a.services["web"] = forecast.peak(samples, until: time.Date { year: 2027, month: 12, day: 31 })
  hosts = [a, Host { name: "b", capacity: Resources { cpu: 2000, memory: 8192 } }]

  for outcome in failover.check(hosts, (_service, from, to) => from.labels == to.labels) {
    for at, added in outcome.suggested {
      // This prints "to lose a, add 1000 millicores to b".
      Console.print("to lose {hosts[outcome.failed].name}, add {added.cpu} millicores to {hosts[at].name}")
    }
  }

  models = [Model { name: "small", capacity: Resources { cpu: 4000, memory: 8192 }, price: 1200 }]
  advice = purchase.plan(hosts, models, (_service, from, to) => from.labels == to.labels)
  if advice is :found(plan) {
    // This prints "buy one small".
    for model in plan.order { Console.print("buy one {models[model].name}") }
  }
}
```

`forecast.predict` gives the same `peak` as `forecast.peak`, along with `omits_rise`, `is_cut` and `is_above_limit`, which stand for the first three lines under the table. Both take optional limits, such as `forecast.Limits { cpu: 3000 }`.

An outcome's `is_best` says that no allowed moves need less than its overloads, and `is_smallest()` says the same of its suggestion.

`purchase.plan` gives the command's plan under your rule, from any number of models. `purchase.carry_out` returns the fleet once that's done, which is also how the rule sees it: upgraded, and with each new host under its model's name.

## Known limits

### The input
- **Replicas in separate rows count once.** Of several rows for a service, host and day, only the highest counts, so add them up first.
- **A service that moved leaves its seasonal peak behind,** and counts on both hosts. Give its old rows its new host's name. If it ran on both at once, add up those days' rows, and if that leaves the old host with no history, make it a spare.
- **A peak that isn't in the history can't be foreseen,** so include last year's.
- **A limit that the history has already passed only stops further growth,** until you remove the higher rows. Nor is a limit a placement rule, so two demands on one host may add up to more.
- **Two kinds of damage aren't noticed,** and can pass an unsafe cluster. In a history that's cut off inside its last number, `16000` may count as `160`. And an invisible character makes a different label, so a service that avoids `spot` may move to a host that seems to have it.

### The forecast
**It can be too low, with no warning,** in these cases. Each example has a year of history, unless it says otherwise, and is forecast to a year after its peak.

| Case | Why | Example |
|-|-|-|
| An early season, with samples on fewer than 120 days | It lifts the first half's median, and there are too few days for runs | From 1,000 by 2 a day, doubled for the first 35 of 119 days: 2,136, where 3,596 is needed |
| A season in the history's first third | It lifts the medians of the first three runs. Three months are enough, if they cover most of each | From 1,000 by 3 a day, doubled from January to April: 2,714 for 4,904. Doubled from January 28 to April 28: 2,702 for 4,892 |
| Over tenfold growth since the peak | A day whose usual demand was below a tenth of the later median is taken for a load test before a launch, and is only scaled from half of that median | From 10 by 5 a day, tripled on day 10: 1,885 for 5,655 |
| A season of a month or more, before the service doubled | The season is taken for what was usual then | From 100 by 5 a day, tripled for days 30 to 59: 3,580 for 6,660 |
| A peak with little history around it, before the service doubled | What was usual is judged from later days, or from the peak itself | The same growth, tripled on the first day: 3,300 for 5,775. Tripled on day 30, with a sample every 30 days: 2,054 for 6,225 |
| Growth in the peaks alone | It doesn't move the medians | A weekly job that went from 4,000 to 8,000 stays at 8,000 |
| Growth in the last few months | Nor does that | A service that doubled in the last 80 days stays at double |

**It can also be too high.** Four weeks of history are projected however far off `--until` is, and one old row is enough to have a single week's rise projected. A load test counts as a seasonal peak once the usual demand around it is a tenth of the later median. And a job that alternates between 100 and 1,000 for 30 days can be forecast at 46,640.

### The search
- **It may run out of steps** in a nearly full cluster, even with five hosts of 15 services, or fewer if the services are alike. The failure is then called unsafe though a fit may exist, and the report says so. Its suggestion is still enough, but less may do. A verdict of safe is always backed by a placement that fits.
- **The suggestion can be more than the overloads,** even 100 times more, if a second check would miss the exact fit. The report then gives both amounts. With any other amount added, as for several failures at once, the search may miss the fit. More `--steps` may find it.
- **A plan may be in doubt.** It may say that a cheaper order may do, or that none was found but one may exist. That's usual in a large fleet whose spare room is in small pieces. Checking a plan with other steps, or with the hosts in another order, may miss the fit.
- **A placement rule judges each move alone,** so it can't limit how many services a host receives. A plan reuses its answers, so they mustn't change from one call to the next.

### Speed
These times are for 1,000 hosts of 30 services, on a few machines of four cores. slow/timings.py and slow/plan_timings.py measure them on yours.

| Case | Seconds | Memory |
|-|-|-|
| A year of daily history, with room to spare | 3 to 5, or up to 9 with the rows in order of date | 650 MB |
| One day's history, so full that every search runs out of steps | 16 to 33 | 20 MB |
| The same, for 100 hosts of 250 services | 70 to 165 | 15 MB |
| What `--plan` adds for six models, if one host is enough or the totals rule out every order | under 2 | up to 140 MB |
| The same, if every order is searched or many nearly work | 12 to 75, or up to 190 on one core | up to 140 MB |

A long history of a full fleet takes the sum of both times. The time grows with `--steps` and with the square of the number of hosts, and an overload from a host of 100 services may be searched dozens of times. Placement rules add about as much to a plan as to the report, and the library's plans slow down quickly beyond six models.
