# headroom

Checks whether a cluster would survive the loss of any one host at its coming peak. It forecasts each host's demand from its services' history, plays out each host's failure, and says which survivors would be overloaded, by how much, and what capacity to add. It can also plan one purchase that covers every failure. It's a Stet library (src/headroom/) with a small command.

## The command

    stet build
    tmp/main example/fleet.json example/history.csv --until 2027-12-31

```text
Forecast peak demand up to 2027-12-31
host   millicores  capacity      MB  capacity
alder       4,500     8,000  18,048    32,768
birch       5,268     8,000  10,048    24,576
cedar       2,900     8,000   3,072    16,384

If alder fails: UNSAFE
  birch is overloaded by 1,472 MB
  The smallest capacity that prevents the overload:
    add 1,472 MB to birch
If birch fails: safe
If cedar fails: safe

Unsafe failures: 1 of 3.
```

`--moves` also shows where each service goes, `--plan` says [what to buy](#what-to-buy), and `--steps N` sets how long to search for each placement. The exit code is 0 if every failure is safe, 1 if one isn't, 2 for bad input and 3 if output was lost.

**The fleet** ([example](example/fleet.json)) is JSON. Each of its `hosts` has a `name`, a capacity in `cpu_millicores` and `memory_mb`, and optional `labels`. A host with no history needs `"spare": true`. `rules` may give a service any of these:

| Rule | The service may only move to a host that |
|-|-|
| `"needs": ["ssd"]` | has all of these labels |
| `"avoids": ["spot"]` | has none of these labels |
| `"one_per_host": true` | doesn't already run it |

A rule may also give a limit, `max_cpu_millicores` or `max_memory_mb`, which is described below.

Names are matched exactly. So that a capital letter can't free a service from its rule, the run is refused if a rule names `db` and the history has `DB`, or a rule names `spot` and a host or a model has `Spot`.

**The history** ([example](example/history.csv)) is CSV with the columns `date`, `host`, `service`, `cpu_millicores` and `memory_mb`, or `-` for standard input. A date is `2026-11-27` or an RFC 3339 time, and rows may be in any order. A row is the service's whole demand on that host, so add up its replicas first: of several rows for a day, only the highest counts. Cells may be quoted, but a line break inside one is refused, even in the header, since two stray quotes would hide the rows between them.

**The forecast** supposes that any day of the history may come again, larger by as much as the service will have grown by `--until`. So include last year's seasonal peak, since one that isn't in the history can't be foreseen. A host's forecast is the sum of its services' peaks. Growth is a straight line through the median day of each half of the history. A long season can hide growth from the halves, so with samples on at least 120 days, the line takes the median slope between eight equal runs of those days, if that's steeper. That's a guess, and its limits are in the table below. NOTES.md has the exact rules.

**Growth isn't projected from a short or mostly idle history.** That's one whose first and last days are fewer than 28 days apart, or whose later median is below a hundredth of its highest sample. The forecast for that resource is then its highest sample. If that leaves out a rise, a line under the table names the host's services, and the exit code doesn't change:

    Growth isn't projected on alder (short or mostly idle history): api, new

**Growth stops at a service's limit.** If its container is limited, give either limit or both in its rule, as whole numbers from 1 to 1,000,000,000:

    "rules": {"db": {"max_cpu_millicores": 3000, "max_memory_mb": 8192}}

A forecast that's above its limit is cut to it, for each resource and on each host separately, and the table, the moves, the suggestions and the plan all use the cut forecast. But it's never cut below the service's highest sample on that host, so a limit that the history has already passed only stops further growth. A limit isn't a placement rule: if a service moves to a host that already runs it, the two demands add up. Each host with a forecast that was cut gets a line, after any about growth that isn't projected, and the line doesn't change the exit code:

    Growth stops at a limit on alder: api, db

If any of a service's samples on a host is above its limit, in either resource, it's named there too, whether or not it grows. Check that the limit is right, and is in millicores or megabytes:

    Already above a limit on alder: db

**When a service moves, give its old rows its new host's name.** Each host is forecast from its own rows, so otherwise the seasonal peak stays behind, and the service counts on both hosts. If it ran on both at once, add up those days' rows, and if that leaves the old host with no history, make it a spare. A service is named for a host if its last day there is at least 7 days before its last day on another:

    History stops early on alder (a peak doesn't follow a move): web

The four kinds of line come in the order shown here, and none changes the exit code.

**The forecast can still be too low, with no warning,** in these cases. Each example has a year of history, unless it says otherwise, and is forecast to a year after its peak.

| Case | Why | Example |
|-|-|-|
| An early season, with samples on fewer than 120 days | It lifts the first half's median, and there are too few days for runs | From 1,000 by 2 a day, doubled for the first 35 of 119 days: 2,136, where 3,596 is needed |
| A season that fills the history's first third | It lifts the medians of the first three runs. A quarter of the history is enough, if it covers most of each | From 1,000 by 3 a day, doubled from January to April: 2,714 for 4,904. Doubled from January 28 to April 28: 2,702 for 4,892 |
| Over tenfold growth since the peak | A day whose usual demand was below a tenth of the later median is taken for a load test before a launch, and is only scaled from half of that median | From 10 by 5 a day, tripled on day 10: 1,885 for 5,655 |
| A season of a month or more, before the service doubled | The season is taken for what was usual then | From 100 by 5 a day, tripled for days 30 to 59: 3,580 for 6,660 |
| A peak with little history around it, before the service doubled | What was usual is judged from later days, or from the peak itself | The same growth, tripled on the first day: 3,300 for 5,775. Tripled on day 30, with a sample every 30 days: 2,054 for 6,225 |
| Growth in the peaks alone | It doesn't move the medians | A weekly job that went from 4,000 to 8,000 stays at 8,000 |
| Growth in the last few months | Nor does that | A service that doubled in the last 80 days stays at double |

It can also be too high. Four weeks of history are projected however far off `--until` is, and a load test counts as a seasonal peak once the usual demand around it is a tenth of the later median. One old row is enough to have a single week's rise projected: a week that goes from 1,000 to 1,060, with a row of 1,000 a year before, gives 8,972 a year later. And a job that doesn't grow can seem to: one that alternates between 100 and 1,000 for 30 days can be forecast at 46,640.

**Two kinds of damaged input aren't noticed,** and can pass an unsafe cluster. A history that's cut off inside its last number is accepted, so `16000` may count as `160`. And an invisible character, such as a zero-width space, makes a different label, so a service that avoids `spot` may move to a host that seems to have it.

**Placing services is bin packing,** so in a nearly full cluster the search may run out of steps. That can happen with five hosts of 15 services each, or with fewer if the services are alike. The report then says so. Its suggestion is still enough, but less may do. It only says that none may do if the totals allow that: each survivor can carry its own forecast, and together they have room for the services that move. A verdict of safe is always backed by a placement that fits.

**The suggestion can be more than the overloads.** Adding just the overloads is always enough for the moves that were found, but it leaves an exact fit, which a second check may not find again. The report then says so, and suggests an amount with which a second check does find a fit. For a very small overload, that has been over 100 times as much. It holds for exactly that amount: with more added, as for several failures at once, the search may miss the fit and report an overload, though the earlier moves still work. More `--steps` may find them.

For 1,000 hosts with 30 services each, unless a row says otherwise, these were the times on a few machines. slow/timings.py measures them on yours.

| Case | Seconds | Memory |
|-|-|-|
| A year of daily history, a service at a time, with room to spare | 3 to 5 | 650 MB |
| The same, with the rows in order of date | 5 to 9 | 650 MB |
| One day's history, with placement rules, so full that every search runs out of steps | 16 to 33 | 20 MB |
| The same, for 100 hosts with 250 services each | 70 to 165 | 15 MB |

A long history of a full fleet takes the sum of both times. A failure that overloads a host is searched again for each suggestion that's tried. That can be dozens of times, if the host had 100 services or more. The time grows with `--steps`, and with the square of the number of hosts.

## What to buy

The fleet file may list up to six `models`. Each has a `name`, a capacity and optional `labels`, as a host does, and a `price` from 1 to 1,000,000,000. With `--plan`, the report is followed by one plan for every failure. The exit code still describes the cluster that you have now.

```text
Plan for every failure:
  buy 1 of fast at 2,000 each
  The cheapest order costs 2,000.
```

A host whose own forecast is above its capacity is first upgraded by the difference, which isn't priced. The order is then the cheapest mix of up to 8 new hosts with which the usual check calls every failure safe. On a tie it has the fewest hosts, and then the most of the earlier models.

**To carry out a plan,** make its upgrades, and list the new hosts with `"spare": true` at the end of the fleet, in the models' order. Check again with the same `--steps`. With other steps, or the hosts in another order, the search may miss the fit.

**If no order works,** the plan says so, and names each service that fits on no survivor or model, even alone.

**A search that runs out of steps rules no order out,** though the fleet's totals, or a service that fits nowhere, still do. So the plan may say that a cheaper order may do, or that none was found but one may exist. That's usual in a large fleet whose spare room is in pieces too small to use.

For 1,000 hosts with 30 services each and six models, this is what `--plan` added on a few machines of four cores, with the default `--steps`. It used up to about 140 MB. slow/plan_timings.py measures the times on your machine.

| Case | Seconds |
|-|-|
| One large host is enough, or the totals rule out every order | under 2 |
| All 3,003 orders are searched, and none works | 12 to 36 |
| Every host has the same load, and many orders nearly work | 23 to 75 |
| The same, with a rule of eight labels for every service | 43, on the fastest of those machines |

The searches use every core. On just one, the second and third cases took about 95 and 190 seconds. Placement rules add about as much time to a plan as they do to the report.

## The library

Copy src/headroom/ into your program. `forecast.peak` gives a service's forecast. `forecast.predict` gives the same `peak`, along with `omits_rise`, which says whether a rise was left out for a short or mostly idle history. Both take optional limits, such as `forecast.Limits { cpu: 3000 }`, and `predict`'s `is_cut` says whether one lowered the forecast. Its `is_above_limit` says whether a sample is already above one.

A placement rule is any function that only reads. It judges each move alone, so it can't limit how many services a host receives.

```stet
import time
import ./headroom/failover { Host }
import ./headroom/forecast { Sample }
import ./headroom/purchase { Model }
import ./headroom/resources { Demand, Resources }

fn main() {
  black_friday = time.Date { year: 2026, month: 11, day: 27 }
  samples = [Sample { date: black_friday, demand: Demand { cpu: 3000, memory: 512 } }]

  var a = Host { name: "a", capacity: Resources { cpu: 4000, memory: 8192 } }
  a.services["web"] = forecast.peak(samples, until: time.Date { year: 2027, month: 12, day: 31 })
  hosts = [a, Host { name: "b", capacity: Resources { cpu: 2000, memory: 8192 } }]

  for outcome in failover.check(hosts, (_service, from, to) => from.labels == to.labels) {
    for at, added in outcome.suggested {
      // This prints "to lose a, add 1000 millicores to b".
      Console.print("to lose {hosts[outcome.failed].name}, add {added.cpu} millicores to {hosts[at].name}")
    }
  }

  models = [Model { name: "small", capacity: Resources { cpu: 4000, memory: 8192 }, price: 1200 }]
  advice = purchase.plan(hosts, models, (_service, from, to) => from.labels == to.labels)
  if advice is :found(plan) {
    // This prints "buy one small".
    for model in plan.order { Console.print("buy one {models[model].name}") }
  }
}
```

`purchase.plan` gives the command's plan under your rule. `purchase.carry_out` returns the fleet once that's done, which is also how the rule sees it: upgraded, and with each new host under its model's name. A plan reuses the rule's answers, so they mustn't change from one call to the next. The library takes any number of models, but the number of orders to try grows quickly beyond six.

## What's proved

`stet prove --list-claims` lists the claims behind these.

**The library,** for any hosts and however short the search:
- Each service of the failed host moves whole to one survivor, or is reported as stranded. Together they add up to exactly that host's load, in millicores and in megabytes.
- No service moves to a host that the placement rule forbids, and one is only stranded if the rule forbids every survivor.
- A failure is called safe exactly when nothing is stranded, and the moves leave every survivor's forecast plus received load at or below its capacity.
- The reported overloads are exactly what those moves would cause, and with the suggested capacity added, the same moves overload nobody.
- If the moves are called the best (`is_best`), no allowed way of moving the services needs less than their overloads, counting a millicore as 4 MB. A suggestion that's called the smallest (`is_smallest()`) is just those overloads.
- Every suggestion is for survivors only. It never gives one more than it would lack if it took every service that it may, which is a loose limit. It only goes above the overloads if a fresh search finds no fit with those.
- A fresh search finds a fit with the suggestion. That's checked on every call, by running it.
- The search and the suggestion always end. That doesn't say how soon.
- If a plan is carried out, the usual check with the same steps calls every failure safe, a new host's included. It buys at most 8 hosts, and upgrades exactly those hosts that are above their own capacity, by the difference.
- If an order is called the cheapest, each order of up to 8 hosts with a lower price leaves a failure in which no allowed placement fits. If none is said to exist, that's true of every order.
- A service's forecast is never below any of the samples that it was made from, whatever its limits.
- A limit never raises a forecast, or changes that of the other resource. A forecast that's at or below its limit stays as it is. One that's above is cut to the limit, or to the highest sample if that's higher.
- A forecast has `is_cut` exactly when it's lower than it would be without limits, or would be refused as too large without them. A service that has both limits is never refused as too large.
- A forecast has `is_above_limit` exactly when one of its samples is above a limit, in either resource.
- A forecast has `omits_rise` exactly when a rise was found in either resource, and then wasn't projected. Finding the rise, and judging a history short or mostly idle, are only tested.

The rules about limits are proved of `forecast.predict`, which the command uses. That `forecast.peak` gives the same peak is only tested. So is this: when a limit brings a forecast that was too large back into range, nothing is cut further than it should be.

The rules about moves and plans cover the placement rule that the command passes. A program that copies the library has them proved again for its own rule, which has to end too.

**The command:**
- Each row that the CSV reader finds is either refused, which ends the run, or counted: its host's forecast for its service is at least as high, in both resources.
- A line of the history is refused if the CSV reader is still inside a row from the line before.
- A host runs just the services that have rows for it. Each is forecast from all of its samples, under its own rule's limits and no others, and each amount in a sample is a row's, from the same day.
- Each host that's passed to the report names exactly those of its services whose forecasts have `omits_rise`, and likewise for `is_cut` and `is_above_limit`. It names a service as stopping early exactly when another host has a sample of it at least 7 days after the last one here.
- In a run that's accepted, no service with a rule differs only in the case of A to Z from one in the history, and no label in a rule from a host's or a model's.
- The hosts are the fleet file's, each once, with its names, capacities and labels.
- The plan that's passed to the report is the library's, for those hosts, the same `--steps`, and the file's models, of which no two share a name.
- `needs`, `avoids` and `one_per_host` mean what the table above says, and nothing else keeps a service off a host. The moves and stranded services in the report follow them.
- Every host's failure is played out and passed to the report, once and in order. Apart from `--help` and the like, the exit code is 0 only if every failure was safe, and no write of the report failed.

**Where the proofs stop.** They begin with what the JSON and CSV readers return, and end with the hosts, outcomes and plan that are passed to src/report.stet. They're about runs that don't panic. An overflow or an index that's out of range is checked at run time, and stops the program with exit code 101.

**Only tested:**
- That every line of the history gets to the CSV reader, how both files and their dates are parsed, and that good input is accepted and each kind of bad input refused.
- The forecast's growth, and that the order of the rows doesn't matter. test/fleets.py compares the built program with a plain model, on histories with growth, gaps and rows out of order, on 3,000 services at the edges of the forecast's rules, and on 400 with long seasons. It does so with and without limits. That the runs' slope lowers no forecast, and that the rules about limits change nothing for a fleet with none, rest on these tests.
- That the search finishes for a handful of hosts and services, and finds some tight fits among more. The proofs would allow one that always ran out of steps.
- That checking again, with the suggested capacity added to the hosts, gives the same answer as the library's own fresh search.
- That planning ends, and finds an order if one works. The proofs would allow a plan that was always in doubt. Also only tested are which order is chosen on a tie or when there's doubt, the list of services that fit nowhere, and that the command plans under the fleet file's rules. test/plans.py compares the printed plans with a plain model, and carries them out and checks again.
- The printed report, including its lines under the table, and that it never says that none may do when the totals rule that out. test/fleets.py reads all of it back, for fleets of up to 1,000 hosts.
