# Notes

## Open questions
- Should a season of three months be able to hide all growth? The ticket expects that of one that fills the history's first third, but its rule also misses one that only covers most of each of the first three runs. Its own service, doubled from January 28 to April 28, is forecast at 2,702, against 3,187 with no season. The rule is kept as written, and README.md warns of it.

## Rules that must always hold
1. No load is lost or invented. What moves off a failed host, with anything that is stranded, is exactly that host's load, in whole millicores and megabytes.
2. No survivor receives a service that a placement rule forbids for it.
3. If I'm told that a failure is safe, every service has somewhere to go, and every survivor's forecast plus what it receives is at or below its capacity.
4. If I add the capacity that's suggested for a failure, every overload that was reported for it is gone.
5. If I'm told that a capacity is the smallest, no placement needs less. If a smaller one than the suggestion is known to be enough, I'm told that too.
6. A service's forecast is never below what it has already been seen to use. Every row of the history counts, or else the run is refused.
7. If a rise is left out of a forecast for a short or mostly idle history, I'm told. A rise means that the slope between the halves, or that of the runs, is above zero.
8. Capacity is only suggested for survivors, and never more than one would lack if it took every service that it may.
9. The check always ends, and only exits with 0 if every host's failure is safe.
10. I'm never told that no added capacity may do when the totals rule that out. They do if, in either resource, a survivor's own forecast is above its capacity, or the survivors' forecasts plus the services that move are above the survivors' total capacity.
11. If I carry out a plan and check again with the same `--steps`, every failure is safe.
12. I'm only told that an order is the cheapest, or that none exists, when that's true of orders of up to 8 hosts, however the services are placed.
13. A limit never raises a forecast, and never changes that of another service or of the other resource.
14. Every service whose forecast was cut is named for its host.
15. The rules about limits change no answer for a fleet file that has none.
16. No forecast is lower than the halves' slope alone would make it.
17. A service is named as already above a limit on a host exactly if one of its samples there is above its limit, in either resource. Equal isn't above.
18. A service's history is said to stop early on a host exactly if its last day there is at least 7 days before its last day on some other host.

## Other rules that a user would notice
- Growth is a straight line through the medians of the first and second halves of a service's daily peaks, for CPU and memory separately. Of two middle values the median is the higher, and of an odd number of days the middle one is in neither half. A decline isn't projected. Forecasts round up.
- With samples on at least 120 days, the days are also split into eight runs of equal count, without the oldest that are left over. Each run has a median day and a median peak, as a half does. The runs' slope is the 15th lowest of the 28 between pairs of them, compared exactly. If it's above zero and above the halves' slope, the line has that slope, still through the later half's point.
- The library accepts a date before the later half's point, where a steeper line is lower. The forecast is then the higher of the two lines' forecasts.
- Growth in the peaks alone, or in the last few months, isn't projected, since it doesn't move those medians.
- Each day's peak is scaled from the usual demand on that day to the usual demand at `--until`, and the forecast is the highest of those. The usual demand is the line's value, but no lower than a floor.
- A day's floor is the median of the daily peaks that are at most 28 calendar days from it, its own included, if that's from a tenth to a half of the later median, ends included. Otherwise it's half of the later median, so that a load test before a launch doesn't blow up. The floor at `--until` is always that half.
- No growth is projected, for a service on a host and for CPU and memory separately, if its first and last days are fewer than 28 days apart, or if the later median is below a hundredth of its highest sample. The forecast is then its highest sample.
- A forecast that's above its service's limit is cut to the limit, or to the highest sample if that's higher, for each resource and on each host separately. It only counts as cut if that lowers it.
- A sample above its service's limit doesn't get the run refused. So a limit that you've just lowered has its full effect only once the higher rows are removed.
- A rise that isn't projected is reported whatever the limit is, so one service may be named in both kinds of line about growth.
- A limit isn't a placement rule. When a service moves to a host that already runs it, the two demands may add up to more than its limit.
- A time counts toward its day in UTC. Of several samples in a day, the highest counts. A day with no sample is skipped, and isn't a zero.
- Two rows for the same service, host and time are two readings, and not two replicas. The higher counts.
- A service still counts on a host where its history stopped, since a gap in monitoring looks the same. So one that moved counts on both hosts, each with the forecast from its own rows. To retire one, remove its rows.
- A service isn't split. What it runs on the failed host moves whole, to one survivor.
- If the rules forbid every survivor, the service is reported as stranded, and the failure as unsafe.
- A survivor whose own forecast is above its capacity is an overload in every other host's failure.
- A placement rule sees the hosts as they were before the failure, and judges each move alone. So "at most two services on a host" can be broken by two moves that are each allowed.
- Without `one_per_host`, a service may move to a host that already runs it, and the two demands add up.
- The smallest capacity is the smallest total over all survivors, counting a millicore as 4 MB (a core as 4 GB).
- If a second check would need more than the least that's known to work, the report gives both amounts, and suggests the larger.
- If the search runs out of steps without a fit, the failure is unsafe, with a warning and exit code 1, though a fit may exist.
- Each suggestion is for one failure alone. It leaves out stranded services.
- That a second check finds a fit with the suggestion supposes the same `--steps`, and a rule that doesn't look at capacity.
- A plan upgrades each host whose own forecast is above its capacity, by exactly the difference, and no other. That goes for a fleet of one host too. Upgrades aren't priced.
- An order is up to 8 new hosts, of any mix of models. It works if the usual check, with the same `--steps`, calls every failure safe once the upgrades are made and the new hosts are listed as spares at the end of the fleet, in the models' order.
- The plan has the working order with the lowest price. On a tie it has the fewest hosts, then the most of the first model, then of the second, and so on.
- An order is ruled out if, in any one failure, the totals are short, a service fits nowhere even alone, or a search finishes without a fit. A search that runs out of steps rules nothing out.
- An order is called the cheapest if every order with a lower price is ruled out. Doubt about one with the same price doesn't count.
- To a placement rule, a new host has its model's name, and an upgraded host has its new capacity. A model may have the same name as a host.
- A plan for 1,000 hosts of 30 services and six models takes at most two minutes on four cores, even with a rule for every service. On fewer it may take longer, and doesn't give up early.
- `--plan` changes neither the report nor the exit code, unless the plan's output is lost.
- The same input always gives the same report.
- A sample or a forecast above 1,000,000,000 millicores or megabytes is refused, so that sums can't overflow. A forecast is cut first, so a resource that has a limit never has one that's too large.
- A limit that isn't a whole number from 1 to 1,000,000,000 is refused, and that includes `null`.
- These are refused, since each could hide a load or a rule: an unknown field in the fleet file, a host that's listed twice, history for a host that isn't listed, a rule for a service with no history, `avoids` with a label that no host or model has, and a host's or a model's name or label, or a service's name, that begins or ends with a space.
- A run is refused, with both spellings, if a service that has a rule differs only in the case of A to Z from a service in the history, or a label in `needs` or `avoids` differs only so from a host's or a model's label. An empty rule counts too. Spellings that no rule names are separate services or labels.
- A line break in a cell is an LF, a CR LF or a CR alone. Other characters, such as U+2028, end no row and aren't refused.
- A fleet with no hosts is refused, and so is a sample that's later than `--until`.
- With or without `--plan`, these are refused: more than six models, two with the same name, and a price that isn't a whole number from 1 to 1,000,000,000. An empty list of models is the same as none, and is only refused with `--plan`.
