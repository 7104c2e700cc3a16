# Notes

## Rules that must always hold
1. No load is lost or invented. What moves off a failed host, with anything that is stranded, is exactly that host's load, in whole millicores and megabytes.
2. No survivor receives a service that a placement rule forbids for it.
3. If I'm told that a failure is safe, every service has somewhere to go, and every survivor's forecast plus what it receives is at or below its capacity.
4. If I add the capacity that's suggested for a failure, every overload that was reported for it is gone. Capacity is only suggested for survivors, and never more than one would lack if it took every service that it may.
5. If I'm told that a capacity is the smallest, no placement needs less. If a smaller one than the suggestion is known to be enough, I'm told that too.
6. I'm never told that no added capacity may do when the totals rule that out. They do if, in either resource, a survivor's own forecast is above its capacity, or the survivors' forecasts plus the services that move are above the survivors' total capacity.
7. Every row of the history counts, or else the run is refused. A service's forecast is never below what it has already been seen to use, and the runs' slope never makes it lower than the halves' slope alone would.
8. A limit only cuts growth, in its own service and resource. A forecast that's above it is cut to the limit, or to the highest sample on that host if that's higher. It never raises a forecast, or changes any other.
9. Each kind of line under the table names a service for a host exactly if this is so, whatever other lines name it:
   - *Growth isn't projected:* a rise is left out for a short or mostly idle history. A rise means that the halves' slope, or the runs', is above zero.
   - *Growth stops at a limit:* the limit lowered its forecast.
   - *Already above a limit:* one of its samples there is above its limit, in either resource. Equal isn't above.
   - *History stops early:* its last day there is at least 7 days before its last day on some other host.
10. The check always ends, and only exits with 0 if every host's failure is safe.
11. If I carry out a plan and check again with the same `--steps`, every failure is safe.
12. I'm only told that an order is the cheapest, or that none exists, when that's true of orders of up to 8 hosts, however the services are placed.

## Other rules that a user would notice

### The forecast
- A time counts toward its day in UTC. A day with no sample is skipped, and isn't a zero.
- Growth is a straight line through the medians of the first and second halves of a service's daily peaks, for CPU and memory separately. Of two middle values the median is the higher, and of an odd number of days the middle one is in neither half. A decline isn't projected. Forecasts round up.
- With samples on at least 120 days, the days are also split into eight runs of equal count, without the oldest that are left over. Each run has a median day and a median peak, as a half does. The runs' slope is the 15th lowest of the 28 between pairs of them, compared exactly. If it's above zero and above the halves' slope, the line has that slope, still through the later half's point. The library accepts a date before that point, where a steeper line is lower, and then gives the higher of the two lines' forecasts.
- Each day's peak is scaled from the usual demand on that day to the usual demand at `--until`, and the forecast is the highest of those. The usual demand is the line's value, but no lower than a floor.
- A day's floor is the median of the daily peaks that are at most 28 calendar days from it, its own included, if that's from a tenth to a half of the later median, ends included. Otherwise it's half of the later median, so that a load test before a launch doesn't blow up. The floor at `--until` is always that half.
- A service still counts on a host where its history stopped, since a gap in monitoring looks the same. To retire one, remove its rows.

### Failures
- A placement rule sees the hosts as they were before the failure.
- A survivor whose own forecast is above its capacity is an overload in every other host's failure.
- Each suggestion is for one failure alone, and leaves out stranded services. Its size is its total over all survivors.
- That a second check finds a fit with the suggestion supposes the same `--steps`, and a rule that doesn't look at capacity.
- The same input always gives the same report.

### Plans
- A host that's above its own capacity is upgraded even in a fleet of one host.
- An order is ruled out if, in any one failure, the totals are short, a service fits nowhere even alone, or a search finishes without a fit. It's called the cheapest if every order with a lower price is ruled out. Doubt about one with the same price doesn't count.
- A model may have the same name as a host.
- A plan for 1,000 hosts of 30 services and six models takes at most two minutes on four cores, even with a rule for every service. On fewer it may take longer, and doesn't give up early.
- `--plan` changes neither the report nor the exit code, unless the plan's output is lost.

### What's refused
- A fleet with no hosts, and a sample that's later than `--until`.
- A sample or a forecast above 1,000,000,000 millicores or megabytes, so that sums can't overflow. A forecast is cut to its limit first.
- These, since each could hide a load or a rule: an unknown field in the fleet file, a limit of `null`, a host that's listed twice, history for a host that isn't listed, a rule for a service with no history, `avoids` with a label that no host or model has, and a host's or a model's name or label, or a service's name, that begins or ends with a space.
- With both spellings, a service that has a rule, even an empty one, and differs only in the case of A to Z from a service in the history. The same goes for a label in `needs` or `avoids`, and a host's or a model's label. Spellings that no rule names are separate services or labels.
- An LF, a CR LF or a CR alone inside a cell. Other characters, such as U+2028, end no row and aren't refused.
- With or without `--plan`: more than six models, two with the same name, and a price that isn't a whole number from 1 to 1,000,000,000. An empty list of models is the same as none, and is only refused with `--plan`.
