# Notes

## Open questions
These can call a failure safe when it isn't:
- **Should growth in the peaks alone, or in the last few months, be projected?** We only follow the median day of each half of the history. A weekly job that went from 4,000 to 8,000 in a year stays at 8,000, and a service that doubled in the last 80 days stays at double.
- **Are two rows for the same service, host and time two replicas?** We take them as two readings, and keep the higher. They could be added up or refused, but then overlapping exports would be too.
- **Should a library's placement rule see the other services that are moving?** It doesn't, so "at most two services on a host" can be broken by two moves that are each allowed. If it did, the search would have to ask it about every placement.

These can ask for too much:
- **Should the suggestion be the least that's known to work, or what a second check needs?** They differ where the search can't find an exact fit again. We report both, and suggest the second, which costs most of the time on crowded hosts. Even so, with every failure's suggestion added at once, 5 of 27 nearly full fleets were still reported unsafe. The alternative is to save the moves, and have a second check start from them.
- **Is a failure unsafe if the search ran out of steps?** We say so, with a warning and exit code 1, though a fit may exist. It could have a verdict of its own.
- **Is a service still on a host if its history there stopped long ago?** We count it, since a gap in monitoring looks the same, so one that moved counts on both hosts. To retire one, remove its rows.

And these are about what the spec means:
- **What is "smallest", when capacity is both CPU and memory?** The spec doesn't say. We take the smallest total over all survivors, counting a millicore as 4 MB (a core as 4 GB).
- **Can a service be split?** We take it that it can't: what a service runs on the failed host moves whole, to one survivor.
- **What if the rules forbid every survivor?** Then not all of the load can be redistributed, and no capacity would help. The service is reported as stranded, and the failure as unsafe.

## Rules that must always hold
1. No load is lost or invented. What moves off a failed host, with anything that is stranded, is exactly that host's load, in whole millicores and megabytes.
2. No survivor receives a service that a placement rule forbids for it.
3. If I'm told that a failure is safe, every service has somewhere to go, and every survivor's forecast plus what it receives is at or below its capacity.
4. If I add the capacity that's suggested for a failure, every overload that was reported for it is gone.
5. If I'm told that a capacity is the smallest, no placement needs less. If a smaller one than the suggestion is known to be enough, I'm told that too.
6. A service's forecast is never below what it has already been seen to use. Every row of the history counts, or else the run is refused.
7. If a rise is left out of a forecast for a short or mostly idle history, I'm told. A rise means that the later median is above the earlier one.
8. Capacity is only suggested for survivors, and never more than one would lack if it took every service that it may.
9. The check always ends, and only exits with 0 if every host's failure is safe.
10. I'm never told that no added capacity may do when the totals rule that out. They do if, in either resource, a survivor's own forecast is above its capacity, or the survivors' forecasts plus the services that move are above the survivors' total capacity.

## Other rules that a user would notice
- Growth is a straight line through the medians of the first and second halves of a service's daily peaks, for CPU and memory separately. Of two middle values the median is the higher, and of an odd number of days the middle one is in neither half. A decline isn't projected. Forecasts round up.
- Each day's peak is scaled from the usual demand on that day to the usual demand at `--until`, and the forecast is the highest of those. The usual demand is the line's value, but no lower than a floor.
- A day's floor is the median of the daily peaks that are at most 28 calendar days from it, its own included, if that's from a tenth to a half of the later median, ends included. Otherwise it's half of the later median, so that a load test before a launch doesn't blow up. The floor at `--until` is always that half.
- No growth is projected, for a service on a host and for CPU and memory separately, if its first and last days are fewer than 28 days apart, or if the later median is below a hundredth of its highest sample. The forecast is then its highest sample.
- A time counts toward its day in UTC. Of several samples in a day, the highest counts. A day with no sample is skipped, and isn't a zero.
- A survivor whose own forecast is above its capacity is an overload in every other host's failure.
- A placement rule sees the hosts as they were before the failure.
- Without `one_per_host`, a service may move to a host that already runs it, and the two demands add up.
- Each suggestion is for one failure alone. It leaves out stranded services.
- That a second check finds a fit with the suggestion supposes the same `--steps`, and a rule that doesn't look at capacity.
- The same input always gives the same report.
- A sample or a forecast above 1,000,000,000 millicores or megabytes is refused, so that sums can't overflow.
- These are refused, since each could hide a load or a rule: an unknown field in the fleet file, a host that's listed twice, history for a host that isn't listed, a rule for a service with no history, `avoids` with a label that no host has, and a host's name or label, or a service's name, that begins or ends with a space.
- A run is refused, with both spellings, if a service that has a rule differs only in the case of A to Z from a service in the history, or a label in `needs` or `avoids` differs only so from a host's label. An empty rule counts too. Spellings that no rule names are separate services or labels.
- A fleet with no hosts is refused, and so is a sample that's later than `--until`.
