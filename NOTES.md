# Notes

## Open questions
- **What is "smallest", when capacity is both CPU and memory?** The spec doesn't say. We take the smallest total over all survivors, counting a millicore as 4 MB (a core as 4 GB).
- **Can a service be split?** We take it that it can't: what a service runs on the failed host moves whole, to one survivor.
- **What if the rules forbid every survivor?** Then not all of the load can be redistributed, and no capacity would help. The service is reported as stranded, and the failure as unsafe.

## Rules that must always hold
1. No load is lost or invented. What moves off a failed host, with anything that is stranded, is exactly that host's load, in whole millicores and megabytes.
2. No survivor receives a service that a placement rule forbids for it.
3. If I'm told that a failure is safe, every service has somewhere to go, and every survivor's forecast plus what it receives is at or below its capacity.
4. If I add the capacity that's suggested for a failure, every overload that was reported for it is gone.
5. If I'm told that a suggestion is the smallest, no placement needs less.
6. A service's forecast is never below what it has already been seen to use.
