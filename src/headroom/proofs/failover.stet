// Why the loop in `suggest` ends.
part of failover

// How much more a host could be given, before it had room for every service that it may take.
spec fn left_to_add(
  hosts: [Host],
  movable: Map<Text, packing.Item>,
  added: ByHost,
  at: Int,
) -> Int {
  if not (0 <= at < hosts.size) { return 0 }
  most = lack(hosts[at], :cpu, most_load(movable, at, :cpu))
    + lack(hosts[at], :memory, most_load(movable, at, :memory))
  max(most - (added.get(at)?.cpu else 0) - (added.get(at)?.memory else 0), 0)
}

proof fn less_is_left(
  hosts: [Host],
  movable: Map<Text, packing.Item>,
  before: ByHost,
  after: ByHost,
  raised: Size,
) {
  require raised < hosts.size
  require left_to_add(hosts, movable, after, raised) < left_to_add(hosts, movable, before, raised)
  require every at in 0..hosts.size {
    left_to_add(hosts, movable, after, at) <= left_to_add(hosts, movable, before, at)
  }

  claim 0
    <= range_list(0, hosts.size).sum(at => left_to_add(hosts, movable, after, at))
    < range_list(0, hosts.size).sum(at => left_to_add(hosts, movable, before, at))

  others = range_list(0, hosts.size).without(raised)
  sum_without(range_list(0, hosts.size), raised, at => left_to_add(hosts, movable, after, at))
  sum_without(range_list(0, hosts.size), raised, at => left_to_add(hosts, movable, before, at))
  sum_le(
    others,
    at => left_to_add(hosts, movable, after, at),
    at => left_to_add(hosts, movable, before, at),
  )
}
