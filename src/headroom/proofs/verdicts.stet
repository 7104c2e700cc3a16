// What makes a failure hopeless, and why the loss of an idle host is safe.
part of verdicts

spec fn all_fit(
  hosts: [Host],
  failed: Size,
  movable: Map<Text, packing.Item>,
  other: Map<Text, Size>,
) -> Bool {
  every at, host in hosts {
    at == failed or every kind: Kind { sent_items(movable, other, at, kind) <= host.room(kind) }
  }
}

// If moves that are no worse than `other` overload a host, then so does `other`.
proof fn overload_is_unavoidable(
  hosts: [Host],
  failed: Size,
  movable: Map<Text, packing.Item>,
  moves: Map<Text, Move>,
  overloads: ByHost,
  other: Map<Text, Size>,
) {
  require suits(movable, other) and every _, item in movable { not item.hosts.has(failed) }
  require not overloads.is_empty()
  require every at, excess in overloads {
    at < hosts.size and at != failed and not excess.is_zero()
  }

  require every at, host in hosts {
    at == failed or is_excess(host, at, moves, amount_for(overloads, at))
  }

  require is_no_worse(hosts, movable, moves, other)

  claim not all_fit(hosts, failed, movable, other)

  if all_fit(hosts, failed, movable, other) {
    over = overloads.entry_list()[0].key
    prove sent_items(movable, other, failed, :cpu) == 0
      and sent_items(movable, other, failed, :memory) == 0
    prove every at in 0..hosts.size { sent_cost_on(hosts, movable, other, at) == 0 }
    prove every at in 0..hosts.size { moved_cost_on(hosts, moves, at) >= 0 }
    prove moved_cost_on(hosts, moves, over) > 0
    sum_without(range_list(0, hosts.size), over, at => moved_cost_on(hosts, moves, at))
  }
}

proof fn hopeless_verdict_holds(
  failure: Failure,
  allows: readonly fn(service: Str, from: Host, to: Host) -> Bool,
  max_steps: Size,
) {
  require failure.failed < failure.hosts.size
  require failure.answers.are_right(failure.hosts, failure.failed, allows)

  claim if failure.recall_takers(allows) returns takers
      and displace(failure.hosts[failure.failed], takers) returns displaced
      and settle(failure.hosts, failure.failed, displaced, max_steps) returns :hopeless {
    is_hopeless(failure.hosts, failure.failed, allows)
  }
}

pub proof fn idle_loss_is_safe(
  hosts: [Host],
  failed: Size,
  allows: readonly fn(service: Str, from: Host, to: Host) -> Bool,
  max_steps: Size,
) {
  require failed < hosts.size and hosts[failed].services.is_empty()
  require every host in hosts { host.room(:cpu) >= 0 and host.room(:memory) >= 0 }

  claim is_called_safe(hosts, failed, allows, max_steps)
}

pub proof fn misfit_is_hopeless(
  hosts: [Host],
  failed: Size,
  service: Str,
  allows: readonly fn(service: Str, from: Host, to: Host) -> Bool,
) {
  require failed < hosts.size and hosts[failed].services.has(service)
  require every at, host in hosts {
    at == failed or not could_take(host, hosts[failed], service, allows)
  }

  claim is_hopeless(hosts, failed, allows)

  prove every other: Map<Text, Size> { not is_rescue(hosts, failed, other, allows) } by {
    if other.get(service) is some(to) {
      // Wherever the service goes, it brings at least its own demand, in both resources.
      sends_at_least(hosts[failed], other, service, to, :cpu)

      // The prover finds this half by itself.
      sends_at_least(hosts[failed], other, service, to, :memory)
    }
  }
}

proof fn sends_at_least(host: Host, other: Map<Text, Size>, service: Str, to: Size, kind: Kind) {
  require host.services.has(service) and other.get(service) == to

  claim sent_load(host, other, to, kind) >= host.services[service].part(kind)
}

// A host's loss takes away its room and adds its load, which together are its capacity.
pub proof fn shortfall_is_hopeless(
  hosts: [Host],
  failed: Size,
  kind: Kind,
  allows: readonly fn(service: Str, from: Host, to: Host) -> Bool,
) {
  require failed < hosts.size
    and hosts.sum(host => host.room(kind)) < hosts[failed].capacity.part(kind)

  claim is_hopeless(hosts, failed, allows)

  prove every other: Map<Text, Size> { not is_rescue(hosts, failed, other, allows) } by {
    if is_rescue(hosts, failed, other, allows) {
      sent_fits_in_rooms(hosts, failed, other, kind, hosts.size)
      prove sent_below(hosts[failed], other, hosts.size, kind) == hosts[failed].used(kind)
    }
  }
}

// How much of the host's load `other` sends to the first `count` hosts.
spec fn sent_below(host: Host, other: Map<Text, Size>, count: Int, kind: Kind) -> Int {
  host.services.entry_list()
    .sum(entry => part_if(other.get(entry.key) is some(to) and to < count, entry.value, kind))
}

proof fn sent_fits_in_rooms(
  hosts: [Host],
  failed: Size,
  other: Map<Text, Size>,
  kind: Kind,
  count: Size,
) {
  require failed < hosts.size and count <= hosts.size
  require sent_load(hosts[failed], other, failed, kind) == 0
  require every at, host in hosts {
    at == failed or sent_load(hosts[failed], other, at, kind) <= host.room(kind)
  }

  decreases count

  claim sent_below(hosts[failed], other, count, kind)
    <= hosts[..count].sum(host => host.room(kind))
      - if failed < count { hosts[failed].room(kind) } else { 0 }

  if count > 0 { sent_fits_in_rooms(hosts, failed, other, kind, count - 1) }
}
