// Why the loop in `suggest` ends, why the best packing gives the smallest suggestion, and which
// hosts a search is given.
part of failover

// The most that any placement of these items could put on the host at position `to`.
spec fn most_load(movable: Map<Text, packing.Item>, to: Size, kind: Kind) -> Int {
  maps.sum(movable, item => part_if(item.hosts.has(to), item.demand, kind))
}

// Whether each amount is for a survivor, and is no more than some placement would leave it short.
spec fn could_need(
  hosts: [Host],
  failed: Size,
  movable: Map<Text, packing.Item>,
  amounts: ByHost,
) -> Bool {
  every at, amount in amounts {
    at < hosts.size and at != failed and not amount.is_zero() and every kind: Kind {
      amount.part(kind) <= lack(hosts[at], kind, most_load(movable, at, kind))
    }
  }
}

// How much more a host could be given, before it had room for every service that it may take.
spec fn left_to_add(
  hosts: [Host],
  movable: Map<Text, packing.Item>,
  added: ByHost,
  at: Int,
) -> Int {
  if not (0 <= at < hosts.size) { return 0 }
  most = lack(hosts[at], :cpu, most_load(movable, at, :cpu))
    + lack(hosts[at], :memory, most_load(movable, at, :memory))
  max(most - (added.get(at)?.cpu else 0) - (added.get(at)?.memory else 0), 0)
}

proof fn less_is_left(
  hosts: [Host],
  movable: Map<Text, packing.Item>,
  before: ByHost,
  after: ByHost,
  raised: Size,
) {
  require raised < hosts.size
  require left_to_add(hosts, movable, after, raised) < left_to_add(hosts, movable, before, raised)
  require every at in 0..hosts.size {
    left_to_add(hosts, movable, after, at) <= left_to_add(hosts, movable, before, at)
  }

  claim 0
    <= range_list(0, hosts.size).sum(at => left_to_add(hosts, movable, after, at))
    < range_list(0, hosts.size).sum(at => left_to_add(hosts, movable, before, at))

  sum_without(range_list(0, hosts.size), raised, at => left_to_add(hosts, movable, after, at))
}

spec fn is_room(host: Host, room: Resources) -> Bool {
  room.cpu == max(host.room(:cpu), 0) and room.memory == max(host.room(:memory), 0)
}

// Whether `other` gives each item one of its hosts.
internal spec fn suits(movable: Map<Text, packing.Item>, other: Map<Text, Size>) -> Bool {
  every service, item in movable { other.get(service) is some(to) and item.hosts.has(to) }
}

internal spec fn sent_items(
  movable: Map<Text, packing.Item>,
  other: Map<Text, Size>,
  to: Size,
  kind: Kind,
) -> Int {
  movable.entry_list().sum(entry => part_if(other.get(entry.key) == to, entry.value.demand, kind))
}

// The search only counts what the moves add to the overload that a host has already.
internal spec fn moved_cost_on(hosts: [Host], moves: Map<Text, Move>, at: Int) -> Int {
  host = hosts.get(at) else return 0
  lacked_weight(host, moved_load(moves, at, :cpu), moved_load(moves, at, :memory))
    - lacked_weight(host, 0, 0)
}

internal spec fn sent_cost_on(
  hosts: [Host],
  movable: Map<Text, packing.Item>,
  other: Map<Text, Size>,
  at: Int,
) -> Int {
  host = hosts.get(at) else return 0
  lacked_weight(host, sent_items(movable, other, at, :cpu), sent_items(movable, other, at, :memory))
    - lacked_weight(host, 0, 0)
}

internal spec fn is_no_worse(
  hosts: [Host],
  movable: Map<Text, packing.Item>,
  moves: Map<Text, Move>,
  other: Map<Text, Size>,
) -> Bool {
  range_list(0, hosts.size).sum(at => moved_cost_on(hosts, moves, at))
    <= range_list(0, hosts.size).sum(at => sent_cost_on(hosts, movable, other, at))
}

// The same destinations, in the form that the packing module's claim takes.
spec fn choices_for(movable: Map<Text, packing.Item>, other: Map<Text, Size>) -> [Size] {
  movable.entry_list()
    .map(entry => Size(entry.value.hosts.find(other.get(entry.key) else 0) else 0))
}

proof fn choices_send_alike(
  movable: Map<Text, packing.Item>,
  items: [packing.Item],
  other: Map<Text, Size>,
) {
  require suits(movable, other) and items.size == movable.size
  require every at, entry in movable.entry_list() { items[at] == entry.value }

  spec choices = choices_for(movable, other)
  claim packing.is_complete(items, choices)
  claim every to: Size {
    every kind: Kind {
      packing.load(items, choices, to, kind) == sent_items(movable, other, to, kind)
    }
  }

  prove every at, entry in movable.entry_list() {
    other.get(entry.key) is some(to) and packing.chosen(items, choices, at) == to
  }
}

proof fn needs_no_less(
  hosts: [Host],
  failed: Size,
  movable: Map<Text, packing.Item>,
  moves: Map<Text, Move>,
  overloads: ByHost,
  other: Map<Text, Size>,
) {
  require failed < hosts.size and not overloads.has(failed)
  require suits(movable, other) and every _, item in movable { not item.hosts.has(failed) }
  require every at, host in hosts {
    at == failed or is_excess(host, at, moves, amount_for(overloads, at))
  }

  require every to in 0..hosts.size {
    every kind: Kind {
      sent_items(movable, other, to, kind) <= sent_load(hosts[failed], other, to, kind)
    }
  }

  require is_no_worse(hosts, movable, moves, other)

  claim range_list(0, hosts.size).sum(at => weight_on(overloads, at))
    <= range_list(0, hosts.size).sum(at => needed_on(hosts, failed, other, at))

  prove sent_items(movable, other, failed, :cpu) == 0
    and sent_items(movable, other, failed, :memory) == 0

  // Each survivor's own overload is in both totals, so it cancels out.
  prove every at in 0..hosts.size {
    weight_on(overloads, at) + sent_cost_on(hosts, movable, other, at)
      <= needed_on(hosts, failed, other, at) + moved_cost_on(hosts, moves, at)
  }

  sums_compare(
    range_list(0, hosts.size),
    at => weight_on(overloads, at),
    at => sent_cost_on(hosts, movable, other, at),
    at => needed_on(hosts, failed, other, at),
    at => moved_cost_on(hosts, moves, at),
  )
}

proof fn sums_compare(
  xs: [Int],
  a: fn(Int) -> Int,
  b: fn(Int) -> Int,
  c: fn(Int) -> Int,
  d: fn(Int) -> Int,
) {
  require every x in xs { a(x) + b(x) <= c(x) + d(x) }

  claim xs.sum(a) + xs.sum(b) <= xs.sum(c) + xs.sum(d)

  if not xs.is_empty() { sums_compare(xs[..xs.size - 1], a, b, c, d) }
}

internal spec fn are_takers(
  takers: [List<Size>],
  hosts: [Host],
  failed: Size,
  allows: readonly fn(service: Str, from: Host, to: Host) -> Bool,
) -> Bool {
  lost = hosts.get(failed) else return false
  takers.size == lost.services.size and every at, entry in lost.services.entry_list() {
    (every to in takers[at] { may_move(hosts, failed, entry.key, to, allows) })
      and every to in 0..hosts.size {
        takers[at].has(to) or not may_move(hosts, failed, entry.key, to, allows)
      }
  }
}

internal spec fn every_taker(
  hosts: [Host],
  failed: Size,
  allows: readonly fn(service: Str, from: Host, to: Host) -> Bool,
) -> [[Size]] {
  lost = hosts.get(failed) else return []
  lost.services.entry_list()
    .map(entry => takers_among(hosts, failed, entry.key, hosts.size, allows))
}

// The survivors among the first `count` hosts that may take the service, in rising order.
internal spec fn takers_among(
  hosts: [Host],
  failed: Size,
  service: Str,
  count: Size,
  allows: readonly fn(service: Str, from: Host, to: Host) -> Bool,
) -> [Size] {
  if count == 0 { return [] }
  earlier = takers_among(hosts, failed, service, count - 1, allows)
  if may_move(hosts, failed, service, count - 1, allows) { earlier + [count - 1] } else { earlier }
}

// How much of the load of the host's first `count` services has the host `to` among its takers.
spec fn takeable_load(lost: Host, takers: [List<Size>], count: Int, to: Size, kind: Kind) -> Int {
  if count <= 0 or count > takers.size or count > lost.services.size { return 0 }
  takeable_load(lost, takers, count - 1, to, kind)
    + part_if(takers[count - 1].has(to), lost.services.entry_list()[count - 1].value, kind)
}

// `displace` only sees the takers. If they came from the rule, then what it returns obeys the rule.
internal proof fn displacing_obeys(
  hosts: [Host],
  failed: Size,
  takers: [List<Size>],
  allows: readonly fn(service: Str, from: Host, to: Host) -> Bool,
) {
  require are_takers(takers, hosts, failed, allows)

  claim if displace(hosts[failed], takers) returns displaced {
    every service, item in displaced.movable {
      not item.hosts.is_empty()
        and (every at in item.hosts { may_move(hosts, failed, service, at, allows) })
        and every at in 0..hosts.size {
          item.hosts.has(at) or not may_move(hosts, failed, service, at, allows)
        }
    }
  }

  claim if displace(hosts[failed], takers) returns displaced {
    every service, _ in displaced.stranded {
      every at in 0..hosts.size { not may_move(hosts, failed, service, at, allows) }
    }
  }

  claim if displace(hosts[failed], takers) returns displaced {
    every to in 0..hosts.size {
      every kind: Kind {
        most_load(displaced.movable, to, kind) <= allowed_load(hosts, failed, to, kind, allows)
      }
    }
  }

  prove every to in 0..hosts.size {
    every kind: Kind {
      takeable_load(hosts[failed], takers, takers.size, to, kind)
        == allowed_load(hosts, failed, to, kind, allows)
    }
  }
}
