// Plays out the failure of a host, by moving its services onto the survivors.
//
// Hosts are named by their positions in the list that the caller passes. Begin with `play_out`,
// whose helpers follow it. The spec functions that its claims name come last, since they're part of
// what it promises. Those that only its proof needs are in proofs/failover.stet.
part proofs/failover

import maps
import ./packing
import ./resources { Demand, Kind, Resources }

// How long to search for a placement, in looks at one host for one service.
pub const default_max_steps = 2_000_000

// `services` has the forecast peak of each service that the host runs.
pub data Host {
  name: Text,
  capacity: Resources,
  labels: Set<Text> = Set(),
  services: Map<Text, Demand> = Map(),
}

// The host's forecast, which supposes that all of its services peak together.
pub fn Host.load(self) -> Resources {
  Resources {
    cpu: Size(maps.sum(@services, demand => demand.cpu)),
    memory: Size(maps.sum(@services, demand => demand.memory)),
  }
}

pub data Move { to: Size, demand: Demand }

// An amount for each of some hosts. The others have none.
pub type ByHost = Map<Size, Resources>

pub fn amount_for(amounts: ByHost, host: Size) -> Resources {
  // The claims on `play_out` read their amounts through this, so it needs one of its own.
  claim if amounts.has(host) {
    result == amounts[host]
  } else {
    result.cpu == 0 and result.memory == 0
  }

  amounts.get(host) else Resources {}
}

// What happens when one host fails. Adding `overloads` is enough for these moves. `suggested` is
// more than that if a second check would need more to find a fit.
pub data Outcome {
  failed: Size,
  moves: Map<Text, Move>,       // by service
  stranded: Map<Text, Demand>,  // the services that no survivor is allowed to take
  overloads: ByHost,            // how far the moves leave survivors above their capacities
  suggested: ByHost,            // the capacity to add, so that there's no overload
  is_best: Bool,                // false if the search ran out of steps, so that less may be enough
}

pub fn Outcome.is_safe(self) -> Bool { @stranded.is_empty() and @overloads.is_empty() }

// Whether no placement needs less than `suggested`.
pub fn Outcome.is_smallest(self) -> Bool { @is_best and @suggested == @overloads }

// Whether the totals alone show that capacity has to be added, wherever the services move. `hosts`
// are those that the outcome was worked out for.
pub fn Outcome.is_short_in_total(self, hosts: [Host]) -> Bool {
  // These are i128s, since the capacities of many hosts may not add up in an Int.
  var cpu_lacked = maps.sum(@moves, move => move.demand.cpu)
  var memory_lacked = maps.sum(@moves, move => move.demand.memory)
  for at, host in hosts {
    if at == @failed { continue }
    load = host.load()
    if not load.above(host.capacity).is_zero() { return true }
    cpu_lacked += load.cpu - host.capacity.cpu
    memory_lacked += load.memory - host.capacity.memory
  }

  cpu_lacked > 0 or memory_lacked > 0
}

// Plays out the failure of each host in turn. `allows` is the placement rule, which says whether a
// service may move from one host to another. It sees both as they were before the failure.
pub fn check(
  hosts: [Host],
  allows: readonly fn(service: Str, from: Host, to: Host) -> Bool,
  max_steps: Size = default_max_steps,
) -> List<Outcome> {
  claim terminates
  claim result.size == hosts.size
  claim every failed in 0..hosts.size {
    identical(result[failed], play_out(hosts, failed, allows, max_steps))
  }

  var outcomes = List<Outcome>()
  for failed in 0..hosts.size { outcomes.push(play_out(hosts, failed, allows, max_steps)) }
  outcomes
}

// Plays out the failure of `hosts[failed]` alone.
pub fn play_out(
  hosts: [Host],
  failed: Size,
  allows: readonly fn(service: Str, from: Host, to: Host) -> Bool,
  max_steps: Size = default_max_steps,
) -> Outcome {
  require failed < hosts.size

  spec services = hosts[failed].services
  claim result.failed == failed
  claim terminates

  // No load is lost or invented.
  claim maps.sum(result.moves, move => move.demand.cpu)
      + maps.sum(result.stranded, demand => demand.cpu)
    == maps.sum(services, demand => demand.cpu)
  claim maps.sum(result.moves, move => move.demand.memory)
      + maps.sum(result.stranded, demand => demand.memory)
    == maps.sum(services, demand => demand.memory)

  // Each service either moves whole or is stranded, and nothing else does.
  claim every service, demand in services {
    if result.moves.get(service) is some(move) {
      move.demand == demand and not result.stranded.has(service)
    } else {
      result.stranded.get(service) == demand
    }
  }

  claim every service, _ in result.moves { services.has(service) }
  claim every service, _ in result.stranded { services.has(service) }

  // A service only moves to a survivor that the rule allows, and is only stranded if there's none.
  claim every service, move in result.moves { may_move(hosts, failed, service, move.to, allows) }
  claim every service, _ in result.stranded {
    every at in 0..hosts.size { not may_move(hosts, failed, service, at, allows) }
  }

  // Safe means that all of the load has moved, and that every survivor can carry its share.
  claim result.is_safe()
    == (result.stranded.is_empty()
      and every at, host in hosts { at == failed or fits(host, at, result.moves, Resources {}) })

  // Overloads are reported for survivors only, exactly, and the suggestion removes them all.
  claim every at, excess in result.overloads {
    at < hosts.size and at != failed and not excess.is_zero()
  }

  claim every at, host in hosts {
    at == failed or is_excess(host, at, result.moves, amount_for(result.overloads, at))
  }

  claim every at, host in hosts {
    at == failed or fits(host, at, result.moves, amount_for(result.suggested, at))
  }

  claim if result.overloads.is_empty() { result.suggested.is_empty() }

  // Capacity is suggested for survivors only, and never more than one would lack if it were given
  // every service that the rule allows on it.
  claim every at, added in result.suggested {
    at < hosts.size and at != failed and not added.is_zero() and every kind: Kind {
      added.part(kind) <= lack(hosts[at], kind, allowed_load(hosts, failed, at, kind, allows))
    }
  }

  // If the moves are called the best, no other allowed way to move the services would need less
  // than their overloads. `other` has a destination for each service.
  claim every other: Map<Text, Size> {
    if result.is_best and is_allowed(hosts, failed, other, allows) {
      range_list(0, hosts.size).sum(at => weight_on(result.overloads, at))
        <= range_list(0, hosts.size).sum(at => needed_on(hosts, failed, other, at))
    }
  }

  // The same goes for a suggestion that's called the smallest.
  claim every other: Map<Text, Size> {
    if result.is_smallest() and is_allowed(hosts, failed, other, allows) {
      range_list(0, hosts.size).sum(at => weight_on(result.suggested, at))
        <= range_list(0, hosts.size).sum(at => needed_on(hosts, failed, other, at))
    }
  }

  takers = find_takers(hosts, failed, allows)
  displaced = displace(hosts[failed], takers)
  proof displacing_obeys(hosts, failed, takers, allows)
  Placement { moves, is_best } = place(hosts, displaced.movable, Map(), max_steps)
  overloads = find_overloads(hosts, failed, moves, Map())
  suggested = suggest(hosts, failed, displaced.movable, overloads, max_steps)
  prove every at, _ in overloads { not fits(hosts[at], at, moves, Resources {}) }
  prove every other: Map<Text, Size> {
    if is_best and is_allowed(hosts, failed, other, allows) {
      range_list(0, hosts.size).sum(at => weight_on(overloads, at))
        <= range_list(0, hosts.size).sum(at => needed_on(hosts, failed, other, at))
    }
  } by {
    prove suits(displaced.movable, other)
    needs_no_less(hosts, failed, displaced.movable, moves, overloads, other)
  }

  Outcome { failed, moves, stranded: displaced.stranded, overloads, suggested, is_best }
}

// Returns the survivors that may take each of the failed host's services.
fn find_takers(
  hosts: [Host],
  failed: Size,
  allows: readonly fn(service: Str, from: Host, to: Host) -> Bool,
) -> List<List<Size>> {
  require failed < hosts.size

  claim are_takers(result, hosts, failed, allows)
  claim identical(result, every_taker(hosts, failed, allows))

  hosts[failed].services.entry_list()
    .map(entry => allowed_survivors(hosts, failed, entry.key, allows))
}

internal fn allowed_survivors(
  hosts: [Host],
  failed: Size,
  service: Str,
  allows: readonly fn(service: Str, from: Host, to: Host) -> Bool,
) -> List<Size> {
  require failed < hosts.size

  claim result == takers_among(hosts, failed, service, hosts.size, allows)
  claim every at in result { may_move(hosts, failed, service, at, allows) }
  claim every at in 0..hosts.size {
    result.has(at) or not may_move(hosts, failed, service, at, allows)
  }

  var allowed = List<Size>()
  for at, host in hosts {
    if at != failed and allows(service, hosts[failed], host) { allowed.push(at) }
  }

  allowed
}

// The failed host's services, divided by whether any survivor may take them.
internal data Displaced { movable: Map<Text, packing.Item>, stranded: Map<Text, Demand> }

// `takers` has the survivors that may take each of the host's services, as `find_takers` gives
// them.
internal fn displace(lost: Host, takers: [List<Size>]) -> Displaced {
  proved require takers.size == lost.services.size

  spec services = lost.services
  claim maps.sum(result.movable, item => item.demand.cpu)
      + maps.sum(result.stranded, demand => demand.cpu)
    == maps.sum(services, demand => demand.cpu)
  claim maps.sum(result.movable, item => item.demand.memory)
      + maps.sum(result.stranded, demand => demand.memory)
    == maps.sum(services, demand => demand.memory)
  claim every service, _ in services { result.movable.has(service) != result.stranded.has(service) }
  claim every service, item in result.movable { services.get(service) == item.demand }
  claim every service, demand in result.stranded { services.get(service) == demand }

  // A service is stranded if it has no takers, and otherwise may go to just those.
  claim every at, entry in services.entry_list() {
    if result.movable.get(entry.key) is some(item) {
      item.hosts == takers[at] and not takers[at].is_empty()
    } else {
      takers[at].is_empty()
    }
  }

  claim every to: Size {
    every kind: Kind {
      most_load(result.movable, to, kind) <= takeable_load(lost, takers, services.size, to, kind)
    }
  }

  claim every other: Map<Text, Size> {
    every to: Size {
      every kind: Kind {
        sent_items(result.movable, other, to, kind) <= sent_load(lost, other, to, kind)
      }
    }
  }

  var movable = Map<Text, packing.Item>(), stranded = Map<Text, Demand>()
  entries = lost.services.entry_list()
  for at, entry in entries {
    invariant every later in entries[at..] {
      not movable.has(later.key) and not stranded.has(later.key)
    }

    invariant maps.sum(movable, item => item.demand.cpu) + maps.sum(stranded, left => left.cpu)
      == entries[..at].sum(done => done.value.cpu)
    invariant maps.sum(movable, item => item.demand.memory)
        + maps.sum(stranded, left => left.memory)
      == entries[..at].sum(done => done.value.memory)
    invariant every to: Size {
      every kind: Kind {
        most_load(movable, to, kind) <= takeable_load(lost, takers, at, to, kind)
      }
    }

    invariant every other: Map<Text, Size> {
      every to: Size {
        every kind: Kind {
          sent_items(movable, other, to, kind)
            <= entries[..at].sum(done => part_if(other.get(done.key) == to, done.value, kind))
        }
      }
    }

    MapEntry { key: service, value: demand } = entry
    allowed = takers[at]
    if allowed.is_empty() {
      stranded[service] = demand
    } else {
      movable[service] = packing.Item { demand, hosts: allowed }
    }
  }

  Displaced { movable, stranded }
}

internal data Placement { moves: Map<Text, Move>, is_best: Bool }

// Places the services as if each host had been given what's in `added`.
internal fn place(
  hosts: [Host],
  movable: Map<Text, packing.Item>,
  added: ByHost,
  max_steps: Size,
) -> Placement {
  claim maps.sum(result.moves, move => move.demand.cpu)
    == maps.sum(movable, item => item.demand.cpu)
  claim maps.sum(result.moves, move => move.demand.memory)
    == maps.sum(movable, item => item.demand.memory)
  claim every service, _ in movable { result.moves.has(service) }
  claim every service, move in result.moves {
    movable.get(service) is some(item) and move.demand == item.demand and item.hosts.has(move.to)
  }

  claim every to in 0..hosts.size {
    every kind: Kind {
      moved_load(result.moves, to, kind) <= most_load(movable, to, kind)
    }
  }

  claim before packing.pack(_, _, steps) { steps == max_steps }
  claim every other: Map<Text, Size> {
    if result.is_best and added.is_empty() and suits(movable, other) {
      is_no_worse(hosts, movable, result.moves, other)
    }
  }

  var rooms = List<Resources>()
  for at, host in hosts {
    invariant rooms.size == at
    invariant if added.is_empty() {
      every done, room in rooms { is_room(hosts[done], room) }
    }

    rooms.push(host.capacity.plus(amount_for(added, at)).above(host.load()))
  }

  items = movable.values()
  packed = packing.pack(items, rooms, max_steps)

  var moves = Map<Text, Move>()
  entries = movable.entry_list()
  for at, entry in entries {
    invariant every later in entries[at..] { not moves.has(later.key) }
    invariant maps.sum(moves, move => move.demand.cpu)
      == entries[..at].sum(done => done.value.demand.cpu)
    invariant maps.sum(moves, move => move.demand.memory)
      == entries[..at].sum(done => done.value.demand.memory)
    invariant every to in 0..hosts.size {
      every kind: Kind {
        moved_load(moves, to, kind)
          <= entries[..at].sum(done => part_if(done.value.hosts.has(to), done.value.demand, kind))
      }
    }

    invariant every to in 0..hosts.size {
      every kind: Kind {
        moved_load(moves, to, kind)
          == range_list(0, at).sum(done => packing.share(items, packed.choices, done, to, kind))
      }
    }

    MapEntry { key: service, value: item } = entry
    moves[service] = Move { to: item.hosts[packed.choices[at]], demand: item.demand }
  }

  prove every other: Map<Text, Size> {
    if packed.is_best and added.is_empty() and suits(movable, other) {
      is_no_worse(hosts, movable, moves, other)
    }
  } by {
    rival = choices_for(movable, other)
    choices_send_alike(movable, items, other)
    prove packing.shortage(items, rooms, packed.choices) <= packing.shortage(items, rooms, rival)
    prove every at in 0..hosts.size {
      moved_cost_on(hosts, moves, at) == packing.shortage_on(items, rooms, packed.choices, at)
    }

    prove every at in 0..hosts.size {
      sent_cost_on(hosts, movable, other, at) == packing.shortage_on(items, rooms, rival, at)
    }
  }

  Placement { moves, is_best: packed.is_best }
}

// Returns how far the survivors would be above their capacities, even with what's in `added`.
internal fn find_overloads(
  hosts: [Host],
  failed: Size,
  moves: Map<Text, Move>,
  added: ByHost,
) -> ByHost {
  claim every at, excess in result { at < hosts.size and at != failed and not excess.is_zero() }
  claim if added.is_empty() {
    every at, host in hosts {
      at == failed or is_excess(host, at, moves, amount_for(result, at))
    }
  }

  claim every at, excess in result {
    excess.cpu == max(over(hosts[at], at, moves, :cpu) - amount_for(added, at).cpu, 0)
      and excess.memory
        == max(over(hosts[at], at, moves, :memory) - amount_for(added, at).memory, 0)
  }

  var overloads = Map<Size, Resources>()
  for at, host in hosts {
    if at == failed { continue }
    capacity = host.capacity.plus(amount_for(added, at))
    excess = host.load().plus(received(moves, at)).above(capacity)
    if not excess.is_zero() { overloads[at] = excess }
  }

  overloads
}

fn received(moves: Map<Text, Move>, host: Size) -> Resources {
  Resources {
    cpu: Size(maps.sum(moves, move => if move.to == host { move.demand.cpu } else { 0 })),
    memory: Size(maps.sum(moves, move => if move.to == host { move.demand.memory } else { 0 })),
  }
}

// Adding just the overloads is enough for the placement that was found. But it leaves an exact fit,
// which a search that runs out of steps may not find again, and then whoever bought the capacity
// would still be told of an overload. So this adds more until a fresh search does find a fit.
fn suggest(
  hosts: [Host],
  failed: Size,
  movable: Map<Text, packing.Item>,
  overloads: ByHost,
  max_steps: Size,
) -> ByHost {
  proved require could_need(hosts, failed, movable, overloads)

  claim could_need(hosts, failed, movable, result)
  claim every at, excess in overloads {
    excess.cpu <= amount_for(result, at).cpu and excess.memory <= amount_for(result, at).memory
  }

  claim if overloads.is_empty() { result.is_empty() }

  // A fresh search finds a fit with it. It's only above the overloads if none is found with those.
  claim overloads.is_empty() or search_again(hosts, failed, movable, result, max_steps).is_empty()
  claim result == overloads
    or not search_again(hosts, failed, movable, overloads, max_steps).is_empty()

  if overloads.is_empty() { return Map() }
  var added = copy overloads
  loop {
    // Each round adds something, and there's a limit to what any host could need.
    decreases range_list(0, hosts.size).sum(at => left_to_add(hosts, movable, added, at))
    invariant could_need(hosts, failed, movable, added)
    invariant identical(added, overloads)
      or not search_again(hosts, failed, movable, overloads, max_steps).is_empty()

    missing = search_again(hosts, failed, movable, added, max_steps)
    if missing.is_empty() { return added }
    spec before = added
    top_up(edit added, missing)
    prove could_need(hosts, failed, movable, added)
    proof less_is_left(hosts, movable, before, added, missing.entry_list()[0].key)
  }
}

// Returns the overloads that a fresh search would leave, if each host were given what's in `added`.
fn search_again(
  hosts: [Host],
  failed: Size,
  movable: Map<Text, packing.Item>,
  added: ByHost,
  max_steps: Size,
) -> ByHost {
  find_overloads(hosts, failed, place(hosts, movable, added, max_steps).moves, added)
}

fn top_up(edit added: ByHost, missing: ByHost) {
  claim every at: Size {
    added.has(at) == ((old added).has(at) or missing.has(at))
      and amount_for(added, at).cpu == amount_for(old added, at).cpu + amount_for(missing, at).cpu
      and amount_for(added, at).memory
        == amount_for(old added, at).memory + amount_for(missing, at).memory
  }

  for at, amount in missing { added[at] = amount_for(added, at).plus(amount) }
}

// ---- What the claims on `play_out` mean ----

pub spec fn Host.used(self, kind: Kind) -> Int {
  if kind is :cpu {
    maps.sum(@services, demand => demand.cpu)
  } else {
    maps.sum(@services, demand => demand.memory)
  }
}

// It's negative if the host's own forecast is above its capacity.
pub spec fn Host.room(self, kind: Kind) -> Int { @capacity.part(kind) - @used(kind) }

// Whether `to` is a survivor that the rule allows for a service of the failed host.
internal spec fn may_move(
  hosts: [Host],
  failed: Size,
  service: Str,
  to: Int,
  allows: readonly fn(service: Str, from: Host, to: Host) -> Bool,
) -> Bool {
  failed < hosts.size
    and 0 <= to < hosts.size
    and to != failed
    and allows(service, hosts[failed], hosts[to])
}

// How much load the moves bring to the host at position `to`.
spec fn moved_load(moves: Map<Text, Move>, to: Size, kind: Kind) -> Int {
  if kind is :cpu {
    maps.sum(moves, move => if move.to == to { move.demand.cpu } else { 0 })
  } else {
    maps.sum(moves, move => if move.to == to { move.demand.memory } else { 0 })
  }
}

// How far the host at position `at` is above its capacity after the moves. It's negative if there's
// room to spare.
spec fn over(host: Host, at: Size, moves: Map<Text, Move>, kind: Kind) -> Int {
  moved_load(moves, at, kind) - host.room(kind)
}

spec fn fits(host: Host, at: Size, moves: Map<Text, Move>, added: Resources) -> Bool {
  over(host, at, moves, :cpu) <= added.cpu and over(host, at, moves, :memory) <= added.memory
}

internal spec fn is_excess(
  host: Host,
  at: Size,
  moves: Map<Text, Move>,
  excess: Resources,
) -> Bool {
  excess.cpu == max(over(host, at, moves, :cpu), 0)
    and excess.memory == max(over(host, at, moves, :memory), 0)
}

// How far the host would be above its capacity if it received `load`.
spec fn lack(host: Host, kind: Kind, load: Int) -> Int { max(load - host.room(kind), 0) }

// How much of the failed host's load the rule allows on the host at position `to`.
spec fn allowed_load(
  hosts: [Host],
  failed: Size,
  to: Int,
  kind: Kind,
  allows: readonly fn(service: Str, from: Host, to: Host) -> Bool,
) -> Int {
  host = hosts.get(failed) else return 0
  host.services.entry_list()
    .sum(entry => part_if(may_move(hosts, failed, entry.key, to, allows), entry.value, kind))
}

// Whether `other` sends each service to a survivor that the rule allows, unless there's none.
spec fn is_allowed(
  hosts: [Host],
  failed: Size,
  other: Map<Text, Size>,
  allows: readonly fn(service: Str, from: Host, to: Host) -> Bool,
) -> Bool {
  host = hosts.get(failed) else return false
  every service, _ in host.services {
    (other.get(service) is some(to) and may_move(hosts, failed, service, to, allows))
      or every at in 0..hosts.size { not may_move(hosts, failed, service, at, allows) }
  }
}

// How much of the host's load `other` sends to the host at position `to`.
internal spec fn sent_load(host: Host, other: Map<Text, Size>, to: Size, kind: Kind) -> Int {
  host.services.entry_list().sum(entry => part_if(other.get(entry.key) == to, entry.value, kind))
}

// The weight of the capacity that a survivor would need, if the services moved as `other` says.
spec fn needed_on(hosts: [Host], failed: Size, other: Map<Text, Size>, at: Int) -> Int {
  if at == failed or failed >= hosts.size or not (0 <= at < hosts.size) { return 0 }
  lacked_weight(
    hosts[at],
    sent_load(hosts[failed], other, at, :cpu),
    sent_load(hosts[failed], other, at, :memory),
  )
}

spec fn lacked_weight(host: Host, cpu: Int, memory: Int) -> Int {
  packing.weight(lack(host, :cpu, cpu), lack(host, :memory, memory))
}

spec fn weight_on(amounts: ByHost, at: Int) -> Int {
  amount = amounts.get(at) else return 0
  packing.weight(amount.cpu, amount.memory)
}

internal spec fn part_if(counts: Bool, demand: Demand, kind: Kind) -> Int {
  if counts { demand.part(kind) } else { 0 }
}
