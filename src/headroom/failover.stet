// Plays out the failure of a host, by moving its services onto the survivors.
//
// Hosts are named by their positions in the list that the caller passes.
import maps
import ./packing
import ./resources { Demand, Resources }

// How long to search for a placement, in looks at one host for one service.
pub const default_max_steps = 2_000_000

// `services` has the forecast peak of each service that the host runs.
pub data Host {
  name: Text,
  capacity: Resources,
  labels: Set<Text> = Set(),
  services: Map<Text, Demand> = Map(),
}

// The host's forecast, which supposes that all of its services peak together.
pub fn Host.load(self) -> Resources {
  Resources {
    cpu: Size(maps.sum(@services, demand => demand.cpu)),
    memory: Size(maps.sum(@services, demand => demand.memory)),
  }
}

pub data Move { to: Size, demand: Demand }

// An amount for each of some hosts. The others have none.
pub type ByHost = Map<Size, Resources>

pub fn amount_for(amounts: ByHost, host: Size) -> Resources { amounts.get(host) else Resources {} }

// What happens when one host fails.
pub data Outcome {
  failed: Size,
  moves: Map<Text, Move>,       // by service
  stranded: Map<Text, Demand>,  // the services that no survivor is allowed to take
  overloads: ByHost,            // how far the moves leave survivors above their capacities
  suggested: ByHost,            // the capacity to add, so that there's no overload
  is_smallest: Bool,            // false if the search ran out of steps, so that less may be enough
}

pub fn Outcome.is_safe(self) -> Bool { @stranded.is_empty() and @overloads.is_empty() }

// Plays out the failure of each host in turn. `allows` is the placement rule, which says whether a
// service may move from one host to another. It sees both as they were before the failure.
pub fn check(
  hosts: [Host],
  allows: readonly fn(service: Str, from: Host, to: Host) -> Bool,
  max_steps: Size = default_max_steps,
) -> List<Outcome> {
  var outcomes = List<Outcome>()
  for failed in 0..hosts.size { outcomes.push(play_out(hosts, failed, allows, max_steps)) }
  outcomes
}

// Plays out the failure of `hosts[failed]` alone.
pub fn play_out(
  hosts: [Host],
  failed: Size,
  allows: readonly fn(service: Str, from: Host, to: Host) -> Bool,
  max_steps: Size = default_max_steps,
) -> Outcome {
  require failed < hosts.size

  displaced = displace(hosts, failed, allows)
  Placement { moves, is_best } = place(hosts, displaced.movable, Map(), max_steps)
  overloads = find_overloads(hosts, failed, moves, Map())
  suggested = suggest(hosts, failed, displaced.movable, overloads, max_steps)
  is_smallest = is_best and suggested == overloads
  Outcome { failed, moves, stranded: displaced.stranded, overloads, suggested, is_smallest }
}

// The failed host's services, divided by whether any survivor may take them.
data Displaced { movable: Map<Text, packing.Item>, stranded: Map<Text, Demand> }

fn displace(
  hosts: [Host],
  failed: Size,
  allows: readonly fn(service: Str, from: Host, to: Host) -> Bool,
) -> Displaced {
  var movable = Map<Text, packing.Item>(), stranded = Map<Text, Demand>()
  for service, demand in hosts[failed].services {
    allowed = allowed_survivors(hosts, failed, service, allows)
    if allowed.is_empty() {
      stranded[service] = demand
    } else {
      movable[service] = packing.Item { demand, hosts: allowed }
    }
  }

  Displaced { movable, stranded }
}

fn allowed_survivors(
  hosts: [Host],
  failed: Size,
  service: Str,
  allows: readonly fn(service: Str, from: Host, to: Host) -> Bool,
) -> List<Size> {
  var allowed = List<Size>()
  for at, host in hosts {
    if at != failed and allows(service, hosts[failed], host) { allowed.push(at) }
  }

  allowed
}

data Placement { moves: Map<Text, Move>, is_best: Bool }

// Places the services as if each host had been given what's in `added`.
fn place(
  hosts: [Host],
  movable: Map<Text, packing.Item>,
  added: ByHost,
  max_steps: Size,
) -> Placement {
  var rooms = List<Resources>()
  for at, host in hosts {
    rooms.push(host.capacity.plus(amount_for(added, at)).above(host.load()))
  }

  packed = packing.pack(movable.values(), rooms, max_steps)

  var moves = Map<Text, Move>()
  for service, item in movable {
    choice = packed.choices[moves.size]
    moves[service] = Move { to: item.hosts[choice], demand: item.demand }
  }

  Placement { moves, is_best: packed.is_best }
}

// Returns how far the survivors would be above their capacities, even with what's in `added`.
fn find_overloads(hosts: [Host], failed: Size, moves: Map<Text, Move>, added: ByHost) -> ByHost {
  var overloads = Map<Size, Resources>()
  for at, host in hosts {
    if at == failed { continue }
    capacity = host.capacity.plus(amount_for(added, at))
    excess = host.load().plus(received(moves, at)).above(capacity)
    if not excess.is_zero() { overloads[at] = excess }
  }

  overloads
}

// Adding just the overloads is enough for the placement that was found. But it leaves an exact fit,
// which a search that runs out of steps may not find again, and then whoever bought the capacity
// would still be told of an overload. So this adds more until a fresh search does find a fit.
fn suggest(
  hosts: [Host],
  failed: Size,
  movable: Map<Text, packing.Item>,
  overloads: ByHost,
  max_steps: Size,
) -> ByHost {
  var added = Map<Size, Resources>(), missing = copy overloads
  while not missing.is_empty() {
    for at, amount in missing { added[at] = amount_for(added, at).plus(amount) }
    missing = find_overloads(hosts, failed, place(hosts, movable, added, max_steps).moves, added)
  }

  added
}

fn received(moves: Map<Text, Move>, host: Size) -> Resources {
  Resources {
    cpu: Size(maps.sum(moves, move => if move.to == host { move.demand.cpu } else { 0 })),
    memory: Size(maps.sum(moves, move => if move.to == host { move.demand.memory } else { 0 })),
  }
}
