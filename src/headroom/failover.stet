// Plays out the failure of a host, by moving its services onto the survivors.
//
// Hosts are named by their positions in the list that the caller passes.
import maps
import ./packing
import ./resources { Demand, Resources }

// How long to search for a placement, in looks at one host for one service.
pub const default_max_steps = 2_000_000

// `services` has the forecast peak of each service that the host runs.
pub data Host {
  name: Text,
  capacity: Resources,
  labels: Set<Text> = Set(),
  services: Map<Text, Demand> = Map(),
}

// The host's forecast, which supposes that all of its services peak together.
pub fn Host.load(self) -> Resources {
  Resources {
    cpu: Size(maps.sum(@services, demand => demand.cpu)),
    memory: Size(maps.sum(@services, demand => demand.memory)),
  }
}

pub data Move { to: Size, demand: Demand }

// What happens when one host fails.
pub data Outcome {
  failed: Size,
  moves: Map<Text, Move>,           // by service
  stranded: Map<Text, Demand>,      // the services that no survivor is allowed to take
  overloads: Map<Size, Resources>,  // how far each overloaded survivor is above its capacity
}

pub fn Outcome.is_safe(self) -> Bool { @stranded.is_empty() and @overloads.is_empty() }

// Plays out the failure of each host in turn. `allows` is the placement rule, which says whether a
// service may move from one host to another. It sees both as they were before the failure.
pub fn check(
  hosts: [Host],
  allows: readonly fn(service: Str, from: Host, to: Host) -> Bool,
  max_steps: Size = default_max_steps,
) -> List<Outcome> {
  var outcomes = List<Outcome>()
  for failed in 0..hosts.size { outcomes.push(play_out(hosts, failed, allows, max_steps)) }
  outcomes
}

// Plays out the failure of `hosts[failed]` alone.
pub fn play_out(
  hosts: [Host],
  failed: Size,
  allows: readonly fn(service: Str, from: Host, to: Host) -> Bool,
  max_steps: Size = default_max_steps,
) -> Outcome {
  require failed < hosts.size

  var names = List<Text>(), items = List<packing.Item>(), stranded = Map<Text, Demand>()
  for service, demand in hosts[failed].services {
    allowed = allowed_survivors(hosts, failed, service, allows)
    if allowed.is_empty() {
      stranded[service] = demand
    } else {
      names.push(service)
      items.push(packing.Item { demand, hosts: allowed })
    }
  }

  packed = packing.pack(items, hosts.map(host => host.capacity.above(host.load())), max_steps)
  var moves = Map<Text, Move>()
  for at, item in items {
    moves[names[at]] = Move { to: item.hosts[packed.choices[at]], demand: item.demand }
  }

  Outcome { failed, overloads: find_overloads(hosts, failed, moves), moves, stranded }
}

fn allowed_survivors(
  hosts: [Host],
  failed: Size,
  service: Str,
  allows: readonly fn(service: Str, from: Host, to: Host) -> Bool,
) -> List<Size> {
  var allowed = List<Size>()
  for at, host in hosts {
    if at != failed and allows(service, hosts[failed], host) { allowed.push(at) }
  }

  allowed
}

fn find_overloads(hosts: [Host], failed: Size, moves: Map<Text, Move>) -> Map<Size, Resources> {
  var overloads = Map<Size, Resources>()
  for at, host in hosts {
    if at == failed { continue }
    excess = host.load().plus(received(moves, at)).above(host.capacity)
    if not excess.is_zero() { overloads[at] = excess }
  }

  overloads
}

fn received(moves: Map<Text, Move>, host: Size) -> Resources {
  Resources {
    cpu: Size(maps.sum(moves, move => if move.to == host { move.demand.cpu } else { 0 })),
    memory: Size(maps.sum(moves, move => if move.to == host { move.demand.memory } else { 0 })),
  }
}
