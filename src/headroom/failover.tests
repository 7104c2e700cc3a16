import random
import ./helpers { anywhere, by_label, host }

fn destinations(outcome: Outcome) -> List<Text> {
  outcome.moves.map((service, move) => "{service} to {move.to}")
}

test "a survivor may be filled exactly, but no further" {
  a = host("a", 100, 100, [("web", 60, 70)])
  exact = play_out([a, host("b", 100, 100, [("db", 40, 30)])], 0, anywhere)
  expect exact.is_safe()
  expect exact.moves
    == Map.of_pairs([("web", Move { to: 1, demand: Demand { cpu: 60, memory: 70 } })])

  over = play_out([a, host("b", 100, 100, [("db", 41, 32)])], 0, anywhere)
  expect not over.is_safe()
  expect over.overloads == Map.of_pairs([(1, Resources { cpu: 1, memory: 2 })])
}

test "services are spread over survivors, but none is split" {
  spares = [host("b", 50, 50), host("c", 50, 50)]
  expect play_out([host("a", 99, 99, [("x", 40, 1), ("y", 40, 1)])] + spares, 0, anywhere).is_safe()
  expect play_out([host("a", 99, 99, [("x", 80, 2)])] + spares, 0, anywhere).overloads
    == Map.of_pairs([(1, Resources { cpu: 30 })])
}

test "a rule keeps a service off the host that has room" {
  hosts = [host("a", 9, 9, [("db", 5, 5)]), host("b", 9, 9), host("c", 4, 9)]
  outcome = play_out(hosts, 0, (_, _, to) => to.name != "b")
  expect destinations(outcome) == ["db to 2"]
  expect outcome.overloads == Map.of_pairs([(2, Resources { cpu: 1 })])
}

test "a service with nowhere to go is stranded, and the others still move" {
  hosts = [host("a", 9, 9, [("db", 5, 5), ("web", 1, 1)]), host("b", 9, 9)]
  outcome = play_out(hosts, 0, (service, _, _) => service != "db")
  expect not outcome.is_safe()
  expect outcome.stranded == Map.of_pairs([("db", Demand { cpu: 5, memory: 5 })])
  expect destinations(outcome) == ["web to 1"]
}

test "a survivor that's overloaded by its own forecast spoils every other failure" {
  outcomes = check([host("a", 9, 9, [("db", 10, 1)]), host("b", 99, 99), host("c", 9, 9)], anywhere)
  expect outcomes.map(outcome => outcome.is_safe()) == [true, false, false]
  expect outcomes[2].overloads == Map.of_pairs([(0, Resources { cpu: 1 })])
}

test "an empty cluster has no failure, and a lone host is only safe if it runs nothing" {
  expect check([], anywhere).is_empty()
  expect check([host("a", 9, 9)], anywhere)[0].is_safe()
  expect check([host("a", 9, 9, [("idle", 0, 0)])], anywhere)[0].stranded.has("idle")
}

test "the suggestion trades a millicore for four megabytes" {
  a = host("a", 99, 99, [("web", 50, 50)])
  short_of_cpu = host("b", 40, 99)
  cpu_wins = play_out([a, short_of_cpu, host("c", 99, 9)], 0, anywhere)
  expect cpu_wins.suggested == Map.of_pairs([(1, Resources { cpu: 10 })]) and cpu_wins.is_smallest()

  memory_wins = play_out([a, short_of_cpu, host("c", 99, 11)], 0, anywhere)
  expect memory_wins.suggested == Map.of_pairs([(2, Resources { memory: 39 })])
}

// A cluster that's about as full as it can be and still lose a host.
pub fn random_cluster(seed: Int, host_count: Size, service_count: Size) -> List<Host> {
  var rng = random.new(seed), hosts = List<Host>()
  for number in 0..host_count {
    var made = host("h{number}", 0, 0)
    for service in 0..rng.below(service_count + 1) {
      made.services["s{service}"] = Demand { cpu: rng.below(50), memory: rng.below(200) }
      if rng.below(4) == 0 { made.labels.add("no s{service}") }
    }

    slack = 50 * service_count / host_count + 10
    made.capacity.cpu = max(made.load().cpu + rng.below(slack) - 3, 0)
    made.capacity.memory = max(made.load().memory + rng.below(4 * slack) - 3, 0)
    hosts.push(made)
  }

  hosts
}

fn with_added(take hosts: List<Host>, added: ByHost) -> List<Host> {
  for at, amount in added {
    hosts[at].capacity.cpu += amount.cpu
    hosts[at].capacity.memory += amount.memory
  }

  hosts
}

test "checking again with the suggested capacity finds no overload, however short the search" {
  max_steps = each(0, 100, 5_000)
  var topped_up = 0
  for seed in 0..60 {
    hosts = random_cluster(seed, 5, 20)
    for outcome in check(hosts, by_label, max_steps) {
      again = play_out(with_added(hosts, outcome.suggested), outcome.failed, by_label, max_steps)
      expect again.overloads.is_empty() and again.suggested.is_empty()
      if outcome.suggested != outcome.overloads {
        expect not outcome.is_smallest()
        topped_up += 1
      }
    }
  }

  expect topped_up > 0
}

// The plain model: moves the services in every allowed way, and returns the least capacity that
// would then have to be added.
pub fn model_least_added(hosts: [Host], failed: Size, waiting: [Text]) -> Int {
  max_depth 10

  service = waiting.first() else return model_shortage(hosts, failed)
  var costs = List<Int>()
  for to in 0..hosts.size {
    if to == failed or hosts[to].labels.has("no {service}") { continue }
    var moved = copy hosts
    moved[to].services["moved {service}"] = hosts[failed].services[service]
    costs.push(model_least_added(moved, failed, waiting[1..]))
  }

  costs.min() else model_least_added(hosts, failed, waiting[1..])
}

fn model_shortage(hosts: [Host], failed: Size) -> Int {
  var total = 0
  for at, survivor in hosts {
    if at == failed { continue }
    demands = survivor.services.values()
    total += 4 * max(demands.sum(demand => demand.cpu) - survivor.capacity.cpu, 0)
    total += max(demands.sum(demand => demand.memory) - survivor.capacity.memory, 0)
  }

  total
}

test "no allowed placement needs less than the suggestion" {
  var safe_count = 0, unsafe_count = 0
  for seed in 0..150 {
    hosts = random_cluster(seed, 1 + seed % 4, 5)
    for outcome in check(hosts, by_label) {
      least = model_least_added(hosts, outcome.failed, hosts[outcome.failed].services.keys())
      expect outcome.is_smallest()
      expect outcome.suggested.values().sum(added => 4 * added.cpu + added.memory) == least
      expect outcome.overloads.is_empty() == (least == 0)
      if outcome.is_short_in_total(hosts) { expect least > 0 }
      if outcome.is_safe() { safe_count += 1 } else { unsafe_count += 1 }
    }
  }

  expect safe_count > 50 and unsafe_count > 50
}

test "a search that's cut short never calls worse moves the best" {
  max_steps = each(0, 30, 120)
  for seed in 0..150 {
    hosts = random_cluster(seed, 4, 6)
    for outcome in check(hosts, by_label, max_steps).filter(outcome => outcome.is_best) {
      expect outcome.overloads.values().sum(added => 4 * added.cpu + added.memory)
        == model_least_added(hosts, outcome.failed, hosts[outcome.failed].services.keys())
    }
  }
}

test "the largest demands and capacities don't overflow" {
  most = resources.max_demand
  full = host("full", 0, 0, [("x", most, most), ("y", most, most), ("z", most, most)])
  expect play_out([full, host("vast", 1 << 56, 1 << 56)], 0, anywhere).is_safe()
  expect play_out([full, host("lopsided", 1 << 56, 0)], 0, anywhere).suggested
    == Map.of_pairs([(1, Resources { memory: 3 * most })])
}

test "the totals of many vast hosts don't overflow" {
  hosts = [host("a", 9, 9, [("x", 5, 5)])] + List.filled(200, host("vast", 1 << 56, 1 << 56))
  expect not play_out(hosts, 0, anywhere).is_short_in_total(hosts)
}

test "any cluster has an outcome for each host, whose suggestion works" (hosts: List<Host>) {
  outcomes = check(hosts, by_label, max_steps: 200)
  expect outcomes.size == hosts.size
  for failed, outcome in outcomes {
    grown = with_added(hosts, outcome.suggested)
    expect play_out(grown, failed, by_label, max_steps: 200).overloads.is_empty()
  }
}
