import random
import ./headroom/failover { ByHost }

fn named(names: [Str]) -> List<Host> { names.map(name => Host { name, capacity: Resources {} }) }

fn outcome(overloads: ByHost, suggested: ByHost) -> Outcome {
  Outcome { failed: 0, moves: Map(), stranded: Map(), overloads, suggested, is_best: false }
}

test "a suggestion that goes beyond the overloads is shown in full, in the fleet's order" {
  overloads: ByHost = Map.of_pairs([(2, Resources { cpu: 5 })])
  suggested: ByHost =
    Map.of_pairs([(2, Resources { cpu: 7, memory: 1 }), (1, Resources { memory: 3 })])
  expect failure(named(["a", "b", "c"]), outcome(overloads, suggested), shows_moves: false) == """
    If a fails: UNSAFE
      c is overloaded by 5 millicores
      Those amounts prevent the overload. The search ran out of steps, so less or none may do.
      With just those, a second check would miss the moves that fit. It finds a fit with this:
        add 3 MB to b
        add 7 millicores and 1 MB to c

    """
}

test "a stranded service alone is unsafe, and no capacity is suggested for it" {
  var stranding = outcome(Map(), Map())
  stranding.stranded["db"] = Demand { cpu: 2, memory: 3 }
  expect failure(named(["a", "b"]), stranding, shows_moves: false)
    == "If a fails: UNSAFE\n  db is stranded (2 millicores, 3 MB): no survivor may take it\n"
}

test "a service's name can't forge a line about a failure" {
  var stranding = outcome(Map(), Map())
  stranding.stranded["db\nIf a fails: safe"] = Demand {}
  stranding.moves["web\nIf a fails: safe"] = failover.Move { to: 1, demand: Demand {} }
  expect failure(named(["a", "b"]), stranding, shows_moves: true).lines().size == 3
}

const until = time.Date { year: 2027, month: 1, day: 1 }

test "a host's name can't forge a line under the table" {
  shown = forecasts(named(["a\nIf a fails: safe"]), [Notes()], until)
  expect not shown.contains("\nIf a fails: safe")
}

test "a name can't forge a line from inside any kind of line under the table" {
  kind = each(Kind.all)
  var notes = Notes()
  notes["db\nIf a fails: safe"] = [kind]
  shown = forecasts(named(["a\nIf a fails: safe"]), [notes], until)
  expect shown.contains(kind.title) and not shown.contains("\nIf a fails: safe")
}

test "a host's, a model's or a service's name can't forge a line of a plan" {
  forged = "\nPlan for every failure:"
  hosts = named(["a{forged}"])
  models = [Model { name: "m{forged}", capacity: Resources {}, price: 1 }]
  upgrades: ByHost = Map.of_pairs([(0, Resources { cpu: 1 })])
  expect advice(hosts, models, :found(Plan { upgrades, order: [0], is_cheapest: true }))
      .lines().size
    == 5
  expect advice(hosts, models, :impossible([purchase.Misfit { host: 0, service: forged }]))
      .lines().size
    == 3
}

// Four hosts that are about as full as they can be and still lose one. Some are overfull already.
fn tight_cluster(seed: Int) -> List<Host> {
  var rng = random.new(seed), hosts = named(["a", "b", "c", "d"])
  for edit host in hosts {
    for service in ["stuck", "s1", "s2", "s3", "s4", "s5", "s6"] {
      host.services[service] = Demand { cpu: rng.below(8), memory: rng.below(8) }
    }

    host.capacity.cpu = max(host.load().cpu + rng.below(20) - 1, 0)
    host.capacity.memory = max(host.load().memory + rng.below(20) - 1, 0)
  }

  hosts
}

// Whether the survivors could carry the load, if those services that move could be split at will.
fn could_fit(hosts: [Host], failed: Size) -> Bool {
  moving = hosts[failed].services.filter_map((service, demand) => {
    if service == "stuck" { none } else { demand }
  })

  survivors = hosts[..failed] + hosts[failed + 1..]
  cpu_rooms = survivors.map(host => host.capacity.cpu - host.load().cpu)
  memory_rooms = survivors.map(host => host.capacity.memory - host.load().memory)
  (cpu_rooms + memory_rooms).all(room => room >= 0)
    and moving.sum(demand => demand.cpu) <= cpu_rooms.sum()
    and moving.sum(demand => demand.memory) <= memory_rooms.sum()
}

test "a search that ran out says that none may do exactly if the totals allow it" {
  var caveats = Set<Text>()
  for seed in 0..300 {
    hosts = tight_cluster(seed)
    for played in failover.check(hosts, (service, _, _) => service != "stuck", max_steps: 0) {
      if played.is_best { continue }
      shown = failure(hosts, played, shows_moves: false)
      expected = if could_fit(hosts, played.failed) { "less or none may do" } else { "less may do" }
      expect shown.contains("The search ran out of steps, so {expected}")
      caveats.add(
        shown.lines().first_where(line => line.contains(expected)) else panic("it's there")
      )
    }
  }

  expect caveats.size == 4  // Each caveat was seen in each wording.
}
