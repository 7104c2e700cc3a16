import random
import ./helpers { anywhere, by_label, host }
import ./resources { Demand }

fn model(name: Str, cpu: Size, memory: Size, price: Price, labels: [Text] = []) -> Model {
  Model { name, capacity: Resources { cpu, memory }, labels: Set.of(labels), price }
}

fn priced(prices: [Price]) -> List<Model> { prices.map(price => model("m", 1, 1, price)) }

test "only a host that's above its own capacity is upgraded, by exactly the difference" {
  hosts = [
    host("full", 10, 10, [("x", 10, 10)]),
    host("both", 10, 10, [("x", 6, 6), ("y", 5, 7)]),
    host("spare", 0, 0),
    host("memory", 10, 10, [("x", 1, 11)]),
  ]

  expect needed_upgrades(hosts)
    == Map.of_pairs([(1, Resources { cpu: 1, memory: 3 }), (3, Resources { memory: 1 })])
}

test "new hosts come last and empty, with their models' capacities and labels" {
  hosts = [host("a", 9, 9, [("x", 10, 1)]), host("b", 9, 9)]
  models = [model("plain", 1, 2, 5), model("unused", 3, 4, 5), model("fast", 5, 6, 5, ["ssd"])]
  expect carry_out(hosts, models, needed_upgrades(hosts), [0, 0, 2]) == [
    host("a", 10, 9, [("x", 10, 1)]),
    hosts[1],
    host("plain", 1, 2),
    host("plain", 1, 2),
    Host { ..host("fast", 5, 6), labels: Set.of(["ssd"]) },
  ]
}

test "every mix of up to 8 hosts is listed once" {
  (model_count, order_count) = each((0, 1), (1, 9), (2, 45), (6, 3003))
  orders = ranked_orders(priced(List.filled(model_count, 1_000_000_000)))
  expect orders.size == order_count and Set.of(orders).size == order_count
  expect orders.all(order => order.size <= 8 and order.is_sorted())
}

test "orders go by price, then by size, and then by the most of the earlier models" {
  expected: List<Order> = [
    [],
    [2],
    [0],
    [1],
    [2, 2],
    [0, 2],
    [1, 2],
    [2, 2, 2],
    [0, 0],
    [0, 1],
    [1, 1],
  ]
  expect ranked_orders(priced([2, 2, 1]))[..11] == expected
}

fn buys(order: Order, is_cheapest: Bool = true) -> Advice {
  :found(Plan { upgrades: Map(), order, is_cheapest })
}

test "a safe cluster needs nothing, and nor does an empty one" {
  hosts = [host("a", 9, 9, [("x", 5, 5)]), host("b", 5, 5)]
  expect plan(hosts, priced([1]), anywhere) == buys([])
  expect plan(hosts, [], anywhere) == buys([])
  expect plan([], priced([1]), anywhere) == buys([])
}

test "eight hosts may be bought, but not nine" {
  jobs = ["a", "b", "c", "d", "e", "f", "g", "h", "i"].map(name => (name, 1, 1))
  expect plan([host("a", 9, 9, jobs[..8])], priced([1]), anywhere) == buys(List.filled(8, 0))
  expect plan([host("a", 9, 9, jobs)], priced([1]), anywhere) == :impossible([])
}

test "the caller's rule sees upgraded hosts, and new ones under their models' names" {
  hosts = [host("a", 1, 9, [("x", 5, 5)])]
  models = [model("cheap", 9, 9, 1), model("dear", 9, 9, 2)]
  expect plan(hosts, models, (_, from, to) => from.capacity.cpu == 5 and to.name == "dear")
    == :found(Plan {
      upgrades: Map.of_pairs([(0, Resources { cpu: 4 })]),
      order: [1],
      is_cheapest: true,
    })
}

test "services that fit nowhere are listed by host, and then by name" {
  hosts = [
    host("b", 9, 9, [("z", 2, 0), ("fits", 1, 1), ("y", 0, 8)]),
    host("a", 8, 8, [("x", 8, 1)]),
  ]
  expect plan(hosts, priced([1]), anywhere) == :impossible([
    Misfit { host: 0, service: "y" },
    Misfit { host: 0, service: "z" },
    Misfit { host: 1, service: "x" },
  ])
}

// These fit on two hosts of 7 millicores, but the greedy pass doesn't see how.
fn awkward_host() -> Host {
  host("a", 14, 0, [("a", 3, 0), ("b", 3, 0), ("c", 2, 0), ("d", 2, 0), ("e", 2, 0), ("f", 2, 0)])
}

test "doubt about an order only counts if it's cheaper" {
  hosts = [awkward_host(), host("b", 7, 0)]
  cheaper = [model("seven", 7, 0, 9), model("eight", 8, 0, 10)]
  expect plan(hosts, cheaper, anywhere) == buys([0])
  expect plan(hosts, cheaper, anywhere, max_steps: 0) == buys([1], is_cheapest: false)

  as_dear = [model("seven", 7, 0, 10), model("eight", 8, 0, 10)]
  expect plan(hosts, as_dear, anywhere, max_steps: 0) == buys([1])
}

test "an order that one failure leaves in doubt may be ruled out by another" {
  // The memory that's needed for x and y is only there with `eight`. The totals don't show that,
  // and either would fit on b alone.
  picky = host("c", 0, 10, [("x", 0, 5), ("y", 0, 5)])
  var hosts: List<Host> = [awkward_host(), host("b", 7, 5)]
  hosts.insert(each(0, 2), picky)
  models = [model("seven", 7, 99, 9, ["no x", "no y"]), model("eight", 8, 5, 10)]
  expect plan(hosts, models, by_label, max_steps: 0) == buys([1])
}

test "vast hosts and the highest prices don't overflow" {
  most = resources.max_demand
  hosts =
    [host("full", 0, 0, [("x", most, most)])] + List.filled(200, host("vast", 1 << 56, 1 << 56))
  advice =
    plan(hosts, [model("vast", 1 << 56, 1 << 56, 1_000_000_000)], (_, _, to) => to.name == "none")
  expect advice == :impossible([Misfit { host: 0, service: "x" }])
  expect plan(hosts, [], anywhere) is :found(_)
}

data Market { hosts: List<Host>, models: List<Model> }

// Hosts that are nearly full, or overfull, and models whose prices often tie.
fn random_market(seed: Int) -> Market {
  var rng = random.new(seed), market = Market { hosts: [], models: [] }
  for number in 0..1 + rng.below(3) {
    var made = host("h{number}", 0, 0)
    for service in 0..rng.below(6) {
      made.services["s{service}"] = Demand { cpu: 1 + rng.below(5), memory: rng.below(6) }
      if rng.below(5) == 0 { made.labels.add("no s{service}") }
    }

    made.capacity.cpu = max(made.load().cpu + rng.below(10) - 1, 0)
    made.capacity.memory = max(made.load().memory + rng.below(10) - 1, 0)
    market.hosts.push(made)
  }

  for number in 0..1 + rng.below(3) {
    labels = ["no s{rng.below(10)}"]
    market.models.push(
      model("m{number}", 3 + rng.below(6), 3 + rng.below(6), 1 + rng.below(4), labels)
    )
  }

  market
}

// The plain model, of the rules for a plan in README.md and NOTES.md.
// It counts how many of each model are bought.
fn model_mixes(model_count: Size, most: Int) -> List<List<Int>> {
  max_depth 10

  if model_count == 0 { return [[]] }
  var mixes = List<List<Int>>()
  for count in 0..=most {
    for rest in model_mixes(model_count - 1, most - count) { mixes.push([count] + rest) }
  }

  mixes
}

fn Market.fleet_with(self, mix: [Int]) -> List<Host> {
  var fleet = copy @hosts
  for edit host in fleet {
    host.capacity.cpu = max(host.capacity.cpu, host.load().cpu)
    host.capacity.memory = max(host.capacity.memory, host.load().memory)
  }

  for at, model in @models {
    for number in 0..mix[at] {
      fleet.push(Host { name: "new {at} {number}", capacity: model.capacity, labels: model.labels })
    }
  }

  fleet
}

fn Market.cost_of(self, mix: [Int]) -> Int {
  var cost = 0
  for at, model in @models { cost += mix[at] * model.price }
  cost
}

// Whether the services can all be placed, which it finds out by trying every way.
fn model_fits(fleet: [Host], failed: Size, waiting: [Text]) -> Bool {
  max_depth 10

  service = waiting.first() else return true
  for to, survivor in fleet {
    if to == failed or survivor.labels.has("no {service}") { continue }
    var moved = copy fleet
    moved[to].services["moved {service}"] = fleet[failed].services[service]
    load = moved[to].load()
    if load.cpu > survivor.capacity.cpu or load.memory > survivor.capacity.memory { continue }
    if model_fits(moved, failed, waiting[1..]) { return true }
  }

  false
}

fn model_misfits(fleet: [Host]) -> List<Misfit> {
  var misfits = List<Misfit>()
  for failed, host in fleet {
    for service in host.services.keys().sorted() {
      if not model_fits(fleet, failed, [service]) { misfits.push(Misfit { host: failed, service }) }
    }
  }

  misfits
}

fn model_advice(market: Market, max_steps: Size) -> Advice {
  mixes = model_mixes(market.models.size, 8)
    .sorted_by(mix => (market.cost_of(mix), mix.sum(), mix.map(count => -count)))

  var open_costs = List<Int>()
  for mix in mixes {
    fleet = market.fleet_with(mix)
    unsafe = failover.check(fleet, by_label, max_steps).filter(outcome => not outcome.is_safe())
    if unsafe.is_empty() {
      var upgrades = Map<Size, Resources>(), order = Order()
      for at, host in market.hosts {
        if fleet[at] != host { upgrades[at] = fleet[at].capacity.above(host.capacity) }
      }

      for at, count in mix { order.grow_by(count, at) }
      is_cheapest = open_costs.all(cost => cost == market.cost_of(mix))
      return :found(Plan { upgrades, order, is_cheapest })
    }

    is_ruled_out = unsafe.any(outcome => outcome.is_best or outcome.is_short_in_total(fleet))
      or not model_misfits(fleet).is_empty()
    if not is_ruled_out { open_costs.push(market.cost_of(mix)) }
  }

  if not open_costs.is_empty() { return :not_found }
  :impossible(model_misfits(market.fleet_with(market.models.map(_ => 1))))
}

test "the advice is what checking every order in full would give" {
  max_steps = each(0, 60, 100_000)
  var doubts = 0, impossibles = 0, mixed = 0
  for seed in 0..200 {
    market = random_market(seed)
    advice = plan(market.hosts, market.models, by_label, max_steps)
    expect advice == model_advice(market, max_steps)

    if advice is :found(found) and not found.is_cheapest { doubts += 1 }
    if advice is :found(found) and found.order.first() != found.order.last() { mixed += 1 }
    if advice is :impossible(_) { impossibles += 1 }
  }

  expect mixed > 10 and impossibles > 10 and (doubts > 5 or max_steps > 0)
}

test "no placement fits with an order that I'm told can't work, however short the search" {
  max_steps = each(0, 60)
  for seed in 200..400 {
    market = random_market(seed)
    limit = match plan(market.hosts, market.models, by_label, max_steps) {
      :found(found) if found.is_cheapest => price_of(found.order, market.models)
      :impossible(_) => Int.max_value()
      else => continue
    }

    for mix in model_mixes(market.models.size, 8).filter(mix => market.cost_of(mix) < limit) {
      fleet = market.fleet_with(mix)
      expect not model_misfits(fleet).is_empty()
        or any failed, host in fleet { not model_fits(fleet, failed, host.services.keys()) }
    }
  }
}

test "however many orders are tried, the rule is asked about a move in the fleet at most twice" {
  // Once is to find the services that fit nowhere, and once is for all of the searches.
  market = random_market(each(0..100))
  _ = plan(market.hosts, market.models, (service, from, to) => {
    if market.hosts.any(old_host => old_host.name == to.name) {
      Console.print("{service} from {from.name} to {to.name}")
    }

    by_label(service, from, to)
  })

  var counts = Map<Text, Int>()
  for call in Console.print.calls { counts.increment(call.args.t) }
  for _, count in counts { expect count <= 2 }
}
