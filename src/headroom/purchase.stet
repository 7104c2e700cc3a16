// Plans one purchase that makes every failure safe.
//
// Whether an order works is up to the usual check, whose search may miss a fit that it would find
// with fewer hosts. So every order is tried in turn, and none is judged by another.
import parallel
import random
import ./failover { ByHost, Host, Trial, Verdict }
import ./resources { Resources }

pub const max_new_hosts = 8

pub type Price = Int where 1 <= it <= 1_000_000_000

// A kind of host that can be bought.
pub data Model { name: Text, capacity: Resources, labels: Set<Text> = Set(), price: Price }

// A new host has its model's name, so a placement rule can't tell two of one model apart.
fn Model.new_host(self) -> Host { Host { name: @name, capacity: @capacity, labels: @labels } }

// For each new host, the position of its model, in rising order.
pub type Order = List<Size>

pub data Plan {
  upgrades: ByHost,
  order: Order,
  is_cheapest: Bool,  // false if the search ran out of steps, so that a cheaper order may do
}

// A service that has no room on any survivor when its host fails, even alone.
pub data Misfit { host: Size, service: Text }

pub type Advice =
  | found(Plan)
  | impossible(List<Misfit>)  // with the services that fit on no model either, if there are any
  | not_found                 // the search ran out of steps, so an order may exist

// Finds the cheapest order with which `failover.check` calls every failure safe. `allows` sees the
// hosts as `carry_out` returns them.
pub fn plan(
  hosts: [Host],
  models: [Model],
  allows: readonly fn(service: Str, from: Host, to: Host) -> Bool,
  max_steps: Size = failover.default_max_steps,
) -> Advice {
  upgrades = needed_upgrades(hosts)
  upgraded = carry_out(hosts, models, upgrades, [])
  needs = find_needs(upgraded, models, allows)
  shortfall = total_shortfall(upgraded)
  var orders = ranked_orders(models).filter(order => {
    makes_up(order, models, shortfall) and needs.all(need => need.is_met_by(order))
  })

  var suspects = Suspects.new(hosts.size)
  best =
    suspects.first_to_pass(Test { hosts: upgraded, models, max_steps, bar: :works }, orders, allows)

  // One order that isn't ruled out is enough for doubt, and the dearest is the likeliest to be one.
  if best is some(found) {
    orders.retain(order => price_of(order, models) < price_of(found, models))
  }

  doubted = suspects.first_to_pass(
    Test { hosts: upgraded, models, max_steps, bar: :may_work },
    orders.reversed(),
    allows,
  )

  if best is some(order) {
    return :found(Plan { upgrades, order, is_cheapest: doubted is none })
  }

  if doubted is not none { return :not_found }
  :impossible(needs.filter(need => need.models.is_empty()).map(need => need.misfit))
}

pub fn price_of(order: Order, models: [Model]) -> Int { order.sum(model => models[model].price) }

// Returns the fleet with the upgrades made, and the new hosts at its end.
pub fn carry_out(hosts: [Host], models: [Model], upgrades: ByHost, order: Order) -> List<Host> {
  var fleet = copy hosts
  for at, edit host in fleet {
    host.capacity = host.capacity.plus(failover.amount_for(upgrades, at))
  }

  fleet + order.map(model => models[model].new_host())
}

// No new host cures one whose own forecast is above its capacity.
fn needed_upgrades(hosts: [Host]) -> ByHost {
  var upgrades = Map<Size, Resources>()
  for at, host in hosts {
    lacked = host.load().above(host.capacity)
    if not lacked.is_zero() { upgrades[at] = lacked }
  }

  upgrades
}

// Returns every order, best first. Of two with the same price and size, the one that sorts first
// has more of the first model in which they differ.
fn ranked_orders(models: [Model]) -> List<Order> {
  var orders: List<Order> = [[]], longest: List<Order> = [[]]
  for _ in 0..max_new_hosts {
    longest = with_one_more(longest, models.size)
    orders.extend(longest)
  }

  orders.sorted_by(order => (price_of(order, models), order.size, order[..]))
}

fn with_one_more(orders: [Order], model_count: Size) -> List<Order> {
  var longer = List<Order>()
  for order in orders {
    for model in (order.last() else 0)..model_count { longer.push(order + [model]) }
  }

  longer
}

// An order can only work if it has one of `models`, which could each take the misfit.
data Need { misfit: Misfit, models: List<Size> }

fn Need.is_met_by(self, order: Order) -> Bool { @models.any(model => order.has(model)) }

// Returns them in the fleet's order, and then by name.
fn find_needs(
  hosts: [Host],
  models: [Model],
  allows: readonly fn(service: Str, from: Host, to: Host) -> Bool,
) -> List<Need> {
  rooms = hosts.map(host => host.capacity.above(host.load()))
  new_hosts = models.map(model => model.new_host())

  var needs = List<Need>()
  for failed, host in hosts {
    for service in host.services.keys().sorted() {
      demand = host.services[service]
      has_home = any at, to in hosts {
        at != failed and rooms[at].holds(demand) and allows(service, host, to)
      }

      if has_home { continue }
      var need = Need { misfit: Misfit { host: failed, service }, models: [] }
      for model, to in new_hosts {
        if to.capacity.holds(demand) and allows(service, host, to) { need.models.push(model) }
      }

      needs.push(need)
    }
  }

  needs
}

// How much the survivors would lack in all, after the loss of the host that has the most. That's
// worked out for CPU and memory separately.
fn total_shortfall(hosts: [Host]) -> Resources {
  // These are i128s, since the capacities of many hosts may not add up in an Int.
  var spare_cpu: i128 = 0, spare_memory: i128 = 0, most = Resources {}
  for host in hosts {
    room = host.capacity.above(host.load())
    spare_cpu += room.cpu
    spare_memory += room.memory
    most = Resources {
      cpu: max(most.cpu, host.capacity.cpu),
      memory: max(most.memory, host.capacity.memory),
    }
  }

  Resources {
    cpu: Size(max(most.cpu - spare_cpu, 0)),
    memory: Size(max(most.memory - spare_memory, 0)),
  }
}

fn makes_up(order: Order, models: [Model], shortfall: Resources) -> Bool {
  order.sum(model => models[model].capacity.cpu) >= shortfall.cpu
    and order.sum(model => models[model].capacity.memory) >= shortfall.memory
}

type Bar = works | may_work

fn Bar.admits(self, verdict: Verdict) -> Bool {
  match self {
    :works => verdict is :safe
    :may_work => verdict is not :hopeless
  }
}

// An order passes if the bar admits every failure's verdict. `hosts` are already upgraded, so the
// loss of a new host, which is empty, is always safe.
data Test { hosts: [Host], models: [Model], max_steps: Size, bar: Bar }

fn Test.fleet_with(self, order: Order) -> List<Host> { carry_out(@hosts, @models, Map(), order) }

// Returns the orders that this one failure doesn't defeat.
fn Test.sift(
  self,
  orders: [Order],
  failed: Size,
  allows: readonly fn(service: Str, from: Host, to: Host) -> Bool,
) -> List<Order> {
  fleets = parallel.map(orders, order => @fleet_with(order))
  verdicts = failover.judge(fleets.map(fleet => Trial { hosts: fleet, failed }), allows, @max_steps)

  var left = List<Order>()
  for at, order in orders {
    if @bar.admits(verdicts[at]) { left.push(order) }
  }

  left
}

// How many searches are started at once. It's enough to keep the cores busy, with few to no
// purpose.
const batch_size = 32

// The hosts, in the order in which to try their failures. That only affects how long a plan takes.
type Suspects { positions: List<Size> }

// They're shuffled, since in a fleet that's listed by size each would be just worse than the last.
fn Suspects.new(count: Size) -> Suspects {
  var positions = List<Size>.filled_by(count, at => at), rng = random.new(1)
  rng.shuffle(edit positions)
  Suspects { positions }
}

// What defeats one order usually defeats the next, so most orders take just one search.
fn Suspects.first_to_pass(
  edit self,
  test: Test,
  orders: [Order],
  allows: readonly fn(service: Str, from: Host, to: Host) -> Bool,
) -> Order? {
  for batch in orders.chunks(batch_size) {
    var left = copy batch
    while not left.is_empty() {
      failed = @find_culprit(test, left[0], allows) else return left[0]
      left = test.sift(left[1..], failed, allows)
    }
  }

  none
}

// Returns a host whose failure defeats the order, if there is one, and tries it first from then on.
fn Suspects.find_culprit(
  edit self,
  test: Test,
  order: Order,
  allows: readonly fn(service: Str, from: Host, to: Host) -> Bool,
) -> Size? {
  fleet = test.fleet_with(order)
  var start = 0
  while start < @positions.size {
    // The batches begin small, since the culprit is usually among the first.
    end = min(start + min(start + 1, batch_size), @positions.size)
    trials = @positions[start..end].map(failed => Trial { hosts: fleet, failed })
    verdicts = failover.judge(trials, allows, test.max_steps)
    if verdicts.find_where(verdict => not test.bar.admits(verdict)) is some(at) {
      @positions.insert(0, @positions.remove(start + at))
      return @positions[0]
    }

    start = end
  }

  none
}
