// Plans one purchase that makes every failure safe.
//
// Whether an order works is up to the usual check, whose search may miss a fit that it would find
// with fewer hosts. So every order is tried in turn, and none is judged by another.
import random
import ./failover { ByHost, Host, Verdict }
import ./resources { Resources }

pub const max_new_hosts = 8

pub type Price = Int where 1 <= it <= 1_000_000_000

// A kind of host that can be bought.
pub data Model { name: Text, capacity: Resources, labels: Set<Text> = Set(), price: Price }

// A new host has its model's name, so a placement rule can't tell two of one model apart.
fn Model.new_host(self) -> Host { Host { name: @name, capacity: @capacity, labels: @labels } }

// For each new host, the position of its model, in rising order.
pub type Order = List<Size>

pub data Plan {
  upgrades: ByHost,
  order: Order,
  is_cheapest: Bool,  // false if the search ran out of steps, so that a cheaper order may do
}

// A service that has no room on any survivor when its host fails, even alone.
pub data Misfit { host: Size, service: Text }

pub type Advice =
  | found(Plan)
  | impossible(List<Misfit>)  // with the services that fit on no model either, if there are any
  | not_found                 // the search ran out of steps, so an order may exist

// Finds the cheapest order with which `failover.check` calls every failure safe. `allows` sees the
// hosts as `carry_out` returns them.
pub fn plan(
  hosts: [Host],
  models: [Model],
  allows: readonly fn(service: Str, from: Host, to: Host) -> Bool,
  max_steps: Size = failover.default_max_steps,
) -> Advice {
  upgrades = needed_upgrades(hosts)
  needs = find_needs(carry_out(hosts, models, upgrades, []), models, allows)

  var suspects = Suspects.new(hosts.size + max_new_hosts)
  var doubted = List<Order>(), found: Order? = none
  for order in ranked_orders(models) {
    if needs.any(need => not need.is_met_by(order)) { continue }
    fleet = carry_out(hosts, models, upgrades, order)
    if is_short_in_total(fleet) { continue }

    verdict = suspects.find(fleet, allows, max_steps, verdict => verdict is not :safe)
    if verdict is none {
      found = order
      break
    }

    if verdict == :unsure { doubted.push(order) }
  }

  // A failure whose search ran out of steps leaves the order open, but another may still rule it
  // out.
  if found is some(best) {
    doubted.retain(order => price_of(order, models) < price_of(best, models))
  }

  is_sure = doubted.all(order => {
    fleet = carry_out(hosts, models, upgrades, order)
    suspects.find(fleet, allows, max_steps, verdict => verdict is :hopeless) is not none
  })

  if found is some(order) {
    return :found(Plan { upgrades, order, is_cheapest: is_sure })
  }

  if not is_sure { return :not_found }
  :impossible(needs.filter(need => need.models.is_empty()).map(need => need.misfit))
}

pub fn price_of(order: Order, models: [Model]) -> Int { order.sum(model => models[model].price) }

// Returns the fleet with the upgrades made, and the new hosts at its end.
pub fn carry_out(hosts: [Host], models: [Model], upgrades: ByHost, order: Order) -> List<Host> {
  var fleet = copy hosts
  for at, edit host in fleet {
    host.capacity = host.capacity.plus(failover.amount_for(upgrades, at))
  }

  fleet + order.map(model => models[model].new_host())
}

// No new host cures one whose own forecast is above its capacity.
fn needed_upgrades(hosts: [Host]) -> ByHost {
  var upgrades = Map<Size, Resources>()
  for at, host in hosts {
    lacked = host.load().above(host.capacity)
    if not lacked.is_zero() { upgrades[at] = lacked }
  }

  upgrades
}

// Returns every order, best first. Of two with the same price and size, the one that sorts first
// has more of the first model in which they differ.
fn ranked_orders(models: [Model]) -> List<Order> {
  var orders: List<Order> = [[]], longest: List<Order> = [[]]
  for _ in 0..max_new_hosts {
    longest = with_one_more(longest, models.size)
    orders.extend(longest)
  }

  orders.sorted_by(order => (price_of(order, models), order.size, order[..]))
}

fn with_one_more(orders: [Order], model_count: Size) -> List<Order> {
  var longer = List<Order>()
  for order in orders {
    for model in (order.last() else 0)..model_count { longer.push(order + [model]) }
  }

  longer
}

// An order can only work if it has one of `models`, which could each take the misfit.
data Need { misfit: Misfit, models: List<Size> }

fn Need.is_met_by(self, order: Order) -> Bool { @models.any(model => order.has(model)) }

// Returns them in the fleet's order, and then by name.
fn find_needs(
  hosts: [Host],
  models: [Model],
  allows: readonly fn(service: Str, from: Host, to: Host) -> Bool,
) -> List<Need> {
  rooms = hosts.map(host => host.capacity.above(host.load()))
  new_hosts = models.map(model => model.new_host())

  var needs = List<Need>()
  for failed, host in hosts {
    for service in host.services.keys().sorted() {
      demand = host.services[service]
      has_home = any at, to in hosts {
        at != failed and rooms[at].holds(demand) and allows(service, host, to)
      }

      if has_home { continue }
      var need = Need { misfit: Misfit { host: failed, service }, models: [] }
      for model, to in new_hosts {
        if to.capacity.holds(demand) and allows(service, host, to) { need.models.push(model) }
      }

      needs.push(need)
    }
  }

  needs
}

// Whether some host's loss would leave less capacity than the whole fleet's load.
fn is_short_in_total(fleet: [Host]) -> Bool {
  // These are i128s, since the capacities of many hosts may not add up in an Int.
  var spare_cpu: i128 = 0, spare_memory: i128 = 0
  for host in fleet {
    load = host.load()
    spare_cpu += host.capacity.cpu - load.cpu
    spare_memory += host.capacity.memory - load.memory
  }

  fleet.any(host => host.capacity.cpu > spare_cpu or host.capacity.memory > spare_memory)
}

// The failures, in the order in which to try them. That only affects how long a plan takes.
type Suspects { positions: List<Size> }

// They're shuffled, since in a fleet that's listed by size each would be just worse than the last.
fn Suspects.new(count: Size) -> Suspects {
  var positions = List<Size>.filled_by(count, at => at), rng = random.new(1)
  rng.shuffle(edit positions)
  Suspects { positions }
}

// Judges each failure until one has a verdict that's wanted. That one is tried first the next time,
// since what defeats one order usually defeats the next.
fn Suspects.find(
  edit self,
  fleet: [Host],
  allows: readonly fn(service: Str, from: Host, to: Host) -> Bool,
  max_steps: Size,
  is_wanted: readonly fn(Verdict) -> Bool,
) -> Verdict? {
  for at in 0..@positions.size {
    if @positions[at] >= fleet.size { continue }
    verdict = failover.judge(fleet, @positions[at], allows, max_steps)
    if is_wanted(verdict) {
      @positions.insert(0, @positions.remove(at))
      return verdict
    }
  }

  none
}
