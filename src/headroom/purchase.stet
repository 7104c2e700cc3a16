// Plans one purchase that makes every failure safe.
//
// Whether an order works is up to the usual check, whose search may miss a fit that it would find
// with fewer hosts. So every order is tried in turn, and none is judged by another.
part proofs/purchase

import parallel
import random
import ./failover { ByHost, Host }
import ./resources { Kind, Resources }
import ./verdicts { Answers, Failure, Verdict, ask, could_take, is_called_safe, is_hopeless, judge }

pub const max_new_hosts = 8

pub type Price = Int where 1 <= it <= 1_000_000_000

// A kind of host that can be bought.
pub data Model { name: Text, capacity: Resources, labels: Set<Text> = Set(), price: Price }

// A new host has its model's name, so a placement rule can't tell two of one model apart.
fn Model.new_host(self) -> Host { Host { name: @name, capacity: @capacity, labels: @labels } }

// For each new host, the position of its model, in rising order.
pub type Order = List<Size>

pub data Plan {
  upgrades: ByHost,
  order: Order,
  is_cheapest: Bool,  // false if the search ran out of steps, so that a cheaper order may do
}

// A service that has no room on any survivor when its host fails, even alone.
pub data Misfit { host: Size, service: Text }

pub type Advice =
  | found(Plan)
  | impossible(List<Misfit>)  // with the services that fit on no model either, if there are any
  | not_found                 // the search ran out of steps, so an order may exist

// Finds the cheapest order with which `failover.check` calls every failure safe. `allows` sees the
// hosts as `carry_out` returns them.
pub fn plan(
  hosts: [Host],
  models: [Model],
  allows: readonly fn(service: Str, from: Host, to: Host) -> Bool,
  max_steps: Size = failover.default_max_steps,
) -> Advice {
  require hosts.size + max_new_hosts <= Size.max_items()

  // If the plan is carried out, the usual check calls every failure safe, even a new host's.
  claim if result is :found(found) {
    identical(found.upgrades, needed_upgrades(hosts)) and is_order(found.order, models.size)
  }

  claim if result is :found(found) {
    if carry_out(hosts, models, found.upgrades, found.order) returns fleet {
      every failed in 0..fleet.size { is_called_safe(fleet, failed, allows, max_steps) }
    }
  }

  // An order is only said not to work if there's a failure in which no placement would fit.
  claim every other: Order {
    if is_order(other, models.size) and result.rules_out(other, models) {
      is_doomed(extended(with_upgrades(hosts, needed_upgrades(hosts)), models, other), allows)
    }
  }

  upgrades = needed_upgrades(hosts)
  upgraded = with_upgrades(hosts, upgrades)
  needs = find_needs(upgraded, models, allows)
  shortfall = total_shortfall(upgraded)
  var orders = ranked_orders(models).filter(order => {
    makes_up(order, models, shortfall) and needs.all(need => need.is_met_by(order))
  })

  prove every other: Order {
    if is_order(other, models.size) and not orders.has(other) {
      is_doomed(extended(upgraded, models, other), allows)
    }
  } by {
    if needs.first_where(need => not need.is_met_by(other)) is some(need) {
      unmet_need_dooms(upgraded, models, other, need, allows)
    } else {
      shortfall_dooms(upgraded, models, other, shortfall, :cpu, allows)
      shortfall_dooms(upgraded, models, other, shortfall, :memory, allows)
    }
  }

  // Every order's fleet begins with these hosts, so the rule is only asked about them once.
  var answers = List<Answers>()
  if not orders.is_empty() {
    answers = List.filled_by(hosts.size, failed => ask(upgraded, failed, allows))
  }

  var suspects = Suspects.new(hosts.size)
  best = suspects.first_to_pass(
    Screening { hosts: upgraded, answers, models, max_steps, pass_mark: :works },
    orders,
    allows,
  )

  // One order that isn't ruled out is enough for doubt, and the dearest is the likeliest to be one.
  if best is some(found) {
    orders.retain(order => price_of(order, models) < price_of(found, models))
  }

  doubted = suspects.first_to_pass(
    Screening { hosts: upgraded, answers, models, max_steps, pass_mark: :may_work },
    orders.reversed(),
    allows,
  )

  if best is some(order) {
    proof new_hosts_are_safe(upgraded, models, order, allows, max_steps)
    return :found(Plan { upgrades, order, is_cheapest: doubted is none })
  }

  if doubted is not none { return :not_found }
  :impossible(needs.filter(need => need.models.is_empty()).map(need => need.misfit))
}

spec fn is_order(order: [Size], model_count: Int) -> Bool {
  order.size <= 8
    and (every model in order { model < model_count })
    and every at in 1..order.size { order[at - 1] <= order[at] }
}

// Whether the advice says that this order can't work.
spec fn Advice.rules_out(self, other: [Size], models: [Model]) -> Bool {
  match self {
    :found(found) => found.is_cheapest and cost(other, models) < cost(found.order, models)
    :impossible(_) => true
    :not_found => false
  }
}

spec fn cost(order: [Size], models: [Model]) -> Int {
  order.sum(model => models.get(model)?.price else 0)
}

spec fn is_doomed(
  fleet: [Host],
  allows: readonly fn(service: Str, from: Host, to: Host) -> Bool,
) -> Bool {
  any failed in 0..fleet.size { is_hopeless(fleet, failed, allows) }
}

spec fn extended(hosts: [Host], models: [Model], order: [Size]) -> [Host] {
  hosts + order.map(model => empty_host(models, model))
}

spec fn empty_host(models: [Model], at: Int) -> Host {
  model = models.get(at) else return Host { name: "", capacity: Resources {} }
  Host { name: model.name, capacity: model.capacity, labels: model.labels }
}

pub fn price_of(order: Order, models: [Model]) -> Int {
  claim result == cost(order, models)

  order.sum(model => models[model].price)
}

// Returns the fleet with the upgrades made, and the new hosts at its end.
pub fn carry_out(hosts: [Host], models: [Model], upgrades: ByHost, order: Order) -> List<Host> {
  with_new_hosts(with_upgrades(hosts, upgrades), models, order)
}

fn with_upgrades(hosts: [Host], upgrades: ByHost) -> List<Host> {
  claim result.size == hosts.size
  claim every at, host in hosts {
    identical(result[at], Host { ..host, capacity: result[at].capacity }) and every kind: Kind {
      result[at].capacity.part(kind)
        == host.capacity.part(kind) + failover.amount_for(upgrades, at).part(kind)
    }
  }

  List.filled_by(hosts.size, at => {
    Host { ..hosts[at], capacity: hosts[at].capacity.plus(failover.amount_for(upgrades, at)) }
  })
}

fn with_new_hosts(hosts: [Host], models: [Model], order: Order) -> List<Host> {
  claim identical(result, extended(hosts, models, order))

  hosts + order.map(model => models[model].new_host())
}

// No new host cures one whose own forecast is above its capacity.
fn needed_upgrades(hosts: [Host]) -> ByHost {
  claim every at, added in result { at < hosts.size and not added.is_zero() }
  claim every at, host in hosts {
    every kind: Kind {
      failover.amount_for(result, at).part(kind) == max(-host.room(kind), 0)
    }
  }

  var upgrades = Map<Size, Resources>()
  for at, host in hosts {
    lacked = host.load().above(host.capacity)
    if not lacked.is_zero() { upgrades[at] = lacked }
  }

  upgrades
}

// Returns every order, best first. Of two with the same price and size, the one that sorts first
// has more of the first model in which they differ.
fn ranked_orders(models: [Model]) -> List<Order> {
  claim every order in result { is_order(order, models.size) }
  claim every order: Order {
    if is_order(order, models.size) { result.has(order) }
  }

  var orders: List<Order> = [[]], longest: List<Order> = [[]]
  for size in 0..max_new_hosts {
    invariant every order in longest { is_order(order, models.size) and order.size == size }
    invariant every order: Order {
      if is_order(order, models.size) and order.size <= size { orders.has(order) }
    }

    spec shorter = longest
    longest = with_one_more(longest, models.size)
    prove every order: Order {
      if is_order(order, models.size) and order.size == size + 1 { longest.has(order) }
    } by {
      prove is_order(order[..size], models.size) and shorter.has(order[..size])
      if shorter.first_where(each => each == order[..size]) is some(first) {
        prove (first.last() else 0) <= order[size] < models.size
      }
    }

    orders.extend(longest)
  }

  orders.sorted_by(order => (price_of(order, models), order.size, order[..]))
}

fn with_one_more(orders: [Order], model_count: Size) -> List<Order> {
  claim every order in orders {
    every model in (order.last() else 0)..model_count { result.has(order + [model]) }
  }

  claim every made in result {
    made.last() is some(model) and any order in orders {
      made == order + [model] and (order.last() else 0) <= model < model_count
    }
  }

  var longer = List<Order>()
  for order in orders {
    for model in (order.last() else 0)..model_count { longer.push(order + [model]) }
  }

  longer
}

// An order can only work if it has one of `models`, which could each take the misfit.
data Need { misfit: Misfit, models: List<Size> }

fn Need.is_met_by(self, order: Order) -> Bool { @models.any(model => order.has(model)) }

// Returns them in the fleet's order, and then by name.
fn find_needs(
  hosts: [Host],
  models: [Model],
  allows: readonly fn(service: Str, from: Host, to: Host) -> Bool,
) -> List<Need> {
  claim every need in result { is_need(need, hosts, models, allows) }

  rooms = hosts.map(host => host.capacity.above(host.load()))
  new_hosts = models.map(model => model.new_host())

  var needs = List<Need>()
  for failed, host in hosts {
    invariant every need in needs { is_need(need, hosts, models, allows) }

    for service in host.services.keys().sorted() {
      invariant every need in needs { is_need(need, hosts, models, allows) }

      demand = host.services[service]
      has_home = any at, to in hosts {
        at != failed and rooms[at].holds(demand) and allows(service, host, to)
      }

      if has_home { continue }
      prove every at, to in hosts { at == failed or not could_take(to, host, service, allows) }

      var takers = List<Size>()
      for model, to in new_hosts {
        invariant every done in 0..model {
          takers.has(done) or not could_take(empty_host(models, done), host, service, allows)
        }

        if to.capacity.holds(demand) and allows(service, host, to) { takers.push(model) }
      }

      needs.push(Need { misfit: Misfit { host: failed, service }, models: takers })
    }
  }

  needs
}

// How much the survivors would lack in all, after the loss of the host that has the most. That's
// worked out for CPU and memory separately.
fn total_shortfall(hosts: [Host]) -> Resources {
  claim is_shortfall(result, hosts, :cpu) and is_shortfall(result, hosts, :memory)

  // These are i128s, since the capacities of many hosts may not add up in an Int.
  var spare_cpu: i128 = 0, spare_memory: i128 = 0, most = Resources {}
  for at, host in hosts {
    invariant spare_cpu >= hosts[..at].sum(done => done.room(:cpu))
    invariant spare_memory >= hosts[..at].sum(done => done.room(:memory))
    invariant most.cpu == 0 or any done in hosts { done.capacity.cpu == most.cpu }
    invariant most.memory == 0 or any done in hosts { done.capacity.memory == most.memory }

    room = host.capacity.above(host.load())
    spare_cpu += room.cpu
    spare_memory += room.memory
    most = Resources {
      cpu: max(most.cpu, host.capacity.cpu),
      memory: max(most.memory, host.capacity.memory),
    }
  }

  Resources {
    cpu: Size(max(most.cpu - spare_cpu, 0)),
    memory: Size(max(most.memory - spare_memory, 0)),
  }
}

fn makes_up(order: Order, models: [Model], shortfall: Resources) -> Bool {
  claim result
    == (bought(order, models, :cpu) >= shortfall.cpu
      and bought(order, models, :memory) >= shortfall.memory)

  order.sum(model => models[model].capacity.cpu) >= shortfall.cpu
    and order.sum(model => models[model].capacity.memory) >= shortfall.memory
}

// What a screening asks of each failure's verdict.
type PassMark =
  | works     // it's safe, as for the order to buy
  | may_work  // it isn't hopeless, as for an order that leaves the plan in doubt

fn PassMark.admits(self, verdict: Verdict) -> Bool {
  match self {
    :works => verdict is :safe
    :may_work => verdict is not :hopeless
  }
}

// What every order is put through. Each `Failure` is the loss of one host from one order's fleet,
// and the order passes if all of their verdicts meet the pass mark. `hosts` are already upgraded,
// so the loss of a new host, which is empty, is always safe. `answers` are by failed host.
data Screening {
  hosts: [Host],
  answers: [Answers],
  models: [Model],
  max_steps: Size,
  pass_mark: PassMark,
}

fn Screening.fleet_with(self, order: Order) -> List<Host> { with_new_hosts(@hosts, @models, order) }

// Returns the orders that this one failure doesn't defeat.
fn Screening.sift(
  self,
  orders: [Order],
  failed: Size,
  allows: readonly fn(service: Str, from: Host, to: Host) -> Bool,
) -> List<Order> {
  proved require @has_right_answers(allows)

  claim every order in result { orders.has(order) }
  claim every order in orders { result.has(order) or @is_defeated(order, allows) }

  fleets = parallel.map(orders, order => @fleet_with(order))
  failures = fleets.map(fleet => Failure { hosts: fleet, failed, answers: @answers[failed] })
  judged = judge(failures, allows, @max_steps)

  var left = List<Order>()
  for at, order in orders {
    if @pass_mark.admits(judged[at]) { left.push(order) }
  }

  left
}

// How many searches are started at once. It's enough to keep the cores busy, with few to no
// purpose.
const batch_size = 32

// The hosts, in the order in which to try their failures. That only affects how long a plan takes.
type Suspects { positions: List<Size> }
  claim every failed in 0..@positions.size { @positions.has(failed) }

// They're shuffled, since in a fleet that's listed by size each would be just worse than the last.
fn Suspects.new(count: Size) -> Suspects {
  claim result.positions.size == count

  var positions = List<Size>.filled_by(count, at => at), rng = random.new(1)
  rng.shuffle(edit positions)
  Suspects { positions }
}

// What defeats one order usually defeats the next, so most orders take just one search.
fn Suspects.first_to_pass(
  edit self,
  screening: Screening,
  orders: [Order],
  allows: readonly fn(service: Str, from: Host, to: Host) -> Bool,
) -> Order? {
  proved require @positions.size == screening.hosts.size and screening.has_right_answers(allows)

  claim @positions.size == screening.hosts.size
  claim if result is some(order) { orders.has(order) and screening.is_passed(order, allows) }
  claim if result is none {
    every order in orders { screening.is_defeated(order, allows) }
  }

  var start = 0
  while start < orders.size {
    end = min(start + batch_size, orders.size)
    var left = copy orders[start..end]
    while not left.is_empty() {
      invariant every order in left { orders.has(order) }
      invariant every order in orders[..end] {
        left.has(order) or screening.is_defeated(order, allows)
      }

      failed = @find_culprit(screening, left[0], allows) else return left[0]
      left = screening.sift(left[1..], failed, allows)
    }

    start = end
  }

  none
}

// Returns a host whose failure defeats the order, if there is one, and tries it first from then on.
fn Suspects.find_culprit(
  edit self,
  screening: Screening,
  order: Order,
  allows: readonly fn(service: Str, from: Host, to: Host) -> Bool,
) -> Size? {
  proved require @positions.size == screening.hosts.size and screening.has_right_answers(allows)

  claim @positions.size == screening.hosts.size
  claim if result is none {
    screening.is_passed(order, allows)
  } else {
    screening.is_defeated(order, allows)
  }

  fleet = screening.fleet_with(order)
  var start = 0
  while start < @positions.size {
    invariant screening.pass_mark is :may_work or every failed in @positions[..start] {
      is_called_safe(fleet, failed, allows, screening.max_steps)
    }

    // The batches begin small, since the culprit is usually among the first.
    end = min(start + min(start + 1, batch_size), @positions.size)
    failures = @positions[start..end].map(failed => Failure {
      hosts: fleet,
      failed,
      answers: screening.answers[failed],
    })

    judged = judge(failures, allows, screening.max_steps)
    if judged.find_where(verdict => not screening.pass_mark.admits(verdict)) is some(at) {
      @positions.insert(0, @positions.remove(start + at))
      return @positions[0]
    }

    start = end
  }

  none
}
