// Plans one purchase that makes every failure safe.
import ./failover { ByHost, Host }
import ./resources { Resources }

pub const max_new_hosts = 8

pub type Price = Int where 1 <= it <= 1_000_000_000

// A kind of host that can be bought.
pub data Model { name: Text, capacity: Resources, labels: Set<Text> = Set(), price: Price }

// A new host has its model's name, so a placement rule can't tell two of one model apart.
fn Model.new_host(self) -> Host { Host { name: @name, capacity: @capacity, labels: @labels } }

// For each new host, the position of its model, in rising order.
pub type Order = List<Size>

pub fn price_of(order: Order, models: [Model]) -> Int { order.sum(model => models[model].price) }

// Returns the fleet with the upgrades made, and the new hosts at its end.
pub fn carry_out(hosts: [Host], models: [Model], upgrades: ByHost, order: Order) -> List<Host> {
  var fleet = copy hosts
  for at, edit host in fleet {
    host.capacity = host.capacity.plus(failover.amount_for(upgrades, at))
  }

  fleet + order.map(model => models[model].new_host())
}

// No new host cures one whose own forecast is above its capacity.
fn needed_upgrades(hosts: [Host]) -> ByHost {
  var upgrades = Map<Size, Resources>()
  for at, host in hosts {
    lacked = host.load().above(host.capacity)
    if not lacked.is_zero() { upgrades[at] = lacked }
  }

  upgrades
}

// Returns every order, best first. Of two with the same price and size, the one that sorts first
// has more of the first model in which they differ.
fn ranked_orders(models: [Model]) -> List<Order> {
  var orders: List<Order> = [[]], longest: List<Order> = [[]]
  for _ in 0..max_new_hosts {
    longest = with_one_more(longest, models.size)
    orders.extend(longest)
  }

  orders.sorted_by(order => (price_of(order, models), order.size, order[..]))
}

fn with_one_more(orders: [Order], model_count: Size) -> List<Order> {
  var longer = List<Order>()
  for order in orders {
    for model in (order.last() else 0)..model_count { longer.push(order + [model]) }
  }

  longer
}
