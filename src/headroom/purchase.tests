import ./resources { Demand }

fn host(name: Str, cpu: Size, memory: Size, services: [(Str, Int, Int)] = []) -> Host {
  var made = Host { name, capacity: Resources { cpu, memory } }
  for service in services {
    made.services[service.0] = Demand { cpu: service.1, memory: service.2 }
  }

  made
}

fn model(name: Str, cpu: Size, memory: Size, price: Price, labels: [Text] = []) -> Model {
  Model { name, capacity: Resources { cpu, memory }, labels: Set.of(labels), price }
}

fn priced(prices: [Price]) -> List<Model> { prices.map(price => model("m", 1, 1, price)) }

test "only a host that's above its own capacity is upgraded, by exactly the difference" {
  hosts = [
    host("full", 10, 10, [("x", 10, 10)]),
    host("both", 10, 10, [("x", 6, 6), ("y", 5, 7)]),
    host("spare", 0, 0),
    host("memory", 10, 10, [("x", 1, 11)]),
  ]

  expect needed_upgrades(hosts)
    == Map.of_pairs([(1, Resources { cpu: 1, memory: 3 }), (3, Resources { memory: 1 })])
}

test "new hosts come last and empty, with their models' capacities and labels" {
  hosts = [host("a", 9, 9, [("x", 10, 1)]), host("b", 9, 9)]
  models = [model("plain", 1, 2, 5), model("unused", 3, 4, 5), model("fast", 5, 6, 5, ["ssd"])]
  expect carry_out(hosts, models, needed_upgrades(hosts), [0, 0, 2]) == [
    host("a", 10, 9, [("x", 10, 1)]),
    hosts[1],
    host("plain", 1, 2),
    host("plain", 1, 2),
    Host { ..host("fast", 5, 6), labels: Set.of(["ssd"]) },
  ]
}

test "every mix of up to 8 hosts is listed once" {
  (model_count, order_count) = each((0, 1), (1, 9), (2, 45), (6, 3003))
  orders = ranked_orders(priced(List.filled(model_count, 1_000_000_000)))
  expect orders.size == order_count and Set.of(orders).size == order_count
  expect orders.all(order => order.size <= 8 and order.is_sorted())
}

test "orders go by price, then by size, and then by the most of the earlier models" {
  expected: List<Order> = [
    [],
    [2],
    [0],
    [1],
    [2, 2],
    [0, 2],
    [1, 2],
    [2, 2, 2],
    [0, 0],
    [0, 1],
    [1, 1],
  ]
  expect ranked_orders(priced([2, 2, 1]))[..11] == expected
}
