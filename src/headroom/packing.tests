import random

// The plain model: the cost of one packing, and the least cost of all of them.
fn model_cost(items: [Item], rooms: [Resources], choices: [Size]) -> Int {
  var cost = 0
  for host, room in rooms {
    var cpu = 0, memory = 0
    for at, item in items {
      if item.hosts[choices[at]] != host { continue }
      cpu += item.demand.cpu
      memory += item.demand.memory
    }

    cost += 4 * max(cpu - room.cpu, 0) + max(memory - room.memory, 0)
  }

  cost
}

fn model_least_cost(items: [Item], rooms: [Resources], chosen: [Size] = []) -> Int {
  max_depth 10

  if chosen.size == items.size { return model_cost(items, rooms, chosen) }
  var least = Int.max_value()
  for choice in 0..items[chosen.size].hosts.size {
    least = min(least, model_least_cost(items, rooms, chosen + [choice]))
  }

  least
}

data Puzzle { items: List<Item>, rooms: List<Resources> }

// The room is about what the items need, which is where packing is hard. With a small `largest`,
// many items and hosts are alike.
fn random_puzzle(seed: Int, item_count: Size, host_count: Size, largest: Int) -> Puzzle {
  var rng = random.new(seed), puzzle = Puzzle { items: [], rooms: [] }
  for _ in 0..item_count {
    certain = rng.below(host_count)
    var hosts = List<Size>()
    for host in 0..host_count {
      if host == certain or rng.below(4) > 0 { hosts.push(host) }
    }

    demand = Demand { cpu: rng.below(largest + 1), memory: rng.below(largest + 1) * 3 }
    puzzle.items.push(Item { demand, hosts })
  }

  share = largest * item_count / host_count / 2
  for _ in 0..host_count {
    puzzle.rooms.push(Resources {
      cpu: share / 2 + rng.below(share + 2),
      memory: (share / 2 + rng.below(share + 2)) * 3,
    })
  }

  puzzle
}

fn on_both(cpu: Int) -> Item { Item { demand: Demand { cpu }, hosts: [0, 1] } }

test "a fit that the greedy pass misses is found" {
  items = [5, 4, 3, 3, 3, 2].map(on_both)
  rooms = [Resources { cpu: 10 }, Resources { cpu: 10 }]

  greedy = pack(items, rooms, max_steps: 0)
  expect model_cost(items, rooms, greedy.choices) > 0 and not greedy.is_best

  searched = pack(items, rooms, max_steps: 1000)
  expect model_cost(items, rooms, searched.choices) == 0 and searched.is_best
}

test "a greedy pass that's over by one megabyte is improved on" {
  items = [5, 4, 3, 3, 3, 2].map(memory => Item { demand: Demand { memory }, hosts: [0, 1] })
  rooms = [Resources { memory: 10 }, Resources { memory: 10 }]
  expect model_cost(items, rooms, pack(items, rooms, max_steps: 0).choices) == 1
  expect model_cost(items, rooms, pack(items, rooms, max_steps: 1000).choices) == 0
}

test "an answer that meets a lower bound needs no search" {
  expect pack([on_both(30)], [Resources { cpu: 10 }, Resources { cpu: 20 }], max_steps: 0)
    == Packing { choices: [1], is_best: true }
}

test "the search finds the least cost of all packings" {
  largest = each(2, 5, 100)
  for seed in 0..300 {
    Puzzle { items, rooms } = random_puzzle(seed, seed % 8, 1 + seed / 8 % 4, largest)
    packing = pack(items, rooms, max_steps: 1_000_000)
    expect packing.is_best
    expect model_cost(items, rooms, packing.choices) == model_least_cost(items, rooms)
  }
}

test "a search that's cut short never calls a worse packing the best" (seed: u32, max_steps: u8) {
  Puzzle { items, rooms } = random_puzzle(seed, 6, 3, 20)
  packing = pack(items, rooms, max_steps)
  if packing.is_best {
    expect model_cost(items, rooms, packing.choices) == model_least_cost(items, rooms)
  }
}

// With amounts this small, packings often differ in cost by just 1, and hosts with different rooms
// often weigh the same.
fn tiny_puzzle(seed: Int) -> Puzzle {
  var rng = random.new(seed), puzzle = random_puzzle(seed, 2 + seed % 5, 2 + seed / 5 % 2, 1)
  for edit item in puzzle.items {
    item.demand = Demand { cpu: rng.below(2), memory: rng.below(5) }
  }

  for edit room in puzzle.rooms {
    cpu = rng.below(3)
    room = Resources { cpu, memory: 8 - 4 * cpu + rng.below(2) * rng.below(5) }
  }

  puzzle
}

test "a packing that misses the best by one megabyte isn't called the best" {
  max_steps = each(0, 16, 1_000_000)
  for seed in 0..1000 {
    Puzzle { items, rooms } = tiny_puzzle(seed)
    packing = pack(items, rooms, max_steps)
    expect packing.is_best or max_steps < 1_000_000
    if packing.is_best {
      expect model_cost(items, rooms, packing.choices) == model_least_cost(items, rooms)
    }
  }
}

test "hosts with equal room are told apart by any item that only one of them may take" {
  // The large items only fit as 38 and 40, and `small` needs the side that has 38.
  small = Item { demand: Demand { cpu: 2 }, hosts: [each(0, 1), 2] }
  other = Item { demand: Demand { cpu: 1 }, hosts: [1 - small.hosts[0], 2] }
  items = [38, 16, 12, 12].map(on_both) + [small, other]
  rooms = [Resources { cpu: 41 }, Resources { cpu: 41 }, Resources {}]
  expect model_cost(items, rooms, pack(items, rooms, 10_000).choices)
    == model_least_cost(items, rooms)
}

test "a tight fit is found among too many items to try every packing" {
  // The hosts have 3% more room than one random packing needs.
  var rng = random.new(each(0..5)), items = List<Item>(), rooms = List.filled(8, Resources {})
  for at in 0..64 {
    demand = Demand { cpu: 100 + rng.below(1900), memory: 200 + rng.below(7800) }
    items.push(Item { demand, hosts: [0, 1, 2, 3, 4, 5, 6, 7] })
    rooms[at % 8].cpu += demand.cpu * 103 / 100
    rooms[at % 8].memory += demand.memory * 103 / 100
  }

  expect model_cost(items, rooms, pack(items, rooms, max_steps: 0).choices) > 0
  packing = pack(items, rooms, max_steps: 2_000_000)
  expect model_cost(items, rooms, packing.choices) == 0 and packing.is_best
}

test "searching never leaves a packing worse than the greedy one" (seed: u32) {
  Puzzle { items, rooms } = random_puzzle(seed, 20, 5, 100)
  greedy = pack(items, rooms, max_steps: 0)
  searched = pack(items, rooms, max_steps: 2_000)
  expect model_cost(items, rooms, searched.choices) <= model_cost(items, rooms, greedy.choices)
}
