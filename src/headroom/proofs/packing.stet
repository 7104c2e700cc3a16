// Why a packing that's called the best is so.
part of packing

// A Room whose numbers have no limit.
spec data Left { cpu: Int, memory: Int }

spec fn Room.left(self) -> Left { Left { cpu: @cpu, memory: @memory } }

spec fn Left.less(self, demand: Demand) -> Left {
  Left { cpu: @cpu - demand.cpu, memory: @memory - demand.memory }
}

spec fn Left.more(self, demand: Demand) -> Left {
  Left { cpu: @cpu + demand.cpu, memory: @memory + demand.memory }
}

spec fn Left.cost(self) -> Int { weight(max(-@cpu, 0), max(-@memory, 0)) }

// A state is the room that's left on each host.
spec fn state_of(rooms: [Room]) -> [Left] { rooms.map(room => room.left()) }

spec fn total_cost(state: [Left]) -> Int { state.sum(left => left.cost()) }

spec fn with_put(state: [Left], demand: Demand, host: Int) -> [Left] {
  if 0 <= host < state.size { state.with_item_at(host, state[host].less(demand)) } else { state }
}

spec fn with_lifted(state: [Left], demand: Demand, host: Int) -> [Left] {
  if 0 <= host < state.size { state.with_item_at(host, state[host].more(demand)) } else { state }
}

// The state once the first `count` items are on their chosen hosts.
spec fn placed(start: [Left], items: [Item], choices: [Size], count: Int) -> [Left] {
  decreases count
  claim result.size == start.size

  if count <= 0 or count > items.size { return start }
  with_put(
    placed(start, items, choices, count - 1),
    items[count - 1].demand,
    chosen(items, choices, count - 1),
  )
}

// Only the first `count` choices matter.
proof fn placed_alike(start: [Left], items: [Item], a: [Size], b: [Size], count: Int) {
  require count <= a.size and count <= b.size
  require every at in 0..count { a[at] == b[at] }
  decreases count

  claim placed(start, items, a, count) == placed(start, items, b, count)

  if count > 0 { placed_alike(start, items, a, b, count - 1) }
}

// To change one choice is to move that item.
proof fn placed_changed(
  start: [Left],
  items: [Item],
  choices: [Size],
  at: Int,
  choice: Size,
  count: Int,
) {
  require 0 <= at < count <= items.size and choices.size == items.size
  decreases count

  spec changed = choices.with_item_at(at, choice)
  spec lifted =
    with_lifted(placed(start, items, choices, count), items[at].demand, chosen(items, choices, at))
  claim placed(start, items, changed, count)
    == with_put(lifted, items[at].demand, chosen(items, changed, at))

  if count > at + 1 {
    placed_changed(start, items, choices, at, choice, count - 1)
  } else {
    placed_alike(start, items, choices, changed, at)
  }
}

// Whether the packing costs what it says.
spec fn Best.is_priced(self, start: [Left], items: [Item]) -> Bool {
  @choices.size == items.size and @cost == total_cost(placed(start, items, @choices, items.size))
}

spec fn choices_of(path: [Candidate]) -> [Size] { path.map(candidate => candidate.choice) }

// Whether every way of placing the items from `at` on ends with a cost of `bound` or more.
spec fn costs_at_least(state: [Left], items: [Item], at: Int, bound: Int) -> Bool {
  decreases items.size - at

  if at < 0 or at >= items.size { return total_cost(state) >= bound }
  every host in items[at].hosts {
    host >= state.size
      or costs_at_least(with_put(state, items[at].demand, host), items, at + 1, bound)
  }
}

// The first bound pools all the room that's free, and gives it all the items from `at` on.
spec fn pool(state: [Left], items: [Item], at: Int) -> Left {
  Left {
    cpu: free(state).cpu - waiting(items, at).cpu,
    memory: free(state).memory - waiting(items, at).memory,
  }
}

spec fn free(state: [Left]) -> Left {
  Left { cpu: state.sum(left => max(left.cpu, 0)), memory: state.sum(left => max(left.memory, 0)) }
}

spec fn waiting(items: [Item], at: Int) -> Left {
  decreases items.size - at
  claim if 0 <= at <= items.size { result.cpu == items[at..].sum(item => item.demand.cpu) }
  claim if 0 <= at <= items.size { result.memory == items[at..].sum(item => item.demand.memory) }

  item = items.get(at) else return Left { cpu: 0, memory: 0 }
  waiting(items, at + 1).more(item.demand)
}

// What an item overloads its host by is what comes back to the pool.
proof fn pool_step(state: [Left], items: [Item], at: Int, host: Int) {
  require 0 <= at < items.size and 0 <= host < state.size

  spec next = with_put(state, items[at].demand, host)
  spec was = state[host]
  spec now = was.less(items[at].demand)
  claim pool(next, items, at + 1).cpu
    == pool(state, items, at).cpu + max(-now.cpu, 0) - max(-was.cpu, 0)
  claim pool(next, items, at + 1).memory
    == pool(state, items, at).memory + max(-now.memory, 0) - max(-was.memory, 0)
  claim total_cost(next) == total_cost(state) + now.cost() - was.cost()
}

proof fn pool_is_a_bound(state: [Left], items: [Item], at: Int, bound: Int) {
  require 0 <= at <= items.size and bound <= total_cost(state) + pool(state, items, at).cost()
  decreases items.size - at

  claim costs_at_least(state, items, at, bound)

  if at < items.size {
    prove every host in items[at].hosts {
      host >= state.size
        or costs_at_least(with_put(state, items[at].demand, host), items, at + 1, bound)
    } by {
      if host < state.size {
        pool_step(state, items, at, host)
        pool_is_a_bound(with_put(state, items[at].demand, host), items, at + 1, bound)
      }
    }
  }
}

spec fn Left.cost_of_adding(self, demand: Demand) -> Int { @less(demand).cost() - @cost() }

// The second bound adds up what each item would cost if it were alone on the `start` board.
spec fn is_unavoidable(costs: [Int], start: [Left], items: [Item]) -> Bool {
  costs.size == items.size + 1 and costs[items.size] == 0 and every at, item in items {
    every host in item.hosts {
      host < start.size and costs[at] <= costs[at + 1] + start[host].cost_of_adding(item.demand)
    }
  }
}

spec fn is_fuller(state: [Left], start: [Left]) -> Bool {
  state.size == start.size and every host, left in state {
    left.cpu <= start[host].cpu and left.memory <= start[host].memory
  }
}

proof fn unavoidable_is_a_bound(
  costs: [Int],
  start: [Left],
  state: [Left],
  items: [Item],
  at: Int,
  bound: Int,
) {
  require is_unavoidable(costs, start, items) and is_fuller(state, start)
  require 0 <= at <= items.size and bound <= total_cost(state) + costs[at]
  decreases items.size - at

  claim costs_at_least(state, items, at, bound)

  if at < items.size {
    prove every host in items[at].hosts {
      costs_at_least(with_put(state, items[at].demand, host), items, at + 1, bound)
    } by {
      unavoidable_is_a_bound(
        costs,
        start,
        with_put(state, items[at].demand, host),
        items,
        at + 1,
        bound,
      )
    }
  }
}
