// Why a packing that's called the best is so.
part of packing

// A Room whose numbers have no limit.
spec data Left { cpu: Int, memory: Int }

spec fn Room.left(self) -> Left { Left { cpu: @cpu, memory: @memory } }

spec fn Left.less(self, demand: Demand) -> Left {
  Left { cpu: @cpu - demand.cpu, memory: @memory - demand.memory }
}

spec fn Left.more(self, demand: Demand) -> Left {
  Left { cpu: @cpu + demand.cpu, memory: @memory + demand.memory }
}

spec fn Left.cost(self) -> Int { weight(max(-@cpu, 0), max(-@memory, 0)) }

// A state is the room that's left on each host.
spec fn state_of(rooms: [Room]) -> [Left] { rooms.map(room => room.left()) }

spec fn total_cost(state: [Left]) -> Int { state.sum(left => left.cost()) }

spec fn with_put(state: [Left], demand: Demand, host: Int) -> [Left] {
  if 0 <= host < state.size { state.with_item_at(host, state[host].less(demand)) } else { state }
}

spec fn with_lifted(state: [Left], demand: Demand, host: Int) -> [Left] {
  if 0 <= host < state.size { state.with_item_at(host, state[host].more(demand)) } else { state }
}

// The state once the first `count` items are on their chosen hosts.
spec fn placed(start: [Left], items: [Item], choices: [Size], count: Int) -> [Left] {
  decreases count
  claim result.size == start.size

  if count <= 0 or count > items.size { return start }
  with_put(
    placed(start, items, choices, count - 1),
    items[count - 1].demand,
    chosen(items, choices, count - 1),
  )
}

// To change one choice is to move that item.
proof fn placed_changed(
  start: [Left],
  items: [Item],
  choices: [Size],
  at: Int,
  choice: Size,
  count: Int,
) {
  require 0 <= at < count <= items.size and choices.size == items.size
  decreases count

  spec changed = choices.with_item_at(at, choice)
  spec lifted =
    with_lifted(placed(start, items, choices, count), items[at].demand, chosen(items, choices, at))
  claim placed(start, items, changed, count)
    == with_put(lifted, items[at].demand, chosen(items, changed, at))

  if count > at + 1 { placed_changed(start, items, choices, at, choice, count - 1) }
}

// Whether each choice in `by_host` gives the item the host that it's listed under.
spec fn is_lookup(by_host: [Size?], item: Item) -> Bool {
  every host, entry in by_host {
    if entry is some(choice) { item.hosts.get(choice) == host }
  }
}

// Whether the packing costs what it says.
spec fn Best.is_priced(self, start: [Left], items: [Item]) -> Bool {
  @choices.size == items.size and @cost == total_cost(placed(start, items, @choices, items.size))
}

spec fn choices_of(path: [Candidate]) -> [Size] { path.map(candidate => candidate.choice) }

// Whether every way of placing the items from `at` on ends with a cost of `bound` or more.
spec fn costs_at_least(state: [Left], items: [Item], at: Int, bound: Int) -> Bool {
  decreases items.size - at

  if at < 0 or at >= items.size { return total_cost(state) >= bound }
  every host in items[at].hosts {
    host >= state.size
      or costs_at_least(with_put(state, items[at].demand, host), items, at + 1, bound)
  }
}

proof fn lower_the_bound(state: [Left], items: [Item], at: Int, bound: Int, lower: Int) {
  require lower <= bound and costs_at_least(state, items, at, bound)
  decreases items.size - at

  claim costs_at_least(state, items, at, lower)

  if 0 <= at < items.size {
    prove every host in items[at].hosts {
      host >= state.size
        or costs_at_least(with_put(state, items[at].demand, host), items, at + 1, lower)
    } by {
      if host < state.size {
        lower_the_bound(with_put(state, items[at].demand, host), items, at + 1, bound, lower)
      }
    }
  }
}

// The first bound pools all the room that's free, and gives it all the items from `at` on.
spec fn pool(state: [Left], items: [Item], at: Int) -> Left {
  Left {
    cpu: free(state).cpu - waiting(items, at).cpu,
    memory: free(state).memory - waiting(items, at).memory,
  }
}

spec fn free(state: [Left]) -> Left {
  Left { cpu: state.sum(left => max(left.cpu, 0)), memory: state.sum(left => max(left.memory, 0)) }
}

spec fn waiting(items: [Item], at: Int) -> Left {
  decreases items.size - at
  claim if 0 <= at <= items.size { result.cpu == items[at..].sum(item => item.demand.cpu) }
  claim if 0 <= at <= items.size { result.memory == items[at..].sum(item => item.demand.memory) }

  item = items.get(at) else return Left { cpu: 0, memory: 0 }
  waiting(items, at + 1).more(item.demand)
}

// What an item overloads its host by is what comes back to the pool.
proof fn pool_step(state: [Left], items: [Item], at: Int, host: Int) {
  require 0 <= at < items.size and 0 <= host < state.size

  spec next = with_put(state, items[at].demand, host)
  spec was = state[host]
  spec now = was.less(items[at].demand)
  claim pool(next, items, at + 1).cpu
    == pool(state, items, at).cpu + max(-now.cpu, 0) - max(-was.cpu, 0)
  claim pool(next, items, at + 1).memory
    == pool(state, items, at).memory + max(-now.memory, 0) - max(-was.memory, 0)
  claim total_cost(next) == total_cost(state) + now.cost() - was.cost()
}

proof fn pool_is_a_bound(state: [Left], items: [Item], at: Int, bound: Int) {
  require 0 <= at <= items.size and bound <= total_cost(state) + pool(state, items, at).cost()
  decreases items.size - at

  claim costs_at_least(state, items, at, bound)

  if at < items.size {
    prove every host in items[at].hosts {
      host >= state.size
        or costs_at_least(with_put(state, items[at].demand, host), items, at + 1, bound)
    } by {
      if host < state.size {
        // Placing an item never lowers the sum of the two costs.
        pool_step(state, items, at, host)
        pool_is_a_bound(with_put(state, items[at].demand, host), items, at + 1, bound)
      }
    }
  }
}

spec fn Left.cost_of_adding(self, demand: Demand) -> Int { @less(demand).cost() - @cost() }

// The second bound adds up what each item would cost if it were alone on the `start` board.
spec fn is_unavoidable(costs: [Int], start: [Left], items: [Item]) -> Bool {
  costs.size == items.size + 1 and costs[items.size] == 0 and every at, item in items {
    every host in item.hosts {
      host < start.size and costs[at] <= costs[at + 1] + start[host].cost_of_adding(item.demand)
    }
  }
}

spec fn is_fuller(state: [Left], start: [Left]) -> Bool {
  state.size == start.size and every host, left in state {
    left.cpu <= start[host].cpu and left.memory <= start[host].memory
  }
}

proof fn placed_is_fuller(start: [Left], items: [Item], choices: [Size], count: Int) {
  decreases count

  claim is_fuller(placed(start, items, choices, count), start)

  if count > 0 { placed_is_fuller(start, items, choices, count - 1) }
}

proof fn unavoidable_is_a_bound(
  costs: [Int],
  start: [Left],
  state: [Left],
  items: [Item],
  at: Int,
  bound: Int,
) {
  require is_unavoidable(costs, start, items) and is_fuller(state, start)
  require 0 <= at <= items.size and bound <= total_cost(state) + costs[at]
  decreases items.size - at

  claim costs_at_least(state, items, at, bound)

  if at < items.size {
    prove every host in items[at].hosts {
      costs_at_least(with_put(state, items[at].demand, host), items, at + 1, bound)
    } by {
      unavoidable_is_a_bound(
        costs,
        start,
        with_put(state, items[at].demand, host),
        items,
        at + 1,
        bound,
      )
    }
  }
}

// Whether the item at `at` can't go on `host` without a final cost of `bound` or more.
spec fn is_ruled_out(state: [Left], items: [Item], at: Int, host: Int, bound: Int) -> Bool {
  items.get(at) is some(item)
    and costs_at_least(with_put(state, item.demand, host), items, at + 1, bound)
}

// Whether hosts of one kind may take the same items.
spec fn are_kinds(kinds: [Size], items: [Item]) -> Bool {
  every a in 0..kinds.size {
    every b in 0..kinds.size { kinds[a] != kinds[b] or are_alike(items, a, b) }
  }
}

spec fn are_alike(items: [Item], a: Size, b: Size) -> Bool {
  every item in items { item.hosts.has(a) == item.hosts.has(b) }
}

// Two hosts that may take the same items can trade their rooms, and no cost changes.
proof fn trade_rooms(
  state: [Left],
  traded: [Left],
  items: [Item],
  at: Int,
  a: Size,
  b: Size,
  bound: Int,
) {
  require a < state.size and b < state.size and are_alike(items, a, b)
  require traded == state.with_item_at(a, state[b]).with_item_at(b, state[a])
  require costs_at_least(state, items, at, bound)
  decreases items.size - at

  claim costs_at_least(traded, items, at, bound)

  if 0 <= at < items.size {
    demand = items[at].demand
    prove every host in items[at].hosts {
      host >= state.size or costs_at_least(with_put(traded, demand, host), items, at + 1, bound)
    } by {
      if host < state.size {
        twin = if host == a { b } else if host == b { a } else { host }
        trade_rooms(
          with_put(state, demand, twin),
          with_put(traded, demand, host),
          items,
          at + 1,
          a,
          b,
          bound,
        )
      }
    }
  }
}

// A Rank whose numbers have no limit.
spec fn rank_of(state: [Left], item: Item, kinds: [Size], host: Int) -> (Int, Int, Int, Int) {
  left = state.get(host) else return (0, 0, 0, 0)
  (
    left.cost_of_adding(item.demand),
    weight(left.cpu, left.memory),
    left.cpu,
    Int(kinds.get(host) else 0),
  )
}

spec fn Rank.numbers(self) -> (Int, Int, Int, Int) { (@cost, @room, @cpu_room, Int(@kind)) }

spec fn is_ranked(state: [Left], item: Item, kinds: [Size], candidate: Candidate) -> Bool {
  item.hosts.get(candidate.choice) is some(host)
    and candidate.rank.numbers() == rank_of(state, item, kinds, host)
}

// Whether every host of the item at `at`, up to and including the rank `last`, is ruled out.
spec fn is_tried(
  state: [Left],
  items: [Item],
  kinds: [Size],
  at: Int,
  last: Rank?,
  bound: Int,
) -> Bool {
  rank = last else return true
  items.get(at) is some(item) and every host in item.hosts {
    host < state.size
      and (rank_of(state, item, kinds, host) > rank.numbers()
        or is_ruled_out(state, items, at, host, bound))
  }
}

// Whether `next` is a host of the item at `at`, and every host of a lower rank is ruled out.
spec fn is_next(
  state: [Left],
  items: [Item],
  kinds: [Size],
  at: Int,
  next: Candidate,
  bound: Int,
) -> Bool {
  items.get(at) is some(item) and is_ranked(state, item, kinds, next) and every host in item.hosts {
    host < state.size
      and (rank_of(state, item, kinds, host) >= next.rank.numbers()
        or is_ruled_out(state, items, at, host, bound))
  }
}

spec fn end_of(start: [Left], items: [Item], path: [Candidate]) -> [Left] {
  placed(start, items, choices_of(path), path.size)
}

proof fn one_step(start: [Left], items: [Item], path: [Candidate], next: Candidate) {
  require path.size < items.size and next.choice < items[path.size].hosts.size

  spec item = items[path.size]
  claim end_of(start, items, path + [next])
    == with_put(end_of(start, items, path), item.demand, item.hosts[next.choice])
}

// Whether every packing that the search has passed on its way to `path` is ruled out.
spec fn is_frontier(
  start: [Left],
  items: [Item],
  kinds: [Size],
  path: [Candidate],
  bound: Int,
) -> Bool {
  last = path.last() else return true
  before = path[..path.size - 1]
  is_frontier(start, items, kinds, before, bound)
    and is_next(end_of(start, items, before), items, kinds, before.size, last, bound)
}

// What was ruled out stays so when a better packing is found.
proof fn lower_the_frontier(
  start: [Left],
  items: [Item],
  kinds: [Size],
  path: [Candidate],
  bound: Int,
  lower: Int,
) {
  require lower <= bound and is_frontier(start, items, kinds, path, bound)

  claim is_frontier(start, items, kinds, path, lower)

  if not path.is_empty() {
    at = path.size - 1
    state = end_of(start, items, path[..at])
    lower_the_frontier(start, items, kinds, path[..at], bound, lower)
    prove every host in items[at].hosts {
      if is_ruled_out(state, items, at, host, bound) { is_ruled_out(state, items, at, host, lower) }
    } by {
      lower_the_bound(with_put(state, items[at].demand, host), items, at + 1, bound, lower)
    }
  }
}

// Once a host is ruled out, so are the others of its rank.
proof fn rank_is_tried(
  state: [Left],
  items: [Item],
  kinds: [Size],
  at: Int,
  last: Candidate,
  bound: Int,
) {
  require kinds.size == state.size and are_kinds(kinds, items)
  require is_next(state, items, kinds, at, last, bound)
  require is_ruled_out(state, items, at, items[at].hosts[last.choice], bound)

  claim is_tried(state, items, kinds, at, last.rank, bound)

  item = items[at]
  tried = item.hosts[last.choice]
  prove every host in item.hosts {
    if rank_of(state, item, kinds, host) == last.rank.numbers() {
      is_ruled_out(state, items, at, host, bound)
    }
  } by {
    trade_rooms(
      with_put(state, item.demand, tried),
      with_put(state, item.demand, host),
      items,
      at + 1,
      tried,
      host,
      bound,
    )
  }
}

// Whether `next` is one of the item's hosts, and none of the first `count` has a lower rank that's
// above `previous`. If it's none, then none of those is above `previous` at all.
spec fn is_first_after(
  state: [Left],
  item: Item,
  kinds: [Size],
  previous: Rank?,
  next: Candidate?,
  count: Int,
) -> Bool {
  if next is some(found) and not is_ranked(state, item, kinds, found) { return false }
  every choice, host in item.hosts {
    rank = rank_of(state, item, kinds, host)
    is_passed = previous is some(tried) and rank <= tried.numbers()
    is_later = next is some(found) and found.rank.numbers() <= rank
    choice >= count or (host < state.size and (is_passed or is_later))
  }
}

// If the next host costs too much, or there's none, all of the item's hosts are ruled out.
proof fn rest_is_ruled_out(
  costs: [Int],
  start: [Left],
  state: [Left],
  items: [Item],
  kinds: [Size],
  at: Int,
  previous: Rank?,
  next: Candidate?,
  bound: Int,
) {
  require is_unavoidable(costs, start, items) and is_fuller(state, start) and 0 <= at < items.size
  require is_tried(state, items, kinds, at, previous, bound)
  require is_first_after(state, items[at], kinds, previous, next, items[at].hosts.size)

  claim if next is none
      or (next is some(found) and total_cost(state) + found.rank.cost + costs[at + 1] >= bound) {
    costs_at_least(state, items, at, bound)
  }

  prove every host in items[at].hosts {
    if total_cost(state) + state[host].cost_of_adding(items[at].demand) + costs[at + 1] >= bound {
      is_ruled_out(state, items, at, host, bound)
    }
  } by {
    unavoidable_is_a_bound(
      costs,
      start,
      with_put(state, items[at].demand, host),
      items,
      at + 1,
      bound,
    )
  }
}

// The rest relates the search's board, with its sorted items and trimmed rooms, to what was asked.

// A bound on every packing is a bound on any one of them.
proof fn bound_holds_for(start: [Left], items: [Item], choices: [Size], count: Int, bound: Int) {
  require costs_at_least(start, items, 0, bound) and 0 <= count <= items.size
  require is_complete(items, choices)
  require every item in items {
    every host in item.hosts { host < start.size }
  }

  decreases count

  claim costs_at_least(placed(start, items, choices, count), items, count, bound)

  if count > 0 { bound_holds_for(start, items, choices, count - 1, bound) }
}

// The most that these items could put on a host.
spec fn most(items: [Item], host: Size, kind: Kind) -> Int {
  claim result >= 0

  items.sum(item => if item.hosts.has(host) { item.demand.part(kind) } else { 0 })
}

spec fn holds_all(left: Left, items: [Item], host: Size) -> Bool {
  left.cpu >= most(items, host, :cpu) and left.memory >= most(items, host, :memory)
}

// Whether `left` is the host's room, less only what these items could never use.
spec fn is_usable(left: Left, room: Resources, items: [Item], host: Size) -> Bool {
  min(most(items, host, :cpu), room.cpu) <= left.cpu <= room.cpu
    and min(most(items, host, :memory), room.memory) <= left.memory <= room.memory
}

spec fn is_usable_part(start: [Left], rooms: [Resources], items: [Item]) -> Bool {
  start.size == rooms.size
    and every host, room in rooms { is_usable(start[host], room, items, host) }
}

proof fn placed_is_load(start: [Left], items: [Item], choices: [Size], count: Int, host: Size) {
  require 0 <= count <= items.size and host < start.size
  decreases count

  spec left = placed(start, items, choices, count)[host]
  spec cpu = range_list(0, count).sum(at => share(items, choices, at, host, :cpu))
  spec memory = range_list(0, count).sum(at => share(items, choices, at, host, :memory))
  claim left.cpu == start[host].cpu - cpu and left.memory == start[host].memory - memory
  claim cpu <= most(items[..count], host, :cpu) and memory <= most(items[..count], host, :memory)

  if count > 0 { placed_is_load(start, items, choices, count - 1, host) }
}

// Whether `order` has each position below `count` once.
spec fn is_order(order: [Size], count: Int) -> Bool {
  order.size == count
    and is_permutation(order.map(at => Int(at)), range_list(0, count))
    and every i, at in order {
      at < count and every j in 0..i { order[j] != at }
    }
}

spec fn is_reordering(
  items: [Item],
  choices: [Size],
  order: [Size],
  sorted: [Item],
  sorted_choices: [Size],
) -> Bool {
  is_order(order, items.size)
    and choices.size == items.size
    and sorted.size == items.size
    and sorted_choices.size == items.size
    and every i, at in order { sorted[i] == items[at] and sorted_choices[i] == choices[at] }
}

proof fn load_ignores_order(
  items: [Item],
  choices: [Size],
  order: [Size],
  sorted: [Item],
  sorted_choices: [Size],
  host: Size,
  kind: Kind,
) {
  require is_reordering(items, choices, order, sorted, sorted_choices)

  claim load(sorted, sorted_choices, host, kind) == load(items, choices, host, kind)

  positions = order.map(at => Int(at))
  permutation_sum(positions, range_list(0, items.size), at => share(items, choices, at, host, kind))
  prove every i in 0..items.size {
    share(sorted, sorted_choices, i, host, kind) == share(items, choices, positions[i], host, kind)
  }

  prove load(sorted, sorted_choices, host, kind)
    == positions.sum(at => share(items, choices, at, host, kind))
}

proof fn cost_is_shortage(
  start: [Left],
  rooms: [Resources],
  items: [Item],
  choices: [Size],
  order: [Size],
  sorted: [Item],
  sorted_choices: [Size],
) {
  require is_reordering(items, choices, order, sorted, sorted_choices)
  require is_usable_part(start, rooms, sorted)

  spec state = placed(start, sorted, sorted_choices, sorted.size)
  claim total_cost(state) == shortage(items, rooms, choices)

  prove every host, _ in rooms {
    state[host].cost() == shortage_on(items, rooms, choices, host)
  } by {
    placed_is_load(start, sorted, sorted_choices, sorted.size, host)
    load_ignores_order(items, choices, order, sorted, sorted_choices, host, :cpu)
    load_ignores_order(items, choices, order, sorted, sorted_choices, host, :memory)
  }
}
