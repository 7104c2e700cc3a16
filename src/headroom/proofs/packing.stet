// Why a packing that's called the best is so.
part of packing

// A Room whose numbers have no limit.
spec data Left { cpu: Int, memory: Int }

spec fn Room.left(self) -> Left { Left { cpu: @cpu, memory: @memory } }

spec fn Left.less(self, demand: Demand) -> Left {
  Left { cpu: @cpu - demand.cpu, memory: @memory - demand.memory }
}

spec fn Left.more(self, demand: Demand) -> Left {
  Left { cpu: @cpu + demand.cpu, memory: @memory + demand.memory }
}

spec fn Left.cost(self) -> Int { weight(max(-@cpu, 0), max(-@memory, 0)) }

// A state is the room that's left on each host.
spec fn state_of(rooms: [Room]) -> [Left] { rooms.map(room => room.left()) }

spec fn total_cost(state: [Left]) -> Int { state.sum(left => left.cost()) }

spec fn with_put(state: [Left], demand: Demand, host: Int) -> [Left] {
  if 0 <= host < state.size { state.with_item_at(host, state[host].less(demand)) } else { state }
}

spec fn with_lifted(state: [Left], demand: Demand, host: Int) -> [Left] {
  if 0 <= host < state.size { state.with_item_at(host, state[host].more(demand)) } else { state }
}

// The state once the first `count` items are on their chosen hosts.
spec fn placed(start: [Left], items: [Item], choices: [Size], count: Int) -> [Left] {
  decreases count
  claim result.size == start.size

  if count <= 0 or count > items.size { return start }
  with_put(
    placed(start, items, choices, count - 1),
    items[count - 1].demand,
    chosen(items, choices, count - 1),
  )
}

// Only the first `count` choices matter.
proof fn placed_alike(start: [Left], items: [Item], a: [Size], b: [Size], count: Int) {
  require count <= a.size and count <= b.size
  require every at in 0..count { a[at] == b[at] }
  decreases count

  claim placed(start, items, a, count) == placed(start, items, b, count)

  if count > 0 { placed_alike(start, items, a, b, count - 1) }
}

// To change one choice is to move that item.
proof fn placed_changed(
  start: [Left],
  items: [Item],
  choices: [Size],
  at: Int,
  choice: Size,
  count: Int,
) {
  require 0 <= at < count <= items.size and choices.size == items.size
  decreases count

  spec changed = choices.with_item_at(at, choice)
  spec lifted =
    with_lifted(placed(start, items, choices, count), items[at].demand, chosen(items, choices, at))
  claim placed(start, items, changed, count)
    == with_put(lifted, items[at].demand, chosen(items, changed, at))

  if count > at + 1 {
    placed_changed(start, items, choices, at, choice, count - 1)
  } else {
    placed_alike(start, items, choices, changed, at)
  }
}

// Whether the packing costs what it says.
spec fn Best.is_priced(self, start: [Left], items: [Item]) -> Bool {
  @choices.size == items.size and @cost == total_cost(placed(start, items, @choices, items.size))
}

spec fn choices_of(path: [Candidate]) -> [Size] { path.map(candidate => candidate.choice) }
