// Chooses a host for each item, so that as little as possible is left over the hosts' room.
//
// That's bin packing, so the search may have to stop before it's sure of its answer.
//
// This module only proposes. The failover module works out for itself what a proposal overloads,
// and an answer can only name hosts from each item's own list. It does rely on `is_best`, which is
// proved in proofs/packing.stet.
part proofs/packing

import random
import ./resources { Demand, Kind, Resources }

// The rate at which CPU is traded against memory: a core for 4 GB, as in a general-purpose server.
pub const megabytes_per_millicore = 4

// `hosts` are the positions of the hosts that may take the item, in rising order.
pub data Item { demand: Demand, hosts: List<Size> }

pub data Packing {
  choices: List<Size>,  // for each item, a position in that item's `hosts`
  is_best: Bool,        // false if the search ran out of steps, so that a better packing may exist
}

// Every item needs at least one host. A step is one look at one host for one item. The first,
// greedy pass is always finished, and doesn't count toward `max_steps`.
pub fn pack(items: [Item], rooms: [Resources], max_steps: Size) -> Packing {
  claim result.choices.size == items.size

  // If it's called the best, then no other way of giving each item one of its hosts lacks less.
  claim every other: List<Size> {
    if result.is_best and is_complete(items, other) {
      shortage(items, rooms, result.choices) <= shortage(items, rooms, other)
    }
  }

  order = hardest_first(items)
  sorted = order.map(at => items[at])
  empty = Board.new(sorted, rooms)

  var board = copy empty
  var best = Best { choices: board.fill_greedily(sorted), cost: board.cost }
  is_best = best.cost == 0 or best.improve(sorted, empty, max_steps)

  var choices = List<Size>.filled(items.size, 0)
  for sorted_at, at in order {
    invariant choices.size == items.size
    invariant every done in 0..sorted_at { choices[order[done]] == best.choices[done] }

    choices[at] = best.choices[sorted_at]
  }

  proof if best.cost == 0 { pool_is_a_bound(empty.state(), sorted, 0, 0) }
  proof cost_is_shortage(empty.state(), rooms, items, choices, order, sorted, best.choices)
  prove every other: List<Size> {
    if is_best and is_complete(items, other) { best.cost <= shortage(items, rooms, other) }
  } by {
    sorted_other = order.map(at => other[at])
    bound_holds_for(empty.state(), sorted, sorted_other, sorted.size, best.cost)
    cost_is_shortage(empty.state(), rooms, items, other, order, sorted, sorted_other)
  }

  Packing { choices, is_best }
}

// The host that `choices` gives the item at position `at`, or -1 if it gives none.
pub spec fn chosen(items: [Item], choices: [Size], at: Int) -> Int {
  item = items.get(at) else return -1
  choice = choices.get(at) else return -1
  if choice < item.hosts.size { Int(item.hosts[choice]) } else { -1 }
}

pub spec fn is_complete(items: [Item], choices: [Size]) -> Bool {
  choices.size == items.size and every at, item in items { choices[at] < item.hosts.size }
}

// What `choices` puts on a host, of the item at position `at` and of them all.
pub spec fn share(items: [Item], choices: [Size], at: Int, host: Int, kind: Kind) -> Int {
  if items.get(at) is some(item) and chosen(items, choices, at) == host {
    item.demand.part(kind)
  } else {
    0
  }
}

pub spec fn load(items: [Item], choices: [Size], host: Int, kind: Kind) -> Int {
  range_list(0, items.size).sum(at => share(items, choices, at, host, kind))
}

// The weight of what `choices` puts over the room of one host, and of them all.
pub spec fn shortage_on(items: [Item], rooms: [Resources], choices: [Size], host: Int) -> Int {
  room = rooms.get(host) else return 0
  weight(
    max(load(items, choices, host, :cpu) - room.cpu, 0),
    max(load(items, choices, host, :memory) - room.memory, 0),
  )
}

pub spec fn shortage(items: [Item], rooms: [Resources], choices: [Size]) -> Int {
  range_list(0, rooms.size).sum(host => shortage_on(items, rooms, choices, host))
}

// What "smallest" counts: a millicore as 4 MB.
pub spec fn weight(cpu: Int, memory: Int) -> Int { 4 * cpu + memory }

// The one number that the search makes small.
fn weigh(cpu: Int, memory: Int) -> Int { cpu * megabytes_per_millicore + memory }

// Returns the items' positions. Those with no choice come first, and then the largest.
fn hardest_first(items: [Item]) -> List<Size> {
  claim is_order(result, items.size)

  List<Size>.filled_by(items.size, at => at).sorted_by(at => {
    item = items[at]
    (item.hosts.size > 1, -weigh(item.demand.cpu, item.demand.memory))
  })
}

// The room that's left on a host, which is negative once it's overloaded.
data Room { cpu: Int, memory: Int }

fn Room.without(self, demand: Demand) -> Room {
  Room { cpu: @cpu - demand.cpu, memory: @memory - demand.memory }
}

fn Room.given(self, demand: Demand) -> Room {
  Room { cpu: @cpu + demand.cpu, memory: @memory + demand.memory }
}

fn Room.cost(self) -> Int { weigh(max(-@cpu, 0), max(-@memory, 0)) }

fn Room.cost_of_adding(self, demand: Demand) -> Int { @without(demand).cost() - @cost() }

// The hosts, with some of the items on them.
type Board {
  rooms: List<Room>,
  cost: Int,  // the sum of the rooms' costs
  // The room that would be left if all that's still free were pooled, and given all of the items
  // that are still waiting. No way of placing those can cost less than this does.
  pooled: Room,
}

spec fn Board.state(self) -> [Left] { state_of(@rooms) }

// The demand that the pool has been given.
spec fn Board.owed(self) -> Left {
  Left { cpu: free(@state()).cpu - @pooled.cpu, memory: free(@state()).memory - @pooled.memory }
}

spec fn Board.is_priced(self) -> Bool { @cost == total_cost(@state()) }

fn Board.new(items: [Item], rooms: [Resources]) -> Board {
  claim result.is_priced() and result.owed() == waiting(items, 0)
  claim is_usable_part(result.state(), rooms, items)
  claim every item in items {
    every host in item.hosts { host < rooms.size }
  }

  cpu = items.sum(item => item.demand.cpu)
  memory = items.sum(item => item.demand.memory)

  // A host only counts for the room that these items could use, which keeps the pool tight.
  var usable = List.filled(rooms.size, Room { cpu: 0, memory: 0 })
  for at, item in items {
    invariant usable.size == rooms.size
    invariant every done in items[..at] {
      every host in done.hosts { host < rooms.size }
    }

    invariant every host, room in usable { holds_all(room.left(), items[..at], host) }

    spec before = usable
    for choice, host in item.hosts {
      invariant usable.size == rooms.size
      invariant every done in item.hosts[..choice] { done < rooms.size }
      invariant every each, room in usable {
        room.cpu
          >= before[each].cpu + if item.hosts[..choice].has(each) { item.demand.cpu } else { 0 }
      }

      invariant every each, room in usable {
        room.memory
          >= before[each].memory
            + if item.hosts[..choice].has(each) { item.demand.memory } else { 0 }
      }

      usable[host] = usable[host].given(item.demand)
    }
  }

  for host, edit room in usable {
    invariant usable.size == rooms.size
    invariant every each in 0..host { is_usable(usable[each].left(), rooms[each], items, each) }
    invariant every each in host..usable.size { holds_all(usable[each].left(), items, each) }

    room = Room {
      cpu: min(room.cpu, rooms[host].cpu),
      memory: min(room.memory, rooms[host].memory),
    }
  }

  prove every room in usable { room.cpu >= 0 and room.memory >= 0 }
  prove every left in state_of(usable) { left.cost() == 0 }
  pooled = Room {
    cpu: usable.sum(room => room.cpu) - cpu,
    memory: usable.sum(room => room.memory) - memory,
  }

  Board { rooms: usable, cost: 0, pooled }
}

fn Board.put(edit self, demand: Demand, host: Size) {
  claim host < @rooms.size and @state() == with_put((old self).state(), demand, host)
  claim @owed() == (old self).owed().less(demand)
  claim if (old self).is_priced() { @is_priced() }

  @set_room(host, @rooms[host].without(demand))
  @pooled = @pooled.given(demand)
}

fn Board.lift(edit self, demand: Demand, host: Size) {
  claim host < @rooms.size and @state() == with_lifted((old self).state(), demand, host)
  claim @owed() == (old self).owed().more(demand)
  claim if (old self).is_priced() { @is_priced() }

  @set_room(host, @rooms[host].given(demand))
  @pooled = @pooled.without(demand)
}

fn Board.set_room(edit self, host: Size, room: Room) {
  claim host < (old @rooms).size and @state() == (old self).state().with_item_at(host, room.left())
  claim @owed() == (old self).owed()
  claim if (old self).is_priced() { @is_priced() }

  before = replace(edit @rooms[host], room)
  @cost += room.cost() - before.cost()
  @pooled.cpu += max(room.cpu, 0) - max(before.cpu, 0)
  @pooled.memory += max(room.memory, 0) - max(before.memory, 0)
}

// Puts each item where it overloads least, and of such hosts, where it fits most tightly.
fn Board.fill_greedily(edit self, items: [Item]) -> List<Size> {
  claim result.size == items.size
  claim @state() == placed((old self).state(), items, result, items.size)
  claim if (old self).is_priced() { @is_priced() }

  var choices = List<Size>()
  for at, item in items {
    invariant choices.size == at and @state() == placed((old self).state(), items, choices, at)

    choice = item.hosts.find_min_by(host => {
      room = @rooms[host]
      (room.cost_of_adding(item.demand), weigh(room.cpu, room.memory))
    }) else panic("every item has a host")

    @put(item.demand, item.hosts[choice])
    choices.push(choice)
  }

  choices
}

// Returns, for each position and for the end, a cost that the items from there on can't avoid. An
// item never costs less on a fuller host, so it costs at least what it would if it were placed now.
fn Board.unavoidable_costs(self, items: [Item]) -> List<Int> {
  claim is_unavoidable(result, @state(), items)

  var costs = List.filled(items.size + 1, 0)
  for at, item in reverse items {
    invariant every done in at..items.size {
      every host in items[done].hosts {
        host < @rooms.size
          and costs[done] <= costs[done + 1] + @state()[host].cost_of_adding(items[done].demand)
      }
    }

    alone = item.hosts.map(host => @rooms[host].cost_of_adding(item.demand)).min()
      else panic("every item has a host")
    costs[at] = costs[at + 1] + alone
  }

  costs
}

// Numbers the hosts, so that two have the same kind if they may take the same items.
fn host_kinds(items: [Item], host_count: Size) -> List<Size> {
  claim result.size == host_count and are_kinds(result, items)

  var accepted = List.filled(host_count, List<Size>()), kinds = Map<List<Size>, Size>()
  for at, item in items {
    for choice, host in item.hosts {
      invariant every each in 0..host_count {
        every done in 0..items.size {
          accepted[each].has(done)
            == ((done < at and items[done].hosts.has(each))
              or (done == at and item.hosts[..choice].has(each)))
        }
      }

      accepted[host].push(at)
    }
  }

  var numbers = List<Size>()
  for host, list in accepted {
    invariant numbers.size == host
    invariant every at, entry in kinds.entry_list() { entry.value == at }
    invariant every done in 0..host {
      numbers[done] < kinds.size and kinds.entry_list()[numbers[done]].key == accepted[done]
    }

    numbers.push(kinds.get_or_insert(list, kinds.size))
  }

  numbers
}

// The order in which an item's hosts are tried. Hosts of equal rank have the same room and the same
// kind, so only one of them has to be.
data Rank { cost: Int, room: Int, cpu_room: Int, kind: Size }
Rank is Ordered

data Candidate { choice: Size, rank: Rank }

// Returns the item's host that's next in rank after `previous`, or the first if that's none.
fn Board.next_candidate(self, item: Item, kinds: [Size], previous: Rank?) -> Candidate? {
  claim is_first_after(@state(), item, kinds, previous, result, item.hosts.size)

  var next: Candidate? = none
  for choice, host in item.hosts {
    room = @rooms[host]
    cost = room.cost_of_adding(item.demand)
    if next is some(found) and found.rank.cost < cost { continue }  // It's the usual case.

    rank = Rank { cost, room: weigh(room.cpu, room.memory), cpu_room: room.cpu, kind: kinds[host] }

    if previous is some(tried) and rank <= tried { continue }
    if next is some(found) and found.rank <= rank { continue }
    next = Candidate { choice, rank }
  }

  next
}

// The best packing so far.
type Best { choices: List<Size>, cost: Int }

// Returns whether the packing is then known to be the best of all. The exhaustive search settles
// small cases. In a large one it only gets to vary the last few items, so half of the steps are
// kept for a search that varies them all.
fn Best.improve(edit self, items: [Item], empty: Board, max_steps: Size) -> Bool {
  proved require empty.is_priced() and @is_priced(empty.state(), items)
  proved require empty.cost == 0 and empty.owed() == waiting(items, 0)

  claim @is_priced(empty.state(), items)
  claim if result { costs_at_least(empty.state(), items, 0, @cost) }

  unavoidable = empty.unavoidable_costs(items)
  lowest_possible = max(unavoidable[0], empty.pooled.cost())
  prove costs_at_least(empty.state(), items, 0, lowest_possible) by {
    if lowest_possible == unavoidable[0] {
      unavoidable_is_a_bound(unavoidable, empty.state(), empty.state(), items, 0, lowest_possible)
    } else {
      pool_is_a_bound(empty.state(), items, 0, lowest_possible)
    }
  }

  if @try_all(items, empty, unavoidable, lowest_possible, max_steps / 2) { return true }
  @try_changes(items, empty, lowest_possible, max_steps / 2)
  @cost == lowest_possible
}

// Tries every packing that could beat the best, by branch and bound from an empty board. Returns
// false if the steps ran out first.
fn Best.try_all(
  edit self,
  items: [Item],
  take board: Board,
  unavoidable: [Int],
  lowest_possible: Int,
  max_steps: Size,
) -> Bool {
  spec start = (old board).state()
  proved require board.is_priced() and @is_priced(board.state(), items)
  proved require board.owed() == waiting(items, 0)
  proved require is_unavoidable(unavoidable, board.state(), items)
  proved require costs_at_least(board.state(), items, 0, lowest_possible)

  claim @is_priced(start, items)
  claim if result { costs_at_least(start, items, 0, @cost) }

  kinds = host_kinds(items, board.rooms.size)

  // `path` has the hosts of the items that are on the board, and `previous` is the last host that
  // was tried for the item after those.
  var path = List<Candidate>(), previous: Rank? = none, steps = 0
  while @cost > lowest_possible {
    // Going deeper takes steps, and going back shortens the path.
    decreases (max_steps - steps, path.size)

    invariant path.size <= items.size and @is_priced(start, items) and board.is_priced()
    invariant board.state() == end_of(start, items, path)
      and board.owed() == waiting(items, path.size)
    invariant path.size < items.size or board.cost <= @cost
    invariant is_frontier(start, items, kinds, path, @cost)
    invariant is_tried(board.state(), items, kinds, path.size, previous, @cost)

    at = path.size
    if at == items.size {
      proof lower_the_frontier(start, items, kinds, path, @cost, board.cost)
      @choices = path.map(candidate => candidate.choice)
      @cost = board.cost
    } else if board.cost + board.pooled.cost() < @cost {
      item = items[at]
      steps += item.hosts.size
      if steps > max_steps { return false }

      // Hosts come in order of cost, so if this one costs too much, the rest do too.
      candidate = board.next_candidate(item, kinds, previous)
      if candidate is some(next) and board.cost + next.rank.cost + unavoidable[at + 1] < @cost {
        prove is_next(board.state(), items, kinds, at, next, @cost)
        prove is_frontier(start, items, kinds, path + [next], @cost)
        proof one_step(start, items, path, next)
        board.put(item.demand, item.hosts[next.choice])
        path.push(next)
        previous = none
        continue
      }

      proof placed_is_fuller(start, items, choices_of(path), at)
      proof rest_is_ruled_out(
        unavoidable,
        start,
        board.state(),
        items,
        kinds,
        at,
        previous,
        candidate,
        @cost,
      )
    } else {
      proof pool_is_a_bound(board.state(), items, at, @cost)
    }

    // Nothing that begins with this path can beat the best, so the search goes back.
    prove costs_at_least(board.state(), items, at, @cost)
    prove is_frontier(start, items, kinds, path, @cost) and @is_priced(start, items)
    spec longer = path
    last = path.pop() else return true
    prove longer == path + [last]
    proof one_step(start, items, path, last)
    proof rank_is_tried(end_of(start, items, path), items, kinds, path.size, last, @cost)
    board.lift(items[path.size].demand, items[path.size].hosts[last.choice])
    previous = last.rank
  }

  proof lower_the_bound(start, items, 0, lowest_possible, @cost)
  true
}

// A random change takes about as long as this many looks at a host.
const steps_per_change = 4

// Moves and swaps items at random, starting from the best packing. A change that costs a little is
// kept too, so as to get out of a dead end, and what counts as a little shrinks to nothing.
fn Best.try_changes(
  edit self,
  items: [Item],
  take board: Board,
  lowest_possible: Int,
  max_steps: Size,
) {
  spec start = (old board).state()
  proved require board.is_priced() and @is_priced(board.state(), items)

  claim @is_priced(start, items) and @cost <= old @cost

  var choices = copy @choices
  for at, item in items {
    invariant board.is_priced() and board.state() == placed(start, items, choices, at)

    board.put(item.demand, item.hosts[choices[at]])
  }

  choices_by_host = items.map(item => item.choices_by_host(board.rooms.size))

  // The seed is fixed, since a check has to give the same answer each time.
  var rng = random.new(1)
  rounds = max_steps / steps_per_change
  mean_weight = items.sum(item => weigh(item.demand.cpu, item.demand.memory)) / items.size
  first_tolerance = mean_weight / 60  // Of the shares that were tried, this packed full hosts best.
  for round in 0..rounds {
    invariant board.is_priced() and board.state() == placed(start, items, choices, items.size)

    spec was = choices
    tolerance = Int(i128(first_tolerance) * (rounds - round) / rounds)
    at = rng.below(items.size)
    if round % 4 == 0 {
      board.try_move(items[at], edit choices[at], rng.below(items[at].hosts.size), tolerance)
      proof placed_changed(start, items, was, at, choices[at], items.size)
    } else {
      board.try_swap(
        items,
        choices_by_host,
        edit choices,
        at,
        rng.below(items.size),
        tolerance,
        proof_only(start),
      )
    }

    if board.cost < @cost { self = Best { choices, cost: board.cost } }
    if @cost == lowest_possible { return }
  }
}

fn Board.move(edit self, demand: Demand, from: Size, to: Size) {
  @lift(demand, from)
  @put(demand, to)
}

// Moves an item to another of its hosts, unless that adds more than `tolerance` to the cost.
fn Board.try_move(edit self, item: Item, edit choice: Size, other_choice: Size, tolerance: Int) {
  claim old choice < item.hosts.size and choice < item.hosts.size
  claim @state() == with_put(
    with_lifted((old self).state(), item.demand, item.hosts[old choice]),
    item.demand,
    item.hosts[choice],
  )
  claim if (old self).is_priced() { @is_priced() }

  limit = @cost + tolerance
  @move(item.demand, item.hosts[choice], item.hosts[other_choice])
  if @cost <= limit {
    choice = other_choice
  } else {
    @move(item.demand, item.hosts[other_choice], item.hosts[choice])
  }
}

// Swaps two items' hosts, if each may take the other's and that adds no more than `tolerance`.
fn Board.try_swap(
  edit self,
  items: [Item],
  choices_by_host: [List<Size?>],
  edit choices: [Size],
  a: Size,
  b: Size,
  tolerance: Int,
  start: ProofOnly<List<Left>>,
) {
  proved require choices.size == items.size
    and @state() == placed(start, items, choices, items.size)
  proved require choices_by_host.size == items.size
    and every at, item in items { is_lookup(choices_by_host[at], item) }

  claim @state() == placed(start, items, choices, items.size)
  claim if (old self).is_priced() { @is_priced() }

  host_a = items[a].hosts[choices[a]]
  host_b = items[b].hosts[choices[b]]
  if host_a == host_b { return }

  room_a = @rooms[host_a].given(items[a].demand).without(items[b].demand)
  room_b = @rooms[host_b].given(items[b].demand).without(items[a].demand)
  added = room_a.cost() + room_b.cost() - @rooms[host_a].cost() - @rooms[host_b].cost()
  if added > tolerance { return }

  choice_a = choices_by_host[a][host_b] else return
  choice_b = choices_by_host[b][host_a] else return
  @set_room(host_a, room_a)
  @set_room(host_b, room_b)
  proof placed_changed(start, items, choices, a, choice_a, items.size)
  choices[a] = choice_a
  proof placed_changed(start, items, choices, b, choice_b, items.size)
  choices[b] = choice_b
}

// Returns each host's position in `hosts`, if it has one.
fn Item.choices_by_host(self, host_count: Size) -> List<Size?> {
  claim is_lookup(result, self)

  var choices = List<Size?>.filled(host_count, none)
  for choice, host in @hosts { choices[host] = choice }
  choices
}
