// Chooses a host for each item, so that as little as possible is left over the hosts' room.
//
// That's bin packing, so the search may have to stop before it's sure of its answer.
//
// This module only proposes. The failover module works out for itself what a proposal overloads,
// and an answer can only name hosts from each item's own list.
import ./resources { Demand, Resources }

// The rate at which CPU is traded against memory: a core for 4 GB, as in a general-purpose server.
pub const megabytes_per_millicore = 4

// `hosts` are the positions of the hosts that may take the item, in rising order.
pub data Item { demand: Demand, hosts: List<Size> }

pub data Packing {
  choices: List<Size>,  // for each item, a position in that item's `hosts`
  is_best: Bool,        // false if the search ran out of steps, so that a better packing may exist
}

// Every item needs at least one host. A step is one look at one host for one item. The first,
// greedy pass is always finished, and doesn't count toward `max_steps`.
pub fn pack(items: [Item], rooms: [Resources], max_steps: Size) -> Packing {
  order = hardest_first(items)
  sorted = order.map(at => items[at])
  empty = Board.new(sorted, rooms)

  var board = copy empty
  var search = Search {
    best: board.fill_greedily(sorted),
    best_cost: board.cost,
    steps_left: max_steps,
  }

  is_best = search.best_cost == 0 or search.try_all(sorted, empty)

  var choices = List<Size>.filled(items.size, 0)
  for sorted_at, at in order { choices[at] = search.best[sorted_at] }
  Packing { choices, is_best }
}

// The one number that the search makes small.
fn weigh(cpu: Int, memory: Int) -> Int { cpu * megabytes_per_millicore + memory }

// Returns the items' positions. Those with no choice come first, and then the largest.
fn hardest_first(items: [Item]) -> List<Size> {
  List<Size>.filled_by(items.size, at => at).sorted_by(at => {
    item = items[at]
    (item.hosts.size > 1, -weigh(item.demand.cpu, item.demand.memory))
  })
}

// The room that's left on a host, which is negative once it's overloaded.
data Room { cpu: Int, memory: Int }

fn Room.without(self, demand: Demand) -> Room {
  Room { cpu: @cpu - demand.cpu, memory: @memory - demand.memory }
}

fn Room.given(self, demand: Demand) -> Room {
  Room { cpu: @cpu + demand.cpu, memory: @memory + demand.memory }
}

fn Room.cost(self) -> Int { weigh(max(-@cpu, 0), max(-@memory, 0)) }

fn Room.cost_of_adding(self, demand: Demand) -> Int { @without(demand).cost() - @cost() }

// The hosts, with some of the items on them.
type Board {
  rooms: List<Room>,
  cost: Int,  // the sum of the rooms' costs
  // The room that would be left if all that's still free were pooled, and given all of the items
  // that are still waiting. No way of placing those can cost less than this does.
  pooled: Room,
}

fn Board.new(items: [Item], rooms: [Resources]) -> Board {
  cpu = items.sum(item => item.demand.cpu)
  memory = items.sum(item => item.demand.memory)

  // A host only counts for the room that these items could use, which keeps the pool tight.
  var usable = List.filled(rooms.size, Room { cpu: 0, memory: 0 })
  for item in items {
    for host in item.hosts { usable[host] = usable[host].given(item.demand) }
  }

  for host, edit room in usable {
    room = Room {
      cpu: min(room.cpu, rooms[host].cpu),
      memory: min(room.memory, rooms[host].memory),
    }
  }

  pooled = Room {
    cpu: usable.sum(room => room.cpu) - cpu,
    memory: usable.sum(room => room.memory) - memory,
  }

  Board { rooms: usable, cost: 0, pooled }
}

fn Board.put(edit self, demand: Demand, host: Size) {
  @set_room(host, @rooms[host].without(demand))
  @pooled = @pooled.given(demand)
}

fn Board.lift(edit self, demand: Demand, host: Size) {
  @set_room(host, @rooms[host].given(demand))
  @pooled = @pooled.without(demand)
}

fn Board.set_room(edit self, host: Size, room: Room) {
  before = replace(edit @rooms[host], room)
  @cost += room.cost() - before.cost()
  @pooled.cpu += max(room.cpu, 0) - max(before.cpu, 0)
  @pooled.memory += max(room.memory, 0) - max(before.memory, 0)
}

// Puts each item where it overloads least, and of such hosts, where it fits most tightly.
fn Board.fill_greedily(edit self, items: [Item]) -> List<Size> {
  var choices = List<Size>()
  for item in items {
    choice = item.hosts.find_min_by(host => {
      room = @rooms[host]
      (room.cost_of_adding(item.demand), weigh(room.cpu, room.memory))
    }) else panic("every item has a host")

    @put(item.demand, item.hosts[choice])
    choices.push(choice)
  }

  choices
}

// Returns, for each position and for the end, a cost that the items from there on can't avoid. An
// item never costs less on a fuller host, so it costs at least what it would if it were placed now.
fn Board.unavoidable_costs(self, items: [Item]) -> List<Int> {
  var costs = List.filled(items.size + 1, 0)
  for at, item in reverse items {
    alone = item.hosts.map(host => @rooms[host].cost_of_adding(item.demand)).min()
      else panic("every item has a host")
    costs[at] = costs[at + 1] + alone
  }

  costs
}

// Numbers the hosts, so that two have the same kind if they may take the same items.
fn host_kinds(items: [Item], host_count: Size) -> List<Size> {
  var accepted = List.filled(host_count, List<Size>()), kinds = Map<List<Size>, Size>()
  for at, item in items {
    for host in item.hosts { accepted[host].push(at) }
  }

  accepted.map(list => kinds.get_or_insert(list, kinds.size))
}

// The order in which an item's hosts are tried. Hosts of equal rank have the same room and the same
// kind, so only one of them has to be.
data Rank { cost: Int, room: Int, cpu_room: Int, kind: Size }
Rank is Ordered

data Candidate { choice: Size, rank: Rank }

// Returns the item's host that's next in rank after `previous`, or the first if that's none.
fn Board.next_candidate(self, item: Item, kinds: [Size], previous: Rank?) -> Candidate? {
  var next: Candidate? = none
  for choice, host in item.hosts {
    room = @rooms[host]
    rank = Rank {
      cost: room.cost_of_adding(item.demand),
      room: weigh(room.cpu, room.memory),
      cpu_room: room.cpu,
      kind: kinds[host],
    }

    if previous is some(tried) and rank <= tried { continue }
    if next is some(found) and found.rank <= rank { continue }
    next = Candidate { choice, rank }
  }

  next
}

// The best packing so far.
type Search { best: List<Size>, best_cost: Int, steps_left: Int }

// Tries every packing that could beat the best, by branch and bound from an empty board. Returns
// false if the steps ran out first.
fn Search.try_all(edit self, items: [Item], take board: Board) -> Bool {
  unavoidable = board.unavoidable_costs(items)
  lowest_possible = max(unavoidable[0], board.pooled.cost())
  kinds = host_kinds(items, board.rooms.size)

  // `path` has the hosts of the items that are on the board, and `previous` is the last host that
  // was tried for the item after those.
  var path = List<Candidate>(), previous: Rank? = none
  while @best_cost > lowest_possible {
    at = path.size
    if at == items.size {
      @best = path.map(candidate => candidate.choice)
      @best_cost = board.cost
    } else if board.cost + board.pooled.cost() < @best_cost {
      item = items[at]
      @steps_left -= item.hosts.size
      if @steps_left < 0 { return false }

      // Hosts come in order of cost, so if this one costs too much, the rest do too.
      if board.next_candidate(item, kinds, previous) is some(next)
          and board.cost + next.rank.cost + unavoidable[at + 1] < @best_cost {
        board.put(item.demand, item.hosts[next.choice])
        path.push(next)
        previous = none
        continue
      }
    }

    last = path.pop() else break
    board.lift(items[path.size].demand, items[path.size].hosts[last.choice])
    previous = last.rank
  }

  true
}
