// Chooses a host for each item, so that as little as possible is left over the hosts' room.
//
// This module only proposes. The failover module works out for itself what a proposal overloads,
// and an answer can only name hosts from each item's own list.
import ./resources { Demand, Resources }

// The rate at which CPU is traded against memory: a core for 4 GB, as in a general-purpose server.
pub const megabytes_per_millicore = 4

// `hosts` are the positions of the hosts that may take the item, in rising order.
pub data Item { demand: Demand, hosts: List<Size> }

// Returns, for each item, a position in that item's `hosts`. Every item needs at least one host.
pub fn pack(items: [Item], rooms: [Resources]) -> List<Size> {
  var board = Board.new(rooms), choices = List<Size>.filled(items.size, 0)
  for at in hardest_first(items) {
    item = items[at]
    choices[at] = item.hosts.find_min_by(host => board.rank(item.demand, host))
      else panic("every item has a host")
    board.put(item.demand, item.hosts[choices[at]])
  }

  choices
}

// The one number that the search makes small.
fn weigh(cpu: Int, memory: Int) -> Int { cpu * megabytes_per_millicore + memory }

// Returns the items' positions. Those with no choice come first, and then the largest.
fn hardest_first(items: [Item]) -> List<Size> {
  List<Size>.filled_by(items.size, at => at).sorted_by(at => {
    item = items[at]
    (item.hosts.size > 1, -weigh(item.demand.cpu, item.demand.memory))
  })
}

// The room that's left on a host, which is negative once it's overloaded.
data Room { cpu: Int, memory: Int }

fn Room.without(self, demand: Demand) -> Room {
  Room { cpu: @cpu - demand.cpu, memory: @memory - demand.memory }
}

fn Room.cost(self) -> Int { weigh(max(-@cpu, 0), max(-@memory, 0)) }

fn Room.cost_of_adding(self, demand: Demand) -> Int { @without(demand).cost() - @cost() }

// The hosts, with some of the items on them.
type Board { rooms: List<Room> }

fn Board.new(rooms: [Resources]) -> Board {
  Board { rooms: rooms.map(room => Room { cpu: room.cpu, memory: room.memory }) }
}

fn Board.put(edit self, demand: Demand, host: Size) { @rooms[host] = @rooms[host].without(demand) }

// Orders the hosts for an item: the least overload first, and then the tightest fit.
fn Board.rank(self, demand: Demand, host: Size) -> (Int, Int) {
  room = @rooms[host]
  (room.cost_of_adding(demand), weigh(room.cpu, room.memory))
}
