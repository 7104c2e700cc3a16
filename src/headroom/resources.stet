// Amounts of CPU and memory. Both are whole numbers, so sums and comparisons are exact.

// `cpu` is in millicores, and `memory` is in megabytes.
pub data Resources { cpu: Size = 0, memory: Size = 0 }

// A million cores, or a petabyte. It's far above any one machine, and low enough that the demands
// of a whole fleet can be added up without overflow.
pub const max_demand = 1_000_000_000

pub type Amount = Int where 0 <= it <= max_demand

// What one service uses on one host, in the same units.
pub data Demand { cpu: Amount = 0, memory: Amount = 0 }

pub fn Resources.is_zero(self) -> Bool { @cpu == 0 and @memory == 0 }

pub fn Resources.plus(self, other: Resources) -> Resources {
  Resources { cpu: @cpu + other.cpu, memory: @memory + other.memory }
}

// Returns how far each resource is above `limit`, which is zero for one that isn't above it.
pub fn Resources.above(self, limit: Resources) -> Resources {
  Resources { cpu: max(@cpu - limit.cpu, 0), memory: max(@memory - limit.memory, 0) }
}

pub fn Resources.holds(self, demand: Demand) -> Bool {
  demand.cpu <= @cpu and demand.memory <= @memory
}

// Lets a claim say something once for both resources.
pub type Kind = cpu | memory

pub spec fn Demand.part(self, kind: Kind) -> Int {
  if kind is :cpu { @cpu } else { @memory }
}

pub spec fn Resources.part(self, kind: Kind) -> Int {
  if kind is :cpu { @cpu } else { @memory }
}
