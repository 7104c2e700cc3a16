// Plans one purchase that makes every failure safe.
import ./resources { Resources }

pub type Price = Int where 1 <= it <= 1_000_000_000

// A kind of host that can be bought.
pub data Model { name: Text, capacity: Resources, labels: Set<Text> = Set(), price: Price }
