// The fleet file, which lists the hosts, the services' rules and the models that can be bought.
import json { Json }
import ./headroom/purchase { Model, Price }
import ./headroom/resources { Resources }
import ./matching
import ./names { Name, Trimmed }
import ./problem { Problem }
import ./rules { Rules }

pub type Fleet {
  pub readonly hosts: List<HostEntry>,
  pub readonly rules: Rules = Map(),
  pub readonly models: ModelEntries = [],
} where not hosts.is_empty(), "needs at least one host"

Fleet is Json

pub data HostEntry {
  name: Name,
  cpu_millicores: Size,
  memory_mb: Size,
  labels: List<Trimmed> = [],
  spare: Bool = false,  // it's expected to have no history
}

pub data ModelEntry {
  name: Name,
  cpu_millicores: Size,
  memory_mb: Size,
  labels: List<Trimmed> = [],
  price: Price,
}

type ModelEntries = List<ModelEntry> where it.size <= 6, "can't have more than six"

pub fn Fleet.parse(source: [u8]) -> Fleet fails Problem {
  claim if succeeds {
    json.decode_strict<Fleet>(source) returns decoded and identical(result, decoded)
  }

  // A host that was listed twice would count as its own survivor.
  claim if succeeds { result.hosts.all_distinct(host => host.name) }
  claim if succeeds { result.models.all_distinct(model => model.name) }

  // No rule misses a host's or a model's label because of a capital letter.
  claim if succeeds { matching.labels_agree(result) }

  fleet = json.decode_strict<Fleet>(source) catch e { fail Problem.malformed("{e}") }

  var names = Set<Text>()
  for host in fleet.hosts {
    if names.has(host.name) { fail Problem.repeated_host(host.name) }
    names.add(host.name)
  }

  var model_names = Set<Text>()
  for model in fleet.models {
    if model_names.has(model.name) { fail Problem.repeated_model(model.name) }
    model_names.add(model.name)
  }

  matching.check_labels(fleet)
  fleet
}

// Whether these are the file's models, in its order and as it describes them.
pub spec fn Fleet.offers(self, models: [Model]) -> Bool {
  models.size == @models.size and every at, entry in @models {
    model = models[at]
    model.name == entry.name
      and model.capacity.cpu == entry.cpu_millicores
      and model.capacity.memory == entry.memory_mb
      and model.price == entry.price
      and (every label in entry.labels { model.labels.has(label) })
      and every label in model.labels { entry.labels.any(listed => listed == label) }
  }
}

pub fn Fleet.models_on_offer(self) -> List<Model> {
  claim @offers(result)

  @models.map(entry => Model {
    name: entry.name,
    capacity: Resources { cpu: entry.cpu_millicores, memory: entry.memory_mb },
    labels: Set.of(entry.labels),
    price: entry.price,
  })
}
