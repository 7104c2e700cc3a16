// The fleet file, which lists the hosts, the services' rules and the models that can be bought.
//
// A name that doesn't match between this file and the history is refused. It's most likely a typo
// or a partial export, and to skip it would hide a load or a rule, and pass an unsafe cluster.
import json { Json }
import ./headroom/purchase { Model, Price }
import ./headroom/resources { Resources }
import ./history
import ./names { Name, Spellings, Trimmed, differ_in_case }
import ./problem { Problem }
import ./rules { Rule, Rules }

pub type Fleet {
  pub readonly hosts: List<HostEntry>,
  pub readonly rules: Rules = Map(),
  models: ModelEntries = [],
} where not hosts.is_empty(), "needs at least one host"

Fleet is Json

pub data HostEntry {
  name: Name,
  cpu_millicores: Size,
  memory_mb: Size,
  labels: List<Trimmed> = [],
  spare: Bool = false,  // it's expected to have no history
}

data ModelEntry {
  name: Name,
  cpu_millicores: Size,
  memory_mb: Size,
  labels: List<Trimmed> = [],
  price: Price,
}

type ModelEntries = List<ModelEntry> where it.size <= 6, "can't have more than six"

pub fn Fleet.parse(source: [u8]) -> Fleet fails Problem {
  claim if succeeds {
    json.decode_strict<Fleet>(source) returns decoded and identical(result, decoded)
  }

  // A host that was listed twice would count as its own survivor.
  claim if succeeds { result.hosts.all_distinct(host => host.name) }
  claim if succeeds { result.models.all_distinct(model => model.name) }

  // No rule misses a host's or a model's label because of a capital letter.
  claim if succeeds { result.labels_agree() }

  fleet = json.decode_strict<Fleet>(source) catch e { fail Problem.malformed("{e}") }

  var names = Set<Text>()
  for host in fleet.hosts {
    if names.has(host.name) { fail Problem.repeated_host(host.name) }
    names.add(host.name)
  }

  var model_names = Set<Text>()
  for model in fleet.models {
    if model_names.has(model.name) { fail Problem.repeated_model(model.name) }
    model_names.add(model.name)
  }

  fleet.check_labels()
  fleet
}

fn Fleet.check_labels(self) fails Problem {
  claim if succeeds { @labels_agree() }

  var labels = Set<Text>()
  for at, host in @hosts {
    invariant every done in @hosts[..at] {
      every label in done.labels { labels.has(label) }
    }

    labels.extend(host.labels)
  }

  var model_labels = Set<Text>()
  for model in @models { model_labels.extend(model.labels) }

  spellings = Spellings.of(labels)
  model_spellings = Spellings.of(model_labels)
  for service, rule in @rules {
    if case_clash(rule, spellings) is some((label, other)) {
      fail Problem.label_case(service, label, other)
    }

    if case_clash(rule, model_spellings) is some((label, other)) {
      fail Problem.model_label_case(service, label, other)
    }

    for label in rule.avoids {
      if labels.has(label) or model_labels.has(label) { continue }
      fail Problem.unknown_label(service, label)
    }
  }
}

spec fn Fleet.labels_agree(self) -> Bool {
  every _, rule in @rules {
    (every host in @hosts {
      every label in host.labels { not misses(rule, label) }
    })
      and every model in @models {
        every label in model.labels { not misses(rule, label) }
      }
  }
}

// Whether the rule names this label in another case.
spec fn misses(rule: Rule, label: Str) -> Bool {
  (any named in rule.needs { differ_in_case(named, label) })
    or any named in rule.avoids { differ_in_case(named, label) }
}

// Returns one of the rule's labels, and one of `labels` that differs from it only in case.
fn case_clash(rule: Rule, labels: Spellings) -> (Text, Text)? {
  claim every label: Text {
    if result is none and labels.has(label) { not misses(rule, label) }
  }

  for label in rule.needs + rule.avoids {
    if labels.other_than(label) is some(other) { return (label, other) }
  }

  none
}

// Whether these are the file's models, in its order and as it describes them.
pub spec fn Fleet.offers(self, models: [Model]) -> Bool {
  models.size == @models.size and every at, entry in @models {
    model = models[at]
    model.name == entry.name
      and model.capacity.cpu == entry.cpu_millicores
      and model.capacity.memory == entry.memory_mb
      and model.price == entry.price
      and (every label in entry.labels { model.labels.has(label) })
      and every label in model.labels { entry.labels.any(listed => listed == label) }
  }
}

pub fn Fleet.models_on_offer(self) -> List<Model> {
  claim @offers(result)

  @models.map(entry => Model {
    name: entry.name,
    capacity: Resources { cpu: entry.cpu_millicores, memory: entry.memory_mb },
    labels: Set.of(entry.labels),
    price: entry.price,
  })
}

pub fn Fleet.check_names(self, samples: history.Samples) fails Problem {
  claim if succeeds {
    every host, _ in samples {
      any entry in @hosts { entry.name == host }
    }
  }

  claim if succeeds {
    every ruled, _ in @rules {
      every _, services in samples {
        every service, _ in services { not differ_in_case(ruled, service) }
      }
    }
  }

  listed = Set.of(@hosts.map(entry => entry.name))
  var running = Set<Text>()
  for host, services in samples {
    invariant every key, done in samples {
      _rest.has(key) or every service, _ in done { running.has(service) }
    }

    if not listed.has(host) { fail Problem.unknown_host(host) }
    running.extend(services.keys())
  }

  for entry in @hosts {
    if not entry.spare and not samples.has(entry.name) { fail Problem.no_history(entry.name) }
  }

  spellings = Spellings.of(running)

  for service, _ in @rules {
    if spellings.other_than(service) is some(other) { fail Problem.service_case(service, other) }
    if not running.has(service) { fail Problem.unknown_service(service) }
  }
}
