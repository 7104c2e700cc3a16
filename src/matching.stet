// Checks that the rules, the hosts, the models and the history agree on their names.
//
// A name that doesn't match is refused. It's most likely a typo or a partial export, and to skip it
// would hide a load or a rule, and pass an unsafe cluster.
import ./fleet { Fleet }
import ./history { Samples }
import ./names { Spellings, differ_in_case }
import ./problem { Owner, Problem }
import ./rules { Rule }

// Checks the rules' labels against the hosts' and the models'.
pub fn check_labels(fleet: Fleet) fails Problem {
  claim if succeeds { labels_agree(fleet) }

  // Each of these has an item for the hosts, and one for the models.
  labels = Owner.all.map(owner => labels_of(fleet, owner))
  spellings = labels.map(Spellings.of)
  for service, rule in fleet.rules {
    for owner in Owner.all {
      if case_clash(rule, spellings[Int(owner)]) is some((label, other)) {
        fail Problem.label_case(service, label, owner, other)
      }
    }

    for label in rule.avoids {
      if not labels.any(owned => owned.has(label)) { fail Problem.unknown_label(service, label) }
    }
  }
}

// Returns the labels that any host has, or any model.
fn labels_of(fleet: Fleet, owner: Owner) -> Set<Text> {
  claim match owner {
    :host => every host in fleet.hosts {
      every label in host.labels { result.has(label) }
    }
    :model => every model in fleet.models {
      every label in model.labels { result.has(label) }
    }
  }

  lists = match owner {
    :host => fleet.hosts.map(host => host.labels)
    :model => fleet.models.map(model => model.labels)
  }

  var labels = Set<Text>()
  for list in lists { labels.extend(list) }
  labels
}

// Returns one of the rule's labels, and one of `labels` that differs from it only in case.
fn case_clash(rule: Rule, labels: Spellings) -> (Text, Text)? {
  claim every label: Text {
    if result is none and labels.has(label) { not misses(rule, label) }
  }

  for label in rule.needs + rule.avoids {
    if labels.other_than(label) is some(other) { return (label, other) }
  }

  none
}

// Checks the history's hosts against the file's, and its services against the rules'.
pub fn check_history(fleet: Fleet, samples: Samples) fails Problem {
  claim if succeeds {
    every host, _ in samples {
      any entry in fleet.hosts { entry.name == host }
    }
  }

  claim if succeeds {
    every ruled, _ in fleet.rules {
      every _, services in samples {
        every service, _ in services { not differ_in_case(ruled, service) }
      }
    }
  }

  listed = Set.of(fleet.hosts.map(entry => entry.name))
  var running = Set<Text>()
  for host, services in samples {
    invariant every key, done in samples {
      _rest.has(key) or every service, _ in done { running.has(service) }
    }

    if not listed.has(host) { fail Problem.unknown_host(host) }
    running.extend(services.keys())
  }

  for entry in fleet.hosts {
    if not entry.spare and not samples.has(entry.name) { fail Problem.no_history(entry.name) }
  }

  spellings = Spellings.of(running)

  for service, _ in fleet.rules {
    if spellings.other_than(service) is some(other) { fail Problem.service_case(service, other) }
    if not running.has(service) { fail Problem.unknown_service(service) }
  }
}

pub spec fn labels_agree(fleet: Fleet) -> Bool {
  every _, rule in fleet.rules {
    (every host in fleet.hosts {
      every label in host.labels { not misses(rule, label) }
    })
      and every model in fleet.models {
        every label in model.labels { not misses(rule, label) }
      }
  }
}

// Whether the rule names this label in another case.
spec fn misses(rule: Rule, label: Str) -> Bool {
  (any named in rule.needs { differ_in_case(named, label) })
    or any named in rule.avoids { differ_in_case(named, label) }
}
