// The fleet file, which lists the hosts, the services' rules and the models that can be bought.
//
// A name that doesn't match between this file and the history is refused. It's most likely a typo
// or a partial export, and to skip it would hide a load or a rule, and pass an unsafe cluster.
import json { Json }
import time
import ./headroom/failover { Host }
import ./headroom/forecast { Limit, Limits }
import ./headroom/purchase { Model, Price }
import ./headroom/resources { Resources }
import ./history { History }
import ./names { Name, Spellings, Trimmed, differ_in_case }

// A service may have moved, if its history goes on for this many days more on another host.
const min_days_early = 7

pub type Fleet { hosts: List<HostEntry>, rules: Map<Text, Rule> = Map(), models: ModelEntries = [] }
  where not hosts.is_empty(), "needs at least one host"

Fleet is Json

data HostEntry {
  name: Name,
  cpu_millicores: Size,
  memory_mb: Size,
  labels: List<Trimmed> = [],
  spare: Bool = false,  // it's expected to have no history
}

data ModelEntry {
  name: Name,
  cpu_millicores: Size,
  memory_mb: Size,
  labels: List<Trimmed> = [],
  price: Price,
}

type ModelEntries = List<ModelEntry> where it.size <= 6, "can't have more than six"

data Rule {
  needs: List<Text> = [],
  avoids: List<Text> = [],
  one_per_host: Bool = false,
  max_cpu_millicores: Limit? = none,
  max_memory_mb: Limit? = none,
}

Rule is Json { null_is_none = false }

pub type Problem =
  | malformed(Text)
  | repeated_host(Text)
  | repeated_model(Text)
  | no_models
  | unknown_label(service: Text, label: Text)
  | label_case(service: Text, label: Text, other: Text)
  | model_label_case(service: Text, label: Text, other: Text)
  | unknown_host(Text)
  | unknown_service(Text)
  | service_case(service: Text, other: Text)
  | no_history(Text)
  | history_is_later(time.Date)
  | forecast_too_large(host: Text, service: Text)

pub Problem is Shown {
  fn text(self) -> Text {
    match self {
      :malformed(reason) => "the fleet file is invalid: {reason}"
      :repeated_host(host) => "the fleet lists host {host} twice"
      :repeated_model(model) => "the fleet lists model {model} twice"
      :no_models => "--plan needs at least one model in the fleet file's \"models\""
      :unknown_label(service, label) => "{service} avoids the label {label}, which no host has"
      :label_case(service, label, other) => "the rule for {service} has the label {label}, and a host has {other}, which differs only in case"
      :model_label_case(service, label, other) => "the rule for {service} has the label {label}, and a model has {other}, which differs only in case"
      :unknown_host(host) => "the history has host {host}, which isn't in the fleet"
      :unknown_service(service) => "there's a rule for {service}, which isn't in the history"
      :service_case(service, other) =>
        "there's a rule for {service}, and the history has {other}, which differs only in case"
      :no_history(host) => "host {host} has no history. If it runs nothing, give it \"spare\": true"
      :history_is_later(date) => "the history has a sample from {date}, which is after --until"
      :forecast_too_large(host, service) =>
        "the forecast for {service} on {host} is above {resources.max_demand.with_commas()}"
    }
  }
}

pub fn Fleet.parse(source: [u8]) -> Fleet fails Problem {
  claim if succeeds {
    json.decode_strict<Fleet>(source) returns decoded and identical(result, decoded)
  }

  // A host that was listed twice would count as its own survivor.
  claim if succeeds { result.hosts.all_distinct(host => host.name) }
  claim if succeeds { result.models.all_distinct(model => model.name) }

  // No rule misses a host's or a model's label because of a capital letter.
  claim if succeeds { result.labels_agree() }

  fleet = json.decode_strict<Fleet>(source) catch e { fail Problem.malformed("{e}") }

  var names = Set<Text>()
  for host in fleet.hosts {
    if names.has(host.name) { fail Problem.repeated_host(host.name) }
    names.add(host.name)
  }

  var model_names = Set<Text>()
  for model in fleet.models {
    if model_names.has(model.name) { fail Problem.repeated_model(model.name) }
    model_names.add(model.name)
  }

  fleet.check_labels()
  fleet
}

fn Fleet.check_labels(self) fails Problem {
  claim if succeeds { @labels_agree() }

  var labels = Set<Text>()
  for at, host in @hosts {
    invariant every done in @hosts[..at] {
      every label in done.labels { labels.has(label) }
    }

    labels.extend(host.labels)
  }

  var model_labels = Set<Text>()
  for model in @models { model_labels.extend(model.labels) }

  spellings = Spellings.of(labels)
  model_spellings = Spellings.of(model_labels)
  for service, rule in @rules {
    if rule.case_clash(spellings) is some((label, other)) {
      fail Problem.label_case(service, label, other)
    }

    if rule.case_clash(model_spellings) is some((label, other)) {
      fail Problem.model_label_case(service, label, other)
    }

    for label in rule.avoids {
      if labels.has(label) or model_labels.has(label) { continue }
      fail Problem.unknown_label(service, label)
    }
  }
}

spec fn Fleet.labels_agree(self) -> Bool {
  every _, rule in @rules {
    (every host in @hosts {
      every label in host.labels { not rule.misses(label) }
    })
      and every model in @models {
        every label in model.labels { not rule.misses(label) }
      }
  }
}

// Whether the rule names this label in another case.
spec fn Rule.misses(self, label: Str) -> Bool {
  (any named in @needs { differ_in_case(named, label) })
    or any named in @avoids { differ_in_case(named, label) }
}

// Returns one of the rule's labels, and one of `labels` that differs from it only in case.
fn Rule.case_clash(self, labels: Spellings) -> (Text, Text)? {
  claim every label: Text {
    if result is none and labels.has(label) { not @misses(label) }
  }

  for label in @needs + @avoids {
    if labels.other_than(label) is some(other) { return (label, other) }
  }

  none
}

// What the rules mean, as README.md's table gives it. Nothing else keeps a service off a host.
pub spec fn Fleet.forbids(self, service: Str, host: Host) -> Bool {
  rule = @rules.get(service) else return false
  lacks_a_label = any label in rule.needs { not host.labels.has(label) }
  has_avoided_label = any label in rule.avoids { host.labels.has(label) }
  lacks_a_label or has_avoided_label or (rule.one_per_host and host.services.has(service))
}

// Whether the rules let `service` move onto `host`.
pub fn Fleet.allows(self, service: Str, host: Host) -> Bool {
  claim result == not @forbids(service, host)

  rule = @rules.get(service) else return true
  rule.needs.all(label => host.labels.has(label))
    and not rule.avoids.any(label => host.labels.has(label))
    and not (rule.one_per_host and host.services.has(service))
}

fn Fleet.limits_for(self, service: Str) -> Limits {
  // The claims on `forecast_hosts` read the limits through this, so it needs its own.
  claim result.cpu == @rules.get(service)?.max_cpu_millicores
  claim result.memory == @rules.get(service)?.max_memory_mb

  rule = @rules.get(service) else return Limits {}
  Limits { cpu: rule.max_cpu_millicores, memory: rule.max_memory_mb }
}

// Whether these are the file's models, in its order and as it describes them.
pub spec fn Fleet.offers(self, models: [Model]) -> Bool {
  models.size == @models.size and every at, entry in @models {
    model = models[at]
    model.name == entry.name
      and model.capacity.cpu == entry.cpu_millicores
      and model.capacity.memory == entry.memory_mb
      and model.price == entry.price
      and (every label in entry.labels { model.labels.has(label) })
      and every label in model.labels { entry.labels.any(listed => listed == label) }
  }
}

pub fn Fleet.models_on_offer(self) -> List<Model> {
  claim @offers(result)

  @models.map(entry => Model {
    name: entry.name,
    capacity: Resources { cpu: entry.cpu_millicores, memory: entry.memory_mb },
    labels: Set.of(entry.labels),
    price: entry.price,
  })
}

// Whether these are the file's hosts, in its order and with its names, capacities and labels.
pub spec fn Fleet.describes(self, hosts: [Host]) -> Bool {
  hosts.size == @hosts.size and every at, entry in @hosts { is_listed_as(hosts[at], entry) }
}

spec fn is_listed_as(host: Host, entry: HostEntry) -> Bool {
  host.name == entry.name
    and host.capacity.cpu == entry.cpu_millicores
    and host.capacity.memory == entry.memory_mb
    and (every label in entry.labels { host.labels.has(label) })
    and every label in host.labels { entry.labels.any(listed => listed == label) }
}

spec fn Fleet.has_forecasts(self, host: Host, samples: history.Samples, until: time.Date) -> Bool {
  services = samples.get(host.name)
    else return host.services.is_empty()
      and host.unprojected.is_empty()
      and host.limited.is_empty()
      and host.above_limit.is_empty()
      and host.stopped_early.is_empty()

  (every service, _ in host.services { services.has(service) })
    and (every service in host.unprojected { services.has(service) })
    and (every service in host.limited { services.has(service) })
    and (every service in host.above_limit { services.has(service) })
    and (every service in host.stopped_early { services.has(service) })
    and every service, seen in services {
      @has_forecast(host, service, seen, until)
        and host.stopped_early.has(service) == stops_early(service, seen, samples)
    }
}

// Whether some host has a sample of the service that's at least a week later than all of `seen`.
spec fn stops_early(service: Str, seen: [forecast.Sample], samples: history.Samples) -> Bool {
  any _, services in samples {
    services.get(service) is some(elsewhere) and any later in elsewhere {
      every sample in seen { sample.date.day_number() + 7 <= later.date.day_number() }
    }
  }
}

spec fn Fleet.has_forecast(
  self,
  host: Host,
  service: Str,
  seen: [forecast.Sample],
  until: time.Date,
) -> Bool {
  host.services.get(service) is some(demand)
    and forecast.covers(demand, seen)
    and forecast.predict(seen, until, @limits_for(service)) returns predicted
    and demand == predicted.peak
    and host.unprojected.has(service) == predicted.omits_rise
    and host.limited.has(service) == predicted.is_cut
    and host.above_limit.has(service) == predicted.is_above_limit
}

// Whether this is the row's host, with a forecast for the row's service that's at least as high.
pub spec fn provides_for(host: Host, entry: history.Entry) -> Bool {
  host.name == entry.host
    and host.services.get(entry.service) is some(demand)
    and demand.cpu >= entry.sample.demand.cpu
    and demand.memory >= entry.sample.demand.memory
}

// Returns the hosts in the file's order, each with the forecasts of its services in order of name.
pub fn Fleet.forecast_hosts(self, measured: History, until: time.Date) -> List<Host> fails Problem {
  claim if succeeds { @describes(result) }

  // A host runs just the services that have samples on it, and each is forecast from all of those,
  // under its own rule's limits. It's listed as unprojected exactly if that forecast leaves out a
  // rise, as limited exactly if it was cut, as above a limit exactly if a sample is, and as
  // stopped early exactly if another host has a sample that's a week or more after its last.
  claim if succeeds {
    every host in result { @has_forecasts(host, measured.samples, until) }
  }

  // No row of the history is left out of its host's forecast.
  claim if succeeds {
    every entry in measured.entries {
      any host in result { provides_for(host, entry) }
    }
  }

  // No rule misses a service because of a capital letter.
  claim if succeeds {
    every ruled, _ in @rules {
      every host in result {
        every service, _ in host.services { not differ_in_case(ruled, service) }
      }
    }
  }

  @check_names(measured.samples)
  last_days = history.find_last_days(measured.samples)
  @hosts.map(entry => @forecast_host(entry, measured.samples, last_days, until))
}

fn Fleet.forecast_host(
  self,
  entry: HostEntry,
  samples: history.Samples,
  last_days: history.LastDays,
  until: time.Date,
) -> Host fails Problem {
  proved require history.are_last_days(last_days, samples)

  claim if succeeds {
    is_listed_as(result, entry) and @has_forecasts(result, samples, until)
  }

  var host = Host {
    name: entry.name,
    capacity: Resources { cpu: entry.cpu_millicores, memory: entry.memory_mb },
    labels: Set.of(entry.labels),
  }

  services = samples.get(entry.name) else return host
  names = services.keys().sorted()
  prove every service, _ in services { names.has(service) }
  for at, service in names {
    invariant every done, _ in host.services { services.has(done) }
    invariant every done in host.unprojected { names[..at].has(done) }
    invariant every done in host.limited { names[..at].has(done) }
    invariant every done in host.above_limit { names[..at].has(done) }
    invariant every done in host.stopped_early { names[..at].has(done) }
    invariant every done in names[..at] {
      services.get(done) is some(seen)
        and host.stopped_early.has(done) == stops_early(done, seen, samples)
    }

    invariant every done in names[..at] {
      services.get(done) is some(seen) and @has_forecast(host, done, seen, until)
    }

    if services[service].first_where(sample => sample.date > until) is some(late) {
      fail Problem.history_is_later(late.date)
    }

    predicted = forecast.predict(services[service], until, @limits_for(service)) catch _ {
      fail Problem.forecast_too_large(entry.name, service)
    }

    host.services[service] = predicted.peak
    if predicted.omits_rise { host.unprojected.add(service) }
    if predicted.is_cut { host.limited.add(service) }
    if predicted.is_above_limit { host.above_limit.add(service) }

    cutoff = last_days[service] - min_days_early
    if services[service].all(sample => sample.date.day_number() <= cutoff) {
      host.stopped_early.add(service)
    }
  }

  host
}

fn Fleet.check_names(self, samples: history.Samples) fails Problem {
  claim if succeeds {
    every host, _ in samples {
      any entry in @hosts { entry.name == host }
    }
  }

  claim if succeeds {
    every ruled, _ in @rules {
      every _, services in samples {
        every service, _ in services { not differ_in_case(ruled, service) }
      }
    }
  }

  listed = Set.of(@hosts.map(entry => entry.name))
  var running = Set<Text>()
  for host, services in samples {
    invariant every key, done in samples {
      _rest.has(key) or every service, _ in done { running.has(service) }
    }

    if not listed.has(host) { fail Problem.unknown_host(host) }
    running.extend(services.keys())
  }

  for entry in @hosts {
    if not entry.spare and not samples.has(entry.name) { fail Problem.no_history(entry.name) }
  }

  spellings = Spellings.of(running)

  for service, _ in @rules {
    if spellings.other_than(service) is some(other) { fail Problem.service_case(service, other) }
    if not running.has(service) { fail Problem.unknown_service(service) }
  }
}
