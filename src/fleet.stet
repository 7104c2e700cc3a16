// The fleet file, which lists the hosts and the placement rules.
//
// A name that doesn't match between this file and the history is refused. It's most likely a typo
// or a partial export, and to skip it would hide a load or a rule, and pass an unsafe cluster.
import json { Json }
import time
import ./headroom/failover { Host }
import ./headroom/forecast
import ./headroom/resources { Resources }
import ./history

pub type Fleet { hosts: List<HostEntry>, rules: Map<Text, Rule> = Map() }
  where not hosts.is_empty(), "needs at least one host"

Fleet is Json

type Name = Text where not it.is_empty(), "can't be empty"

data HostEntry {
  name: Name,
  cpu_millicores: Size,
  memory_mb: Size,
  labels: List<Text> = [],
  spare: Bool = false,  // it's expected to have no history
}

data Rule { needs: List<Text> = [], avoids: List<Text> = [], one_per_host: Bool = false }

pub type Problem =
  | malformed(Text)
  | repeated_host(Text)
  | unknown_label(service: Text, label: Text)
  | unknown_host(Text)
  | unknown_service(Text)
  | no_history(Text)
  | history_is_later(time.Date)
  | forecast_too_large(host: Text, service: Text)

pub Problem is Shown {
  fn text(self) -> Text {
    match self {
      :malformed(reason) => "the fleet file is invalid: {reason}"
      :repeated_host(host) => "the fleet lists host {host} twice"
      :unknown_label(service, label) => "{service} avoids the label {label}, which no host has"
      :unknown_host(host) => "the history has host {host}, which isn't in the fleet"
      :unknown_service(service) => "there's a rule for {service}, which isn't in the history"
      :no_history(host) => "host {host} has no history. If it runs nothing, give it \"spare\": true"
      :history_is_later(date) => "the history has a sample from {date}, which is after --until"
      :forecast_too_large(host, service) =>
        "the forecast for {service} on {host} is above {resources.max_demand.with_commas()}"
    }
  }
}

pub fn Fleet.parse(source: [u8]) -> Fleet fails Problem {
  fleet = json.decode_strict<Fleet>(source) catch e { fail Problem.malformed("{e}") }

  var names = Set<Text>(), labels = Set<Text>()
  for host in fleet.hosts {
    if names.has(host.name) { fail Problem.repeated_host(host.name) }
    names.add(host.name)
    labels.extend(host.labels)
  }

  for service, rule in fleet.rules {
    if rule.avoids.first_where(label => not labels.has(label)) is some(label) {
      fail Problem.unknown_label(service, label)
    }
  }

  fleet
}

// What the rules mean, as README.md's table gives it. Nothing else keeps a service off a host.
pub spec fn Fleet.forbids(self, service: Str, host: Host) -> Bool {
  rule = @rules.get(service) else return false
  lacks_a_label = any label in rule.needs { not host.labels.has(label) }
  has_avoided_label = any label in rule.avoids { host.labels.has(label) }
  lacks_a_label or has_avoided_label or (rule.one_per_host and host.services.has(service))
}

// Whether the rules let `service` move onto `host`.
pub fn Fleet.allows(self, service: Str, host: Host) -> Bool {
  claim result == not @forbids(service, host)

  rule = @rules.get(service) else return true
  rule.needs.all(label => host.labels.has(label))
    and not rule.avoids.any(label => host.labels.has(label))
    and not (rule.one_per_host and host.services.has(service))
}

// Returns the hosts in the file's order, each with the forecasts of its services in order of name.
pub fn Fleet.forecast_hosts(self, samples: history.Samples, until: time.Date) -> List<Host>
    fails Problem {
  @check_names(samples)
  @hosts.map(entry => {
    var host = Host {
      name: entry.name,
      capacity: Resources { cpu: entry.cpu_millicores, memory: entry.memory_mb },
      labels: Set.of(entry.labels),
    }

    services = samples.get(entry.name) else return host
    for service in services.keys().sorted() {
      if services[service].first_where(sample => sample.date > until) is some(late) {
        fail Problem.history_is_later(late.date)
      }

      host.services[service] = forecast.peak(services[service], until) catch _ {
        fail Problem.forecast_too_large(entry.name, service)
      }
    }

    host
  })
}

fn Fleet.check_names(self, samples: history.Samples) fails Problem {
  listed = Set.of(@hosts.map(entry => entry.name))
  var running = Set<Text>()
  for host, services in samples {
    if not listed.has(host) { fail Problem.unknown_host(host) }
    running.extend(services.keys())
  }

  for entry in @hosts {
    if not entry.spare and not samples.has(entry.name) { fail Problem.no_history(entry.name) }
  }

  for service, _ in @rules {
    if not running.has(service) { fail Problem.unknown_service(service) }
  }
}
