// Forecasts each of a fleet's hosts from the history.
import time
import ./early_stops { LastDays }
import ./fleet { Fleet, HostEntry }
import ./headroom/failover { Host }
import ./headroom/forecast
import ./headroom/resources { Resources }
import ./history { History, Samples }
import ./matching
import ./names { differ_in_case }
import ./notes { Kind, Notes, find_kinds, is_due, is_named }
import ./problem { Problem }
import ./rules { limits_for }

pub data Cluster {
  fleet: Fleet,
  hosts: List<Host>,   // in the fleet file's order, each with its services in order of name
  notes: List<Notes>,  // for each host, what the lines under the table say of it
}

pub fn Cluster.new(take fleet: Fleet, measured: History, until: time.Date) -> Cluster
    fails Problem {
  claim if succeeds {
    identical(result.fleet, fleet) and describes(fleet, result.hosts)
  }

  // A host runs just the services that have samples on it, and each is forecast from all of those,
  // under its own rule's limits. Each kind of line under the table names it exactly if that's due.
  claim if succeeds {
    result.notes.size == result.hosts.size and every at, host in result.hosts {
      has_forecasts(fleet, host, result.notes[at], measured.samples, until)
    }
  }

  // No row of the history is left out of its host's forecast.
  claim if succeeds {
    every entry in measured.entries {
      any host in result.hosts { provides_for(host, entry) }
    }
  }

  // No rule misses a service because of a capital letter.
  claim if succeeds {
    every ruled, _ in fleet.rules {
      every host in result.hosts {
        every service, _ in host.services { not differ_in_case(ruled, service) }
      }
    }
  }

  matching.check_history(fleet, measured.samples)
  last_days = LastDays.of(measured.samples)

  var hosts = List<Host>(), notes = List<Notes>()
  for entry in fleet.hosts {
    made = forecast_host(fleet, entry, measured.samples, last_days, until)
    hosts.push(made.host)
    notes.push(made.notes)
  }

  Cluster { fleet, hosts, notes }
}

data NotedHost { host: Host, notes: Notes }

fn forecast_host(
  fleet: Fleet,
  entry: HostEntry,
  samples: Samples,
  last_days: LastDays,
  until: time.Date,
) -> NotedHost fails Problem {
  proved require last_days.are_right(samples)

  claim if succeeds {
    is_listed_as(result.host, entry)
      and has_forecasts(fleet, result.host, result.notes, samples, until)
  }

  var notes = Notes()
  var host = Host {
    name: entry.name,
    capacity: Resources { cpu: entry.cpu_millicores, memory: entry.memory_mb },
    labels: Set.of(entry.labels),
  }

  services = samples.get(entry.name) else return NotedHost { host, notes }
  names = services.keys().sorted()
  prove every service, _ in services { names.has(service) }
  for at, service in names {
    invariant every done, _ in host.services { services.has(done) }
    invariant every done, _ in notes { names[..at].has(done) }
    invariant every done in names[..at] {
      services.get(done) is some(seen)
        and has_forecast(fleet, host, notes, done, seen, samples, until)
    }

    seen = services[service]
    if seen.first_where(sample => sample.date > until) is some(late) {
      fail Problem.history_is_later(late.date)
    }

    predicted = forecast.predict(seen, until, limits_for(fleet.rules, service)) catch _ {
      fail Problem.forecast_too_large(entry.name, service)
    }

    host.services[service] = predicted.peak
    kinds = find_kinds(service, seen, predicted, last_days)
    if not kinds.is_empty() { notes[service] = kinds }
  }

  NotedHost { host, notes }
}

// Whether these are the file's hosts, in its order and with its names, capacities and labels.
pub spec fn describes(fleet: Fleet, hosts: [Host]) -> Bool {
  hosts.size == fleet.hosts.size
    and every at, entry in fleet.hosts { is_listed_as(hosts[at], entry) }
}

spec fn is_listed_as(host: Host, entry: HostEntry) -> Bool {
  host.name == entry.name
    and host.capacity.cpu == entry.cpu_millicores
    and host.capacity.memory == entry.memory_mb
    and (every label in entry.labels { host.labels.has(label) })
    and every label in host.labels { entry.labels.any(listed => listed == label) }
}

// Whether this is the row's host, with a forecast for the row's service that's at least as high.
pub spec fn provides_for(host: Host, entry: history.Entry) -> Bool {
  host.name == entry.host
    and host.services.get(entry.service) is some(demand)
    and demand.cpu >= entry.sample.demand.cpu
    and demand.memory >= entry.sample.demand.memory
}

spec fn has_forecasts(
  fleet: Fleet,
  host: Host,
  notes: Notes,
  samples: Samples,
  until: time.Date,
) -> Bool {
  services = samples.get(host.name) else return host.services.is_empty() and notes.is_empty()
  (every service, _ in host.services { services.has(service) })
    and (every service, _ in notes { services.has(service) })
    and every service, seen in services {
      has_forecast(fleet, host, notes, service, seen, samples, until)
    }
}

spec fn has_forecast(
  fleet: Fleet,
  host: Host,
  notes: Notes,
  service: Str,
  seen: [forecast.Sample],
  samples: Samples,
  until: time.Date,
) -> Bool {
  host.services.get(service) is some(demand)
    and forecast.covers(demand, seen)
    and forecast.predict(seen, until, limits_for(fleet.rules, service)) returns predicted
    and demand == predicted.peak
    and every kind: Kind {
      is_named(notes, service, kind) == is_due(kind, service, seen, predicted, samples)
    }
}
