// Forecasts each of a fleet's hosts from the history.
import time
import ./early_stops { LastDays, goes_on_elsewhere }
import ./fleet { Fleet, HostEntry }
import ./headroom/failover { Host }
import ./headroom/forecast
import ./headroom/resources { Resources }
import ./history { History }
import ./names { differ_in_case }
import ./problem { Problem }

// `hosts` are in the fleet file's order, each with the forecasts of its services in order of name.
pub data Cluster { fleet: Fleet, hosts: List<Host> }

pub fn Cluster.new(take fleet: Fleet, measured: History, until: time.Date) -> Cluster
    fails Problem {
  claim if succeeds {
    identical(result.fleet, fleet) and describes(fleet, result.hosts)
  }

  // A host runs just the services that have samples on it, and each is forecast from all of those,
  // under its own rule's limits. It's listed as unprojected exactly if that forecast leaves out a
  // rise, as limited exactly if it was cut, as above a limit exactly if a sample is, and as
  // stopped early exactly if another host has a sample that's a week or more after its last.
  claim if succeeds {
    every host in result.hosts { has_forecasts(fleet, host, measured.samples, until) }
  }

  // No row of the history is left out of its host's forecast.
  claim if succeeds {
    every entry in measured.entries {
      any host in result.hosts { provides_for(host, entry) }
    }
  }

  // No rule misses a service because of a capital letter.
  claim if succeeds {
    every ruled, _ in fleet.rules {
      every host in result.hosts {
        every service, _ in host.services { not differ_in_case(ruled, service) }
      }
    }
  }

  fleet.check_names(measured.samples)
  last_days = LastDays.of(measured.samples)
  hosts = fleet.hosts.map(entry => forecast_host(fleet, entry, measured.samples, last_days, until))
  Cluster { fleet, hosts }
}

fn forecast_host(
  fleet: Fleet,
  entry: HostEntry,
  samples: history.Samples,
  last_days: LastDays,
  until: time.Date,
) -> Host fails Problem {
  proved require last_days.are_right(samples)

  claim if succeeds {
    is_listed_as(result, entry) and has_forecasts(fleet, result, samples, until)
  }

  var host = Host {
    name: entry.name,
    capacity: Resources { cpu: entry.cpu_millicores, memory: entry.memory_mb },
    labels: Set.of(entry.labels),
  }

  services = samples.get(entry.name) else return host
  names = services.keys().sorted()
  prove every service, _ in services { names.has(service) }
  for at, service in names {
    invariant every done, _ in host.services { services.has(done) }
    invariant every done in host.unprojected { names[..at].has(done) }
    invariant every done in host.limited { names[..at].has(done) }
    invariant every done in host.above_limit { names[..at].has(done) }
    invariant every done in host.stopped_early { names[..at].has(done) }
    invariant every done in names[..at] {
      services.get(done) is some(seen)
        and host.stopped_early.has(done) == goes_on_elsewhere(done, seen, samples)
    }

    invariant every done in names[..at] {
      services.get(done) is some(seen) and has_forecast(fleet, host, done, seen, until)
    }

    if services[service].first_where(sample => sample.date > until) is some(late) {
      fail Problem.history_is_later(late.date)
    }

    predicted = forecast.predict(services[service], until, fleet.limits_for(service)) catch _ {
      fail Problem.forecast_too_large(entry.name, service)
    }

    host.services[service] = predicted.peak
    if predicted.omits_rise { host.unprojected.add(service) }
    if predicted.is_cut { host.limited.add(service) }
    if predicted.is_above_limit { host.above_limit.add(service) }
    if last_days.stops_early(service, services[service]) { host.stopped_early.add(service) }
  }

  host
}

// Whether these are the file's hosts, in its order and with its names, capacities and labels.
pub spec fn describes(fleet: Fleet, hosts: [Host]) -> Bool {
  hosts.size == fleet.hosts.size
    and every at, entry in fleet.hosts { is_listed_as(hosts[at], entry) }
}

spec fn is_listed_as(host: Host, entry: HostEntry) -> Bool {
  host.name == entry.name
    and host.capacity.cpu == entry.cpu_millicores
    and host.capacity.memory == entry.memory_mb
    and (every label in entry.labels { host.labels.has(label) })
    and every label in host.labels { entry.labels.any(listed => listed == label) }
}

// Whether this is the row's host, with a forecast for the row's service that's at least as high.
pub spec fn provides_for(host: Host, entry: history.Entry) -> Bool {
  host.name == entry.host
    and host.services.get(entry.service) is some(demand)
    and demand.cpu >= entry.sample.demand.cpu
    and demand.memory >= entry.sample.demand.memory
}

spec fn has_forecasts(
  fleet: Fleet,
  host: Host,
  samples: history.Samples,
  until: time.Date,
) -> Bool {
  services = samples.get(host.name)
    else return host.services.is_empty()
      and host.unprojected.is_empty()
      and host.limited.is_empty()
      and host.above_limit.is_empty()
      and host.stopped_early.is_empty()

  (every service, _ in host.services { services.has(service) })
    and (every service in host.unprojected { services.has(service) })
    and (every service in host.limited { services.has(service) })
    and (every service in host.above_limit { services.has(service) })
    and (every service in host.stopped_early { services.has(service) })
    and every service, seen in services {
      has_forecast(fleet, host, service, seen, until)
        and host.stopped_early.has(service) == goes_on_elsewhere(service, seen, samples)
    }
}

spec fn has_forecast(
  fleet: Fleet,
  host: Host,
  service: Str,
  seen: [forecast.Sample],
  until: time.Date,
) -> Bool {
  host.services.get(service) is some(demand)
    and forecast.covers(demand, seen)
    and forecast.predict(seen, until, fleet.limits_for(service)) returns predicted
    and demand == predicted.peak
    and host.unprojected.has(service) == predicted.omits_rise
    and host.limited.has(service) == predicted.is_cut
    and host.above_limit.has(service) == predicted.is_above_limit
}
