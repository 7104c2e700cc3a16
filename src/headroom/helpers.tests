// Hosts and placement rules for the library's tests.
import ./failover { Host }
import ./resources { Demand, Resources }

// Each of `services` is a name, with its millicores and its megabytes.
pub fn host(name: Str, cpu: Size, memory: Size, services: [(Str, Int, Int)] = []) -> Host {
  var made = Host { name, capacity: Resources { cpu, memory } }
  for service in services {
    made.services[service.0] = Demand { cpu: service.1, memory: service.2 }
  }

  made
}

pub fn anywhere(_service: Str, _from: Host, _to: Host) -> Bool { true }

// Keeps a service such as db off the hosts that have the label "no db".
pub fn by_label(service: Str, _from: Host, to: Host) -> Bool { not to.labels.has("no {service}") }
