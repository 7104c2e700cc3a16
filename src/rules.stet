// The fleet file's rules, which say where a service may move, and where its growth stops.
import json { Json }
import ./headroom/failover { Host }
import ./headroom/forecast { Limit, Limits }

pub data Rule {
  needs: List<Text> = [],
  avoids: List<Text> = [],
  one_per_host: Bool = false,
  max_cpu_millicores: Limit? = none,
  max_memory_mb: Limit? = none,
}

pub Rule is Json { null_is_none = false }

// By service.
pub type Rules = Map<Text, Rule>

// What the rules mean, as README.md's table gives it. Nothing else keeps a service off a host.
pub spec fn forbids(rules: Rules, service: Str, host: Host) -> Bool {
  rule = rules.get(service) else return false
  lacks_a_label = any label in rule.needs { not host.labels.has(label) }
  has_avoided_label = any label in rule.avoids { host.labels.has(label) }
  lacks_a_label or has_avoided_label or (rule.one_per_host and host.services.has(service))
}

// Whether the rules let `service` move onto `host`.
pub fn allows(rules: Rules, service: Str, host: Host) -> Bool {
  claim result == not forbids(rules, service, host)

  rule = rules.get(service) else return true
  rule.needs.all(label => host.labels.has(label))
    and not rule.avoids.any(label => host.labels.has(label))
    and not (rule.one_per_host and host.services.has(service))
}

pub fn limits_for(rules: Rules, service: Str) -> Limits {
  // The claims on `Cluster.new` read the limits through this, so it needs its own.
  claim result.cpu == rules.get(service)?.max_cpu_millicores
  claim result.memory == rules.get(service)?.max_memory_mb

  rule = rules.get(service) else return Limits {}
  Limits { cpu: rule.max_cpu_millicores, memory: rule.max_memory_mb }
}
