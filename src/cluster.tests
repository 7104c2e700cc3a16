import ./fleet { cluster_of, hosts_of, usual_rows, with_rules }
import ./headroom/resources { Demand }

test "each host gets its own services' forecasts" {
  hosts = hosts_of(with_rules(`{}`), usual_rows)
  expect hosts.map(host => host.services.keys().join(" ")) == ["web", "db web", ""]
  expect hosts[1].services["web"] == Demand { cpu: 3, memory: 4 }
  expect hosts[1].capacity == Resources { cpu: 10, memory: 20 }
}

test "a spare host that does have history carries that load" {
  hosts = hosts_of(with_rules(`{}`), "{usual_rows}\n2026-01-01,c,db,7,8")
  expect hosts[2].load() == Resources { cpu: 7, memory: 8 }
}

test "a history that can't be forecast is refused" {
  fleet = with_rules(`{}`)
  expect hosts_of(fleet, "{usual_rows}\n2026-01-31,a,web,5,6").size == 3
  expect hosts_of(fleet, "{usual_rows}\n2026-02-01,a,web,5,6") fails :history_is_later(_)
  expect hosts_of(fleet, "2026-02-01,a,web,5,6\n{usual_rows}") fails :history_is_later(_)
  expect hosts_of(fleet, "{usual_rows}\n2026-01-29,a,web,990000000,6") fails :forecast_too_large(
    "a",
    "web",
  )
}

// Two services that grow on host a, and one of them more slowly on host b.
const growing_rows = """
  2026-01-01,a,db,100,1000
  2026-01-29,a,db,380,1280
  2026-01-01,a,web,100,1000
  2026-01-29,a,web,380,1280
  2026-01-01,b,db,100,1000
  2026-01-29,b,db,128,1028
  """

test "a limit cuts just its own service and resource, on each host where they're above it" {
  (rules, expected) = each(
    (`{"db": {"max_cpu_millicores": 390}}`, Demand { cpu: 390, memory: 1300 }),
    (`{"db": {"max_memory_mb": 1290}}`, Demand { cpu: 400, memory: 1290 }),
  )

  Cluster { hosts, notes, .. } = cluster_of(with_rules(rules), growing_rows)
  expect hosts[0].services["db"] == expected
  expect hosts[0].services["web"] == Demand { cpu: 400, memory: 1300 }
  expect hosts[1].services["db"] == Demand { cpu: 130, memory: 1030 }
  expect notes.map(named => named.keys().join(" ")) == ["db", "", ""]
  expect notes[0]["db"] == [:is_cut]
}
