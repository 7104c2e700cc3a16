import time
import ./cluster { Cluster }
import ./headroom/failover { Host }
import ./history

const three_hosts = """
  "hosts": [
    \{"name": "a", "cpu_millicores": 10, "memory_mb": 20, "labels": ["ssd", "gpu"]},
    \{"name": "b", "cpu_millicores": 10, "memory_mb": 20, "labels": ["ssd"]},
    \{"name": "c", "cpu_millicores": 10, "memory_mb": 20, "spare": true}
  ]
  """

pub const usual_rows = "2026-01-01,b,web,3,4\n2026-01-01,b,db,1,2\n2026-01-01,a,web,5,6"

pub fn with_rules(rules: Str) -> Fleet { Fleet.parse("\{{three_hosts}, \"rules\": {rules}}") }

pub fn cluster_of(fleet: Fleet, rows: Str) -> Cluster {
  var reader = history.Reader.new()
  reader.add_line("date,host,service,cpu_millicores,memory_mb")
  for line in rows.lines() { reader.add_line(line) }
  Cluster.new(fleet, reader.finish(), time.Date { year: 2026, month: 1, day: 31 })
}

pub fn hosts_of(fleet: Fleet, rows: Str) -> List<Host> { cluster_of(fleet, rows).hosts }

test "a mistake in the fleet file is refused" {
  entry = `{"name": "a", "cpu_millicores": 1, "memory_mb": 1}`
  expect Fleet.parse("\{\"hosts\": [{entry}, {entry}]}") fails :repeated_host("a")
  expect Fleet.parse("\{\"hosts\": [{entry.replace("1", "-1")}]}") fails :malformed(_)
  expect Fleet.parse("\{{three_hosts.replace("gpu", " gpu")}}") fails :malformed(_)
  expect Fleet.parse(`{"hosts": []}`) fails :malformed(_)
  expect with_rules(`{"db": {"avoid": ["gpu"]}}`) fails :malformed(_)
  expect with_rules(`{"db": {"needs": ["gpu"]}, "db": {}}`) fails :malformed(_)
  expect with_rules(`{"db": {"avoids": ["tpu"]}}`) fails :unknown_label("db", "tpu")
  expect with_rules(`{"db": {}, "web": {"avoids": ["gpu", "hdd"]}}`) fails :unknown_label(
    "web",
    "hdd",
  )
}

pub const small =
  `{"name": "small", "cpu_millicores": 4, "memory_mb": 8, "labels": ["spot"], "price": 12}`

pub fn with_models(models: [Text], rules: Str = `{}`) -> Fleet {
  with_rules("{rules}, \"models\": [{models.join(", ")}]")
}

fn numbered_models(count: Size) -> List<Text> {
  List.filled_by(count, at => small.replace("small", "m{at}"))
}

test "models are read in the file's order, and may be left out" {
  plain = `{"name": "a", "cpu_millicores": 0, "memory_mb": 1, "price": 1000000000}`
  expect with_models([small, plain]).models_on_offer() == [
    Model {
      name: "small",
      capacity: Resources { cpu: 4, memory: 8 },
      labels: Set.of(["spot"]),
      price: 12,
    },
    Model { name: "a", capacity: Resources { memory: 1 }, price: 1_000_000_000 },
  ]

  expect with_models(numbered_models(6)).models_on_offer().size == 6
  expect with_models([]).models_on_offer().is_empty()
  expect with_rules(`{}`).models_on_offer().is_empty()
}

test "a mistake in a model is refused" {
  (good, bad) = each(
    ("small", ""),
    ("small", "small "),
    ("spot", " spot"),
    ("4", "-4"),
    ("8", "8.5"),
    ("12", "0"),
    ("12", "1000000001"),
    ("12", "12.5"),
    ("12", `"12"`),
    (`, "price": 12`, ""),
    ("12", `12, "spare": true`),
  )

  expect with_models([small.replace(good, bad)]) fails :malformed(_)
}

test "a seventh model is refused, and so are two with one name" {
  expect with_models(numbered_models(7)) fails :malformed(_)
  expect with_models([small] + numbered_models(1) + [small]) fails :repeated_model("small")
}
