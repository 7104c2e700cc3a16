import ./fleet { hosts_of, small, usual_rows, with_models, with_rules }
import ./rules { allows }

test "a name in another case is refused with both spellings, even if only a rule has it" {
  expect with_rules(`{"db": {"avoids": ["GPU"]}}`) fails :label_case("db", "GPU", :host, "gpu")
  expect with_rules(`{"db": {"needs": ["gpu", "SSD"]}}`) fails :label_case(
    "db",
    "SSD",
    :host,
    "ssd",
  )
  expect with_rules(`{"db": {}, "web": {"avoids": ["gpu", "SSD"]}}`) fails :label_case(
    "web",
    "SSD",
    :host,
    "ssd",
  )
  expect hosts_of(with_rules(`{"DB": {}}`), usual_rows) fails :service_case("DB", "db")
}

test "two spellings are refused even if each has a rule" {
  fleet = with_rules(`{"db": {}, "Db": {}}`)
  expect hosts_of(fleet, "{usual_rows}\n2026-01-01,a,Db,1,1") fails :service_case("db", "Db")
}

test "names only clash if they differ in the case of A to Z" {
  rows = "{usual_rows}\n2026-01-01,a,café,1,1\n2026-01-01,a,cafÉ,1,1"
  expect hosts_of(with_rules(`{"café": {}}`), rows)[0].services.size == 3
  expect hosts_of(with_rules(`{"Café": {}}`), rows) fails :service_case("Café", "café")
}

test "a history that doesn't match the fleet is refused" {
  fleet = with_rules(`{}`)
  expect hosts_of(fleet, "{usual_rows}\n2026-01-01,d,web,1,1") fails :unknown_host("d")
  expect hosts_of(fleet, "2026-01-01,a,web,1,1") fails :no_history("b")
  expect hosts_of(with_rules(`{"bd": {}}`), usual_rows) fails :unknown_service("bd")
}

test "the name of a service with a limit is checked as for any rule" {
  limit = `{"max_memory_mb": 9}`
  expect hosts_of(with_rules("\{\"bd\": {limit}}"), usual_rows) fails :unknown_service("bd")
  expect hosts_of(with_rules("\{\"DB\": {limit}}"), usual_rows) fails :service_case("DB", "db")
}

test "a rule may avoid a label that only a model has, but not in another case" {
  expect with_models([small], `{"db": {"avoids": ["spot"]}}`).rules.has("db")
  expect with_models([small], `{"db": {"avoids": ["spot", "tpu"]}}`) fails :unknown_label(
    "db",
    "tpu",
  )

  rules = each(`{"db": {"avoids": ["Spot"]}}`, `{"db": {"needs": ["Spot"]}}`)
  expect with_models([small], rules) fails :label_case("db", "Spot", :model, "spot")
}

test "a rule's labels are checked against the hosts' before the models'" {
  rules = `{"db": {"needs": ["Spot"], "avoids": ["tpu", "GPU"]}}`
  expect with_models([small], rules) fails :label_case("db", "GPU", :host, "gpu")
}

// Returns the moves that the rules allow, as positions, or none if the input is refused. `files`
// has the fleet and then the rows, on lines of their own.
fn allowed_moves(files: Str) -> List<(Size, Size)>? {
  (source, rows) = files.cut('\n')
  fleet = Fleet.parse(source) catch _ { return none }
  hosts = hosts_of(fleet, rows else "") catch _ { return none }
  var moves = List<(Size, Size)>()
  for from, failed in hosts {
    for to, host in hosts {
      if failed.services.any((service, _) => allows(fleet.rules, service, host)) {
        moves.push((from, to))
      }
    }
  }

  moves
}

// Returns files for `allowed_moves` with each kind of rule, in which every name is between < and >.
fn marked_files() -> List<Text> {
  hosts = [("a", "ssd"), ("b", "spot"), ("c", "spot")].map(((name, label)) => {
    "\{\"name\": \"<{name}>\", \"labels\": [\"<{label}>\"], \"cpu_millicores\": 1, \"memory_mb\": 1}"
  })

  rows = ["a", "b", "c"].map(host => "2026-01-01,<{host}>,<db>,1,1").join("\n")
  [`"needs": ["<ssd>"]`, `"avoids": ["<spot>"]`, `"one_per_host": true`].map(rule => {
    "\{\"hosts\": [{hosts.join(", ")}], \"rules\": \{\"<db>\": \{{rule}}}}\n{rows}"
  })
}

fn unmarked(marked: Str) -> Text { marked.replace("<", "").replace(">", "") }

test "space around any one name never lets a service past its rule" {
  marked = each(marked_files())
  usual = allowed_moves(unmarked(marked)) else panic("it's accepted")

  // Each mark is at one end of a name, and takes its turn to be a space.
  space = each(" ", "\u{a0}", "\u{3000}")
  for at, byte in marked.bytes {
    if byte is not '<' | '>' { continue }
    padded = unmarked("{marked[..at]}{space}{marked[at + 1..]}")
    if allowed_moves(padded) is some(moves) { expect moves.all(move => usual.has(move)) }
  }
}

test "a capital in any one name is refused, or changes nothing about where a service may go" {
  marked = each(marked_files())
  usual = allowed_moves(unmarked(marked)) else panic("it's accepted")

  // Each letter of each name takes its turn to be a capital.
  var is_in_name = false
  for at, byte in marked.bytes {
    if byte is '<' | '>' {
      is_in_name = byte == '<'
    } else if is_in_name {
      changed = unmarked("{marked[..at]}{marked[at..at + 1].upper_ascii()}{marked[at + 1..]}")
      if allowed_moves(changed) is some(moves) { expect moves == usual }
    }
  }
}
