import ./fleet { hosts_of, usual_rows, with_rules }

// Returns the hosts that db may move onto.
fn allowed_by(rules: Str) -> Text {
  fleet = with_rules(rules)
  hosts_of(fleet, usual_rows)
    .filter(host => allows(fleet.rules, "db", host))
    .map(host => host.name)
    .join("")
}

test "each kind of rule keeps a service off the right hosts, alone and with the others" {
  expect allowed_by(`{"web": {"needs": ["gpu"]}}`) == "abc"
  expect allowed_by(`{"db": {"needs": ["ssd"]}}`) == "ab"
  expect allowed_by(`{"db": {"needs": ["ssd", "gpu"]}}`) == "a"
  expect allowed_by(`{"db": {"needs": ["tape"]}}`) == ""
  expect allowed_by(`{"db": {"avoids": ["gpu"]}}`) == "bc"
  expect allowed_by(`{"db": {"avoids": ["gpu", "ssd"]}}`) == "c"
  expect allowed_by(`{"db": {"one_per_host": true}}`) == "ac"
  expect allowed_by(`{"db": {"needs": ["ssd"], "avoids": ["gpu"], "one_per_host": true}}`) == ""
}

test "a limit keeps a service off no host" {
  expect allowed_by(`{"db": {"max_cpu_millicores": 1, "max_memory_mb": 1000000000}}`) == "abc"
  expect allowed_by(`{"db": {"max_cpu_millicores": 1, "needs": ["gpu"]}}`) == "a"
}

test "a limit that isn't a whole number from 1 to a billion is refused, by its field's name" {
  field = each("max_cpu_millicores", "max_memory_mb")
  bad = each(
    "0",
    "-1",
    "1000000001",
    "99999999999999999999",
    "2.5",
    `"3000"`,
    "null",
    "true",
    "[1]",
  )
  _ = with_rules("\{\"db\": \{\"{field}\": {bad}}}") catch problem {
    expect problem is :malformed(reason) and reason.contains(field)
    return
  }

  panic("it was accepted")
}
