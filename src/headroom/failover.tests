fn host(name: Str, cpu: Size, memory: Size, services: [(Str, Int, Int)] = []) -> Host {
  var made = Host { name, capacity: Resources { cpu, memory } }
  for service in services {
    made.services[service.0] = Demand { cpu: service.1, memory: service.2 }
  }

  made
}

fn anywhere(_service: Str, _from: Host, _to: Host) -> Bool { true }

fn destinations(outcome: Outcome) -> List<Text> {
  outcome.moves.map((service, move) => "{service} to {move.to}")
}

test "a survivor may be filled exactly, but no further" {
  a = host("a", 100, 100, [("web", 60, 70)])
  exact = play_out([a, host("b", 100, 100, [("db", 40, 30)])], 0, anywhere)
  expect exact.is_safe()
  expect exact.moves
    == Map.of_pairs([("web", Move { to: 1, demand: Demand { cpu: 60, memory: 70 } })])

  over = play_out([a, host("b", 100, 100, [("db", 41, 32)])], 0, anywhere)
  expect not over.is_safe()
  expect over.overloads == Map.of_pairs([(1, Resources { cpu: 1, memory: 2 })])
}

test "services are spread over survivors, but none is split" {
  spares = [host("b", 50, 50), host("c", 50, 50)]
  expect play_out([host("a", 99, 99, [("x", 40, 1), ("y", 40, 1)])] + spares, 0, anywhere).is_safe()
  expect play_out([host("a", 99, 99, [("x", 80, 2)])] + spares, 0, anywhere).overloads
    == Map.of_pairs([(1, Resources { cpu: 30 })])
}

test "a rule keeps a service off the host that has room" {
  hosts = [host("a", 9, 9, [("db", 5, 5)]), host("b", 9, 9), host("c", 4, 9)]
  outcome = play_out(hosts, 0, (_, _, to) => to.name != "b")
  expect destinations(outcome) == ["db to 2"]
  expect outcome.overloads == Map.of_pairs([(2, Resources { cpu: 1 })])
}

test "a service with nowhere to go is stranded, and the others still move" {
  hosts = [host("a", 9, 9, [("db", 5, 5), ("web", 1, 1)]), host("b", 9, 9)]
  outcome = play_out(hosts, 0, (service, _, _) => service != "db")
  expect not outcome.is_safe()
  expect outcome.stranded == Map.of_pairs([("db", Demand { cpu: 5, memory: 5 })])
  expect destinations(outcome) == ["web to 1"]
}

test "a survivor that's overloaded by its own forecast spoils every other failure" {
  outcomes = check([host("a", 9, 9, [("db", 10, 1)]), host("b", 99, 99), host("c", 9, 9)], anywhere)
  expect outcomes.map(outcome => outcome.is_safe()) == [true, false, false]
  expect outcomes[2].overloads == Map.of_pairs([(0, Resources { cpu: 1 })])
}

test "a cluster of one host, or of none" {
  expect check([], anywhere).is_empty()
  expect check([host("a", 9, 9)], anywhere)[0].is_safe()
  expect check([host("a", 9, 9, [("idle", 0, 0)])], anywhere)[0].stranded.has("idle")
}
