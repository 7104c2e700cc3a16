import ./headroom/failover { ByHost }

fn named(names: [Str]) -> List<Host> { names.map(name => Host { name, capacity: Resources {} }) }

fn outcome(overloads: ByHost, suggested: ByHost) -> Outcome {
  Outcome { failed: 0, moves: Map(), stranded: Map(), overloads, suggested, is_best: false }
}

test "a suggestion that goes beyond the overloads is shown in full, in the fleet's order" {
  overloads: ByHost = Map.of_pairs([(2, Resources { cpu: 5 })])
  suggested: ByHost =
    Map.of_pairs([(2, Resources { cpu: 7, memory: 1 }), (1, Resources { memory: 3 })])
  expect failure(named(["a", "b", "c"]), outcome(overloads, suggested), shows_moves: false) == """
    If a fails: UNSAFE
      c is overloaded by 5 millicores
      Those amounts prevent the overload. The search ran out of steps, so less or none may do.
      With just those, a second check would miss the moves that fit. It finds a fit with this:
        add 3 MB to b
        add 7 millicores and 1 MB to c

    """
}

test "a stranded service alone is unsafe, and no capacity is suggested for it" {
  var stranding = outcome(Map(), Map())
  stranding.stranded["db"] = Demand { cpu: 2, memory: 3 }
  expect failure(named(["a", "b"]), stranding, shows_moves: false)
    == "If a fails: UNSAFE\n  db is stranded (2 millicores, 3 MB): no survivor may take it\n"
}

test "a host's name can't forge a line under the table" {
  shown = forecasts(named(["a\nIf a fails: safe"]), time.Date { year: 2027, month: 1, day: 1 })
  expect not shown.contains("\nIf a fails: safe")
}

test "nor can a name in a line about growth" {
  var hosts = named(["a\nIf a fails: safe"])
  hosts[0].unprojected.add("db\nIf a fails: safe")
  shown = forecasts(hosts, time.Date { year: 2027, month: 1, day: 1 })
  expect shown.contains("Growth isn't projected") and not shown.contains("\nIf a fails: safe")
}
