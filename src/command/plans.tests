// What --plan says to buy.
import server/scenarios { CommandResult }
import /src/main { with_tool }
import ./helpers { host, model, refused, run_fleet }

// Returns what --plan adds to the report after a blank line, and checks that it changes nothing
// else. Each of `services` is a row without its date.
fn planned(
  hosts: [Text],
  models: [Text],
  services: [Str],
  rules: Str = `{}`,
  options: Str = "",
) -> Text {
  rows = services.map(service => "2026-11-27,{service}\n").join("")
  usual = "--until 2027-11-30 {options}".trim()
  before = run_fleet(hosts, rows, usual, rules, models)
  ran = run_fleet(hosts, rows, "{usual} --plan", rules, models)
  expect ran.exit_code == before.exit_code and ran.stderr == ""
  ran.stdout.strip_prefix("{before.stdout}\n") else panic("the report comes first")
}

test "a safe cluster needs no new host" with scenarios {
  with_tool(() => {
    hosts = [host("a", 9, 4096), host("b", 9, 4096, spare: true)]
    expect planned(hosts, [model("m", 9, 9, 1)], ["a,web,9,9"])
      == "Plan for every failure:\n  No new host is needed.\n"
  })
}

test "two small hosts are bought if they cost less than a large one" with scenarios {
  hosts = [host("alder", 8000, 16_384), host("birch", 8000, 16_384), host("cedar", 8000, 16_384)]
  models = [model("large", 8000, 16_384, 3000), model("small", 4000, 8192, 1200)]
  services = [
    "alder,api,3500,4096", "alder,web,3400,4096", "birch,db,4000,8192", "birch,queue,2500,2048",
    "cedar,cache,3000,8192", "cedar,search,3100,4096",
  ]

  expected = """
    Plan for every failure:
      buy 2 of small at 1,200 each
      The cheapest order costs 2,400.

    """

  with_tool(() => { expect planned(hosts, models, services) == expected })
}

test "new hosts obey the rules, and give a stranded service a home" with scenarios {
  hosts = [host("alder", 8000, 16_384, `["ssd"]`), host("birch", 8000, 16_384)]
  models = [
    model("cheap", 8000, 16_384, 400, `["spot"]`),
    model("plain", 4000, 8192, 1200),
    model("fast", 4000, 16_384, 2000, `["ssd"]`),
  ]
  services = [
    "alder,db,3000,12288", "alder,web,3500,2048", "birch,batch,2000,4096", "birch,web,3000,2048",
  ]
  rules = `{"db": {"needs": ["ssd"]}, "web": {"avoids": ["spot"]}}`

  expected = """
    Plan for every failure:
      buy 1 of plain at 1,200 each
      buy 1 of fast at 2,000 each
      The cheapest order costs 3,200.

    """

  with_tool(() => { expect planned(hosts, models, services, rules) == expected })
}

test "an upgrade alone may be the whole plan" with scenarios {
  hosts = [host("alder", 4000, 8192), host("birch", 16_000, 32_768), host("cedar", 16_000, 32_768)]
  models = [model("small", 4000, 8192, 1200)]
  services = [
    "alder,api,2500,5120", "alder,web,2000,4096", "birch,db,6000,16384", "cedar,cache,2000,8192",
  ]

  expected = """
    Plan for every failure:
      add 500 millicores and 1,024 MB to alder
      No new host is needed.

    """

  with_tool(() => { expect planned(hosts, models, services) == expected })
}

test "a tie goes to the fewest hosts, and then to the first model" with scenarios {
  hosts = [host("alder", 8000, 16_384), host("birch", 3000, 16_384), host("cedar", 8000, 16_384)]
  models = [
    model("half", 3000, 8192, 600),
    model("zinc", 6000, 16_384, 1200),
    model("amber", 7000, 16_384, 1200),
  ]
  services = [
    "alder,api,3000,2048", "alder,web,3000,2048", "birch,queue,2001,1024", "birch,web,1000,1024",
    "cedar,cache,2600,4096", "cedar,web,2900,2048",
  ]
  rules = `{"web": {"one_per_host": true}}`

  expected = """
    Plan for every failure:
      add 1 millicore to birch
      buy 1 of zinc at 1,200 each
      The cheapest order costs 1,200.

    """

  with_tool(() => {
    expect planned(hosts, models, services, rules, options: "--moves") == expected
  })
}

test "a plan uses the cut forecast" with scenarios {
  hosts = [host("alder", 3500, 8192, `["ssd"]`), host("birch", 4000, 8192)]
  models = [
    model("small", 4000, 8192, 1200, `["ssd"]`),
    model("large", 16_000, 32_768, 4000, `["ssd"]`),
  ]
  rules = `{"db": {"needs": ["ssd"], "max_cpu_millicores": 4000}}`
  rows = """
    2026-06-01,alder,db,1000,4096
    2026-12-01,alder,db,3000,4096
    2026-12-15,birch,web,1000,1024
    """

  expected = """
    Forecast peak demand up to 2027-11-30
    host   millicores  capacity     MB  capacity
    alder       4,000     3,500  4,096     8,192
    birch       1,000     4,000  1,024     8,192

    Growth stops at a limit on alder: db

    If alder fails: UNSAFE
      db is stranded (4,000 millicores, 4,096 MB): no survivor may take it
    If birch fails: UNSAFE
      alder is overloaded by 1,500 millicores
      The smallest capacity that prevents the overload:
        add 1,500 millicores to alder

    Unsafe failures: 2 of 2.

    Plan for every failure:
      add 500 millicores to alder
      buy 1 of small at 1,200 each
      The cheapest order costs 1,200.

    """

  with_tool(() => {
    expect run_fleet(hosts, rows, "--until 2027-11-30 --plan", rules, models)
      == CommandResult { exit_code: 1, stdout: expected }
  })
}

test "services that fit nowhere are named" with scenarios {
  hosts = [host("birch", 8000, 65_536), host("alder", 8000, 16_384, `["gpu"]`)]
  models = [model("small", 4000, 8192, 1200), model("tiny-gpu", 1000, 8192, 900, `["gpu"]`)]
  services = [
    "birch,web,1000,1024", "birch,db,2000,32768", "birch,cache,500,20000", "alder,train,3000,4096",
    "alder,api,1000,1024",
  ]
  rules = `{"train": {"needs": ["gpu"]}}`

  expected = """
    No order of up to 8 hosts makes every failure safe.
      cache on birch fits on no survivor or model
      db on birch fits on no survivor or model
      train on alder fits on no survivor or model

    """

  with_tool(() => { expect planned(hosts, models, services, rules) == expected })
}

test "there may be no order, though each service fits on a model" with scenarios {
  hosts = [host("alder", 9000, 16_384)]
  models = [model("tiny", 1000, 2048, 100)]
  services = [
    "alder,job1,1000,1024", "alder,job2,1000,1024", "alder,job3,1000,1024", "alder,job4,1000,1024",
    "alder,job5,1000,1024", "alder,job6,1000,1024", "alder,job7,1000,1024", "alder,job8,1000,1024",
    "alder,job9,1000,1024",
  ]

  expected = """
    No order of up to 8 hosts makes every failure safe.

    """

  with_tool(() => { expect planned(hosts, models, services) == expected })
}

test "an order isn't called the cheapest if a search ran out of steps" with scenarios {
  hosts = [host("alder", 16_000, 16_384), host("birch", 7000, 16_384, spare: true)]
  models = [model("seven", 7000, 16_384, 1000), model("eight", 8000, 16_384, 1300)]
  services = [
    "alder,a,3000,100", "alder,b,3000,100", "alder,c,2000,100", "alder,d,2000,100",
    "alder,e,2000,100", "alder,f,2000,100",
  ]

  expected = """
    Plan for every failure:
      buy 1 of eight at 1,300 each
      This order costs 1,300. The search ran out of steps, so a cheaper one may do.

    """

  with_tool(() => {
    expect planned(hosts, models, services, options: "--steps 0") == expected
  })
}

test "a search that runs out of steps doesn't say that no order exists" with scenarios {
  // Each new host has room for just one of these, though the totals allow for them all.
  services = ["1", "2", "3", "4", "5", "6", "7", "8", "9"].map(name => "a,job{name},600,0")
  rows = services.map(service => service[..])
  models = [model("m", 1000, 0, 1)]

  with_tool(() => {
    expect planned([host("a", 9000, 4096)], models, rows, options: "--steps 0")
      == "No order was found. The search ran out of steps, so one may exist.\n"
    expect planned([host("a", 9000, 4096)], models, rows)
      == "No order of up to 8 hosts makes every failure safe.\n"
  })
}

test "a lone host strands every service, and its plan is in doubt with no steps" with scenarios {
  rows = List.filled_by(9, at => "2026-11-27,a,job{at + 1},600,10\n").join("")
  models = [model("m", 1000, 1024, 100)]

  expected = """
    Forecast peak demand up to 2027-11-30
    host  millicores  capacity  MB  capacity
    a          5,400     9,000  90     8,192

    If a fails: UNSAFE
      job1 is stranded (600 millicores, 10 MB): no survivor may take it
      job2 is stranded (600 millicores, 10 MB): no survivor may take it
      job3 is stranded (600 millicores, 10 MB): no survivor may take it
      job4 is stranded (600 millicores, 10 MB): no survivor may take it
      job5 is stranded (600 millicores, 10 MB): no survivor may take it
      job6 is stranded (600 millicores, 10 MB): no survivor may take it
      job7 is stranded (600 millicores, 10 MB): no survivor may take it
      job8 is stranded (600 millicores, 10 MB): no survivor may take it
      job9 is stranded (600 millicores, 10 MB): no survivor may take it

    Unsafe failures: 1 of 1.

    No order was found. The search ran out of steps, so one may exist.

    """

  with_tool(() => {
    options = "--until 2027-11-30 --plan --steps 0"
    expect run_fleet([host("a", 9000, 8192)], rows, options, models: models)
      == CommandResult { exit_code: 1, stdout: expected }
  })
}

test "--plan is refused without models, and a bad model is refused without --plan" with scenarios {
  with_tool(() => {
    expect run_fleet([host("a", 1, 4096, spare: true)], "", "--until 2027-12-31 --plan")
      == refused(`--plan needs at least one model in the fleet file's "models"`)

    twice = [model("m", 1, 1, 1), model("m", 2, 2, 2)]
    expect run_fleet([host("a", 1, 4096, spare: true)], "", "--until 2027-12-31", models: twice)
      == refused("the fleet lists model m twice")
  })
}
