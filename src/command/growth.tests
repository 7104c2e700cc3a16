// How the command projects a service's growth.
import server/scenarios { CommandResult }
import /src/main { with_tool }
import ./helpers { host, model, row_on, run_fleet }

test "a fast-growing service keeps its seasonal peak" with scenarios {
  var amounts = List.filled_by(365, day => 100 + 5 * day)
  amounts[30] *= 3
  rows = List.filled_by(365, day => row_on(day, "alder,shop", amounts[day], 512)).join("")

  expected = """
    Forecast peak demand up to 2027-01-31
    host   millicores  capacity   MB  capacity
    alder       6,103     4,000  512     4,096
    birch           0     4,000    0     4,096

    If alder fails: UNSAFE
      birch is overloaded by 2,103 millicores
      The smallest capacity that prevents the overload:
        add 2,103 millicores to birch
    If birch fails: UNSAFE
      alder is overloaded by 2,103 millicores
      The smallest capacity that prevents the overload:
        add 2,103 millicores to alder

    Unsafe failures: 2 of 2.

    """

  with_tool(() => {
    hosts = [host("alder", 4000, 4096), host("birch", 4000, 4096, spare: true)]
    expect run_fleet(hosts, rows, "--until 2027-01-31")
      == CommandResult { exit_code: 1, stdout: expected }
  })
}

test "a season from March to May doesn't hide a year's growth" with scenarios {
  rows = List.filled_by(365, day => {
    factor = if 59 <= day <= 150 { 2 } else { 1 }
    row_on(day, "a,web", factor * (1000 + 3 * day), 100)
  })

  expected = """
    Forecast peak demand up to 2027-12-31
    host  millicores  capacity   MB  capacity
    a          6,374    16,000  100     8,192
    b              0     3,000    0     8,192

    If a fails: UNSAFE
      b is overloaded by 3,374 millicores
      The smallest capacity that prevents the overload:
        add 3,374 millicores to b
    If b fails: safe

    Unsafe failures: 1 of 2.

    """

  with_tool(() => {
    hosts = [host("a", 16_000, 8192), host("b", 3000, 8192, spare: true)]
    expect run_fleet(hosts, rows.join(""), "--until 2027-12-31")
      == CommandResult { exit_code: 1, stdout: expected }
  })
}

test "a season from January 28 to April 28 hides growth, as README.md warns" with scenarios {
  hosts = [host("a", 16_000, 8192), host("b", 4000, 8192, spare: true)]
  models = [model("m", 4000, 8192, 1200)]
  rows = List.filled_by(365, day => {
    factor = if 27 <= day <= 117 { 2 } else { 1 }
    row_on(day, "a,web", factor * (1000 + 3 * day), 100)
  })

  expected = """
    Forecast peak demand up to 2027-12-31
    host  millicores  capacity   MB  capacity
    a          2,702    16,000  100     8,192
    b              0     4,000    0     8,192

    If a fails: safe
    If b fails: safe

    The cluster survives the loss of any one host.

    Plan for every failure:
      No new host is needed.

    """

  with_tool(() => {
    expect run_fleet(hosts, rows.join(""), "--until 2027-12-31 --plan", models: models)
      == CommandResult { exit_code: 0, stdout: expected }
  })
}

test "growth is found behind a season in 120 days, but not in 119 or a late step" with scenarios {
  var rows = ""
  for day in 0..120 {
    memory = (if day < 35 { 2 } else { 1 }) * (1000 + 2 * day)
    rows.add(row_on(245 + day, "a,cache", 100, memory))
    if day != 80 { rows.add(row_on(245 + day, "b,queue", 100, memory)) }
  }

  for day in 0..365 {
    rows.add(row_on(day, "c,shop", if day < 304 { 1000 } else { 2000 }, 100))
  }

  expected = """
    Forecast peak demand up to 2027-06-30
    host  millicores  capacity     MB  capacity
    a            100    16,000  3,071    32,768
    b            100    16,000  2,136    32,768
    c          2,000    16,000    100    32,768

    If a fails: safe
    If b fails: safe
    If c fails: safe

    The cluster survives the loss of any one host.

    """

  with_tool(() => {
    hosts = ["a", "b", "c"].map(name => host(name, 16_000, 32_768))
    expect run_fleet(hosts, rows, "--until 2027-06-30")
      == CommandResult { exit_code: 0, stdout: expected }
  })
}

test "a day's own floor reaches 28 days, and down to a tenth of the later median" with scenarios {
  var rows = ""
  cases = [("at-a-tenth", 200, 28), ("below-a-tenth", 199, 28), ("too-far", 200, 29)]
  for (service, usual, gap) in cases {
    days = [(0, usual), (gap, 900), (2 * gap, usual), (290, 2000), (300, 2000), (310, 2000)]
    for (day, cpu) in days { rows.add(row_on(day, "alder,{service}", cpu, 64)) }
  }

  expected = """
    Forecast peak demand up to 2027-01-04
    host   millicores  capacity   MB  capacity
    alder      16,096    30,000  192     4,096
    birch           0    30,000    0     4,096

    If alder fails: safe
      at-a-tenth moves to birch (11,025 millicores, 64 MB)
      below-a-tenth moves to birch (2,535 millicores, 64 MB)
      too-far moves to birch (2,536 millicores, 64 MB)
    If birch fails: safe

    The cluster survives the loss of any one host.

    """

  with_tool(() => {
    hosts = [host("alder", 30_000, 4096), host("birch", 30_000, 4096, spare: true)]
    expect run_fleet(hosts, rows, "--until 2027-01-04 --moves")
      == CommandResult { exit_code: 0, stdout: expected }
  })
}

test "a short history's rise is left out, and the report says where" with scenarios {
  rows = """
    2027-01-05,birch,web,1000,512
    2027-01-06,birch,web,1100,512
    2026-01-01,alder,new,100,200
    2026-01-28,alder,new,100,300
    2026-01-01,alder,month,100,64
    2026-01-29,alder,month,128,64
    2026-01-01,alder,falling,300,64
    2026-01-06,alder,falling,200,64
    2026-01-01,alder,api,10,64
    2026-01-02,alder,api,20,64
    """

  expected = """
    Forecast peak demand up to 2027-11-30
    host   millicores  capacity   MB  capacity
    birch       1,100     4,000  512     4,096
    alder       1,218     4,000  492     4,096

    Growth isn't projected on birch (short or mostly idle history): web
    Growth isn't projected on alder (short or mostly idle history): api, new

    If birch fails: safe
      web moves to alder (1,100 millicores, 512 MB)
    If alder fails: safe
      api moves to birch (20 millicores, 64 MB)
      falling moves to birch (300 millicores, 64 MB)
      month moves to birch (798 millicores, 64 MB)
      new moves to birch (100 millicores, 300 MB)

    The cluster survives the loss of any one host.

    """

  with_tool(() => {
    hosts = [host("birch", 4000, 4096), host("alder", 4000, 4096)]
    expect run_fleet(hosts, rows, "--until 2027-11-30 --moves")
      == CommandResult { exit_code: 0, stdout: expected }
  })
}

test "a resource is mostly idle below a hundredth, and the other one still grows" with scenarios {
  var rows = ""
  for (service, busiest, memory) in [("batch", 8000, 100), ("report", 8001, 200)] {
    for day in [0, 50, 100] { rows.add(row_on(day, "alder,{service}", 40, 100)) }
    for (day, cpu) in [(200, 80), (250, busiest), (300, 80)] {
      rows.add(row_on(day, "alder,{service}", cpu, memory))
    }
  }

  expected = """
    Forecast peak demand up to 2027-03-27
    host   millicores  capacity   MB  capacity
    alder      20,001    20,000  443     4,096
    birch           0    20,000    0     4,096

    Growth isn't projected on alder (short or mostly idle history): report

    If alder fails: UNSAFE
      batch moves to birch (12,000 millicores, 100 MB)
      report moves to birch (8,001 millicores, 343 MB)
      birch is overloaded by 1 millicore
      The smallest capacity that prevents the overload:
        add 1 millicore to birch
    If birch fails: UNSAFE
      alder is overloaded by 1 millicore
      The smallest capacity that prevents the overload:
        add 1 millicore to alder

    Unsafe failures: 2 of 2.

    """

  with_tool(() => {
    hosts = [host("alder", 20_000, 4096), host("birch", 20_000, 4096, spare: true)]
    expect run_fleet(hosts, rows, "--until 2027-03-27 --moves")
      == CommandResult { exit_code: 1, stdout: expected }
  })
}
