// These tests run the real main on a simulated machine.
import server/scenarios { CommandResult, run_command, start_command }

const example_fleet: [u8] = embed "../example/fleet.json"
const example_history: [u8] = embed "../example/history.csv"

const header = "date,host,service,cpu_millicores,memory_mb\n"

fn with_tool(scene: fn()) {
  scenarios.run(main, autostart: false, files: [], () => {
    scenarios.write_file("fleet.json", example_fleet)
    scenarios.write_file("history.csv", example_history)
    scene()
  })
}

// Checks the example's fleet against other rows of history.
fn run_with_rows(rows: Str, options: Str = "") -> CommandResult {
  run_command("fleet.json - --until 2027-01-31 {options}".trim(), input: "{header}{rows}")
}

// Checks a fleet of the test's own, which is made by `host` and `model`.
fn run_fleet(
  hosts: [Text],
  rows: Str,
  options: Str,
  rules: Str = `{}`,
  models: [Text] = [],
) -> CommandResult {
  write_fleet(hosts, rules, models)
  run_command("fleet.json - {options}", input: "{header}{rows}")
}

fn write_fleet(hosts: [Text], rules: Str = `{}`, models: [Text] = []) {
  on_offer = if models.is_empty() { "" } else { ", \"models\": [{models.join(", ")}]" }
  scenarios.write_file(
    "fleet.json",
    "\{\"hosts\": [{hosts.join(", ")}], \"rules\": {rules}{on_offer}}",
  )
}

// A host's entry in the fleet file.
fn host(name: Str, cpu: Int, memory: Int, labels: Str = "[]", spare: Bool = false) -> Text {
  entry(name, cpu, memory, labels, if spare { `, "spare": true` } else { "" })
}

// A model's entry in the fleet file.
fn model(name: Str, cpu: Int, memory: Int, price: Int, labels: Str = "[]") -> Text {
  entry(name, cpu, memory, labels, ", \"price\": {price}")
}

fn entry(name: Str, cpu: Int, memory: Int, labels: Str, more: Str) -> Text {
  capacity = "\"cpu_millicores\": {cpu}, \"memory_mb\": {memory}"
  "\{\"name\": \"{name}\", {capacity}, \"labels\": {labels}{more}}"
}

// A row for a day that's counted from 2026-01-01, which is day 0.
fn row_on(day: Int, host_and_service: Str, cpu: Int, memory: Int) -> Text {
  date = time.Date.from_day_number(time.Date { year: 2026, month: 1, day: 1 }.day_number() + day)
  "{date},{host_and_service},{cpu},{memory}\n"
}

fn refused(message: Str) -> CommandResult {
  CommandResult { exit_code: 2, stderr: "headroom: {message}\n" }
}

test "the example in the README" with scenarios {
  expected = """
    Forecast peak demand up to 2027-12-31
    host   millicores  capacity      MB  capacity
    alder       4,500     8,000  18,048    32,768
    birch       5,268     8,000  10,048    24,576
    cedar       2,900     8,000   3,072    16,384

    If alder fails: UNSAFE
      birch is overloaded by 1,472 MB
      The smallest capacity that prevents the overload:
        add 1,472 MB to birch
    If birch fails: safe
    If cedar fails: safe

    Unsafe failures: 1 of 3.

    """

  with_tool(() => {
    expect run_command("fleet.json history.csv --until 2027-12-31")
      == CommandResult { exit_code: 1, stdout: expected }

    plan =
      "Plan for every failure:\n  buy 1 of fast at 2,000 each\n  The cheapest order costs 2,000.\n"
    expect run_command("fleet.json history.csv --until 2027-12-31 --plan")
      == CommandResult { exit_code: 1, stdout: "{expected}\n{plan}" }
  })
}

test "the example passes with the suggested memory, and not with a megabyte less" with scenarios {
  with_tool(() => {
    scenarios.write_file("fleet.json", example_fleet.replace("24576", "26048"))
    enough = run_command("fleet.json history.csv --until 2027-12-31")
    expect enough.exit_code == 0
    expect enough.stdout.ends_with("\nThe cluster survives the loss of any one host.\n")

    scenarios.write_file("fleet.json", example_fleet.replace("24576", "26047"))
    short = run_command("fleet.json history.csv --until 2027-12-31")
    expect short.exit_code == 1 and short.stdout.contains("add 1 MB to birch\n")
  })
}

test "a fast-growing service keeps its seasonal peak" with scenarios {
  var amounts = List.filled_by(365, day => 100 + 5 * day)
  amounts[30] *= 3
  rows = List.filled_by(365, day => row_on(day, "alder,shop", amounts[day], 512)).join("")

  expected = """
    Forecast peak demand up to 2027-01-31
    host   millicores  capacity   MB  capacity
    alder       6,103     4,000  512     4,096
    birch           0     4,000    0     4,096

    If alder fails: UNSAFE
      birch is overloaded by 2,103 millicores
      The smallest capacity that prevents the overload:
        add 2,103 millicores to birch
    If birch fails: UNSAFE
      alder is overloaded by 2,103 millicores
      The smallest capacity that prevents the overload:
        add 2,103 millicores to alder

    Unsafe failures: 2 of 2.

    """

  with_tool(() => {
    hosts = [host("alder", 4000, 4096), host("birch", 4000, 4096, spare: true)]
    expect run_fleet(hosts, rows, "--until 2027-01-31")
      == CommandResult { exit_code: 1, stdout: expected }
  })
}

test "a season from March to May doesn't hide a year's growth" with scenarios {
  rows = List.filled_by(365, day => {
    factor = if 59 <= day <= 150 { 2 } else { 1 }
    row_on(day, "a,web", factor * (1000 + 3 * day), 100)
  })

  expected = """
    Forecast peak demand up to 2027-12-31
    host  millicores  capacity   MB  capacity
    a          6,374    16,000  100     8,192
    b              0     3,000    0     8,192

    If a fails: UNSAFE
      b is overloaded by 3,374 millicores
      The smallest capacity that prevents the overload:
        add 3,374 millicores to b
    If b fails: safe

    Unsafe failures: 1 of 2.

    """

  with_tool(() => {
    hosts = [host("a", 16_000, 8192), host("b", 3000, 8192, spare: true)]
    expect run_fleet(hosts, rows.join(""), "--until 2027-12-31")
      == CommandResult { exit_code: 1, stdout: expected }
  })
}

test "growth is found behind a season in 120 days, but not in 119 or a late step" with scenarios {
  var rows = ""
  for day in 0..120 {
    memory = (if day < 35 { 2 } else { 1 }) * (1000 + 2 * day)
    rows.add(row_on(245 + day, "a,cache", 100, memory))
    if day != 80 { rows.add(row_on(245 + day, "b,queue", 100, memory)) }
  }

  for day in 0..365 {
    rows.add(row_on(day, "c,shop", if day < 304 { 1000 } else { 2000 }, 100))
  }

  expected = """
    Forecast peak demand up to 2027-06-30
    host  millicores  capacity     MB  capacity
    a            100    16,000  3,071    32,768
    b            100    16,000  2,136    32,768
    c          2,000    16,000    100    32,768

    If a fails: safe
    If b fails: safe
    If c fails: safe

    The cluster survives the loss of any one host.

    """

  with_tool(() => {
    hosts = ["a", "b", "c"].map(name => host(name, 16_000, 32_768))
    expect run_fleet(hosts, rows, "--until 2027-06-30")
      == CommandResult { exit_code: 0, stdout: expected }
  })
}

test "a day's own floor reaches 28 days, and down to a tenth of the later median" with scenarios {
  var rows = ""
  cases = [("at-a-tenth", 200, 28), ("below-a-tenth", 199, 28), ("too-far", 200, 29)]
  for (service, usual, gap) in cases {
    days = [(0, usual), (gap, 900), (2 * gap, usual), (290, 2000), (300, 2000), (310, 2000)]
    for (day, cpu) in days { rows.add(row_on(day, "alder,{service}", cpu, 64)) }
  }

  expected = """
    Forecast peak demand up to 2027-01-04
    host   millicores  capacity   MB  capacity
    alder      16,096    30,000  192     4,096
    birch           0    30,000    0     4,096

    If alder fails: safe
      at-a-tenth moves to birch (11,025 millicores, 64 MB)
      below-a-tenth moves to birch (2,535 millicores, 64 MB)
      too-far moves to birch (2,536 millicores, 64 MB)
    If birch fails: safe

    The cluster survives the loss of any one host.

    """

  with_tool(() => {
    hosts = [host("alder", 30_000, 4096), host("birch", 30_000, 4096, spare: true)]
    expect run_fleet(hosts, rows, "--until 2027-01-04 --moves")
      == CommandResult { exit_code: 0, stdout: expected }
  })
}

test "a short history's rise is left out, and the report says where" with scenarios {
  rows = """
    2027-01-05,birch,web,1000,512
    2027-01-06,birch,web,1100,512
    2026-01-01,alder,new,100,200
    2026-01-28,alder,new,100,300
    2026-01-01,alder,month,100,64
    2026-01-29,alder,month,128,64
    2026-01-01,alder,falling,300,64
    2026-01-06,alder,falling,200,64
    2026-01-01,alder,api,10,64
    2026-01-02,alder,api,20,64
    """

  expected = """
    Forecast peak demand up to 2027-11-30
    host   millicores  capacity   MB  capacity
    birch       1,100     4,000  512     4,096
    alder       1,218     4,000  492     4,096

    Growth isn't projected on birch (short or mostly idle history): web
    Growth isn't projected on alder (short or mostly idle history): api, new

    If birch fails: safe
      web moves to alder (1,100 millicores, 512 MB)
    If alder fails: safe
      api moves to birch (20 millicores, 64 MB)
      falling moves to birch (300 millicores, 64 MB)
      month moves to birch (798 millicores, 64 MB)
      new moves to birch (100 millicores, 300 MB)

    The cluster survives the loss of any one host.

    """

  with_tool(() => {
    hosts = [host("birch", 4000, 4096), host("alder", 4000, 4096)]
    expect run_fleet(hosts, rows, "--until 2027-11-30 --moves")
      == CommandResult { exit_code: 0, stdout: expected }
  })
}

test "a resource is mostly idle below a hundredth, and the other one still grows" with scenarios {
  var rows = ""
  for (service, busiest, memory) in [("batch", 8000, 100), ("report", 8001, 200)] {
    for day in [0, 50, 100] { rows.add(row_on(day, "alder,{service}", 40, 100)) }
    for (day, cpu) in [(200, 80), (250, busiest), (300, 80)] {
      rows.add(row_on(day, "alder,{service}", cpu, memory))
    }
  }

  expected = """
    Forecast peak demand up to 2027-03-27
    host   millicores  capacity   MB  capacity
    alder      20,001    20,000  443     4,096
    birch           0    20,000    0     4,096

    Growth isn't projected on alder (short or mostly idle history): report

    If alder fails: UNSAFE
      batch moves to birch (12,000 millicores, 100 MB)
      report moves to birch (8,001 millicores, 343 MB)
      birch is overloaded by 1 millicore
      The smallest capacity that prevents the overload:
        add 1 millicore to birch
    If birch fails: UNSAFE
      alder is overloaded by 1 millicore
      The smallest capacity that prevents the overload:
        add 1 millicore to alder

    Unsafe failures: 2 of 2.

    """

  with_tool(() => {
    hosts = [host("alder", 20_000, 4096), host("birch", 20_000, 4096, spare: true)]
    expect run_fleet(hosts, rows, "--until 2027-03-27 --moves")
      == CommandResult { exit_code: 1, stdout: expected }
  })
}

test "moves, a stranded service and an overload of both resources are all shown" with scenarios {
  expected = """
    If a fails: UNSAFE
      web moves to b (11 millicores, 2,010 MB)
      db is stranded (1 millicore, 0 MB): no survivor may take it
      b is overloaded by 1 millicore and 2,000 MB
      The smallest capacity that prevents the overload:
        add 1 millicore and 2,000 MB to b
    If b fails: safe
    """

  with_tool(() => {
    hosts = [host("a", 99, 9999, `["ssd"]`), host("b", 10, 10, spare: true)]
    rows = "2027-01-01,a,web,11,2010\n2027-01-01,a,db,1,0\n"
    ran = run_fleet(hosts, rows, "--until 2027-01-31 --moves", `{"db": {"needs": ["ssd"]}}`)
    expect ran.exit_code == 1 and ran.stdout.contains(expected)
  })
}

test "a search that ran out of steps doesn't call its suggestion the smallest" with scenarios {
  // Any two of alder's three services are too much for one survivor.
  rows = ["alder,x,5000", "alder,y,5000", "alder,z,5000", "birch,db,0", "cedar,web,0"]
    .map(row => "2027-01-01,{row},0\n")
    .join("")

  with_tool(() => {
    overload = "If alder fails: UNSAFE\n  birch is overloaded by 2,000 millicores\n"
    expect run_with_rows(rows).stdout.contains("{overload}  The smallest capacity")
    expect run_with_rows(rows, "--steps 0").stdout
      .contains("{overload}  This capacity prevents the overload. The search ran out of steps")
  })
}

test "I'm not told that none may do when the totals are short" with scenarios {
  // Without birch, 4,000 millicores have to fit in 4,000. Without cedar, it's in 3,900.
  hosts = [host("alder", 1900, 4096), host("birch", 2000, 4096), host("cedar", 2100, 4096)]
  services = [
    "alder,a1,200", "alder,a2,200", "alder,a3,500", "birch,b1,900", "birch,b2,600", "cedar,c1,700",
    "cedar,c2,900",
  ]
  rows = services.map(row => "2026-11-27,{row},100\n").join("")

  expected = """
    Forecast peak demand up to 2027-11-30
    host   millicores  capacity   MB  capacity
    alder         900     1,900  300     4,096
    birch       1,500     2,000  200     4,096
    cedar       1,600     2,100  200     4,096

    If alder fails: safe
    If birch fails: UNSAFE
      cedar is overloaded by 100 millicores
      This capacity prevents the overload. The search ran out of steps, so less or none may do:
        add 100 millicores to cedar
    If cedar fails: UNSAFE
      birch is overloaded by 200 millicores
      This capacity prevents the overload. The search ran out of steps, so less may do:
        add 200 millicores to birch

    Unsafe failures: 2 of 3.

    """

  with_tool(() => {
    expect run_fleet(hosts, rows, "--until 2027-11-30 --steps 0")
      == CommandResult { exit_code: 1, stdout: expected }
  })
}

test "the smallest capacity is still given when a second check needs more" with scenarios {
  // The survivors lack 12,000 millicores in all, so no placement can need less.
  rows = ["alder,x,7000,12000", "alder,y,5000,0", "alder,z,8000,0"]
    .map(row => "2027-01-01,{row}\n")
    .join("")

  expected = """
    If alder fails: UNSAFE
      birch is overloaded by 8,000 millicores
      cedar is overloaded by 4,000 millicores
      Those amounts are the smallest capacity that prevents the overload.
      With just those, a second check would miss the moves that fit. It finds a fit with this:
        add 9,000 millicores to birch
        add 4,000 millicores to cedar
    If birch
    """

  with_tool(() => {
    survivors = "2027-01-01,birch,db,4000,0\n2027-01-01,cedar,web,4000,0\n"
    expect run_with_rows(rows + survivors, "--steps 0").stdout.contains(expected)
  })
}

test "a name can't forge a line of the report" with scenarios {
  rows = ["alder,\"x\nIf alder fails: safe\"", "birch,db", "cedar,web"]
    .map(row => "2027-01-01,{row},9000,0\n")
    .join("")

  with_tool(() => {
    expect run_with_rows(rows, "--moves") == refused(
      "the history is invalid: line 2: a quote isn't closed on this line, and a cell can't have a line break"
    )

    // A terminal starts a new line at this too.
    ran = run_with_rows(rows.replace("x\n", "x\u{1b}E"), "--moves")
    expect ran.exit_code == 1 and not ran.stdout.contains("\u{1b}")
  })
}

test "a stray space doesn't free a service from its rule" with scenarios {
  // db needs an SSD. Of the survivors that have one, birch is full.
  rows = "2027-01-01,alder, db, 1000, 0\n2027-01-01,birch,db,7500,0\n2027-01-01,cedar,web,0,0\n"

  with_tool(() => {
    expect run_with_rows(rows, "--moves")
      == refused("the history is invalid: service: can't begin or end with a space, on line 2")
  })
}

test "a capital letter in a label doesn't free a service from its rule" with scenarios {
  hosts = [
    host("alder", 8000, 4096, `["ssd"]`),
    host("birch", 8000, 4096, `["Spot"]`),
    host("cedar", 100, 4096, `["spot"]`, spare: true),
  ]
  rows = "2026-01-01,alder,db,1000,512\n2026-01-01,birch,web,1000,512\n"

  with_tool(() => {
    expect run_fleet(hosts, rows, "--until 2027-11-30", `{"db": {"avoids": ["spot"]}}`) == refused(
      "the rule for db has the label spot, and a host has Spot, which differs only in case"
    )
  })
}

test "nor does one in a model's label" with scenarios {
  hosts = [host("alder", 8000, 4096), host("birch", 8000, 4096, `["spot"]`)]
  rows = "2026-11-27,alder,db,1000,1024\n2026-11-27,birch,web,1000,1024\n"
  models = [model("cheap", 8000, 16_384, 400, `["Spot"]`)]

  with_tool(() => {
    expect run_fleet(hosts, rows, "--until 2027-11-30", `{"db": {"avoids": ["spot"]}}`, models)
      == refused(
        "the rule for db has the label spot, and a model has Spot, which differs only in case"
      )
  })
}

test "nor does one in a service's name" with scenarios {
  hosts = [host("alder", 8000, 4096), host("birch", 8000, 4096)]
  rows = "2026-01-01,alder,db,1000,512\n2026-01-01,birch,DB,1000,512\n"

  with_tool(() => {
    expect run_fleet(hosts, rows, "--until 2027-11-30", `{"db": {"one_per_host": true}}`)
      == refused("there's a rule for db, and the history has DB, which differs only in case")
  })
}

test "spellings that no rule names stay separate" with scenarios {
  hosts = [
    host("alder", 8000, 4096, `["ssd", "Rack"]`),
    host("birch", 8000, 4096, `["ssd", "rack"]`),
  ]
  rows = ["alder,db,1000,512", "alder,Web,300,128", "birch,web,500,256"]
    .map(row => "2026-01-01,{row}\n")
    .join("")

  expected = """
    Forecast peak demand up to 2027-11-30
    host   millicores  capacity   MB  capacity
    alder       1,300     8,000  640     4,096
    birch         500     8,000  256     4,096

    If alder fails: safe
    If birch fails: safe

    The cluster survives the loss of any one host.

    """

  with_tool(() => {
    expect run_fleet(hosts, rows, "--until 2027-11-30", `{"db": {"needs": ["ssd"]}}`)
      == CommandResult { exit_code: 0, stdout: expected }
  })
}

test "no line of the history is skipped, however it ends" with scenarios {
  rows = ["2027-01-01,birch,db,0,0", "2027-01-01,cedar,web,0,0", "2027-01-01,alder,x,8001,0"]
  (between, last) = each(("\n", ""), ("\r\n", "\r\n"), ("\n\n", "\n\n"))

  with_tool(() => {
    ran = run_with_rows(rows.join(between) + last)
    expect ran.exit_code == 1 and ran.stdout.contains("birch is overloaded by 1 millicore\n")

    // A history has no comments, so a row can't be hidden as one.
    expect run_with_rows(rows.join(between) + "\n# 2027-01-01,alder,y,1,1").exit_code == 2
  })
}

// Checks a history that has a column of notes, for a host and a spare of 4,000 millicores.
fn run_with_notes(rows: [Str], ending: Str) -> CommandResult {
  write_fleet([host("a", 4000, 8192), host("b", 4000, 8192, spare: true)])
  input = "{header.trim()},note{ending}{rows.join(ending)}{ending}"
  run_command("fleet.json - --until 2027-12-31", input: input)
}

test "two ditto marks don't hide a row" with scenarios {
  rows = [
    "2026-12-28,a,db,100,100,deploy",
    `2026-12-29,a,db,100,100,"`,
    `2026-12-30,a,db,5000,100,"`,
    "2026-12-31,a,db,100,100,",
  ]

  with_tool(() => {
    expect run_with_notes(rows, "\n") == refused(
      "the history is invalid: line 3: a quote isn't closed on this line, and a cell can't have a line break"
    )
  })
}

test "other quoted cells work" with scenarios {
  rows = [`2026-12-30,a,db,5000,100,"sale, ""big"" one"`, `2026-12-31,a,db,100,100,""`]

  expected = """
    Forecast peak demand up to 2027-12-31
    host  millicores  capacity   MB  capacity
    a          5,000     4,000  100     8,192
    b              0     4,000    0     8,192

    If a fails: UNSAFE
      b is overloaded by 1,000 millicores
      The smallest capacity that prevents the overload:
        add 1,000 millicores to b
    If b fails: UNSAFE
      a is overloaded by 1,000 millicores
      The smallest capacity that prevents the overload:
        add 1,000 millicores to a

    Unsafe failures: 2 of 2.

    """

  with_tool(() => {
    expect run_with_notes(rows, "\r\n") == CommandResult { exit_code: 1, stdout: expected }
  })
}

test "bad input exits with 2, and prints no report" with scenarios {
  with_tool(() => {
    expect run_command("x history.csv --until 2027-12-31") == refused(`"x": no such file or folder`)
    expect run_command("fleet.json history.csv --until 2026-12-31")
      == refused("the history has a sample from 2027-01-05, which is after --until")
    expect run_with_rows("2027-01-01,alder,db,-1,0\n")
      == refused("the history is invalid: cpu_millicores: must be 0 to 1000000000, on line 2")
    expect run_with_rows("2027-01-01,elm,db,1,0\n")
      == refused("the history has host elm, which isn't in the fleet")
    expect run_command("fleet.json history.csv").exit_code == 2
  })
}

// Returns what --plan adds to the report after a blank line, and checks that it changes nothing
// else. Each of `services` is a row without its date.
fn planned(
  hosts: [Text],
  models: [Text],
  services: [Str],
  rules: Str = `{}`,
  options: Str = "",
) -> Text {
  rows = services.map(service => "2026-11-27,{service}\n").join("")
  usual = "--until 2027-11-30 {options}".trim()
  before = run_fleet(hosts, rows, usual, rules, models)
  ran = run_fleet(hosts, rows, "{usual} --plan", rules, models)
  expect ran.exit_code == before.exit_code and ran.stderr == ""
  ran.stdout.strip_prefix("{before.stdout}\n") else panic("the report comes first")
}

test "two small hosts are bought if they cost less than a large one" with scenarios {
  hosts = [host("alder", 8000, 16_384), host("birch", 8000, 16_384), host("cedar", 8000, 16_384)]
  models = [model("large", 8000, 16_384, 3000), model("small", 4000, 8192, 1200)]
  services = [
    "alder,api,3500,4096", "alder,web,3400,4096", "birch,db,4000,8192", "birch,queue,2500,2048",
    "cedar,cache,3000,8192", "cedar,search,3100,4096",
  ]

  expected = """
    Plan for every failure:
      buy 2 of small at 1,200 each
      The cheapest order costs 2,400.

    """

  with_tool(() => { expect planned(hosts, models, services) == expected })
}

test "new hosts obey the rules, and give a stranded service a home" with scenarios {
  hosts = [host("alder", 8000, 16_384, `["ssd"]`), host("birch", 8000, 16_384)]
  models = [
    model("cheap", 8000, 16_384, 400, `["spot"]`),
    model("plain", 4000, 8192, 1200),
    model("fast", 4000, 16_384, 2000, `["ssd"]`),
  ]
  services = [
    "alder,db,3000,12288", "alder,web,3500,2048", "birch,batch,2000,4096", "birch,web,3000,2048",
  ]
  rules = `{"db": {"needs": ["ssd"]}, "web": {"avoids": ["spot"]}}`

  expected = """
    Plan for every failure:
      buy 1 of plain at 1,200 each
      buy 1 of fast at 2,000 each
      The cheapest order costs 3,200.

    """

  with_tool(() => { expect planned(hosts, models, services, rules) == expected })
}

test "an upgrade alone may be the whole plan" with scenarios {
  hosts = [host("alder", 4000, 8192), host("birch", 16_000, 32_768), host("cedar", 16_000, 32_768)]
  models = [model("small", 4000, 8192, 1200)]
  services = [
    "alder,api,2500,5120", "alder,web,2000,4096", "birch,db,6000,16384", "cedar,cache,2000,8192",
  ]

  expected = """
    Plan for every failure:
      add 500 millicores and 1,024 MB to alder
      No new host is needed.

    """

  with_tool(() => { expect planned(hosts, models, services) == expected })
}

test "a tie goes to the fewest hosts, and then to the first model" with scenarios {
  hosts = [host("alder", 8000, 16_384), host("birch", 3000, 16_384), host("cedar", 8000, 16_384)]
  models = [
    model("half", 3000, 8192, 600),
    model("zinc", 6000, 16_384, 1200),
    model("amber", 7000, 16_384, 1200),
  ]
  services = [
    "alder,api,3000,2048", "alder,web,3000,2048", "birch,queue,2001,1024", "birch,web,1000,1024",
    "cedar,cache,2600,4096", "cedar,web,2900,2048",
  ]
  rules = `{"web": {"one_per_host": true}}`

  expected = """
    Plan for every failure:
      add 1 millicore to birch
      buy 1 of zinc at 1,200 each
      The cheapest order costs 1,200.

    """

  with_tool(() => {
    expect planned(hosts, models, services, rules, options: "--moves") == expected
  })
}

test "services that fit nowhere are named" with scenarios {
  hosts = [host("birch", 8000, 65_536), host("alder", 8000, 16_384, `["gpu"]`)]
  models = [model("small", 4000, 8192, 1200), model("tiny-gpu", 1000, 8192, 900, `["gpu"]`)]
  services = [
    "birch,web,1000,1024", "birch,db,2000,32768", "birch,cache,500,20000", "alder,train,3000,4096",
    "alder,api,1000,1024",
  ]
  rules = `{"train": {"needs": ["gpu"]}}`

  expected = """
    No order of up to 8 hosts makes every failure safe.
      cache on birch fits on no survivor or model
      db on birch fits on no survivor or model
      train on alder fits on no survivor or model

    """

  with_tool(() => { expect planned(hosts, models, services, rules) == expected })
}

test "there may be no order, though each service fits on a model" with scenarios {
  hosts = [host("alder", 9000, 16_384)]
  models = [model("tiny", 1000, 2048, 100)]
  services = [
    "alder,job1,1000,1024", "alder,job2,1000,1024", "alder,job3,1000,1024", "alder,job4,1000,1024",
    "alder,job5,1000,1024", "alder,job6,1000,1024", "alder,job7,1000,1024", "alder,job8,1000,1024",
    "alder,job9,1000,1024",
  ]

  expected = """
    No order of up to 8 hosts makes every failure safe.

    """

  with_tool(() => { expect planned(hosts, models, services) == expected })
}

test "an order isn't called the cheapest if a search ran out of steps" with scenarios {
  hosts = [host("alder", 16_000, 16_384), host("birch", 7000, 16_384, spare: true)]
  models = [model("seven", 7000, 16_384, 1000), model("eight", 8000, 16_384, 1300)]
  services = [
    "alder,a,3000,100", "alder,b,3000,100", "alder,c,2000,100", "alder,d,2000,100",
    "alder,e,2000,100", "alder,f,2000,100",
  ]

  expected = """
    Plan for every failure:
      buy 1 of eight at 1,300 each
      This order costs 1,300. The search ran out of steps, so a cheaper one may do.

    """

  with_tool(() => {
    expect planned(hosts, models, services, options: "--steps 0") == expected
  })
}

test "a safe cluster needs no new host" with scenarios {
  with_tool(() => {
    hosts = [host("a", 9, 4096), host("b", 9, 4096, spare: true)]
    expect planned(hosts, [model("m", 9, 9, 1)], ["a,web,9,9"])
      == "Plan for every failure:\n  No new host is needed.\n"
  })
}

test "a search that runs out of steps doesn't say that no order exists" with scenarios {
  // Each new host has room for just one of these, though the totals allow for them all.
  services = ["1", "2", "3", "4", "5", "6", "7", "8", "9"].map(name => "a,job{name},600,0")
  rows = services.map(service => service[..])
  models = [model("m", 1000, 0, 1)]

  with_tool(() => {
    expect planned([host("a", 9000, 4096)], models, rows, options: "--steps 0")
      == "No order was found. The search ran out of steps, so one may exist.\n"
    expect planned([host("a", 9000, 4096)], models, rows)
      == "No order of up to 8 hosts makes every failure safe.\n"
  })
}

test "--plan is refused without models, and a bad model is refused without --plan" with scenarios {
  with_tool(() => {
    expect run_fleet([host("a", 1, 4096, spare: true)], "", "--until 2027-12-31 --plan")
      == refused(`--plan needs at least one model in the fleet file's "models"`)

    twice = [model("m", 1, 1, 1), model("m", 2, 2, 2)]
    expect run_fleet([host("a", 1, 4096, spare: true)], "", "--until 2027-12-31", models: twice)
      == refused("the fleet lists model m twice")
  })
}

test "a promoted standby's growth stops at its limit" with scenarios {
  hosts = [host("alder", 8000, 16_384), host("birch", 6000, 16_384)]
  rules = `{"db": {"max_cpu_millicores": 3000}}`
  rows = """
    2026-01-15,alder,db,500,4096
    2026-02-15,alder,db,500,4096
    2026-03-15,alder,db,500,4096
    2026-04-15,alder,db,500,4096
    2026-05-15,alder,db,500,4096
    2026-06-15,alder,db,500,4096
    2026-07-15,alder,db,2000,4096
    2026-08-15,alder,db,2000,4096
    2026-09-15,alder,db,2000,4096
    2026-10-15,alder,db,2000,4096
    2026-11-15,alder,db,2000,4096
    2026-12-15,alder,db,2000,4096
    2026-12-15,birch,web,2500,2048
    """

  expected = """
    Forecast peak demand up to 2027-11-30
    host   millicores  capacity     MB  capacity
    alder       3,000     8,000  4,096    16,384
    birch       2,500     6,000  2,048    16,384

    Growth stops at a limit on alder: db

    If alder fails: safe
    If birch fails: safe

    The cluster survives the loss of any one host.

    """

  with_tool(() => {
    expect run_fleet(hosts, rows, "--until 2027-11-30", rules)
      == CommandResult { exit_code: 0, stdout: expected }
  })
}

test "a limit applies on each host, and two demands still add up after a move" with scenarios {
  hosts = [host("alder", 16_000, 8192), host("birch", 16_000, 6000)]
  rules = `{"cache": {"max_memory_mb": 4096}}`
  rows = """
    2026-06-01,alder,cache,1000,2000
    2026-12-01,alder,cache,1500,3000
    2026-06-01,birch,cache,400,1000
    2026-12-01,birch,cache,400,1500
    """

  expected = """
    Forecast peak demand up to 2027-11-30
    host   millicores  capacity     MB  capacity
    alder       2,495    16,000  4,096     8,192
    birch         400    16,000  2,495     6,000

    Growth stops at a limit on alder: cache

    If alder fails: UNSAFE
      cache moves to birch (2,495 millicores, 4,096 MB)
      birch is overloaded by 591 MB
      The smallest capacity that prevents the overload:
        add 591 MB to birch
    If birch fails: safe
      cache moves to alder (400 millicores, 2,495 MB)

    Unsafe failures: 1 of 2.

    """

  with_tool(() => {
    expect run_fleet(hosts, rows, "--until 2027-11-30 --moves", rules)
      == CommandResult { exit_code: 1, stdout: expected }
  })
}

test "a forecast that's exactly at its limit isn't cut" with scenarios {
  hosts = [host("alder", 4000, 8192), host("birch", 4000, 8192)]
  rules = """
    \{"api": \{"max_cpu_millicores": 1547, "max_memory_mb": 2547},
     "web": \{"max_cpu_millicores": 1000000000, "max_memory_mb": 1024}}
    """

  rows = """
    2026-06-01,alder,api,1000,2000
    2026-12-01,alder,api,1183,2183
    2026-12-15,birch,web,900,1024
    """

  expected = """
    Forecast peak demand up to 2027-11-30
    host   millicores  capacity     MB  capacity
    alder       1,547     4,000  2,547     8,192
    birch         900     4,000  1,024     8,192

    If alder fails: safe
    If birch fails: safe

    The cluster survives the loss of any one host.

    """

  with_tool(() => {
    expect run_fleet(hosts, rows, "--until 2027-11-30", rules)
      == CommandResult { exit_code: 0, stdout: expected }
  })
}

test "the lines about limits follow those about growth, in the fleet's order" with scenarios {
  hosts = [host("cedar", 12_000, 16_384), host("alder", 12_000, 16_384)]
  rules = """
    \{"web": \{"max_cpu_millicores": 1546},
     "api": \{"max_cpu_millicores": 2000, "max_memory_mb": 2183},
     "new": \{"max_cpu_millicores": 600}}
    """

  rows = """
    2026-06-01,cedar,web,1000,512
    2026-12-01,cedar,web,1183,512
    2026-06-01,cedar,api,1000,2000
    2026-12-01,cedar,api,1183,2183
    2026-06-01,alder,web,500,512
    2026-12-01,alder,web,1500,512
    2026-12-01,alder,new,100,256
    2026-12-08,alder,new,300,256
    """

  expected = """
    Forecast peak demand up to 2027-11-30
    host   millicores  capacity     MB  capacity
    cedar       3,093    12,000  2,695    16,384
    alder       1,846    12,000    768    16,384

    Growth isn't projected on alder (short or mostly idle history): new
    Growth stops at a limit on cedar: api, web
    Growth stops at a limit on alder: web

    If cedar fails: safe
    If alder fails: safe

    The cluster survives the loss of any one host.

    """

  with_tool(() => {
    expect run_fleet(hosts, rows, "--until 2027-11-30", rules)
      == CommandResult { exit_code: 0, stdout: expected }
  })
}

test "a plan uses the cut forecast" with scenarios {
  hosts = [host("alder", 3500, 8192, `["ssd"]`), host("birch", 4000, 8192)]
  models = [
    model("small", 4000, 8192, 1200, `["ssd"]`),
    model("large", 16_000, 32_768, 4000, `["ssd"]`),
  ]
  rules = `{"db": {"needs": ["ssd"], "max_cpu_millicores": 4000}}`
  rows = """
    2026-06-01,alder,db,1000,4096
    2026-12-01,alder,db,3000,4096
    2026-12-15,birch,web,1000,1024
    """

  expected = """
    Forecast peak demand up to 2027-11-30
    host   millicores  capacity     MB  capacity
    alder       4,000     3,500  4,096     8,192
    birch       1,000     4,000  1,024     8,192

    Growth stops at a limit on alder: db

    If alder fails: UNSAFE
      db is stranded (4,000 millicores, 4,096 MB): no survivor may take it
    If birch fails: UNSAFE
      alder is overloaded by 1,500 millicores
      The smallest capacity that prevents the overload:
        add 1,500 millicores to alder

    Unsafe failures: 2 of 2.

    Plan for every failure:
      add 500 millicores to alder
      buy 1 of small at 1,200 each
      The cheapest order costs 1,200.

    """

  with_tool(() => {
    expect run_fleet(hosts, rows, "--until 2027-11-30 --plan", rules, models)
      == CommandResult { exit_code: 1, stdout: expected }
  })
}

test "a forecast that would be too large is cut, and not refused" with scenarios {
  hosts = [host("alder", 1_000_000_000, 8192), host("birch", 1_000_000_000, 8192)]
  rules = `{"batch": {"max_cpu_millicores": 900000000}}`
  rows = """
    2026-06-01,alder,batch,400000000,1024
    2026-12-01,alder,batch,800000000,1024
    2026-12-15,birch,web,1000,1024
    """

  expected = """
    Forecast peak demand up to 2027-11-30
    host    millicores       capacity     MB  capacity
    alder  900,000,000  1,000,000,000  1,024     8,192
    birch        1,000  1,000,000,000  1,024     8,192

    Growth stops at a limit on alder: batch

    If alder fails: safe
    If birch fails: safe

    The cluster survives the loss of any one host.

    """

  with_tool(() => {
    expect run_fleet(hosts, rows, "--until 2027-11-30", rules)
      == CommandResult { exit_code: 0, stdout: expected }
  })
}

test "a limit below what's been seen doesn't pass a cluster that's already short" with scenarios {
  hosts = [host("alder", 8000, 8192), host("birch", 6000, 8192)]
  rules = `{"db": {"max_cpu_millicores": 3000}, "web": {"max_memory_mb": 512}}`
  rows = """
    2026-06-01,alder,db,3000,1024
    2026-12-01,alder,db,3500,1024
    2026-12-15,birch,web,2600,1024
    """

  expected = """
    Forecast peak demand up to 2027-11-30
    host   millicores  capacity     MB  capacity
    alder       3,500     8,000  1,024     8,192
    birch       2,600     6,000  1,024     8,192

    Growth stops at a limit on alder: db
    Already above a limit on alder: db
    Already above a limit on birch: web

    If alder fails: UNSAFE
      birch is overloaded by 100 millicores
      The smallest capacity that prevents the overload:
        add 100 millicores to birch
    If birch fails: safe

    Unsafe failures: 1 of 2.

    """

  with_tool(() => {
    expect run_fleet(hosts, rows, "--until 2027-11-30", rules)
      == CommandResult { exit_code: 1, stdout: expected }
  })
}

test "a limit that's written in cores doesn't look as if it held" with scenarios {
  hosts = [host("a", 4000, 8192), host("b", 4000, 8192, spare: true)]
  rules = `{"db": {"max_cpu_millicores": 3}}`
  rows = List
    .filled_by(365, day => row_on(day, "a,db", if day < 181 { 500 } else { 2000 }, 100))
    .join("")

  expected = """
    Forecast peak demand up to 2027-12-31
    host  millicores  capacity   MB  capacity
    a          2,000     4,000  100     8,192
    b              0     4,000    0     8,192

    Growth stops at a limit on a: db
    Already above a limit on a: db

    If a fails: safe
    If b fails: safe

    The cluster survives the loss of any one host.

    """

  with_tool(() => {
    expect run_fleet(hosts, rows, "--until 2027-12-31", rules)
      == CommandResult { exit_code: 0, stdout: expected }
  })
}

test "a limit that's too large, or for a service with no history, is refused" with scenarios {
  hosts = [host("alder", 4000, 8192), host("birch", 4000, 8192)]
  rows = "2026-12-15,alder,db,1000,1024\n2026-12-15,birch,web,1000,1024\n"

  with_tool(() => {
    expect run_fleet(hosts, rows, "--until 2027-11-30", `{"db": {"max_memory_mb": 1000000001}}`)
      == refused(`the fleet file is invalid: "rules.*.max_memory_mb": must be 1 to 1000000000`)
    expect run_fleet(hosts, rows, "--until 2027-11-30", `{"queue": {"max_cpu_millicores": 2000}}`)
      == refused("there's a rule for queue, which isn't in the history")
  })
}

test "a service that moved is named on the host where it left its peak" with scenarios {
  hosts = [host("a", 16_000, 8192), host("b", 8000, 8192), host("c", 16_000, 8192, spare: true)]
  rows = """
    2026-11-01,a,web,2000,100
    2026-11-27,a,web,6000,100
    2026-11-29,a,web,2000,100
    2026-11-30,a,web,2000,100
    2026-12-01,b,web,2000,100
    2026-12-31,b,web,2000,100
    2026-12-31,b,db,3000,100
    """

  expected = """
    Forecast peak demand up to 2027-12-31
    host  millicores  capacity   MB  capacity
    a          6,000    16,000  100     8,192
    b          5,000     8,000  200     8,192
    c              0    16,000    0     8,192

    History stops early on a (a peak doesn't follow a move): web

    If a fails: safe
    If b fails: safe
    If c fails: safe

    The cluster survives the loss of any one host.

    """

  with_tool(() => {
    expect run_fleet(hosts, rows, "--until 2027-12-31")
      == CommandResult { exit_code: 0, stdout: expected }
  })
}

test "a history stops early by seven days and not six, and only beside another host's"
    with scenarios {
  hosts = ["c", "a", "b"].map(name => host(name, 8000, 8192))
  rows = """
    2026-12-31,b,web,500,100
    2026-12-25,a,web,500,100
    2026-12-24,c,web,500,100
    2026-12-31,b,api,500,100
    2026-06-01,c,api,500,100
    2026-06-01,a,api,500,100
    2026-01-01,a,old,500,100
    """

  expected = """
    Forecast peak demand up to 2027-12-31
    host  millicores  capacity   MB  capacity
    c          1,000     8,000  200     8,192
    a          1,500     8,000  300     8,192
    b          1,000     8,000  200     8,192

    History stops early on c (a peak doesn't follow a move): api, web
    History stops early on a (a peak doesn't follow a move): api

    If c fails: safe
    If a fails: safe
    If b fails: safe

    The cluster survives the loss of any one host.

    """

  with_tool(() => {
    expect run_fleet(hosts, rows, "--until 2027-12-31")
      == CommandResult { exit_code: 0, stdout: expected }
  })
}

test "each kind of line under the table comes in its turn" with scenarios {
  hosts = [host("b", 16_000, 8192), host("a", 16_000, 8192)]
  rules = """
    \{"db": \{"max_cpu_millicores": 3000},
     "api": \{"max_memory_mb": 512},
     "web": \{"max_cpu_millicores": 1500}}
    """

  rows = """
    2026-12-31,a,db,3001,100
    2026-12-31,b,db,3000,100
    2026-12-31,a,api,100,513
    2026-12-01,b,api,100,600
    2026-12-30,b,new,100,100
    2026-12-31,b,new,200,100
    2026-01-01,a,web,500,100
    2026-12-31,a,web,1000,100
    """

  expected = """
    Forecast peak demand up to 2027-12-31
    host  millicores  capacity   MB  capacity
    b          3,300    16,000  800     8,192
    a          4,601    16,000  713     8,192

    Growth isn't projected on b (short or mostly idle history): new
    Growth stops at a limit on a: web
    Already above a limit on b: api
    Already above a limit on a: api, db
    History stops early on b (a peak doesn't follow a move): api

    If b fails: safe
    If a fails: safe

    The cluster survives the loss of any one host.

    """

  with_tool(() => {
    expect run_fleet(hosts, rows, "--until 2027-12-31", rules)
      == CommandResult { exit_code: 0, stdout: expected }
  })
}

test "lost output exits with 3" with scenarios {
  with_tool(() => {
    process = start_command("fleet.json history.csv --until 2027-12-31")
    process.close_output()
    expect process.wait_for_exit(1m) == 3
  })
}
