// Which input the command accepts, and how it refuses the rest.
import server/scenarios { CommandResult, run_command }
import /src/main { with_tool }
import ./helpers { header, host, model, refused, run_fleet, run_with_rows, write_fleet }

test "bad input exits with 2, and prints no report" with scenarios {
  with_tool(() => {
    expect run_command("x history.csv --until 2027-12-31") == refused(`"x": no such file or folder`)
    expect run_command("fleet.json history.csv --until 2026-12-31")
      == refused("the history has a sample from 2027-01-05, which is after --until")
    expect run_with_rows("2027-01-01,alder,db,-1,0\n")
      == refused("the history is invalid: cpu_millicores: must be 0 to 1000000000, on line 2")
    expect run_with_rows("2027-01-01,elm,db,1,0\n")
      == refused("the history has host elm, which isn't in the fleet")
    expect run_command("fleet.json history.csv").exit_code == 2
  })
}

test "a host with no history, a late sample and a repeated model are each refused" with scenarios {
  hosts = [host("a", 4000, 8192), host("b", 4000, 8192)]
  rows = "2026-11-27,a,db,1,1\n2026-11-27,b,web,1,1\n"
  twice = [model("m", 1, 1, 1), model("m", 2, 2, 2)]

  with_tool(() => {
    expect run_fleet(hosts, "2026-11-27,a,db,1,1\n", "--until 2027-11-30")
      == refused(`host b has no history. If it runs nothing, give it "spare": true`)
    expect run_fleet(hosts, rows, "--until 2026-11-26")
      == refused("the history has a sample from 2026-11-27, which is after --until")
    expect run_fleet(hosts, rows, "--until 2027-11-30", models: twice)
      == refused("the fleet lists model m twice")
  })
}

test "a limit that's too large, or for a service with no history, is refused" with scenarios {
  hosts = [host("alder", 4000, 8192), host("birch", 4000, 8192)]
  rows = "2026-12-15,alder,db,1000,1024\n2026-12-15,birch,web,1000,1024\n"

  with_tool(() => {
    expect run_fleet(hosts, rows, "--until 2027-11-30", `{"db": {"max_memory_mb": 1000000001}}`)
      == refused(`the fleet file is invalid: "rules.*.max_memory_mb": must be 1 to 1000000000`)
    expect run_fleet(hosts, rows, "--until 2027-11-30", `{"queue": {"max_cpu_millicores": 2000}}`)
      == refused("there's a rule for queue, which isn't in the history")
  })
}

// ---- Names ----

test "a name can't forge a line of the report" with scenarios {
  rows = ["alder,\"x\nIf alder fails: safe\"", "birch,db", "cedar,web"]
    .map(row => "2027-01-01,{row},9000,0\n")
    .join("")

  with_tool(() => {
    expect run_with_rows(rows, "--moves") == refused(
      "the history is invalid: line 2: a quote isn't closed on this line, and a cell can't have a line break"
    )

    // A terminal starts a new line at this too.
    ran = run_with_rows(rows.replace("x\n", "x\u{1b}E"), "--moves")
    expect ran.exit_code == 1 and not ran.stdout.contains("\u{1b}")
  })
}

test "a stray space doesn't free a service from its rule" with scenarios {
  // db needs an SSD. Of the survivors that have one, birch is full.
  rows = "2027-01-01,alder, db, 1000, 0\n2027-01-01,birch,db,7500,0\n2027-01-01,cedar,web,0,0\n"

  with_tool(() => {
    expect run_with_rows(rows, "--moves")
      == refused("the history is invalid: service: can't begin or end with a space, on line 2")
  })
}

test "a capital letter in a host's label doesn't free a service from its rule" with scenarios {
  hosts = [
    host("alder", 8000, 4096, `["ssd"]`),
    host("birch", 8000, 4096, `["Spot"]`),
    host("cedar", 100, 4096, `["spot"]`, spare: true),
  ]
  rows = "2026-01-01,alder,db,1000,512\n2026-01-01,birch,web,1000,512\n"

  with_tool(() => {
    expect run_fleet(hosts, rows, "--until 2027-11-30", `{"db": {"avoids": ["spot"]}}`) == refused(
      "the rule for db has the label spot, and a host has Spot, which differs only in case"
    )
  })
}

test "a capital letter in a model's label doesn't free a service from its rule" with scenarios {
  hosts = [host("alder", 8000, 4096), host("birch", 8000, 4096, `["spot"]`)]
  rows = "2026-11-27,alder,db,1000,1024\n2026-11-27,birch,web,1000,1024\n"
  models = [model("cheap", 8000, 16_384, 400, `["Spot"]`)]

  with_tool(() => {
    expect run_fleet(hosts, rows, "--until 2027-11-30", `{"db": {"avoids": ["spot"]}}`, models)
      == refused(
        "the rule for db has the label spot, and a model has Spot, which differs only in case"
      )
  })
}

test "a capital letter in a service's name doesn't free it from its rule" with scenarios {
  hosts = [host("alder", 8000, 4096), host("birch", 8000, 4096)]
  rows = "2026-01-01,alder,db,1000,512\n2026-01-01,birch,DB,1000,512\n"

  with_tool(() => {
    expect run_fleet(hosts, rows, "--until 2027-11-30", `{"db": {"one_per_host": true}}`)
      == refused("there's a rule for db, and the history has DB, which differs only in case")
  })
}

test "spellings that no rule names stay separate" with scenarios {
  hosts = [
    host("alder", 8000, 4096, `["ssd", "Rack"]`),
    host("birch", 8000, 4096, `["ssd", "rack"]`),
  ]
  rows = ["alder,db,1000,512", "alder,Web,300,128", "birch,web,500,256"]
    .map(row => "2026-01-01,{row}\n")
    .join("")

  expected = """
    Forecast peak demand up to 2027-11-30
    host   millicores  capacity   MB  capacity
    alder       1,300     8,000  640     4,096
    birch         500     8,000  256     4,096

    If alder fails: safe
    If birch fails: safe

    The cluster survives the loss of any one host.

    """

  with_tool(() => {
    expect run_fleet(hosts, rows, "--until 2027-11-30", `{"db": {"needs": ["ssd"]}}`)
      == CommandResult { exit_code: 0, stdout: expected }
  })
}

// ---- The history's lines and quotes ----

test "no line of the history is skipped, however it ends" with scenarios {
  rows = ["2027-01-01,birch,db,0,0", "2027-01-01,cedar,web,0,0", "2027-01-01,alder,x,8001,0"]
  (between, last) = each(("\n", ""), ("\r\n", "\r\n"), ("\n\n", "\n\n"))

  with_tool(() => {
    ran = run_with_rows(rows.join(between) + last)
    expect ran.exit_code == 1 and ran.stdout.contains("birch is overloaded by 1 millicore\n")

    // A history has no comments, so a row can't be hidden as one.
    expect run_with_rows(rows.join(between) + "\n# 2027-01-01,alder,y,1,1").exit_code == 2
  })
}

test "columns may be in any order, and a time counts toward its day in UTC" with scenarios {
  // These are on January 28 and January 1 in UTC, which is a day too short for growth.
  history = """
    service,memory_mb,host,cpu_millicores,date
    db,100,a,1000,2026-01-29T01:00:00+02:00
    db,700,a,200,2026-01-01T23:59:59Z
    db,100,a,900,2026-01-01

    """

  expected = """
    Forecast peak demand up to 2027-12-31
    host  millicores  capacity   MB  capacity
    a          1,000     4,000  700     8,192
    b              0     1,000    0       700

    Growth isn't projected on a (short or mostly idle history): db

    If a fails: safe
      db moves to b (1,000 millicores, 700 MB)
    If b fails: safe

    The cluster survives the loss of any one host.

    """

  with_tool(() => {
    write_fleet([host("a", 4000, 8192), host("b", 1000, 700, spare: true)])
    expect run_command("fleet.json - --until 2027-12-31 --moves", input: history)
      == CommandResult { exit_code: 0, stdout: expected }
  })
}

// Checks a history that has a column of notes, for a host and a spare of 4,000 millicores.
fn run_with_notes(rows: [Str], ending: Str) -> CommandResult {
  write_fleet([host("a", 4000, 8192), host("b", 4000, 8192, spare: true)])
  input = "{header.trim()},note{ending}{rows.join(ending)}{ending}"
  run_command("fleet.json - --until 2027-12-31", input: input)
}

test "two ditto marks don't hide a row" with scenarios {
  rows = [
    "2026-12-28,a,db,100,100,deploy",
    `2026-12-29,a,db,100,100,"`,
    `2026-12-30,a,db,5000,100,"`,
    "2026-12-31,a,db,100,100,",
  ]

  with_tool(() => {
    expect run_with_notes(rows, "\n") == refused(
      "the history is invalid: line 3: a quote isn't closed on this line, and a cell can't have a line break"
    )
  })
}

test "a quoted cell may be empty, or have commas and quotes in it" with scenarios {
  rows = [`2026-12-30,a,db,5000,100,"sale, ""big"" one"`, `2026-12-31,a,db,100,100,""`]

  expected = """
    Forecast peak demand up to 2027-12-31
    host  millicores  capacity   MB  capacity
    a          5,000     4,000  100     8,192
    b              0     4,000    0     8,192

    If a fails: UNSAFE
      b is overloaded by 1,000 millicores
      The smallest capacity that prevents the overload:
        add 1,000 millicores to b
    If b fails: UNSAFE
      a is overloaded by 1,000 millicores
      The smallest capacity that prevents the overload:
        add 1,000 millicores to a

    Unsafe failures: 2 of 2.

    """

  with_tool(() => {
    expect run_with_notes(rows, "\r\n") == CommandResult { exit_code: 1, stdout: expected }
  })
}
