// What the report says of each failure.
import server/scenarios { CommandResult }
import /src/main { with_tool }
import ./helpers { host, run_fleet, run_with_rows }

test "moves, a stranded service and an overload of both resources are all shown" with scenarios {
  expected = """
    If a fails: UNSAFE
      web moves to b (11 millicores, 2,010 MB)
      db is stranded (1 millicore, 0 MB): no survivor may take it
      b is overloaded by 1 millicore and 2,000 MB
      The smallest capacity that prevents the overload:
        add 1 millicore and 2,000 MB to b
    If b fails: safe
    """

  with_tool(() => {
    hosts = [host("a", 99, 9999, `["ssd"]`), host("b", 10, 10, spare: true)]
    rows = "2027-01-01,a,web,11,2010\n2027-01-01,a,db,1,0\n"
    ran = run_fleet(hosts, rows, "--until 2027-01-31 --moves", `{"db": {"needs": ["ssd"]}}`)
    expect ran.exit_code == 1 and ran.stdout.contains(expected)
  })
}

test "399 MB is suggested as smaller than 100 millicores" with scenarios {
  hosts = [
    host("a", 4000, 8192),
    host("b", 1900, 8192, spare: true),
    host("c", 4000, 1601, spare: true),
  ]

  expected = """
    Forecast peak demand up to 2027-11-30
    host  millicores  capacity     MB  capacity
    a          2,000     4,000  2,000     8,192
    b              0     1,900      0     8,192
    c              0     4,000      0     1,601

    If a fails: UNSAFE
      c is overloaded by 399 MB
      The smallest capacity that prevents the overload:
        add 399 MB to c
    If b fails: safe
    If c fails: safe

    Unsafe failures: 1 of 3.

    """

  with_tool(() => {
    expect run_fleet(hosts, "2026-11-27,a,web,2000,2000\n", "--until 2027-11-30")
      == CommandResult { exit_code: 1, stdout: expected }
  })
}

test "a search that ran out of steps doesn't call its suggestion the smallest" with scenarios {
  // Any two of alder's three services are too much for one survivor.
  rows = ["alder,x,5000", "alder,y,5000", "alder,z,5000", "birch,db,0", "cedar,web,0"]
    .map(row => "2027-01-01,{row},0\n")
    .join("")

  with_tool(() => {
    overload = "If alder fails: UNSAFE\n  birch is overloaded by 2,000 millicores\n"
    expect run_with_rows(rows).stdout.contains("{overload}  The smallest capacity")
    expect run_with_rows(rows, "--steps 0").stdout
      .contains("{overload}  This capacity prevents the overload. The search ran out of steps")
  })
}

test "I'm not told that none may do when the totals are short" with scenarios {
  // Without birch, 4,000 millicores have to fit in 4,000. Without cedar, it's in 3,900.
  hosts = [host("alder", 1900, 4096), host("birch", 2000, 4096), host("cedar", 2100, 4096)]
  services = [
    "alder,a1,200", "alder,a2,200", "alder,a3,500", "birch,b1,900", "birch,b2,600", "cedar,c1,700",
    "cedar,c2,900",
  ]
  rows = services.map(row => "2026-11-27,{row},100\n").join("")

  expected = """
    Forecast peak demand up to 2027-11-30
    host   millicores  capacity   MB  capacity
    alder         900     1,900  300     4,096
    birch       1,500     2,000  200     4,096
    cedar       1,600     2,100  200     4,096

    If alder fails: safe
    If birch fails: UNSAFE
      cedar is overloaded by 100 millicores
      This capacity prevents the overload. The search ran out of steps, so less or none may do:
        add 100 millicores to cedar
    If cedar fails: UNSAFE
      birch is overloaded by 200 millicores
      This capacity prevents the overload. The search ran out of steps, so less may do:
        add 200 millicores to birch

    Unsafe failures: 2 of 3.

    """

  with_tool(() => {
    expect run_fleet(hosts, rows, "--until 2027-11-30 --steps 0")
      == CommandResult { exit_code: 1, stdout: expected }
  })
}

test "the smallest capacity is still given when a second check needs more" with scenarios {
  // The survivors lack 12,000 millicores in all, so no placement can need less.
  rows = ["alder,x,7000,12000", "alder,y,5000,0", "alder,z,8000,0"]
    .map(row => "2027-01-01,{row}\n")
    .join("")

  expected = """
    If alder fails: UNSAFE
      birch is overloaded by 8,000 millicores
      cedar is overloaded by 4,000 millicores
      Those amounts are the smallest capacity that prevents the overload.
      With just those, a second check would miss the moves that fit. It finds a fit with this:
        add 9,000 millicores to birch
        add 4,000 millicores to cedar
    If birch
    """

  with_tool(() => {
    survivors = "2027-01-01,birch,db,4000,0\n2027-01-01,cedar,web,4000,0\n"
    expect run_with_rows(rows + survivors, "--steps 0").stdout.contains(expected)
  })
}

test "spares are given more than the smallest capacity if a second check needs it" with scenarios {
  hosts = [
    host("a", 32_000, 32_768),
    host("b", 4000, 24_576, spare: true),
    host("c", 4000, 16_384, spare: true),
  ]
  rows = "2026-11-27,a,x,7000,12000\n2026-11-27,a,y,5000,0\n2026-11-27,a,z,8000,0\n"

  expected = """
    Forecast peak demand up to 2027-11-30
    host  millicores  capacity      MB  capacity
    a         20,000    32,000  12,000    32,768
    b              0     4,000       0    24,576
    c              0     4,000       0    16,384

    If a fails: UNSAFE
      b is overloaded by 8,000 millicores
      c is overloaded by 4,000 millicores
      Those amounts are the smallest capacity that prevents the overload.
      With just those, a second check would miss the moves that fit. It finds a fit with this:
        add 9,000 millicores to b
        add 4,000 millicores to c
    If b fails: safe
    If c fails: safe

    Unsafe failures: 1 of 3.

    """

  with_tool(() => {
    expect run_fleet(hosts, rows, "--until 2027-11-30 --steps 0")
      == CommandResult { exit_code: 1, stdout: expected }
  })
}
