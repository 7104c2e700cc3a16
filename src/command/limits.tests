// How a service's limit cuts its forecast.
import server/scenarios { CommandResult }
import /src/main { with_tool }
import ./helpers { host, row_on, run_fleet }

test "a promoted standby's growth stops at its limit" with scenarios {
  hosts = [host("alder", 8000, 16_384), host("birch", 6000, 16_384)]
  rules = `{"db": {"max_cpu_millicores": 3000}}`
  rows = """
    2026-01-15,alder,db,500,4096
    2026-02-15,alder,db,500,4096
    2026-03-15,alder,db,500,4096
    2026-04-15,alder,db,500,4096
    2026-05-15,alder,db,500,4096
    2026-06-15,alder,db,500,4096
    2026-07-15,alder,db,2000,4096
    2026-08-15,alder,db,2000,4096
    2026-09-15,alder,db,2000,4096
    2026-10-15,alder,db,2000,4096
    2026-11-15,alder,db,2000,4096
    2026-12-15,alder,db,2000,4096
    2026-12-15,birch,web,2500,2048
    """

  expected = """
    Forecast peak demand up to 2027-11-30
    host   millicores  capacity     MB  capacity
    alder       3,000     8,000  4,096    16,384
    birch       2,500     6,000  2,048    16,384

    Growth stops at a limit on alder: db

    If alder fails: safe
    If birch fails: safe

    The cluster survives the loss of any one host.

    """

  with_tool(() => {
    expect run_fleet(hosts, rows, "--until 2027-11-30", rules)
      == CommandResult { exit_code: 0, stdout: expected }
  })
}

test "a limit applies on each host, and two demands still add up after a move" with scenarios {
  hosts = [host("alder", 16_000, 8192), host("birch", 16_000, 6000)]
  rules = `{"cache": {"max_memory_mb": 4096}}`
  rows = """
    2026-06-01,alder,cache,1000,2000
    2026-12-01,alder,cache,1500,3000
    2026-06-01,birch,cache,400,1000
    2026-12-01,birch,cache,400,1500
    """

  expected = """
    Forecast peak demand up to 2027-11-30
    host   millicores  capacity     MB  capacity
    alder       2,495    16,000  4,096     8,192
    birch         400    16,000  2,495     6,000

    Growth stops at a limit on alder: cache

    If alder fails: UNSAFE
      cache moves to birch (2,495 millicores, 4,096 MB)
      birch is overloaded by 591 MB
      The smallest capacity that prevents the overload:
        add 591 MB to birch
    If birch fails: safe
      cache moves to alder (400 millicores, 2,495 MB)

    Unsafe failures: 1 of 2.

    """

  with_tool(() => {
    expect run_fleet(hosts, rows, "--until 2027-11-30 --moves", rules)
      == CommandResult { exit_code: 1, stdout: expected }
  })
}

test "a forecast that's exactly at its limit isn't cut" with scenarios {
  hosts = [host("alder", 4000, 8192), host("birch", 4000, 8192)]
  rules = """
    \{"api": \{"max_cpu_millicores": 1547, "max_memory_mb": 2547},
     "web": \{"max_cpu_millicores": 1000000000, "max_memory_mb": 1024}}
    """

  rows = """
    2026-06-01,alder,api,1000,2000
    2026-12-01,alder,api,1183,2183
    2026-12-15,birch,web,900,1024
    """

  expected = """
    Forecast peak demand up to 2027-11-30
    host   millicores  capacity     MB  capacity
    alder       1,547     4,000  2,547     8,192
    birch         900     4,000  1,024     8,192

    If alder fails: safe
    If birch fails: safe

    The cluster survives the loss of any one host.

    """

  with_tool(() => {
    expect run_fleet(hosts, rows, "--until 2027-11-30", rules)
      == CommandResult { exit_code: 0, stdout: expected }
  })
}

test "a forecast that would be too large is cut, and not refused" with scenarios {
  hosts = [host("alder", 1_000_000_000, 8192), host("birch", 1_000_000_000, 8192)]
  rules = `{"batch": {"max_cpu_millicores": 900000000}}`
  rows = """
    2026-06-01,alder,batch,400000000,1024
    2026-12-01,alder,batch,800000000,1024
    2026-12-15,birch,web,1000,1024
    """

  expected = """
    Forecast peak demand up to 2027-11-30
    host    millicores       capacity     MB  capacity
    alder  900,000,000  1,000,000,000  1,024     8,192
    birch        1,000  1,000,000,000  1,024     8,192

    Growth stops at a limit on alder: batch

    If alder fails: safe
    If birch fails: safe

    The cluster survives the loss of any one host.

    """

  with_tool(() => {
    expect run_fleet(hosts, rows, "--until 2027-11-30", rules)
      == CommandResult { exit_code: 0, stdout: expected }
  })
}

test "a limit below what's been seen doesn't pass a cluster that's already short" with scenarios {
  hosts = [host("alder", 8000, 8192), host("birch", 6000, 8192)]
  rules = `{"db": {"max_cpu_millicores": 3000}, "web": {"max_memory_mb": 512}}`
  rows = """
    2026-06-01,alder,db,3000,1024
    2026-12-01,alder,db,3500,1024
    2026-12-15,birch,web,2600,1024
    """

  expected = """
    Forecast peak demand up to 2027-11-30
    host   millicores  capacity     MB  capacity
    alder       3,500     8,000  1,024     8,192
    birch       2,600     6,000  1,024     8,192

    Growth stops at a limit on alder: db
    Already above a limit on alder: db
    Already above a limit on birch: web

    If alder fails: UNSAFE
      birch is overloaded by 100 millicores
      The smallest capacity that prevents the overload:
        add 100 millicores to birch
    If birch fails: safe

    Unsafe failures: 1 of 2.

    """

  with_tool(() => {
    expect run_fleet(hosts, rows, "--until 2027-11-30", rules)
      == CommandResult { exit_code: 1, stdout: expected }
  })
}

test "a limit that's written in cores doesn't look as if it held" with scenarios {
  hosts = [host("a", 4000, 8192), host("b", 4000, 8192, spare: true)]
  rules = `{"db": {"max_cpu_millicores": 3}}`
  rows = List
    .filled_by(365, day => row_on(day, "a,db", if day < 181 { 500 } else { 2000 }, 100))
    .join("")

  expected = """
    Forecast peak demand up to 2027-12-31
    host  millicores  capacity   MB  capacity
    a          2,000     4,000  100     8,192
    b              0     4,000    0     8,192

    Growth stops at a limit on a: db
    Already above a limit on a: db

    If a fails: safe
    If b fails: safe

    The cluster survives the loss of any one host.

    """

  with_tool(() => {
    expect run_fleet(hosts, rows, "--until 2027-12-31", rules)
      == CommandResult { exit_code: 0, stdout: expected }
  })
}
