// The lines under the table: their order, and the one about a service that moved. Those about
// growth and limits are also tested with those subjects.
import server/scenarios { CommandResult }
import /src/main { with_tool }
import ./helpers { host, run_fleet }

test "each kind of line under the table comes in its turn" with scenarios {
  hosts = [host("b", 16_000, 8192), host("a", 16_000, 8192)]
  rules = """
    \{"db": \{"max_cpu_millicores": 3000},
     "api": \{"max_memory_mb": 512},
     "web": \{"max_cpu_millicores": 1500}}
    """

  rows = """
    2026-12-31,a,db,3001,100
    2026-12-31,b,db,3000,100
    2026-12-31,a,api,100,513
    2026-12-01,b,api,100,600
    2026-12-30,b,new,100,100
    2026-12-31,b,new,200,100
    2026-01-01,a,web,500,100
    2026-12-31,a,web,1000,100
    """

  expected = """
    Forecast peak demand up to 2027-12-31
    host  millicores  capacity   MB  capacity
    b          3,300    16,000  800     8,192
    a          4,601    16,000  713     8,192

    Growth isn't projected on b (short or mostly idle history): new
    Growth stops at a limit on a: web
    Already above a limit on b: api
    Already above a limit on a: api, db
    History stops early on b (a peak doesn't follow a move): api

    If b fails: safe
    If a fails: safe

    The cluster survives the loss of any one host.

    """

  with_tool(() => {
    expect run_fleet(hosts, rows, "--until 2027-12-31", rules)
      == CommandResult { exit_code: 0, stdout: expected }
  })
}

test "the lines about limits follow those about growth, in the fleet's order" with scenarios {
  hosts = [host("cedar", 12_000, 16_384), host("alder", 12_000, 16_384)]
  rules = """
    \{"web": \{"max_cpu_millicores": 1546},
     "api": \{"max_cpu_millicores": 2000, "max_memory_mb": 2183},
     "new": \{"max_cpu_millicores": 600}}
    """

  rows = """
    2026-06-01,cedar,web,1000,512
    2026-12-01,cedar,web,1183,512
    2026-06-01,cedar,api,1000,2000
    2026-12-01,cedar,api,1183,2183
    2026-06-01,alder,web,500,512
    2026-12-01,alder,web,1500,512
    2026-12-01,alder,new,100,256
    2026-12-08,alder,new,300,256
    """

  expected = """
    Forecast peak demand up to 2027-11-30
    host   millicores  capacity     MB  capacity
    cedar       3,093    12,000  2,695    16,384
    alder       1,846    12,000    768    16,384

    Growth isn't projected on alder (short or mostly idle history): new
    Growth stops at a limit on cedar: api, web
    Growth stops at a limit on alder: web

    If cedar fails: safe
    If alder fails: safe

    The cluster survives the loss of any one host.

    """

  with_tool(() => {
    expect run_fleet(hosts, rows, "--until 2027-11-30", rules)
      == CommandResult { exit_code: 0, stdout: expected }
  })
}

test "a service that moved is named on the host where it left its peak" with scenarios {
  hosts = [host("a", 16_000, 8192), host("b", 8000, 8192), host("c", 16_000, 8192, spare: true)]
  rows = """
    2026-11-01,a,web,2000,100
    2026-11-27,a,web,6000,100
    2026-11-29,a,web,2000,100
    2026-11-30,a,web,2000,100
    2026-12-01,b,web,2000,100
    2026-12-31,b,web,2000,100
    2026-12-31,b,db,3000,100
    """

  expected = """
    Forecast peak demand up to 2027-12-31
    host  millicores  capacity   MB  capacity
    a          6,000    16,000  100     8,192
    b          5,000     8,000  200     8,192
    c              0    16,000    0     8,192

    History stops early on a (a peak doesn't follow a move): web

    If a fails: safe
    If b fails: safe
    If c fails: safe

    The cluster survives the loss of any one host.

    """

  with_tool(() => {
    expect run_fleet(hosts, rows, "--until 2027-12-31")
      == CommandResult { exit_code: 0, stdout: expected }
  })
}

test "a history stops early by seven days and not six, and only beside another host's"
    with scenarios {
  hosts = ["c", "a", "b"].map(name => host(name, 8000, 8192))
  rows = """
    2026-12-31,b,web,500,100
    2026-12-25,a,web,500,100
    2026-12-24,c,web,500,100
    2026-12-31,b,api,500,100
    2026-06-01,c,api,500,100
    2026-06-01,a,api,500,100
    2026-01-01,a,old,500,100
    """

  expected = """
    Forecast peak demand up to 2027-12-31
    host  millicores  capacity   MB  capacity
    c          1,000     8,000  200     8,192
    a          1,500     8,000  300     8,192
    b          1,000     8,000  200     8,192

    History stops early on c (a peak doesn't follow a move): api, web
    History stops early on a (a peak doesn't follow a move): api

    If c fails: safe
    If a fails: safe
    If b fails: safe

    The cluster survives the loss of any one host.

    """

  with_tool(() => {
    expect run_fleet(hosts, rows, "--until 2027-12-31")
      == CommandResult { exit_code: 0, stdout: expected }
  })
}
