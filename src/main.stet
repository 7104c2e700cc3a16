// headroom FLEET HISTORY --until DATE [--plan]
//
// Exits with 0 if every failure is safe, 1 if one isn't, 2 for bad input and 3 if output was lost.
import cli
import io
import system
import time
import ./cluster { Cluster, describes, provides_for }
import ./fleet { Fleet }
import ./headroom/failover
import ./headroom/purchase
import ./history { History }
import ./problem { Problem }
import ./report
import ./rules

// Checks whether a cluster would survive the loss of any one host at its forecast peak.
data Options {
  fleet: cli.File,                           // the hosts, placement rules and models, as JSON
  history: cli.FileOrDash,                   // each service's demand on each host, as CSV
  until: time.Date,                          // forecast the peak up to this date
  moves: Bool,                               // also show where each service moves
  plan: Bool,                                // also plan what to buy, so that every failure is safe
  steps: Size = failover.default_max_steps,  // how long to search for each placement
}

Options is cli.Cli {
  fleet as "FLEET", history as "HISTORY", until as "--until DATE"
}

fn read_cluster(options: Options) -> Cluster {
  // The hosts are the fleet file's, and every row that's read reaches its host's forecast.
  claim if succeeds {
    any Fleet.parse(_) returned parsed { identical(result.fleet, parsed) }
  }

  claim if succeeds { describes(result.fleet, result.hosts) }
  claim if succeeds {
    any read_history(_) returned measured {
      every entry in measured.entries {
        any host in result.hosts { provides_for(host, entry) }
      }
    }
  }

  // Nothing is added to the forecasts afterward, and they're made from the history that was read.
  claim if succeeds {
    any Cluster.new(_, _, _) returned made { identical(result, made) }
  }

  claim before Cluster.new(_, measured, until) {
    last read_history returned was_read and identical(was_read, measured) and until == options.until
  }

  listed = Fleet.parse(io.read(options.fleet.path()))
  if options.plan and listed.models_on_offer().is_empty() { fail Problem.no_models }
  measured = read_history(options.history)
  Cluster.new(listed, measured, options.until)
}

fn read_history(file: cli.FileOrDash) -> History {
  // A line that's refused ends the run, so it can't be skipped.
  claim if succeeds { history.Reader.add_line never failed }
  claim if succeeds {
    any history.Reader.finish(_) returned finished { identical(result, finished) }
  }

  var reader = history.Reader.new()
  io.reader_or_stdin(file.path()).each_line(f: line => reader.add_line(line))
  reader.finish()
}

// Prints each failure as it's worked out, and then any plan. Returns how many are unsafe.
fn print_report(cluster: Cluster, options: Options) -> Size {
  // The forecasts are reported as they were made, with the notes that were made of them.
  claim if succeeds {
    any report.forecasts(hosts, notes, _) returned _ {
      identical(hosts, cluster.hosts) and identical(notes, cluster.notes)
    }
  }

  // Every host's failure is reported, once and in order, as `play_out` worked it out.
  claim if succeeds { report.failure.calls.size == cluster.hosts.size }
  claim before report.failure(hosts, outcome, _) {
    identical(hosts, cluster.hosts) and outcome.failed == report.failure.calls.size
  }

  claim before report.failure(_, outcome, _) {
    last failover.play_out(hosts, _, _, steps) returned played
      and identical(hosts, cluster.hosts)
      and steps == options.steps
      and identical(played, outcome)
  }

  // The count is zero exactly when all of them are safe, and the summary gets the same count.
  claim if succeeds {
    (result == 0) == every report.failure(_, outcome, _) returned _ { outcome.is_safe() }
  }

  claim if succeeds { report.summary(cluster.hosts.size, result) called }

  claim if succeeds { io.write_stdout never failed }

  // Each move that's reported obeys the fleet file's rules, as they apply to the receiving host,
  // and a service is only reported as stranded if they forbid every survivor.
  claim before report.failure(_, outcome, _) {
    every service, move in outcome.moves {
      move.to < cluster.hosts.size
        and not rules.forbids(cluster.fleet.rules, service, cluster.hosts[move.to])
    }
  }

  claim before report.failure(_, outcome, _) {
    every service, _ in outcome.stranded {
      every at, host in cluster.hosts {
        at == outcome.failed or rules.forbids(cluster.fleet.rules, service, host)
      }
    }
  }

  hosts = cluster.hosts
  io.write_stdout(report.forecasts(hosts, cluster.notes, options.until))

  var unsafe_count: Size = 0
  for failed in 0..hosts.size {
    outcome = failover.play_out(
      hosts,
      failed,
      (service, _, to) => rules.allows(cluster.fleet.rules, service, to),
      options.steps,
    )

    if not outcome.is_safe() { unsafe_count += 1 }
    io.write_stdout(report.failure(hosts, outcome, options.moves))
  }

  io.write_stdout(report.summary(hosts.size, unsafe_count))
  if options.plan { print_plan(cluster, options) }
  unsafe_count
}

fn print_plan(cluster: Cluster, options: Options) {
  // The advice is reported as it was given, for these hosts, the file's models and the same steps.
  claim before report.advice(hosts, models, advice) {
    identical(hosts, cluster.hosts)
      and cluster.fleet.offers(models)
      and last purchase.plan(planned_hosts, planned_models, _, steps) returned planned
      and identical(planned_hosts, hosts)
      and identical(planned_models, models)
      and steps == options.steps
      and identical(planned, advice)
  }

  models = cluster.fleet.models_on_offer()
  advice = purchase.plan(
    cluster.hosts,
    models,
    (service, _, to) => rules.allows(cluster.fleet.rules, service, to),
    options.steps,
  )
  io.write_stdout(report.advice(cluster.hosts, models, advice))
}

fn report_error(exit_code: u8, message: Str) -> u8 {
  io.report(exit_code, "headroom: {system.unquoted_line(message)}")
}

fn main() -> u8 {
  // Once the arguments are accepted, the exit code is 0 exactly when a whole report was all safe.
  claim cli.report called or (result == 0) == (print_report returned 0)
  claim before print_report(cluster, _) {
    last read_cluster returned was_read and identical(was_read, cluster)
  }

  options = cli.read<Options>("headroom") catch e { return cli.report(e) }
  cluster = read_cluster(options) catch e {
    return match e {
      io.Error(reason) => report_error(2, "{reason}")
      Problem(problem) => report_error(2, "{problem}")
      history.Invalid(invalid) => report_error(2, "the history is invalid: {invalid.message}")
    }
  }

  unsafe_count = print_report(cluster, options) catch e {
    return report_error(3, "the output is incomplete: {e}")
  }

  if unsafe_count == 0 { 0 } else { 1 }
}
