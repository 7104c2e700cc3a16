// Judges many failures at once, for a plan. It only needs to know whether each is safe, but it has
// thousands to search, so this keeps the placement rule's answers and uses every core.
part proofs/verdicts

import bitset { BitSet }
import parallel
import ./failover {
  ByHost, Displaced, Host, Move, Placement, allowed_survivors, amount_for, are_takers,
  default_max_steps, displace, every_taker, find_overloads, is_excess, is_no_worse, may_move,
  moved_cost_on, part_if, place, play_out, sent_cost_on, sent_items, sent_load, suits, takers_among,
}
import ./packing
import ./resources { Kind }

pub type Verdict =
  | safe
  | hopeless  // no placement fits
  | unsure    // the search ran out of steps without a fit

// The loss of `hosts[failed]`, to be judged. The rule isn't asked again for what's in `answers`.
pub data Failure { hosts: [Host], failed: Size, answers: Answers = Answers {} }

// Gives the verdict of `play_out` on each failure, without the further searches that a suggestion
// takes. The searches share all of the cores, but `allows` is only called on the caller's thread.
pub fn judge(
  failures: [Failure],
  allows: readonly fn(service: Str, from: Host, to: Host) -> Bool,
  max_steps: Size = default_max_steps,
) -> List<Verdict> {
  proved require every failure in failures {
    failure.answers.are_right(failure.hosts, failure.failed, allows)
  }

  claim result.size == failures.size
  claim every at, failure in failures {
    if play_out(failure.hosts, failure.failed, allows, max_steps) returns outcome {
      (result[at] is :safe) == outcome.is_safe()
    }
  }

  claim every at, failure in failures {
    if result[at] is :hopeless { is_hopeless(failure.hosts, failure.failed, allows) }
  }

  displaced =
    failures.map(failure => displace(failure.hosts[failure.failed], failure.recall_takers(allows)))
  prove every at, failure in failures {
    every _, item in displaced[at].movable { not item.hosts.has(failure.failed) }
  } by {
    if failure.recall_takers(allows) returns takers {
      failover.displacing_obeys(failure.hosts, failure.failed, takers, allows)
    }
  }

  prove every at, failure in failures {
    if settle(failure.hosts, failure.failed, displaced[at], max_steps) returns :hopeless {
      is_hopeless(failure.hosts, failure.failed, allows)
    }
  } by {
    hopeless_verdict_holds(failure, allows, max_steps)
  }

  parallel.filled_by(
    failures.size,
    at => settle(failures[at].hosts, failures[at].failed, displaced[at], max_steps),
  )
}

fn settle(hosts: [Host], failed: Size, displaced: Displaced, max_steps: Size) -> Verdict {
  proved require every _, item in displaced.movable { not item.hosts.has(failed) }

  claim every other: Map<Text, Size> {
    if result is :hopeless and displaced.stranded.is_empty() and suits(displaced.movable, other) {
      not all_fit(hosts, failed, displaced.movable, other)
    }
  }

  if not displaced.stranded.is_empty() { return :hopeless }

  Placement { moves, is_best } = place(hosts, displaced.movable, Map(), max_steps)
  overloads = find_overloads(hosts, failed, moves, Map())
  if overloads.is_empty() { return :safe }
  prove every other: Map<Text, Size> {
    if is_best and suits(displaced.movable, other) {
      not all_fit(hosts, failed, displaced.movable, other)
    }
  } by {
    overload_is_unavoidable(hosts, failed, displaced.movable, moves, overloads, other)
  }

  if is_best { :hopeless } else { :unsure }
}

// What a placement rule said of one failure: for each service, which of the first `host_count`
// hosts may take it. They're kept as bits, since 1,000 hosts of 30 services have 30 million.
pub data Answers { host_count: Size = 0, allowed: Map<Text, BitSet> = Map() }

// Asks the rule about each move that a failure could need. The answers stay right if more hosts are
// added at the end.
pub fn ask(
  hosts: [Host],
  failed: Size,
  allows: readonly fn(service: Str, from: Host, to: Host) -> Bool,
) -> Answers {
  require failed < hosts.size

  claim result.host_count == hosts.size and result.are_right(hosts, failed, allows)

  var allowed = Map<Text, BitSet>()
  for service, _ in hosts[failed].services {
    allowed[service] = BitSet.of(allowed_survivors(hosts, failed, service, allows))
  }

  Answers { host_count: hosts.size, allowed }
}

// Returns what `failover.find_takers` would, but only asks the rule what isn't in the answers.
fn Failure.recall_takers(
  self,
  allows: readonly fn(service: Str, from: Host, to: Host) -> Bool,
) -> List<List<Size>> {
  require @failed < @hosts.size
  proved require @answers.are_right(@hosts, @failed, allows)

  claim are_takers(result, @hosts, @failed, allows)

  // A search depends on their order too.
  claim identical(result, every_taker(@hosts, @failed, allows))

  @hosts[@failed].services.entry_list().map(entry => @recall_survivors(entry.key, allows))
}

fn Failure.recall_survivors(
  self,
  service: Str,
  allows: readonly fn(service: Str, from: Host, to: Host) -> Bool,
) -> List<Size> {
  require @failed < @hosts.size
  proved require @answers.are_right(@hosts, @failed, allows)

  claim result == takers_among(@hosts, @failed, service, @hosts.size, allows)
  claim every at in result { may_move(@hosts, @failed, service, at, allows) }
  claim every at in 0..@hosts.size {
    result.has(at) or not may_move(@hosts, @failed, service, at, allows)
  }

  answered = @answers.allowed.get(service)
  var allowed = List<Size>()
  for at, host in @hosts {
    may_take = if answered is some(known) and at < @answers.host_count {
      known.has(at)
    } else {
      at != @failed and allows(service, @hosts[@failed], host)
    }

    if may_take { allowed.push(at) }
  }

  allowed
}

// ---- What the claims here and in purchase.stet mean ----

pub spec fn Answers.are_right(
  self,
  hosts: [Host],
  failed: Size,
  allows: readonly fn(service: Str, from: Host, to: Host) -> Bool,
) -> Bool {
  every service, known in @allowed {
    every at in 0..@host_count {
      known.has(at) == may_move(hosts, failed, service, at, allows)
    }
  }
}

// Whether `play_out` calls the failure safe, unless it panics.
pub spec fn is_called_safe(
  hosts: [Host],
  failed: Size,
  allows: readonly fn(service: Str, from: Host, to: Host) -> Bool,
  max_steps: Size,
) -> Bool {
  if play_out(hosts, failed, allows, max_steps) returns outcome { outcome.is_safe() }
}

// Whether no way of moving the failed host's services would do, however long one searched.
pub spec fn is_hopeless(
  hosts: [Host],
  failed: Size,
  allows: readonly fn(service: Str, from: Host, to: Host) -> Bool,
) -> Bool {
  failed < hosts.size
    and every other: Map<Text, Size> { not is_rescue(hosts, failed, other, allows) }
}

// Whether `other` sends every service to a survivor that the rule allows, and overloads none.
spec fn is_rescue(
  hosts: [Host],
  failed: Size,
  other: Map<Text, Size>,
  allows: readonly fn(service: Str, from: Host, to: Host) -> Bool,
) -> Bool {
  lost = hosts.get(failed) else return false
  all_move = every service, _ in lost.services {
    other.get(service) is some(to) and may_move(hosts, failed, service, to, allows)
  }

  all_move and every at, host in hosts {
    at == failed or every kind: Kind { sent_load(lost, other, at, kind) <= host.room(kind) }
  }
}

// Whether the rule allows one of the services of `from` on `to`, and it would fit there alone.
pub spec fn could_take(
  to: Host,
  from: Host,
  service: Str,
  allows: readonly fn(service: Str, from: Host, to: Host) -> Bool,
) -> Bool {
  from.services.get(service) is some(demand)
    and demand.cpu <= to.room(:cpu)
    and demand.memory <= to.room(:memory)
    and allows(service, from, to)
}
