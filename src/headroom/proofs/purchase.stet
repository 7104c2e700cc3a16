// Why an order that's passed over can't work.
part of purchase

// The plan relies on the first screening for the order that passes, and on the second for those
// that don't.
spec fn Screening.is_passed(
  self,
  order: [Size],
  allows: readonly fn(service: Str, from: Host, to: Host) -> Bool,
) -> Bool {
  @pass_mark is :may_work or every failed in 0..@hosts.size {
    is_called_safe(extended(@hosts, @models, order), failed, allows, @max_steps)
  }
}

spec fn Screening.is_defeated(
  self,
  order: [Size],
  allows: readonly fn(service: Str, from: Host, to: Host) -> Bool,
) -> Bool {
  @pass_mark is :works or is_doomed(extended(@hosts, @models, order), allows)
}

spec fn Screening.has_right_answers(
  self,
  allows: readonly fn(service: Str, from: Host, to: Host) -> Bool,
) -> Bool {
  @answers.size <= @hosts.size and every failed, answers in @answers {
    answers.host_count == @hosts.size and answers.are_right(@hosts, failed, allows)
  }
}

proof fn new_hosts_are_safe(
  hosts: [Host],
  models: [Model],
  order: [Size],
  allows: readonly fn(service: Str, from: Host, to: Host) -> Bool,
  max_steps: Size,
) {
  require hosts.size + order.size <= Size.max_items()
  require every host in hosts { host.room(:cpu) >= 0 and host.room(:memory) >= 0 }

  spec fleet = extended(hosts, models, order)
  claim every failed in hosts.size..fleet.size {
    is_called_safe(fleet, failed, allows, max_steps)
  } by {
    verdicts.idle_loss_is_safe(fleet, failed, allows, max_steps)
  }
}

spec fn is_need(
  need: Need,
  hosts: [Host],
  models: [Model],
  allows: readonly fn(service: Str, from: Host, to: Host) -> Bool,
) -> Bool {
  Misfit { host: failed, service } = need.misfit
  from = hosts.get(failed) else return false
  from.services.has(service)
    and (every at, to in hosts { at == failed or not could_take(to, from, service, allows) })
    and every model in 0..models.size {
      need.models.has(model) or not could_take(empty_host(models, model), from, service, allows)
    }
}

proof fn unmet_need_dooms(
  hosts: [Host],
  models: [Model],
  order: [Size],
  need: Need,
  allows: readonly fn(service: Str, from: Host, to: Host) -> Bool,
) {
  require hosts.size + order.size <= Size.max_items()
  require is_order(order, models.size) and is_need(need, hosts, models, allows)
  require every model in order { not need.models.has(model) }

  claim is_doomed(extended(hosts, models, order), allows)

  verdicts.misfit_is_hopeless(
    extended(hosts, models, order),
    need.misfit.host,
    need.misfit.service,
    allows,
  )
}

// Whether the loss of some host would leave the survivors short by at least this much.
spec fn is_shortfall(shortfall: Resources, hosts: [Host], kind: Kind) -> Bool {
  shortfall.part(kind) == 0 or any lost in hosts {
    shortfall.part(kind) <= lost.capacity.part(kind) - hosts.sum(host => host.room(kind))
  }
}

spec fn bought(order: [Size], models: [Model], kind: Kind) -> Int {
  order.sum(model => empty_host(models, model).capacity.part(kind))
}

proof fn shortfall_dooms(
  hosts: [Host],
  models: [Model],
  order: [Size],
  shortfall: Resources,
  kind: Kind,
  allows: readonly fn(service: Str, from: Host, to: Host) -> Bool,
) {
  require hosts.size + order.size <= Size.max_items()
  require is_shortfall(shortfall, hosts, kind)

  spec fleet = extended(hosts, models, order)
  claim bought(order, models, kind) >= shortfall.part(kind) or is_doomed(fleet, allows)

  spec spare = hosts.sum(host => host.room(kind))
  if hosts.find_where(lost => bought(order, models, kind) < lost.capacity.part(kind) - spare)
      is some(failed) {
    verdicts.shortfall_is_hopeless(fleet, failed, kind, allows)
  }
}
