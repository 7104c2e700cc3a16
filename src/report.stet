// Words the results for an operator.
import printf
import time
import unicode
import ./headroom/failover { Host, Outcome }
import ./headroom/purchase { Advice, Model, Plan }
import ./headroom/resources { Demand, Resources }
import ./notes { Kind, Notes }

// Returns the table, and the lines under it. `notes` are by host.
pub fn forecasts(hosts: [Host], notes: [Notes], until: time.Date) -> Text {
  var rows: List<List<Text>> = [["host", "millicores", "capacity", "MB", "capacity"]]
  for host in hosts {
    load = host.load()
    numbers = [load.cpu, host.capacity.cpu, load.memory, host.capacity.memory]
    rows.push([host.name] + numbers.map(number => number.with_commas()))
  }

  aligned = unicode.format_table(rows, [:left, :right, :right, :right, :right])
  "Forecast peak demand up to {until}\n{aligned}\n{note_lines(hosts, notes)}"
}

// Returns a line for each kind and each host that has any services to name, and then a blank one.
fn note_lines(hosts: [Host], notes: [Notes]) -> Text {
  var lines = List<Text>()
  for kind in Kind.all {
    for at, host in hosts {
      services =
        notes[at].filter_map((service, kinds) => if kinds.has(kind) { service } else { none })
      if services.is_empty() { continue }
      lines.push("{kind.title} on {host.name}{kind.aside}: {services.sorted().join(", ")}")
    }
  }

  if lines.is_empty() { "" } else { "{printable(lines)}\n" }
}

pub fn failure(hosts: [Host], outcome: Outcome, shows_moves: Bool) -> Text {
  verdict = if outcome.is_safe() { "safe" } else { "UNSAFE" }
  var lines: List<Text> = ["If {hosts[outcome.failed].name} fails: {verdict}"]
  if shows_moves {
    for service, move in outcome.moves {
      lines.push("  {service} moves to {hosts[move.to].name} ({demand_text(move.demand)})")
    }
  }

  for service, demand in outcome.stranded {
    lines.push("  {service} is stranded ({demand_text(demand)}): no survivor may take it")
  }

  for at, excess in outcome.overloads {
    lines.push("  {hosts[at].name} is overloaded by {amount_text(excess)}")
  }

  if not outcome.overloads.is_empty() { lines.append(suggestion(hosts, outcome)) }
  printable(lines)
}

// Names come from the input files, and mustn't be able to forge a line or control the terminal.
fn printable(lines: [Text]) -> Text {
  lines.map(line => "{printf.replace_control_chars(line)}\n").join("")
}

pub fn summary(host_count: Size, unsafe_count: Size) -> Text {
  if unsafe_count == 0 { return "\nThe cluster survives the loss of any one host.\n" }
  "\nUnsafe failures: {unsafe_count} of {host_count}.\n"
}

fn suggestion(hosts: [Host], outcome: Outcome) -> List<Text> {
  less = if outcome.is_short_in_total(hosts) { "less" } else { "less or none" }
  caveat = "The search ran out of steps, so {less} may do"
  var lines = List<Text>()
  if outcome.is_smallest() {
    lines.push("  The smallest capacity that prevents the overload:")
  } else if outcome.suggested == outcome.overloads {
    lines.push("  This capacity prevents the overload. {caveat}:")
  } else {
    lines.push(
      if outcome.is_best {
        "  Those amounts are the smallest capacity that prevents the overload."
      } else {
        "  Those amounts prevent the overload. {caveat}."
      }
    )

    lines.push(
      "  With just those, a second check would miss the moves that fit. It finds a fit with this:"
    )
  }

  for at in outcome.suggested.keys().sorted() {
    lines.push("    add {amount_text(outcome.suggested[at])} to {hosts[at].name}")
  }

  lines
}

pub fn advice(hosts: [Host], models: [Model], advised: Advice) -> Text {
  var lines: List<Text> = [""]
  match advised {
    :found(plan) => lines.append(plan_lines(hosts, models, plan))
    :not_found => lines.push("No order was found. The search ran out of steps, so one may exist.")
    :impossible(misfits) => {
      lines.push("No order of up to {purchase.max_new_hosts} hosts makes every failure safe.")
      for misfit in misfits {
        lines.push("  {misfit.service} on {hosts[misfit.host].name} fits on no survivor or model")
      }
    }
  }

  printable(lines)
}

fn plan_lines(hosts: [Host], models: [Model], plan: Plan) -> List<Text> {
  var lines: List<Text> = ["Plan for every failure:"]
  for at, added in plan.upgrades { lines.push("  add {amount_text(added)} to {hosts[at].name}") }
  for at, model in models {
    count = plan.order.count(bought => bought == at)
    if count > 0 {
      lines.push("  buy {count} of {model.name} at {model.price.with_commas()} each")
    }
  }

  price = purchase.price_of(plan.order, models).with_commas()
  if plan.order.is_empty() {
    lines.push("  No new host is needed.")
  } else if plan.is_cheapest {
    lines.push("  The cheapest order costs {price}.")
  } else {
    lines.push("  This order costs {price}. The search ran out of steps, so a cheaper one may do.")
  }

  lines
}

fn demand_text(demand: Demand) -> Text {
  "{demand.cpu.with_noun("millicore", "millicores")}, {demand.memory.with_commas()} MB"
}

// Leaves out a resource whose amount is zero.
fn amount_text(amount: Resources) -> Text {
  var parts = List<Text>()
  if amount.cpu > 0 { parts.push(amount.cpu.with_noun("millicore", "millicores")) }
  if amount.memory > 0 { parts.push("{amount.memory.with_commas()} MB") }
  parts.join(" and ")
}
