// Makes the input for a test of the whole command, and runs the command on it.
import time
import server/scenarios { CommandResult, run_command }

pub const header = "date,host,service,cpu_millicores,memory_mb\n"

// Checks the example's fleet against other rows of history.
pub fn run_with_rows(rows: Str, options: Str = "") -> CommandResult {
  run_command("fleet.json - --until 2027-01-31 {options}".trim(), input: "{header}{rows}")
}

// Checks a fleet of the test's own, which is made by `host` and `model`.
pub fn run_fleet(
  hosts: [Text],
  rows: Str,
  options: Str,
  rules: Str = `{}`,
  models: [Text] = [],
) -> CommandResult {
  write_fleet(hosts, rules, models)
  run_command("fleet.json - {options}", input: "{header}{rows}")
}

pub fn write_fleet(hosts: [Text], rules: Str = `{}`, models: [Text] = []) {
  on_offer = if models.is_empty() { "" } else { ", \"models\": [{models.join(", ")}]" }
  scenarios.write_file(
    "fleet.json",
    "\{\"hosts\": [{hosts.join(", ")}], \"rules\": {rules}{on_offer}}",
  )
}

// A host's entry in the fleet file.
pub fn host(name: Str, cpu: Int, memory: Int, labels: Str = "[]", spare: Bool = false) -> Text {
  entry(name, cpu, memory, labels, if spare { `, "spare": true` } else { "" })
}

// A model's entry in the fleet file.
pub fn model(name: Str, cpu: Int, memory: Int, price: Int, labels: Str = "[]") -> Text {
  entry(name, cpu, memory, labels, ", \"price\": {price}")
}

fn entry(name: Str, cpu: Int, memory: Int, labels: Str, more: Str) -> Text {
  capacity = "\"cpu_millicores\": {cpu}, \"memory_mb\": {memory}"
  "\{\"name\": \"{name}\", {capacity}, \"labels\": {labels}{more}}"
}

// A row for a day that's counted from 2026-01-01, which is day 0.
pub fn row_on(day: Int, host_and_service: Str, cpu: Int, memory: Int) -> Text {
  date = time.Date.from_day_number(time.Date { year: 2026, month: 1, day: 1 }.day_number() + day)
  "{date},{host_and_service},{cpu},{memory}\n"
}

pub fn refused(message: Str) -> CommandResult {
  CommandResult { exit_code: 2, stderr: "headroom: {message}\n" }
}
