import ./failover { check, model_least_added, random_cluster }
import ./helpers { by_label }

test "a verdict alone agrees with the outcome, and is only hopeless if nothing fits" {
  max_steps = each(0, 120)
  var seen = Set<Verdict>()
  for seed in 0..150 {
    hosts = random_cluster(seed, 2 + seed % 3, 6)
    verdicts =
      judge(List.filled_by(hosts.size, failed => Failure { hosts, failed }), by_label, max_steps)
    for failed, outcome in check(hosts, by_label, max_steps) {
      verdict = verdicts[failed]
      expect (verdict is :safe) == outcome.is_safe()
      expect (verdict is :unsure) == (outcome.stranded.is_empty() and not outcome.is_best)
      if verdict is :hopeless and outcome.stranded.is_empty() {
        expect model_least_added(hosts, failed, hosts[failed].services.keys()) > 0
      }

      seen.add(verdict)
    }
  }

  expect seen.size == 3
}
