fn day(number: Int) -> time.Date { time.Date.from_day_number(20_000 + number) }

// Forecasts from one CPU sample a day, starting on day 0, or else from one every `step` days.
fn cpu_peak(amounts: [Int], until: Int, step: Int = 1) -> Int {
  samples = List.filled_by(amounts.size, i => {
    Sample { date: day(i * step), demand: Demand { cpu: amounts[i] } }
  })

  peak(samples, day(until * step)).cpu
}

// The same by months of 28 days, so that two samples are enough history for growth.
fn monthly_peak(amounts: [Int], until: Int) -> Int { cpu_peak(amounts, until, step: 28) }

test "with no growth, the forecast is the highest sample" {
  expect monthly_peak([], until: 90) == 0
  expect monthly_peak([70], until: 90) == 70
  expect monthly_peak([50, 50, 300, 50, 50, 50], until: 90) == 300
}

test "a decline isn't projected" { expect monthly_peak([90, 80, 70, 60], until: 90) == 90 }

test "steady growth goes on in a straight line" {
  expect monthly_peak([100, 110], until: 10) == 200
  expect monthly_peak([100, 110, 120, 130, 140], until: 10) == 200
}

test "the middle one of an odd number of days is in neither half" {
  // The line is at 100 in month 1 and 130 in month 5, so it's 115 in month 3 and 160 in month 9.
  expect monthly_peak([100, 100, 100, 160, 120, 130, 140], until: 9) == 223
}

test "a forecast is rounded up" { expect monthly_peak([100, 100, 101, 101], until: 4) == 103 }

test "last year's seasonal peak grows with the service" {
  // The usual demand doubles in a year, and on day 60 it's three times the usual.
  var amounts = List.filled_by(365, i => 365 + i)
  amounts[60] *= 3
  expect 3 * (365 + 425) - 10 <= cpu_peak(amounts, until: 425) <= 3 * (365 + 425)
}

// A day of a year that has four weeks of history on each side.
type InnerDay = Int where 28 <= it <= 336
type Factor = Int where 2 <= it <= 10

test "however fast the steady growth, a peak on any day stays the same multiple of the usual" (
  start: u16,
  slope: u8,
  busiest: InnerDay,
  factor: Factor,
) {
  var amounts = List.filled_by(365, i => start + slope * i)
  amounts[busiest] *= factor
  needed = factor * (start + slope * (busiest + 365))

  // The peak can shift a median by a day's growth, which is at most a 28th of the usual demand.
  expect 95 * needed <= 100 * cpu_peak(amounts, until: busiest + 365) <= 105 * needed
}

test "no season that's shorter than two runs leaves a forecast below an ordinary day's need" {
  day_count = each(120, 127, 365)
  length = each(2 * (day_count / 8) - 1, day_count / 6, day_count / 12)
  (start, slope, factor) = each((1000, 3, 2), (1000, 30, 5), (60_000, 1, 2), (0, 1, 5))
  until = day_count + 365

  for first in 0..=day_count - length {
    var amounts = List.filled_by(day_count, i => start + slope * i)
    for at in first..first + length { amounts[at] *= factor }
    expect cpu_peak(amounts, until) >= start + slope * until
  }
}

test "a season that lifts the first three runs' medians still hides growth, as README.md warns" {
  amounts = List.filled_by(365, i => (1000 + 3 * i) * (if 27 <= i <= 117 { 2 } else { 1 }))
  expect cpu_peak(amounts, until: 729) == 2702
}

test "a rise that only the runs show is left out of a mostly idle history, and flagged" {
  var samples = List.filled_by(120, i => {
    Sample { date: day(i), demand: Demand { cpu: (1000 + i) * (if i < 35 { 2 } else { 1 }) } }
  })

  samples[0].demand.cpu = 200_000
  forecast = predict(samples, day(999))
  expect forecast.peak.cpu == 200_000 and forecast.omits_rise
}

test "the runs' steeper line doesn't lower the forecast for a date inside the history" {
  // Day 0 has a floor of 150. On day 50, the halves' line is at 506.67, and the runs' only at 500.
  var amounts = List.filled_by(120, i => 10 * i)
  amounts[0] = 5000
  expect cpu_peak(amounts, until: 50) == 16_889
}

test "the noise before a launch isn't scaled up" {
  // The line is at 120.4 in month 5, which decides, and 279.6 in month 9. Month 1 only grows to 14.
  expect monthly_peak([1, 5, 1, 1, 1, 200, 200, 200, 200, 200], until: 9) == 465
}

test "half of an odd median isn't rounded, which would lower the forecast" {
  // The line is at 7 in month 10, and is taken as 1.5 in month 0, whose 9 grows to 42.
  expect monthly_peak([9, 1, 1, 3, 3, 3], until: 10) == 42
}

test "two days aren't taken for growth" { expect cpu_peak([1000, 1100], until: 329) == 1100 }

test "a weekly job whose idle days go from 0 to 1 isn't taken for growth" {
  amounts = List.filled_by(365, i => if i % 7 == 0 { 8000 } else if i < 182 { 0 } else { 1 })
  expect cpu_peak(amounts, until: 698) == 8000
}

type EarlyDay = Int where 0 <= it < 28

test "any history of under four weeks is forecast at its highest sample" (
  first: (EarlyDay, Demand),
  others: List<(EarlyDay, Demand)>,
  until: time.Date,
) {
  samples = ([first] + others).map(((at, demand)) => Sample { date: day(at), demand })
  expect peak(samples, until).cpu == samples.map(sample => sample.demand.cpu).max()
  expect peak(samples, until).memory == samples.map(sample => sample.demand.memory).max()
}

test "whatever a job uses while it's idle, it's forecast at its busiest" (idle: List<u8>, at: u8) {
  // It's busy on one day, at over a hundred times what it uses on any other.
  var amounts = idle.flat_map(amount => List.filled(30, Int(amount)))
  amounts.insert(at % (amounts.size + 1), 25_501)
  expect cpu_peak(amounts, until: amounts.size + 365) == 25_501
}

// Whether a rise is left out of two samples that are `days` apart, with either resource's amounts.
fn omits_rise(days: Int, first: Amount, last: Amount, kind: resources.Kind) -> Bool {
  samples = [(0, first), (days, last)].map(((at, amount)) => Sample {
    date: day(at),
    demand: if kind is :cpu { Demand { cpu: amount } } else { Demand { memory: amount } },
  })

  predict(samples, day(99)).omits_rise
}

test "a caller learns of a rise that's left out, and of nothing else" {
  kind = each(resources.Kind.all)
  expect omits_rise(27, 100, 101, kind)
  expect not omits_rise(28, 100, 101, kind)
  expect not omits_rise(27, 100, 100, kind)
  expect not omits_rise(27, 101, 100, kind)
  expect not omits_rise(0, 100, 101, kind)
}

test "demand that rises every time is either projected or flagged" (
  start: u16,
  rises: List<(u8, u8)>,
) {
  var samples: List<Sample> = [Sample { date: day(0), demand: Demand { cpu: start } }]
  var at = 0, cpu = Int(start)
  for (days, amount) in rises {
    at += Int(days) + 1
    cpu += Int(amount) + 1
    samples.push(Sample { date: day(at), demand: Demand { cpu } })
  }

  forecast = predict(samples, day(at + 1))
  if not rises.is_empty() { expect forecast.omits_rise != (forecast.peak.cpu > cpu) }
}

test "CPU and memory are forecast separately" {
  samples = [
    Sample { date: day(0), demand: Demand { cpu: 100, memory: 900 } },
    Sample { date: day(28), demand: Demand { cpu: 110, memory: 800 } },
  ]

  expect peak(samples, day(56)) == Demand { cpu: 120, memory: 900 }
}

test "a date inside the history doesn't lower the forecast" {
  expect monthly_peak([100, 110, 120, 130], until: 0) == 130
}

test "a forecast that's out of range fails" {
  expect monthly_peak([max_demand - 1, max_demand], until: 1) == max_demand
  expect monthly_peak([max_demand - 1, max_demand], until: 2) fails TooLarge {}
}

// It's forecast at 300 millicores and 3,000 MB on day 56, and was last seen at 200 and 2,000.
fn limited(limits: Limits) -> (Int, Int, Bool) {
  samples = [
    Sample { date: day(0), demand: Demand { cpu: 100, memory: 1000 } },
    Sample { date: day(28), demand: Demand { cpu: 200, memory: 2000 } },
  ]

  forecast = predict(samples, day(56), limits)
  expect peak(samples, day(56), limits) == forecast.peak
  (forecast.peak.cpu, forecast.peak.memory, forecast.is_cut)
}

test "each resource is cut to its own limit, and not if it's exactly there" {
  expect limited(Limits {}) == (300, 3000, false)
  expect limited(Limits { cpu: 299 }) == (299, 3000, true)
  expect limited(Limits { memory: 2999 }) == (300, 2999, true)
  expect limited(Limits { cpu: 200, memory: 2500 }) == (200, 2500, true)
  expect limited(Limits { cpu: 300, memory: 3000 }) == (300, 3000, false)
  expect limited(Limits { cpu: 301, memory: max_demand }) == (300, 3000, false)
}

test "a limit that the service has already passed only cuts its growth" {
  expect limited(Limits { cpu: 199, memory: 1 }) == (200, 2000, true)

  flat = [Sample { date: day(0), demand: Demand { cpu: 200 } }]
  expect predict(flat, day(56), Limits { cpu: 199 }) == Forecast {
    peak: Demand { cpu: 200 },
    omits_rise: false,
    is_cut: false,
    is_above_limit: true,
  }
}

test "a forecast that's out of range is cut, but only by its own resource's limit" {
  // This is steep growth, from the first date that there is to the last.
  first = time.Date { year: 0, month: 1, day: 1 }.day_number()
  samples = [
    (0, max_demand),
    (1, 0),
    (2, 0),
    (3, max_demand),
    (4, max_demand),
    (28, max_demand),
  ].map(((at, cpu)) => Sample {
    date: time.Date.from_day_number(first + at),
    demand: Demand { cpu },
  })

  until = time.Date { year: 9999, month: 12, day: 31 }

  expect predict(samples, until, Limits { cpu: max_demand }) == Forecast {
    peak: Demand { cpu: max_demand },
    omits_rise: false,
    is_cut: true,
    is_above_limit: false,
  }

  expect predict(samples, until, Limits { memory: max_demand }) fails TooLarge {}
}

test "with both limits, any dates and amounts give a forecast" (
  samples: List<Sample>,
  until: time.Date,
  cpu: Limit,
  memory: Limit,
) {
  demand = peak(samples, until, Limits { cpu, memory })
  expect demand.cpu <= max(cpu, samples.map(sample => sample.demand.cpu).max() else 0)
  expect demand.memory <= max(memory, samples.map(sample => sample.demand.memory).max() else 0)
}

type Week = Int where 0 <= it <= 9

test "only the highest sample of each day matters, and order doesn't" (points: List<(Week, u16)>) {
  samples = points.map(((at, cpu)) => Sample { date: day(7 * at), demand: Demand { cpu } })
  halved = points.map(((at, cpu)) => Sample { date: day(7 * at), demand: Demand { cpu: cpu / 2 } })
  expect peak(halved + samples.reversed(), day(210)) == peak(samples, day(210))
}

test "a later date never lowers the forecast" (amounts: List<u16>, until: u8, more: u8) {
  wide = amounts.map(Int)
  expect monthly_peak(wide, until) <= monthly_peak(wide, Int(until) + more)
}

test "any dates and amounts give a forecast or fail cleanly" (
  samples: List<Sample>,
  until: time.Date,
) {
  _ = peak(samples, until) catch TooLarge(_) { return }
}
