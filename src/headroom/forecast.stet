// Forecasts the peak demand of one service on one host.
//
// The forecast assumes that any day of the history may come again, larger by as much as the
// service has grown in between. So last year's seasonal peak is scaled to this year's size, even
// if it falls on other dates this time.
import time
import ./resources { Amount, Demand, Kind, max_demand }

// How far to look on each side of a day, for the demand that was usual then.
const nearby_days = 28

// Growth is only projected from a history whose first and last days are at least this far apart.
const min_history_days = 28

// A history with samples on at least `min_days_for_runs` days is also split into this many runs.
const run_count = 8
const min_days_for_runs = 120

// A history is mostly idle if its later median is below a hundredth of its highest sample.
const idle_divisor = 100

// A day's floor is from a tenth to a half of the later median.
const lowest_floor_divisor = 10
const highest_floor_divisor = 2

pub data Sample { date: time.Date, demand: Demand }

pub type Limit = Int where 1 <= it <= max_demand

// Where a service's growth stops, in millicores and in megabytes.
pub data Limits { cpu: Limit? = none, memory: Limit? = none }

pub spec fn Limits.part(self, kind: Kind) -> Limit? {
  if kind is :cpu { @cpu } else { @memory }
}

// The forecast for a resource that has no limit would be above `resources.max_demand`.
pub data TooLarge {}

pub data Forecast {
  peak: Demand,          // the highest demand to expect
  omits_rise: Bool,      // CPU or memory rose, but its history is too short or idle to project
  is_cut: Bool,          // CPU or memory would be higher without its limit
  is_above_limit: Bool,  // a sample's CPU or memory is already above its limit
}

// Forecasts up to `until`. The samples may be in any order, and there may be several for one day.
// With none, the peak is zero. A limit only cuts growth, so the peak is never below a sample.
pub fn predict(samples: [Sample], until: time.Date, limits: Limits = Limits {}) -> Forecast
    fails TooLarge {
  claim if succeeds { covers(result.peak, samples) }
  claim if succeeds {
    result.omits_rise == any estimate(_, _) returned part { part.omits_rise }
  }

  // A peak is only above its limit if that much has been seen.
  claim if succeeds {
    every kind: Kind {
      amount = result.peak.part(kind)
      if limits.part(kind) is some(limit) and amount > limit {
        any sample in samples { sample.demand.part(kind) == amount }
      }
    }
  }

  claim if succeeds {
    result.is_above_limit == any sample in samples {
      any kind: Kind {
        limits.part(kind) is some(limit) and sample.demand.part(kind) > limit
      }
    }
  }

  claim if limits.cpu is not none and limits.memory is not none { succeeds }

  cpu_points =
    samples.map(sample => Point { day: sample.date.day_number(), amount: sample.demand.cpu })
  memory_points =
    samples.map(sample => Point { day: sample.date.day_number(), amount: sample.demand.memory })

  cpu = estimate(cpu_points, until.day_number())
  memory = estimate(memory_points, until.day_number())
  demand = Demand { cpu: cpu.cut_to(limits.cpu), memory: memory.cut_to(limits.memory) }
  Forecast {
    peak: demand,
    omits_rise: cpu.omits_rise or memory.omits_rise,
    is_cut: demand.cpu < cpu.amount or demand.memory < memory.amount,
    is_above_limit: cpu.has_passed(limits.cpu) or memory.has_passed(limits.memory),
  }
}

// Returns just the peak that `predict` gives.
pub fn peak(samples: [Sample], until: time.Date, limits: Limits = Limits {}) -> Demand
    fails TooLarge {
  claim if succeeds { covers(result, samples) }

  predict(samples, until, limits).peak
}

// A limit never raises a forecast. It only changes one that's above it, and never takes that below
// the limit. The caller is told of every change, and still of any rise that's left out.
pub proof fn limits_only_cut(samples: [Sample], until: time.Date, limits: Limits) {
  claim if predict(samples, until, limits) returns cut and predict(samples, until) returns uncut {
    cut.is_cut == (cut.peak != uncut.peak)
      and cut.omits_rise == uncut.omits_rise
      and every kind: Kind {
        if limits.part(kind) is some(limit) and uncut.peak.part(kind) > limit {
          limit <= cut.peak.part(kind) <= uncut.peak.part(kind)
        } else {
          cut.peak.part(kind) == uncut.peak.part(kind)
        }
      }
  }

  // No limit gets a forecast refused, and one that's only in range with its limits counts as cut.
  claim if predict(samples, until) returns _ { predict(samples, until, limits) returns _ }
  claim if predict(samples, until, limits) returns cut and not cut.is_cut {
    predict(samples, until) returns _
  }
}

// A resource's forecast doesn't depend on the other resource's limit.
pub proof fn limits_are_separate(
  samples: [Sample],
  until: time.Date,
  a: Limits,
  b: Limits,
  kind: Kind,
) {
  require a.part(kind) == b.part(kind)

  claim if predict(samples, until, a) returns with_a and predict(samples, until, b) returns with_b {
    with_a.peak.part(kind) == with_b.peak.part(kind)
  }
}

// Whether `demand` is at least as high as every sample, in both resources.
pub spec fn covers(demand: Demand, samples: [Sample]) -> Bool {
  every sample in samples {
    sample.demand.cpu <= demand.cpu and sample.demand.memory <= demand.memory
  }
}

// One resource's demand on one day.
data Point { day: time.DayNumber, amount: Amount }

// One resource's part of a Forecast, before any limit. `highest` is its highest sample.
data Estimate { highest: Amount, amount: Int, omits_rise: Bool = false }

fn Estimate.cut_to(self, limit: Limit?) -> Amount fails TooLarge {
  if limit is some(most) and @amount > most { return max(most, @highest) }
  Amount.of(@amount) else fail TooLarge {}
}

fn Estimate.has_passed(self, limit: Limit?) -> Bool { limit is some(most) and @highest > most }

fn estimate(points: [Point], until: time.DayNumber) -> Estimate {
  claim every point in points { point.amount <= result.highest }
  claim result.highest == 0 or any point in points { point.amount == result.highest }
  claim result.highest <= result.amount

  // The caller is told exactly when a rise is found, and then isn't projected.
  claim result.omits_rise == (find_growth returned some(_) and Growth.highest_by never called)

  // A point that's later than `until` would shrink, but it still counts as it was measured.
  var highest: Amount = 0
  for point in points { highest = max(highest, point.amount) }

  peaks = daily_peaks(points)
  growth = find_growth(peaks) else return Estimate { highest, amount: highest }
  if is_short(peaks) or growth.is_mostly_idle(highest) {
    return Estimate { highest, amount: highest, omits_rise: true }
  }

  Estimate { highest, amount: max(Int(highest), growth.highest_by(until, peaks)) }
}

// `peaks` are in order of day.
fn is_short(peaks: [Point]) -> Bool {
  require not peaks.is_empty()

  peaks[peaks.size - 1].day - peaks[0].day < min_history_days
}

// Returns the highest point of each day, in order of day.
fn daily_peaks(points: [Point]) -> List<Point> {
  var peaks = points.sorted_by(point => (point.day, -point.amount))
  peaks.dedup_by(point => point.day)
  peaks
}

// A change in demand over some days. It's kept as a fraction, so that slopes compare exactly.
data Slope { rise: Int, days: Int } where days > 0

fn Slope.between(early: Point, late: Point) -> Slope {
  Slope { rise: late.amount - early.amount, days: late.day - early.day }
}

fn Slope.is_below(self, other: Slope) -> Bool { @rise * other.days < other.rise * @days }

// How a history rose. It's made from medians, so that a seasonal peak or an outage doesn't tilt it.
data Growth {
  late: Point,      // the middle of the history's later half
  halves: Slope,    // from the middle of the earlier half to `late`, which may not be a rise
  steepest: Slope,  // that slope, or the runs' if it's steeper
} where steepest.rise > 0

// Returns none if the history is flat or falling, since a decline isn't safe to count on.
fn find_growth(peaks: [Point]) -> Growth? {
  half = peaks.size / 2
  if half == 0 { return none }
  late = middle(peaks[peaks.size - half..])
  halves = Slope.between(middle(peaks[..half]), late)
  steepest = if slope_of_runs(peaks) is some(runs) and halves.is_below(runs) {
    runs
  } else {
    halves
  }

  if steepest.rise > 0 { Growth { late, halves, steepest } } else { none }
}

// If the usual day is this far below the busiest, the medians only measure what's used while idle.
fn Growth.is_mostly_idle(self, highest: Amount) -> Bool { idle_divisor * @late.amount < highest }

// Returns the highest peak to expect up to `until`.
fn Growth.highest_by(self, until: time.DayNumber, peaks: [Point]) -> Int {
  highest = Line { late: @late, slope: @steepest }.highest_by(until, peaks)
  if @halves == @steepest or @halves.rise <= 0 { return highest }

  // If `until` is before the point that the two lines share, the halves' line may give more.
  max(highest, Line { late: @late, slope: @halves }.highest_by(until, peaks))
}

// Returns the median slope between pairs of runs. A long season can lift the median of a whole
// half, and still leave most of these alone.
fn slope_of_runs(peaks: [Point]) -> Slope? {
  if peaks.size < min_days_for_runs { return none }
  middles = peaks[peaks.size % run_count..].chunks(peaks.size / run_count).map(middle)

  var slopes = List<Slope>()
  for at, late in middles {
    for early in middles[..at] { slopes.push(Slope.between(early, late)) }
  }

  slopes.sort_with((a, b) => a.is_below(b))
  slopes[slopes.size / 2]
}

// Returns the median day and the median amount of points that are in order of day.
fn middle(points: [Point]) -> Point {
  require not points.is_empty()

  at = points.size / 2
  Point { day: points[at].day, amount: points.map(point => point.amount).sorted()[at] }
}

// A rising line through the middle of the history's later half, which gives the usual demand.
data Line { late: Point, slope: Slope } where slope.rise > 0

// A level is an amount times `highest_floor_divisor` and the slope's days, which keeps the line and
// the highest floor whole.
fn Line.level_on(self, day: time.DayNumber) -> Int {
  highest_floor_divisor * (@late.amount * @slope.days + @slope.rise * (day - @late.day))
}

fn Line.highest_floor_level(self) -> Int { @late.amount * @slope.days }

// The least that a day's usual demand is taken to be, since the line may be near zero there.
// `nearby` is the median around that day. If that's very low, the service had barely started, and
// to divide by it would scale up a load test without limit.
fn Line.floor_level(self, nearby: Amount) -> Int {
  is_own_floor = highest_floor_divisor * nearby <= @late.amount <= lowest_floor_divisor * nearby
  if is_own_floor { highest_floor_divisor * nearby * @slope.days } else { @highest_floor_level() }
}

// Scales each day's peak from the usual demand then to that at `until`, and returns the highest.
fn Line.highest_by(self, until: time.DayNumber, peaks: [Point]) -> Int {
  at_end = max(@level_on(until), @highest_floor_level())
  var highest = 0, window = Window {}
  for point in peaks {
    var usual = @level_on(point.day)
    if usual < @highest_floor_level() {
      usual = max(usual, @floor_level(window.median_around(point.day, peaks)))
    }

    // `usual` is at least a tenth of the later median, and the line gains at most seven such
    // medians in a day, since no peak is above a hundred and runs are at least 15 days apart. So a
    // peak grows at most seventyfold for each day between two dates.
    grown = point.amount.mul_div(at_end, usual, :up) else panic("a scaled peak fits in an Int")
    highest = max(highest, grown)
  }

  highest
}

// The amounts of `peaks[first..end]`, in rising order. It slides along the history, since sorting
// them afresh for each day would double the time for a fleet that's growing.
type Window { first: Size = 0, end: Size = 0, amounts: List<Amount> = [] }

// Each call has to be given the same peaks, and the day of a later one.
fn Window.median_around(edit self, day: time.DayNumber, peaks: [Point]) -> Amount {
  while peaks.get(@end) is some(next) and next.day <= day + nearby_days {
    @amounts.insert(@place_of(next.amount), next.amount)
    @end += 1
  }

  while peaks[@first].day < day - nearby_days {
    @amounts.remove(@place_of(peaks[@first].amount))
    @first += 1
  }

  @amounts[@amounts.size / 2]
}

fn Window.place_of(self, amount: Amount) -> Int { @amounts.partition_point(each => each < amount) }
