// Forecasts the peak demand of one service on one host.
//
// The forecast assumes that any day of the history may come again, larger by as much as the
// service has grown in between. So last year's seasonal peak is scaled to this year's size, even
// if it falls on other dates this time.
import time
import ./resources { Amount, Demand }

pub data Sample { date: time.Date, demand: Demand }

// The forecast would be above `resources.max_demand`.
pub data TooLarge {}

// Returns the highest demand to expect up to `until`. The samples may be in any order, and there
// may be several for one day. With none, the forecast is zero.
pub fn peak(samples: [Sample], until: time.Date) -> Demand fails TooLarge {
  claim if succeeds {
    every sample in samples {
      sample.demand.cpu <= result.cpu and sample.demand.memory <= result.memory
    }
  }

  cpu = samples.map(sample => Point { day: sample.date.day_number(), amount: sample.demand.cpu })
  memory =
    samples.map(sample => Point { day: sample.date.day_number(), amount: sample.demand.memory })

  last_day = until.day_number()
  Demand { cpu: highest_grown(cpu, last_day), memory: highest_grown(memory, last_day) }
}

// One resource's demand on one day.
data Point { day: time.DayNumber, amount: Amount }

fn highest_grown(points: [Point], until: time.DayNumber) -> Amount fails TooLarge {
  claim if succeeds {
    every point in points { point.amount <= result }
  }

  growth = find_growth(daily_peaks(points))
  var highest: Amount = 0
  for point in points {
    grown = if growth is some(line) { line.grow(point, until) } else { point.amount }

    // A point that's later than `until` would shrink, but it still counts as it was measured.
    highest = max(highest, max(point.amount, grown))
  }

  highest
}

// Returns the highest point of each day, in order of day.
fn daily_peaks(points: [Point]) -> List<Point> {
  var peaks = points.sorted_by(point => (point.day, -point.amount))
  peaks.dedup_by(point => point.day)
  peaks
}

// A rising line through the middle of each half of the history. It goes through medians, so that a
// seasonal peak or an outage doesn't tilt it.
data Growth { early: Point, late: Point } where early.day < late.day and early.amount < late.amount

// Returns none if demand is flat or falling, since a decline isn't safe to count on.
fn find_growth(peaks: [Point]) -> Growth? {
  half = peaks.size / 2
  if half == 0 { return none }
  early = middle(peaks[..half])
  late = middle(peaks[peaks.size - half..])
  if early.amount < late.amount { Growth { early, late } } else { none }
}

// Returns the median day and the median amount of points that are in order of day.
fn middle(points: [Point]) -> Point {
  require not points.is_empty()

  at = points.size / 2
  Point { day: points[at].day, amount: points.map(point => point.amount).sorted()[at] }
}

// Returns the usual demand on a day, times twice the days between the line's two points, which
// keeps it whole. It's never below half of the later median. Otherwise the first days of a new
// service, when the line is near zero, would be scaled up without limit.
fn Growth.scaled_level(self, day: time.DayNumber) -> Int {
  span = @late.day - @early.day
  on_line = @late.amount * span + (@late.amount - @early.amount) * (day - @late.day)
  max(2 * on_line, @late.amount * span)
}

fn Growth.grow(self, point: Point, until: time.DayNumber) -> Amount fails TooLarge {
  grown = point.amount.mul_div(@scaled_level(until), @scaled_level(point.day), :up)
    else fail TooLarge {}
  Amount.of(grown) else fail TooLarge {}
}
