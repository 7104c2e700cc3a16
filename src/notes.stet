// The lines under the report's table, which name the services whose forecasts may be too low.
//
// To add a kind, give it a row in `Kind`, and an arm in each of `find_kinds` and `is_due`.
import ./early_stops { LastDays, goes_on_elsewhere }
import ./headroom/forecast { Forecast, Sample }
import ./history { Samples }

// They're printed in this order. A kind that comes from a Forecast has the name of its field there.
pub table Kind   | title: Str                | aside: Str {
  omits_rise     | "Growth isn't projected"  | " (short or mostly idle history)"
  is_cut         | "Growth stops at a limit" | ""
  is_above_limit | "Already above a limit"   | ""
  stops_early    | "History stops early"     | " (a peak doesn't follow a move)"
}

// The kinds of line that name each of one host's services. A service that none names is left out.
pub type Notes = Map<Text, List<Kind>>

// Returns the kinds of line that name a service on the host where it has the samples `seen`.
pub fn find_kinds(
  service: Str,
  seen: [Sample],
  predicted: Forecast,
  last_days: LastDays,
) -> List<Kind> {
  claim every samples: Samples {
    every kind: Kind {
      if last_days.are_right(samples) {
        result.has(kind) == is_due(kind, service, seen, predicted, samples)
      }
    }
  }

  Kind.all.filter(kind => match kind {
    :omits_rise => predicted.omits_rise
    :is_cut => predicted.is_cut
    :is_above_limit => predicted.is_above_limit
    :stops_early => last_days.stops_early(service, seen)
  })
}

// When each kind of line has to name a service. `samples` are the whole fleet's.
pub spec fn is_due(
  kind: Kind,
  service: Str,
  seen: [Sample],
  predicted: Forecast,
  samples: Samples,
) -> Bool {
  match kind {
    :omits_rise => predicted.omits_rise
    :is_cut => predicted.is_cut
    :is_above_limit => predicted.is_above_limit
    :stops_early => goes_on_elsewhere(service, seen, samples)
  }
}

pub spec fn is_named(notes: Notes, service: Str, kind: Kind) -> Bool {
  notes.get(service) is some(kinds) and kinds.has(kind)
}
