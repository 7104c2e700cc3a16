// Finds where a service's history stops early. It may have moved, and left its peak behind.
import time
import ./headroom/forecast { Sample }
import ./history { Samples }

// A history stops early on a host if it goes on for this many days more on another.
const min_days_early = 7

// For each service, the last day on which any host has a sample of it.
pub type LastDays { by_service: Map<Text, time.DayNumber> }

pub fn LastDays.of(samples: Samples) -> LastDays {
  claim result.are_right(samples)

  var days = Map<Text, time.DayNumber>()
  for _, services in samples {
    for service, seen in services {
      last = seen.map(sample => sample.date.day_number()).max() else continue
      days[service] = max(last, days.get(service) else last)
    }
  }

  LastDays { by_service: days }
}

// Whether the service's history stops early on the host where it has the samples `seen`.
pub fn LastDays.stops_early(self, service: Str, seen: [Sample]) -> Bool {
  claim every samples: Samples {
    if @are_right(samples) { result == goes_on_elsewhere(service, seen, samples) }
  }

  cutoff = @by_service[service] - min_days_early
  seen.all(sample => sample.date.day_number() <= cutoff)
}

// Whether some host has a sample of the service that's at least a week later than all of `seen`.
pub spec fn goes_on_elsewhere(service: Str, seen: [Sample], samples: Samples) -> Bool {
  any _, services in samples {
    services.get(service) is some(elsewhere) and any later in elsewhere {
      every sample in seen { sample.date.day_number() + 7 <= later.date.day_number() }
    }
  }
}

pub spec fn LastDays.are_right(self, samples: Samples) -> Bool {
  none_is_later = every _, services in samples {
    every service, seen in services {
      every sample in seen {
        @by_service.get(service) is some(day) and sample.date.day_number() <= day
      }
    }
  }

  none_is_later and every service, day in @by_service {
    any _, services in samples {
      services.get(service) is some(seen) and any sample in seen { sample.date.day_number() == day }
    }
  }
}
