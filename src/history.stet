// Reads demand history from CSV, a line at a time, since the file may be large.
import csv
import time
import ./headroom/forecast { Sample }
import ./headroom/resources { Amount, Demand }
import ./names { Name }

// A service's samples, by host and then by service.
pub type Samples = Map<Text, Map<Text, List<Sample>>>

pub data Invalid { message: Text }

data Row { date: Text, host: Name, service: Name, cpu_millicores: Amount, memory_mb: Amount }
Row is csv.Csv

// A row whose date has been parsed.
pub data Entry { host: Text, service: Text, sample: Sample }

// The samples, and for proofs alone, the entries that they were made from.
pub type History {
  pub readonly samples: Samples = Map(),
  pub readonly entries: ProofOnly<List<Entry>> = proof_only([]),
}
  // No row is lost: its host and service have a sample from that day that's at least as high.
  claim every entry in @entries {
    @samples.get(entry.host) is some(services)
      and services.get(entry.service) is some(samples)
      and covers(samples, entry.sample)
  }
  // No load is invented: each amount in a sample is a row's, from the same host, service and day.
  claim every host, services in @samples {
    every service, samples in services {
      not samples.is_empty()
        and every sample in samples { is_measured(@entries, host, service, sample) }
    }
  }

spec fn covers(samples: [Sample], seen: Sample) -> Bool {
  any sample in samples {
    sample.date == seen.date
      and sample.demand.cpu >= seen.demand.cpu
      and sample.demand.memory >= seen.demand.memory
  }
}

spec fn is_measured(entries: [Entry], host: Str, service: Str, sample: Sample) -> Bool {
  has_cpu = any entry in entries {
    entry.host == host and entry.service == service and same_cpu(entry.sample, sample)
  }

  has_memory = any entry in entries {
    entry.host == host and entry.service == service and same_memory(entry.sample, sample)
  }

  has_cpu and has_memory
}

spec fn same_cpu(a: Sample, b: Sample) -> Bool { a.date == b.date and a.demand.cpu == b.demand.cpu }

spec fn same_memory(a: Sample, b: Sample) -> Bool {
  a.date == b.date and a.demand.memory == b.demand.memory
}

fn History.add(edit self, host: Str, service: Str, sample: Sample) {
  claim @entries == old @entries + [Entry { host, service, sample }]

  edit services = @samples.get_or_insert(host, Map())
  record(edit services.get_or_insert(service, []), sample)
  @entries = proof_only(@entries + [Entry { host, service, sample }])
}

pub unique type Reader { rows: csv.LineReader, pub readonly history: History }

pub fn Reader.new() -> Reader {
  claim result.history.entries.is_empty()

  Reader { rows: csv.named_line_reader(','), history: History {} }
}

pub fn Reader.add_line(edit self, line: [u8]) fails Invalid {
  // The CSV reader gets the line. If that completes a row, the row is either refused or added.
  claim any csv.LineReader.add_line(_, given) returned outcome {
    given == line and (fails or is_added(outcome, @rows, old @history, @history))
  }

  // No line is taken into an earlier line's cell, where two stray quotes could hide its row.
  claim if succeeds { not (old @rows).is_mid_row() }

  continues_row = @rows.is_mid_row()
  outcome = @rows.add_line(line)

  // A CR alone is a line break too, which the CSV reader only refuses outside quotes.
  if continues_row or (line.has('\r') and outcome is not :invalid(:bare_cr)) {
    fail Invalid {
      message: "line {@rows.line}: a quote isn't closed on this line, and a cell can't have a line break",
    }
  }

  @accept(outcome)
}

pub fn Reader.finish(take self) -> History fails Invalid {
  // Nothing is dropped at the end, and a row that was left unfinished is refused.
  claim if succeeds { (old @history.entries).is_prefix_of(result.entries) }
  claim if succeeds {
    csv.LineReader.end returned :row
      or (csv.LineReader.end returned :need_input and result.entries == old @history.entries)
  }

  @accept(@rows.end())
  take @history
}

// Whether `now` is `was` with the row that `rows` has just read, if there is one, and no more.
spec fn is_added(
  outcome: csv.LineResult,
  rows: csv.LineReader,
  was: History,
  now: History,
) -> Bool {
  match outcome {
    :row => rows.decode<Row>() returns row
      and now.entries.last() is some(entry)
      and now.entries == was.entries + [entry]
      and is_entry_for(row, entry)
    :need_input => now.entries == was.entries
    :invalid(_) => false
  }
}

spec fn is_entry_for(row: Row, entry: Entry) -> Bool {
  entry.host == row.host
    and entry.service == row.service
    and parse_date(row.date) == entry.sample.date
    and entry.sample.demand.cpu == row.cpu_millicores
    and entry.sample.demand.memory == row.memory_mb
}

fn Reader.accept(edit self, outcome: csv.LineResult) fails Invalid {
  match outcome {
    :row => @add_row()
    :need_input => {}
    :invalid(kind) => fail Invalid { message: "line {@rows.error_line()}: {kind.message()}" }
  }
}

fn Reader.add_row(edit self) fails Invalid {
  row = @rows.decode<Row>() catch e { fail Invalid { message: "{e}" } }
  date = parse_date(row.date) else fail Invalid {
    message: "line {@rows.line}: expected a date such as 2026-11-27, or an RFC 3339 time",
  }

  @history.add(row.host, row.service, Sample {
    date,
    demand: Demand { cpu: row.cpu_millicores, memory: row.memory_mb },
  })
}

fn parse_date(text: Str) -> time.Date? {
  time.Date.parse(text) else time.date(try time.parse(text))
}

// A forecast only needs each day's peak, so a run of samples from one day is kept as one.
fn record(edit samples: List<Sample>, sample: Sample) {
  claim covers(samples, sample)
  claim every seen: Sample {
    if covers(old samples, seen) { covers(samples, seen) }
  }

  claim every kept in samples {
    same_cpu(sample, kept) or any was in old samples { same_cpu(was, kept) }
  }

  claim every kept in samples {
    same_memory(sample, kept) or any was in old samples { same_memory(was, kept) }
  }

  if edit samples.last() is some(last) and last.date == sample.date {
    last.demand.cpu = max(last.demand.cpu, sample.demand.cpu)
    last.demand.memory = max(last.demand.memory, sample.demand.memory)
  } else {
    samples.push(sample)
  }
}
