// Reads demand history from CSV, a line at a time, since the file may be large.
import csv
import time
import ./headroom/forecast { Sample }
import ./headroom/resources { Amount, Demand }

// A service's samples, by host and then by service.
pub type Samples = Map<Text, Map<Text, List<Sample>>>

pub data Invalid { message: Text }

type Name = Text where not it.is_empty(), "can't be empty"

data Row { date: Text, host: Name, service: Name, cpu_millicores: Amount, memory_mb: Amount }
Row is csv.Csv

pub unique type Reader { rows: csv.LineReader, samples: Samples }

pub fn Reader.new() -> Reader { Reader { rows: csv.named_line_reader(','), samples: Map() } }

pub fn Reader.add_line(edit self, line: [u8]) fails Invalid { @accept(@rows.add_line(line)) }

pub fn Reader.finish(take self) -> Samples fails Invalid {
  @accept(@rows.end())
  take @samples
}

fn Reader.accept(edit self, outcome: csv.LineResult) fails Invalid {
  match outcome {
    :row => @add_row()
    :need_input => {}
    :invalid(kind) => fail Invalid { message: "line {@rows.error_line()}: {kind.message()}" }
  }
}

fn Reader.add_row(edit self) fails Invalid {
  row = @rows.decode<Row>() catch e { fail Invalid { message: "{e}" } }
  date = parse_date(row.date) else fail Invalid {
    message: "line {@rows.line}: expected a date such as 2026-11-27, or an RFC 3339 time",
  }

  edit services = @samples.get_or_insert(row.host, Map())
  record(edit services.get_or_insert(row.service, []), Sample {
    date,
    demand: Demand { cpu: row.cpu_millicores, memory: row.memory_mb },
  })
}

fn parse_date(text: Str) -> time.Date? {
  time.Date.parse(text) else time.date(try time.parse(text))
}

// A forecast only needs each day's peak, so a run of samples from one day is kept as one.
fn record(edit samples: List<Sample>, sample: Sample) {
  if edit samples.last() is some(last) and last.date == sample.date {
    last.demand.cpu = max(last.demand.cpu, sample.demand.cpu)
    last.demand.memory = max(last.demand.memory, sample.demand.memory)
  } else {
    samples.push(sample)
  }
}
