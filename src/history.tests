const header = "date,host,service,cpu_millicores,memory_mb\n"

fn read_all(text: Str) -> List<Text> {
  var reader = Reader.new(), shown = List<Text>()
  for line in text.lines() { reader.add_line(line) }
  for host, services in reader.finish().samples {
    for service, samples in services {
      for Sample { date, demand } in samples {
        shown.push("{host}/{service} {date} {demand.cpu} {demand.memory}")
      }
    }
  }

  shown
}

fn refusal(text: Str) -> Text {
  _ = read_all(text) catch e { return e.message }
  "accepted"
}

test "rows are grouped by host and service" {
  expect read_all("{header}2026-01-02,a,web,1,2\n2026-01-01,b,web,3,4\n\n2026-01-01,a,web,5,6")
    == ["a/web 2026-01-02 1 2", "a/web 2026-01-01 5 6", "b/web 2026-01-01 3 4"]
}

test "columns are found by name, and others are ignored" {
  expect read_all("memory_mb,note,service,host,date,cpu_millicores\n2,x,\"w,b\",a,2026-01-01,1\n")
    == ["a/w,b 2026-01-01 1 2"]
}

test "a name may have a space inside it" {
  expect read_all("{header}2026-01-01,rack 1,my db,1,2") == ["rack 1/my db 2026-01-01 1 2"]
}

test "times count toward their day in UTC, which keeps each resource's peak" {
  expect read_all("{header}2026-01-01T08:00:00Z,a,web,9,1\n2026-01-02T01:00:00+02:00,a,web,2,7\n")
    == ["a/web 2026-01-01 9 7"]
}

test "a bad row is refused, with its line" {
  expect refusal("{header}2026-02-30,a,web,1,2")
    == "line 2: expected a date such as 2026-11-27, or an RFC 3339 time"
  expect refusal("{header}2026-01-01,a,web,-1,2")
    == "cpu_millicores: must be 0 to 1000000000, on line 2"
  expect refusal("{header}2026-01-01,a,web,1,1000000001")
    == "memory_mb: must be 0 to 1000000000, on line 2"
  expect refusal("{header}2026-01-01,a,web,1.5,2")
    == "cpu_millicores: must be a whole number, on line 2"
  expect refusal("{header}2026-01-01,a,web,,2")
    == "cpu_millicores: is empty, but must be a whole number, on line 2"
  expect refusal("{header}2026-01-01,a,,1,2") == "service: can't be empty, on line 2"
  expect refusal("{header}2026-01-01,a,web,1")
    == "line 2: a row has a different number of cells than the header"
  expect refusal("{header}2026-01-01,a,\"web,1,2") == "line 2: a quote isn't closed"
  expect refusal("{header}2026-01-01,a,5\" disk,1,2\n2026-01-02,a,web,1,2")
    == "line 2: an unquoted cell contains a quote"
  expect refusal("{header}2026-01-01,a,web,1,2\r2026-01-02,a,web,1,2")
    == "line 2: a CR isn't followed by an LF"
  expect refusal("date,host,service,cpu_millicores\n2026-01-01,a,web,1").starts_with("memory_mb: ")
}

test "a line break in any cell is refused, with the line where its row starts" {
  line_break = each("\n", "\r\n", "\r", "\n\n\n")
  (text, line) = each(
    ("{header.trim()},\"my|note\"\n", 1),
    ("\n\"da|te\",host\n", 2),
    ("{header}2026-01-01,a,\"w|b\",1,2", 2),
    ("{header}2026-01-01,a,web,1,2\n\n\"2026-01-02|\",a,web,1,2\n", 4),
    ("{header}2026-01-01,\"a,web,1,2|2026-01-02,a,\"web,1,2", 2),
  )

  expect refusal(text.replace("|", line_break))
    == "line {line}: a quote isn't closed on this line, and a cell can't have a line break"
}

test "whatever the notes are, and however the lines end, each row counts or the history is refused" {
  ending = each("\n", "\r\n", "\n\n", "\r")
  good = ["x", `""`, `"x, ""y"""`]
  notes = good[..] + [`"`, `"x`, `x"`, `"""`, `",`]

  // The first note is the column's name.
  (name, first, second) = (each(notes), each(notes), each(notes))
  lines = ["{header.trim()},{name}", "2026-01-01,a,db,1,1,{first}", "2026-01-02,a,db,2,2,{second}"]
  shown = read_all(lines.join(ending)) catch _ {
    expect ending == "\r" or [name, first, second].any(note => not good.has(note))
    return
  }

  expect shown == ["a/db 2026-01-01 1 1", "a/db 2026-01-02 2 2"]
}
