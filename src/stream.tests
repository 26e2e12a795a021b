import ./testing/streams { stream_text, test_readings }

const first_rows = "time,load,ambient\n2026-07-13T23:45:00Z,1,30\n2026-07-14T00:00:00Z,0.8,31.5\n"

test "each load is read exactly as it was written" (loads: List<F64>) {
  stream = parse(stream_text(loads), 15m)
  good = loads.find_where(load => not load.is_finite()) else loads.size
  expect stream.readings.map(reading => reading.load) == loads[..good]
  expect stream.bad_line?.line == if good < loads.size { good + 2 } else { none }
}

test "a spreadsheet's export is read, with its columns in any order" {
  text = "\u{feff}ambient,note,time,load\r\n\r\n-3,\"a, b\",2026-07-14T02:00:00+02:00, 1.25\r\n"
  stream = parse(text, 15m)
  expect stream.bad_line is none
  expect stream.readings
    == [Reading { line: 3, time: test_readings([1.0])[0].time, load: 1.25, ambient: -3.0 }]
}

// Returns what's wrong with a stream's third reading, and checks that only the first two are kept.
fn problem_with(row: [u8]) -> Text {
  stream = parse(concat([first_rows, row, "\n2026-07-14T00:30:00Z,1,30\n"]), 15m)
  bad_line = stream.bad_line else return "nothing"
  expect stream.readings.size == 2 and bad_line.line == 4
  bad_line.problem
}

test "a repeated, missing or earlier reading ends the stream" {
  start = each(
    "2026-07-14T00:00:00Z",
    "2026-07-14T00:30:00Z",
    "2026-07-13T23:45:00Z",
    "9999-12-31T23:45:00Z",
  )
  expect problem_with("{start},1,30")
    == "expected the reading for 2026-07-14T00:15:00.000Z, 900s after the one before"
}

test "a damaged row ends the stream" {
  at = "2026-07-14T00:15:00Z"
  expect problem_with("{at},1,30") == "nothing"
  expect problem_with("noon,1,30") == "the time isn't written like 2026-07-14T15:00:00Z"
  not_a_number = each("", "x", "nan", "inf", "1e999")
  expect problem_with("{at},{not_a_number},30") == "the load isn't a number"
  expect problem_with("{at},1,{not_a_number}") == "the ambient isn't a number"
  expect problem_with("{at},1,-273") == "nothing"  // It's rejected when it's replayed.
  expect problem_with("{at},1") == "{csv.ErrorKind.wrong_cell_count.message()}"
  expect problem_with("{at},1,\"30") == "{csv.ErrorKind.unclosed_quote.message()}"
  expect problem_with([0xff]) == "{csv.ErrorKind.invalid_utf8.message()}"
}

test "a stream needs its header, though it may have no readings yet" {
  expect parse("time,load,ambient\n", 15m) == Stream { readings: [], bad_line: none }
  text =
    each("", "time,load\n", "time,load\n2026-07-14T00:00:00Z,1\n", "2026-07-14T00:00:00Z,1,30\n")
  expect parse(text, 15m) == Stream { readings: [], bad_line: bad_header() }
}

test "a header's quote doesn't take in the rows after it" {
  text = "time,load,ambient,\"\n2026-07-14T00:00:00Z,9.6,30,\"\n"
  problem = "{csv.ErrorKind.unclosed_quote.message()}"
  expect parse(text, 15m) == Stream { readings: [], bad_line: BadLine { line: 1, problem } }
}

table Mark | written: Str {
  quote    | "\""
  comma    | ","
  letter   | "a"
}

type Note = List<Mark> where it.size <= 4

// By RFC 4180, a cell has no quote or comma, or else it's quoted, with its own quotes doubled.
fn is_one_cell(text: Str) -> Bool {
  inner =
    text.strip_prefix("\"")?.strip_suffix("\"") else return not text.has('"') and not text.has(',')
  not inner.replace("\"\"", "").has('"')
}

test "whatever the notes are, each line is a reading, up to the first whose note isn't one cell" (
  marks: List<Note>,
  is_note_first: Bool,
) {
  notes = marks.map(note => note.map(mark => mark.written).join(""))
  var text = copy if is_note_first {
    "note,time,load,ambient\n"
  } else {
    "time,load,ambient,note\n"
  }

  for at, note in notes {
    values = "{Moment.epoch() + 15m * at},{at},30"
    text.add(if is_note_first { "{note},{values}\n" } else { "{values},{note}\n" })
  }

  good = notes.find_where(note => not is_one_cell(note)) else notes.size
  stream = parse(text, 15m, each(0, 100))
  expect stream.readings.map(reading => (reading.line, reading.load))
    == List.filled_by(good, at => (at + 2, F64(at)))
  expect stream.bad_line?.line == if good < notes.size { good + 2 } else { none }
}

test "whatever byte is damaged, the readings are one interval apart" (position: u16, byte: u8) {
  var contents = stream_text([0.5, 1.0, 1.5]).into_bytes()
  contents[Int(position) % contents.size] = byte
  readings = parse(contents, 15m).readings
  for at in 1..readings.size { expect readings[at].time - readings[at - 1].time == 15m }
}

type Column = time | load | ambient | note

test "wherever a stream is cut, it has just the readings whose lines are whole" (
  numbers: List<(u16, u8)>,
  last_column: Column,
  has_cr: Bool,
  cut: u16,
) {
  order = Column.all.filter(column => column != last_column) + [last_column]
  ending = if has_cr { "\r\n" } else { "\n" }
  var text = order.map(column => column.name).join(",") + ending
  var written = List<(Reading, Int)>()
  for at, (percent, degrees) in numbers {
    reading = Reading {
      line: at + 2,
      time: Moment.epoch() + 15m * at,
      load: F64(percent) / 100.0,
      ambient: F64(degrees) / 4.0,
    }

    cells = ["{reading.time}", "{reading.load}", "{reading.ambient}", "ok"]
    text.add(order.map(column => cells[Int(column)]).join(",") + ending)
    written.push((reading, text.size))
  }

  size = Int(cut) % (text.size + 1)
  stream = parse(text[..size], 15m)
  expect stream.readings == written.filter(((_, end)) => end <= size).map(((reading, _)) => reading)

  // A row that's begun but not ended is reported, and not left out in silence.
  if text[..size].contains("\n") {
    expect (stream.bad_line is none) == text[..size].ends_with("\n")
  }
}
