import ./gantry/samples { at, second }

test "travel times have units" {
  roads = parse_roads("from,to,shortest,longest\nA, B, 90s, 1h\nB,C,0:01:00,2m30s\n")
  expect roads.can_drive(at("A", 0), at("B", 90)) and roads.can_drive(at("A", 0), at("B", 3600))
  expect roads.can_drive(at("B", 0), at("C", 60)) and roads.can_drive(at("B", 0), at("C", 150))
  expect not roads.can_drive(at("B", 0), at("C", 151))
}

test "a bad table is refused" {
  header = "from,to,shortest,longest\n"
  expect parse_roads(header + "A,B,60,90\n") fails csv.RecordError {
    column: "shortest",
    line: 2,
    ..,
  }

  expect parse_roads(header + "A,B,2m,1m\n") fails roads.BadLink { problem: :reversed_times, .. }
  expect parse_roads("") fails csv.RecordError { .. }
}

const reads_header = "tag,gantry,time,arrived\n"

test "reads are put in order of arrival, whatever their time zone" {
  text = reads_header + """
    car,B,1970-01-01T00:00:05Z,1970-01-01T00:00:30Z
    car,A,1970-01-01T00:00:07+00:00,1970-01-01T00:00:30+00:00
    van,C,1970-01-01T02:00:09+02:00,1970-01-01T02:00:10+02:00
    """
  arrivals = parse_arrivals(text)
  expect arrivals.map(arrival => copy arrival.reading.gantry) == ["C", "B", "A"]
  expect arrivals[0]
    == Arrival { reading: Read { tag: "van", gantry: "C", time: second(9) }, arrived: second(10) }
}

test "a read keeps its names' case, and its times to the microsecond" {
  row = " Car , gate a ,1970-01-01T00:00:01.0000029Z,1970-01-01T00:00:03.000004Z"
  reading = Read { tag: "Car", gantry: "gate a", time: second(1) + 2us }
  expect parse_arrivals(reads_header + row) == [Arrival { reading, arrived: second(3) + 4us }]
}

// Spaces that come with text from a spreadsheet or a web page: no-break, narrow and ideographic.
const other_spaces: List<Text> = ["\u{a0}", "\u{202f}", "\u{3000}"]
const instant = "1970-01-01T00:00:00Z"

test "a space of any kind around a name in the table doesn't break its link" {
  space = each(other_spaces)
  roads = parse_roads("from,to,shortest,longest\n{space}A{space},{space} B {space},1m,5m\n")
  expect roads.can_drive(at("A", 0), at("B", 100))
}

test "a space of any kind around a read's names doesn't make it another read" {
  space = each(other_spaces)
  row = "{space}my{space}car{space},{space} A {space},{instant},{instant}"
  expect parse_arrivals(reads_header + row)[0].reading
    == Read { tag: "my{space}car", gantry: "A", time: second(0) }
}

test "a name that's only a space of any kind is refused" {
  space = each(other_spaces)
  expect parse_arrivals(reads_header + "{space},A,{instant},{instant}") fails csv.RecordError {
    column: "tag",
    line: 2,
    ..,
  }

  expect parse_roads("from,to,shortest,longest\nA,{space},1m,5m\n") fails csv.RecordError {
    column: "to",
    line: 2,
    ..,
  }
}

test "a read needs a tag, and a time with a zone" {
  time = "2027-01-05T08:00:00"
  expect parse_arrivals(reads_header + " ,A,{time}Z,{time}Z") fails csv.RecordError {
    column: "tag",
    ..,
  }

  expect parse_arrivals(reads_header + "car,A,{time},{time}Z") fails csv.RecordError {
    column: "time",
    ..,
  }
}

test "a damaged file is read or refused, and never panics" (position: u16, new_byte: u8?) {
  var input =
    concat([reads_header, "\"car\",A,2027-01-05T08:00:00Z,2027-01-05T08:00:01.5+01:00\r\n"])
  index = Int(position) % input.size
  if new_byte is some(byte) { input[index] = byte } else { input.truncate(index) }
  _ = parse_arrivals(input.utf8() else return) catch _ { return }
}

// The four names of a table with one link and of a file with one read, if both are accepted.
fn names_read_from(cells: [Text]) -> List<Text>? {
  quoted = cells.map(cell => "\"{cell.replace("\"", "\"\"")}\"")
  table_text = "from,to,shortest,longest\n{quoted[0]},{quoted[1]},1m,5m\n"
  reads_text = reads_header + "{quoted[2]},{quoted[3]},{instant},{instant}\n"
  roads = parse_roads(table_text) catch _ { return none }
  reading = (parse_arrivals(reads_text) catch _ { return none })[0].reading
  expect roads.can_drive(at(cells[0], 0), at(cells[1], 100))
  [cells[0], cells[1], reading.tag, reading.gantry]
}

// Unicode's default-ignorable code points, as NOTES.md lists them.
const ignorable: List<(Int, Int)> = [
  (0xad, 0xad),
  (0x34f, 0x34f),
  (0x61c, 0x61c),
  (0x115f, 0x1160),
  (0x17b4, 0x17b5),
  (0x180b, 0x180f),
  (0x200b, 0x200f),
  (0x202a, 0x202e),
  (0x2060, 0x206f),
  (0x3164, 0x3164),
  (0xfe00, 0xfe0f),
  (0xfeff, 0xfeff),
  (0xffa0, 0xffa0),
  (0xfff0, 0xfff8),
  (0x1bca0, 0x1bca3),
  (0x1d173, 0x1d17a),
  (0xe0000, 0xe0fff),
]

fn is_to_be_refused(code: Int) -> Bool {
  code is 0..=0x1f | 0x7f..=0x9f | 0x2028 | 0x2029
    or ignorable.any(((first, last)) => first <= code <= last)
}

test "of all characters, just the control and invisible ones make a bad name" {
  for code in 0..=0x10ffff {
    c = Char.of(u32(code)) else continue
    expect (NameCell.of("x{c}y") is none) == is_to_be_refused(code)
  }
}

test "a name in any column is kept exactly, unless it holds a control or an invisible character" {
  column = each(0..4)
  for (first, last) in [(0, 0x2100), (0xfe00, 0xffff), (0x1f697, 0x1f697)] {
    for code in first..=last {
      var cells: List<Text> = ["A", "B", "car", "A"]
      cells[column] = "x{Char.of(u32(code)) else panic("it's no surrogate")}y"
      expect names_read_from(cells) == if is_to_be_refused(code) { none } else { some(cells) }
    }
  }
}

test "a tab around a name is trimmed, but an invisible character isn't" {
  expect parse_arrivals(reads_header + "\"\tcar\t\",A\u{2028},{instant},{instant}")[0].reading
    == Read { tag: "car", gantry: "A", time: second(0) }
  expect names_read_from(["A", "B", "car", each("\u{200b}", "\u{feff}A", "A\u{2060} ")]) is none
}

// Puts a line break at the start, in the middle or at the end of one cell of a file.
fn with_line_break(rows: [Str], row: Int, column: Int) -> Text {
  var cells = rows.map(line => line.split(',').map(cell => copy cell))
  cell = cells[row][column]
  at = each(0, 1, cell.size)
  cells[row][column] = "\"{cell[..at]}{each("\n", "\r\n", "\r")}{cell[at..]}\""
  cells.map(line => line.join(",")).join("\n")
}

test "a line break in any cell of either file is refused" {
  (row, column) = (each(0, 1), each(0..5))
  table_rows = ["from,to,shortest,longest,note", "AA,BB,1m,5m,fine"]
  read_rows = ["tag,gantry,time,arrived,note", "car,AA,{instant},{instant},fine"]
  if each(false, true) {
    expect parse_roads(with_line_break(table_rows, row, column)) fails
  } else {
    expect parse_arrivals(with_line_break(read_rows, row, column)) fails
  }
}

test "a line break is reported on the line where its row starts" {
  text =
    "from,to,shortest,longest,note\r\n\r\nA,B,1m,5m,\"a \"\"b\"\"\"\r\nB,C,1m,5m,\"\"\"\n\"\r\n"
  expect parse_roads(text) fails BadRow { line: 4, .. }
}

test "wherever two stray quotes land, every row is read or the file is refused" {
  (heading, note) = each(("", ""), (",note", ",x"))
  rows = ["A", "B", "C"].map(gantry => "car,{gantry},{instant},{instant}{note}\n").join("")
  for open in 0..rows.size {
    for close in open..rows.size {
      text = "{reads_header.trim()}{heading}\n{rows[..open]}\"{rows[open..close]}\"{rows[close..]}"
      arrivals = parse_arrivals(text) catch _ { continue }
      expect arrivals.size == 3
    }
  }
}

test "a read may arrive at either end of the period, and one outside it is named by its line" {
  text = reads_header + """
    car,A,1970-01-01T00:00:00Z,1970-01-01T00:00:20Z

    ,,,
    car,B,1970-01-01T00:00:00Z,1970-01-01T00:00:30Z
    car,C,1970-01-01T00:00:00Z,1970-01-01T00:00:10Z
    """
  expect parse_arrivals(text, Period { clock: second(10), until: second(30) }).size == 3
  expect parse_arrivals(text, Period { clock: second(10) + 1us }) fails BadRow { line: 6, .. }
  expect parse_arrivals(text, Period { until: second(30) - 1us }) fails BadRow { line: 5, .. }
}
