import ./gantry/samples { at, second }

test "travel times have units" {
  roads = parse_roads("from,to,shortest,longest\nA, B, 90s, 1h\nB,C,0:01:00,2m30s\n")
  expect roads.can_drive(at("A", 0), at("B", 90)) and roads.can_drive(at("A", 0), at("B", 3600))
  expect roads.can_drive(at("B", 0), at("C", 60)) and roads.can_drive(at("B", 0), at("C", 150))
  expect not roads.can_drive(at("B", 0), at("C", 151))
}

test "a bad table is refused" {
  header = "from,to,shortest,longest\n"
  expect parse_roads(header + "A,B,60,90\n") fails csv.RecordError {
    column: "shortest",
    line: 2,
    ..,
  }

  expect parse_roads(header + "A,B,2m,1m\n") fails roads.BadLink { problem: :reversed_times, .. }
  expect parse_roads("") fails csv.RecordError { .. }
}

const reads_header = "tag,gantry,time,arrived\n"

test "reads are put in order of arrival, whatever their time zone" {
  text = reads_header + """
    car,B,1970-01-01T00:00:05Z,1970-01-01T00:00:30Z
    car,A,1970-01-01T00:00:07Z,1970-01-01T00:00:30Z
    van,C,1970-01-01T02:00:09+02:00,1970-01-01T02:00:10+02:00
    """
  arrivals = parse_arrivals(text)
  expect arrivals.map(arrival => copy arrival.reading.gantry) == ["C", "B", "A"]
  expect arrivals[0]
    == Arrival { reading: Read { tag: "van", gantry: "C", time: second(9) }, arrived: second(10) }
}

test "a read keeps its names' case, and its times to the microsecond" {
  row = " Car , gate a ,1970-01-01T00:00:01.0000029Z,1970-01-01T00:00:03.000004Z"
  reading = Read { tag: "Car", gantry: "gate a", time: second(1) + 2us }
  expect parse_arrivals(reads_header + row) == [Arrival { reading, arrived: second(3) + 4us }]
}

// Spaces that come with text from a spreadsheet or a web page: no-break, narrow and ideographic.
const other_spaces: List<Text> = ["\u{a0}", "\u{202f}", "\u{3000}"]
const instant = "1970-01-01T00:00:00Z"

test "a space of any kind around a name in the table doesn't break its link" {
  space = each(other_spaces)
  roads = parse_roads("from,to,shortest,longest\n{space}A{space},{space} B {space},1m,5m\n")
  expect roads.can_drive(at("A", 0), at("B", 100))
}

test "a space of any kind around a read's names doesn't make it another read" {
  space = each(other_spaces)
  row = "{space}my{space}car{space},{space} A {space},{instant},{instant}"
  expect parse_arrivals(reads_header + row)[0].reading
    == Read { tag: "my{space}car", gantry: "A", time: second(0) }
}

test "a name that's only a space of any kind is refused" {
  space = each(other_spaces)
  expect parse_arrivals(reads_header + "{space},A,{instant},{instant}") fails csv.RecordError {
    column: "tag",
    line: 2,
    ..,
  }

  expect parse_roads("from,to,shortest,longest\nA,{space},1m,5m\n") fails csv.RecordError {
    column: "to",
    line: 2,
    ..,
  }
}

test "a read needs a tag, and a time with a zone" {
  time = "2027-01-05T08:00:00"
  expect parse_arrivals(reads_header + " ,A,{time}Z,{time}Z") fails csv.RecordError {
    column: "tag",
    ..,
  }

  expect parse_arrivals(reads_header + "car,A,{time},{time}Z") fails csv.RecordError {
    column: "time",
    ..,
  }
}

test "a damaged file is read or refused, and never panics" (position: u16, new_byte: u8?) {
  var input =
    concat([reads_header, "\"car\",A,2027-01-05T08:00:00Z,2027-01-05T08:00:01.5+01:00\r\n"])
  index = Int(position) % input.size
  if new_byte is some(byte) { input[index] = byte } else { input.truncate(index) }
  _ = parse_arrivals(input.utf8() else return) catch _ { return }
}
