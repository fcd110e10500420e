// What the command's tests share. They run the real main on a simulated machine.
import codec
import json
import time
import server/scenarios { read_file_bytes, run_command, write_file }
import ./main

// ## Tables, reads and the trips that they make

const example_roads: [u8] = embed "../example/roads.csv"
pub const example_reads: [u8] = embed "../example/reads.csv"

pub const table_ab = "from,to,shortest,longest\nA,B,1m,5m\n"
pub const table_abcd = "from,to,shortest,longest\nA,B,1m,5m\nB,C,1m,5m\nC,D,1m,5m\n"
pub const header = "tag,gantry,time,arrived\n"

pub const trip_ab = "A 08:00:00, B 08:02:00"
pub const trip_abc = "A 08:00:00, B 08:02:00, C 08:04:00"
pub const id_ab = "dbeda3f87d897e887fc4968f52a82104"
pub const id_abc = "c00ae65842b671e779b95aaedf86bdf1"

// The report of the read at C, if it arrives a microsecond beyond a cutoff of 1h.
pub const late_c = `{"type":"too_late","at":"2027-01-05T09:04:00.000001Z","tag":"car","gantry":"C",`
  + `"time":"2027-01-05T08:04:00.000Z"}`

// The tests write a time in UTC with no zone, and leave out its date if that's 2027-01-05.
fn in_full(time: Str) -> Text {
  if time.contains("T") { "{time}Z" } else { "2027-01-05T{time}Z" }
}

fn in_short(time: Str) -> Str {
  time.trim_prefix("2027-01-05T").trim_suffix("Z").trim_suffix(".000")
}

// A row for a read, which arrives at its own time unless another is given.
pub fn row(gantry: Str, time: Str, arrived: Str? = none, tag: Str = "car") -> Text {
  "{tag},{gantry},{in_full(time)},{in_full(arrived else time)}\n"
}

// A drive from A at 08:00 to B at 08:02.
pub fn drive_ab(tag: Str = "car", arrived: Str? = none) -> Text {
  row("A", "08:00:00", arrived, tag) + row("B", "08:02:00", arrived, tag)
}

// The same drive, on to C at 08:04.
pub fn drive_abc(tags: [Str] = ["car", "car", "car"]) -> Text {
  row("A", "08:00:00", tag: tags[0])
    + row("B", "08:02:00", tag: tags[1])
    + row("C", "08:04:00", tag: tags[2])
}

// Days are counted from 2027-01-05.
fn date_of(day: Int) -> Text {
  first = time.parse("2027-01-05T00:00:00Z") else panic("it's a time")
  "{time.date(first + day * 24h)}"
}

pub fn midnight(day: Int) -> Text { "{date_of(day)}T00:00:00" }

pub fn drive_on(day: Int) -> Text { drive_abc().replace("2027-01-05", date_of(day)) }

// ## Machines

// The example is in the files "roads" and "reads".
pub fn with_tool(scene: fn()) {
  scenarios.run(main.main, autostart: false, () => {
    write_file("roads", example_roads)
    write_file("reads", example_reads)
    scene()
  })
}

pub fn with_abcd(scene: fn()) {
  with_tool(() => {
    write_file("roads", table_abcd)
    scene()
  })
}

// The drive from A to C has been saved until 08:05.
pub fn with_open_trip(scene: fn()) {
  with_abcd(() => {
    var runs = Runs {}
    expect runs.next(drive_abc(), until: "08:05:00") == []
    scene()
  })
}

// ## Runs, and what they print

// Checks that a run succeeds, and returns its lines.
pub fn printed(arguments: Str, input: Str = "") -> List<json.Doc> {
  outcome = run_command(arguments, input: input)
  expect outcome.exit_code == 0 and outcome.stderr == ""
  outcome.stdout.lines().map(line => json.parse(line))
}

// Checks that a run prints no lines and leaves the state alone, and returns its code and message.
pub fn refused(command: Str, rows: Str = "") -> (Int, Text) {
  before = read_file_bytes("state")
  outcome = run_command(command, input: header + rows)
  expect outcome.stdout == "" and read_file_bytes("state") == before
  (outcome.exit_code, outcome.stderr.trim().trim_prefix("gantry: "))
}

pub fn differs(settings: Str) -> (Int, Text) {
  (2, "state: {settings} must be the same as when the state was saved")
}

pub data Stop is json.Json { time: Text, gantry: Text }
pub data Part is json.Json { id: Text, passages: List<Stop> }

pub fn time_and_id(line: json.Doc) -> Text {
  "{in_short(line.at("at").text())} {line.at("id").text()}"
}

// Replays rows with a limit of 10m, and shows each notice as "AT: TRIP" or "AT: OLD + OLD > NEW".
pub fn replayed(rows: Str, options: Str = "") -> List<Text> {
  var routes = Map<Text, Text>()
  show(printed("roads - --limit 10m {options}", header + rows), edit routes)
}

// `routes` has the passages of each id that's been issued.
pub fn show(lines: [json.Doc], edit routes: Map<Text, Text>) -> List<Text> {
  var shown = List<Text>()
  for line in lines {
    at = in_short(line.at("at").text())
    if line.at("type").text() == "too_late" {
      shown.push("{at}: {line.at("gantry").text()} {in_short(line.at("time").text())} is too late")
      continue
    }

    var replaced = "", parts = List<Part>()
    if line.at("type").text() == "amendment" {
      replaced = line.at("replaces").decode<List<Text>>().map(id => routes[id]).join(" + ") + " > "
      parts = line.at("trips").decode<List<Part>>() + line.at("unmatched").decode<List<Part>>()
    } else {
      passages = line.at("passages").decode<List<Stop>>()
      parts.push(Part { id: line.at("id").text(), passages })
    }

    for part in parts {
      routes[part.id] = part.passages.map(it => "{it.gantry} {in_short(it.time)}").join(", ")
    }

    shown.push("{at}: {replaced}{parts.map(part => routes[part.id]).join(" + ")}")
  }

  shown
}

// ## Runs that save

// The command line of a run that resumes "state", unless it's the first, and saves.
pub fn saving(
  options: Str = "",
  limit: Str = "10m",
  reads: Str = "-",
  to: Str = "state",
  until: Str? = none,
  is_first: Bool = false,
) -> Text {
  resume = if is_first { "" } else { "--resume state" }
  stop = if until is some(time) { "--until {in_full(time)}" } else { "" }
  "roads {reads} --limit {limit} {options} {resume} --save {to} {stop}"
}

// A series of runs, each of which resumes the file "state", if it's there, and saves to it.
pub data Runs { options: Text = "", routes: Map<Text, Text> = Map() }

pub fn Runs.next(edit self, rows: Str, until: Str? = none) -> List<Text> {
  command = saving(@options, until: until, is_first: read_file_bytes("state") is none)
  show(printed(command, header + rows), edit @routes)
}

pub fn size_of(file: Str) -> Int { (read_file_bytes(file) else panic("it was saved")).size }

pub fn write_state(base64: Str) {
  write_file("state", codec.from_base64(base64) else panic("it's base64"))
}
