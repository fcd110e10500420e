// These tests run the real main on a simulated machine.
import codec
import json
import sim
import time
import server/scenarios {
  CommandResult, HostProcess, check_all_or_nothing, check_concurrent, main_host, set_disk_fault,
  read_file_bytes, run_command, start_command, write_file,
}
import ./gantry/samples

const example_roads: [u8] = embed "../example/roads.csv"
const example_reads: [u8] = embed "../example/reads.csv"
const example_output: [u8] = embed "../example/output.jsonl"
const header = "tag,gantry,time,arrived\n"

fn with_tool(scene: fn()) {
  scenarios.run(main, autostart: false, () => {
    write_file("roads", example_roads)
    write_file("reads", example_reads)
    scene()
  })
}

fn printed(arguments: Str, input: Str = "") -> List<json.Doc> {
  outcome = run_command(arguments, input: input)
  expect outcome.exit_code == 0 and outcome.stderr == ""
  outcome.stdout.lines().map(line => json.parse(line))
}

test "the example prints two trips, an unmatched read and a merge" with scenarios {
  with_tool(() => {
    expect run_command("roads reads --limit 10m")
      == CommandResult { stdout: example_output.utf8_lossy() }
  })
}

test "a longer limit gives the merged trip, with the same id, and no amendment" with scenarios {
  with_tool(() => {
    amendment = printed("roads reads --limit 10m")[3]
    lines = printed("roads reads --limit 3h")
    expect lines.map(line => copy line.at("type").text()) == ["trip", "unmatched"]
    expect lines[0].at("id").text() == amendment.at("trips").item(0).at("id").text()
  })
}

data Stop is json.Json { time: Text, gantry: Text }
data Part is json.Json { id: Text, passages: List<Stop> }

fn stop(gantry: Str, minute: Str) -> Stop {
  Stop { time: "2027-01-05T08:{minute}:00.000Z", gantry }
}

test "an amendment lists its unmatched reads apart from its trips" with scenarios {
  input = header + drive_abc() + row("X", "08:03:00", arrived: "2027-01-06T08:00:00")

  // These ids are from sha256sum.
  ab = Part { id: id_ab, passages: [stop("A", "00"), stop("B", "02")] }
  x = Part { id: "7f147ffce78898a17fb490d881631d37", passages: [stop("X", "03")] }
  c = Part { id: "07559dbea1f5733dbc7097ebe5c7c86b", passages: [stop("C", "04")] }
  with_tool(() => {
    [trip, amendment] = printed("roads - --limit 0s", input) else panic("expected two lines")
    expect amendment.at("replaces").decode<List<Text>>() == [trip.at("id").text()]
    expect amendment.at("trips").items().count() == 1
    expect amendment.at("unmatched").items().count() == 2
    expect amendment.at("trips").decode<List<Part>>() == [ab]
    expect amendment.at("unmatched").decode<List<Part>>() == [x, c]
  })
}

test "reads a microsecond apart are printed apart" with scenarios {
  times = ["2027-01-05T08:00:00.000001Z", "2027-01-05T08:00:00.000002Z"]
  input = header + times.map(time => "car,X,{time},{time}\n").join("")
  with_tool(() => {
    lines = printed("roads - --limit 0s", input)
    expect lines.map(line => copy line.at("passages").item(0).at("time").text())
      == [times[0], times[1]]
  })
}

test "no reads give no output" with scenarios {
  with_tool(() => {
    expect run_command("roads - --limit 1m", input: header) == CommandResult {}
  })
}

test "a bad row is named, and nothing is printed" with scenarios {
  with_tool(() => {
    input = example_reads.utf8_lossy() + ",A,2027-01-06T08:00:00Z,2027-01-06T08:00:00Z\n"
    expect run_command("roads - --limit 1m", input: input)
      == CommandResult { exit_code: 1, stderr: "gantry: -: tag: can't be empty, on line 9\n" }

    write_file("binary", [u8(0xff)])
    expect run_command("roads binary --limit 1m")
      == CommandResult { exit_code: 1, stderr: "gantry: binary: it isn't UTF-8\n" }

    write_file("roads", "from,to,shortest,longest\nA,B,2m,1m\n")
    expect run_command("roads reads --limit 1m") == CommandResult {
      exit_code: 1,
      stderr: "gantry: roads: the link from A to B has a shortest time that's above its longest\n",
    }
  })
}

test "a missing file or a bad limit exits with 2" with scenarios {
  with_tool(() => {
    expect run_command("roads x --limit 1m")
      == CommandResult { exit_code: 2, stderr: "gantry: \"x\": no such file or folder\n" }
    expect run_command("roads reads").exit_code == 2
    expect run_command("roads reads --limit=-1m").exit_code == 2
  })
}

test "a reader that goes away ends the tool with 141" with scenarios {
  with_tool(() => {
    process = start_command("roads reads --limit 10m")
    process.close_output()
    expect process.wait_for_exit(1m) == 141
  })
}

const table_abcd = "from,to,shortest,longest\nA,B,1m,5m\nB,C,1m,5m\nC,D,1m,5m\n"
const id_ab = "dbeda3f87d897e887fc4968f52a82104"
const id_abc = "c00ae65842b671e779b95aaedf86bdf1"

// The tests write a time in UTC with no zone, and leave out its date if that's 2027-01-05.
fn in_full(time: Str) -> Text {
  if time.contains("T") { "{time}Z" } else { "2027-01-05T{time}Z" }
}

// A row for a read, which arrives at its own time unless another is given.
fn row(gantry: Str, time: Str, arrived: Str? = none, tag: Str = "car") -> Text {
  "{tag},{gantry},{in_full(time)},{in_full(arrived else time)}\n"
}

// A drive from A at 08:00 to B at 08:02.
fn drive_ab(tag: Str = "car", arrived: Str? = none) -> Text {
  row("A", "08:00:00", arrived, tag) + row("B", "08:02:00", arrived, tag)
}

// The same drive, on to C at 08:04.
fn drive_abc(tags: [Str] = ["car", "car", "car"]) -> Text {
  row("A", "08:00:00", tag: tags[0])
    + row("B", "08:02:00", tag: tags[1])
    + row("C", "08:04:00", tag: tags[2])
}

fn damaged_name(file: Str, column: Str, line: Int) -> CommandResult {
  problem = "can't hold a control character or an invisible one"
  CommandResult { exit_code: 1, stderr: "gantry: {file}: {column}: {problem}, on line {line}\n" }
}

test "a damaged name is a bad row" with scenarios {
  with_tool(() => {
    write_file("roads", table_abcd)
    write_file("reads", header + drive_abc(["\"car", "car", "car\""]))
    expect run_command("roads reads --limit 10m") == damaged_name("reads", "tag", 2)

    write_file("reads", header + drive_abc(["car", "\u{feff}car", "car"]))
    expect run_command("roads reads --limit 10m") == damaged_name("reads", "tag", 3)

    write_file("roads", table_abcd.replace("B,C", "B,C\u{200b}"))
    write_file("reads", header + drive_abc())
    expect run_command("roads reads --limit 10m") == damaged_name("roads", "to", 3)
  })
}

const table_ab = "from,to,shortest,longest\nA,B,1m,5m\n"

test "an invisible character doesn't bill a drive twice" with scenarios {
  mark = each("\u{ad}", "\u{202c}", "\u{2069}", "\u{fe0f}", "\u{e0001}")
  with_tool(() => {
    write_file("roads", table_ab)
    write_file("reads", header + drive_ab() + drive_ab("car{mark}"))
    expect run_command(saving(reads: "reads", is_first: true)) == damaged_name("reads", "tag", 4)
    expect read_file_bytes("state") is none

    write_file("reads", header + row("A{mark}", "08:00:00"))
    expect run_command("roads reads --limit 10m") == damaged_name("reads", "gantry", 2)

    write_file("roads", table_ab.replace("B", "B{mark}"))
    expect run_command("roads reads --limit 10m") == damaged_name("roads", "to", 2)
  })
}

test "a tag may have accents, spaces and other scripts" with scenarios {
  tag = each("café", "車-7", "AB 12")
  with_tool(() => {
    write_file("roads", table_ab)
    expect replayed(drive_ab(tag)) == ["08:12:00: {trip_ab}"]
  })
}

fn time_and_id(line: json.Doc) -> Text { "{in_short(line.at("at").text())} {line.at("id").text()}" }

test "a state still resumes if a tag in it has an invisible character" with scenarios {
  with_tool(() => {
    write_file("roads", table_ab)
    write_state(samples.state_with_invisible_tag)
    expect printed("roads - --limit 10m --resume state", header).map(time_and_id)
      == ["08:12:00 bac8a7b0fab89f51d00f10a00abc1b16"]
  })
}

fn drive_abc_with_notes(notes: [Str]) -> Text {
  rows = drive_abc().lines()
  "tag,gantry,time,arrived,note\n" + List.filled_by(3, i => "{rows[i]},{notes[i]}\n").join("")
}

test "stray quotes in a column that's ignored don't swallow reads" with scenarios {
  with_abcd(() => {
    expect run_command("roads - --limit 10m", input: drive_abc_with_notes(["\"x", "", "y\""]))
      == CommandResult {
        exit_code: 1,
        stderr: "gantry: -: a cell can't hold a line break, on line 2\n",
      }

    lines = printed("roads - --limit 10m", drive_abc_with_notes(["\"x, y\"", "", ""]))
    expect lines.map(line => copy line.at("id").text()) == [id_abc]
  })
}

test "either file may begin with a byte-order mark" with scenarios {
  with_tool(() => {
    write_file("roads", "\u{feff}" + table_abcd)
    lines = printed("roads - --limit 10m", "\u{feff}" + header + drive_abc())
    expect lines.map(line => copy line.at("id").text()) == [id_abc]
  })
}

test "a file may have CRLF line ends, its columns in any order and a quoted tag" with scenarios {
  input = "arrived,time,gantry,tag\r\n"
    + "2027-01-05T08:00:00Z,2027-01-05T08:00:00Z,A,\"a,\"\"b\"\r\n"
    + "2027-01-05T08:02:00Z,2027-01-05T08:02:00Z,B,\"a,\"\"b\"\r\n"
  with_abcd(() => {
    [line] = printed("roads - --limit 10m", input) else panic("expected one line")
    expect line.at("type").text() == "trip" and line.at("tag").text() == `a,"b`
    expect time_and_id(line) == "08:17:00 bf6c2eb9909744e75053104f6b10a097"
  })
}

fn in_short(time: Str) -> Str {
  time.trim_prefix("2027-01-05T").trim_suffix("Z").trim_suffix(".000")
}

// Replays rows with a limit of 10m, and shows each notice as "AT: TRIP" or "AT: OLD + OLD > NEW".
fn replayed(rows: Str, options: Str = "") -> List<Text> {
  var routes = Map<Text, Text>()
  show(printed("roads - --limit 10m {options}", header + rows), edit routes)
}

// `routes` has the passages of each id that's been issued.
fn show(lines: [json.Doc], edit routes: Map<Text, Text>) -> List<Text> {
  var shown = List<Text>()
  for line in lines {
    at = in_short(line.at("at").text())
    if line.at("type").text() == "too_late" {
      shown.push("{at}: {line.at("gantry").text()} {in_short(line.at("time").text())} is too late")
      continue
    }

    var replaced = "", parts = List<Part>()
    if line.at("type").text() == "amendment" {
      replaced = line.at("replaces").decode<List<Text>>().map(id => routes[id]).join(" + ") + " > "
      parts = line.at("trips").decode<List<Part>>() + line.at("unmatched").decode<List<Part>>()
    } else {
      passages = line.at("passages").decode<List<Stop>>()
      parts.push(Part { id: line.at("id").text(), passages })
    }

    for part in parts {
      routes[part.id] = part.passages.map(it => "{it.gantry} {in_short(it.time)}").join(", ")
    }

    shown.push("{at}: {replaced}{parts.map(part => routes[part.id]).join(" + ")}")
  }

  shown
}

fn with_abcd(scene: fn()) {
  with_tool(() => {
    write_file("roads", table_abcd)
    scene()
  })
}

const with_window = "--repeat-window 2s"
const trip_abc = "A 08:00:00, B 08:02:00, C 08:04:00"

test "very late reads that arrive together are settled one by one, to the same end" with scenarios {
  (a, b, c, d) = ("A 08:00:00", "B 08:02:00", "C 08:04:00", "D 08:06:00")
  (order, changes) = each(
    (
      [a, b, c, d],
      ["{a}", "{a} > {a}, {b}", "{a}, {b} > {a}, {b}, {c}", "{a}, {b}, {c} > {a}, {b}, {c}, {d}"],
    ),
    ([a, c, d, b], ["{a}", "{c}", "{c} > {c}, {d}", "{a} + {c}, {d} > {a}, {b}, {c}, {d}"]),
  )
  rows = order.map(passage => row(passage[..1], passage[2..], arrived: "12:00:00")).join("")
  with_abcd(() => {
    var routes = Map<Text, Text>()
    lines = printed("roads - --limit 10m", header + rows)
    expect show(lines, edit routes) == changes.map(change => "12:00:00: {change}")
    expect lines[0].at("type").text() == "unmatched"
    expect routes["876670598c73a33ae99079e767b11656"] == "{a}, {b}, {c}, {d}"
  })
}

test "a passage that's stamped twice is billed once, whichever read comes first" with scenarios {
  rows = row("A", "08:00:00")
    + row("B", "08:02:00", arrived: each("08:02:00", "08:11:00"))
    + row("B", "08:02:00.2")
    + row("C", "08:04:00")
  with_abcd(() => {
    expect replayed(rows, with_window) == ["08:19:00: {trip_abc}"]
    expect printed("roads - --limit 10m --repeat-window 2s", header + rows)[0].at("id").text()
      == id_abc
    expect replayed(rows, each("", "--repeat-window 0s"))
      == ["08:12:00: {trip_ab}", "08:19:00: B 08:02:00.200, C 08:04:00"]
  })
}

test "a read is a repeat up to the very end of the window" with scenarios {
  with_abcd(() => {
    expect replayed(drive_abc() + row("B", "08:02:02"), with_window) == ["08:19:00: {trip_abc}"]
    expect replayed(drive_abc() + row("B", "08:02:02.000001"), with_window)
      == ["08:12:02: {trip_ab}", "08:19:00: B 08:02:02.000001, C 08:04:00"]
  })
}

test "a link from a gantry to itself doesn't make a repeat a drive" with scenarios {
  rows = row("D", "08:00:00") + row("D", "08:00:01")
  with_abcd(() => {
    expect replayed(rows, with_window) == ["08:10:03: D 08:00:00"]
    write_file("roads", table_abcd + "D,D,0s,5s\n")
    expect replayed(rows, with_window) == ["08:10:05: D 08:00:00"]
  })
}

test "a trip waits while several repeats together could alter it" with scenarios {
  rows = drive_abc()
    + row("B", "08:02:05")
    + row("B", "08:02:01.5", arrived: "08:12:01")
    + row("B", "08:02:03", arrived: "08:12:02.5")
  with_abcd(() => {
    expect replayed(rows, with_window) == ["08:19:00: {trip_abc}"]
  })
}

test "a very late repeat that makes two passages one merges their trips" with scenarios {
  rows = drive_abc() + row("B", "08:02:03") + row("B", "08:02:01.5", arrived: "12:00:00")
  with_abcd(() => {
    expect replayed(rows, with_window) == [
      "08:12:02: {trip_ab}",
      "08:19:00: B 08:02:03, C 08:04:00",
      "12:00:00: {trip_ab} + B 08:02:03, C 08:04:00 > {trip_abc}",
    ]
  })
}

test "an amendment may only withdraw what turns out to be a repeat" with scenarios {
  rows = drive_abc() + row("C", "08:04:03") + row("C", "08:04:01.5", arrived: "12:00:00")
  with_abcd(() => {
    expect replayed(rows, with_window)
      == ["08:14:02: {trip_abc}", "08:19:03: C 08:04:03", "12:00:00: C 08:04:03 > "]
  })
}

test "a very late read amends a trip only if it moves a passage" with scenarios {
  rows = drive_abc() + row("B", "08:02:01", arrived: "12:00:00")
  with_abcd(() => {
    expect replayed(rows, with_window) == ["08:19:00: {trip_abc}"]
    expect replayed(rows + row("B", "08:01:59", arrived: "13:00:00"), with_window)
      == ["08:19:00: {trip_abc}", "13:00:00: {trip_abc} > A 08:00:00, B 08:01:59, C 08:04:00"]
  })
}

test "a read at another gantry doesn't part a repeat from its passage" with scenarios {
  rows = row("B", "08:02:00") + row("X", "08:02:00.1") + row("B", "08:02:00.2")
  with_abcd(() => {
    expect replayed(rows, with_window)
      == ["08:12:02.200: B 08:02:00", "08:12:02.200: X 08:02:00.100"]
  })
}

test "a bad window is refused as a bad limit is" with scenarios {
  bad = each("-1s", "soon", "2")
  with_tool(() => {
    limit = run_command("roads reads --limit={bad}")
    window = run_command("roads reads --limit 1m --repeat-window={bad}")
    expect window.exit_code == 2 and window.stdout == ""
    expect window.stderr.lines()[0] == limit.stderr.lines()[0].replace("--limit", "--repeat-window")
  })
}

const late_c = `{"type":"too_late","at":"2027-01-05T09:04:00.000001Z","tag":"car","gantry":"C",`
  + `"time":"2027-01-05T08:04:00.000Z"}`

test "a read amends a trip up to the cutoff, and after that it's only reported" with scenarios {
  rows = drive_ab()
  with_abcd(() => {
    expect replayed(rows + row("C", "08:04:00", arrived: "09:04:00"), "--cutoff 1h")
      == ["08:17:00: {trip_ab}", "09:04:00: {trip_ab} > {trip_abc}"]

    input = header + rows + row("C", "08:04:00", arrived: "09:04:00.000001")
    expect run_command("roads - --limit 10m --cutoff 1h", input: input) == CommandResult {
      stdout: run_command("roads - --limit 10m", input: header + rows).stdout + late_c + "\n",
    }
  })
}

test "the cutoff can equal the limit, but can't be below it" with scenarios {
  with_tool(() => {
    expect printed("roads reads --limit 10m --cutoff 600s").size == 4
    outcome = run_command("roads reads --limit 10m --cutoff 5m")
    expect outcome.exit_code == 2 and outcome.stdout == ""
    expect outcome.stderr.lines()[0] == "gantry: --cutoff can't be below --limit (see --help)"
  })
}

test "with every pair of 300 gantries, a trip waits for just the drives that could extend it"
    with scenarios {
  var pairs = "from,to,shortest,longest\n", rows = ""
  for a in 0..300 {
    for b in 0..300 {
      if a != b {
        pairs.add("G{a},G{b},{(a - b).abs()}m,{5 * (a - b).abs()}m\n")
      }
    }
  }

  for i in 0..5 { rows.add(row("G{i}", "08:0{2 * i}:00")) }
  trip = "G0 08:00:00, G1 08:02:00, G2 08:04:00, G3 08:06:00, G4 08:08:00"
  with_tool(() => {
    write_file("roads", pairs)
    expect replayed(rows) == ["2027-01-06T08:53:00: {trip}"]
    expect replayed(rows + row("G200", "08:20:00"))
      == ["08:30:00: {trip}", "2027-01-06T01:10:00: G200 08:20:00"]
    expect replayed(rows + row("G200", "08:08:30"))
      == ["08:18:00: {trip}", "2027-01-06T00:58:30: G200 08:08:30"]
  })
}

// ## Saving and resuming

// The command line of a run that resumes "state", unless it's the first, and saves.
fn saving(
  options: Str = "",
  limit: Str = "10m",
  reads: Str = "-",
  to: Str = "state",
  until: Str? = none,
  is_first: Bool = false,
) -> Text {
  resume = if is_first { "" } else { "--resume state" }
  stop = if until is some(time) { "--until {in_full(time)}" } else { "" }
  "roads {reads} --limit {limit} {options} {resume} --save {to} {stop}"
}

// A series of runs, each of which resumes the file "state", if it's there, and saves to it.
data Runs { options: Text = "", routes: Map<Text, Text> = Map() }

fn Runs.next(edit self, rows: Str, until: Str? = none) -> List<Text> {
  command = saving(@options, until: until, is_first: read_file_bytes("state") is none)
  show(printed(command, header + rows), edit @routes)
}

// Checks that a run prints no lines and leaves the state alone, and returns its code and message.
fn refused(command: Str, rows: Str = "") -> (Int, Text) {
  before = read_file_bytes("state")
  outcome = run_command(command, input: header + rows)
  expect outcome.stdout == "" and read_file_bytes("state") == before
  (outcome.exit_code, outcome.stderr.trim().trim_prefix("gantry: "))
}

test "a trip that's open when a run stops is printed once, by a later run" with scenarios {
  with_abcd(() => {
    var runs = Runs {}
    expect runs.next(drive_ab()) == []
    expect runs.next(row("C", "08:04:00"), until: "08:19:00") == []
    expect runs.next("", until: "08:19:00.000001") == ["08:19:00: {trip_abc}"]
    expect runs.routes.keys() == [id_abc]
    expect printed("roads - --limit 10m --resume state", header).is_empty()
  })
}

test "a run that resumes and doesn't save goes to the end, and leaves the file" with scenarios {
  with_abcd(() => {
    var runs = Runs {}
    expect runs.next(drive_ab()) == []
    before = read_file_bytes("state")
    expect replayed(row("C", "08:04:00"), "--resume state") == ["08:19:00: {trip_abc}"]
    expect read_file_bytes("state") == before
  })
}

test "a later run knows an earlier one's duplicates and repeats, and amends it" with scenarios {
  first = drive_ab() + row("D", "08:06:00")
  second = row("A", "08:00:00", arrived: "11:00:00")
    + row("B", "08:02:01", arrived: "11:00:00")
    + row("C", "08:04:00", arrived: "12:00:00")
  with_abcd(() => {
    var runs = Runs { options: with_window }
    expect runs.next(first, until: "09:00:00") == ["08:16:00: {trip_ab}", "08:16:02: D 08:06:00"]
    expect runs.next(second) == ["12:00:00: {trip_ab} + D 08:06:00 > {trip_abc}, D 08:06:00"]
    expect refused(saving(runs.options), first)
      == (1, "-: arrived: it's before the resumed clock, 2027-01-05T12:00:00.000Z, on line 2")
  })
}

test "an amendment that's waiting is printed by a later run" with scenarios {
  rows = row("A", "08:00:00") + row("C", "08:04:00") + row("B", "08:02:00", arrived: "08:15:00")
  with_abcd(() => {
    var runs = Runs {}
    expect runs.next(rows, until: "08:16:00") == ["08:14:00: A 08:00:00"]
    expect runs.next("", until: "09:00:00") == ["08:19:00: A 08:00:00 > {trip_abc}"]
  })
}

test "a state keeps a trip that's older than the cutoff, while it can be amended" with scenarios {
  with_abcd(() => {
    var runs = Runs { options: "--cutoff 1h" }
    expect runs.next(drive_ab(), until: "09:03:00") == ["08:17:00: {trip_ab}"]
    if each(false, true) {
      expect runs.next(row("C", "08:04:00", arrived: "09:04:00"))
        == ["09:04:00: {trip_ab} > {trip_abc}"]
    } else {
      input = header + row("C", "08:04:00", arrived: "09:04:00.000001")
      expect run_command(saving(runs.options), input: input)
        == CommandResult { stdout: late_c + "\n" }
    }
  })
}

test "a read that's dated far ahead stays in the state until that date" with scenarios {
  rows = row("A", "08:00:00")
    + row("C", "08:04:00")
    + row("B", "2072-01-05T08:02:00", arrived: "08:02:00")
  with_abcd(() => {
    var runs = Runs { options: "--cutoff 2d" }
    expect runs.next(rows, until: "2027-02-04T00:00:00")
      == ["08:14:00: A 08:00:00", "08:19:00: C 08:04:00"]
    expect replayed("", "--cutoff 2d --resume state")
      == ["2072-01-05T08:17:00: B 2072-01-05T08:02:00"]
  })
}

// Days are counted from 2027-01-05.
fn date_of(day: Int) -> Text {
  first = time.parse("2027-01-05T00:00:00Z") else panic("it's a time")
  "{time.date(first + day * 24h)}"
}

fn midnight(day: Int) -> Text { "{date_of(day)}T00:00:00" }

fn drive_on(day: Int) -> Text { drive_abc().replace("2027-01-05", date_of(day)) }

fn size_of(file: Str) -> Int { (read_file_bytes(file) else panic("it was saved")).size }

test "with a cutoff, the state of a car that drives daily levels off" with scenarios {
  with_abcd(() => {
    var sizes = List<Int>()
    for day in 0..100 {
      rows = drive_on(day)
      lines =
        printed(saving("--cutoff 2d", until: midnight(day + 1), is_first: day == 0), header + rows)
      expect lines.map(line => copy line.at("type").text()) == ["trip"]
      sizes.push(size_of("state"))
    }

    expect sizes[99] * 10 <= sizes[9] * 11
    until = midnight(130)
    expect printed(saving("--cutoff 2d", until: until), header).is_empty()
    first = saving("--cutoff 2d", to: "empty", until: until, is_first: true)
    expect printed(first, header).is_empty()
    expect size_of("state") <= size_of("empty")
  })
}

// The drive from A to C has been saved until 08:05.
fn with_open_trip(scene: fn()) {
  with_abcd(() => {
    var runs = Runs {}
    expect runs.next(drive_abc(), until: "08:05:00") == []
    scene()
  })
}

fn differs(settings: Str) -> (Int, Text) {
  (2, "state: {settings} must be the same as when the state was saved")
}

test "a state is resumed only with settings that mean the same" with scenarios {
  with_open_trip(() => {
    expect refused(saving(limit: "11m")) == differs("the limit")
    expect refused(saving("--repeat-window 2s")) == differs("the repeat window")
    expect refused(saving("--cutoff 1h")) == differs("the cutoff")

    write_file("roads", table_abcd.replace("C,D,1m,5m", "C,D,1m,6m"))
    expect refused(saving()) == differs("the table")
    expect refused(saving(limit: "11m")) == differs("the table and the limit")

    write_file("roads", "from,to,shortest,longest\nC,D,1m,5m\nB,C,1m,5m\nA,B,60s,300s\n")
    expect printed(saving("--repeat-window 0s", limit: "600s"), header).is_empty()
  })
}

test "a run can't stop before the resumed clock, or before one of its reads" with scenarios {
  with_open_trip(() => {
    expect refused(saving(until: "08:04:00"))
      == (2, "--until can't be before the resumed clock, 2027-01-05T08:05:00.000Z")
    expect refused(saving(until: "08:06:00"), row("D", "08:07:00"))
      == (1, "-: arrived: it's after --until, 2027-01-05T08:06:00.000Z, on line 2")

    var runs = Runs {}
    expect runs.next(row("D", "08:05:00"), until: "08:05:00") == []
  })
}

test "a state that's cut short, altered or something else exits with 1" with scenarios {
  with_open_trip(() => {
    whole = read_file_bytes("state") else panic("it was saved")
    var damaged: List<List<u8>> = [whole[..whole.size / 2], [], table_abcd.bytes]
    for i in 0..whole.size {
      damaged.push(concat([whole[..i], [whole[i] +% 1], whole[i + 1..]]))
    }

    for contents in damaged {
      write_file("state", contents)
      expect refused(saving()) == (1, "state: it's damaged, or isn't a saved state")
    }
  })
}

test "--save makes a new file or replaces the one that's resumed, and no other" with scenarios {
  with_open_trip(() => {
    problem = "--save may only replace the file that's resumed"
    expect refused(saving(is_first: true)) == (2, "state: {problem}")
    expect refused(saving(to: "roads")) == (2, "roads: {problem}")

    before = read_file_bytes("state")
    expect printed(saving(to: "next", until: midnight(1)), header).size == 1
    expect read_file_bytes("state") == before and replayed("", "--resume next") == []
    expect printed(saving(to: "./state", until: midnight(1)), header).size == 1
    expect read_file_bytes("state") == read_file_bytes("next")
  })
}

test "a missing state, or an --until that's bad or has no --save, exits with 2" with scenarios {
  with_open_trip(() => {
    expect refused("roads - --limit 10m --resume x --save x")
      == (2, "\"x\": no such file or folder")
    expect refused("roads - --limit 10m --resume state --until 2027-01-05T09:00:00Z")
      == (2, "--until needs --save (see --help)")
    expect refused(saving("--until {each("soon", "2027-01-05T09:00:00")}")).0 == 2
  })
}

test "a run whose output is lost exits with 3, and can be run again" with scenarios {
  with_open_trip(() => {
    write_file("none", header)
    before = read_file_bytes("state")
    command = saving(reads: "none", until: "09:00:00")
    process = start_command(command)
    process.close_output()
    expect process.wait_for_exit(1m) == 3 and read_file_bytes("state") == before

    var routes = Map<Text, Text>()
    expect show(printed(command), edit routes) == ["08:19:00: {trip_abc}"]
  })
}

test "a run whose save fails exits with 3, and leaves the states as they were" with scenarios {
  target = each("state", "next")
  with_open_trip(() => {
    write_file("none", header)
    before = read_file_bytes("state")
    set_disk_fault(
      if target == "next" { each(:full, :error, :error_after(1)) } else { each(:full, :error) }
    )
    command = saving(reads: "none", to: target, until: "09:00:00")
    failed = run_command(command)
    expect failed.exit_code == 3
    expect read_file_bytes("state") == before and read_file_bytes("next") is none
    expect main_host().edit_disk(disk => disk.files.keys().sorted())
      == ["none", "reads", "roads", "state"]

    set_disk_fault(:ok)
    expect run_command(command) == CommandResult { stdout: failed.stdout }
  })
}

test "a name that ends in a slash isn't saved to" with scenarios {
  with_open_trip(() => {
    expect refused(saving(to: "next/", is_first: true)).0 == 3 and read_file_bytes("next") is none
  })
}

test "a state that replaced the old one, and can't be synced or undone, is saved" with scenarios {
  with_open_trip(() => {
    write_file("none", header)
    expected = run_command(saving(reads: "none", to: "next", until: "09:00:00"))
    set_disk_fault(:error_after(1))
    outcome = run_command(saving(reads: "none", until: "09:00:00"))
    expect outcome.exit_code == 0 and outcome.stdout == expected.stdout
    expect outcome.stderr.starts_with(
      "gantry: the state was saved, but may not survive a power cut"
    )
    expect read_file_bytes("state") == read_file_bytes("next")
  })
}

// A power cut on top of a failing disk is left out, since it can undo the save in the test above.
test "whatever fails, the state is the old one or the new one" with scenarios {
  with_open_trip(() => {
    write_file("none", header)
    command = saving(reads: "none", until: "09:00:00")
    check_all_or_nothing(command, except: [each(:error, :power_loss)])
  })
}

test "of two runs that save to one file at once, neither undoes the other" with scenarios {
  with_open_trip(() => {
    write_file("one", header + row("A", "08:06:00", tag: "bus"))
    write_file("two", header + row("A", "08:06:00", tag: "van"))
    target = each("state", "next")
    (one, two) = (saving(reads: "one", to: target), saving(reads: "two", to: target))
    check_concurrent(one, two, busy: ["wasn't saved"])
  })
}

// The only link is A to B, "state" is empty and saved until 00:00, and "day" has a drive.
fn with_empty_state(scene: fn()) {
  with_tool(() => {
    write_file("roads", table_ab)
    write_file("day", header + drive_ab(arrived: "08:03:00"))
    var runs = Runs {}
    expect runs.next("", until: "00:00:00") == []
    scene()
  })
}

// Lets a run go on until it ends, or waits for another.
fn run_until_stuck(command: Str) -> HostProcess {
  process = start_command(command)
  _ = process.wait_for_exit(200ms)
  process
}

test "a run that meets a full disk leaves the same state that another has saved" with scenarios {
  target = each("state", "next")
  command = saving(reads: "day", to: target, until: "08:05:00")
  with_empty_state(() => {
    set_disk_fault(:full)
    (unlucky, meanwhile) = sim.pause_at_file_operation(
      each(1..=50),
      1m,
      () => run_command(command),
      _ => {
        if not main_host().edit_disk(disk => disk.has_met_fault) { return none }
        set_disk_fault(:ok)
        some(run_until_stuck(command))
      },
    )

    set_disk_fault(:ok)
    other = if meanwhile is some(some(run)) { run } else { start_command(command) }
    expect unlucky.exit_code == 3 and other.wait_for_exit(1m) == 0
    lines = printed("roads - --limit 10m --resume {target}", header)
    expect lines.map(time_and_id) == ["08:12:00 {id_ab}"]
  })
}

// A run that resumes "state", and reads its rows from standard input.
data Saver { rows: Text, until: Text }

fn Saver.start(self, target: Str) -> HostProcess {
  process = run_until_stuck(saving(to: target, until: @until))
  process.type_text(header + @rows)
  process
}

// What it saves if it's alone.
fn Saver.state(self, file: Str) -> List<u8>? {
  _ = printed(saving(to: file, until: @until), header + @rows)
  read_file_bytes(file)
}

fn end_input(process: HostProcess, patience: Duration) -> HostProcess {
  process.close_input()
  _ = process.wait_for_exit(patience)
  process
}

// Lets a run save, and lets the one that `other` gives go on before each of its file operations in
// turn, or after the last. Each change to the disk fails in turn too, or none does. It returns
// their exit codes.
fn interrupt_save(process: HostProcess, other: concurrent fn() -> HostProcess) -> (Int?, Int?) {
  (operation, change) = (each(1..=40), each(0..=12))
  main_host().edit_disk(disk => { disk.failing_changes = [change] })
  (_, interrupted) = sim.pause_at_file_operation(
    operation,
    1m,
    () => end_input(process, 1m),
    _ => end_input(other(), 200ms),
  )
  second = interrupted else end_input(other(), 1m)
  codes = (process.exit_code(), second.wait_for_exit(1m))

  // No operation or change is left out.
  if operation == 40 { expect interrupted is none }
  is_sound = main_host().edit_disk(disk => disk.failing_changes.pop()) is not none
  if change == 12 { expect is_sound }

  if is_sound { expect codes.0 == 0 or codes.1 == 0 }
  codes
}

test "whatever fails, at most one of two runs at once exits with 0, and its state stays"
    with scenarios {
  set_time_limit(120s)
  driving = Saver { rows: drive_ab(arrived: "08:03:00"), until: "08:05:00" }
  unchanged = Saver { rows: "", until: "00:00:00" }
  (one, two, target) = (each(driving, unchanged), each(driving, unchanged), each("state", "next"))
  with_empty_state(() => {
    (before, state_one, state_two) = (read_file_bytes(target), one.state("one"), two.state("two"))
    (first, second) = (one.start(target), two.start(target))
    codes = interrupt_save(first, () => second)
    expect codes is (some(0), some(3)) | (some(3), some(0)) | (some(3), some(3))
    expect read_file_bytes(target)
      == if codes.0 == 0 { state_one } else if codes.1 == 0 { state_two } else { before }
  })
}

test "no run exits with 0 on top of a save that fails" with scenarios {
  billing = Saver { rows: drive_ab(arrived: "08:03:00"), until: "09:00:00" }
  idle = Saver { rows: "", until: each("09:00:00", "10:00:00") }
  with_empty_state(() => {
    (before, idle_state) = (read_file_bytes("state"), idle.state("idle"))
    codes = interrupt_save(billing.start("state"), () => idle.start("state"))
    if codes.0 != 0 {
      expect read_file_bytes("state") == if codes.1 == 0 { idle_state } else { before }
    } else {
      // The trip that it printed is remembered, so it isn't printed again.
      again = drive_ab(arrived: "11:00:00")
      expect printed("roads - --limit 10m --resume state", header + again).is_empty()
    }
  })
}

// ## Changing the cutoff

const trip_ab = "A 08:00:00, B 08:02:00"

// Prints the trip from A to B, and saves. The runs that it returns have the options `then`.
fn first_run(cutoff: Str, then: Str, until: Str = "08:30:00") -> Runs {
  var runs = Runs { options: "--cutoff {cutoff}" }
  expect runs.next(drive_ab(), until) == ["08:17:00: {trip_ab}"]
  Runs { ..runs, options: then }
}

test "a cutoff that's made longer or shorter decides which reads are too late" with scenarios {
  (before, after, deadline) = each(("1h", "3h", "11:04:00"), ("3h", "1h", "09:04:00"))
  with_abcd(() => {
    var runs = first_run(before, then: "--change-cutoff --cutoff {after}")
    if each(false, true) {
      expect runs.next(row("C", "08:04:00", arrived: deadline))
        == ["{deadline}: {trip_ab} > {trip_abc}"]
      expect runs.routes[id_abc] == trip_abc
    } else {
      expect runs.next(row("C", "08:04:00", arrived: "{deadline}.000001"))
        == ["{deadline}.000001: C 08:04:00 is too late"]
    }
  })
}

test "a change with no --cutoff leaves none" with scenarios {
  with_abcd(() => {
    var runs = first_run("1h", then: "--change-cutoff")
    expect runs.next(row("C", "08:04:00", arrived: "2027-02-05T08:00:00"))
      == ["2027-02-05T08:00:00: {trip_ab} > {trip_abc}"]
    expect printed(saving(), header).is_empty()
  })
}

test "the save that records a first or a shorter cutoff forgets by it" with scenarios {
  rows = List.filled_by(100, drive_on)
  with_abcd(() => {
    var runs = Runs { options: each("", "--cutoff 200d") }
    expect runs.next(rows.join(""), until: midnight(100)).size == 100
    before = size_of("state")
    expect printed(saving("--change-cutoff --cutoff 2d"), header).is_empty()
    expect size_of("state") * 4 < before
  })
}

test "a new cutoff lasts only if it's saved, and later runs have to give it" with scenarios {
  with_abcd(() => {
    var runs = first_run("1h", then: "--change-cutoff --cutoff 3h")
    before = read_file_bytes("state")
    expect replayed("", "--resume state {runs.options}") == []
    expect read_file_bytes("state") == before

    expect runs.next("") == []
    expect refused(saving("--cutoff 1h")) == differs("the cutoff")
    expect printed(saving("--cutoff 3h"), header).is_empty()
  })
}

test "a trip that's open when the cutoff changes carries on" with scenarios {
  with_abcd(() => {
    var runs = Runs { options: "--cutoff 1h" }
    expect runs.next(drive_ab()) == []
    runs.options = "--change-cutoff --cutoff {each("2h", "1h", "10m")}"
    expect runs.next(row("C", "08:04:00"), until: "09:00:00") == ["08:19:00: {trip_abc}"]
  })
}

test "an amendment that's waiting outlasts a first cutoff that its reads are beyond"
    with scenarios {
  rows = row("A", "08:00:00") + row("C", "08:04:00") + row("B", "08:02:00", arrived: "08:15:00")
  with_abcd(() => {
    var runs = Runs {}
    expect runs.next(rows, until: "08:16:00") == ["08:14:00: A 08:00:00"]
    runs.options = "--change-cutoff --cutoff 10m"
    expect runs.next("") == []
    expect runs.next("", until: "09:00:00") == ["08:19:00: A 08:00:00 > {trip_abc}"]
  })
}

test "a change needs --change-cutoff, a state, and the other settings as they were" with scenarios {
  with_abcd(() => {
    runs = first_run("1h", then: "--cutoff 3h")
    expect refused(saving(runs.options)) == differs("the cutoff")
    expect refused(saving("--change-cutoff --cutoff 5m"))
      == (2, "--cutoff can't be below --limit (see --help)")
    expect refused(saving("--change-cutoff --cutoff 3h", limit: "11m")) == differs("the limit")
    expect refused("roads - --limit 10m --change-cutoff --cutoff 3h {each("", "--save next")}")
      == (2, "--change-cutoff needs --resume (see --help)")
    expect read_file_bytes("next") is none
    expect refused(saving(each("--change-cutoff=3h", "--change-cutoff 3h"))).0 == 2
  })
}

test "a trip that's been forgotten isn't billed again under a longer cutoff" with scenarios {
  again = drive_ab(arrived: "10:01:00")
  with_abcd(() => {
    var runs = first_run("1h", then: "--change-cutoff {each("", "--cutoff 3h")}", until: "10:00:00")
    if each(false, true) { expect runs.next("") == [] }
    expect runs.next(again + row("D", "08:30:00", arrived: "10:01:00")) == [
      "10:01:00: A 08:00:00 is too late",
      "10:01:00: B 08:02:00 is too late",
      "10:01:00: D 08:30:00",
    ]
  })
}

test "a read that was too late amends its trip if it's sent again under a longer cutoff"
    with scenarios {
  rows = drive_ab() + row("C", "08:04:00", arrived: "09:05:00")
  with_abcd(() => {
    var runs = Runs { options: "--cutoff 1h" }
    expect runs.next(rows) == ["08:17:00: {trip_ab}", "09:05:00: C 08:04:00 is too late"]
    runs.options = "--change-cutoff --cutoff 3h"
    expect runs.next(row("C", "08:04:00", arrived: "09:30:00"))
      == ["09:30:00: {trip_ab} > {trip_abc}"]
    expect runs.routes[id_abc] == trip_abc
  })
}

test "a cutoff that's too short forgets for good, and only an earlier state undoes that"
    with scenarios {
  late = row("C", "08:04:00", arrived: "12:30:00")
  with_abcd(() => {
    var runs = first_run("30d", then: "--change-cutoff --cutoff 45m", until: "12:00:00")
    earlier = read_file_bytes("state") else panic("it was saved")
    expect runs.next("") == []
    runs.options = "--change-cutoff --cutoff 45d"
    expect runs.next(late) == ["12:30:00: C 08:04:00 is too late"]

    write_file("state", earlier)
    expect runs.next(late) == ["12:30:00: {trip_ab} > {trip_abc}"]
  })
}

fn write_state(base64: Str) {
  write_file("state", codec.from_base64(base64) else panic("it's base64"))
}

test "a state from before --change-cutoff resumes, with that or without it" with scenarios {
  (state, options) = each(
    (samples.old_state_with_trip, "--cutoff 1h"),
    (samples.old_state_with_trip, "--change-cutoff --cutoff 3h"),
    (samples.old_state_with_no_cutoff, ""),
    (samples.old_state_with_no_cutoff, "--change-cutoff --cutoff 1h"),
  )
  with_abcd(() => {
    var runs = first_run("1h", then: options)
    write_state(state)
    expect runs.next(row("C", "08:04:00", arrived: "09:04:00"))
      == ["09:04:00: {trip_ab} > {trip_abc}"]
  })
}

test "a state from before --change-cutoff lets in no read that its cutoff had passed"
    with scenarios {
  rows = row("A", "08:00:00", arrived: "11:00:00")
    + row("D", "08:59:59.999999", arrived: "11:00:00")
    + row("D", "09:00:00", arrived: "11:00:00")
  with_abcd(() => {
    write_state(samples.old_state_without_trip)
    var runs = Runs { options: "--change-cutoff --cutoff 3h" }
    expect runs.next(rows) == [
      "11:00:00: A 08:00:00 is too late",
      "11:00:00: D 08:59:59.999999 is too late",
      "11:00:00: D 09:00:00",
    ]
  })
}
