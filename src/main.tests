// Tests of one run of the command. Those of several are in resuming.tests, changing_cutoff.tests
// and state_file.tests.
import server/scenarios { CommandResult, read_file_bytes, run_command, start_command, write_file }
import ./scenes {
  Part, Stop, drive_ab, drive_abc, example_reads, header, id_ab, id_abc, late_c, printed, replayed,
  row, saving, show, table_ab, table_abcd, time_and_id, trip_ab, trip_abc, with_abcd, with_tool,
}

const example_output: [u8] = embed "../example/output.jsonl"

test "the example prints two trips, an unmatched read and a merge" with scenarios {
  with_tool(() => {
    expect run_command("roads reads --limit 10m")
      == CommandResult { stdout: example_output.utf8_lossy() }
  })
}

test "a longer limit gives the merged trip, with the same id, and no amendment" with scenarios {
  with_tool(() => {
    amendment = printed("roads reads --limit 10m")[3]
    lines = printed("roads reads --limit 3h")
    expect lines.map(line => copy line.at("type").text()) == ["trip", "unmatched"]
    expect lines[0].at("id").text() == amendment.at("trips").item(0).at("id").text()
  })
}

fn stop(gantry: Str, minute: Str) -> Stop {
  Stop { time: "2027-01-05T08:{minute}:00.000Z", gantry }
}

test "an amendment lists its unmatched reads apart from its trips" with scenarios {
  input = header + drive_abc() + row("X", "08:03:00", arrived: "2027-01-06T08:00:00")

  // These ids are from sha256sum.
  ab = Part { id: id_ab, passages: [stop("A", "00"), stop("B", "02")] }
  x = Part { id: "7f147ffce78898a17fb490d881631d37", passages: [stop("X", "03")] }
  c = Part { id: "07559dbea1f5733dbc7097ebe5c7c86b", passages: [stop("C", "04")] }
  with_tool(() => {
    [trip, amendment] = printed("roads - --limit 0s", input) else panic("expected two lines")
    expect amendment.at("replaces").decode<List<Text>>() == [trip.at("id").text()]
    expect amendment.at("trips").items().count() == 1
    expect amendment.at("unmatched").items().count() == 2
    expect amendment.at("trips").decode<List<Part>>() == [ab]
    expect amendment.at("unmatched").decode<List<Part>>() == [x, c]
  })
}

test "reads a microsecond apart are printed apart" with scenarios {
  times = ["2027-01-05T08:00:00.000001Z", "2027-01-05T08:00:00.000002Z"]
  input = header + times.map(time => "car,X,{time},{time}\n").join("")
  with_tool(() => {
    lines = printed("roads - --limit 0s", input)
    expect lines.map(line => copy line.at("passages").item(0).at("time").text())
      == [times[0], times[1]]
  })
}

test "very late reads that arrive together are settled one by one, to the same end" with scenarios {
  (a, b, c, d) = ("A 08:00:00", "B 08:02:00", "C 08:04:00", "D 08:06:00")
  (order, changes) = each(
    (
      [a, b, c, d],
      ["{a}", "{a} > {a}, {b}", "{a}, {b} > {a}, {b}, {c}", "{a}, {b}, {c} > {a}, {b}, {c}, {d}"],
    ),
    ([a, c, d, b], ["{a}", "{c}", "{c} > {c}, {d}", "{a} + {c}, {d} > {a}, {b}, {c}, {d}"]),
  )
  rows = order.map(passage => row(passage[..1], passage[2..], arrived: "12:00:00")).join("")
  with_abcd(() => {
    var routes = Map<Text, Text>()
    lines = printed("roads - --limit 10m", header + rows)
    expect show(lines, edit routes) == changes.map(change => "12:00:00: {change}")
    expect lines[0].at("type").text() == "unmatched"
    expect routes["876670598c73a33ae99079e767b11656"] == "{a}, {b}, {c}, {d}"
  })
}

test "with every pair of 300 gantries, a trip waits for just the drives that could extend it"
    with scenarios {
  var pairs = "from,to,shortest,longest\n", rows = ""
  for a in 0..300 {
    for b in 0..300 {
      if a != b {
        pairs.add("G{a},G{b},{(a - b).abs()}m,{5 * (a - b).abs()}m\n")
      }
    }
  }

  for i in 0..5 { rows.add(row("G{i}", "08:0{2 * i}:00")) }
  trip = "G0 08:00:00, G1 08:02:00, G2 08:04:00, G3 08:06:00, G4 08:08:00"
  with_tool(() => {
    write_file("roads", pairs)
    expect replayed(rows) == ["2027-01-06T08:53:00: {trip}"]
    expect replayed(rows + row("G200", "08:20:00"))
      == ["08:30:00: {trip}", "2027-01-06T01:10:00: G200 08:20:00"]
    expect replayed(rows + row("G200", "08:08:30"))
      == ["08:18:00: {trip}", "2027-01-06T00:58:30: G200 08:08:30"]
  })
}

// ## Files and options

test "no reads give no output" with scenarios {
  with_tool(() => {
    expect run_command("roads - --limit 1m", input: header) == CommandResult {}
  })
}

test "a bad row is named, and nothing is printed" with scenarios {
  with_tool(() => {
    input = example_reads.utf8_lossy() + ",A,2027-01-06T08:00:00Z,2027-01-06T08:00:00Z\n"
    expect run_command("roads - --limit 1m", input: input)
      == CommandResult { exit_code: 1, stderr: "gantry: -: tag: can't be empty, on line 9\n" }

    write_file("binary", [u8(0xff)])
    expect run_command("roads binary --limit 1m")
      == CommandResult { exit_code: 1, stderr: "gantry: binary: it isn't UTF-8\n" }

    write_file("roads", "from,to,shortest,longest\nA,B,2m,1m\n")
    expect run_command("roads reads --limit 1m") == CommandResult {
      exit_code: 1,
      stderr: "gantry: roads: the link from A to B has a shortest time that's above its longest\n",
    }
  })
}

test "a missing file or a bad limit exits with 2" with scenarios {
  with_tool(() => {
    expect run_command("roads x --limit 1m")
      == CommandResult { exit_code: 2, stderr: "gantry: \"x\": no such file or folder\n" }
    expect run_command("roads reads").exit_code == 2
    expect run_command("roads reads --limit=-1m").exit_code == 2
  })
}

test "a reader that goes away ends the tool with 141" with scenarios {
  with_tool(() => {
    process = start_command("roads reads --limit 10m")
    process.close_output()
    expect process.wait_for_exit(1m) == 141
  })
}

fn damaged_name(file: Str, column: Str, line: Int) -> CommandResult {
  problem = "can't hold a control character or an invisible one"
  CommandResult { exit_code: 1, stderr: "gantry: {file}: {column}: {problem}, on line {line}\n" }
}

test "a damaged name is a bad row" with scenarios {
  with_tool(() => {
    write_file("roads", table_abcd)
    write_file("reads", header + drive_abc(["\"car", "car", "car\""]))
    expect run_command("roads reads --limit 10m") == damaged_name("reads", "tag", 2)

    write_file("reads", header + drive_abc(["car", "\u{feff}car", "car"]))
    expect run_command("roads reads --limit 10m") == damaged_name("reads", "tag", 3)

    write_file("roads", table_abcd.replace("B,C", "B,C\u{200b}"))
    write_file("reads", header + drive_abc())
    expect run_command("roads reads --limit 10m") == damaged_name("roads", "to", 3)
  })
}

test "an invisible character doesn't bill a drive twice" with scenarios {
  mark = each("\u{ad}", "\u{202c}", "\u{2069}", "\u{fe0f}", "\u{e0001}")
  with_tool(() => {
    write_file("roads", table_ab)
    write_file("reads", header + drive_ab() + drive_ab("car{mark}"))
    expect run_command(saving(reads: "reads", is_first: true)) == damaged_name("reads", "tag", 4)
    expect read_file_bytes("state") is none

    write_file("reads", header + row("A{mark}", "08:00:00"))
    expect run_command("roads reads --limit 10m") == damaged_name("reads", "gantry", 2)

    write_file("roads", table_ab.replace("B", "B{mark}"))
    expect run_command("roads reads --limit 10m") == damaged_name("roads", "to", 2)
  })
}

test "a tag may have accents, spaces and other scripts" with scenarios {
  tag = each("café", "車-7", "AB 12")
  with_tool(() => {
    write_file("roads", table_ab)
    expect replayed(drive_ab(tag)) == ["08:12:00: {trip_ab}"]
  })
}

fn drive_abc_with_notes(notes: [Str]) -> Text {
  rows = drive_abc().lines()
  "tag,gantry,time,arrived,note\n" + List.filled_by(3, i => "{rows[i]},{notes[i]}\n").join("")
}

test "stray quotes in a column that's ignored don't swallow reads" with scenarios {
  with_abcd(() => {
    expect run_command("roads - --limit 10m", input: drive_abc_with_notes(["\"x", "", "y\""]))
      == CommandResult {
        exit_code: 1,
        stderr: "gantry: -: a cell can't hold a line break, on line 2\n",
      }

    lines = printed("roads - --limit 10m", drive_abc_with_notes(["\"x, y\"", "", ""]))
    expect lines.map(line => copy line.at("id").text()) == [id_abc]
  })
}

test "either file may begin with a byte-order mark" with scenarios {
  with_tool(() => {
    write_file("roads", "\u{feff}" + table_abcd)
    lines = printed("roads - --limit 10m", "\u{feff}" + header + drive_abc())
    expect lines.map(line => copy line.at("id").text()) == [id_abc]
  })
}

test "a file may have CRLF line ends, its columns in any order and a quoted tag" with scenarios {
  input = "arrived,time,gantry,tag\r\n"
    + "2027-01-05T08:00:00Z,2027-01-05T08:00:00Z,A,\"a,\"\"b\"\r\n"
    + "2027-01-05T08:02:00Z,2027-01-05T08:02:00Z,B,\"a,\"\"b\"\r\n"
  with_abcd(() => {
    [line] = printed("roads - --limit 10m", input) else panic("expected one line")
    expect line.at("type").text() == "trip" and line.at("tag").text() == `a,"b`
    expect time_and_id(line) == "08:17:00 bf6c2eb9909744e75053104f6b10a097"
  })
}

// ## Repeats

const with_window = "--repeat-window 2s"

test "a passage that's stamped twice is billed once, whichever read comes first" with scenarios {
  rows = row("A", "08:00:00")
    + row("B", "08:02:00", arrived: each("08:02:00", "08:11:00"))
    + row("B", "08:02:00.2")
    + row("C", "08:04:00")
  with_abcd(() => {
    expect replayed(rows, with_window) == ["08:19:00: {trip_abc}"]
    expect printed("roads - --limit 10m --repeat-window 2s", header + rows)[0].at("id").text()
      == id_abc
    expect replayed(rows, each("", "--repeat-window 0s"))
      == ["08:12:00: {trip_ab}", "08:19:00: B 08:02:00.200, C 08:04:00"]
  })
}

test "a read is a repeat up to the very end of the window" with scenarios {
  with_abcd(() => {
    expect replayed(drive_abc() + row("B", "08:02:02"), with_window) == ["08:19:00: {trip_abc}"]
    expect replayed(drive_abc() + row("B", "08:02:02.000001"), with_window)
      == ["08:12:02: {trip_ab}", "08:19:00: B 08:02:02.000001, C 08:04:00"]
  })
}

test "a link from a gantry to itself doesn't make a repeat a drive" with scenarios {
  rows = row("D", "08:00:00") + row("D", "08:00:01")
  with_abcd(() => {
    expect replayed(rows, with_window) == ["08:10:03: D 08:00:00"]
    write_file("roads", table_abcd + "D,D,0s,5s\n")
    expect replayed(rows, with_window) == ["08:10:05: D 08:00:00"]
  })
}

test "a trip waits while several repeats together could alter it" with scenarios {
  rows = drive_abc()
    + row("B", "08:02:05")
    + row("B", "08:02:01.5", arrived: "08:12:01")
    + row("B", "08:02:03", arrived: "08:12:02.5")
  with_abcd(() => {
    expect replayed(rows, with_window) == ["08:19:00: {trip_abc}"]
  })
}

test "a very late repeat that makes two passages one merges their trips" with scenarios {
  rows = drive_abc() + row("B", "08:02:03") + row("B", "08:02:01.5", arrived: "12:00:00")
  with_abcd(() => {
    expect replayed(rows, with_window) == [
      "08:12:02: {trip_ab}",
      "08:19:00: B 08:02:03, C 08:04:00",
      "12:00:00: {trip_ab} + B 08:02:03, C 08:04:00 > {trip_abc}",
    ]
  })
}

test "an amendment may only withdraw what turns out to be a repeat" with scenarios {
  rows = drive_abc() + row("C", "08:04:03") + row("C", "08:04:01.5", arrived: "12:00:00")
  with_abcd(() => {
    expect replayed(rows, with_window)
      == ["08:14:02: {trip_abc}", "08:19:03: C 08:04:03", "12:00:00: C 08:04:03 > "]
  })
}

test "a very late read amends a trip only if it moves a passage" with scenarios {
  rows = drive_abc() + row("B", "08:02:01", arrived: "12:00:00")
  with_abcd(() => {
    expect replayed(rows, with_window) == ["08:19:00: {trip_abc}"]
    expect replayed(rows + row("B", "08:01:59", arrived: "13:00:00"), with_window)
      == ["08:19:00: {trip_abc}", "13:00:00: {trip_abc} > A 08:00:00, B 08:01:59, C 08:04:00"]
  })
}

test "a read at another gantry doesn't part a repeat from its passage" with scenarios {
  rows = row("B", "08:02:00") + row("X", "08:02:00.1") + row("B", "08:02:00.2")
  with_abcd(() => {
    expect replayed(rows, with_window)
      == ["08:12:02.200: B 08:02:00", "08:12:02.200: X 08:02:00.100"]
  })
}

test "a bad window is refused as a bad limit is" with scenarios {
  bad = each("-1s", "soon", "2")
  with_tool(() => {
    limit = run_command("roads reads --limit={bad}")
    window = run_command("roads reads --limit 1m --repeat-window={bad}")
    expect window.exit_code == 2 and window.stdout == ""
    expect window.stderr.lines()[0] == limit.stderr.lines()[0].replace("--limit", "--repeat-window")
  })
}

// ## The cutoff

test "a read amends a trip up to the cutoff, and after that it's only reported" with scenarios {
  rows = drive_ab()
  with_abcd(() => {
    expect replayed(rows + row("C", "08:04:00", arrived: "09:04:00"), "--cutoff 1h")
      == ["08:17:00: {trip_ab}", "09:04:00: {trip_ab} > {trip_abc}"]

    input = header + rows + row("C", "08:04:00", arrived: "09:04:00.000001")
    expect run_command("roads - --limit 10m --cutoff 1h", input: input) == CommandResult {
      stdout: run_command("roads - --limit 10m", input: header + rows).stdout + late_c + "\n",
    }
  })
}

test "the cutoff can equal the limit, but can't be below it" with scenarios {
  with_tool(() => {
    expect printed("roads reads --limit 10m --cutoff 600s").size == 4
    outcome = run_command("roads reads --limit 10m --cutoff 5m")
    expect outcome.exit_code == 2 and outcome.stdout == ""
    expect outcome.stderr.lines()[0] == "gantry: --cutoff can't be below --limit (see --help)"
  })
}
