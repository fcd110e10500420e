// Reads the command's two CSV files.
import csv
import unicode
import ./gantry/assembler { Read }
import ./gantry/names { Name }
import ./gantry/roads { Link, Roads }

// A read, and when it reached the billing office.
pub data Arrival { reading: Read, arrived: Moment }

// A name as it's written in a file. A space around it, even a no-break one, would make another tag
// or gantry, which nothing joins.
type NameCell = Text
  where not unicode.trim(it).is_empty(), "can't be empty",
    not unicode.trim(it).chars.any(is_damage), "can't hold a control character or an invisible one"

// A line break in a name means that stray quotes have swallowed rows, and an invisible character
// makes a second name that looks the same.
fn is_damage(c: Char) -> Bool {
  is_control = c is '\u{0}'..='\u{1f}' | '\u{7f}'..='\u{9f}'
  is_control or c is '\u{2028}' | '\u{2029}' or unicode.is_default_ignorable(c)
}

fn name_in(cell: NameCell) -> Name { unicode.trim(cell) }

data LinkRow is csv.Csv { from: NameCell, to: NameCell, shortest: Duration, longest: Duration }
data ReadRow is csv.Csv { tag: NameCell, gantry: NameCell, time: Moment, arrived: Moment }

// This allows a plain space after any comma, the header's included.
const trimmed = csv.RecordOptions { trim_cells: true }

// The failure for a row that's good CSV, and is refused all the same.
pub data BadRow { problem: Text, line: Int }

BadRow is Shown {
  fn text(self) -> Text { "{@problem}, on line {@line}" }
}

// Two stray quotes make one cell of all the rows between them, even in a column that's ignored.
fn refuse_line_breaks(valid_csv: Str) {
  var line = 1, is_quoted = false
  for byte in valid_csv.bytes {
    match byte {
      '"' => is_quoted = not is_quoted
      '\n' | '\r' if is_quoted => fail BadRow { problem: "a cell can't hold a line break", line }
      '\n' => line += 1
      else => {}
    }
  }
}

pub fn parse_roads(text: Str) -> Roads {
  rows = csv.decode<LinkRow>(text, ',', trimmed)
  refuse_line_breaks(text)
  Roads(rows.map(row => Link {
    from: name_in(row.from),
    to: name_in(row.to),
    shortest: row.shortest,
    longest: row.longest,
  }))
}

// When a run's reads may arrive: from the clock that it resumes, up to the time when it stops.
pub data Period { clock: Moment? = none, until: Moment? = none }

fn Period.problem_with(self, arrived: Moment) -> Text? {
  if @clock is some(clock) and arrived < clock {
    return "arrived: it's before the resumed clock, {clock}"
  }

  if @until is some(until) and arrived > until { return "arrived: it's after --until, {until}" }
  none
}

// The line of a read, by its position in the file. `csv.decode` skips a row of empty cells.
fn line_of(valid_csv: Str, position: Int) -> Int {
  var rows = csv.named_reader(valid_csv, ','), count = 0
  while count <= position and rows.next() {
    if not rows.row.all(cell => cell.is_blank()) { count += 1 }
  }

  rows.line
}

// Returns the reads in order of arrival. Those that arrived together keep the file's order.
pub fn parse_arrivals(text: Str, period: Period = Period {}) -> List<Arrival> {
  var arrivals = csv.decode<ReadRow>(text, ',', trimmed).map(row => Arrival {
    reading: Read { tag: name_in(row.tag), gantry: name_in(row.gantry), time: row.time },
    arrived: row.arrived,
  })

  refuse_line_breaks(text)
  for i, arrival in arrivals {
    if period.problem_with(arrival.arrived) is some(problem) {
      fail BadRow { problem, line: line_of(text, i) }
    }
  }

  arrivals.sort_by(arrival => arrival.arrived)
  arrivals
}
