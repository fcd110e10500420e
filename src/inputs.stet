// Reads the command's two CSV files.
import csv
import ./gantry/assembler { Read }
import ./gantry/roads { Link, Name, Roads }

// A read, and when it reached the billing office.
pub data Arrival { reading: Read, arrived: Moment }

data LinkRow is csv.Csv { from: Name, to: Name, shortest: Duration, longest: Duration }
data ReadRow is csv.Csv { tag: Name, gantry: Name, time: Moment, arrived: Moment }

// A space after a comma would otherwise make another tag or gantry, which nothing joins.
const trimmed = csv.RecordOptions { trim_cells: true }

pub fn parse_roads(text: Str) -> Roads {
  rows = csv.decode<LinkRow>(text, ',', trimmed)
  Roads(rows.map(row => Link {
    from: row.from,
    to: row.to,
    shortest: row.shortest,
    longest: row.longest,
  }))
}

// Returns the reads in order of arrival. Those that arrived together keep the file's order.
pub fn parse_arrivals(text: Str) -> List<Arrival> {
  var arrivals = csv.decode<ReadRow>(text, ',', trimmed).map(row => Arrival {
    reading: Read { tag: row.tag, gantry: row.gantry, time: row.time },
    arrived: row.arrived,
  })

  arrivals.sort_by(arrival => arrival.arrived)
  arrivals
}
