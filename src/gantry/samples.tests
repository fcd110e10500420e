// A small road network, and short ways to write passages on it, for the tests to share.
import ./roads { Link, Passage, Roads }

pub fn second(count: Int) -> Moment { Moment.from_seconds(count) }

pub fn at(gantry: Str, seconds: Int) -> Passage { Passage { time: second(seconds), gantry } }

pub fn link(from: Str, to: Str, shortest: Duration, longest: Duration) -> Link {
  Link { from, to, shortest, longest }
}

// A highway from A to E, with a slow branch from B to S. Nothing follows E or S.
pub fn highway() -> Roads {
  Roads([
    link("A", "B", 60s, 300s),
    link("B", "C", 60s, 300s),
    link("B", "S", 400s, 500s),
    link("C", "D", 60s, 300s),
    link("D", "E", 60s, 300s),
  ])
}
