// A small road network, and short ways to write passages on it, for the tests to share.
import ./roads { Link, Passage, Roads }

pub fn second(count: Int) -> Moment { Moment.from_seconds(count) }

pub fn at(gantry: Str, seconds: Int) -> Passage { Passage { time: second(seconds), gantry } }

pub fn link(from: Str, to: Str, shortest: Duration, longest: Duration) -> Link {
  Link { from, to, shortest, longest }
}

// A highway from A to E, with a slow branch from B to S. Nothing follows E or S.
pub fn highway() -> Roads {
  Roads([
    link("A", "B", 60s, 300s),
    link("B", "C", 60s, 300s),
    link("B", "S", 400s, 500s),
    link("C", "D", 60s, 300s),
    link("D", "E", 60s, 300s),
  ])
}

// States in base64, as the command saved them before they said what they'd forgotten. Each is from
// a run with A 08:00 and B 08:02 on 2027-01-05, a limit of 10m, and links of 1m to 5m from A to D.

// With a cutoff of 1h, until 08:30.
pub const old_state_with_trip = """
  Z2FudHJ5IHN0YXRlCoMOE1kqRrKE1htgYSRzQpoAGwBGwyOjBGEKuBUYJ7tLQUJBQRsAh5MDGwCj4RFBQ0FCGwCH
  kwMbAKPhEUFEQUMbAIeTAxsAo+ERGwCkk9ahA91popdkvIPkRF/hEfxgogJtBzIhAAEBAaICyyPYxkFBHgDALv5N
  ZAZBQh4AzlUFTmQGQENjYXIeAJJ4aU5kBrdeQPnWIxViCiTw4HX7kMPoE/wKSQChKf1LhUHCUB58
  """

// With a cutoff of 1h, until 10:00.
pub const old_state_without_trip = """
  Z2FudHJ5IHN0YXRlCoMOE1kqRrKE1htgYSRzQpoAGwBGwyOjBGEKuBUYJ7tLQUJBQRsAh5MDGwCj4RFBQ0FCGwCH
  kwMbAKPhEUFEQUMbAIeTAxsAo+ERGwCkk9ZgHgAIVqtPZAa00bTjfnjJeB8sSPHKYabl1VPa2Hq+LkMdwzTNAru3
  mQ==
  """

// Until 08:30.
pub const old_state_with_no_cutoff = """
  Z2FudHJ5IHN0YXRlCoMOE1kqRrKE1htgYSRzQpoAGwBGwyOjBGEKuBUYJ7tLQUJBQRsAh5MDGwCj4RFBQ0FCGwCH
  kwMbAKPhEUFEQUMbAIeTAxsAo+ER4KED3Wmil2S8g+REX+ER/GCiAm0HMiEAAQEBogLLI9jGQUEeAMAu/k1kBkFC
  HgDOVQVOZAZAQ2Nhch4AknhpTmQG1eEc52dXQaiwTOw4Lm6XZaoVmiZzl6dmbMKXlYIoXXM=
  """

// A state in base64, from when the command let a tag hold U+00AD. It has A 08:00 and B 08:02 for
// "car" followed by that, with a limit of 10m and just the link from A to B.
pub const state_with_invisible_tag = """
  Z2FudHJ5IHN0YXRlCoQOE1kqRrLm8YTWG2BhJHNCmgAbAEbDI6EEYQq4FRgnu0tBQkFBGwCHkwMbAKPhEeChA91p
  opdkvIPkRF/hEfxgogJtBzIhAAAAAKICyyPYxkFBHgDALv5NZAZBQh4AzlUFTmQGQEVjYXLCrR4AzlUFTmQGP///
  //////8HSrfSRULtVF9DJ9Kzc/TDsoVpYfsg2UM3k6Jzo4BjKMU=
  """
