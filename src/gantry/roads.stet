// The operator's table of which gantries can follow which, and how long each drive can take.
//
// A `Link` is a row as the operator writes it, and as a state saves it. `Roads` files each link
// under its two gantries, so it keeps only the link's times, as a `Span`. exits.stet has the links
// from one gantry.
import ./exits { Exits, Span, Times }
import ./names { Name }

// The first Moment that there is, so no read is before it.
pub const earliest_time = Moment.epoch() - (1 << 59) * 1us

// The last one.
const latest_time = Moment.epoch() + (1 << 59) * 1us

// A vehicle under a gantry. Passages are ordered by time, and then by the gantry's name.
pub data Passage { time: Moment, gantry: Name }

Passage is Ordered

// One row of the table. It allows one direction, and both of its bounds are inclusive.
pub data Link { from: Name, to: Name, shortest: Duration, longest: Duration }

pub table LinkProblem | message: Str {
  negative_time       | "has a negative travel time"
  reversed_times      | "has a shortest time that's above its longest"
  conflict            | "is listed twice, with different times"
}

pub data BadLink { link: Link, problem: LinkProblem }

BadLink is Shown {
  fn text(self) -> Text {
    "the link from {@link.from} to {@link.to} {@problem.message}"
  }
}

fn Link.span(self) -> Span { Span { shortest: @shortest, longest: @longest } }

pub type Roads { exits: Map<Name, Exits> }

// The rows that `new` has checked so far, by where they start. Each gantry's become the `times` of
// its `Exits`, which can't be arranged until all of them are known.
type Rows = Map<Name, Times>

// What one row means, in exact arithmetic.
spec fn allows(link: Link, from: Passage, to: Passage) -> Bool {
  elapsed = to.time.micros() - from.time.micros()
  link.from == from.gantry
    and link.to == to.gantry
    and elapsed > 0
    and link.shortest.micros() <= elapsed <= link.longest.micros()
}

// Builds the table, or fails with its first bad row.
pub fn Roads.new(links: [Link]) -> Roads fails BadLink {
  // A drive is possible exactly when some row allows it.
  claim if succeeds {
    every from: Passage, to: Passage {
      result.can_drive(from, to) == any link in links { allows(link, from, to) }
    }
  }

  // A table is refused exactly if it has a bad row.
  claim fails == any link in links {
    not (0s <= link.shortest <= link.longest) or any other in links {
      other.from == link.from and other.to == link.to and other != link
    }
  }

  var rows: Rows = Map()
  for done, link in links {
    invariant every row in links[..done] { span_in(rows, row.from, row.to) == some(row.span()) }
    invariant every row in links[..done] { 0s <= row.shortest <= row.longest }
    invariant every from: Name, to: Name {
      if span_in(rows, from, to) is some(Span { shortest, longest }) {
        links[..done].has(Link { from, to, shortest, longest })
      }
    }

    if problem_with(link, rows) is some(problem) { fail BadLink { link, problem } }
    rows.get_or_insert(link.from, Map())[link.to] = link.span()
  }

  Roads.of_rows(rows)
}

fn problem_with(link: Link, rows: Rows) -> LinkProblem? {
  if link.shortest < 0s { return :negative_time }
  if link.shortest > link.longest { return :reversed_times }
  if span_in(rows, link.from, link.to) is some(listed) and listed != link.span() {
    return :conflict
  }

  none
}

fn span_in(rows: Rows, from: Str, to: Str) -> Span? { (try rows.get(from)).get(to) }

fn Roads.of_rows(rows: Rows) -> Roads {
  proved require every from: Name, to: Name {
    if span_in(rows, from, to) is some(span) { 0s <= span.shortest <= span.longest }
  }

  claim every from: Name, to: Name { result.span(from, to) == span_in(rows, from, to) }

  var index = Map<Name, Exits>()
  for from, times in rows {
    invariant every name: Name { index.has(name) == (rows.has(name) and not _rest.has(name)) }
    invariant every name, onward in index { onward.times == rows[name] }

    prove every to, span in times { span_in(rows, from, to) == some(span) }
    index[from] = Exits(times)
  }

  Roads { exits: index }
}

// Each link once, in an order that doesn't depend on how the table was written.
pub fn Roads.links(self) -> List<Link> {
  @exits.keys().sorted().flat_map(from => @exits[from].by_name.map(exit => Link {
    from,
    to: exit.key,
    shortest: exit.value.shortest,
    longest: exit.value.longest,
  }))
}

fn Roads.span(self, from: Str, to: Str) -> Span? { (try @exits.get(from)).times.get(to) }

// Whether a vehicle could have driven straight from one passage to the other. No drive takes no
// time, even where the table's shortest time is zero.
pub fn Roads.can_drive(self, from: Passage, to: Passage) -> Bool {
  span = @span(from.gantry, to.gantry) else return false
  from.time < to.time and span.has(to.time - from.time)
}

// Whether a new passage would extend a trip that ends at `last`. The vehicle's `next` known
// passage stands in the way of any that comes after it.
pub spec fn Roads.extends(self, last: Passage, next: Passage?, new: Passage) -> Bool {
  @can_drive(last, new) and (if next is some(known) { new < known } else { true })
}

// Whether `deadline` is the last chance to alter a trip that ends at `last`. No later read would
// extend the trip, and the trip isn't kept waiting for a read that can't exist.
pub spec fn Roads.is_deadline(self, last: Passage, next: Passage?, deadline: Moment) -> Bool {
  opaque
  deadline >= last.time
    and (every new: Passage {
      if @extends(last, next, new) { new.time <= deadline }
    })
    and (deadline == last.time
      or any new: Passage { new.time == deadline and @extends(last, next, new) })
}

// The latest time of a read that could alter a trip that ends at `last`. Up to `last`'s own time, a
// read could land inside the trip, and after that it could only extend it.
pub fn Roads.last_chance(self, last: Passage, next: Passage?) -> Moment {
  claim @is_deadline(last, next, result)

  onward = @exits.get(last.gantry) else return last.time
  gap = (next?.time else latest_time) - last.time
  var drive = onward.longest_within(gap)

  // At the very time of the next passage, the gantries' names decide which comes first.
  if drive == gap and next is some(known) and not onward.reaches_before(known.gantry, gap) {
    drive = onward.longest_within(gap - 1us)
  }

  prove drive == 0s or any gantry, _ in onward.times {
    @extends(last, next, Passage { time: last.time + drive, gantry })
  }

  last.time + drive
}
