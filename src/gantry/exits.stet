// The links from one gantry, arranged so that a trip's last chance is found quickly however many
// there are.
import ./names { Name }

// A range of travel times. Both of its bounds are inclusive.
pub data Span { shortest: Duration, longest: Duration }

pub fn Span.has(self, time: Duration) -> Bool { @shortest <= time <= @longest }

// The times of one gantry's links, by where each leads.
pub type Times = Map<Name, Span>

// Each field answers one question without trying every link.
pub type Exits {
  // How long does the drive to this gantry take? `Roads.can_drive` asks that for every read.
  pub readonly times: Times,

  // Which is the first gantry, by name, that a drive of this time could reach? That breaks a tie
  // in `reaches_before`. A saved state lists the links in this order too.
  pub readonly by_name: List<MapEntry<Name, Span>>,

  // Could a drive to any gantry take this time? `longest_within` finds out by a binary search.
  union: List<Span>,
}
  claim is_listing(@by_name, @times)
  claim is_union(@union, @by_name)

spec fn is_listing(exits: [MapEntry<Name, Span>], times: Times) -> Bool {
  opaque
  (every exit in exits { times.get(exit.key) == some(exit.value) })
    and (every to, span in times { exits.has(MapEntry { key: to, value: span }) })
    and every i in 0..exits.size {
      every j in 0..i { exits[j].key <= exits[i].key }
    }
}

spec fn is_union(union: [Span], exits: [MapEntry<Name, Span>]) -> Bool {
  opaque
  are_sorted_and_disjoint(union) and every time: Duration {
    (any span in union { span.has(time) }) == any exit in exits { exit.value.has(time) }
  }
}

// Whether they're in order, and none is negative, is empty or overlaps another.
spec fn are_sorted_and_disjoint(spans: [Span]) -> Bool {
  every i in 0..spans.size {
    0s <= spans[i].shortest <= spans[i].longest
      and every j in 0..i { spans[j].longest < spans[i].shortest }
  }
}

pub fn Exits.new(take times: Times) -> Exits {
  proved require every _, span in times { 0s <= span.shortest <= span.longest }
  claim result.times == old times

  var by_name = times.entry_list()
  by_name.sort_by(exit => exit.key[..])
  union = union_of(by_name.map(exit => exit.value))
  Exits { times, by_name, union }
}

// The times that any of the spans has, with those that overlap joined into one.
fn union_of(spans: [Span]) -> List<Span> {
  proved require every span in spans { 0s <= span.shortest <= span.longest }
  claim are_sorted_and_disjoint(result)
  claim every time: Duration {
    (any span in result { span.has(time) }) == any span in spans { span.has(time) }
  }

  sorted = spans.sorted_by(span => span.shortest)
  var union = List<Span>()
  for done, span in sorted {
    invariant are_sorted_and_disjoint(union)

    // No span that's still to come starts before the last, so it can overlap only that one.
    invariant if union.last() is some(last) {
      done > 0 and last.shortest <= sorted[done - 1].shortest
    }

    invariant every time: Duration {
      (any wide in union { wide.has(time) }) == any seen in sorted[..done] { seen.has(time) }
    }

    if edit union.last() is some(last) and span.shortest <= last.longest {
      last.longest = max(last.longest, span.longest)
    } else {
      union.push(span)
    }
  }

  union
}

// The longest time, up to `limit`, that a drive could take. It's zero if there's none.
pub fn Exits.longest_within(self, limit: Duration) -> Duration {
  claim every _, span in @times {
    every time: Duration {
      if span.has(time) and time <= limit { time <= result }
    }
  }

  claim result == 0s or (0s < result <= limit and any _, span in @times { span.has(result) })

  count = @union.partition_point(span => span.shortest <= limit)
  if count == 0 { 0s } else { min(@union[count - 1].longest, limit) }
}

// Whether a drive of just this time could end at a gantry whose name comes before `gantry`.
pub fn Exits.reaches_before(self, gantry: Str, time: Duration) -> Bool {
  claim result == any to, span in @times { to < gantry and span.has(time) }

  @by_name.first_where(exit => exit.value.has(time)) is some(first) and first.key < gantry
}
