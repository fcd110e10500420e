// The links from one gantry, arranged so that a trip's last chance is found quickly however many
// there are.
import ./names { Name }

// A range of travel times. Both of its bounds are inclusive.
pub data Span { shortest: Duration, longest: Duration }

pub fn Span.has(self, time: Duration) -> Bool { @shortest <= time <= @longest }

pub type Exits {
  pub readonly times: Map<Name, Span>,               // Each link's, by where it leads.
  pub readonly by_name: List<MapEntry<Name, Span>>,  // The same, in order.
  merged: List<Span>,                                // The times that some link allows.
}
  claim is_listing(@by_name, @times)
  claim is_union(@merged, @by_name)

spec fn is_listing(exits: [MapEntry<Name, Span>], times: Map<Name, Span>) -> Bool {
  opaque
  (every exit in exits { times.get(exit.key) == some(exit.value) })
    and (every to, span in times { exits.has(MapEntry { key: to, value: span }) })
    and every i in 0..exits.size {
      every j in 0..i { exits[j].key <= exits[i].key }
    }
}

spec fn is_union(merged: [Span], exits: [MapEntry<Name, Span>]) -> Bool {
  opaque
  are_apart(merged) and every time: Duration {
    (any span in merged { span.has(time) }) == any exit in exits { exit.value.has(time) }
  }
}

// Whether they're in order, and none is negative, is empty or overlaps another.
spec fn are_apart(spans: [Span]) -> Bool {
  every i in 0..spans.size {
    0s <= spans[i].shortest <= spans[i].longest
      and every j in 0..i { spans[j].longest < spans[i].shortest }
  }
}

pub fn Exits.new(take times: Map<Name, Span>) -> Exits {
  proved require every _, span in times { 0s <= span.shortest <= span.longest }
  claim result.times == old times

  var by_name = times.entry_list()
  by_name.sort_by(exit => exit.key[..])
  merged = merge(by_name.map(exit => exit.value))
  Exits { times, by_name, merged }
}

fn merge(spans: [Span]) -> List<Span> {
  proved require every span in spans { 0s <= span.shortest <= span.longest }
  claim are_apart(result)
  claim every time: Duration {
    (any span in result { span.has(time) }) == any span in spans { span.has(time) }
  }

  sorted = spans.sorted_by(span => span.shortest)
  var merged = List<Span>()
  for done, span in sorted {
    invariant are_apart(merged)

    // No span that's still to come starts before the last, so it can overlap only that one.
    invariant if merged.last() is some(last) {
      done > 0 and last.shortest <= sorted[done - 1].shortest
    }

    invariant every time: Duration {
      (any wide in merged { wide.has(time) }) == any seen in sorted[..done] { seen.has(time) }
    }

    if edit merged.last() is some(last) and span.shortest <= last.longest {
      last.longest = max(last.longest, span.longest)
    } else {
      merged.push(span)
    }
  }

  merged
}

// The longest time, up to `limit`, that a drive could take. It's zero if there's none.
pub fn Exits.longest_within(self, limit: Duration) -> Duration {
  claim every _, span in @times {
    every time: Duration {
      if span.has(time) and time <= limit { time <= result }
    }
  }

  claim result == 0s or (0s < result <= limit and any _, span in @times { span.has(result) })

  count = @merged.partition_point(span => span.shortest <= limit)
  if count == 0 { 0s } else { min(@merged[count - 1].longest, limit) }
}

// Whether a drive of just this time could end at a gantry whose name comes before `gantry`.
pub fn Exits.reaches_before(self, gantry: Str, time: Duration) -> Bool {
  claim result == any to, span in @times { to < gantry and span.has(time) }

  @by_name.first_where(exit => exit.value.has(time)) is some(first) and first.key < gantry
}
