// Tells a vehicle's passages from the reads that only repeat them.
import ./roads { Passage }

// How soon after a read another one at the same gantry counts as the same passage.
pub type RepeatWindow = Duration where it >= 0s, "can't be negative"

// The rule for repeats. `reads` is all of a vehicle's reads, in any order. The earlier read may
// itself be a repeat.
pub spec fn is_repeat(reads: [Passage], window: RepeatWindow, reading: Passage) -> Bool {
  any earlier in reads {
    earlier.gantry == reading.gantry
      and 0 < reading.time.micros() - earlier.time.micros() <= window.micros()
  }
}

// The reads with their repeats left out.
pub spec fn passages_among(reads: [Passage], window: RepeatWindow) -> [Passage] {
  opaque

  claim every reading: Passage {
    result.has(reading) == (reads.has(reading) and not is_repeat(reads, window, reading))
  }

  reads.filter(reading => not is_repeat(reads, window, reading))
}

// Whether a read counts as part of `passage`, which is the latest one at its gantry by its time.
pub spec fn is_part_of(passages: [Passage], reading: Passage, passage: Passage) -> Bool {
  passages.has(passage)
    and passage.gantry == reading.gantry
    and passage.time <= reading.time
    and not any other in passages {
      other.gantry == reading.gantry and passage.time < other.time <= reading.time
    }
}

// Whether no read at or after `horizon`, in microseconds, could be a duplicate or a repeat of
// `last` or of an earlier passage.
pub spec fn is_quiet(reads: [Passage], window: RepeatWindow, last: Passage, horizon: Int) -> Bool {
  opaque
  last.time.micros() < horizon and every new: Passage, passage: Passage {
    if passage <= last
        and is_repeat(reads, window, new)
        and is_part_of(passages_among(reads, window), new, passage) {
      new.time.micros() < horizon
    }
  }
}

// A passage and its repeats.
data Stay {
  passage: Passage,
  until: Moment,  // The latest time of a read that would repeat it.
  reach: Moment,  // The latest `until` of this stay and the earlier ones, where a search can stop.
}

// What was a passage has turned out to be a repeat of an earlier one.
pub data Merge { repeat: Passage, into: Passage }

// What a read turned out to be, and what it showed about the next passage at its gantry.
pub data Finding { is_repeat: Bool = false, merge: Merge? = none }

// One vehicle's stays, in order. With no window there are no repeats, so none is kept.
pub type Stays {
  pub readonly window: RepeatWindow,
  list: List<Stay> = [],

  // The reads that it was given. They're for the claims, and a build leaves them out.
  pub readonly reads: ProofOnly<List<Passage>> = proof_only([]),
}

pub fn Stays.new(window: RepeatWindow) -> Stays { Stays { window } }

// Takes in a read. It may bridge the gap to a later passage, or come just before one, which is then
// a repeat too.
pub fn Stays.add(edit self, reading: Passage) -> Finding {
  @reads = proof_only(if @reads.has(reading) { @reads } else { @reads + [reading] })
  if @window == 0s { return Finding {} }

  at = count_up_to(@list, reading)
  own = stay_at(@list, at, reading) else {
    reach = if at > 0 { max(@list[at - 1].reach, reading.time) } else { reading.time }
    @list.insert(at, Stay { passage: reading, until: reading.time, reach })
    at
  }

  var finding = Finding { is_repeat: @list[own].passage != reading }, until = reading.time + @window
  if next_stay(@list, reading, until) is some(next) {
    merged = @list.remove(next)
    until = merged.until
    finding.merge = Merge { repeat: merged.passage, into: @list[own].passage }
  }

  prolong(edit @list, own, until)
  finding
}

// The latest time of a read that could be a duplicate or a repeat of `last` or an earlier passage.
pub fn Stays.last_chance(self, last: Passage) -> Moment {
  count = count_up_to(@list, last)
  if count == 0 { last.time } else { max(last.time, @list[count - 1].reach) }
}

// How many stays begin at or before a read.
fn count_up_to(list: [Stay], reading: Passage) -> Size {
  list.partition_point(stay => stay.passage <= reading)
}

// Finds the stay that a read is part of, among the `count` that begin by then.
fn stay_at(list: [Stay], count: Size, reading: Passage) -> Size? {
  for i in reverse 0..count {
    if list[i].reach < reading.time { return none }
    if list[i].passage.gantry == reading.gantry and reading.time <= list[i].until { return i }
  }

  none
}

// Finds the next stay at a read's gantry, if it begins by `until`.
fn next_stay(list: [Stay], reading: Passage, until: Moment) -> Size? {
  for i in count_up_to(list, reading)..list.size {
    if list[i].passage.time > until { return none }
    if list[i].passage.gantry == reading.gantry { return i }
  }

  none
}

fn prolong(edit list: List<Stay>, at: Size, until: Moment) {
  list[at].until = max(list[at].until, until)
  for i in at..list.size {
    if list[i].reach >= until { return }
    list[i].reach = until
  }
}
