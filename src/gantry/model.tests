// Compares the assembler with a slow model that's written from the spec, and calls none of its
// code. Times are a few microseconds, so the model can try every read that could still arrive.
import random
import ./assembler { Assembler, Notice, Read }
import ./names { Name }
import ./roads { Link, Roads }
import ./trips { Trip }

const gantries: List<Text> = ["b", "c", "d"]
const tags: List<Text> = ["car", "van"]
const slowest_drive = 5
const widest_window = 3

// Reads can also come from gantries that aren't in the table, and sort on either side of the rest.
const all_gantries: List<Text> = ["a", "b", "c", "d", "e"]

type Sighting = (Int, Text)  // A time and a gantry.
type Journey = List<Sighting>
data Delivery { tag: Name, sighting: Sighting, arrived: Int }

// A new cutoff, for reads that arrive from `at` on. Reads before `remembers_from` stay too late.
data NewCutoff { at: Int, cutoff: Int?, remembers_from: Int = 0 }

data World {
  links: List<Link>,
  limit: Int,
  window: Int,
  cutoff: Int? = none,
  new_cutoffs: List<NewCutoff> = [],
  deliveries: List<Delivery>,
}

data Entry {
  at: Int,
  tag: Text,
  replaces: List<Journey> = [],
  issues: List<Journey> = [],
  too_late: List<Sighting> = [],
}

Entry is Ordered

fn moment(micros: Int) -> Moment { Moment.epoch() + micros * 1us }

// Draws a table and some reads, a quarter of which are beyond the limit if `has_late_reads`.
fn draw_world(edit rng: random.Rng, has_late_reads: Bool, has_window: Bool) -> World {
  window = if has_window { 1 + rng.below(widest_window) } else { 0 }
  var world = World { links: [], limit: rng.below(6), window, deliveries: [] }
  for from in gantries {
    for to in gantries {
      shortest = rng.below(4)
      longest = shortest + rng.below(slowest_drive - shortest + 1)
      if rng.below(4) > 0 {
        world.links.push(Link { from, to, shortest: shortest * 1us, longest: longest * 1us })
      }
    }
  }

  var sighting: Sighting = (0, "b")
  for _ in 0..rng.below(16) {
    tag = tags[if rng.below(8) == 0 { 1 } else { 0 }]
    sighting = world.draw_next(edit rng, sighting)
    for _ in 0..if rng.below(4) == 0 { 2 } else { 1 } {
      world.deliveries.push(Delivery { tag, sighting, arrived: 0 })
    }

    // The gantry stamps it again, perhaps several times, and sometimes just too late for a repeat.
    var again = sighting.0
    while has_window and rng.below(5) < 2 {
      again += 1 + rng.below(window + 1)
      world.deliveries.push(Delivery { tag, sighting: (again, sighting.1), arrived: 0 })
    }

    // A stray read, as from a cloned tag, which may land inside the drive.
    if rng.below(6) == 0 {
      stray: Sighting = (sighting.0 + rng.below(2), all_gantries[rng.below(all_gantries.size)])
      world.deliveries.push(Delivery { tag, sighting: stray, arrived: 0 })
    }
  }

  world.redeliver(edit rng, has_late_reads)
  world
}

// Usually follows a link, since reads at random would seldom make a trip.
fn World.draw_next(self, edit rng: random.Rng, last: Sighting) -> Sighting {
  exits = @links.filter(link => link.from == last.1)
  if rng.below(4) > 0 and rng.choice(exits) is some(link) {
    slack = (link.longest - link.shortest).micros()
    return (last.0 + link.shortest.micros() + rng.below(slack + 1), link.to)
  }

  (last.0 + rng.below(slowest_drive + 2), all_gantries[rng.below(all_gantries.size)])
}

// Gives the same reads new times of arrival. A few come early, as if a gantry's clock were ahead.
fn World.redeliver(edit self, edit rng: random.Rng, has_late_reads: Bool) {
  for edit delivery in @deliveries {
    is_late = has_late_reads and rng.below(4) == 0
    delay = if is_late { @limit + 1 + rng.below(20) } else { rng.below(@limit + 2) - 1 }
    delivery.arrived = delivery.sighting.0 + delay
  }

  rng.shuffle(edit @deliveries)
  @deliveries.sort_by(delivery => delivery.arrived)
}

// ## The model

// The read at the same gantry that this one repeats, if any.
fn World.repeated_by(self, sighting: Sighting, seen: [Sighting]) -> Sighting? {
  seen.first_where(other => 0 < sighting.0 - other.0 <= @window and other.1 == sighting.1)
}

// The passage that a read is part of.
fn World.passage_of(self, sighting: Sighting, seen: [Sighting]) -> Sighting {
  var earliest = sighting
  while @repeated_by(earliest, seen) is some(earlier) { earliest = earlier }
  earliest
}

fn World.journeys(self, seen: [Sighting]) -> List<Journey> {
  var journeys = List<Journey>()
  for (time, gantry) in Set.of(seen).keys().sorted() {
    if @repeated_by((time, gantry), seen) is not none { continue }
    is_onward = journeys.last() is some(journey)
      and journey.last() is some((then, there))
      and then < time
      and @links.any(
        link => link.from == there
          and link.to == gantry
          and link.shortest.micros() <= time - then <= link.longest.micros()
      )
    if not is_onward { journeys.push([]) }
    journeys[journeys.size - 1].push((time, gantry))
  }

  journeys
}

// A journey is final if no read within the limit would alter it. Even a lone read waits until the
// limit has passed for its own time, and for any repeat of its passages or of earlier ones.
fn World.is_final(self, journey: Journey, seen: List<Sighting>, now: Int) -> Bool {
  end = journey[journey.size - 1].0
  if now - end <= @limit { return false }
  for other in seen {
    is_open = now - (other.0 + @window) <= @limit
    if is_open and @passage_of(other, seen) <= journey[journey.size - 1] { return false }
  }

  for time in (now - @limit)..=(end + slowest_drive) {
    for gantry in all_gantries {
      if not @journeys(seen + [(time, copy gantry)]).has(journey) { return false }
    }
  }

  true
}

// A standing trip reaches back to the passages that its reads are now part of.
fn World.overlap(self, standing: Journey, new: Journey, seen: [Sighting]) -> Bool {
  new[0] <= standing[standing.size - 1]
    and standing.any(sighting => @passage_of(sighting, seen) <= new[new.size - 1])
}

data Account { tag: Text, seen: List<Sighting> = [], standing: List<Journey> = [] }

// Brings what's standing into line with what's been seen, wherever that's final.
fn Account.update(edit self, world: World, now: Int, at: Int) -> List<Entry> {
  var entries = List<Entry>()
  right = world.journeys(@seen)
  for journey in right {
    if @standing == right { break }
    var wanted: List<Journey> = [journey], touched = List<Journey>()
    loop {
      touched = @standing.filter(standing => wanted.any(new => world.overlap(standing, new, @seen)))
      wider =
        right.filter(new => new == journey or touched.any(it => world.overlap(it, new, @seen)))
      if wider == wanted { break }
      wanted = wider
    }

    if touched == wanted or not wanted.all(new => world.is_final(new, @seen, now)) { continue }
    replaces = touched.filter(standing => not wanted.has(standing))
    issues = wanted.filter(new => not touched.has(new))
    @standing = (@standing.filter(standing => not replaces.has(standing)) + issues).sorted()
    entries.push(Entry { at, tag: @tag, replaces, issues })
  }

  entries
}

fn World.is_too_late(self, delivery: Delivery) -> Bool {
  rule = @new_cutoffs.last_where(new => new.at <= delivery.arrived)
    else NewCutoff { at: 0, cutoff: @cutoff }
  delivery.sighting.0 < rule.remembers_from
    or (rule.cutoff is some(cutoff) and delivery.arrived > delivery.sighting.0 + cutoff)
}

// Looks at every account at each tick of the clock, and after each read.
fn World.expected(self) -> List<Entry> {
  var entries = List<Entry>()
  end = (@deliveries.last()?.arrived else 0) + @limit + 2 * slowest_drive
  for tag in tags {
    var account = Account { tag }
    for now in -1..end {
      entries.append(account.update(self, now, at: now - 1))
      for delivery in @deliveries.filter(d => d.tag == tag and d.arrived == now) {
        if @is_too_late(delivery) {
          entries.push(Entry { at: now, tag, too_late: [delivery.sighting] })
          continue
        }

        account.seen.push(delivery.sighting)
        entries.append(account.update(self, now, at: now))
      }
    }
  }

  entries
}

// ## The real assembler

fn World.start(self) -> Assembler {
  Assembler(Roads(@links), @limit * 1us, @window * 1us, @cutoff.map(cutoff => cutoff * 1us))
}

// Saves an assembler, and resumes it with this world's settings and the given cutoff.
fn World.resume(self, assembler: Assembler, cutoff: Int?, is_change: Bool = false) -> Assembler {
  (limit, window) = (@limit * 1us, @window * 1us)
  Assembler.resume(
    assembler.save(),
    Roads(@links),
    limit,
    window,
    cutoff.map(it => it * 1us),
    is_change,
  )
}

fn deliver(edit assembler: Assembler, delivery: Delivery) -> List<Notice> {
  (time, gantry) = delivery.sighting
  reading = Read { tag: delivery.tag, gantry, time: moment(time) }
  assembler.receive(reading, moment(delivery.arrived))
}

// Also checks that each notice comes from the first call that could have returned it.
fn World.assemble(self, is_ticking: Bool) -> List<Notice> {
  var assembler = @start()
  var notices = List<Notice>(), clock = -2
  for delivery in @deliveries {
    while is_ticking and clock < delivery.arrived {
      clock += 1
      due = assembler.advance(moment(clock))
      expect due.all(notice => notice.at == moment(clock - 1))
      notices.append(due)
    }

    due = deliver(edit assembler, delivery)
    expect due.all(notice => moment(clock) <= notice.at <= moment(delivery.arrived))
    notices.append(due)
    clock = delivery.arrived
  }

  notices + assembler.finish()
}

// Saves and resumes before one call in `period`, whether that's a tick of the clock or a read.
fn World.assemble_in_runs(self, edit rng: random.Rng, period: Int) -> List<Notice> {
  var assembler = @start(), notices = List<Notice>(), clock = -2
  for delivery in @deliveries {
    while clock < delivery.arrived {
      clock += 1
      if rng.below(period) > 0 { continue }
      notices.append(assembler.advance(moment(clock)))
      assembler = @resume(assembler, @cutoff)
    }

    notices.append(deliver(edit assembler, delivery))
    if rng.below(period) == 0 { assembler = @resume(assembler, @cutoff) }
  }

  notices + assembler.finish()
}

fn journey_of(trip: Trip) -> Journey { trip.passages.map(p => (p.time.micros(), copy p.gantry)) }

fn entry_of(notice: Notice) -> Entry {
  at = notice.at.micros()
  match notice.change {
    :final(trip) => Entry { at, tag: trip.tag, replaces: [], issues: [journey_of(trip)] }
    :amendment(revision) => Entry {
      at,
      tag: revision.replaces[0].tag,
      replaces: revision.replaces.map(journey_of),
      issues: revision.trips.map(journey_of),
    }
    :too_late(reading) => Entry {
      at,
      tag: reading.tag,
      too_late: [(reading.time.micros(), reading.gantry)],
    }
  }
}

// Keeps a billing office's books by id, and checks that no read is ever charged twice.
fn books_after(notices: [Notice]) -> Map<Text, Trip> {
  var books = Map<Text, Trip>()
  for notice in notices {
    match notice.change {
      :final(trip) => expect books.put(trip.id, trip) is none
      :amendment(revision) => {
        for trip in revision.replaces { expect books.swap_remove(trip.id) == trip }
        for trip in revision.trips { expect books.put(trip.id, trip) is none }
      }
      :too_late(_) => {}
    }

    charged = books.values().flat_map(trip => trip.passages.map(p => (copy trip.tag, copy p)))
    expect Set.of(charged).size == charged.size
  }

  books
}

test "every notice, and its time, is the model's" (seed: u64) {
  var rng = random.new(seed)
  var world = draw_world(edit rng, has_late_reads: true, has_window: each(false, true))
  if each(false, true) { world.cutoff = world.limit + rng.below(16) }
  notices = world.assemble(is_ticking: false)
  expect notices.map(entry_of).sorted() == world.expected().sorted()
  expect notices.map(notice => notice.at).is_sorted()
  expect world.assemble(is_ticking: true) == notices
}

test "any order within the limit gives the same trips and ids, and no amendment" (seed: u64) {
  var rng = random.new(seed)
  var world = draw_world(edit rng, has_late_reads: false, has_window: each(false, true))
  first = world.assemble(is_ticking: false)
  world.redeliver(edit rng, has_late_reads: false)
  second = world.assemble(is_ticking: false)
  expect (first + second).all(notice => notice.change is :final(_))
  expect books_after(first) == books_after(second)
}

test "amendments leave the books as if every read had been on time" (seed: u64) {
  var rng = random.new(seed)
  var world = draw_world(edit rng, has_late_reads: false, has_window: each(false, true))
  on_time = books_after(world.assemble(is_ticking: false))
  world.redeliver(edit rng, has_late_reads: true)
  expect books_after(world.assemble(is_ticking: false)) == on_time

  // No read is lost.
  expect Set.of(
    on_time.values().flat_map(trip => journey_of(trip).map(s => (copy trip.tag, copy s)))
  ) == Set.of(world.deliveries.map(delivery => (copy delivery.tag, world.passage_in(delivery))))
}

fn World.passage_in(self, delivery: Delivery) -> Sighting {
  seen = @deliveries.filter(other => other.tag == delivery.tag).map(other => copy other.sighting)
  @passage_of(delivery.sighting, seen)
}

test "the books end as they would with the repeats left out, and no window" (seed: u64) {
  var rng = random.new(seed)
  world = draw_world(edit rng, has_late_reads: true, has_window: true)
  deliveries = world.deliveries.filter(delivery => world.passage_in(delivery) == delivery.sighting)
  expect books_after(world.assemble(is_ticking: false))
    == books_after(World { ..world, window: 0, deliveries }.assemble(is_ticking: false))
}

test "apart from their reports, reads that are too late might never have come" (seed: u64) {
  var rng = random.new(seed)
  var world = draw_world(edit rng, has_late_reads: true, has_window: each(false, true))
  world.cutoff = world.limit + rng.below(16)
  deliveries = world.deliveries.filter(delivery => not world.is_too_late(delivery))
  expect world.assemble(is_ticking: false).filter(notice => notice.change is not :too_late(_))
    == World { ..world, cutoff: none, deliveries }.assemble(is_ticking: false)
}

test "however the reads are cut into runs, the notices are those of one run" (seed: u64) {
  var rng = random.new(seed)
  var world = draw_world(edit rng, has_late_reads: true, has_window: each(false, true))
  if each(false, true) { world.cutoff = world.limit + rng.below(16) }
  expect world.assemble_in_runs(edit rng, period: each(1, 5)) == world.assemble(is_ticking: false)
}

test "the drawn worlds include amendments that come after a state has forgotten something" {
  var count = 0
  for seed in 0..200 {
    var rng = random.new(u64(seed))
    var world = draw_world(edit rng, has_late_reads: true, has_window: true)
    world.cutoff = world.limit + rng.below(16)
    var assembler = world.start(), has_forgotten = false
    for delivery in world.deliveries {
      size = assembler.save().size
      is_quiet = assembler.advance(moment(delivery.arrived)).is_empty()
      if is_quiet and assembler.save().size < size { has_forgotten = true }

      notices = deliver(edit assembler, delivery)
      if has_forgotten {
        count += notices.count(notice => notice.change is :amendment(_))
      }
    }
  }

  expect count >= 10
}

test "the drawn worlds include merges, splits and amendments that had to wait" {
  var merges = 0, splits = 0, waits = 0
  for seed in 0..200 {
    var rng = random.new(u64(seed))
    world = draw_world(edit rng, has_late_reads: true, has_window: false)
    for entry in world.assemble(is_ticking: false).map(entry_of) {
      if entry.replaces.size > 1 { merges += 1 }
      if entry.issues.size > 1 { splits += 1 }
      if entry.replaces.size > 0 and world.deliveries.all(d => d.arrived != entry.at) { waits += 1 }
    }
  }

  expect merges >= 20 and splits >= 10 and waits >= 10
}

test "the drawn worlds include final passages that move, and that turn out to be repeats" {
  var moves = 0, merges = 0, withdrawals = 0
  for seed in 0..200 {
    var rng = random.new(u64(seed))
    world = draw_world(edit rng, has_late_reads: true, has_window: true)
    for entry in world.expected() {
      before = entry.replaces.flat_map(journey => copy journey)
      after = entry.issues.flat_map(journey => copy journey)
      if after.size == before.size and after != before { moves += 1 }
      if after.size < before.size { merges += 1 }
      if after.is_empty() { withdrawals += 1 }
    }
  }

  expect moves >= 20 and merges >= 20 and withdrawals >= 5
}

// ## Changing the cutoff

fn World.draw_cutoff(self, edit rng: random.Rng) -> Int? {
  if rng.below(3) == 0 { none } else { @limit + rng.below(12) }
}

fn draw_changing_world(edit rng: random.Rng, has_window: Bool) -> World {
  var world = draw_world(edit rng, has_late_reads: true, has_window: has_window), at = 0
  world.cutoff = world.draw_cutoff(edit rng)
  for _ in 0..6 {
    at += rng.below(16)
    world.new_cutoffs.push(NewCutoff { at, cutoff: world.draw_cutoff(edit rng) })
  }

  world
}

// Makes each change of cutoff, and notes how far back the state then remembered, for the model.
// That has to be at least as far as every cutoff so far has called for.
fn World.assemble_with_changes(edit self, saves_each_tick: Bool) -> List<Notice> {
  var assembler = @start(), notices = List<Notice>()
  var cutoff = @cutoff, cutoff_horizon = moment(0)
  for now in -1..=max(@deliveries.last()?.arrived else 0, @new_cutoffs.last()?.at else 0) {
    notices.append(assembler.advance(moment(now)))
    for i in 0..@new_cutoffs.size {
      if @new_cutoffs[i].at != now { continue }
      if cutoff is some(ending) { cutoff_horizon = max(cutoff_horizon, moment(now - ending)) }
      cutoff = @new_cutoffs[i].cutoff
      assembler = @resume(assembler, cutoff, is_change: true)
      expect assembler.advance(moment(now)).is_empty()
        and assembler.remembers_from <= cutoff_horizon
      @new_cutoffs[i].remembers_from = assembler.remembers_from.micros()
    }

    for delivery in @deliveries.filter(it => it.arrived == now) {
      notices.append(deliver(edit assembler, delivery))
    }

    if saves_each_tick { assembler = @resume(assembler, cutoff) }
  }

  notices + assembler.finish()
}

test "however the cutoff changes, the notices are those of a model that never forgets" (seed: u64) {
  var rng = random.new(seed)
  var world = draw_changing_world(edit rng, has_window: each(false, true))
  notices = world.assemble_with_changes(saves_each_tick: false)
  expect notices.map(entry_of).sorted() == world.expected().sorted()
  expect world.assemble_with_changes(saves_each_tick: true) == notices
}

test "however the cutoff changes, each read that isn't reported is billed once" (seed: u64) {
  var rng = random.new(seed)
  var world = draw_changing_world(edit rng, has_window: each(false, true))
  notices = world.assemble_with_changes(saves_each_tick: false)
  entries = notices.map(entry_of)
  deliveries = world.deliveries.filter(it => not entries.has(Entry {
    at: it.arrived,
    tag: it.tag,
    too_late: [it.sighting],
  }))

  expect books_after(notices)
    == books_after(World { ..world, cutoff: none, deliveries }.assemble(is_ticking: false))
}

test "the drawn changes let reads in, shut them out, and meet what's been forgotten" {
  var let_in = 0, shut_out = 0, forgotten = 0
  for seed in 0..200 {
    var rng = random.new(u64(seed))
    drawn = draw_changing_world(edit rng, has_window: true)
    unchanged = World { ..drawn, new_cutoffs: [] }
    var world = copy drawn
    _ = world.assemble_with_changes(saves_each_tick: false)
    for delivery in world.deliveries {
      if unchanged.is_too_late(delivery) and not world.is_too_late(delivery) { let_in += 1 }
      if drawn.is_too_late(delivery) and not unchanged.is_too_late(delivery) { shut_out += 1 }
      if world.is_too_late(delivery) and not drawn.is_too_late(delivery) { forgotten += 1 }
    }
  }

  expect let_in >= 50 and shut_out >= 50 and forgotten >= 20
}
