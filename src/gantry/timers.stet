// The assembler's timers, which settle each stretch when its wait is over.
part of assembler

// A reminder to settle a stretch. One that's overtaken by later reads stays in the heap, and does
// nothing when its time comes. `until` is the wait's own, unless it has been put off for repeats.
data Timer { tag: Name, wait: Wait, until: Moment }

fn set_timers(edit timers: Heap<Timer>, tag: Name, take waits: List<Wait>) {
  proved require is_heap(timers.items(), is_sooner)
  claim is_heap(timers.items(), is_sooner)
  claim are_added(old timers.items(), timers.items(), tag, old waits)
  claim if (old waits).is_empty() { identical(timers, old timers) }

  for done, wait in take waits {
    invariant are_added(old timers.items(), timers.items(), tag, (old waits)[..done])

    timers.push(Timer { tag, until: wait.until, wait }, is_sooner)
  }
}

// Removes the first timer, and settles its stretch or puts that off.
fn Assembler.fire_timer(edit self) -> Notice? {
  claim old @timers.is_empty()
    or firings_left(@vehicles, @timers.items()) < firings_left(old @vehicles, old @timers.items())
  claim @issued == old @issued + if result is some(notice) { [notice] } else { [] }
  claim @knows_as_much_as(old self)
  claim if result is some(notice) { (old self).moves_reads(old @issued, notice) }
  claim if result is some(notice) { notice.change.is_believable(@roads) }
  claim if result is some(notice) { notice.change is not :too_late(_) }
  claim if result is some(notice) { (old self).justifies(notice.change) }
  claim every now: Moment {
    if result is some(notice)
        and old @timers.peek() is some(timer)
        and now - timer.until > @lateness_limit {
      every trip in books.issued_by(notice.change) { (old self).is_final(trip, now) }
    }
  }

  claim every horizon: Int {
    if (old self).is_safe_from(horizon)
        and old @timers.peek() is some(timer)
        and timer.until.micros() < horizon {
      @is_safe_from(horizon) and (result is none or result?.change is some(:final(_)))
    }
  }

  proof timers_are_ordered()
  timer = try @timers.pop(is_sooner)
  spec left = @timers.items()
  spec fired = timer
  edit vehicle = @vehicles.get(timer.tag) else panic("a timer's tag has been seen")

  // Repeats could still swallow a later passage, and so let the trip go further. A timer for a
  // passage that's gone isn't kept, or a car that waits under a gantry would pile them up.
  until = vehicle.stays.last_chance(timer.wait.last)
  if until > timer.until and vehicle.timeline.has(timer.wait.last) {
    @timers.push(Timer { ..timer, until }, is_sooner)
    proof timer_is_put_off(old self, left, @timers.items(), fired, until)
    return none
  }

  outcome = vehicle.timeline.settle(@roads, timer.tag, timer.wait)
  proof timer_is_spent(old self, @vehicles, @timers.items(), timer)
  prove every horizon: Int {
    if timer.until.micros() < horizon and vehicle.timeline.passages.has(timer.wait.last) {
      every passage: Passage {
        passage > timer.wait.last or vehicle.stays.is_quiet(passage, horizon)
      }
    }
  } by {
    repeats.quiet_lasts(vehicle.stays.reads, vehicle.stays.window, timer.wait.last, horizon)
  }

  revision = try outcome

  // If the wait was over already, it's the read that has just arrived that settled it.
  due = timer.until + @lateness_limit
  spec settled = revision
  notice = Notice { at: max(due, @now else due), change: change_for(revision) }
  proof revision_is_booked(@issued, notice, old @vehicles, @vehicles, timer.tag, settled)
  proof reads_are_booked(@issued, notice, old @vehicles, @vehicles, timer.tag, settled)
  proof reads_are_moved(old self, notice, @vehicles, timer.tag, settled)
  @issued = proof_only(@issued + [notice])
  notice
}

fn change_for(take revision: Revision) -> Change {
  claim is_change_for(result, old revision)

  if not revision.replaces.is_empty() { return :amendment(revision) }
  [trip] = revision.trips else panic("only a standing trip holds several trips in one stretch")
  :final(trip)
}

// Ties are broken so that the order of the notices never depends on the heap's layout.
fn is_sooner(a: Timer, b: Timer) -> Bool {
  if a.until != b.until { return a.until < b.until }
  if a.tag != b.tag { a.tag < b.tag } else { a.wait.last < b.wait.last }
}
