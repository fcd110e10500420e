// Saves an assembler as bytes, and carries on from them.
//
// A state holds each tag's timeline and stays. The timers are worked out again from those.
part of assembler

// Returns all that's needed to carry on from here, open trips and waiting amendments included.
// Store it only once the notices so far have been dealt with, since they won't be returned again.
// With a cutoff, it leaves out what can no longer matter, and records how far that reaches.
pub fn Assembler.save(self) -> List<u8> { state.encode(@to_state()) }

fn Assembler.to_state(self) -> State {
  // The time that it records covers all that's forgotten, by this save or by an earlier one.
  claim state.remembers_from(result) >= @remembers_from
  claim every tag, _ in @vehicles {
    state.remembers_from(result) >= @forgettable(tag).remembers_from
  }

  // That time moves no further than the cutoff has.
  claim state.remembers_from(result) == @remembers_from or @cuts_off(state.remembers_from(result))

  var vehicles = List<SavedVehicle>(), remembers_from = @remembers_from
  for tag, vehicle in @vehicles {
    forgotten = @forgettable(tag)
    remembers_from = max(remembers_from, forgotten.remembers_from)
    first = vehicle.timeline.passages.get(forgotten.count) else continue
    vehicles.push(SavedVehicle {
      tag,
      timeline: vehicle.timeline.save(forgotten.count),
      stay_ends: vehicle.stays.ends_from(first),
    })
  }

  State { settings: @settings(), now: @now, vehicles, remembers_from }
}

// Whether no read that's yet to come, unless it's too late, could alter a trip, or repeat one of
// its passages or an earlier one.
spec fn Assembler.is_beyond_amendment(self, trip: Trip) -> Bool {
  (some(now), some(cutoff)) = (@now, @cutoff) else return false
  @is_out_of_reach(trip, now.micros() - cutoff.micros())
}

// The same, of any read at or after `horizon`, in microseconds.
spec fn Assembler.is_out_of_reach(self, trip: Trip, horizon: Int) -> Bool {
  last = trip.passages.last() else return false
  trips.is_final(@roads, @passages_of(trip.tag), trip.passages, horizon)
    and repeats.is_quiet(@reads_of(trip.tag), @repeat_window, last, horizon)
}

// Those of a tag's first passages that are in trips that only a read that's too late could touch.
fn Assembler.forgettable(self, tag: Name) -> Forgettable {
  require @vehicles.has(tag)
  claim result.count <= @passages_of(tag).size and (result.count == 0 or @cutoff is not none)
  claim @cuts_off(result.remembers_from)
    and (result.count > 0 or result.remembers_from == earliest_time)

  // A trip is forgotten only whole, once it's been issued and can never change, whatever cutoff
  // comes next.
  claim every trip: Trip {
    if trip.tag == tag
        and @calls_for(trip)
        and any passage in trip.passages { @passages_of(tag)[..result.count].has(passage) } {
      books.stands(@issued, trip)
        and @is_beyond_amendment(trip)
        and @is_out_of_reach(trip, result.remembers_from.micros())
        and every passage in trip.passages { @passages_of(tag)[..result.count].has(passage) }
    }
  } by {
    forgettable_trip_is_beyond_amendment(self, trip, result.count)
    known = @vehicles[tag]
    timeline.forgettable_journey_stands(
      known.timeline,
      @roads,
      known.stays,
      result.count,
      result.remembers_from.micros(),
      trip.passages,
    )
  }

  (some(now), some(cutoff)) = (@now, @cutoff) else return Forgettable {}
  vehicle = @vehicles[tag]
  vehicle.timeline.forgettable(@roads, vehicle.stays, cutoff_horizon: now - cutoff)
}

// Carries on from what `save` returned. The other arguments are those of `new`, and have to mean
// what they did then. No bytes, however damaged, make it panic.
//
// With `change_cutoff`, `cutoff` takes the place of the saved one, even if it's none. A longer one
// brings nothing back, so a read from before `remembers_from` is still too late.
pub fn Assembler.resume(
  encoded: [u8],
  take roads: Roads,
  lateness_limit: LatenessLimit,
  repeat_window: RepeatWindow = 0s,
  cutoff: Cutoff? = none,
  change_cutoff: Bool = false,
) -> Assembler fails DamagedState | OtherSettings {
  require (cutoff else lateness_limit) >= lateness_limit
  claim if succeeds {
    identical(result.roads, old roads)
      and result.lateness_limit == lateness_limit
      and result.repeat_window == repeat_window
      and result.cutoff == cutoff
  }

  // Whatever the cutoff, it has the state's clock, and remembers no further back than the state.
  claim if succeeds {
    state.decode(encoded) is some(given)
      and result.now == given.now
      and result.remembers_from == state.remembers_from(given)
      and (change_cutoff or cutoff == given.settings.cutoff)
  }

  decoded = state.decode(encoded) else fail DamagedState {}
  remembers_from = state.remembers_from(decoded)
  State { settings, now, vehicles, .. } = take decoded
  var assembler = Assembler { roads, lateness_limit, repeat_window, cutoff, now }
  expected = if change_cutoff { Settings { ..settings, cutoff } } else { settings }
  differing = expected.differences(assembler.settings())
  if not differing.is_empty() { fail OtherSettings { differing } }

  // Anyone can make a checksum, so nothing in a state is taken on trust.
  if remembers_from > (now else earliest_time) - lateness_limit { fail DamagedState {} }
  assembler.remembers_from = remembers_from
  for saved in take vehicles {
    if assembler.vehicles.has(saved.tag) { fail DamagedState {} }
    vehicle = Vehicle.restore(saved.timeline, saved.stay_ends, repeat_window)
      else fail DamagedState {}
    assembler.admit(saved.tag, vehicle)
  }

  assembler
}

fn Assembler.settings(self) -> Settings {
  Settings {
    links: @roads.links(),
    lateness_limit: @lateness_limit,
    repeat_window: @repeat_window,
    cutoff: @cutoff,
  }
}

// Takes in a restored vehicle, and sets a timer for each stretch that it has still to settle.
fn Assembler.admit(edit self, tag: Name, take vehicle: Vehicle) {
  proved require not @vehicles.has(tag) and vehicle.stays.window == @repeat_window
  claim @now == old @now

  waits = vehicle.timeline.open_waits(@roads)
  spec added = waits
  set_timers(edit @timers, tag, waits)
  @vehicles[tag] = vehicle
  proof admitted_vehicle_is_watched(old self, @vehicles, @timers.items(), tag, added)
  proof admitted_vehicle_is_booked(old self, @vehicles, tag)
  @issued = proof_only(@issued + books.opening(@vehicles[tag].timeline.books(tag)))
}
