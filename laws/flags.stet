// The laws for which rigs are flagged, and which aren't.

import ../axles { Axle, Check, Flag, Passage, RegisteredAxle, Rig }

// The call that these laws are about.
pub fn flags_of(rig: Rig, tolerance: u32) -> List<Flag> {
  axles.mismatches(rig.passage, rig.towing, tolerance, rig.trailers)
}

// A rig whose vehicles are just as they're registered, whose trailers share no plate but the towing
// vehicle's, and which lifts and tows only what it may, is never flagged, whatever its couplings
// measure.
pub proof fn honest_vehicles_pass(rig: Rig, tolerance: u32) {
  require flags_of(rig, tolerance) returns _
  require shares_no_plate(rig.passage)
  require is_as_registered(rig.passage.entry, rig), is_as_registered(rig.passage.exit, rig)

  claim flags_of(rig, tolerance).is_empty()

  prove every flag: Flag { not axles.is_due(flag, rig, tolerance) }

  // If there were a first flag, it would be due.
  spec flags = flags_of(rig, tolerance)
  if not flags.is_empty() { prove flags.has(flags[0]) }
}

// If one loop gives such a rig an unacceptable number of axles, that's all that it's flagged for,
// whatever that loop read.
pub proof fn a_miscount_is_not_held_against_honest_vehicles(rig: Rig, tolerance: u32) {
  require flags_of(rig, tolerance) returns _
  require shares_no_plate(rig.passage)
  require not (has_room_for(rig.passage.entry.size, rig)
    and has_room_for(rig.passage.exit.size, rig))
  require is_as_registered(rig.passage.entry, rig) or is_as_registered(rig.passage.exit, rig)

  claim every flag in flags_of(rig, tolerance) { flag is :axle_count(_) | :axle_count_outside(_) }

  prove every flag: Flag { not axles.is_axle_flag(flag, rig, tolerance) }
}

// Unless the operator sets a tolerance, no other rig gets through without a flag.
pub proof fn any_difference_is_flagged(rig: Rig) {
  // This leaves the tolerance to its default, which flags_of wouldn't.
  spec flags = axles.mismatches(rig.passage, rig.towing, trailers: rig.trailers)

  require axles.mismatches(rig.passage, rig.towing, trailers: rig.trailers) returns _

  claim if flags.is_empty() {
    is_as_registered(rig.passage.entry, rig) and is_as_registered(rig.passage.exit, rig)
  }

  if flags.is_empty() {
    // These name the flag that each difference would have raised.
    prove every vehicle in 0..axles.vehicle_count(rig) { not axles.is_missing(vehicle, rig) } by {
      prove not flags.has(against(vehicle, :not_registered))
      prove not flags.has(against(vehicle, :registration_unavailable))
    }

    prove every vehicle in 0..axles.vehicle_count(rig) {
      every own, axle in axles.own_axles(vehicle, rig) {
        is_like(rig.passage.entry, axles.axles_ahead_of(vehicle, rig), own, axle)
          and is_like(rig.passage.exit, axles.axles_ahead_of(vehicle, rig), own, axle)
      }
    } by {
      no_loop_hides_a_mismatch(rig, 0, rig.passage.entry, vehicle, own)
      no_loop_hides_a_mismatch(rig, 0, rig.passage.exit, vehicle, own)
    }
  }
}

// Every mismatch between a compared vehicle and a loop with an acceptable number of axles is
// flagged, against that vehicle, whatever the other loop reported. `own` is the axle's place on
// the vehicle's registration.
pub proof fn no_loop_hides_a_mismatch(
  rig: Rig,
  tolerance: u32,
  seen: [Axle],
  vehicle: Size,
  own: Size,
) {
  spec flags = flags_of(rig, tolerance)
  spec axle = axles.own_axles(vehicle, rig)[own]
  spec at = axles.axles_ahead_of(vehicle, rig) + own

  require flags_of(rig, tolerance) returns _
  require seen == rig.passage.entry or seen == rig.passage.exit
  require axles.is_acceptable(seen.size, rig)
  require vehicle < axles.vehicle_count(rig)
  require every ahead in 0..=vehicle { not axles.is_missing(ahead, rig) }
  require own < axles.own_axles(vehicle, rig).size

  claim 0 <= at < seen.size
  claim if own > 0 and (Int(seen[at].gap_mm) - axle.gap_mm).abs() > tolerance {
    has_flag(flags, vehicle, :gap, at)
  }

  claim if seen[at].wheels != axle.wheels { has_flag(flags, vehicle, :wheels, at) }
  claim if not seen[at].is_grounded and not axle.is_liftable {
    has_flag(flags, vehicle, :lifting, at)
  }

  axles.axles_add_up(vehicle + 1, axles.compared_count(rig), rig)
  prove axles.axles_ahead_of(vehicle + 1, rig)
    == axles.axles_ahead_of(vehicle, rig) + axles.own_axles(vehicle, rig).size

  // This names the flag that each mismatch raises.
  spec entry = axles.compared_part(rig.passage.entry, rig).get(at)
  spec exit = axles.compared_part(rig.passage.exit, rig).get(at)
  prove every check: Check {
    if axles.flag_for(check, at, entry, exit, axle) is some(flag) {
      flags.has(against(vehicle, flag)) == axles.is_due(against(vehicle, flag), rig, tolerance)
    }
  }
}

// If the lookup misses any of the trailers behind a vehicle, each of that vehicle's mismatches is
// still flagged.
pub proof fn a_missing_trailer_hides_nothing_ahead(
  rig: Rig,
  troubled: Rig,
  tolerance: u32,
  vehicle: Size,
  check: Check,
  at: Size,
) {
  require check is :gap | :wheels | :lifting
  require flags_of(rig, tolerance) returns _, flags_of(troubled, tolerance) returns _
  require troubled.passage == rig.passage
  require every number in 0..axles.vehicle_count(rig) {
    axles.answer_for(number, troubled) == axles.answer_for(number, rig)
      or (number > vehicle and axles.answer_for(number, troubled) is :not_registered | :unavailable)
  }

  claim if has_flag(flags_of(rig, tolerance), vehicle, check, at) {
    has_flag(flags_of(troubled, tolerance), vehicle, check, at)
  }

  if has_flag(flags_of(rig, tolerance), vehicle, check, at) {
    spec compared = axles.compared_count(troubled)
    prove vehicle < compared <= axles.compared_count(rig)
    prove axles.axles_ahead_of(compared, troubled) == axles.axles_ahead_of(compared, rig)
    prove axles.axles_ahead_of(vehicle, troubled) == axles.axles_ahead_of(vehicle, rig)
    axles.axles_add_up(compared, axles.compared_count(rig), rig)
    spec own = at - axles.axles_ahead_of(vehicle, rig)
    prove 0 <= own < axles.own_axles(vehicle, rig).size
    if axles.is_acceptable(rig.passage.entry.size, rig) {
      no_loop_hides_a_mismatch(troubled, tolerance, rig.passage.entry, vehicle, own)
    }

    if axles.is_acceptable(rig.passage.exit.size, rig) {
      no_loop_hides_a_mismatch(troubled, tolerance, rig.passage.exit, vehicle, own)
    }
  }
}

// The laws' terms

spec fn against(vehicle: Size, flag: Flag) -> Flag {
  if vehicle == 0 { flag } else { :trailer(vehicle, flag) }
}

// Whether this check raised a flag against this vehicle, for the axle at this position.
spec fn has_flag(flags: [Flag], vehicle: Int, check: Check, at: Int) -> Bool {
  any flag in flags {
    axles.is_against(vehicle, flag) and axles.check_of(flag) == check and axles.place(flag) == at
  }
}

// Whether a report is of these vehicles in turn, with no more behind them than the last may tow.
spec fn is_as_registered(seen: [Axle], rig: Rig) -> Bool {
  has_room_for(seen.size, rig)
    and (every vehicle in 0..axles.vehicle_count(rig) { not axles.is_missing(vehicle, rig) })
    and every vehicle in 0..axles.vehicle_count(rig) {
      every own, axle in axles.own_axles(vehicle, rig) {
        is_like(seen, axles.axles_ahead_of(vehicle, rig), own, axle)
      }
    }
}

// Whether the only plate that's on two trailers is the towing vehicle's.
spec fn shares_no_plate(passage: Passage) -> Bool {
  every later, plate in passage.trailers {
    plate == passage.plate or every earlier in 0..later { passage.trailers[earlier] != plate }
  }
}

spec fn has_room_for(count: Int, rig: Rig) -> Bool {
  vehicles = axles.vehicle_count(rig)
  0 <= count - axles.axles_ahead_of(vehicles, rig) <= axles.last_allowance(vehicles, rig)
}

// Whether a report shows one of a vehicle's axles as it's registered. The vehicle starts at
// `first`.
spec fn is_like(seen: [Axle], first: Int, own: Int, axle: RegisteredAxle) -> Bool {
  seen.get(first + own) is some(reading)
    and reading.wheels == axle.wheels
    and (own == 0 or reading.gap_mm == axle.gap_mm)
    and (reading.is_grounded or axle.is_liftable)
}
