// The laws for which rigs are flagged, and which aren't.

import ../axles { Axle, Check, Flag, Passage, RegisteredAxle, Registration }

// In the laws below, `given` has the towing vehicle's registration, and then each trailer's. `rig`
// has the same, but none for a trailer with the towing vehicle's plate.
pub spec fn rig_from(passage: Passage, given: [Registration]) -> [Registration?] {
  if given.is_empty() { [] } else { axles.rig_of(passage, given[0], given[1..]) }
}

// A rig whose vehicles are just as they're registered, whose trailers share no plate but the towing
// vehicle's, and which lifts and tows only what it may, is never flagged, whatever its couplings
// measure.
pub proof fn honest_vehicles_pass(passage: Passage, given: [Registration], tolerance: u32) {
  spec rig = rig_from(passage, given)

  require given.size == passage.trailers.size + 1
  require axles.mismatches(passage, given[0], tolerance, given[1..]) returns _
  require shares_no_plate(passage)
  require is_as_registered(passage.entry, rig), is_as_registered(passage.exit, rig)

  claim axles.mismatches(passage, given[0], tolerance, given[1..]).is_empty()

  flagged_if_due(passage, given, tolerance)
  prove axles.compared_count(rig) == rig.size
  prove every flag: Flag { not axles.is_due(flag, passage, rig, tolerance) }
}

// If one loop gives such a rig an unacceptable number of axles, that's all that it's flagged for,
// whatever that loop read.
pub proof fn a_miscount_is_not_held_against_honest_vehicles(
  passage: Passage,
  given: [Registration],
  tolerance: u32,
) {
  spec rig = rig_from(passage, given)

  require given.size == passage.trailers.size + 1
  require axles.mismatches(passage, given[0], tolerance, given[1..]) returns _
  require shares_no_plate(passage)
  require not (has_room_for(passage.entry.size, rig) and has_room_for(passage.exit.size, rig))
  require is_as_registered(passage.entry, rig) or is_as_registered(passage.exit, rig)

  claim every flag in axles.mismatches(passage, given[0], tolerance, given[1..]) {
    flag is :axle_count(_) | :axle_count_outside(_)
  }

  prove every flag: Flag { not axles.is_axle_flag(flag, passage, rig, tolerance) }
}

// Unless the operator sets a tolerance, no other rig gets through without a flag.
pub proof fn any_difference_is_flagged(passage: Passage, given: [Registration]) {
  spec rig = rig_from(passage, given)
  spec flags = axles.mismatches(passage, given[0], trailers: given[1..])

  require given.size == passage.trailers.size + 1
  require axles.mismatches(passage, given[0], trailers: given[1..]) returns _

  claim if flags.is_empty() {
    is_as_registered(passage.entry, rig) and is_as_registered(passage.exit, rig)
  }

  if flags.is_empty() {
    // These name the flag that each difference would have raised.
    prove every vehicle, registration in rig { not is_missing(registration) } by {
      prove not flags.has(against(vehicle, :not_registered))
      prove not flags.has(against(vehicle, :registration_unavailable))
    }

    prove every vehicle, registration in rig {
      every own, axle in axles.axles_of(registration) {
        is_like(passage.entry, axles.axles_ahead_of(vehicle, rig), own, axle)
          and is_like(passage.exit, axles.axles_ahead_of(vehicle, rig), own, axle)
      }
    } by {
      no_loop_hides_a_mismatch(passage, given, 0, passage.entry, vehicle, own)
      no_loop_hides_a_mismatch(passage, given, 0, passage.exit, vehicle, own)
    }
  }
}

// Every mismatch between a compared vehicle and a loop with an acceptable number of axles is
// flagged, against that vehicle, whatever the other loop reported. `own` is the axle's place on
// the vehicle's registration.
pub proof fn no_loop_hides_a_mismatch(
  passage: Passage,
  given: [Registration],
  tolerance: u32,
  seen: [Axle],
  vehicle: Size,
  own: Size,
) {
  spec rig = rig_from(passage, given)
  spec flags = axles.mismatches(passage, given[0], tolerance, given[1..])
  spec axle = axles.axles_of(rig[vehicle])[own]
  spec at = axles.axles_ahead_of(vehicle, rig) + own

  require given.size == passage.trailers.size + 1
  require axles.mismatches(passage, given[0], tolerance, given[1..]) returns _
  require seen == passage.entry or seen == passage.exit
  require axles.is_acceptable(seen.size, rig)
  require vehicle < rig.size, every ahead in 0..=vehicle { not is_missing(rig[ahead]) }
  require own < axles.axles_of(rig[vehicle]).size

  claim 0 <= at < seen.size
  claim if own > 0 and (Int(seen[at].gap_mm) - axle.gap_mm).abs() > tolerance {
    has_flag(flags, vehicle, :gap, at)
  }

  claim if seen[at].wheels != axle.wheels { has_flag(flags, vehicle, :wheels, at) }
  claim if not seen[at].is_grounded and not axle.is_liftable {
    has_flag(flags, vehicle, :lifting, at)
  }

  axles.axles_add_up(vehicle + 1, axles.compared_count(rig), rig)
  prove axles.axles_ahead_of(vehicle + 1, rig)
    == axles.axles_ahead_of(vehicle, rig) + axles.axles_of(rig[vehicle]).size

  // These name the flag that each mismatch raises.
  spec entry = axles.compared_part(passage.entry, rig).get(at)
  spec exit = axles.compared_part(passage.exit, rig).get(at)
  prove every check: Check {
    if axles.flag_for(check, at, entry, exit, axle) is some(flag) {
      flags.has(against(vehicle, flag))
        == axles.is_due(against(vehicle, flag), passage, rig, tolerance)
    }
  }
}

// If the lookup misses any of the trailers behind a vehicle, each of that vehicle's mismatches is
// still flagged.
pub proof fn a_missing_trailer_hides_nothing_ahead(
  passage: Passage,
  given: [Registration],
  troubled: [Registration],
  tolerance: u32,
  vehicle: Size,
  check: Check,
  at: Size,
) {
  spec rig = rig_from(passage, given)
  spec flags = axles.mismatches(passage, given[0], tolerance, given[1..])

  require check is :gap | :wheels | :lifting
  require given.size == passage.trailers.size + 1, troubled.size == given.size
  require axles.mismatches(passage, given[0], tolerance, given[1..]) returns _
  require axles.mismatches(passage, troubled[0], tolerance, troubled[1..]) returns _
  require every place, answer in troubled {
    answer == given[place] or (place > vehicle and is_missing(answer))
  }

  claim if has_flag(flags, vehicle, check, at) {
    has_flag(axles.mismatches(passage, troubled[0], tolerance, troubled[1..]), vehicle, check, at)
  }

  if has_flag(flags, vehicle, check, at) {
    flagged_if_due(passage, given, tolerance)
    spec troubled_rig = rig_from(passage, troubled)
    spec compared = axles.compared_count(troubled_rig)
    prove vehicle < compared <= axles.compared_count(rig)
    prove troubled_rig[..compared] == rig[..compared]
    prove troubled_rig[..vehicle] == rig[..vehicle]
    axles.axles_add_up(compared, axles.compared_count(rig), rig)
    spec own = at - axles.axles_ahead_of(vehicle, rig)
    prove 0 <= own < axles.axles_of(rig[vehicle]).size
    if axles.is_acceptable(passage.entry.size, rig) {
      no_loop_hides_a_mismatch(passage, troubled, tolerance, passage.entry, vehicle, own)
    }

    if axles.is_acceptable(passage.exit.size, rig) {
      no_loop_hides_a_mismatch(passage, troubled, tolerance, passage.exit, vehicle, own)
    }
  }
}

// The laws' terms and lemmas

proof fn flagged_if_due(passage: Passage, given: [Registration], tolerance: u32) {
  spec rig = rig_from(passage, given)

  require given.size == passage.trailers.size + 1
  require axles.mismatches(passage, given[0], tolerance, given[1..]) returns _

  claim if axles.mismatches(passage, given[0], tolerance, given[1..]) returns flags {
    every flag: Flag {
      flags.has(flag) == axles.is_due(flag, passage, rig, tolerance)
    }
  }
}

spec fn against(vehicle: Size, flag: Flag) -> Flag {
  if vehicle == 0 { flag } else { :trailer(vehicle, flag) }
}

// Whether this check raised a flag against this vehicle, for the axle at this position.
spec fn has_flag(flags: [Flag], vehicle: Int, check: Check, at: Int) -> Bool {
  any flag in flags {
    axles.is_against(vehicle, flag) and axles.check_of(flag) == check and axles.place(flag) == at
  }
}

// Whether a report is of these vehicles in turn, with no more behind them than the last may tow.
spec fn is_as_registered(seen: [Axle], rig: [Registration?]) -> Bool {
  has_room_for(seen.size, rig)
    and (every registration in rig { not is_missing(registration) })
    and every vehicle, registration in rig {
      every own, axle in axles.axles_of(registration) {
        is_like(seen, axles.axles_ahead_of(vehicle, rig), own, axle)
      }
    }
}

// Whether the only plate that's on two trailers is the towing vehicle's.
spec fn shares_no_plate(passage: Passage) -> Bool {
  every later, plate in passage.trailers {
    plate == passage.plate or every earlier in 0..later { passage.trailers[earlier] != plate }
  }
}

spec fn has_room_for(count: Int, rig: [Registration?]) -> Bool {
  0
    <= count - rig.sum(registration => axles.axles_of(registration).size)
    <= axles.last_allowance(rig)
}

// Whether a report shows one of a vehicle's axles as it's registered. The vehicle starts at
// `first`.
spec fn is_like(seen: [Axle], first: Int, own: Int, axle: RegisteredAxle) -> Bool {
  seen.get(first + own) is some(reading)
    and reading.wheels == axle.wheels
    and (own == 0 or reading.gap_mm == axle.gap_mm)
    and (reading.is_grounded or axle.is_liftable)
}

spec fn is_missing(registration: Registration?) -> Bool {
  registration is some(:not_registered | :unavailable)
}
