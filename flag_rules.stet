// Says which flags a passage is due, and in what order. The claims in comparing.stet are written in
// terms of these definitions, which are never compiled. They call none of the code that they check.

part of axles

// Whether a flag tells the truth about a passage, and about a mismatch.
pub spec fn is_due(flag: Flag, rig: Rig, tolerance: Int) -> Bool {
  is_plate_flag(flag, rig) or is_count_flag(flag, rig) or is_axle_flag(flag, rig, tolerance)
}

pub spec fn is_plate_flag(flag: Flag, rig: Rig) -> Bool {
  vehicle = vehicle_of(flag)
  if not is_against(vehicle, flag) or vehicle >= vehicle_count(rig) { return false }

  has_plate(vehicle, rig) and match without_trailer(flag) {
    :not_registered => answer_for(vehicle, rig) is :not_registered
    :registration_unavailable => answer_for(vehicle, rig) is :unavailable
    :shared_plate(first) =>
      first < vehicle and is_first_with(rig.passage.trailers[vehicle - 1], first, rig.passage)
    else => false
  }
}

// Whether this is the number of the first trailer that has the plate.
pub spec fn is_first_with(plate: Str, trailer: Int, passage: Passage) -> Bool {
  0 < trailer <= passage.trailers.size
    and passage.trailers[trailer - 1] == plate
    and every ahead in 0..trailer - 1 { passage.trailers[ahead] != plate }
}

pub spec fn is_count_flag(flag: Flag, rig: Rig) -> Bool {
  if compared_count(rig) == 0 { return false }
  if is_acceptable(rig.passage.entry.size, rig) and is_acceptable(rig.passage.exit.size, rig) {
    return false
  }

  if compared_count(rig) == vehicle_count(rig) and last_allowance(vehicle_count(rig), rig) == 0 {
    flag is :axle_count(counts)
      and counts.entry == rig.passage.entry.size
      and counts.exit == rig.passage.exit.size
      and counts.registered == axles_ahead_of(vehicle_count(rig), rig)
  } else {
    flag is :axle_count_outside(counts) and are_counts_of(counts, rig)
  }
}

pub spec fn are_counts_of(counts: Counts, rig: Rig) -> Bool {
  counts.entry == rig.passage.entry.size
    and counts.exit == rig.passage.exit.size
    and counts.least == axles_ahead_of(compared_count(rig), rig)
    and if compared_count(rig) == vehicle_count(rig) {
      counts.most is some(most) and most == counts.least + last_allowance(vehicle_count(rig), rig)
    } else {
      counts.most is none
    }
}

pub spec fn is_axle_flag(flag: Flag, rig: Rig, tolerance: Int) -> Bool {
  vehicle = vehicle_of(flag)
  if not is_against(vehicle, flag) or vehicle >= compared_count(rig) { return false }

  is_mismatch(
    without_trailer(flag),
    compared_part(rig.passage.entry, rig),
    compared_part(rig.passage.exit, rig),
    axles_ahead_of(vehicle, rig),
    own_axles(vehicle, rig),
    tolerance,
  )
}

// Nothing in a report is compared unless it has an acceptable number of axles.
pub spec fn compared_part(seen: [Axle], rig: Rig) -> [Axle] {
  if is_acceptable(seen.size, rig) { seen } else { [] }
}

// Whether a flag is for a check that one of a vehicle's axles fails at either loop. The vehicle's
// front axle is at `first` in the reports, and a loop that isn't compared has an empty one.
pub spec fn is_mismatch(
  flag: Flag,
  entry: [Axle],
  exit: [Axle],
  first: Int,
  registered: [RegisteredAxle],
  tolerance: Int,
) -> Bool {
  at = place(flag)
  check = check_of(flag)
  axle = registered.get(at - first) else return false
  if check == :gap and at == first { return false }

  (is_failed(check, entry.get(at), axle, tolerance)
      or is_failed(check, exit.get(at), axle, tolerance))
    and flag_for(check, at, entry.get(at), exit.get(at), axle) == flag
}

// Whether a loop's reading of an axle fails a check against its registration.
pub spec fn is_failed(check: Check, reading: Axle?, axle: RegisteredAxle, tolerance: Int) -> Bool {
  seen = reading else return false
  match check {
    :gap => not (axle.gap_mm - tolerance <= seen.gap_mm <= axle.gap_mm + tolerance)
    :wheels => seen.wheels != axle.wheels
    :lifting => not (seen.is_grounded or axle.is_liftable)
    :lookup | :shared_plate | :axle_count => false
  }
}

// The flag that a check raises for an axle. It shows the true reading of each loop that has one.
pub spec fn flag_for(
  check: Check,
  at: Size,
  entry: Axle?,
  exit: Axle?,
  axle: RegisteredAxle,
) -> Flag? {
  if entry is some(at_entry) and exit is some(at_exit) {
    return match check {
      :gap =>
        :gap(at, Readings { entry: at_entry.gap_mm, exit: at_exit.gap_mm, registered: axle.gap_mm })
      :wheels => :wheels(at, Readings {
        entry: at_entry.wheels,
        exit: at_exit.wheels,
        registered: axle.wheels,
      })
      :lifting => :lifted(at)
      :lookup | :shared_plate | :axle_count => none
    }
  }

  seen = try (entry else exit)
  source = if entry is none { Loop.exit } else { Loop.entry }
  match check {
    :gap => :loop_gap(at, LoopReading { source, seen: seen.gap_mm, registered: axle.gap_mm })
    :wheels => :loop_wheels(at, LoopReading { source, seen: seen.wheels, registered: axle.wheels })
    :lifting => :loop_lifted(at, source)
    :lookup | :shared_plate | :axle_count => none
  }
}

// The flags come stage by stage, each stage front first, and for one plate or axle, check by check.
// So the cases of these two types are in the flags' order.
pub spec type Stage = plates | axle_count | axles
pub spec type Check = lookup | shared_plate | axle_count | gap | wheels | lifting

// Whether the flags are in that order, with none repeated.
pub spec fn is_in_order(flags: [Flag]) -> Bool {
  every later in 0..flags.size {
    every earlier in 0..later { rank(flags[earlier]) < rank(flags[later]) }
  }
}

pub spec fn rank(flag: Flag) -> (Int, Int, Int) {
  (Int(stage(flag)), place(flag), Int(check_of(flag)))
}

// Whether none of the flags is for the axle at this position, or for one behind it.
spec fn stop_short_of(at: Int, flags: [Flag]) -> Bool {
  every flag in flags { stage(flag) != :axles or place(flag) < at }
}

pub spec fn stage(flag: Flag) -> Stage {
  match check_of(flag) {
    :lookup | :shared_plate => :plates
    :axle_count => :axle_count
    :gap | :wheels | :lifting => :axles
  }
}

// The check that raises a flag.
pub spec fn check_of(flag: Flag) -> Check {
  match without_trailer(flag) {
    :not_registered | :registration_unavailable => :lookup
    :shared_plate(_) => :shared_plate
    :axle_count(_) | :axle_count_outside(_) => :axle_count
    :gap(_, _) | :loop_gap(_, _) => :gap
    :wheels(_, _) | :loop_wheels(_, _) => :wheels
    :lifted(_) | :loop_lifted(_, _) => :lifting
    // One :trailer inside another is never due, so any check would do.
    :trailer(_, _) => :lookup
  }
}

// The position of the axle that a flag is for, or else the number of its vehicle.
pub spec fn place(flag: Flag) -> Size {
  match without_trailer(flag) {
    :gap(at, _) | :wheels(at, _) | :lifted(at) => at
    :loop_gap(at, _) | :loop_wheels(at, _) | :loop_lifted(at, _) => at
    else => vehicle_of(flag)
  }
}

// The number of the vehicle that a flag is against.
pub spec fn vehicle_of(flag: Flag) -> Size {
  if flag is :trailer(number, _) { number } else { 0 }
}

pub spec fn is_against(vehicle: Int, flag: Flag) -> Bool {
  vehicle_of(flag) == vehicle and (flag is :trailer(_, _)) == (vehicle > 0)
}

pub spec fn without_trailer(flag: Flag) -> Flag {
  if flag is :trailer(_, own) { own } else { flag }
}
