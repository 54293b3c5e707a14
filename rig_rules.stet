// Says which of a rig's vehicles are compared, and how many axles a loop may report. Like those in
// flag_rules.stet, these definitions are never compiled, and call none of the code that they check.

part of axles

pub spec fn vehicle_count(rig: Rig) -> Int { rig.passage.trailers.size + 1 }

// A trailer with the towing vehicle's plate counts as having none.
pub spec fn has_plate(vehicle: Int, rig: Rig) -> Bool {
  vehicle == 0 or rig.passage.trailers.get(vehicle - 1) != rig.passage.plate
}

// What the lookup said of a vehicle's plate.
pub spec fn answer_for(vehicle: Int, rig: Rig) -> Registration {
  if vehicle == 0 {
    rig.towing
  } else if 0 < vehicle <= rig.trailers.size {
    rig.trailers[vehicle - 1]
  } else {
    :unavailable
  }
}

// Whether a vehicle has a plate whose registration wasn't found.
pub spec fn is_missing(vehicle: Int, rig: Rig) -> Bool {
  has_plate(vehicle, rig) and answer_for(vehicle, rig) is :not_registered | :unavailable
}

// The vehicles are compared up to the first whose registration wasn't found.
pub spec fn compared_count(rig: Rig) -> Int {
  claim 0 <= result <= vehicle_count(rig)
  claim every vehicle in 0..result { not is_missing(vehicle, rig) }
  claim result == vehicle_count(rig) or is_missing(result, rig)

  range_list(0, vehicle_count(rig)).find_where(vehicle => is_missing(vehicle, rig))
    else vehicle_count(rig)
}

// The registered axles that a vehicle adds to its rig.
pub spec fn own_axles(vehicle: Int, rig: Rig) -> [RegisteredAxle] {
  if has_plate(vehicle, rig) { axles_of(answer_for(vehicle, rig)) } else { [] }
}

pub spec fn axles_ahead_of(vehicle: Int, rig: Rig) -> Int {
  if vehicle > 0 {
    range_list(0, vehicle).sum(ahead => own_axles(ahead, rig).size)
  } else {
    0
  }
}

pub proof fn axles_add_up(ahead: Int, behind: Int, rig: Rig) {
  require 0 <= ahead <= behind <= vehicle_count(rig)

  claim 0 <= axles_ahead_of(ahead, rig) <= axles_ahead_of(behind, rig)
}

// The allowance of the last vehicle that has a plate, among the first `count`.
pub spec fn last_allowance(count: Int, rig: Rig) -> Int {
  if count <= 0 { return 0 }
  if has_plate(count - 1, rig) {
    allowance_of(answer_for(count - 1, rig))
  } else {
    last_allowance(count - 1, rig)
  }
}

// Whether a loop may report this many axles.
pub spec fn is_acceptable(count: Int, rig: Rig) -> Bool {
  compared = compared_count(rig)
  least = axles_ahead_of(compared, rig)
  compared > 0
    and count >= least
    and (compared < vehicle_count(rig) or count <= least + last_allowance(compared, rig))
}

pub spec fn axles_of(registration: Registration) -> [RegisteredAxle] {
  if registration is :found(axles) | :found_with_allowance(axles, _) { axles } else { [] }
}

pub spec fn allowance_of(registration: Registration) -> Int {
  if registration is :found_with_allowance(_, allowance) { allowance } else { 0 }
}
