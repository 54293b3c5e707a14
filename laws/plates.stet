// The laws for a plate that's listed more than once.

import ../axles { Flag, Passage, Registration }
import ./flags { rig_from }

// Two trailers that share a plate, other than the towing vehicle's, never get through. The later
// one is flagged whatever the loops read, and whatever the lookup answers.
pub proof fn a_shared_plate_is_flagged(
  passage: Passage,
  towing: Registration,
  tolerance: u32,
  trailers: [Registration],
  earlier: Size,
  later: Size,
) {
  require 0 < earlier < later <= passage.trailers.size
  require passage.trailers[earlier - 1] == passage.trailers[later - 1]
  require passage.trailers[later - 1] != passage.plate
  require axles.mismatches(passage, towing, tolerance, trailers) returns _

  claim any flag in axles.mismatches(passage, towing, tolerance, trailers) {
    flag is :trailer(number, :shared_plate(first)) and number == later and first <= earlier
  }

  // This names the flag.
  spec first = (passage.trailers.find(passage.trailers[later - 1]) else 0) + 1
  prove axles.mismatches(passage, towing, tolerance, trailers)
    .has(:trailer(later, :shared_plate(first)))
}

// Showing the towing vehicle's plate on a trailer gets the same flags as leaving it out, apart from
// the trailers' numbers, whatever registration is given for it.
pub proof fn the_towing_plate_is_as_good_as_none(
  shown: Passage,
  left_out: Passage,
  given: [Registration],
  tolerance: u32,
  trailer: Size,
) {
  spec fewer = given.without(trailer)

  require given.size == shown.trailers.size + 1, 0 < trailer < given.size
  require shown.trailers[trailer - 1] == shown.plate
  require left_out.trailers == shown.trailers.without(trailer - 1), left_out.plate == shown.plate
  require left_out.entry == shown.entry, left_out.exit == shown.exit
  require axles.mismatches(shown, given[0], tolerance, given[1..]) returns _
  require axles.mismatches(left_out, fewer[0], tolerance, fewer[1..]) returns _

  claim every flag: Flag {
    axles.mismatches(shown, given[0], tolerance, given[1..]).has(flag)
      == (renumbered(flag, trailer) is some(same)
        and axles.mismatches(left_out, fewer[0], tolerance, fewer[1..]).has(same))
  }

  spec rig = rig_from(shown, given)
  prove rig_from(left_out, fewer) == rig.without(trailer)

  // Each kind of flag is due for the one rig just when it's due for the other.
  prove every flag: Flag {
    axles.is_due(flag, shown, rig, tolerance)
      == (renumbered(flag, trailer) is some(same)
        and axles.is_due(same, left_out, rig.without(trailer), tolerance))
  } by {
    same_plate_flags(flag, shown, left_out, rig, trailer)
    same_count_flags(flag, shown, left_out, rig, trailer)
    same_axle_flags(flag, shown, left_out, rig, tolerance, trailer)
  }
}

// The lemmas below compare a rig with the one that leaves out `gone`, a trailer with the towing
// vehicle's plate.

proof fn same_plate_flags(
  flag: Flag,
  shown: Passage,
  left_out: Passage,
  rig: [Registration?],
  gone: Size,
) {
  require rig.size == shown.trailers.size + 1, 0 < gone < rig.size
  require left_out.trailers == shown.trailers.without(gone - 1)
  require shown.trailers[gone - 1] == shown.plate
  require every number in 1..rig.size {
    (rig[number] is none) == (shown.trailers[number - 1] == shown.plate)
  }

  claim axles.is_plate_flag(flag, shown, rig)
    == (renumbered(flag, gone) is some(same)
      and axles.is_plate_flag(same, left_out, rig.without(gone)))
}

proof fn same_count_flags(
  flag: Flag,
  shown: Passage,
  left_out: Passage,
  rig: [Registration?],
  gone: Size,
) {
  require 0 < gone < rig.size, rig[gone] is none
  require left_out.entry == shown.entry, left_out.exit == shown.exit

  claim axles.is_count_flag(flag, shown, rig)
    == (renumbered(flag, gone) is some(same)
      and axles.is_count_flag(same, left_out, rig.without(gone)))

  same_allowance(rig, gone)
  same_axles_ahead(axles.compared_count(rig), rig, gone)
}

proof fn same_axle_flags(
  flag: Flag,
  shown: Passage,
  left_out: Passage,
  rig: [Registration?],
  tolerance: u32,
  gone: Size,
) {
  require 0 < gone < rig.size, rig[gone] is none
  require left_out.entry == shown.entry, left_out.exit == shown.exit

  claim axles.is_axle_flag(flag, shown, rig, tolerance)
    == (renumbered(flag, gone) is some(same)
      and axles.is_axle_flag(same, left_out, rig.without(gone), tolerance))

  same_allowance(rig, gone)
  same_axles_ahead(axles.compared_count(rig), rig, gone)
  if axles.vehicle_of(flag) < rig.size { same_axles_ahead(axles.vehicle_of(flag), rig, gone) }
}

proof fn same_allowance(rig: [Registration?], gone: Size) {
  require gone < rig.size, rig[gone] is none

  claim axles.last_allowance(rig.without(gone)) == axles.last_allowance(rig)

  if gone < rig.size - 1 { same_allowance(rig[..rig.size - 1], gone) }
}

proof fn same_axles_ahead(vehicle: Int, rig: [Registration?], gone: Size) {
  require gone < rig.size, rig[gone] is none, 0 <= vehicle <= rig.size

  claim axles.axles_ahead_of(if vehicle > gone { vehicle - 1 } else { vehicle }, rig.without(gone))
    == axles.axles_ahead_of(vehicle, rig)
}

// How a flag reads once a trailer is left off the list. It's none if the flag names that trailer.
spec fn renumbered(flag: Flag, gone: Size) -> Flag? {
  :trailer(number, own) = flag else return flag
  if number == gone { return none }
  :shared_plate(first) = own else return :trailer(moved_up(number, gone), own)
  if first == gone { return none }
  :trailer(moved_up(number, gone), :shared_plate(moved_up(first, gone)))
}

spec fn moved_up(number: Size, gone: Size) -> Size {
  if number > gone { number - 1 } else { number }
}
