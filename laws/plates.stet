// The laws for a plate that's listed more than once.

import ../axles { Flag, Rig }
import ./flags { flags_of }

// Two trailers that share a plate, other than the towing vehicle's, never get through. The later
// one is flagged whatever the loops read, and whatever the lookup answers.
pub proof fn a_shared_plate_is_flagged(rig: Rig, tolerance: u32, earlier: Size, later: Size) {
  spec plates = rig.passage.trailers

  require 0 < earlier < later <= plates.size
  require plates[earlier - 1] == plates[later - 1], plates[later - 1] != rig.passage.plate
  require flags_of(rig, tolerance) returns _

  claim any flag in flags_of(rig, tolerance) {
    flag is :trailer(number, :shared_plate(first)) and number == later and first <= earlier
  }

  // This names the flag.
  spec first = (plates.find(plates[later - 1]) else 0) + 1
  prove flags_of(rig, tolerance).has(:trailer(later, :shared_plate(first)))
}

// Showing the towing vehicle's plate on a trailer gets the same flags as leaving it out, apart from
// the trailers' numbers, whatever registration is given for it.
pub proof fn the_towing_plate_is_as_good_as_none(
  shown: Rig,
  left_out: Rig,
  tolerance: u32,
  gone: Size,
) {
  require leaves_out(gone, shown, left_out)
  require flags_of(shown, tolerance) returns _, flags_of(left_out, tolerance) returns _

  claim every flag: Flag {
    flags_of(shown, tolerance).has(flag)
      == (renumbered(flag, gone) is some(same) and flags_of(left_out, tolerance).has(same))
  }

  // Each kind of flag is due for the one rig just when it's due for the other.
  prove every flag: Flag {
    axles.is_due(flag, shown, tolerance)
      == (renumbered(flag, gone) is some(same) and axles.is_due(same, left_out, tolerance))
  } by {
    // There's a lemma for each of the three kinds.
    same_plate_flags(flag, gone, shown, left_out)
    same_count_flags(flag, gone, shown, left_out)
    same_axle_flags(flag, gone, shown, left_out, tolerance)
  }
}

// The laws' terms

// Whether trailer `gone` shows the towing vehicle's plate in the first rig, and the second is the
// same but for leaving it out.
spec fn leaves_out(gone: Size, shown: Rig, left_out: Rig) -> Bool {
  0 < gone <= shown.passage.trailers.size
    and shown.trailers.size == shown.passage.trailers.size
    and shown.passage.trailers[gone - 1] == shown.passage.plate
    and left_out.passage.plate == shown.passage.plate
    and left_out.passage.trailers == shown.passage.trailers.without(gone - 1)
    and left_out.passage.entry == shown.passage.entry
    and left_out.passage.exit == shown.passage.exit
    and left_out.towing == shown.towing
    and left_out.trailers == shown.trailers.without(gone - 1)
}

// How a flag reads once a trailer is left off the list. It's none if the flag names that trailer.
spec fn renumbered(flag: Flag, gone: Size) -> Flag? {
  :trailer(number, own) = flag else return flag
  if number == gone { return none }
  :shared_plate(first) = own else return :trailer(moved_up(number, gone), own)
  if first == gone { return none }
  :trailer(moved_up(number, gone), :shared_plate(moved_up(first, gone)))
}

spec fn moved_up(number: Size, gone: Size) -> Size {
  if number > gone { number - 1 } else { number }
}

// Lemmas

proof fn same_plate_flags(flag: Flag, gone: Size, shown: Rig, left_out: Rig) {
  require leaves_out(gone, shown, left_out)

  claim axles.is_plate_flag(flag, shown)
    == (renumbered(flag, gone) is some(same) and axles.is_plate_flag(same, left_out))
}

proof fn same_count_flags(flag: Flag, gone: Size, shown: Rig, left_out: Rig) {
  require leaves_out(gone, shown, left_out)

  claim axles.is_count_flag(flag, shown)
    == (renumbered(flag, gone) is some(same) and axles.is_count_flag(same, left_out))

  same_compared(gone, shown, left_out)
  same_totals(axles.compared_count(shown), gone, shown, left_out)
}

proof fn same_axle_flags(flag: Flag, gone: Size, shown: Rig, left_out: Rig, tolerance: u32) {
  require leaves_out(gone, shown, left_out)

  claim axles.is_axle_flag(flag, shown, tolerance)
    == (renumbered(flag, gone) is some(same) and axles.is_axle_flag(same, left_out, tolerance))

  same_compared(gone, shown, left_out)
  same_totals(axles.compared_count(shown), gone, shown, left_out)
  if axles.vehicle_of(flag) < axles.vehicle_count(shown) {
    same_totals(axles.vehicle_of(flag), gone, shown, left_out)
  }
}

proof fn same_compared(gone: Size, shown: Rig, left_out: Rig) {
  require leaves_out(gone, shown, left_out)

  claim axles.compared_count(left_out) == moved_up(axles.compared_count(shown), gone)
}

proof fn same_totals(count: Size, gone: Size, shown: Rig, left_out: Rig) {
  require leaves_out(gone, shown, left_out), count <= axles.vehicle_count(shown)

  claim axles.axles_ahead_of(moved_up(count, gone), left_out) == axles.axles_ahead_of(count, shown)
  claim axles.last_allowance(moved_up(count, gone), left_out) == axles.last_allowance(count, shown)

  if count > 0 { same_totals(count - 1, gone, shown, left_out) }
}
