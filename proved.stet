// This file is only here for its proofs, and the package's users can't import it.

must be proved

import ./axles {
  Assessment, Axle, Bounds, Check, Flag, Interval, Layout, Loop, LoopReading, Passage, Places,
  Readings, RegisteredAxle, Registration, Row, Verdict,
}

// Whatever the lookup answers, the verdict is that of the axles alone, and the flags are those for
// these plates' registrations.
pub fn assess_with(
  passage: Passage,
  rows: [Row],
  register: Map<Text, Registration>,
  tolerance: u32,
) -> Assessment {
  claim result.verdict == axles.classify(passage, rows)
  claim result.flags == axles.mismatches(
    passage,
    find_in(register, passage.plate),
    tolerance,
    passage.trailers.map(plate => find_in(register, plate)),
  )

  axles.assess(passage, rows, plate => find_in(register, plate), tolerance)
}

fn find_in(register: Map<Text, Registration>, plate: Str) -> Registration {
  register.get(plate) else :not_registered
}

// Stands for an operator's vehicle register, which may answer differently each time, or not at all.
// The tests use it too.
pub port Register {
  find(plate: Str) readonly within 1s -> Registration
}

// Each plate costs one lookup, front first and just as it was given, whatever the verdict and the
// other answers are.
pub fn assess_with_register(passage: Passage, rows: [Row], tolerance: u32) -> Assessment {
  claim Register.find.calls.size == passage.trailers.size + 1
  claim before Register.find(plate) {
    if Register.find.calls.size == 0 {
      plate == passage.plate
    } else {
      passage.trailers.get(Register.find.calls.size - 1) == plate
    }
  }

  claim result.verdict == axles.classify(passage, rows)
  claim if passage.trailers.is_empty() {
    every Register.find(_) returned answer {
      result.flags == axles.mismatches(
        passage,
        if answer is :ok(found) { found } else { :unavailable },
        tolerance,
      )
    }
  }

  axles.assess(passage, rows, ask_register, tolerance)
}

pub fn ask_register(plate: Str) -> Registration {
  if Register.find(plate) is :ok(registration) { registration } else { :unavailable }
}

// An operator who sets no tolerance allows none.
pub fn assess_by_default(passage: Passage, rows: [Row], registration: Registration) -> Assessment {
  claim result.flags == axles.mismatches(
    passage,
    registration,
    gap_tolerance_mm: 0,
    trailers: passage.trailers.map(_ => registration),
  )

  axles.assess(passage, rows, _ => registration)
}

// Every passage gets a verdict and its flags, however odd its readings, the table or the
// registrations. The first limit is the most gaps whose sum is sure to fit in an Int. The second
// keeps the total of the registered axles within a Size.
pub fn assess_anything(
  passage: Passage,
  rows: [Row],
  register: Map<Text, Registration>,
  tolerance: u32,
) -> Assessment {
  require passage.entry.size <= 1 << 31
  proved require passage.trailers.sum(
    plate => axles.axles_of(register.get(plate) else :not_registered).size
  ) <= 1 << 55

  claim never panics
  claim terminates

  spec given = passage.trailers.map(plate => find_in(register, plate))
  spec rig = axles.rig_of(passage, find_in(register, passage.plate), given)
  prove given.sum(registration => axles.axles_of(registration).size) <= 1 << 55
  prove every at, registration in given {
    axles.axles_of(rig[at + 1]).size <= axles.axles_of(registration).size
  }

  proof no_more_axles(rig[1..], given)
  prove axles.axles_ahead_of(rig.size, rig) <= (1 << 55) + (1 << 48)
  axles.assess(passage, rows, plate => find_in(register, plate), tolerance)
}

proof fn no_more_axles(rig: [Registration?], given: [Registration]) {
  require rig.size == given.size
  require every at, registration in given { rig[at] is none or rig[at] == registration }

  claim rig.sum(registration => axles.axles_of(registration).size)
    <= given.sum(registration => axles.axles_of(registration).size)

  if not rig.is_empty() { no_more_axles(rig[..rig.size - 1], given[..given.size - 1]) }
}

// The verdict is the same whatever plates are listed. With assess_with, that leaves a trailer's
// plate, registration and allowance no way to change it.
pub proof fn plates_keep_the_verdict(a: Passage, b: Passage, rows: [Row]) {
  require a.entry == b.entry, a.exit == b.exit

  claim axles.classify(a, rows) == axles.classify(b, rows)
}

// A vehicle is given a class only if both loops' readings of its counted axles give that class, and
// then it always is.
pub proof fn a_class_takes_both_loops(
  passage: Passage,
  rows: [Row],
  class: Text,
  at_entry: Layout,
  at_exit: Layout,
) {
  spec positions = axles.counted_positions(passage.entry, passage.exit)

  require passage.entry.size == passage.exit.size
  require axles.is_layout_of(at_entry, passage.entry, positions)
  require axles.is_layout_of(at_exit, passage.exit, positions)

  claim (class_in(axles.classify(passage, rows)) == class)
    == (axles.is_class_of(class, at_entry, rows) and axles.is_class_of(class, at_exit, rows))

  only_one_layout(at_entry, passage.entry, positions)
  only_one_layout(at_exit, passage.exit, positions)
}

proof fn only_one_layout(layout: Layout, seen: [Axle], positions: [Int]) {
  require axles.is_layout_of(layout, seen, positions)

  claim every other: Layout {
    if axles.is_layout_of(other, seen, positions) { other == layout }
  }
}

// What a vehicle pays doesn't depend on which loop made which report.
pub proof fn swapping_the_reports_keeps_the_class(passage: Passage, rows: [Row]) {
  spec swapped = Passage { ..passage, entry: passage.exit, exit: passage.entry }

  claim class_in(axles.classify(passage, rows)) == class_in(axles.classify(swapped, rows))
}

// Wherever a caller gets just the entry's layout, swapping the reports gets them the exit's.
pub proof fn swapping_the_reports_gives_the_exits_layout(passage: Passage, rows: [Row]) {
  spec swapped = Passage { ..passage, entry: passage.exit, exit: passage.entry }
  spec positions = axles.counted_positions(passage.entry, passage.exit)

  claim if layout_in(axles.classify(passage, rows)) is not none {
    layout_in(axles.classify(swapped, rows)) is some(layout)
      and axles.is_layout_of(layout, passage.exit, positions)
  }

  // The same axles count whichever loop measures them.
  prove axles.counted_positions(passage.exit, passage.entry) == positions
}

spec fn class_in(verdict: Verdict) -> Text? {
  if verdict is :classified(class, _) { class } else { none }
}

// Two vehicles with the same counted axles and gaps get the same class, or both get none, whatever
// their plates and lifted axles are, unless the loops disagree about one of them.
pub proof fn like_vehicles_pay_alike(a: Passage, b: Passage, rows: [Row]) {
  claim if axles.classify(a, rows) is :classified(class, layout)
      and layout_in(axles.classify(b, rows)) is some(other) {
    if layout.wheels == other.wheels and layout.gaps_mm == other.gaps_mm {
      axles.classify(b, rows) is :classified(other_class, _) and other_class == class
    }
  }
}

spec fn layout_in(verdict: Verdict) -> Layout? {
  if verdict is :classified(_, layout) | :review(:no_row_fits(layout)) { layout } else { none }
}

// A row limits only what the operator wrote in it, so one with no bounds takes every vehicle that
// has a counted axle, however odd its readings are.
pub proof fn a_bare_row_takes_any_vehicle(passage: Passage, class: Text) {
  require passage.entry.size == passage.exit.size
  require any at, axle in passage.entry { axle.is_grounded and passage.exit[at].is_grounded }

  claim axles.classify(passage, [Row { class }]) is :classified(given, _) and given == class
}

// Bounds are refused only if their ends are swapped, and then they always are.
pub proof fn only_swapped_ends_are_refused(interval: Interval) {
  claim match interval {
    :between(low, high) => (Bounds.of(interval) is not none) == (low <= high)
    else => Bounds.of(interval) is not none
  }
}

// Nobody is charged for more axles than either loop felt, for a longer vehicle than theirs, or in a
// class that the operator doesn't have.
pub proof fn nobody_is_overcounted(passage: Passage, rows: [Row]) {
  claim if axles.classify(passage, rows) is :classified(class, layout) {
    layout.axle_count() <= passage.entry.count(axle => axle.is_grounded)
      and layout.axle_count() <= passage.exit.count(axle => axle.is_grounded)
      and 0 <= layout.wheelbase_mm <= passage.entry[1..].sum(axle => axle.gap_mm)
      and any row in rows { row.class == class }
  }

  if axles.classify(passage, rows) is :classified(class, layout) {
    spec positions = axles.counted_positions(passage.entry, passage.exit)
    distance_is_within_vehicle(passage.entry, positions[0], positions[positions.size - 1])
  }
}

proof fn distance_is_within_vehicle(seen: [Axle], from: Int, to: Int) {
  require not seen.is_empty()

  claim 0 <= axles.distance_mm(seen, from, to) <= seen[1..].sum(axle => axle.gap_mm)
}

// In metres, a driver is shown just their counted axles, in order, each with its wheels. The gaps
// add up to the wheelbase, and no length is off by as much as 1 in its last place. `classify`
// claims `is_layout_of` for every layout that it reports.
pub proof fn metres_mislead_nobody(layout: Layout, seen: [Axle], positions: [Int], places: Places) {
  spec wheelbase_mm = axles.distance_mm(seen, positions[0], positions[positions.size - 1])

  require axles.is_layout_of(layout, seen, positions)
  require layout.in_metres(places) returns _

  claim any gaps: List<Int> {
    layout.in_metres(places)
        == axles.metres_text(positions.map(at => seen[at].wheels), gaps, places)
      and gaps.size == positions.size - 1
      and is_close(gaps.sum(), wheelbase_mm, places)
      and every i, gap in gaps {
        is_close(gap, axles.distance_mm(seen, positions[i], positions[i + 1]), places)
      }
  }

  prove every gaps: List<Int> {
    if axles.is_rounding_of(gaps, layout, places) {
      is_close(gaps.sum(), wheelbase_mm, places) and every i, gap in gaps {
        is_close(gap, axles.distance_mm(seen, positions[i], positions[i + 1]), places)
      }
    }
  }
}

// `shown` is the number without its point.
spec fn is_close(shown: Int, measured_mm: Int, places: Places) -> Bool {
  match places {
    1 => (shown * 100 - measured_mm).abs() < 100
    2 => (shown * 10 - measured_mm).abs() < 10
    3 => shown == measured_mm
  }
}

// Every layout can be shown in metres, with each number of places.
pub fn show_anything(layout: Layout, places: Places) -> Text {
  require layout.wheels.size <= 1 << 31

  claim never panics
  claim terminates

  layout.in_metres(places)
}

// In the laws below, `given` has the towing vehicle's registration, and then each trailer's. `rig`
// has the same, but none for a trailer with the towing vehicle's plate.
spec fn rig_from(passage: Passage, given: [Registration]) -> [Registration?] {
  if given.is_empty() { [] } else { axles.rig_of(passage, given[0], given[1..]) }
}

// A rig whose vehicles are just as they're registered, whose trailers share no plate but the towing
// vehicle's, and which lifts and tows only what it may, is never flagged, whatever its couplings
// measure.
pub proof fn honest_vehicles_pass(passage: Passage, given: [Registration], tolerance: u32) {
  spec rig = rig_from(passage, given)

  require given.size == passage.trailers.size + 1
  require axles.mismatches(passage, given[0], tolerance, given[1..]) returns _
  require shares_no_plate(passage)
  require is_as_registered(passage.entry, rig), is_as_registered(passage.exit, rig)

  claim axles.mismatches(passage, given[0], tolerance, given[1..]).is_empty()

  flagged_if_due(passage, given, tolerance)
  prove axles.compared_count(rig) == rig.size
  prove every flag: Flag { not axles.is_due(flag, passage, rig, tolerance) }
}

// If one loop gives such a rig an unacceptable number of axles, that's all that it's flagged for,
// whatever that loop read.
pub proof fn a_miscount_is_not_held_against_honest_vehicles(
  passage: Passage,
  given: [Registration],
  tolerance: u32,
) {
  spec rig = rig_from(passage, given)

  require given.size == passage.trailers.size + 1
  require axles.mismatches(passage, given[0], tolerance, given[1..]) returns _
  require shares_no_plate(passage)
  require not (has_room_for(passage.entry.size, rig) and has_room_for(passage.exit.size, rig))
  require is_as_registered(passage.entry, rig) or is_as_registered(passage.exit, rig)

  claim every flag in axles.mismatches(passage, given[0], tolerance, given[1..]) {
    flag is :axle_count(_) | :axle_count_outside(_)
  }

  prove every flag: Flag { not axles.is_axle_flag(flag, passage, rig, tolerance) }
}

// Unless the operator sets a tolerance, no other rig gets through without a flag.
pub proof fn any_difference_is_flagged(passage: Passage, given: [Registration]) {
  spec rig = rig_from(passage, given)
  spec flags = axles.mismatches(passage, given[0], trailers: given[1..])

  require given.size == passage.trailers.size + 1
  require axles.mismatches(passage, given[0], trailers: given[1..]) returns _

  claim if flags.is_empty() {
    is_as_registered(passage.entry, rig) and is_as_registered(passage.exit, rig)
  }

  if flags.is_empty() {
    // These name the flag that each difference would have raised.
    prove every vehicle, registration in rig { not is_missing(registration) } by {
      prove not flags.has(against(vehicle, :not_registered))
      prove not flags.has(against(vehicle, :registration_unavailable))
    }

    prove every vehicle, registration in rig {
      every own, axle in axles.axles_of(registration) {
        is_like(passage.entry, axles.axles_ahead_of(vehicle, rig), own, axle)
          and is_like(passage.exit, axles.axles_ahead_of(vehicle, rig), own, axle)
      }
    } by {
      no_loop_hides_a_mismatch(passage, given, 0, passage.entry, vehicle, own)
      no_loop_hides_a_mismatch(passage, given, 0, passage.exit, vehicle, own)
    }
  }
}

// Every mismatch between a compared vehicle and a loop with an acceptable number of axles is
// flagged, against that vehicle, whatever the other loop reported. `own` is the axle's place on
// the vehicle's registration.
pub proof fn no_loop_hides_a_mismatch(
  passage: Passage,
  given: [Registration],
  tolerance: u32,
  seen: [Axle],
  vehicle: Size,
  own: Size,
) {
  spec rig = rig_from(passage, given)
  spec flags = axles.mismatches(passage, given[0], tolerance, given[1..])
  spec axle = axles.axles_of(rig[vehicle])[own]
  spec at = axles.axles_ahead_of(vehicle, rig) + own

  require given.size == passage.trailers.size + 1
  require axles.mismatches(passage, given[0], tolerance, given[1..]) returns _
  require seen == passage.entry or seen == passage.exit
  require axles.is_acceptable(seen.size, rig)
  require vehicle < rig.size, every ahead in 0..=vehicle { not is_missing(rig[ahead]) }
  require own < axles.axles_of(rig[vehicle]).size

  claim 0 <= at < seen.size
  claim if own > 0 and (Int(seen[at].gap_mm) - axle.gap_mm).abs() > tolerance {
    has_flag(flags, vehicle, :gap, at)
  }

  claim if seen[at].wheels != axle.wheels { has_flag(flags, vehicle, :wheels, at) }
  claim if not seen[at].is_grounded and not axle.is_liftable {
    has_flag(flags, vehicle, :lifting, at)
  }

  axles.axles_add_up(vehicle + 1, axles.compared_count(rig), rig)
  prove axles.axles_ahead_of(vehicle + 1, rig)
    == axles.axles_ahead_of(vehicle, rig) + axles.axles_of(rig[vehicle]).size

  // These name the flag that each mismatch raises.
  spec entry = axles.compared_part(passage.entry, rig).get(at)
  spec exit = axles.compared_part(passage.exit, rig).get(at)
  prove every check: Check {
    if axles.flag_for(check, at, entry, exit, axle) is some(flag) {
      flags.has(against(vehicle, flag))
        == axles.is_due(against(vehicle, flag), passage, rig, tolerance)
    }
  }
}

// If the lookup misses any of the trailers behind a vehicle, each of that vehicle's mismatches is
// still flagged.
pub proof fn a_missing_trailer_hides_nothing_ahead(
  passage: Passage,
  given: [Registration],
  troubled: [Registration],
  tolerance: u32,
  vehicle: Size,
  check: Check,
  at: Size,
) {
  spec rig = rig_from(passage, given)
  spec flags = axles.mismatches(passage, given[0], tolerance, given[1..])

  require check is :gap | :wheels | :lifting
  require given.size == passage.trailers.size + 1, troubled.size == given.size
  require axles.mismatches(passage, given[0], tolerance, given[1..]) returns _
  require axles.mismatches(passage, troubled[0], tolerance, troubled[1..]) returns _
  require every place, answer in troubled {
    answer == given[place] or (place > vehicle and is_missing(answer))
  }

  claim if has_flag(flags, vehicle, check, at) {
    has_flag(axles.mismatches(passage, troubled[0], tolerance, troubled[1..]), vehicle, check, at)
  }

  if has_flag(flags, vehicle, check, at) {
    flagged_if_due(passage, given, tolerance)
    spec troubled_rig = rig_from(passage, troubled)
    spec compared = axles.compared_count(troubled_rig)
    prove vehicle < compared <= axles.compared_count(rig)
    prove troubled_rig[..compared] == rig[..compared]
    prove troubled_rig[..vehicle] == rig[..vehicle]
    axles.axles_add_up(compared, axles.compared_count(rig), rig)
    spec own = at - axles.axles_ahead_of(vehicle, rig)
    prove 0 <= own < axles.axles_of(rig[vehicle]).size
    if axles.is_acceptable(passage.entry.size, rig) {
      no_loop_hides_a_mismatch(passage, troubled, tolerance, passage.entry, vehicle, own)
    }

    if axles.is_acceptable(passage.exit.size, rig) {
      no_loop_hides_a_mismatch(passage, troubled, tolerance, passage.exit, vehicle, own)
    }
  }
}

// Two trailers that share a plate, other than the towing vehicle's, never get through. The later
// one is flagged whatever the loops read, and whatever the lookup answers.
pub proof fn a_shared_plate_is_flagged(
  passage: Passage,
  towing: Registration,
  tolerance: u32,
  trailers: [Registration],
  earlier: Size,
  later: Size,
) {
  require 0 < earlier < later <= passage.trailers.size
  require passage.trailers[earlier - 1] == passage.trailers[later - 1]
  require passage.trailers[later - 1] != passage.plate
  require axles.mismatches(passage, towing, tolerance, trailers) returns _

  claim any flag in axles.mismatches(passage, towing, tolerance, trailers) {
    flag is :trailer(number, :shared_plate(first)) and number == later and first <= earlier
  }

  // This names the flag.
  spec first = (passage.trailers.find(passage.trailers[later - 1]) else 0) + 1
  prove axles.mismatches(passage, towing, tolerance, trailers)
    .has(:trailer(later, :shared_plate(first)))
}

// Showing the towing vehicle's plate on a trailer gets the same flags as leaving it out, apart from
// the trailers' numbers, whatever registration is given for it.
pub proof fn the_towing_plate_is_as_good_as_none(
  shown: Passage,
  left_out: Passage,
  given: [Registration],
  tolerance: u32,
  trailer: Size,
) {
  spec fewer = given.without(trailer)

  require given.size == shown.trailers.size + 1, 0 < trailer < given.size
  require shown.trailers[trailer - 1] == shown.plate
  require left_out.trailers == shown.trailers.without(trailer - 1), left_out.plate == shown.plate
  require left_out.entry == shown.entry, left_out.exit == shown.exit
  require axles.mismatches(shown, given[0], tolerance, given[1..]) returns _
  require axles.mismatches(left_out, fewer[0], tolerance, fewer[1..]) returns _

  claim every flag: Flag {
    axles.mismatches(shown, given[0], tolerance, given[1..]).has(flag)
      == (renumbered(flag, trailer) is some(same)
        and axles.mismatches(left_out, fewer[0], tolerance, fewer[1..]).has(same))
  }

  spec rig = rig_from(shown, given)
  prove rig_from(left_out, fewer) == rig.without(trailer)

  // Each kind of flag is due for the one rig just when it's due for the other.
  prove every flag: Flag {
    axles.is_due(flag, shown, rig, tolerance)
      == (renumbered(flag, trailer) is some(same)
        and axles.is_due(same, left_out, rig.without(trailer), tolerance))
  } by {
    same_plate_flags(flag, shown, left_out, rig, trailer)
    same_count_flags(flag, shown, left_out, rig, trailer)
    same_axle_flags(flag, shown, left_out, rig, tolerance, trailer)
  }
}

// The lemmas below compare a rig with the one that leaves out `gone`, a trailer with the towing
// vehicle's plate.

proof fn same_plate_flags(
  flag: Flag,
  shown: Passage,
  left_out: Passage,
  rig: [Registration?],
  gone: Size,
) {
  require rig.size == shown.trailers.size + 1, 0 < gone < rig.size
  require left_out.trailers == shown.trailers.without(gone - 1)
  require shown.trailers[gone - 1] == shown.plate
  require every number in 1..rig.size {
    (rig[number] is none) == (shown.trailers[number - 1] == shown.plate)
  }

  claim axles.is_plate_flag(flag, shown, rig)
    == (renumbered(flag, gone) is some(same)
      and axles.is_plate_flag(same, left_out, rig.without(gone)))
}

proof fn same_count_flags(
  flag: Flag,
  shown: Passage,
  left_out: Passage,
  rig: [Registration?],
  gone: Size,
) {
  require 0 < gone < rig.size, rig[gone] is none
  require left_out.entry == shown.entry, left_out.exit == shown.exit

  claim axles.is_count_flag(flag, shown, rig)
    == (renumbered(flag, gone) is some(same)
      and axles.is_count_flag(same, left_out, rig.without(gone)))

  same_allowance(rig, gone)
  same_axles_ahead(axles.compared_count(rig), rig, gone)
}

proof fn same_axle_flags(
  flag: Flag,
  shown: Passage,
  left_out: Passage,
  rig: [Registration?],
  tolerance: u32,
  gone: Size,
) {
  require 0 < gone < rig.size, rig[gone] is none
  require left_out.entry == shown.entry, left_out.exit == shown.exit

  claim axles.is_axle_flag(flag, shown, rig, tolerance)
    == (renumbered(flag, gone) is some(same)
      and axles.is_axle_flag(same, left_out, rig.without(gone), tolerance))

  same_allowance(rig, gone)
  same_axles_ahead(axles.compared_count(rig), rig, gone)
  if axles.vehicle_of(flag) < rig.size { same_axles_ahead(axles.vehicle_of(flag), rig, gone) }
}

proof fn same_allowance(rig: [Registration?], gone: Size) {
  require gone < rig.size, rig[gone] is none

  claim axles.last_allowance(rig.without(gone)) == axles.last_allowance(rig)

  if gone < rig.size - 1 { same_allowance(rig[..rig.size - 1], gone) }
}

proof fn same_axles_ahead(vehicle: Int, rig: [Registration?], gone: Size) {
  require gone < rig.size, rig[gone] is none, 0 <= vehicle <= rig.size

  claim axles.axles_ahead_of(if vehicle > gone { vehicle - 1 } else { vehicle }, rig.without(gone))
    == axles.axles_ahead_of(vehicle, rig)
}

// How a flag reads once a trailer is left off the list. It's none if the flag names that trailer.
spec fn renumbered(flag: Flag, gone: Size) -> Flag? {
  :trailer(number, own) = flag else return flag
  if number == gone { return none }
  :shared_plate(first) = own else return :trailer(moved_up(number, gone), own)
  if first == gone { return none }
  :trailer(moved_up(number, gone), :shared_plate(moved_up(first, gone)))
}

spec fn moved_up(number: Size, gone: Size) -> Size {
  if number > gone { number - 1 } else { number }
}

proof fn flagged_if_due(passage: Passage, given: [Registration], tolerance: u32) {
  spec rig = rig_from(passage, given)

  require given.size == passage.trailers.size + 1
  require axles.mismatches(passage, given[0], tolerance, given[1..]) returns _

  claim if axles.mismatches(passage, given[0], tolerance, given[1..]) returns flags {
    every flag: Flag {
      flags.has(flag) == axles.is_due(flag, passage, rig, tolerance)
    }
  }
}

spec fn against(vehicle: Size, flag: Flag) -> Flag {
  if vehicle == 0 { flag } else { :trailer(vehicle, flag) }
}

// Whether this check raised a flag against this vehicle, for the axle at this position.
spec fn has_flag(flags: [Flag], vehicle: Int, check: Check, at: Int) -> Bool {
  any flag in flags {
    axles.is_against(vehicle, flag) and axles.check_of(flag) == check and axles.place(flag) == at
  }
}

// Whether a report is of these vehicles in turn, with no more behind them than the last may tow.
spec fn is_as_registered(seen: [Axle], rig: [Registration?]) -> Bool {
  has_room_for(seen.size, rig)
    and (every registration in rig { not is_missing(registration) })
    and every vehicle, registration in rig {
      every own, axle in axles.axles_of(registration) {
        is_like(seen, axles.axles_ahead_of(vehicle, rig), own, axle)
      }
    }
}

// Whether the only plate that's on two trailers is the towing vehicle's.
spec fn shares_no_plate(passage: Passage) -> Bool {
  every later, plate in passage.trailers {
    plate == passage.plate or every earlier in 0..later { passage.trailers[earlier] != plate }
  }
}

spec fn has_room_for(count: Int, rig: [Registration?]) -> Bool {
  0
    <= count - rig.sum(registration => axles.axles_of(registration).size)
    <= axles.last_allowance(rig)
}

// Whether a report shows one of a vehicle's axles as it's registered. The vehicle starts at
// `first`.
spec fn is_like(seen: [Axle], first: Int, own: Int, axle: RegisteredAxle) -> Bool {
  seen.get(first + own) is some(reading)
    and reading.wheels == axle.wheels
    and (own == 0 or reading.gap_mm == axle.gap_mm)
    and (reading.is_grounded or axle.is_liftable)
}

spec fn is_missing(registration: Registration?) -> Bool {
  registration is some(:not_registered | :unavailable)
}
