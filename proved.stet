// This file is only here for its proofs, and the package's users can't import it.

must be proved

import ./axles {
  Assessment, Axle, Bounds, Flag, Interval, Layout, Loop, LoopReading, Passage, Readings,
  RegisteredAxle, Registration, Row, Verdict,
}

// Whatever the lookup answers, the verdict is that of the axles alone, and the flags are those for
// this plate's registration.
pub fn assess_with(
  passage: Passage,
  rows: [Row],
  own: Registration,
  other: Registration,
  tolerance: u32,
) -> Assessment {
  claim result.verdict == axles.classify(passage, rows)
  claim result.flags == axles.mismatches(passage, own, tolerance)

  axles.assess(passage, rows, plate => if plate == passage.plate { own } else { other }, tolerance)
}

// Stands for an operator's vehicle register, which may answer differently each time, or not at all.
pub port Register {
  find(plate: Str) readonly within 1s -> Registration
}

// Each passage costs one lookup, of its plate just as it was given, whatever its verdict is.
pub fn assess_with_register(passage: Passage, rows: [Row], tolerance: u32) -> Assessment {
  claim Register.find.calls.size == 1
  claim before Register.find(plate) { plate == passage.plate }
  claim result.verdict == axles.classify(passage, rows)
  claim every Register.find(_) returned answer {
    result.flags == axles.mismatches(
      passage,
      if answer is :ok(found) { found } else { :unavailable },
      tolerance,
    )
  }

  axles.assess(passage, rows, ask_register, tolerance)
}

fn ask_register(plate: Str) -> Registration {
  if Register.find(plate) is :ok(registration) { registration } else { :unavailable }
}

// An operator who sets no tolerance allows none.
pub fn assess_by_default(passage: Passage, rows: [Row], registration: Registration) -> Assessment {
  claim result.flags == axles.mismatches(passage, registration, gap_tolerance_mm: 0)

  axles.assess(passage, rows, _ => registration)
}

// Every passage gets a verdict and its flags, however odd its readings, the table or the
// registration. The limit is the most gaps whose sum is sure to fit in an Int.
pub fn assess_anything(
  passage: Passage,
  rows: [Row],
  registration: Registration,
  tolerance: u32,
) -> Assessment {
  require passage.entry.size <= 1 << 31

  claim never panics
  claim terminates

  axles.assess(passage, rows, _ => registration, tolerance)
}

// A vehicle is given a class only if both loops' readings of its counted axles give that class, and
// then it always is.
pub proof fn a_class_takes_both_loops(
  passage: Passage,
  rows: [Row],
  class: Text,
  at_entry: Layout,
  at_exit: Layout,
) {
  spec positions = axles.counted_positions(passage.entry, passage.exit)

  require passage.entry.size == passage.exit.size
  require axles.is_layout_of(at_entry, passage.entry, positions)
  require axles.is_layout_of(at_exit, passage.exit, positions)

  claim (class_in(axles.classify(passage, rows)) == class)
    == (axles.is_class_of(class, at_entry, rows) and axles.is_class_of(class, at_exit, rows))

  only_one_layout(at_entry, passage.entry, positions)
  only_one_layout(at_exit, passage.exit, positions)
}

proof fn only_one_layout(layout: Layout, seen: [Axle], positions: [Int]) {
  require axles.is_layout_of(layout, seen, positions)

  claim every other: Layout {
    if axles.is_layout_of(other, seen, positions) { other == layout }
  }
}

// What a vehicle pays doesn't depend on which loop made which report.
pub proof fn swapping_the_reports_keeps_the_class(passage: Passage, rows: [Row]) {
  spec swapped = Passage { ..passage, entry: passage.exit, exit: passage.entry }

  claim class_in(axles.classify(passage, rows)) == class_in(axles.classify(swapped, rows))
}

spec fn class_in(verdict: Verdict) -> Text? {
  if verdict is :classified(class, _) { class } else { none }
}

// Two vehicles with the same counted axles and gaps get the same class, or both get none, whatever
// their plates and lifted axles are, unless the loops disagree about one of them.
pub proof fn like_vehicles_pay_alike(a: Passage, b: Passage, rows: [Row]) {
  claim if axles.classify(a, rows) is :classified(class, layout)
      and layout_in(axles.classify(b, rows)) is some(other) {
    if layout.wheels == other.wheels and layout.gaps_mm == other.gaps_mm {
      axles.classify(b, rows) is :classified(other_class, _) and other_class == class
    }
  }
}

spec fn layout_in(verdict: Verdict) -> Layout? {
  if verdict is :classified(_, layout) | :review(:no_row_fits(layout)) { layout } else { none }
}

// A row limits only what the operator wrote in it, so one with no bounds takes every vehicle that
// has a counted axle, however odd its readings are.
pub proof fn a_bare_row_takes_any_vehicle(passage: Passage, class: Text) {
  require passage.entry.size == passage.exit.size
  require any at, axle in passage.entry { axle.is_grounded and passage.exit[at].is_grounded }

  claim axles.classify(passage, [Row { class }]) is :classified(given, _) and given == class
}

// Bounds are refused only if their ends are swapped, and then they always are.
pub proof fn only_swapped_ends_are_refused(interval: Interval) {
  claim match interval {
    :between(low, high) => (Bounds.of(interval) is not none) == (low <= high)
    else => Bounds.of(interval) is not none
  }
}

// Nobody is charged for more axles than either loop felt, for a longer vehicle than theirs, or in a
// class that the operator doesn't have.
pub proof fn nobody_is_overcounted(passage: Passage, rows: [Row]) {
  claim if axles.classify(passage, rows) is :classified(class, layout) {
    layout.axle_count() <= passage.entry.count(axle => axle.is_grounded)
      and layout.axle_count() <= passage.exit.count(axle => axle.is_grounded)
      and 0 <= layout.wheelbase_mm <= passage.entry[1..].sum(axle => axle.gap_mm)
      and any row in rows { row.class == class }
  }

  if axles.classify(passage, rows) is :classified(class, layout) {
    spec positions = axles.counted_positions(passage.entry, passage.exit)
    distance_is_within_vehicle(passage.entry, positions[0], positions[positions.size - 1])
  }
}

proof fn distance_is_within_vehicle(seen: [Axle], from: Int, to: Int) {
  require not seen.is_empty()

  claim 0 <= axles.distance_mm(seen, from, to) <= seen[1..].sum(axle => axle.gap_mm)
}

// A vehicle that is just as it's registered, and lifts only what it may, is never flagged.
pub proof fn honest_vehicles_pass(
  passage: Passage,
  registered: List<RegisteredAxle>,
  tolerance: u32,
) {
  require is_as_registered(passage.entry, registered), is_as_registered(passage.exit, registered)

  claim axles.mismatches(passage, :found(registered), tolerance).is_empty()
}

// If one loop miscounts such a vehicle, that's all that it's flagged for, whatever that loop read.
pub proof fn a_miscount_is_not_held_against_honest_vehicles(
  passage: Passage,
  registered: List<RegisteredAxle>,
  tolerance: u32,
) {
  require passage.entry.size != passage.exit.size
  require is_as_registered(passage.entry, registered) or is_as_registered(passage.exit, registered)

  claim every flag in axles.mismatches(passage, :found(registered), tolerance) {
    flag is :axle_count(_)
  }
}

// Unless the operator sets a tolerance, no other vehicle gets through without a flag.
pub proof fn any_difference_is_flagged(passage: Passage, registered: List<RegisteredAxle>) {
  claim if axles.mismatches(passage, :found(registered)).is_empty() {
    is_as_registered(passage.entry, registered) and is_as_registered(passage.exit, registered)
  }

  spec flags = axles.mismatches(passage, :found(registered))
  spec counts = Readings {
    entry: passage.entry.size,
    exit: passage.exit.size,
    registered: registered.size,
  }

  // These name the flag that each difference would have raised.
  if flags.is_empty() {
    prove not flags.has(:axle_count(counts))
    prove every at, axle in registered {
      spec entry = passage.entry[at]
      spec exit = passage.exit[at]
      spec gaps = Readings { entry: entry.gap_mm, exit: exit.gap_mm, registered: axle.gap_mm }
      spec wheels = Readings { entry: entry.wheels, exit: exit.wheels, registered: axle.wheels }
      not (flags.has(:gap(at, gaps)) or flags.has(:wheels(at, wheels)) or flags.has(:lifted(at)))
    }
  }
}

// Every mismatch with a loop that reported the registered number of axles is flagged, whatever the
// other loop reported.
pub proof fn no_loop_hides_a_mismatch(
  passage: Passage,
  registered: List<RegisteredAxle>,
  tolerance: u32,
  seen: [Axle],
  at: Size,
) {
  spec flags = axles.mismatches(passage, :found(registered), tolerance)

  require seen == passage.entry or seen == passage.exit
  require seen.size == registered.size, at < seen.size

  claim if at > 0 and (Int(seen[at].gap_mm) - registered[at].gap_mm).abs() > tolerance {
    any flag in flags { flag is :gap(axle, _) | :loop_gap(axle, _) and axle == at }
  }

  claim if seen[at].wheels != registered[at].wheels {
    any flag in flags {
      flag is :wheels(axle, _) | :loop_wheels(axle, _) and axle == at
    }
  }

  claim if not seen[at].is_grounded and not registered[at].is_liftable {
    any flag in flags { flag is :lifted(axle) | :loop_lifted(axle, _) and axle == at }
  }

  // These name the flag that each mismatch raises, first if both loops are compared, then if one
  // is.
  spec axle = registered[at]
  if passage.entry.size == passage.exit.size {
    spec entry = passage.entry[at]
    spec exit = passage.exit[at]
    spec gaps = Readings { entry: entry.gap_mm, exit: exit.gap_mm, registered: axle.gap_mm }
    spec wheels = Readings { entry: entry.wheels, exit: exit.wheels, registered: axle.wheels }
    flagged_if_due(:gap(at, gaps), passage, registered, tolerance)
    flagged_if_due(:wheels(at, wheels), passage, registered, tolerance)
    flagged_if_due(:lifted(at), passage, registered, tolerance)
  } else {
    spec source = if seen == passage.entry { Loop.entry } else { Loop.exit }
    spec gap = LoopReading { source, seen: seen[at].gap_mm, registered: axle.gap_mm }
    spec wheels = LoopReading { source, seen: seen[at].wheels, registered: axle.wheels }
    flagged_if_due(:loop_gap(at, gap), passage, registered, tolerance)
    flagged_if_due(:loop_wheels(at, wheels), passage, registered, tolerance)
    flagged_if_due(:loop_lifted(at, source), passage, registered, tolerance)
  }
}

proof fn flagged_if_due(
  flag: Flag,
  passage: Passage,
  registered: List<RegisteredAxle>,
  tolerance: u32,
) {
  claim if axles.is_due(flag, passage, axles.rig_of(passage, :found(registered), []), tolerance) {
    axles.mismatches(passage, :found(registered), tolerance).has(flag)
  }
}

spec fn is_as_registered(seen: [Axle], registered: [RegisteredAxle]) -> Bool {
  seen.size == registered.size and every at, axle in seen {
    axle.wheels == registered[at].wheels
      and (at == 0 or axle.gap_mm == registered[at].gap_mm)
      and (axle.is_grounded or registered[at].is_liftable)
  }
}
