// The laws for counting and for classes.

import ../axles { Axle, Bounds, Interval, Layout, Passage, Row, Verdict }

// Nobody is charged for more axles than either loop felt, for a longer vehicle than theirs, or in a
// class that the operator doesn't have.
pub proof fn nobody_is_overcounted(passage: Passage, rows: [Row]) {
  claim if axles.classify(passage, rows) is :classified(class, layout) {
    layout.axle_count() <= passage.entry.count(axle => axle.is_grounded)
      and layout.axle_count() <= passage.exit.count(axle => axle.is_grounded)
      and 0 <= layout.wheelbase_mm <= passage.entry[1..].sum(axle => axle.gap_mm)
      and any row in rows { row.class == class }
  }

  if axles.classify(passage, rows) is :classified(class, layout) {
    spec positions = axles.counted_positions(passage.entry, passage.exit)
    distance_is_within_vehicle(passage.entry, positions[0], positions[positions.size - 1])
  }
}

// A vehicle is given a class only if both loops' readings of its counted axles give that class, and
// then it always is.
pub proof fn a_class_takes_both_loops(
  passage: Passage,
  rows: [Row],
  class: Text,
  at_entry: Layout,
  at_exit: Layout,
) {
  spec positions = axles.counted_positions(passage.entry, passage.exit)

  require passage.entry.size == passage.exit.size
  require axles.is_layout_of(at_entry, passage.entry, positions)
  require axles.is_layout_of(at_exit, passage.exit, positions)

  claim (class_in(axles.classify(passage, rows)) == class)
    == (axles.is_class_of(class, at_entry, rows) and axles.is_class_of(class, at_exit, rows))

  only_one_layout(at_entry, passage.entry, positions)
  only_one_layout(at_exit, passage.exit, positions)
}

// Two vehicles with the same counted axles and gaps get the same class, or both get none, whatever
// their plates and lifted axles are, unless the loops disagree about one of them.
//
// a_class_takes_both_loops doesn't cover this, since it says nothing of the layout that's reported,
// or of the reason for a review. It would let :no_row_fits show a layout that has a class.
pub proof fn like_vehicles_pay_alike(a: Passage, b: Passage, rows: [Row]) {
  claim if axles.classify(a, rows) is :classified(class, layout)
      and layout_in(axles.classify(b, rows)) is some(other) {
    if layout.wheels == other.wheels and layout.gaps_mm == other.gaps_mm {
      axles.classify(b, rows) is :classified(other_class, _) and other_class == class
    }
  }
}

// What a vehicle pays doesn't depend on which loop made which report.
pub proof fn swapping_the_reports_keeps_the_class(passage: Passage, rows: [Row]) {
  spec swapped = Passage { ..passage, entry: passage.exit, exit: passage.entry }

  claim class_in(axles.classify(passage, rows)) == class_in(axles.classify(swapped, rows))
}

// Wherever a caller gets just the entry's layout, swapping the reports gets them the exit's.
pub proof fn swapping_the_reports_gives_the_exits_layout(passage: Passage, rows: [Row]) {
  spec swapped = Passage { ..passage, entry: passage.exit, exit: passage.entry }
  spec positions = axles.counted_positions(passage.entry, passage.exit)

  claim if layout_in(axles.classify(passage, rows)) is not none {
    layout_in(axles.classify(swapped, rows)) is some(layout)
      and axles.is_layout_of(layout, passage.exit, positions)
  }

  // The same axles count whichever loop measures them.
  prove axles.counted_positions(passage.exit, passage.entry) == positions
}

// A row limits only what the operator wrote in it, so one with no bounds takes every vehicle that
// has a counted axle, however odd its readings are.
pub proof fn a_bare_row_takes_any_vehicle(passage: Passage, class: Text) {
  require passage.entry.size == passage.exit.size
  require any at, axle in passage.entry { axle.is_grounded and passage.exit[at].is_grounded }

  claim axles.classify(passage, [Row { class }]) is :classified(given, _) and given == class
}

// Bounds are refused only if their ends are swapped, and then they always are.
pub proof fn only_swapped_ends_are_refused(interval: Interval) {
  claim match interval {
    :between(low, high) => (Bounds.of(interval) is not none) == (low <= high)
    else => Bounds.of(interval) is not none
  }
}

// The laws' terms and lemmas

spec fn class_in(verdict: Verdict) -> Text? {
  if verdict is :classified(class, _) { class } else { none }
}

spec fn layout_in(verdict: Verdict) -> Layout? {
  if verdict is :classified(_, layout) | :review(:no_row_fits(layout)) { layout } else { none }
}

proof fn only_one_layout(layout: Layout, seen: [Axle], positions: [Int]) {
  require axles.is_layout_of(layout, seen, positions)

  claim every other: Layout {
    if axles.is_layout_of(other, seen, positions) { other == layout }
  }
}

proof fn distance_is_within_vehicle(seen: [Axle], from: Int, to: Int) {
  require not seen.is_empty()

  claim 0 <= axles.distance_mm(seen, from, to) <= seen[1..].sum(axle => axle.gap_mm)
}
