// What a person reads for each flag and each reason for a review.
import axles { Counts, Flag, LoopReading, Readings, ReviewReason }
import ./helpers { down, passage_of }

test "each flag has its own words, and numbers the axles from 1" {
  readings = Readings { entry: 4, exit: 6, registered: 2 }
  entry = LoopReading { source: :entry, seen: 4, registered: 2 }
  exit = LoopReading { source: :exit, seen: 6, registered: 2 }
  (flag, words) = each(
    (Flag.not_registered, "the plate isn't registered"),
    (:registration_unavailable, "the registration couldn't be looked up"),
    (:axle_count(readings), "number of axles: 4 at the entry, 6 at the exit, 2 registered"),
    (
      :axle_count_outside(Counts { entry: 1, exit: 6, least: 2, most: 4 }),
      "number of axles: 1 at the entry, 6 at the exit, 2 to 4 expected",
    ),
    (
      :axle_count_outside(Counts { entry: 1, exit: 6, least: 2, most: none }),
      "number of axles: 1 at the entry, 6 at the exit, at least 2 expected",
    ),
    (:trailer(1, :not_registered), "trailer 1: the plate isn't registered"),
    (:trailer(12, :shared_plate(3)), "trailer 12: the plate is also on trailer 3"),
    (:trailer(12, :lifted(29)), "trailer 12: axle 30 was lifted, but isn't registered as liftable"),
    (:wheels(0, readings), "wheels on axle 1: 4 at the entry, 6 at the exit, 2 registered"),
    (:wheels(11, readings), "wheels on axle 12: 4 at the entry, 6 at the exit, 2 registered"),
    (:gap(1, readings), "gap before axle 2, in mm: 4 at the entry, 6 at the exit, 2 registered"),
    (:gap(11, readings), "gap before axle 12, in mm: 4 at the entry, 6 at the exit, 2 registered"),
    (:lifted(0), "axle 1 was lifted, but isn't registered as liftable"),
    (:lifted(11), "axle 12 was lifted, but isn't registered as liftable"),
    (:loop_wheels(0, entry), "wheels on axle 1: 4 at the entry, 2 registered"),
    (:loop_wheels(11, exit), "wheels on axle 12: 6 at the exit, 2 registered"),
    (:loop_gap(1, entry), "gap before axle 2, in mm: 4 at the entry, 2 registered"),
    (:loop_gap(11, exit), "gap before axle 12, in mm: 6 at the exit, 2 registered"),
    (:loop_lifted(0, :entry), "axle 1 was lifted, but isn't registered as liftable"),
    (:loop_lifted(11, :exit), "axle 12 was lifted, but isn't registered as liftable"),
  )

  expect "{flag}" == words
}

test "a review says what each loop counted, or that no axle counts" {
  (reason, words) = each(
    (ReviewReason.counts_differ(3, 2), "axle counts differ: 3 at the entry, 2 at the exit"),
    (:counts_differ(0, 12), "axle counts differ: 0 at the entry, 12 at the exit"),
    (:no_axle_counts, "no axle was grounded at both the entry and the exit"),
  )

  expect "{reason}" == words
}

// The reason for reviewing a vehicle with these gaps and wheels, when the table is empty.
fn unfit_reason(readings: [(u32, u8)]) -> Text {
  seen = readings.map(((gap_mm, wheels)) => down(gap_mm, wheels))
  :review(reason) = axles.classify(passage_of(seen), []) else panic("it has a class")
  "{reason}"
}

test "a review for want of a row shows the whole layout, front first" {
  expect unfit_reason([(0, 2)]) == "no row of the table fits wheels [2], gaps [] mm, wheelbase 0 mm"
  expect unfit_reason([(0, 4), (3900, 65), (1350, 2)])
    == "no row of the table fits wheels [4, 65, 2], gaps [3900, 1350] mm, wheelbase 5250 mm"
}
