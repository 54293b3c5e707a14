import ./laws/lookup { Register, ask_register }
import ./tests/helpers { assessed, down, look_up, passage_of, rig, tariff, up }

test "an axle counts only if it's grounded at both loops" {
  at_entry = each(false, true)
  at_exit = each(false, true)
  entry = [down(0), Axle { gap_mm: 4000, wheels: 4, is_grounded: at_entry }, down(1300, 6)]
  exit = [down(0), Axle { gap_mm: 4000, wheels: 4, is_grounded: at_exit }, down(1300, 6)]
  expect count_axles(entry, exit)
    == if at_entry and at_exit {
      Layout { wheels: [2, 4, 6], gaps_mm: [4000, 1300], wheelbase_mm: 5300 }
    } else {
      Layout { wheels: [2, 6], gaps_mm: [5300], wheelbase_mm: 5300 }
    }
}

test "lifted axles at either end are outside the wheelbase" {
  axles = [up(0), down(1800), up(3000), up(1300), down(1300, 4), up(1400)]
  expect count_axles(axles, axles) == Layout { wheels: [2, 4], gaps_mm: [5600], wheelbase_mm: 5600 }
}

test "the front axle's gap is ignored" {
  axles = [down(25_000), down(2700)]
  expect count_axles(axles, axles)?.wheelbase_mm == 2700
}

test "a layout has one loop's measurements, and none of the other's" {
  expect count_axles([down(0), down(2700)], [down(0), down(2760, 4)])
    == Layout { wheels: [2, 2], gaps_mm: [2700], wheelbase_mm: 2700 }
}

test "one counted axle has no gaps" {
  axles = [down(0), up(1400)]
  expect count_axles(axles, axles) == Layout { wheels: [2], gaps_mm: [], wheelbase_mm: 0 }
}

test "there's no layout if no axle counts" {
  expect count_axles([], []) is none
  expect count_axles([down(0), up(2700)], [up(0), down(2700)]) is none
}

test "gaps can add up to more than a sensor can report" {
  axles = [down(0), up(0xffff_ffff), down(0xffff_ffff)]
  expect count_axles(axles, axles)?.wheelbase_mm == 2 * 0xffff_ffff
}

const rows: List<Row> = [
  Row { class: "motorcycle", axles: :exactly(2), most_wheels: :exactly(1) },
  Row { class: "car", axles: :exactly(2), wheelbase_mm: :at_most(3200) },
  Row { class: "van", axles: :exactly(2), wheels: [:exactly(2), :exactly(2)] },
  Row {
    class: "car and trailer",
    axles: :between(3, 4),
    gaps_mm: [:at_most(3200), :at_least(2100)],
  },
  Row { class: "truck", axles: :between(2, 4), most_wheels: :at_least(4) },
  Row { class: "heavy truck", axles: :at_least(5) },
]

fn class_of(axles: [Axle], table_rows: [Row] = rows) -> Text? {
  if classify(passage_of(axles), table_rows) is :classified(class, _) { class } else { none }
}

test "gaps and wheels choose the class" {
  expect class_of([down(0, 1), down(1400, 1)]) == "motorcycle"
  expect class_of([down(0), down(3200)]) == "car"
  expect class_of([down(0), down(3201)]) == "van"
  expect class_of([down(0), down(3201, 4)]) == "truck"
  expect class_of([down(0), down(2700), down(2100)]) == "car and trailer"
  expect class_of([down(0), down(2700, 4), down(2099)]) == "truck"
}

test "the first row that fits wins" {
  car = [down(0), down(2700)]
  expect class_of(car, [Row { class: "a" }, Row { class: "b", axles: :exactly(2) }]) == "a"
}

test "bounds include both of their ends" {
  wheelbase = each(1999, 2000, 3000, 3001)
  row = Row { class: "a", wheelbase_mm: :between(2000, 3000) }
  expect (class_of([down(0), down(u32(wheelbase))], [row]) == "a") == (wheelbase is 2000 | 3000)
}

test "a row doesn't fit a vehicle that lacks a gap or an axle that it lists" {
  car = [down(0), down(2700)]
  expect class_of(car, [Row { class: "a", gaps_mm: [:anything, :anything] }]) is none
  expect class_of(car, [Row { class: "a", wheels: [:anything, :anything, :anything] }]) is none
}

test "odd readings are left for the table to accept or not" {
  (vehicle, refusing) = each(
    ([down(0, 0), down(2700, 0)], Row { class: "a", most_wheels: :at_least(1) }),
    ([down(0, 0), down(2700)], Row { class: "a", wheels: [:at_least(1)] }),
    ([down(0), down(2700, 255)], Row { class: "a", most_wheels: :at_most(254) }),
    ([down(0), down(0)], Row { class: "a", gaps_mm: [:at_least(1)] }),
    ([down(0), down(0xffff_ffff)], Row { class: "a", wheelbase_mm: :at_most(0xffff_fffe) }),
    ([down(0), up(1400)], Row { class: "a", axles: :at_least(2) }),
  )

  expect class_of(vehicle, [Row { class: "a" }]) == "a"
  expect classify(passage_of(vehicle), [refusing]) is :review(:no_row_fits(_))
}

test "lifting an axle can lower the class" {
  front = [down(0), down(3800, 4), down(5600)]
  expect class_of(front + [down(1310), down(1310)]) == "heavy truck"
  expect class_of(front + [up(1310), down(1310)]) == "truck"
}

test "a lifted axle's twin tyres don't affect the class" {
  expect class_of([down(0), up(2500, 4), down(1300)]) == "van"
}

test "different axle counts go to review, even if the extra axle is lifted" {
  car = [down(0), down(2700)]
  longer = car[..] + [each(down(1300), up(1300))]
  expect classify(Passage { plate: "", entry: car, exit: longer }, rows)
    == :review(:counts_differ(2, 3))
  expect classify(Passage { plate: "", entry: longer, exit: [] }, rows)
    == :review(:counts_differ(3, 0))
}

test "a passage with no counted axle goes to review, even if a row takes anything" {
  expect classify(passage_of([]), [Row { class: "a" }]) == :review(:no_axle_counts)
  expect classify(passage_of([up(0)]), [Row { class: "a" }]) == :review(:no_axle_counts)
}

test "a vehicle that no row fits goes to review with its layout" {
  :review(reason) = classify(passage_of([down(0), down(2700)]), []) else panic("it has a class")
  expect "{reason}" == "no row of the table fits wheels [2, 2], gaps [2700] mm, wheelbase 2700 mm"
}

test "the ends of bounds can be equal, but not swapped" {
  expect Bounds.of(:between(3, 3)) is not none
  expect Bounds.of(:between(3, 2)) is none
}

const truck: List<Axle> = [down(0), down(4000, 4), down(1300)]

fn truck_registration(is_liftable: Bool = false) -> Registration {
  :found([
    RegisteredAxle { gap_mm: 0, wheels: 2 },
    RegisteredAxle { gap_mm: 4000, wheels: 4 },
    RegisteredAxle { gap_mm: 1300, wheels: 2, is_liftable },
  ])
}

// The reasons for flagging these reports of the truck.
fn reasons(entry: [Axle], exit: [Axle], tolerance: u32 = 0) -> List<Text> {
  mismatches(Passage { plate: "", entry, exit }, truck_registration(), tolerance)
    .map(flag => "{flag}")
}

test "a vehicle that matches its registration isn't flagged, whatever was in front of it" {
  expect reasons(truck, truck) == []
  expect reasons([down(25_000)][..] + truck[1..], truck) == []
}

test "a plate with no registration is told apart from a lookup that's down" {
  expect mismatches(passage_of(truck), :not_registered) == [:not_registered]
  expect mismatches(passage_of(truck), :unavailable) == [:registration_unavailable]
}

test "a loop with the wrong number of axles is flagged for that alone" {
  car = [down(0), down(2700)]
  expect reasons(car, car) == ["number of axles: 2 at the entry, 2 at the exit, 3 registered"]
  expect reasons(truck, car) == ["number of axles: 3 at the entry, 2 at the exit, 3 registered"]
  expect reasons([], truck) == ["number of axles: 0 at the entry, 3 at the exit, 3 registered"]
}

test "every mismatch at either loop is given once, front first" {
  expect reasons([down(0), down(4100), down(1300)], [down(0, 4), down(4100, 4), up(1300)]) == [
    "wheels on axle 1: 2 at the entry, 4 at the exit, 2 registered",
    "gap before axle 2, in mm: 4100 at the entry, 4100 at the exit, 4000 registered",
    "wheels on axle 2: 2 at the entry, 4 at the exit, 4 registered",
    "axle 3 was lifted, but isn't registered as liftable",
  ]
}

test "one axle's flags are for its gap, its wheels and its lifting, in that order" {
  seen = [down(0), up(4100), down(1300)]
  expect mismatches(passage_of(seen), truck_registration())
    is [:gap(1, _), :wheels(1, _), :lifted(1)]
}

test "a gap may be off by the tolerance, and no more" {
  gap = each(3949, 3950, 4050, 4051)
  seen = [down(0), down(u32(gap), 4), down(1300)]
  expect reasons(seen, truck, 50).is_empty() == (gap is 3950 | 4050)
  expect reasons(truck, seen, 50).is_empty() == (gap is 3950 | 4050)
}

test "with no tolerance set, a gap that's off by a millimetre is flagged" {
  gap = each(3999, 4001)
  passage = passage_of([down(0), down(u32(gap), 4), down(1300)])
  flags: List<Flag> = [:gap(1, Readings { entry: gap, exit: gap, registered: 4000 })]
  expect mismatches(passage, truck_registration()) == flags
  expect assess(passage, rows, _ => truck_registration()).flags == flags
}

test "an axle that's registered as liftable may be up or down" {
  passage = passage_of(truck[..2] + [each(up(1300), down(1300))])
  expect mismatches(passage, truck_registration(is_liftable: true)) == []
}

test "the registration changes the flags, but not the class" {
  (registration, flags) = each(
    (truck_registration(), List<Flag>()),
    (:found([]), [:axle_count(Readings { entry: 3, exit: 3, registered: 0 })]),
    (:not_registered, [:not_registered]),
    (:unavailable, [:registration_unavailable]),
  )

  assessment = assess(passage_of(truck), rows, _ => registration)
  expect assessment.verdict is :classified("truck", _)
  expect assessment.flags == flags
}

test "a passage that goes to review is still checked against its registration" {
  passage = Passage { plate: "AB12", entry: truck, exit: truck[..2] }
  expect assess(passage, rows, _ => truck_registration()) == Assessment {
    verdict: :review(:counts_differ(3, 2)),
    flags: [:axle_count(Readings { entry: 3, exit: 2, registered: 3 })],
  }
}

test "the lookup can wait for a readonly port, which is asked once for the passage's plate" {
  Register.find.answer_next(:timed_out)
  assessment = assess(passage_of(truck), rows, ask_register)
  expect Register.find.calls.size == 1 and Register.find.calls[0].args.plate == "AB12"
  expect assessment.verdict is :classified("truck", _)
  expect assessment.flags == [:registration_unavailable]
}

test "the lookup is asked once, for the plate as it was given, whatever the verdict and answer" {
  (reports, verdict) = each(
    (passage_of(truck), "truck"),
    (Passage { ..passage_of(truck), exit: [] }, "axle counts differ"),
    (passage_of([up(0)]), "no axle was grounded"),
    (passage_of([down(0)]), "no row of the table fits"),
  )

  plate = each("", " ab-12 Ö\n", "W".repeat(1000))
  answer = each(truck_registration(), :not_registered, :unavailable)
  Register.find.answer_next(:ok(answer))
  passage = Passage { ..reports, plate }
  assessment = assess(passage, rows, ask_register)

  expect Register.find.calls.size == 1 and Register.find.calls[0].args.plate == plate
  expect assessment.flags == mismatches(passage, answer)
  match assessment.verdict {
    :classified(class, _) => expect class == verdict
    :review(reason) => expect "{reason}".starts_with(verdict)
  }
}

test "the lookup is asked for each plate in order, even if it's repeated, missing or on a review" {
  trailers =
    each(List<Text>(), ["CAR"], ["FAKE", "SEMI", "DOWN"], ["CAR", "CAR", "", " ab-12 Ö\n", ""])
  passage = Passage { plate: each("CAR", "DOWN"), trailers, entry: rig, exit: rig[..each(4, 5)] }
  plates = [passage.plate] + trailers
  for plate in plates { Register.find.answer_next(:ok(look_up(plate))) }
  assessment = assess(passage, tariff, ask_register, gap_tolerance_mm: 50)
  expect Register.find.calls.map(call => call.args.plate) == plates
  expect assessment == assessed(passage)
}

test "a repeated plate is checked against the answer that it got each time" {
  for plate in ["TRACTOR", "SEMI", "DOWN", "FAKE"] {
    Register.find.answer_next(:ok(look_up(plate)))
  }

  assessment = assess(passage_of(rig, "A", ["B", "B", "B"]), tariff, ask_register)
  expect assessment.flags == [
    :trailer(2, :registration_unavailable),
    :trailer(2, :shared_plate(1)),
    :trailer(3, :not_registered),
    :trailer(3, :shared_plate(1)),
  ]
}
