// Passages on which the two loops report different things.
import axles { Axle, Loop, LoopReading, Passage, Readings, RegisteredAxle, Row }
import ./helpers { down, passage_with, tariff, up, verdict }

const two_rows_of_cars: List<Row> = [
  Row { class: "car", wheelbase_mm: :at_most(3000) },
  Row { class: "car", wheelbase_mm: :at_most(3200) },
]

test "a car that either loop reads as a truck goes to review" {
  car = [down(0), down(2700)]
  misread = [down(0), down(2700, 4)]
  expect verdict(passage_with(misread, car))
    == "for review: the loops disagree: "
      + "light truck at the entry (wheels [2, 4], gaps [2700] mm, wheelbase 2700 mm), "
      + "car at the exit (wheels [2, 2], gaps [2700] mm, wheelbase 2700 mm)"
  expect verdict(passage_with(car, misread))
    == "for review: the loops disagree: "
      + "car at the entry (wheels [2, 2], gaps [2700] mm, wheelbase 2700 mm), "
      + "light truck at the exit (wheels [2, 4], gaps [2700] mm, wheelbase 2700 mm)"
}

test "loops that reach one class by different rows agree, and the layout is the entry's" {
  expect verdict(passage_with([down(0), down(2990)], [down(0), down(3010)]), two_rows_of_cars)
    == "car: wheels [2, 2], gaps [2990] mm, wheelbase 2990 mm"
}

test "with the lookup down, a car that the loops measure differently has either one's layout" {
  passage = Passage { plate: "DOWN", entry: [down(0), down(5400)], exit: [down(0), down(2700)] }
  assessment = axles.assess(passage, tariff, _ => :unavailable, gap_tolerance_mm: 50)
  expect assessment.flags == [:registration_unavailable]
  expect assessment.verdict is :classified("car", layout)
    and layout.in_metres() == "wheels [2, 2], gaps [5.40] m, wheelbase 5.40 m"

  swapped = Passage { ..passage, entry: passage.exit, exit: passage.entry }
  expect axles.classify(swapped, tariff) is :classified("car", layout)
    and layout.in_metres() == "wheels [2, 2], gaps [2.70] m, wheelbase 2.70 m"
}

test "a class at just one loop goes to review" {
  fitting = [down(0), down(3200)]
  too_long = [down(0), down(3201)]
  expect verdict(passage_with(too_long, fitting), two_rows_of_cars)
    == "for review: the loops disagree: "
      + "no class at the entry (wheels [2, 2], gaps [3201] mm, wheelbase 3201 mm), "
      + "car at the exit (wheels [2, 2], gaps [3200] mm, wheelbase 3200 mm)"
  expect verdict(passage_with(fitting, too_long), two_rows_of_cars)
    == "for review: the loops disagree: "
      + "car at the entry (wheels [2, 2], gaps [3200] mm, wheelbase 3200 mm), "
      + "no class at the exit (wheels [2, 2], gaps [3201] mm, wheelbase 3201 mm)"
}

test "with a class at neither loop, no row fits the entry's layout" {
  expect verdict(passage_with([down(0), down(3300)], [down(0), down(3400)]), two_rows_of_cars)
    == "for review: no row of the table fits wheels [2, 2], gaps [3300] mm, wheelbase 3300 mm"
}

test "each loop's gaps span a lifted axle, and the tolerance doesn't excuse a millimetre" {
  rows = [Row { class: "short", wheelbase_mm: :at_most(5250) }, Row { class: "long" }]
  entry = [down(0), up(3900), down(1350, 4)]
  exit = [down(0), down(3900, 4), down(1351, 4)]
  expect verdict(passage_with(entry, exit), rows)
    == "for review: the loops disagree: "
      + "short at the entry (wheels [2, 4], gaps [5250] mm, wheelbase 5250 mm), "
      + "long at the exit (wheels [2, 4], gaps [5251] mm, wheelbase 5251 mm)"
}

test "a caller gets both layouts, each with its class or none" {
  passage = Passage { plate: "AB12", entry: [down(0), down(3201)], exit: [down(0), down(3200)] }
  :review(:loops_disagree(entry, exit)) =
    axles.classify(passage, two_rows_of_cars) else panic("the loops agree")
  expect entry.class is none and entry.layout.gaps_mm == [3201]
  expect exit.class == "car" and exit.layout.gaps_mm == [3200]
}

test "the loops needn't agree on an axle that doesn't count" {
  expect verdict(
    passage_with([down(0), up(1400), down(1300)], [down(0), down(1400, 4), down(1300)])
  ) == "car: wheels [2, 2], gaps [2700] mm, wheelbase 2700 mm"
}

// The flags, in words, for a plate whose registration lists these axles.
fn flags_against(entry: [Axle], exit: [Axle], registered: [RegisteredAxle]) -> List<Text> {
  axles
    .assess(passage_with(entry, exit), tariff, _ => :found(registered), gap_tolerance_mm: 50).flags
    .map(flag => "{flag}")
}

const registered_car: List<RegisteredAxle> = [
  RegisteredAxle { gap_mm: 0, wheels: 2 },
  RegisteredAxle { gap_mm: 2700, wheels: 2 },
]

const registered_truck: List<RegisteredAxle> = [
  RegisteredAxle { gap_mm: 0, wheels: 2 },
  RegisteredAxle { gap_mm: 3900, wheels: 2 },
  RegisteredAxle { gap_mm: 1350, wheels: 4 },
]

test "the exit's miscount doesn't hide a borrowed plate" {
  entry = [down(0), down(4500, 4)]
  exit = [down(0), down(4500, 4), down(900)]
  expect verdict(passage_with(entry, exit))
    == "for review: axle counts differ: 2 at the entry, 3 at the exit"
  expect flags_against(entry, exit, registered_car) == [
    "number of axles: 2 at the entry, 3 at the exit, 2 registered",
    "gap before axle 2, in mm: 4500 at the entry, 2700 registered",
    "wheels on axle 2: 4 at the entry, 2 registered",
  ]
}

test "an honest car that one loop miscounts is flagged for the number alone" {
  expect flags_against([down(0), down(2700)], [down(0), down(4500, 4), down(900)], registered_car)
    == ["number of axles: 2 at the entry, 3 at the exit, 2 registered"]
}

test "after the entry's miscount, the exit is compared with the usual tolerance and order" {
  entry = [down(0), down(5250, 4)]
  exit = [down(0), up(3950), down(1401)]
  expect verdict(passage_with(entry, exit))
    == "for review: axle counts differ: 2 at the entry, 3 at the exit"
  expect flags_against(entry, exit, registered_truck) == [
    "number of axles: 2 at the entry, 3 at the exit, 3 registered",
    "axle 2 was lifted, but isn't registered as liftable",
    "gap before axle 3, in mm: 1401 at the exit, 1350 registered",
    "wheels on axle 3: 2 at the exit, 4 registered",
  ]
}

test "the flags for one loop tell the caller which it was" {
  seen = [down(0), up(3951, 4), down(1350, 4)]
  (source, entry, exit) = each((Loop.entry, seen[..], seen[..1]), (Loop.exit, seen[..1], seen[..]))
  expect axles.mismatches(Passage { plate: "AB12", entry, exit }, :found(registered_truck), 50) == [
    :axle_count(Readings { entry: entry.size, exit: exit.size, registered: 3 }),
    :loop_gap(1, LoopReading { source, seen: 3951, registered: 3900 }),
    :loop_wheels(1, LoopReading { source, seen: 4, registered: 2 }),
    :loop_lifted(1, source),
  ]
}

test "one loop's front gap and liftable axle aren't flagged, nor is what the other saw lifted" {
  registered = [registered_car[0], RegisteredAxle { ..registered_car[1], is_liftable: true }]
  expect flags_against([down(25_000), up(2700)], [up(0)], registered)
    == ["number of axles: 2 at the entry, 1 at the exit, 2 registered"]
}

test "if neither loop has the registered number of axles, that's the only flag" {
  entry = [down(0), down(4500, 4), down(1300, 4)]
  exit = [down(0), down(4500, 4), down(1300, 4), down(900, 4)]
  expect verdict(passage_with(entry, exit))
    == "for review: axle counts differ: 3 at the entry, 4 at the exit"
  expect flags_against(entry, exit, registered_car)
    == ["number of axles: 3 at the entry, 4 at the exit, 2 registered"]
}
