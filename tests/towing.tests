// Vehicles that tow.
import axles { Counts, Passage, Readings, RegisteredAxle, Registration }
import ./helpers { assessed, flags, listed, look_up, passage_of, report, rig, verdict }

const rig_verdict =
  "heavy truck: wheels [2, 4, 2, 2, 2], gaps [3700, 5600, 1310, 1310] mm, wheelbase 11920 mm"

test "a semi with no trailer's plate is flagged for more axles than its plate allows" {
  (plate, flag) = each(
    ("TRACTOR", "number of axles: 5 at the entry, 5 at the exit, 2 registered"),
    ("CAR", "number of axles: 5 at the entry, 5 at the exit, 2 to 4 expected"),
  )

  expect verdict(passage_of(rig, plate)) == rig_verdict
  expect flags(passage_of(rig, plate)) == [flag]
}

test "a car isn't flagged alone, or with a caravan that's within its allowance" {
  expect flags(passage_of(report([2, 2], [2700]), "CAR")) == []
  expect flags(passage_of(report([2, 2, 2, 2], [2700, 3500, 800], lifted: 4), "CAR")) == []
}

test "loops with different acceptable numbers are both compared" {
  (gaps_mm, expected) = each(
    ([u32(2700), 3500], List<Text>()),
    (
      [1400, 1300],
      ["gap before axle 2, in mm: 2700 at the entry, 1400 at the exit, 2700 registered"],
    ),
  )

  passage = Passage {
    plate: "CAR",
    entry: report([2, 2], [2700]),
    exit: report([2, 2, 2], gaps_mm),
  }

  expect verdict(passage) == "for review: axle counts differ: 2 at the entry, 3 at the exit"
  expect flags(passage) == expected
}

test "the one loop that's within the allowance is compared alone, but not its towed axles" {
  exit = report([2, 4, 6], [2700, 3500], lifted: 3)
  expect flags(Passage { plate: "CAR", entry: report([4], []), exit }) == [
    "number of axles: 1 at the entry, 3 at the exit, 2 to 4 expected",
    "wheels on axle 2: 4 at the exit, 2 registered",
  ]
}

test "a caller can read the limits on the number of axles" {
  expect assessed(passage_of(rig, "CAR")).flags
    == [:axle_count_outside(Counts { entry: 5, exit: 5, least: 2, most: 4 })]
}

test "an allowance of 0 is the same as none" {
  registered: List<RegisteredAxle> = [listed(0, 2), listed(3700, 4)]
  passage = passage_of(rig[..each(1..=3)], "")
  expect axles.mismatches(passage, :found_with_allowance(registered, 0))
    == axles.mismatches(passage, :found(registered))
}

test "the largest allowance doesn't overflow" {
  registration = Registration.found_with_allowance([listed(0, 2), listed(3700, 4)], 1 << 56)
  expect axles.mismatches(passage_of(rig, ""), registration) == []
  expect axles.mismatches(passage_of([], ""), registration)
    == [:axle_count_outside(Counts { entry: 0, exit: 0, least: 2, most: (1 << 56) + 2 })]
}

test "a semi on its own plates isn't flagged, and may lift its liftable axle" {
  expect verdict(passage_of(rig, "TRACTOR", ["SEMI"])) == rig_verdict
  expect flags(passage_of(rig, "TRACTOR", ["SEMI"])) == []

  empty =
    passage_of(report([2, 4, 2, 2, 2], [3700, 5600, 1310, 1310], lifted: 3), "TRACTOR", ["SEMI"])
  expect verdict(empty)
    == "heavy truck: wheels [2, 4, 2, 2], gaps [3700, 6910, 1310] mm, wheelbase 11920 mm"
  expect flags(empty) == []
}

test "a semi on a car's plate is flagged for how its tractor differs" {
  expect verdict(passage_of(rig, "CAR", ["SEMI"])) == rig_verdict
  expect flags(passage_of(rig, "CAR", ["SEMI"])) == [
    "gap before axle 2, in mm: 3700 at the entry, 3700 at the exit, 2700 registered",
    "wheels on axle 2: 4 at the entry, 4 at the exit, 2 registered",
  ]
}

test "each trailer's mismatches name it, and number the axles through the whole report" {
  seen = report([2, 4, 2, 2, 2, 4, 2, 2], [3700, 5600, 1361, 1360, 4000, 4800, 3000], lifted: 4)
  passage = passage_of(seen, "TRACTOR", ["SEMI", "DRAWBAR"])
  expect verdict(passage)
    == "heavy truck: wheels [2, 4, 2, 2, 4, 2, 2], "
      + "gaps [3700, 5600, 2721, 4000, 4800, 3000] mm, wheelbase 23821 mm"
  expect flags(passage) == [
    "trailer 1: gap before axle 4, in mm: 1361 at the entry, 1361 at the exit, 1310 registered",
    "trailer 1: axle 4 was lifted, but isn't registered as liftable",
    "trailer 2: wheels on axle 7: 2 at the entry, 2 at the exit, 4 registered",
  ]
  expect assessed(passage).flags[1..] == [
    :trailer(1, :lifted(3)),
    :trailer(2, :wheels(6, Readings { entry: 2, exit: 2, registered: 4 })),
  ]
}

test "only the last vehicle's allowance counts" {
  seen = report([2, 2, 2, 2, 2, 2], [2700, 3500, 1310, 1310, 3000])
  expect flags(passage_of(seen, "CAR", ["SEMI"]))
    == ["number of axles: 6 at the entry, 6 at the exit, 5 registered"]
}

test "a dolly with no plate is flagged ahead of a trailer, unless it's listed as one" {
  seen = report([2, 2, 4, 2, 2, 2], [2700, 3000, 5600, 1310, 1310])
  expect flags(passage_of(seen, "CAR", ["SEMI"]))
    == ["number of axles: 6 at the entry, 6 at the exit, 5 registered"]
  expect flags(passage_of(seen, "CAR", ["our dolly", "SEMI"])) == []
}

test "every missing plate is flagged, and only the vehicles ahead of the first are compared" {
  passage = passage_of(rig, "CAR", ["FAKE", "SEMI", "DOWN"])
  expect verdict(passage) == rig_verdict
  expect flags(passage) == [
    "trailer 1: the plate isn't registered",
    "trailer 3: the registration couldn't be looked up",
    "gap before axle 2, in mm: 3700 at the entry, 3700 at the exit, 2700 registered",
    "wheels on axle 2: 4 at the entry, 4 at the exit, 2 registered",
  ]
}

test "without the towing vehicle's registration, nothing is compared" {
  passage = passage_of(rig, "FAKE", ["SEMI", "DOWN"])
  expect verdict(passage) == rig_verdict
  expect flags(passage)
    == ["the plate isn't registered", "trailer 2: the registration couldn't be looked up"]
}

test "a loop needs at least the axles that are ahead of a missing registration" {
  passage = Passage {
    plate: "TRACTOR",
    trailers: ["SEMI", "DOWN"],
    entry: report([2, 4, 2, 2], [3700, 5600, 1310]),
    exit: report([2, 4, 2, 4, 2], [3700, 5600, 1310, 1310]),
  }

  expect verdict(passage) == "for review: axle counts differ: 4 at the entry, 5 at the exit"
  expect flags(passage) == [
    "trailer 2: the registration couldn't be looked up",
    "number of axles: 4 at the entry, 5 at the exit, at least 5 expected",
    "trailer 1: wheels on axle 4: 4 at the exit, 2 registered",
  ]
  expect assessed(passage).flags[1]
    == :axle_count_outside(Counts { entry: 4, exit: 5, least: 5, most: none })
}

test "one loop's miscount doesn't hide a trailer's mismatches" {
  passage = Passage {
    plate: "TRACTOR",
    trailers: ["SEMI"],
    entry: report([2, 4, 2, 2, 2], [3700, 5600, 1310, 1400], lifted: 5),
    exit: report([2, 4, 2, 2], [3700, 5600, 1310]),
  }

  expect verdict(passage) == "for review: axle counts differ: 5 at the entry, 4 at the exit"
  expect flags(passage) == [
    "number of axles: 5 at the entry, 4 at the exit, 5 registered",
    "trailer 1: gap before axle 5, in mm: 1400 at the entry, 1310 registered",
    "trailer 1: axle 5 was lifted, but isn't registered as liftable",
  ]
}

test "a trailer that's given no registration couldn't be looked up, and spare ones are ignored" {
  passage = passage_of(rig, "TRACTOR", ["SEMI"])
  tractor = look_up("TRACTOR")
  expect axles.mismatches(passage, tractor) == [:trailer(1, :registration_unavailable)]
  expect axles.mismatches(passage, tractor, trailers: [look_up("SEMI")]) == []

  spare = look_up(each("DRAWBAR", "FAKE", "DOWN"))
  expect axles.mismatches(passage, tractor, trailers: [look_up("SEMI"), spare]) == []
}

test "a caravan that shows its car's plate isn't flagged, whatever registration it's given" {
  passage = passage_of(report([2, 2, 2], [2700, 3500]), "CAR", ["CAR"])
  expect flags(passage) == []
  expect axles.mismatches(passage, look_up("CAR")) == []

  given = look_up(each("CAR", "SEMI", "FAKE", "DOWN"))
  expect axles.mismatches(passage, look_up("CAR"), trailers: [given]) == []
}

test "a plate that's spelled differently isn't the towing vehicle's" {
  passage = passage_of(report([2, 2, 2], [2700, 3500]), "CAR", [each("car", "CAR ", "CA", "")])
  expect flags(passage) == ["trailer 1: the plate isn't registered"]
}

test "trouble with the towing vehicle's plate is flagged once, though a trailer shows it too" {
  (plate, flag) =
    each(("DOWN", "the registration couldn't be looked up"), ("FAKE", "the plate isn't registered"))

  expect flags(passage_of(report([2, 2, 2], [2700, 3500]), plate, [plate])) == [flag]
}

test "a trailer with the towing vehicle's plate adds no registered axles, and no allowance" {
  expect flags(passage_of(report([2, 4, 2, 4], [3700, 5000, 3700]), "TRACTOR", ["TRACTOR"]))
    == ["number of axles: 4 at the entry, 4 at the exit, 2 registered"]

  seen = report([2, 2, 2, 2, 2, 2], [2700, 3500, 1310, 1310, 3000])
  expect flags(passage_of(seen, "CAR", ["SEMI", "CAR"]))
    == ["number of axles: 6 at the entry, 6 at the exit, 5 registered"]
}

test "a trailer keeps its number behind one with the towing vehicle's plate" {
  seen = report([2, 4, 2, 4, 2], [3700, 5600, 1310, 1310])
  expect flags(passage_of(seen, "TRACTOR", ["TRACTOR", "SEMI", "TRACTOR"]))
    == ["trailer 2: wheels on axle 4: 4 at the entry, 4 at the exit, 2 registered"]
}

const two_semis = report([2, 4, 2, 2, 2, 8, 2, 2], [3700, 5600, 1310, 1310, 5000, 1310, 1310])

test "a trailer with an earlier trailer's plate is flagged, and still compared" {
  expect flags(passage_of(two_semis, "TRACTOR", ["SEMI", "SEMI"])) == [
    "trailer 2: the plate is also on trailer 1",
    "trailer 2: wheels on axle 6: 8 at the entry, 8 at the exit, 2 registered",
  ]
}

test "two dollies are flagged for sharing a name, though each is as it's registered" {
  seen = report([2, 4, 4, 4], [3700, 3000, 3000])
  expect flags(passage_of(seen, "TRACTOR", ["our dolly", "our dolly"]))
    == ["trailer 2: the plate is also on trailer 1"]
}

test "a shared plate names the first trailer that has it, after the flag for its lookup" {
  expect flags(passage_of(two_semis, "TRACTOR", ["FAKE", "SEMI", "FAKE", "FAKE"])) == [
    "trailer 1: the plate isn't registered",
    "trailer 3: the plate isn't registered",
    "trailer 3: the plate is also on trailer 1",
    "trailer 4: the plate isn't registered",
    "trailer 4: the plate is also on trailer 1",
  ]
}

test "a shared plate is flagged though nothing is compared, unless it's the towing vehicle's" {
  expect flags(passage_of(two_semis, "DOWN", ["DOWN", "SEMI", "DOWN", "SEMI", "semi"])) == [
    "the registration couldn't be looked up",
    "trailer 4: the plate is also on trailer 2",
    "trailer 5: the plate isn't registered",
  ]
}
