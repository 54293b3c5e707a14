// Passages on which several rules meet, or a value is at the end of its range.
import axles { Passage, Registration, Row }
import ./helpers { flags, listed, look_up, passage_of, report, verdict }

// The usual register, with two odd vehicles, and a semi-trailer that can't lift any axle.
fn look_up_odd(plate: Str) -> Registration {
  match plate {
    "SEMI" => :found([listed(0, 2), listed(1310, 2), listed(1310, 2)])
    "BARE" => :found([])
    "WIDE" => :found([listed(0, 2), listed(4294967295, 2)])
    else => look_up(plate)
  }
}

fn odd_flags(passage: Passage, tolerance: u32 = 50) -> List<Text> {
  axles.assess(passage, [], look_up_odd, tolerance).flags.map(flag => "{flag}")
}

test "the flags for plates, for the number of axles and for one loop's axles come in that order" {
  exit = report([2, 4, 2, 2, 2, 2, 4, 2], [3700, 5600, 1310, 1310, 5000, 1361, 1310], lifted: 7)
  passage = Passage {
    plate: "TRACTOR",
    trailers: ["SEMI", "TRACTOR", "SEMI", "DOWN"],
    entry: exit[..7],
    exit,
  }

  expect odd_flags(passage) == [
    "trailer 3: the plate is also on trailer 1",
    "trailer 4: the registration couldn't be looked up",
    "number of axles: 7 at the entry, 8 at the exit, at least 8 expected",
    "trailer 3: gap before axle 7, in mm: 1361 at the exit, 1310 registered",
    "trailer 3: wheels on axle 7: 4 at the exit, 2 registered",
    "trailer 3: axle 7 was lifted, but isn't registered as liftable",
  ]
}

test "a registration with no axles is still a vehicle, at the back or at the front" {
  expect odd_flags(passage_of(report([2, 2, 2], [2700, 3500]), "CAR", ["BARE"]))
    == ["number of axles: 3 at the entry, 3 at the exit, 2 registered"]
  expect odd_flags(passage_of(report([4, 2, 2], [1310, 1310]), "BARE", ["SEMI"]))
    == ["trailer 1: wheels on axle 1: 4 at the entry, 4 at the exit, 2 registered"]
}

test "an empty plate is a plate like any other" {
  seen = report([2, 2], [2700])
  expect flags(passage_of(seen, "CAR", ["", ""])) == [
    "trailer 1: the plate isn't registered",
    "trailer 2: the plate isn't registered",
    "trailer 2: the plate is also on trailer 1",
  ]
  expect flags(passage_of(seen, "", ["", ""])) == ["the plate isn't registered"]
}

test "the largest tolerance covers the widest difference, whether one loop is compared or both" {
  both = passage_of(report([2, 2], [0]), "WIDE")
  expect odd_flags(both, 4294967295) == []

  one = Passage { ..both, exit: [] }
  miscount = "number of axles: 2 at the entry, 0 at the exit, 2 registered"
  expect odd_flags(one, 4294967295) == [miscount]
  expect odd_flags(one, 4294967294)
    == [miscount, "gap before axle 2, in mm: 0 at the entry, 4294967295 registered"]
}

test "axles that are each lifted at just one loop are all flagged, and none counts" {
  passage = Passage {
    plate: "CAR",
    entry: report([2, 2], [2700], lifted: 1),
    exit: report([2, 2], [2700], lifted: 2),
  }

  expect verdict(passage) == "for review: no axle was grounded at both the entry and the exit"
  expect flags(passage) == [
    "axle 1 was lifted, but isn't registered as liftable",
    "axle 2 was lifted, but isn't registered as liftable",
  ]
}

test "classes that are spelled differently disagree, though both loops are within the tolerance" {
  rows = [Row { class: "car", wheelbase_mm: :at_most(2700) }, Row { class: "Car" }]
  passage = Passage { plate: "CAR", entry: report([2, 2], [2690]), exit: report([2, 2], [2710]) }
  expect flags(passage) == []
  expect verdict(passage, rows)
    == "for review: the loops disagree: "
      + "car at the entry (wheels [2, 2], gaps [2690] mm, wheelbase 2690 mm), "
      + "Car at the exit (wheels [2, 2], gaps [2710] mm, wheelbase 2710 mm)"
}
