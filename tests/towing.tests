// Vehicles that tow.
import axles { Assessment, Axle, Counts, Passage, RegisteredAxle, Registration, Row }

// The README's table.
const tariff: List<Row> = [
  Row { class: "car", axles: :exactly(2), most_wheels: :at_most(2) },
  Row { class: "light truck", axles: :exactly(2) },
  Row { class: "heavy truck", axles: :at_least(3) },
]

fn axle(gap_mm: u32, wheels: u8) -> RegisteredAxle { RegisteredAxle { gap_mm, wheels } }

fn look_up(plate: Str) -> Registration {
  match plate {
    "CAR" => :found_with_allowance([axle(0, 2), axle(2700, 2)], 2)
    "TRACTOR" => :found([axle(0, 2), axle(3700, 4)])
    else => :not_registered
  }
}

// A loop's report. The gaps are from the second axle on, and a lifted axle is numbered from 1.
fn report(wheels: [u8], gaps_mm: [u32], lifted: Int? = none) -> List<Axle> {
  List.filled_by(wheels.size, at => Axle {
    gap_mm: if at == 0 { 0 } else { gaps_mm[at - 1] },
    wheels: wheels[at],
    is_grounded: lifted != at + 1,
  })
}

const rig = report([2, 4, 2, 2, 2], [3700, 5600, 1310, 1310])

const rig_verdict =
  "heavy truck: wheels [2, 4, 2, 2, 2], gaps [3700, 5600, 1310, 1310] mm, wheelbase 11920 mm"

// A passage on which both loops report alike.
fn passage_of(seen: [Axle], plate: Str) -> Passage { Passage { plate, entry: seen, exit: seen } }

fn assess(passage: Passage) -> Assessment {
  axles.assess(passage, tariff, look_up, gap_tolerance_mm: 50)
}

fn verdict(passage: Passage) -> Text {
  match assess(passage).verdict {
    :classified(class, layout) => "{class}: {layout}"
    :review(reason) => "for review: {reason}"
  }
}

fn flags(passage: Passage) -> List<Text> { assess(passage).flags.map(flag => "{flag}") }

test "a semi with no trailer's plate is flagged for more axles than its plate allows" {
  (plate, flag) = each(
    ("TRACTOR", "number of axles: 5 at the entry, 5 at the exit, 2 registered"),
    ("CAR", "number of axles: 5 at the entry, 5 at the exit, 2 to 4 expected"),
  )

  expect verdict(passage_of(rig, plate)) == rig_verdict
  expect flags(passage_of(rig, plate)) == [flag]
}

test "a car isn't flagged alone, or with a caravan that's within its allowance" {
  expect flags(passage_of(report([2, 2], [2700]), "CAR")) == []
  expect flags(passage_of(report([2, 2, 2, 2], [2700, 3500, 800], lifted: 4), "CAR")) == []
}

test "loops with different acceptable numbers are both compared" {
  (gaps_mm, expected) = each(
    ([u32(2700), 3500], List<Text>()),
    (
      [1400, 1300],
      ["gap before axle 2, in mm: 2700 at the entry, 1400 at the exit, 2700 registered"],
    ),
  )

  passage = Passage {
    plate: "CAR",
    entry: report([2, 2], [2700]),
    exit: report([2, 2, 2], gaps_mm),
  }

  expect verdict(passage) == "for review: axle counts differ: 2 at the entry, 3 at the exit"
  expect flags(passage) == expected
}

test "the one loop that's within the allowance is compared alone, but not its towed axles" {
  exit = report([2, 4, 6], [2700, 3500], lifted: 3)
  expect flags(Passage { plate: "CAR", entry: report([4], []), exit }) == [
    "number of axles: 1 at the entry, 3 at the exit, 2 to 4 expected",
    "wheels on axle 2: 4 at the exit, 2 registered",
  ]
}

test "a caller can read the limits on the number of axles" {
  expect assess(passage_of(rig, "CAR")).flags
    == [:axle_count_outside(Counts { entry: 5, exit: 5, least: 2, most: 4 })]
}

test "an allowance of 0 is the same as none" {
  registered: List<RegisteredAxle> = [axle(0, 2), axle(3700, 4)]
  passage = passage_of(rig[..each(1..=3)], "")
  expect axles.mismatches(passage, :found_with_allowance(registered, 0))
    == axles.mismatches(passage, :found(registered))
}

test "the largest allowance doesn't overflow" {
  registration = Registration.found_with_allowance([axle(0, 2), axle(3700, 4)], 1 << 56)
  expect axles.mismatches(passage_of(rig, ""), registration) == []
  expect axles.mismatches(passage_of([], ""), registration)
    == [:axle_count_outside(Counts { entry: 0, exit: 0, least: 2, most: (1 << 56) + 2 })]
}
