// What the tests share.
import axles { Assessment, Axle, Passage, RegisteredAxle, Registration, Row, Verdict }

pub fn down(gap_mm: u32, wheels: u8 = 2) -> Axle { Axle { gap_mm, wheels, is_grounded: true } }
pub fn up(gap_mm: u32, wheels: u8 = 2) -> Axle { Axle { gap_mm, wheels, is_grounded: false } }

// A loop's report. The gaps are from the second axle on, and a lifted axle is numbered from 1.
pub fn report(wheels: [u8], gaps_mm: [u32], lifted: Int? = none) -> List<Axle> {
  List.filled_by(wheels.size, at => Axle {
    gap_mm: if at == 0 { 0 } else { gaps_mm[at - 1] },
    wheels: wheels[at],
    is_grounded: lifted != at + 1,
  })
}

// A tractor with its semi-trailer.
pub const rig = report([2, 4, 2, 2, 2], [3700, 5600, 1310, 1310])

// A passage on which both loops report alike.
pub fn passage_of(seen: [Axle], plate: Str = "AB12", trailers: [Text] = []) -> Passage {
  Passage { plate, entry: seen, exit: seen, trailers }
}

// A passage on which each loop makes its own report.
pub fn passage_with(entry: [Axle], exit: [Axle]) -> Passage {
  Passage { plate: "AB12", entry, exit }
}

// The README's first table. test/first_table.sh checks that the two are the same.
pub const tariff: List<Row> = [
  Row {
    class: "car",
    axles: :exactly(2),
    most_wheels: :at_most(2),
    wheels: [:at_least(1), :at_least(1)],
    gaps_mm: [:at_least(500)],
  },
  Row {
    class: "car with trailer",
    axles: :between(3, 4),
    most_wheels: :at_most(2),
    wheels: [:at_least(1), :at_least(1)],
    gaps_mm: [:between(500, 3200)],
  },
  Row {
    class: "light truck",
    axles: :exactly(2),
    wheels: [:at_least(1), :at_least(1)],
    gaps_mm: [:at_least(500)],
  },
  Row {
    class: "heavy truck",
    axles: :at_least(3),
    wheels: [:at_least(1), :at_least(1)],
    gaps_mm: [:at_least(500)],
  },
]

pub fn listed(gap_mm: u32, wheels: u8) -> RegisteredAxle { RegisteredAxle { gap_mm, wheels } }

pub fn look_up(plate: Str) -> Registration {
  match plate {
    "CAR" => :found_with_allowance([listed(0, 2), listed(2700, 2)], 2)
    "TRACTOR" => :found([listed(0, 2), listed(3700, 4)])
    "SEMI" => :found([
      RegisteredAxle { ..listed(0, 2), is_liftable: true },
      listed(1310, 2),
      listed(1310, 2),
    ])
    "DRAWBAR" => :found_with_allowance([listed(0, 4), listed(4800, 4)], 1)
    "our dolly" => :found([listed(0, 4)])
    "DOWN" => :unavailable
    else => :not_registered
  }
}

pub fn assessed(passage: Passage, rows: [Row] = tariff) -> Assessment {
  axles.assess(passage, rows, look_up, gap_tolerance_mm: 50)
}

pub fn verdict(passage: Passage, rows: [Row] = tariff) -> Text {
  in_words(assessed(passage, rows).verdict)
}

pub fn flags(passage: Passage) -> List<Text> { assessed(passage).flags.map(flag => "{flag}") }

// A verdict, as the README's first example prints it.
pub fn in_words(given: Verdict) -> Text {
  match given {
    :classified(class, layout) => "{class}: {layout}"
    :review(reason) => "for review: {reason}"
  }
}
