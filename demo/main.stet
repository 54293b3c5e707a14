// A program that uses the package, on six passages under one gantry.
import axles { Axle, Bounds, Passage, RegisteredAxle, Registration, Row }

// Every row asks for two real axles in front, so that a faulty reading of them goes to review.
const real_wheels: List<Bounds> = [:at_least(1), :at_least(1)]
const real_gap: List<Bounds> = [:at_least(500)]

const tariff: List<Row> = [
  Row {
    class: "motorcycle",
    axles: :exactly(2),
    most_wheels: :exactly(1),
    wheels: real_wheels,
    gaps_mm: real_gap,
  },
  Row {
    class: "car",
    axles: :exactly(2),
    most_wheels: :exactly(2),
    wheels: real_wheels,
    gaps_mm: real_gap,
  },
  Row {
    class: "car and trailer",
    axles: :between(3, 4),
    most_wheels: :exactly(2),
    wheels: real_wheels,
    gaps_mm: [:between(500, 3200)],
  },
  Row { class: "light truck", axles: :exactly(2), wheels: real_wheels, gaps_mm: real_gap },
  Row { class: "heavy truck", axles: :at_least(3), wheels: real_wheels, gaps_mm: real_gap },
]

// Stands for a local copy of the vehicle register. README.md shows how to ask a remote one.
fn look_up(plate: Str) -> Registration {
  match plate {
    "CAR 1" =>
      :found([RegisteredAxle { gap_mm: 0, wheels: 2 }, RegisteredAxle { gap_mm: 2700, wheels: 2 }])
    "TRK 7" => :found([
      RegisteredAxle { gap_mm: 0, wheels: 2 },
      RegisteredAxle { gap_mm: 3900, wheels: 2, is_liftable: true },
      RegisteredAxle { gap_mm: 1350, wheels: 4 },
    ])
    else => :not_registered
  }
}

fn grounded(gap_mm: u32, wheels: u8) -> Axle { Axle { gap_mm, wheels, is_grounded: true } }
fn lifted(gap_mm: u32, wheels: u8) -> Axle { Axle { gap_mm, wheels, is_grounded: false } }

fn show(story: Str, plate: Str, entry: [Axle], exit: [Axle]) {
  assessment = axles.assess(Passage { plate, entry, exit }, tariff, look_up, gap_tolerance_mm: 50)
  Console.print("{plate}, {story}")
  match assessment.verdict {
    :classified(class, layout) => Console.print("  {class}: {layout}")
    :review(reason) => Console.print("  for review: {reason}")
  }

  for flag in assessment.flags { Console.print("  flag: {flag}") }
}

fn main() {
  car = [grounded(0, 2), grounded(2710, 2)]
  loaded = [grounded(0, 2), grounded(3900, 2), grounded(1350, 4)]
  empty = [grounded(0, 2), lifted(3900, 2), grounded(1350, 4)]

  show("as registered", "CAR 1", car, car)
  show("with every axle down", "TRK 7", loaded, loaded)
  show("lowering an axle under the gantry", "TRK 7", empty, loaded)
  show("on a truck that borrowed the plate", "CAR 1", loaded, loaded)
  show("with an axle that the exit missed", "TRK 7", loaded, loaded[..2])
  show("unknown to the register", "NEW 9", car, car)
}
