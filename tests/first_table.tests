// Callers copy the README's first table, so this checks what it charges.
import axles
import ./helpers { passage_of, report, tariff }

// The gaps are from the second axle on.
fn class_of(wheels: [u8], gaps_mm: [u32]) -> Text {
  match axles.classify(passage_of(report(wheels, gaps_mm)), tariff) {
    :classified(class, _) => class
    :review(:no_row_fits(_)) => "no row fits"
    :review(reason) => "{reason}"
  }
}

test class_of {
  [2, 2, 2], [3200, 3500] => "car with trailer"
  [2, 2, 2], [3201, 3500] => "heavy truck"
  [2, 2], [500]           => "car"
  [2, 2], [499]           => "no row fits"
  [0, 0], [0]             => "no row fits"
  [2, 0], [2700]          => "no row fits"
  [0, 4, 4], [3900, 1350] => "no row fits"
}

// What a vehicle should pay, in plain words.
fn fair_class(wheels: [u8], gaps_mm: [u32]) -> Text {
  if wheels.size < 2 or wheels[..2].has(0) or gaps_mm[0] < 500 { return "no row fits" }

  is_light = wheels.all(count => count <= 2)
  if wheels.size == 2 {
    return if is_light { "car" } else { "light truck" }
  }

  if wheels.size <= 4 and is_light and gaps_mm[0] <= 3200 { return "car with trailer" }
  "heavy truck"
}

test "every vehicle on either side of a bound gets its fair class" {
  wheels = List.filled_by(each(1..=5), _ => u8(each(0..=3)))
  for first_mm in [u32(0), 499, 500, 3200, 3201, 0xffff_ffff] {
    for later_mm in [u32(0), 3500] {
      gaps_mm = List.filled_by(wheels.size - 1, at => if at == 0 { first_mm } else { later_mm })
      expect class_of(wheels, gaps_mm) == fair_class(wheels, gaps_mm)
    }
  }
}
