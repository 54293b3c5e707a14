// Shows a layout in metres, for a driver to read.

part of axles

// The number of decimal places that a length is shown with.
pub type Places = Int where 1 <= it <= 3

// Returns text such as "wheels [2, 2, 4], gaps [3.91, 1.34] m, wheelbase 5.25 m". Lengths are
// rounded to the nearest, and a half goes up, except where the gaps then wouldn't add up to the
// wheelbase. There, as few gaps as it takes are rounded the other way.
pub fn Layout.in_metres(self, places: Places = 2) -> Text {
  unit_mm = last_place_mm(places)
  wheelbase = round_to_nearest(@wheelbase_mm, unit_mm)
  gaps = round_to_total(@gaps_mm, unit_mm, wheelbase).map(gap => with_point(gap, places)).join(", ")
  "wheels {@wheels.map(Int)}, gaps [{gaps}] m, wheelbase {with_point(wheelbase, places)} m"
}

// What 1 in the last place stands for. Rounded lengths are counted in these units.
table last_place_mm(places: Places) -> Int {
  1 => 100
  2 => 10
  3 => 1
}

fn round_to_nearest(length_mm: Int, unit_mm: Int) -> Int {
  length_mm / unit_mm + Int(length_mm % unit_mm * 2 >= unit_mm)
}

// Rounds each gap up or down, so that they add up to the total. Those with the largest remainders
// go up, the front one first on a tie. So if rounding each to the nearest adds up, this does that.
fn round_to_total(gaps_mm: [Int], unit_mm: Int, total: Int) -> List<Int> {
  remainders = gaps_mm.map(gap => gap % unit_mm)
  going_up = total - gaps_mm.sum(gap => gap / unit_mm)

  // Every remainder above the cutoff goes up, and so do the first few that equal it.
  var cutoff = unit_mm - 1
  while remainders.count(remainder => remainder >= cutoff) < going_up { cutoff -= 1 }
  var ties_going_up = going_up - remainders.count(remainder => remainder > cutoff)

  var rounded = List<Int>()
  for at, remainder in remainders {
    wins_tie = remainder == cutoff and ties_going_up > 0
    if wins_tie { ties_going_up -= 1 }
    rounded.push(gaps_mm[at] / unit_mm + Int(remainder > cutoff or wins_tie))
  }

  rounded
}

// Writes 391 as "3.91", if there are 2 places.
fn with_point(units: Int, places: Places) -> Text {
  per_metre = 1000 / last_place_mm(places)
  "{units / per_metre}.{(units % per_metre).zero_pad(places)}"
}
