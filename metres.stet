// Shows a layout in metres, for a driver to read.

part of axles

// The number of decimal places that a length is shown with.
pub type Places = Int where 1 <= it <= 3

// Returns text such as "wheels [2, 2, 4], gaps [3.91, 1.34] m, wheelbase 5.25 m". Lengths are
// rounded to the nearest, and a half goes up, except where the gaps then wouldn't add up to the
// wheelbase. There, as few gaps as it takes are rounded the other way.
pub fn Layout.in_metres(self, places: Places = 2) -> Text {
  claim any gaps: List<Int> {
    result == metres_text(@wheels, gaps, places) and is_rounding_of(gaps, self, places)
  }

  unit_mm = last_place_mm(places)
  wheelbase = round_to_nearest(@wheelbase_mm, unit_mm)
  gaps = round_to_total(@gaps_mm, unit_mm, wheelbase)
  listed = gaps.map(gap => with_point(gap, places)).join(", ")
  wheels = @wheels.map(count => "{Int(count)}").join(", ")
  prove wheels == @wheels.map(count => signed_decimal(count)).join(", ")
  "wheels [{wheels}], gaps [{listed}] m, wheelbase {with_point(wheelbase, places)} m"
}

// What 1 in the last place stands for. Rounded lengths are counted in these units.
table last_place_mm(places: Places) -> Int {
  1 => 100
  2 => 10
  3 => 1
}

fn round_to_nearest(length_mm: Int, unit_mm: Int) -> Int {
  length_mm / unit_mm + Int(length_mm % unit_mm * 2 >= unit_mm)
}

// Rounds each gap up or down, so that they add up to the total. Those with the largest remainders
// go up, the front one first on a tie. So if rounding each to the nearest adds up, this does that.
fn round_to_total(gaps_mm: [Int], unit_mm: Int, total: Int) -> List<Int> {
  proved require unit_mm is 1 | 10 | 100, every gap in gaps_mm { gap >= 0 }
  proved require total == nearest(gaps_mm.sum(), unit_mm)
  claim result.size == gaps_mm.size and result.sum() == total
  claim every at, gap in result { gap >= 0 and (gap * unit_mm - gaps_mm[at]).abs() < unit_mm }
  claim if gaps_mm.sum(gap => nearest(gap, unit_mm)) == total {
    every at, gap in result { gap == nearest(gaps_mm[at], unit_mm) }
  }

  remainders = gaps_mm.map(gap => gap % unit_mm)
  going_up = total - gaps_mm.sum(gap => gap / unit_mm)
  spec half = (unit_mm + 1) / 2
  proof remainders_make_up_the_rest(gaps_mm, unit_mm)
  prove 0 <= going_up <= remainders.count(remainder => remainder >= 1) by { cases unit_mm }

  // Every remainder above the cutoff goes up, and so do the first few that equal it. A remainder of
  // 0 never has to.
  var cutoff = unit_mm - 1
  while cutoff > 1 and remainders.count(remainder => remainder >= cutoff) < going_up {
    invariant min(1, unit_mm - 1) <= cutoff < unit_mm
    invariant cutoff == unit_mm - 1 or remainders.count(remainder => remainder > cutoff) < going_up

    cutoff -= 1
  }

  var ties_going_up = going_up - remainders.count(remainder => remainder > cutoff)
  prove 0 <= ties_going_up <= remainders.count(remainder => remainder == cutoff)

  // If the nearest gaps add up, those that go up here are just the ones at a half or more.
  spec nearest_adds_up = going_up == remainders.count(remainder => remainder >= half)
  prove if nearest_adds_up and unit_mm > 1 {
    cutoff >= half
      and ties_going_up == remainders.count(remainder => remainder == cutoff)
      and every remainder in remainders { not (half <= remainder < cutoff) }
  }

  var rounded = List<Int>()
  for at, remainder in remainders {
    invariant rounded.size == at
    invariant 0 <= ties_going_up <= remainders[at..].count(later => later == cutoff)
    invariant if cutoff == 0 { ties_going_up == 0 }
    invariant rounded.sum() + ties_going_up + remainders[at..].count(later => later > cutoff)
      == gaps_mm[..at].sum(gap => gap / unit_mm) + going_up
    invariant every i, gap in rounded {
      gap == gaps_mm[i] / unit_mm or (gap == gaps_mm[i] / unit_mm + 1 and remainders[i] > 0)
    }

    invariant if nearest_adds_up and unit_mm > 1 {
      ties_going_up == remainders[at..].count(later => later == cutoff)
        and every i, gap in rounded { gap == gaps_mm[i] / unit_mm + Int(remainders[i] >= half) }
    }

    wins_tie = remainder == cutoff and ties_going_up > 0
    if wins_tie { ties_going_up -= 1 }
    rounded.push(gaps_mm[at] / unit_mm + Int(remainder > cutoff or wins_tie))
  }

  rounded
}

// Rounding every gap down leaves less than a unit for each gap that has a remainder. So the total
// can be reached without moving a gap that's exact, or any gap by more than one.
proof fn remainders_make_up_the_rest(gaps_mm: [Int], unit_mm: Int) {
  spec remainders = gaps_mm.map(gap => gap % unit_mm)
  spec rounded_down = gaps_mm.sum(gap => gap / unit_mm)

  require unit_mm is 1 | 10 | 100, every gap in gaps_mm { gap >= 0 }

  claim gaps_mm.sum() == rounded_down * unit_mm + remainders.sum()
  claim 0 <= remainders.sum() <= remainders.count(remainder => remainder >= 1) * unit_mm
  claim gaps_mm.sum(gap => nearest(gap, unit_mm))
    == rounded_down + remainders.count(remainder => remainder >= (unit_mm + 1) / 2)

  if not gaps_mm.is_empty() {
    remainders_make_up_the_rest(gaps_mm[..gaps_mm.size - 1], unit_mm)
  }
}

// Writes 391 as "3.91", if there are 2 places.
fn with_point(units: Int, places: Places) -> Text {
  claim if units >= 0 { result == fixed_point_text(units, places) }

  per_metre = 1000 / last_place_mm(places)
  "{units / per_metre}.{(units % per_metre).zero_pad(places)}"
}

// The claims are written in terms of these definitions, which are never compiled. Their `gaps` are
// in units of the last place.

// The text that shows these wheels and gaps, with the gaps' sum as the wheelbase.
pub spec fn metres_text(wheels: [u8], gaps: [Int], places: Places) -> [u8] {
  "wheels [".bytes
    + wheels.map(count => signed_decimal(count)).join(", ")
    + "], gaps [".bytes
    + gaps.map(gap => fixed_point_text(gap, places)).join(", ")
    + "] m, wheelbase ".bytes
    + fixed_point_text(gaps.sum(), places)
    + " m".bytes
}

// Whether these gaps add up to the nearest wheelbase, each is off by less than a unit, and they're
// the nearest ones if those add up.
pub spec fn is_rounding_of(gaps: [Int], layout: Layout, places: Places) -> Bool {
  unit_mm = 10.power(3 - places)
  gaps.size == layout.gaps_mm.size
    and gaps.sum() == nearest(layout.wheelbase_mm, unit_mm)
    and (every at, gap in gaps { (gap * unit_mm - layout.gaps_mm[at]).abs() < unit_mm })
    and if layout.gaps_mm.sum(gap => nearest(gap, unit_mm)) == gaps.sum() {
      every at, gap in gaps { gap == nearest(layout.gaps_mm[at], unit_mm) }
    }
}

// The whole number of units that's nearest to a length. A half goes up.
pub spec fn nearest(length_mm: Int, unit_mm: Int) -> Int {
  if unit_mm > 0 { (2 * length_mm + unit_mm) / (2 * unit_mm) } else { 0 }
}
