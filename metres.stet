// Shows a layout in metres, for a driver to read.

part of axles

// The number of decimal places that a length is shown with.
pub type Places = Int where 1 <= it <= 3

// Returns text such as "wheels [2, 2, 4], gaps [3.91, 1.34] m, wheelbase 5.25 m". Lengths are
// rounded to the nearest, and a half goes up, except where the gaps then wouldn't add up to the
// wheelbase. There, as few gaps as it takes are rounded the other way.
pub fn Layout.in_metres(self, places: Places = 2) -> Text {
  claim any gaps: List<Int> {
    result == metres_text(@wheels, gaps, places) and is_rounding_of(gaps, self, places)
  }

  unit_mm = last_place_mm(places)
  wheelbase = round_to_nearest(@wheelbase_mm, unit_mm)
  gaps = round_to_total(@gaps_mm, unit_mm, wheelbase)
  listed = gaps.map(gap => with_point(gap, places)).join(", ")
  wheels = wheels_text(@wheels)
  "wheels {wheels}, gaps [{listed}] m, wheelbase {with_point(wheelbase, places)} m"
}

// What 1 in the last place stands for. Rounded lengths are counted in these units.
table last_place_mm(places: Places) -> Int {
  1 => 100
  2 => 10
  3 => 1
}

fn round_to_nearest(length_mm: Int, unit_mm: Int) -> Int {
  length_mm / unit_mm + Int(length_mm % unit_mm * 2 >= unit_mm)
}

// Rounds each gap up or down, so that they add up to the total. Those with the largest remainders
// go up, the front one first on a tie. So if rounding each to the nearest adds up, this does that.
fn round_to_total(gaps_mm: [Int], unit_mm: Int, total: Int) -> List<Int> {
  proved require unit_mm is 1 | 10 | 100, every gap in gaps_mm { gap >= 0 }
  proved require total == nearest(gaps_mm.sum(), unit_mm)
  claim result.size == gaps_mm.size and result.sum() == total
  claim every at, gap in result { gap >= 0 and (gap * unit_mm - gaps_mm[at]).abs() < unit_mm }
  claim if gaps_mm.sum(gap => nearest(gap, unit_mm)) == total {
    every at, gap in result { gap == nearest(gaps_mm[at], unit_mm) }
  }

  remainders = gaps_mm.map(gap => gap % unit_mm)
  going_up = total - gaps_mm.sum(gap => gap / unit_mm)
  proof remainders_make_up_the_rest(gaps_mm, unit_mm)

  cutoff = find_cutoff(remainders, unit_mm, going_up)
  ties = going_up - remainders.count(remainder => remainder > cutoff)
  proof count_splits_at(cutoff, remainders)
  proof cutoff_agrees_with_half(cutoff, (unit_mm + 1) / 2, remainders, unit_mm)
  round_at_cutoff(gaps_mm, remainders, unit_mm, cutoff, ties)
}

// Returns the highest remainder that at least `going_up` of them reach. It's never 0, so an exact
// gap never moves, unless the unit is 1 mm and they're all exact.
fn find_cutoff(remainders: [Int], unit_mm: Int, going_up: Int) -> Int {
  proved require unit_mm is 1 | 10 | 100, every remainder in remainders { remainder < unit_mm }
  proved require 0 <= going_up <= remainders.count(remainder => remainder >= 1)
  claim min(1, unit_mm - 1) <= result < unit_mm
  claim going_up <= remainders.count(remainder => remainder >= result)
  claim going_up >= remainders.count(remainder => remainder > result)
  claim result == unit_mm - 1 or remainders.count(remainder => remainder > result) < going_up

  var cutoff = unit_mm - 1
  while cutoff > 1 and remainders.count(remainder => remainder >= cutoff) < going_up { cutoff -= 1 }

  cutoff
}

// Rounds up each gap whose remainder is above the cutoff, and the first `ties` whose remainder
// equals it. The rest go down.
fn round_at_cutoff(
  gaps_mm: [Int],
  remainders: [Int],
  unit_mm: Int,
  cutoff: Int,
  ties: Int,
) -> List<Int> {
  spec tied = remainders.count(remainder => remainder == cutoff)

  proved require unit_mm is 1 | 10 | 100, remainders.size == gaps_mm.size, 0 <= ties <= tied
  claim result.size == gaps_mm.size
  claim result.sum()
    == gaps_mm.sum(gap => gap / unit_mm) + remainders.count(remainder => remainder > cutoff) + ties
  claim every at, gap in result {
    may_rise(gap - gaps_mm[at] / unit_mm, remainders[at], cutoff, ties, tied)
  }

  var rounded = List<Int>(), ties_left = ties
  for at, remainder in remainders {
    invariant ties_left == max(0, ties - remainders[..at].count(earlier => earlier == cutoff))
    invariant rounded.sum() + ties_left
      == gaps_mm[..at].sum(gap => gap / unit_mm)
        + remainders[..at].count(earlier => earlier > cutoff)
        + ties

    wins_tie = remainder == cutoff and ties_left > 0
    if wins_tie { ties_left -= 1 }
    rounded.push(gaps_mm[at] / unit_mm + Int(remainder > cutoff or wins_tie))
  }

  rounded
}

// Writes the wheels as the text in millimetres does. The claim spells that out as a join, which the
// proof of in_metres needs and doesn't find by itself.
fn wheels_text(wheels: [u8]) -> Text {
  claim result == "[".bytes + wheels.map(count => signed_decimal(count)).join(", ") + "]".bytes

  "{wheels.map(Int)}"
}

// Writes 391 as "3.91", if there are 2 places.
fn with_point(units: Int, places: Places) -> Text {
  claim if units >= 0 { result == fixed_point_text(units, places) }

  per_metre = 1000 / last_place_mm(places)
  "{units / per_metre}.{(units % per_metre).zero_pad(places)}"
}

// The claims are written in terms of these definitions, which are never compiled. Their `gaps` are
// in units of the last place.

// The text that shows these wheels and gaps, with the gaps' sum as the wheelbase.
pub spec fn metres_text(wheels: [u8], gaps: [Int], places: Places) -> [u8] {
  "wheels [".bytes
    + wheels.map(count => signed_decimal(count)).join(", ")
    + "], gaps [".bytes
    + gaps.map(gap => fixed_point_text(gap, places)).join(", ")
    + "] m, wheelbase ".bytes
    + fixed_point_text(gaps.sum(), places)
    + " m".bytes
}

// Whether these gaps add up to the nearest wheelbase, each is off by less than a unit, and they're
// the nearest ones if those add up.
pub spec fn is_rounding_of(gaps: [Int], layout: Layout, places: Places) -> Bool {
  unit_mm = 10.power(3 - places)
  gaps.size == layout.gaps_mm.size
    and gaps.sum() == nearest(layout.wheelbase_mm, unit_mm)
    and (every at, gap in gaps { (gap * unit_mm - layout.gaps_mm[at]).abs() < unit_mm })
    and if layout.gaps_mm.sum(gap => nearest(gap, unit_mm)) == gaps.sum() {
      every at, gap in gaps { gap == nearest(layout.gaps_mm[at], unit_mm) }
    }
}

// Whether a gap with this remainder may go up by `rise`, when `ties` of the `tied` at the cutoff
// do.
spec fn may_rise(rise: Int, remainder: Int, cutoff: Int, ties: Int, tied: Int) -> Bool {
  if remainder != cutoff { return rise == Int(remainder > cutoff) }
  (rise == 1 and ties > 0) or (rise == 0 and ties < tied)
}

// The whole number of units that's nearest to a length. A half goes up.
pub spec fn nearest(length_mm: Int, unit_mm: Int) -> Int {
  if unit_mm > 0 { (2 * length_mm + unit_mm) / (2 * unit_mm) } else { 0 }
}
