// Compares the text in metres with a plain reading of README.md.
import axles { Axle, Places }
import ./helpers { down, passage_of }

fn nearest(length_mm: Int, unit_mm: Int) -> Int {
  length_mm.mul_div(1, unit_mm, :half_up) else panic("it's no longer than before")
}

// Rounds each gap to the nearest, and then moves one at a time until they add up.
fn shown_gaps(gaps_mm: [Int], unit_mm: Int) -> List<Int> {
  wheelbase = nearest(gaps_mm.sum(), unit_mm)
  var shown = gaps_mm.map(gap => nearest(gap, unit_mm))
  positions = List.filled_by(gaps_mm.size, at => at)
  while shown.sum() != wheelbase {
    // The gap to move is the one that then ends up least wrong. The front ones stay the higher.
    step = (wheelbase - shown.sum()).sign()
    at = positions.min_by(i => (((shown[i] + step) * unit_mm - gaps_mm[i]).abs(), step * i))
      else panic("there's a gap")
    shown[at] += step
  }

  shown
}

fn written(units: Int, places: Places) -> Text {
  digits = "{units}".pad_start(places + 1, '0')
  "{digits[..digits.size - places]}.{digits[digits.size - places..]}"
}

// Checks what's shown for a report that both loops made.
fn check(seen: [Axle], places: Places) {
  counted = List.filled_by(seen.size, at => at).filter(at => seen[at].is_grounded)
  :review(:no_row_fits(layout)) = axles.classify(passage_of(seen, ""), []) else {
    expect counted.is_empty()
    return
  }

  offsets = counted.map(at => seen[..at + 1].sum(axle => Int(axle.gap_mm)))
  gaps_mm = List.filled_by(offsets.size - 1, at => offsets[at + 1] - offsets[at])
  unit_mm = 10.pow(3 - places)
  wheels = counted.map(at => "{Int(seen[at].wheels)}").join(", ")
  gaps = shown_gaps(gaps_mm, unit_mm).map(gap => written(gap, places)).join(", ")
  wheelbase = written(nearest(gaps_mm.sum(), unit_mm), places)
  expect layout.in_metres(places) == "wheels [{wheels}], gaps [{gaps}] m, wheelbase {wheelbase} m"
}

test "every mix of last digits in up to four gaps is rounded as the README says" {
  gaps = List.filled_by(each(0..=3), _ => down(u32(each(990..1000))))
  for last in 0..10 { check([down(0)] + gaps + [down(u32(last))], 2) }
}

test "every pair of remainders is rounded to 1 place as the README says" {
  first = down(u32(each(900..1000)))
  for second in 1300..1400 { check([down(0), first, down(u32(second))], 1) }
}

test "any report is shown as the README says" (seen: List<Axle>, places: Places) {
  check(seen, places)
}

test "a long train's roundings don't pile up" {
  check(List.filled(201, down(each(1000, 1001, 1049, 1050, 1099))), each(1, 2, 3))
}
