// The lemmas for round_to_total, in metres.stet.

part of axles

// Rounding every gap down leaves less than a unit for each gap that has a remainder. So the total
// can be reached without moving a gap that's exact, or any gap by more than one.
proof fn remainders_make_up_the_rest(gaps_mm: [Int], unit_mm: Int) {
  spec remainders = gaps_mm.map(gap => gap % unit_mm)
  spec rounded_down = gaps_mm.sum(gap => gap / unit_mm)

  require unit_mm is 1 | 10 | 100, every gap in gaps_mm { gap >= 0 }

  claim gaps_mm.sum() == rounded_down * unit_mm + remainders.sum()
  claim 0 <= remainders.sum() <= remainders.count(remainder => remainder >= 1) * unit_mm
  claim gaps_mm.sum(gap => nearest(gap, unit_mm))
    == rounded_down + remainders.count(remainder => remainder >= (unit_mm + 1) / 2)

  if not gaps_mm.is_empty() {
    remainders_make_up_the_rest(gaps_mm[..gaps_mm.size - 1], unit_mm)
  }
}

// Those that reach the cutoff are either above it or tied at it.
proof fn count_splits_at(cutoff: Int, remainders: [Int]) {
  claim remainders.count(remainder => remainder >= cutoff)
    == remainders.count(remainder => remainder > cutoff)
      + remainders.count(remainder => remainder == cutoff)
}

// If the cutoff suits as many going up as there are remainders of half a unit or more, then those
// are just the ones that reach it. So gaps whose nearest values add up get them.
proof fn cutoff_agrees_with_half(cutoff: Int, half: Int, remainders: [Int], unit_mm: Int) {
  spec going_up = remainders.count(remainder => remainder >= half)
  spec reaching = remainders.count(remainder => remainder >= cutoff)

  claim if half < unit_mm
      and going_up <= reaching
      and (cutoff == unit_mm - 1 or remainders.count(remainder => remainder > cutoff) < going_up) {
    cutoff >= half
      and reaching == going_up
      and every remainder in remainders { not (half <= remainder < cutoff) }
  }
}
