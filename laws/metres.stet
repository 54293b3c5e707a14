// The law for the text in metres.

import ../axles { Axle, Layout, Places }

// In metres, a driver is shown just their counted axles, in order, each with its wheels. The gaps
// add up to the wheelbase, and no length is off by as much as 1 in its last place. `classify`
// claims `is_layout_of` for every layout that it reports.
pub proof fn metres_mislead_nobody(layout: Layout, seen: [Axle], positions: [Int], places: Places) {
  spec wheelbase_mm = axles.distance_mm(seen, positions[0], positions[positions.size - 1])

  require axles.is_layout_of(layout, seen, positions)
  require layout.in_metres(places) returns _

  claim any gaps: List<Int> {
    layout.in_metres(places)
        == axles.metres_text(positions.map(at => seen[at].wheels), gaps, places)
      and gaps.size == positions.size - 1
      and is_close(gaps.sum(), wheelbase_mm, places)
      and every i, gap in gaps {
        is_close(gap, axles.distance_mm(seen, positions[i], positions[i + 1]), places)
      }
  }

  prove every gaps: List<Int> {
    if axles.is_rounding_of(gaps, layout, places) {
      is_close(gaps.sum(), wheelbase_mm, places) and every i, gap in gaps {
        is_close(gap, axles.distance_mm(seen, positions[i], positions[i + 1]), places)
      }
    }
  }
}

// `shown` is the number without its point.
spec fn is_close(shown: Int, measured_mm: Int, places: Places) -> Bool {
  match places {
    1 => (shown * 100 - measured_mm).abs() < 100
    2 => (shown * 10 - measured_mm).abs() < 10
    3 => shown == measured_mm
  }
}
